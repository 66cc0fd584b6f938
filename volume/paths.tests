test "the last name starts where a plain search says" (before: u8, after: u8) {
  (head, tail) = ("a".repeat(before % 50), "b".repeat(after % 50))
  path = each("", "/", "x\0/") + head + each("", "/", "\0") + tail
  start = path.bytes.find_last('/').map(at => at + 1) else 0
  expect last_name_start(path) == if path.bytes[start..].has(0) { none } else { Size(start) }
}
