test "keys sort by folder, and then by name" (a: FolderId, b: FolderId, x: List<u8>, y: List<u8>) {
  expect of(a, x).less(of(b, y)) == (a < b or (a == b and x.less(y)))
  expect folder(of(a, x)) == a and name(of(a, x)) == x
}

test "a folder's range has only its later names" (a: FolderId, x: List<u8>, y: List<u8>) {
  other = each(a, 0, 255, 256)
  expect Range.in_folder(a, x).has(of(other, y)) == (a == other and x.less(y))
  expect Range.everything().has(of(a, x))
}
