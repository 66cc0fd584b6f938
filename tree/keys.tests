test "keys sort by folder, and then by name" (a: FolderId, b: FolderId, x: List<u8>, y: List<u8>) {
  expect of(a, x).less(of(b, y)) == (a < b or (a == b and x.less(y)))
  expect folder(of(a, x)) == a and name(of(a, x)) == x
}

test "a folder's range has only its later names" (a: FolderId, x: List<u8>, y: List<u8>) {
  other = each(a, 0, 255, 256)
  expect Range.in_folder(a, x).has(of(other, y)) == (a == other and x.less(y))
  expect Range.everything().has(of(a, x))
}

test "a hash depends on the folder, the name's size and each of its bytes" {
  var hashes = Set<u64>(), count = 0
  for size in 1..100 {
    for changed in 0..=size {
      bytes = List.filled_by(size, i => if i == changed { u8('b') } else { 'a' })
      for folder_id in 0..3 { _ = hashes.add(hash(u64(folder_id), bytes)) }
      count += 3
    }
  }

  expect hashes.size == count
}

test "the quick comparison agrees with the plain one" (stem: List<u8>, x: List<u8>, y: List<u8>) {
  (a, b) = (stem + x, stem + y)
  expect common_size(a, b) == a.common_prefix(b).size
  expect is_below(a, b) == a.less(b) and is_below(stem, a) == stem.less(a) and not is_below(a, stem)
}
