part of keys

// Where two strings agree up to a word, that word orders them, or else they agree past it.
pub proof fn word_decides(a: [u8], b: [u8], at: Size) {
  require at + 8 <= a.size, at + 8 <= b.size, a[..at] == b[..at]
  claim if a.load_be64(at) == b.load_be64(at) {
    a[..at + 8] == b[..at + 8]
  } else {
    a.less(b) == (a.load_be64(at) < b.load_be64(at))
  }
}

// Keys sort by folder, and then by name.
pub proof fn order(a: [u8], b: [u8]) {
  require a.size >= id_size, b.size >= id_size
  claim a.less(b)
    == if folder(a) == folder(b) { name(a).less(name(b)) } else { folder(a) < folder(b) }
  claim (a == b) == (folder(a) == folder(b) and name(a) == name(b))
}

proof fn nothing_between(key: [u8], other: [u8]) {
  claim other.less(key + [0]) == not key.less(other)
}

spec fn byte_of(word: u64, k: Int) -> u64 {
  require 0 <= k < 8

  (word >> (8 * k)) & 255
}

proof fn lowest_byte(x: u64, y: u64) {
  claim every k in 0..8 {
    if k < (x ^ y).trailing_zeros() / 8 { byte_of(x, k) == byte_of(y, k) }
  } by bits

  claim every k in 0..8 {
    if k == (x ^ y).trailing_zeros() / 8 { byte_of(x, k) != byte_of(y, k) }
  } by bits

  claim ((x ^ y) == 0) == ((x ^ y).trailing_zeros() == 64)
}

// The lowest bit in which two words differ is in the first byte that does.
proof fn first_difference(a: [u8], b: [u8], at: Size) {
  require at + 8 <= a.size, at + 8 <= b.size, a[..at] == b[..at]

  spec different = a.load_le64(at) ^ b.load_le64(at)
  spec end = at + different.trailing_zeros() / 8
  claim a[..end] == b[..end]
  claim if different == 0 { end == at + 8 } else { end < at + 8 and a[end] != b[end] }

  lowest_byte(a.load_le64(at), b.load_le64(at))
  prove every k in 0..8 { byte_of(a.load_le64(at), k) == a[at + k] }
  prove every k in 0..8 { byte_of(b.load_le64(at), k) == b[at + k] }
}
