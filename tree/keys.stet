// An entry's key is its folder's id, high byte first, and then its name. So keys sort by their
// bytes, and a folder's entries lie side by side in name order.

part proofs/keys

pub type FolderId = u64 where it < u64.max_value()

pub const id_size = 8
pub const max_name_size = 255
pub const max_key_size = id_size + max_name_size

pub fn of(folder_id: FolderId, entry_name: [u8]) -> List<u8> {
  claim result.size >= id_size and folder(result) == folder_id and name(result) == entry_name

  concat([folder_id.be_bytes(), entry_name])
}

pub fn folder(key: [u8]) -> u64 { key.load_be64(0) }

pub fn name(key: [u8]) -> [u8] { key[id_size..] }

// A key in its parts, which a caller can make without copying the name.
pub type Key { pub readonly folder: u64, pub readonly name: [u8], pub readonly hash: u64 }
  // However a key was made, it has the same hash.
  claim @hash == hash(@folder, @name)

pub inline fn Key.new(folder_id: u64, entry_name: [u8]) -> Key {
  Key { folder: folder_id, name: entry_name, hash: hash(folder_id, entry_name) }
}

pub inline fn Key.of(key: [u8]) -> Key {
  claim result.is_spelled(key) and result.hash == hash_of(key)

  Key.new(folder(key), name(key))
}

pub inline fn Key.size(self) -> Size { id_size + @name.size }

pub fn Key.bytes(self) -> List<u8> {
  claim result.size >= id_size and folder(result) == @folder and name(result) == @name

  concat([@folder.be_bytes(), @name])
}

// Whether these bytes are this key.
pub spec fn Key.is_spelled(self, key: [u8]) -> Bool {
  id_size <= key.size <= 1 << 48 and folder(key) == @folder and name(key) == @name
}

// A key has only one spelling.
pub proof fn one_spelling(key: Key, bytes: [u8]) {
  require key.is_spelled(bytes)
  claim every other: List<u8> { key.is_spelled(other) == (other == bytes) }
}

// The hash of a key that's in one piece.
pub spec fn hash_of(key: [u8]) -> u64 {
  if id_size <= key.size <= 1 << 48 { hash(folder(key), name(key)) } else { 0 }
}

// Each has a byte that UTF-8 never does, so that no name can cancel one and zero a product.
const secrets: [u64; 4] = [
  0xa076_1d64_78ff_642f, 0xe703_ffd1_a0b4_28db, 0x8ebc_6aff_9c88_c6e3, 0x58ff_65cc_7537_4cc3,
]

// Hashes are never saved, so this can change. A name of 8 to 32 bytes takes no branch on its size.
pub inline fn hash(folder_id: u64, bytes: [u8]) -> u64 {
  claim never panics
  claim terminates

  size = bytes.size
  var state = (folder_id *% secrets[3]) ^ (u64(size) *% secrets[2])
  if size < 8 {
    return fold(fold(bytes.load_le64_padded() ^ secrets[0], secrets[1]) ^ state, secrets[2])
  }

  var at: Size = 0
  while size - at > 32 {
    state = fold(state ^ mix(bytes, at, at + 8, 0), secrets[3])
    at += 16
  }

  state ^= mix(bytes, at, min(at + 8, size - 8), 0) ^ mix(bytes, max(size - 16, 0), size - 8, 2)
  fold(state, secrets[2])
}

inline fn mix(bytes: [u8], a: Size, b: Size, secret: Size) -> u64 {
  fold(bytes.load_le64(a) ^ secrets[secret], bytes.load_le64(b) ^ secrets[secret + 1])
}

inline fn fold(a: u64, b: u64) -> u64 { (a *% b) ^ a.mul_high(b) }

// The same as `a.less(b)`, but inline. It goes 8 bytes at a time.
pub inline fn is_below(a: [u8], b: [u8]) -> Bool {
  claim result == a.less(b)

  shortest = min(a.size, b.size)
  if shortest < 8 { return a.less(b) }
  var at: Size = 0
  while at < shortest - 8 and a.load_be64(at) == b.load_be64(at) {
    invariant at <= shortest - 8 and a[..at] == b[..at]

    at = min(at + 8, shortest - 8)
  }

  (x, y) = (a.load_be64(at), b.load_be64(at))
  prove if x == y { a.less(b) == (a.size < b.size) } by { less_past(a, b, shortest) }
  if x == y { a.size < b.size } else { x < y }
}

// How many bytes the two start with in common.
pub inline fn common_size(a: [u8], b: [u8]) -> Size {
  claim result <= min(a.size, b.size) and a[..result] == b[..result]
  claim result == min(a.size, b.size) or a[result] != b[result]

  shortest = min(a.size, b.size)
  var same: Size = 0
  while same + 8 <= shortest {
    different = a.load_le64(same) ^ b.load_le64(same)
    proof first_difference(a, b, same)
    if different != 0 { return same + different.trailing_zeros() / 8 }
    same += 8
  }

  while same < shortest and a[same] == b[same] { same += 1 }

  same
}

// Returns the lowest key that's above this one.
pub fn after(key: [u8]) -> List<u8> {
  claim result == key + [0]
  claim every other: List<u8> { other.less(result) == not key.less(other) } by {
    nothing_between(key, other)
  }

  concat([key, [0]])
}

// The keys from `low` up to, but not including, `high`.
pub data Range { low: List<u8>, high: List<u8> }

pub fn Range.everything() -> Range { Range { low: [], high: copy u64.max_value().be_bytes() } }

pub fn Range.nothing() -> Range { Range { low: [], high: [] } }

// The keys of a folder whose names come after `above`. No name is empty, so "" gives them all.
pub fn Range.in_folder(folder_id: FolderId, above: [u8]) -> Range {
  claim result.low.size >= id_size and folder(result.low) == folder_id
  claim every key: List<u8> {
    if key.size >= id_size {
      result.has(key) == (folder(key) == folder_id and above.less(name(key)))
    }
  }

  Range { low: after(of(folder_id, above)), high: copy (folder_id + 1).be_bytes() }
}

pub fn Range.has(self, key: [u8]) -> Bool { not key.less(@low) and key.less(@high) }
