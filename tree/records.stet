// Entries with their whole keys, packed one after another in memory. A record is named by its
// offset.
//
//     record:  the key's size (2 bytes), 0 for a marker or else the value's size plus 1 (2 bytes),
//              the key, the value
//
// Loops over records move a fixed number of bytes where they can, since a copy of the exact size
// takes a branch that's hard to predict. So there's always some slack after the last record.

import masks
import ./keys { Key }

pub const header_size = 4

// A record whose key and value take no more than this is copied in one step.
pub const step_size = 96

// Enough for a step that starts anywhere in a key.
pub const slack = header_size + keys.max_key_size + step_size

// No record is at offset 0, so that can stand for none.
pub const first_offset = 4

const gone_code = 0xffff

pub data Records { bytes: List<u8> = [], end: Size = first_offset }

// What a record or a page's entry stands for. A marker has no value.
pub spec data Entry { key: List<u8>, value: List<u8>? }

// Like a slice, but empty where that would be out of range.
pub spec fn piece(bytes: [u8], from: Int, size: Int) -> [u8] {
  if 0 <= from <= from + size <= bytes.size { bytes[from..from + size] } else { [] }
}

pub spec fn number_at(bytes: [u8], at: Int) -> Int {
  claim 0 <= result < 65_536

  if 0 <= at <= bytes.size - 2 { bytes[at] + 256 * bytes[at + 1] } else { 0 }
}

// Whether there's a key of a lawful size here.
pub spec fn is_record(bytes: [u8], at: Int) -> Bool {
  keys.id_size <= number_at(bytes, at) <= min(keys.max_key_size, bytes.size - at - header_size)
}

pub spec fn are_records(bytes: [u8], offsets: [Size]) -> Bool {
  every at in offsets { is_record(bytes, at) }
}

pub spec fn key_at(bytes: [u8], at: Int) -> [u8] {
  piece(bytes, at + header_size, number_at(bytes, at))
}

pub spec fn folder_at(bytes: [u8], at: Int) -> u64 {
  id = piece(key_at(bytes, at), 0, keys.id_size)
  if id.is_empty() { 0 } else { keys.folder(id) }
}

pub spec fn entry_at(bytes: [u8], at: Int) -> Entry {
  (value_start, code) = (at + header_size + number_at(bytes, at), number_at(bytes, at + 2))
  Entry {
    key: key_at(bytes, at),
    value: if code == 0 { none } else { some(piece(bytes, value_start, code - 1)) },
  }
}

pub spec fn is_gone_at(bytes: [u8], at: Int) -> Bool { number_at(bytes, at + 2) == gone_code }

// Where the part of a record that can still be read ends.
pub spec fn end_of(bytes: [u8], at: Int) -> Int {
  value_bytes = if is_gone_at(bytes, at) { 0 } else { max(number_at(bytes, at + 2) - 1, 0) }
  at + header_size + number_at(bytes, at) + value_bytes
}

// Whether they have the same bytes as before, and perhaps a record more.
pub spec fn Records.extends(self, earlier: Records) -> Bool {
  earlier.end <= @end <= @bytes.size
    and earlier.bytes.size <= @bytes.size
    and every i in 0..min(earlier.end, earlier.bytes.size) { @bytes[i] == earlier.bytes[i] }
}

pub spec fn entries_at(bytes: [u8], offsets: [Size]) -> [Entry] {
  offsets.map(at => entry_at(bytes, at))
}

pub fn Records.clear(edit self) { @end = first_offset }

// Makes room for this many more bytes of records.
pub inline fn Records.reserve(edit self, size: Size) {
  if @end + size + slack > @bytes.size { @bytes.grow_to(2 * (@end + size + slack), 0) }
}

// The value is the tag and then the payload.
pub inline fn Records.add_live(edit self, key: Key, tag: u8, payload: [u8]) -> Size {
  claim result == old @end and @extends(old self)
  claim if key.name.size <= keys.max_name_size and payload.size + 2 < gone_code {
    @ends_with(result, key) and entry_at(@bytes, result).value == some([tag] + payload)
  }

  at = @add_key(key, payload.size + 2)
  @bytes[@end] = tag
  @bytes[@end + 1..@end + 1 + payload.size].copy_from(payload)
  @end += 1 + payload.size
  at
}

pub inline fn Records.add_marker(edit self, key: Key) -> Size {
  claim result == old @end and @extends(old self)
  claim if key.name.size <= keys.max_name_size {
    @ends_with(result, key) and entry_at(@bytes, result).value is none
  }

  @add_key(key, 0)
}

// Whether the last record is at this offset, and has this key.
pub spec fn Records.ends_with(self, at: Size, wanted: Key) -> Bool {
  is_record(@bytes, at)
    and not is_gone_at(@bytes, at)
    and end_of(@bytes, at) == @end
    and @end <= @bytes.size
    and wanted.is_spelled(key_at(@bytes, at))
}

inline fn Records.add_key(edit self, key: Key, code: Size) -> Size {
  claim result == old @end and @extends(old self) and @end == result + header_size + key.size()
  claim if key.name.size <= keys.max_name_size {
    number_at(@bytes, result) == key.size()
      and number_at(@bytes, result + 2) == code
      and key.is_spelled(key_at(@bytes, result))
  }

  at = @end
  @reserve(header_size + key.size() + code)
  @end = at + header_size + key.size()
  edit record = @bytes[at..@end]
  record.store_le32(0, header(key.size(), code))
  record.store_be64(header_size, key.folder)
  record[header_size + keys.id_size..].copy_from(key.name)
  at
}

// Only the key of a record that's gone can still be read.
pub fn Records.mark_gone(edit self, at: Size) {
  claim is_gone_at(@bytes, at) and @end == old @end and @bytes.size == (old @bytes).size
  claim every i, byte in @bytes { at + 2 <= i < at + 4 or byte == (old @bytes)[i] }

  @bytes.store_le16(at + 2, gone_code)
}

// Adds a record from other Records' bytes.
pub inline fn Records.add_copy(edit self, bytes: [u8], from: Size) -> Size {
  claim result == old @end and @end == result + size_of(bytes, from) and @end + slack <= @bytes.size
  claim @bytes[result..@end] == bytes[from..from + size_of(bytes, from)]
  claim entry_at(@bytes, result) == entry_at(bytes, from) and @extends(old self)

  at = @end
  size = size_of(bytes, from)
  @reserve(size)
  copy_roughly(edit @bytes, at, bytes, from, size)
  @end = at + size
  at
}

// Copies at least `size` bytes, and at least `step_size`.
pub inline fn copy_roughly(edit into: [u8], at: Size, bytes: [u8], from: Size, size: Size) {
  into[at..at + step_size].copy_from(bytes[from..from + step_size])
  if size > step_size { into[at..at + size].copy_from(bytes[from..from + size]) }
}

pub inline fn header(key_size: Size, value_code: Size) -> u32 {
  claim if key_size < 1 << 16 { result == key_size + 65_536 * value_code }

  u32(key_size | (value_code << 16))
}

pub inline fn key_size(bytes: [u8], at: Size) -> Size { bytes.load_le16(at) }

pub inline fn value_code(bytes: [u8], at: Size) -> Size { bytes.load_le16(at + 2) }

pub inline fn is_marker(bytes: [u8], at: Size) -> Bool { value_code(bytes, at) == 0 }

pub inline fn is_gone(bytes: [u8], at: Size) -> Bool { value_code(bytes, at) == gone_code }

pub inline fn value_size(bytes: [u8], at: Size) -> Size { max(value_code(bytes, at) - 1, 0) }

pub inline fn size_of(bytes: [u8], at: Size) -> Size {
  header_size + key_size(bytes, at) + value_size(bytes, at)
}

pub inline fn key(bytes: [u8], at: Size) -> [u8] {
  claim result == key_at(bytes, at)

  bytes[at + header_size..at + header_size + key_size(bytes, at)]
}

pub inline fn folder(bytes: [u8], at: Size) -> u64 {
  claim if is_record(bytes, at) { result == folder_at(bytes, at) }

  bytes.load_be64(at + header_size)
}

pub inline fn has_key(bytes: [u8], at: Size, wanted: Key) -> Bool {
  claim result == wanted.is_spelled(key_at(bytes, at))

  name_start = at + header_size + keys.id_size
  key_size(bytes, at) == wanted.size()
    and folder(bytes, at) == wanted.folder
    and bytes[name_start..name_start + wanted.name.size] == wanted.name
}

pub inline fn value(bytes: [u8], at: Size) -> [u8]? {
  start = at + header_size + key_size(bytes, at)
  if is_marker(bytes, at) { none } else { bytes[start..start + value_size(bytes, at)] }
}

// What a change needs to know about a live value. Its tag is its first byte, if it has one.
pub data Summary { size: Size, tag: u8? }

pub inline fn Summary.of(bytes: [u8]) -> Summary {
  Summary { size: bytes.size, tag: bytes.first() }
}

// This reads no further than the value's first byte. Returns none for a marker.
pub inline fn summary(bytes: [u8], at: Size) -> Summary? {
  if is_marker(bytes, at) { return none }
  size = value_size(bytes, at)
  Summary {
    size,
    tag: if size == 0 { none } else { bytes[at + header_size + key_size(bytes, at)] },
  }
}

// Each record's key is above the one before it.
pub spec fn keys_rise(bytes: [u8], offsets: [Size]) -> Bool {
  every j in 0..offsets.size {
    every i in 0..j { key_at(bytes, offsets[i]).less(key_at(bytes, offsets[j])) }
  }
}

// No record's key is below the one before it.
pub spec fn in_order(bytes: [u8], offsets: [Size]) -> Bool {
  every j in 0..offsets.size {
    every i in 0..j {
      not key_at(bytes, offsets[j]).less(key_at(bytes, offsets[i]))
    }
  }
}

// How many of these records, which are in key order, are below a key.
pub fn count_below(bytes: [u8], sorted: [Size], bound: [u8]) -> Size {
  claim result <= sorted.size
  claim if in_order(bytes, sorted) {
    every i, at in sorted { (i < result) == key_at(bytes, at).less(bound) }
  }

  sorted.partition_point(at => keys.is_below(key(bytes, at), bound))
}

// How many bytes two records' keys start with in common. Each slice starts at its record.
pub inline fn shared_size(a: [u8], b: [u8]) -> Size {
  require a.size == slack, b.size == slack
  claim result <= key_size(a, 0) and result <= key_size(b, 0)
  claim a[header_size..header_size + result] == b[header_size..header_size + result]
  claim result == min(key_size(a, 0), key_size(b, 0))
    or a[header_size + result] != b[header_size + result]

  limit = min(key_size(a, 0), key_size(b, 0))
  for start in 0..keys.max_key_size by 32 {
    invariant every i in header_size..header_size + start { a[i] == b[i] }

    different = masks.bitmask_x32(k => a[header_size + start + k] != b[header_size + start + k])
    if different != 0 or start + 32 >= limit {
      return min(start + different.trailing_zeros(), limit)
    }
  }

  panic("a key is too long")
}

pub simd fn Records.hash_keys(self, offsets: [Size], edit hashes: [u64]) {
  require hashes.size == offsets.size
  claim every i, at in offsets { hashes[i] == keys.hash_of(key_at(@bytes, at)) }

  for i, at in offsets {
    invariant every j in 0..i { hashes[j] == keys.hash_of(key_at(@bytes, offsets[j])) }

    record = @bytes[at..at + slack]
    hashes[i] = keys.hash(
      folder(record, 0),
      record[header_size + keys.id_size..header_size + key_size(record, 0)],
    )
  }
}

// Records' keys sort by their folders first.
pub proof fn folder_order(bytes: [u8], a: Size, b: Size) {
  require is_record(bytes, a), is_record(bytes, b)
  claim if folder_at(bytes, a) < folder_at(bytes, b) { key_at(bytes, a).less(key_at(bytes, b)) }
  claim (folder_at(bytes, a) == folder_at(bytes, b))
    == (key_at(bytes, a)[..keys.id_size] == key_at(bytes, b)[..keys.id_size])
}
