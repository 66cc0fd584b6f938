// A page is one block of entries in key order. An entry has a value, or else is a deletion marker.
//
//     page:    entries, zeros, restarts, where the entries end (2 bytes), restart count (2 bytes)
//     entry:   header (4 bytes), the rest of the key, the value
//     header:  bytes shared with the previous key (9 bits), size of the rest of the key (9 bits),
//              0 for a marker or else the value's size plus 1 (14 bits)
//
// Every 16th entry shares nothing with the one before it. The restarts are those entries' offsets,
// 2 bytes each, so that a search can bisect them. Numbers are little-endian.

import ../device { block_size }
import ./keys
import ./records { Records }
import ./store { VolumeError }

part proofs/page

pub const max_value_size = 513

const header_size = 4
const restart_size = 2
const footer_size = 4
const restart_interval = 16

// The most that an entry can take of a page, which is when it shares nothing and is a restart.
pub fn weight(key_size: Int, value_size: Int) -> Int {
  header_size + restart_size + key_size + value_size
}

// The entries of a page that has refused one more weigh at least this much.
pub const full_page_weight = block_size - footer_size - weight(keys.max_key_size, max_value_size)

type Header { shared: Size, rest: Size, value_size: Size, is_marker: Bool }

inline fn Header.of(bits: u32) -> Header {
  value_code = Int(bits >> 18)
  Header {
    shared: bits & 511,
    rest: (bits >> 9) & 511,
    value_size: max(value_code - 1, 0),
    is_marker: value_code == 0,
  }
}

fn header_at(block: [u8], at: Int) -> Header {
  Header.of(block.le32(at) else fail VolumeError.damaged)
}

// How many bytes of a page its entries take.
pub fn entries_end(block: [u8]) -> Int { block.load_le16(block_size - footer_size) }

fn restart_count(block: [u8]) -> Int { block.load_le16(block_size - 2) }

fn restarts_start(block: [u8]) -> Int {
  block_size - footer_size - restart_size * restart_count(block)
}

fn restart(block: [u8], index: Int) -> Int {
  block.le16(restarts_start(block) + restart_size * index) else fail VolumeError.damaged
}

// The entries of a page. This is the format's definition, which the builder and the reader follow.
pub spec fn entries_in(block: [u8]) -> [records.Entry] {
  decode(records.piece(block, 0, records.number_at(block, block_size - footer_size)), [])
}

// The entries that are stored in these bytes, after one with the key `previous`.
pub spec fn decode(stored: [u8], previous: [u8]) -> [records.Entry] {
  decreases stored.size

  if first_size(stored) > stored.size { return [] }
  entry = first_entry(stored, previous)
  [entry] + decode(stored[first_size(stored)..], entry.key)
}

spec fn first_header(stored: [u8]) -> Header {
  Header.of(if stored.size < header_size { 0 } else { stored[..header_size].load_le32(0) })
}

spec fn first_size(stored: [u8]) -> Int {
  claim result >= header_size

  header_size + first_header(stored).rest + first_header(stored).value_size
}

spec fn first_entry(stored: [u8], previous: [u8]) -> records.Entry {
  header = first_header(stored)
  value = records.piece(stored, header_size + header.rest, header.value_size)
  records.Entry {
    key: records.piece(previous, 0, header.shared)
      + records.piece(stored, header_size, header.rest),
    value: if header.is_marker { none } else { some(value) },
  }
}

type Offset = Int where 0 <= it <= block_size

pub type Builder {
  // The page, and slack for copies that overshoot.
  block: List<u8> = List.filled(block_size + records.slack, 0),
  end: Offset = 0,
  restarts: List<u16> = [],
  count: Offset = 0,
  // The sum of its entries' weights.
  pub readonly weight: Size = 0,
  last: Records = Records { bytes: List.filled(records.first_offset + records.slack, 0) },
}
  claim @block.size == block_size + records.slack and (@count == 0) == (@end == 0)
  claim is_whole(@block[..@end])
  claim @count == 0 or records.number_at(@last.bytes, records.first_offset) <= keys.max_key_size
  claim @count == 0
    or records.key_at(@last.bytes, records.first_offset) == last_key_of(@entries(), [])

pub spec fn Builder.entries(self) -> [records.Entry] { decode(records.piece(@block, 0, @end), []) }

pub fn Builder.new() -> Builder {
  claim result.entries().is_empty()

  Builder {}
}

pub fn Builder.is_empty(self) -> Bool {
  claim result == @entries().is_empty()

  @count == 0
}

pub fn Builder.first_key(self) -> [u8] {
  @block[header_size..header_size + Header.of(@block.load_le32(0)).rest]
}

pub fn Builder.last_key(self) -> [u8] { records.key(@last.bytes, records.first_offset) }

// Adds records in key order, above the last, until there's no room. Returns how many it added.
pub simd fn Builder.add(edit self, packed: Records, items: [Size]) -> Size {
  claim result <= items.size
  claim @entries() == (old self).entries() + records.entries_at(packed.bytes, items[..result])

  spec before = @entries()
  spec first = @count
  bytes = packed.bytes[..]
  var end = @end, count = @count, total = @weight
  var room = block_size - footer_size - restart_size * @restarts.size
  edit block = @block[..block_size + records.slack]

  // Slices of a fixed size need only one check each.
  var previous = @last.bytes[records.first_offset..][..records.slack]
  for i, at in items {
    invariant count == first + i and (count == 0) == (end == 0) and is_whole(block[..end])
    invariant decode(block[..end], []) == before + records.entries_at(bytes, items[..i])
    invariant count == 0 or records.key_at(previous, 0) == last_key_of(decode(block[..end], []), [])
    invariant count == 0 or records.number_at(previous, 0) <= keys.max_key_size
    invariant i == 0 or records.number_at(bytes, items[i - 1]) <= keys.max_key_size

    spec stored = block[..end]
    record = bytes[at..at + records.slack]
    (key_size, value_code) = (records.key_size(record, 0), records.value_code(record, 0))
    if key_size > keys.max_key_size or value_code > max_value_size + 1 {
      panic("an entry is too large")
    }

    is_restart = count % restart_interval == 0
    shared = if is_restart { 0 } else { records.shared_size(record, previous) }
    value_size = max(value_code - 1, 0)
    size = key_size - shared + value_size
    if end + weight(0, size) > room { break }
    if is_restart {
      @restarts.push(u16(end))
      room -= restart_size
    }

    edit entry = block[end..end + header_size + records.step_size]
    entry.store_le32(0, u32(shared | ((key_size - shared) << 9) | (value_code << 18)))
    from = records.header_size + shared
    entry[header_size..].copy_from(record[from..from + records.step_size])
    if size > records.step_size {
      block[end + header_size..][..size].copy_from(bytes[at + from..][..size])
    }

    spec written = block[end..end + header_size + size]
    prove block[..end + header_size + size] == stored + written
    prove written.load_le32(0) == shared | ((key_size - shared) << 9) | (value_code << 18)
    proof stands_for(written, last_key_of(decode(stored, []), []), bytes, at, shared)
    proof one_more(stored, [], written)

    end += header_size + size
    total += weight(key_size, value_size)
    count += 1
    previous = record
  }

  added = count - @count
  (@end, @count, @weight) = (end, count, total)
  if added > 0 {
    @last.clear()
    _ = @last.add_copy(bytes, items[added - 1])
  }

  added
}

// Writes the restarts and the footer, which makes `bytes` a page.
pub fn Builder.finish(edit self) {
  claim entries_in(@bytes()) == @entries() and @entries() == (old self).entries()

  start = block_size - footer_size - restart_size * @restarts.size
  @block[@end..start].fill(0)
  for i, offset in @restarts { @block.store_le16(start + restart_size * i, offset) }
  @block.store_le16(block_size - footer_size, u16(@end))
  @block.store_le16(block_size - 2, u16(@restarts.size))
}

pub fn Builder.bytes(self) -> [u8] { @block[..block_size] }

pub fn Builder.clear(edit self) {
  claim @entries().is_empty()

  (@end, @count, @weight) = (0, 0, 0)
  @restarts.clear()
}

// Adds a valid page's entries to some records, and lists them in `items`. It may leave out some of
// those that are below `low`, or not below `high`.
pub simd fn unpack(
  block: [u8],
  page_weight: Size,
  low: [u8]?,
  high: [u8]?,
  edit into: Records,
  edit items: List<Size>,
) {
  require block.size == block_size

  var at: Size = if low is some(key) { restart(block, group_of(block, key)) } else { 0 }
  last_group = if high is some(key) { group_of(block, key) } else { restart_count(block) - 1 }
  stop = if last_group + 1 < restart_count(block) {
    restart(block, last_group + 1)
  } else {
    entries_end(block)
  }

  into.reserve(page_weight)
  var end = into.end, previous = into.end
  edit bytes = into.bytes[..]

  // The start of the last key stays in a register, since a load of bytes that were just stored by
  // several instructions has to wait for them.
  var head = [u8(0); 32]
  while at < stop {
    bits = block.load_le32(at)
    header = Header.of(bits)
    key_size = header.shared + header.rest
    size = key_size + header.value_size
    key_start = end + records.header_size
    bytes.store_le32(end, records.header(key_size, bits >> 18))

    // The shared bytes were stored earlier in the page, so this is inside it.
    from = at + header_size - header.shared
    at = from + size
    if header.shared <= 32
        and size <= records.step_size
        and from + records.step_size <= block_size {
      stored = block[from..from + records.step_size]
      shared = u8(header.shared)
      for k in 0..32 {
        head[k] = if lane_numbers[k] < shared { head[k] } else { stored[k] }
      }

      edit out = bytes[key_start..key_start + records.step_size]
      for k in 0..32 { out[k] = head[k] }
      out[32..].copy_from(stored[32..])
    } else {
      bytes[key_start..key_start + size].copy_from(block[from..at])
      bytes.copy_items(previous + records.header_size, key_start, header.shared)
      for k in 0..32 { head[k] = bytes[key_start + k] }
    }

    items.push(end)
    previous = end
    end = key_start + size
  }

  into.end = end
}

const lane_numbers: [u8; 32] = [
  0, 1, 2, 3, 4, 5, 6, 7, 8, 9, 10, 11, 12, 13, 14, 15,
  16, 17, 18, 19, 20, 21, 22, 23, 24, 25, 26, 27, 28, 29, 30, 31,
]

// The last restart whose key isn't above this one, or else the first.
fn group_of(block: [u8], key: [u8]) -> Int {
  var low = 0, high = restart_count(block)
  while high - low > 1 {
    middle = (low + high) / 2
    at = restart(block, middle)
    key_end = at + header_size + header_at(block, at).rest
    restart_key = block.slice(at + header_size, key_end) else fail VolumeError.damaged
    if keys.is_below(key, restart_key) { high = middle } else { low = middle }
  }

  low
}

// A position in a page. It doesn't hold the page, so each call is given the same block.
pub type Reader {
  pub readonly key: List<u8> = [],
  entry_start: Int = 0,
  value_start: Int = 0,
  next_entry: Int = 0,
  is_marker: Bool = false,
}

// The entries that it has yet to move to.
pub spec fn Reader.remaining(self, block: [u8]) -> [records.Entry] {
  end = records.number_at(block, block_size - footer_size)
  decode(records.piece(block, @next_entry, end - @next_entry), @key)
}

// Returns a reader that's before the first entry.
pub fn Reader.new() -> Reader {
  claim every block: List<u8> { result.remaining(block) == entries_in(block) }

  Reader {}
}

// The entry that it's at.
pub spec fn Reader.entry(self, block: [u8]) -> records.Entry {
  stored = records.piece(block, @value_start, @next_entry - @value_start)
  records.Entry { key: @key, value: if @is_marker { none } else { some(stored) } }
}

pub fn Reader.value(self, block: [u8]) -> [u8]? {
  from block
  require block.size == block_size
  claim result == @entry(block).value

  if @is_marker { none } else { block[@value_start..@next_entry] }
}

// How many bytes of the page come before the entry.
pub fn Reader.position(self) -> Int { @entry_start }

pub fn Reader.stored_size(self) -> Int { @next_entry - @entry_start }

// Goes back to before the first entry.
pub fn Reader.rewind(edit self) { @next_entry = 0 }

// Moves to the next entry, or returns false if there's none.
pub inline fn Reader.advance(edit self, block: [u8]) -> Bool {
  require block.size == block_size
  spec ahead = (old self).remaining(block)
  claim if succeeds and not ahead.is_empty() {
    result and @entry(block) == ahead[0] and @remaining(block) == ahead[1..]
  }

  claim if succeeds and ahead.is_empty() { @remaining(block).is_empty() }

  if @next_entry == entries_end(block) { return false }
  header = header_at(block, @next_entry)
  key_start = @next_entry + header_size
  entry_end = key_start + header.rest + header.value_size
  if entry_end > block_size or header.shared > @key.size { fail VolumeError.damaged }

  @entry_start = @next_entry
  @value_start = key_start + header.rest
  @next_entry = entry_end
  @is_marker = header.is_marker
  @key.truncate(header.shared)
  @key.extend(block[key_start..@value_start])
  true
}

// Moves to the first entry that isn't below `key`, or returns false if there's none.
pub fn Reader.seek(edit self, block: [u8], key: [u8]) -> Bool {
  require block.size == block_size

  // The entries on the way are all below the key, and the last of them has `matched` bytes of it.
  // One that shares more than that with its predecessor is below the key too.
  var at = restart(block, group_of(block, key)), matched: Size = 0
  while at < entries_end(block) {
    header = header_at(block, at)
    if header.shared <= matched {
      rest =
        block.slice(at + header_size, at + header_size + header.rest) else fail VolumeError.damaged

      wanted = key[header.shared..]
      same = keys.common_size(rest, wanted)
      if same == wanted.size or (same < rest.size and rest[same] > wanted[same]) {
        @key.clear()
        @key.extend(key[..header.shared])
        @next_entry = at
        return @advance(block)
      }

      matched = header.shared + same
    }

    at += header_size + header.rest + header.value_size
  }

  @next_entry = entries_end(block)
  false
}

// Says whether a block from the disk is a page as a Builder writes one, with its keys in order.
pub fn is_valid(block: [u8]) -> Bool {
  if block.size != block_size or not (0 < entries_end(block) <= restarts_start(block)) {
    return false
  }

  has_valid_entries(block) catch _ { false }
}

fn has_valid_entries(block: [u8]) -> Bool {
  var reader = Reader.new(), previous = List<u8>(), count = 0
  while reader.advance(block) {
    header = header_at(block, reader.entry_start)
    if reader.next_entry > entries_end(block) or header.value_size > max_value_size { return false }
    if not (keys.id_size <= reader.key.size <= keys.max_key_size) { return false }
    if not previous.less(reader.key) { return false }
    if count % restart_interval == 0 {
      if header.shared != 0 or restart(block, count / restart_interval) != reader.entry_start {
        return false
      }
    }

    previous.clear()
    previous.extend(reader.key)
    count += 1
  }

  restart_count(block) == count.ceil_div(restart_interval)
}
