// A page is one block of entries in key order. An entry has a value, or else is a deletion marker.
//
//     page:    entries, zeros, restarts, where the entries end (2 bytes), restart count (2 bytes)
//     entry:   header (4 bytes), the rest of the key, the value
//     header:  bytes shared with the previous key (9 bits), size of the rest of the key (9 bits),
//              0 for a marker or else the value's size plus 1 (14 bits)
//
// Every 16th entry shares nothing with the one before it. The restarts are those entries' offsets,
// 2 bytes each, so that a search can bisect them. Numbers are little-endian.

import ../device { block_size }
import ./keys
import ./store { VolumeError }

pub const max_value_size = 513

const header_size = 4
const restart_size = 2
const footer_size = 4
const restart_interval = 16

// The most that an entry can take of a page, which is when it shares nothing and is a restart.
pub fn weight(key_size: Int, value_size: Int) -> Int {
  header_size + restart_size + key_size + value_size
}

// The entries of a page that has refused one more weigh at least this much.
pub const full_page_weight = block_size - footer_size - weight(keys.max_key_size, max_value_size)

type Header { shared: Int, rest: Int, value_size: Int, is_marker: Bool }

fn Header.bits(self) -> u32 {
  value_code = if @is_marker { 0 } else { @value_size + 1 }
  u32(@shared | (@rest << 9) | (value_code << 18))
}

fn header_at(block: [u8], at: Int) -> Header {
  bits = Int(block.le32(at) else fail VolumeError.damaged)
  value_code = bits >> 18
  Header {
    shared: bits & 511,
    rest: (bits >> 9) & 511,
    value_size: max(value_code - 1, 0),
    is_marker: value_code == 0,
  }
}

fn entries_end(block: [u8]) -> Int { block.load_le16(block_size - footer_size) }

fn restart_count(block: [u8]) -> Int { block.load_le16(block_size - 2) }

fn restarts_start(block: [u8]) -> Int {
  block_size - footer_size - restart_size * restart_count(block)
}

fn restart(block: [u8], index: Int) -> Int {
  block.le16(restarts_start(block) + restart_size * index) else fail VolumeError.damaged
}

pub type Builder {
  entries: List<u8> = [],
  restarts: List<u8> = [],
  count: Int = 0,
  pub readonly last_key: List<u8> = [],
}

pub fn Builder.new() -> Builder { Builder {} }

pub fn Builder.is_empty(self) -> Bool { @count == 0 }

// Adds an entry whose key is above the last, or returns false if there's no room for it.
pub fn Builder.add(edit self, key: [u8], value: [u8]?) -> Bool {
  require key.size <= keys.max_key_size, (value?.size else 0) <= max_value_size

  bytes = value else []
  is_restart = @count % restart_interval == 0
  shared = if is_restart { 0 } else { key.common_prefix(@last_key).size }
  rest = key[shared..]
  room = block_size - footer_size - @entries.size - @restarts.size
  if weight(rest.size, bytes.size) > room { return false }

  if is_restart { @restarts.put_le16(u16(@entries.size)) }
  header = Header { shared, rest: rest.size, value_size: bytes.size, is_marker: value is none }
  @entries.put_le32(header.bits())
  @entries.extend(rest)
  @entries.extend(bytes)
  @last_key.truncate(shared)
  @last_key.extend(rest)
  @count += 1
  true
}

pub fn Builder.finish(take self) -> List<u8> {
  end = @entries.size
  var block = take @entries
  block.grow_to(block_size - footer_size - @restarts.size, 0)
  block.extend(@restarts)
  block.put_le16(u16(end))
  block.put_le16(u16(@restarts.size / restart_size))
  block
}

// A position in a page. It doesn't hold the page, so each call is given the same block.
pub type Reader {
  pub readonly key: List<u8> = [],
  entry_start: Int = 0,
  value_start: Int = 0,
  next_entry: Int = 0,
  is_marker: Bool = false,
}

// Returns a reader that's before the first entry.
pub fn Reader.new() -> Reader { Reader {} }

pub fn Reader.value(self, block: [u8]) -> [u8]? {
  from block
  require block.size == block_size

  if @is_marker { none } else { block[@value_start..@next_entry] }
}

pub fn Reader.stored_size(self) -> Int { @next_entry - @entry_start }

// Moves to the next entry, or returns false if there's none.
pub fn Reader.advance(edit self, block: [u8]) -> Bool {
  require block.size == block_size

  if @next_entry == entries_end(block) { return false }
  header = header_at(block, @next_entry)
  key_start = @next_entry + header_size
  entry_end = key_start + header.rest + header.value_size
  if entry_end > block_size or header.shared > @key.size { fail VolumeError.damaged }

  @entry_start = @next_entry
  @value_start = key_start + header.rest
  @next_entry = entry_end
  @is_marker = header.is_marker
  @key.truncate(header.shared)
  @key.extend(block[key_start..@value_start])
  true
}

// Moves to the first entry that isn't below `key`, or returns false if there's none.
pub fn Reader.seek(edit self, block: [u8], key: [u8]) -> Bool {
  require block.size == block_size

  var low = 0, high = restart_count(block)
  while high - low > 1 {
    middle = (low + high) / 2
    at = restart(block, middle)
    key_end = at + header_size + header_at(block, at).rest
    restart_key = block.slice(at + header_size, key_end) else fail VolumeError.damaged
    if key.less(restart_key) { high = middle } else { low = middle }
  }

  @next_entry = restart(block, low)
  while @advance(block) {
    if not @key.less(key) { return true }
  }

  false
}

// Says whether a block from the disk is a page as a Builder writes one, with its keys in order.
pub fn is_valid(block: [u8]) -> Bool {
  if block.size != block_size or not (0 < entries_end(block) <= restarts_start(block)) {
    return false
  }

  has_valid_entries(block) catch _ { false }
}

fn has_valid_entries(block: [u8]) -> Bool {
  var reader = Reader.new(), previous = List<u8>(), count = 0
  while reader.advance(block) {
    header = header_at(block, reader.entry_start)
    if reader.next_entry > entries_end(block) or header.value_size > max_value_size { return false }
    if not (keys.id_size <= reader.key.size <= keys.max_key_size) { return false }
    if not previous.less(reader.key) { return false }
    if count % restart_interval == 0 {
      if header.shared != 0 or restart(block, count / restart_interval) != reader.entry_start {
        return false
      }
    }

    previous.clear()
    previous.extend(reader.key)
    count += 1
  }

  restart_count(block) == count.ceil_div(restart_interval)
}
