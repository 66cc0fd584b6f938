import random
import ./helpers { add_record }

type Entry = (List<u8>, List<u8>?)

// The format, written plainly.
type PlainBuilder {
  entries: List<u8> = [],
  restarts: List<u8> = [],
  count: Int = 0,
  last_key: List<u8> = [],
}

// Adds an entry whose key is above the last, or returns false if there's no room for it.
fn PlainBuilder.add(edit self, key: [u8], value: [u8]?) -> Bool {
  require key.size <= keys.max_key_size, (value?.size else 0) <= max_value_size

  bytes = value else []
  is_restart = @count % restart_interval == 0
  shared = if is_restart { 0 } else { key.common_prefix(@last_key).size }
  rest = key[shared..]
  room = block_size - footer_size - @entries.size - @restarts.size
  if weight(rest.size, bytes.size) > room { return false }

  if is_restart { @restarts.put_le16(u16(@entries.size)) }
  header = Header { shared, rest: rest.size, value_size: bytes.size, is_marker: value is none }
  @entries.put_le32(header.bits())
  @entries.extend(rest)
  @entries.extend(bytes)
  @last_key.truncate(shared)
  @last_key.extend(rest)
  @count += 1
  true
}

fn PlainBuilder.finish(take self) -> List<u8> {
  end = @entries.size
  var block = take @entries
  block.grow_to(block_size - footer_size - @restarts.size, 0)
  block.extend(@restarts)
  block.put_le16(u16(end))
  block.put_le16(u16(@restarts.size / restart_size))
  block
}

fn Header.bits(self) -> u32 {
  value_code = if @is_marker { 0 } else { @value_size + 1 }
  u32(@shared | (@rest << 9) | (value_code << 18))
}

// Returns a page, and the entries that fit in it. They're added in batches of this size.
fn build(entries: [Entry], batch_size: Size = 50) -> (List<u8>, [Entry]) {
  var packed = Records {}, builder = Builder.new(), count = 0
  items = entries.map(((key, value)) => add_record(edit packed, key, value.map(bytes => bytes[..])))
  for batch in items.chunks(batch_size) {
    added = builder.add(packed, batch)
    count += added
    if added < batch.size { break }
  }

  builder.finish()
  (builder.bytes(), entries[..count])
}

fn read_all(block: [u8]) -> List<Entry> {
  var reader = Reader.new(), entries = List<Entry>()
  while reader.advance(block) {
    entries.push((reader.key, reader.value(block).map(bytes => copy bytes)))
  }

  entries
}

// Every third entry is a marker, and the odd numbers are left out.
fn numbered(name_size: Size, value_size: Size) -> List<Entry> {
  List.filled_by(1000, i => {
    value: List<u8>? = if i % 3 == 1 { none } else { List.filled(value_size, u8.wrap(i)) }
    (keys.of(7, (2 * i).zero_pad(name_size)), value)
  })
}

test "a full page reads back, and wastes less than one entry's room" {
  entries = numbered(each(4, 40, 255), each(0, 1, 100, 513))
  (block, held) = build(entries)
  expect is_valid(block) and read_all(block) == held
  expect held.sum(((key, value)) => weight(key.size, value?.size else 0)) >= full_page_weight
}

test "a search finds the first entry that isn't below its key" {
  entries = numbered(4, each(0, 100))
  (block, held) = build(entries)
  var reader = Reader.new()
  for number in 0..2 * held.size {
    found = reader.seek(block, keys.of(7, number.zero_pad(4)))
    expect found == (number < 2 * held.size - 1)
    if found { expect reader.key == held[number.ceil_div(2)].0 }
  }

  expect reader.seek(block, []) and reader.key == held[0].0
}

test "a damaged page is refused, or is still safe to read" (at: u16, byte: u8) {
  entries = numbered(4, 2)
  var block = build(entries[..40]).0
  block[each(at % 400, block_size - 1 - at % 12)] = byte
  var reader = Reader.new()
  expect not is_valid(block) or read_all(block).all(((key, _)) => reader.seek(block, key))
}

expect not is_valid(List.filled(block_size, u8(0)))
expect not is_valid(List.filled(block_size, u8(0xff)))
expect not is_valid(build([(keys.of(1, "b"), none), (keys.of(1, "a"), none)]).0)

fn random_entries(edit rng: random.Rng) -> List<Entry> {
  stem = List.filled(rng.below([20, 40, 230][rng.below(3)]), u8('s'))
  (letters, most_value) = ([2, 16, 256][rng.below(3)], [2, 70, 514][rng.below(3)])
  var names = List
    .filled_by(1 + rng.below(300), _ => {
      ending = List.filled_by(rng.below(26), _ => u8(rng.below(letters)))
      keys.of(u64(rng.below(2)), stem + ending)
    })
    .sorted()

  names.dedup()
  names.map(key => {
    value: List<u8>? = List.filled_by(rng.below(most_value), i => u8.wrap(i))
    (key, if rng.below(3) == 0 { none } else { value })
  })
}

test "a page is built as the plain version would, and gives its entries back" (seed: u32) {
  var rng = random.new(seed), plain = PlainBuilder {}
  entries = random_entries(edit rng)
  for (key, value) in entries {
    if not plain.add(key, value.map(bytes => bytes[..])) { break }
  }

  (block, held) = build(entries, 1 + rng.below(40))
  expect block == plain.finish()

  var reader = Reader.new()
  for _ in 0..40 {
    near = entries[rng.below(min(held.size + 1, entries.size))].0
    sought = concat([near[..near.size - rng.below(3)], List.filled(rng.below(2), u8(rng.below(3)))])
    found: List<u8>? = if reader.seek(block, sought) { reader.key } else { none }
    expect found == held.first_where(((key, _)) => not key.less(sought)).map(entry => copy entry.0)
  }

  total = held.sum(((key, value)) => weight(key.size, value?.size else 0))
  var unpacked = Records {}, items = List<Size>()
  unpack(block, total, none, none, edit unpacked, edit items)
  expect held == items.map(at => {
    (copy records.key(unpacked.bytes, at), records.value(unpacked.bytes, at).map(v => copy v))
  })
}
