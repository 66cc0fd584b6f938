type Entry = (List<u8>, List<u8>?)

// Returns a page, and the entries that fit in it.
fn build(entries: [Entry]) -> (List<u8>, [Entry]) {
  var builder = Builder.new(), count = 0
  for (key, value) in entries {
    if not builder.add(key, value.map(bytes => bytes[..])) { break }
    count += 1
  }

  (builder.finish(), entries[..count])
}

fn read_all(block: [u8]) -> List<Entry> {
  var reader = Reader.new(), entries = List<Entry>()
  while reader.advance(block) {
    entries.push((reader.key, reader.value(block).map(bytes => copy bytes)))
  }

  entries
}

// Every third entry is a marker, and the odd numbers are left out.
fn numbered(name_size: Size, value_size: Size) -> List<Entry> {
  List.filled_by(1000, i => {
    value: List<u8>? = if i % 3 == 1 { none } else { List.filled(value_size, u8.wrap(i)) }
    (keys.of(7, (2 * i).zero_pad(name_size)), value)
  })
}

test "a full page reads back, and wastes less than one entry's room" {
  entries = numbered(each(4, 40, 255), each(0, 1, 100, 513))
  (block, held) = build(entries)
  expect is_valid(block) and read_all(block) == held
  expect held.sum(((key, value)) => weight(key.size, value?.size else 0)) >= full_page_weight
}

test "a search finds the first entry that isn't below its key" {
  entries = numbered(4, each(0, 100))
  (block, held) = build(entries)
  var reader = Reader.new()
  for number in 0..2 * held.size {
    found = reader.seek(block, keys.of(7, number.zero_pad(4)))
    expect found == (number < 2 * held.size - 1)
    if found { expect reader.key == held[number.ceil_div(2)].0 }
  }

  expect reader.seek(block, []) and reader.key == held[0].0
}

test "a damaged page is refused, or is still safe to read" (at: u16, byte: u8) {
  entries = numbered(4, 2)
  var block = build(entries[..40]).0
  block[each(at % 400, block_size - 1 - at % 12)] = byte
  var reader = Reader.new()
  expect not is_valid(block) or read_all(block).all(((key, _)) => reader.seek(block, key))
}

expect not is_valid(List.filled(block_size, u8(0)))
expect not is_valid(List.filled(block_size, u8(0xff)))
expect not is_valid(build([(keys.of(1, "b"), none), (keys.of(1, "a"), none)]).0)
