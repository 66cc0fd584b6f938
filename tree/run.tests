import ../device { Device }
import ../simulated { SimulatedDisk }
import ./helpers { add_entry }

with Device = SimulatedDisk.new(1200)

fn key(number: Int) -> List<u8> { keys.of(1, number.zero_pad(5)) }

// The even numbers below `end` are held, and each multiple of 14 is a marker.
fn expected(number: Int, end: Int, value_size: Size) -> Version? {
  if number % 2 == 1 or number >= end { return none }
  if number % 14 == 0 { :deleted } else { :live(List.filled(value_size, u8.wrap(number))) }
}

fn write_numbers(edit store: Store, end: Int, value_size: Size) -> Run {
  var writer = Writer.new()
  for number in 0..end by 2 {
    match expected(number, end, value_size) {
      some(:live(value)) => add_entry(edit writer, edit store, key(number), value)
      else => add_entry(edit writer, edit store, key(number), none)
    }
  }

  writer.finish(edit store) else panic("the run has entries")
}

// Everything in a run but its proof-only values, which leave it without an `==`.
type Parts =
  (List<(BlockRef, List<u8>, List<u8>, Int, Int)>, List<Fence>, List<BlockRef>, Filter, Int)

fn Run.parts(self) -> Parts {
  pages = @pages.map(p => (p.ref, copy p.first_key, copy p.last_key, p.weight, p.stored_size))
  (pages, @fences, @index, @filter, @weight)
}

test "a run finds what was written, before and after it's loaded" {
  (end, value_size, index_blocks) = each((1, 0, 1), (2000, 3, 1), (8600, 513, 2))
  var store = Store.format("")
  written = write_numbers(edit store, end, value_size)
  store.commit("")
  used = store.used_blocks()

  store = Store.open()
  loaded = Run.load(edit store, written.head())
  expect loaded.parts() == written.parts()
  expect loaded.index.size == index_blocks and store.used_blocks() == used
  for number in 0..end + 2 {
    expect loaded.get(edit store, key(number)) == expected(number, end, value_size)
  }

  loaded.release(edit store)
  expect store.used_blocks() == 0
}

test "the heaviest entries fit in the blocks that capacity allows them" {
  blocks = each(2, 3, 50)
  value = List.filled(each(0, 415, 513), u8(1))
  var store = Store.format(""), writer = Writer.new()
  for number in 0..capacity(blocks) / page.weight(keys.max_key_size, value.size) {
    add_entry(edit writer, edit store, keys.of(u64(number) << 48, "n".repeat(255)), value)
  }

  expect writer.finish(edit store) is not none and store.used_blocks() <= blocks
}

test "a block that isn't a page or an index is refused, even with the right checksum" {
  var store = Store.format("")
  junk = store.write(List.filled(block_size, u8(0xab)))
  head = each(junk, write_index(edit store, [junk])[0])
  store.commit("")
  store = Store.open()
  expect Run.load(edit store, head) fails :damaged
}

// The names agree in none, some or all of the bytes that a fence keeps.
test "the fences lead to the page that a plain search finds" {
  stem = "s".repeat(each(0, 5, 20))
  var store = Store.format(""), writer = Writer.new(), sought: List<List<u8>> = [[]]
  for number in 0..each(10, 230, 1800) {
    bytes = keys.of(u64(number / 650), stem + number.zero_pad(4))
    if number % 2 == 0 { add_entry(edit writer, edit store, bytes, "v".repeat(300)) }
    sought += [bytes, keys.after(bytes), bytes[..keys.id_size].list()]
  }

  written = try writer.finish(edit store)
  for bytes in sought {
    expect written.page_for(bytes) == written.pages.count(each => each.last_key.less(bytes))
  }
}

// With the long stem, the fences can't tell any of these keys apart.
test "a cursor gives exactly the keys in its range" (a: u8, b: u8) {
  stem = "s".repeat(each(0, 20))
  all = List.filled_by(256, number => keys.of(1, stem + number.zero_pad(4)))
  held = all.chunks(4).map(chunk => copy chunk[0])
  var store = Store.format(""), writer = Writer.new(), found = List<List<u8>>()
  for bytes in held { add_entry(edit writer, edit store, bytes, "v".repeat(500)) }
  written = try writer.finish(edit store)

  range = Range { low: all[min(a, b)], high: all[max(a, b)] }
  if take written.cursor(edit store, range) is some(first) {
    var cursor = first
    found.push(cursor.key())
    while cursor.advance(edit store) { found.push(cursor.key()) }
  }

  expect found == held.filter(bytes => range.has(bytes))
  expect written.last_key_in(edit store, range) == found.last().map(bytes => copy bytes)
}
