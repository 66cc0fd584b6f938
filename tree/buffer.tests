import random

fn key(number: Int) -> List<u8> { keys.of(u64(number % 2 * 256), number.zero_pad(4)) }

fn Buffer.entry_at(self, at: Size) -> (List<u8>, List<u8>?) {
  (records.key(@packed.bytes, at), records.value(@packed.bytes, at).map(value => copy value))
}

test "a buffer agrees with a map, however its changes and listings are mixed" (seed: u32) {
  set_time_limit(120s)
  var rng = random.new(seed), buffer = Buffer.new(), model = Map<List<u8>, List<u8>?>()
  (key_count, list_gap) = ([5, 600][rng.below(2)], [3, 60][rng.below(2)])
  for step in 0..600 {
    bytes = key(rng.below(key_count))
    found = buffer.find(Key.of(bytes))
    expect found.map(at => buffer.entry_at(at).1) == model.get(bytes).map(value => copy value)
    match rng.below(4) {
      0 => if found is some(at) {
        buffer.remove(at)
        model.swap_remove(bytes)
      }
      1 => {
        buffer.put_marker(Key.of(bytes))
        model[bytes] = none
      }
      else => {
        payload = List.filled(rng.below(513), u8.wrap(step))
        buffer.put_live(Key.of(bytes), 9, payload)
        model[bytes] = concat([[9], payload])
      }
    }

    if rng.below(list_gap) > 0 { continue }
    range = Range.in_folder(keys.folder(bytes), keys.name(key(rng.below(key_count))))
    buffer.sort_folder(keys.folder(bytes))
    var entries = buffer.entries(range), listed = List<List<u8>>()
    while entries.next() is some(at) { listed.push(records.key(entries.bytes, at)) }
    expect listed == model.keys().filter(each => range.has(each)).sorted()
    passed = entries.gone_passed
    buffer.count_gone_passed(keys.folder(bytes), passed)

    top = buffer.last_key(keys.folder(bytes)) else []
    expect model.all((each, _) => keys.folder(each) != keys.folder(bytes) or not top.less(each))
  }

  all = buffer.sort_all().map(at => buffer.entry_at(at))
  expect all == model.keys().sorted().map(each => (each, copy model[each]))
  expect buffer.weight == all.sum(((each, value)) => page.weight(each.size, value?.size else 0))
}

test "entries that come and go take no more and more memory" {
  var buffer = Buffer.new()
  for number in 0..20_000 {
    bytes = keys.of(u64(number), "name")
    buffer.put_live(Key.of(bytes), 0, "payload")
    buffer.remove(try buffer.find(Key.of(bytes)))
  }

  expect buffer.is_empty() and buffer.packed.end < 2 * spare_garbage and buffer.folders.size < 5000
}

// The backlog may be put in singly or at once, and then saved, removed or both.
test "whatever a buffer once held, later changes don't keep emptying a large table" (seed: u32) {
  set_time_limit(120s)
  var rng = random.new(seed), buffer = Buffer.new()
  (count, folders) = (rng.below([1000, 200_000][rng.below(2)]), 1 + rng.below(1000))
  backlog = List.filled_by(count, number => keys.of(u64(number % folders), "{number}"))
  if rng.below(2) == 0 { buffer.make_room(count) }
  for bytes in backlog { buffer.put_marker(Key.of(bytes)) }
  if rng.below(2) == 0 {
    for bytes in backlog { buffer.remove(try buffer.find(Key.of(bytes))) }
  }

  if not buffer.is_empty() { buffer.clear() }
  (changes, payload) = (5000, List.filled(rng.below(513), u8(0)))
  var emptied_groups = 0
  for number in 0..changes {
    (bytes, end) = (keys.of(0, "new-{number}"), buffer.packed.end)
    buffer.put_live(Key.of(bytes), 0, payload)
    if buffer.packed.end < end { emptied_groups += buffer.groups.size }
    buffer.remove(try buffer.find(Key.of(bytes)))
  }

  expect emptied_groups <= 80 * changes
}
