import random
import ../device { Device }
import ../simulated { SimulatedDisk }
import ./helpers { add_entry, add_record }
import ./keys
import ./run { Version }

test depth {
  10_000, []                                       => 0
  10_000, [10_000, 10_000]                         => 0
  10_000, [10_000, 10_000, 10_000, 40_000]         => 3
  10_000, [10_000, 10_000, 10_000, 13_000, 90_000] => 4
  10_000, [90_000, 20_000]                         => 2
  100, [2000, 9000]                                => 1
}

fn key(number: Int) -> List<u8> { keys.of(u64(number / 700), number.zero_pad(9)) }

fn value_of(version: Version) -> [u8]? {
  if version is :live(value) { value[..] } else { none }
}

// Layer 0 is the buffer, and the rest are runs. They're large enough to take several windows.
test "a merge keeps each key's newest version, and each marker that an older run needs" (seed: u32)
    with Device = SimulatedDisk.new(1024) {
  set_time_limit(120s)
  var rng = random.new(seed), layers = List.filled(4, Map<Int, Version>())
  (count, value_size) = [(30, 500), (2000, 30)][Int(rng.below(8) == 0)]
  for age, edit layer in layers {
    density = 1 + rng.below(8)
    for number in 0..count {
      if number > 0 and rng.below(8) >= density { continue }
      is_marker = age < 3 and rng.below(3) == 0
      layer[number] = if is_marker { :deleted } else { :live(List.filled(value_size, u8(age))) }
    }
  }

  var store = Store.format(""), buffer = Records {}, merger = Merger.new()
  buffered =
    layers[0].map((number, version) => add_record(edit buffer, key(number), value_of(version)))
  runs = layers[1..].filter_map(layer => {
    var writer = Writer.new()
    for number, version in layer {
      add_entry(edit writer, edit store, key(number), value_of(version))
    }

    writer.finish(edit store)
  })

  (depth, low, high) = (rng.below(4), rng.below(count), rng.below(count))
  purged = Range { low: key(low), high: key(high) }
  written = merger.write(edit store, buffer.bytes, buffered, runs, depth, purged)
  for number in 0..count {
    taken = if low <= number < high { 4 } else { depth + 1 }
    newest = layers[..taken].filter_map(layer => layer.get(number).map(v => copy v)).first()
    found = if written is some(new) { new.get(edit store, key(number)) } else { none }
    may_go = newest == :deleted and not layers[taken..].any(layer => layer.has(number))
    if may_go and taken == 4 { expect found is none }
    expect found == newest or (may_go and found is none)
  }
}

// The claims on `Merger.merge` start from this, which rests on reading the runs' pages.
test "a gathered window has each source's records in order, the newest source first" (a: u8, b: u8)
    with Device = SimulatedDisk.new(64) {
  var store = Store.format(""), buffer = Records {}, merger = Merger.new()
  layers = List.filled_by(3, age => List.filled_by(100, i => key(600 + (age + 1) * i)))
  runs = layers[1..].filter_map(layer => {
    var writer = Writer.new()
    for each in layer { add_entry(edit writer, edit store, each, "v".repeat(200)) }
    writer.finish(edit store)
  })

  range = Range { low: key(600 + a), high: key(601 + a + b) }
  expected = layers.map(layer => layer.filter(each => range.has(each)))
  buffered = expected[0].map(each => add_record(edit buffer, each, none))
  merger.gather(edit store, buffer.bytes, buffered, runs, range)

  offsets = merger.sources.map(source => copy merger.items[source.next..source.end])
  expect offsets.map(list => list.map(at => copy records.key(merger.window.bytes, at))) == expected
  expect offsets.join([]) == merger.items and merger.items.is_sorted() and not merger.items.has(0)
}
