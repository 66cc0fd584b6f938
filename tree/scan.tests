import sorted { SortedMap }
import ../device { Device }
import ../simulated { SimulatedDisk }
import ./helpers { add_entry }
import ./keys { Key }
import ./run { Version }

with Device = SimulatedDisk.new(256)

type Number = Int where 0 <= it < 24
type Layer = Int where 0 <= it < 4

fn key(number: Int) -> List<u8> { keys.of(1, number.zero_pad(2)) }

fn write_run(edit store: Store, entries: SortedMap<List<u8>, Version>) -> Run? {
  var writer = run.Writer.new()
  for entry in entries.iter() {
    match entry.value {
      :live(value) => add_entry(edit writer, edit store, entry.key, value)
      :deleted => add_entry(edit writer, edit store, entry.key, none)
    }
  }

  writer.finish(edit store)
}

// Layer 0 is the buffer. The values are large, so that the runs have several pages.
test "a scan gives each key's newest version once, in order" (
  writes: List<(Layer, Number, Bool)>,
  low: Number,
  high: Number,
) {
  var layers = List.filled(4, SortedMap<List<u8>, Version>.new())
  for number in 0..24 by each(1, 5) { _ = layers[2].put(key(number), :live(List.filled(500, 2))) }
  for (layer, number, is_live) in writes {
    version: Version = if is_live { :live(List.filled(500, u8(layer))) } else { :deleted }
    _ = layers[layer].put(key(number), version)
  }

  var store = Store.format("")
  runs = layers[1..].filter_map(layer => write_run(edit store, layer))
  range = Range { low: key(low), high: key(high) }
  var changes = Buffer.new()
  for entry in layers[0].iter() {
    match entry.value {
      :live(value) => changes.put_live(Key.of(entry.key), value[0], value[1..])
      :deleted => changes.put_marker(Key.of(entry.key))
    }
  }

  changes.sort_folder(1)
  var scan = Scan.new(changes, range)
  for older in runs { scan.add(edit store, older, range) }

  for number in low..high {
    versions = layers.filter_map(layer => layer.get(key(number)).map(version => copy version))
    newest = versions.first() else continue
    expect scan.next(edit store) and scan.key == key(number)
    expect newest == if scan.value() is some(value) { :live(value) } else { :deleted }
    is_stored_marker = newest is :deleted and not layers[0].has(key(number))
    expect (scan.dead_bytes > 0) == (versions.size > 1 or is_stored_marker)
  }

  expect not scan.next(edit store)
}
