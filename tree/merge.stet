// Decides which runs to merge with the buffer, and writes the result as one new run.

import ../device { block_size }
import ./filter
import ./keys { Range }
import ./run { Run, Writer }
import ./scan { Buffer, Scan }
import ./store { Store }

// Runs of one size are merged four at a time, so an entry is rewritten once each time that the
// tree grows fourfold. A smaller number would mean fewer runs to search, but more wear.
const fanout = 4

// How many of the newest runs to merge with the buffer, given their weights from newest to oldest.
pub fn depth(buffered: Size, weights: [Size]) -> Size {
  // Each run that's left alone is over a third of all that's newer, so there are few runs.
  claim result <= weights.size
  claim every i in result..weights.size { 3 * weights[i] > buffered + weights[..i].sum() }

  var newer: Int = buffered, count = 0
  for i, weight in weights {
    // A run that shares a block with everything newer is merged for free.
    if (fanout - 1) * weight <= newer or newer + weight <= block_size { count = i + 1 }
    newer += weight
  }

  count
}

// Writes the newest version of each key in the buffer and `merged`, and of each key of the `older`
// runs that's in `purged`. The caller cuts that range out of them, and keeps the rest.
pub fn write(
  edit store: Store,
  buffer: Buffer,
  merged: [Run],
  older: [Run],
  purged: Range,
) -> Run? {
  everything = Range.everything()
  var entries = Scan.new(buffer, everything), writer = Writer.new()
  for each in merged { entries.add(edit store, each, everything) }
  for each in older { entries.add(edit store, each, purged) }
  while entries.next(edit store) {
    if entries.value() is not none or needs_marker(entries.key, older, purged) {
      writer.add(edit store, entries.key, entries.value())
    }
  }

  writer.finish(edit store)
}

// A filter sometimes keeps a marker that isn't needed, until a later merge. That's cheaper than
// reading the older runs to be sure.
fn needs_marker(key: [u8], older: [Run], purged: Range) -> Bool {
  hash = filter.hash(key)
  not purged.has(key) and older.any(each => each.may_hold(hash))
}
