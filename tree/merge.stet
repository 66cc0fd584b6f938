// Decides which runs to merge with the buffer, and writes the result as one new run.

import ../device { block_size }
import ./keys { Key, Range }
import ./records { Records }
import ./run { Run, Writer }
import ./sorting { Sorter }
import ./store { Store }

// Runs of one size are merged four at a time, so an entry is rewritten once each time that the
// tree grows fourfold. A smaller number would mean fewer runs to search, but more wear.
const fanout = 4

// How many of the newest runs to merge with the buffer, given their weights from newest to oldest.
pub fn depth(buffered: Size, weights: [Size]) -> Size {
  // Each run that's left alone is over a third of all that's newer, so there are few runs.
  claim result <= weights.size
  claim every i in result..weights.size { 3 * weights[i] > buffered + weights[..i].sum() }

  var newer: Int = buffered, count = 0
  for i, weight in weights {
    // A run that shares a block with everything newer is merged for free.
    if (fanout - 1) * weight <= newer or newer + weight <= block_size { count = i + 1 }
    newer += weight
  }

  count
}

// A merge goes through the keys a window at a time. A window has at most about this many pages of
// each run and this many buffered entries, so that it stays in the processor's cache.
const window_pages = 8
const window_entries = 1024

// Scratch space for merges.
pub type Merger {
  window: Records = Records {},
  // The window's records, from one source after another, newest first.
  items: List<Size> = [],
  sources: List<Source> = [],
  // The newest version of each of the window's keys, in order.
  merged: List<Size> = [],
  sorter: Sorter = Sorter.new(),
}

// The positions in `items` that are left of the buffer's or one run's.
data Source { next: Size, end: Size }

pub fn Merger.new() -> Merger { Merger {} }

// Writes the newest version of each key in the buffer and the first `depth` runs, and of each key
// of the older runs that's in `purged`. The caller cuts that range out of them, and keeps the rest.
// The buffer is given as its records' bytes, and their offsets in key order.
pub fn Merger.write(
  edit self,
  edit store: Store,
  buffer: [u8],
  buffered: [Size],
  runs: [Run],
  depth: Size,
  purged: Range,
) -> Run? {
  everything = Range.everything()
  parts: List<(Range, Size)> = if purged.low.less(purged.high) {
    [
      (Range { ..everything, high: purged.low }, depth),
      (purged, runs.size),
      (Range { ..everything, low: purged.high }, depth),
    ]
  } else {
    [(everything, depth)]
  }

  var writer = Writer.new(), rest = buffered
  for (part, count) in parts {
    var window = copy part
    while window.low.less(part.high) {
      window.high = window_end(buffer, rest, runs[..count], window.low, part.high)
      taken = records.count_below(buffer, rest.first_items(window_entries), window.high)
      @gather(edit store, buffer, rest[..taken], runs[..count], window)
      @merge(runs[count..])
      writer.add(edit store, @window, @merged)
      rest = rest[taken..]
      swap(edit window.low, edit window.high)
    }
  }

  writer.finish(edit store)
}

fn window_end(buffer: [u8], buffered: [Size], runs: [Run], low: [u8], limit: [u8]) -> List<u8> {
  var end = limit
  if buffered.get(window_entries) is some(at) and records.key(buffer, at).less(end) {
    end = records.key(buffer, at)
  }

  for each in runs {
    if each.key_after_pages(low, window_pages) is some(key) and key.less(end) { end = key }
  }

  end
}

fn Merger.gather(
  edit self,
  edit store: Store,
  buffer: [u8],
  buffered: [Size],
  runs: [Run],
  range: Range,
) {
  @window.clear()
  @items.clear()
  @sources.clear()
  copy_records(buffer, buffered, edit @window, edit @items)
  @sources.push(Source { next: 0, end: @items.size })
  for each in runs {
    next = @items.size
    each.unpack(edit store, range, edit @window, edit @items)
    @sources.push(Source { next, end: @items.size })
  }
}

simd fn copy_records(bytes: [u8], offsets: [Size], edit into: Records, edit items: List<Size>) {
  for i, at in offsets {
    if offsets.get(i + 16) is some(ahead) { bytes.prefetch(ahead) }
    items.push(into.add_copy(bytes, at))
  }
}

// Merges the window's sources a folder at a time, and keeps only the markers that `older` needs.
simd fn Merger.merge(edit self, older: [Run]) {
  bytes = @window.bytes[..]
  @merged.clear()
  loop {
    @sources.retain(source => source.next < source.end)
    if @sources.size <= 1 { break }
    var folder = u64.max_value(), count = 0
    for source in @sources {
      folder = min(folder, records.folder(bytes, @items[source.next]))
    }

    start = @merged.size
    for edit source in @sources {
      left = @items[source.next..source.end]
      taken = count_in_folder(bytes, left, folder)
      @merged.extend(left[..taken])
      source.next += taken
      count += Int(taken > 0)
    }

    if count == 1 { continue }
    edit versions = @merged[start..]
    @sorter.sort(bytes, edit versions)

    // A marker that hides nothing here is still there for what it hides in an older run.
    for i in reverse @sorter.repeats {
      versions[i] = 0
      newer = versions[i - 1]
      if records.is_marker(bytes, newer) and not needs_marker(records.key(bytes, newer), older) {
        versions[i - 1] = 0
      }
    }
  }

  for source in @sources { @merged.extend(@items[source.next..source.end]) }
  var kept: Size = 0
  keeps_markers = not older.is_empty()
  for i in 0..@merged.size {
    at = @merged[i]
    @merged[kept] = at
    kept += Int((at != 0) & (keeps_markers | (not records.is_marker(bytes, at))))
  }

  @merged.truncate(kept)
}

// How many records at the start of these are in a folder. None is in an earlier one.
inline fn count_in_folder(bytes: [u8], items: [Size], folder: u64) -> Size {
  if records.folder(bytes, items[items.size - 1]) == folder { return items.size }
  items.find_where(at => records.folder(bytes, at) != folder) else items.size
}

// A filter sometimes keeps a marker that isn't needed, until a later merge. That's cheaper than
// reading the older runs to be sure.
inline fn needs_marker(key: [u8], older: [Run]) -> Bool {
  not older.is_empty() and run.any_may_hold(older, Key.of(key))
}
