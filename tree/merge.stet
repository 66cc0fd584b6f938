// Decides which runs to merge with the buffer, and writes the result as one new run.

import ../device { block_size }
import ./keys { Key, Range }
import ./records { Records, are_records, folder_at, key_at }
import ./run { Run, Writer }
import ./sorting { Sorter }
import ./store { Store }

part proofs/merge

// Runs of one size are merged four at a time, so an entry is rewritten once each time that the
// tree grows fourfold. A smaller number would mean fewer runs to search, but more wear.
const fanout = 4

// How many of the newest runs to merge with the buffer, given their weights from newest to oldest.
pub fn depth(buffered: Size, weights: [Size]) -> Size {
  // Each run that's left alone is over a third of all that's newer, so there are few runs.
  claim result <= weights.size
  claim every i in result..weights.size { 3 * weights[i] > buffered + weights[..i].sum() }

  var newer: Int = buffered, count = 0
  for i, weight in weights {
    // A run that shares a block with everything newer is merged for free.
    if (fanout - 1) * weight <= newer or newer + weight <= block_size { count = i + 1 }
    newer += weight
  }

  count
}

// A merge goes through the keys a window at a time. A window has at most about this many pages of
// each run and this many buffered entries, so that it stays in the processor's cache.
const window_pages = 8
const window_entries = 1024

// Scratch space for merges.
pub type Merger {
  window: Records = Records {},
  // The window's records, from one source after another, newest first.
  items: List<Size> = [],
  sources: List<Source> = [],
  // The newest version of each of the window's keys, in order.
  merged: List<Size> = [],
  sorter: Sorter = Sorter.new(),
}

// The positions in `items` that are left of the buffer's or one run's.
data Source { next: Size, end: Size }

pub fn Merger.new() -> Merger { Merger {} }

// Writes the newest version of each key in the buffer and the first `depth` runs, and of each key
// of the older runs that's in `purged`. The caller cuts that range out of them, and keeps the rest.
// The buffer is given as its records' bytes, and their offsets in key order.
pub fn Merger.write(
  edit self,
  edit store: Store,
  buffer: [u8],
  buffered: [Size],
  runs: [Run],
  depth: Size,
  purged: Range,
) -> Run? {
  // The windows go through all the keys, with no gap or overlap.
  claim before Merger.gather(range: next) {
    (Merger.gather never called and next.low.is_empty())
      or (last Merger.gather(range: previous) returned _ and previous.high == next.low)
  }

  claim if succeeds {
    last Merger.gather(range: previous) returned _
      and not previous.high.less(Range.everything().high)
  }

  // Each takes just its own buffered records, and reads every run if it's being purged.
  claim before Merger.gather(buffered: taken, runs: read, range: next) {
    (if records.keys_rise(buffer, buffered) {
      every at in buffered { taken.has(at) == next.has(key_at(buffer, at)) }
    })
      and every key: List<u8> {
        if next.has(key) {
          identical(read, runs[..if purged.has(key) { runs.size } else { depth }])
        }
      }
  }

  // Its markers are checked against every run that it didn't read.
  claim before Merger.merge(_, older) {
    last Merger.gather(runs: read) returned _ and identical(read + older, runs)
  }

  everything = Range.everything()
  parts: List<(Range, Size)> = if purged.low.less(purged.high) {
    [
      (Range { ..everything, high: purged.low }, depth),
      (purged, runs.size),
      (Range { ..everything, low: purged.high }, depth),
    ]
  } else {
    [(everything, depth)]
  }

  var writer = Writer.new(), rest = buffered
  spec var reached = Range.everything().low
  for i, (part, count) in parts {
    invariant has_reached(reached)
    invariant if i < parts.size {
      reached == parts[i].0.low
    } else {
      not reached.less(Range.everything().high)
    }

    // `rest` has the buffered entries that no window has taken yet.
    invariant is_rest(buffer, buffered, rest, reached)

    var window = copy part
    while window.low.less(part.high) {
      invariant has_reached(window.low) and not window.low.less(part.low)
      invariant window.low == part.low or not part.high.less(window.low)

      // The buffered records below this window have all been taken.
      invariant is_rest(buffer, buffered, rest, window.low)

      window.high = window_end(buffer, rest, runs[..count], window.low, part.high)
      taken = records.count_below(buffer, rest.first_items(window_entries), window.high)
      proof one_window(buffer, buffered, rest, window, taken)
      @gather(edit store, buffer, rest[..taken], runs[..count], window)
      @merge(runs[count..])
      writer.add(edit store, @window, @merged)
      rest = rest[taken..]
      swap(edit window.low, edit window.high)
    }

    spec reached = window.low
  }

  writer.finish(edit store)
}

fn window_end(buffer: [u8], buffered: [Size], runs: [Run], low: [u8], limit: [u8]) -> List<u8> {
  claim not limit.less(result)
  claim if buffered.get(window_entries) is some(at) { not key_at(buffer, at).less(result) }

  var end = limit
  if buffered.get(window_entries) is some(at) and records.key(buffer, at).less(end) {
    end = records.key(buffer, at)
  }

  for each in runs {
    if each.key_after_pages(low, window_pages) is some(key) and key.less(end) { end = key }
  }

  end
}

fn Merger.gather(
  edit self,
  edit store: Store,
  buffer: [u8],
  buffered: [Size],
  runs: [Run],
  range: Range,
) {
  require range.low.less(range.high)

  @window.clear()
  @items.clear()
  @sources.clear()
  copy_records(buffer, buffered, edit @window, edit @items)
  @sources.push(Source { next: 0, end: @items.size })
  for each in runs {
    next = @items.size
    each.unpack(edit store, range, edit @window, edit @items)
    @sources.push(Source { next, end: @items.size })
  }
}

simd fn copy_records(bytes: [u8], offsets: [Size], edit into: Records, edit items: List<Size>) {
  for i, at in offsets {
    if offsets.get(i + 16) is some(ahead) { bytes.prefetch(ahead) }
    items.push(into.add_copy(bytes, at))
  }
}

// The window has records from one source after another, and each source's are in key order.
spec fn Merger.is_gathered(self) -> Bool {
  are_sources(@window.bytes, @items, @sources) and every i in 0..@items.size {
    any source in @sources { source.next <= i < source.end }
  }
}

// The newest sources are gathered first, so a key's newest version has its lowest offset.
spec fn is_newest(bytes: [u8], items: [Size], at: Size) -> Bool {
  items.has(at) and every other in items {
    if key_at(bytes, other) == key_at(bytes, at) { at <= other }
  }
}

spec fn is_needless_marker(bytes: [u8], at: Size, older: [Run]) -> Bool {
  records.entry_at(bytes, at).value is none and not older.any(each => each.holds(key_at(bytes, at)))
}

// Merges the window's sources a folder at a time, and keeps only the markers that `older` needs.
simd fn Merger.merge(edit self, older: [Run]) {
  spec is_fit = (old self).is_gathered()
  claim @window.bytes == old @window.bytes and @items == old @items

  // Each key comes once, in order, and never in a version that a newer one hides.
  claim if is_fit { records.keys_rise(@window.bytes, @merged) }
  claim if is_fit {
    every at in @merged { is_newest(@window.bytes, @items, at) }
  }

  // No live entry is lost, and a marker stays while any older run holds its key.
  claim if is_fit {
    every at in @items {
      if is_newest(@window.bytes, @items, at) {
        @merged.has(at) or is_needless_marker(@window.bytes, at, older)
      }
    }
  }

  bytes = @window.bytes[..]
  @merged.clear()
  spec var from = 0
  loop {
    invariant if is_fit {
      are_left(bytes, @items, @sources, from) and covers(bytes, @items, older, @merged, 0, from)
    }

    @sources.retain(source => source.next < source.end)
    if @sources.size <= 1 { break }
    folder = lowest_folder(bytes, @items, @sources)
    start = @merged.size
    spec earlier = @merged
    proof if is_fit { none_skipped(bytes, @items, @sources, from, folder) }
    count = take_folder(bytes, @items, folder, edit @sources, edit @merged)
    spec taken = @merged[start..]
    if count > 1 {
      edit versions = @merged[start..]
      proof if is_fit { sortable(bytes, @items, taken, folder) }
      @sorter.sort(bytes, edit versions)
      spec ordered = versions
      clear_hidden(bytes, @sorter.repeats, older, edit versions)
      proof if is_fit {
        cleared(bytes, @items, older, taken, ordered, @sorter.repeats, versions, folder)
      }
    } else {
      proof if is_fit { alone(bytes, @items, older, taken, folder, folder + 1) }
    }

    prove @merged == earlier + @merged[start..]
    proof if is_fit {
      joined(bytes, @items, older, earlier, @merged[start..], from, folder, folder + 1)
    }

    spec from = folder + 1
  }

  spec earlier = @merged
  if @sources.first() is some(source) { @merged.extend(@items[source.next..source.end]) }
  proof if is_fit {
    last_source(bytes, @items, @sources, from, @merged[earlier.size..])
    joined(bytes, @items, older, earlier, @merged[earlier.size..], from, from, 1 << 64)
  }

  spec all = @merged
  drop_cleared(bytes, not older.is_empty(), edit @merged)
  proof if is_fit { finished(bytes, @items, older, all, @merged) }
}

inline fn lowest_folder(bytes: [u8], items: [Size], sources: [Source]) -> u64 {
  claim if are_records(bytes, items) {
    (every source in sources {
      source.next < items.size and result <= folder_at(bytes, items[source.next])
    })
      and (sources.is_empty()
        or any source in sources { result == folder_at(bytes, items[source.next]) })
  }

  var folder = u64.max_value()
  for i, source in sources {
    invariant if are_records(bytes, items) {
      (every j in 0..i {
        sources[j].next < items.size and folder <= folder_at(bytes, items[sources[j].next])
      })
        and if i == 0 {
          folder == u64.max_value()
        } else {
          any j in 0..i { folder == folder_at(bytes, items[sources[j].next]) }
        }
    }

    folder = min(folder, records.folder(bytes, items[source.next]))
  }

  folder
}

// Moves each source past a folder, and adds those records to `taken`. Returns how many had any.
inline fn take_folder(
  bytes: [u8],
  items: [Size],
  folder: u64,
  edit sources: [Source],
  edit taken: List<Size>,
) -> Size {
  spec is_fit = are_left(bytes, items, old sources, folder)
  spec start = (old taken).size
  claim (old taken).is_prefix_of(taken)
  claim if is_fit { are_left(bytes, items, sources, folder + 1) }
  claim if is_fit {
    are_all_in(bytes, items, taken[start..], folder, folder + 1) and offsets_rise(taken[start..])
  }

  claim if is_fit and result <= 1 { records.keys_rise(bytes, taken[start..]) }

  var count: Size = 0
  for i, edit source in sources {
    invariant if is_fit {
      every j in 0..i {
        has_passed(bytes, items, (old sources)[j], sources[j], folder)
      }
    }

    invariant if is_fit {
      has_taken(bytes, items, old sources, i, taken[start..], folder)
    }

    invariant count > 0 or taken.size == start

    left = items[source.next..source.end]
    size = count_in_folder(bytes, left, folder)
    spec earlier = taken[start..]
    proof if is_fit {
      one_more_source(bytes, items, old sources, i, earlier, folder, size)
    }

    taken.extend(left[..size])
    source.next += size
    count += Int(size > 0)
  }

  proof if is_fit {
    all_passed(bytes, items, old sources, sources, taken[start..], folder)
  }

  count
}

// Puts 0 in place of each version that a newer one hides, and of each marker that's done its job.
// A marker that hides nothing here is still there for what it hides in an older run.
inline fn clear_hidden(bytes: [u8], repeats: [Size], older: [Run], edit versions: [Size]) {
  spec is_fit = offsets_rise(repeats)
  claim if is_fit { are_cleared(bytes, repeats, older, old versions, versions) }

  for i in reverse repeats {
    versions[i] = 0
    newer = versions[i - 1]
    if records.is_marker(bytes, newer) and not needs_marker(records.key(bytes, newer), older) {
      versions[i - 1] = 0
    }
  }
}

inline fn drop_cleared(bytes: [u8], keeps_markers: Bool, edit merged: List<Size>) {
  claim merged == (old merged).filter(at => is_kept(bytes, keeps_markers, at))

  var kept: Size = 0
  for i in 0..merged.size {
    invariant kept <= i and merged.size == (old merged).size and merged[i..] == (old merged)[i..]
    invariant merged[..kept] == (old merged)[..i].filter(at => is_kept(bytes, keeps_markers, at))

    at = merged[i]
    merged[kept] = at
    kept += Int((at != 0) & (keeps_markers | (not records.is_marker(bytes, at))))
  }

  merged.truncate(kept)
}

// How many records at the start of these are in a folder. None is in an earlier one.
inline fn count_in_folder(bytes: [u8], items: [Size], folder: u64) -> Size {
  claim result <= items.size
  claim if are_records(bytes, items)
      and records.keys_rise(bytes, items)
      and items.all(at => folder_at(bytes, at) >= folder) {
    every i, at in items { (i < result) == (folder_at(bytes, at) == folder) }
  }

  proof if are_records(bytes, items) and records.keys_rise(bytes, items) {
    folders_rise(bytes, items)
  }

  if records.folder(bytes, items[items.size - 1]) == folder { return items.size }
  items.find_where(at => records.folder(bytes, at) != folder) else items.size
}

// A filter sometimes keeps a marker that isn't needed, until a later merge. That's cheaper than
// reading the older runs to be sure.
inline fn needs_marker(key: [u8], older: [Run]) -> Bool {
  claim if older.any(each => each.holds(key)) { result }

  not older.is_empty() and run.any_may_hold(older, Key.of(key))
}
