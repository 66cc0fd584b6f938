part of merge

spec fn offsets_rise(offsets: [Size]) -> Bool {
  every j in 0..offsets.size {
    every i in 0..j { offsets[i] < offsets[j] }
  }
}

spec fn is_source(bytes: [u8], items: [Size], source: Source) -> Bool {
  source.next <= source.end <= items.size and every j in source.next..source.end {
    every i in source.next..j { key_at(bytes, items[i]).less(key_at(bytes, items[j])) }
  }
}

spec fn are_sources(bytes: [u8], items: [Size], sources: [Source]) -> Bool {
  are_records(bytes, items)
    and offsets_rise(items)
    and not items.has(0)
    and (every source in sources { is_source(bytes, items, source) })
    and every j in 0..sources.size {
      every i in 0..j { sources[i].end <= sources[j].next }
    }
}

// The sources have just the records whose folder is `from` or later.
spec fn are_left(bytes: [u8], items: [Size], sources: [Source], from: Int) -> Bool {
  are_sources(bytes, items, sources)
    and 0 <= from <= 1 << 64
    and (every source in sources {
      every i in source.next..source.end { folder_at(bytes, items[i]) >= from }
    })
    and every i, at in items {
      if folder_at(bytes, at) >= from {
        any source in sources { source.next <= i < source.end }
      }
    }
}

// `chosen` has just the records whose folder is in `from..to`.
spec fn are_all_in(bytes: [u8], items: [Size], chosen: [Size], from: Int, to: Int) -> Bool {
  (every at in chosen { items.has(at) and from <= folder_at(bytes, at) < to })
    and every at in items {
      if from <= folder_at(bytes, at) < to { chosen.has(at) }
    }
}

// Apart from its zeros, `merged` is what a merge should make of the folders in `from..to`.
spec fn covers(
  bytes: [u8],
  items: [Size],
  older: [Run],
  merged: [Size],
  from: Int,
  to: Int,
) -> Bool {
  (every j in 0..merged.size {
    every i in 0..j {
      merged[i] == 0 or merged[j] == 0 or key_at(bytes, merged[i]).less(key_at(bytes, merged[j]))
    }
  })
    and (every at in merged {
      at == 0 or (is_newest(bytes, items, at) and from <= folder_at(bytes, at) < to)
    })
    and every at in items {
      if from <= folder_at(bytes, at) < to and is_newest(bytes, items, at) {
        merged.has(at) or is_needless_marker(bytes, at, older)
      }
    }
}

spec fn is_kept(bytes: [u8], keeps_markers: Bool, at: Size) -> Bool {
  at != 0 and (keeps_markers or records.entry_at(bytes, at).value is not none)
}

spec fn are_cleared(
  bytes: [u8],
  repeats: [Size],
  older: [Run],
  before: [Size],
  after: [Size],
) -> Bool {
  after.size == before.size
    and (every i in repeats { i < after.size and after[i] == 0 })
    and every i, at in before {
      after[i] == at
        or (after[i] == 0
          and ((any repeat in repeats { repeat == i }) or is_needless_marker(bytes, at, older)))
    }
}

spec fn has_passed(bytes: [u8], items: [Size], before: Source, after: Source, folder: u64) -> Bool {
  before.next <= after.next <= before.end
    and after.end == before.end
    and before.end <= items.size
    and every i in before.next..before.end {
      (i < after.next) == (folder_at(bytes, items[i]) == folder)
    }
}

// `taken` has a folder's records from the first `count` sources.
spec fn has_taken(
  bytes: [u8],
  items: [Size],
  sources: [Source],
  count: Int,
  taken: [Size],
  folder: u64,
) -> Bool {
  require 0 <= count <= sources.size

  offsets_rise(taken)
    and (every at in taken {
      folder_at(bytes, at) == folder
        and count > 0
        and any i in 0..min(sources[count - 1].end, items.size) { items[i] == at }
    })
    and every j in 0..count {
      every i in sources[j].next..min(sources[j].end, items.size) {
        if folder_at(bytes, items[i]) == folder { taken.has(items[i]) }
      }
    }
}

proof fn folders_rise(bytes: [u8], items: [Size]) {
  require are_records(bytes, items), records.keys_rise(bytes, items)
  claim every j in 0..items.size {
    every i in 0..j { folder_at(bytes, items[i]) <= folder_at(bytes, items[j]) }
  }
}

// No record is left in a folder below the lowest that a source is at.
proof fn none_skipped(bytes: [u8], items: [Size], sources: [Source], from: Int, folder: u64) {
  require are_left(bytes, items, sources, from)
  require every source in sources {
    source.next < source.end and folder <= folder_at(bytes, items[source.next])
  }

  require any source in sources { folder == folder_at(bytes, items[source.next]) }
  claim from <= folder and are_left(bytes, items, sources, folder)
  claim every at in items { not (from <= folder_at(bytes, at) < folder) }

  prove every source in sources {
    every i in source.next..source.end { folder_at(bytes, items[i]) >= folder }
  } by {
    records.folder_order(bytes, items[i], items[source.next])
  }
}

proof fn one_more_source(
  bytes: [u8],
  items: [Size],
  sources: [Source],
  count: Size,
  taken: [Size],
  folder: u64,
  size: Size,
) {
  require are_left(bytes, items, sources, folder),
    count < sources.size,
    has_taken(bytes, items, sources, count, taken, folder)

  spec source = sources[count]
  spec left = items[source.next..source.end]

  require size <= left.size
  require every i, at in left { (i < size) == (folder_at(bytes, at) == folder) }

  claim has_taken(bytes, items, sources, count + 1, taken + left[..size], folder)
  claim has_passed(bytes, items, source, Source { ..source, next: source.next + size }, folder)
  claim records.keys_rise(bytes, left[..size])
}

proof fn all_passed(
  bytes: [u8],
  items: [Size],
  before: [Source],
  after: [Source],
  taken: [Size],
  folder: u64,
) {
  require are_left(bytes, items, before, folder), after.size == before.size
  require every j in 0..before.size { has_passed(bytes, items, before[j], after[j], folder) }
  require has_taken(bytes, items, before, before.size, taken, folder)
  claim are_left(bytes, items, after, folder + 1)
  claim are_all_in(bytes, items, taken, folder, folder + 1)
}

proof fn sortable(bytes: [u8], items: [Size], taken: [Size], folder: u64) {
  require are_records(bytes, items),
    are_all_in(bytes, items, taken, folder, folder + 1),
    offsets_rise(taken)
  claim sorting.in_one_folder(bytes, taken) and sorting.equal_keys_rise(bytes, taken)
}

// After the sort, a version is its key's newest unless it's a repeat.
proof fn cleared(
  bytes: [u8],
  items: [Size],
  older: [Run],
  taken: [Size],
  ordered: [Size],
  repeats: [Size],
  versions: [Size],
  folder: u64,
) {
  require not items.has(0),
    are_all_in(bytes, items, taken, folder, folder + 1),
    is_permutation(ordered, taken)
  require records.in_order(bytes, ordered), sorting.equal_keys_rise(bytes, ordered)
  require sorting.are_repeats(repeats, bytes, ordered, 0),
    are_cleared(bytes, repeats, older, ordered, versions)
  claim covers(bytes, items, older, versions, folder, folder + 1)

  prove every j in 0..ordered.size {
    every i in 0..j {
      if versions[j] != 0 { key_at(bytes, ordered[i]).less(key_at(bytes, ordered[j])) }
    }
  }

  prove every at in items {
    if folder_at(bytes, at) == folder and is_newest(bytes, items, at) {
      versions.has(at) or is_needless_marker(bytes, at, older)
    }
  } by {
    spec j = ordered.find(at) else 0
    prove if j > 0 {
      ordered[j - 1] != at
        and items.has(ordered[j - 1])
        and key_at(bytes, ordered[j - 1]) != key_at(bytes, at)
    }
  }
}

// Folders that only one source has need no merging.
proof fn alone(bytes: [u8], items: [Size], older: [Run], taken: [Size], from: Int, to: Int) {
  require are_all_in(bytes, items, taken, from, to), records.keys_rise(bytes, taken)
  claim covers(bytes, items, older, taken, from, to)
}

proof fn joined(
  bytes: [u8],
  items: [Size],
  older: [Run],
  earlier: [Size],
  later: [Size],
  from: Int,
  folder: Int,
  to: Int,
) {
  require are_records(bytes, items), 0 <= from <= folder <= to
  require every at in items { not (from <= folder_at(bytes, at) < folder) }
  require covers(bytes, items, older, earlier, 0, from),
    covers(bytes, items, older, later, folder, to)
  claim covers(bytes, items, older, earlier + later, 0, to)
}

proof fn last_source(bytes: [u8], items: [Size], sources: [Source], from: Int, rest: [Size]) {
  require are_left(bytes, items, sources, from), sources.size <= 1
  require rest == if sources.is_empty() { [] } else { items[sources[0].next..sources[0].end] }
  claim are_all_in(bytes, items, rest, from, 1 << 64) and records.keys_rise(bytes, rest)
}

proof fn finished(bytes: [u8], items: [Size], older: [Run], all: [Size], kept: [Size]) {
  require not items.has(0), covers(bytes, items, older, all, 0, 1 << 64)
  require kept == all.filter(at => is_kept(bytes, not older.is_empty(), at))
  claim records.keys_rise(bytes, kept)
  claim every at in kept { is_newest(bytes, items, at) }
  claim every at in items {
    if is_newest(bytes, items, at) { kept.has(at) or is_needless_marker(bytes, at, older) }
  }
}

// The windows so far end at this key.
spec fn has_reached(key: [u8]) -> Bool {
  (Merger.gather never called and key.is_empty())
    or (last Merger.gather(range: previous) returned _ and previous.high == key)
}

// `rest` is the buffered records from a key on.
spec fn is_rest(bytes: [u8], all: [Size], rest: [Size], low: [u8]) -> Bool {
  rest.size <= all.size
    and rest == all[all.size - rest.size..]
    and if records.keys_rise(bytes, all) {
      every i, at in all { (i < all.size - rest.size) == key_at(bytes, at).less(low) }
    }
}

proof fn one_window(bytes: [u8], all: [Size], rest: [Size], window: Range, taken: Size) {
  spec first = rest[..min(window_entries, rest.size)]

  require is_rest(bytes, all, rest, window.low), taken <= first.size
  require if records.in_order(bytes, first) {
    every i, at in first { (i < taken) == key_at(bytes, at).less(window.high) }
  }

  require if rest.get(window_entries) is some(at) { not key_at(bytes, at).less(window.high) }

  claim if window.low.less(window.high) { is_rest(bytes, all, rest[taken..], window.high) }
  claim if records.keys_rise(bytes, all) {
    every at in all {
      rest[..taken].has(at)
        == (not key_at(bytes, at).less(window.low) and key_at(bytes, at).less(window.high))
    }
  }
}
