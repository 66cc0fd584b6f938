// Finds a key's newest version, in the buffer, the name cache or the runs.

part of tree

pub inline fn Tree.get(edit self, key: Key) -> List<u8>? {
  if @buffer.find(key) is some(at) { return copy try records.value(@buffer.packed.bytes, at) }

  // Asking the filters first lets the processor wait for them and for the cache at the same time.
  may_be_stored = run.any_may_hold(@runs, key)
  if @names.find(key) is some(at) and @names.has_whole_value(at) {
    @names.count_demand()
    return copy try records.value(@names.slots, at)
  }

  if may_be_stored and take @search_runs(key) is some(:live(value)) { value } else { none }
}

// Looks up a key that's expected to be live.
pub inline fn Tree.summary(edit self, key: Key) -> Summary? {
  cached = @names.find(key) else return @uncached_summary(key)
  @names.count_demand()
  records.summary(@names.slots, cached)
}

simd fn Tree.uncached_summary(edit self, key: Key) -> Summary? {
  if @buffer.find(key) is some(at) { return records.summary(@buffer.packed.bytes, at) }
  if @stored(key) is some(:live(value)) { Summary.of(value) } else { none }
}

// Looks up a key that's expected not to be live.
pub inline fn Tree.has(edit self, key: Key) -> Bool {
  // A new file is often removed soon, and a large flush can leave the cache too large to be quick.
  @names.prefetch(key.hash)
  if @bounds.is_above_top(key) { return false }
  if @bounds.wants_top(key.folder) { @find_top(key.folder) }
  if @buffer.find(key) is some(at) { return not records.is_marker(@buffer.packed.bytes, at) }
  @stored(key) is some(:live(_))
}

fn Tree.find_top(edit self, folder: u64) {
  top = @highest_key(folder)
  @bounds.set_top(folder, keys.name(top))
}

fn Tree.highest_key(edit self, folder: u64) -> List<u8> {
  // None of the folder's keys in the buffer is higher, and nor is its last key in any run.
  claim if succeeds {
    every at: Size {
      bytes = @buffer.packed.bytes
      if @buffer.is_current(at) and records.folder_at(bytes, at) == folder {
        not result.less(records.key_at(bytes, at))
      }
    }
  }

  claim if succeeds {
    Run.last_key_in.calls.size == @runs.size
      and every Run.last_key_in returned found {
        if found is some(key) { not result.less(key) }
      }
  }

  range = Range.in_folder(folder, "")
  var top = @buffer.last_key(folder) else keys.of(folder, "")
  for each in @runs {
    if take each.last_key_in(edit @store, range) is some(key) and top.less(key) { top = key }
  }

  top
}

// The newest version of a key that any run holds.
inline fn Tree.stored(edit self, key: Key) -> Version? {
  if run.any_may_hold(@runs, key) { @search_runs(key) } else { none }
}

// Each of these runs either doesn't hold the key, or has been read and didn't give it.
spec fn were_searched(runs: [Run], key: Key) -> Bool {
  every each in runs {
    (every held: List<u8> { not (key.is_spelled(held) and each.holds(held)) })
      or any Run.get(self: asked) returned none { identical(asked, each) }
  }
}

simd fn Tree.search_runs(edit self, key: Key) -> Version? {
  // A run is only read once every newer one has been searched, and its answer is final.
  claim before Run.get(self: asked, key: sought) {
    key.is_spelled(sought) and any age, each in old @runs {
      identical(asked, each) and were_searched((old @runs)[..age], key)
    }
  }

  claim if succeeds {
    if result is some(version) {
      last Run.get returned some(found) and found == version
    } else {
      were_searched(@runs, key)
    }
  }

  bytes = key.bytes()
  for age, each in @runs {
    invariant were_searched(@runs[..age], key)

    if not each.may_hold(key) { continue }
    version = each.get(edit @store, bytes) else continue
    if version is :deleted {
      @waste.record(Waste.at(bytes, block_size))
    } else {
      @names.count_demand()
    }

    return version
  }

  none
}
