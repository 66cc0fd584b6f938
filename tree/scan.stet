// Reads the buffer and some runs side by side, and gives each key once, in order, with its newest
// version.

import ./buffer { Buffer, Entries }
import ./keys { Range }
import ./records { Entry }
import ./run { Cursor, Run }
import ./store { Store }
import ./waste { Waste }

type Source { age: Size, cursor: Cursor }

pub type Scan {
  buffered: Size?,
  later_buffered: Entries,
  // Ordered by their keys, and by age where those are equal.
  sources: List<Source> = [],
  runs_added: Size = 0,
  // The rest describe the entry that `next` moved to.
  pub readonly key: List<u8> = [],
  value: List<u8> = [],
  is_marker: Bool = false,
  // How many bytes of the runs' pages were a marker or a hidden version of this key.
  pub readonly dead_bytes: Int = 0,
}

spec fn are_ordered(sources: [Source]) -> Bool { are_ordered_but(sources, -1) }

// The source at `sinking` may belong further on.
spec fn are_ordered_but(sources: [Source], sinking: Int) -> Bool {
  every j in 0..sources.size {
    every i in 0..j {
      (a, b) = (sources[i].cursor.entry().key, sources[j].cursor.entry().key)
      i == sinking or a.less(b) or (a == b and sources[i].age <= sources[j].age)
    }
  }
}

pub spec fn Scan.is_ordered(self) -> Bool { are_ordered(@sources) }

// Whether the buffer or a run is at this entry. The buffer's age is -1, since it's the newest.
pub spec fn Scan.is_at(self, age: Int, entry: Entry) -> Bool {
  (age == -1 and @buffered is some(at) and records.entry_at(@later_buffered.bytes, at) == entry)
    or any source in @sources { source.age == age and source.cursor.entry() == entry }
}

// The entry that `next` moved to.
pub spec fn Scan.entry(self) -> Entry {
  Entry { key: @key, value: if @is_marker { none } else { some(@value) } }
}

// Whether an entry has the lowest key that any source is at, and is from the newest that's there.
pub spec fn Scan.comes_first(self, age: Int, entry: Entry) -> Bool {
  @is_at(age, entry) and every other_age: Int {
    every other: Entry {
      if @is_at(other_age, other) {
        entry.key.less(other.key) or (entry.key == other.key and age <= other_age)
      }
    }
  }
}

// The range is in one folder.
pub fn Scan.new(changes: Buffer, range: Range) -> Scan {
  from changes
  proved require range.low.size >= keys.id_size and changes.has_sorted(keys.folder(range.low))
  claim result.is_ordered()

  var entries = changes.entries(range)
  buffered = entries.next()
  Scan { buffered, later_buffered: entries }
}

// Includes a range of a run that's older than the buffer, and than each run that was added before.
pub fn Scan.add(edit self, edit store: Store, run: read Run, range: Range) {
  from run, range
  claim if succeeds and (old self).is_ordered() { @is_ordered() }

  cursor = run.cursor(edit store, range) else return
  @sources.insert(0, Source { age: @runs_added, cursor })
  @runs_added += 1
  sift_first(edit @sources)
}

// Jumps over the entries that are below a key in its range, which have to be dead. Returns the
// waste that reading them would have been, or none if no run had any.
pub fn Scan.skip_to(edit self, edit store: Store, key: [u8]) -> Waste? {
  claim if succeeds and (old self).is_ordered() { @is_ordered() }

  if @buffered is some(at) and records.key(@later_buffered.bytes, at).less(key) {
    @later_buffered.skip_to(key)
    @buffered = @later_buffered.next()
  }

  if not @has_source_below(key) { return none }
  var skipped = Waste { bytes: 0, range: Range { low: @sources[0].cursor.key(), high: key } }
  while @has_source_below(key) {
    (bytes, has_more) = @sources[0].cursor.skip_to(edit store, key)
    skipped.bytes += bytes
    if has_more { sift_first(edit @sources) } else { @sources.remove(0) }
  }

  skipped
}

pub fn Scan.gone_passed(self) -> Size { @later_buffered.gone_passed }

// Returns none for a deletion marker.
pub fn Scan.value(self) -> [u8]? {
  if @is_marker { none } else { @value }
}

// Moves to the next key, or returns false if there's none.
pub fn Scan.next(edit self, edit store: Store) -> Bool {
  proved require @is_ordered()

  // It gives the lowest key's newest version, and ends only once every source has.
  claim if succeeds {
    @is_ordered() and result == (old @buffered is not none or not (old @sources).is_empty())
  }

  claim if succeeds and result {
    any age: Int { (old self).comes_first(age, @entry()) }
  }

  // It has passed the older versions of that key, so none of them can be given next.
  claim if succeeds and @sources.first() is some(source) { source.cursor.entry().key != @key }

  spec var age: Int = @sources.first()?.age else 0
  @dead_bytes = 0
  bytes = @later_buffered.bytes
  if @buffered is some(at) and not @has_source_below(records.key(bytes, at)) {
    set(edit @key, records.key(bytes, at))
    @is_marker = records.is_marker(bytes, at)
    if records.value(bytes, at) is some(value) { set(edit @value, value) }
    @buffered = @later_buffered.next()
    spec age = -1
  } else {
    newest = @sources.first() else return false
    set(edit @key, newest.cursor.key())
    @is_marker = newest.cursor.value() is none
    if newest.cursor.value() is some(value) {
      set(edit @value, value)
      @advance_first(edit store)
    }
  }

  prove (old self).comes_first(age, @entry())
  while @sources.first() is some(source) and source.cursor.key() == @key {
    @dead_bytes += source.cursor.stored_size()
    @advance_first(edit store)
  }

  true
}

fn Scan.has_source_below(self, key: [u8]) -> Bool {
  @sources.first() is some(source) and keys.is_below(source.cursor.key(), key)
}

fn Scan.advance_first(edit self, edit store: Store) {
  claim if succeeds and (old self).is_ordered() { @is_ordered() }

  if @sources[0].cursor.advance(edit store) {
    sift_first(edit @sources)
  } else {
    @sources.remove(0)
  }
}

// One run often has many keys in a row, and then this takes one comparison, where a heap takes two.
fn sift_first(edit sources: [Source]) {
  spec is_fit = not (old sources).is_empty() and are_ordered((old sources)[1..])
  claim if is_fit { are_ordered(sources) }

  for i in 1..sources.size {
    invariant if is_fit { are_ordered_but(sources, i - 1) }

    if sources[i - 1].comes_before(sources[i]) { return }
    sources.swap(i - 1, i)
  }
}

fn Source.comes_before(self, other: Source) -> Bool {
  if @age < other.age {
    not keys.is_below(other.cursor.key(), @cursor.key())
  } else {
    keys.is_below(@cursor.key(), other.cursor.key())
  }
}

fn set(edit list: List<u8>, bytes: [u8]) {
  list.clear()
  list.extend(bytes)
}
