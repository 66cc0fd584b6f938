// Remembers where some busy folders have no live names. A listing can then jump over a stretch of
// dead names, and a name above all the others needs no lookup.

import ./keys { Key }

const slot_count = 256

// A folder's top is worth finding once it has had this many more new names than others in its slot.
const votes_needed = 64

// How many gaps the folders of one slot can have between them.
const max_gaps = 16

// Splitting a gap takes about as long as reading this many dead names.
const split_cost = 8

// What README.md calls a stretch. Every name of the folder that's between `above` and `below` is
// dead.
pub data Gap {
  folder: u64,
  above: List<u8>,
  below: List<u8>,
  // About how many dead names it has, which decides how long it's kept.
  worth: Size = 0,
  // How many more new names it's worth splitting for. After that, it's forgotten.
  splits_left: Size = 0,
}

pub inline fn Gap.has(self, folder: u64, name: [u8]) -> Bool {
  claim result == (@folder == folder and @above.less(name) and name.less(@below))

  @folder == folder and keys.is_below(name, @below) and keys.is_below(@above, name)
}

// Starts again, with no names, at a live one.
pub inline fn Gap.start_at(edit self, name: [u8]) {
  @above.clear()
  @above.extend(name)
  @below.clear()
  @worth = 0
}

pub inline fn Gap.end_at(edit self, name: [u8]) {
  @below.clear()
  @below.extend(name)
}

// If it's known, no entry of the folder, live or dead, has a name above `name`.
type Top { folder: u64 = 0, is_known: Bool = false, votes: u8 = 0, name: List<u8> = [] }

pub type Bounds {
  gaps: List<List<Gap>> = List.filled(slot_count, List<Gap>()),
  tops: List<Top> = List.filled(slot_count, Top {}),
}
  claim @gaps.size == slot_count and @tops.size == slot_count

// Whether a listing would jump over this name.
pub spec fn Bounds.skips(self, folder: u64, name: [u8]) -> Bool {
  any_has(@gaps[Int(folder % slot_count)], folder, name)
}

spec fn any_has(gaps: [Gap], folder: u64, name: [u8]) -> Bool {
  any gap in gaps {
    gap.folder == folder and gap.above.less(name) and name.less(gap.below)
  }
}

// Whether each of the gaps is inside one of the others.
spec fn is_within(gaps: [Gap], wider: [Gap]) -> Bool {
  every gap in gaps {
    any each in wider {
      each.folder == gap.folder
        and not gap.above.less(each.above)
        and not each.below.less(gap.below)
    }
  }
}

// Whether this name would be taken for unused, without a lookup.
pub spec fn Bounds.rules_out(self, folder: u64, name: [u8]) -> Bool {
  top = @tops[Int(folder % slot_count)]
  top.folder == folder and top.is_known and top.name.less(name)
}

// A name that's live must never be hidden. Each method says which names it can newly hide.
pub spec fn Bounds.hides(self, folder: u64, name: [u8]) -> Bool {
  @skips(folder, name) or @rules_out(folder, name)
}

pub fn Bounds.new() -> Bounds {
  claim every folder: u64 {
    every name: List<u8> { not result.hides(folder, name) }
  }

  Bounds {}
}

inline fn slot_of(folder: u64) -> Int { Int(folder % slot_count) }

// Returns a key of the folder, such that every name after this one and below that key is dead.
pub fn Bounds.gap_end(self, folder: u64, after: [u8]) -> List<u8>? {
  claim if result is some(key) {
    key.size >= keys.id_size
      and keys.folder(key) == folder
      and after.less(keys.name(key))
      and every name: List<u8> {
        if after.less(name) and name.less(keys.name(key)) { @skips(folder, name) }
      }
  }

  claim if @skips(folder, after) { result is not none }

  gap = try @gaps[slot_of(folder)].first_where(each => {
    each.folder == folder
      and keys.is_below(after, each.below)
      and not keys.is_below(after, each.above)
  })

  keys.of(folder, gap.below)
}

// Notes a gap, and joins it to any that it overlaps.
pub fn Bounds.add_gap(edit self, gap: Gap) {
  claim every folder: u64 {
    every name: List<u8> {
      if @hides(folder, name) and not (old self).hides(folder, name) { gap.has(folder, name) }
    }
  }

  if not gap.above.less(gap.below) { return }
  edit gaps = @gaps[slot_of(gap.folder)]
  var joined = Gap { ..gap, splits_left: gap.worth / split_cost }
  while gaps.find_where(each => each.overlaps(joined)) is some(i) {
    known = gaps.remove(i)
    joined.worth = max(joined.worth, known.worth)
    joined.splits_left = max(joined.splits_left, known.splits_left)
    if known.above.less(joined.above) { joined.above = take known.above }
    if joined.below.less(known.below) { joined.below = take known.below }
  }

  gaps.push(joined)
  drop_excess(edit gaps)
}

fn Gap.overlaps(self, other: Gap) -> Bool {
  @folder == other.folder
    and keys.is_below(other.above, @below)
    and keys.is_below(@above, other.below)
}

// True only if the key's folder has no entry at or above it.
pub inline fn Bounds.is_above_top(self, key: Key) -> Bool {
  claim result == @rules_out(key.folder, key.name)

  top = @tops[slot_of(key.folder)]
  top.folder == key.folder and top.is_known and keys.is_below(top.name, key.name)
}

// Counts a lookup of a new name. Returns true if the caller should now `set_top` for its folder.
pub inline fn Bounds.wants_top(edit self, folder: u64) -> Bool {
  claim every other: u64 {
    every name: List<u8> {
      if @hides(other, name) { (old self).hides(other, name) }
    }
  }

  edit top = @tops[slot_of(folder)]
  if top.folder == folder {
    top.votes = min(top.votes + 1, votes_needed)
    return top.votes == votes_needed and not top.is_known
  }

  if top.votes > 0 { top.votes -= 1 } else { (top.folder, top.is_known) = (folder, false) }
  false
}

pub fn Bounds.set_top(edit self, folder: u64, name: [u8]) {
  claim every other: u64 {
    every higher: List<u8> {
      if @hides(other, higher) and not (old self).hides(other, higher) {
        other == folder and name.less(higher)
      }
    }
  }

  @tops[slot_of(folder)] = Top { folder, is_known: true, votes: votes_needed, name }
}

// Call this for each key that becomes live. `worth_of` says about how many dead names a gap has.
pub inline fn Bounds.note_live(edit self, key: Key, worth_of: pure fn(Gap) -> Size) {
  claim not @hides(key.folder, key.name)
  claim every folder: u64 {
    every name: List<u8> {
      if @hides(folder, name) { (old self).hides(folder, name) }
    }
  }

  if @is_above_top(key) {
    edit top = @tops[slot_of(key.folder)]
    top.votes = votes_needed
    if top.name.size == key.name.size { top.name.copy_from(key.name) } else { top.name = key.name }
  }

  edit gaps = @gaps[slot_of(key.folder)]
  if not gaps.is_empty() { split(edit gaps, key, worth_of) }
}

// A gap's dead names may be on either side of the new one, so each part is weighed. The empty parts
// between a queue's new jobs are then dropped first, and can't push out one that saves reads.
fn split(edit gaps: List<Gap>, key: Key, worth_of: pure fn(Gap) -> Size) {
  claim not any_has(gaps, key.folder, key.name) and is_within(gaps, old gaps)

  while gaps.find_where(gap => gap.has(key.folder, key.name)) is some(i) {
    if gaps[i].splits_left == 0 {
      // It's being filled again, and the empty parts would only slow each new name.
      gaps.remove(i)
      gaps.retain(gap => gap.worth > 0)
      continue
    }

    edit lower = gaps[i]
    lower.splits_left -= 1
    var upper = Gap { ..lower, above: key.name }
    lower.end_at(key.name)
    lower.worth = min(lower.worth, worth_of(lower))

    // If the lower part is empty, the upper one has all that the gap had.
    if lower.worth > 0 { upper.worth = min(upper.worth, worth_of(upper)) }
    gaps.insert(i + 1, upper)
    drop_excess(edit gaps)
  }
}

// Drops the first gap of least worth, if there are too many. The others lose as much, so one that
// listings no longer use goes in the end, however large it was.
fn drop_excess(edit gaps: List<Gap>) {
  claim is_within(gaps, old gaps)

  if gaps.size > max_gaps and gaps.find_min_by(gap => gap.worth) is some(least) {
    dropped = gaps.remove(least)
    for edit gap in gaps { gap.worth -= dropped.worth }
  }
}
