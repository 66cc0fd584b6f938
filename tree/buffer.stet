// The changes that haven't been written to a run yet.
//
// A change appends a record, and a hash table leads to each key's latest one. A folder's records
// are put in order only when it's listed or flushed.

import ./keys { Key, Range }
import ./page
import ./records { Records }
import ./sorting { Sorter }
import ./tags { Group, group_size }

// Records that were replaced or removed are cleared away once they take this much more than the
// rest.
const spare_garbage = 1 << 16

pub type Buffer {
  pub readonly packed: Records = Records {},
  // The sum of its entries' `page.weight`.
  pub readonly weight: Size = 0,
  // A key's slot is in the first group from its own that had room. Slots are never given up.
  groups: List<Group> = [tags.empty_group],
  offsets: List<Size> = List.filled(group_size, 0),
  used_slots: Size = 0,
  folders: List<Folder> = [],
  positions: Map<u64, Size> = Map(),
  // A guess at each folder's position, by the low bits of its id.
  guesses: List<Size> = List.filled(256, 0),
  sorter: Sorter = Sorter.new(),
}

// The offsets of a folder's records. `sorted` and `recent` are each in key order. Keeping `recent`
// apart saves a listing from moving all of `sorted` to make room for a few new records.
type Folder {
  id: u64,
  sorted: List<Size> = [],
  recent: List<Size> = [],
  added: List<Size> = [],
  // How often listings have passed records that are gone, since those were last dropped.
  gone_passed: Size = 0,
}

pub fn Buffer.new() -> Buffer { Buffer {} }

pub fn Buffer.is_empty(self) -> Bool { @weight == 0 }

// Returns the offset of a key's record.
pub inline fn Buffer.find(self, key: Key) -> Size? {
  (slot, is_used) = @slot_for(key)
  if is_used and not records.is_gone(@packed.bytes, @offsets[slot]) { @offsets[slot] } else { none }
}

// Returns the key's slot and true, or else a free slot for it and false.
inline fn Buffer.slot_for(self, key: Key) -> (Size, Bool) {
  var index = Int(key.hash.mul_high(u64(@groups.size)))
  loop {
    var matches = tags.matches(@groups[index], tags.of(key.hash))
    while matches != 0 {
      slot = index * group_size + matches.trailing_zeros()
      if records.has_key(@packed.bytes, @offsets[slot], key) { return (slot, true) }
      matches &= matches - 1
    }

    free = tags.matches(@groups[index], tags.empty)
    if free != 0 { return (index * group_size + free.trailing_zeros(), false) }
    index = if index + 1 == @groups.size { 0 } else { index + 1 }
  }
}

// The value is the tag and then the payload.
pub inline fn Buffer.put_live(edit self, key: Key, tag: u8, payload: [u8]) {
  @make_room()
  @weight += page.weight(key.size(), 1 + payload.size)
  @list(key, @packed.add_live(key, tag, payload))
}

pub inline fn Buffer.put_marker(edit self, key: Key) {
  @make_room()
  @weight += page.weight(key.size(), 0)
  @list(key, @packed.add_marker(key))
}

pub fn Buffer.remove(edit self, at: Size) {
  bytes = @packed.bytes[..]
  @weight -= page.weight(records.key_size(bytes, at), records.value_size(bytes, at))
  @packed.mark_gone(at)
}

// Makes a record the key's latest.
inline fn Buffer.list(edit self, key: Key, at: Size) {
  (slot, is_used) = @slot_for(key)
  if not is_used {
    @groups[slot / group_size][slot % group_size] = tags.of(key.hash)
    @used_slots += 1
  } else if not records.is_gone(@packed.bytes, @offsets[slot]) {
    @remove(@offsets[slot])
  }

  @offsets[slot] = at
  var position = @guesses[Int(key.folder & 255)]
  if position >= @folders.size or @folders[position].id != key.folder {
    position = @position_for(key.folder)
  }

  @folders[position].added.push(at)
}

fn Buffer.position_for(edit self, folder: u64) -> Size {
  position = @positions.get_or_insert(folder, @folders.size)
  if position == @folders.size { @folders.push(Folder { id: folder }) }
  @guesses[Int(folder & 255)] = position
  position
}

inline fn Buffer.make_room(edit self) {
  if 8 * @used_slots >= 5 * @offsets.size or @packed.end > 2 * @weight + spare_garbage {
    @rebuild()
  }
}

// Drops the records that are gone, and leaves the table room for as many keys again.
fn Buffer.rebuild(edit self) {
  earlier = replace(edit @packed, Records {})
  var kept = @folders.flat_map(folder => folder.sorted + folder.recent + folder.added)
  kept.retain(at => not records.is_gone(earlier.bytes, at))
  @reset(max(@groups.size, groups_for(2 * kept.size)))
  for at in kept {
    @list(Key.of(records.key(earlier.bytes, at)), @packed.add_copy(earlier.bytes, at))
  }
}

fn groups_for(key_count: Size) -> Size { 1 + 8 * key_count / (5 * group_size) }

pub fn Buffer.clear(edit self) {
  // A table that's far too large would make each of many small flushes slow.
  needed = max(groups_for(@used_slots), 1024)
  @reset(if 8 * needed < @groups.size { needed } else { @groups.size })
  @packed.clear()
  @weight = 0
}

fn Buffer.reset(edit self, group_count: Size) {
  if group_count == @groups.size {
    @groups.fill(tags.empty_group)
  } else {
    @groups = List.filled(group_count, tags.empty_group)
    @offsets = List.filled(group_count * group_size, 0)
  }

  @used_slots = 0
  @folders.clear()
  @positions.clear()
}

// Returns the offset of every entry, in key order.
pub fn Buffer.sort_all(edit self) -> List<Size> {
  var all = List<Size>()
  all.reserve(@used_slots)
  for position in @positions.values().sorted_by(position => @folders[position].id) {
    edit folder = @folders[position]
    if not (folder.recent.is_empty() and folder.added.is_empty()) {
      folder.sort_afresh(@packed.bytes, edit @sorter)
    }

    all.extend(folder.sorted)
  }

  drop_gone(@packed.bytes, edit all)
  all
}

// Returns a key that none of a folder's entries is above, or none if the folder has had none.
pub fn Buffer.last_key(edit self, id: u64) -> List<u8>? {
  @sort_folder(id)
  folder = @folders[try @positions.get(id)]
  ends = [folder.sorted.last_items(1), folder.recent.last_items(1)].flat_map(end => end.list())
  ends.map(at => records.key(@packed.bytes, at).list()).max()
}

// Prepares a folder for `entries`.
pub fn Buffer.sort_folder(edit self, id: u64) {
  edit folder = @folders[@positions.get(id) else return]
  bytes = @packed.bytes[..]
  if folder.added.is_empty() { return }
  if 16 * folder.added.size >= folder.sorted.size { return folder.sort_afresh(bytes, edit @sorter) }
  @sorter.sort(bytes, edit folder.added)
  merge_into(bytes, edit folder.recent, edit folder.added)
  if folder.recent.size > 4 * folder.sorted.size.isqrt() {
    merge_into(bytes, edit folder.sorted, edit folder.recent)
  }
}

// Drops a folder's records that are gone, once passing them has cost as much as that does.
pub fn Buffer.count_gone_passed(edit self, id: u64, count: Size) {
  edit folder = @folders[@positions.get(id) else return]
  folder.gone_passed += count
  if folder.gone_passed <= folder.sorted.size { return }
  drop_gone(@packed.bytes, edit folder.sorted)
  drop_gone(@packed.bytes, edit folder.recent)
  folder.gone_passed = 0
}

fn Folder.sort_afresh(edit self, bytes: [u8], edit sorter: Sorter) {
  @sorted.extend(@recent)
  @sorted.extend(@added)
  @recent.clear()
  @added.clear()
  drop_gone(bytes, edit @sorted)
  sorter.sort(bytes, edit @sorted)
}

fn drop_gone(bytes: [u8], edit offsets: List<Size>) {
  var kept: Size = 0
  for i in 0..offsets.size {
    at = offsets[i]
    offsets[kept] = at
    kept += Int(not records.is_gone(bytes, at))
  }

  offsets.truncate(kept)
}

// Moves a few records into a longer list. Both are in key order.
fn merge_into(bytes: [u8], edit many: List<Size>, edit few: List<Size>) {
  var end = many.size
  many.grow_by(few.size, 0)
  for i, at in reverse few {
    start = records.count_below(bytes, many[..end], records.key(bytes, at))
    many.copy_items(start, start + i + 1, end - start)
    many[start + i] = at
    end = start
  }

  few.clear()
}

// Goes through some of a folder's entries in key order.
pub type Entries {
  pub readonly bytes: [u8],
  sorted: [Size],
  recent: [Size],
  pub readonly gone_passed: Size = 0,
}

// The range is in one folder, which has been through `sort_folder` since it last changed.
pub fn Buffer.entries(self, range: Range) -> Entries {
  from self

  bytes = @packed.bytes[..]
  position = @positions.get(keys.folder(range.low))
    else return Entries { bytes, sorted: [], recent: [] }

  Entries {
    bytes,
    sorted: within(bytes, @folders[position].sorted, range),
    recent: within(bytes, @folders[position].recent, range),
  }
}

fn within(bytes: [u8], sorted: [Size], range: Range) -> [Size] {
  from sorted

  is_all_below = sorted.last() is some(last) and records.key(bytes, last).less(range.high)
  below_high = if is_all_below {
    sorted
  } else {
    sorted[..records.count_below(bytes, sorted, range.high)]
  }

  below_high[records.count_below(bytes, below_high, range.low)..]
}

// Returns the offset of the next entry's record.
pub fn Entries.next(edit self) -> Size? {
  (in_sorted, in_recent) = (gone_at_start(@bytes, @sorted), gone_at_start(@bytes, @recent))
  (@sorted, @recent) = (@sorted[in_sorted..], @recent[in_recent..])
  @gone_passed += in_sorted + in_recent

  is_recent = @recent.first() is some(recent)
    and (@sorted.is_empty() or records.key(@bytes, recent).less(records.key(@bytes, @sorted[0])))
  at = if is_recent { @recent[0] } else { try @sorted.first() }
  if is_recent { @recent = @recent[1..] } else { @sorted = @sorted[1..] }
  at
}

inline fn gone_at_start(bytes: [u8], offsets: [Size]) -> Size {
  offsets.find_where(at => not records.is_gone(bytes, at)) else offsets.size
}
