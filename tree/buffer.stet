// The changes that haven't been written to a run yet.
//
// A change appends a record, and a hash table leads to each key's latest one. A folder's records
// are put in order only when it's listed or flushed.

import ./keys { Key, Range }
import ./page
import ./records { Entry, Records, folder_at, in_order, is_gone_at, key_at }
import ./sorting { Sorter }
import ./tags { Group, group_size, has_lane }

part proofs/buffer

// Records that were replaced or removed are cleared away once they take this much more than the
// rest.
const spare_garbage = 1 << 16

pub type Buffer {
  pub readonly packed: Records = Records {},
  // The sum of its entries' `page.weight`.
  pub readonly weight: Size = 0,
  // A key's slot is in the first group from its own that had room. Slots are never given up.
  groups: List<Group> = [tags.empty_group],
  offsets: List<Size> = List.filled(group_size, 0),
  used_slots: Size = 0,
  folders: List<Folder> = [],
  positions: Map<u64, Size> = Map(),
  // A guess at each folder's position, by the low bits of its id.
  guesses: List<Size> = List.filled(256, 0),
  sorter: Sorter = Sorter.new(),
  // The offset of each record that has been put in the table.
  starts: ProofOnly<List<Size>> = proof_only([]),
}
  claim are_apart(@packed, @starts)
  claim is_table(@packed.bytes, @starts, @groups, @offsets)
  claim are_filed(@packed.bytes, @starts, @folders, @positions)

// Whether a record is one of the buffer's entries, and hasn't been replaced or removed.
pub spec fn Buffer.is_current(self, at: Size) -> Bool {
  @starts.has(at) and not is_gone_at(@packed.bytes, at)
}

pub spec fn Buffer.has(self, entry: Entry) -> Bool {
  any at in @starts {
    not is_gone_at(@packed.bytes, at) and records.entry_at(@packed.bytes, at) == entry
  }
}

pub spec fn Buffer.has_same_records(self, earlier: Buffer) -> Bool {
  @packed == earlier.packed and @starts == earlier.starts
}

// Whether a folder has been through `sort_folder` since it last changed.
pub spec fn Buffer.has_sorted(self, id: u64) -> Bool {
  every folder in @folders { folder.id != id or folder.added.is_empty() }
}

// Whether it has the entries that it had, but for this key's, which has this value.
pub spec fn Buffer.is_after_put(self, earlier: Buffer, key: Key, value: [u8]?) -> Bool {
  (any entry: Entry { key.is_spelled(entry.key) and @has(entry) }) and every entry: Entry {
    @has(entry) == if key.is_spelled(entry.key) { entry.value == value } else { earlier.has(entry) }
  }
}

// The offsets of a folder's records. `sorted` and `recent` are each in key order. Keeping `recent`
// apart saves a listing from moving all of `sorted` to make room for a few new records.
type Folder {
  id: u64,
  sorted: List<Size> = [],
  recent: List<Size> = [],
  added: List<Size> = [],
  // How often listings have passed records that are gone, since those were last dropped.
  gone_passed: Size = 0,
}

pub fn Buffer.new() -> Buffer {
  claim every entry: Entry { not result.has(entry) }

  Buffer {}
}

pub fn Buffer.is_empty(self) -> Bool { @weight == 0 }

// Returns the offset of a key's record.
pub inline fn Buffer.find(self, key: Key) -> Size? {
  claim if result is some(at) { @is_current(at) }
  claim every at: Size {
    if @is_current(at) { (result == at) == key.is_spelled(key_at(@packed.bytes, at)) }
  }

  (slot, is_used) = @slot_for(key)
  if is_used and not records.is_gone(@packed.bytes, @offsets[slot]) { @offsets[slot] } else { none }
}

// Starts fetching the part of the table that a key's slot is probably in.
pub inline fn Buffer.prefetch(self, key: Key) {
  index = Int(key.hash.mul_high(u64(@groups.size)))
  @groups.prefetch(index)
  @offsets.prefetch(index * group_size)
  @offsets.prefetch(index * group_size + group_size / 2)
}

// Returns the key's slot and true, or else a free slot for it and false.
inline fn Buffer.slot_for(self, key: Key) -> (Size, Bool) {
  claim result.0 < @offsets.size and result.1 == tags.is_used(@groups, result.0)
  claim every slot in 0..@offsets.size {
    if tags.is_used(@groups, slot) {
      (slot == result.0) == key.is_spelled(key_at(@packed.bytes, @offsets[slot]))
    }
  }

  claim result.1 or is_reachable(@groups, key.hash, result.0 / group_size)

  var index = Int(key.hash.mul_high(u64(@groups.size)))
  loop {
    invariant 0 <= index < @groups.size and is_reachable(@groups, key.hash, index)
    invariant every slot in 0..@offsets.size {
      if is_passed(home(@groups.size, key.hash), slot / group_size, index) {
        not key.is_spelled(key_at(@packed.bytes, @offsets[slot]))
      }
    }

    var matches = tags.matches(@groups[index], tags.of(key.hash))
    while matches != 0 {
      invariant every lane in 0..group_size {
        slot = index * group_size + lane
        if has_lane(matches, lane) {
          tags.is_used(@groups, slot)
        } else {
          not (tags.is_used(@groups, slot)
            and key.is_spelled(key_at(@packed.bytes, @offsets[slot])))
        }
      }

      proof tags.lowest_lane(matches)
      slot = index * group_size + matches.trailing_zeros()
      if records.has_key(@packed.bytes, @offsets[slot], key) {
        proof keys.one_spelling(key, key_at(@packed.bytes, @offsets[slot]))
        return (slot, true)
      }

      matches &= matches - 1
    }

    prove every slot in index * group_size..(index + 1) * group_size {
      not (tags.is_used(@groups, slot) and key.is_spelled(key_at(@packed.bytes, @offsets[slot])))
    }

    free = tags.matches(@groups[index], tags.empty)
    prove (free == 0) == is_full(@groups[index])
    if free != 0 { return (index * group_size + free.trailing_zeros(), false) }
    index = if index + 1 == @groups.size { 0 } else { index + 1 }
  }
}

// The value is the tag and then the payload.
pub inline fn Buffer.put_live(edit self, key: Key, tag: u8, payload: [u8]) {
  require key.name.size <= keys.max_name_size, payload.size < page.max_value_size
  claim @is_after_put(old self, key, some([tag] + payload))

  @make_room()
  @weight += page.weight(key.size(), 1 + payload.size)
  spec before = self
  at = @packed.add_live(key, tag, payload)
  proof extended(before, @packed)
  @list(key, at)
}

pub inline fn Buffer.put_marker(edit self, key: Key) {
  require key.name.size <= keys.max_name_size
  claim @is_after_put(old self, key, none)

  @make_room()
  @weight += page.weight(key.size(), 0)
  spec before = self
  at = @packed.add_marker(key)
  proof extended(before, @packed)
  @list(key, at)
}

pub fn Buffer.remove(edit self, at: Size) {
  proved require @is_current(at)
  claim every entry: Entry {
    @has(entry) == ((old self).has(entry) and entry.key != key_at(old @packed.bytes, at))
  }

  claim identical(self, Buffer { ..old self, packed: @packed, weight: @weight })
  claim is_gone_at(@packed.bytes, at)
    and @packed.end == old @packed.end
    and @packed.bytes.size == (old @packed.bytes).size
  claim every i, byte in @packed.bytes { at + 2 <= i < at + 4 or byte == (old @packed.bytes)[i] }

  bytes = @packed.bytes[..]
  @weight -= page.weight(records.key_size(bytes, at), records.value_size(bytes, at))
  @packed.mark_gone(at)
  proof marked_gone(old self, @packed, at)
}

// Makes a record the key's latest.
inline fn Buffer.list(edit self, key: Key, at: Size) {
  proved require @packed.ends_with(at, key)
    and every start in @starts { records.end_of(@packed.bytes, start) <= at }
  claim @is_after_put(old self, key, records.entry_at(old @packed.bytes, at).value)

  var position = @guesses[Int(key.folder & 255)]
  if position >= @folders.size or @folders[position].id != key.folder {
    position = @position_for(key.folder)
  }

  (slot, is_used) = @slot_for(key)
  spec whole_key = key_at(@packed.bytes, at)
  proof keys.one_spelling(key, whole_key)
  spec found = self
  if is_used and not records.is_gone(@packed.bytes, @offsets[slot]) {
    @remove(@offsets[slot])
    proof marked_gone(found, @packed, @offsets[slot])
    proof same_record(found.packed.bytes, @packed.bytes, at)
  }

  spec before = self
  prove @packed.ends_with(at, key)
    and records.entry_at(@packed.bytes, at) == records.entry_at(old @packed.bytes, at)
  prove every entry: Entry {
    @has(entry) == ((old self).has(entry) and entry.key != whole_key)
  }

  if not is_used {
    @groups[slot / group_size][slot % group_size] = tags.of(key.hash)
    @used_slots += 1
  }

  @offsets[slot] = at
  @folders[position].added.push(at)
  @starts = proof_only(@starts + [at])
  proof slot_taken(before, @groups, @offsets, slot, at)
  proof filed(before, @folders, position, at)
  prove @has(records.entry_at(@packed.bytes, at))
}

fn Buffer.position_for(edit self, folder: u64) -> Size {
  claim result < @folders.size and @folders[result].id == folder
  claim @packed == old @packed and @starts == old @starts

  position = @positions.get_or_insert(folder, @folders.size)
  if position == @folders.size { @folders.push(Folder { id: folder }) }
  @guesses[Int(folder & 255)] = position
  position
}

// Makes room for a key, and for `more` after it. Growing in one step saves a large batch from being
// copied at each doubling.
pub inline fn Buffer.make_room(edit self, more: Size = 0) {
  claim every entry: Entry { @has(entry) == (old self).has(entry) }

  if 8 * (@used_slots + more) >= 5 * @offsets.size or @packed.end > 2 * @weight + spare_garbage {
    @rebuild(more)
  }
}

// Drops the records that are gone, and leaves the table room for as many keys again, and `more`.
fn Buffer.rebuild(edit self, more: Size) {
  claim every entry: Entry { @has(entry) == (old self).has(entry) }

  var kept = @folders.flat_map(folder => folder.sorted + folder.recent + folder.added)
  proof all_filed(self, kept)
  drop_gone(@packed.bytes, edit kept)
  prove every at: Size { kept.has(at) == @is_current(at) }
  proof keys_differ(self)
  needed = groups_for(2 * kept.size + more)
  @reset(max(needed, @groups_to_keep(needed)))
  earlier = replace(edit @packed, Records {})
  for i, at in kept {
    invariant every entry: Entry {
      @has(entry) == any j in 0..i { records.entry_at(earlier.bytes, kept[j]) == entry }
    }

    spec before = self
    key = Key.of(records.key(earlier.bytes, at))
    copied = @packed.add_copy(earlier.bytes, at)
    proof extended(before, @packed)
    proof keys.one_spelling(key, key_at(earlier.bytes, at))
    prove (old self).is_current(at)
    prove records.number_at(@packed.bytes, copied) == records.number_at(earlier.bytes, at)
    prove records.number_at(@packed.bytes, copied + 2) == records.number_at(earlier.bytes, at + 2)
    @list(key, copied)
  }
}

fn groups_for(key_count: Size) -> Size { 1 + 8 * key_count / (5 * group_size) }

// Each rebuild and flush empties the whole table, so one that's far too large makes them all slow.
fn Buffer.groups_to_keep(self, needed: Size) -> Size {
  ample = max(needed, 1024)
  if 8 * ample < @groups.size { ample } else { @groups.size }
}

pub fn Buffer.clear(edit self) {
  claim every entry: Entry { not @has(entry) }

  @reset(@groups_to_keep(groups_for(@used_slots)))
  @packed.clear()
  @weight = 0
}

fn Buffer.reset(edit self, group_count: Size) {
  require group_count > 0
  claim @starts.is_empty() and @folders.is_empty() and @packed == old @packed

  if group_count == @groups.size {
    @groups.fill(tags.empty_group)
  } else {
    @groups = List.filled(group_count, tags.empty_group)
    @offsets = List.filled(group_count * group_size, 0)
  }

  @used_slots = 0
  @folders.clear()
  @positions.clear()
  @starts = proof_only([])
}

// Returns the offset of every entry, in key order.
pub fn Buffer.sort_all(edit self) -> List<Size> {
  claim @has_same_records(old self)
  claim records.keys_rise(@packed.bytes, result)
  claim every at: Size { result.has(at) == @is_current(at) }

  var all = List<Size>()
  all.reserve(@used_slots)
  order = @positions.values().sorted_by(position => @folders[position].id)
  proof by_id(self, order)
  for i, position in order {
    // `all` has the entries of the folders so far, in order.
    invariant are_collected(old self, order[..i], all)

    edit folder = @folders[position]
    if not (folder.recent.is_empty() and folder.added.is_empty()) {
      proof sortable(@packed, @starts, folder)
      folder.sort_afresh(@packed.bytes, edit @sorter)
    }

    proof one_more_folder(old self, order, i, all, folder)
    all.extend(folder.sorted)
  }

  spec collected = all
  drop_gone(@packed.bytes, edit all)
  proof all_collected(old self, order, collected, all)
  all
}

// Returns a key that none of a folder's entries is above, or none if the folder has had none.
pub fn Buffer.last_key(edit self, id: u64) -> List<u8>? {
  claim @has_same_records(old self)
  claim every at: Size {
    if @is_current(at) and folder_at(@packed.bytes, at) == id {
      result is some(top) and not top.less(key_at(@packed.bytes, at))
    }
  }

  @sort_folder(id)
  folder = @folders[try @positions.get(id)]
  ends = [folder.sorted.last_items(1), folder.recent.last_items(1)].flat_map(end => end.list())
  prove every at: Size {
    if @is_current(at) and folder_at(@packed.bytes, at) == id {
      any end in ends {
        not key_at(@packed.bytes, end).less(key_at(@packed.bytes, at))
      }
    }
  } by {
    prove folder.count(at) > 0
    if folder.sorted.has(at) {
      prove ends.has(folder.sorted[folder.sorted.size - 1])
    } else {
      prove ends.has(folder.recent[folder.recent.size - 1])
    }
  }

  ends.map(at => records.key(@packed.bytes, at).list()).max()
}

// Prepares a folder for `entries`.
pub fn Buffer.sort_folder(edit self, id: u64) {
  claim @has_same_records(old self) and @has_sorted(id)

  edit folder = @folders[@positions.get(id) else return]
  folder.sort(@packed.bytes, edit @sorter)
}

fn Folder.sort(edit self, bytes: [u8], edit sorter: Sorter) {
  proved require @is_sortable(bytes)
  claim @is_reordering_of(old self, bytes) and @added.is_empty()

  if @added.is_empty() { return }
  if 16 * @added.size >= @sorted.size { return @sort_afresh(bytes, edit sorter) }
  proof one_folder(bytes, @added, @id)
  sorter.sort(bytes, edit @added)
  merge_into(bytes, edit @recent, edit @added)
  if @recent.size > 4 * @sorted.size.isqrt() { merge_into(bytes, edit @sorted, edit @recent) }
}

// Drops a folder's records that are gone, once passing them has cost as much as that does.
pub fn Buffer.count_gone_passed(edit self, id: u64, count: Size) {
  claim @has_same_records(old self)

  edit folder = @folders[@positions.get(id) else return]
  folder.gone_passed += count
  if folder.gone_passed <= folder.sorted.size { return }
  drop_gone(@packed.bytes, edit folder.sorted)
  drop_gone(@packed.bytes, edit folder.recent)
  folder.gone_passed = 0
}

fn Folder.sort_afresh(edit self, bytes: [u8], edit sorter: Sorter) {
  proved require @is_sortable(bytes)
  claim @is_reordering_of(old self, bytes) and @added.is_empty() and @recent.is_empty()

  @sorted.extend(@recent)
  @sorted.extend(@added)
  @recent.clear()
  @added.clear()
  drop_gone(bytes, edit @sorted)
  proof one_folder(bytes, @sorted, @id)
  sorter.sort(bytes, edit @sorted)
}

fn drop_gone(bytes: [u8], edit offsets: List<Size>) {
  claim offsets == (old offsets).filter(at => not is_gone_at(bytes, at))
  claim every at: Size {
    offsets.count_of(at) == if is_gone_at(bytes, at) { 0 } else { (old offsets).count_of(at) }
  }

  claim if in_order(bytes, old offsets) { in_order(bytes, offsets) }

  var kept: Size = 0
  for i in 0..offsets.size {
    invariant kept <= i
      and offsets.size == (old offsets).size
      and offsets[i..] == (old offsets)[i..]
    invariant offsets[..kept] == (old offsets)[..i].filter(at => not is_gone_at(bytes, at))

    at = offsets[i]
    offsets[kept] = at
    kept += Int(not records.is_gone(bytes, at))
  }

  offsets.truncate(kept)
}

// Moves a few records into a longer list. Both are in key order.
fn merge_into(bytes: [u8], edit many: List<Size>, edit few: List<Size>) {
  proved require in_order(bytes, many) and in_order(bytes, few)
  claim few.is_empty() and in_order(bytes, many)
  claim every at: Size {
    many.count_of(at) == (old many).count_of(at) + (old few).count_of(at)
  }

  var end = many.size
  many.grow_by(few.size, 0)
  for i, at in reverse few {
    invariant end <= (old many).size
      and many.size == (old many).size + few.size
      and many[..end] == (old many)[..end]

    // The list is filled from its end, so the part after the gap is finished.
    invariant is_merged(bytes, old many, few, end, i, many[end + i..])

    spec done = many[end + i + 1..]
    start = records.count_below(bytes, many[..end], records.key(bytes, at))
    proof one_more_merged(bytes, old many, few, start, end, i, done)
    many.copy_items(start, start + i + 1, end - start)
    many[start + i] = at
    end = start
  }

  few.clear()
}

// Goes through some of a folder's entries in key order.
pub type Entries {
  pub readonly bytes: [u8],
  sorted: [Size],
  recent: [Size],
  pub readonly gone_passed: Size = 0,
}
  claim in_order(@bytes, @sorted) and in_order(@bytes, @recent)
  claim are_distinct(@bytes, @sorted + @recent)

// Whether it has yet to give this record.
pub spec fn Entries.has(self, at: Size) -> Bool {
  (@sorted.has(at) or @recent.has(at)) and not is_gone_at(@bytes, at)
}

// The range is in one folder.
pub fn Buffer.entries(self, range: Range) -> Entries {
  from self
  proved require range.low.size >= keys.id_size and @has_sorted(keys.folder(range.low))
  claim result.bytes == @packed.bytes
  claim every at: Size {
    result.has(at)
      == (@is_current(at)
        and folder_at(@packed.bytes, at) == keys.folder(range.low)
        and range.has(key_at(@packed.bytes, at)))
  }

  bytes = @packed.bytes[..]
  position = @positions.get(keys.folder(range.low))
    else return Entries { bytes, sorted: [], recent: [] }

  folder = @folders[position]
  (sorted, recent) = (within(bytes, folder.sorted, range), within(bytes, folder.recent, range))
  proof distinct(self, folder, sorted, recent)
  Entries { bytes, sorted, recent }
}

fn within(bytes: [u8], sorted: [Size], range: Range) -> [Size] {
  from sorted
  proved require in_order(bytes, sorted)
  claim in_order(bytes, result)
  claim every at: Size {
    result.count_of(at) == if range.has(key_at(bytes, at)) { sorted.count_of(at) } else { 0 }
  }

  is_all_below = sorted.last() is some(last) and records.key(bytes, last).less(range.high)
  below_high = if is_all_below {
    sorted
  } else {
    sorted[..records.count_below(bytes, sorted, range.high)]
  }

  prove in_order(bytes, below_high)
  start = records.count_below(bytes, below_high, range.low)
  below_high[start..]
}

// Returns the offset of the next entry's record.
pub fn Entries.next(edit self) -> Size? {
  // It gives each entry once, from the lowest key up.
  claim @bytes == old @bytes
  claim every at: Size { (old self).has(at) == (@has(at) or result == at) }
  claim every other: Size {
    if @has(other) {
      result is some(at) and key_at(@bytes, at).less(key_at(@bytes, other))
    }
  }

  (in_sorted, in_recent) = (gone_at_start(@bytes, @sorted), gone_at_start(@bytes, @recent))
  proof shorter(@bytes, @sorted, @recent, in_sorted, in_recent)
  (@sorted, @recent) = (@sorted[in_sorted..], @recent[in_recent..])
  @gone_passed += in_sorted + in_recent

  is_recent = @recent.first() is some(recent)
    and (@sorted.is_empty() or records.key(@bytes, recent).less(records.key(@bytes, @sorted[0])))
  at = if is_recent { @recent[0] } else { try @sorted.first() }
  proof shorter(@bytes, @sorted, @recent, Int(not is_recent), Int(is_recent))
  proof lowest(@bytes, @sorted, @recent, is_recent)
  if is_recent { @recent = @recent[1..] } else { @sorted = @sorted[1..] }
  at
}

// Drops the entries that are below a key.
pub fn Entries.skip_to(edit self, key: [u8]) {
  claim @bytes == old @bytes
  claim every at: Size {
    @has(at) == ((old self).has(at) and not key_at(@bytes, at).less(key))
  }

  in_sorted = records.count_below(@bytes, @sorted, key)
  in_recent = records.count_below(@bytes, @recent, key)
  (@sorted, @recent) = (@sorted[in_sorted..], @recent[in_recent..])
}

inline fn gone_at_start(bytes: [u8], offsets: [Size]) -> Size {
  claim result <= offsets.size and every i in 0..result { is_gone_at(bytes, offsets[i]) }
  claim result == offsets.size or not is_gone_at(bytes, offsets[result])

  offsets.find_where(at => not records.is_gone(bytes, at)) else offsets.size
}
