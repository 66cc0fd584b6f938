// A cache of live entries that are in the runs, so that most lookups of a live name read no block.
//
// A slot is one cache line, and holds the start of the entry's record: its key, and as much of its
// value as fits. A key can be in either of two groups of slots, which lets them fill evenly.

import ./keys { Key }
import ./records { Records }
import ./tags { Group, group_size }

const slot_size = 64

// Entries are added this many at a time, so that the waits for their slots overlap.
const batch_size = 32

pub type NameCache {
  groups: List<Group> = [tags.empty_group],
  pub readonly slots: List<u8> = List.filled(group_size * slot_size, 0),
  count: Size = 0,
  max_groups: Size,
  // How many live entries of the runs have been asked for since it last grew.
  demand: Size = 0,
}

// It grows with use, up to about this many bytes.
pub fn NameCache.new(max_size: Int) -> NameCache {
  NameCache { max_groups: max_size / (group_size * slot_size) }
}

inline fn NameCache.groups_for(self, hash: u64) -> (Size, Size) {
  count = u64(@groups.size)
  (Int(hash.mul_high(count)), Int(hash.rotate_left(24).mul_high(count)))
}

// Returns a bit for each slot of two groups that has a tag.
inline fn NameCache.matches(self, pair: (Size, Size), tag: u16) -> u32 {
  u32(tags.matches(@groups[pair.0], tag)) | (u32(tags.matches(@groups[pair.1], tag)) << group_size)
}

inline fn first_slot(pair: (Size, Size), matches: u32) -> Size {
  lane = matches.trailing_zeros()
  (pair.0 + (pair.1 - pair.0) * (lane / group_size)) * group_size + lane % group_size
}

// Returns the offset of a key's record in `slots`. It has at least its value's first byte.
pub inline fn NameCache.find(self, key: Key) -> Size? {
  pair = @groups_for(key.hash)
  var matches = @matches(pair, tags.of(key.hash))
  while matches != 0 {
    at = first_slot(pair, matches) * slot_size
    if records.has_key(@slots, at, key) { return at }
    matches &= matches - 1
  }

  none
}

pub inline fn NameCache.has_whole_value(self, at: Size) -> Bool {
  records.size_of(@slots, at) <= slot_size
}

pub inline fn NameCache.count_demand(edit self) { @demand += 1 }

// Drops the key with this hash. Any other that has the same tag goes too, which saves reading them.
pub inline fn NameCache.forget(edit self, hash: u64) {
  pair = @groups_for(hash)
  var matches = @matches(pair, tags.of(hash))
  while matches != 0 {
    slot = first_slot(pair, matches)
    @count -= Int(@groups[slot / group_size][slot % group_size] != tags.empty)
    @groups[slot / group_size][slot % group_size] = tags.empty
    matches &= matches - 1
  }
}

// Adds those of these records that are live and have room in a slot. It holds none of their keys.
pub simd fn NameCache.add_all(edit self, packed: Records, offsets: [Size]) {
  bytes = packed.bytes[..]
  var fitting = List.filled(offsets.size, Size(0)), count: Size = 0
  for at in offsets {
    fitting[count] = at
    is_short = records.header_size + records.key_size(bytes, at) < slot_size
    count += Int(is_short & (records.value_size(bytes, at) > 0))
  }

  @make_room(count)
  @place_all(bytes, fitting[..count])
}

// A volume whose files are never looked up again would gain nothing from a large cache.
fn NameCache.make_room(edit self, more: Size) {
  needed = (@count + more) * 8 / (7 * group_size) + 1
  if needed <= @groups.size or @groups.size >= @max_groups { return }
  if @groups.size * group_size > 4 * more and @demand < @groups.size { return }

  group_count = min(max(needed, @groups.size * 9 / 8), @max_groups)
  groups = replace(edit @groups, List.filled(group_count, tags.empty_group))
  slots = replace(edit @slots, List.filled(group_count * group_size * slot_size, 0))
  (@count, @demand) = (0, 0)

  // Taking one slot of each group in turn keeps the new groups level while they fill.
  var held = List<Size>()
  for lane in 0..group_size {
    held.clear()
    for index, group in groups {
      if group[lane] != tags.empty { held.push((index * group_size + lane) * slot_size) }
    }

    @place_all(slots, held)
  }
}

simd fn NameCache.place_all(edit self, bytes: [u8], offsets: [Size]) {
  var hashes = [u64(0); batch_size], places = [Size(0); batch_size]
  for batch in offsets.chunks(batch_size) {
    for at in batch { bytes.prefetch(at) }
    for i, at in batch {
      hashes[i] = Key.of(records.key(bytes, at)).hash
      (first, second) = @groups_for(hashes[i])
      @groups.prefetch(first)
      @groups.prefetch(second)
    }

    for i in 0..batch.size {
      places[i] = @take_slot(hashes[i]) * slot_size
      @slots.prefetch(places[i])
    }

    for i, at in batch {
      @slots[places[i]..places[i] + slot_size].copy_from(bytes[at..at + slot_size])
    }
  }
}

// Takes a slot in the emptier of a hash's groups. If both are full, it replaces an entry.
inline fn NameCache.take_slot(edit self, hash: u64) -> Size {
  pair = @groups_for(hash)
  free = @matches(pair, tags.empty)
  is_second = (free >> group_size).count_ones() > (free & 0xffff).count_ones()
  choices = if free == 0 {
    u32(1) << Int((hash >> 11) & 31)
  } else {
    free & (u32.max_value() <<% (group_size * Int(is_second)))
  }

  slot = first_slot(pair, choices)
  @count += Int(free != 0)
  @groups[slot / group_size][slot % group_size] = tags.of(hash)
  slot
}
