// A cache of live entries that are in the runs, so that most lookups of a live name read no block.
//
// A slot is one cache line, and holds the start of the entry's record: its key, and as much of its
// value as fits. A key can be in either of two groups of slots, which lets them fill evenly.

import ./keys { Key }
import ./records { Records }
import ./tags { Group, group_size, has_lane, is_used, tag_of }

part proofs/names

const slot_size = 64

// Entries are added this many at a time, so that the waits for their slots overlap.
const batch_size = 32

pub type NameCache {
  groups: List<Group> = [tags.empty_group],
  pub readonly slots: List<u8> = List.filled(group_size * slot_size, 0),
  count: Size = 0,
  max_groups: Size,
  // How many live entries of the runs have been asked for since it last grew.
  demand: Size = 0,
}
  claim every pub method {
    if (old self).is_valid() { @is_valid() }
  }

// Whether a slot that's in use has exactly these bytes.
pub spec fn NameCache.has_line(self, line: [u8]) -> Bool {
  any slot in 0..@groups.size * group_size {
    is_used(@groups, slot) and line_of(@slots, slot) == line
  }
}

// Each slot that's in use has a whole key, and is where a search for that key would look.
pub spec fn NameCache.is_valid(self) -> Bool {
  @groups.size > 0
    and @slots.size == @groups.size * group_size * slot_size
    and every slot in 0..@groups.size * group_size {
      if is_used(@groups, slot) { is_in_place(@groups, slot, line_of(@slots, slot)) }
    }
}

// It grows with use, up to about this many bytes.
pub fn NameCache.new(max_size: Int) -> NameCache {
  claim result.is_valid() and every line: List<u8> { not result.has_line(line) }

  NameCache { max_groups: max_size / (group_size * slot_size) }
}

inline fn NameCache.groups_for(self, hash: u64) -> (Size, Size) {
  claim result == pair_for(@groups.size, hash)
  claim @groups.is_empty() or (result.0 < @groups.size and result.1 < @groups.size)

  count = u64(@groups.size)
  (Int(hash.mul_high(count)), Int(hash.rotate_left(24).mul_high(count)))
}

// Starts fetching the groups that `find` and `forget` read for this hash.
pub inline fn NameCache.prefetch(self, hash: u64) {
  (first, second) = @groups_for(hash)
  @groups.prefetch(first)
  @groups.prefetch(second)
}

// Returns a bit for each slot of two groups that has a tag.
inline fn NameCache.matches(self, pair: (Size, Size), tag: u16) -> u32 {
  claim every lane in 0..32 {
    has_lane(result, lane) == (tag_of(@groups, slot_in(pair, lane)) == tag)
  }

  u32(tags.matches(@groups[pair.0], tag)) | (u32(tags.matches(@groups[pair.1], tag)) << group_size)
}

inline fn first_slot(pair: (Size, Size), matches: u32) -> Size {
  claim matches == 0 or result == slot_in(pair, matches.trailing_zeros())

  lane = matches.trailing_zeros()
  (pair.0 + (pair.1 - pair.0) * (lane / group_size)) * group_size + lane % group_size
}

// Returns the offset of a key's record in `slots`. It has at least its value's first byte.
pub inline fn NameCache.find(self, key: Key) -> Size? {
  // It never gives another key's record, or one that has been forgotten.
  claim if @is_valid() and result is some(at) {
    @has_line(records.piece(@slots, at, slot_size)) and key.is_spelled(records.key_at(@slots, at))
  }

  pair = @groups_for(key.hash)
  var matches = @matches(pair, tags.of(key.hash))
  while matches != 0 {
    at = first_slot(pair, matches) * slot_size
    if records.has_key(@slots, at, key) { return at }
    matches &= matches - 1
  }

  none
}

pub inline fn NameCache.has_whole_value(self, at: Size) -> Bool {
  records.size_of(@slots, at) <= slot_size
}

pub inline fn NameCache.count_demand(edit self) {
  claim @groups == old @groups and @slots == old @slots

  @demand += 1
}

// Drops the key with this hash. Any other that has the same tag goes too, which saves reading them.
pub inline fn NameCache.forget(edit self, hash: u64) {
  claim every line: List<u8> {
    if (old self).is_valid() and @has_line(line) {
      (old self).has_line(line) and keys.hash_of(records.key_at(line, 0)) != hash
    }
  }

  pair = @groups_for(hash)
  var matches = @matches(pair, tags.of(hash))
  while matches != 0 {
    invariant every slot in 0..@groups.size * group_size {
      not is_used(@groups, slot) or tag_of(@groups, slot) == tag_of(old @groups, slot)
    }

    invariant every lane in 0..32 {
      has_lane(matches, lane) or tag_of(@groups, slot_in(pair, lane)) != tags.of(hash)
    }

    proof tags.lowest_lane(matches)
    slot = first_slot(pair, matches)
    @count -= Int(@groups[slot / group_size][slot % group_size] != tags.empty)
    @groups[slot / group_size][slot % group_size] = tags.empty
    matches &= matches - 1
  }

  prove every each in 0..@groups.size * group_size { not is_listed(@groups, each, hash) } by {
    prove each == slot_in(pair, each % 16)
      or each == slot_in(pair, 16 + each % 16)
      or not is_listed(@groups, each, hash)
  }
}

// Adds those of these records that are live and have room in a slot. It holds none of their keys.
pub simd fn NameCache.add_all(edit self, packed: Records, offsets: [Size]) {
  // Whatever it has afterward, it had before or has just been given. It never takes a marker.
  claim every line: List<u8> {
    if (old self).is_valid() and @has_line(line) {
      (old self).has_line(line) or any at in offsets {
        line == records.piece(packed.bytes, at, slot_size)
          and records.entry_at(packed.bytes, at).value is not none
      }
    }
  }

  bytes = packed.bytes[..]
  var fitting = List.filled(offsets.size, Size(0)), count: Size = 0
  for at in offsets {
    invariant every i in 0..count {
      offsets.has(fitting[i])
        and is_short_key(bytes, fitting[i])
        and records.number_at(bytes, fitting[i] + 2) > 0
    }

    fitting[count] = at
    is_short = records.header_size + records.key_size(bytes, at) < slot_size
    count += Int(is_short & (records.value_size(bytes, at) > 0))
  }

  @make_room(count)
  @place_all(bytes, fitting[..count])
}

// A volume whose files are never looked up again would gain nothing from a large cache.
fn NameCache.make_room(edit self, more: Size) {
  claim if (old self).is_valid() {
    @is_valid() and every line: List<u8> {
      if @has_line(line) { (old self).has_line(line) }
    }
  }

  needed = (@count + more) * 8 / (7 * group_size) + 1
  if needed <= @groups.size or @groups.size >= @max_groups { return }
  if @groups.size * group_size > 4 * more and @demand < @groups.size { return }

  group_count = min(max(needed, @groups.size * 9 / 8), @max_groups)
  groups = replace(edit @groups, List.filled(group_count, tags.empty_group))
  slots = replace(edit @slots, List.filled(group_count * group_size * slot_size, 0))
  (@count, @demand) = (0, 0)

  // Taking one slot of each group in turn keeps the new groups level while they fill.
  var held = List<Size>()
  for lane in 0..group_size {
    held.clear()
    for index, group in groups {
      invariant if (old self).is_valid() {
        every at in held {
          is_short_key(slots, at) and (old self).has_line(records.piece(slots, at, slot_size))
        }
      }

      spec slot = index * group_size + lane
      prove tag_of(groups, slot) == group[lane]
      if group[lane] != tags.empty { held.push((index * group_size + lane) * slot_size) }
    }

    @place_all(slots, held)
  }
}

simd fn NameCache.place_all(edit self, bytes: [u8], offsets: [Size]) {
  spec is_fit = (old self).is_valid() and every at in offsets { is_short_key(bytes, at) }
  claim if is_fit { @is_valid() and @comes_from(old self, bytes, offsets) }

  var hashes = [u64(0); batch_size], places = [Size(0); batch_size]
  for batch in offsets.chunks(batch_size) {
    spec before = self
    prove every at in batch { offsets.has(at) }
    for at in batch { bytes.prefetch(at) }
    for i, at in batch {
      hashes[i] = Key.of(records.key(bytes, at)).hash
      @prefetch(hashes[i])
    }

    for i in 0..batch.size {
      invariant are_taken(before.groups, @groups, places[..i], hashes[..i])

      places[i] = @take_slot(hashes[i]) * slot_size
      @slots.prefetch(places[i])
    }

    for i, at in batch {
      invariant are_copied(before.slots, @slots, places[..i], bytes, batch[..i])

      @slots[places[i]..places[i] + slot_size].copy_from(bytes[at..at + slot_size])
    }

    proof if is_fit {
      placed(before, self, places[..batch.size], hashes[..batch.size], bytes, batch)
    }
  }
}

// Takes a slot in the emptier of a hash's groups. If both are full, it replaces an entry.
inline fn NameCache.take_slot(edit self, hash: u64) -> Size {
  claim @groups.size == (old @groups).size
    and @slots == old @slots
    and is_listed(@groups, result, hash)
  claim every other in 0..@groups.size * group_size {
    other == result or tag_of(@groups, other) == tag_of(old @groups, other)
  }

  pair = @groups_for(hash)
  free = @matches(pair, tags.empty)
  is_second = (free >> group_size).count_ones() > (free & 0xffff).count_ones()
  choices = if free == 0 {
    u32(1) << Int((hash >> 11) & 31)
  } else {
    free & (u32.max_value() <<% (group_size * Int(is_second)))
  }

  prove choices != 0
  slot = first_slot(pair, choices)
  @count += Int(free != 0)
  @groups[slot / group_size][slot % group_size] = tags.of(hash)
  slot
}
