// A hash table's slots come in groups, and each has a tag from its key's hash. One vector
// comparison finds the slots of a group that are worth looking at.

import masks

pub const group_size = 16

pub type Group = [u16; group_size]

pub const empty: u16 = 0
pub const empty_group: Group = [empty; group_size]

pub spec fn tag_of(groups: [Group], slot: Int) -> u16 {
  if 0 <= slot < groups.size * group_size {
    groups[slot / group_size][slot % group_size]
  } else {
    empty
  }
}

pub spec fn is_used(groups: [Group], slot: Int) -> Bool { tag_of(groups, slot) != empty }

pub inline fn of(hash: u64) -> u16 { max(u16.wrap(hash), 1) }

// Returns a bit for each slot that has this tag.
pub inline fn matches(group: Group, tag: u16) -> u16 {
  claim every k in 0..group_size { has_lane(result, k) == (group[k] == tag) }

  masks.bitmask_x16(k => group[k] == tag)
}

pub spec fn has_lane(mask: u32, lane: Int) -> Bool { 0 <= lane < 32 and (mask >> lane) & 1 == 1 }

// A loop over matches takes the lowest lane, and then clears just that one.
pub proof fn lowest_lane(mask: u32) {
  claim mask == 0 or has_lane(mask, mask.trailing_zeros()) by bits
  claim every k in 0..32 {
    has_lane(mask & (mask -% 1), k) == (has_lane(mask, k) and k != mask.trailing_zeros())
  } by bits
}
