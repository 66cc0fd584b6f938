// A hash table's slots come in groups, and each has a tag from its key's hash. One vector
// comparison finds the slots of a group that are worth looking at.

import masks

pub const group_size = 16

pub type Group = [u16; group_size]

pub const empty: u16 = 0
pub const empty_group: Group = [empty; group_size]

pub inline fn of(hash: u64) -> u16 { max(u16.wrap(hash), 1) }

// Returns a bit for each slot that has this tag.
pub inline fn matches(group: Group, tag: u16) -> u16 { masks.bitmask_x16(k => group[k] == tag) }
