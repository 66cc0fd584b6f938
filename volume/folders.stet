// Remembers the ids of recently used folders, by their paths.

import ../tree/keys { FolderId }
import ../tree/tags { Group, group_size }

const max_groups = 256

type Known { path: List<u8> = [], id: FolderId = 0 }

// It takes each path in one spelling only, so that `forget` can find it.
pub type KnownFolders {
  groups: List<Group> = [tags.empty_group],
  slots: List<Known> = List.filled(group_size, Known {}),
  // The paths that only hold if the group that's being checked lands.
  tentative: List<List<u8>> = [],
}

pub fn KnownFolders.new() -> KnownFolders { KnownFolders {} }

inline fn KnownFolders.group_for(self, hash: u64) -> Size { Int(hash.mul_high(u64(@groups.size))) }

inline fn KnownFolders.slot_of(self, path: [u8]) -> Size? {
  hash = keys.hash(0, path)
  index = @group_for(hash)
  var matches = tags.matches(@groups[index], tags.of(hash))
  while matches != 0 {
    slot = index * group_size + matches.trailing_zeros()
    if @slots[slot].path == path { return slot }
    matches &= matches - 1
  }

  none
}

pub inline fn KnownFolders.get(self, path: [u8]) -> FolderId? { @slots[try @slot_of(path)].id }

// Adds a path that it doesn't have. It may forget others.
pub fn KnownFolders.add(edit self, path: [u8], id: FolderId) {
  hash = keys.hash(0, path)
  if @groups.size < max_groups and not @groups[@group_for(hash)].has(tags.empty) {
    @groups = List.filled(2 * @groups.size, tags.empty_group)
    @slots = List.filled(@groups.size * group_size, Known {})
  }

  index = @group_for(hash)
  lane = @groups[index].find(tags.empty) else Int((hash >> 16) % group_size)
  @groups[index][lane] = tags.of(hash)
  @slots[index * group_size + lane] = Known { path, id }
}

pub fn KnownFolders.mark_tentative(edit self, path: [u8]) { @tentative.push(path) }

pub fn KnownFolders.keep_tentative(edit self) { @tentative.clear() }

pub fn KnownFolders.forget_tentative(edit self) {
  while @tentative.pop() is some(path) { @forget(path) }
}

pub fn KnownFolders.forget(edit self, path: [u8]) {
  slot = @slot_of(path) else return
  @groups[slot / group_size][slot % group_size] = tags.empty
}

pub fn KnownFolders.clear(edit self) { @groups.fill(tags.empty_group) }
