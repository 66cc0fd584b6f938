// The changes of a group, kept apart from the tree until the group is known to land. So a group
// that doesn't land has nothing to undo. A single replace is drafted as a group of one step.

import ./keys { FolderId, Key }
import ./page

// What a group leaves of a key. `was_live` says whether the tree has it.
pub data Change { was_live: Bool, value: List<u8>? }

// It borrows its keys' names from the group's steps.
pub type Draft {
  pub readonly changes: Map<Key, Change> = Map(),
  // What it adds to the tree's live weight.
  pub readonly growth: Int = 0,
  // What it adds to each folder's number of live entries.
  counts: Map<u64, Int> = Map(),
  // The highest id that a folder has had, in the tree or here.
  pub readonly last_folder: Size,
  pub readonly removed_folders: List<FolderId> = [],
}

pub fn Draft.new(last_folder: Size) -> Draft { Draft { last_folder } }

pub fn Draft.new_folder_id(edit self) -> FolderId {
  @last_folder += 1
  u64(@last_folder)
}

pub fn Draft.note_removed(edit self, folder: FolderId) { @removed_folders.push(folder) }

// How many more live entries a folder has than in the tree.
pub fn Draft.added_to(self, folder: FolderId) -> Int { @counts.get(folder) else 0 }

pub proof fn Draft.keys_differ(self, i: Size) {
  require i < @changes.size
  claim every j in 0..i {
    (a, b) = (@changes.key_at(j), @changes.key_at(i))
    a.folder != b.folder or a.name != b.name
  }
}

// The value has gone from one key and is at the other, and every other key is as it was.
pub spec fn Draft.is_after_move(self, earlier: Draft, key: Key, new_key: Key, value: [u8]) -> Bool {
  @changes.get(new_key) is some(moved)
    and moved.value == some(value)
    and (if @changes.get(key) is some(left) {
      left.value is none
    } else {
      earlier.changes.get(key) is some(added) and not added.was_live
    })
    and every other: Key {
      other == key or other == new_key or @changes.get(other) == earlier.changes.get(other)
    }
}

// Adds a key that isn't live, whose value is the tag and then the payload.
pub fn Draft.insert(edit self, key: Key, tag: u8, payload: [u8]) {
  from key
  claim @changes.get(key) is some(change)
    and change.value == some([tag] + payload)
    and change.was_live == ((old @changes).get(key)?.was_live else false)
  claim every other: Key {
    other == key or @changes.get(other) == (old @changes).get(other)
  }

  claim @growth == old @growth + page.weight(key.size(), 1 + payload.size)

  @growth += page.weight(key.size(), 1 + payload.size)
  @counts.get_or_insert(key.folder, 0) += 1
  @changes.get_or_insert(key, Change { was_live: false, value: none }).value =
    concat([[tag], payload])
}

// Deletes a live key, given the size of its value.
pub fn Draft.delete(edit self, key: Key, value_size: Size) {
  from key

  // The key is only left out if the group had added it.
  claim if (old @changes).get(key)?.was_live else true {
    @changes.get(key) is some(change) and change.was_live and change.value is none
  } else {
    not @changes.has(key)
  }

  claim every other: Key {
    other == key or @changes.get(other) == (old @changes).get(other)
  }

  claim @growth == old @growth - page.weight(key.size(), value_size)

  @growth -= page.weight(key.size(), value_size)
  @counts.get_or_insert(key.folder, 0) -= 1
  edit change = @changes.get_or_insert(key, Change { was_live: true, value: none })
  if change.was_live { change.value = none } else { @changes.swap_remove(key) }
}

// Deletes a live key, and adds the same key again or one that isn't live.
pub inline fn Draft.rewrite(
  edit self,
  key: Key,
  value_size: Size,
  new_key: Key,
  tag: u8,
  payload: [u8],
) {
  from key, new_key

  @delete(key, value_size)
  @insert(new_key, tag, payload)
}
