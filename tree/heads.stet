// Remembers where the live names of some folders start, so that a listing can jump over the dead
// ones at the head of a queue.

import ./keys { Key }

const slot_count = 256

// Every name of the folder that's below `name` is dead.
type Head { folder: u64 = 0, name: List<u8> = [] }

pub type Heads { slots: List<Head> = List.filled(slot_count, Head {}) }

pub fn Heads.new() -> Heads { Heads {} }

inline fn slot_of(folder: u64) -> Int { Int(folder % slot_count) }

// Returns a key below which the folder has nothing live.
pub fn Heads.get(self, folder: u64) -> List<u8>? {
  head = @slots[slot_of(folder)]
  if head.folder == folder and not head.name.is_empty() { keys.of(folder, head.name) } else { none }
}

// Notes that nothing is live below this key, in its folder.
pub fn Heads.set(edit self, key: [u8]) {
  @slots[slot_of(keys.folder(key))] = Head { folder: keys.folder(key), name: keys.name(key) }
}

// Call this for each key that becomes live.
pub inline fn Heads.note_live(edit self, key: Key) {
  edit head = @slots[slot_of(key.folder)]
  if head.folder == key.folder and keys.is_below(key.name, head.name) { head.name = key.name }
}
