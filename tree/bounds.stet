// Remembers where the names of some busy folders start and end. A listing can then jump over the
// dead names at the head of a queue, and a name above all the others needs no lookup.

import ./keys { Key }

const slot_count = 256

// A folder's top is worth finding once it has had this many more new names than others in its slot.
const votes_needed = 64

// Every name of the folder that's below `name` is dead.
type Head { folder: u64 = 0, name: List<u8> = [] }

// If it's known, no entry of the folder, live or dead, has a name above `name`.
type Top { folder: u64 = 0, is_known: Bool = false, votes: u8 = 0, name: List<u8> = [] }

pub type Bounds {
  heads: List<Head> = List.filled(slot_count, Head {}),
  tops: List<Top> = List.filled(slot_count, Top {}),
}
  claim @heads.size == slot_count and @tops.size == slot_count

// Whether a listing would jump over this name.
pub spec fn Bounds.skips(self, folder: u64, name: [u8]) -> Bool {
  head = @heads[Int(folder % slot_count)]
  head.folder == folder and name.less(head.name)
}

// Whether this name would be taken for unused, without a lookup.
pub spec fn Bounds.rules_out(self, folder: u64, name: [u8]) -> Bool {
  top = @tops[Int(folder % slot_count)]
  top.folder == folder and top.is_known and top.name.less(name)
}

// A name that's live must never be hidden. Each method says which names it can newly hide.
pub spec fn Bounds.hides(self, folder: u64, name: [u8]) -> Bool {
  @skips(folder, name) or @rules_out(folder, name)
}

pub fn Bounds.new() -> Bounds {
  claim every folder: u64 {
    every name: List<u8> { not result.hides(folder, name) }
  }

  Bounds {}
}

inline fn slot_of(folder: u64) -> Int { Int(folder % slot_count) }

// Returns a key below which the folder has nothing live.
pub fn Bounds.head(self, folder: u64) -> List<u8>? {
  claim if result is some(key) { key.size >= keys.id_size and keys.folder(key) == folder }
  claim every name: List<u8> {
    @skips(folder, name) == (result is some(key) and name.less(keys.name(key)))
  }

  head = @heads[slot_of(folder)]
  if head.folder == folder and not head.name.is_empty() { keys.of(folder, head.name) } else { none }
}

// Notes that nothing is live below this key, in its folder.
pub fn Bounds.set_head(edit self, key: [u8]) {
  require key.size >= keys.id_size
  claim every folder: u64 {
    every name: List<u8> {
      if @hides(folder, name) and not (old self).hides(folder, name) {
        folder == keys.folder(key) and name.less(keys.name(key))
      }
    }
  }

  @heads[slot_of(keys.folder(key))] = Head { folder: keys.folder(key), name: keys.name(key) }
}

// True only if the key's folder has no entry at or above it.
pub inline fn Bounds.is_above_top(self, key: Key) -> Bool {
  claim result == @rules_out(key.folder, key.name)

  top = @tops[slot_of(key.folder)]
  top.folder == key.folder and top.is_known and keys.is_below(top.name, key.name)
}

// Counts a lookup of a new name. Returns true if the caller should now `set_top` for its folder.
pub inline fn Bounds.wants_top(edit self, folder: u64) -> Bool {
  claim every other: u64 {
    every name: List<u8> {
      if @hides(other, name) { (old self).hides(other, name) }
    }
  }

  edit top = @tops[slot_of(folder)]
  if top.folder == folder {
    top.votes = min(top.votes + 1, votes_needed)
    return top.votes == votes_needed and not top.is_known
  }

  if top.votes > 0 { top.votes -= 1 } else { (top.folder, top.is_known) = (folder, false) }
  false
}

pub fn Bounds.set_top(edit self, folder: u64, name: [u8]) {
  claim every other: u64 {
    every higher: List<u8> {
      if @hides(other, higher) and not (old self).hides(other, higher) {
        other == folder and name.less(higher)
      }
    }
  }

  @tops[slot_of(folder)] = Top { folder, is_known: true, votes: votes_needed, name }
}

// Call this for each key that becomes live.
pub inline fn Bounds.note_live(edit self, key: Key) {
  claim not @hides(key.folder, key.name)
  claim every folder: u64 {
    every name: List<u8> {
      if @hides(folder, name) { (old self).hides(folder, name) }
    }
  }

  if @is_above_top(key) {
    edit top = @tops[slot_of(key.folder)]
    top.votes = votes_needed
    if top.name.size == key.name.size { top.name.copy_from(key.name) } else { top.name = key.name }
  }

  edit head = @heads[slot_of(key.folder)]
  if head.folder == key.folder and keys.is_below(key.name, head.name) { head.name = key.name }
}
