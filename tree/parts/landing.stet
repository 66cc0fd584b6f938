// Puts all of a draft's changes in the buffer, or none.

part of tree

spec fn has_changed_buffer() -> Bool {
  Buffer.put_live called or Buffer.put_marker called or Buffer.remove called
}

// Makes all of a draft's changes, or fails and makes none. They count as `step_count` changes, and
// reach the disk together. The caller keeps the live weight within the capacity.
pub fn Tree.land(edit self, draft: Draft, step_count: Size) {
  // It does all of its writing before it changes the buffer, so no commit has a part of the draft.
  claim before Device.write { not has_changed_buffer() }
  claim if fails { not has_changed_buffer() and @totals == old @totals }
  claim if succeeds {
    @live_weight() == (old self).live_weight() + draft.growth
      and @last_folder() == draft.last_folder
  }

  claim if succeeds {
    Pacer.count_change.calls.size == step_count and Tree.put_all called
  }

  // A folder's waste goes with it.
  claim if succeeds {
    every folder in draft.removed_folders { @waste.bytes_of(folder) is none }
  }

  // A deleted name gets a marker unless it has just been found to need none.
  claim before Tree.put_all(draft: landing, needs_marker: marked) {
    identical(landing, draft) and every i in 0..draft.changes.size {
      draft.changes.value_at(i).value is not none
        or marked[i]
        or any Tree.find_unwritten(key: asked) returned some(_) { asked == draft.changes.key_at(i) }
    }
  }

  live_weight = Size.of(@totals.live_weight + draft.growth) else fail VolumeError.damaged

  // Otherwise these changes could set off a merge for a folder that's about to go.
  for folder in draft.removed_folders { @forget_waste(folder) }
  for _ in 0..step_count { @prepare_change() }
  var needs_marker = List<Bool>(), record_count: Size = 0
  for i in 0..draft.changes.size {
    (key, change) = (draft.changes.key_at(i), draft.changes.value_at(i))
    is_marked = change.value is none and @find_unwritten(key) is none
    needs_marker.push(is_marked)
    record_count += Int(is_marked or change.value is not none)
  }

  // Those lookups can count waste in a removed folder again.
  for folder in draft.removed_folders { @forget_waste(folder) }

  // Nothing from here on can fail or flush.
  @totals = Totals { live_weight, last_folder: draft.last_folder }
  @buffer.make_room(record_count)
  @put_all(draft, needs_marker)
}

// The buffer has just this version of a key, or else none, if it's deleted and needs no marker.
spec fn shows(changes: Buffer, key: Key, value: [u8]?, needs_marker: Bool) -> Bool {
  (every entry: Entry {
    if key.is_spelled(entry.key) and changes.has(entry) { entry.value == value }
  })
    and if value is not none or needs_marker {
      any entry: Entry { key.is_spelled(entry.key) and changes.has(entry) }
    }
}

fn Tree.put_all(edit self, draft: Draft, needs_marker: [Bool]) {
  require needs_marker.size == draft.changes.size

  // The buffer gets every change of the draft and no other, and no name that's added is hidden.
  claim every i in 0..draft.changes.size {
    (key, value) = (draft.changes.key_at(i), draft.changes.value_at(i).value)
    shows(@buffer, key, value, needs_marker[i])
      and (value is none or not @bounds.hides(key.folder, key.name))
  }

  claim every entry: Entry {
    @buffer.has(entry) == (old @buffer).has(entry)
      or any i in 0..draft.changes.size { draft.changes.key_at(i).is_spelled(entry.key) }
  }

  for i in 0..draft.changes.size {
    invariant every j in 0..i {
      (key, value) = (draft.changes.key_at(j), draft.changes.value_at(j).value)
      shows(@buffer, key, value, needs_marker[j])
        and (value is none or not @bounds.hides(key.folder, key.name))
    }

    if i + 16 < draft.changes.size { @buffer.prefetch(draft.changes.key_at(i + 16)) }
    key = draft.changes.key_at(i)
    proof draft.keys_differ(i)
    @put(key, draft.changes.value_at(i), needs_marker[i])
  }
}

inline fn Tree.put(edit self, key: Key, change: Change, needs_marker: Bool) {
  claim shows(@buffer, key, change.value, needs_marker)
  claim every entry: Entry {
    key.is_spelled(entry.key) or @buffer.has(entry) == (old @buffer).has(entry)
  }

  // The name cache forgets the old value, and only a name that was already hidden can be afterward.
  claim every line: List<u8> {
    if change.was_live and @names.has_line(line) { not key.is_spelled(records.key_at(line, 0)) }
  }

  claim change.value is none or not @bounds.hides(key.folder, key.name)
  claim every folder: u64 {
    every name: List<u8> {
      if @bounds.hides(folder, name) { (old @bounds).hides(folder, name) }
    }
  }

  if change.value is some(value) {
    if change.was_live { @names.forget(key.hash) }
    @put_live(key, value[0], value[1..])
  } else if needs_marker {
    @put_dead(key, unwritten: none)
  } else {
    // The offset from `find_unwritten` wouldn't do, since the buffer may have been rebuilt.
    @put_dead(key, unwritten: @buffer.find(key))
  }
}
