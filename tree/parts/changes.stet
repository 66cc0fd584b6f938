// Puts one change at a time in the buffer.

part of tree

// Merges a wasteful range if one is due, and flushes the buffer if it's full. Call this before a
// group of inserts and deletes that have to reach the disk together, since they never flush.
pub inline fn Tree.prepare_change(edit self) {
  if @pacer.count_change() { @purge_if_due() }
  if @buffer.weight > @buffer_limit { @sync() }
}

// Adds a key that isn't live, whose value is the tag and then the payload. The caller keeps the
// live weight within the capacity.
pub inline fn Tree.insert(edit self, key: Key, tag: u8, payload: [u8]) {
  require key.name.size <= keys.max_name_size, payload.size < page.max_value_size

  // The buffer has it, and neither a gap nor its folder's top hides it.
  claim @buffer.is_after_put(old @buffer, key, some([tag] + payload))
  claim not @bounds.hides(key.folder, key.name)

  @totals.live_weight += page.weight(key.size(), 1 + payload.size)
  @put_live(key, tag, payload)
}

// Deletes a live key, given the size of its value.
pub inline fn Tree.delete(edit self, key: Key, value_size: Size) {
  // Neither the buffer nor the name cache has a value for it afterward.
  claim if succeeds {
    (every entry: Entry {
      if key.is_spelled(entry.key) {
        entry.value is none or not @buffer.has(entry)
      } else {
        @buffer.has(entry) == (old @buffer).has(entry)
      }
    })
      and every line: List<u8> {
        if @names.has_line(line) { not key.is_spelled(records.key_at(line, 0)) }
      }
  }

  // It gets a marker, unless no run holds it or a search of the runs has just found nothing.
  claim if succeeds {
    @buffer.is_after_put(old @buffer, key, none)
      or last Tree.search_runs(key: key) returned none
      or every held: List<u8> {
        if key.is_spelled(held) { not @runs.any(each => each.holds(held)) }
      }
  }

  unwritten = @find_unwritten(key)
  @totals.live_weight =
    Size.of(@totals.live_weight - page.weight(key.size(), value_size)) else fail VolumeError.damaged
  @put_dead(key, unwritten)
}

// Every change enters the buffer through this or `put_dead`, whether it's single or from a draft.
// The name cache mustn't have the key.
inline fn Tree.put_live(edit self, key: Key, tag: u8, payload: [u8]) {
  @bounds.note_live(key, gap => gap_worth(@runs, gap))
  @buffer.put_live(key, tag, payload)
}

// `unwritten` is the offset of the key's record in the buffer, if it needs no marker.
inline fn Tree.put_dead(edit self, key: Key, unwritten: Size?) {
  proved require if unwritten is some(at) { @buffer.is_current(at) }

  @names.forget(key.hash)
  if unwritten is some(at) { @buffer.remove(at) } else { @buffer.put_marker(key) }
}

// An entry that never left the buffer needs no marker, and so never costs a write. Returns the
// offset of the key's record, if it's one of those.
inline fn Tree.find_unwritten(edit self, key: Key) -> Size? {
  claim if succeeds and result is not none {
    last Tree.search_runs(key: key) returned none or every held: List<u8> {
      if key.is_spelled(held) { not @runs.any(each => each.holds(held)) }
    }
  }

  if @buffer.find(key) is some(at) and @stored(key) is none { at } else { none }
}
