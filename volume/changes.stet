// Checks a single call's change, and makes it in the tree.

part of sortedruns

spec fn is_found_unused(key: Key) -> Bool { last Tree.has(key: key) returned false }

spec fn is_found_file(key: Key) -> Bool {
  last Tree.summary(key: key) returned some(summary) and summary.tag == file_tag
}

inline fn Volume.add(edit self, key: Key, tag: u8, payload: [u8]) {
  @check_room(page.weight(key.size(), 1 + payload.size))
  @tree.prepare_change()
  @tree.insert(key, tag, payload)
}

fn Volume.rewrite(edit self, key: Key, value_size: Size, new_key: Key, tag: u8, payload: [u8]) {
  @check_room(page.weight(new_key.size(), 1 + payload.size) - page.weight(key.size(), value_size))
  @tree.prepare_change()

  // The delete goes first, since only it can fail.
  @tree.delete(key, value_size)
  @tree.insert(new_key, tag, payload)
}

inline fn Volume.check_room(self, growth: Int) {
  if @tree.live_weight() + growth > @tree.capacity() { fail Refusal.full }
}

fn Volume.prepare_folder_move(edit self, from: Str, to: Str) {
  if paths.is_within(to, from) { fail Refusal.into_itself }
  @known_folders.clear()
}

inline fn check_record(record: [u8]) {
  if record.size > max_record_size { fail Refusal.record_too_large }
}
