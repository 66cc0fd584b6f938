// What each kind of change checks, and how a single call then makes it in the tree.
//
// A check is shared by the single call and the step of a group. It changes no entry, and returns
// what the change is to act on. The order of its refusals is part of the package's behavior.

part of sortedruns

// The claims of the single calls ask these about the lookups that came before a change.
spec fn is_found_unused(key: Key) -> Bool { last Tree.has(key: key) returned false }

spec fn is_found_file(key: Key) -> Bool {
  last Tree.summary(key: key) returned some(summary) and summary.tag == file_tag
}

inline fn Volume.check_create(
  edit self,
  path: Str,
  record: [u8] = [],
  draft: read Draft? = none,
) -> Key {
  from path

  check_record(record)
  @unused_key(path, draft)
}

// Returns the file's key, and the size of its value.
inline fn Volume.check_update_file(
  edit self,
  path: Str,
  record: [u8],
  draft: read Draft? = none,
) -> (Key, Size) {
  from path

  check_record(record)
  @check_remove_file(path, draft)
}

// Returns the file's key, and the size of its value.
inline fn Volume.check_remove_file(edit self, path: Str, draft: read Draft? = none) -> (Key, Size) {
  from path

  key = @key_of(path, draft)
  (key, @file_value_size(key, draft))
}

inline fn Volume.check_remove_folder(
  edit self,
  path: Str,
  draft: read Draft? = none,
) -> (Key, FolderId) {
  from path

  key = @key_of(path, draft)
  (key, @empty_folder_id(key, draft))
}

// Returns the entry's key, its value and its new key.
inline fn Volume.check_rename(
  edit self,
  from: Str,
  to: Str,
  draft: read Draft? = none,
) -> (Key, List<u8>, Key) {
  from from, to

  key = @key_of(from, draft)
  value = @value_of(key, draft)
  new_key = @unused_key(to, draft)
  if folder_in(value) is not none { @prepare_folder_move(from, to) }
  (key, value, new_key)
}

fn Volume.prepare_folder_move(edit self, from: Str, to: Str) {
  if paths.is_within(to, from) { fail Refusal.into_itself }
  @known_folders.clear()
}

inline fn check_record(record: [u8]) {
  if record.size > max_record_size { fail Refusal.record_too_large }
}

inline fn Volume.check_room(self, growth: Int) {
  if @tree.live_weight() + growth > @tree.capacity() { fail Refusal.full }
}

// A single call uses these three in place of the Draft's methods of the same names. It could land
// a draft of one step, as `replace` has to, but that copies each entry into a map on the way. And
// a step can't use these, since a group's claims say that nothing it calls can write until it
// lands.
inline fn Volume.insert(edit self, key: Key, tag: u8, payload: [u8]) {
  @check_room(page.weight(key.size(), 1 + payload.size))
  @tree.prepare_change()
  @tree.insert(key, tag, payload)
}

inline fn Volume.delete(edit self, key: Key, value_size: Size) {
  @tree.prepare_change()
  @tree.delete(key, value_size)
}

fn Volume.rewrite(edit self, key: Key, value_size: Size, new_key: Key, tag: u8, payload: [u8]) {
  @check_room(page.weight(new_key.size(), 1 + payload.size) - page.weight(key.size(), value_size))
  @tree.prepare_change()

  // The delete goes first, since only it can fail.
  @tree.delete(key, value_size)
  @tree.insert(new_key, tag, payload)
}
