// Follows paths to their keys, and looks those up. Each lookup takes a group's draft, if there is
// one, and sees the tree through it.

part of sortedruns

const root_folder = 0

inline fn drafted(key: Key, draft: read Draft?) -> read Change? { (try draft).changes.get(key) }

inline fn Volume.value_of(edit self, key: Key, draft: read Draft?) -> List<u8> {
  value = if drafted(key, draft) is some(change) { copy change.value } else { @tree.get(key) }
  value else fail Refusal.not_found
}

inline fn Volume.file_value_size(edit self, key: Key, draft: read Draft?) -> Size {
  found = if drafted(key, draft) is some(change) {
    change.value.map(value => Summary.of(value))
  } else {
    @tree.summary(key)
  }

  summary = found else fail Refusal.not_found
  if summary.tag != file_tag {
    // This tells a folder from damage.
    _ = folder_in(@value_of(key, draft))
    fail Refusal.is_a_folder
  }

  summary.size
}

inline fn Volume.empty_folder_id(edit self, key: Key, draft: read Draft?) -> FolderId {
  folder = folder_in(@value_of(key, draft)) else fail Refusal.not_a_folder
  if @tree.has_live(folder, draft) { fail Refusal.not_empty }
  folder
}

inline fn Volume.unused_key(edit self, path: Str, draft: read Draft?) -> Key {
  from path

  key = @key_of(path, draft)
  is_used = if drafted(key, draft) is some(change) {
    change.value is not none
  } else {
    @tree.has(key)
  }

  if is_used { fail Refusal.exists }
  key
}

// The key that a path's entry has, or would have.
inline fn Volume.key_of(edit self, path: Str, draft: read Draft? = none) -> Key {
  from path

  // Most paths end in a good name, in a folder that's known.
  bytes = path.bytes
  if paths.last_name_start(bytes) is some(start) and paths.is_surely_good(bytes[start..]) {
    if start <= 1 { return Key.new(root_folder, bytes[start..]) }
    if @known_folders.get(bytes[Int(bytes[0] == '/')..start - 1]) is some(folder) {
      return Key.new(folder, bytes[start..])
    }
  }

  @key_of_any(path, draft)
}

fn Volume.key_of_any(edit self, path: Str, draft: read Draft?) -> Key {
  from path
  claim never fails Refusal.not_empty

  if paths.is_root(path) { fail Refusal.is_root }
  (parent, name) = paths.split(path)
  entry_key(if parent is some(inner) { @folder_id(inner, draft) } else { root_folder }, name)
}

fn Volume.folder_id(edit self, path: Str, draft: read Draft? = none) -> FolderId {
  if @known_folders.get(path.trim_chars("/")) is some(known) { return known }
  spelling = paths.plain_spelling(path)
  if @known_folders.get(spelling) is some(known) { return known }
  var folder: FolderId = root_folder, is_tentative = false
  for name in paths.names_in(path) {
    key = entry_key(folder, name)
    if drafted(key, draft) is not none { is_tentative = true }
    folder = folder_in(@value_of(key, draft)) else fail Refusal.not_a_folder
  }

  @known_folders.add(spelling, folder)
  if is_tentative { @known_folders.mark_tentative(spelling) }
  folder
}

fn entry_key(folder: FolderId, name: Str) -> Key {
  if not paths.is_good_name(name) { fail Refusal.bad_name }
  Key.new(folder, name.bytes)
}
