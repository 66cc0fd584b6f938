// Splits paths into names, and says which names are allowed.

import masks
import ../tree/keys { max_name_size }

pub fn names_in(path: Str) -> List<Str> { path.split('/').filter(name => not name.is_empty()) }

pub fn is_root(path: Str) -> Bool { path.bytes.all(byte => byte == '/') }

// Whether a path is a folder's own, or leads through that folder.
pub fn is_within(path: Str, folder: Str) -> Bool { names_in(path).starts_with(names_in(folder)) }

// The path's names, with one slash between each and the next.
pub fn plain_spelling(path: Str) -> Text {
  if path.contains("//") { names_in(path).join("/") } else { path.trim_chars("/") }
}

// Returns the path of an entry's folder, unless that's the root, and then the entry's name.
pub fn split(path: Str) -> (Str?, Str) {
  (before, after) = path.trim_chars("/").cut_last('/')
  if after is some(name) { (before, name) } else { (none, before) }
}

pub fn is_good_name(name: Str) -> Bool {
  name.size <= max_name_size and not name.has(0) and name is not "." | ".."
}

// A quick test that most good names pass, for a name that has no slash or NUL.
pub inline fn is_surely_good(name: [u8]) -> Bool {
  1 <= name.size <= max_name_size and (name.size > 2 or name[0] != '.')
}

// Returns where a path's last name starts. Returns none if that name has a NUL.
pub inline fn last_name_start(path: [u8]) -> Size? {
  if path.size < 16 {
    at = path.find_last_where(byte => byte == '/' or byte == 0) else return 0
    return if path[at] == 0 { none } else { at + 1 }
  }

  var start = path.size - 16
  loop {
    row = path[start..start + 16]
    stops = masks.bitmask_x16(k => (row[k] == '/') | (row[k] == 0))
    if stops != 0 {
      end = start + stops.bit_width()
      return if path[end - 1] == 0 { none } else { end }
    }

    if start == 0 { return 0 }
    start = max(start - 16, 0)
  }
}
