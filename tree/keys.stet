// An entry's key is its folder's id, high byte first, and then its name. So keys sort by their
// bytes, and a folder's entries lie side by side in name order.

pub type FolderId = u64 where it < u64.max_value()

pub const id_size = 8
pub const max_name_size = 255
pub const max_key_size = id_size + max_name_size

pub fn of(folder: FolderId, name: [u8]) -> List<u8> { concat([folder.be_bytes(), name]) }

pub fn folder(key: [u8]) -> u64 { key.load_be64(0) }

pub fn name(key: [u8]) -> [u8] { key[id_size..] }

// Returns the lowest key that's above this one.
pub fn after(key: [u8]) -> List<u8> { concat([key, [0]]) }

// The keys from `low` up to, but not including, `high`.
pub data Range { low: List<u8>, high: List<u8> }

pub fn Range.everything() -> Range { Range { low: [], high: copy u64.max_value().be_bytes() } }

pub fn Range.nothing() -> Range { Range { low: [], high: [] } }

// The keys of a folder whose names are above `name`. No name is empty, so "" gives them all.
pub fn Range.in_folder(folder: FolderId, name: [u8]) -> Range {
  Range { low: after(of(folder, name)), high: copy (folder + 1).be_bytes() }
}

pub fn Range.has(self, key: [u8]) -> Bool { not key.less(@low) and key.less(@high) }
