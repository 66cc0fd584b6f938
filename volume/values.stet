// An entry's value is a tag, and then a payload: the file's record, or the folder's id.

import ../tree/keys { FolderId }
import ../tree/page
import ../tree/store { VolumeError }

pub const file_tag = 0
pub const folder_tag = 1

pub const max_record_size = page.max_value_size - 1
pub const folder_value_size = 1 + keys.id_size

// What a name refers to. A file holds its record.
pub type Node = file(List<u8>) | folder

pub inline fn folder_payload(id: FolderId) -> [u8; 8] { id.be_bytes() }

// Returns the id in a folder's value, and none for a file's.
pub fn folder_in(value: [u8]) -> FolderId? {
  if value.first() == file_tag { return none }
  if value.size != folder_value_size or value[0] != folder_tag { fail VolumeError.damaged }
  FolderId.of(value.load_be64(1)) else fail VolumeError.damaged
}

pub fn node_of(value: [u8]) -> Node {
  if folder_in(value) is none { :file(value[1..]) } else { :folder }
}
