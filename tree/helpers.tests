import ./keys
import ./records { Records, header_size }
import ./run { Writer }
import ./store { Store }

// Adds any record, where the package only adds a marker or a value that has a tag.
pub fn add_record(edit packed: Records, key: [u8], value: [u8]?) -> Size {
  require keys.id_size <= key.size <= keys.max_key_size

  value_bytes = value else []
  at = packed.end
  packed.reserve(header_size + key.size + value_bytes.size)
  packed.bytes.store_le32(
    at,
    records.header(key.size, if value is none { 0 } else { value_bytes.size + 1 }),
  )
  value_start = at + header_size + key.size
  packed.end = value_start + value_bytes.size
  packed.bytes[at + header_size..value_start].copy_from(key)
  packed.bytes[value_start..packed.end].copy_from(value_bytes)
  at
}

pub fn add_entry(edit writer: Writer, edit store: Store, key: [u8], value: [u8]?) {
  var packed = Records {}
  at = add_record(edit packed, key, value)
  writer.add(edit store, packed, [at])
}
