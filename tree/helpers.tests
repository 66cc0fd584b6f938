import ./records { Records }
import ./run { Writer }
import ./store { Store }

pub fn add_entry(edit writer: Writer, edit store: Store, key: [u8], value: [u8]?) {
  var packed = Records {}
  at = packed.add(key, value)
  writer.add(edit store, packed, [at])
}
