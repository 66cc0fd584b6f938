// How older versions wrote the ring, for the tests in store.tests.

import ../device { DeviceError }

// They put a root's copies side by side, and made one durable by writing the next.
fn Ring.old_commit(edit self, contents: [u8]) fails DeviceError {
  root = Root { ..@root, sequence: @root.sequence + 1, contents }
  Device.flush()
  @state = :unsure
  for twin in 0..2 {
    Device.write(2 * root.sequence % slot_count(root.block_count) + twin, root.encode())
  }

  Device.flush()
  (@root, @state) = (root, :secure)
}

pub fn old_sync(edit ring: Ring, change: [u8]?) fails DeviceError {
  if ring.state != :secure { ring.old_commit(ring.root.contents) }
  if change is some(contents) { ring.old_commit(contents) }
}

pub fn old_format() -> Ring {
  root = Root { block_count: Device.block_count(), sequence: 0, next_block: 0, contents: [] }
  var ring = Ring { root, state: :unsure }
  old_sync(edit ring, none)
  ring
}
