// Checksummed blocks that are never updated in place, and a root that commits them all at once.
//
// The disk starts with a ring of root slots, which ring.stet keeps, and the rest is data.

import crc
import ../device { Device, DeviceError, block_size }
import ./ring { Ring, max_contents_size }
import ./space { Space }

pub const min_blocks = 16
pub const max_blocks = 1 << 32

const cache_size = 256

// The disk doesn't hold what a volume would have written there. A save fails as `:not_formatted` if
// a format has replaced its volume.
pub type VolumeError = not_formatted | wrong_size | damaged

VolumeError is Shown {
  fn text(self) -> Text {
    match self {
      :not_formatted => "the disk holds no volume"
      :wrong_size => "a disk needs {min_blocks} to {max_blocks} blocks, and can't be resized"
      :damaged => "the volume is damaged"
    }
  }
}

// The change would leave more than `Store.block_limit` blocks in use.
pub data Crowded {}

// The checksum is kept with the address, so a lost or misplaced write is caught too.
pub data BlockRef { address: u32, checksum: u32 }

type Cached { holds: BlockRef? = none, block: List<u8> = [] }

pub type Store {
  ring: Ring,
  space: Space,
  cache: List<Cached> = List.filled(cache_size, Cached {}),
}

// Starts a store with no blocks, in place of any that the disk holds.
pub fn Store.format(contents: [u8]) -> Store {
  require contents.size <= max_contents_size

  Store.new(Ring.format(checked_block_count(), contents))
}

// Opens the last commit. The caller has to adopt every block that its contents lead to.
pub fn Store.open() -> Store {
  block_count = checked_block_count()
  found = Ring.open(block_count) else fail VolumeError.not_formatted
  if found.root.block_count != block_count { fail VolumeError.wrong_size }
  if found.root.next_block > data_blocks(block_count) { fail VolumeError.damaged }
  Store.new(found)
}

fn Store.new(take roots: Ring) -> Store {
  Store {
    space: Space.new(data_blocks(roots.root.block_count), roots.root.next_block),
    ring: roots,
  }
}

pub fn Store.contents(self) -> [u8] { @ring.root.contents }

pub fn Store.used_blocks(self) -> Int { @space.used() }

// A commit uses at most half of the data blocks, so the next one can always replace them all.
pub fn Store.block_limit(self) -> Int { @space.size() / 2 }

pub fn Store.adopt(edit self, ref: BlockRef) -> edit [u8] fails DeviceError | VolumeError {
  if not @space.adopt(ref.address - @data_start()) { fail VolumeError.damaged }
  @read(ref)
}

pub fn Store.read(edit self, ref: BlockRef) -> edit [u8] fails DeviceError | VolumeError {
  edit cached = @cache[ref.address % cache_size]
  if cached.holds != ref {
    cached.holds = none
    cached.block.grow_to(block_size, 0)
    Device.read(ref.address, edit cached.block)
    if crc.crc32c(0, cached.block) != ref.checksum { fail VolumeError.damaged }
    cached.holds = ref
  }

  cached.block
}

// Drops any change that wasn't committed, and makes the last commit durable. That's all that a sync
// with nothing to save has to do, and each new change has to start with it.
pub fn Store.roll_back_and_sync(edit self) {
  if not @ring.sync(@space.next) { fail VolumeError.not_formatted }
  @space.roll_back()
}

pub fn Store.write(edit self, block: [u8]) -> BlockRef {
  require block.size == block_size

  address = @data_start() + (@space.allocate() else fail Crowded {})
  @cache[address % cache_size].holds = none
  Device.write(address, block)
  BlockRef { address: u32(address), checksum: crc.crc32c(0, block) }
}

pub fn Store.release(edit self, ref: BlockRef) { @space.release(ref.address - @data_start()) }

pub fn Store.commit(edit self, contents: [u8]) {
  require contents.size <= max_contents_size
  claim before Space.commit { Ring.commit returned _ }

  if @used_blocks() > @block_limit() { fail Crowded {} }
  @ring.commit(contents, @space.next)
  @space.commit()
}

fn Store.data_start(self) -> Int { ring.slot_count(@ring.root.block_count) }

fn data_blocks(block_count: Size) -> Int { block_count - ring.slot_count(block_count) }

fn checked_block_count() -> Size {
  block_count = Device.block_count()
  if not (min_blocks <= block_count <= max_blocks) { fail VolumeError.wrong_size }
  block_count
}
