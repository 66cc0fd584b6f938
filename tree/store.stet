// Checksummed blocks that are never updated in place, and a root that commits them all at once.
//
// The disk starts with a ring of root slots, and the rest is data. Each commit takes the next slot
// in each half of the ring, so that no block is written by every commit, and bad blocks that are
// side by side can't undo one. Older volumes have a root's two copies next to each other, so a root
// is looked for in every slot.
//
// A torn write can leave part of a root, and a later one to that slot could supply the rest, since
// all roots have the same magic and padding. So such a slot is wiped before it's used again.
//
//     root:  checksum (4 bytes), magic, then as varints the disk's size, the sequence number and
//            the allocator's position, then the contents with their size, then zeros

import crc
import cursor
import leb128
import ../device { Device, DeviceError, block_size }
import ./space { Space }

pub const min_blocks = 16
pub const max_blocks = 1 << 32

const magic = "sortedruns 1"
const cache_size = 256

// The longest ring holds this many commits.
const max_ring_commits = 512

// This has room for about 500 runs, and the merge policy keeps fewer than 120 on the largest disk.
const max_contents_size = block_size - 64

// The disk doesn't hold what a volume would have written there. A save fails as `:not_formatted` if
// a format has replaced its volume.
pub type VolumeError = not_formatted | wrong_size | damaged

VolumeError is Shown {
  fn text(self) -> Text {
    match self {
      :not_formatted => "the disk holds no volume"
      :wrong_size => "a disk needs {min_blocks} to {max_blocks} blocks, and can't be resized"
      :damaged => "the volume is damaged"
    }
  }
}

// The change would leave more than `Store.block_limit` blocks in use.
pub data Crowded {}

// The checksum is kept with the address, so a lost or misplaced write is caught too.
pub data BlockRef { address: u32, checksum: u32 }

type Root { block_count: Size, sequence: Size, next_block: Size, contents: List<u8> }

type Cached { holds: BlockRef? = none, block: List<u8> = [] }

// What's known of a store's root on the disk.
type RootState =
  // It's the newest, and it's durable in both of its slots.
  | secure
  // It's the newest, but it may not be durable, or may be missing from its slots.
  | found
  // A commit that failed may have left a newer one.
  | unsure
  // A format has left a newer one, so no commit would be found.
  | replaced

pub type Store {
  root: Root,
  root_state: RootState,
  // The slots that had part of a root when the store was opened.
  torn_slots: List<Int> = [],
  space: Space,
  cache: List<Cached> = List.filled(cache_size, Cached {}),
}

// Starts a store with no blocks, in place of any that the disk holds.
pub fn Store.format(contents: [u8]) -> Store {
  require contents.size <= max_contents_size

  block_count = checked_block_count()
  (replaced, torn_slots) = read_ring(block_count)
  for slot in torn_slots + format_slots(block_count) { _ = wipe_if_torn(slot) }

  // If the format is cut short, the old store has to be left with its root.
  if replaced is some(root) and root.block_count == block_count { root.secure() }
  sequence = replaced.map(root => first_sequence(root, block_count) - 1) else 0
  var store = Store {
    root: Root { block_count, sequence, next_block: 0, contents },
    root_state: :unsure,
    space: Space.new(block_count - ring_size(block_count), 0),
  }

  store.write_root(contents)
  store
}

// The sequence number of a store that replaces another. Its root has to be the newest that's found
// even if the disk is resized. So it's above any that lies beyond this ring, and it's in slot 0 or
// 1, which every ring has: one that the old root isn't in, in case the write tears.
fn first_sequence(replaced: Root, block_count: Size) -> Size {
  commits = ring_size(block_count) / 2
  (replaced.sequence + max_ring_commits).round_up(commits) + Int(replaced.sequence % commits == 0)
}

// The slots that `first_sequence` can lead to.
fn format_slots(block_count: Size) -> [Int; 4] {
  half = ring_size(block_count) / 2
  [0, 1, half, half + 1]
}

// Opens the last commit. The caller has to adopt every block that its contents lead to.
pub fn Store.open() -> Store {
  block_count = checked_block_count()
  (newest, torn_slots) = read_ring(block_count)
  root = newest else fail VolumeError.not_formatted
  if root.block_count != block_count { fail VolumeError.wrong_size }
  data_blocks = block_count - ring_size(block_count)
  if root.next_block > data_blocks { fail VolumeError.damaged }
  Store { space: Space.new(data_blocks, root.next_block), root, root_state: :found, torn_slots }
}

pub fn Store.contents(self) -> [u8] { @root.contents }

pub fn Store.used_blocks(self) -> Int { @space.used() }

// A commit uses at most half of the data blocks, so the next one can always replace them all.
pub fn Store.block_limit(self) -> Int { @space.size() / 2 }

pub fn Store.adopt(edit self, ref: BlockRef) -> edit [u8] fails DeviceError | VolumeError {
  if not @space.adopt(ref.address - @data_start()) { fail VolumeError.damaged }
  @read(ref)
}

pub fn Store.read(edit self, ref: BlockRef) -> edit [u8] fails DeviceError | VolumeError {
  edit cached = @cache[ref.address % cache_size]
  if cached.holds != ref {
    cached.holds = none
    cached.block.grow_to(block_size, 0)
    Device.read(ref.address, edit cached.block)
    if crc.crc32c(0, cached.block) != ref.checksum { fail VolumeError.damaged }
    cached.holds = ref
  }

  cached.block
}

// Starts a change, and drops any that wasn't committed. The last commit is durable afterward.
pub fn Store.begin(edit self) {
  // Replacing a failed commit can tear both of its copies, so the root before it has to be whole.
  claim before Store.write_root { Root.secure returned _ }

  @look_for_format()
  if @root_state == :replaced { fail VolumeError.not_formatted }
  if @root_state != :secure { @repair_ring() }

  // A failed commit's blocks can be reused once its root is replaced.
  if @root_state == :unsure { @write_root(@root.contents) }
  @root_state = :secure
  @space.roll_back()
}

// Mends the root, and wipes the torn remains of any commit that didn't finish. Even a root that was
// secure may need that, since a failed format can keep a failed commit's root and tear this one.
fn Store.repair_ring(edit self) {
  @root.secure()
  next = Root { ..@root, sequence: @root.sequence + 1 }
  for slot in @torn_slots + next.slots() {
    // A torn write may have hidden a failed commit from the mount, and then been lost.
    if wipe_if_torn(slot)?.sequence == next.sequence { @root_state = :unsure }
  }

  @torn_slots.clear()
}

// A format that failed may still have written its root, or part of it. Only the disk can say so.
fn Store.look_for_format(edit self) {
  for slot in format_slots(@root.block_count) {
    if wipe_if_torn(slot) is some(root) and root.sequence > @root.sequence + 1 {
      @root_state = :replaced
    }
  }
}

pub fn Store.write(edit self, block: [u8]) -> BlockRef {
  require block.size == block_size

  address = @data_start() + (@space.allocate() else fail Crowded {})
  @cache[address % cache_size].holds = none
  Device.write(address, block)
  BlockRef { address: u32(address), checksum: crc.crc32c(0, block) }
}

pub fn Store.release(edit self, ref: BlockRef) { @space.release(ref.address - @data_start()) }

pub fn Store.commit(edit self, contents: [u8]) {
  require contents.size <= max_contents_size
  claim before Space.commit { Store.write_root returned _ }

  if @used_blocks() > @block_limit() { fail Crowded {} }
  @write_root(contents)
  @space.commit()
}

fn Store.write_root(edit self, contents: [u8]) {
  // The blocks that a root leads to are durable before it's written, and it's durable on return.
  claim before Device.write { Device.flush.calls.size == 1 and Device.flush returned _ }
  claim if succeeds {
    Device.write.calls.size == 2 and Device.flush.calls.size == 2 and last Device.flush returned _
  }

  // It can't tear the root before it, or a data block.
  claim before Device.write(slot, _) {
    slot < (old self).data_start() and not (old @root).slots().has(slot)
  }

  // No two neighbouring blocks hold both copies.
  claim before Device.write(second, _) {
    every Device.write(first, _) returned _ { (second - first).abs() > 1 }
  }

  root = Root { ..@root, sequence: @root.sequence + 1, next_block: @space.next, contents }
  block = root.encode()
  [slot, twin] = root.slots()
  Device.flush()
  @root_state = :unsure
  Device.write(slot, block)
  Device.write(twin, block)
  Device.flush()
  @root_state = :secure
  @root = root
}

fn Root.slots(self) -> [Int; 2] {
  half = ring_size(@block_count) / 2
  [@sequence % half, half + @sequence % half]
}

// Makes a root that was found on the disk durable in both of its slots. A new commit wouldn't do,
// since it could tear this root's only copy, or both copies of the last root that was synced.
fn Root.secure(self) {
  // It overwrites no copy of this root, and nothing at all until this root is durable.
  claim before Device.write {
    Device.flush returned _ and last decode_root returned held and held != self
  }

  Device.flush()
  for slot in @slots() {
    if wipe_if_torn(slot) == self { continue }
    Device.write(slot, @encode())
    Device.flush()
  }
}

// Returns the root in a slot. If there's none, it leaves the slot blank.
fn wipe_if_torn(slot: Size) -> Root? {
  // It never overwrites a whole root.
  claim before Device.write(address, _) { address == slot and last decode_root returned none }

  var block = [u8(0); block_size]
  Device.read(slot, edit block)
  root = decode_root(block)
  is_blank = block[1..] == block[..block_size - 1]
  if root is not none or is_blank { return root }

  // The checksum goes first, since a wipe that tears could supply a root's padding too.
  if resembles_root(block) {
    block.store_le32(0, 0)
    Device.write(slot, block)
    Device.flush()
  }

  Device.write(slot, [0; block_size])
  Device.flush()
  none
}

fn Store.data_start(self) -> Int { ring_size(@root.block_count) }

// A longer ring spreads the roots' wear further, but opening the store reads all of it.
fn ring_size(block_count: Size) -> Int { 2 * (block_count / 32).clamp(2, max_ring_commits) }

fn checked_block_count() -> Size {
  block_count = Device.block_count()
  if not (min_blocks <= block_count <= max_blocks) { fail VolumeError.wrong_size }
  block_count
}

// Returns the newest root, and the slots that have part of one.
//
// A failed commit and its replacement have the same number. A root that's in one of its own slots
// wins that tie, since `Root.secure` leaves the other slots as they are.
fn read_ring(block_count: Size) -> (Root?, List<Int>) {
  var torn_slots = List<Int>()
  var newest: Root? = none, best = (0, true), block = List.filled(block_size, u8(0))
  for slot in 0..ring_size(block_count) {
    Device.read(slot, edit block)
    root = decode_root(block) else {
      if resembles_root(block) { torn_slots.push(slot) }
      continue
    }

    rank = (Int(root.sequence), root.slots().has(slot))
    if rank > best { (newest, best) = (root, rank) }
  }

  (newest, torn_slots)
}

fn Root.encode(self) -> List<u8> {
  require @contents.size <= max_contents_size

  var block = concat([[0, 0, 0, 0], magic])
  for number in [@block_count, @sequence, @next_block] { leb128.put(edit block, u64(number)) }
  cursor.put_length_prefixed(edit block, @contents)
  block.grow_to(block_size, 0)
  block.store_le32(0, crc.crc32c(0, block[4..]))
  block
}

// Returns none for a slot that's unused, torn or damaged.
fn decode_root(block: [u8]) -> Root? {
  if has_magic(block) and block.load_le32(0) == crc.crc32c(0, block[4..]) {
    decode_fields(block)
  } else {
    none
  }
}

// This tells part of a root from the other data on a used disk, which is too costly to wipe.
fn resembles_root(block: [u8]) -> Bool {
  has_magic(block) or decode_fields(block)?.block_count == Device.block_count()
}

fn has_magic(block: [u8]) -> Bool { block[4..].starts_with(magic) }

fn decode_fields(block: [u8]) -> Root? {
  var input = cursor.new(block[4 + magic.size..])
  {
    Root {
      block_count: input.varint_size(),
      sequence: input.varint_size(),
      next_block: input.varint_size(),
      contents: input.length_prefixed(),
    }
  } catch _ {
    none
  }
}
