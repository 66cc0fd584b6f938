// The ring of root slots at the start of the disk, and its repair.
//
// Each commit takes the next slot in each half of the ring, so that no block is written by every
// commit, and bad blocks that are side by side can't undo one. Older volumes have a root's two
// copies next to each other, so a root is looked for in every slot.
//
//     root:  checksum (4 bytes), magic, then as varints the disk's size, the sequence number and
//            the allocator's position, then the contents with their size, then zeros
//
// A torn write can leave part of a root, and a later one to that slot could supply the rest, since
// all roots have the same magic and padding. So debris, which is whatever is neither a whole root
// nor blank, is wiped from these slots at these times, and at no others:
//
//     When                             Which slots                          In
//     a format                         any that resemble a root             Ring.format
//                                      the four that a format can write     Ring.format
//                                      the old root's two                   Root.secure
//     every sync                       the four that a format can write     Ring.sweep_format_slots
//     the first sync after a mount     the root's two                       Root.secure
//       or a failed commit             any that resembled one at the mount  Ring.repair
//                                      the next commit's two                Ring.repair
//
// A mount only reads.

import crc
import cursor
import leb128
import ../device { Device, block_size }

const magic = "sortedruns 1"

// The longest ring holds this many commits.
const max_commits = 512

// This has room for about 500 runs, and the merge policy keeps fewer than 120 on the largest disk.
pub const max_contents_size = block_size - 64

pub data Root { block_count: Size, sequence: Size, next_block: Size, contents: List<u8> }

// What's known of a ring's root on the disk.
type RootState =
  // It's the newest, and it's durable in both of its slots.
  | secure
  // It's the newest, but it may not be durable, or may be missing from its slots.
  | found
  // A commit that failed may have left a newer one.
  | unsure
  // A format has left a newer one, so no commit would be found.
  | replaced

pub type Ring {
  pub readonly root: Root,
  state: RootState,
  // The slots that had part of a root when the ring was opened.
  torn_slots: List<Int> = [],
}

// What a slot was found to hold.
type Held = root(Root) | blank | debris(List<u8>)

// A longer ring spreads the roots' wear further, but opening it reads all of it.
pub fn slot_count(block_count: Size) -> Int { 2 * (block_count / 32).clamp(2, max_commits) }

// Commits a first root, in place of any that the disk holds.
pub fn Ring.format(block_count: Size, contents: [u8]) -> Ring {
  require contents.size <= max_contents_size
  claim before wipe(slot: wiped) { is_found_debris(wiped) }

  (replaced, torn_slots) = read_ring(block_count)
  for slot in torn_slots + format_slots(block_count) {
    if read_slot(slot) is :debris(block) { wipe(slot, block) }
  }

  // If the format is cut short, the old store has to be left with its root.
  if replaced is some(root) and root.block_count == block_count { root.secure() }
  sequence = replaced.map(root => first_sequence(root, block_count) - 1) else 0
  var ring = Ring { root: Root { block_count, sequence, next_block: 0, contents }, state: :unsure }
  ring.commit(contents, next_block: 0)
  ring
}

// The sequence number of a ring that replaces another. Its root has to be the newest that's found
// even if the disk is resized. So it's above any that lies beyond this ring, and it's in slot 0 or
// 1, which every ring has: one that the old root isn't in, in case the write tears.
fn first_sequence(replaced: Root, block_count: Size) -> Size {
  commits = slot_count(block_count) / 2
  (replaced.sequence + max_commits).round_up(commits) + Int(replaced.sequence % commits == 0)
}

// The slots that `first_sequence` can lead to.
fn format_slots(block_count: Size) -> [Int; 4] {
  half = slot_count(block_count) / 2
  [0, 1, half, half + 1]
}

// Finds the newest root, or returns none if there's no root at all.
pub fn Ring.open(block_count: Size) -> Ring? {
  (newest, torn_slots) = read_ring(block_count)
  Ring { root: try newest, state: :found, torn_slots }
}

// Makes the root durable and the newest on the disk, and readies the slots for the next commit.
// Returns false if it can't, since a format has replaced it.
pub fn Ring.sync(edit self, next_block: Size) -> Bool {
  // Replacing a failed commit can tear both of its copies, so the root before it has to be whole.
  claim before Ring.commit { Root.secure returned _ }
  claim before wipe(slot: wiped) { is_found_debris(wiped) }

  @sweep_format_slots()
  if @state == :replaced { return false }
  if @state != :secure { @repair() }

  // A failed commit's blocks can be reused once its root is replaced.
  if @state == :unsure { @commit(@root.contents, next_block) }
  @state = :secure
  true
}

// A format that failed may still have written its root, or part of it. Only the disk can say so.
fn Ring.sweep_format_slots(edit self) {
  for slot in format_slots(@root.block_count) {
    match read_slot(slot) {
      :root(root) => if root.sequence > @root.sequence + 1 { @state = :replaced }
      :debris(block) => wipe(slot, block)
      :blank => {}
    }
  }
}

// Mends the root, and wipes the torn remains of any commit that didn't finish. Even a root that was
// secure may need that, since a failed format can keep a failed commit's root and tear this one.
fn Ring.repair(edit self) {
  @root.secure()
  next = Root { ..@root, sequence: @root.sequence + 1 }
  for slot in @torn_slots + next.slots() {
    match read_slot(slot) {
      // A torn write may have hidden a failed commit from the mount, and then been lost.
      :root(root) => if root.sequence == next.sequence { @state = :unsure }
      :debris(block) => wipe(slot, block)
      :blank => {}
    }
  }

  @torn_slots.clear()
}

// Makes a root that was found on the disk durable in both of its slots. A new commit wouldn't do,
// since it could tear this root's only copy, or both copies of the last root that was synced.
fn Root.secure(self) {
  // It overwrites no copy of this root, and nothing at all until this root is durable.
  claim before Device.write {
    Device.flush returned _ and last decode_root returned held and held != self
  }

  Device.flush()
  for slot in @slots() {
    match read_slot(slot) {
      :root(root) => if root == self { continue }
      :debris(block) => wipe(slot, block)
      :blank => {}
    }

    Device.write(slot, @encode())
    Device.flush()
  }
}

// Writes the next root.
pub fn Ring.commit(edit self, contents: [u8], next_block: Size) {
  // The blocks that a root leads to are durable before it's written, and it's durable on return.
  claim before Device.write { Device.flush.calls.size == 1 and Device.flush returned _ }
  claim if succeeds {
    Device.write.calls.size == 2 and Device.flush.calls.size == 2 and last Device.flush returned _
  }

  // It can't tear the root before it, or a data block.
  claim before Device.write(slot, _) {
    slot < slot_count((old @root).block_count) and not (old @root).slots().has(slot)
  }

  // No two neighbouring blocks hold both copies.
  claim before Device.write(second, _) {
    every Device.write(first, _) returned _ { (second - first).abs() > 1 }
  }

  root = Root { ..@root, sequence: @root.sequence + 1, next_block, contents }
  block = root.encode()
  [slot, twin] = root.slots()
  Device.flush()
  @state = :unsure
  Device.write(slot, block)
  Device.write(twin, block)
  Device.flush()
  @state = :secure
  @root = root
}

fn Root.slots(self) -> [Int; 2] {
  half = slot_count(@block_count) / 2
  [@sequence % half, half + @sequence % half]
}

// Returns the newest root, and the slots that have part of one.
//
// A failed commit and its replacement have the same number. A root that's in one of its own slots
// wins that tie, since `Root.secure` leaves the other slots as they are.
fn read_ring(block_count: Size) -> (Root?, List<Int>) {
  var torn_slots = List<Int>()
  var newest: Root? = none, best = (0, true), block = List.filled(block_size, u8(0))
  for slot in 0..slot_count(block_count) {
    Device.read(slot, edit block)
    root = decode_root(block) else {
      if resembles_root(block) { torn_slots.push(slot) }
      continue
    }

    rank = (Int(root.sequence), root.slots().has(slot))
    if rank > best { (newest, best) = (root, rank) }
  }

  (newest, torn_slots)
}

fn read_slot(slot: Size) -> Held {
  var block = [u8(0); block_size]
  Device.read(slot, edit block)
  if decode_root(block) is some(root) { return :root(root) }
  if is_one_byte_repeated(block) { :blank } else { :debris(block) }
}

// Such a block counts as blank, whichever byte it is. It has nothing left of any root, and erased
// flash reads as 0xff and not as zeros, so wiping it would only cost writes.
fn is_one_byte_repeated(block: [u8]) -> Bool {
  // Each byte equals the one before it. As one comparison, that's quick enough for every sync.
  block[1..] == block[..block.size - 1]
}

// This slot is the one that was just read, and it had no whole root.
spec fn is_found_debris(slot: Size) -> Bool {
  last read_slot(slot: asked) returned _ and asked == slot and last decode_root returned none
}

// Fills a slot with zeros, given the debris that it holds.
fn wipe(slot: Size, debris: [u8]) {
  require debris.size == block_size
  claim before Device.write(address, _) { address == slot }

  // The checksum goes first, since a wipe that tears could supply a root's padding too.
  if resembles_root(debris) {
    Device.write(slot, concat([[0, 0, 0, 0], debris[4..]]))
    Device.flush()
  }

  Device.write(slot, [0; block_size])
  Device.flush()
}

fn Root.encode(self) -> List<u8> {
  require @contents.size <= max_contents_size

  var block = concat([[0, 0, 0, 0], magic])
  for number in [@block_count, @sequence, @next_block] { leb128.put(edit block, u64(number)) }
  cursor.put_length_prefixed(edit block, @contents)
  block.grow_to(block_size, 0)
  block.store_le32(0, crc.crc32c(0, block[4..]))
  block
}

// Returns none for a slot that's unused, torn or damaged.
fn decode_root(block: [u8]) -> Root? {
  if has_magic(block) and block.load_le32(0) == crc.crc32c(0, block[4..]) {
    decode_fields(block)
  } else {
    none
  }
}

// This tells part of a root from the other data on a used disk, which is too costly to wipe.
fn resembles_root(block: [u8]) -> Bool {
  has_magic(block) or decode_fields(block)?.block_count == Device.block_count()
}

fn has_magic(block: [u8]) -> Bool { block[4..].starts_with(magic) }

fn decode_fields(block: [u8]) -> Root? {
  var input = cursor.new(block[4 + magic.size..])
  {
    Root {
      block_count: input.varint_size(),
      sequence: input.varint_size(),
      next_block: input.varint_size(),
      contents: input.length_prefixed(),
    }
  } catch _ {
    none
  }
}
