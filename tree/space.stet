// Hands out a disk's blocks in rotation, so that they wear evenly.
//
// Blocks are taken and released in a change, which is then committed or rolled back. A released
// block stays taken until the commit, since the disk's last root still leads to it.

pub type Space {
  is_taken: List<Bool>,
  // Where the search for a free block starts.
  pub readonly next: Size,
  committed_count: Int = 0,
  fresh: List<Size> = [],
  released: List<Size> = [],
} where next <= is_taken.size

pub fn Space.new(size: Size, next: Size) -> Space {
  require next <= size

  Space { is_taken: List.filled(size, false), next }
}

pub fn Space.size(self) -> Size { @is_taken.size }

// How many blocks will be taken once this change is committed.
pub fn Space.used(self) -> Int { @committed_count + @fresh.size - @released.size }

// Takes a block that's already on the disk. Returns false if it's out of range or taken.
pub fn Space.adopt(edit self, block: Int) -> Bool {
  if @is_taken.get(block) != false { return false }
  @is_taken[block] = true
  @committed_count += 1
  true
}

pub fn Space.allocate(edit self) -> Size? {
  // A block that's in use is never handed out, and a free one is always found.
  claim if result is some(block) { block < @is_taken.size and not (old @is_taken)[block] }
  claim (result is none) == (old @is_taken).all(is_taken => is_taken)
  claim @is_taken.size == old @is_taken.size
  claim every block, is_taken in @is_taken {
    is_taken == ((old @is_taken)[block] or result == block)
  }

  ahead = @is_taken[@next..].find(false)
  block = if ahead is some(distance) { @next + distance } else { try @is_taken.find(false) }
  @is_taken[block] = true
  @fresh.push(block)
  @next = block + 1
  block
}

pub fn Space.release(edit self, block: Size) {
  claim @is_taken == old @is_taken

  @released.push(block)
}

pub fn Space.commit(edit self) {
  @committed_count = @used()
  for block in @released { @is_taken[block] = false }
  @fresh.clear()
  @released.clear()
}

pub fn Space.roll_back(edit self) {
  for block in @fresh { @is_taken[block] = false }
  @fresh.clear()
  @released.clear()
}
