// A disk in memory that counts its wear, and that can be told to fail or to lose power.

pub module

import random
import ./device { Device, DeviceError, block_size }

const sector_size = 512

pub shared type SimulatedDisk {
  // A block that has never been written is empty here, and reads as zeros.
  blocks: List<List<u8>>,
  // What each block held at the last flush, for those that have been written since.
  flushed: Map<Int, List<u8>> = Map(),
  calls_until_failure: Size? = none,
  // How many times each block has been written.
  pub readonly wear: List<Int>,
  pub readonly reads: Int = 0,
  pub readonly writes: Int = 0,
}

pub fn SimulatedDisk.new(block_count: Size) -> SimulatedDisk {
  SimulatedDisk { blocks: List.filled(block_count, List<u8>()), wear: List.filled(block_count, 0) }
}

// Lets this many more reads, writes and flushes succeed, and fails the rest until `recover`.
pub fn SimulatedDisk.fail_after(edit self, calls: Size) { @calls_until_failure = calls }

pub fn SimulatedDisk.recover(edit self) { @calls_until_failure = none }

// Keeps, loses or tears each write that hasn't been flushed, as the seed decides.
pub fn SimulatedDisk.cut_power(edit self, seed: Int) {
  var rng = random.new(seed)
  for address, before in @flushed {
    lost_from = match rng.below(3) {
      0 => 0
      1 => rng.below(block_size / sector_size) * sector_size
      else => block_size
    }

    copy_or_zero(edit @blocks[address][lost_from..], before, lost_from)
  }

  @flushed.clear()
  @recover()
}

// Flips the bits of one byte, as worn media would.
pub fn SimulatedDisk.damage(edit self, address: Size, offset: Size) {
  require address < @blocks.size, offset < block_size

  @blocks[address].grow_to(block_size, 0)
  @blocks[address][offset] ^= 0xff
}

pub SimulatedDisk is Device {
  fn block_count(self) -> Size { @blocks.size }

  fn read(edit self, address: Size, edit into: [u8]) fails DeviceError {
    @begin_call()
    @reads += 1
    copy_or_zero(edit into, @blocks[address], 0)
  }

  fn write(edit self, address: Size, block: [u8]) fails DeviceError {
    @begin_call()
    @writes += 1
    @wear[address] += 1
    before = replace(edit @blocks[address], copy block)
    if not @flushed.has(address) { @flushed.put(address, before) }
  }

  fn flush(edit self) fails DeviceError {
    @begin_call()
    @flushed.clear()
  }
}

fn SimulatedDisk.begin_call(edit self) fails DeviceError {
  calls = @calls_until_failure else return
  if calls == 0 { fail DeviceError { reason: "a simulated fault" } }
  @calls_until_failure = calls - 1
}

fn copy_or_zero(edit into: [u8], block: [u8], offset: Int) {
  if block.is_empty() { into.fill(0) } else { into.copy_from(block[offset..]) }
}
