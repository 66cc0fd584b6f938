// Devices that do what SimulatedDisk doesn't. All but RoughDisk wrap the disk that's in force.

import random
import ../device { Device, DeviceError, block_size }

// How many root slots the disk has. It's worked out apart from the code, whose format it pins.
pub fn ring_size() -> Size { 2 * (Device.block_count() / 32).clamp(2, 512) }

// Puts a root's copies side by side, as older versions did. A new volume that's written through
// this has just the bytes that they gave it, which format.tests checks.
pub data OldRing {}

pub OldRing is Device {
  forward block_count, flush

  fn read(self, address: Size, edit into: [u8]) fails DeviceError {
    Device.read(old_address(address), edit into)
  }

  fn write(self, address: Size, block: [u8]) fails DeviceError {
    Device.write(old_address(address), block)
  }
}

fn old_address(address: Size) -> Size {
  half = ring_size() / 2
  if address < 2 * half { 2 * (address % half) + address / half } else { address }
}

// The same disk, cut short.
pub data Shorter { blocks: Size }

pub Shorter is Device {
  fn block_count(self) -> Size { @blocks }
  forward read, write, flush
}

// Counts the calls that some work makes, and keeps its writes from the disk. A test that fails each
// call in turn tries the work on this first, with a copy of its volume, to learn how many there
// are.
pub data DryRun { calls: Size = 0, writes: Size = 0, written: Map<Int, List<u8>> = Map() }

pub DryRun is Device {
  forward block_count

  fn read(edit self, address: Size, edit into: [u8]) fails DeviceError {
    @calls += 1
    if @written.get(address) is some(block) { return into.copy_from(block) }
    Device.read(address, edit into)
  }

  fn write(edit self, address: Size, block: [u8]) {
    @calls += 1
    @writes += 1
    @written[address] = block
  }

  fn flush(edit self) { @calls += 1 }
}

// One write fails, and yet some or all of its bytes land, which SimulatedDisk's never do.
pub data Tear { writes_before: Int, start: Size = 0, end: Size = block_size, flipped: Size? = none }

pub Tear is Device {
  forward block_count, read, flush

  fn write(edit self, address: Size, block: [u8]) fails DeviceError {
    @writes_before -= 1
    if @writes_before >= 0 { return Device.write(address, block) }
    var held = [u8(0); block_size]
    Device.read(address, edit held)
    held[@start..@end].copy_from(block[@start..@end])
    if @flipped is some(at) { held[at] ^= 0xff }
    Device.write(address, held)
    Device.flush()
    fail DeviceError { reason: "the power went" }
  }
}

// Any parts of a write may land, if it fails or the power is cut before it's flushed.
pub shared type RoughDisk {
  pub blocks: List<List<u8>>,
  rng: random.Rng,
  // Each write since the last flush, with what its block held before.
  unflushed: List<(Size, List<u8>)> = [],
  // The percentage of writes that fail. Flushes and reads fail less often.
  pub fault_rate: Size = 0,
}

pub fn RoughDisk.new(block_count: Size, seed: Int) -> RoughDisk {
  RoughDisk { blocks: List.filled(block_count, List.filled(block_size, 0)), rng: random.new(seed) }
}

fn RoughDisk.maybe_fail(edit self, rarity: Size) fails DeviceError {
  if @rng.below(100 * rarity) < @fault_rate { fail DeviceError { reason: "a rough fault" } }
}

// A block tears at the end of a sector, and among the fields at the start of a root.
const seams = [0, 4, 16, 512, block_size]

fn RoughDisk.lose_parts(edit self, address: Size, before: [u8]) {
  for i in 1..seams.size {
    (start, end) = (seams[i - 1], seams[i])
    if @rng.below(2) == 0 { @blocks[address][start..end].copy_from(before[start..end]) }
  }
}

pub fn RoughDisk.cut_power(edit self) {
  while @unflushed.pop() is some((address, before)) { @lose_parts(address, before) }
}

pub RoughDisk is Device {
  fn block_count(self) -> Size { @blocks.size }

  fn read(edit self, address: Size, edit into: [u8]) fails DeviceError {
    @maybe_fail(20)
    into.copy_from(@blocks[address])
  }

  fn write(edit self, address: Size, block: [u8]) fails DeviceError {
    before = replace(edit @blocks[address], block.list())
    @unflushed.push((address, before))
    @maybe_fail(1) catch failure {
      @lose_parts(address, before)
      if @rng.below(2) == 0 { @blocks[address][[10, 4000][@rng.below(2)]] = 0xff }
      fail failure
    }
  }

  fn flush(edit self) fails DeviceError {
    @maybe_fail(3)
    @unflushed.clear()
  }
}
