// A disk in memory that counts its wear, and that can be told to fail or to lose power.

pub module

import random
import ./device { Device, DeviceError, block_size }

const sector_size = 512

// Memory is taken in chunks that are large enough to get huge pages, and mappings of their own.
const max_chunk_frames = 1 << 14

// Room for one block's bytes. Frame 0 is all zeros, and stands for each block that's never written.
type Frame = Size

pub shared type SimulatedDisk {
  frames: List<Frame>,
  // Each block that has been written since the last flush, with the frame that it had then.
  flushed: List<(Size, Frame)> = [],
  is_dirty: List<Bool>,
  memory: Memory,
  calls_until_failure: Size? = none,
  // How many times each block has been written.
  pub readonly wear: List<Int>,
  pub readonly reads: Int = 0,
  pub readonly writes: Int = 0,
}

type Memory {
  chunk_frames: Int where it > 0,
  chunks: List<List<u8>> = [],
  frame_count: Size = 1,
  free: List<Frame> = [],
}

pub fn SimulatedDisk.new(block_count: Size) -> SimulatedDisk {
  SimulatedDisk {
    frames: List.filled(block_count, 0),
    is_dirty: List.filled(block_count, false),
    memory: Memory { chunk_frames: block_count.clamp(1, max_chunk_frames) },
    wear: List.filled(block_count, 0),
  }
}

// Lets this many more reads, writes and flushes succeed, and fails the rest until `recover`.
pub fn SimulatedDisk.fail_after(edit self, calls: Size) { @calls_until_failure = calls }

pub fn SimulatedDisk.recover(edit self) { @calls_until_failure = none }

// Keeps, loses or tears each write that hasn't been flushed, as the seed decides.
pub fn SimulatedDisk.cut_power(edit self, seed: Int) {
  var rng = random.new(seed)
  for (address, before) in @flushed {
    lost_from = match rng.below(3) {
      0 => 0
      1 => rng.below(block_size / sector_size) * sector_size
      else => block_size
    }

    var lost = [u8(0); block_size]
    @memory.read(before, edit lost)
    @memory.bytes(@frames[address])[lost_from..].copy_from(lost[lost_from..])
  }

  @forget_flushed()
  @recover()
}

// Flips the bits of one byte, as worn media would.
pub fn SimulatedDisk.damage(edit self, address: Size, offset: Size) {
  require address < @frames.size, offset < block_size

  if @frames[address] == 0 { @frames[address] = @memory.store([0; block_size]) }
  @memory.bytes(@frames[address])[offset] ^= 0xff
}

pub SimulatedDisk is Device {
  fn block_count(self) -> Size { @frames.size }

  fn read(edit self, address: Size, edit into: [u8]) fails DeviceError {
    @begin_call()
    @reads += 1
    @memory.read(@frames[address], edit into)
  }

  fn write(edit self, address: Size, block: [u8]) fails DeviceError {
    @begin_call()
    @writes += 1
    @wear[address] += 1
    if @is_dirty[address] { return @memory.bytes(@frames[address]).copy_from(block) }
    @is_dirty[address] = true
    @flushed.push((address, @frames[address]))
    @frames[address] = @memory.store(block)
  }

  fn flush(edit self) fails DeviceError {
    @begin_call()
    @forget_flushed()
  }
}

fn SimulatedDisk.begin_call(edit self) fails DeviceError {
  calls = @calls_until_failure else return
  if calls == 0 { fail DeviceError { reason: "a simulated fault" } }
  @calls_until_failure = calls - 1
}

fn SimulatedDisk.forget_flushed(edit self) {
  for (address, before) in @flushed {
    @is_dirty[address] = false
    if before != 0 { @memory.free.push(before) }
  }

  @flushed.clear()
}

// Copies a block to a frame that isn't in use.
fn Memory.store(edit self, block: [u8]) -> Frame {
  require block.size == block_size

  if @free.pop() is some(frame) {
    @bytes(frame).copy_from(block)
    return frame
  }

  // A chunk is reserved and not filled, so its memory isn't touched until it's needed.
  if (@frame_count - 1) % @chunk_frames == 0 {
    @chunks.push([])
    @chunks[@chunks.size - 1].reserve_exact(@chunk_frames * block_size)
  }

  @chunks[@chunks.size - 1].extend(block)
  @frame_count += 1
  @frame_count - 1
}

fn Memory.bytes(self, frame: Frame) -> edit [u8] {
  @chunks[(frame - 1) / @chunk_frames].chunk((frame - 1) % @chunk_frames, block_size)
}

fn Memory.read(self, frame: Frame, edit into: [u8]) {
  if frame == 0 { into.fill(0) } else { into.copy_from(@bytes(frame)) }
}
