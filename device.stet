// The disk that a volume lives on. The caller provides it.

pub module

pub const block_size = 4096

// The device couldn't carry out a call. A write that fails may have changed any part of its block.
pub data DeviceError { reason: Text }

DeviceError is Shown {
  fn text(self) -> Text { "the device failed: {@reason}" }
}

// An array of blocks, numbered from 0. Each call reads or writes one whole block.
pub port Device {
  block_count() readonly -> Size

  read(address: Size, edit into: [u8]) fails DeviceError
    require into.size == block_size

  // Until the next flush, a power cut may lose or tear any write, in any order.
  write(address: Size, block: [u8]) keeps fails DeviceError
    require block.size == block_size

  // Makes every earlier write durable.
  flush() keeps fails DeviceError
}
