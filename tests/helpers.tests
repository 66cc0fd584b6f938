import ../device { Device, DeviceError }

// Puts a root's copies side by side, as older versions did. A new volume that's written through
// this has just the bytes that they gave it, which format.tests checks.
pub data OldRing {}

pub OldRing is Device {
  forward block_count, flush

  fn read(self, address: Size, edit into: [u8]) fails DeviceError {
    Device.read(old_address(address), edit into)
  }

  fn write(self, address: Size, block: [u8]) fails DeviceError {
    Device.write(old_address(address), block)
  }
}

fn old_address(address: Size) -> Size {
  half = (Device.block_count() / 32).clamp(2, 512)
  if address < 2 * half { 2 * (address % half) + address / half } else { address }
}
