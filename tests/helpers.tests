import sortedruns { Volume }
import ../device { Device, DeviceError }

pub fn names_in(
  edit volume: Volume,
  path: Str = "/",
  after: Str = "",
  limit: Size? = none,
) -> List<Text> {
  volume.list(path, after, limit).map(entry => entry.name)
}

// What a mount finds in the root.
pub fn mounted_names() -> List<Text> {
  var volume = Volume.mount()
  names_in(edit volume)
}

// How many root slots the disk has. It's worked out apart from the code, whose format it pins.
pub fn ring_size() -> Size { 2 * (Device.block_count() / 32).clamp(2, 512) }

// Puts a root's copies side by side, as older versions did. A new volume that's written through
// this has just the bytes that they gave it, which format.tests checks.
pub data OldRing {}

pub OldRing is Device {
  forward block_count, flush

  fn read(self, address: Size, edit into: [u8]) fails DeviceError {
    Device.read(old_address(address), edit into)
  }

  fn write(self, address: Size, block: [u8]) fails DeviceError {
    Device.write(old_address(address), block)
  }
}

fn old_address(address: Size) -> Size {
  half = ring_size() / 2
  if address < 2 * half { 2 * (address % half) + address / half } else { address }
}
