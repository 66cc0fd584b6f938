// What the tests of a whole volume share. Their devices are in devices.tests.

import sortedruns { Volume }
import ../device { Device }

pub fn names_in(
  edit volume: Volume,
  path: Str = "/",
  after: Str = "",
  limit: Size? = none,
) -> List<Text> {
  volume.list(path, after, limit).map(entry => entry.name)
}

// What a mount finds in the root.
pub fn mounted_names() -> List<Text> {
  var volume = Volume.mount()
  names_in(edit volume)
}

// How many root slots the disk has. It's worked out apart from the code, whose format it pins.
pub fn ring_size() -> Size { 2 * (Device.block_count() / 32).clamp(2, 512) }
