// What the tests of a whole volume share. Their devices are in devices.tests.

import sortedruns { Volume }
import ../device { Device }
import ./devices { OldRing }

// The end of a loop that lets more and more of the device's calls succeed, until its work is done.
pub const until_done = Size.largest()

pub fn names_in(
  edit volume: Volume,
  path: Str = "/",
  after: Str = "",
  limit: Size? = none,
) -> List<Text> {
  volume.list(path, after, limit).map(entry => entry.name)
}

// What a mount finds in the root.
pub fn mounted_names() -> List<Text> {
  var volume = Volume.mount()
  names_in(edit volume)
}

// Leaves "a" and "b" synced, after some syncs that move the root round its ring.
pub fn volume_with_a_and_b(earlier_syncs: Size, is_old: Bool) -> Volume {
  if is_old {
    with Device = OldRing {} { _ = new_volume_with_a_and_b(earlier_syncs) }
    return Volume.mount()
  }

  new_volume_with_a_and_b(earlier_syncs)
}

fn new_volume_with_a_and_b(earlier_syncs: Size) -> Volume {
  var volume = Volume.format()
  volume.create_file("/a")
  for i in 0..earlier_syncs {
    volume.update_file("/a", "{i}")
    volume.sync()
  }

  volume.create_file("/b")
  volume.sync()
  volume
}

pub fn swap_a_for_c(edit volume: Volume) {
  volume.remove_file("/a")
  volume.create_file("/c")
}
