// Volumes that earlier versions wrote have to open, so the bytes on the disk are pinned.

import crc
import sortedruns { Volume }
import ../device { Device, block_size }
import ../simulated { SimulatedDisk }
import ./devices { OldRing }

with Device = SimulatedDisk.new(256)

fn path(number: Int) -> Text {
  "/jobs/{"long-".repeat(number % 3 * 10)}{number * 7919 % 1000}"
}

test "a volume has the bytes that the first version wrote, but for the order of its root slots" {
  with Device = OldRing {} {
    var volume = Volume.format(20_000)
    volume.create_folder("/jobs")
    for number in 0..1000 { volume.create_file(path(number), "r".repeat(number % 100)) }
    volume.sync()
    for number in 0..300 { volume.remove_file(path(number)) }
    _ = volume.list("/jobs", "5", 20)
    expect volume.tidy()
  }

  var checksum: u32 = 0, block = [u8(0); block_size]
  for address in 0..Device.block_count() {
    Device.read(address, edit block)
    checksum = crc.crc32c(checksum, crc.crc32(0, block).le_bytes())
  }

  expect checksum == 3105414648

  var volume = Volume.mount()
  expect volume.list("/jobs").size == 700
}
