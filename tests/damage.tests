// A disk that has changed behind the volume's back is reported, and never gives a wrong answer.

import sortedruns { Volume }
import ../device { Device }
import ../simulated { SimulatedDisk }

with Device = SimulatedDisk.new(32)

test "one damaged block never loses a name or brings one back" {
  var volume = Volume.format()
  for i in 0..40 { volume.create_file(i.zero_pad(2), "r".repeat(200)) }
  volume.sync()
  volume.remove_file("07")
  volume.sync()
  expected = volume.list("/")

  offset = each(0, 2000, 4095)
  var reported = 0
  for address in 0..32 {
    Device.damage(address, offset)
    listed = {
      var mounted = Volume.mount()
      some(mounted.list("/"))
    } catch :damaged {
      none
    }

    if listed is none { reported += 1 } else { expect listed == expected }
    Device.damage(address, offset)
  }

  expect reported == volume.usage().used_blocks
}

// The same disk, cut short.
type Shorter {}

Shorter is Device {
  fn block_count(self) -> Size { Device.block_count() - 1 }
  forward read, write, flush
}

test "a disk whose size has changed is refused" {
  _ = Volume.format()
  with Device = Shorter {} { expect Volume.mount() fails :wrong_size }
}
