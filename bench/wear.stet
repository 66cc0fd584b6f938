// Counts the wear of steady storms, by the sizes of names and records and by how full the volume
// is. It fails if a storm costs a tenth more than README.md says.

import sortedruns { Volume }
import sortedruns/device { Device }
import sortedruns/simulated { SimulatedDisk }
import ./costs { is_over_a_tenth_more }

const disk_blocks = 65_536

// `writes` is the known cost of a thousand files.
data Storm { name_size: Size = 32, record_size: Size, percent_full: Int, writes: Int }

const storms: List<Storm> = [
  Storm { record_size: 0, percent_full: 10, writes: 40 },
  Storm { record_size: 0, percent_full: 50, writes: 53 },
  Storm { record_size: 0, percent_full: 99, writes: 66 },
  Storm { record_size: 64, percent_full: 10, writes: 79 },
  Storm { record_size: 64, percent_full: 50, writes: 110 },
  Storm { record_size: 64, percent_full: 99, writes: 155 },
  Storm { record_size: 512, percent_full: 10, writes: 355 },
  Storm { record_size: 512, percent_full: 50, writes: 517 },
  Storm { record_size: 512, percent_full: 99, writes: 1044 },
  Storm { name_size: 255, record_size: 0, percent_full: 10, writes: 332 },
  Storm { name_size: 255, record_size: 0, percent_full: 50, writes: 422 },
  Storm { name_size: 255, record_size: 0, percent_full: 99, writes: 838 },
  Storm { name_size: 170, record_size: 512, percent_full: 10, writes: 542 },
  Storm { name_size: 170, record_size: 512, percent_full: 50, writes: 740 },
  Storm { name_size: 170, record_size: 512, percent_full: 99, writes: 3951 },
]

// 32 hexadecimal digits in no order, and then padding. The multipliers are odd, so no two numbers
// have the same name.
fn Storm.path(self, number: Int) -> Text {
  (high, low) = (u64(number) *% 0x9e37_79b9_7f4a_7c15, u64(number) *% 0xbf58_476d_1ce4_e5b9)
  "{high.hex(16)}{low.hex(16)}".pad_end(@name_size)
}

// Fills the volume, and then replaces every file twice, oldest first. Returns the writes that a
// thousand of those replacements cost.
fn measure(storm: Storm) -> Int {
  var disk = SimulatedDisk.new(disk_blocks)
  var volume = with Device = edit disk { Volume.format() }
  record = List.filled(storm.record_size, u8('r'))
  live = volume.usage().capacity * storm.percent_full / 100 / (15 + storm.name_size + record.size)
  with Device = edit disk {
    for number in 0..live { volume.create_file(storm.path(number), record) }
  }

  before = disk.writes
  with Device = edit disk {
    for number in 0..2 * live {
      volume.remove_file(storm.path(number))
      volume.create_file(storm.path(number + live), record)
    }
  }

  (disk.writes - before) * 1000 / (2 * live)
}

fn main() -> u8 {
  var is_worse = false
  for storm in storms {
    writes = measure(storm)
    Console.print(
      "{storm.name_size}-byte names, {storm.record_size}-byte records, "
        + "{storm.percent_full}% full: {writes} writes for 1,000 files"
    )
    if is_over_a_tenth_more(writes, storm.writes) { is_worse = true }
  }

  if is_worse { Log.line("a storm costs more than it did") }
  u8(is_worse)
}
