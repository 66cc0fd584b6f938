// Times storms of short-lived files on a volume that once had a great deal waiting to be saved, and
// then again after a mount. It fails if one writes a block, or is three times as fast after the
// mount.

import sortedruns { Step, Volume, default_buffer_size }
import sortedruns/device { Device }
import sortedruns/simulated { SimulatedDisk }

const files = 10_000_000
const record_sizes = [512, 0]

table Backlog  | buffer_size: Size {
  one_group    | default_buffer_size
  single_calls | 1 << 30
}

fn Backlog.build_up(self, edit volume: Volume) {
  match self {
    :one_group => volume.apply(List.filled_by(files, i => Step.create_file("/k/{i}", [])))
    :single_calls => for i in 0..files { volume.create_file("/k/{i}") }
  }
}

// Returns a storm's time for each size of record.
fn time_storms(edit volume: Volume) -> List<Duration> {
  record_sizes.map(size => {
    (record, start) = (List.filled(size, u8('r')), Clock.monotonic())
    for i in 1..=files {
      path = "/w/{i}"
      volume.create_file(path, record)
      volume.remove_file(path)
      if i % 10_000 == 0 { volume.sync() }
    }

    Clock.monotonic() - start
  })
}

fn is_forgotten(backlog: Backlog) -> Bool {
  var disk = SimulatedDisk.new(400_000)
  var volume = with Device = edit disk { Volume.format(backlog.buffer_size) }
  with Device = edit disk {
    for folder in ["/k", "/w"] { volume.create_folder(folder) }
    backlog.build_up(edit volume)
    volume.sync()
  }

  writes = disk.writes
  after_sync = with Device = edit disk { time_storms(edit volume) }
  volume = with Device = edit disk { Volume.mount(backlog.buffer_size) }
  after_mount = with Device = edit disk { time_storms(edit volume) }
  var is_good = disk.writes == writes
  for i, size in record_sizes {
    Console.print(
      "{backlog.name.pad_end(13)} {size}-byte records: {after_sync[i].ms()} ms after a sync, "
        + "and {after_mount[i].ms()} ms after a mount"
    )
    if after_sync[i] > after_mount[i] * 3 { is_good = false }
  }

  is_good
}

fn main() -> u8 {
  if Backlog.all.count(backlog => not is_forgotten(backlog)) == 0 { return 0 }
  Log.line("a storm costs more than it should")
  1
}
