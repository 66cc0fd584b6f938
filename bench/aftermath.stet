// Times a storm of short-lived files on a volume that once had a great deal waiting to be saved,
// and then again after a mount. It fails if the first writes a block, or takes over three times as
// long.

import sortedruns { Step, Volume, default_buffer_size }
import sortedruns/device { Device }
import sortedruns/simulated { SimulatedDisk }

const files = 10_000_000

table Backlog  | buffer_size: Size {
  one_group    | default_buffer_size
  single_calls | 1 << 30
}

fn Backlog.build_up(self, edit volume: Volume) {
  match self {
    :one_group => volume.apply(List.filled_by(files, i => Step.create_file("/k/{i}", [])))
    :single_calls => for i in 0..files { volume.create_file("/k/{i}") }
  }
}

fn time_storm(edit volume: Volume, record: [u8]) -> Duration {
  start = Clock.monotonic()
  for i in 1..=files {
    path = "/w/{i}"
    volume.create_file(path, record)
    volume.remove_file(path)
    if i % 10_000 == 0 { volume.sync() }
  }

  Clock.monotonic() - start
}

fn is_forgotten(backlog: Backlog) -> Bool {
  var disk = SimulatedDisk.new(400_000)
  var volume = with Device = edit disk { Volume.format(backlog.buffer_size) }
  with Device = edit disk {
    for folder in ["/k", "/w"] { volume.create_folder(folder) }
    backlog.build_up(edit volume)
    volume.sync()
  }

  (writes, record) = (disk.writes, List.filled(512, u8('r')))
  with Device = edit disk {
    after_sync = time_storm(edit volume, record)
    volume = Volume.mount(backlog.buffer_size)
    after_mount = time_storm(edit volume, record)
    Console.print(
      "{backlog.name.pad_end(13)} {after_sync.ms()} ms after a sync, {after_mount.ms()} ms after a mount"
    )

    if after_sync > after_mount * 3 { return false }
  }

  disk.writes == writes
}

fn main() -> u8 {
  if Backlog.all.count(backlog => not is_forgotten(backlog)) == 0 { return 0 }
  Log.line("a storm costs more than it should")
  1
}
