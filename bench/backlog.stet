// The large queue that queues.stet and arrivals.stet drain.

import sortedruns { Volume }
import sortedruns/device { Device }
import sortedruns/simulated { SimulatedDisk }
import ./costs { Cost }

pub const usual_files = 4_000_000
pub const record: List<u8> = List.filled(100, 'r')

pub type Backlog { disk: SimulatedDisk, volume: Volume }

// Makes the folder "/q" and any other folders and empty files, fills "/q" with jobs, and syncs.
pub fn Backlog.new(
  job_count: Size,
  job_name: fn(Int) -> Text,
  folders: [Text] = [],
  files: [Text] = [],
) -> Backlog {
  var disk = SimulatedDisk.new(400_000)
  var volume = with Device = edit disk { Volume.format() }
  with Device = edit disk {
    volume.create_folder("/q")
    for path in folders { volume.create_folder(path) }
    for path in files { volume.create_file(path) }
    for number in 0..job_count { volume.create_file("/q/{job_name(number)}", record) }
    volume.sync()
  }

  Backlog { disk, volume }
}

pub fn Backlog.cost_of<E>(edit self, drain: fn(edit SimulatedDisk, edit Volume) fails E) -> Cost {
  Cost.of(edit @disk, (edit disk) => drain(edit disk, edit @volume))
}
