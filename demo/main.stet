// Four background workers leave a marker file for each job, and remove it a while later.

import sortedruns { Refusal, Volume, VolumeError }
import tasks
import sortedruns/device { Device, DeviceError }
import sortedruns/simulated { SimulatedDisk }

const workers = 4
const jobs_per_worker = 25_000
const markers_kept = 5000

// A volume has one owner. Tasks share it through a port, which runs one call at a time.
shared port Markers = MarkerFolder { add, remove, close }

type MarkerFolder { volume: Volume }

fn MarkerFolder.add(edit self, name: Str) fails Refusal | DeviceError | VolumeError {
  @volume.create_file("/running/{name}")
}

fn MarkerFolder.remove(edit self, name: Str) fails Refusal | DeviceError | VolumeError {
  @volume.remove_file("/running/{name}")
}

fn MarkerFolder.close(edit self) fails DeviceError | VolumeError { @volume.sync() }

fn work(worker: Int, jobs: Int, kept: Int) {
  for job in 0..jobs {
    Markers.add("{worker}-{job.zero_pad(6)}")
    if job >= kept { Markers.remove("{worker}-{(job - kept).zero_pad(6)}") }
    if job % 100 == 0 { _ = tasks.yield_now() }
  }
}

fn storm(jobs: Int, kept: Int) {
  var volume = Volume.format()
  volume.create_folder("/running")
  with Markers = MarkerFolder { volume } {
    _ = tasks.map(List.filled_by(workers, i => i), worker => work(worker, jobs, kept))
    Markers.close()
  }
}

fn clean_up() {
  var volume = Volume.mount()
  first = volume.list("/running", limit: 3).map(entry => entry.name)
  Console.print("after the power cut, the first markers are {first.join(", ")}")
  volume.remove_folder("/running") catch Refusal(refusal) {
    Console.print("/running can't be removed yet: {refusal}")
  }

  for entry in volume.list("/running") { volume.remove_file("/running/{entry.name}") }
  _ = volume.list("/running")
  Console.print("with every marker deleted, it has wasted {volume.wasted_reads("/running")} reads")

  // Only one folder has waste here. With many, this loop can wear the disk far more than the work
  // did, since each pass is a merge and a sync. README.md has the figures, under Limits.
  while volume.tidy() {}
  volume.remove_folder("/running")
  volume.sync()
  Console.print("tidied and removed, which leaves {volume.usage().used_blocks} blocks in use")
}

fn main() {
  var disk = SimulatedDisk.new(4096)
  with Device = edit disk { storm(jobs_per_worker, markers_kept) }
  files = workers * jobs_per_worker
  Console.print("{files.with_commas()} markers were created with {disk.writes} block writes")

  disk.cut_power(1)
  with Device = edit disk { clean_up() }
}
