// Listings of folders that have long stretches of dead names.

import random
import sortedruns { Volume }
import ../device { Device }
import ../simulated { SimulatedDisk }
import ./helpers { names_in }

with Device = SimulatedDisk.new(8192)

fn job(number: Int) -> Text { "{number.zero_pad(8)}.job" }

test "a name that's put among long-deleted ones is listed, and keeps its folder from going" {
  var volume = Volume.format()
  volume.create_folder("/q")
  for path in ["/q/.lock", "/x"] { volume.create_file(path) }
  record = "r".repeat(each(0, 100))
  for number in 0..10_000 { volume.create_file("/q/{job(number)}", record) }
  volume.sync()
  for _ in 0..9008 by 16 {
    for name in names_in(edit volume, "/q", ".lock", 16) { volume.remove_file("/q/{name}") }
  }

  expect names_in(edit volume, "/q", limit: 2) == [".lock", job(9008)]
  volume.create_file("/q/{job(5000)}")
  volume.rename("/x", "/q/{job(7000)}")
  volume.create_folder("/q/{job(100)}")
  expect names_in(edit volume, "/q", limit: 5)
    == [".lock", job(100), job(5000), job(7000), job(9008)]

  expect names_in(edit volume, "/q", job(5000), 2) == [job(7000), job(9008)]
  volume.remove_folder("/q/{job(100)}")
  for name in names_in(edit volume, "/q") {
    if name != job(5000) { volume.remove_file("/q/{name}") }
  }

  expect volume.remove_folder("/q") fails :not_empty
  volume.remove_file("/q/{job(5000)}")
  volume.remove_folder("/q")
}

// These take about 2,000 pages, and the block cache holds 256.
const jobs = 14_000

type Queue { volume: Volume, is_live: List<Bool> = List.filled(jobs, true) }

fn Queue.new(buffer_size: Size) -> Queue {
  var volume = Volume.format(buffer_size)
  volume.create_folder("/q")
  for number in 0..jobs { volume.create_file("/q/{job(number)}", "r".repeat(512)) }
  volume.sync()
  Queue { volume }
}

fn Queue.set_live(edit self, number: Int, is_live: Bool) {
  if replace(edit @is_live[number], is_live) == is_live { return }
  path = "/q/{job(number)}"
  if is_live { @volume.create_file(path) } else { @volume.remove_file(path) }
}

// Checks a listing of all that's after a job, and returns how many blocks it read.
fn Queue.list_after(edit self, number: Int) -> Int {
  before = Device.reads
  names = names_in(edit @volume, "/q", if number < 0 { "" } else { job(number) })
  expect names == List.filled_by(jobs, i => i).filter(i => i > number and @is_live[i]).map(job)
  Device.reads - before
}

// The pages at the ends of eight stretches, in the runs that hold their files and their markers.
const most_reads = 8 * 2 * 4

test "wherever eight stretches of dead names lie, only one listing has to read them" (seed: u32) {
  set_time_limit(120s)
  var rng = random.new(seed), queue = Queue.new([50_000, 1 << 20][seed % 2])
  kept = List.filled_by(rng.below(6), _ => rng.below(jobs))
  for number in 0..jobs { queue.set_live(number, kept.has(number)) }
  if rng.below(2) == 0 { queue.volume.sync() }

  // The stretches are found in pieces, and two of the eight come from names that are put back.
  var first_reads = 0
  for _ in 0..rng.below(4) { first_reads += queue.list_after(rng.below(jobs)) }
  waste = queue.volume.wasted_reads("/q")
  expect first_reads + queue.list_after(-1) > 1000
  for _ in 0..2 {
    expect queue.list_after(-1) <= most_reads and queue.list_after(rng.below(jobs)) <= most_reads
    queue.set_live(rng.below(jobs), true)
  }

  expect queue.list_after(-1) <= most_reads
  expect queue.volume.wasted_reads("/q") - waste > 4 * 1700
}

// The mount empties the allowance for merges, so the dead names stay.
test "a queue's dead names aren't read again as another queue's jobs come and go below them" {
  var queue = Queue.new(1 << 20), after = ".a"
  for number in 0..jobs - 1 { queue.set_live(number, false) }
  queue.volume.sync()
  queue.volume = Volume.mount()
  _ = queue.list_after(-1)
  resumes = each(true, false)
  for number in 0..100 {
    name = ".a{job(number)}"
    queue.volume.create_file("/q/{name}")
    before = Device.reads
    expect names_in(edit queue.volume, "/q", after, 16) == [name, job(jobs - 1)]
    expect Device.reads - before <= most_reads
    queue.volume.remove_file("/q/{name}")
    if resumes { after = name }
  }
}
