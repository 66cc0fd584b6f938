// Compares groups with the same changes made singly, and cuts the power on them. It fails if a
// group is seen in part, or costs more than NOTES.md allows.

import random
import sortedruns { GroupRefusal, Refusal, Step, Volume, default_buffer_size }
import sortedruns/device { Device, DeviceError }
import sortedruns/simulated { SimulatedDisk }
import ./costs { Cost, is_over_a_tenth_more }

const jobs = 50_000
const record: List<u8> = List.filled(64, 'r')
const many = 1_000_000
const power_cuts = 100

// Each time is the least of this many runs, since the machine may be busy.
const runs = 5

type Way = singly | grouped

table Work      | block_count: Size | buffer_size: Size {
  jobs          | 32_768            | default_buffer_size
  jobs_1_gib    | 32_768            | 1 << 30
  refused       | 32_768            | default_buffer_size
  refused_1_gib | 32_768            | 1 << 30
  million_steps | 65_536            | default_buffer_size
}

fn Way.apply(self, edit volume: Volume, steps: [Step]) {
  if self == :grouped { return volume.apply(steps) }
  for step in steps {
    match step {
      :create_file(path, bytes) => volume.create_file(path, bytes)
      :remove_file(path) => volume.remove_file(path)
      else => panic("no work here has such a step")
    }
  }
}

fn name_of(number: Int) -> Text { number.zero_pad(6) }

fn follow_ups(job: Int) -> List<Text> { List.filled_by(1 + job % 3, i => "{name_of(job)}.{i}") }

fn finish(job: Int) -> List<Step> {
  var steps: List<Step> = [:remove_file("/todo/{name_of(job)}")]
  for name in follow_ups(job) { steps.push(:create_file("/next/{name}", record)) }
  steps.push(:create_file("/done/{name_of(job)}", record))
  steps
}

fn names_in(edit volume: Volume, path: Str, limit: Size? = none) -> List<Text> {
  volume.list(path, limit: limit).map(entry => entry.name)
}

fn Work.new_volume(self) -> Volume {
  var volume = Volume.format(@buffer_size)
  if self == :million_steps { return volume }
  for folder in ["/todo", "/next", "/done"] { volume.create_folder(folder) }
  for job in 0..jobs { volume.create_file("/todo/{name_of(job)}", record) }

  // The refused jobs meet a buffer that's as full as these files can make it.
  if self is :jobs | :jobs_1_gib { volume.sync() }
  volume
}

fn Work.run(self, edit volume: Volume, way: Way) {
  match self {
    :jobs | :jobs_1_gib => for first in 0..jobs by 16 {
      for i, name in names_in(edit volume, "/todo", 16) {
        if name != name_of(first + i) { panic("a job is out of order") }
        way.apply(edit volume, finish(first + i))
        if (first + i + 1) % 1000 == 0 { volume.sync() }
      }
    }
    :refused | :refused_1_gib => for job in 0..jobs {
      way.apply(edit volume, finish(job) + [:remove_file("/nope")]) catch failure {
        match failure {
          Refusal(_) | GroupRefusal(_) => continue
          else => fail failure
        }
      }

      panic("a job wasn't refused")
    }
    :million_steps => {
      way.apply(edit volume, List.filled_by(many, i => Step.create_file("/{name_of(i)}", [])))
    }
  }
}

fn measure(work: Work, way: Way) -> Cost {
  var disk = SimulatedDisk.new(work.block_count)
  var volume = with Device = edit disk { work.new_volume() }
  Cost.of(edit disk, (edit measured) => {
    with Device = edit measured {
      work.run(edit volume, way)
      if work == :million_steps { volume.sync() }
    }
  })
}

fn is_cheap_enough(work: Work) -> Bool {
  var singly = measure(work, :singly), grouped = measure(work, :grouped)
  for _ in 1..runs {
    singly.time = min(singly.time, measure(work, :singly).time)
    grouped.time = min(grouped.time, measure(work, :grouped).time)
  }

  Console.print(
    "{work.name.pad_end(14)} singly {singly.time.ms()} ms and {singly.writes} writes, "
      + "grouped {grouped.time.ms()} ms and {grouped.writes} writes"
  )
  grouped.time <= singly.time * 3 and not is_over_a_tenth_more(grouped.writes, singly.writes)
}

// Fails the device at a random call, cuts the power, and sees whether a job is half done.
fn leaves_half_a_job(way: Way, seed: Int) -> Bool {
  var disk = SimulatedDisk.new(Work.jobs.block_count), rng = random.new(seed)
  var volume = with Device = edit disk { Work.jobs.new_volume() }
  disk.fail_after(rng.below(20_000))
  with Device = edit disk {
    Work.jobs.run(edit volume, way) catch DeviceError(_) {}
  }

  disk.cut_power(seed)
  with Device = edit disk {
    volume = Volume.mount()
    done = names_in(edit volume, "/done")
    done != List.filled_by(done.size, name_of)
      or names_in(edit volume, "/todo")
        != List.filled_by(jobs - done.size, i => name_of(done.size + i))
      or names_in(edit volume, "/next")
        != List.filled_by(done.size, follow_ups).flat_map(names => names)
  }
}

// How many of a million-step group's files outlast a power cut, if the device allows a sync this
// many calls.
fn files_left(calls: Size) -> Size {
  var disk = SimulatedDisk.new(Work.million_steps.block_count)
  var volume = with Device = edit disk { Work.million_steps.new_volume() }
  with Device = edit disk { Work.million_steps.run(edit volume, :grouped) }
  if volume.usage().live_bytes != 21_000_000 { panic("the live bytes are wrong") }
  disk.fail_after(calls)
  with Device = edit disk {
    volume.sync() catch DeviceError(_) {}
  }

  disk.cut_power(calls)
  with Device = edit disk {
    volume = Volume.mount()
    names = names_in(edit volume, "/")
    if names != List.filled_by(names.size, name_of) { panic("the names are wrong") }
    names.size
  }
}

fn main() -> u8 {
  var is_good = true
  for work in Work.all {
    if not is_cheap_enough(work) { is_good = false }
  }

  // The single calls show that these cuts do fall inside jobs.
  for way in Way.all {
    count = List.filled_by(power_cuts, seed => seed).count(seed => leaves_half_a_job(way, seed))
    Console.print("{way.name}, {count} of {power_cuts} power cuts left a job half done")
    if (count == 0) != (way == :grouped) { is_good = false }
  }

  left = [files_left(0), files_left(1000), files_left(many)]
  Console.print("cuts before, during and after a sync left {left} of a group's files")
  if left.any(count => count != 0 and count != many) or left[2] != many { is_good = false }
  if is_good { return 0 }
  Log.line("a group was seen in part, or costs more than it should")
  1
}
