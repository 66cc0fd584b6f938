// Groups of changes, which land whole or not at all.

import random
import sortedruns { Entry, GroupRefusal, Refusal, Step, Volume, VolumeError }
import ../device { Device, DeviceError }
import ../simulated { SimulatedDisk }
import ./helpers { names_in, until_done }

with Device = SimulatedDisk.new(1024)

fn finish(job: Int) -> List<Step> {
  [
    :create_file("/next/{job}.a", []),
    :create_file("/next/{job}.b", []),
    :update_file("/todo/{job}", "out".bytes),
    :rename("/todo/{job}", "/done/{job}"),
  ]
}

fn volume_with_jobs(jobs: [Int], buffer_size: Size) -> Volume {
  var volume = Volume.format(buffer_size)
  for folder in ["/todo", "/next", "/done"] { volume.create_folder(folder) }
  for job in jobs { volume.create_file("/todo/{job}", "in") }
  volume
}

test "a group finishes a job, and only once" {
  var volume = volume_with_jobs([7], each(0, 1 << 20))
  volume.apply(finish(7))
  expect names_in(edit volume, "/todo") == [] and names_in(edit volume, "/next") == ["7.a", "7.b"]
  expect volume.find("/done/7") == :file("out".bytes)
  expect volume.apply(finish(7)) fails GroupRefusal { position: 0, refusal: :exists }
}

test "a group replaces a folder, and a refused one leaves no path to the new folder" {
  var volume = Volume.format()
  volume.create_folder("/cur")
  volume.create_file("/cur/a")
  volume.sync()
  steps: List<Step> = [
    :create_folder("/new"),
    :create_file("/new/b", []),
    :remove_folder("/cur"),
    :rename("/new", "/cur"),
    :create_file("/cur/c", []),
  ]

  expect volume.apply(steps) fails GroupRefusal { position: 2, refusal: :not_empty }
  expect names_in(edit volume, "/cur") == ["a"]
  expect volume.create_file("/new/b") fails :not_found

  landing = [Step.remove_file("/cur/a")] + steps
  expect volume.apply(landing + [:remove_folder("/cur")]) fails GroupRefusal {
    position: 6,
    refusal: :not_empty,
  }

  expect names_in(edit volume, "/cur") == ["a"]

  volume.apply(landing)
  expect names_in(edit volume, "/") == ["cur"] and names_in(edit volume, "/cur") == ["b", "c"]
}

test "a refused group that's far larger than the buffer writes nothing and hides nothing" {
  var volume = Volume.format(1000)
  names = List.filled_by(10_000, number => number.zero_pad(4))
  volume.create_folder("/q")
  for name in names { volume.create_file("/q/{name}") }
  volume.sync()
  steps = names.map(name => Step.remove_file("/q/{name}"))
    + [:remove_folder("/q"), :create_file("/q", [])]

  before = Device.writes
  expect volume.apply(steps + [:remove_file("/nope")]) fails GroupRefusal {
    position: 10_002,
    refusal: :not_found,
  }

  volume.sync()
  expect Device.writes == before and names_in(edit volume, "/q") == names
  if each(false, true) { volume = Volume.mount(1000) }
  expect names_in(edit volume, "/q") == names
  expect volume.remove_folder("/q") fails :not_empty

  volume.apply(steps)
  expect volume.usage().live_bytes == 16
  volume.sync()
  volume = Volume.mount()
  expect names_in(edit volume, "/") == ["q"] and volume.usage().live_bytes == 16
}

test "a group's folders keep their ids to themselves" {
  var volume = Volume.format()
  volume.apply([:create_folder("/a"), :create_folder("/b"), :create_file("/b/file", [])])
  volume.sync()
  if each(false, true) { volume = Volume.mount() }
  volume.create_folder("/c")
  volume.apply([:create_folder("/d")])
  for folder in ["/a", "/c", "/d"] { expect names_in(edit volume, folder) == [] }
}

test "only a group that lands starts a removed folder's waste again" {
  var volume = volume_with_jobs(List.filled_by(100, job => job), 1 << 20)
  volume.sync()
  for job in 0..100 { volume.remove_file("/todo/{job}") }
  expect names_in(edit volume, "/todo") == [] and volume.wasted_reads("/todo") > 0
  expect volume.apply([:remove_folder("/todo"), :remove_file("/nope")]) fails GroupRefusal {
    position: 1,
    refusal: :not_found,
  }

  expect volume.wasted_reads("/todo") > 0

  volume.apply([:remove_folder("/todo")])
  expect not volume.tidy()
}

// The files' markers are in a run, so the group meets them when it deletes the files again.
test "a folder's waste goes with it, whether a step or a replace removes it" {
  var volume = Volume.format()
  for folder in ["/d", "/new"] { volume.create_folder(folder) }
  paths = List.filled_by(100, number => "/d/{number}")
  for path in paths { volume.create_file(path) }
  for number in 0..5000 { volume.create_file("/{number}") }
  volume.sync()
  for path in paths { volume.remove_file(path) }
  volume.sync()
  for path in paths { volume.create_file(path) }

  removal: Step = each(:remove_folder("/d"), :replace("/new", "/d"))
  volume.apply(paths.map(path => Step.remove_file(path)) + [removal])
  writes = Device.writes
  expect volume.wasted_reads("/") == 0 and not volume.tidy() and Device.writes == writes
}

test "each step sees the steps before it" {
  var volume = Volume.format(each(0, 1 << 20))
  volume.create_file("/old", "1")
  if each(true, false) { volume.sync() }
  volume.apply([
    :remove_file("/old"),
    :create_file("/old", "2".bytes),
    :create_file("/new", "3".bytes),
    :update_file("/new", "44".bytes),
    :create_file("/brief", []),
    :remove_file("/brief"),
  ])

  expect volume.apply([:remove_file("/old"), :update_file("/old", [])]) fails GroupRefusal {
    position: 1,
    refusal: :not_found,
  }

  expect volume.apply([
    :create_file("/a", []),
    :create_file("/a", []),
    :remove_file("/b"),
  ]) fails GroupRefusal { position: 1, refusal: :exists }
  expect names_in(edit volume, "/") == ["new", "old"] and volume.usage().live_bytes == 20 + 19
  expect volume.find("/old") == :file("2".bytes) and volume.find("/new") == :file("44".bytes)
}

test "an empty or refused group doesn't even flush a full buffer" {
  var volume = Volume.format(0)
  volume.create_file("/a")
  before = Device.writes
  volume.apply([])
  expect volume.apply([
    :remove_file("/a"),
    :create_file("/b", "r".repeat(513).bytes),
  ]) fails GroupRefusal { position: 1, refusal: :record_too_large }
  expect Device.writes == before
}

// Some of these names get past the run's filter.
test "files that one group creates and the next removes cost no write" {
  var volume = Volume.format()
  for number in 0..1000 { volume.create_file("/kept-{number}") }
  volume.sync()
  before = Device.writes
  for number in 0..5000 {
    volume.apply([:create_file("/{number}", [])])
    volume.apply([:remove_file("/{number}")])
  }

  volume.sync()
  expect Device.writes == before
}

test "a group's room is judged once, on its result" with Device = SimulatedDisk.new(16) {
  var volume = Volume.format()
  record = List.filled(482, u8(1))
  for number in 0..=32 { volume.create_file("/f{number.zero_pad(2)}", record) }
  volume.create_file("/end", record[..32])
  expect volume.usage().capacity == 16_550 and volume.usage().live_bytes == 16_550

  volume.apply([:create_file("/g00", record), :remove_file("/f00")])
  expect volume.usage().live_bytes == 16_550
  expect volume.apply([
    :create_file("/g01", record + [1]),
    :remove_file("/f01"),
  ]) fails GroupRefusal { position: none, refusal: :full }
  expect volume.apply([:create_file("/g02", record), :remove_file("/nope")]) fails GroupRefusal {
    position: 1,
    refusal: :not_found,
  }

  volume.sync()
  volume = Volume.mount()
  expect names_in(edit volume, "/")
    == ["end"] + List.filled_by(32, i => "f{(i + 1).zero_pad(2)}") + ["g00"]
}

// Checks that the first few of three jobs are finished and the rest untouched, and returns how
// many.
fn Volume.finished_jobs(edit self) -> Int {
  count = @list("/done").size
  (done, waiting) = (["1", "2", "3"][..count], ["1", "2", "3"][count..])
  expect @list("/done") == done.map(name => Entry { name, node: :file("out".bytes) })
  expect @list("/todo") == waiting.map(name => Entry { name, node: :file("in".bytes) })
  expect names_in(edit self, "/next") == done.flat_map(name => ["{name}.a", "{name}.b"])
  count
}

// Calls 0 to 2 finish the jobs, and call 3 syncs.
fn Volume.work(edit self, call: Int) {
  if call < 3 { @apply(finish(call + 1)) } else { @sync() }
}

test "no device failure leaves a job half done, with a power cut or a second try" {
  cut_seed: Int? = each(none, 0, 1, 2, 3, 4, 5, 6, 7)
  var failed_calls = Set<Int>()
  for good_calls in 0..until_done {
    Device.recover()
    var volume = volume_with_jobs([1, 2, 3], 0)
    volume.sync()
    Device.fail_after(good_calls)
    var failed: Int? = none
    for call in 0..4 {
      volume.work(call) catch DeviceError(_) {
        failed = call
        break
      }
    }

    stopped_at = failed else break
    _ = failed_calls.add(stopped_at)
    if cut_seed is some(seed) {
      Device.cut_power(seed)
      volume = Volume.mount(0)
      expect volume.finished_jobs() <= stopped_at
    } else {
      Device.recover()
      expect volume.finished_jobs() == stopped_at
      for call in stopped_at..4 { volume.work(call) }
      volume = Volume.mount(0)
      expect volume.finished_jobs() == 3
    }
  }

  expect failed_calls.has_all(Set.of([1, 2, 3]))
}

// The steps are all checked in memory. Only then is the run read, to see if "/a" needs a marker.
test "a group that meets a failure or damage at its last read leaves no trace" {
  var volume = Volume.format()
  volume.create_file("/a", "old")
  volume.sync()
  volume.update_file("/a", "new")
  usage = volume.usage()
  steps: List<Step> = [:create_folder("/f"), :create_file("/f/b", []), :remove_file("/a")]
  if each(true, false) {
    Device.fail_after(0)
    expect volume.apply(steps) fails DeviceError { .. }
    Device.recover()
  } else {
    for address in 0..1024 { Device.damage(address, 9) }
    expect volume.apply(steps) fails VolumeError.damaged
    for address in 0..1024 { Device.damage(address, 9) }
  }

  expect volume.usage() == usage and volume.find("/a") == :file("new".bytes)
  expect volume.create_file("/f/b") fails :not_found
  volume.sync()
  expect names_in(edit volume, "/") == ["a"]

  volume.apply(steps)
  expect names_in(edit volume, "/") == ["f"] and names_in(edit volume, "/f") == ["b"]
}

fn Volume.call(edit self, step: Step) {
  match step {
    :create_file(path, record) => @create_file(path, record)
    :update_file(path, record) => @update_file(path, record)
    :remove_file(path) => @remove_file(path)
    :create_folder(path) => @create_folder(path)
    :remove_folder(path) => @remove_folder(path)
    :rename(from, to) => @rename(from, to)
    :replace(from, to) => @replace(from, to)
  }
}

fn Volume.everything(edit self, folder: Str = "") -> List<Entry> {
  var found = List<Entry>()
  for entry in @list(folder) {
    path = "{folder}/{entry.name}"
    found.push(Entry { ..entry, name: path })
    if entry.node is :folder { found += @everything(path) }
  }

  found
}

fn odd_path(edit rng: random.Rng) -> Text {
  odd_names: List<Text> = ["", ".", "..", "a\0", "n".repeat(255), "n".repeat(256)]
  names = List.filled_by(rng.below(4), _ => {
    if rng.below(8) == 0 { copy odd_names[rng.below(odd_names.size)] } else { "{rng.below(2)}" }
  })

  ["", "/", "//"][rng.below(3)] + names.join("/") + ["", "", "/"][rng.below(3)]
}

fn odd_step(edit rng: random.Rng) -> Step {
  (path, record) = (odd_path(edit rng), List.filled([0, 1, 512, 513][rng.below(4)], u8(7)))
  match rng.below(7) {
    0 => :create_file(path, record)
    1 => :update_file(path, record)
    2 => :remove_file(path)
    3 => :create_folder(path)
    4 => :remove_folder(path)
    5 => :rename(path, odd_path(edit rng))
    else => :replace(path, odd_path(edit rng))
  }
}

// Neither volume ever flushes, so they can share a disk. The group grows by each step that works.
test "a step is refused just as its single call is, however odd its paths and record" (seed: u32) {
  var rng = random.new(seed), single = Volume.format(), grouped = Volume.format()
  var steps = List<Step>()
  for _ in 0..300 {
    step = odd_step(edit rng)
    steps.push(step)
    single.call(step) catch Refusal(refusal) {
      grouped.apply(steps) catch GroupRefusal(found) {
        expect found == GroupRefusal { position: steps.size - 1, refusal }
        _ = steps.pop()
        continue
      }

      panic("{step} wasn't refused")
    }

    if rng.below(8) == 0 {
      grouped.apply(steps.take())
      expect grouped.everything() == single.everything() and grouped.usage() == single.usage()
    }
  }
}

expect "{GroupRefusal { position: 2, refusal: :exists }}"
  == "step 2 was refused: that name is taken"

expect "{GroupRefusal { position: none, refusal: :full }}" == "the volume is full"
