// Groups of changes, which land whole or not at all.

import sortedruns { GroupRefusal, Step, Volume }
import ../device { Device }
import ../simulated { SimulatedDisk }

with Device = SimulatedDisk.new(1024)

fn Volume.names(edit self, path: Str) -> List<Text> { @list(path).map(entry => entry.name) }

fn finish(job: Int) -> List<Step> {
  [
    :create_file("/next/{job}.a", []),
    :create_file("/next/{job}.b", []),
    :update_file("/todo/{job}", "out".bytes),
    :rename("/todo/{job}", "/done/{job}"),
  ]
}

fn volume_with_jobs(jobs: [Int], buffer_size: Size) -> Volume {
  var volume = Volume.format(buffer_size)
  for folder in ["/todo", "/next", "/done"] { volume.create_folder(folder) }
  for job in jobs { volume.create_file("/todo/{job}", "in") }
  volume
}

test "a group finishes a job, and only once" {
  var volume = volume_with_jobs([7], each(0, 1 << 20))
  volume.apply(finish(7))
  expect volume.names("/todo") == [] and volume.names("/next") == ["7.a", "7.b"]
  expect volume.find("/done/7") == :file("out".bytes)
  expect volume.apply(finish(7)) fails GroupRefusal { position: 0, refusal: :exists }
}

test "a group replaces a folder, and a refused one leaves no path to the new folder" {
  var volume = Volume.format()
  volume.create_folder("/cur")
  volume.create_file("/cur/a")
  volume.sync()
  steps: List<Step> = [
    :create_folder("/new"),
    :create_file("/new/b", []),
    :remove_folder("/cur"),
    :rename("/new", "/cur"),
    :create_file("/cur/c", []),
  ]

  expect volume.apply(steps) fails GroupRefusal { position: 2, refusal: :not_empty }
  expect volume.names("/cur") == ["a"]
  expect volume.create_file("/new/b") fails :not_found

  landing = [Step.remove_file("/cur/a")] + steps
  expect volume.apply(landing + [:remove_folder("/cur")]) fails GroupRefusal {
    position: 6,
    refusal: :not_empty,
  }

  expect volume.names("/cur") == ["a"]

  volume.apply(landing)
  expect volume.names("/") == ["cur"] and volume.names("/cur") == ["b", "c"]
}

test "a refused group that's far larger than the buffer writes nothing and hides nothing" {
  var volume = Volume.format(1000)
  names = List.filled_by(10_000, number => number.zero_pad(4))
  volume.create_folder("/q")
  for name in names { volume.create_file("/q/{name}") }
  volume.sync()
  steps = names.map(name => Step.remove_file("/q/{name}"))
    + [:remove_folder("/q"), :create_file("/q", [])]

  before = Device.writes
  expect volume.apply(steps + [:remove_file("/nope")]) fails GroupRefusal {
    position: 10_002,
    refusal: :not_found,
  }

  volume.sync()
  expect Device.writes == before and volume.names("/q") == names
  if each(false, true) { volume = Volume.mount(1000) }
  expect volume.names("/q") == names
  expect volume.remove_folder("/q") fails :not_empty

  volume.apply(steps)
  expect volume.usage().live_bytes == 16
  volume.sync()
  volume = Volume.mount()
  expect volume.names("/") == ["q"] and volume.usage().live_bytes == 16
}

test "a group's folders keep their ids to themselves" {
  var volume = Volume.format()
  volume.apply([:create_folder("/a"), :create_folder("/b"), :create_file("/b/file", [])])
  volume.sync()
  if each(false, true) { volume = Volume.mount() }
  volume.create_folder("/c")
  volume.apply([:create_folder("/d")])
  for folder in ["/a", "/c", "/d"] { expect volume.names(folder) == [] }
}

test "only a group that lands starts a removed folder's waste again" {
  var volume = volume_with_jobs(List.filled_by(100, job => job), 1 << 20)
  volume.sync()
  for job in 0..100 { volume.remove_file("/todo/{job}") }
  expect volume.names("/todo") == [] and volume.wasted_reads("/todo") > 0
  expect volume.apply([:remove_folder("/todo"), :remove_file("/nope")]) fails GroupRefusal {
    position: 1,
    refusal: :not_found,
  }

  expect volume.wasted_reads("/todo") > 0

  volume.apply([:remove_folder("/todo")])
  expect not volume.tidy()
}

test "each step sees the steps before it" {
  var volume = Volume.format(each(0, 1 << 20))
  volume.create_file("/old", "1")
  if each(true, false) { volume.sync() }
  volume.apply([
    :remove_file("/old"),
    :create_file("/old", "2".bytes),
    :create_file("/new", "3".bytes),
    :update_file("/new", "44".bytes),
    :create_file("/brief", []),
    :remove_file("/brief"),
  ])

  expect volume.apply([:remove_file("/old"), :update_file("/old", [])]) fails GroupRefusal {
    position: 1,
    refusal: :not_found,
  }

  expect volume.apply([
    :create_file("/a", []),
    :create_file("/a", []),
    :remove_file("/b"),
  ]) fails GroupRefusal { position: 1, refusal: :exists }
  expect volume.names("/") == ["new", "old"] and volume.usage().live_bytes == 20 + 19
  expect volume.find("/old") == :file("2".bytes) and volume.find("/new") == :file("44".bytes)
}

test "an empty or refused group doesn't even flush a full buffer" {
  var volume = Volume.format(0)
  volume.create_file("/a")
  before = Device.writes
  volume.apply([])
  expect volume.apply([
    :remove_file("/a"),
    :create_file("/b", "r".repeat(513).bytes),
  ]) fails GroupRefusal { position: 1, refusal: :record_too_large }
  expect Device.writes == before
}

// Some of these names get past the run's filter.
test "files that one group creates and the next removes cost no write" {
  var volume = Volume.format()
  for number in 0..1000 { volume.create_file("/kept-{number}") }
  volume.sync()
  before = Device.writes
  for number in 0..5000 {
    volume.apply([:create_file("/{number}", [])])
    volume.apply([:remove_file("/{number}")])
  }

  volume.sync()
  expect Device.writes == before
}

test "a group's room is judged once, on its result" with Device = SimulatedDisk.new(16) {
  var volume = Volume.format()
  record = List.filled(482, u8(1))
  for number in 0..=32 { volume.create_file("/f{number.zero_pad(2)}", record) }
  volume.create_file("/end", record[..32])
  expect volume.usage().capacity == 16_550 and volume.usage().live_bytes == 16_550

  volume.apply([:create_file("/g00", record), :remove_file("/f00")])
  expect volume.usage().live_bytes == 16_550
  expect volume.apply([
    :create_file("/g01", record + [1]),
    :remove_file("/f01"),
  ]) fails GroupRefusal { position: none, refusal: :full }
  expect volume.apply([:create_file("/g02", record), :remove_file("/nope")]) fails GroupRefusal {
    position: 1,
    refusal: :not_found,
  }

  volume.sync()
  volume = Volume.mount()
  expect volume.names("/") == ["end"] + List.filled_by(32, i => "f{(i + 1).zero_pad(2)}") + ["g00"]
}

expect "{GroupRefusal { position: 2, refusal: :exists }}"
  == "step 2 was refused: that name is taken"

expect "{GroupRefusal { position: none, refusal: :full }}" == "the volume is full"
