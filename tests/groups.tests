// Groups of changes, which land whole or not at all.

import sortedruns { GroupRefusal, Step, Volume }
import ../device { Device }
import ../simulated { SimulatedDisk }

with Device = SimulatedDisk.new(1024)

fn Volume.names(edit self, path: Str) -> List<Text> { @list(path).map(entry => entry.name) }

test "each step sees the steps before it" {
  var volume = Volume.format(each(0, 1 << 20))
  volume.create_file("/old", "1")
  if each(true, false) { volume.sync() }
  volume.apply([
    :remove_file("/old"),
    :create_file("/old", "2".bytes),
    :create_file("/new", "3".bytes),
    :update_file("/new", "44".bytes),
    :create_file("/brief", []),
    :remove_file("/brief"),
  ])

  expect volume.apply([:remove_file("/old"), :update_file("/old", [])]) fails GroupRefusal {
    position: 1,
    refusal: :not_found,
  }

  expect volume.apply([
    :create_file("/a", []),
    :create_file("/a", []),
    :remove_file("/b"),
  ]) fails GroupRefusal { position: 1, refusal: :exists }
  expect volume.names("/") == ["new", "old"] and volume.usage().live_bytes == 20 + 19
  expect volume.find("/old") == :file("2".bytes) and volume.find("/new") == :file("44".bytes)
}

test "an empty or refused group doesn't even flush a full buffer" {
  var volume = Volume.format(0)
  volume.create_file("/a")
  before = Device.writes
  volume.apply([])
  expect volume.apply([
    :remove_file("/a"),
    :create_file("/b", "r".repeat(513).bytes),
  ]) fails GroupRefusal { position: 1, refusal: :record_too_large }
  expect Device.writes == before
}

// Some of these names get past the run's filter.
test "files that one group creates and the next removes cost no write" {
  var volume = Volume.format()
  for number in 0..1000 { volume.create_file("/kept-{number}") }
  volume.sync()
  before = Device.writes
  for number in 0..5000 {
    volume.apply([:create_file("/{number}", [])])
    volume.apply([:remove_file("/{number}")])
  }

  volume.sync()
  expect Device.writes == before
}

test "a group's room is judged once, on its result" with Device = SimulatedDisk.new(16) {
  var volume = Volume.format()
  record = List.filled(482, u8(1))
  for number in 0..=32 { volume.create_file("/f{number.zero_pad(2)}", record) }
  volume.create_file("/end", record[..32])
  expect volume.usage().capacity == 16_550 and volume.usage().live_bytes == 16_550

  volume.apply([:create_file("/g00", record), :remove_file("/f00")])
  expect volume.usage().live_bytes == 16_550
  expect volume.apply([
    :create_file("/g01", record + [1]),
    :remove_file("/f01"),
  ]) fails GroupRefusal { position: none, refusal: :full }
  expect volume.apply([:create_file("/g02", record), :remove_file("/nope")]) fails GroupRefusal {
    position: 1,
    refusal: :not_found,
  }

  volume.sync()
  volume = Volume.mount()
  expect volume.names("/") == ["end"] + List.filled_by(32, i => "f{(i + 1).zero_pad(2)}") + ["g00"]
}

expect "{GroupRefusal { position: 2, refusal: :exists }}"
  == "step 2 was refused: that name is taken"

expect "{GroupRefusal { position: none, refusal: :full }}" == "the volume is full"
