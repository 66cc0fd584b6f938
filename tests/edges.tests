// Exact answers in corners that are easy to move without noticing.

import sortedruns { Volume }
import ../device { Device, DeviceError }
import ../simulated { SimulatedDisk }
import ./helpers { mounted_names, names_in }

with Device = SimulatedDisk.new(1024)

test "names are measured and ordered by their bytes" {
  var volume = Volume.format()
  longest = "é".repeat(127) + "a"
  volume.create_file(longest)
  expect volume.create_file("é".repeat(128)) fails :bad_name
  for name in ["...", "é", "f", "e\u{301}"] { volume.create_file(name) }
  expect names_in(edit volume) == ["...", "e\u{301}", "f", "é", longest]
  expect volume.usage().live_bytes == 339 and volume.usage().capacity == 1_585_490
}

fn volume_with_a_folder() -> Volume {
  var volume = Volume.format()
  volume.create_folder("/d")
  for path in ["/d/a", "/d/a.1", "/d/a0", "/f"] { volume.create_file(path) }
  volume
}

test "a listing can start after any text, and a limit of 0 still checks the path" {
  var volume = volume_with_a_folder()
  expect names_in(edit volume, "/d", after: ".") == ["a", "a.1", "a0"]
  expect names_in(edit volume, "/d", after: "a/b") == ["a0"]
  expect volume.list("/nope", limit: 0) fails :not_found
  expect volume.list("/f", limit: 0) fails :not_a_folder
}

test "a call that has several faults is refused for the first" {
  var volume = volume_with_a_folder()
  expect volume.find("/nope/..") is none
  expect volume.find("/d/..") fails :bad_name
  expect volume.find("/f/x") fails :not_a_folder
  expect volume.create_file("/", "r".repeat(513)) fails :record_too_large
  expect volume.update_file("/nope", "r".repeat(513)) fails :record_too_large
  expect volume.rename("/d", "/d/a") fails :exists
  expect volume.replace("/d", "/d/a") fails :into_itself
  expect volume.wasted_reads("/f") fails :not_a_folder
  expect volume.wasted_reads("/nope") fails :not_found
}

// A run has the marker of "/d/7".
fn volume_with_a_marker() -> Volume {
  var volume = Volume.format()
  volume.create_folder("/d")
  for number in 0..100 { volume.create_file("/d/{number}", "r".repeat(100)) }
  volume.sync()
  volume.remove_file("/d/7")
  volume.sync()
  volume
}

test "waste follows a folder that's moved, and only a tidy that merges is a sync" {
  var volume = volume_with_a_marker()
  for _ in 0..3 { expect volume.find("/d/7") is none }
  volume.rename("/d", "/e")
  volume.create_folder("/d")
  expect volume.wasted_reads("/e") == 3 and volume.wasted_reads("/d") == 0

  volume.create_file("/x")
  expect volume.tidy()
  volume.create_file("/y")
  expect not volume.tidy()
  Device.cut_power(each(0..4))
  expect mounted_names() == ["d", "e", "x"]
}

test "a mount starts the count of waste again" {
  var volume = volume_with_a_marker()
  expect volume.find("/d/7") is none and volume.wasted_reads("/d") == 1
  volume = Volume.mount()
  expect volume.wasted_reads("/d") == 0 and not volume.tidy()
  expect volume.find("/d/7") is none and volume.wasted_reads("/d") == 1
}

test "a sync with nothing to save reads four blocks, and writes none even after a failure" {
  var volume = Volume.format()
  volume.create_file("/a")
  volume.sync()
  (reads, writes) = (Device.reads, Device.writes)
  volume.sync()
  expect Device.reads == reads + 4 and Device.writes == writes

  Device.fail_after(0)
  expect volume.sync() fails DeviceError { .. }
  Device.recover()
  volume.sync()
  expect Device.writes == writes
}

test "a volume that a failed format has replaced still lists, and writes nothing more" {
  var volume = Volume.format(0)
  volume.create_file("/a")
  volume.sync()
  Device.fail_after(74)
  expect Volume.format() fails DeviceError { .. }
  Device.recover()

  writes = Device.writes
  volume.create_file("/b")
  expect volume.create_file("/c") fails :not_formatted
  for _ in 0..2 { expect volume.sync() fails :not_formatted }
  expect names_in(edit volume) == ["a", "b"] and Device.writes == writes
  expect mounted_names() == []
}
