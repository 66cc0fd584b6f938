// What was synced outlasts power cuts and failures, in formats as well as in syncs.

import sortedruns { Volume, VolumeError }
import ../device { Device, DeviceError }
import ../simulated { SimulatedDisk }

with Device = SimulatedDisk.new(1024)

fn Volume.names(edit self) -> Text { @list("/").map(entry => entry.name).join(" ") }

fn mounted_names() -> Text {
  var volume = Volume.mount()
  volume.names()
}

fn volume_with_a(earlier_syncs: Size = 0) -> Volume {
  var volume = Volume.format()
  volume.create_file("/a")
  for i in 0..earlier_syncs {
    volume.sync()
    volume.update_file("/a", "{i}")
  }

  volume.sync()
  volume
}

// A format reads every root slot, and then makes seven more calls.
fn format_calls() -> Size { 2 * (Device.block_count() / 32).clamp(2, 512) + 7 }

fn fail_format(good_calls: Size) {
  Device.fail_after(good_calls)
  expect Volume.format() fails DeviceError { .. }
  Device.recover()
}

fn go_on_after_failed_format(earlier_syncs: Size, good_calls: Size) {
  var volume = volume_with_a(earlier_syncs)
  fail_format(good_calls)
  allowed: List<Text> = {
    volume.create_file("/b")
    volume.sync()
    ["a b"]
  } catch VolumeError(_) {
    ["a", "a b", ""]
  }

  if each(false, true) { Device.cut_power(each(0..4)) }
  expect allowed.has(mounted_names())
}

test "after a format fails at any call, the old volume's sync is durable or fails"
    with Device = SimulatedDisk.new(each(16, 1024)) {
  go_on_after_failed_format(0, each(0..format_calls()))
}

test "the same holds wherever in its ring the old volume's root is"
    with Device = SimulatedDisk.new(each(16, 1024, 400_000)) {
  set_time_limit(120s)
  go_on_after_failed_format(each(0, 1, 29, 30, 31, 510), format_calls() - each(1, 2, 3))
}

test "a mount after a failed format finds the old volume or an empty one, whose syncs last"
    with Device = SimulatedDisk.new(each(16, 1024)) {
  _ = volume_with_a(each(0, 1))
  fail_format(each(0..format_calls()))
  if each(false, true) { Device.cut_power(each(0..4)) }
  var volume = Volume.mount()
  found = volume.names()
  expect found is "a" | ""
  volume.create_file("/b")
  volume.sync()
  Device.cut_power(0)
  expect mounted_names() == "{found} b".trim()
}
