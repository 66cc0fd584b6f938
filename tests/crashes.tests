// What was synced outlasts power cuts and failures, in formats as well as in syncs.

import random
import sortedruns { Volume, VolumeError }
import ../device { Device, DeviceError, block_size }
import ../simulated { SimulatedDisk }
import ./devices { OldRing, Tear, ring_size }
import ./helpers { mounted_names, names_in, swap_a_for_c, volume_with_a_and_b }

with Device = SimulatedDisk.new(1024)

fn volume_with_a(earlier_syncs: Size = 0) -> Volume {
  var volume = Volume.format()
  volume.create_file("/a")
  for i in 0..earlier_syncs {
    volume.sync()
    volume.update_file("/a", "{i}")
  }

  volume.sync()
  volume
}

// A format reads every root slot, and then makes 11 more calls.
fn format_calls() -> Size { ring_size() + 11 }

fn fail_format(good_calls: Size) {
  Device.fail_after(good_calls)
  expect Volume.format() fails DeviceError { .. }
  Device.recover()
}

fn go_on_after_failed_format(earlier_syncs: Size, good_calls: Size) {
  var volume = volume_with_a(earlier_syncs)
  fail_format(good_calls)
  allowed: List<List<Text>> = {
    volume.create_file("/b")
    volume.sync()
    [["a", "b"]]
  } catch VolumeError(_) {
    [["a"], ["a", "b"], []]
  }

  if each(false, true) { Device.cut_power(each(0..4)) }
  expect allowed.has(mounted_names())
}

test "after a format fails at any call, the old volume's sync is durable or fails"
    with Device = SimulatedDisk.new(each(16, 1024)) {
  go_on_after_failed_format(0, each(0..format_calls()))
}

test "the same holds wherever in its ring the old volume's root is"
    with Device = SimulatedDisk.new(each(16, 1024, 400_000)) {
  set_time_limit(120s)
  go_on_after_failed_format(each(0, 1, 29, 30, 31, 510), format_calls() - each(1, 2, 3))
}

test "a mount after a failed format finds the old volume or an empty one, whose syncs last"
    with Device = SimulatedDisk.new(each(16, 1024)) {
  _ = volume_with_a(each(0, 1))
  fail_format(each(0..format_calls()))
  if each(false, true) { Device.cut_power(each(0..4)) }
  var volume = Volume.mount()
  found = names_in(edit volume)
  expect found == ["a"] or found == []
  volume.create_file("/b")
  volume.sync()
  Device.cut_power(0)
  expect mounted_names() == found + ["b"]
}

// Swaps "a" for "c", unless an earlier try got through. The device fails after this many calls of
// the sync, and then the power is cut.
fn Volume.swap_through_cut(edit self, calls: Size, seed: Int) {
  if names_in(edit self) == ["a", "b"] { swap_a_for_c(edit self) }
  Device.fail_after(calls)
  allowed: List<List<Text>> = {
    @sync()
    [["b", "c"]]
  } catch DeviceError(_) {
    [["a", "b"], ["b"], ["b", "c"]]
  }

  Device.cut_power(seed)
  self = Volume.mount()
  expect allowed.has(names_in(edit self))
}

// No sync here makes as many as 20 calls.
test "a volume mounts after a cut at any call of a sync, however many cuts came before" (seed: u16)
    with Device = SimulatedDisk.new([16, 100, 1024][seed % 3]) {
  set_time_limit(120s)
  var rng = random.new(seed)
  var volume = volume_with_a_and_b(rng.below(4), is_old: each(false, true))
  for _ in 0..rng.below(4) { volume.swap_through_cut(rng.below(20), rng.below(1000)) }
  volume.swap_through_cut(each(0..=20), rng.below(1000))
  volume.swap_through_cut(20, rng.below(1000))
  expect names_in(edit volume) == ["b", "c"]
}

// The disk is full of 0xff, or else the tear spoils a byte too.
fn tear_a_first_sync(tear: Tear) {
  is_used = each(true, false)
  if is_used {
    for address in 0..Device.block_count() { Device.write(address, [0xff; block_size]) }
  }

  var volume = volume_with_a()
  if each(true, false) { volume.remove_file("/a") } else { volume.create_file("/x") }
  with Device = Tear { ..tear, flipped: if is_used { none } else { 4000 } } {
    volume.sync() catch DeviceError(_) {}
  }
}

fn expect_sync_to_outlast(take tear: Tear) {
  var volume = Volume.mount()
  volume.sync()
  synced = names_in(edit volume)
  volume.create_file("/b")
  with Device = take tear {
    volume.sync() catch DeviceError(_) {}
  }

  expect [synced, names_in(edit volume)].has(mounted_names())
}

// Neither sync makes as many as 6 writes.
test "two torn writes lose no sync, whichever of the syncs' writes they are"
    with Device = SimulatedDisk.new(each(16, 1024)) {
  tear_a_first_sync(Tear { writes_before: each(0..6), start: 0, end: 512 })
  expect_sync_to_outlast(Tear { writes_before: each(0..6), start: 512, end: block_size })
}

test "a root that an older version left torn stays abandoned too"
    with Device = SimulatedDisk.new(each(16, 100)) {
  with Device = OldRing {} {
    tear_a_first_sync(Tear { writes_before: each(0..4), start: 0, end: 512 })
  }

  expect_sync_to_outlast(Tear { writes_before: each(0..4), start: 512, end: block_size })
}

test "a used disk costs only a few more writes, in a format and in the first sync after a mount" {
  var rng = random.new(0)
  (is_noise, most_extra) = each((false, 0), (true, 4))
  for address in 0..ring_size() {
    Device.write(address, List.filled_by(block_size, _ => {
      if is_noise { u8(rng.below(256)) } else { 0xff }
    }))
  }

  var writes = Device.writes, volume = Volume.format()
  expect Device.writes - writes <= 2 + most_extra
  for number in 0..40 {
    if number % 10 == 5 {
      (writes, volume) = (Device.writes, Volume.mount())
      volume.sync()
      expect Device.writes - writes <= most_extra
    }

    writes = Device.writes
    volume.create_file("/{number}")
    for _ in 0..2 { volume.sync() }
    expect Device.writes - writes == 4
  }
}

test "a wipe that tears doesn't complete the root that it's wiping" {
  tear_a_first_sync(Tear { writes_before: each(0..4), start: 0, end: 512 })
  var volume = Volume.mount()
  with Device = Tear { writes_before: each(0..3), start: 512, end: block_size } {
    volume.sync() catch DeviceError(_) {}
  }

  expect mounted_names() == names_in(edit volume)
}

// Removing the last file writes only roots, and the first is in slot 3.
test "an abandoned root is wiped even if too little of it landed to look like one" {
  var volume = volume_with_a()
  volume.remove_file("/a")
  with Device = Tear { writes_before: 0 } { expect volume.sync() fails DeviceError { .. } }

  for offset in 4..18 { Device.damage(3, offset) }
  expect mounted_names() == ["a"]
  expect_sync_to_outlast(Tear { writes_before: 2, start: 4, end: 18 })
}

test "a torn write doesn't complete a root that the disk held before it was formatted" {
  _ = volume_with_a(40)
  offset = each(10, 4000)
  for slot in 0..ring_size() { Device.damage(slot, offset) }
  var volume = Volume.format()
  volume.create_file("/new")
  volume.sync()
  volume.create_file("/b")
  with Device = Tear { writes_before: 2, start: offset, end: offset + 1 } {
    expect volume.sync() fails DeviceError { .. }
  }

  expect mounted_names() == ["new"]
}
