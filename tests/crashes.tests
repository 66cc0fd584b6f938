// What was synced outlasts power cuts and failures, in formats as well as in syncs.

import random
import sortedruns { Volume, VolumeError }
import ../device { Device, DeviceError, block_size }
import ../simulated { SimulatedDisk }
import ./devices { DryRun, OldRing, Tear, ring_size }
import ./helpers { mounted_names, names_in, swap_a_for_c, volume_with_a_and_b }

with Device = SimulatedDisk.new(1024)

fn volume_with_a(earlier_syncs: Size = 0) -> Volume {
  var volume = Volume.format()
  volume.create_file("/a")
  for i in 0..earlier_syncs {
    volume.sync()
    volume.update_file("/a", "{i}")
  }

  volume.sync()
  volume
}

// A sync's last writes are those of its root.
const root_copies = 2

fn dry_sync(volume: Volume) -> DryRun {
  var run = DryRun {}, twin = copy volume
  with Device = edit run { twin.sync() }
  run
}

fn format_calls() -> Size {
  var run = DryRun {}
  with Device = edit run { _ = Volume.format() }
  run.calls
}

fn fail_format(good_calls: Size) {
  Device.fail_after(good_calls)
  expect Volume.format() fails DeviceError { .. }
  Device.recover()
}

fn go_on_after_failed_format(take volume: Volume, good_calls: Size) {
  fail_format(good_calls)
  allowed: List<List<Text>> = {
    volume.create_file("/b")
    volume.sync()
    [["a", "b"]]
  } catch VolumeError(_) {
    [["a"], ["a", "b"], []]
  }

  if each(false, true) { Device.cut_power(each(0..4)) }
  expect allowed.has(mounted_names())
}

test "after a format fails at any call, the old volume's sync is durable or fails"
    with Device = SimulatedDisk.new(each(16, 1024)) {
  volume = volume_with_a()
  go_on_after_failed_format(volume, each(0..format_calls()))
}

test "the same holds wherever in its ring the old volume's root is"
    with Device = SimulatedDisk.new(each(16, 1024, 400_000)) {
  set_time_limit(120s)
  volume = volume_with_a(each(0, 1, 29, 30, 31, 510))
  go_on_after_failed_format(volume, format_calls() - each(1, 2, 3))
}

test "a mount after a failed format finds the old volume or an empty one, whose syncs last"
    with Device = SimulatedDisk.new(each(16, 1024)) {
  _ = volume_with_a(each(0, 1))
  fail_format(each(0..format_calls()))
  if each(false, true) { Device.cut_power(each(0..4)) }
  var volume = Volume.mount()
  found = names_in(edit volume)
  expect found == ["a"] or found == []
  volume.create_file("/b")
  volume.sync()
  Device.cut_power(0)
  expect mounted_names() == found + ["b"]
}

// Swaps "a" for "c", unless an earlier try got through, and cuts the power during the sync or after
// it. `good_calls` is given how many calls the sync makes, and says how many of them succeed.
fn Volume.swap_through_cut(edit self, seed: Int, good_calls: fn(Size) -> Size) {
  if names_in(edit self) == ["a", "b"] { swap_a_for_c(edit self) }
  Device.fail_after(good_calls(dry_sync(self).calls))
  allowed: List<List<Text>> = {
    @sync()
    [["b", "c"]]
  } catch DeviceError(_) {
    [["a", "b"], ["b"], ["b", "c"]]
  }

  Device.cut_power(seed)
  self = Volume.mount()
  expect allowed.has(names_in(edit self))
}

test "a volume mounts after a cut at any call of a sync, however many cuts came before" (seed: u16)
    with Device = SimulatedDisk.new([16, 100, 1024][seed % 3]) {
  set_time_limit(120s)
  var rng = random.new(seed)
  var volume = volume_with_a_and_b(rng.below(4), is_old: each(false, true))
  for _ in 0..rng.below(4) {
    volume.swap_through_cut(rng.below(1000), calls => rng.below(calls + 1))
  }

  volume.swap_through_cut(rng.below(1000), calls => each(0..=calls))
  volume.swap_through_cut(rng.below(1000), calls => calls)
  expect names_in(edit volume) == ["b", "c"]
}

// Only the first sector of one write lands, or else the sync is whole. The disk is full of 0xff, or
// else the tear spoils a byte too.
fn tear_a_first_sync() {
  is_used = each(true, false)
  if is_used {
    for address in 0..Device.block_count() { Device.write(address, [0xff; block_size]) }
  }

  var volume = volume_with_a()
  if each(true, false) { volume.remove_file("/a") } else { volume.create_file("/x") }
  writes_before = each(0..=dry_sync(volume).writes)
  with Device = Tear { writes_before, end: 512, flipped: if is_used { none } else { 4000 } } {
    volume.sync() catch DeviceError(_) {}
  }
}

// `tear_for` is given how many writes the second sync makes.
fn expect_sync_to_outlast(tear_for: fn(Size) -> Tear) {
  var volume = Volume.mount()
  volume.sync()
  synced = names_in(edit volume)
  volume.create_file("/b")
  with Device = tear_for(dry_sync(volume).writes) {
    volume.sync() catch DeviceError(_) {}
  }

  expect [synced, names_in(edit volume)].has(mounted_names())
}

test "two torn writes lose no sync, whichever of the syncs' writes they are"
    with Device = SimulatedDisk.new(each(16, 1024)) {
  tear_a_first_sync()
  expect_sync_to_outlast(writes => Tear { writes_before: each(0..=writes), start: 512 })
}

test "a root that an older version left torn stays abandoned too"
    with Device = SimulatedDisk.new(each(16, 100)) {
  with Device = OldRing {} { tear_a_first_sync() }

  expect_sync_to_outlast(writes => Tear { writes_before: each(0..=writes), start: 512 })
}

test "a used disk costs only a few more writes, in a format and in the first sync after a mount" {
  var rng = random.new(0)
  (is_noise, most_extra) = each((false, 0), (true, 4))
  for address in 0..ring_size() {
    Device.write(address, List.filled_by(block_size, _ => {
      if is_noise { u8(rng.below(256)) } else { 0xff }
    }))
  }

  var writes = Device.writes, volume = Volume.format()
  expect Device.writes - writes <= 2 + most_extra
  for number in 0..40 {
    if number % 10 == 5 {
      (writes, volume) = (Device.writes, Volume.mount())
      volume.sync()
      expect Device.writes - writes <= most_extra
    }

    writes = Device.writes
    volume.create_file("/{number}")
    for _ in 0..2 { volume.sync() }
    expect Device.writes - writes == 4
  }
}

test "a wipe that tears doesn't complete the root that it's wiping" {
  tear_a_first_sync()
  var volume = Volume.mount()
  with Device = Tear { writes_before: each(0..=dry_sync(volume).writes), start: 512 } {
    volume.sync() catch DeviceError(_) {}
  }

  expect mounted_names() == names_in(edit volume)
}

// Removing the last file writes only roots, and the first is in slot 3.
test "an abandoned root is wiped even if too little of it landed to look like one" {
  var volume = volume_with_a()
  volume.remove_file("/a")
  with Device = Tear { writes_before: 0 } { expect volume.sync() fails DeviceError { .. } }

  for offset in 4..18 { Device.damage(3, offset) }
  expect mounted_names() == ["a"]
  expect_sync_to_outlast(writes => Tear { writes_before: writes - root_copies, start: 4, end: 18 })
}

test "a torn write doesn't complete a root that the disk held before it was formatted" {
  _ = volume_with_a(40)
  offset = each(10, 4000)
  for slot in 0..ring_size() { Device.damage(slot, offset) }
  var volume = Volume.format()
  volume.create_file("/new")
  volume.sync()
  volume.create_file("/b")
  writes_before = dry_sync(volume).writes - root_copies
  with Device = Tear { writes_before, start: offset, end: offset + 1 } {
    expect volume.sync() fails DeviceError { .. }
  }

  expect mounted_names() == ["new"]
}
