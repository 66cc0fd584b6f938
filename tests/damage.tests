// A disk that has changed behind the volume's back is reported, and never gives a wrong answer.

import random
import sortedruns { Volume }
import ../device { Device }
import ../simulated { SimulatedDisk }
import ./devices { Shorter }
import ./helpers { mounted_names, swap_a_for_c, volume_with_a_and_b }

with Device = SimulatedDisk.new(32)

test "one damaged block never loses a name or brings one back" {
  var volume = Volume.format()
  for i in 0..40 { volume.create_file(i.zero_pad(2), "r".repeat(200)) }
  volume.sync()
  volume.remove_file("07")
  volume.sync()
  expected = volume.list("/")

  offset = each(0, 2000, 4095)
  var reported = 0
  for address in 0..32 {
    Device.damage(address, offset)
    listed = {
      var mounted = Volume.mount()
      some(mounted.list("/"))
    } catch :damaged {
      none
    }

    if listed is none { reported += 1 } else { expect listed == expected }
    Device.damage(address, offset)
  }

  expect reported == volume.usage().used_blocks
}

fn expect_through_damaged_pairs(names: [Text]) {
  for second in 1..Device.block_count() {
    for address in [second - 1, second] { Device.damage(address, 20) }
    _ = {
      found = mounted_names()
      expect found == names
    } catch :damaged {}

    for address in [second - 1, second] { Device.damage(address, 20) }
  }
}

test "two damaged neighbours never undo a sync"
    with Device = SimulatedDisk.new(each(16, 100, 1024)) {
  var volume = volume_with_a_and_b(each(0, 1, 2, 29, 30, 31), is_old: each(false, true))
  swap_a_for_c(edit volume)
  volume.sync()
  expect_through_damaged_pairs(["b", "c"])
}

test "a disk whose size has changed is refused" {
  _ = Volume.format()
  with Device = Shorter { blocks: 31 } { expect Volume.mount() fails :wrong_size }
}

// Each file takes a commit of its own.
fn format_with(blocks: Size, name: Str, files: Size) {
  with Device = Shorter { blocks } {
    var volume = Volume.format()
    for i in 0..files {
      volume.create_file("{name}-{i}")
      volume.sync()
    }
  }
}

// Returns none if the mount is refused for the disk's size.
fn names_at_size(blocks: Size) -> List<Text>? {
  with Device = Shorter { blocks } {
    mounted_names() catch :wrong_size { return none }
  }
}

test "a volume that was formatted away doesn't come back with the disk's old size"
    with Device = SimulatedDisk.new(1024) {
  (old_size, new_size) = each((1024, 32), (32, 1024))
  format_with(old_size, "old", 10)
  format_with(new_size, "new", 1)
  expect names_at_size(old_size) is none
}

// These have rings of 4, 6, 64 and 1,024 root slots, which is the longest.
const sizes = [16, 100, 1024, 20_000]

test "a mount finds the last volume that was formatted, and only at that volume's size" (seed: u32)
    with Device = SimulatedDisk.new(20_000) {
  set_time_limit(120s)
  var rng = random.new(seed)
  for round in 0..4 {
    (size, files) = (sizes[rng.below(sizes.size)], rng.below([4, 40, 600][rng.below(3)]))
    format_with(size, "{round}", files)
    names = List.filled_by(files, i => "{round}-{i}").sorted()
    for other in sizes {
      expect names_at_size(other) == if other == size { some(names) } else { none }
    }
  }
}

test "a format leaves the old volume's newest root alone, so a torn write can't undo a sync" {
  files = each(1..5)
  format_with(32, "old", files)
  wear = copy Device.wear
  _ = Volume.format()
  for address in 0..32 {
    if Device.wear[address] > wear[address] { Device.damage(address, 20) }
  }

  expect names_at_size(32)?.size == files
}
