// What storms of files cost the disk.

import random
import sortedruns { GroupRefusal, Step, Volume }
import ../device { Device, block_size }
import ../simulated { SimulatedDisk }
import ./devices { OldRing, ring_size }

with Device = SimulatedDisk.new(1024)

const files = 20_000

// A sixteenth of the default, so that these small storms go through several rounds of merging.
const buffer_size = 1 << 16

// The names come in no order, so that every run overlaps every other.
fn scattered(number: Int) -> Text { "/{(number * 7919 % files).zero_pad(6)}.done" }

fn queued(number: Int) -> Text { "/{number.zero_pad(6)}.job" }

test "a file costs under a fortieth of a block write, however long it lives" {
  lifetime = each(10, 5000, files)
  var volume = Volume.format(buffer_size)
  for number in 0..files {
    volume.create_file(scattered(number))
    if number >= lifetime { volume.remove_file(scattered(number - lifetime)) }
  }

  volume.sync()
  expect Device.writes < files / 40 and Device.wear.max() == 1
  expect volume.list("/").size == lifetime
}

test "a queue that's read from its head is tidied as it goes" {
  var volume = Volume.format(buffer_size)
  for number in 0..files { volume.create_file(queued(number)) }

  before = Device.writes
  for first in 0..files by 20 {
    batch = volume.list("/", limit: 20)
    expect batch.map(entry => "/{entry.name}") == List.filled_by(20, i => queued(first + i))
    for entry in batch { volume.remove_file(entry.name) }
    expect volume.wasted_reads("/") < 100
  }

  expect Device.writes - before < files / 64
}

test "a queue of files with records is tidied too, behind a name that stays" {
  var volume = Volume.format(buffer_size)
  volume.create_file("/.lock")
  for number in 0..8000 { volume.create_file(queued(number), "r".repeat(100)) }
  volume.sync()

  volume = Volume.mount(buffer_size)
  for _ in 0..8000 by 20 {
    for entry in volume.list("/", ".lock", 20) { volume.remove_file(entry.name) }
    expect volume.wasted_reads("/") < 4000
  }
}

// The queues share a folder, so each has live names on both sides of its dead ones.
fn drain_queues(seed: u32, is_grouped: Bool = false) {
  var rng = random.new(seed), volume = Volume.format()
  (queues, batch, count) = (1 + rng.below(2), [50, 100, 500][rng.below(3)], 12_000)
  suffix = "s".repeat([0, 40, 240][rng.below(3)])
  record = "r".repeat([0, 100, 512][rng.below(3)])
  for name in ["!first", "~last"] { volume.create_file(name) }
  for number in 0..count {
    volume.create_file("{number % queues}-{number.zero_pad(6)}{suffix}", record)
  }

  volume.sync()
  if rng.below(2) == 0 { volume.remove_file("~last") }
  volume.sync()
  if rng.below(3) > 0 { volume = Volume.mount() }

  // What 3,000 files and their markers take, or else too little to be worth a merge.
  allowed = max(3000 * (2 * (23 + suffix.size) + record.size) / block_size, 100)
  writes = Device.writes
  for turn in 0..count / batch {
    _ = volume.find("~last")
    before = volume.wasted_reads("/")
    entries = volume.list("/", "{turn % queues}", batch)
    expect entries.size == batch and volume.wasted_reads("/") - before <= allowed
    if is_grouped {
      volume.apply(entries.map(entry => Step.remove_file(entry.name)))
    } else {
      for entry in entries { volume.remove_file(entry.name) }
    }
  }

  expect Device.writes - writes < count / 4
}

test "however queues are drained, a listing passes only the recently deleted" (seed: u32)
    with Device = SimulatedDisk.new(8192) {
  set_time_limit(120s)
  drain_queues(seed)
}

test "a queue that's drained by groups is merged as it goes" (seed: u32)
    with Device = SimulatedDisk.new(8192) {
  set_time_limit(120s)
  drain_queues(seed, is_grouped: true)
}

// The merge is due at the 512th change.
test "each step of a group that lands counts as a change, and a refused group's don't" {
  var volume = Volume.format()
  for number in 0..100 { volume.create_file(queued(number), "r".repeat(100)) }
  volume.sync()
  volume = Volume.mount()
  for number in 0..100 { volume.remove_file(queued(number)) }
  for _ in 0..60 { _ = volume.list("/") }

  churn = List.filled_by(411, i => if i % 2 == 0 {
    Step.create_file("/a", [])
  } else {
    :remove_file("/a")
  })

  expect volume.apply(churn + churn) fails GroupRefusal { position: 411, refusal: :exists }
  volume.apply(churn)
  expect volume.wasted_reads("/") > 0
  volume.apply([:remove_file("/a")])
  expect volume.wasted_reads("/") == 0
}

// The merge would be due at the 512th change, which is one of the group's own.
test "a group doesn't set off a merge for a folder that it removes" {
  var volume = Volume.format()
  volume.create_folder("/q")
  for number in 0..100 { volume.create_file("/q{queued(number)}", "r".repeat(100)) }
  volume.sync()
  volume = Volume.mount()
  for number in 0..100 { volume.remove_file("/q{queued(number)}") }
  for _ in 0..60 { _ = volume.list("/q") }

  steps = List.filled_by(500, number => Step.create_file(queued(number), []))
  (is_removed, writes) = (each(true, false), Device.writes)
  volume.apply(if is_removed { steps + [:remove_folder("/q")] } else { steps })
  expect (Device.writes == writes) == is_removed
}

test "large batches, or a second queue, don't put off a queue's merges"
    with Device = SimulatedDisk.new(8192) {
  drain_queues(each(0, 255, 32_702_466))
}

test "heavy listing can't make changes expensive" {
  var volume = Volume.format(buffer_size)
  for number in 0..2000 { volume.create_file(queued(number)) }
  volume.sync()

  before = Device.writes
  for number in 0..2000 {
    volume.remove_file(queued(number))
    for _ in 0..5 { _ = volume.list("/", limit: 1) }
  }

  expect 0 < Device.writes - before <= 2000 / 64
}

test "frequent syncs spread their wear over the whole disk" {
  var volume = Volume.format()
  for number in 0..1000 {
    volume.create_file(queued(number))
    volume.sync()
  }

  // Each sync writes 2 of the 64 root slots and 2 of the 960 data blocks. The rotation skips a
  // block that's still in use.
  expect Device.writes <= 4 * 1001
  expect Device.wear[..ring_size()].all(wear => 31 <= wear <= 32)
  expect Device.wear[ring_size()..].all(wear => 1 <= wear <= 3)
}

// An older version's root may first have to be copied to both of its slots.
test "a sync after a mount writes a page, an index block and one root" {
  (is_old, most) = each((false, 4), (true, 6))
  if is_old {
    with Device = OldRing {} { _ = Volume.format() }
  } else {
    _ = Volume.format()
  }

  var volume = Volume.mount()
  before = Device.writes
  volume.create_file("/a")
  volume.sync()
  expect Device.writes - before <= most
}
