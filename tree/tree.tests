import random
import ../device { Device }
import ../simulated { SimulatedDisk }

with Device = SimulatedDisk.new(256)

fn key(number: Int) -> List<u8> { keys.of(u64(number / 100), number.zero_pad(4)) }

fn Tree.add(edit self, numbers: [Int]) {
  for number in numbers {
    @insert(Key.of(key(number)), 0, List.filled(199, u8.wrap(number)))
  }
}

fn Tree.drop(edit self, numbers: [Int]) {
  for number in numbers { @delete(Key.of(key(number)), 200) }
}

fn Tree.is_live(edit self, number: Int) -> Bool { @get(Key.of(key(number))) is not none }

// No test here has a key in a higher folder.
fn Tree.live_keys(edit self) -> List<List<u8>> {
  var found = List<List<u8>>()
  for folder in 0..20 {
    @each_live(u64(folder), "", (key, _) => {
      found.push(key)
      true
    })
  }

  found
}

// What each run holds for a key, from newest to oldest, whatever its filter says.
fn Tree.versions(edit self, number: Int) -> List<Version?> {
  @runs.map(each => each.get(edit @store, key(number)))
}

fn numbers(start: Int, end: Int) -> List<Int> { List.filled_by(end - start, i => start + i) }

test "an entry that dies in the buffer costs no write" {
  var tree = Tree.format(1000)
  before = Device.writes
  for number in 0..100 {
    tree.prepare_change()
    tree.add([number])
    tree.drop([number])
  }

  tree.sync()
  expect Device.writes == before
}

test "a marker stays while an older run holds its key, and goes with the last of them" {
  var tree = Tree.format(0)
  tree.add(numbers(0, 100))
  tree.sync()
  tree.add([500])
  tree.sync()
  tree.drop([7, 500])
  tree.sync()
  expect tree.versions(7) is [some(:deleted), some(:live(_))]
  expect tree.versions(500) is [none, none]

  // The key's second life ends in the buffer, or else in a merge that leaves the oldest run out.
  tree.add([7])
  if each(true, false) { tree.sync() }
  tree.drop([7])
  tree.sync()
  expect tree.versions(7) is [some(:deleted), some(:live(_))] and not tree.is_live(7)

  tree.add(numbers(1000, 1400))
  tree.sync()
  expect tree.versions(7) is [none]
}

test "purging a range drops its dead entries, and leaves the pages and markers outside it" {
  var tree = Tree.format(0)
  tree.add(numbers(0, 1000))
  tree.sync()
  tree.drop(numbers(399, 490) + [500])
  if each(true, false) { tree.sync() }

  before = Device.writes
  tree.flush(Range.in_folder(4, ""))
  expect Device.writes - before <= 8 and tree.used_blocks() > 45
  for number in 400..490 { expect tree.versions(number).all(version => version is none) }
  for number in [399, 500] { expect tree.versions(number).has(:deleted) }
  expect tree.live_keys() == (numbers(0, 399) + numbers(490, 500) + numbers(501, 1000)).map(key)
}

test "a run that's purged of every entry is gone" {
  var tree = Tree.format(0)
  tree.add(numbers(0, 100))
  tree.sync()
  tree.drop(numbers(0, 100))
  tree.flush(Range.in_folder(0, ""))
  expect tree.run_count() == 0 and tree.used_blocks() == 0 and Tree.mount(0).run_count() == 0
}

test "a tree agrees with a set through flushes, purges and mounts" (seed: u16) {
  buffer_limit = each(0, 5000)
  var tree = Tree.format(buffer_limit), rng = random.new(seed), live = Set<Int>()
  for step in 1..=400 {
    number = rng.below(200)
    tree.prepare_change()
    expect tree.is_live(number) == live.has(number)
    if live.swap_remove(number) {
      tree.drop([number])
    } else {
      tree.add([number])
      _ = live.add(number)
    }

    if step % 23 == 0 {
      (low, high) = (rng.below(200), rng.below(220))
      tree.flush(Range { low: key(low), high: key(high) })
    }

    if step % 200 == 0 {
      tree.sync()
      (used, weights) = (tree.used_blocks(), tree.runs.map(each => each.weight))
      tree = Tree.mount(buffer_limit)
      expect tree.used_blocks() == used and tree.runs.map(each => each.weight) == weights
    }
  }

  expect tree.live_keys() == live.keys().sorted().map(key)
  expect tree.live_weight() == live.size * page.weight(12, 200)
}

test "a disk that's kept at its capacity never runs out of blocks"
    with Device = SimulatedDisk.new(each(16, 40)) {
  var tree = Tree.format(each(0, 3000))
  count = tree.capacity() / page.weight(12, 200)
  for number in 0..4 * count {
    tree.prepare_change()
    if number >= count { tree.drop([number - count]) }
    tree.add([number])
  }

  expect tree.live_keys() == numbers(3 * count, 4 * count).map(key)
}

// The first few live keys of a folder, and how many bytes that adds to its waste.
fn Tree.list_head(
  edit self,
  after: [u8],
  folder: FolderId = 0,
  limit: Size = 3,
) -> (List<List<u8>>, Int) {
  var found = List<List<u8>>()
  before = @waste.get(folder)?.bytes else 0
  @each_live(folder, after, (key, _) => {
    found.push(key)
    found.size < limit
  })

  (found, (@waste.get(folder)?.bytes else 0) - before)
}

test "jumping over a folder's first gap changes neither a listing nor its waste" (seed: u16) {
  var tree = Tree.format(each(3000, 100_000))
  var rng = random.new(seed)
  var live = Set.of(numbers(0, 100))
  tree.add(numbers(0, 100))
  tree.sync()
  for _ in 0..12 {
    // Mostly the lowest names go, and now and then any name comes back.
    for number in live.keys().sorted().first_items(rng.below(30)) {
      tree.prepare_change()
      tree.drop([number])
      _ = live.swap_remove(number)
    }

    returning = rng.below(300)
    if returning < 100 and live.add(returning) { tree.add([returning]) }

    after = if rng.below(4) == 0 { rng.below(100).zero_pad(4) } else { "" }
    jumped = tree.list_head(after)
    known = replace(edit tree.bounds, Bounds.new())
    expect tree.list_head(after) == jumped
    tree.bounds = known
    expected = live.keys().sorted().filter(number => number.zero_pad(4) > after).first_items(3)
    expect jumped.0 == expected.map(key)
  }
}

// Folders 1 and 257 share a slot of the bounds, and often have more gaps than it keeps.
test "jumping over gaps anywhere in a folder changes neither a listing nor its waste" (seed: u32) {
  set_time_limit(120s)
  var tree = Tree.format(1 << 20), rng = random.new(seed), is_live = [[false; 1000]; 2]
  for _ in 0..150 {
    (side, start, kind) = (rng.below(2), rng.below(1000), rng.below(8))
    folder = u64(1 + 256 * side)
    end = min(start + rng.below([400, 3, 3, 3, 60, 60, 60, 200][kind]), 1000)
    for number in start..end {
      bytes = keys.of(folder, number.zero_pad(3))
      if replace(edit is_live[side][number], kind < 4) == (kind < 4) { continue }
      if kind < 4 { tree.insert(Key.of(bytes), 0, "") } else { tree.delete(Key.of(bytes), 1) }
    }

    if rng.below(6) == 0 { tree.sync() }
    if rng.below(30) == 0 { _ = tree.tidy() }
    (first, limit) = (rng.below(2) * rng.below(1000), 1 + rng.below([5, 1000][rng.below(2)]))
    after = if first == 0 { "" } else { (first - 1).zero_pad(3) }
    jumped = tree.list_head(after, folder, limit)
    known = replace(edit tree.bounds, Bounds.new())
    expect tree.list_head(after, folder, limit) == jumped
    tree.bounds = known
    expected = numbers(first, 1000).filter(number => is_live[side][number]).first_items(limit)
    expect jumped.0 == expected.map(number => keys.of(folder, number.zero_pad(3)))
  }
}

// Folders 1 and 257 share a slot of the bounds, and take turns at being the busier one.
test "a name is taken exactly when it's live, whatever is known of its folder's top" (seed: u16) {
  var tree = Tree.format(each(500, 100_000)), rng = random.new(seed), live = Set<List<u8>>()
  for step in 0..600 {
    is_first = (step / 200 == 1) == (rng.below(8) == 0)
    number = max(step + 2 - rng.below([3, 20, 600][rng.below(3)]), 0)
    bytes = keys.of(if is_first { 1 } else { 257 }, "{number}".pad_start(rng.below(2) * 9, '0'))
    expect tree.has(Key.of(bytes)) == live.has(bytes)
    tree.prepare_change()
    if live.swap_remove(bytes) {
      tree.delete(Key.of(bytes), 1)
    } else {
      tree.insert(Key.of(bytes), 0, "")
      _ = live.add(bytes)
    }

    if step == 400 {
      tree.sync()
      tree = Tree.mount(500)
    }
  }

  expect tree.bounds.is_above_top(Key.new(1, "a"))
  for bytes in live { expect tree.has(Key.of(bytes)) }
}

test "listings don't keep passing entries that died in the buffer" {
  // With the first name kept, the dead ones aren't at the folder's head.
  first_dropped = each(0, 1)
  var tree = Tree.format(1 << 20), passed = 0
  tree.add(numbers(0, 100))
  _ = tree.list_head("")
  tree.drop(numbers(first_dropped, 90))
  for _ in 0..50 {
    _ = tree.list_head("")
    var entries =
      tree.buffer.entries(Range { low: tree.bounds.gap_end(0, "") else key(0), high: key(100) })
    while entries.next() is not none {}
    passed += entries.gone_passed
  }

  expect passed < 100
}

// The waste is too small to be worth merging, so each check only estimates.
test "a merge's estimated writes follow its range and the runs" {
  var tree = Tree.format(1 << 20)
  tree.add(numbers(0, 20))
  tree.sync()
  tree.waste.record(Waste.at(key(0), 1))
  tree.purge_if_due()
  expect tree.estimates[0].blocks == min_flush_blocks + 2

  tree.waste.record(Waste.at(key(99), 1))
  tree.purge_if_due()
  expect tree.estimates[0].blocks == min_flush_blocks + 3

  tree.add([50])
  tree.sync()
  tree.purge_if_due()
  expect tree.estimates[0].blocks == min_flush_blocks + 3 + 2
}

test "a listing's waste weighs just the live entries that merging it would move" {
  var tree = Tree.format(1 << 20)
  tree.add(numbers(0, 100))
  tree.sync()
  tree.drop(numbers(3, 50) + numbers(52, 96))
  tree.add([3, 95])
  _ = tree.live_keys()
  expect tree.worst_listings[0].dead.range == Range { low: key(3), high: keys.after(key(95)) }
  expect tree.worst_listings[0].live_weight == [3, 50, 51, 95].size * page.weight(12, 200)

  tree.purge_if_due()
  expect tree.worst_listings.is_empty()
}

fn job(queue: Int, number: Int) -> List<u8> {
  keys.of(0, "{queue.zero_pad(2)}-{number.zero_pad(5)}")
}

// Each queue has a few pages of dead jobs, and some have a live one after those.
fn Tree.add_drained_queues(edit self, queues: Size, edit rng: random.Rng) {
  for queue in 0..queues {
    for number in 10_000..10_100 + rng.below(2) {
      @insert(Key.of(job(queue, number)), 0, List.filled(199, 0))
    }
  }

  @sync()
  for queue in 0..queues {
    for number in 10_000..10_100 { @delete(Key.of(job(queue, number)), 200) }
  }
}

test "sixteen stretches stay known, however jobs arrive around them and are taken" (seed: u32) {
  set_time_limit(120s)
  var tree = Tree.format(1 << 20), rng = random.new(seed)
  queues = [1, 2, 5, 16][rng.below(4)]
  tree.add_drained_queues(queues, edit rng)
  for _ in 0..2 { _ = tree.list_head("", limit: 1000) }

  // The jobs count up or down, below their queue's dead ones or above them.
  var arrivals = List.filled_by(queues, _ => ([5000, 20_000][rng.below(2)], [1, -1][rng.below(2)]))
  (most_in_burst, sync_gap) = ([1, 3, 30][rng.below(3)], [5, 1000][rng.below(2)])
  for _ in 0..60 {
    var arrived = List<List<u8>>()
    for _ in 0..=rng.below(3) {
      queue = rng.below(queues)
      for _ in 0..=rng.below(most_in_burst) {
        arrivals[queue].0 += arrivals[queue].1
        arrived.push(job(queue, arrivals[queue].0))
      }
    }

    for bytes in arrived { tree.insert(Key.of(bytes), 0, "") }
    for queue in 0..queues {
      dead = job(queue, 10_050)
      is_merged_away = tree.stored(Key.of(dead)) is none
      expect is_merged_away or tree.bounds.gap_end(0, keys.name(dead)) is not none
    }

    if rng.below(sync_gap) == 0 { tree.sync() }
    is_polled_empty = rng.below(4) == 0
    if not is_polled_empty { _ = tree.list_head("", limit: 1000) }
    for bytes in arrived { tree.delete(Key.of(bytes), 1) }
    if is_polled_empty { _ = tree.list_head("", limit: 1000) }
  }
}
