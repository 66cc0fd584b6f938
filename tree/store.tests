import random
import ../simulated { SimulatedDisk }
import ../tests/devices { DryRun, Tear }

with Device = SimulatedDisk.new(16)

fn filled(byte: u8) -> List<u8> { List.filled(block_size, byte) }

fn Store.commit_calls(self) -> Size {
  var run = DryRun {}, twin = copy self
  with Device = edit run { twin.commit("") }
  run.calls
}

// Both copies of the root are written, but the flush after them fails.
fn Store.fail_commit_at_its_end(edit self, contents: [u8]) {
  Device.fail_after(@commit_calls() - 1)
  expect @commit(contents) fails DeviceError { .. }
  Device.recover()
}

test "a store opens at its last commit, however often the ring has gone round" {
  expect Store.open() fails :not_formatted
  var store = Store.format("empty")
  for round in 0..7 {
    store.roll_back_and_sync()
    store.commit("round {round}")
    expect Store.open().contents() == "round {round}".bytes
  }

  _ = Store.format("again")
  expect Store.open().contents() == "again".bytes
}

test "a damaged block is reported, and one damaged root loses nothing" {
  var store = Store.format("old")
  ref = store.write(filled(1))
  store.commit("new")
  Device.damage(each(0..4), 20)
  store = Store.open()
  expect store.contents() == "new".bytes
  Device.damage(ref.address, 9)
  expect store.read(ref) fails :damaged
  Device.damage(ref.address, 9)
  expect store.adopt(ref) == filled(1)
  expect store.adopt(ref) fails :damaged
}

test "a commit that failed is never found once the next change has begun" {
  var store = Store.format("old")
  _ = store.write(filled(1))
  Device.fail_after(each(0..store.commit_calls()))
  expect store.commit("new") fails DeviceError { .. }
  Device.recover()
  store.roll_back_and_sync()
  Device.cut_power(each(0..5))
  expect Store.open().contents() == "old".bytes and store.used_blocks() == 0
}

test "a commit can't use more than half of the data blocks" {
  var store = Store.format("")
  for _ in 0..7 { _ = store.write(filled(1)) }
  expect store.commit("") fails Crowded {}
  for _ in 7..12 { _ = store.write(filled(1)) }
  expect store.write(filled(1)) fails Crowded {}
}

test "a tiny disk is refused" with Device = SimulatedDisk.new(15) {
  expect Store.format("") fails :wrong_size
}

test "a failed commit is replaced even if the write that failed got through" {
  var store = Store.format("old")
  with Device = Tear { writes_before: each(0, 1) } {
    expect store.commit("new") fails DeviceError { .. }
  }

  store.roll_back_and_sync()
  expect Store.open().contents() == "old".bytes
}

test "a commit that's found after a restart is durable once the next change has begun" {
  var store = Store.format("old")
  store.fail_commit_at_its_end("new")
  store = Store.open()
  expect store.contents() == "new".bytes
  store.roll_back_and_sync()
  Device.cut_power(each(0..20))
  expect Store.open().contents() == "new".bytes
}

// The damage stands for torn writes that are lost after the store is opened.
test "a failed commit that was hidden from the mount is replaced too" {
  var store = Store.format("old")
  store.fail_commit_at_its_end("new")
  for slot in [0, 2] { Device.damage(slot, 20) }
  store = Store.open()
  for slot in [0, 2] { Device.damage(slot, 20) }
  expect store.contents() == "old".bytes and Store.open().contents() == "new".bytes
  store.roll_back_and_sync()
  expect Store.open().contents() == "old".bytes
}

test "a read that fails leaves no wrong block in the cache" with Device = SimulatedDisk.new(1024) {
  var store = Store.format("")
  refs = List.filled_by(cache_size + 1, i => store.write(filled(u8(i % 7))))
  expect store.read(refs[0]) == filled(0)
  Device.damage(refs[cache_size].address, 9)
  expect store.read(refs[cache_size]) fails :damaged
  expect store.read(refs[0]) == filled(0)
}

type Version = current | older

fn Version.sync(self, edit store: Store, change: [u8]?) {
  if self == :older { return ring.old_sync(edit store.ring, change) }
  store.roll_back_and_sync()
  if change is some(contents) { store.commit(contents) }
}

fn Version.sync_calls(self, store: Store, change: [u8]?) -> Size {
  var run = DryRun {}, twin = copy store
  with Device = edit run { @sync(edit twin, change) }
  run.calls
}

// A store that's used through failures, and what a restart may find in it.
type History { store: Store, rng: random.Rng, since_sync: List<List<u8>>, sync_count: Int = 0 }

// Tries a sync, with or without a change. Then the program may restart, with or without a cut.
fn History.step(edit self, contents: [u8], version: Version) {
  change: [u8]? = if @rng.below(4) > 0 { contents } else { none }
  if change is not none { @since_sync.push(contents) }

  // About half of the syncs fail, and any call is as likely to as another.
  Device.fail_after(@rng.below(2 * version.sync_calls(@store, change) + 1))
  _ = {
    version.sync(edit @store, change)
    @since_sync = [@store.contents().list()]
    @sync_count += 1
  } catch DeviceError(_) {}

  Device.recover()
  ending = @rng.below(3)
  if ending == 2 { Device.cut_power(@rng.below(1000)) }
  if ending > 0 { @store = Store.open() }
  @expect_synced()
}

fn History.expect_synced(self) { expect @since_sync.has(Store.open().contents()) }

fn History.expect_synced_through_damage(self) {
  for first in 0..@store.data_start() {
    for address in [first, first + 1] { Device.damage(address, 20) }
    @expect_synced()
    for address in [first, first + 1] { Device.damage(address, 20) }
  }
}

// The shortest rings are the likeliest, since a commit there overwrites a root that's still recent.
fn block_count_for(seed: u32) -> Size { [16, 16, 100, 128, 170, 400][seed % 6] }

test "no series of failures and cuts leaves a sync at the mercy of two neighbouring blocks" (
  seed: u32,
) with Device = SimulatedDisk.new(block_count_for(seed)) {
  set_time_limit(120s)
  var history = History { store: Store.format(""), rng: random.new(seed), since_sync: [[]] }
  for round in 0..30 {
    history.step("{round}", :current)
    history.expect_synced_through_damage()
  }
}

fn old_store() -> Store { Store.new(ring.old_format()) }

fn old_history(seed: u32) -> History {
  var history = History { store: old_store(), rng: random.new(seed), since_sync: [[]] }
  for round in 0..history.rng.below(20) { history.step("old {round}", :older) }

  History { ..history, store: Store.open(), sync_count: 0 }
}

test "an older version's store survives any cut, and any two neighbours after a sync" (seed: u32)
    with Device = SimulatedDisk.new(block_count_for(seed)) {
  set_time_limit(120s)
  var history = old_history(seed)
  for round in 0..6 {
    history.step("{round}", :current)
    if history.sync_count > 0 { history.expect_synced_through_damage() }
  }
}

test "a format that's cut short leaves an older version's store, or the new one" (seed: u32)
    with Device = SimulatedDisk.new(block_count_for(seed)) {
  var history = old_history(seed)
  history.since_sync.push("formatted")
  var run = DryRun {}
  with Device = edit run { _ = Store.format("formatted") }

  // A format starts by reading the ring, and a failure there changes nothing.
  reads = history.store.data_start()
  Device.fail_after(reads + history.rng.below(run.calls - reads + 1))
  _ = Store.format("formatted") catch DeviceError(_) { history.store }
  Device.cut_power(history.rng.below(1000))
  history.expect_synced()
}

test "a sync settles a failed commit that an older version had half replaced"
    with Device = SimulatedDisk.new(each(16, 100)) {
  var store = old_store()
  for _ in 0..each(0..3) { Version.older.sync(edit store, "kept".bytes) }

  // The commit fails at its last flush, and its replacement at the write before that.
  Device.fail_after(Version.older.sync_calls(store, "failed".bytes) - 1)
  expect Version.older.sync(edit store, "failed".bytes) fails DeviceError { .. }
  Device.recover()
  Device.fail_after(Version.older.sync_calls(store, none) - 2)
  expect Version.older.sync(edit store, none) fails DeviceError { .. }
  Device.recover()

  store = Store.open()
  Version.current.sync(edit store, none)
  History {
    since_sync: [store.contents()],
    store,
    rng: random.new(0),
  }.expect_synced_through_damage()
}
