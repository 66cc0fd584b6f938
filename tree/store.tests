import ../simulated { SimulatedDisk }

with Device = SimulatedDisk.new(16)

fn filled(byte: u8) -> List<u8> { List.filled(block_size, byte) }

test "a store opens at its last commit, however often the ring has gone round" {
  expect Store.open() fails :not_formatted
  var store = Store.format("empty")
  for round in 0..7 {
    store.begin()
    store.commit("round {round}")
    expect Store.open().contents() == "round {round}".bytes
  }

  _ = Store.format("again")
  expect Store.open().contents() == "again".bytes
}

test "a damaged block is reported, and one damaged root loses nothing" {
  var store = Store.format("old")
  ref = store.write(filled(1))
  store.commit("new")
  Device.damage(each(0..4), 20)
  store = Store.open()
  expect store.contents() == "new".bytes
  Device.damage(ref.address, 9)
  expect store.read(ref) fails :damaged
  Device.damage(ref.address, 9)
  expect store.adopt(ref) == filled(1)
  expect store.adopt(ref) fails :damaged
}

test "a commit that failed is never found once the next change has begun" {
  var store = Store.format("old")
  _ = store.write(filled(1))
  Device.fail_after(each(0..4))
  expect store.commit("new") fails DeviceError { .. }
  Device.recover()
  store.begin()
  Device.cut_power(each(0..5))
  expect Store.open().contents() == "old".bytes and store.used_blocks() == 0
}

test "a commit can't use more than half of the data blocks" {
  var store = Store.format("")
  for _ in 0..7 { _ = store.write(filled(1)) }
  expect store.commit("") fails Crowded {}
  for _ in 7..12 { _ = store.write(filled(1)) }
  expect store.write(filled(1)) fails Crowded {}
}

test "a tiny disk is refused" with Device = SimulatedDisk.new(15) {
  expect Store.format("") fails :wrong_size
}

// One write reaches the disk and still reports a failure, which SimulatedDisk's never do.
type LostReply { writes_before: Int }

LostReply is Device {
  forward block_count, read, flush

  fn write(edit self, address: Size, block: [u8]) fails DeviceError {
    Device.write(address, block)
    @writes_before -= 1
    if @writes_before == -1 { fail DeviceError { reason: "no reply" } }
  }
}

test "a failed commit is replaced even if the write that failed got through" {
  var store = Store.format("old")
  with Device = LostReply { writes_before: each(0, 1) } {
    expect store.commit("new") fails DeviceError { .. }
  }

  store.begin()
  expect Store.open().contents() == "old".bytes
}

test "a commit that's found after a restart is durable once the next change has begun" {
  var store = Store.format("old")
  Device.fail_after(3)
  expect store.commit("new") fails DeviceError { .. }
  Device.recover()
  store = Store.open()
  expect store.contents() == "new".bytes
  store.begin()
  Device.cut_power(each(0..20))
  expect Store.open().contents() == "new".bytes
}

test "a read that fails leaves no wrong block in the cache" with Device = SimulatedDisk.new(1024) {
  var store = Store.format("")
  refs = List.filled_by(cache_size + 1, i => store.write(filled(u8(i % 7))))
  expect store.read(refs[0]) == filled(0)
  Device.damage(refs[cache_size].address, 9)
  expect store.read(refs[cache_size]) fails :damaged
  expect store.read(refs[0]) == filled(0)
}
