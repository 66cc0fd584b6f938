fn SimulatedDisk.fill_block(edit self, address: Size, byte: u8) {
  with Device = edit self { Device.write(address, List.filled(block_size, byte)) }
}

fn SimulatedDisk.block(edit self, address: Size) -> List<u8> {
  var block = List.filled(block_size, u8(0xee))
  with Device = edit self { Device.read(address, edit block) }
  block
}

test "a block reads back, and each write wears it" {
  var disk = SimulatedDisk.new(3)
  disk.fill_block(1, 7)
  disk.fill_block(1, 8)
  expect disk.block(0).all(byte => byte == 0)
  expect disk.block(1).all(byte => byte == 8)
  expect disk.wear == [0, 2, 0] and disk.writes == 2 and disk.reads == 2
}

test "a power cut keeps, loses or tears only what wasn't flushed" {
  var outcomes = Set<(u8, u8)>()
  for seed in 0..40 {
    var disk = SimulatedDisk.new(2)
    disk.fill_block(0, 1)
    disk.fill_block(1, 1)
    with Device = edit disk { Device.flush() }
    disk.fill_block(1, 2)
    disk.cut_power(seed)
    expect disk.block(0).all(byte => byte == 1)
    block = disk.block(1)
    outcomes.add((block[0], block[block_size - 1]))
  }

  expect outcomes.keys().sorted() == [(1, 1), (2, 1), (2, 2)]
}

test "a disk fails when it's told to, until it recovers" {
  var disk = SimulatedDisk.new(1)
  disk.fail_after(1)
  disk.fill_block(0, 1)
  expect disk.fill_block(0, 2) fails DeviceError { .. }
  expect disk.block(0) fails DeviceError { .. }
  disk.recover()
  disk.damage(0, 1)
  expect disk.block(0)[..3] == [1, 0xfe, 1]
}
