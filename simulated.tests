fn fill_block(edit disk: SimulatedDisk, address: Size, byte: u8) {
  with Device = edit disk { Device.write(address, List.filled(block_size, byte)) }
}

fn read_block(edit disk: SimulatedDisk, address: Size) -> List<u8> {
  var block = List.filled(block_size, u8(0xee))
  with Device = edit disk { Device.read(address, edit block) }
  block
}

test "a block reads back, and each write wears it" {
  var disk = SimulatedDisk.new(3)
  fill_block(edit disk, 1, 7)
  fill_block(edit disk, 1, 8)
  expect read_block(edit disk, 0).all(byte => byte == 0)
  expect read_block(edit disk, 1).all(byte => byte == 8)
  expect disk.wear == [0, 2, 0] and disk.writes == 2 and disk.reads == 2
}

test "a power cut keeps, loses or tears only what wasn't flushed" {
  var outcomes = Set<(u8, u8)>()
  for seed in 0..40 {
    var disk = SimulatedDisk.new(2)
    fill_block(edit disk, 0, 1)
    fill_block(edit disk, 1, 1)
    with Device = edit disk { Device.flush() }
    fill_block(edit disk, 1, 2)
    disk.cut_power(seed)
    expect read_block(edit disk, 0).all(byte => byte == 1)
    block = read_block(edit disk, 1)
    outcomes.add((block[0], block[block_size - 1]))
  }

  expect outcomes.keys().sorted() == [(1, 1), (2, 1), (2, 2)]
}

test "a disk fails when it's told to, until it recovers" {
  var disk = SimulatedDisk.new(1)
  disk.fail_after(1)
  fill_block(edit disk, 0, 1)
  expect fill_block(edit disk, 0, 2) fails DeviceError { .. }
  expect read_block(edit disk, 0) fails DeviceError { .. }
  disk.recover()
  disk.damage(0, 1)
  expect read_block(edit disk, 0)[..3] == [1, 0xfe, 1]
}

test "a power cut goes back to the flush, however often a block was written since" {
  var disk = SimulatedDisk.new(40)
  for round in 1..=3 {
    for address in 0..40 { fill_block(edit disk, address, u8(50 * round + address)) }
    with Device = edit disk { Device.flush() }
  }

  for byte in 1..=2 {
    for address in 0..40 { fill_block(edit disk, address, u8(byte)) }
  }

  disk.cut_power(1)
  for address in 0..40 {
    expect read_block(edit disk, address).all(byte => byte == 2 or byte == 150 + address)
  }
}
