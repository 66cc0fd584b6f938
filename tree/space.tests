test "blocks are handed out in rotation, and a released one waits for the commit" {
  var space = Space.new(4, 2)
  expect space.adopt(3) and not space.adopt(3) and not space.adopt(4) and not space.adopt(-1)
  expect space.allocate() == 2 and space.allocate() == 0
  space.release(3)
  expect space.allocate() == 1 and space.allocate() is none
  space.commit()
  expect space.used() == 3 and space.allocate() == 3
}

test "a rollback frees what was allocated, and keeps what was released" {
  var space = Space.new(2, 0)
  expect space.adopt(0) and space.allocate() == 1
  space.release(0)
  space.roll_back()
  space.commit()
  expect space.used() == 1 and space.allocate() == 1 and space.allocate() is none
}
