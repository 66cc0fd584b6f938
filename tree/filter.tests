import ./keys { Key }

test "a filter holds all of its keys, and rules out nearly all others" {
  hashes = List.filled_by(22_000, i => Key.new(1, "job-{i}").hash)
  filter = Filter.of(hashes[..2000])
  expect hashes[..2000].all(held => filter.may_hold(held))
  expect hashes[2000..].count(other => filter.may_hold(other)) < 60
}

expect not Filter.of([]).may_hold(Key.new(1, "a").hash)
