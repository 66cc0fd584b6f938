test "a filter holds all of its keys, and rules out nearly all others" {
  hashes = List.filled_by(22_000, i => hash(keys.of(1, "job-{i}")))
  filter = Filter.of(hashes[..2000])
  expect hashes[..2000].all(held => filter.may_hold(held))
  expect hashes[2000..].count(other => filter.may_hold(other)) < 60
}

expect not Filter.of([]).may_hold(hash(keys.of(1, "a")))
