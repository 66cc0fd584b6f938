test depth {
  10_000, []                                       => 0
  10_000, [10_000, 10_000]                         => 0
  10_000, [10_000, 10_000, 10_000, 40_000]         => 3
  10_000, [10_000, 10_000, 10_000, 13_000, 90_000] => 4
  10_000, [90_000, 20_000]                         => 2
  100, [2000, 9000]                                => 1
}
