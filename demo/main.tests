test "workers that share a volume lose none of each other's changes"
    with Device = SimulatedDisk.new(64) {
  simulate(only: [], () => storm(250, 2))
  var volume = Volume.mount()
  expect volume.list("/running").map(entry => entry.name)
    == [0, 1, 2, 3].flat_map(worker => ["{worker}-000248", "{worker}-000249"])
}
