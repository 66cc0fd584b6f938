// What the benchmarks measure, and how they judge it.

import sortedruns/simulated { SimulatedDisk }

pub data Cost { time: Duration, reads: Int, writes: Int }

Cost is Shown {
  fn text(self) -> Text { "{@time.ms()} ms, {@reads} reads and {@writes} writes" }
}

// `work` is handed the disk, to make it its Device.
pub fn Cost.of<E>(edit disk: SimulatedDisk, work: fn(edit SimulatedDisk) fails E) -> Cost {
  (start, reads, writes) = (Clock.monotonic(), disk.reads, disk.writes)
  work(edit disk)
  Cost { time: Clock.monotonic() - start, reads: disk.reads - reads, writes: disk.writes - writes }
}

// Whether some work took over a tenth more writes than it's compared with.
pub fn is_over_a_tenth_more(writes: Int, than: Int) -> Bool { 10 * writes > 11 * than }
