// Times storms of marker files, and counts their wear. It takes the number of files in each.

import sortedruns { Volume }
import sortedruns/device { Device }
import sortedruns/simulated { SimulatedDisk }

type Storm = short_lived | long_lived | scattered | queue | small_folders

type Failed { storm: Storm }

Failed is Shown {
  fn text(self) -> Text {
    "{@storm.name} left the wrong files, or took over 0.1 writes a file"
  }
}

fn ordered_path(number: Int) -> Text { "/jobs/{number.zero_pad(9)}.done" }

// The multiplier is odd, so different numbers have different names.
fn scattered_path(number: Int) -> Text {
  "/jobs/{(u64(number) *% 0x9e37_79b9_7f4a_7c15).hex(16)}.done"
}

// Returns how many files should be left.
fn churn(edit volume: Volume, files: Int, lifetime: Int, path: fn(Int) -> Text) -> Int {
  for number in 0..files {
    volume.create_file(path(number))
    if number >= lifetime { volume.remove_file(path(number - lifetime)) }
  }

  min(files, lifetime)
}

// Fills a folder, and then drains it by listing its first few names again and again.
fn drain_queue(edit volume: Volume, files: Int) -> Int {
  for number in 0..files { volume.create_file(ordered_path(number)) }
  loop {
    batch = volume.list("/jobs", limit: 16)
    if batch.is_empty() { return 0 }
    for entry in batch { volume.remove_file("/jobs/{entry.name}") }
  }
}

// Each folder gets 10 files, and is emptied and removed 10,000 folders later.
fn churn_folders(edit volume: Volume, files: Int) -> Int {
  lifetime = 10_000
  for number in 0..files / 10 {
    volume.create_folder("/jobs/{number}")
    for step in 0..10 { volume.create_file("/jobs/{number}/step-{step}") }
    if number < lifetime { continue }
    folder = "/jobs/{number - lifetime}"
    for entry in volume.list(folder) { volume.remove_file("{folder}/{entry.name}") }
    volume.remove_folder(folder)
  }

  min(files / 10, lifetime)
}

fn run(storm: Storm, files: Int) -> Int {
  var volume = Volume.format()
  volume.create_folder("/jobs")
  left = match storm {
    :short_lived => churn(edit volume, files, 100_000, ordered_path)
    :long_lived => churn(edit volume, files, files, ordered_path)
    :scattered => churn(edit volume, files, files / 4, scattered_path)
    :queue => drain_queue(edit volume, files)
    :small_folders => churn_folders(edit volume, files)
  }

  volume.sync()
  left
}

fn count_after_mount() -> Int {
  var volume = Volume.mount(), count = 0, after = ""
  loop {
    piece = volume.list("/jobs", after, 10_000)
    last = piece.last() else return count
    count += piece.size
    after = last.name
  }
}

fn ratio(total: Int, files: Int, places: Size) -> Text {
  (F64(total) / F64(files)).to_fixed(places)
}

fn measure(storm: Storm, files: Size) {
  var disk = SimulatedDisk.new(files / 32 + 1024)
  start = Clock.monotonic()
  left = with Device = edit disk { run(storm, files) }
  time = Clock.monotonic() - start
  Console.print(
    "{storm.name.pad_end(14)} {ratio(disk.writes, files, 4)} writes, "
      + "{ratio(disk.reads, files, 3)} reads and {ratio(time.micros(), files, 2)} us a file"
  )

  remount = Clock.monotonic()
  listed = with Device = edit disk { count_after_mount() }
  Console.print(
    "{"".pad_end(14)} mounted and listed {listed} in {(Clock.monotonic() - remount).ms()} ms"
  )
  if listed != left or disk.writes > files / 10 { fail Failed { storm } }
}

fn main() -> u8 {
  files = Size.of(Env.args().first()?.to_int() else 0) else 0
  if files < 1000 {
    Log.line("usage: bench FILES, with at least 1000 files")
    return 2
  }

  for storm in Storm.all { measure(storm, files) }
  0
}
