// Times one mixed storm of marker files on a disk of 1 GiB. It takes the number of files, and
// prints a digest of every answer, so that two builds can be compared.

import random
import sortedruns { Entry, Node, Volume }
import sortedruns/device { Device }
import sortedruns/simulated { SimulatedDisk }

const disk_blocks = 1 << 18
const workers = 64
const short_life = 100_000
const long_life = 2_000_000

// A job's folder is removed this many jobs after it's made.
const job_life = 50

const records = "0123456789abcdefghijklmnopqrstuv"

type WrongAnswer { path: Text }

WrongAnswer is Shown {
  fn text(self) -> Text { "the volume gave a wrong answer for {@path}" }
}

// Everything about a file comes from its number, so the storm keeps no list of them.
fn mix(number: Int) -> u64 {
  var bits = (u64(number) +% 1) *% 0x9e37_79b9_7f4a_7c15
  bits = (bits ^ (bits >> 30)) *% 0xbf58_476d_1ce4_e5b9
  bits = (bits ^ (bits >> 27)) *% 0x94d0_49bb_1331_11eb
  bits ^ (bits >> 31)
}

fn record_of(number: Int) -> [u8] { records.bytes[..Int((mix(number) >> 8) % 33)] }

// Four files in five are short-lived. Those die in a shuffled order: this pairs each number with
// another in the next group of `short_life / 2`, and the file dies when that one is created.
fn is_short_lived(number: Int) -> Bool { (mix(number) >> 32) % 5 != 0 }

const group = short_life / 2

fn death_of(number: Int) -> Int {
  if not is_short_lived(number) { return number + long_life }
  (number / group + 1) * group + number % group * 7919 % group
}

// 17,679 is the inverse of 7,919 modulo the group's size.
fn paired_with(now: Int) -> Int { (now / group - 1) * group + now % group * 17_679 % group }

type Storm {
  volume: Volume,
  folders: List<Text> = List.filled_by(workers, worker => "/workers/{worker.zero_pad(2)}"),
  path: Text = "",
  rng: random.Rng = random.new(1),
  digest: u64 = 0,
}

fn Storm.name_file(edit self, number: Int) {
  bits = mix(number)
  worker = Int(bits % workers)
  @path.clear()
  if worker % 2 == 0 {
    @path.add("{@folders[worker]}/{number.zero_pad(9)}.done")
  } else {
    @path.add("{@folders[worker]}/{mix(number + (1 << 40)).hex(16)}{bits.hex(16)}")
  }
}

fn Storm.note(edit self, entries: [Entry]) {
  for entry in entries {
    size = if entry.node is :file(record) { record.size } else { 0 }
    @digest = @digest *% 31 +% entry.name.bytes.load_le64_padded() +% u64(size)
  }
}

fn Storm.remove(edit self, number: Int) {
  @name_file(number)
  @volume.remove_file(@path)
}

// Half of the lookups are for recent files, and half for any file so far.
fn Storm.look_up(edit self, now: Int) {
  number = now - @rng.below(if now % 8 == 0 { min(now, short_life) + 1 } else { now + 1 })
  @name_file(number)
  is_right = match @volume.find(@path) {
    some(:file(record)) => death_of(number) > now and record == record_of(number)
    some(:folder) => false
    none => death_of(number) <= now
  }

  if not is_right { fail WrongAnswer { path: @path } }
}

fn Storm.turn_jobs(edit self, job: Int) {
  @volume.create_folder("/jobs/{job}")
  for step in 0..10 {
    @volume.create_file("/jobs/{job}/step-{step}", record_of(job + step))
  }

  if job >= job_life { _ = @drain("/jobs/{job - job_life}") }
}

// Empties a folder from its head and removes it. Returns how many files it had.
fn Storm.drain(edit self, folder: Str) -> Int {
  var count = 0
  loop {
    batch = @volume.list(folder, limit: 16)
    if batch.is_empty() { break }
    @note(batch)
    count += batch.size
    for entry in batch { @volume.remove_file("{folder}/{entry.name}") }
  }

  @volume.remove_folder(folder)
  count
}

fn Storm.step(edit self, now: Int) {
  @name_file(now)
  @volume.create_file(@path, record_of(now))
  if now >= group and is_short_lived(paired_with(now)) { @remove(paired_with(now)) }
  if now >= long_life and not is_short_lived(now - long_life) { @remove(now - long_life) }
  if now % 4 == 0 { @look_up(now) }
  if now % 100 == 0 {
    @note(@volume.list(@folders[@rng.below(workers)], limit: 32))
  }

  if now % 1000 == 0 { @turn_jobs(now / 1000) }
  if now % 10_000 == 9999 { @volume.sync() }
}

fn run(files: Int) {
  start = Clock.monotonic()
  var storm = Storm { volume: Volume.format() }
  for folder in ["/workers", "/jobs"] { storm.volume.create_folder(folder) }
  for folder in copy storm.folders { storm.volume.create_folder(folder) }
  for now in 0..files { storm.step(now) }
  storm.volume.sync()
  Log.line("storm: {(Clock.monotonic() - start).ms()} ms, leaving {storm.volume.usage()}")

  end = Clock.monotonic()
  storm.volume = Volume.mount()
  var drained = 0
  for folder in copy storm.folders { drained += storm.drain(folder) }
  for job in storm.volume.list("/jobs") { drained += storm.drain("/jobs/{job.name}") }
  storm.volume.sync()
  Log.line("mount and drain: {(Clock.monotonic() - end).ms()} ms")
  Console.print("{drained} files were drained, and the answers' digest is {storm.digest.hex(16)}")
}

fn main() {
  files = Env.args().first()?.to_int() else 10_000_000
  var disk = SimulatedDisk.new(disk_blocks)
  with Device = edit disk { run(files) }
  Log.line("{disk.writes} block writes and {disk.reads} block reads")
}
