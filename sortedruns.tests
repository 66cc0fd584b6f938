import ./device { Device }
import ./simulated { SimulatedDisk }
import ./tests/helpers { names_in }

with Device = SimulatedDisk.new(64)

test "a listing has each live name once, in order, wherever its versions are" {
  var volume = Volume.format(each(0, default_buffer_size))
  volume.create_folder("/jobs")
  volume.create_folder("/next")
  volume.create_file("/next/a")
  for name in ["é", "b", "ab", "a", "B"] { volume.create_file("/jobs/{name}", "first") }
  volume.sync()
  volume.remove_file("/jobs/ab")
  volume.remove_file("/jobs/b")
  volume.create_file("/jobs/b", "second")

  expect names_in(edit volume, "/jobs") == ["B", "a", "b", "é"]
  expect names_in(edit volume, "/jobs", after: "a", limit: 1) == ["b"]
  expect names_in(edit volume, "/jobs", after: "z".repeat(300)) == ["é"]
  expect names_in(edit volume, "/jobs", limit: 0) == []
  expect volume.find("jobs//b") == :file("second".bytes) and volume.find("/jobs/") == :folder
  expect volume.find("/jobs/ab") is none and volume.find("/nowhere/a") is none
  expect volume.find("/") == :folder
}

test "a folder can be removed once its last entry is, and its path then leads nowhere" {
  var volume = Volume.format()
  volume.create_folder("/jobs")
  volume.create_file("/jobs/a")
  if each(true, false) { volume.sync() }
  expect volume.remove_folder("/jobs") fails :not_empty
  volume.remove_file("/jobs/a")
  if each(true, false) { volume.sync() }
  volume.remove_folder("/jobs")
  expect volume.create_file("/jobs/b") fails :not_found
  volume.create_folder("/jobs")
  expect names_in(edit volume, "/jobs") == []
}

test "a removed folder is gone under every spelling of its path" {
  spellings: List<Text> = ["/a/b", "a/b", "//a//b/", "a/b//"]
  var volume = Volume.format()
  volume.create_folder("/a")
  volume.create_folder("/a/b")
  for spelling in spellings { expect volume.find("{spelling}/file") is none }
  volume.remove_folder(spellings[each(0..4)])
  for spelling in spellings {
    expect volume.create_file("{spelling}/file") fails :not_found
    expect volume.list(spelling) fails :not_found
  }
}

test "a renamed folder takes its entries along, and can't go inside itself" {
  var volume = Volume.format()
  volume.create_folder("/a")
  volume.create_folder("/a/b")
  volume.create_file("/a/b/file", "old")
  volume.sync()
  expect volume.rename("/a", each("/a/c", "a//b/c/")) fails :into_itself
  expect volume.rename("/a", "/a") fails :exists
  volume.rename("/a", "/ab")
  volume.update_file("/ab/b/file", "new")
  expect volume.find("/a/b/file") is none and volume.find("/ab/b/file") == :file("new".bytes)
}

test "a mount finds what was synced, and gives new folders new ids" {
  expect Volume.mount() fails :not_formatted
  var volume = Volume.format()
  volume.create_folder("/old")
  volume.create_file("/old/kept")
  volume.sync()
  usage = volume.usage()
  volume.create_file("/old/lost")

  volume = Volume.mount()
  expect volume.usage() == usage and usage.live_bytes == (15 + 3 + 8) + (15 + 4)
  volume.create_folder("/new")
  expect names_in(edit volume, "/old") == ["kept"] and names_in(edit volume, "/new") == []
}

test "a call that makes no sense is refused" {
  var volume = Volume.format()
  volume.create_folder("/folder")
  volume.create_file("/file")
  expect volume.create_file("/folder") fails :exists
  expect volume.create_folder("/file") fails :exists
  expect volume.create_file("/file/a") fails :not_a_folder
  expect volume.list("/file") fails :not_a_folder
  expect volume.remove_folder("/file") fails :not_a_folder
  expect volume.remove_file("/folder") fails :is_a_folder
  expect volume.remove_file("/other") fails :not_found
  expect volume.remove_folder(each("", "/")) fails :is_root
  expect volume.create_file(each("/..", "/./a", "/a\0b", "n".repeat(256))) fails :bad_name
  expect volume.create_file("/a", "r".repeat(513)) fails :record_too_large
  expect volume.update_file("/file", "r".repeat(513)) fails :record_too_large
  expect names_in(edit volume, "/") == ["file", "folder"]
}

test "a full volume refuses new files, and can still be emptied and filled again" {
  (name_size, record_size) = each((4, 100), (255, 512))
  record = List.filled(record_size, u8(1))
  var volume = Volume.format(each(0, 10_000, default_buffer_size))
  count = volume.usage().capacity / (15 + name_size + record_size)
  for _ in 0..2 {
    for i in 0..count { volume.create_file("{i}".pad_end(name_size), record) }
    expect volume.create_file("x".pad_end(name_size), record) fails :full
    volume.sync()
    for i in 0..count { volume.remove_file("{i}".pad_end(name_size)) }
  }

  expect names_in(edit volume, "/") == [] and volume.usage().live_bytes == 0
}

// A page is just too small for six of these files.
test "a volume can be filled and emptied with entries that pack badly"
    with Device = SimulatedDisk.new(each(16, 64, 256)) {
  var volume = Volume.format(each(0, default_buffer_size))
  count = volume.usage().capacity / (15 + 165 + 512)
  for i in 0..count {
    volume.create_file(i.zero_pad(3).pad_end(165), "r".repeat(512))
  }

  volume.sync()
  volume = Volume.mount(0)
  expect volume.list("/").size == count
  for entry in volume.list("/") { volume.remove_file(entry.name) }
  volume.sync()
}

// Syncs this many files in a new folder, and then removes all but the last.
fn Volume.litter(edit self, folder: Str, count: Size) {
  @create_folder(folder)
  for i in 0..count { @create_file("{folder}/{i.zero_pad(4)}", "r".repeat(100)) }
  @sync()
  for i in 0..count - 1 { @remove_file("{folder}/{i.zero_pad(4)}") }
}

test "the folder that wastes the most reads is tidied first, and not the one with most dead entries"
    with Device = SimulatedDisk.new(512) {
  var volume = Volume.format()
  volume.litter("/unread", 2000)
  volume.litter("/quiet", 300)
  volume.litter("/busy", 100)
  expect not volume.tidy()

  _ = volume.list("/quiet")
  for _ in 0..10 { _ = volume.list("/busy") }
  expect volume.wasted_reads("/quiet") == 9 and volume.wasted_reads("/busy") == 26

  expect volume.tidy() and names_in(edit volume, "/busy") == ["0099"]
  expect volume.wasted_reads("/quiet") == 9 and volume.wasted_reads("/busy") == 0
  expect volume.tidy() and names_in(edit volume, "/quiet") == ["0299"]
  expect volume.wasted_reads("/quiet") == 0 and not volume.tidy()
}

test "looking up a deleted name wastes a read" {
  var volume = Volume.format()
  volume.litter("/locks", 100)
  volume.sync()
  for _ in 0..3 { expect volume.find("/locks/0007") is none }
  expect volume.wasted_reads("/locks") == 3
  expect volume.tidy() and volume.find("/locks/0007") is none
}

test "a full volume refuses only the changes that would take more room" {
  var volume = Volume.format()
  capacity = volume.usage().capacity
  for i in 0..capacity / 120 - 1 { volume.create_file(i.zero_pad(5), "r".repeat(100)) }
  rest = capacity - volume.usage().live_bytes - 16
  volume.create_file("a", "r".repeat(rest))
  expect volume.update_file("a", "r".repeat(rest + 1)) fails :full
  expect volume.rename("a", "ab") fails :full
  volume.rename("a", "b")
  volume.update_file("b", "s".repeat(rest))
  volume.sync()
  expect volume.usage().live_bytes == capacity
}

// Ids 1 and 257 share a slot of the bounds.
test "one folder's stretch of dead names hides nothing in another" {
  var volume = Volume.format()
  for i in 0..=256 { volume.create_folder("/f{i}") }
  for i in 0..40 { volume.create_file("/f0/n{i.zero_pad(2)}") }
  volume.create_file("/f256/a")
  volume.sync()
  for i in 0..30 { volume.remove_file("/f0/n{i.zero_pad(2)}") }

  expect names_in(edit volume, "/f0") == List.filled_by(10, i => "n{30 + i}")
  expect names_in(edit volume, "/f256") == ["a"]
  expect volume.remove_folder("/f256") fails :not_empty
}

// The refusals make the folder busy enough for its top to be found, wherever "z" is by then.
test "a folder's highest name is still taken once its top is known" {
  var volume = Volume.format()
  volume.create_folder("/j")
  for i in 0..40 { volume.create_file("/j/n{i.zero_pad(2)}") }
  if each(true, false) { _ = volume.list("/j") }
  volume.create_file("/j/z")
  if each(true, false) { _ = volume.list("/j") }
  if each(true, false) { volume.sync() }

  for _ in 0..40 { expect volume.create_file("/j/n00") fails :exists }
  expect volume.create_file("/j/z") fails :exists
}

// Makes changes that cost no write, until they set off a merge.
fn Volume.churn_until_merge(edit self) {
  before = Device.writes
  for _ in 0..1000 {
    @create_file("/scratch")
    @remove_file("/scratch")
    if Device.writes > before { return }
  }

  panic("nothing was merged")
}

test "the merges that changes set off go from the most wasteful folder to the least"
    with Device = SimulatedDisk.new(512) {
  worst_first: List<Text> = each(["/a", "/b", "/c"], ["/c", "/b", "/a"], ["/b", "/c", "/a"])
  var volume = Volume.format()
  volume.litter("/unread", 2000)
  for folder in ["/a", "/b", "/c"] { volume.litter(folder, 100) }
  for rank, folder in worst_first {
    for _ in 0..60 - 15 * rank { _ = volume.list(folder) }
  }

  for merged in 1..=3 {
    volume.churn_until_merge()
    expect worst_first.filter(folder => volume.wasted_reads(folder) > 0) == worst_first[merged..]
  }
}
