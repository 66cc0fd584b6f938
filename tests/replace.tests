// Moves that replace what's at their new path.

import sortedruns { Entry, GroupRefusal, Step, Volume }
import ../device { Device, DeviceError }
import ../simulated { SimulatedDisk }
import ./helpers { names_in, until_done }

with Device = SimulatedDisk.new(512)

fn file(name: Str, record: Str) -> Entry { Entry { name, node: :file(record.bytes) } }

test "a file replaces another, which a rename still refuses to do" {
  var volume = Volume.format(each(0, 1 << 20))
  volume.create_file("/state", "old")
  if each(false, true) { volume.sync() }
  volume.create_file("/state.tmp", "new")
  if each(false, true) { volume.sync() }
  expect volume.rename("/state.tmp", "/state") fails :exists
  volume.replace("/state.tmp", "/state")
  expect volume.list("/") == [file("state", "new")] and volume.usage().live_bytes == 23
  expect volume.replace("/state.tmp", "/state") fails :not_found
  expect volume.find("/state") == :file("new".bytes)

  // Neither of the older entries is left to come back.
  volume.remove_file("/state")
  volume.sync()
  volume = Volume.mount()
  expect volume.list("/") == [] and volume.usage().live_bytes == 0
}

test "a replace onto an unused path is a rename, and its paths are checked in the same order" {
  var volume = Volume.format()
  volume.create_file("/a", "1")
  volume.replace("/a", "/b")
  volume.replace("/b", "//b/")
  expect volume.replace("/b", "/x/y") fails :not_found
  expect volume.replace("/a", "/a") fails :not_found
  expect volume.replace("/b", "/") fails :is_root
  expect volume.replace("/a", "/") fails :not_found
  expect volume.replace("/", each("/", "/b", "/..")) fails :is_root
  expect volume.replace("/b", "/..") fails :bad_name
  expect volume.replace("/b", "/b/c") fails :not_a_folder
  expect volume.list("/") == [file("b", "1")]
}

test "a replace of an entry by itself doesn't even flush a full buffer" {
  var volume = Volume.format(0)
  volume.create_folder("/d")
  volume.create_file("/d/f", "1")
  (usage, writes) = (volume.usage(), Device.writes)
  volume.replace("/d", "d//")
  volume.replace("d//f/", "/d/f")
  expect volume.list("/d") == [file("f", "1")]
  expect volume.usage() == usage and Device.writes == writes
}

test "a folder replaces an empty one, and its paths follow it" {
  var volume = Volume.format()
  volume.create_folder("/new")
  volume.create_file("/new/x")
  volume.create_folder("/cur")
  if each(false, true) { volume.sync() }
  expect names_in(edit volume, "/new") == ["x"] and names_in(edit volume, "/cur") == []
  volume.replace("/new", "/cur")
  expect names_in(edit volume, "/") == ["cur"] and names_in(edit volume, "/cur") == ["x"]
  expect volume.usage().live_bytes == 42
  expect volume.create_file("/new/y") fails :not_found
  volume.create_file("/cur/y")
  volume.sync()
  volume = Volume.mount()
  expect names_in(edit volume, "/cur") == ["x", "y"]
}

test "an entry only replaces one of its own kind, and a folder can't go inside itself" {
  var volume = Volume.format()
  volume.create_file("/f")
  volume.create_folder("/d")
  expect volume.replace("/f", "/d") fails :is_a_folder
  expect volume.replace("/d", "/f") fails :not_a_folder
  expect volume.replace("/d", "/d/e") fails :into_itself
  volume.create_file("/d/e")
  expect volume.replace("/d", "/d/e") fails :into_itself
  expect volume.replace(each("/f", "/d/e"), "/d") fails :is_a_folder
  expect names_in(edit volume, "/") == ["d", "f"] and names_in(edit volume, "/d") == ["e"]
}

test "a folder is replaced exactly when it has no live entries, and its waste goes with it" {
  var volume = Volume.format()
  for folder in ["/new", "/cur", "/cur/inner"] { volume.create_folder(folder) }
  expect volume.replace("/cur/inner", "/cur") fails :not_empty
  for number in 0..100 { volume.create_file("/cur/{number}") }
  volume.sync()
  for number in 0..100 { volume.remove_file("/cur/{number}") }
  expect volume.replace("/new", "/cur") fails :not_empty
  expect names_in(edit volume, "/cur") == ["inner"] and volume.wasted_reads("/cur") > 0

  volume.remove_folder("/cur/inner")
  volume.replace("/new", "/cur")
  expect volume.usage().live_bytes == 26 and not volume.tidy()
  expect names_in(edit volume, "/") == ["cur"] and names_in(edit volume, "/cur") == []
}

test "a full volume can still replace a file" with Device = SimulatedDisk.new(16) {
  var volume = Volume.format(each(0, 1 << 20))
  for number in 0..=32 {
    volume.create_file("/f{number.zero_pad(2)}", "f".repeat(482))
  }

  volume.create_file("/end", "e".repeat(32))
  expect volume.usage().capacity == 16_550 and volume.usage().live_bytes == 16_550
  expect volume.replace("/end", "/ends") fails :full
  volume.replace("/end", "/f00")
  if each(false, true) {
    volume.sync()
    volume = Volume.mount()
  }

  expect volume.find("/f00") == :file("e".repeat(32).bytes) and volume.find("/end") is none
  expect volume.usage().live_bytes == 16_050
}

// After a mount, the look at the 512th change is the first whose allowance covers this merge.
test "a replace isn't a sync, and counts as one change toward merges" {
  var volume = Volume.format()
  volume.create_folder("/dead")
  for number in 0..=512 { volume.create_file("/{number}") }
  volume.create_file("/dead/lock")
  volume.sync()
  volume.remove_file("/dead/lock")
  volume.sync()
  volume = Volume.mount()
  for _ in 0..100 { expect volume.find("/dead/lock") is none }

  writes = Device.writes
  for number in 0..511 { volume.replace("/{number}", "/{number + 1}") }
  expect Device.writes == writes and volume.wasted_reads("/dead") == 100
  volume.replace("/511", "/512")
  expect volume.wasted_reads("/dead") == 0
}

test "a group publishes a file, and a refused one leaves the old file and writes nothing" {
  var volume = Volume.format(each(0, 1 << 20))
  volume.create_file("/state", "v1")
  volume.sync()
  steps: List<Step> = [:create_file("/t", "v2".bytes), :replace("/t", "/state"), :remove_file("/t")]
  writes = Device.writes
  expect volume.apply(steps) fails GroupRefusal { position: 2, refusal: :not_found }
  volume.sync()
  expect volume.find("/state") == :file("v1".bytes) and Device.writes == writes

  volume.apply(steps[..2])
  expect volume.list("/") == [file("state", "v2")]
}

test "a group replaces a folder that it has emptied, and a refused one leaves its path alone" {
  var volume = Volume.format()
  for folder in ["/new", "/cur"] { volume.create_folder(folder) }
  volume.create_file("/new/a", "new")
  volume.create_file("/cur/a", "old")
  if each(false, true) { volume.sync() }
  steps: List<Step> = [:remove_file("/cur/a"), :replace("/new", "/cur"), :create_file("/cur/b", [])]
  expect volume.apply(steps[1..]) fails GroupRefusal { position: 0, refusal: :not_empty }
  expect volume.apply([steps[0], steps[2], steps[1]]) fails GroupRefusal {
    position: 2,
    refusal: :not_empty,
  }

  expect volume.apply(steps + [:remove_folder("/new")]) fails GroupRefusal {
    position: 3,
    refusal: :not_found,
  }

  expect volume.list("/cur") == [file("a", "old")] and volume.list("/new") == [file("a", "new")]

  volume.apply(steps)
  expect names_in(edit volume, "/") == ["cur"]
    and volume.list("/cur") == [file("a", "new"), file("b", "")]
}

test "a group whose only step replaces an entry by itself leaves nothing to sync" {
  var volume = Volume.format()
  volume.create_file("/a", "1")
  volume.sync()
  writes = Device.writes
  volume.apply([:replace("/a", "a/")])
  volume.sync()
  expect volume.list("/") == [file("a", "1")] and Device.writes == writes
}

test "a power cut after any device call leaves the old file or the new one" {
  seed = each(0..8)
  (old_only, new_only) = ([file("state", "old")].list(), [file("state", "new")].list())
  both = old_only + [file("state.tmp", "new")]
  var seen = List<List<Entry>>()
  for good_calls in 0..until_done {
    var volume = Volume.format(0), is_done = false
    volume.create_file("/state", "old")
    volume.sync()
    Device.fail_after(good_calls)
    {
      volume.create_file("/state.tmp", "new")
      volume.replace("/state.tmp", "/state")
      volume.sync()
      is_done = true
    } catch DeviceError(_) {}

    Device.cut_power(seed)
    volume = Volume.mount(0)
    found = volume.list("/")
    expect found == new_only or (not is_done and (found == old_only or found == both))
    seen.push_unique(found)
    if is_done { break }
  }

  expect seen.size == 3
}

// Each name has a version in the buffer and one in a run, so deleting either may read the disk. The
// files between the names put them in different pages.
test "a replace that fails at any device call changes nothing, and can be tried again" {
  (from, to) = each(("/a", "/z"), ("/z", "/a"))
  (buffer_size, inner) = (each(0, 1 << 20), each("", "/inner"))
  for good_calls in 0..until_done {
    var volume = Volume.format(buffer_size)
    for number in 0..20 { volume.create_file("/m{number}", "r".repeat(512)) }
    for path in [from, to] { volume.create_file(path, "stale") }
    volume.sync()
    for path in [from, to] { volume.remove_file(path) }
    if inner == "" {
      volume.create_file(to, "old")
    } else {
      for path in [from, to] { volume.create_folder(path) }
    }

    volume.create_file(from + inner, "new")
    live_bytes = volume.usage().live_bytes
    var has_failed = false
    Device.fail_after(good_calls)
    volume.replace(from, to) catch DeviceError(_) { has_failed = true }
    Device.recover()
    if has_failed {
      expect volume.usage().live_bytes == live_bytes
      if good_calls % 2 == 0 {
        volume.sync()
        volume = Volume.mount(buffer_size)
      }

      expect volume.find(from + inner) == :file("new".bytes)
      expect if inner == "" { volume.find(to) == :file("old".bytes) } else { volume.list(to) == [] }
      volume.replace(from, to)
    }

    expect volume.find(from) is none and volume.find(to + inner) == :file("new".bytes)
    if not has_failed {
      expect good_calls > 0
      return
    }
  }
}
