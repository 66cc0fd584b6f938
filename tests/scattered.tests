// Compares a volume with its model through random calls on a few names, with failures and cuts.

import random
import sortedruns { Volume }
import ../device { Device, DeviceError }
import ../simulated { SimulatedDisk }
import ./comparing { apply_both, contents, empty_model, group_of }
import ./model { Change, Model }

with Device = SimulatedDisk.new(96)

const folders: List<Text> = ["/a", "/b", "/a/a", "/a/b", "/a/a/a"]

// "/a" gets many files, so that it spans pages. The other folders get few, so that they empty.
fn random_path(edit rng: random.Rng) -> Text {
  match rng.below(10) {
    0..=5 => "/a/{rng.below(60)}"
    6 | 7 => "{folders[rng.below(folders.size)]}/{rng.below(2)}"
    else => folders[rng.below(folders.size)]
  }
}

fn random_change(edit rng: random.Rng) -> Change {
  folder = folders[rng.below(folders.size)]
  path = random_path(edit rng)
  record = List.filled(rng.below(5) * 128, u8(rng.below(256)))
  match rng.below(27) {
    0..=7 => :create(path, :file(record))
    8..=13 => :remove_file(path)
    14..=16 => :create(folder, :folder)
    17 | 18 => :remove_folder(folder)
    19 => :update(path, record)
    20 | 21 => :rename(path, random_path(edit rng))
    22 | 23 => :replace(path, random_path(edit rng))
    24 => :replace(folder, folders[rng.below(folders.size)])
    25 => :sync
    else => :tidy
  }
}

fn random_change_or_group(edit rng: random.Rng, model: Model) -> Change {
  if rng.below(2) == 0 { return random_change(edit rng) }
  changes = List.filled_by(rng.below(40), _ => random_change(edit rng))
  group_of(edit rng, model, changes)
}

test "a volume agrees with a map of paths" (seed: u32) {
  set_time_limit(120s)
  var rng = random.new(seed)
  var volume = Volume.format([0, 2000, 20_000][rng.below(3)]), model = empty_model(volume)
  for _ in 0..60 {
    for _ in 0..10 { apply_both(edit volume, edit model, random_change(edit rng)) }

    folder = folders[rng.below(folders.size)]
    if model.nodes.get(folder) != :folder { continue }
    (after, limit) = ("{rng.below(60)}", rng.below(9))
    all = model.list(folder)
    expect volume.list(folder) == all
    expect volume.list(folder, after, limit) == all.filter(e => e.name > after).first_items(limit)
  }

  volume.sync()
  volume = Volume.mount()
  expect contents(edit volume) == model
}

test "a failed call changes nothing, and a crash goes back no further than the last sync" (
  seed: u32,
) {
  set_time_limit(120s)
  fail_and_crash(seed, has_groups: false)
}

// The smaller disk is often full.
test "whatever fails, a volume shows all of a group or none of it" (seed: u32)
    with Device = SimulatedDisk.new([16, 96][seed % 2]) {
  set_time_limit(120s)
  fail_and_crash(seed, has_groups: true)
}

fn fail_and_crash(seed: u32, has_groups: Bool) {
  var rng = random.new(seed)
  buffer_size = [0, 2000, 20_000][rng.below(3)]
  var volume = Volume.format(buffer_size), model = empty_model(volume)
  var since_sync: List<Model> = [model]
  for _ in 0..30 {
    Device.fail_after(rng.below(50))
    for _ in 0..20 {
      change = if has_groups {
        random_change_or_group(edit rng, model)
      } else {
        random_change(edit rng)
      }

      apply_both(edit volume, edit model, change) catch DeviceError(_) { break }
      if change is :sync { since_sync.clear() }
      since_sync.push(model)
    }

    Device.recover()

    // Carry on, or restart the program, or cut the power too.
    ending = rng.below(3)
    if ending == 0 {
      expect contents(edit volume) == model
      continue
    }

    if ending == 2 { Device.cut_power(rng.below(1000)) }
    volume = Volume.mount(buffer_size)
    model = contents(edit volume)
    expect since_sync.has(model)
    if ending == 2 { since_sync = [model] }
  }
}
