// Runs random calls on a volume, and on a plain map of paths that's written from the spec's words.

import random
import sortedruns { Entry, Node, Refusal, Volume }
import ../device { Device, DeviceError }
import ../simulated { SimulatedDisk }

with Device = SimulatedDisk.new(96)

type Change =
  | create(Text, Node)
  | remove_file(Text)
  | remove_folder(Text)
  | update(Text, List<u8>)
  | rename(Text, Text)
  | sync
  | tidy

// Holds each live path, such as "/a/b", apart from the root's, which is "".
type Model { nodes: Map<Text, Node> = Map() }

fn parent(path: Str) -> Str { path.cut_last('/').0 }

fn moved(path: Str, from: Str, to: Str) -> Text {
  if "{path}/".starts_with("{from}/") { to + path[from.size..] } else { path }
}

fn Model.list(self, folder: Str) -> List<Entry> {
  paths = @nodes.keys().filter(path => parent(path) == folder).sorted()
  paths.map(path => Entry { name: path[folder.size + 1..], node: @nodes[path] })
}

fn Model.check_folder(self, path: Str) fails Refusal {
  if path == "" { return }
  @check_folder(parent(path))
  if @node(path) is :file(_) { fail :not_a_folder }
}

fn Model.node(self, path: Str) -> Node fails Refusal { @nodes.get(path) else fail :not_found }

fn Model.apply(edit self, change: Change) fails Refusal {
  match change {
    :create(path, node) => {
      @check_folder(parent(path))
      if @nodes.has(path) { fail :exists }
      @nodes[path] = node
    }
    :remove_file(path) => {
      @check_folder(parent(path))
      if @node(path) is :folder { fail :is_a_folder }
      @nodes.swap_remove(path)
    }
    :remove_folder(path) => {
      @check_folder(path)
      if @nodes.any((other, _) => parent(other) == path) { fail :not_empty }
      @nodes.swap_remove(path)
    }
    :update(path, record) => {
      @check_folder(parent(path))
      if @node(path) is :folder { fail :is_a_folder }
      @nodes[path] = :file(record)
    }
    :rename(from, to) => {
      @check_folder(parent(from))
      _ = @node(from)
      @check_folder(parent(to))
      if @nodes.has(to) { fail :exists }
      if to.starts_with("{from}/") { fail :into_itself }
      @nodes = Map.of_pairs(@nodes.map((path, node) => (moved(path, from, to), copy node)))
    }
    :sync | :tidy => {}
  }
}

fn apply(edit volume: Volume, change: Change) {
  match change {
    :create(path, :file(record)) => volume.create_file(path, record)
    :create(path, :folder) => volume.create_folder(path)
    :remove_file(path) => volume.remove_file(path)
    :remove_folder(path) => volume.remove_folder(path)
    :update(path, record) => volume.update_file(path, record)
    :rename(from, to) => volume.rename(from, to)
    :sync => volume.sync()
    :tidy => _ = volume.tidy()
  }
}

// Makes a change in both, and expects the same answer. A device's failure leaves the model alone.
fn apply_both(edit volume: Volume, edit model: Model, change: Change) {
  apply(edit volume, change) catch Refusal(refusal) {
    model.apply(change) catch reason {
      expect refusal == reason
      return
    }

    panic("{change} was wrongly refused: {refusal}")
  }

  expect model.apply(change) succeeds
}

const folders: List<Text> = ["/a", "/b", "/a/a", "/a/b", "/a/a/a"]

// "/a" gets many files, so that it spans pages. The other folders get few, so that they empty.
fn random_path(edit rng: random.Rng) -> Text {
  match rng.below(10) {
    0..=5 => "/a/{rng.below(60)}"
    6 | 7 => "{folders[rng.below(folders.size)]}/{rng.below(2)}"
    else => folders[rng.below(folders.size)]
  }
}

fn random_change(edit rng: random.Rng) -> Change {
  folder = folders[rng.below(folders.size)]
  path = random_path(edit rng)
  record = List.filled(rng.below(5) * 128, u8(rng.below(256)))
  match rng.below(24) {
    0..=7 => :create(path, :file(record))
    8..=13 => :remove_file(path)
    14..=16 => :create(folder, :folder)
    17 | 18 => :remove_folder(folder)
    19 => :update(path, record)
    20 | 21 => :rename(path, random_path(edit rng))
    22 => :sync
    else => :tidy
  }
}

fn read_tree(edit volume: Volume, folder: Str, edit model: Model) {
  for entry in volume.list(folder) {
    path = "{folder}/{entry.name}"
    expect model.nodes.put(path, entry.node) is none and volume.find(path) == entry.node
    if entry.node is :folder { read_tree(edit volume, path, edit model) }
  }
}

fn contents(edit volume: Volume) -> Model {
  var model = Model {}
  read_tree(edit volume, "", edit model)
  model
}

test "a volume agrees with a map of paths" (seed: u32) {
  set_time_limit(120s)
  var rng = random.new(seed), model = Model {}
  var volume = Volume.format([0, 2000, 20_000][rng.below(3)])
  for _ in 0..60 {
    for _ in 0..10 { apply_both(edit volume, edit model, random_change(edit rng)) }

    folder = folders[rng.below(folders.size)]
    if model.nodes.get(folder) != :folder { continue }
    (after, limit) = ("{rng.below(60)}", rng.below(9))
    all = model.list(folder)
    expect volume.list(folder) == all
    expect volume.list(folder, after, limit) == all.filter(e => e.name > after).first_items(limit)
  }

  volume.sync()
  volume = Volume.mount()
  expect contents(edit volume) == model
}

test "a failed call changes nothing, and a crash goes back no further than the last sync" (
  seed: u32,
) {
  set_time_limit(120s)
  var rng = random.new(seed), model = Model {}
  buffer_size = [0, 2000, 20_000][rng.below(3)]
  var volume = Volume.format(buffer_size), since_sync: List<Model> = [model]
  for _ in 0..30 {
    Device.fail_after(rng.below(40))
    for _ in 0..20 {
      change = random_change(edit rng)
      apply_both(edit volume, edit model, change) catch DeviceError(_) { break }
      if change is :sync { since_sync.clear() }
      since_sync.push(model)
    }

    Device.recover()

    // Carry on, or restart the program, or cut the power too.
    ending = rng.below(3)
    if ending == 0 {
      expect contents(edit volume) == model
      continue
    }

    if ending == 2 { Device.cut_power(rng.below(1000)) }
    volume = Volume.mount(buffer_size)
    model = contents(edit volume)
    expect since_sync.has(model)
    if ending == 2 { since_sync = [model] }
  }
}
