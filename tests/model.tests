// Runs random calls on a volume, and on a plain map of paths that's written from the spec's words.

import random
import sortedruns { Entry, GroupRefusal, Node, Refusal, Step, Volume }
import ../device { Device, DeviceError }
import ../simulated { SimulatedDisk }

with Device = SimulatedDisk.new(96)

type Change =
  | create(Text, Node)
  | remove_file(Text)
  | remove_folder(Text)
  | update(Text, List<u8>)
  | rename(Text, Text)
  | replace(Text, Text)
  | group(List<Change>)
  | sync
  | tidy

// Holds each live path, such as "/a/b", apart from the root's, which is "".
type Model {
  nodes: Map<Text, Node> = Map(),
  // How many bytes of the capacity are left.
  room: Int,
}

fn Model.new(volume: Volume) -> Model { Model { room: volume.usage().capacity } }

fn parent(path: Str) -> Str { path.cut_last('/').0 }

fn moved(path: Str, from: Str, to: Str) -> Text {
  if "{path}/".starts_with("{from}/") { to + path[from.size..] } else { path }
}

// As `Usage.live_bytes` counts an entry.
fn live_bytes(path: Str, node: Node) -> Int {
  name_size = path.size - parent(path).size - 1
  15 + name_size + if node is :file(record) { record.size } else { 8 }
}

fn Model.take_room(edit self, bytes: Int) fails Refusal {
  if bytes > @room { fail :full }
  @room -= bytes
}

fn Model.remove(edit self, path: Str) {
  @room += live_bytes(path, @nodes[path])
  @nodes.swap_remove(path)
}

fn Model.list(self, folder: Str) -> List<Entry> {
  paths = @nodes.keys().filter(path => parent(path) == folder).sorted()
  paths.map(path => Entry { name: path[folder.size + 1..], node: @nodes[path] })
}

fn Model.check_folder(self, path: Str) fails Refusal {
  if path == "" { return }
  @check_folder(parent(path))
  if @node(path) is :file(_) { fail :not_a_folder }
}

fn Model.node(self, path: Str) -> Node fails Refusal { @nodes.get(path) else fail :not_found }

fn Model.apply(edit self, change: Change) fails Refusal | GroupRefusal {
  match change {
    :create(path, node) => {
      @check_folder(parent(path))
      if @nodes.has(path) { fail :exists }
      @take_room(live_bytes(path, node))
      @nodes[path] = node
    }
    :remove_file(path) => {
      @check_folder(parent(path))
      if @node(path) is :folder { fail :is_a_folder }
      @remove(path)
    }
    :remove_folder(path) => {
      @check_folder(path)
      if @nodes.any((other, _) => parent(other) == path) { fail :not_empty }
      @remove(path)
    }
    :update(path, record) => {
      @check_folder(parent(path))
      if @node(path) is :folder { fail :is_a_folder }
      @take_room(live_bytes(path, :file(record)) - live_bytes(path, @nodes[path]))
      @nodes[path] = :file(record)
    }
    :rename(from, to) => {
      @check_folder(parent(from))
      node = @node(from)
      @check_folder(parent(to))
      if @nodes.has(to) { fail :exists }
      if to.starts_with("{from}/") { fail :into_itself }
      @take_room(live_bytes(to, node) - live_bytes(from, node))
      @nodes = Map.of_pairs(@nodes.map((path, each) => (moved(path, from, to), copy each)))
    }
    :replace(from, to) => {
      @check_folder(parent(from))
      node = copy @node(from)
      @check_folder(parent(to))
      if from == to { return }
      if to.starts_with("{from}/") { fail :into_itself }
      if @nodes.get(to) is some(replaced) {
        if node is :file(_) and replaced is :folder { fail :is_a_folder }
        if node is :folder and replaced is :file(_) { fail :not_a_folder }
        if @nodes.any((other, _) => parent(other) == to) { fail :not_empty }
        @remove(to)
      }

      @apply(:rename(from, to))
    }
    :group(changes) => @apply_group(changes)
    :sync | :tidy => {}
  }
}

const ample_room = 1 << 40

fn Model.apply_group(edit self, changes: [Change]) fails GroupRefusal {
  var after = Model { nodes: @nodes, room: @room + ample_room }
  for position, change in changes {
    after.apply(change) catch Refusal(refusal) { fail GroupRefusal { position, refusal } }
  }

  if after.room < ample_room { fail GroupRefusal { position: none, refusal: :full } }
  (@nodes, @room) = (after.nodes, after.room - ample_room)
}

fn step_of(change: Change) -> Step {
  match change {
    :create(path, :file(record)) => :create_file(path, record)
    :create(path, :folder) => :create_folder(path)
    :remove_file(path) => :remove_file(path)
    :remove_folder(path) => :remove_folder(path)
    :update(path, record) => :update_file(path, record)
    :rename(from, to) => :rename(from, to)
    :replace(from, to) => :replace(from, to)
    :group(_) | :sync | :tidy => panic("{change} isn't a step")
  }
}

fn apply(edit volume: Volume, model: Model, change: Change) {
  match change {
    :create(path, :file(record)) => volume.create_file(path, record)
    :create(path, :folder) => volume.create_folder(path)
    :remove_file(path) => volume.remove_file(path)
    :remove_folder(path) => volume.remove_folder(path)
    :update(path, record) => volume.update_file(path, record)
    :rename(from, to) => volume.rename(from, to)
    :replace(from, to) => volume.replace(from, to)
    :group(changes) => volume.apply(changes.map(step_of))
    :sync => volume.sync()
    :tidy => expect_tidy(edit volume, model)
  }
}

// Only a folder that's still there can have waste.
fn expect_tidy(edit volume: Volume, model: Model) {
  var has_waste = volume.wasted_reads("/") > 0
  for path, node in model.nodes {
    if node is :folder and volume.wasted_reads(path) > 0 { has_waste = true }
  }

  has_merged = volume.tidy()
  expect has_merged == has_waste
}

// Makes a change in both, and expects the same answer. A device's failure leaves the model alone.
fn apply_both(edit volume: Volume, edit model: Model, change: Change) {
  writes = Device.writes
  {
    apply(edit volume, model, change) catch Refusal(refusal) {
      model.apply(change) catch Refusal(reason) {
        expect refusal == reason
        return
      }

      panic("{change} was wrongly refused: {refusal}")
    }
  } catch GroupRefusal { position, refusal } {
    model.apply(change) catch GroupRefusal(expected) {
      expect expected == GroupRefusal { position, refusal } and Device.writes == writes
      return
    }

    panic("{change} was wrongly refused: {refusal}")
  }

  expect model.apply(change) succeeds
}

const folders: List<Text> = ["/a", "/b", "/a/a", "/a/b", "/a/a/a"]

// "/a" gets many files, so that it spans pages. The other folders get few, so that they empty.
fn random_path(edit rng: random.Rng) -> Text {
  match rng.below(10) {
    0..=5 => "/a/{rng.below(60)}"
    6 | 7 => "{folders[rng.below(folders.size)]}/{rng.below(2)}"
    else => folders[rng.below(folders.size)]
  }
}

fn random_change(edit rng: random.Rng) -> Change {
  folder = folders[rng.below(folders.size)]
  path = random_path(edit rng)
  record = List.filled(rng.below(5) * 128, u8(rng.below(256)))
  match rng.below(27) {
    0..=7 => :create(path, :file(record))
    8..=13 => :remove_file(path)
    14..=16 => :create(folder, :folder)
    17 | 18 => :remove_folder(folder)
    19 => :update(path, record)
    20 | 21 => :rename(path, random_path(edit rng))
    22 | 23 => :replace(path, random_path(edit rng))
    24 => :replace(folder, folders[rng.below(folders.size)])
    25 => :sync
    else => :tidy
  }
}

// Few groups of random changes would land, so this leaves out most that would be refused.
fn group_of(edit rng: random.Rng, model: Model, changes: [Change]) -> Change {
  var after = Model { nodes: model.nodes, room: ample_room }, kept = List<Change>()
  for change in changes {
    if change is :sync | :tidy { continue }
    after.apply(change) catch _ {
      if rng.below(2 * changes.size) > 0 { continue }
    }

    kept.push(change)
  }

  if rng.below(4) == 0 { kept.push(:remove_file("/nope")) }
  :group(kept)
}

fn random_change_or_group(edit rng: random.Rng, model: Model) -> Change {
  if rng.below(2) == 0 { return random_change(edit rng) }
  changes = List.filled_by(rng.below(40), _ => random_change(edit rng))
  group_of(edit rng, model, changes)
}

fn read_tree(edit volume: Volume, folder: Str, edit model: Model) {
  for entry in volume.list(folder) {
    path = "{folder}/{entry.name}"
    expect model.nodes.put(path, entry.node) is none and volume.find(path) == entry.node
    model.room -= live_bytes(path, entry.node)
    if entry.node is :folder { read_tree(edit volume, path, edit model) }
  }
}

fn contents(edit volume: Volume) -> Model {
  var model = Model.new(volume)
  read_tree(edit volume, "", edit model)
  expect volume.usage().capacity - volume.usage().live_bytes == model.room
  model
}

test "a volume agrees with a map of paths" (seed: u32) {
  set_time_limit(120s)
  var rng = random.new(seed)
  var volume = Volume.format([0, 2000, 20_000][rng.below(3)]), model = Model.new(volume)
  for _ in 0..60 {
    for _ in 0..10 { apply_both(edit volume, edit model, random_change(edit rng)) }

    folder = folders[rng.below(folders.size)]
    if model.nodes.get(folder) != :folder { continue }
    (after, limit) = ("{rng.below(60)}", rng.below(9))
    all = model.list(folder)
    expect volume.list(folder) == all
    expect volume.list(folder, after, limit) == all.filter(e => e.name > after).first_items(limit)
  }

  volume.sync()
  volume = Volume.mount()
  expect contents(edit volume) == model
}

test "a failed call changes nothing, and a crash goes back no further than the last sync" (
  seed: u32,
) {
  set_time_limit(120s)
  fail_and_crash(seed, has_groups: false)
}

// The smaller disk is often full.
test "whatever fails, a volume shows all of a group or none of it" (seed: u32)
    with Device = SimulatedDisk.new([16, 96][seed % 2]) {
  set_time_limit(120s)
  fail_and_crash(seed, has_groups: true)
}

fn fail_and_crash(seed: u32, has_groups: Bool) {
  var rng = random.new(seed)
  buffer_size = [0, 2000, 20_000][rng.below(3)]
  var volume = Volume.format(buffer_size), model = Model.new(volume)
  var since_sync: List<Model> = [model]
  for _ in 0..30 {
    Device.fail_after(rng.below(50))
    for _ in 0..20 {
      change = if has_groups {
        random_change_or_group(edit rng, model)
      } else {
        random_change(edit rng)
      }

      apply_both(edit volume, edit model, change) catch DeviceError(_) { break }
      if change is :sync { since_sync.clear() }
      since_sync.push(model)
    }

    Device.recover()

    // Carry on, or restart the program, or cut the power too.
    ending = rng.below(3)
    if ending == 0 {
      expect contents(edit volume) == model
      continue
    }

    if ending == 2 { Device.cut_power(rng.below(1000)) }
    volume = Volume.mount(buffer_size)
    model = contents(edit volume)
    expect since_sync.has(model)
    if ending == 2 { since_sync = [model] }
  }
}

// The steps above are few, and spread over few names. The caches only come into play when one
// folder gets many calls of a kind in a row, so the rest of this file makes them in bursts.
type Burst =
  | append
  | scatter
  | repeat_name
  | drain_head
  | drain_middle
  | thin_out
  | update
  | rename
  | replace
  | look_up
  | page_through
  | remove_folder
  | sync
  | tidy
  | cut_power

// With 4 digits, these make names on each side of the sizes at which the code changes its method:
// 8 and 32 bytes, a slot of the name cache, one step of a copy, and the longest name.
const stem_sizes = [0, 3, 20, 27, 45, 47, 82, 251]

type Folder { path: Text, stem: Text, record_size: Size, appended: Int = 0 }

fn Folder.file(self, number: Int) -> Text {
  extra = if @stem.size < 251 { ["", "-", "é"][number % 3] } else { "" }
  "{@path}/{@stem}{number.zero_pad(4)}{extra}"
}

type Workload {
  volume: Volume,
  buffer_size: Size,
  model: Model,
  rng: random.Rng,
  folders: List<Folder> = [],
  longest_burst: Size,
  has_groups: Bool = false,
  // The state at the last sync, and the changes since.
  synced: Model,
  unsynced: List<Change> = [],
}

fn Workload.new(seed: Int, buffer_size: Size, longest_burst: Size) -> Workload {
  volume = Volume.format(buffer_size)
  (model, rng) = (Model.new(volume), random.new(seed))
  var workload = Workload { volume, buffer_size, model, rng, longest_burst, synced: model }
  for _ in 0..3 { workload.add_folder() }
  workload
}

fn Workload.apply(edit self, change: Change) {
  apply_both(edit @volume, edit @model, change)
  @unsynced.push(change)
}

// Folders whose ids are 256 apart compete for a slot in each table that's indexed by id.
fn Workload.add_folder(edit self) {
  for _ in 0..255 * Int(@rng.below(3) > 0) {
    @apply(:create("/spare", :folder))
    @apply(:remove_folder("/spare"))
  }

  path = "/folder-{@folders.size}"
  @apply(:create(path, :folder))
  stem = "s".repeat(stem_sizes[@rng.below(stem_sizes.size)])
  @folders.push(Folder { path, stem, record_size: [3, 50, 100, 512][@rng.below(4)] })
}

fn Workload.record_for(edit self, folder: Folder) -> List<u8> {
  first = @rng.below(256)
  List.filled_by(@rng.below(folder.record_size + 1), i => u8.wrap(first + i))
}

// A name that the folder has, has had, or will have soon.
fn Workload.file_in(edit self, folder: Folder) -> Text {
  folder.file(@rng.below(folder.appended + 20))
}

fn Workload.burst(edit self) {
  position = @rng.below(@folders.size)
  folder = copy @folders[position]
  count = 1 + @rng.below([3, @longest_burst][@rng.below(2)])
  @apply(:create(folder.path, :folder))
  if not @model.nodes.has(folder.path) { return }
  listed = @model.list(folder.path)
  paths = listed.map(entry => "{folder.path}/{entry.name}")

  // Appending gets the extra choices, so that folders grow.
  match Burst.all.get(@rng.below(Burst.all.size + 3)) else :append {
    :append => {
      @folders[position].appended += count
      for number in folder.appended..folder.appended + count {
        @apply(:create(folder.file(number), :file(@record_for(folder))))
      }
    }
    :scatter => for _ in 0..count {
      @apply(:create(@file_in(folder), :file(@record_for(folder))))
    }
    :repeat_name => {
      for path in paths.first_items(count) + paths.last_items(count) {
        @apply(:create(path, :folder))
      }
    }
    :drain_head => for path in paths.first_items(count) { @apply(:remove_file(path)) }
    :drain_middle => if listed.get(@rng.below(listed.size + 1)) is some(before) {
      later = listed.filter(entry => entry.name > before.name)
      for entry in later.first_items(count) { @apply(:remove_file("{folder.path}/{entry.name}")) }
      found = @volume.list(folder.path, before.name, 2)
      expect found == later[min(count, later.size)..].first_items(2)
    }
    :thin_out => for _ in 0..count { @apply(:remove_file(@file_in(folder))) }
    :update => for _ in 0..count { @apply(:update(@file_in(folder), @record_for(folder))) }
    :rename => for _ in 0..min(count, 4) {
      other = copy @folders[@rng.below(@folders.size)]
      @apply(:rename(@file_in(folder), @file_in(other)))
    }
    :replace => for _ in 0..min(count, 8) {
      other = copy @folders[@rng.below(@folders.size)]
      @apply(:replace(@file_in(folder), @file_in(other)))
    }
    :look_up => for _ in 0..count {
      path = @file_in(folder)
      found = @volume.find(path)
      expect found == @model.nodes.get(path)
    }
    :page_through => {
      var after = ""
      for piece in listed.chunks(count) {
        found = @volume.list(folder.path, after, count)
        expect found == piece
        after = piece[piece.size - 1].name
      }

      rest = @volume.list(folder.path, after)
      expect rest == []
    }
    :remove_folder => {
      if @rng.below(3) == 0 {
        for path in paths { @apply(:remove_file(path)) }
      }

      @apply(:remove_folder(folder.path))
    }
    :sync => {
      @apply(:sync)
      (@synced, @unsynced) = (@model, [])
    }
    :tidy => @apply(:tidy)
    :cut_power => if @rng.below(3) == 0 { @cut_power() }
  }

  // A listing changes what's cached, so it doesn't follow every burst.
  checked = copy @folders[@rng.below(@folders.size)].path
  if @rng.below(2) == 0 and @model.nodes.has(checked) {
    found = @volume.list(checked)
    expect found == @model.list(checked)
  }
}

// One group makes several bursts of changes, and may empty, remove, replace or swap busy folders.
fn Workload.group_burst(edit self) {
  var changes = List<Change>()
  for _ in 0..=@rng.below(4) {
    position = @rng.below(@folders.size)
    (folder, other) = (copy @folders[position], copy @folders[@rng.below(@folders.size)])
    count = 1 + @rng.below([3, @longest_burst][@rng.below(2)])
    paths = @model.list(folder.path).map(entry => "{folder.path}/{entry.name}")
    changes.push(:create(folder.path, :folder))
    match @rng.below(10) {
      0 | 1 => {
        @folders[position].appended += count
        for number in folder.appended..folder.appended + count {
          changes.push(:create(folder.file(number), :file(@record_for(folder))))
        }
      }
      2 => for _ in 0..count {
        changes.push(:create(@file_in(folder), :file(@record_for(folder))))
      }
      3 => for _ in 0..count { changes.push(:update(@file_in(folder), @record_for(folder))) }
      4 => for path in paths.first_items(count) { changes.push(:remove_file(path)) }
      5 => {
        for path in paths { changes.push(:remove_file(path)) }
        changes.push(:remove_folder(folder.path))
      }
      6 => for _ in 0..min(count, 4) { changes.push(:rename(@file_in(folder), @file_in(other))) }
      7 => for _ in 0..min(count, 8) {
        changes.push(:create("/draft", :file(@record_for(folder))))
        changes.push(:replace("/draft", @file_in(folder)))
      }
      8 => {
        for path in paths { changes.push(:remove_file(path)) }
        changes.push(:replace(other.path, folder.path))
      }
      else => changes += [
        :rename(folder.path, "/aside"),
        :rename(other.path, folder.path),
        :rename("/aside", other.path),
      ]
    }
  }

  @apply(group_of(edit @rng, @model, changes))
}

// The volume has to come back as it was at the last sync, or after one of the changes since.
fn Workload.cut_power(edit self) {
  Device.cut_power(@rng.below(1000))
  @volume = Volume.mount(@buffer_size)
  @model = contents(edit @volume)
  for change in @unsynced {
    if @synced.room == @model.room and @synced == @model { break }
    @synced.apply(change) catch _ {}
  }

  expect @synced == @model
  @unsynced.clear()
}

// The device fails partway through some of the bursts, which mustn't leave a cache wrong.
fn Workload.run(edit self, bursts: Size) {
  for _ in 0..bursts {
    if @rng.below(6) == 0 { Device.fail_after(@rng.below(16)) }
    if @has_groups {
      @group_burst() catch DeviceError(_) {}
    }

    @burst() catch DeviceError(_) {}
    Device.recover()
  }

  expect contents(edit @volume) == @model
  @volume.sync()
  @volume = Volume.mount()
  expect contents(edit @volume) == @model
}

test "a volume agrees with the map through bursts of calls in busy folders" (seed: u32)
    with Device = SimulatedDisk.new(1024) {
  set_time_limit(120s)
  var workload = Workload.new(seed, [1000, 8000, 60_000, 1 << 20][seed % 4], 90)
  workload.run(100)
}

test "a volume that keeps filling up refuses just what the map does" (seed: u32)
    with Device = SimulatedDisk.new(16 + seed % 5 * 4) {
  set_time_limit(120s)
  var workload = Workload.new(seed, [0, 3000, 1 << 20][seed % 3], 60)
  workload.run(50)
}

test "groups agree with the map in busy folders, and on a volume that keeps filling up" (seed: u32)
    with Device = SimulatedDisk.new([1024, 1024, 24][seed % 3]) {
  set_time_limit(120s)
  var workload = Workload.new(seed, [0, 1000, 8000, 1 << 20][seed % 4], 90)
  workload.has_groups = true
  workload.run(60)
}

// The runs grow to hundreds of pages, so a merge takes many windows, and the name cache overflows.
test "a volume with large runs agrees with the map" with Device = SimulatedDisk.new(4096) {
  set_time_limit(300s)
  (seed, buffer_size) = each((1, 4000), (2, 100_000), (3, 1 << 20))
  var workload = Workload.new(seed, buffer_size, 2000)
  workload.run(120)
}
