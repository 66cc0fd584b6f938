// Compares a volume with its model through bursts of calls. The caches only come into play when one
// folder gets many calls of a kind in a row, which scattered.tests seldom gives it.

import random
import sortedruns { Volume }
import ../device { Device, DeviceError }
import ../simulated { SimulatedDisk }
import ./comparing { apply_both, contents, empty_model, group_of }
import ./model { Change, Model }

with Device = SimulatedDisk.new(1024)

// Each column says how often a kind of burst is drawn, as single calls or as part of a group.
// Appending gets the most, so that folders grow.
table Burst         | singly: Size | grouped: Size {
  append            | 12           | 2
  scatter           | 3            | 1
  repeat_name       | 3            | 0
  drain_head        | 3            | 1
  thin_out          | 3            | 0
  update            | 3            | 1
  rename            | 3            | 1
  replace           | 3            | 0
  publish           | 0            | 1
  remove_folder     | 2            | 0
  empty_and_remove  | 1            | 1
  empty_and_replace | 0            | 1
  swap_folders      | 0            | 1
}

// What else happens between bursts. No group can have one of these.
type Event = drain_middle | look_up | page_through | sync | tidy | cut_power

// With 4 digits, these make names on each side of the sizes at which the code changes its method:
// 8 and 32 bytes, a slot of the name cache, one step of a copy, and the longest name.
const stem_sizes = [0, 3, 20, 27, 45, 47, 82, 251]

type Folder { path: Text, stem: Text, record_size: Size, appended: Int = 0 }

fn Folder.file(self, number: Int) -> Text {
  extra = if @stem.size < 251 { ["", "-", "é"][number % 3] } else { "" }
  "{@path}/{@stem}{number.zero_pad(4)}{extra}"
}

type Workload {
  volume: Volume,
  buffer_size: Size,
  model: Model,
  rng: random.Rng,
  folders: List<Folder> = [],
  longest_burst: Size,
  has_groups: Bool = false,
  most_used_blocks: Int = 0,
  // The state at the last sync, and the changes since.
  synced: Model,
  unsynced: List<Change> = [],
}

fn Workload.new(seed: Int, buffer_size: Size, longest_burst: Size) -> Workload {
  volume = Volume.format(buffer_size)
  (model, rng) = (empty_model(volume), random.new(seed))
  var workload = Workload { volume, buffer_size, model, rng, longest_burst, synced: model }
  for _ in 0..3 { workload.add_folder() }
  workload
}

fn Workload.apply(edit self, change: Change) {
  apply_both(edit @volume, edit @model, change)
  @unsynced.push(change)
}

// Folders whose ids are 256 apart compete for a slot in each table that's indexed by id.
fn Workload.add_folder(edit self) {
  for _ in 0..255 * Int(@rng.below(3) > 0) {
    @apply(:create("/spare", :folder))
    @apply(:remove_folder("/spare"))
  }

  path = "/folder-{@folders.size}"
  @apply(:create(path, :folder))
  stem = "s".repeat(stem_sizes[@rng.below(stem_sizes.size)])
  @folders.push(Folder { path, stem, record_size: [3, 50, 100, 512][@rng.below(4)] })
}

fn Workload.record_for(edit self, folder: Folder) -> List<u8> {
  first = @rng.below(256)
  List.filled_by(@rng.below(folder.record_size + 1), i => u8.wrap(first + i))
}

// A name that the folder has, has had, or will have soon.
fn Workload.file_in(edit self, folder: Folder) -> Text {
  folder.file(@rng.below(folder.appended + 20))
}

// A name in any of the folders.
fn Workload.any_file(edit self) -> Text { @file_in(copy @folders[@rng.below(@folders.size)]) }

fn Workload.draw_burst(edit self, odds: fn(Burst) -> Size) -> Burst {
  tickets = Burst.all.flat_map(burst => List.filled(odds(burst), burst))
  tickets[@rng.below(tickets.size)]
}

fn Workload.draw_count(edit self) -> Size { 1 + @rng.below([3, @longest_burst][@rng.below(2)]) }

// The changes of one burst, in the folder at this position.
fn Workload.changes(edit self, burst: Burst, position: Size) -> List<Change> {
  (folder, count) = (copy @folders[position], @draw_count())
  other = copy @folders[@rng.below(@folders.size)].path
  paths = @model.list(folder.path).map(entry => "{folder.path}/{entry.name}")
  emptying = paths.map(path => Change.remove_file(path))
  match burst {
    :append => {
      @folders[position].appended += count
      List.filled_by(
        count,
        i => :create(folder.file(folder.appended + i), :file(@record_for(folder))),
      )
    }
    :scatter => List.filled_by(count, _ => :create(@file_in(folder), :file(@record_for(folder))))
    :repeat_name =>
      (paths.first_items(count) + paths.last_items(count)).map(path => :create(path, :folder))
    :drain_head => emptying.first_items(count)
    :thin_out => List.filled_by(count, _ => :remove_file(@file_in(folder)))
    :update => List.filled_by(count, _ => :update(@file_in(folder), @record_for(folder)))
    :rename => List.filled_by(min(count, 4), _ => :rename(@file_in(folder), @any_file()))
    :replace => List.filled_by(min(count, 8), _ => :replace(@file_in(folder), @any_file()))
    :publish => List.filled_by(min(count, 8), _ => @file_in(folder)).flat_map(path => [
      Change.create("/draft", :file(@record_for(folder))),
      :replace("/draft", path),
    ])
    :remove_folder => [:remove_folder(folder.path)]
    :empty_and_remove => emptying + [:remove_folder(folder.path)]
    :empty_and_replace => emptying + [:replace(other, folder.path)]
    :swap_folders => [
      :rename(folder.path, "/aside"),
      :rename(other, folder.path),
      :rename("/aside", other),
    ]
  }
}

fn Workload.make_happen(edit self, event: Event, folder: Folder) {
  (listed, count) = (@model.list(folder.path), @draw_count())
  match event {
    :drain_middle => if listed.get(@rng.below(listed.size + 1)) is some(before) {
      later = listed.filter(entry => entry.name > before.name)
      for entry in later.first_items(count) { @apply(:remove_file("{folder.path}/{entry.name}")) }
      found = @volume.list(folder.path, before.name, 2)
      expect found == later[min(count, later.size)..].first_items(2)
    }
    :look_up => for _ in 0..count {
      path = @file_in(folder)
      found = @volume.find(path)
      expect found == @model.nodes.get(path)
    }
    :page_through => {
      var after = ""
      for piece in listed.chunks(count) {
        found = @volume.list(folder.path, after, count)
        expect found == piece
        after = piece[piece.size - 1].name
      }

      rest = @volume.list(folder.path, after)
      expect rest == []
    }
    :sync => {
      @apply(:sync)
      (@synced, @unsynced) = (@model, [])
    }
    :tidy => @apply(:tidy)
    :cut_power => if @rng.below(3) == 0 { @cut_power() }
  }
}

// Makes one burst as single calls, or else has an event.
fn Workload.take_single_turn(edit self) {
  position = @rng.below(@folders.size)
  folder = copy @folders[position]
  @apply(:create(folder.path, :folder))
  if not @model.nodes.has(folder.path) { return }
  if @rng.below(3) == 0 {
    @make_happen(Event.all[@rng.below(Event.all.size)], folder)
  } else {
    changes = @changes(@draw_burst(burst => burst.singly), position)
    for change in changes { @apply(change) }
  }

  // A listing changes what's cached, so it doesn't follow every burst.
  checked = copy @folders[@rng.below(@folders.size)].path
  if @rng.below(2) == 0 and @model.nodes.has(checked) {
    found = @volume.list(checked)
    expect found == @model.list(checked)
  }
}

// Makes several bursts as one group.
fn Workload.take_group_turn(edit self) {
  var changes = List<Change>()
  for _ in 0..=@rng.below(4) {
    position = @rng.below(@folders.size)
    changes.push(:create(@folders[position].path, :folder))
    changes += @changes(@draw_burst(burst => burst.grouped), position)
  }

  @apply(group_of(edit @rng, @model, changes))
}

// The volume has to come back as it was at the last sync, or after one of the changes since.
fn Workload.cut_power(edit self) {
  Device.cut_power(@rng.below(1000))
  @volume = Volume.mount(@buffer_size)
  @model = contents(edit @volume)
  for change in @unsynced {
    if @synced.room == @model.room and @synced == @model { break }
    @synced.apply(change) catch _ {}
  }

  expect @synced == @model
  @unsynced.clear()
}

// The device fails partway through some of the bursts, which mustn't leave a cache wrong.
fn Workload.run(edit self, bursts: Size) {
  for _ in 0..bursts {
    if @rng.below(6) == 0 { Device.fail_after(@rng.below(16)) }
    if @has_groups {
      @take_group_turn() catch DeviceError(_) {}
    }

    @take_single_turn() catch DeviceError(_) {}
    Device.recover()
    @most_used_blocks = max(@most_used_blocks, @volume.usage().used_blocks)
  }

  expect contents(edit @volume) == @model
  @volume.sync()
  @volume = Volume.mount()
  expect contents(edit @volume) == @model
}

test "a volume agrees with the map through bursts of calls in busy folders" (seed: u32) {
  set_time_limit(120s)
  var workload = Workload.new(seed, [1000, 8000, 60_000, 1 << 20][seed % 4], 90)
  workload.run(100)
}

test "a volume that keeps filling up refuses just what the map does" (seed: u32)
    with Device = SimulatedDisk.new(16 + seed % 5 * 4) {
  set_time_limit(120s)
  var workload = Workload.new(seed, [0, 3000, 1 << 20][seed % 3], 60)
  workload.run(50)
}

test "groups agree with the map in busy folders, and on a volume that keeps filling up" (seed: u32)
    with Device = SimulatedDisk.new([1024, 1024, 24][seed % 3]) {
  set_time_limit(120s)
  var workload = Workload.new(seed, [0, 1000, 8000, 1 << 20][seed % 4], 90)
  workload.has_groups = true
  workload.run(60)
}

// The runs grow to hundreds of pages, so a merge takes many windows, and the name cache overflows.
test "a volume with large runs agrees with the map" with Device = SimulatedDisk.new(4096) {
  set_time_limit(300s)
  (seed, buffer_size) = each((5, 4000), (1, 100_000), (3, 1 << 20))
  var workload = Workload.new(seed, buffer_size, 2000)
  workload.run(120)

  // Only some seeds get this far, and a change to the draws may call for others.
  expect workload.most_used_blocks > 300
}
