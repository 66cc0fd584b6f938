// Makes the same changes in a volume and in its model, and expects them to agree.

import random
import sortedruns { GroupRefusal, Refusal, Step, Volume }
import ../device { Device }
import ../simulated { SimulatedDisk }
import ./model { Change, Model, ample_room, live_bytes }

// It's each test's own disk that's used. This only says which type that has.
with Device = SimulatedDisk.new(0)

pub fn empty_model(volume: Volume) -> Model { Model { room: volume.usage().capacity } }

fn step_of(change: Change) -> Step {
  match change {
    :create(path, :file(record)) => :create_file(path, record)
    :create(path, :folder) => :create_folder(path)
    :remove_file(path) => :remove_file(path)
    :remove_folder(path) => :remove_folder(path)
    :update(path, record) => :update_file(path, record)
    :rename(from, to) => :rename(from, to)
    :replace(from, to) => :replace(from, to)
    :group(_) | :sync | :tidy => panic("{change} isn't a step")
  }
}

fn apply(edit volume: Volume, model: Model, change: Change) {
  match change {
    :create(path, :file(record)) => volume.create_file(path, record)
    :create(path, :folder) => volume.create_folder(path)
    :remove_file(path) => volume.remove_file(path)
    :remove_folder(path) => volume.remove_folder(path)
    :update(path, record) => volume.update_file(path, record)
    :rename(from, to) => volume.rename(from, to)
    :replace(from, to) => volume.replace(from, to)
    :group(changes) => volume.apply(changes.map(step_of))
    :sync => volume.sync()
    :tidy => expect_tidy(edit volume, model)
  }
}

// Only a folder that's still there can have waste.
fn expect_tidy(edit volume: Volume, model: Model) {
  var has_waste = volume.wasted_reads("/") > 0
  for path, node in model.nodes {
    if node is :folder and volume.wasted_reads(path) > 0 { has_waste = true }
  }

  has_merged = volume.tidy()
  expect has_merged == has_waste
}

// Makes a change in both, and expects the same answer. A device's failure leaves the model alone.
pub fn apply_both(edit volume: Volume, edit model: Model, change: Change) {
  writes = Device.writes
  {
    apply(edit volume, model, change) catch Refusal(refusal) {
      model.apply(change) catch Refusal(reason) {
        expect refusal == reason
        return
      }

      panic("{change} was wrongly refused: {refusal}")
    }
  } catch GroupRefusal { position, refusal } {
    model.apply(change) catch GroupRefusal(expected) {
      expect expected == GroupRefusal { position, refusal } and Device.writes == writes
      return
    }

    panic("{change} was wrongly refused: {refusal}")
  }

  expect model.apply(change) succeeds
}

// Few groups of random changes would land, so this leaves out most that would be refused.
pub fn group_of(edit rng: random.Rng, model: Model, changes: [Change]) -> Change {
  var after = Model { nodes: model.nodes, room: ample_room }, kept = List<Change>()
  for change in changes {
    if change is :sync | :tidy { continue }
    after.apply(change) catch _ {
      if rng.below(2 * changes.size) > 0 { continue }
    }

    kept.push(change)
  }

  if rng.below(4) == 0 { kept.push(:remove_file("/nope")) }
  :group(kept)
}

fn read_tree(edit volume: Volume, folder: Str, edit model: Model) {
  for entry in volume.list(folder) {
    path = "{folder}/{entry.name}"
    expect model.nodes.put(path, entry.node) is none and volume.find(path) == entry.node
    model.room -= live_bytes(path, entry.node)
    if entry.node is :folder { read_tree(edit volume, path, edit model) }
  }
}

pub fn contents(edit volume: Volume) -> Model {
  var model = empty_model(volume)
  read_tree(edit volume, "", edit model)
  expect volume.usage().capacity - volume.usage().live_bytes == model.room
  model
}
