// A file system that keeps its names and file records in a log-structured merge tree, so that a
// storm of short-lived files costs few block writes.
//
// Every call needs the volume's disk as its `device.Device`. Besides a Refusal or a GroupRefusal,
// it can fail with a DeviceError or a VolumeError. A call that fails changes no file or folder,
// except that a format may have taken effect.

pub module

import ./device { Device, DeviceError }
import ./tree/draft { Change, Draft }
import ./tree/keys { FolderId, Key }
import ./tree/page
import ./tree/records { Summary }
import ./tree/store
import ./tree/tree { Tree }
import ./volume/folders { KnownFolders }
import ./volume/paths
import ./volume/values { file_tag, folder_in, folder_tag }

part volume/lookups, volume/changes, volume/groups

pub const max_name_size = keys.max_name_size
pub const max_record_size = values.max_record_size
pub const default_buffer_size = 1 << 20

pub type VolumeError = store.VolumeError

pub table Refusal  | reason: Str {
  not_found        | "there's no such file or folder"
  exists           | "that name is taken"
  not_a_folder     | "that's a file, and not a folder"
  is_a_folder      | "that's a folder, and not a file"
  not_empty        | "the folder has entries"
  is_root          | "the root can't be created, moved or removed"
  into_itself      | "a folder can't be moved into itself"
  bad_name         | "a name can have at most 255 bytes and no NUL, and can't be . or .."
  record_too_large | "a record can have at most 512 bytes"
  full             | "the volume is full"
}

Refusal is Shown {
  fn text(self) -> Text { @reason }
}

// One change in a group. Each does what the Volume's call of that name does.
pub type Step =
  | create_file(Text, List<u8>)
  | update_file(Text, List<u8>)
  | remove_file(Text)
  | create_folder(Text)
  | remove_folder(Text)
  | rename(Text, Text)
  | replace(Text, Text)

// `position` counts a group's steps from 0. It's none for `:full`, which is judged on the result.
pub data GroupRefusal { position: Size?, refusal: Refusal }

GroupRefusal is Shown {
  fn text(self) -> Text {
    if @position is some(at) { "step {at} was refused: {@refusal}" } else { @refusal.reason }
  }
}

// What a name refers to: `:file(record)` or `:folder`.
pub type Node = values.Node

pub data Entry { name: Text, node: Node }

pub data Usage {
  // Each live entry counts as 15 bytes, plus its name, plus its record or 8 for a folder.
  live_bytes: Int,
  // The most that `live_bytes` can reach.
  capacity: Int,
  // These include dead entries that haven't been merged away yet.
  used_blocks: Int,
  runs: Int,
}

// A mounted file system. A disk can have only one at a time. Dropping it is like a crash, so call
// `sync` first.
pub unique type Volume {
  tree: Tree,
  // The ids of recently used folders, by their paths as `paths.plain_spelling` gives them.
  known_folders: KnownFolders = KnownFolders.new(),
}

// Makes an empty volume, in place of whatever the disk held. Changes wait in memory until they
// take more than `buffer_size` bytes, so a larger buffer saves writes, but a crash can lose more.
//
// If it fails, the disk has the old volume or the new one. If it's the new one, the old Volume's
// saves fail as `:not_formatted`, so mount or format again.
pub fn Volume.format(buffer_size: Size = default_buffer_size) -> Volume
    fails DeviceError | VolumeError uses device.Device {
  Volume { tree: Tree.format(buffer_size) }
}

// Opens the volume on the disk. This reads and checks every block that's in use, and writes none.
pub fn Volume.mount(buffer_size: Size = default_buffer_size) -> Volume
    fails DeviceError | VolumeError uses device.Device {
  Volume { tree: Tree.mount(buffer_size) }
}

// Makes every earlier change durable.
pub fn Volume.sync(edit self) fails DeviceError | VolumeError uses device.Device { @tree.sync() }

pub fn Volume.usage(self) -> Usage {
  Usage {
    live_bytes: @tree.live_weight(),
    capacity: @tree.capacity(),
    used_blocks: @tree.used_blocks(),
    runs: @tree.run_count(),
  }
}

pub simd fn Volume.create_file(edit self, path: Str, record: [u8] = [])
    fails Refusal | DeviceError | VolumeError uses device.Device {
  claim before Tree.insert(key: new) { is_found_unused(new) }

  key = @check_create(path, record)
  @insert(key, file_tag, record)
}

pub fn Volume.create_folder(edit self, path: Str) fails Refusal | DeviceError | VolumeError
    uses device.Device {
  claim before Tree.insert(key: new) { is_found_unused(new) }

  key = @check_create(path)
  @insert(key, folder_tag, values.folder_payload(@tree.new_folder_id()))
}

// Returns none if the path, or a folder on the way to it, doesn't exist.
pub simd fn Volume.find(edit self, path: Str) -> Node? fails Refusal | DeviceError | VolumeError
    uses device.Device {
  if paths.is_root(path) { return :folder }
  key = @key_of(path) catch Refusal.not_found { return none }
  values.node_of(try @tree.get(key))
}

// Returns the first `limit` entries whose names are above `after`, ordered by their names' bytes.
// To go through a large folder in pieces, pass the last name of each piece as the next `after`.
pub fn Volume.list(edit self, path: Str, after: Str = "", limit: Size? = none) -> List<Entry>
    fails Refusal | DeviceError | VolumeError uses device.Device {
  folder = @folder_id(path)
  var entries = List<Entry>()
  if limit == 0 { return entries }
  @tree.each_live(folder, after, (key, value) => {
    name = keys.name(key).utf8() else fail VolumeError.damaged
    entries.push(Entry { name, node: values.node_of(value) })
    limit != entries.size
  })

  entries
}

// Replaces the record of a file that exists.
pub fn Volume.update_file(edit self, path: Str, record: [u8])
    fails Refusal | DeviceError | VolumeError uses device.Device {
  // Turning a folder into a file would lose its entries.
  claim before Tree.delete(key: gone) { is_found_file(gone) }

  (key, size) = @check_update_file(path, record)
  @rewrite(key, size, key, file_tag, record)
}

// Moves a file or a whole folder to a path that's unused. No crash leaves it at both or neither.
pub fn Volume.rename(edit self, from: Str, to: Str) fails Refusal | DeviceError | VolumeError
    uses device.Device {
  claim before Tree.insert(key: new) { is_found_unused(new) }

  (key, value, new_key) = @check_rename(from, to)
  @rewrite(key, value.size, new_key, value[0], value[1..])
}

// Moves a file or a whole folder, in place of any file or empty folder of its own kind that's at
// `to`. No failure or crash leaves it half done. If the paths name one entry, it changes nothing.
pub fn Volume.replace(edit self, from: Str, to: Str) fails Refusal | DeviceError | VolumeError
    uses device.Device {
  // All else that it does is to read, so the claims of `Tree.land` hold for the whole replace.
  claim never uses Device.write except [Tree.land]
  claim if Tree.land never called { @tree.has_same_entries(old @tree) }
  claim before Tree.land(self: tree, draft: landing, step_count: count) {
    tree.has_same_entries(old @tree)
      and Tree.land never called
      and count == 1
      and last Volume.draft_replace(from: moved, to: target, draft: whole) returned _
      and (moved, target) == (from, to)
      and identical(landing, whole)
      and tree.live_weight() + landing.growth <= tree.capacity()
  }

  claim if fails Refusal(_) { Tree.land never called and Tree.forget_waste never called }
  claim succeeds
    == (Tree.land returned _
      or (last Volume.draft_replace(draft: whole) returned _ and whole.changes.is_empty()))

  // It deletes two entries, and the tree could fail between them. A draft lands whole.
  var draft = Draft.new(@tree.last_folder())
  @draft_replace(edit draft, from, to)
  if draft.changes.is_empty() { return }
  @check_room(draft.growth)
  @tree.land(draft, 1)
}

pub simd fn Volume.remove_file(edit self, path: Str) fails Refusal | DeviceError | VolumeError
    uses device.Device {
  // It's no way round the check that a folder is empty.
  claim before Tree.delete(key: gone) { is_found_file(gone) }

  (key, size) = @check_remove_file(path)
  @delete(key, size)
}

// Removes a folder that has no live entries, however many dead ones are still on the disk.
pub fn Volume.remove_folder(edit self, path: Str) fails Refusal | DeviceError | VolumeError
    uses device.Device {
  // The folder that's removed has just been found empty, and one that's found empty isn't refused.
  claim before Tree.delete(key: gone) {
    last Tree.get(key: gone) returned some(value)
      and last Tree.has_live(folder: checked) returned false
      and folder_in(value) returns some(id)
      and id == checked
  }

  claim (fails Refusal.not_empty) == Tree.has_live returned true
  claim if fails Refusal(_) { Tree.has_live never returned false }
  claim if succeeds { Tree.delete returned _ }

  (key, folder) = @check_remove_folder(path)
  @tree.forget_waste(folder)
  @delete(key, values.folder_value_size)

  // It's empty, so no known path leads through it.
  @known_folders.forget(paths.plain_spelling(path))
}

// Makes all of a group's changes, or none. Each step sees those before it, and room is only judged
// on the result. The group becomes durable as one change does, so this isn't a sync.
pub fn Volume.apply(edit self, steps: [Step]) fails GroupRefusal | DeviceError | VolumeError
    uses device.Device {
  claim succeeds == Volume.check_and_land returned _

  @check_and_land(steps) catch failure {
    @known_folders.forget_tentative()
    fail failure
  }

  @known_folders.keep_tentative()
}

// How many blocks' worth of dead entries have been read in a folder since it was last tidied.
pub fn Volume.wasted_reads(edit self, path: Str) -> Int fails Refusal | DeviceError | VolumeError
    uses device.Device {
  @tree.wasted_reads(@folder_id(path))
}

// Merges away the dead entries that were read in the most wasteful folder, which also syncs.
// Returns false, and does nothing, if no folder has wasted any reads. It merges whatever that
// costs, so calling it until it returns false can wear the disk far more than the work did.
pub fn Volume.tidy(edit self) -> Bool fails DeviceError | VolumeError uses device.Device {
  @tree.tidy()
}
