// A file system that keeps its names and file records in a log-structured merge tree, so that a
// storm of short-lived files costs few block writes.
//
// Every call needs the volume's disk as its `device.Device`. Besides a Refusal or a GroupRefusal,
// it can fail with a DeviceError or a VolumeError. A call that fails changes no file or folder,
// except that a format may have taken effect.

pub module

import ./device { Device, DeviceError }
import ./tree/draft { Change, Draft }
import ./tree/keys { FolderId, Key }
import ./tree/page
import ./tree/records { Summary }
import ./tree/store
import ./tree/tree { Tree }
import ./volume/folders { KnownFolders }
import ./volume/paths
import ./volume/values { file_tag, folder_in, folder_tag }

pub const max_name_size = keys.max_name_size
pub const max_record_size = values.max_record_size
pub const default_buffer_size = 1 << 20

const root_folder = 0

pub type VolumeError = store.VolumeError

pub table Refusal  | reason: Str {
  not_found        | "there's no such file or folder"
  exists           | "that name is taken"
  not_a_folder     | "that's a file, and not a folder"
  is_a_folder      | "that's a folder, and not a file"
  not_empty        | "the folder has entries"
  is_root          | "the root can't be created, moved or removed"
  into_itself      | "a folder can't be moved into itself"
  bad_name         | "a name can have at most 255 bytes and no NUL, and can't be . or .."
  record_too_large | "a record can have at most 512 bytes"
  full             | "the volume is full"
}

Refusal is Shown {
  fn text(self) -> Text { @reason }
}

// One change in a group. Each does what the Volume's call of that name does.
pub type Step =
  | create_file(Text, List<u8>)
  | update_file(Text, List<u8>)
  | remove_file(Text)
  | create_folder(Text)
  | remove_folder(Text)
  | rename(Text, Text)
  | replace(Text, Text)

// `position` counts a group's steps from 0. It's none for `:full`, which is judged on the result.
pub data GroupRefusal { position: Size?, refusal: Refusal }

GroupRefusal is Shown {
  fn text(self) -> Text {
    if @position is some(at) { "step {at} was refused: {@refusal}" } else { @refusal.reason }
  }
}

// What a name refers to: `:file(record)` or `:folder`.
pub type Node = values.Node

pub data Entry { name: Text, node: Node }

pub data Usage {
  // Each live entry counts as 15 bytes, plus its name, plus its record or 8 for a folder.
  live_bytes: Int,
  // The most that `live_bytes` can reach.
  capacity: Int,
  // These include dead entries that haven't been merged away yet.
  used_blocks: Int,
  runs: Int,
}

// A mounted file system. A disk can have only one at a time. Dropping it is like a crash, so call
// `sync` first.
pub unique type Volume {
  tree: Tree,
  // The ids of recently used folders, by their paths as `paths.plain_spelling` gives them.
  known_folders: KnownFolders = KnownFolders.new(),
}

// Makes an empty volume, in place of whatever the disk held. Changes wait in memory until they
// take more than `buffer_size` bytes, so a larger buffer saves writes, but a crash can lose more.
//
// If it fails, the disk has the old volume or the new one. If it's the new one, the old Volume's
// saves fail as `:not_formatted`, so mount or format again.
pub fn Volume.format(buffer_size: Size = default_buffer_size) -> Volume
    fails DeviceError | VolumeError uses device.Device {
  Volume { tree: Tree.format(buffer_size) }
}

// Opens the volume on the disk. This reads and checks every block that's in use, and writes none.
pub fn Volume.mount(buffer_size: Size = default_buffer_size) -> Volume
    fails DeviceError | VolumeError uses device.Device {
  Volume { tree: Tree.mount(buffer_size) }
}

// Makes every earlier change durable.
pub fn Volume.sync(edit self) fails DeviceError | VolumeError uses device.Device { @tree.sync() }

pub fn Volume.usage(self) -> Usage {
  Usage {
    live_bytes: @tree.live_weight(),
    capacity: @tree.capacity(),
    used_blocks: @tree.used_blocks(),
    runs: @tree.run_count(),
  }
}

pub simd fn Volume.create_file(edit self, path: Str, record: [u8] = [])
    fails Refusal | DeviceError | VolumeError uses device.Device {
  claim before Tree.insert(key: new) { is_found_unused(new) }

  check_record(record)
  key = @unused_key(path)
  @add(key, file_tag, record)
}

pub fn Volume.create_folder(edit self, path: Str) fails Refusal | DeviceError | VolumeError
    uses device.Device {
  claim before Tree.insert(key: new) { is_found_unused(new) }

  key = @unused_key(path)
  @add(key, folder_tag, values.folder_payload(@tree.new_folder_id()))
}

// Returns none if the path, or a folder on the way to it, doesn't exist.
pub simd fn Volume.find(edit self, path: Str) -> Node? fails Refusal | DeviceError | VolumeError
    uses device.Device {
  if paths.is_root(path) { return :folder }
  key = @key_of(path) catch Refusal.not_found { return none }
  values.node_of(try @tree.get(key))
}

// Returns the first `limit` entries whose names are above `after`, ordered by their names' bytes.
// To go through a large folder in pieces, pass the last name of each piece as the next `after`.
pub fn Volume.list(edit self, path: Str, after: Str = "", limit: Size? = none) -> List<Entry>
    fails Refusal | DeviceError | VolumeError uses device.Device {
  folder = @folder_id(path)
  var entries = List<Entry>()
  if limit == 0 { return entries }
  @tree.each_live(folder, after, (key, value) => {
    name = keys.name(key).utf8() else fail VolumeError.damaged
    entries.push(Entry { name, node: values.node_of(value) })
    limit != entries.size
  })

  entries
}

// Replaces the record of a file that exists.
pub fn Volume.update_file(edit self, path: Str, record: [u8])
    fails Refusal | DeviceError | VolumeError uses device.Device {
  // Turning a folder into a file would lose its entries.
  claim before Tree.delete(key: gone) { is_found_file(gone) }

  check_record(record)
  key = @key_of(path)
  size = @file_value_size(key)
  @rewrite(key, size, key, file_tag, record)
}

// Moves a file or a whole folder to a path that's unused. No crash leaves it at both or neither.
pub fn Volume.rename(edit self, from: Str, to: Str) fails Refusal | DeviceError | VolumeError
    uses device.Device {
  claim before Tree.insert(key: new) { is_found_unused(new) }

  key = @key_of(from)
  value = @value_of(key)
  new_key = @unused_key(to)
  if folder_in(value) is not none { @prepare_folder_move(from, to) }
  @rewrite(key, value.size, new_key, value[0], value[1..])
}

// Moves a file or a whole folder, in place of any file or empty folder of its own kind that's at
// `to`. No failure or crash leaves it half done. If the paths name one entry, it changes nothing.
pub fn Volume.replace(edit self, from: Str, to: Str) fails Refusal | DeviceError | VolumeError
    uses device.Device {
  // All else that it does is to read, so the claims of `Tree.land` hold for the whole replace.
  claim never uses Device.write except [Tree.land]
  claim if Tree.land never called { @tree.has_same_entries(old @tree) }
  claim before Tree.land(self: tree, draft: landing, step_count: count) {
    tree.has_same_entries(old @tree)
      and Tree.land never called
      and count == 1
      and last Volume.draft_replace(from: moved, to: target, draft: whole) returned _
      and (moved, target) == (from, to)
      and identical(landing, whole)
      and tree.live_weight() + landing.growth <= tree.capacity()
  }

  claim if fails Refusal(_) { Tree.land never called and Tree.forget_waste never called }
  claim succeeds
    == (Tree.land returned _
      or (last Volume.draft_replace(draft: whole) returned _ and whole.changes.is_empty()))

  // It deletes two entries, and the tree could fail between them. A draft lands whole.
  var draft = Draft.new(@tree.last_folder())
  @draft_replace(edit draft, from, to)
  if draft.changes.is_empty() { return }
  @check_room(draft.growth)
  @tree.land(draft, 1)
}

pub simd fn Volume.remove_file(edit self, path: Str) fails Refusal | DeviceError | VolumeError
    uses device.Device {
  // It's no way round the check that a folder is empty.
  claim before Tree.delete(key: gone) { is_found_file(gone) }

  key = @key_of(path)
  size = @file_value_size(key)
  @tree.prepare_change()
  @tree.delete(key, size)
}

// Removes a folder that has no live entries, however many dead ones are still on the disk.
pub fn Volume.remove_folder(edit self, path: Str) fails Refusal | DeviceError | VolumeError
    uses device.Device {
  // The folder that's removed has just been found empty, and one that's found empty isn't refused.
  claim before Tree.delete(key: gone) {
    last Tree.get(key: gone) returned some(value)
      and last Tree.has_live(folder: checked) returned false
      and folder_in(value) returns some(id)
      and id == checked
  }

  claim (fails Refusal.not_empty) == Tree.has_live returned true
  claim if fails Refusal(_) { Tree.has_live never returned false }
  claim if succeeds { Tree.delete returned _ }

  key = @key_of(path)
  value = @value_of(key)
  folder = folder_in(value) else fail Refusal.not_a_folder
  if @tree.has_live(folder) { fail Refusal.not_empty }
  @tree.forget_waste(folder)
  @tree.prepare_change()
  @tree.delete(key, value.size)

  // It's empty, so no known path leads through it.
  @known_folders.forget(paths.plain_spelling(path))
}

// Makes all of a group's changes, or none. Each step sees those before it, and room is only judged
// on the result. The group becomes durable as one change does, so this isn't a sync.
pub fn Volume.apply(edit self, steps: [Step]) fails GroupRefusal | DeviceError | VolumeError
    uses device.Device {
  claim succeeds == Volume.check_and_land returned _

  @check_and_land(steps) catch failure {
    @known_folders.forget_tentative()
    fail failure
  }

  @known_folders.keep_tentative()
}

fn Volume.check_and_land(edit self, steps: [Step]) {
  // All else that it does is to read, so the claims of `Tree.land` hold for the whole group.
  claim never uses Device.write except [Tree.land]
  claim before Tree.land(self: tree) { tree.has_same_entries(old @tree) and Tree.land never called }
  claim if Tree.land never called { @tree.has_same_entries(old @tree) }

  // An empty or refused group leaves nothing to write, now or later, and forgets no waste.
  claim if steps.is_empty() { succeeds }
  claim if steps.is_empty() or fails GroupRefusal { .. } {
    Tree.land never called and Tree.forget_waste never called
  }

  // It stops at the first step that's refused, and only then judges the room.
  claim before Volume.draft_step(step: next) {
    Volume.draft_step never failed and steps.get(Volume.draft_step.calls.size) == next
  }

  claim if fails GroupRefusal { position: some(at), refusal } {
    Volume.draft_step.calls.size == at + 1
      and Volume.draft_step failed Refusal(refusal)
      and refusal != :full
  }

  claim before Tree.land(self: tree, draft: landing, step_count: count) {
    count == steps.size
      and Volume.draft_step.calls.size == count
      and Volume.draft_step never failed
      and last Volume.draft_step(draft: whole) returned _
      and identical(landing, whole)
      and tree.live_weight() + landing.growth <= tree.capacity()
  }

  claim if fails GroupRefusal { position: none, refusal } {
    refusal == :full
      and Volume.draft_step.calls.size == steps.size
      and Volume.draft_step never failed
      and last Volume.draft_step(draft: whole) returned _
      and @tree.live_weight() + whole.growth > @tree.capacity()
  }

  claim succeeds == (steps.is_empty() or Tree.land returned _)

  if steps.is_empty() { return }
  var draft = Draft.new(@tree.last_folder())
  for position, step in steps {
    @draft_step(edit draft, step) catch Refusal(refusal) { fail GroupRefusal { position, refusal } }
  }

  @check_room(draft.growth) catch refusal { fail GroupRefusal { position: none, refusal } }
  @tree.land(draft, steps.size)
}

// Checks a step as its single call would, but for room, and adds it to the draft.
fn Volume.draft_step(edit self, edit draft: Draft, step: Step) {
  from step

  // As in `remove_folder`, only a folder that has just been found empty goes.
  claim before Draft.note_removed(folder: gone) {
    last Tree.has_live_after(folder: gone) returned false
  }

  claim (fails Refusal.not_empty) == Tree.has_live_after returned true
  claim if step is :remove_folder(_) and succeeds { Draft.note_removed called }
  claim never fails Refusal.full

  match step {
    :create_file(path, record) => {
      check_record(record)
      key = @unused_key(path, draft)
      draft.insert(key, file_tag, record)
    }
    :update_file(path, record) => {
      check_record(record)
      key = @key_of(path, draft)
      size = @file_value_size(key, draft)
      draft.delete(key, size)
      draft.insert(key, file_tag, record)
    }
    :remove_file(path) => {
      key = @key_of(path, draft)
      @draft_remove_file(edit draft, key)
    }
    :create_folder(path) => {
      key = @unused_key(path, draft)
      id = draft.new_folder_id()
      draft.insert(key, folder_tag, values.folder_payload(id))
    }
    :remove_folder(path) => {
      key = @key_of(path, draft)
      @draft_remove_folder(edit draft, key)
      @known_folders.forget(paths.plain_spelling(path))
    }
    :rename(from, to) => {
      key = @key_of(from, draft)
      value = @value_of(key, draft)
      new_key = @unused_key(to, draft)
      if folder_in(value) is not none { @prepare_folder_move(from, to) }
      draft.delete(key, value.size)
      draft.insert(new_key, value[0], value[1..])
    }
    :replace(from, to) => @draft_replace(edit draft, from, to)
  }
}

inline fn Volume.draft_remove_file(edit self, edit draft: Draft, key: Key) {
  from key

  size = @file_value_size(key, draft)
  draft.delete(key, size)
}

inline fn Volume.draft_remove_folder(edit self, edit draft: Draft, key: Key) {
  from key

  value = @value_of(key, draft)
  folder = folder_in(value) else fail Refusal.not_a_folder
  if @tree.has_live_after(folder, draft) { fail Refusal.not_empty }
  draft.note_removed(folder)
  draft.delete(key, value.size)
}

fn Volume.draft_replace(edit self, edit draft: Draft, from: Str, to: Str) {
  from from, to

  // What's moved is at its new key just as it was found, and no other entry changes.
  claim if succeeds {
    last Volume.key_of(path: to) returned new_key
      and any Volume.key_of(path: path) returned key {
        path == from
          and if key == new_key {
            identical(draft, old draft)
          } else {
            any Volume.value_of(key: asked) returned value {
              asked == key and draft.is_after_move(old draft, key, new_key, value)
            }
          }
      }
  }

  // It's no way round the check that a folder is empty, and a file never takes a folder's place.
  claim before Draft.insert(key: new, tag: kind) {
    if kind == file_tag {
      Volume.file_value_size(key: new) returned _
        or Volume.file_value_size(key: new) failed Refusal.not_found
    } else {
      Volume.value_of(key: new) failed Refusal.not_found
        or (last Volume.value_of(key: new) returned replaced
          and last Tree.has_live_after(folder: checked) returned false
          and folder_in(replaced) returns some(id)
          and id == checked)
    }
  }

  claim before Draft.note_removed(folder: gone) {
    last Tree.has_live_after(folder: gone) returned false
  }

  claim (fails Refusal.not_empty) == Tree.has_live_after returned true
  claim never fails Refusal.full

  // Taking another entry's place frees room.
  claim if succeeds and (Volume.file_value_size returned _ or Tree.has_live_after returned false) {
    draft.growth < (old draft).growth
  }

  key = @key_of(from, draft)
  value = @value_of(key, draft)
  new_key = @key_of(to, draft)
  if new_key == key { return }

  // Whatever is in the way has to pass the removal for the kind of entry that's moved.
  if folder_in(value) is none {
    @draft_remove_file(edit draft, new_key) catch Refusal.not_found {}
  } else {
    @prepare_folder_move(from, to)
    @draft_remove_folder(edit draft, new_key) catch Refusal.not_found {}
  }

  draft.delete(key, value.size)
  draft.insert(new_key, value[0], value[1..])
}

// How many blocks' worth of dead entries have been read in a folder since it was last tidied.
pub fn Volume.wasted_reads(edit self, path: Str) -> Int fails Refusal | DeviceError | VolumeError
    uses device.Device {
  @tree.wasted_reads(@folder_id(path))
}

// Merges away the dead entries that were read in the most wasteful folder, which also syncs.
// Returns false, and does nothing, if no folder has wasted any reads.
pub fn Volume.tidy(edit self) -> Bool fails DeviceError | VolumeError uses device.Device {
  @tree.tidy()
}

spec fn is_found_unused(key: Key) -> Bool { last Tree.has(key: key) returned false }

spec fn is_found_file(key: Key) -> Bool {
  last Tree.summary(key: key) returned some(summary) and summary.tag == file_tag
}

inline fn Volume.add(edit self, key: Key, tag: u8, payload: [u8]) {
  @check_room(page.weight(key.size(), 1 + payload.size))
  @tree.prepare_change()
  @tree.insert(key, tag, payload)
}

fn Volume.rewrite(edit self, key: Key, value_size: Size, new_key: Key, tag: u8, payload: [u8]) {
  @check_room(page.weight(new_key.size(), 1 + payload.size) - page.weight(key.size(), value_size))
  @tree.prepare_change()

  // The delete goes first, since only it can fail.
  @tree.delete(key, value_size)
  @tree.insert(new_key, tag, payload)
}

inline fn Volume.check_room(self, growth: Int) {
  if @tree.live_weight() + growth > @tree.capacity() { fail Refusal.full }
}

fn Volume.prepare_folder_move(edit self, from: Str, to: Str) {
  if paths.is_within(to, from) { fail Refusal.into_itself }
  @known_folders.clear()
}

inline fn check_record(record: [u8]) {
  if record.size > max_record_size { fail Refusal.record_too_large }
}

// The lookups from here on take a group's draft, if there is one, and see the tree through it.
inline fn drafted(key: Key, draft: read Draft?) -> read Change? { (try draft).changes.get(key) }

inline fn Volume.value_of(edit self, key: Key, draft: read Draft? = none) -> List<u8> {
  value = if drafted(key, draft) is some(change) { copy change.value } else { @tree.get(key) }
  value else fail Refusal.not_found
}

inline fn Volume.file_value_size(edit self, key: Key, draft: read Draft? = none) -> Size {
  found = if drafted(key, draft) is some(change) {
    change.value.map(value => Summary.of(value))
  } else {
    @tree.summary(key)
  }

  summary = found else fail Refusal.not_found
  if summary.tag != file_tag {
    // This tells a folder from damage.
    _ = folder_in(@value_of(key, draft))
    fail Refusal.is_a_folder
  }

  summary.size
}

inline fn Volume.unused_key(edit self, path: Str, draft: read Draft? = none) -> Key {
  from path

  key = @key_of(path, draft)
  is_used = if drafted(key, draft) is some(change) {
    change.value is not none
  } else {
    @tree.has(key)
  }

  if is_used { fail Refusal.exists }
  key
}

// The key that a path's entry has, or would have.
inline fn Volume.key_of(edit self, path: Str, draft: read Draft? = none) -> Key {
  from path

  // Most paths end in a good name, in a folder that's known.
  bytes = path.bytes
  if paths.last_name_start(bytes) is some(start) and paths.is_surely_good(bytes[start..]) {
    if start <= 1 { return Key.new(root_folder, bytes[start..]) }
    if @known_folders.get(bytes[Int(bytes[0] == '/')..start - 1]) is some(folder) {
      return Key.new(folder, bytes[start..])
    }
  }

  @key_of_any(path, draft)
}

fn Volume.key_of_any(edit self, path: Str, draft: read Draft?) -> Key {
  from path

  if paths.is_root(path) { fail Refusal.is_root }
  (parent, name) = paths.split(path)
  entry_key(if parent is some(inner) { @folder_id(inner, draft) } else { root_folder }, name)
}

fn Volume.folder_id(edit self, path: Str, draft: read Draft? = none) -> FolderId {
  if @known_folders.get(path.trim_chars("/")) is some(known) { return known }
  spelling = paths.plain_spelling(path)
  if @known_folders.get(spelling) is some(known) { return known }
  var folder: FolderId = root_folder, is_tentative = false
  for name in paths.names_in(path) {
    key = entry_key(folder, name)
    if drafted(key, draft) is not none { is_tentative = true }
    folder = folder_in(@value_of(key, draft)) else fail Refusal.not_a_folder
  }

  @known_folders.add(spelling, folder)
  if is_tentative { @known_folders.mark_tentative(spelling) }
  folder
}

fn entry_key(folder: FolderId, name: Str) -> Key {
  if not paths.is_good_name(name) { fail Refusal.bad_name }
  Key.new(folder, name.bytes)
}
