// A volume as a plain map of paths, written from the spec's words. It shares no code with the
// package. scattered.tests and bursts.tests compare the two.

import sortedruns { Entry, GroupRefusal, Node, Refusal }

pub type Change =
  | create(Text, Node)
  | remove_file(Text)
  | remove_folder(Text)
  | update(Text, List<u8>)
  | rename(Text, Text)
  | replace(Text, Text)
  | group(List<Change>)
  | sync
  | tidy

// Holds each live path, such as "/a/b", apart from the root's, which is "".
pub data Model {
  nodes: Map<Text, Node> = Map(),
  // How many bytes of the capacity are left.
  room: Int,
}

fn parent(path: Str) -> Str { path.cut_last('/').0 }

fn moved(path: Str, from: Str, to: Str) -> Text {
  if "{path}/".starts_with("{from}/") { to + path[from.size..] } else { path }
}

// As `Usage.live_bytes` counts an entry.
pub fn live_bytes(path: Str, node: Node) -> Int {
  name_size = path.size - parent(path).size - 1
  15 + name_size + if node is :file(record) { record.size } else { 8 }
}

fn Model.take_room(edit self, bytes: Int) fails Refusal {
  if bytes > @room { fail :full }
  @room -= bytes
}

fn Model.remove(edit self, path: Str) {
  @room += live_bytes(path, @nodes[path])
  @nodes.swap_remove(path)
}

pub fn Model.list(self, folder: Str) -> List<Entry> {
  paths = @nodes.keys().filter(path => parent(path) == folder).sorted()
  paths.map(path => Entry { name: path[folder.size + 1..], node: @nodes[path] })
}

fn Model.check_folder(self, path: Str) fails Refusal {
  if path == "" { return }
  @check_folder(parent(path))
  if @node(path) is :file(_) { fail :not_a_folder }
}

fn Model.node(self, path: Str) -> Node fails Refusal { @nodes.get(path) else fail :not_found }

pub fn Model.apply(edit self, change: Change) fails Refusal | GroupRefusal {
  match change {
    :create(path, node) => {
      @check_folder(parent(path))
      if @nodes.has(path) { fail :exists }
      @take_room(live_bytes(path, node))
      @nodes[path] = node
    }
    :remove_file(path) => {
      @check_folder(parent(path))
      if @node(path) is :folder { fail :is_a_folder }
      @remove(path)
    }
    :remove_folder(path) => {
      @check_folder(path)
      if @nodes.any((other, _) => parent(other) == path) { fail :not_empty }
      @remove(path)
    }
    :update(path, record) => {
      @check_folder(parent(path))
      if @node(path) is :folder { fail :is_a_folder }
      @take_room(live_bytes(path, :file(record)) - live_bytes(path, @nodes[path]))
      @nodes[path] = :file(record)
    }
    :rename(from, to) => {
      @check_folder(parent(from))
      node = @node(from)
      @check_folder(parent(to))
      if @nodes.has(to) { fail :exists }
      if to.starts_with("{from}/") { fail :into_itself }
      @take_room(live_bytes(to, node) - live_bytes(from, node))
      @nodes = Map.of_pairs(@nodes.map((path, each) => (moved(path, from, to), copy each)))
    }
    :replace(from, to) => {
      @check_folder(parent(from))
      node = copy @node(from)
      @check_folder(parent(to))
      if from == to { return }
      if to.starts_with("{from}/") { fail :into_itself }
      if @nodes.get(to) is some(replaced) {
        if node is :file(_) and replaced is :folder { fail :is_a_folder }
        if node is :folder and replaced is :file(_) { fail :not_a_folder }
        if @nodes.any((other, _) => parent(other) == to) { fail :not_empty }
        @remove(to)
      }

      @apply(:rename(from, to))
    }
    :group(changes) => @apply_group(changes)
    :sync | :tidy => {}
  }
}

pub const ample_room = 1 << 40

fn Model.apply_group(edit self, changes: [Change]) fails GroupRefusal {
  var after = Model { nodes: @nodes, room: @room + ample_room }
  for position, change in changes {
    after.apply(change) catch Refusal(refusal) { fail GroupRefusal { position, refusal } }
  }

  if after.room < ample_room { fail GroupRefusal { position: none, refusal: :full } }
  (@nodes, @room) = (after.nodes, after.room - ample_room)
}
