// A run is a list of pages in key order, with each key at most once.
//
// On the disk, a chain of index blocks lists its pages. Each page's key range and the run's filter
// are kept only in memory, and are rebuilt when it's loaded, so that they cost no writes.
//
//     index block:  the next index block's ref or zeros, a count (4 bytes), that many pages' refs
//     ref:          address (4 bytes), checksum (4 bytes)

import ../device { block_size }
import ./filter { Filter }
import ./keys { Key, Range }
import ./page
import ./records { Entry, Records }
import ./store { BlockRef, Store, VolumeError }

pub const ref_size = 8
const index_header_size = ref_size + 4
const refs_per_index_block = (block_size - index_header_size) / ref_size

type Page {
  ref: BlockRef,
  first_key: List<u8>,
  last_key: List<u8>,
  weight: Int,
  stored_size: Int,
  // What was in its block, when that was written or loaded.
  entries: ProofOnly<List<Entry>>,
}

spec fn entries_of(pages: [Page]) -> [Entry] { pages.flat_map(each => each.entries) }

spec fn are_hashed(entries: [Entry], hashes: [u64]) -> Bool {
  every entry in entries { hashes.has(keys.hash_of(entry.key)) }
}

// A key's folder and the first 8 bytes of its name. A lower prefix means a lower key.
data Prefix { folder: u64, name: u64 }

inline fn Prefix.of(key: [u8]) -> Prefix {
  name = key[min(keys.id_size, key.size)..]
  Prefix { folder: key.load_le64_padded().swap_bytes(), name: name.load_le64_padded().swap_bytes() }
}

inline fn Prefix.is_below(self, other: Prefix) -> Bool {
  (@folder < other.folder) | ((@folder == other.folder) & (@name < other.name))
}

// What a search needs of a page, kept small so that it stays in the processor's cache.
data Fence { last: Prefix, ref: BlockRef }

fn fences_of(pages: [Page]) -> List<Fence> {
  pages.map(each => Fence { last: Prefix.of(each.last_key), ref: each.ref })
}

pub type Run {
  pages: List<Page>,
  fences: List<Fence>,
  index: List<BlockRef>,
  filter: Filter,
  // The sum of its entries' `page.weight`.
  pub readonly weight: Int,
}
  // Its filter passes every key of every page, whether the run was written, loaded or cut.
  claim every each in @pages {
    every entry in each.entries { @filter.may_hold(keys.hash_of(entry.key)) }
  }

pub spec fn Run.entries(self) -> [Entry] { entries_of(@pages) }

// Whether it has a value or a marker for this key.
pub spec fn Run.holds(self, key: [u8]) -> Bool {
  any each in @pages {
    any entry in each.entries { entry.key == key }
  }
}

// What a run says about a key.
pub type Version = live(List<u8>) | deleted

// The greatest weight of entries that's sure to fit in a run of this many blocks.
pub fn capacity(blocks: Int) -> Int {
  pages = blocks - blocks.ceil_div(refs_per_index_block)
  pages * page.full_page_weight
}

// Reads the whole run whose index starts at `head`, and adopts its blocks.
pub fn Run.load(edit store: Store, head: BlockRef) -> Run {
  var index = List<BlockRef>(), refs = List<BlockRef>(), next = head
  while next.address != 0 {
    block = store.adopt(next)
    count = block.load_le32(ref_size)
    if not (1 <= count <= refs_per_index_block) { fail VolumeError.damaged }
    for i in 0..count { refs.push(ref_at(block, index_header_size + i * ref_size)) }
    index.push(next)
    next = ref_at(block, 0)
  }

  var pages = List<Page>(), hashes = List<u64>()
  for ref in refs {
    invariant every each in pages { are_hashed(each.entries, hashes) }

    loaded = survey_page(ref, store.adopt(ref), edit hashes)
    if pages.last() is some(previous) and not previous.last_key.less(loaded.first_key) {
      fail VolumeError.damaged
    }

    pages.push(loaded)
  }

  if pages.is_empty() { fail VolumeError.damaged }
  Run {
    weight: weight_of(pages),
    fences: fences_of(pages),
    pages,
    index,
    filter: Filter.of(hashes),
  }
}

fn survey_page(ref: BlockRef, block: [u8], edit hashes: List<u64>) -> Page {
  claim (old hashes).is_prefix_of(hashes)
  claim if succeeds {
    result.entries == page.entries_in(block) and are_hashed(result.entries, hashes)
  }

  if not page.is_valid(block) { fail VolumeError.damaged }
  var reader = page.Reader.new(), first_key = List<u8>(), weight = 0
  spec all = page.entries_in(block)
  spec var count = 0
  while reader.advance(block) {
    // The reader has passed `count` of the page's entries.
    invariant 0 <= count <= all.size and reader.remaining(block) == all[count..]

    // Each of those has been hashed.
    invariant (old hashes).is_prefix_of(hashes) and are_hashed(all[..count], hashes)

    spec count = min(count + 1, all.size)
    if weight == 0 { first_key = reader.key }
    weight += page.weight(reader.key.size, reader.value(block)?.size else 0)
    hashes.push(Key.of(reader.key).hash)
  }

  Page {
    ref,
    first_key,
    last_key: reader.key,
    weight,
    stored_size: page.entries_end(block),
    entries: proof_only(page.entries_in(block)),
  }
}

// The ref that `load` takes.
pub fn Run.head(self) -> BlockRef { @index[0] }

pub fn Run.release(self, edit store: Store) {
  for each in @pages { store.release(each.ref) }
  for ref in @index { store.release(ref) }
}

// Reads no block.
pub inline fn Run.may_hold(self, key: Key) -> Bool {
  // A key that's there is never ruled out, or a lookup would miss it and a merge drop its marker.
  claim every held: List<u8> {
    if key.is_spelled(held) and @holds(held) { result }
  }

  @filter.may_hold(key.hash)
}

// This takes no branch on what it reads, so that the processor fetches from every filter at once.
pub inline fn any_may_hold(runs: [Run], key: Key) -> Bool {
  claim every held: List<u8> {
    if key.is_spelled(held) and runs.any(each => each.holds(held)) { result }
  }

  var found = false
  for each in runs { found |= each.may_hold(key) }

  found
}

// Reads at most one block.
pub fn Run.get(self, edit store: Store, key: [u8]) -> Version? {
  block = store.read((try @fences.get(@page_for(key))).ref)
  var reader = page.Reader.new()
  if not reader.seek(block, key) or reader.key != key { return none }
  if reader.value(block) is some(value) { :live(value) } else { :deleted }
}

// The position of the first page whose last key isn't below this one.
fn Run.page_for(self, key: [u8]) -> Size {
  prefix = Prefix.of(key)

  // Each step reads several fences at once, since they've usually left the processor's cache.
  var start: Size = 0, count = @fences.size
  while count > 8 {
    step = count.ceil_div(8)
    var passed = 0
    for i in 1..8 {
      passed += Int(@fences[start + min(i * step, count) - 1].last.is_below(prefix))
    }

    skipped = min(passed * step, count)
    (start, count) = (start + skipped, min(step, count - skipped))
  }

  for each in @fences[start..start + count] { start += Int(each.last.is_below(prefix)) }
  if @fences.get(start)?.last != prefix { return start }
  tied = if @fences.get(start + 1)?.last == prefix {
    @fences[start..].partition_point(each => each.last == prefix)
  } else {
    1
  }

  start + @pages[start..start + tied].partition_point(each => keys.is_below(each.last_key, key))
}

// The positions of the pages that may hold keys in a range, as a start and an end.
fn Run.span(self, range: Range) -> (Int, Int) {
  (start, last) = (@page_for(range.low), @page_for(range.high))
  reaches_last = @pages.get(last) is some(each) and keys.is_below(each.first_key, range.high)
  (start, max(start, last + Int(reaches_last)))
}

// How many pages end in a range. It reads no block.
pub fn Run.pages_in(self, range: Range) -> Size {
  start = @page_for(range.low)
  has_any = @pages.get(start) is some(first) and keys.is_below(first.last_key, range.high)
  if has_any { @page_for(range.high) - start } else { 0 }
}

pub fn Run.last_key_in(self, edit store: Store, range: Range) -> List<u8>? {
  (start, end) = @span(range)
  if start == end { return none }
  var entries = Records {}, items = List<Size>()
  last = @pages[end - 1]
  low = if last.first_key.less(range.low) { range.low[..] } else { last.first_key[..] }
  @unpack(edit store, Range { low, high: range.high }, edit entries, edit items)
  records.key(entries.bytes, try items.last()).list()
}

// Returns a key above `low`, such that the run has about this many pages between the two.
pub fn Run.key_after_pages(self, low: [u8], count: Size) -> [u8]? {
  from self
  require count > 0

  (try @pages.get(@page_for(low) + count)).first_key
}

// Adds the run's entries in a range to some records, and lists them in `items`.
pub fn Run.unpack(
  self,
  edit store: Store,
  range: Range,
  edit into: Records,
  edit items: List<Size>,
) {
  (start, end) = @span(range)
  for each in @pages[start..end] {
    low: [u8]? = if each.first_key.less(range.low) { range.low[..] } else { none }
    high: [u8]? = if each.last_key.less(range.high) { none } else { range.high[..] }
    first = items.size
    page.unpack(store.read(each.ref), each.weight, low, high, edit into, edit items)
    if high is some(key) {
      items.truncate(first + records.count_below(into.bytes, items[first..], key))
    }

    if low is some(key) {
      items.remove_range(first, first + records.count_below(into.bytes, items[first..], key))
    }
  }
}

// Reads the entries of a run that are in a range. It's always at one of them.
pub type Cursor {
  run: read Run,
  high: [u8],
  // The page that's in `block`, and whether all of its keys are below `high`.
  page: Size,
  is_page_inside: Bool = false,
  block: List<u8> = [],
  reader: page.Reader = page.Reader.new(),
}

// Returns none if the run has no entry in the range.
pub fn Run.cursor(self, edit store: Store, range: Range) -> Cursor? {
  from self, range

  var cursor = Cursor { run: self, high: range.high, page: 0 }
  if cursor.turn_to(edit store, @page_for(range.low)) and cursor.seek(range.low) {
    cursor
  } else {
    none
  }
}

// Returns false if there's no such page.
fn Cursor.turn_to(edit self, edit store: Store, position: Size) -> Bool {
  fence = @run.fences.get(position) else return false
  @page = position
  @is_page_inside = fence.last.is_below(Prefix.of(@high))
  @block.clear()
  @block.extend(store.read(fence.ref))
  true
}

fn Cursor.seek(edit self, key: [u8]) -> Bool { @reader.seek(@block, key) and @is_in_range() }

inline fn Cursor.is_in_range(self) -> Bool { @is_page_inside or keys.is_below(@reader.key, @high) }

pub spec fn Cursor.entry(self) -> Entry { @reader.entry(@block) }

pub fn Cursor.key(self) -> [u8] { @reader.key }

pub fn Cursor.value(self) -> [u8]? { @reader.value(@block) }

// How many bytes of its page the entry takes.
pub fn Cursor.stored_size(self) -> Int { @reader.stored_size() }

// Moves to the next entry. Once this has returned false, the cursor is finished.
pub fn Cursor.advance(edit self, edit store: Store) -> Bool {
  if @reader.advance(@block) { return @is_in_range() }
  @reader.rewind()
  @turn_to(edit store, @page + 1) and @reader.advance(@block) and @is_in_range()
}

// Moves past the entries that are below a key in its range, without reading the pages between.
// Returns how many bytes they take, and false if that has finished the cursor.
pub fn Cursor.skip_to(edit self, edit store: Store, key: [u8]) -> (Int, Bool) {
  target = @run.page_for(key)
  skipped = @run.pages[@page..target].sum(each => each.stored_size) - @reader.position()
  if target > @page and not @turn_to(edit store, target) { return (skipped, false) }
  has_more = @seek(key)
  (skipped + @reader.position(), has_more)
}

// Writes a new run from entries that come in key order.
pub type Writer {
  pages: List<Page> = [],
  hashes: List<u64> = [],
  builder: page.Builder = page.Builder.new(),
}
  claim every each in @pages { are_hashed(each.entries, @hashes) }
  claim are_hashed(@builder.entries(), @hashes)

pub spec fn Writer.entries(self) -> [Entry] { entries_of(@pages) + @builder.entries() }

pub fn Writer.new() -> Writer {
  claim result.entries().is_empty()

  Writer {}
}

// Adds records that are in key order.
pub fn Writer.add(edit self, edit store: Store, packed: Records, items: [Size]) {
  spec new = records.entries_at(packed.bytes, items)
  claim if succeeds { @entries() == (old self).entries() + new }

  @hashes.grow_by(items.size, 0)
  packed.hash_keys(items, edit @hashes.last_items(items.size))
  prove (old @hashes).is_prefix_of(@hashes)
  prove every i in 0..items.size { @hashes[(old @hashes).size + i] == keys.hash_of(new[i].key) }
  prove are_hashed(new, @hashes)

  // An empty page has room for any entry.
  var added = @builder.add(packed, items)
  while added < items.size {
    invariant added <= items.size and @entries() == (old self).entries() + new[..added]
    invariant are_hashed(new, @hashes)

    @end_page(edit store)
    added += @builder.add(packed, items[added..])
  }
}

fn Writer.end_page(edit self, edit store: Store) {
  claim @entries() == (old self).entries() and @hashes == old @hashes
  claim if succeeds { @builder.entries().is_empty() }

  if @builder.is_empty() { return }
  @builder.finish()
  block = @builder.bytes()
  (ref, stored_size) = (store.write(block), page.entries_end(block))
  @pages.push(Page {
    ref,
    first_key: @builder.first_key(),
    last_key: @builder.last_key(),
    weight: @builder.weight,
    stored_size,
    entries: proof_only(page.entries_in(block)),
  })

  @builder.clear()
}

// Returns none if no entry was added.
pub fn Writer.finish(edit self, edit store: Store) -> Run? {
  claim if succeeds {
    (old self).entries() == if result is some(written) { written.entries() } else { [] }
  }

  @end_page(edit store)
  if @pages.is_empty() { return none }
  index = write_index(edit store, refs_of(@pages))
  weight = weight_of(@pages)
  Run {
    fences: fences_of(@pages),
    pages: @pages.take(),
    index,
    filter: Filter.of(@hashes.take()),
    weight,
  }
}

// A change that takes a range out of a run. Only the pages at the range's two ends are rewritten.
pub type Cut {
  start: Int,
  end: Int,
  edge_pages: List<Page>,
  hashes: List<u64>,
  index: List<BlockRef>,
}
  claim every each in @edge_pages { are_hashed(each.entries, @hashes) }

// Estimates the writes that it takes to move a range to another run, as if it were all live.
pub fn Run.blocks_to_move(self, range: Range) -> Int {
  (start, end) = @span(range)
  if start == end { 0 } else { end - start + @index.size }
}

// Estimates the writes that it takes to cut a range out, which are its edge pages and the index.
pub fn Run.blocks_to_cut(self, range: Range) -> Int {
  (start, end) = @span(range)
  if start == end { 0 } else { min(end - start, 2) + @index.size }
}

// Writes the blocks for a cut, and releases those that it replaces. The run stays as it is until
// `apply`. Returns none if the run has no entry in the range.
pub fn Run.write_cut(self, edit store: Store, range: Range) -> Cut? {
  (start, end) = @span(range)
  if start == end or @cursor(edit store, range) is none { return none }
  below = Range { low: @pages[start].first_key, high: range.low }
  above = Range { low: range.high, high: keys.after(@pages[end - 1].last_key) }
  var edges = Records {}, items = List<Size>(), writer = Writer.new()
  for edge in [below, above] {
    if edge.low.less(edge.high) { @unpack(edit store, edge, edit edges, edit items) }
  }

  writer.add(edit store, edges, items)
  writer.end_page(edit store)
  for each in @pages[start..end] { store.release(each.ref) }
  for ref in @index { store.release(ref) }
  refs = refs_of(@pages[..start]) + refs_of(writer.pages) + refs_of(@pages[end..])
  index = write_index(edit store, refs)
  Cut { start, end, edge_pages: take writer.pages, hashes: take writer.hashes, index }
}

// The run's head after the cut, or none if nothing is left of it.
pub fn Cut.head(self) -> BlockRef? { @index.first() }

// The filter keeps the bits of the keys that were cut, which only makes it say "maybe" more often.
pub fn Run.apply(edit self, take cut: Cut) {
  // It has these already, unless the disk gave the cut other pages than the run was made with.
  for hash in cut.hashes { @filter.add(hash) }
  @weight -= weight_of(@pages[cut.start..cut.end])
  @weight += weight_of(cut.edge_pages)
  @fences.replace_range(cut.start, cut.end, fences_of(cut.edge_pages))
  @pages.replace_range(cut.start, cut.end, take cut.edge_pages)
  @index = take cut.index
}

pub fn Run.is_empty(self) -> Bool { @pages.is_empty() }

fn weight_of(pages: [Page]) -> Int { pages.sum(each => each.weight) }

fn refs_of(pages: [Page]) -> List<BlockRef> { pages.map(each => each.ref) }

// Each block holds the next one's checksum, so they're written from the last to the first.
fn write_index(edit store: Store, refs: [BlockRef]) -> List<BlockRef> {
  var index = List<BlockRef>(), next = BlockRef { address: 0, checksum: 0 }
  for chunk in reverse refs.chunks(refs_per_index_block).list() {
    var block = List<u8>()
    put_ref(edit block, next)
    block.put_le32(u32(chunk.size))
    for ref in chunk { put_ref(edit block, ref) }
    block.grow_to(block_size, 0)
    next = store.write(block)
    index.push(next)
  }

  index.reversed()
}

pub fn put_ref(edit bytes: List<u8>, ref: BlockRef) {
  bytes.put_le32(ref.address)
  bytes.put_le32(ref.checksum)
}

pub fn ref_at(bytes: [u8], at: Int) -> BlockRef {
  BlockRef { address: bytes.load_le32(at), checksum: bytes.load_le32(at + 4) }
}
