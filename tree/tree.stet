// A log-structured merge tree: a buffer of recent changes in memory, over sorted runs on the disk.
//
// The only way that the disk changes is a flush, which turns the buffer and some of the runs into
// one new run, and commits it. A call that fails leaves every key's value as it was.

import cursor
import leb128
import ../device { Device, block_size }
import ./bounds { Bounds, Gap }
import ./buffer { Buffer }
import ./draft { Change, Draft }
import ./keys { FolderId, Key, Range }
import ./merge { Merger }
import ./names { NameCache }
import ./pacing { Candidate, Pacer }
import ./page
import ./records { Entry, Summary }
import ./run { Cut, Run, Version }
import ./scan { Scan }
import ./store { BlockRef, Crowded, Store, VolumeError }
import ./waste { Ledger, Waste }

// The least that a flush writes is a page, an index block and the root's two copies.
const min_flush_blocks = 4

// The name cache can grow to this many times the buffer's limit.
const name_cache_ratio = 64

// A gap is noted once a listing has passed or jumped over this many dead names in it.
const min_jump = 16

// A jump only knows its bytes, so it counts one name for this many.
const bytes_per_name = 16

const max_estimates = 256

// What the root holds, apart from the runs.
data Totals { live_weight: Size = 0, last_folder: Size = 0 }

type Estimate { range: Range, blocks: Size }

// The dead entries that one listing passed, and the weight of the live ones among them.
type Stretch { dead: Waste, live_weight: Int }

pub type Tree {
  store: Store,
  totals: Totals,
  // From newest to oldest.
  runs: List<Run> = [],
  buffer: Buffer = Buffer.new(),
  buffer_limit: Size,
  // It never has a key that the buffer has.
  names: NameCache,
  bounds: Bounds = Bounds.new(),
  waste: Ledger = Ledger.new(),
  // What it would take to merge some folders' wasteful ranges. A flush makes these stale.
  estimates: Map<u64, Estimate> = Map(),
  // Each folder's most wasteful listing since the last check, if it had a long one.
  stretches: Map<u64, Stretch> = Map(),
  pacer: Pacer = Pacer.new(),
  merger: Merger = Merger.new(),
}
  claim @names.is_valid()

pub fn Tree.format(buffer_limit: Size) -> Tree {
  Tree.new(Store.format(encode_root(Totals {}, [])), Totals {}, [], buffer_limit)
}

pub fn Tree.mount(buffer_limit: Size) -> Tree {
  var store = Store.open()
  (totals, heads) = decode_root(store.contents()) catch _ { fail VolumeError.damaged }
  runs = heads.map(head => Run.load(edit store, head))
  Tree.new(store, totals, runs, buffer_limit)
}

fn Tree.new(take store: Store, totals: Totals, take runs: List<Run>, buffer_limit: Size) -> Tree {
  names = NameCache.new(name_cache_ratio * buffer_limit)
  Tree { store, totals, runs, buffer_limit, names }
}

pub spec fn Tree.has_same_entries(self, earlier: Tree) -> Bool {
  @buffer.has_same_records(earlier.buffer)
    and identical(@runs, earlier.runs)
    and @totals == earlier.totals
}

pub fn Tree.run_count(self) -> Size { @runs.size }

pub fn Tree.used_blocks(self) -> Int { @store.used_blocks() }

pub fn Tree.live_weight(self) -> Size { @totals.live_weight }

// While the live entries weigh no more than this, there's always room to merge all the runs.
pub fn Tree.capacity(self) -> Int { run.capacity(@store.block_limit()) }

pub fn Tree.last_folder(self) -> Size { @totals.last_folder }

// Returns an id above 0 that no folder has had.
pub fn Tree.new_folder_id(edit self) -> FolderId {
  @totals.last_folder += 1
  u64(@totals.last_folder)
}

pub inline fn Tree.get(edit self, key: Key) -> List<u8>? {
  if @buffer.find(key) is some(at) { return copy try records.value(@buffer.packed.bytes, at) }

  // Asking the filters first lets the processor wait for them and for the cache at the same time.
  may_be_stored = run.any_may_hold(@runs, key)
  if @names.find(key) is some(at) and @names.has_whole_value(at) {
    @names.count_demand()
    return copy try records.value(@names.slots, at)
  }

  if may_be_stored and take @search_runs(key) is some(:live(value)) { value } else { none }
}

// Looks up a key that's expected to be live.
pub inline fn Tree.summary(edit self, key: Key) -> Summary? {
  cached = @names.find(key) else return @uncached_summary(key)
  @names.count_demand()
  records.summary(@names.slots, cached)
}

simd fn Tree.uncached_summary(edit self, key: Key) -> Summary? {
  if @buffer.find(key) is some(at) { return records.summary(@buffer.packed.bytes, at) }
  if @stored(key) is some(:live(value)) { Summary.of(value) } else { none }
}

// Looks up a key that's expected not to be live.
pub inline fn Tree.has(edit self, key: Key) -> Bool {
  // A new file is often removed soon, and a large flush can leave the cache too large to be quick.
  @names.prefetch(key.hash)
  if @bounds.is_above_top(key) { return false }
  if @bounds.wants_top(key.folder) { @find_top(key.folder) }
  if @buffer.find(key) is some(at) { return not records.is_marker(@buffer.packed.bytes, at) }
  @stored(key) is some(:live(_))
}

fn Tree.find_top(edit self, folder: u64) {
  top = @highest_key(folder)
  @bounds.set_top(folder, keys.name(top))
}

fn Tree.highest_key(edit self, folder: u64) -> List<u8> {
  // None of the folder's keys in the buffer is higher, and nor is its last key in any run.
  claim if succeeds {
    every at: Size {
      bytes = @buffer.packed.bytes
      if @buffer.is_current(at) and records.folder_at(bytes, at) == folder {
        not result.less(records.key_at(bytes, at))
      }
    }
  }

  claim if succeeds {
    Run.last_key_in.calls.size == @runs.size
      and every Run.last_key_in returned found {
        if found is some(key) { not result.less(key) }
      }
  }

  range = Range.in_folder(folder, "")
  var top = @buffer.last_key(folder) else keys.of(folder, "")
  for each in @runs {
    if take each.last_key_in(edit @store, range) is some(key) and top.less(key) { top = key }
  }

  top
}

// The newest version of a key that any run holds.
inline fn Tree.stored(edit self, key: Key) -> Version? {
  if run.any_may_hold(@runs, key) { @search_runs(key) } else { none }
}

// Each of these runs either doesn't hold the key, or has been read and didn't give it.
spec fn were_searched(runs: [Run], key: Key) -> Bool {
  every each in runs {
    (every held: List<u8> { not (key.is_spelled(held) and each.holds(held)) })
      or any Run.get(self: asked) returned none { identical(asked, each) }
  }
}

simd fn Tree.search_runs(edit self, key: Key) -> Version? {
  // A run is only read once every newer one has been searched, and its answer is final.
  claim before Run.get(self: asked, key: sought) {
    key.is_spelled(sought) and any age, each in old @runs {
      identical(asked, each) and were_searched((old @runs)[..age], key)
    }
  }

  claim if succeeds {
    if result is some(version) {
      last Run.get returned some(found) and found == version
    } else {
      were_searched(@runs, key)
    }
  }

  bytes = key.bytes()
  for age, each in @runs {
    invariant were_searched(@runs[..age], key)

    if not each.may_hold(key) { continue }
    version = each.get(edit @store, bytes) else continue
    if version is :deleted {
      @waste.record(Waste.at(bytes, block_size))
    } else {
      @names.count_demand()
    }

    return version
  }

  none
}

// The name that a scan is at, or none if that's dead.
spec fn live_name(entries: Scan) -> [u8]? {
  (key, value) = (entries.entry().key, entries.entry().value)
  if value is none or key.size < keys.id_size { none } else { key[keys.id_size..] }
}

// Visits the live entries of a folder whose names are above `after`, in order, until `visit`
// returns false.
pub fn Tree.each_live<E>(
  edit self,
  folder: FolderId,
  after: [u8],
  visit: fn([u8], [u8]) -> Bool fails E,
) {
  // A gap that it notes is in the part that it listed, and has none of the live names that it met.
  claim before Bounds.add_gap(gap: noted) {
    noted.folder == folder
      and not noted.above.less(after)
      and every Scan.next(self: scan) returned moved {
        if moved and live_name(scan) is some(name) {
          not (noted.above.less(name) and name.less(noted.below))
        }
      }
  }

  // It only jumps to the end of a gap that it's in.
  claim before Scan.skip_to(key: target) {
    last Bounds.gap_end(folder: asked, after: name) returned some(end)
      and end == target
      and asked == folder
      and ((Scan.next never called and name == after)
        or (last Scan.next(self: reader) returned true and name == keys.name(reader.entry().key)))
  }

  range = Range.in_folder(folder, after)
  var jump = @bounds.gap_end(folder, after)
  @buffer.sort_folder(folder)
  var entries =
    Scan.new(@buffer, if jump is some(end) { Range { ..range, low: end } } else { range })
  for each in @runs { entries.add(edit @store, each, range) }
  var gap = Gap { folder, above: after, below: [], worth: entries.gone_passed() }
  var wasted: Waste? = none, live_since_dead = 0, live_weight = 0
  loop {
    invariant gap.folder == folder and not gap.above.less(after)
    invariant every Scan.next(self: scan) returned moved {
      if moved and live_name(scan) is some(name) { not gap.above.less(name) }
    }

    // Dead entries that are jumped over count as waste too, so they still get merged.
    if jump.take() is some(end) {
      gap.end_at(keys.name(end))
      if take entries.skip_to(edit @store, end) is some(skipped) {
        gap.worth += skipped.bytes / bytes_per_name
        live_weight = live_since_dead
        if edit wasted is some(so_far) { so_far.join(skipped) } else { wasted = skipped }
      }
    }

    if not entries.next(edit @store) { break }
    if entries.value() is some(value) and (entries.dead_bytes > 0 or wasted is not none) {
      live_since_dead += page.weight(entries.key.size, value.size)
    }

    if entries.dead_bytes > 0 {
      live_weight = live_since_dead
      if edit wasted is some(so_far) {
        so_far.add(entries.key, entries.dead_bytes)
      } else {
        wasted = Waste.at(entries.key, entries.dead_bytes)
      }
    }

    name = keys.name(entries.key)
    value = entries.value() else {
      gap.end_at(name)

      // Looking for a known gap takes as long as reading a name, so it isn't done at each one.
      if gap.worth % min_jump == 0 { jump = @bounds.gap_end(folder, name) }
      gap.worth += 1
      continue
    }

    if not keys.is_below(gap.above, name) or gap.has(folder, name) { panic("a scan went backward") }
    if gap.worth >= min_jump {
      // A gap ends at its last dead name, so that adding names above that doesn't split it. But a
      // scan doesn't give those that died in the buffer.
      if entries.gone_passed() > 0 { gap.end_at(name) }
      @bounds.add_gap(gap)
    }

    gap.start_at(name)
    if not visit(entries.key, value) { break }
  }

  if gap.worth >= min_jump { @bounds.add_gap(gap) }
  gone_passed = entries.gone_passed()
  if gone_passed > 0 { @buffer.count_gone_passed(folder, gone_passed) }
  if take wasted is some(dead) { @record_listing(Stretch { dead, live_weight }) }
}

// About how many dead names the runs have in a gap, to the nearest page of each.
fn gap_worth(runs: [Run], gap: Gap) -> Size {
  range = Range { low: keys.of(gap.folder, gap.above), high: keys.of(gap.folder, gap.below) }
  runs.sum(each => each.pages_in(range)) * (block_size / bytes_per_name)
}

fn Tree.record_listing(edit self, take stretch: Stretch) {
  folder = stretch.dead.folder()
  longest = @stretches.get(folder)?.dead.bytes else (min_flush_blocks * block_size)
  if stretch.dead.bytes > longest { @stretches[folder] = stretch }
  @waste.record(take stretch.dead)
}

// Whether a folder has a live entry, or would have one once a draft had landed.
pub fn Tree.has_live(edit self, folder: FolderId, draft: read Draft?) -> Bool {
  var count = if draft is some(pending) { pending.added_to(folder) } else { 0 }
  if count > 0 { return true }
  @each_live(folder, "", (_, _) => {
    count += 1
    count <= 0
  })

  count > 0
}

pub fn Tree.wasted_reads(self, folder: FolderId) -> Int { @waste.get(folder)?.reads() else 0 }

// A removed folder is never read again, so its dead entries can wait for an ordinary merge.
pub fn Tree.forget_waste(edit self, folder: FolderId) { @waste.forget(folder) }

// Merges the range that has wasted the most reads, or returns false if none has wasted any.
pub fn Tree.tidy(edit self) -> Bool {
  claim before Tree.purge(folder: chosen, range: merged) {
    (old @waste).get(chosen)?.range == merged
      and (old @waste).bytes_of(chosen) is some(most)
      and every folder: u64 { ((old @waste).bytes_of(folder) else most) <= most }
  }

  claim if succeeds {
    result == any folder: u64 { (old @waste).bytes_of(folder) is not none }
  }

  claim if succeeds { result == Tree.purge returned _ }

  worst = copy @waste.worst(1).first() else return false
  @purge(worst.folder(), worst.range)
  true
}

// Merges a range of a folder, and starts the count of its waste again.
fn Tree.purge(edit self, folder: u64, range: Range) {
  claim if succeeds { Tree.merge_newest(purged: range) returned _ }

  @flush(range)
  @waste.forget(folder)
}

// Merges a wasteful range if one is due, and flushes the buffer if it's full. Call this before a
// group of inserts and deletes that have to reach the disk together, since they never flush.
pub inline fn Tree.prepare_change(edit self) {
  if @pacer.count_change() { @purge_if_due() }
  if @buffer.weight > @buffer_limit { @sync() }
}

fn Tree.purge_if_due(edit self) {
  // A folder that has wasted more than the one that's merged was found not to be worth its writes.
  claim before Tree.purge(self: tree, folder: chosen) {
    (old @waste).bytes_of(chosen) is some(wasted) and every folder: u64 {
      if (old @waste).bytes_of(folder) is some(bytes) and bytes > wasted {
        tree.estimates.get(folder) is some(estimate)
          and bytes.ceil_div(block_size) < 4 * estimate.blocks
      }
    }
  }

  claim before Tree.purge { last Pacer.approve returned some(_) }

  if @estimates.size > max_estimates { @estimates.clear() }
  stretches = replace(edit @stretches, Map())
  worst = @waste.worst(pacing.max_candidates)
  var candidates = List<Candidate>(), ranges = List<read Range>()
  for i, each in worst {
    invariant candidates.size == i
    invariant every j in 0..i {
      candidates[j].is_worthwhile()
        or (candidates[j].wasted_reads == worst[j].bytes.ceil_div(block_size)
          and @estimates.get(worst[j].folder())?.blocks == candidates[j].blocks)
    }

    // The whole range is priced as if it were live, which in a draining queue can outgrow the
    // allowance for good. A listing has just seen how little of its stretch is live.
    if stretches.get(each.folder()) is some(stretch) {
      candidate = stretch.candidate(@runs)
      if candidate.is_worthwhile() {
        candidates.push(candidate)
        ranges.push(stretch.dead.range)
        continue
      }
    }

    if @estimates.get(each.folder()) is not some(known) or known.range != each.range {
      blocks = min_flush_blocks + @runs.sum(older => older.blocks_to_move(each.range))
      @estimates[each.folder()] = Estimate { range: each.range, blocks }
    }

    candidates.push(Candidate {
      wasted_reads: each.reads(),
      blocks: @estimates[each.folder()].blocks,
    })

    ranges.push(each.range)
  }

  chosen = @pacer.approve(candidates) else return
  @purge(worst[chosen].folder(), copy ranges[chosen])
}

fn Stretch.candidate(self, runs: [Run]) -> Candidate {
  moved = @live_weight / page.full_page_weight
  cut = runs.sum(each => each.blocks_to_cut(@dead.range))
  Candidate { wasted_reads: @dead.reads(), blocks: min_flush_blocks + moved + cut }
}

// Adds a key that isn't live, whose value is the tag and then the payload. The caller keeps the
// live weight within the capacity.
pub inline fn Tree.insert(edit self, key: Key, tag: u8, payload: [u8]) {
  require key.name.size <= keys.max_name_size, payload.size < page.max_value_size

  // The buffer has it, and neither a gap nor its folder's top hides it.
  claim @buffer.is_after_put(old @buffer, key, some([tag] + payload))
  claim not @bounds.hides(key.folder, key.name)

  @totals.live_weight += page.weight(key.size(), 1 + payload.size)
  @put_live(key, tag, payload)
}

// Deletes a live key, given the size of its value.
pub inline fn Tree.delete(edit self, key: Key, value_size: Size) {
  // Neither the buffer nor the name cache has a value for it afterward.
  claim if succeeds {
    (every entry: Entry {
      if key.is_spelled(entry.key) {
        entry.value is none or not @buffer.has(entry)
      } else {
        @buffer.has(entry) == (old @buffer).has(entry)
      }
    })
      and every line: List<u8> {
        if @names.has_line(line) { not key.is_spelled(records.key_at(line, 0)) }
      }
  }

  // It gets a marker, unless no run holds it or a search of the runs has just found nothing.
  claim if succeeds {
    @buffer.is_after_put(old @buffer, key, none)
      or last Tree.search_runs(key: key) returned none
      or every held: List<u8> {
        if key.is_spelled(held) { not @runs.any(each => each.holds(held)) }
      }
  }

  unwritten = @find_unwritten(key)
  @totals.live_weight =
    Size.of(@totals.live_weight - page.weight(key.size(), value_size)) else fail VolumeError.damaged
  @put_dead(key, unwritten)
}

// Every change enters the buffer through this or `put_dead`, whether it's single or from a draft.
// The name cache mustn't have the key.
inline fn Tree.put_live(edit self, key: Key, tag: u8, payload: [u8]) {
  @bounds.note_live(key, gap => gap_worth(@runs, gap))
  @buffer.put_live(key, tag, payload)
}

// `unwritten` is the offset of the key's record in the buffer, if it needs no marker.
inline fn Tree.put_dead(edit self, key: Key, unwritten: Size?) {
  @names.forget(key.hash)
  if unwritten is some(at) { @buffer.remove(at) } else { @buffer.put_marker(key) }
}

// An entry that never left the buffer needs no marker, and so never costs a write. Returns the
// offset of the key's record, if it's one of those.
inline fn Tree.find_unwritten(edit self, key: Key) -> Size? {
  claim if succeeds and result is not none {
    last Tree.search_runs(key: key) returned none or every held: List<u8> {
      if key.is_spelled(held) { not @runs.any(each => each.holds(held)) }
    }
  }

  if @buffer.find(key) is some(at) and @stored(key) is none { at } else { none }
}

spec fn has_changed_buffer() -> Bool {
  Buffer.put_live called or Buffer.put_marker called or Buffer.remove called
}

// Makes all of a draft's changes, or fails and makes none. They count as `step_count` changes, and
// reach the disk together. The caller keeps the live weight within the capacity.
pub fn Tree.land(edit self, draft: Draft, step_count: Size) {
  // It does all of its writing before it changes the buffer, so no commit has a part of the draft.
  claim before Device.write { not has_changed_buffer() }
  claim if fails { not has_changed_buffer() and @totals == old @totals }
  claim if succeeds {
    @live_weight() == (old self).live_weight() + draft.growth
      and @last_folder() == draft.last_folder
  }

  claim if succeeds {
    Pacer.count_change.calls.size == step_count and Tree.put_all called
  }

  // A folder's waste goes with it.
  claim if succeeds {
    every folder in draft.removed_folders { @waste.bytes_of(folder) is none }
  }

  // A deleted name gets a marker unless it has just been found to need none.
  claim before Tree.put_all(draft: landing, needs_marker: marked) {
    identical(landing, draft) and every i in 0..draft.changes.size {
      draft.changes.value_at(i).value is not none
        or marked[i]
        or any Tree.find_unwritten(key: asked) returned some(_) { asked == draft.changes.key_at(i) }
    }
  }

  live_weight = Size.of(@totals.live_weight + draft.growth) else fail VolumeError.damaged
  for folder in draft.removed_folders { @forget_waste(folder) }
  for _ in 0..step_count { @prepare_change() }
  var needs_marker = List<Bool>(), record_count: Size = 0
  for i in 0..draft.changes.size {
    (key, change) = (draft.changes.key_at(i), draft.changes.value_at(i))
    is_marked = change.value is none and @find_unwritten(key) is none
    needs_marker.push(is_marked)
    record_count += Int(is_marked or change.value is not none)
  }

  // Those lookups can count waste in a removed folder again.
  for folder in draft.removed_folders { @forget_waste(folder) }

  // Nothing from here on can fail or flush.
  @totals = Totals { live_weight, last_folder: draft.last_folder }
  @buffer.make_room(record_count)
  @put_all(draft, needs_marker)
}

// The buffer has just this version of a key, or else none, if it's deleted and needs no marker.
spec fn shows(changes: Buffer, key: Key, value: [u8]?, needs_marker: Bool) -> Bool {
  (every entry: Entry {
    if key.is_spelled(entry.key) and changes.has(entry) { entry.value == value }
  })
    and if value is not none or needs_marker {
      any entry: Entry { key.is_spelled(entry.key) and changes.has(entry) }
    }
}

fn Tree.put_all(edit self, draft: Draft, needs_marker: [Bool]) {
  require needs_marker.size == draft.changes.size

  // The buffer gets every change of the draft and no other, and no name that's added is hidden.
  claim every i in 0..draft.changes.size {
    (key, value) = (draft.changes.key_at(i), draft.changes.value_at(i).value)
    shows(@buffer, key, value, needs_marker[i])
      and (value is none or not @bounds.hides(key.folder, key.name))
  }

  claim every entry: Entry {
    @buffer.has(entry) == (old @buffer).has(entry)
      or any i in 0..draft.changes.size { draft.changes.key_at(i).is_spelled(entry.key) }
  }

  for i in 0..draft.changes.size {
    invariant every j in 0..i {
      (key, value) = (draft.changes.key_at(j), draft.changes.value_at(j).value)
      shows(@buffer, key, value, needs_marker[j])
        and (value is none or not @bounds.hides(key.folder, key.name))
    }

    if i + 16 < draft.changes.size { @buffer.prefetch(draft.changes.key_at(i + 16)) }
    key = draft.changes.key_at(i)
    proof draft.keys_differ(i)
    @put(key, draft.changes.value_at(i), needs_marker[i])
  }
}

inline fn Tree.put(edit self, key: Key, change: Change, needs_marker: Bool) {
  claim shows(@buffer, key, change.value, needs_marker)
  claim every entry: Entry {
    key.is_spelled(entry.key) or @buffer.has(entry) == (old @buffer).has(entry)
  }

  // The name cache forgets the old value, and only a name that was already hidden can be afterward.
  claim every line: List<u8> {
    if change.was_live and @names.has_line(line) { not key.is_spelled(records.key_at(line, 0)) }
  }

  claim change.value is none or not @bounds.hides(key.folder, key.name)
  claim every folder: u64 {
    every name: List<u8> {
      if @bounds.hides(folder, name) { (old @bounds).hides(folder, name) }
    }
  }

  if change.value is some(value) {
    if change.was_live { @names.forget(key.hash) }
    @put_live(key, value[0], value[1..])
  } else {
    // An offset from `find_unwritten` wouldn't have lasted, since the buffer may have been rebuilt.
    @put_dead(key, if needs_marker { none } else { @buffer.find(key) })
  }
}

// Makes every change durable.
pub fn Tree.sync(edit self) {
  if @buffer.is_empty() { @store.begin() } else { @flush(Range.nothing()) }
}

// Moves the buffer into a new run, along with the live entries that any run has in `purged`. So no
// dead entry is left in that range.
fn Tree.flush(edit self, purged: Range) {
  depth = merge.depth(@buffer.weight, @runs.map(each => Size(each.weight)))
  buffered = @buffer.sort_all()
  @merge_newest(buffered, depth, purged) catch Crowded(_) {
    // Merging every run drops all that's dead, and the capacity leaves room for what's live. So
    // it's only crowded again if the root understated the live weight.
    @merge_newest(buffered, @runs.size, purged) catch Crowded(_) { fail VolumeError.damaged }
  }
}

fn Tree.merge_newest(edit self, buffered: [Size], depth: Size, purged: Range) {
  proved require records.keys_rise(@buffer.packed.bytes, buffered)
  proved require every at: Size { buffered.has(at) == @buffer.is_current(at) }

  // The buffer and the runs are only given up once the disk has their replacement.
  claim before Buffer.clear { Store.commit returned _ }
  claim if fails {
    @buffer.has_same_records(old @buffer) and identical(@runs, old @runs)
  }

  @store.begin()
  newest = @merger.write(edit @store, @buffer.packed.bytes, buffered, @runs, depth, purged)
  for each in @runs[..depth] { each.release(edit @store) }

  var heads = List<BlockRef>(), cuts = List<Cut?>()
  if newest is some(written) { heads.push(written.head()) }
  for older in @runs[depth..] {
    cut = older.write_cut(edit @store, purged)
    head = if cut is some(made) { made.head() } else { older.head() }
    if head is some(ref) { heads.push(ref) }
    cuts.push(cut)
  }

  @store.commit(encode_root(@totals, heads))

  // Nothing in memory changes until the disk has it, so a flush that fails can be tried again.
  if depth == @runs.size { @waste = Ledger.new() }
  @estimates.clear()
  @runs.remove_range(0, depth)
  for i, cut in take cuts {
    if take cut is some(made) { @runs[i].apply(made) }
  }

  @runs.retain(each => not each.is_empty())
  if take newest is some(written) { @runs.insert(0, written) }
  @names.add_all(@buffer.packed, buffered)
  @buffer.clear()
}

// The totals as varints, and then each run's head.
fn encode_root(totals: Totals, heads: [BlockRef]) -> List<u8> {
  var bytes = List<u8>()
  leb128.put(edit bytes, u64(totals.live_weight))
  leb128.put(edit bytes, u64(totals.last_folder))
  for head in heads { run.put_ref(edit bytes, head) }
  bytes
}

fn decode_root(bytes: [u8]) -> (Totals, List<BlockRef>) {
  var input = cursor.new(bytes), heads = List<BlockRef>()
  totals = Totals { live_weight: input.varint_size(), last_folder: input.varint_size() }
  while not input.is_at_end() { heads.push(run.ref_at(input.bytes(run.ref_size), 0)) }
  (totals, heads)
}
