// Goes through a folder's live entries in order. On the way, a GapFinder learns where the dead
// names lie, for later listings to jump over, and a WasteCounter adds up what they cost.

part of tree

// A gap is noted once a listing has passed or jumped over this many dead names in it.
const min_jump = 16

// A jump only knows its bytes, so it counts one name for this many.
const bytes_per_name = 16

// The dead entries that one listing passed, and the weight of the live ones among them.
type ListingWaste { dead: Waste, live_weight: Int }

// The name that a scan is at, or none if that's dead.
spec fn live_name(entries: Scan) -> [u8]? {
  (key, value) = (entries.entry().key, entries.entry().value)
  if value is none or key.size < keys.id_size { none } else { key[keys.id_size..] }
}

// Visits the live entries of a folder whose names are above `after`, in order, until `visit`
// returns false.
pub fn Tree.each_live<E>(
  edit self,
  folder: FolderId,
  after: [u8],
  visit: fn([u8], [u8]) -> Bool fails E,
) {
  // A gap that it notes is in the part that it listed, and has none of the live names that it met.
  claim before Bounds.add_gap(gap: noted) {
    noted.folder == folder
      and not noted.above.less(after)
      and every Scan.next(self: scan) returned moved {
        if moved and live_name(scan) is some(name) {
          not (noted.above.less(name) and name.less(noted.below))
        }
      }
  }

  // It only jumps to the end of a gap that it's in.
  claim before Scan.skip_to(key: target) {
    last Bounds.gap_end(folder: asked, after: name) returned some(end)
      and end == target
      and asked == folder
      and ((Scan.next never called and name == after)
        or (last Scan.next(self: reader) returned true and name == keys.name(reader.entry().key)))
  }

  range = Range.in_folder(folder, after)
  var jump = @bounds.gap_end(folder, after)
  @buffer.sort_folder(folder)
  var entries =
    Scan.new(@buffer, if jump is some(end) { Range { ..range, low: end } } else { range })
  for each in @runs { entries.add(edit @store, each, range) }
  var finder = GapFinder.new(folder, after, entries.gone_passed()), counter = WasteCounter {}
  loop {
    invariant finder.gap.folder == folder and not finder.gap.above.less(after)
    invariant every Scan.next(self: scan) returned moved {
      if moved and live_name(scan) is some(name) { not finder.gap.above.less(name) }
    }

    if jump.take() is some(end) {
      skipped = entries.skip_to(edit @store, end)
      finder.pass_jump(keys.name(end), skipped?.bytes else 0)
      if take skipped is some(dead) { counter.count_jump(dead) }
    }

    if not entries.next(edit @store) { break }
    counter.count_entry(entries)
    name = keys.name(entries.key)
    value = entries.value() else {
      if finder.is_due_to_look() { jump = @bounds.gap_end(folder, name) }
      finder.pass_dead(name)
      continue
    }

    finder.pass_live(edit @bounds, name, has_unseen_dead: entries.gone_passed() > 0)
    if not visit(entries.key, value) { break }
  }

  finder.finish(edit @bounds)
  gone_passed = entries.gone_passed()
  if gone_passed > 0 { @buffer.count_gone_passed(folder, gone_passed) }
  if take counter.finish() is some(wasted) { @record_listing(wasted) }
}

// Whether a folder has a live entry, or would have one once a draft had landed.
pub fn Tree.has_live(edit self, folder: FolderId, draft: read Draft?) -> Bool {
  var count = if draft is some(pending) { pending.added_to(folder) } else { 0 }
  if count > 0 { return true }
  @each_live(folder, "", (_, _) => {
    count += 1
    count <= 0
  })

  count > 0
}

// `gap` has the dead names that a listing has passed since its last live one.
type GapFinder { gap: Gap }

inline fn GapFinder.new(folder: FolderId, after: [u8], dead_count: Size) -> GapFinder {
  GapFinder { gap: Gap { folder, above: after, below: [], worth: dead_count } }
}

// Looking for a known gap to jump over takes as long as reading a name, so it isn't done at each.
inline fn GapFinder.is_due_to_look(self) -> Bool { @gap.worth % min_jump == 0 }

inline fn GapFinder.pass_dead(edit self, name: [u8]) {
  @gap.end_at(name)
  @gap.worth += 1
}

inline fn GapFinder.pass_jump(edit self, end: [u8], bytes: Int) {
  @gap.end_at(end)
  @gap.worth += bytes / bytes_per_name
}

// Notes the gap that a live name ends, if it's long enough, and starts the next.
inline fn GapFinder.pass_live(edit self, edit bounds: Bounds, name: [u8], has_unseen_dead: Bool) {
  if not keys.is_below(@gap.above, name) or @gap.has(@gap.folder, name) {
    panic("a scan went backward")
  }

  if @gap.worth >= min_jump {
    // A gap ends at its last dead name, so that adding names above that doesn't split it. But a
    // scan doesn't give those that died in the buffer.
    if has_unseen_dead { @gap.end_at(name) }
    bounds.add_gap(@gap)
  }

  @gap.start_at(name)
}

inline fn GapFinder.finish(self, edit bounds: Bounds) {
  if @gap.worth >= min_jump { bounds.add_gap(@gap) }
}

// About how many dead names the runs have in a gap, to the nearest page of each.
fn gap_worth(runs: [Run], gap: Gap) -> Size {
  range = Range { low: keys.of(gap.folder, gap.above), high: keys.of(gap.folder, gap.below) }
  runs.sum(each => each.pages_in(range)) * (block_size / bytes_per_name)
}

// Both weights are of the live entries from the first dead one on.
type WasteCounter { dead: Waste? = none, weight_so_far: Int = 0, weight_to_last_dead: Int = 0 }

// A live entry has dead bytes too, if it hides older versions.
inline fn WasteCounter.count_entry(edit self, entries: Scan) {
  has_dead = entries.dead_bytes > 0
  if entries.value() is some(value) and (has_dead or @dead is not none) {
    @weight_so_far += page.weight(entries.key.size, value.size)
  }

  if not has_dead { return }
  @weight_to_last_dead = @weight_so_far
  if edit @dead is some(so_far) {
    so_far.add(entries.key, entries.dead_bytes)
  } else {
    @dead = Waste.at(entries.key, entries.dead_bytes)
  }
}

// Dead entries that are jumped over count as waste too, so they still get merged.
inline fn WasteCounter.count_jump(edit self, take skipped: Waste) {
  @weight_to_last_dead = @weight_so_far
  if edit @dead is some(so_far) { so_far.join(skipped) } else { @dead = skipped }
}

inline fn WasteCounter.finish(take self) -> ListingWaste? {
  ListingWaste { dead: try take @dead, live_weight: @weight_to_last_dead }
}

fn Tree.record_listing(edit self, take listing: ListingWaste) {
  folder = listing.dead.folder()
  worst = @worst_listings.get(folder)?.dead.bytes else (min_flush_blocks * block_size)
  if listing.dead.bytes > worst { @worst_listings[folder] = listing }
  @waste.record(take listing.dead)
}
