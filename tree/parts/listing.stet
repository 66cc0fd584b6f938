// Goes through a folder's live entries in order.

part of tree

// A gap is noted once a listing has passed or jumped over this many dead names in it.
const min_jump = 16

// A jump only knows its bytes, so it counts one name for this many.
const bytes_per_name = 16

// The dead entries that one listing passed, and the weight of the live ones among them.
type Stretch { dead: Waste, live_weight: Int }

// The name that a scan is at, or none if that's dead.
spec fn live_name(entries: Scan) -> [u8]? {
  (key, value) = (entries.entry().key, entries.entry().value)
  if value is none or key.size < keys.id_size { none } else { key[keys.id_size..] }
}

// Visits the live entries of a folder whose names are above `after`, in order, until `visit`
// returns false.
pub fn Tree.each_live<E>(
  edit self,
  folder: FolderId,
  after: [u8],
  visit: fn([u8], [u8]) -> Bool fails E,
) {
  // A gap that it notes is in the part that it listed, and has none of the live names that it met.
  claim before Bounds.add_gap(gap: noted) {
    noted.folder == folder
      and not noted.above.less(after)
      and every Scan.next(self: scan) returned moved {
        if moved and live_name(scan) is some(name) {
          not (noted.above.less(name) and name.less(noted.below))
        }
      }
  }

  // It only jumps to the end of a gap that it's in.
  claim before Scan.skip_to(key: target) {
    last Bounds.gap_end(folder: asked, after: name) returned some(end)
      and end == target
      and asked == folder
      and ((Scan.next never called and name == after)
        or (last Scan.next(self: reader) returned true and name == keys.name(reader.entry().key)))
  }

  range = Range.in_folder(folder, after)
  var jump = @bounds.gap_end(folder, after)
  @buffer.sort_folder(folder)
  var entries =
    Scan.new(@buffer, if jump is some(end) { Range { ..range, low: end } } else { range })
  for each in @runs { entries.add(edit @store, each, range) }
  var gap = Gap { folder, above: after, below: [], worth: entries.gone_passed() }
  var wasted: Waste? = none, live_since_dead = 0, live_weight = 0
  loop {
    invariant gap.folder == folder and not gap.above.less(after)
    invariant every Scan.next(self: scan) returned moved {
      if moved and live_name(scan) is some(name) { not gap.above.less(name) }
    }

    // Dead entries that are jumped over count as waste too, so they still get merged.
    if jump.take() is some(end) {
      gap.end_at(keys.name(end))
      if take entries.skip_to(edit @store, end) is some(skipped) {
        gap.worth += skipped.bytes / bytes_per_name
        live_weight = live_since_dead
        if edit wasted is some(so_far) { so_far.join(skipped) } else { wasted = skipped }
      }
    }

    if not entries.next(edit @store) { break }
    if entries.value() is some(value) and (entries.dead_bytes > 0 or wasted is not none) {
      live_since_dead += page.weight(entries.key.size, value.size)
    }

    if entries.dead_bytes > 0 {
      live_weight = live_since_dead
      if edit wasted is some(so_far) {
        so_far.add(entries.key, entries.dead_bytes)
      } else {
        wasted = Waste.at(entries.key, entries.dead_bytes)
      }
    }

    name = keys.name(entries.key)
    value = entries.value() else {
      gap.end_at(name)

      // Looking for a known gap takes as long as reading a name, so it isn't done at each one.
      if gap.worth % min_jump == 0 { jump = @bounds.gap_end(folder, name) }
      gap.worth += 1
      continue
    }

    if not keys.is_below(gap.above, name) or gap.has(folder, name) { panic("a scan went backward") }
    if gap.worth >= min_jump {
      // A gap ends at its last dead name, so that adding names above that doesn't split it. But a
      // scan doesn't give those that died in the buffer.
      if entries.gone_passed() > 0 { gap.end_at(name) }
      @bounds.add_gap(gap)
    }

    gap.start_at(name)
    if not visit(entries.key, value) { break }
  }

  if gap.worth >= min_jump { @bounds.add_gap(gap) }
  gone_passed = entries.gone_passed()
  if gone_passed > 0 { @buffer.count_gone_passed(folder, gone_passed) }
  if take wasted is some(dead) { @record_listing(Stretch { dead, live_weight }) }
}

// About how many dead names the runs have in a gap, to the nearest page of each.
fn gap_worth(runs: [Run], gap: Gap) -> Size {
  range = Range { low: keys.of(gap.folder, gap.above), high: keys.of(gap.folder, gap.below) }
  runs.sum(each => each.pages_in(range)) * (block_size / bytes_per_name)
}

// Whether a folder has a live entry, or would have one once a draft had landed.
pub fn Tree.has_live(edit self, folder: FolderId, draft: read Draft?) -> Bool {
  var count = if draft is some(pending) { pending.added_to(folder) } else { 0 }
  if count > 0 { return true }
  @each_live(folder, "", (_, _) => {
    count += 1
    count <= 0
  })

  count > 0
}

fn Tree.record_listing(edit self, take stretch: Stretch) {
  folder = stretch.dead.folder()
  longest = @stretches.get(folder)?.dead.bytes else (min_flush_blocks * block_size)
  if stretch.dead.bytes > longest { @stretches[folder] = stretch }
  @waste.record(take stretch.dead)
}
