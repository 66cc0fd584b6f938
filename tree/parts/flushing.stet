// Turns the buffer and some of the runs into one new run, and commits it.

part of tree

// Makes every change durable.
pub fn Tree.sync(edit self) {
  if @buffer.is_empty() { @store.roll_back_and_sync() } else { @flush(Range.nothing()) }
}

// Moves the buffer into a new run, along with the live entries that any run has in `purged`. So no
// dead entry is left in that range.
fn Tree.flush(edit self, purged: Range) {
  depth = merge.depth(@buffer.weight, @runs.map(each => Size(each.weight)))
  buffered = @buffer.sort_all()
  @merge_newest(buffered, depth, purged) catch Crowded(_) {
    // Merging every run drops all that's dead, and the capacity leaves room for what's live. So
    // it's only crowded again if the root understated the live weight.
    @merge_newest(buffered, @runs.size, purged) catch Crowded(_) { fail VolumeError.damaged }
  }
}

fn Tree.merge_newest(edit self, buffered: [Size], depth: Size, purged: Range) {
  proved require records.keys_rise(@buffer.packed.bytes, buffered)
  proved require every at: Size { buffered.has(at) == @buffer.is_current(at) }

  // The buffer and the runs are only given up once the disk has their replacement.
  claim before Buffer.clear { Store.commit returned _ }
  claim if fails {
    @buffer.has_same_records(old @buffer) and identical(@runs, old @runs)
  }

  @store.roll_back_and_sync()
  newest = @merger.write(edit @store, @buffer.packed.bytes, buffered, @runs, depth, purged)
  for each in @runs[..depth] { each.release(edit @store) }

  var heads = List<BlockRef>(), cuts = List<Cut?>()
  if newest is some(written) { heads.push(written.head()) }
  for older in @runs[depth..] {
    cut = older.write_cut(edit @store, purged)
    head = if cut is some(made) { made.head() } else { older.head() }
    if head is some(ref) { heads.push(ref) }
    cuts.push(cut)
  }

  @store.commit(encode_root(@totals, heads))

  // Nothing in memory changes until the disk has it, so a flush that fails can be tried again.
  if depth == @runs.size { @waste = Ledger.new() }
  @estimates.clear()
  @runs.remove_range(0, depth)
  for i, cut in take cuts {
    if take cut is some(made) { @runs[i].apply(made) }
  }

  @runs.retain(each => not each.is_empty())
  if take newest is some(written) { @runs.insert(0, written) }
  @names.add_all(@buffer.packed, buffered)
  @buffer.clear()
}
