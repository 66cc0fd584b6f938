// Chooses the wasteful ranges to merge. Merging one is called purging it.

part of tree

// The least that a flush writes is a page, an index block and the root's two copies.
const min_flush_blocks = 4

const max_estimates = 256

type Estimate { range: Range, blocks: Size }

pub fn Tree.wasted_reads(self, folder: FolderId) -> Int { @waste.get(folder)?.reads() else 0 }

// A removed folder is never read again, so its dead entries can wait for an ordinary merge.
pub fn Tree.forget_waste(edit self, folder: FolderId) { @waste.forget(folder) }

// Merges the range that has wasted the most reads, or returns false if none has wasted any.
pub fn Tree.tidy(edit self) -> Bool {
  claim before Tree.purge(folder: chosen, range: merged) {
    (old @waste).get(chosen)?.range == merged
      and (old @waste).bytes_of(chosen) is some(most)
      and every folder: u64 { ((old @waste).bytes_of(folder) else most) <= most }
  }

  claim if succeeds {
    result == any folder: u64 { (old @waste).bytes_of(folder) is not none }
  }

  claim if succeeds { result == Tree.purge returned _ }

  worst = copy @waste.worst(1).first() else return false
  @purge(worst.folder(), worst.range)
  true
}

// Merges a range of a folder, and starts the count of its waste again.
fn Tree.purge(edit self, folder: u64, range: Range) {
  claim if succeeds { Tree.merge_newest(purged: range) returned _ }

  @flush(range)
  @waste.forget(folder)
}

fn Tree.purge_if_due(edit self) {
  // A folder that has wasted more than the one that's merged was found not to be worth its writes.
  claim before Tree.purge(self: tree, folder: chosen) {
    (old @waste).bytes_of(chosen) is some(wasted) and every folder: u64 {
      if (old @waste).bytes_of(folder) is some(bytes) and bytes > wasted {
        tree.estimates.get(folder) is some(estimate)
          and bytes.ceil_div(block_size) < 4 * estimate.blocks
      }
    }
  }

  claim before Tree.purge { last Pacer.approve returned some(_) }

  if @estimates.size > max_estimates { @estimates.clear() }
  listings = replace(edit @worst_listings, Map())
  worst = @waste.worst(pacing.max_candidates)
  var candidates = List<Candidate>(), ranges = List<read Range>()
  for i, each in worst {
    invariant candidates.size == i
    invariant every j in 0..i {
      candidates[j].is_worthwhile()
        or (candidates[j].wasted_reads == worst[j].bytes.ceil_div(block_size)
          and @estimates.get(worst[j].folder())?.blocks == candidates[j].blocks)
    }

    // The whole range is priced as if it were live, which in a draining queue can outgrow the
    // allowance for good. A listing has just seen how little of its own range is live.
    if listings.get(each.folder()) is some(listing) {
      candidate = listing.candidate(@runs)
      if candidate.is_worthwhile() {
        candidates.push(candidate)
        ranges.push(listing.dead.range)
        continue
      }
    }

    if @estimates.get(each.folder()) is not some(known) or known.range != each.range {
      blocks = min_flush_blocks + @runs.sum(older => older.blocks_to_move(each.range))
      @estimates[each.folder()] = Estimate { range: each.range, blocks }
    }

    candidates.push(Candidate {
      wasted_reads: each.reads(),
      blocks: @estimates[each.folder()].blocks,
    })

    ranges.push(each.range)
  }

  chosen = @pacer.approve(candidates) else return
  @purge(worst[chosen].folder(), copy ranges[chosen])
}

fn ListingWaste.candidate(self, runs: [Run]) -> Candidate {
  moved = @live_weight / page.full_page_weight
  cut = runs.sum(each => each.blocks_to_cut(@dead.range))
  Candidate { wasted_reads: @dead.reads(), blocks: min_flush_blocks + moved + cut }
}
