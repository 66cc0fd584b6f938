// Decides when a wasteful range is merged without anyone asking for it.
//
// A merge has to be worth its writes, and it's paid for from an allowance that each change adds to.
// So no amount of listing can make creation expensive.

const changes_per_block = 64
const changes_per_check = 256

// A write wears the disk and a read doesn't, so it takes several wasted reads to justify one.
const reads_per_write = 4

// How far down the ranking a check looks for a range that's worth merging.
pub const max_candidates = 8

// `blocks` is an estimate of what the merge would write.
pub data Candidate { wasted_reads: Size, blocks: Size }

pub fn Candidate.is_worthwhile(self) -> Bool { @wasted_reads >= reads_per_write * @blocks }

pub type Pacer { changes: Size = 0, spent_blocks: Size = 0 }
  // The merges that it approves are estimated at no more than one block for every 64 changes.
  claim 64 * @spent_blocks <= @changes

pub fn Pacer.new() -> Pacer { Pacer {} }

// Returns true if it's time to look for a range to merge.
pub fn Pacer.count_change(edit self) -> Bool {
  claim @changes == old @changes + 1 and @spent_blocks == old @spent_blocks

  @changes += 1
  @changes % changes_per_check == 0
}

// Picks the first candidate that's worth merging, from most wasteful to least, and pays for it. If
// it costs too much so far, this saves up for it, so that cheaper ones can't starve it.
pub fn Pacer.approve(edit self, candidates: [Candidate]) -> Int? {
  claim @changes == old @changes
  claim if result is some(i) {
    0 <= i < candidates.size
      and @spent_blocks == old @spent_blocks + candidates[i].blocks
      and candidates[i].wasted_reads >= 4 * candidates[i].blocks
      and candidates[..i].all(worse => worse.wasted_reads < 4 * worse.blocks)
  } else {
    @spent_blocks == old @spent_blocks
  }

  // It doesn't hold back a merge that's due.
  claim every i, each in candidates {
    if each.wasted_reads >= 4 * each.blocks
        and 64 * (old @spent_blocks + each.blocks) <= @changes
        and candidates[..i].all(worse => worse.wasted_reads < 4 * worse.blocks) {
      result == i
    }
  }

  i = try candidates.find_where(each => each.is_worthwhile())
  spent = @spent_blocks + candidates[i].blocks
  if spent > @changes / changes_per_block { return none }
  @spent_blocks = spent
  i
}
