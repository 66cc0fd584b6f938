// Tracks how much reading each folder has wasted on dead entries, and where in the folder they are.

import sorted { SortedSet }
import ../device { block_size }
import ./keys { Range }

pub data Waste { bytes: Int, range: Range }

// The waste of reading one dead entry.
pub fn Waste.at(key: [u8], bytes: Int) -> Waste {
  Waste { bytes, range: Range { low: key, high: keys.after(key) } }
}

pub fn Waste.add(edit self, key: [u8], bytes: Int) {
  @bytes += bytes
  if keys.is_below(key, @range.low) { @range.low = key }
  if not keys.is_below(key, @range.high) {
    // A scan comes here for each dead entry, so this reuses the list.
    @range.high.clear()
    @range.high.extend(key)
    @range.high.push(0)
  }
}

// In whole blocks, rounded up.
pub fn Waste.reads(self) -> Int { @bytes.ceil_div(block_size) }

pub fn Waste.folder(self) -> u64 { keys.folder(@range.low) }

pub type Ledger {
  folders: Map<u64, Waste> = Map(),
  // The bytes and the id of each of those folders.
  ranking: SortedSet<(Int, u64)> = SortedSet.new(),
}

pub fn Ledger.new() -> Ledger { Ledger {} }

pub fn Ledger.get(self, folder: u64) -> read Waste? { @folders.get(folder) }

// Adds waste that's all in one folder.
pub fn Ledger.record(edit self, take waste: Waste) {
  folder = waste.folder()
  if @forget(folder) is some(earlier) {
    waste.bytes += earlier.bytes
    if earlier.range.low.less(waste.range.low) { waste.range.low = earlier.range.low }
    if waste.range.high.less(earlier.range.high) { waste.range.high = earlier.range.high }
  }

  _ = @ranking.add((waste.bytes, folder))
  @folders.put(folder, waste)
}

pub fn Ledger.forget(edit self, folder: u64) -> ignorable Waste? {
  waste = try @folders.swap_remove(folder)
  _ = @ranking.remove((waste.bytes, folder))
  waste
}

// Returns up to `count` folders' waste, the greatest first.
pub fn Ledger.worst(self, count: Size) -> List<read Waste> {
  var found = List<read Waste>()
  for (_, folder) in @ranking.iter().descending() {
    if found.size == count { break }
    found.push(@folders[folder])
  }

  found
}
