// Tracks how much reading each folder has wasted on dead entries, and where in the folder they are.

import sorted { SortedMap }
import ../device { block_size }
import ./keys { Range }

pub data Waste { bytes: Int, range: Range }

// The waste of reading one dead entry.
pub fn Waste.at(key: [u8], bytes: Int) -> Waste {
  Waste { bytes, range: Range { low: key, high: keys.after(key) } }
}

pub fn Waste.add(edit self, key: [u8], bytes: Int) {
  @bytes += bytes
  if keys.is_below(key, @range.low) { @range.low = key }
  if not keys.is_below(key, @range.high) {
    // A scan comes here for each dead entry, so this reuses the list.
    @range.high.clear()
    @range.high.extend(key)
    @range.high.push(0)
  }
}

pub fn Waste.join(edit self, other: Waste) {
  @bytes += other.bytes
  if other.range.low.less(@range.low) { @range.low = other.range.low }
  if @range.high.less(other.range.high) { @range.high = other.range.high }
}

// In whole blocks, rounded up.
pub fn Waste.reads(self) -> Int { @bytes.ceil_div(block_size) }

pub fn Waste.folder(self) -> u64 { keys.folder(@range.low) }

pub type Ledger {
  folders: Map<u64, Waste> = Map(),
  // The bytes and the id of each of those folders.
  ranking: SortedMap<(Int, u64), ()> = SortedMap.new(),
}
  claim @ranking.is_valid()
  claim every folder, waste in @folders {
    waste.is_in(folder) and @ranking.has((waste.bytes, folder))
  }
  claim every entry in @ranking.entries() { @folders.get(entry.key.1)?.bytes == entry.key.0 }

spec fn Waste.is_in(self, folder: u64) -> Bool {
  @range.low.size >= keys.id_size and @folder() == folder
}

// How many bytes a folder has wasted, or none if it isn't in the ledger.
pub spec fn Ledger.bytes_of(self, folder: u64) -> Int? { @folders.get(folder)?.bytes }

pub fn Ledger.new() -> Ledger { Ledger {} }

pub fn Ledger.get(self, folder: u64) -> read Waste? { @folders.get(folder) }

// Adds waste that's all in one folder.
pub fn Ledger.record(edit self, take waste: Waste) {
  require waste.range.low.size >= keys.id_size
  claim every other: u64 {
    if other == (old waste).folder() {
      @bytes_of(other) is some(bytes)
        and bytes == ((old self).bytes_of(other) else 0) + (old waste).bytes
    } else {
      @bytes_of(other) == (old self).bytes_of(other)
    }
  }

  folder = waste.folder()
  if @forget(folder) is some(earlier) { waste.join(earlier) }
  _ = @ranking.put((waste.bytes, folder), ())
  @folders.put(folder, waste)
}

pub fn Ledger.forget(edit self, folder: u64) -> ignorable Waste? {
  claim every other: u64 {
    @bytes_of(other) == if other == folder { none } else { (old self).bytes_of(other) }
  }

  waste = try @folders.swap_remove(folder)
  _ = @ranking.remove((waste.bytes, folder))
  waste
}

// Returns up to `count` folders' waste, the greatest first.
pub fn Ledger.worst(self, count: Size) -> List<read Waste> {
  claim every waste in result {
    @bytes_of(waste.folder()) == waste.bytes and @get(waste.folder())?.range == waste.range
  }

  claim every j in 0..result.size {
    every i in 0..j {
      result[i].bytes >= result[j].bytes and result[i].folder() != result[j].folder()
    }
  }

  // A folder is only left out if there's no room, and it has wasted no more than any that's in.
  claim every folder: u64 {
    if @bytes_of(folder) is some(bytes) and not result.any(waste => waste.folder() == folder) {
      result.size == count and every waste in result { waste.bytes >= bytes }
    }
  }

  spec ranked = @ranking.entries()
  var found = List<read Waste>()
  for entry in @ranking.iter().descending() {
    invariant found.size <= min(count, ranked.size)
      and _rest.entries() == ranked[..ranked.size - found.size]
    invariant every i, waste in found {
      (bytes, folder) = ranked[ranked.size - 1 - i].key
      waste.is_in(folder) and waste.bytes == bytes and @get(folder)?.range == waste.range
    }

    if found.size == count { break }
    found.push(@folders[entry.key.1])
  }

  prove every k, entry in ranked {
    if k < ranked.size - found.size {
      every waste in found { waste.bytes >= entry.key.0 }
    } else {
      found[ranked.size - 1 - k].folder() == entry.key.1
    }
  }

  prove every folder, waste in @folders {
    any entry in ranked { entry.key == (waste.bytes, folder) }
  }

  found
}
