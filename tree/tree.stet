// A log-structured merge tree: a buffer of recent changes in memory, over sorted runs on the disk.
//
// The runs on the disk only change in a flush, which a sync, a full buffer or a purge sets off. But
// even a sync with nothing to flush may write, to repair the store's roots. Lookups and listings
// never write. A call that fails leaves every key's value as it was.

import cursor
import leb128
import ../device { Device, block_size }
import ./bounds { Bounds, Gap }
import ./buffer { Buffer }
import ./draft { Change, Draft }
import ./keys { FolderId, Key, Range }
import ./merge { Merger }
import ./names { NameCache }
import ./pacing { Candidate, Pacer }
import ./page
import ./records { Entry, Summary }
import ./run { Cut, Run, Version }
import ./scan { Scan }
import ./store { BlockRef, Crowded, Store, VolumeError }
import ./waste { Ledger, Waste }

part parts/lookups, parts/listing, parts/changes, parts/landing, parts/purging, parts/flushing

// The name cache can grow to this many times the buffer's limit.
const name_cache_ratio = 64

// What the root holds, apart from the runs.
data Totals { live_weight: Size = 0, last_folder: Size = 0 }

pub type Tree {
  store: Store,
  totals: Totals,
  // From newest to oldest.
  runs: List<Run> = [],
  buffer: Buffer = Buffer.new(),
  buffer_limit: Size,
  // It never has a key that the buffer has.
  names: NameCache,
  bounds: Bounds = Bounds.new(),
  waste: Ledger = Ledger.new(),
  // What it would take to merge some folders' wasteful ranges. A flush makes these stale.
  estimates: Map<u64, Estimate> = Map(),
  // Each folder's most wasteful listing since the last check, if it had a long one.
  worst_listings: Map<u64, ListingWaste> = Map(),
  pacer: Pacer = Pacer.new(),
  merger: Merger = Merger.new(),
}
  claim @names.is_valid()

pub fn Tree.format(buffer_limit: Size) -> Tree {
  Tree.new(Store.format(encode_root(Totals {}, [])), Totals {}, [], buffer_limit)
}

pub fn Tree.mount(buffer_limit: Size) -> Tree {
  var store = Store.open()
  (totals, heads) = decode_root(store.contents()) catch _ { fail VolumeError.damaged }
  runs = heads.map(head => Run.load(edit store, head))
  Tree.new(store, totals, runs, buffer_limit)
}

fn Tree.new(take store: Store, totals: Totals, take runs: List<Run>, buffer_limit: Size) -> Tree {
  names = NameCache.new(name_cache_ratio * buffer_limit)
  Tree { store, totals, runs, buffer_limit, names }
}

pub spec fn Tree.has_same_entries(self, earlier: Tree) -> Bool {
  @buffer.has_same_records(earlier.buffer)
    and identical(@runs, earlier.runs)
    and @totals == earlier.totals
}

pub fn Tree.run_count(self) -> Size { @runs.size }

pub fn Tree.used_blocks(self) -> Int { @store.used_blocks() }

pub fn Tree.live_weight(self) -> Size { @totals.live_weight }

// While the live entries weigh no more than this, there's always room to merge all the runs.
pub fn Tree.capacity(self) -> Int { run.capacity(@store.block_limit()) }

pub fn Tree.last_folder(self) -> Size { @totals.last_folder }

// Returns an id above 0 that no folder has had.
pub fn Tree.new_folder_id(edit self) -> FolderId {
  @totals.last_folder += 1
  u64(@totals.last_folder)
}

// The totals as varints, and then each run's head.
fn encode_root(totals: Totals, heads: [BlockRef]) -> List<u8> {
  var bytes = List<u8>()
  leb128.put(edit bytes, u64(totals.live_weight))
  leb128.put(edit bytes, u64(totals.last_folder))
  for head in heads { run.put_ref(edit bytes, head) }
  bytes
}

fn decode_root(bytes: [u8]) -> (Totals, List<BlockRef>) {
  var input = cursor.new(bytes), heads = List<BlockRef>()
  totals = Totals { live_weight: input.varint_size(), last_folder: input.varint_size() }
  while not input.is_at_end() { heads.push(run.ref_at(input.bytes(run.ref_size), 0)) }
  (totals, heads)
}
