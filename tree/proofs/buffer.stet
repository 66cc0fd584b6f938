part of buffer

// No two records overlap.
spec fn are_apart(packed: Records, starts: [Size]) -> Bool {
  every a in starts {
    records.is_record(packed.bytes, a)
      and records.end_of(packed.bytes, a) <= min(packed.end, packed.bytes.size)
      and every b in starts {
        if a < b { records.end_of(packed.bytes, a) <= b }
      }
  }
}

spec fn home(group_count: Int, hash: u64) -> Int { (hash * group_count) >> 64 }

// Whether a search that goes round from one group to another passes a third on the way.
spec fn is_passed(from: Int, group: Int, to: Int) -> Bool {
  if from <= to { from <= group < to } else { group >= from or group < to }
}

spec fn is_full(group: Group) -> Bool {
  every lane in 0..group_size { group[lane] != tags.empty }
}

spec fn is_reachable(groups: [Group], hash: u64, index: Int) -> Bool {
  every i, group in groups {
    if is_passed(home(groups.size, hash), i, index) { is_full(group) }
  }
}

// Each key has one slot, which a search reaches, and which leads to its only record that isn't
// gone.
spec fn is_table(bytes: [u8], starts: [Size], groups: [Group], offsets: [Size]) -> Bool {
  groups.size > 0
    and offsets.size == groups.size * group_size
    and (every slot, at in offsets {
      hash = keys.hash_of(key_at(bytes, at))
      if tags.is_used(groups, slot) {
        starts.has(at)
          and tags.tag_of(groups, slot) == tags.of(hash)
          and is_reachable(groups, hash, slot / group_size)
      }
    })
    and (every a in 0..offsets.size {
      every b in 0..offsets.size {
        if tags.is_used(groups, a) and tags.is_used(groups, b) and a != b {
          key_at(bytes, offsets[a]) != key_at(bytes, offsets[b])
        }
      }
    })
    and every at in starts {
      is_gone_at(bytes, at)
        or any slot in 0..offsets.size { tags.is_used(groups, slot) and offsets[slot] == at }
    }
}

spec fn Folder.count(self, at: Size) -> Int {
  @sorted.count_of(at) + @recent.count_of(at) + @added.count_of(at)
}

// A folder lists each of its records once, though it may have dropped those that are gone.
spec fn Folder.is_filed(self, bytes: [u8], starts: [Size]) -> Bool {
  in_order(bytes, @sorted) and in_order(bytes, @recent) and every at: Size {
    is_own = starts.has(at) and folder_at(bytes, at) == @id
    @count(at) == Int(is_own) or (@count(at) == 0 and is_gone_at(bytes, at))
  }
}

spec fn are_filed(
  bytes: [u8],
  starts: [Size],
  folders: [Folder],
  positions: Map<u64, Size>,
) -> Bool {
  (every position, folder in folders {
    positions.get(folder.id) == position and folder.is_filed(bytes, starts)
  })
    and (every id, position in positions { position < folders.size and folders[position].id == id })
    and every at in starts { positions.has(folder_at(bytes, at)) }
}

spec fn Folder.is_sortable(self, bytes: [u8]) -> Bool {
  in_order(bytes, @sorted) and in_order(bytes, @recent) and every at: Size {
    if @count(at) > 0 { records.is_record(bytes, at) and folder_at(bytes, at) == @id }
  }
}

spec fn Folder.is_reordering_of(self, earlier: Folder, bytes: [u8]) -> Bool {
  @id == earlier.id and in_order(bytes, @sorted) and in_order(bytes, @recent) and every at: Size {
    @count(at) == earlier.count(at) or (@count(at) == 0 and is_gone_at(bytes, at))
  }
}

proof fn sortable(packed: Records, starts: [Size], folder: Folder) {
  require are_apart(packed, starts), folder.is_filed(packed.bytes, starts)
  claim folder.is_sortable(packed.bytes)
}

proof fn one_folder(bytes: [u8], items: [Size], id: u64) {
  require every at in items { records.is_record(bytes, at) and folder_at(bytes, at) == id }
  claim sorting.in_one_folder(bytes, items)
}

spec fn has_same_key(before: [u8], after: [u8], at: Size) -> Bool {
  records.number_at(after, at) == records.number_at(before, at)
    and key_at(after, at) == key_at(before, at)
}

spec fn is_same_record(before: [u8], after: [u8], at: Size) -> Bool {
  has_same_key(before, after, at)
    and records.number_at(after, at + 2) == records.number_at(before, at + 2)
    and (is_gone_at(before, at) or records.entry_at(after, at) == records.entry_at(before, at))
}

proof fn same_record(before: [u8], after: [u8], at: Size) {
  require records.end_of(before, at) <= min(before.size, after.size)
  require every i in at..records.end_of(before, at) { after[i] == before[i] }
  claim is_same_record(before, after, at)
}

// The table and the folders only depend on the records' keys, and on which are still there.
proof fn same_keys(before: Buffer, bytes: [u8]) {
  require every at in before.starts {
    key_at(bytes, at) == key_at(before.packed.bytes, at)
      and (is_gone_at(bytes, at) or not is_gone_at(before.packed.bytes, at))
  }

  claim is_table(bytes, before.starts, before.groups, before.offsets)
  claim are_filed(bytes, before.starts, before.folders, before.positions)
}

spec fn would_be_valid(before: Buffer, packed: Records) -> Bool {
  are_apart(packed, before.starts)
    and is_table(packed.bytes, before.starts, before.groups, before.offsets)
    and are_filed(packed.bytes, before.starts, before.folders, before.positions)
}

proof fn extended(before: Buffer, packed: Records) {
  require packed.extends(before.packed)
  claim every at in before.starts { is_same_record(before.packed.bytes, packed.bytes, at) }
  claim would_be_valid(before, packed)

  same_keys(before, packed.bytes)
}

proof fn keys_differ(buffer: Buffer) {
  claim every a in buffer.starts {
    every b in buffer.starts {
      if buffer.is_current(a) and buffer.is_current(b) and a != b {
        key_at(buffer.packed.bytes, a) != key_at(buffer.packed.bytes, b)
      }
    }
  }
}

proof fn marked_gone(before: Buffer, packed: Records, gone: Size) {
  spec bytes = before.packed.bytes

  require before.is_current(gone),
    is_gone_at(packed.bytes, gone),
    packed.end == before.packed.end,
    packed.bytes.size == bytes.size
  require every i, byte in packed.bytes { gone + 2 <= i < gone + 4 or byte == bytes[i] }

  claim has_same_key(bytes, packed.bytes, gone)
  claim every at in before.starts { at == gone or is_same_record(bytes, packed.bytes, at) }
  claim every at in before.starts {
    at == gone or is_gone_at(bytes, at) or key_at(bytes, at) != key_at(bytes, gone)
  }

  claim would_be_valid(before, packed)

  same_keys(before, packed.bytes)
}

proof fn slot_taken(before: Buffer, groups: [Group], offsets: [Size], slot: Size, at: Size) {
  spec bytes = before.packed.bytes
  spec hash = keys.hash_of(key_at(bytes, at))

  require slot < before.offsets.size,
    groups.size == before.groups.size,
    offsets == before.offsets.with_item_at(slot, at)
  require tags.tag_of(groups, slot) == tags.of(hash),
    is_reachable(before.groups, hash, slot / group_size)
  require every other in 0..offsets.size {
    other == slot or tags.tag_of(groups, other) == tags.tag_of(before.groups, other)
  }

  require every other in 0..offsets.size {
    if other != slot and tags.is_used(before.groups, other) {
      key_at(bytes, before.offsets[other]) != key_at(bytes, at)
    }
  }

  require not tags.is_used(before.groups, slot) or is_gone_at(bytes, before.offsets[slot])

  claim is_table(bytes, before.starts + [at], groups, offsets)

  prove every i in 0..groups.size {
    if is_full(before.groups[i]) { is_full(groups[i]) }
  } by {
    prove every lane in 0..group_size { groups[i][lane] != tags.empty } by {
      prove tags.is_used(before.groups, i * group_size + lane)
        and tags.is_used(groups, i * group_size + lane)
    }
  }

  prove tags.is_used(groups, slot) and offsets[slot] == at
}

proof fn filed(before: Buffer, folders: [Folder], position: Size, at: Size) {
  spec bytes = before.packed.bytes

  require position < before.folders.size, not before.starts.has(at)

  spec folder = before.folders[position]

  require folder.id == folder_at(bytes, at), folders.size == before.folders.size
  require every i in 0..folders.size { i == position or folders[i] == before.folders[i] }
  require folders[position].id == folder.id, folders[position].added == folder.added + [at]
  require folders[position].sorted == folder.sorted, folders[position].recent == folder.recent

  claim are_filed(bytes, before.starts + [at], folders, before.positions)
}

proof fn all_filed(buffer: Buffer, all: [Size]) {
  require all == buffer.folders.flat_map(folder => folder.sorted + folder.recent + folder.added)
  claim every at in all { buffer.starts.has(at) }
  claim every at: Size {
    if buffer.is_current(at) { all.has(at) }
  } by {
    spec folder = buffer.folders[buffer.positions[folder_at(buffer.packed.bytes, at)]]
    prove (folder.sorted + folder.recent + folder.added).has(at)
  }

  prove every folder in buffer.folders {
    every at in folder.sorted + folder.recent + folder.added {
      folder.count(at) > 0 and buffer.starts.has(at)
    }
  }
}

// `done` is the records of `many[end..]` and `few[left..]` in order, and the rest go before them.
spec fn is_merged(
  bytes: [u8],
  many: [Size],
  few: [Size],
  end: Size,
  left: Size,
  done: [Size],
) -> Bool {
  end <= many.size
    and left <= few.size
    and in_order(bytes, done)
    and (every at: Size {
      done.count_of(at) == many[end..].count_of(at) + few[left..].count_of(at)
    })
    and every at in done {
      (every i in 0..end { not key_at(bytes, at).less(key_at(bytes, many[i])) })
        and every i in 0..left { not key_at(bytes, at).less(key_at(bytes, few[i])) }
    }
}

proof fn one_more_merged(
  bytes: [u8],
  many: [Size],
  few: [Size],
  start: Size,
  end: Size,
  i: Size,
  done: [Size],
) {
  require in_order(bytes, many),
    in_order(bytes, few),
    is_merged(bytes, many, few, end, i + 1, done),
    start <= end
  require every j in 0..end {
    (j < start) == key_at(bytes, many[j]).less(key_at(bytes, few[i]))
  }

  claim is_merged(bytes, many, few, start, i, [few[i]] + many[start..end] + done)
}

// Apart from the records that are gone, no key comes twice.
spec fn are_distinct(bytes: [u8], offsets: [Size]) -> Bool {
  every a in offsets {
    is_gone_at(bytes, a)
      or (offsets.count_of(a) == 1 and every b in offsets {
        a == b or is_gone_at(bytes, b) or key_at(bytes, a) != key_at(bytes, b)
      })
  }
}

proof fn distinct(buffer: Buffer, folder: Folder, sorted: [Size], recent: [Size]) {
  require folder.is_filed(buffer.packed.bytes, buffer.starts)
  require every at: Size {
    sorted.count_of(at) <= folder.sorted.count_of(at)
      and recent.count_of(at) <= folder.recent.count_of(at)
  }

  claim are_distinct(buffer.packed.bytes, sorted + recent)

  prove every at in sorted + recent {
    folder.count(at) > 0 and buffer.starts.has(at) and (sorted + recent).count_of(at) == 1
  }
}

proof fn shorter(bytes: [u8], sorted: [Size], recent: [Size], a: Size, b: Size) {
  require are_distinct(bytes, sorted + recent), a <= sorted.size, b <= recent.size
  claim are_distinct(bytes, sorted[a..] + recent[b..])
  claim every at in sorted[..a] + recent[..b] {
    is_gone_at(bytes, at) or not (sorted[a..] + recent[b..]).has(at)
  }
}

proof fn lowest(bytes: [u8], sorted: [Size], recent: [Size], is_recent: Bool) {
  require in_order(bytes, sorted), in_order(bytes, recent), are_distinct(bytes, sorted + recent)
  require not (if is_recent { recent } else { sorted }).is_empty()

  spec first = if is_recent { recent[0] } else { sorted[0] }

  require not is_gone_at(bytes, first)
  require sorted.is_empty()
    or recent.is_empty()
    or is_recent == key_at(bytes, recent[0]).less(key_at(bytes, sorted[0]))

  claim every at in sorted + recent {
    at == first or is_gone_at(bytes, at) or key_at(bytes, first).less(key_at(bytes, at))
  }
}

// `order` has each folder's position once, by rising id.
spec fn is_by_id(folders: [Folder], order: [Size]) -> Bool {
  (every position in order { position < folders.size })
    and (every i in 0..folders.size {
      any position in order { position == i }
    })
    and every j in 0..order.size {
      every i in 0..j { folders[order[i]].id < folders[order[j]].id }
    }
}

proof fn by_id(buffer: Buffer, order: [Size]) {
  spec values = buffer.positions.entry_list().map(entry => entry.value)

  require is_permutation(order, values), every position in order { position < buffer.folders.size }
  require every j in 0..order.size {
    every i in 0..j { buffer.folders[order[i]].id <= buffer.folders[order[j]].id }
  }

  claim is_by_id(buffer.folders, order)
}

// `all` has the records of these folders, in order.
spec fn are_collected(buffer: Buffer, done: [Size], all: [Size]) -> Bool {
  bytes = buffer.packed.bytes
  in_order(bytes, all) and every at: Size {
    is_done = buffer.starts.has(at)
      and any position in done { buffer.folders.get(position)?.id == folder_at(bytes, at) }
    all.count_of(at) == Int(is_done) or (all.count_of(at) == 0 and is_gone_at(bytes, at))
  }
}

proof fn one_more_folder(buffer: Buffer, order: [Size], i: Size, all: [Size], folder: Folder) {
  spec bytes = buffer.packed.bytes

  require is_by_id(buffer.folders, order), i < order.size, are_collected(buffer, order[..i], all)
  require folder.id == buffer.folders[order[i]].id, folder.is_filed(bytes, buffer.starts)
  require folder.recent.is_empty(), folder.added.is_empty()

  claim are_collected(buffer, order[..i + 1], all + folder.sorted)

  prove every at in all {
    all.count_of(at) > 0 and buffer.starts.has(at) and folder_at(bytes, at) < folder.id
  }

  prove every a in all {
    every b in folder.sorted { key_at(bytes, a).less(key_at(bytes, b)) }
  } by {
    records.folder_order(bytes, a, b)
  }
}

proof fn all_collected(buffer: Buffer, order: [Size], all: [Size], kept: [Size]) {
  spec bytes = buffer.packed.bytes

  require is_by_id(buffer.folders, order), are_collected(buffer, order, all), in_order(bytes, kept)
  require every at: Size {
    kept.count_of(at) == if is_gone_at(bytes, at) { 0 } else { all.count_of(at) }
  }

  claim records.keys_rise(bytes, kept)
  claim every at: Size { kept.has(at) == buffer.is_current(at) }

  prove every at in buffer.starts {
    any position in order { buffer.folders.get(position)?.id == folder_at(bytes, at) }
  } by {
    prove order.has(buffer.positions[folder_at(bytes, at)])
  }
}
