part of names

spec fn line_of(slots: [u8], slot: Int) -> [u8] {
  records.piece(slots, slot * slot_size, slot_size)
}

spec fn pair_for(count: Int, hash: u64) -> (Int, Int) {
  opaque
  ((hash * count) >> 64, (hash.rotate_left(24) * count) >> 64)
}

spec fn slot_in(pair: (Int, Int), lane: Int) -> Int {
  if lane < group_size {
    pair.0 * group_size + lane
  } else {
    pair.1 * group_size + lane - group_size
  }
}

// Whether a search for this hash would look at the slot.
spec fn is_listed(groups: [Group], slot: Int, hash: u64) -> Bool {
  pair = pair_for(groups.size, hash)
  tag_of(groups, slot) == tags.of(hash)
    and (slot / group_size == pair.0 or slot / group_size == pair.1)
}

spec fn is_short_key(bytes: [u8], at: Int) -> Bool {
  records.header_size + records.number_at(bytes, at) < slot_size
}

spec fn is_in_place(groups: [Group], slot: Int, line: [u8]) -> Bool {
  is_short_key(line, 0) and is_listed(groups, slot, keys.hash_of(records.key_at(line, 0)))
}

spec fn NameCache.comes_from(self, earlier: NameCache, bytes: [u8], offsets: [Size]) -> Bool {
  every line: List<u8> {
    if @has_line(line) {
      earlier.has_line(line) or any at in offsets { line == records.piece(bytes, at, slot_size) }
    }
  }
}

// Two entries of a batch can take the same slot, and then the later one wins.
spec fn is_last(places: [Size], i: Int) -> Bool {
  require 0 <= i < places.size

  every later in i + 1..places.size { places[later] != places[i] }
}

spec fn are_taken(before: [Group], after: [Group], places: [Size], hashes: [u64]) -> Bool {
  hashes.size == places.size
    and (every i, place in places {
      place % slot_size == 0
        and (not is_last(places, i) or is_listed(after, place / slot_size, hashes[i]))
    })
    and every slot in 0..after.size * group_size {
      tag_of(after, slot) == tag_of(before, slot)
        or any place in places { place == slot * slot_size }
    }
}

spec fn are_copied(
  before: [u8],
  after: [u8],
  places: [Size],
  bytes: [u8],
  offsets: [Size],
) -> Bool {
  after.size == before.size
    and offsets.size == places.size
    and (every i, place in places {
      offsets[i] + slot_size <= bytes.size
        and (not is_last(places, i)
          or line_of(after, place / slot_size) == records.piece(bytes, offsets[i], slot_size))
    })
    and every slot in 0..after.size / slot_size {
      line_of(after, slot) == line_of(before, slot)
        or any place in places { place == slot * slot_size }
    }
}

proof fn placed(
  before: NameCache,
  after: NameCache,
  places: [Size],
  hashes: [u64],
  bytes: [u8],
  batch: [Size],
) {
  require before.is_valid(), after.groups.size == before.groups.size
  require are_taken(before.groups, after.groups, places, hashes),
    are_copied(before.slots, after.slots, places, bytes, batch)
  require every i, at in batch {
    is_short_key(bytes, at) and hashes[i] == keys.hash_of(records.key_at(bytes, at))
  }

  claim after.is_valid() and after.comes_from(before, bytes, batch)

  prove every slot in 0..after.groups.size * group_size {
    line = line_of(after.slots, slot)
    if is_used(after.groups, slot) {
      is_in_place(after.groups, slot, line)
        and (before.has_line(line)
          or any at in batch { line == records.piece(bytes, at, slot_size) })
    }
  } by {
    if places.find_last_where(place => place == slot * slot_size) is some(i) {
      prove is_last(places, i)
      prove line_of(after.slots, slot) == bytes[batch[i]..batch[i] + slot_size]
      prove records.key_at(line_of(after.slots, slot), 0) == records.key_at(bytes, batch[i])
    }
  }
}
