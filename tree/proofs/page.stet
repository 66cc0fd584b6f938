part of page

// Whether these bytes end where an entry does.
spec fn is_whole(stored: [u8]) -> Bool {
  decreases stored.size

  stored.is_empty()
    or (first_size(stored) <= stored.size and is_whole(stored[first_size(stored)..]))
}

spec fn last_key_of(entries: [records.Entry], previous: [u8]) -> [u8] {
  if entries.is_empty() { previous } else { entries[entries.size - 1].key }
}

// An entry that's stored after others doesn't change how they read.
proof fn one_more(stored: [u8], previous: [u8], next: [u8]) {
  require is_whole(stored), first_size(next) == next.size
  decreases stored.size

  spec earlier = decode(stored, previous)
  claim is_whole(stored + next)
  claim decode(stored + next, previous)
    == earlier + [first_entry(next, last_key_of(earlier, previous))]

  if not stored.is_empty() {
    spec size = first_size(stored)
    prove (stored + next)[..header_size] == stored[..header_size]
    prove first_header(stored + next) == first_header(stored)
    prove first_entry(stored + next, previous) == first_entry(stored, previous)
    prove (stored + next)[size..] == stored[size..] + next
    one_more(stored[size..], first_entry(stored, previous).key, next)
  }
}

proof fn header_reads_back(shared: Size, rest: Size, value_code: Size) {
  require shared < 512, rest < 512, value_code < 1 << 14

  spec bits = shared | (rest << 9) | (value_code << 18)
  claim bits < 1 << 32
    and bits & 511 == shared
    and (bits >> 9) & 511 == rest
    and bits >> 18 == value_code by bits
}

// What the builder stores for a record reads back as that record.
proof fn stands_for(stored: [u8], previous: [u8], bytes: [u8], at: Size, shared: Size) {
  spec key_size = records.number_at(bytes, at)
  spec value_code = records.number_at(bytes, at + 2)
  spec end = at + 4 + key_size + max(value_code - 1, 0)

  require shared <= key_size < 512,
    value_code < 1 << 14,
    end <= bytes.size,
    stored.size >= header_size
  require stored.load_le32(0) == shared | ((key_size - shared) << 9) | (value_code << 18)
  require stored[header_size..] == bytes[at + 4 + shared..end]
  require records.piece(previous, 0, shared) == bytes[at + 4..at + 4 + shared]

  claim first_size(stored) == stored.size
  claim first_entry(stored, previous) == records.entry_at(bytes, at)

  header_reads_back(shared, key_size - shared, value_code)
}
