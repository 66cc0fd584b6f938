part of sorting

// The sort treats a key as if it went on with zeros.
spec fn padded(key: [u8], i: Int) -> u8 { key.get(i) else 0 }

spec fn agree(a: [u8], b: [u8], size: Int) -> Bool {
  every i in 0..size { padded(a, i) == padded(b, i) }
}

spec fn all_agree(bytes: [u8], items: [Size], size: Int) -> Bool {
  every a in items {
    is_record(bytes, a) and every b in items { agree(key_at(bytes, a), key_at(bytes, b), size) }
  }
}

spec fn word_of(key: [u8], from: Int) -> u64 {
  opaque
  (u64(padded(key, from)) << 56)
    | (u64(padded(key, from + 1)) << 48)
    | (u64(padded(key, from + 2)) << 40)
    | (u64(padded(key, from + 3)) << 32)
    | (u64(padded(key, from + 4)) << 24)
    | (u64(padded(key, from + 5)) << 16)
    | (u64(padded(key, from + 6)) << 8)
    | u64(padded(key, from + 7))
}

spec fn is_done(bytes: [u8], items: [Size], repeats: [Size], first: Int) -> Bool {
  in_order(bytes, items) and are_repeats(repeats, bytes, items, first)
}

// `ties` is each position below `end` whose word differs from the one before only in the mask.
spec fn are_ties(ties: [Size], words: [u64], mask: u64, end: Int) -> Bool {
  require end <= words.size

  (every j in 0..ties.size {
    every i in 0..j { ties[i] < ties[j] }
  })
    and (every tie in ties { 0 < tie < end and words[tie] ^ words[tie - 1] <= mask })
    and every i in 1..end {
      if words[i] ^ words[i - 1] <= mask {
        any tie in ties { tie == i }
      }
    }
}

proof fn loads_word(bytes: [u8], at: Size, from: Size) {
  spec size = records.number_at(bytes, at)
  spec start = min(from, size)

  require at + 4 + start + 8 <= bytes.size

  claim if is_record(bytes, at) {
    bytes.load_be64(at + 4 + start) & high_bytes[min(size - start, 8)]
      == word_of(key_at(bytes, at), from)
  } by {
    cases min(size - start, 8)
  }
}

proof fn bytes_of_word(key: [u8], from: Int) {
  claim every k in 0..8 {
    padded(key, from + k) == u8.wrap(word_of(key, from) >> (56 - 8 * k))
  }
}

// Keys whose words start alike agree that much further.
proof fn agree_further(a: [u8], b: [u8], from: Size, size: Size) {
  require size <= 8, agree(a, b, from)
  require (word_of(a, from) ^ word_of(b, from)).leading_zeros() >= 8 * size
  claim agree(a, b, from + size)

  bytes_of_word(a, from)
  bytes_of_word(b, from)
  highest_byte(word_of(a, from), word_of(b, from))
  prove every i in from..from + size { padded(a, i) == padded(b, i) } by {
    spec k = i - from
    prove u8.wrap(word_of(a, from) >> (56 - 8 * k)) == u8.wrap(word_of(b, from) >> (56 - 8 * k))
  }
}

proof fn highest_byte(x: u64, y: u64) {
  claim every k in 0..8 {
    if k < (x ^ y).leading_zeros() / 8 { u8.wrap(x >> (56 - 8 * k)) == u8.wrap(y >> (56 - 8 * k)) }
  } by bits

  claim every k in 0..8 {
    if x < y and k == (x ^ y).leading_zeros() / 8 {
      u8.wrap(x >> (56 - 8 * k)) < u8.wrap(y >> (56 - 8 * k))
    }
  } by bits

  claim if x != y { (x ^ y).leading_zeros() < 64 }
}

// Of two keys that agree up to their words, the one with the lower word is lower.
proof fn lower_word(a: [u8], b: [u8], from: Size) {
  require agree(a, b, from), word_of(a, from) < word_of(b, from)
  claim a.less(b)

  spec same = (word_of(a, from) ^ word_of(b, from)).leading_zeros() / 8
  highest_byte(word_of(a, from), word_of(b, from))
  agree_further(a, b, from, same)
  bytes_of_word(a, from)
  bytes_of_word(b, from)
  prove padded(a, from + same) < padded(b, from + same)
  spec end = min(from + same, a.size)
  less_past(a, b, end)
}

proof fn all_agree_further(bytes: [u8], items: [Size], words: [u64], from: Size, differences: u64) {
  require all_agree(bytes, items, from), words.size == items.size
  require every i, at in items { words[i] == word_of(key_at(bytes, at), from) }
  require every a in words {
    every b in words { (a ^ b) & ~differences == 0 }
  }

  spec size = differences.leading_zeros() / 8
  claim all_agree(bytes, items, from + size)

  prove every i in 0..items.size {
    every j in 0..items.size {
      agree(key_at(bytes, items[i]), key_at(bytes, items[j]), from + size)
    }
  } by {
    fewer_bits(words[i] ^ words[j], differences)
    agree_further(key_at(bytes, items[i]), key_at(bytes, items[j]), from, size)
  }
}

proof fn fewer_bits(some_bits: u64, all_bits: u64) {
  require some_bits & ~all_bits == 0
  claim some_bits.leading_zeros() >= all_bits.leading_zeros() by bits
}

// A word's rank is its bits above the mask, which has only low bits.
spec fn is_mask(mask: u64) -> Bool { mask < u64.max_value() and mask & (mask +% 1) == 0 }

proof fn ranks(x: u64, y: u64, mask: u64) {
  require is_mask(mask)
  claim (x ^ y <= mask) == (x & ~mask == y & ~mask) by bits
  claim if x <= y { x & ~mask <= y & ~mask } by bits
  claim if x & ~mask < y & ~mask { x < y } by bits
  claim if x <= y and x & ~mask == y & ~mask { x & mask <= y & mask } by bits
  claim if y <= mask {
    ((x & ~mask) | y) & mask == y and ((x & ~mask) | y) & ~mask == x & ~mask
  } by bits
}

// The words rise, and each has the rank of the key at its position.
spec fn are_ranked(bytes: [u8], items: [Size], words: [u64], mask: u64, from: Int) -> Bool {
  is_mask(mask)
    and words.size == items.size
    and (every i in 1..words.size { words[i - 1] <= words[i] })
    and every i, at in items { word_of(key_at(bytes, at), from) & ~mask == words[i] & ~mask }
}

// What sorting the words does to the items.
proof fn arranged(
  bytes: [u8],
  unsorted: [Size],
  loaded: [u64],
  tagged: [u64],
  words: [u64],
  items: [Size],
  mask: u64,
  from: Size,
) {
  spec count = unsorted.size

  require is_mask(mask),
    count - 1 <= mask,
    loaded.size == count,
    tagged.size == count,
    words.size == count,
    items.size == count
  require every i, at in unsorted {
    if is_record(bytes, at) { loaded[i] == word_of(key_at(bytes, at), from) }
  }

  require every i in 0..count { tagged[i] == (loaded[i] & ~mask) | u64(i) }
  require is_permutation(words, tagged), every i in 1..count { words[i - 1] <= words[i] }
  require every i, word in words {
    Int(word & mask) < count and items[i] == unsorted[Int(word & mask)]
  }

  claim is_permutation(items, unsorted)
  claim if are_records(bytes, unsorted) { are_ranked(bytes, items, words, mask, from) }
  claim if are_records(bytes, unsorted) and equal_keys_rise(bytes, unsorted) {
    equal_keys_rise(bytes, items)
  }

  prove every i in 0..count {
    tagged[i] & mask == u64(i) and tagged[i] & ~mask == loaded[i] & ~mask
  } by {
    ranks(loaded[i], u64(i), mask)
  }

  prove words.map(word => item_for(unsorted, word, mask)) == items
  prove tagged.map(word => item_for(unsorted, word, mask)) == unsorted

  if are_records(bytes, unsorted) {
    prove every j in 0..count {
      every i in 0..j { words[i] <= words[j] }
    }

    if equal_keys_rise(bytes, unsorted) {
      prove every j in 0..count {
        every i in 0..j {
          if key_at(bytes, items[i]) == key_at(bytes, items[j]) { items[i] <= items[j] }
        }
      } by {
        ranks(words[i], words[j], mask)
      }
    }
  }
}

spec fn item_for(unsorted: [Size], word: u64, mask: u64) -> Size {
  unsorted.get(Int(word & mask)) else 0
}

// Ties in a row make one group of equal ranks, and there's no other since the last group ended.
proof fn one_tie(ties: [Size], words: [u64], mask: u64, first: Size, next: Size, done: Size) {
  require is_mask(mask), are_ties(ties, words, mask, words.size), first < next <= ties.size

  spec start = ties[first] - 1
  spec end = start + 1 + next - first

  require every i in first..next { ties[i] == start + 1 + i - first }
  require next == ties.size or ties[next] != end
  require every i in 0..ties.size {
    if i < first { ties[i] < done } else { ties[i] > done }
  }

  claim done <= start and end <= words.size
  claim every i in 0..ties.size {
    if i < next { ties[i] < end } else { ties[i] > end }
  }

  claim every i in max(done, 1)..start + 1 { words[i] ^ words[i - 1] > mask }
  claim every i in start..end { words[i] & ~mask == words[start] & ~mask }

  prove ties[next - 1] == end - 1
  prove every i in start + 1..end { words[i] & ~mask == words[i - 1] & ~mask } by {
    prove ties[first + i - start - 1] == i
  }
}

proof fn tie_agrees(
  bytes: [u8],
  items: [Size],
  words: [u64],
  bits: Size,
  mask: u64,
  from: Size,
  start: Size,
  end: Size,
) {
  require bits < 64, mask == (1 << bits) - 1, start < end <= items.size
  require all_agree(bytes, items, from), are_ranked(bytes, items, words, mask, from)
  require every i in start..end { words[i] & ~mask == words[start] & ~mask }

  spec size = (64 - bits) / 8
  claim all_agree(bytes, items[start..end], from + size)

  prove every i in start..end {
    every j in start..end {
      agree(key_at(bytes, items[i]), key_at(bytes, items[j]), from + size)
    }
  } by {
    same_rank(
      word_of(key_at(bytes, items[i]), from),
      word_of(key_at(bytes, items[j]), from),
      bits,
      mask,
    )
    agree_further(key_at(bytes, items[i]), key_at(bytes, items[j]), from, size)
  }
}

proof fn same_rank(x: u64, y: u64, bits: Size, mask: u64) {
  require bits < 64, mask == (1 << bits) - 1, x & ~mask == y & ~mask
  claim (x ^ y).leading_zeros() >= 64 - bits by bits
}

spec fn is_reordered(before: [Size], after: [Size], start: Size, end: Size) -> Bool {
  start <= end <= before.size
    and after.size == before.size
    and after[..start] == before[..start]
    and after[end..] == before[end..]
    and is_permutation(after[start..end], before[start..end])
}

// Putting one stretch in another order loses nothing, and moves nothing past what's outside it.
proof fn spliced(bytes: [u8], before: [Size], after: [Size], start: Size, end: Size) {
  require is_reordered(before, after, start, end)
  claim is_permutation(after, before)
  claim every i in start..end {
    any j in start..end { after[i] == before[j] }
  }

  claim if equal_keys_rise(bytes, before) and equal_keys_rise(bytes, after[start..end]) {
    equal_keys_rise(bytes, after)
  }
}

proof fn still_ranked(
  bytes: [u8],
  before: [Size],
  after: [Size],
  words: [u64],
  mask: u64,
  from: Size,
  start: Size,
  end: Size,
) {
  require is_reordered(before, after, start, end)
  require all_agree(bytes, before, from), are_ranked(bytes, before, words, mask, from)
  require every i in start..end { words[i] & ~mask == words[start] & ~mask }
  claim all_agree(bytes, after, from) and are_ranked(bytes, after, words, mask, from)
}

proof fn ranks_order(bytes: [u8], items: [Size], words: [u64], mask: u64, from: Size, i: Size) {
  require all_agree(bytes, items, from), are_ranked(bytes, items, words, mask, from)
  require 0 < i < items.size, words[i] ^ words[i - 1] > mask
  claim key_at(bytes, items[i - 1]).less(key_at(bytes, items[i]))

  spec lower = key_at(bytes, items[i - 1])
  spec higher = key_at(bytes, items[i])
  lower_word(lower, higher, from)
}

// A sorted stretch can follow another whose keys are all lower.
proof fn joined(
  bytes: [u8],
  items: [Size],
  start: Size,
  end: Size,
  earlier: [Size],
  later: [Size],
  first: Size,
) {
  require start < end <= items.size
  require is_done(bytes, items[..start], earlier, first),
    is_done(bytes, items[start..end], later, first + start)
  require start == 0 or key_at(bytes, items[start - 1]).less(key_at(bytes, items[start]))
  claim is_done(bytes, items[..end], earlier + later, first)
}

// Items that don't tie are in order already.
proof fn untied(
  bytes: [u8],
  items: [Size],
  words: [u64],
  mask: u64,
  from: Size,
  found: [Size],
  first: Size,
  done: Size,
  end: Size,
) {
  require all_agree(bytes, items, from), are_ranked(bytes, items, words, mask, from)
  require done <= end <= items.size, is_done(bytes, items[..done], found, first)
  require every i in max(done, 1)..end { words[i] ^ words[i - 1] > mask }
  decreases end
  claim is_done(bytes, items[..end], found, first)

  if done < end {
    untied(bytes, items, words, mask, from, found, first, done, end - 1)
    if end > 1 { ranks_order(bytes, items, words, mask, from, end - 1) }
  }
}
