// Sorts records by their keys.
//
// The first bytes in which the keys differ are packed into a number with the record's position,
// and those are sorted with vector instructions. Only records that tie are compared in full.

import sorted/numbers
import ./keys
import ./records { are_records, in_order, is_record, key_at }

part proofs/sorting

// This many records are sorted by insertion.
const few = 4

// Scratch space. Each list is a stack, since a tie is sorted while its outer sort is under way.
pub type Sorter {
  words: List<u64> = [],
  ties: List<Size> = [],
  unsorted: List<Size> = [],
  // The positions of the records that have the same key as the one before, in rising order.
  pub readonly repeats: List<Size> = [],
}

pub fn Sorter.new() -> Sorter { Sorter {} }

// Whether these records all have whole keys, in one folder.
pub spec fn in_one_folder(bytes: [u8], items: [Size]) -> Bool {
  every a in items {
    is_record(bytes, a)
      and key_at(bytes, a)[..keys.id_size]
        == records.piece(key_at(bytes, items[0]), 0, keys.id_size)
  }
}

// Records with the same key are in the order of their offsets.
pub spec fn equal_keys_rise(bytes: [u8], items: [Size]) -> Bool {
  every j in 0..items.size {
    every i in 0..j {
      if key_at(bytes, items[i]) == key_at(bytes, items[j]) { items[i] <= items[j] }
    }
  }
}

// `found` is each position, counting from `first`, whose key is the same as the one before.
pub spec fn are_repeats(found: [Size], bytes: [u8], items: [Size], first: Int) -> Bool {
  (every j in 0..found.size {
    every i in 0..j { found[i] < found[j] }
  })
    and (every position in found { first < position < first + items.size })
    and every i in 1..items.size {
      (any position in found { position == first + i })
        == (key_at(bytes, items[i - 1]) == key_at(bytes, items[i]))
    }
}

// Sorts records of one folder. Those with equal keys stay in their order.
pub fn Sorter.sort(edit self, bytes: [u8], edit items: [Size]) {
  claim is_permutation(items, old items)
  claim if in_one_folder(bytes, old items) {
    in_order(bytes, items) and are_repeats(@repeats, bytes, items, 0)
  }

  claim if in_one_folder(bytes, old items) and equal_keys_rise(bytes, old items) {
    equal_keys_rise(bytes, items)
  }

  @repeats.clear()
  @sort_part(bytes, edit items, 0, keys.id_size, 0)
}

// `items` starts at position `first` of the whole, and its keys agree in their first `agreed`
// bytes. The scratch space from `top` on is free.
simd fn Sorter.sort_part(
  edit self,
  bytes: [u8],
  edit items: [Size],
  first: Size,
  agreed: Size,
  top: Size,
) {
  spec is_fit = all_agree(bytes, old items, agreed)
  spec is_stable = is_fit and equal_keys_rise(bytes, old items)
  spec earlier = (old @repeats).size
  claim is_permutation(items, old items)
  claim (old @repeats).is_prefix_of(@repeats)
  claim (old @ties).size <= @ties.size
    and every i in 0..min(top, (old @ties).size) { @ties[i] == (old @ties)[i] }
  claim if is_fit { is_done(bytes, items, @repeats[earlier..], first) }
  claim if is_stable { equal_keys_rise(bytes, items) }

  count = items.size
  if count <= few { return @sort_plainly(bytes, edit items, first) }
  @words.grow_to(count, 0)
  @unsorted.grow_to(count, 0)
  @ties.grow_to(top + count, 0)

  var from = agreed
  loop {
    invariant if is_fit { all_agree(bytes, items, from) }

    (differences, longest) = load_words(bytes, items, from, edit @words[..count])
    if differences >> 56 != 0 { break }
    proof if is_fit {
      all_agree_further(bytes, items, @words[..count], from, differences)
    }

    from += differences.leading_zeros() / 8
    if from >= longest { return @sort_plainly(bytes, edit items, first) }
  }

  position_bits = u64(count - 1).bit_width()
  position_mask = (u64(1) << position_bits) - 1
  spec loaded = @words[..count]
  for i, edit word in @words[..count] { word = (word & ~position_mask) | u64(i) }
  spec tagged = @words[..count]
  numbers.sort_u64s(edit @words[..count])
  @unsorted[..count].copy_from(items)
  tie_count =
    arrange(@words[..count], position_mask, @unsorted[..count], edit items, edit @ties[top..])

  spec words = @words[..count]
  spec ties = @ties[top..top + tie_count]
  proof arranged(bytes, old items, loaded, tagged, words, items, position_mask, from)
  spec var done = 0
  var tie = 0
  while tie < tie_count {
    invariant @ties[top..top + tie_count] == ties

    invariant if is_fit {
      all_agree(bytes, items, from) and are_ranked(bytes, items, words, position_mask, from)
    }

    invariant if is_fit { is_done(bytes, items[..done], @repeats[earlier..], first) }

    // Sorting the ties loses no item.
    invariant is_permutation(items, old items) and (old @repeats).is_prefix_of(@repeats)

    // Nor does it reorder equal keys.
    invariant if is_stable { equal_keys_rise(bytes, items) }

    spec first_tie = tie
    start = @ties[top + tie] - 1
    var end = start + 2
    tie += 1
    while tie < tie_count and @ties[top + tie] == end {
      invariant first_tie < tie <= tie_count and end == start + 1 + tie - first_tie

      end += 1
      tie += 1
    }

    spec before = items
    spec found = @repeats
    proof one_tie(ties, words, position_mask, first_tie, tie, done)

    if end - start == 2 {
      order = compare(bytes, items[start], items[start + 1])
      if order == 0 { @repeats.push(first + start + 1) }
      if order > 0 { items.swap(start, start + 1) }
    } else {
      deeper = from + (64 - position_bits) / 8

      proof if is_fit {
        tie_agrees(bytes, items, words, position_bits, position_mask, from, start, end)
      }

      // allow(may-not-terminate): each call starts further into the keys, which are short.
      @sort_part(bytes, edit items[start..end], first + start, deeper, top + tie_count)
    }

    prove items == before[..start] + items[start..end] + before[end..]
    prove is_permutation(items[start..end], before[start..end])
    prove if is_fit {
      is_done(bytes, items[start..end], @repeats[found.size..], first + start)
    }

    proof spliced(bytes, before, items, start, end)
    proof if is_fit {
      still_ranked(bytes, before, items, words, position_mask, from, start, end)
      untied(bytes, items, words, position_mask, from, found[earlier..], first, done, start)
      if start > 0 { ranks_order(bytes, items, words, position_mask, from, start) }
      joined(bytes, items, start, end, found[earlier..], @repeats[found.size..], first)
    }

    spec done = end
  }

  proof if is_fit {
    untied(bytes, items, words, position_mask, from, @repeats[earlier..], first, done, count)
  }
}

// Loads 8 bytes of each key, with zeros past its end. Returns the bits in which any of them differ,
// and the size of the longest key.
inline fn load_words(bytes: [u8], items: [Size], from: Size, edit words: [u64]) -> (u64, Size) {
  require words.size == items.size
  claim every i, at in items {
    if is_record(bytes, at) { words[i] == word_of(key_at(bytes, at), from) }
  }

  claim every a in words {
    every b in words { (a ^ b) & ~result.0 == 0 }
  }

  var any: u64 = 0, all = u64.max_value(), longest: Size = 0
  for i, at in items {
    invariant every j in 0..i { words[j] & ~any == 0 and all & ~words[j] == 0 }

    size = records.key_size(bytes, at)
    start = min(from, size)
    word = bytes.load_be64(at + records.header_size + start) & high_bytes[min(size - start, 8)]
    proof loads_word(bytes, at, from)
    words[i] = word
    any |= word
    all &= word
    longest = max(longest, size)
  }

  (any ^ all, longest)
}

const high_bytes: [u64; 9] = [
  0,
  0xff << 56,
  0xffff << 48,
  0xff_ffff << 40,
  0xffff_ffff << 32,
  0xff_ffff_ffff << 24,
  0xffff_ffff_ffff << 16,
  0xff_ffff_ffff_ffff << 8,
  0xffff_ffff_ffff_ffff,
]

// Puts the items in the words' order. Lists each position whose word ties with the one before, and
// returns how many there are.
inline fn arrange(
  words: [u64],
  position_mask: u64,
  unsorted: [Size],
  edit items: [Size],
  edit ties: [Size],
) -> Size {
  require words.size == items.size, words.size > 0
  claim every i, word in words {
    Int(word & position_mask) < unsorted.size and items[i] == unsorted[Int(word & position_mask)]
  }

  claim result <= ties.size
  claim if position_mask < u64.max_value() {
    are_ties(ties[..result], words, position_mask, words.size)
  }

  var count: Size = 0, previous = ~words[0]
  for i, word in words {
    invariant count <= ties.size and previous == if i == 0 { ~words[0] } else { words[i - 1] }

    items[i] = unsorted[Int(word & position_mask)]
    ties[count] = i
    count += Int((word ^ previous) <= position_mask)
    previous = word
  }

  count
}

fn Sorter.sort_plainly(edit self, bytes: [u8], edit items: [Size], first: Size) {
  claim is_permutation(items, old items) and @ties == old @ties
  claim (old @repeats).is_prefix_of(@repeats)
  spec is_fit = are_records(bytes, old items)
  spec is_stable = is_fit and equal_keys_rise(bytes, old items)
  claim if is_fit {
    is_done(bytes, items, @repeats[(old @repeats).size..], first)
  }

  claim if is_stable { equal_keys_rise(bytes, items) }

  for i in 1..items.size {
    invariant if is_fit {
      are_records(bytes, items) and in_order(bytes, items[..min(i, items.size)])
    }

    for j in reverse 0..i {
      invariant if is_fit {
        are_records(bytes, items) and every b in 0..i + 1 {
          every a in 0..b {
            b == j or not key_at(bytes, items[b]).less(key_at(bytes, items[a]))
          }
        }
      }

      if compare(bytes, items[j], items[j + 1]) <= 0 { break }
      items.swap(j, j + 1)
    }
  }

  for i in 1..items.size {
    invariant if is_fit {
      are_repeats(@repeats[(old @repeats).size..], bytes, items[..min(i, items.size)], first)
    }

    if compare(bytes, items[i - 1], items[i]) == 0 { @repeats.push(first + i) }
  }
}

// Negative if the first record's key is lower, and positive if it's higher.
inline fn compare(bytes: [u8], a: Size, b: Size) -> Int {
  claim if is_record(bytes, a) and is_record(bytes, b) {
    (result < 0) == key_at(bytes, a).less(key_at(bytes, b))
      and (result > 0) == key_at(bytes, b).less(key_at(bytes, a))
  }

  (x, y) = (bytes[a..a + records.slack], bytes[b..b + records.slack])
  same = records.shared_size(x, y)
  (x_size, y_size) = (records.key_size(x, 0), records.key_size(y, 0))
  proof if is_record(bytes, a) and is_record(bytes, b) {
    less_past(key_at(bytes, a), key_at(bytes, b), same)
  }

  if same == min(x_size, y_size) { return x_size - y_size }
  Int(x[records.header_size + same]) - Int(y[records.header_size + same])
}
