// Sorts records by their keys.
//
// The first bytes in which the keys differ are packed into a number with the record's position,
// and those are sorted with vector instructions. Only records that tie are compared in full.

import sorted/numbers
import ./keys
import ./records

// This many records are sorted by insertion.
const few = 4

// Scratch space. Each list is a stack, since a tie is sorted while its outer sort is under way.
pub type Sorter {
  words: List<u64> = [],
  ties: List<Size> = [],
  unsorted: List<Size> = [],
  // The positions of the records that have the same key as the one before, in rising order.
  pub readonly repeats: List<Size> = [],
}

pub fn Sorter.new() -> Sorter { Sorter {} }

// Sorts records of one folder. Those with equal keys stay in their order.
pub fn Sorter.sort(edit self, bytes: [u8], edit items: [Size]) {
  @repeats.clear()
  @sort_part(bytes, edit items, 0, keys.id_size, 0)
}

// `items` starts at position `first` of the whole, and its keys agree in their first `agreed`
// bytes. The scratch space from `top` on is free.
simd fn Sorter.sort_part(
  edit self,
  bytes: [u8],
  edit items: [Size],
  first: Size,
  agreed: Size,
  top: Size,
) {
  count = items.size
  if count <= few { return @sort_plainly(bytes, edit items, first) }
  @words.grow_to(count, 0)
  @unsorted.grow_to(count, 0)
  @ties.grow_to(top + count, 0)

  var from = agreed
  loop {
    (differences, longest) = load_words(bytes, items, from, edit @words[..count])
    if differences >> 56 != 0 { break }
    from += differences.leading_zeros() / 8
    if from >= longest { return @sort_plainly(bytes, edit items, first) }
  }

  position_bits = u64(count - 1).bit_width()
  position_mask = (u64(1) << position_bits) - 1
  for i, edit word in @words[..count] { word = (word & ~position_mask) | u64(i) }
  numbers.sort_u64s(edit @words[..count])
  @unsorted[..count].copy_from(items)
  tie_count =
    arrange(@words[..count], position_mask, @unsorted[..count], edit items, edit @ties[top..])

  var tie = 0
  while tie < tie_count {
    start = @ties[top + tie] - 1
    var end = start + 2
    tie += 1
    while tie < tie_count and @ties[top + tie] == end {
      end += 1
      tie += 1
    }

    if end - start == 2 {
      order = compare(bytes, items[start], items[start + 1])
      if order == 0 { @repeats.push(first + start + 1) }
      if order > 0 { items.swap(start, start + 1) }
    } else {
      deeper = from + (64 - position_bits) / 8

      // allow(may-not-terminate): each call starts further into the keys, which are short.
      @sort_part(bytes, edit items[start..end], first + start, deeper, top + tie_count)
    }
  }
}

// Loads 8 bytes of each key, with zeros past its end. Returns the bits in which any of them differ,
// and the size of the longest key.
inline fn load_words(bytes: [u8], items: [Size], from: Size, edit words: [u64]) -> (u64, Size) {
  require words.size == items.size

  var any: u64 = 0, all = u64.max_value(), longest: Size = 0
  for i, at in items {
    size = records.key_size(bytes, at)
    start = min(from, size)
    word = bytes.load_be64(at + records.header_size + start) & high_bytes[min(size - start, 8)]
    words[i] = word
    any |= word
    all &= word
    longest = max(longest, size)
  }

  (any ^ all, longest)
}

const high_bytes: [u64; 9] = [
  0,
  0xff << 56,
  0xffff << 48,
  0xff_ffff << 40,
  0xffff_ffff << 32,
  0xff_ffff_ffff << 24,
  0xffff_ffff_ffff << 16,
  0xff_ffff_ffff_ffff << 8,
  0xffff_ffff_ffff_ffff,
]

// Puts the items in the words' order. Lists each position whose word ties with the one before, and
// returns how many there are.
inline fn arrange(
  words: [u64],
  position_mask: u64,
  unsorted: [Size],
  edit items: [Size],
  edit ties: [Size],
) -> Size {
  require words.size == items.size, words.size > 0

  var count: Size = 0, previous = ~words[0]
  for i, word in words {
    items[i] = unsorted[Int(word & position_mask)]
    ties[count] = i
    count += Int((word ^ previous) <= position_mask)
    previous = word
  }

  count
}

fn Sorter.sort_plainly(edit self, bytes: [u8], edit items: [Size], first: Size) {
  for i in 1..items.size {
    for j in reverse 0..i {
      if compare(bytes, items[j], items[j + 1]) <= 0 { break }
      items.swap(j, j + 1)
    }
  }

  for i in 1..items.size {
    if compare(bytes, items[i - 1], items[i]) == 0 { @repeats.push(first + i) }
  }
}

// Negative if the first record's key is lower, and positive if it's higher.
inline fn compare(bytes: [u8], a: Size, b: Size) -> Int {
  (x, y) = (bytes[a..a + records.slack], bytes[b..b + records.slack])
  same = records.shared_size(x, y)
  (x_size, y_size) = (records.key_size(x, 0), records.key_size(y, 0))
  if same == min(x_size, y_size) { return x_size - y_size }
  Int(x[records.header_size + same]) - Int(y[records.header_size + same])
}
