fn name(number: Int) -> Text { number.zero_pad(5) }

// Gap 1 has the names between 1,000 and 2,000.
fn Bounds.use_gap(edit self, number: Int, worth: Size) {
  (above, below) = (name(1000 * number), name(1000 * number + 1000))
  @add_gap(Gap { folder: 1, above: above.bytes, below: below.bytes, worth })
}

// The worth of a gap in which every name is dead.
fn width(gap: Gap) -> Size { number_of(gap.below) - number_of(gap.above) - 1 }

fn number_of(bytes: [u8]) -> Int { bytes.to_int() else panic("each name is a number") }

fn Bounds.jumps(self, from: Int, to: Int) -> Bool {
  @gap_end(1, name(from)) == keys.of(1, name(to))
}

fn Bounds.has_gap(self, number: Int) -> Bool { @jumps(1000 * number, 1000 * number + 1000) }

test "sixteen gaps are kept, and many small ones don't push out a large one that's in use" {
  var bounds = Bounds.new()
  for _ in 0..100 {
    for number in 0..90 {
      bounds.use_gap(number, if number == 3 { 900 } else { 20 })
    }

    expect bounds.has_gap(3) and bounds.gaps[1].size == 16
  }
}

test "gaps that listings no longer use make way for smaller ones" {
  var bounds = Bounds.new()
  for number in 0..16 { bounds.use_gap(number, 900) }
  for number in 0..16 { expect bounds.has_gap(number) }
  for _ in 0..10 {
    for number in 20..28 { bounds.use_gap(number, 20) }
  }

  for number in 20..28 { expect bounds.has_gap(number) }
}

test "a burst of names in a gap leaves the parts on both sides of them" {
  var bounds = Bounds.new()
  for number in 0..8 { bounds.use_gap(number, 900) }
  (first, step) = each((3400, 1), (3499, -1))
  for i in 0..100 { bounds.note_live(Key.new(1, name(first + i * step)), width) }
  expect bounds.jumps(3000, 3400) and bounds.jumps(3499, 4000)
  for number in 0..8 { expect bounds.has_gap(number) == (number != 3) }

  bounds.use_gap(3, 900)
  expect bounds.has_gap(3) and bounds.gaps[1].size == 8
}

test "a gap that's filled again leaves no parts to slow new names" {
  var bounds = Bounds.new()
  bounds.use_gap(0, 900)
  for number in 1..1000 { bounds.note_live(Key.new(1, name(number)), width) }
  expect bounds.gaps[1].is_empty()
}
