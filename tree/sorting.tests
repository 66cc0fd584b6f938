import random
import ./helpers { add_record }
import ./records { Records }

// Few letters make many ties, and a stem makes keys differ only far from their start.
test "records are sorted as a plain stable sort would" (seed: u32) {
  var rng = random.new(seed), packed = Records {}, items = List<Size>()
  letters = [1, 2, 3, 256][rng.below(4)]
  stems = List.filled_by(1 + rng.below(3), _ => List.filled(rng.below(40) * rng.below(7), u8(7)))
  for _ in 0..rng.below([8, 300][rng.below(2)]) {
    ending = List.filled_by(rng.below(12), _ => u8(rng.below(letters)))
    items.push(add_record(edit packed, keys.of(5, stems[rng.below(stems.size)] + ending), "value"))
  }

  expected = items.sorted_by(at => records.key(packed.bytes, at))
  var sorter = Sorter.new()
  sorter.sort(packed.bytes, edit items)
  expect items == expected

  sorted_keys = items.map(at => records.key(packed.bytes, at))
  positions = List.filled_by(items.size, i => Size(i))
  expect sorter.repeats == positions.filter(i => i > 0 and sorted_keys[i] == sorted_keys[i - 1])
}
