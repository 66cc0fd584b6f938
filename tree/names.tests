import random
import ./helpers { add_record }

fn NameCache.add(edit self, entries: [(List<u8>, List<u8>?)]) {
  var packed = Records {}
  offsets =
    entries.map(((key, value)) => add_record(edit packed, key, value.map(bytes => bytes[..])))
  @add_all(packed, offsets)
}

test "what the cache gives is what it was last told, whatever it has had to drop" (seed: u32) {
  var rng = random.new(seed), model = Map<List<u8>, List<u8>?>()
  var cache = NameCache.new([0, 3000, 1 << 20][rng.below(3)])
  key_of =
    List.filled_by(120, number => keys.of(u64(number % 3), (number / 3).zero_pad(number % 60)))
  for round in 0..8 {
    changed = Set.of(key_of.filter(_ => rng.below(2) == 0)).keys()
    for key in changed {
      cache.forget(Key.of(key).hash)
      value: List<u8>? = List.filled(rng.below(40), u8(round))
      model[key] = if rng.below(4) == 0 { none } else { value }
    }

    cache.add(changed.map(key => (key, copy model[key])))
    for key in key_of {
      at = cache.find(Key.of(key)) else continue
      value = model[key] else panic("a marker was cached")
      cache.count_demand()
      expect records.summary(cache.slots, at) == records.Summary.of(value)
      if cache.has_whole_value(at) { expect records.value(cache.slots, at) == value[..] }
    }
  }

  expect cache.count == cache.groups.sum(group => group.count(tag => tag != tags.empty))
}

test "it grows to hold nearly everything, but only while it's used and within its limit" {
  (limit, is_used) = each((1 << 20, true), (1 << 20, false), (1 << 16, true))
  var cache = NameCache.new(limit)
  names = List.filled_by(5000, number => keys.of(1, "job-{number}"))
  for batch in names.chunks(100) {
    cache.add(batch.map(key => (key, some(copy "value".bytes))))
    if is_used {
      for _ in batch { cache.count_demand() }
    }
  }

  held = names.count(key => cache.find(Key.of(key)) is not none)
  expect cache.slots.size <= limit
  if limit == 1 << 20 and is_used { expect held > 4990 } else { expect 400 < held <= 1024 }
}
