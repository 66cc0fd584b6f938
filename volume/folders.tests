test "a folder's id is right or else unknown, and is unknown once it's forgotten" {
  var known = KnownFolders.new()
  for id in 0..6000 {
    known.add("jobs/{id}", u64(id))
    expect known.get("jobs/{id}") == u64(id)
    if id % 10 == 0 { known.forget("jobs/{id}") }
  }

  for id in 0..6000 {
    if known.get("jobs/{id}") is some(found) { expect found == u64(id) and id % 10 != 0 }
  }

  expect known.slots.size == 4096
  known.clear()
  expect known.get("jobs/5999") is none
}

test "two paths whose tags are the same keep their own ids" {
  var by_tag = Map<u16, Text>(), known = KnownFolders.new()
  for number in 0..10_000 {
    path = number.zero_pad(4)
    twin = by_tag.put(tags.of(keys.hash(0, path)), path) else continue
    known.add(twin, 1)
    expect known.get(path) is none
    known.add(path, 2)
    expect known.get(twin) == 1 and known.get(path) == 2
    known.forget(path)
    expect known.get(twin) == 1 and known.get(path) is none
    return
  }

  panic("no two paths had the same tag")
}
