type Folder = u64 where it < 4

test "the ledger ranks folders by their waste, and covers every dead key" (
  reads: List<(Folder, u8, u8, u16)>,
  forgotten: Folder,
) {
  var ledger = Ledger.new(), totals = Map<u64, Int>()
  for (folder, a, b, bytes) in reads {
    var waste = Waste.at(keys.of(folder, [a]), bytes)
    waste.add(keys.of(folder, [b]), 1)
    ledger.record(waste)
    totals.get_or_insert(folder, 0) += Int(bytes) + 1
  }

  for (folder, a, b, _) in reads {
    waste = try ledger.get(folder)
    expect waste.bytes == totals[folder]
    expect [a, b].all(name => waste.range.has(keys.of(folder, [name])))
  }

  ledger.forget(forgotten)
  totals.swap_remove(forgotten)
  expect ledger.worst(2).map(each => each.bytes)
    == totals.values().sorted().reversed().first_items(2)
}
