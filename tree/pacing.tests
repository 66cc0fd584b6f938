test "the worst range that's worth merging is saved up for" {
  candidates = [
    Candidate { wasted_reads: 900, blocks: 300 },
    Candidate { wasted_reads: 40, blocks: 10 },
    Candidate { wasted_reads: 30, blocks: 1 },
  ]

  var pacer = Pacer.new(), approved = List<(Int, Int)>()
  for change in 1..=1600 {
    if pacer.count_change() and pacer.approve(candidates) is some(i) { approved.push((change, i)) }
  }

  expect approved == [(768, 1), (1280, 1)]
}
