type Offset = Int where 0 <= it <= 12

fn covers(found: [Occurrence], at: Int) -> Bool { found.any(one => one.start <= at < one.end) }

test "a cover is in order, misses no byte and has nothing spare" (spans: List<(Offset, Offset)>) {
  found = spans.map(((start, size)) => Occurrence { start, end: start + size + 1, subject: 0 })
  chosen = cover(found)
  expect chosen.all(one => found.has(one))
  for at in 0..26 { expect covers(chosen, at) == covers(found, at) }
  for i in 1..chosen.size {
    expect chosen[i - 1].start < chosen[i].start and chosen[i - 1].end < chosen[i].end
    expect i < 2 or chosen[i - 2].end < chosen[i].start
  }
}
