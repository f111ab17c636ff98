test "ink agrees with plain sets" (a: List<Segment>, b: List<Segment>, both: List<Segment>) {
  ink = Ink.of(a + both)
  in_a = Set.of(a + both)
  in_b = Set.of(b + both)
  expect ink.size() == in_a.size
  for segment in a + b { expect ink.has(segment) == in_a.has(segment) }

  // Each pair of segments that lie the same way is shared at just one offset.
  var shared = Map<(Int, Int), Int>()
  for p in in_a {
    for q in in_b {
      if p.axis == q.axis { shared.increment((q.x - p.x, q.y - p.y)) }
    }
  }

  most = shared.values().max() else 0
  for to_beat in [-1, 0, most - 1, most, most + 1] {
    expect ink.most_shared(Ink.of(b + both), to_beat) == max(most, to_beat)
  }
}
