test "ink agrees with plain sets" (a: List<Segment>, b: List<Segment>, both: List<Segment>) {
  ink = Ink.of(a + both)
  in_a = Set.of(a + both)
  in_b = Set.of(b + both)
  expect ink.difference(Ink.of(b + both)) == in_a.difference(in_b).size + in_b.difference(in_a).size
  for segment in a + b { expect ink.has(segment) == in_a.has(segment) }
}
