import ../tests/helpers { runes }

test "a style that has only one motif in it gets one, however many it asks for" {
  style = Style { ..runes(), strokes: [[:down, :down]], motif_count: Int.max_value() }
  var rng = random.new(1)
  expect grow_motifs(style, edit rng).size == 1
}

test "a motif holds together without the habits" {
  var rng = random.new(each(0..10))
  for motif in grow_motifs(runes([:headline, :baseline]), edit rng) {
    expect motif[0].points().any(point => motif[1].points().has(point))
  }
}
