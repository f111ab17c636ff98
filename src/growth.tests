import ./geometry { Grid }
import ./model
import ./motifs { grow_motifs }
import ./style { Habit }

fn runes(take habits: List<Habit>) -> Style {
  Style {
    grid: Grid { columns: 3, rows: 4 },
    strokes: [[:down, :down], [:down_right], [:down_left], [:right]],
    habits,
    min_distance: 3,
    mirrors: [:left_right],
  }
}

test "with room to spare, drawings are distinct, and each has a motif" {
  style = runes(each([], [:headline], [:stem(0), :baseline]))
  var rng = random.new(each(0..3))
  motifs = grow_motifs(style, edit rng)
  drawings = grow_drawings(style, motifs, [], [], 26, edit rng)
  expect motifs.size == 5 and drawings.size == 26
  for i, drawing in drawings {
    expect motifs.any(motif => model.has_motif(drawing, motif))
    for other in drawings[..i] { expect model.distance(drawing, other, style.mirrors) >= 3 }
  }
}

test "a style that has only one motif in it gets one, however many it asks for" {
  style = Style { ..runes([]), strokes: [[:down, :down]], motif_count: Int.max_value() }
  var rng = random.new(1)
  expect grow_motifs(style, edit rng).size == 1
}

test "a motif holds together without the habits" {
  var rng = random.new(each(0..10))
  for motif in grow_motifs(runes([:headline, :baseline]), edit rng) {
    expect motif[0].points().any(point => motif[1].points().has(point))
  }
}
