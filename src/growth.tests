import ../tests/helpers { runes }
import ./model
import ./motifs { grow_motifs }

test "with room to spare, drawings are distinct, and each has a motif" {
  style = runes(each([], [:headline], [:stem(0), :baseline]))
  var rng = random.new(each(0..3))
  motifs = grow_motifs(style, edit rng)
  drawings = grow_drawings(style, motifs, [], [], 26, edit rng)
  expect motifs.size == 5 and drawings.size == 26
  for i, drawing in drawings {
    expect motifs.any(motif => model.has_motif(drawing, motif))
    for other in drawings[..i] { expect model.distance(drawing, other, style.mirrors) >= 3 }
  }
}
