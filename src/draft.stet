// A character that's being drawn, and the pieces that can be added to it.
import bitset { BitSet }
import ./geometry { Grid, Point, Segment, max_side }
import ./ink { Ink }
import ./strokes { Stroke, bounds_of, points_of, segments_of, shifted }

// A stroke or a motif, at one position on the grid.
pub type Piece { strokes: List<Stroke>, segments: List<Segment>, anchors: BitSet }

// The strokes have to lie on a grid.
pub fn Piece.of(strokes: [Stroke]) -> Piece {
  var anchors = BitSet.new()
  for Point { x, y } in points_of(strokes) { anchors.add(y * max_side + x) }
  Piece { strokes, segments: segments_of(strokes), anchors }
}

// Returns a piece for each position where these strokes fit on the grid.
pub fn placements(strokes: [Stroke], grid: Grid) -> List<Piece> {
  bounds_of(strokes).offsets_on(grid).map(offset => Piece.of(shifted(strokes, offset)))
}

pub fn Piece.retraces(self) -> Bool { Set.of(@segments).size < @segments.size }

pub type Draft {
  pub readonly strokes: List<Stroke>,
  pub readonly segments: List<Segment>,
  pub readonly ink: Ink,
  anchors: BitSet,
}

// The strokes have to lie on a grid.
pub fn Draft.of(first_strokes: [Stroke]) -> Draft {
  Piece { strokes, segments, anchors } = Piece.of(first_strokes)
  Draft { ink: Ink.of(segments), strokes, segments, anchors }
}

// A piece has to meet what's already drawn, and mustn't go over any of it.
pub fn Draft.can_add(self, piece: Piece) -> Bool {
  (@strokes.is_empty() or @anchors.has_any(piece.anchors))
    and not piece.segments.any(segment => @ink.has(segment))
}

// The piece has to be one that `can_add` accepts.
pub fn Draft.add(edit self, piece: Piece) {
  @strokes.extend(piece.strokes)
  @segments.extend(piece.segments)
  @anchors.add_all(piece.anchors)
  @ink = Ink.of(@segments)
}
