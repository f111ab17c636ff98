// A character that's being drawn, and the pieces that can be added to it.
import bitset { BitSet }
import ./drawing {
  all_stay_on, any_meet, any_overlap, are_slid, box_decides_fit, can_join, is_same_shape,
  never_retrace, retracing_repeats_a_line,
}
import ./geometry { Coordinate, Grid, Point, Segment, max_side }
import ./ink { Ink }
import ./lines { Spot, as_line, is_anchor, lines_of, spots_of, traces }
import ./strokes { Stroke, bounds_of, points_of, segments_of, shifted }

pub const largest_grid = Grid { columns: max_side, rows: max_side }

// A stroke or a motif, at one position on the grid.
pub type Piece {
  pub readonly strokes: List<Stroke>,
  pub readonly segments: List<Segment>,
  anchors: BitSet,
}
  claim traces(@segments, @strokes) and marks(@anchors, @strokes)

// The strokes have to lie on a grid.
pub fn Piece.of(strokes: [Stroke]) -> Piece {
  claim result.strokes == strokes

  var anchors = BitSet.new()
  for done, Point { x, y } in points_of(strokes) {
    invariant every n: Int {
      anchors.has(n) == any spot in spots_of(strokes)[..done] { number_of(spot) == n }
    }

    invariant every spot in spots_of(strokes)[..done] { is_anchor(spot, largest_grid) }

    anchors.add(anchor_number(x, y))
  }

  Piece { strokes, segments: segments_of(strokes), anchors }
}

fn anchor_number(x: Coordinate, y: Coordinate) -> Size { y * max_side + x }

// The positions of one stroke or motif.
pub type Placements = List<Piece>

// Returns a piece for each position where these strokes fit on the grid.
pub fn placements(strokes: [Stroke], grid: Grid) -> List<Piece> {
  claim are_placements(result, strokes, grid)

  bounds = bounds_of(strokes)
  offsets = bounds.offsets_on(grid)
  var pieces = List<Piece>()
  for done, offset in offsets {
    invariant pieces.size == done
    invariant every i, piece in pieces {
      are_slid(piece.strokes, strokes, offsets[i].dx, offsets[i].dy)
        and all_stay_on(piece.strokes, grid)
    }

    slid = shifted(strokes, offset)
    proof box_decides_fit(slid, strokes, offset.dx, offset.dy, bounds, grid)
    pieces.push(Piece.of(slid))
  }

  prove every placed: List<Stroke> {
    if grid.has(strokes[0].start) and is_placement(placed, strokes, grid) {
      any piece in pieces { piece.strokes == placed }
    }
  } by {
    dx = placed[0].start.x - strokes[0].start.x
    dy = placed[0].start.y - strokes[0].start.y
    box_decides_fit(placed, strokes, dx, dy, bounds, grid)
    prove any piece in pieces { are_slid(piece.strokes, strokes, dx, dy) }
  }

  pieces
}

pub fn Piece.retraces(self) -> Bool {
  claim result == not never_retrace(@strokes)

  proof retracing_repeats_a_line(@strokes)
  Set.of(@segments).size < @segments.size
}

pub type Draft {
  pub readonly strokes: List<Stroke>,
  pub readonly segments: List<Segment>,
  pub readonly ink: Ink,
  anchors: BitSet,
}
  claim traces(@segments, @strokes) and marks(@anchors, @strokes) and @ink.holds(lines_of(@strokes))

// The strokes have to lie on a grid.
pub fn Draft.of(first_strokes: [Stroke]) -> Draft {
  claim result.strokes == first_strokes

  Piece { strokes, segments, anchors } = Piece.of(first_strokes)
  Draft { ink: Ink.of(segments), strokes, segments, anchors }
}

// A piece has to meet what's already drawn, and mustn't go over any of it.
pub fn Draft.can_add(self, piece: Piece) -> Bool {
  claim result == can_join(@strokes, piece.strokes)

  (@strokes.is_empty() or @meets(piece)) and not @overlaps(piece)
}

fn Draft.meets(self, piece: Piece) -> Bool {
  claim result == any_meet(@strokes, piece.strokes)

  prove any_meet(@strokes, piece.strokes)
    == any spot in spots_of(@strokes) { spots_of(piece.strokes).has(spot) }
  prove every spot in spots_of(@strokes) {
    is_anchor(spot, largest_grid) and @anchors.has(number_of(spot))
  }

  prove every spot in spots_of(piece.strokes) {
    is_anchor(spot, largest_grid) and piece.anchors.has(number_of(spot))
  }

  @anchors.has_any(piece.anchors)
}

fn Draft.overlaps(self, piece: Piece) -> Bool {
  claim result == any_overlap(@strokes, piece.strokes)

  prove any_overlap(@strokes, piece.strokes)
    == any line in lines_of(piece.strokes) { lines_of(@strokes).has(line) }
  prove every segment in piece.segments {
    @ink.has(segment) == lines_of(@strokes).has(as_line(segment))
  }

  piece.segments.any(segment => @ink.has(segment))
}

// The piece has to be one that `can_add` accepts.
pub fn Draft.add(edit self, piece: Piece) {
  claim @strokes == old @strokes + piece.strokes

  @strokes.extend(piece.strokes)
  @segments.extend(piece.segments)
  @anchors.add_all(piece.anchors)
  @ink = Ink.of(@segments)
}

// The set has the number of each anchor that the strokes pass, and no other.
spec fn marks(anchors: BitSet, strokes: [Stroke]) -> Bool {
  all_stay_on(strokes, largest_grid) and every n: Int {
    anchors.has(n) == any spot in spots_of(strokes) { number_of(spot) == n }
  }
}

spec fn number_of(spot: Spot) -> Int { spot.y * max_side + spot.x }

pub spec fn is_placement(placed: [Stroke], shape: [Stroke], grid: Grid) -> Bool {
  is_same_shape(placed, shape) and all_stay_on(placed, grid)
}

// No position is missed, provided that the shape starts near enough for the offsets to fit an Int.
pub spec fn are_placements(pieces: [Piece], shape: [Stroke], grid: Grid) -> Bool {
  (every piece in pieces { is_placement(piece.strokes, shape, grid) })
    and every placed: List<Stroke> {
      if is_placement(placed, shape, grid) and grid.has(shape[0].start) {
        any piece in pieces { piece.strokes == placed }
      }
    }
}
