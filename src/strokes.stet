// What a pen draws: strokes, which are made of moves from one anchor to the next.
import ./drawing { are_slid, is_box_around }
import ./geometry { Bounds, Offset, Point, Segment }
import ./lines {
  Spot, as_lines, as_spots, lines_of, pen_after, spots_of, stroke_lines, stroke_spots, traces,
}

// A curve is a quarter of a circle, which sets off either horizontally or vertically.
pub type Bend = straight | horizontal_first | vertical_first

// A move draws one segment. `curve_right_down` sets off to the right, and ends up heading down.
pub table Move     | dx: Int | dy: Int | bend: Bend {
  right            | 1       | 0       | :straight
  left             | -1      | 0       | :straight
  down             | 0       | 1       | :straight
  up               | 0       | -1      | :straight
  down_right       | 1       | 1       | :straight
  down_left        | -1      | 1       | :straight
  up_right         | 1       | -1      | :straight
  up_left          | -1      | -1      | :straight
  curve_right_down | 1       | 1       | :horizontal_first
  curve_right_up   | 1       | -1      | :horizontal_first
  curve_left_down  | -1      | 1       | :horizontal_first
  curve_left_up    | -1      | -1      | :horizontal_first
  curve_down_right | 1       | 1       | :vertical_first
  curve_down_left  | -1      | 1       | :vertical_first
  curve_up_right   | 1       | -1      | :vertical_first
  curve_up_left    | -1      | -1      | :vertical_first
}

// The pen goes to `start`, and then makes these moves without lifting.
pub data Stroke { start: Point, moves: List<Move> }

// Strokes that many characters share, in any position.
pub type Motif = List<Stroke>

fn after(point: Point, move: Move) -> Point { Point { x: point.x + move.dx, y: point.y + move.dy } }

// Returns the anchors that the pen passes, in order, including the first and the last.
pub fn Stroke.points(self) -> List<Point> {
  claim as_spots(result) == stroke_spots(self)

  var at = @start, points: List<Point> = [at]
  for count, move in @moves {
    invariant pen_after(self, count) == Spot { x: at.x, y: at.y }
    invariant as_spots(points) == stroke_spots(self)[..=count]

    at = after(at, move)
    points.push(at)
  }

  points
}

pub fn Stroke.end(self) -> Point {
  var at = @start
  for move in @moves { at = after(at, move) }
  at
}

// Returns a segment for each move. The strokes have to lie on a grid.
pub fn segments_of(strokes: [Stroke]) -> List<Segment> {
  claim traces(result, strokes)

  var segments = List<Segment>()
  for done, stroke in strokes {
    var at = stroke.start
    for count, move in stroke.moves {
      invariant pen_after(stroke, count) == Spot { x: at.x, y: at.y }
      invariant as_lines(segments) == lines_of(strokes[..done]) + stroke_lines(stroke)[..count]

      next = after(at, move)
      segments.push(Segment.between(at, next))
      at = next
    }
  }

  segments
}

// An anchor is listed each time that a stroke reaches it.
pub fn points_of(strokes: [Stroke]) -> List<Point> {
  claim as_spots(result) == spots_of(strokes)

  strokes.flat_map(stroke => stroke.points())
}

// There has to be at least one stroke.
pub fn bounds_of(strokes: [Stroke]) -> Bounds {
  claim is_box_around(result, strokes)

  Bounds.around(points_of(strokes))
}

pub fn shifted(strokes: [Stroke], offset: Offset) -> List<Stroke> {
  claim are_slid(result, strokes, offset.dx, offset.dy)

  strokes.map(stroke => Stroke {
    start: Point { x: stroke.start.x + offset.dx, y: stroke.start.y + offset.dy },
    moves: stroke.moves,
  })
}
