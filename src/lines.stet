// What a pen leaves on the page, in the words that the claims use. Nothing here is built, and it
// calls none of the package's code, so that one slip can't change both the code and its claims.
import ./geometry { Axis, Grid, Point, Segment }
import ./strokes { Stroke }

// A Point whose numbers have no limit.
pub spec data Spot { x: Int, y: Int }

// The mark that one move leaves. Its ends are sorted, so it's the same whichever way it's drawn.
pub spec data Line { first: Spot, last: Spot }

pub spec fn line_between(a: Spot, b: Spot) -> Line {
  is_sorted = a.x < b.x or (a.x == b.x and a.y < b.y)
  if is_sorted { Line { first: a, last: b } } else { Line { first: b, last: a } }
}

// Where the pen is after the first `count` moves of a stroke.
pub spec fn pen_after(stroke: Stroke, count: Int) -> Spot {
  if not 1 <= count <= stroke.moves.size { return Spot { x: stroke.start.x, y: stroke.start.y } }
  before = pen_after(stroke, count - 1)
  move = stroke.moves[count - 1]
  Spot { x: before.x + move.dx, y: before.y + move.dy }
}

pub spec fn stroke_spots(stroke: Stroke) -> List<Spot> {
  range_list(0, stroke.moves.size + 1).map(n => pen_after(stroke, n))
}

pub spec fn spots_of(strokes: [Stroke]) -> List<Spot> {
  strokes.flat_map(stroke => stroke_spots(stroke))
}

pub spec fn as_spots(points: [Point]) -> List<Spot> {
  points.map(point => Spot { x: point.x, y: point.y })
}

pub spec fn stroke_lines(stroke: Stroke) -> List<Line> {
  range_list(0, stroke.moves.size)
    .map(n => line_between(pen_after(stroke, n), pen_after(stroke, n + 1)))
}

// A line for each move, in the order that the pen draws them.
pub spec fn lines_of(strokes: [Stroke]) -> List<Line> {
  strokes.flat_map(stroke => stroke_lines(stroke))
}

pub spec fn is_anchor(spot: Spot, grid: Grid) -> Bool {
  0 <= spot.x < grid.columns and 0 <= spot.y < grid.rows
}

// The line that a segment stands for.
pub spec fn as_line(segment: Segment) -> Line { line_at(segment.x, segment.y, segment.axis) }

pub spec fn line_at(x: Int, y: Int, axis: Axis) -> Line {
  match axis {
    :horizontal => Line { first: Spot { x, y }, last: Spot { x: x + 1, y } }
    :vertical => Line { first: Spot { x, y }, last: Spot { x, y: y + 1 } }
    :falling => Line { first: Spot { x, y }, last: Spot { x: x + 1, y: y + 1 } }
    :rising => Line { first: Spot { x, y: y + 1 }, last: Spot { x: x + 1, y } }
  }
}

pub spec fn as_lines(segments: [Segment]) -> List<Line> {
  segments.map(segment => as_line(segment))
}

// The segments are just those that the strokes draw, in the same order.
pub spec fn traces(segments: [Segment], strokes: [Stroke]) -> Bool {
  as_lines(segments) == lines_of(strokes)
}
