// The grid of anchors, and the segments between them. x runs to the right and y runs down.
import ./lines { Spot, as_line, line_between }

// The most anchors that a grid has each way. A row's segments then fit in one 64-bit word.
pub const max_side = 16

pub type Side = Int where 2 <= it <= max_side
pub type Coordinate = Int where 0 <= it < max_side

pub data Point { x: Int, y: Int }

// How many anchors there are each way.
pub data Grid { columns: Side, rows: Side }

pub fn Grid.has(self, point: Point) -> Bool { 0 <= point.x < @columns and 0 <= point.y < @rows }

// The ways that a segment can lie, with how many cells it spans.
pub table Axis | width: Int | height: Int {
  horizontal   | 1          | 0
  vertical     | 0          | 1
  falling      | 1          | 1
  rising       | 1          | 1
}

// The link between two neighboring anchors, whichever way it's drawn and however it bends. x and y
// are the top left corner of the box around it.
pub data Segment { x: Coordinate, y: Coordinate, axis: Axis }

// The two points have to be neighboring anchors of a grid.
pub fn Segment.between(a: Point, b: Point) -> Segment {
  require a != b, -1 <= b.x - a.x <= 1, -1 <= b.y - a.y <= 1
  claim as_line(result) == line_between(Spot { x: a.x, y: a.y }, Spot { x: b.x, y: b.y })

  axis: Axis = match (b.x - a.x, b.y - a.y) {
    (_, 0) => :horizontal
    (0, _) => :vertical
    (dx, dy) => if dx == dy { :falling } else { :rising }
  }

  Segment { x: min(a.x, b.x), y: min(a.y, b.y), axis }
}

// The smallest box around some points, including its edges.
pub data Bounds { left: Int, top: Int, right: Int, bottom: Int }

pub fn Bounds.around(points: [Point]) -> Bounds {
  require not points.is_empty()
  claim every point in points {
    result.left <= point.x <= result.right and result.top <= point.y <= result.bottom
  }

  claim points.any(point => point.x == result.left), points.any(point => point.x == result.right)
  claim points.any(point => point.y == result.top), points.any(point => point.y == result.bottom)

  var left = points[0].x, right = left, top = points[0].y, bottom = top
  for point in points {
    left = min(left, point.x)
    right = max(right, point.x)
    top = min(top, point.y)
    bottom = max(bottom, point.y)
  }

  Bounds { left, top, right, bottom }
}

pub data Offset { dx: Int, dy: Int }

// Returns every way to slide a box so that it lies on the grid. There are none if it's too large.
pub fn Bounds.offsets_on(self, grid: Grid) -> List<Offset> {
  claim if @left <= @right and @top <= @bottom { result.size <= max_side * max_side }
  claim every offset in result { @fits_at(offset.dx, offset.dy, grid) }
  claim every dx: Int {
    every dy: Int {
      if @fits_at(dx, dy, grid) { result.has(Offset { dx, dy }) }
    }
  }

  var offsets = List<Offset>()
  for dy in -@top..grid.rows - @bottom {
    invariant if @left <= @right { offsets.size <= (dy + @top) * max_side }
    invariant every done: Offset {
      if done.dy < dy and @fits_at(done.dx, done.dy, grid) { offsets.has(done) }
    }

    for dx in -@left..grid.columns - @right { offsets.push(Offset { dx, dy }) }
  }

  offsets
}

pub spec fn Bounds.fits_at(self, dx: Int, dy: Int, grid: Grid) -> Bool {
  0 <= @left + dx and @right + dx < grid.columns and 0 <= @top + dy and @bottom + dy < grid.rows
}
