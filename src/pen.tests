import ../tests/helpers { path }
import ./geometry { Grid }
import ./strokes { Move }
import ./style { Direction, Habit }

fn at(x: Int, y: Int) -> Point { Point { x, y } }

fn style_of(direction: Direction, take habits: List<Habit> = []) -> Style {
  Style { grid: Grid { columns: 3, rows: 3 }, strokes: [], habits, direction }
}

test "a stem is drawn first, and a headline last" {
  headline = path(0, 0, [:right, :right])
  stem = path(2, 0, [:down, :down])
  body = path(1, 1, [:right])
  expect in_pen_order([headline, stem, body], style_of(:left_to_right, [:headline, :stem(2)]))
    == [stem, body, headline]
}

test "separate strokes follow the direction of writing" {
  left = path(0, 1, [:down])
  middle = path(1, 0, [:down])
  right = path(2, 1, [:down])
  expect in_pen_order([right, left, middle], style_of(:left_to_right)) == [left, middle, right]
  expect in_pen_order([right, left, middle], style_of(:right_to_left)) == [right, middle, left]
  expect in_pen_order([right, left, middle], style_of(:top_to_bottom)) == [middle, left, right]
}

fn lifts(strokes: [Stroke]) -> Int {
  var count = 0
  for i in 1..strokes.size { count += Int(strokes[i].start != strokes[i - 1].end()) }
  count
}

// Tries every order.
fn fewest_lifts(strokes: [Stroke], pen: Point?) -> Int {
  options = List.filled_by(strokes.size, i => {
    Int(pen is some(point) and point != strokes[i].start)
      + fewest_lifts(strokes[..i] + strokes[i + 1..], strokes[i].end())
  })

  options.min() else 0
}

test "no order lifts the pen less, for any figure of single moves in one cell" {
  corners = [at(0, 0), at(1, 0), at(0, 1), at(1, 1)]
  var figures: List<List<Stroke>> = [[]]
  for i, a in corners {
    for b in corners[..i] {
      figures = figures.flat_map(figure => [figure, figure + [link(a, b)], figure + [link(b, a)]])
    }
  }

  for figure in figures {
    ordered = in_pen_order(figure, style_of(:left_to_right))
    expect ordered.size == figure.size and figure.all(stroke => ordered.has(stroke))
    expect lifts(ordered) == fewest_lifts(figure, none)
  }
}

fn link(a: Point, b: Point) -> Stroke {
  move = Move.all.first_where(one => at(a.x + one.dx, a.y + one.dy) == b) else panic("too far")
  Stroke { start: a, moves: [move] }
}

test "a loop on a loop on a run is drawn without lifting" {
  strokes = [
    path(0, 0, [:down]),
    path(0, 1, [:down]),
    path(0, 1, [:right]),
    path(1, 1, [:up, :down_left]),
    path(1, 1, [:right, :down, :up_left]),
  ]

  ordered = in_pen_order(strokes, style_of(:left_to_right))
  expect ordered.size == 5 and lifts(ordered) == 0
}

test "characters join at their outermost anchors, and strokes where they meet" {
  cross = [path(0, 1, [:right, :right]), path(1, 0, [:down, :down])]
  (direction, entry, exit) = each(
    (Direction.left_to_right, at(0, 1), at(2, 1)),
    (Direction.right_to_left, at(2, 1), at(0, 1)),
    (Direction.top_to_bottom, at(1, 0), at(1, 2)),
  )

  expect joins_of(cross, style_of(direction)) == Joins { entry, exit, junctions: [at(1, 1)] }
}

test "characters join by a habit that runs along the line" {
  strokes = [path(0, 0, [:right, :right]), path(1, 0, [:down, :down]), path(1, 1, [:down_right])]
  habits: List<Habit> = [:stem(1), :headline]
  across = joins_of(strokes, style_of(:left_to_right, habits))
  expect across == Joins { entry: at(0, 0), exit: at(2, 0), junctions: [at(1, 0), at(1, 1)] }
  down = joins_of(strokes, style_of(:top_to_bottom, habits))
  expect (down.entry, down.exit) == (at(1, 0), at(1, 2))
}

test "of anchors that tie, the entry is the top or left one, and the exit is the other" {
  square = [path(0, 0, [:right, :down, :left, :up])]
  (direction, entry, exit) = each(
    (Direction.left_to_right, at(0, 0), at(1, 1)),
    (Direction.right_to_left, at(1, 0), at(0, 1)),
    (Direction.top_to_bottom, at(0, 0), at(1, 1)),
  )

  expect joins_of(square, style_of(direction)) == Joins { entry, exit, junctions: [] }
}

test "a character with part of a habit joins by the end of it that it reaches" {
  strokes = [path(0, 2, [:right]), path(0, 2, [:up, :up, :right, :right, :down])]
  joins = joins_of(strokes, style_of(:left_to_right, [:baseline]))
  expect (joins.entry, joins.exit) == (at(0, 2), at(2, 1))
}
