// Writes lines of words, and reads them back from the SVG.
import ../alphabets { Alphabet, Direction, Grid, Habit, Move, Point, Stroke, Style }
import ../src/model { Line, lines_of }
import ../svg
import ./helpers { drawn_file, load, one_character, path }
import ./pictures { Spot, lines_in }

test "writing runs in the style's direction, with a wider gap between words" {
  (direction, expected) = each(
    (Direction.left_to_right, `"M0 0l1 1M2 0l1 1M6 0l1 1"`),
    (Direction.right_to_left, `"M-1 0l1 1M-3 0l1 1M-7 0l1 1"`),
    (Direction.top_to_bottom, `"M0 0l1 1M0 2l1 1M0 6l1 1"`),
  )

  expect svg.writing(one_character("a", direction, []), [["a", "a"], ["a"]]).contains(expected)
}

test "a headline joins the characters of a word, and stops at its end" {
  line = svg.writing(one_character("a", :left_to_right, [:headline]), [["a", "a"]])
  expect line.contains(`"M0 0l1 1M0 0l1 0l1 0l1 1M2 0l1 0"`)
}

test "a word is joined in the other directions too" {
  leftward = svg.writing(one_character("a", :right_to_left, [:headline]), [["a", "a"]])
  expect leftward.contains(`"M-1 0l1 1M0 0l-1 0l-1 0M-3 0l1 1M-2 0l-1 0"`)
  downward = svg.writing(one_character("a", :top_to_bottom, [:stem(0)]), [["a", "a"]])
  expect downward.contains(`"M0 0l0 1M0 0l1 1M0 1l0 1l0 1M0 2l1 1"`)
}

test "no link dangles beside a character that was redrawn without its headline" {
  saved = one_character("a", :left_to_right, [:headline]).to_json()
  alphabet = Alphabet.from_json(saved.replace(`,{"start":{"x":0,"y":0},"moves":["right"]}`, ""))
  expect svg.writing(alphabet, [["a", "a"]]).contains(`"M0 0l1 1M2 0l1 1"`)
}

test "writing refuses a symbol that has no character, and may be empty" {
  alphabet = one_character("a", :left_to_right, [])
  expect svg.writing(alphabet, [["a", "b"]]) fails svg.UnknownSymbol { name: "b" }
  expect svg.writing(alphabet, []).contains(`d=""`)
}

const page = Grid { columns: 3, rows: 3 }

type Place = Int where 0 <= it <= 2

data Scribble { x: Place, y: Place, moves: List<Move> }

test "a word is its characters, linked just where one's exit faces the next one's entry" (
  first: Scribble,
  second: Scribble,
  direction: Direction,
  habit_at: Place,
) {
  habit: Habit = if direction == :top_to_bottom { :stem(habit_at) } else { :rule(habit_at) }
  style = Style { grid: page, strokes: [[:down_right]], habits: [habit], direction }
  characters: List<(Text, List<Stroke>)> = [("0", [stroke_of(first)]), ("1", [stroke_of(second)])]
  alphabet = load(drawn_file(style, characters, [[path(0, 0, [:down_right])]]))
  [a, b] = alphabet.characters else panic("two were saved")
  picture = svg.writing(alphabet, [["0", "1"]])
  lines = lines_in(picture).map(((from, to)) => model.line(anchor_at(from), anchor_at(to)))

  exit = as_written(a.joins.exit, lines_of(a.strokes), lines.first_items(a.segments.size))
  entry = as_written(b.joins.entry, lines_of(b.strokes), lines.last_items(b.segments.size))
  links = lines[a.segments.size..lines.size - b.segments.size]
  if (exit.x - entry.x).abs() + (exit.y - entry.y).abs() == 1 {
    expect links == [(exit, entry)] or links == [(entry, exit)]
  } else {
    expect links.is_empty()
  }
}

// Keeps the moves that stay on the page and draw something new. There's always at least one.
fn stroke_of(scribble: Scribble) -> Stroke {
  var stroke = Stroke { start: Point { x: scribble.x, y: scribble.y }, moves: [] }
  for move in scribble.moves + [Move.up, :down] {
    stroke.moves.push(move)
    lines = lines_of([stroke])
    if not model.is_on_grid(lines, page) or Set.of(lines).size < lines.size {
      _ = stroke.moves.pop()
    }
  }

  stroke
}

// Checks that a character was only slid, and returns where that took one of its anchors.
fn as_written(anchor: Point, drawn: [Line], written: [Line]) -> Point {
  dx = written[0].0.x - drawn[0].0.x
  dy = written[0].0.y - drawn[0].0.y
  expect written == drawn.map(((a, b)) => (slid(a, dx, dy), slid(b, dx, dy)))
  slid(anchor, dx, dy)
}

fn slid(point: Point, dx: Int, dy: Int) -> Point { Point { x: point.x + dx, y: point.y + dy } }

// Unlike a chart, writing keeps to whole cells.
fn anchor_at(spot: Spot) -> Point {
  expect spot.x == spot.x.round() and spot.y == spot.y.round()
  Point { x: spot.x.to_int() else panic("no x"), y: spot.y.to_int() else panic("no y") }
}
