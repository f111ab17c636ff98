import random
import ./alphabets { Alphabet, Clash, Grid, Stroke, Style }
import ./src/model
import ./src/saving { Saved }
import ./src/strokes { bounds_of }
import ./tests/helpers { drawn_file, load, path, temple }

test "an alphabet of any size takes both lists" {
  var rng = random.new(1)
  var alphabet =
    Alphabet.new(Style { grid: Grid { columns: 2, rows: 2 }, strokes: square }, edit rng)
  expect alphabet.avoid(latin_letters + signs).is_empty()
  expect latin_letters.all(shape => shape.kind == :letter(1))
  expect signs.all(shape => shape.kind == :sign)
}

test "the letters are the capitals, the digits, and b, d, h and q" {
  expect Set.of(latin_letters.map(shape => shape.name[0]))
    == Set.of("ABCDEFGHIJKLMNOPQRSTUVWXYZ0123456789bdhq".bytes)
}

// The sizes in which a letter is listed with only upright and level lines.
fn block_sizes(letter: u8) -> Set<(Int, Int)> {
  forms = latin_letters.filter(shape => {
    shape.name[0] == letter
      and model.lines_of(shape.strokes).all(((a, b)) => a.x == b.x or a.y == b.y)
  })

  Set.of(
    forms
      .map(shape => bounds_of(shape.strokes))
      .map(box => (box.right - box.left, box.bottom - box.top))
  )
}

test "block letters come 1 and 2 cells wide and 2 and 3 tall, wherever they can" {
  for letter in "ACEFGHJLOPSU023456789bdhq".bytes {
    expect block_sizes(letter) == Set.of([(1, 2), (1, 3), (2, 2), (2, 3)])
  }

  for letter in "MTWY".bytes { expect block_sizes(letter) == Set.of([(2, 2), (2, 3)]) }
  expect block_sizes('I') == Set.of([(0, 2), (0, 3), (2, 2), (2, 3)])
  expect block_sizes('1') == Set.of([(0, 2), (0, 3)])
}

// Draws a shape's upright and level lines, a row at a time.
fn picture(name: Str) -> Text {
  all = latin_letters + signs
  shape = all.first_where(one => one.name == name) else panic("no {name}")
  bounds = bounds_of(shape.strokes)
  var rows = List.filled(bounds.bottom + 1, List.filled(2 * bounds.right + 1, u8('.')))
  for (a, b) in model.lines_of(shape.strokes) {
    rows[b.y][a.x + b.x] = if a.x == b.x { '|' } else { '_' }
  }

  rows.map(row => row.utf8_lossy()).join("\n")
}

test "a form looks like its name" {
  expect picture("E 1x2") == """
    ._.
    |_.
    |_.
    """

  expect picture("G 2x3 #4") == """
    ._._.
    |....
    |.._.
    |_._|
    """

  expect picture("h 1x3 #2") == """
    ...
    |..
    |_.
    |.|
    """

  expect picture("right-facing swastika") == """
    ..._.
    |_|_.
    ._|.|
    """

  expect picture("left-facing swastika") == """
    ._...
    ._|_|
    |.|_.
    """

  expect picture("left-facing swastika 1221") == """
    ._.....
    ._|_._|
    |.|....
    ..|_...
    """
}

// Returns the clashes of a character that was drawn by hand in a saved file.
fn clashes_of(strokes: [Stroke], shapes: [Shape], style: Style) -> List<Clash> {
  load(Saved { ..drawn_file(style, [("drawn", strokes)]), shapes }).clashes()
}

fn has_sign(strokes: [Stroke]) -> Bool {
  style = Style { grid: Grid { columns: 5, rows: 5 }, strokes: square }
  not clashes_of(strokes, signs, style).is_empty()
}

test "a swastika with one longer arm is a sign" {
  expect has_sign([
    path(0, 0, [:right, :right, :down, :down, :down, :right]),
    path(1, 3, [:up, :up, :right, :right, :up]),
  ])
}

type Turn = clockwise | counterclockwise | straight

// Draws one arm from the middle of a 5 by 5 grid. The ways are numbered clockwise from the top.
fn arm(way: Int, length: Size, turn: Turn) -> Stroke {
  ways: List<Move> = [:up, :right, :down, :left]
  hook: List<Move> = match turn {
    :clockwise => [ways[(way + 1) % 4]]
    :counterclockwise => [ways[(way + 3) % 4]]
    :straight => []
  }

  path(2, 2, List.filled(length, ways[way]) + hook)
}

test "a cross with arms of 1 or 2 cells is a sign exactly when all four turn the same way" {
  turns = [each(Turn.all), each(Turn.all), each(Turn.all), each(Turn.all)]
  is_swastika = turns.all(turn => turn == turns[0] and turn != :straight)
  for long_arms in 0..16 {
    cross = List.filled_by(4, way => arm(way, 1 + ((long_arms >> way) & 1), turns[way]))
    expect has_sign(cross) == is_swastika
    expect model.has_swastika(cross) == is_swastika
  }
}

// Returns the letters that a drawing is an exact copy of, in Temple.
fn letters_like(strokes: [Stroke]) -> List<u8> {
  clashes_of(strokes, latin_letters, temple())
    .filter(clash => clash.distance == 0)
    .map(clash => clash.shape[0])
}

test "an F with a short middle bar is a letter" {
  expect letters_like([
    path(0, 0, [:right, :right]),
    path(0, 0, [:down, :down]),
    path(0, 1, [:right]),
  ]) == ['F']
}

test "an F or an E is a letter at each size, wherever its middle bar is and however long" {
  (width, bar) = each((1, 1), (2, 1), (2, 2))
  (height, waist) = each((2, 1), (3, 1), (3, 2))
  eff = [
    path(0, 0, List.filled(height, :down)),
    path(0, 0, List.filled(width, :right)),
    path(0, waist, List.filled(bar, :right)),
  ]

  expect letters_like(eff) == ['F']
  expect letters_like(eff + [path(0, height, List.filled(width, :right))]).has('E')
}
