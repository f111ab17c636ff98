// Grows alphabets in generated styles, and checks them against the rules in NOTES.md.
import random
import ../alphabets {
  Alphabet, Character, Direction, Grid, Habit, Mirror, Move, Pair, Point, Stroke, Style, Symbol,
}
import ../src/model { Line, lines_of }

type SmallSide = Int where 2 <= it <= 4
type Few = Int where 0 <= it <= 4

data Recipe {
  columns: SmallSide,
  rows: SmallSide,
  min_distance: Few,
  mirrors: Set<Mirror>,
  direction: Direction,
}

// A generated Style is seldom a valid one, so the strokes and habits are drawn to suit the grid.
fn style_from(recipe: Recipe, edit rng: random.Rng) -> Style {
  Recipe { columns, rows, min_distance, mirrors, direction } = recipe
  habits: List<Habit> = [:headline, :baseline, :rule(rng.below(rows)), :stem(rng.below(columns))]
  var strokes = List<List<Move>>()
  for _ in 0..rng.between(1, 5) {
    strokes.push(List.filled_by(rng.between(1, 3), _ => Move.all[rng.below(Move.all.size)]))
  }

  Style {
    grid: Grid { columns, rows },
    strokes,
    habits: rng.sample(habits, rng.below(4)),
    min_distance,
    mirrors: mirrors.keys(),
    motif_count: rng.between(1, 6),
    direction,
  }
}

test "two batches keep every rule" (recipe: Recipe, sizes: [Few; 2], seed: Int) {
  var rng = random.new(seed)
  style = style_from(recipe, edit rng)
  var alphabet = Alphabet.new(style, edit rng) catch e {
    expect e is :no_stroke_fits | :stroke_retraces(_)
    return
  }

  var reported = List<Pair>()
  for number, size in sizes {
    before = alphabet.characters
    batch = List.filled_by(size, i => Symbol { name: "{number}.{i}", frequency: F64(rng.below(3)) })
    reported.append(alphabet.extend(batch, edit rng))
    expect alphabet.characters[..before.size] == before
    check_batch(alphabet.characters[before.size..], batch)
  }

  for character in alphabet.characters { check_character(character, style) }
  check_pairs(alphabet, reported)
  expect Alphabet.from_json(alphabet.to_json()) == alphabet
}

fn check_batch(added: [Character], batch: [Symbol]) {
  expect added.map(character => character.symbol).sorted_by(symbol => symbol.name) == batch
  for a in added {
    for b in added {
      if a.symbol.frequency > b.symbol.frequency {
        expect lines_of(a.strokes).size <= lines_of(b.strokes).size
      }
    }
  }
}

fn check_pairs(alphabet: Alphabet, reported: [Pair]) {
  style = alphabet.style
  pairs = alphabet.most_similar(1 << 56)
  var short = List<Pair>()
  for j, b in alphabet.characters {
    for a in alphabet.characters[..j] {
      listed = pairs.filter(pair => pair.first == a.symbol.name and pair.second == b.symbol.name)
      distance = model.distance(a.strokes, b.strokes, style.grid, style.mirrors)
      expect listed.map(pair => pair.distance) == [distance]
      if distance < style.min_distance { short.append(listed) }
    }
  }

  expect reported == short and alphabet.shortfalls() == short
}

fn check_character(character: Character, style: Style) {
  lines = lines_of(character.strokes)
  expect model.is_on_grid(lines, style.grid)
  expect Set.of(lines).size == lines.size and character.segments.size == lines.size

  habits = style.habits.map(habit => habit_lines(habit, style.grid))
  for habit in habits {
    expect character.strokes.any(stroke => Set.of(lines_of([stroke])) == habit)
  }

  body = character.strokes.filter(stroke => not habits.has(Set.of(lines_of([stroke]))))
  expect not body.is_empty() and body.all(stroke => style.strokes.has(stroke.moves))

  // Everything can be reached from the habits, or from any one line if there are none.
  var reached =
    ends(if habits.is_empty() { [lines[0]] } else { habits.flat_map(one => one.keys()) })
  for _ in lines {
    reached = ends(lines.filter(((a, b)) => reached.has(a) or reached.has(b)))
  }

  expect reached == ends(lines)

  expect reached.has(character.joins.entry) and reached.has(character.joins.exit)
  shared = reached.keys().filter(point => {
    character.strokes.count(stroke => ends(lines_of([stroke])).has(point)) > 1
  })

  expect Set.of(character.joins.junctions) == Set.of(shared)
}

fn ends(lines: [Line]) -> Set<Point> { Set.of(lines.flat_map(((a, b)) => [a, b])) }

fn habit_lines(habit: Habit, grid: Grid) -> Set<Line> {
  match habit {
    :headline => habit_lines(:rule(0), grid)
    :baseline => habit_lines(:rule(grid.rows - 1), grid)
    :rule(y) =>
      Set.of(List.filled_by(grid.columns - 1, x => (Point { x, y }, Point { x: x + 1, y })))
    :stem(x) => Set.of(List.filled_by(grid.rows - 1, y => (Point { x, y }, Point { x, y: y + 1 })))
  }
}
