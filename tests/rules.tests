// Grows alphabets in generated styles, and checks them against the rules in NOTES.md.
import random
import ../alphabets {
  Alphabet, Character, Direction, Grid, Habit, Mirror, Move, Pair, Point, Shape, Stroke, Style,
  Symbol,
}
import ../src/model { Line, lines_of }
import ../stock
import ./helpers { Few, equal_symbols }

type SmallSide = Int where 2 <= it <= 4

data Recipe { min_distance: Few, mirrors: Set<Mirror>, direction: Direction }

// A generated Style is seldom a valid one, so the strokes and habits are drawn to suit the grid.
fn style_from(recipe: Recipe, grid: Grid, edit rng: random.Rng) -> Style {
  Recipe { min_distance, mirrors, direction } = recipe
  Grid { columns, rows } = grid
  habits: List<Habit> = [:headline, :baseline, :rule(rng.below(rows)), :stem(rng.below(columns))]
  var strokes = List<List<Move>>()
  for _ in 0..rng.between(1, 5) {
    length = rng.between(1, max(3, (columns + rows) / 4))
    strokes.push(List.filled_by(length, _ => Move.all[rng.below(Move.all.size)]))
  }

  Style {
    grid,
    strokes,
    habits: rng.sample(habits, rng.below(4)),
    min_distance,
    mirrors: mirrors.keys(),
    motif_count: rng.between(1, 6),
    direction,
  }
}

// Small grids are where the shapes run out.
test "two batches keep every rule" (
  recipe: Recipe,
  columns: SmallSide,
  rows: SmallSide,
  sizes: [Few; 2],
  seed: Int,
) {
  var rng = random.new(seed)
  style = style_from(recipe, Grid { columns, rows }, edit rng)
  if start(style, edit rng) is some(alphabet) {
    _ = check_growth(alphabet, [sizes[0], sizes[1]], edit rng)
  }
}

// The shapes are cut from characters of the same style and motifs, so the search does meet them.
test "shapes to avoid cost no rule, and no character has more signs than it must" (
  recipe: Recipe,
  columns: SmallSide,
  rows: SmallSide,
  seed: Int,
) {
  var rng = random.new(seed)
  style = style_from(recipe, Grid { columns, rows }, edit rng)
  var alphabet = start(style, edit rng) else return
  unaware = with_four_more(alphabet, edit rng)
  shapes = shapes_cut_from(unaware.characters, edit rng)
  _ = alphabet.avoid(shapes)
  aware = check_growth(alphabet, [2, 1], edit rng)
  expect aware.shapes == shapes
  expect aware.clashes() == model.clashes(aware.characters, shapes, style.mirrors)

  signs = shapes.filter(shape => shape.kind == :sign)
  possible = unaware.characters.map(one => model.clashes([one], signs, style.mirrors).size)
  for character in aware.characters {
    found = model.clashes([character], signs, style.mirrors).size
    expect possible.all(count => found <= count)
  }
}

fn with_four_more(take alphabet: Alphabet, edit rng: random.Rng) -> Alphabet {
  _ = alphabet.extend(equal_symbols(4), edit rng)
  alphabet
}

fn shapes_cut_from(characters: [Character], edit rng: random.Rng) -> List<Shape> {
  characters.map(character => Shape {
    name: character.symbol.name,
    kind: if rng.below(2) == 0 { :sign } else { :letter(rng.between(1, 3)) },
    strokes: rng.sample(character.strokes, rng.between(1, character.strokes.size)),
  })
}

test "regrowing keeps every rule, with shapes that came late" (
  recipe: Recipe,
  columns: SmallSide,
  rows: SmallSide,
  sizes: [Few; 2],
  seed: Int,
) {
  var rng = random.new(seed)
  style = style_from(recipe, Grid { columns, rows }, edit rng)
  empty = start(style, edit rng) else return
  var alphabet = check_growth(empty, [sizes[0] + 1, sizes[1]], edit rng)
  shapes = shapes_cut_from(with_four_more(empty, edit rng).characters, edit rng)
  _ = alphabet.avoid(shapes[..rng.below(3)])
  check_regrowth(alphabet, sizes[0] + 1, 6, edit rng)
}

test "every size of grid keeps every rule" {
  set_time_limit(120s)
  grid = Grid { columns: each(2..=16), rows: each(2..=16) }
  var rng = random.new(grid.columns * 100 + grid.rows)
  recipe = Recipe {
    min_distance: rng.between(1, 4),
    mirrors: Set.of(rng.sample(Mirror.all, rng.below(3))),
    direction: Direction.all[rng.below(Direction.all.size)],
  }

  for _ in 0..100 {
    alphabet = start(style_from(recipe, grid, edit rng), edit rng) else continue
    check_regrowth(check_growth(alphabet, [5, 1], edit rng), 5, 2, edit rng)
    return
  }

  panic("every style was refused")
}

test "large batches of each stock set keep every rule" {
  set_time_limit(120s)
  style = Style {
    grid: Grid { columns: 5, rows: 6 },
    strokes: each(stock.carved, stock.square, stock.rounded),
    habits: each([], [:headline, :stem(4)]),
    min_distance: 4,
    mirrors: [:left_right],
  }

  var rng = random.new(1)
  alphabet = check_growth(Alphabet.new(style, edit rng), [70, 0, 30], edit rng)
  check_regrowth(alphabet, 70, 20, edit rng)
}

// The last row and column are the last word of an Ink, and its top bits.
test "characters that fill the largest grid keep every rule" {
  set_time_limit(120s)
  style = Style {
    grid: Grid { columns: 16, rows: 16 },
    strokes: [Move.down, :left, :up_right, :curve_right_down].flat_map(move => [
      List.filled(15, move),
      List.filled(6, move),
    ]),
    habits: each([], [:baseline, :stem(15)], [:headline, :rule(0), :rule(15)]),
    min_distance: 70,
    mirrors: Mirror.all,
  }

  var rng = random.new(1)
  check_regrowth(check_growth(Alphabet.new(style, edit rng), [8, 4], edit rng), 8, 2, edit rng)
}

// Returns none if nothing can be drawn in the style.
fn start(style: Style, edit rng: random.Rng) -> Alphabet? {
  Alphabet.new(style, edit rng) catch e {
    expect e is :no_stroke_fits | :stroke_retraces(_)
    return none
  }
}

// Adds a batch of each size, and returns the alphabet that results.
fn check_growth(take alphabet: Alphabet, sizes: [Size], edit rng: random.Rng) -> Alphabet {
  var reported = List<Pair>()
  for number, size in sizes {
    before = alphabet.characters
    batch = List.filled_by(size, i => Symbol {
      name: "{number}.{i.zero_pad(3)}",
      frequency: F64(rng.below(max(3, size / 2))),
    })

    // A later run that loads the alphabet carries on just as this one does.
    var loaded = Alphabet.from_json(alphabet.to_json()), later_rng = copy rng
    shortfalls = alphabet.extend(batch, edit rng)
    expect loaded.extend(batch, edit later_rng) == shortfalls and loaded == alphabet

    reported.append(shortfalls)
    expect alphabet.characters[..before.size] == before
    check_batch(alphabet.characters[before.size..], batch)
  }

  for character in alphabet.characters {
    check_character(character, alphabet.style)
    expect alphabet.motifs.any(motif => model.has_motif(character.strokes, motif))
  }

  check_pairs(alphabet, reported)
  expect Alphabet.from_json(alphabet.to_json()) == alphabet
  alphabet
}

// Regrows `count` characters at random. The alphabet has two batches, which meet at `second_batch`.
fn check_regrowth(take alphabet: Alphabet, second_batch: Size, count: Size, edit rng: random.Rng) {
  style = alphabet.style
  for _ in 0..count {
    before = copy alphabet
    at = rng.below(before.characters.size)
    symbol = before.characters[at].symbol
    var loaded = Alphabet.from_json(alphabet.to_json()), later_rng = copy rng
    is_new = alphabet.regrow(symbol.name, edit rng)
    expect loaded.regrow(symbol.name, edit later_rng) == is_new and loaded == alphabet
    if not is_new {
      expect alphabet == before
      continue
    }

    Alphabet { characters, motifs, shapes, .. } = alphabet
    expect alphabet.style == style and motifs == before.motifs and shapes == before.shapes
    expect characters.size == before.characters.size and characters[at].symbol == symbol
    for i, other in before.characters {
      expect i == at or characters[i] == other
      least = if i == at { max(style.min_distance, 1) } else { style.min_distance }
      expect model.distance(characters[at].strokes, other.strokes, style.mirrors) >= least
    }

    check_character(characters[at], style)
    expect motifs.any(motif => model.has_motif(characters[at].strokes, motif))
    expect model.clashes(characters[at..=at], shapes, style.mirrors).is_empty()
    expect model.frequent_are_simpler(characters[..second_batch])
    expect model.frequent_are_simpler(characters[second_batch..])
  }
}

fn check_batch(added: [Character], batch: [Symbol]) {
  expect added.map(character => character.symbol).sorted_by(symbol => symbol.name) == batch
  expect added.map(character => character.symbol) == batch.sorted_by(symbol => -symbol.frequency)
  for a in added {
    for b in added {
      if a.symbol.frequency > b.symbol.frequency {
        expect lines_of(a.strokes).size <= lines_of(b.strokes).size
      }
    }
  }
}

fn check_pairs(alphabet: Alphabet, reported: [Pair]) {
  style = alphabet.style
  pairs = alphabet.most_similar(1 << 56)
  var short = List<Pair>()
  for j, b in alphabet.characters {
    for a in alphabet.characters[..j] {
      listed = pairs.filter(pair => pair.first == a.symbol.name and pair.second == b.symbol.name)
      distance = model.distance(a.strokes, b.strokes, style.mirrors)
      expect listed.map(pair => pair.distance) == [distance]
      expect model.distance_in(a.strokes, b.strokes, listed[0].mirror) == distance
      expect listed[0].mirror is none or model.distance(a.strokes, b.strokes, []) > distance
      if distance < style.min_distance { short.append(listed) }
    }
  }

  expect reported == short and alphabet.shortfalls() == short
}

fn check_character(character: Character, style: Style) {
  lines = lines_of(character.strokes)
  expect model.is_on_grid(lines, style.grid)
  expect Set.of(lines).size == lines.size and character.segments.size == lines.size

  habits = style.habits.map(habit => habit_lines(habit, style.grid))
  for habit in habits {
    expect character.strokes.any(stroke => Set.of(lines_of([stroke])) == habit)
  }

  body = character.strokes.filter(stroke => not habits.has(Set.of(lines_of([stroke]))))
  expect not body.is_empty() and body.all(stroke => style.strokes.has(stroke.moves))

  // The pen draws the headline last, and any other habit first.
  turns = character.strokes.map(stroke => {
    drawn = Set.of(lines_of([stroke]))
    if not habits.has(drawn) {
      1
    } else if drawn == habit_lines(:headline, style.grid) {
      2
    } else {
      0
    }
  })

  expect turns.is_sorted()
  check_runs(body, style.direction)

  // Everything can be reached from the habits, or from any one line if there are none.
  var reached =
    ends(if habits.is_empty() { [lines[0]] } else { habits.flat_map(one => one.keys()) })
  for _ in lines {
    reached = ends(lines.filter(((a, b)) => reached.has(a) or reached.has(b)))
  }

  expect reached == ends(lines)
  if habits.is_empty() {
    expect reached.any(point => point.x == 0) and reached.any(point => point.y == 0)
  }

  expect reached.has(character.joins.entry) and reached.has(character.joins.exit)
  shared = reached.keys().filter(point => {
    character.strokes.count(stroke => ends(lines_of([stroke])).has(point)) > 1
  })

  expect Set.of(character.joins.junctions) == Set.of(shared)
}

// The pen is put down as few times as it can be, at points that follow the direction of writing.
fn check_runs(strokes: [Stroke], direction: Direction) {
  var starts = List<Point>(), pen: Point? = none
  for stroke in strokes {
    if pen != stroke.start { starts.push(stroke.start) }
    pen = stroke.end()
  }

  expect starts.size == model.fewest_runs(strokes)
  expect starts
    .map(start => match direction {
      :left_to_right => start.x
      :right_to_left => -start.x
      :top_to_bottom => start.y
    })
    .is_sorted()
}

fn ends(lines: [Line]) -> Set<Point> { Set.of(lines.flat_map(((a, b)) => [a, b])) }

fn habit_lines(habit: Habit, grid: Grid) -> Set<Line> {
  match habit {
    :headline => habit_lines(:rule(0), grid)
    :baseline => habit_lines(:rule(grid.rows - 1), grid)
    :rule(y) =>
      Set.of(List.filled_by(grid.columns - 1, x => (Point { x, y }, Point { x: x + 1, y })))
    :stem(x) => Set.of(List.filled_by(grid.rows - 1, y => (Point { x, y }, Point { x, y: y + 1 })))
  }
}
