// Giving shapes, the clashes that are reported, and how well the search avoids them.
import random
import ../alphabets {
  Alphabet, Clash, Grid, Mirror, Move, Point, Shape, ShapeKind, Stroke, Style, Symbol,
}
import ../src/model
import ../stock
import ./helpers {
  demo_styles, drawn_file, english, equal_symbols, grown, is_flawless, load, one_cell, path, plain,
  seal, sticks, temple,
}

fn ell(kind: ShapeKind) -> Shape {
  Shape { name: "ell", kind, strokes: [path(0, 0, [:down, :down, :right])] }
}

fn box(kind: ShapeKind) -> Shape {
  Shape { name: "box", kind, strokes: [path(0, 0, [:right, :down, :left, :up])] }
}

test "lists of shapes add up, and outlast extending, saving and loading" {
  var alphabet = load(drawn_file(sticks(), [("ell", [path(0, 0, [:down])])])), rng = random.new(1)
  _ = alphabet.avoid([ell(:letter(2))])
  _ = alphabet.avoid([])
  _ = alphabet.avoid([box(:sign)])
  _ = alphabet.extend([Symbol { name: "box", frequency: 1.0 }], edit rng)
  expect alphabet.shapes == [ell(:letter(2)), box(:sign)]
  expect Alphabet.from_json(alphabet.to_json()) == alphabet
}

test "a list with a badly drawn shape is refused, and changes nothing" {
  strokes: List<Stroke> = each(
    [],
    [path(0, 0, [])],
    [path(0, 0, [:down]), path(0, 0, [])],
    [path(15, 0, [:right])],
    [path(0, 0, [:up])],
    [path(Int.max_value(), 0, [:right])],
    [path(0, 0, [:right, :left])],
    [path(0, 0, [:down_right]), path(1, 1, [:curve_up_left])],
  )

  var alphabet = load(drawn_file(sticks(), []))
  bad = Shape { name: "bad", kind: each(:sign, :letter(1)), strokes }
  expect alphabet.avoid([ell(:letter(1)), bad]) fails :bad_strokes("bad")
  expect alphabet == load(drawn_file(sticks(), []))
}

test "a name is refused if this list or an earlier one already has it" {
  var alphabet = load(drawn_file(sticks(), []))
  namesake = Shape { ..box(:sign), name: "ell" }
  expect alphabet.avoid([ell(:letter(1)), namesake]) fails :repeated("ell")
  expect alphabet.shapes.is_empty()
  _ = alphabet.avoid([ell(:letter(1))])
  if each(false, true) { alphabet = Alphabet.from_json(alphabet.to_json()) }
  expect alphabet.avoid([box(:sign), namesake]) fails :repeated("ell")
  expect alphabet.shapes == [ell(:letter(1))]
  expect alphabet.avoid([box(:sign)]) succeeds
}

test "of several bad shapes, the first is named" {
  var rng = random.new(1), alphabet = Alphabet.new(plain(), edit rng)
  bad = Shape { name: "bad", kind: :sign, strokes: [path(0, 0, [:up])] }
  expect alphabet.avoid([box(:sign), bad, box(:sign)]) fails :bad_strokes("bad")
  expect alphabet.avoid([box(:sign), box(:sign), bad]) fails :repeated("box")
}

fn clash(symbol: Str, shape: Str, distance: Int?, mirror: Mirror? = none) -> Clash {
  Clash { symbol, shape, distance, mirror }
}

// Returns the clashes from giving one shape, which has to leave the rest of the alphabet alone.
fn giving(shape: Shape, before: Alphabet) -> List<Clash> {
  var alphabet = copy before
  found = alphabet.avoid([shape])
  expect alphabet.characters == before.characters and alphabet.motifs == before.motifs
  expect alphabet.shortfalls() == before.shortfalls()
  expect alphabet.most_similar(99) == before.most_similar(99)
  found
}

fn hooks(mirrors: [Mirror]) -> Alphabet {
  load(drawn_file(Style { ..sticks(), mirrors }, [
    ("a", [path(1, 0, [:down, :down, :right])]),
    ("b", [path(1, 0, [:down, :down, :left])]),
    ("c", [path(0, 0, [:down, :down, :right, :right])]),
  ]))
}

test "a letter clashes with what's inside its margin, in any of the style's mirrors" {
  a = clash("a", "ell", 0)
  c = clash("c", "ell", 1)
  expect giving(ell(:letter(1)), hooks([])) == [a]
  expect giving(ell(:letter(2)), hooks([])) == [a, c]
  expect giving(ell(:letter(2)), hooks([:left_right])) == [a, clash("b", "ell", 0, :left_right), c]
  expect giving(ell(:letter(Int.max_value())), hooks([])) == [a, clash("b", "ell", 2), c]
}

test "two shapes may have the same strokes, and a character then clashes with each" {
  twin = ell(:letter(1))
  var alphabet = load(drawn_file(plain(), [("a", twin.strokes)]))
  expect alphabet.avoid([Shape { ..twin, name: "x" }, Shape { ..twin, name: "y" }])
    == [clash("a", "x", 0), clash("a", "y", 0)]
}

test "giving shapes returns just their own clashes, and all are listed by character" {
  var alphabet = load(drawn_file(sticks(), [
    ("p", [path(0, 2, [:up, :up, :right, :down, :left])]),
    ("o", [path(0, 0, [:right, :down, :down, :left, :up, :up])]),
  ]))

  far = Shape { name: "far", kind: :sign, strokes: [path(14, 14, [:right, :down, :left, :up])] }
  expect alphabet.avoid([box(:letter(1))]).is_empty()
  expect alphabet.avoid([far]) == [clash("p", "far", none)]
  expect alphabet.avoid([ell(:letter(4))]) == [clash("o", "ell", 3)]
  expect alphabet.clashes() == [clash("p", "far", none), clash("o", "ell", 3)]
  expect Alphabet.from_json(alphabet.to_json()).clashes() == alphabet.clashes()
}

test "a habit's segments count toward both kinds of clash" {
  tee = [path(0, 0, [:right, :right]), path(1, 0, [:down, :down])]
  style = Style { ..sticks(), grid: Grid { columns: 3, rows: 4 }, habits: [:headline] }
  alphabet = load(drawn_file(style, [("t", tee)]))
  expect giving(Shape { name: "T", kind: :letter(1), strokes: tee }, alphabet)
    == [clash("t", "T", 0)]

  bar = Shape { name: "bar", kind: :sign, strokes: [path(0, 0, [:down, :down])] }
  expect giving(bar, alphabet) == [clash("t", "bar", none)]
  expect giving(Shape { ..bar, kind: :letter(2) }, alphabet).is_empty()
  expect giving(Shape { ..bar, kind: :letter(3) }, alphabet) == [clash("t", "bar", 2)]
}

test "a sign names a mirror only if no slide finds it, and then the first listed that does" {
  mirrors: List<Mirror> =
    each([:half_turn, :left_right, :top_bottom], [:half_turn, :top_bottom, :left_right])

  alphabet = load(drawn_file(Style { ..sticks(), mirrors }, [
    ("same", [path(0, 0, [:down, :down_right])]),
    ("flipped", [path(1, 0, [:down, :curve_down_left])]),
  ]))

  slant = Shape { name: "slant", kind: :sign, strokes: [path(0, 0, [:curve_right_down])] }
  expect giving(slant, alphabet)
    == [clash("same", "slant", none), clash("flipped", "slant", none, mirrors[1])]
}

// Makes up to three loose strokes, of those random moves that stay on the grid and are new.
fn scribble(grid: Grid, most_moves: Int, edit rng: random.Rng) -> List<Stroke> {
  corner = Point { x: rng.below(grid.columns - 1), y: rng.below(grid.rows - 1) }
  var strokes = List<Stroke>()
  while strokes.is_empty() {
    for at in 0..rng.between(1, 3) {
      strokes.push(path(corner.x + rng.below(2), corner.y + rng.below(2), []))
      for _ in 0..rng.between(1, most_moves) {
        strokes[at].moves.push(Move.all[rng.below(rng.between(4, Move.all.size))])
        lines = model.lines_of(strokes)
        if not model.is_on_grid(lines, grid) or Set.of(lines).size < lines.size {
          _ = strokes[at].moves.pop()
        }
      }
    }

    strokes.retain(stroke => not stroke.moves.is_empty())
  }

  strokes
}

test "the clashes are the model's, whether the shape or the character came first" (
  grid: Grid,
  mirrors: Set<Mirror>,
  seed: Int,
) {
  var rng = random.new(seed)
  style = Style { ..sticks(), grid, mirrors: mirrors.keys(), motif_count: 1, min_distance: 1 }
  var alphabet =
    load(drawn_file(style, List.filled_by(3, i => ("{i}", scribble(grid, 6, edit rng)))))
  shapes = List.filled_by(6, i => Shape {
    name: "{i}",
    kind: if i % 2 == 0 { :sign } else { :letter(rng.between(1, 6)) },
    strokes: scribble(Grid { columns: 16, rows: 16 }, 2, edit rng),
  })

  for number, added in [shapes[..3], shapes[3..]] {
    expect alphabet.avoid(added) == model.clashes(alphabet.characters, added, style.mirrors)
    _ = alphabet.extend([Symbol { name: "grown {number}", frequency: 1.0 }], edit rng)
  }

  expect alphabet.clashes() == model.clashes(alphabet.characters, shapes, style.mirrors)
  expect Alphabet.from_json(alphabet.to_json()).shapes == shapes
}

// Each symbol is more frequent than the one before.
fn ranked(count: Size) -> List<Symbol> {
  List.filled_by(count, i => Symbol { name: "{i}", frequency: F64(i) })
}

test "when the drawings run out, a sign is worse than a shortfall, and a letter is better" {
  (kind, count) = each((ShapeKind.sign, 0), (ShapeKind.letter(1), 1))
  alphabet = grown(one_cell(), ranked(12), each(1..=5), [box(kind)])
  boxes = alphabet.characters.filter(character => character.segments.size == 4)
  expect boxes.size == count and not alphabet.shortfalls().is_empty()
  expect alphabet.clashes() == boxes.map(character => clash(character.symbol.name, "box", 0))
}

test "the one motif without a sign is found, however many have it" {
  var motifs: List<List<Stroke>> = List.filled(30, [path(0, 0, [:down]), path(0, 1, [:down])])
  motifs[each(0, 15, 29)] = [path(0, 0, [:right])]
  style = Style { ..sticks(), min_distance: 1 }
  var alphabet = load(drawn_file(style, [], motifs)), rng = random.new(1)
  _ = alphabet.avoid([Shape { name: "bar", kind: :sign, strokes: [path(0, 0, [:down, :down])] }])
  expect alphabet.extend(equal_symbols(8), edit rng).is_empty() and alphabet.clashes().is_empty()
}

test "a motif that makes a sign with a habit is hung from it by another stroke" {
  bowl = path(0, 0, [:down, :right, :up])
  style = Style {
    grid: Grid { columns: 4, rows: 4 },
    strokes: [bowl.moves, [:down]],
    habits: [:headline],
  }

  var alphabet = load(drawn_file(style, [], [[bowl]])), rng = random.new(1)
  _ = alphabet.avoid([box(:sign)])
  expect alphabet.extend(equal_symbols(8), edit rng).is_empty() and alphabet.clashes().is_empty()
  expect alphabet.characters.all(character => model.has_motif(character.strokes, [bowl]))
}

test "a motif that's a letter is grown until it's outside the margin" {
  style = Style { ..sticks(), motif_count: 1, min_distance: each(0, 2) }
  letter = Shape {
    name: "motif",
    kind: :letter(each(1, 3)),
    strokes: grown(style, [], 1).motifs[0],
  }

  alphabet = grown(style, ranked(8), 1, [letter])
  expect alphabet.clashes().is_empty() and alphabet.shortfalls().is_empty()
}

test "a shape that can't be avoided doesn't stop the others from being avoided" {
  style = Style { ..sticks(), motif_count: 1 }
  seed = each(1..=3)
  motif = grown(style, [], seed).motifs[0]
  certain = Shape { name: "certain", kind: each(:sign, :letter(Int.max_value())), strokes: motif }
  alphabet = grown(style, ranked(12), seed, [certain, box(:sign), ell(:letter(2))])
  expect alphabet.clashes().map(one => one.shape) == List.filled(12, certain.name)
  expect alphabet.shortfalls().is_empty()
  expect alphabet.characters.all(character => model.has_motif(character.strokes, motif))
}

// Grows English from each seed from 1 to `count`.
fn grown_avoiding(shapes: [Shape], style: Style, count: Size) -> List<Alphabet> {
  List.filled_by(count, i => grown(style, english(), i + 1, shapes))
}

test "with both lists, no character has a swastika, and at least 38 of 40 seeds are flawless" {
  set_time_limit(120s)
  all = grown_avoiding(stock.latin_letters + stock.signs, each(demo_styles() + [plain()]), 40)
  expect all.count(is_flawless) >= 38
  expect not all.any(alphabet => alphabet.characters.any(one => model.has_swastika(one.strokes)))
}

test "in Seal, at least 36 of 40 seeds keep a box out with no shortfall" {
  set_time_limit(120s)
  expect grown_avoiding([box(:sign)], seal(), 40).count(is_flawless) >= 36
}

test "Temple's headline is reported as a sign, and a box is still kept out" {
  set_time_limit(120s)
  bar = Shape { name: "bar", kind: :sign, strokes: [path(0, 0, [:right, :right])] }
  all = grown_avoiding([bar, box(:sign)], temple(), 10)
  for alphabet in all {
    expect alphabet.clashes().count(clash => clash.shape == "bar") == 26
  }

  expect all.count(alphabet => alphabet.clashes().size == 26 and alphabet.shortfalls().is_empty())
    >= 9
}
