// Gives shapes to alphabets whose characters were drawn by hand in a saved file.
import json
import random
import ../alphabets { Alphabet, Grid, Move, Point, Shape, ShapeKind, Stroke, Style, Symbol }
import ../src/saving { Saved, SavedCharacter }

fn path(x: Int, y: Int, take moves: List<Move>) -> Stroke {
  Stroke { start: Point { x, y }, moves }
}

fn ell(kind: ShapeKind) -> Shape {
  Shape { name: "ell", kind, strokes: [path(0, 0, [:down, :down, :right])] }
}

fn box(kind: ShapeKind) -> Shape {
  Shape { name: "box", kind, strokes: [path(0, 0, [:right, :down, :left, :up])] }
}

fn plain() -> Style {
  Style { grid: Grid { columns: 3, rows: 3 }, strokes: [[:down], [:right]] }
}

fn drawn(style: Style, characters: [(Text, List<Stroke>)]) -> Alphabet {
  Alphabet.from_json(json.encode(Saved {
    style,
    motifs: [[path(0, 0, [:down])]],
    characters: characters.map(((name, strokes)) => SavedCharacter {
      symbol: Symbol { name, frequency: 1.0 },
      strokes,
    }),
  }))
}

test "lists of shapes add up, and outlast extending, saving and loading" {
  var alphabet = drawn(plain(), [("ell", [path(0, 0, [:down])])]), rng = random.new(1)
  alphabet.avoid([ell(:letter(2))])
  alphabet.avoid([])
  alphabet.avoid([box(:sign)])
  _ = alphabet.extend([Symbol { name: "box", frequency: 1.0 }], edit rng)
  expect alphabet.shapes == [ell(:letter(2)), box(:sign)]
  expect Alphabet.from_json(alphabet.to_json()) == alphabet
}

test "a list with a badly drawn shape is refused, and changes nothing" {
  strokes: List<Stroke> = each(
    [],
    [path(0, 0, [])],
    [path(0, 0, [:down]), path(0, 0, [])],
    [path(15, 0, [:right])],
    [path(0, 0, [:up])],
    [path(Int.max_value(), 0, [:right])],
    [path(0, 0, [:right, :left])],
    [path(0, 0, [:down_right]), path(1, 1, [:curve_up_left])],
  )

  var alphabet = drawn(plain(), [])
  bad = Shape { name: "bad", kind: each(:sign, :letter(1)), strokes }
  expect alphabet.avoid([ell(:letter(1)), bad]) fails :bad_strokes("bad")
  expect alphabet == drawn(plain(), [])
}

test "a name is refused if this list or an earlier one already has it" {
  var alphabet = drawn(plain(), [])
  namesake = Shape { ..box(:sign), name: "ell" }
  expect alphabet.avoid([ell(:letter(1)), namesake]) fails :repeated("ell")
  expect alphabet.shapes.is_empty()
  alphabet.avoid([ell(:letter(1))])
  expect alphabet.avoid([box(:sign), namesake]) fails :repeated("ell")
  expect alphabet.shapes == [ell(:letter(1))]
}
