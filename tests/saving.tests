// Saving and loading, and the files that are refused.
import json
import random
import ../alphabets { Alphabet, Damage, Point, StyleError, Symbol, SymbolError }
import ../src/model
import ../stock
import ./helpers { drawn_file, earlier_seal, equal_symbols, load, load_earlier, path, plain }

const motif = `[{"start":{"x":0,"y":0},"moves":["down_right"]}]`

const drawing =
  `[{"start":{"x":0,"y":0},"moves":["down","down"]},{"start":{"x":0,"y":1},"moves":["down_right"]}]`

const character = `{"symbol":{"name":"e","frequency":12.7},"strokes":` + drawing + "}"

// Files like this one have to load in every later version.
pub fn small_file() -> Text {
  `{"style":{"grid":{"columns":2,"rows":3},"strokes":[["down_right"],["down","down"]],`
    + `"habits":[{"stem":0}],"min_distance":1,"mirrors":["left_right"],"motif_count":1,`
    + `"direction":"left_to_right"},"motifs":[`
    + motif
    + `],"characters":[`
    + character
    + "]}"
}

fn load_with(before: Str, after: Str) -> Alphabet {
  Alphabet.from_json(small_file().replace(before, after))
}

test "a saved alphabet loads as it was, and can be extended" {
  var alphabet = Alphabet.from_json(small_file()), rng = random.new(1)
  expect alphabet.to_json() == small_file() and alphabet.shapes.is_empty()
  expect alphabet.extend([Symbol { name: "t", frequency: 9.1 }], edit rng).is_empty()
  expect alphabet.characters.size == 2 and alphabet.to_json().contains(character)
}

// This one has to load in every later version too.
test "a character's batch is loaded and saved, and a later batch gets another number" {
  numbered = small_file().replace(drawing, drawing + `,"batch":1`)
  var alphabet = Alphabet.from_json(numbered), rng = random.new(1)
  expect alphabet.to_json() == numbered
  _ = alphabet.extend([Symbol { name: "t", frequency: 9.1 }], edit rng)
  expect alphabet.to_json().ends_with(`,"batch":2}]}`)
}

test "a drawing that's empty, off the grid or drawn twice is refused" {
  damaged = each(
    `[]`,
    `[{"start":{"x":0,"y":0},"moves":[]}]`,
    `[{"start":{"x":1,"y":0},"moves":["down_right"]}]`,
    `[{"start":{"x":9223372036854775807,"y":0},"moves":["down_right"]}]`,
    `[{"start":{"x":0,"y":0},"moves":["down_right","up_left"]}]`,
  )

  expect load_with(drawing, damaged) fails Damage.bad_character("e")
  expect load_with(motif, damaged) fails Damage.bad_motif(0)
}

test "a motif has to use allowed strokes, and to fit beside the habits" {
  damaged = each(
    `[{"start":{"x":0,"y":0},"moves":["right"]}]`,
    `[{"start":{"x":1,"y":0},"moves":["down","down"]}]`,
  )

  expect load_with(motif, damaged) fails Damage.bad_motif(0)
  expect load_with(motif, "") fails Damage.no_motifs
}

test "a saved style and its symbols are checked as new ones are" {
  expect load_with(`"columns":2`, `"columns":17`) fails json.Error {
    path: "style.grid.columns",
    ..,
  }

  expect load_with(`"stem":0`, `"stem":2`) fails StyleError.habit_off_grid(_)
  expect load_with(character, "{character},{character}") fails SymbolError.repeated("e")
}

test "a motif whose strokes don't meet is refused" {
  apart = `[{"start":{"x":0,"y":0},"moves":["down_right"]},{"start":{"x":0,"y":1},"moves":["down_right"]}]`
  expect load_with(motif, apart) fails Damage.bad_motif(0)
}

test "a motif of three strokes loads, and characters are grown from it" {
  step = [path(0, 0, [:right]), path(1, 0, [:down]), path(1, 1, [:right])]
  var alphabet = load(drawn_file(plain(), [], [step])), rng = random.new(1)
  expect alphabet.extend(equal_symbols(5), edit rng).is_empty()
  expect alphabet.characters.map(one => one.segments.size) == [3, 5, 5, 5, 5]
  expect alphabet.characters.all(one => model.has_motif(one.strokes, step))
}

test "a character that was redrawn outside the style is kept as it is" {
  redrawn = `[{"start":{"x":1,"y":2},"moves":["left"]},{"start":{"x":0,"y":0},"moves":["right"]}]`
  var alphabet = load_with(drawing, redrawn), rng = random.new(1)
  _ = alphabet.extend([Symbol { name: "t", frequency: 99.0 }], edit rng)
  expect alphabet.to_json().contains(character.replace(drawing, redrawn))
}

test "odd names and frequencies load bit for bit" {
  name = each("", "\"\\\n\0", "\u{feff}", "e\u{301}", "\u{10ffff}")
  frequency = each(-0.0, 5e-324, 0.1 + 0.2, F64.max_value())
  var alphabet = Alphabet.from_json(small_file()), rng = random.new(1)
  _ = alphabet.extend([Symbol { name, frequency }], edit rng)
  loaded = Alphabet.from_json(alphabet.to_json())
  expect loaded == alphabet and loaded.characters[1].symbol.frequency.bits() == frequency.bits()
}

test "a character that was redrawn without its headline joins at its own ends" {
  text = small_file().replace(`{"stem":0}`, `"headline"`)
  redrawn = `[{"start":{"x":0,"y":1},"moves":["down"]}]`
  joins = Alphabet.from_json(text.replace(drawing, redrawn)).characters[0].joins
  expect (joins.entry, joins.exit) == (Point { x: 0, y: 1 }, Point { x: 0, y: 2 })
}

const bar = `[{"start":{"x":9,"y":9},"moves":["right"]}]`

// This one has to load in every later version too.
fn saved_with_shapes() -> Text {
  letter = `{"name":"dash","kind":{"letter":2},"strokes":` + bar + "}"
  sign = `{"name":"e","kind":"sign","strokes":` + drawing + "}"
  small_file().trim_suffix("}") + `,"shapes":[` + letter + "," + sign + "]}"
}

test "shapes are loaded and saved as they were" {
  alphabet = Alphabet.from_json(saved_with_shapes())
  expect alphabet.shapes.map(shape => shape.kind) == [:letter(2), :sign]
  expect alphabet.to_json() == saved_with_shapes()
}

// It handles just the failures that loading had before there were shapes, and has to compile.
fn refusal(text: Str) -> Text {
  _ = Alphabet.from_json(text) catch e {
    return match e {
      json.Error(error) => "{error}"
      StyleError(_) | SymbolError(_) => "bad style or symbol"
      Damage(:no_motifs | :bad_motif(_) | :bad_character(_)) => "damaged"
    }
  }

  "loaded"
}

test "a saved shape that's empty, off the largest grid or drawn twice is refused by name" {
  damaged = each(
    `[]`,
    `[{"start":{"x":0,"y":0},"moves":[]}]`,
    `[{"start":{"x":15,"y":0},"moves":["right"]}]`,
    `[{"start":{"x":9223372036854775807,"y":0},"moves":["right"]}]`,
    `[{"start":{"x":0,"y":0},"moves":["right","left"]}]`,
  )

  expect refusal(saved_with_shapes().replace(bar, damaged))
    == `"shapes": the strokes of the shape dash are empty, off the 16 by 16 grid or drawn twice`
}

test "a saved shape is refused for a repeated name, or a margin under 1" {
  expect refusal(saved_with_shapes().replace(`"dash"`, `"e"`))
    == `"shapes": the alphabet would have two shapes named e`
  margin = each("0", "-1")
  expect refusal(saved_with_shapes().replace(`"letter":2`, `"letter":` + margin))
    == `"shapes[0].kind.letter": must be at least 1`
}

test "an earlier file keeps just the shapes that it has, and each is still a ready-made one" {
  alphabet = load_earlier(earlier_seal)
  expect alphabet.to_json().bytes == earlier_seal.trim()
  expect alphabet.shapes.size == 183 and alphabet.clashes().is_empty()
  ready_made = stock.latin_letters + stock.signs
  expect alphabet.shapes.all(shape => ready_made.has(shape))
}
