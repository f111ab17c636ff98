import json
import random
import ../alphabets { Alphabet, Damage, StyleError, Symbol, SymbolError }

const motif = `[{"start":{"x":0,"y":0},"moves":["down_right"]}]`

const drawing =
  `[{"start":{"x":0,"y":0},"moves":["down","down"]},{"start":{"x":0,"y":1},"moves":["down_right"]}]`

const character = `{"symbol":{"name":"e","frequency":12.7},"strokes":` + drawing + "}"

// Files like this one have to load in every later version.
fn saved() -> Text {
  `{"style":{"grid":{"columns":2,"rows":3},"strokes":[["down_right"],["down","down"]],`
    + `"habits":[{"stem":0}],"min_distance":1,"mirrors":["left_right"],"motif_count":1,`
    + `"direction":"left_to_right"},"motifs":[`
    + motif
    + `],"characters":[`
    + character
    + "]}"
}

fn load_with(before: Str, after: Str) -> Alphabet {
  Alphabet.from_json(saved().replace(before, after))
}

test "a saved alphabet loads as it was, and can be extended" {
  var alphabet = Alphabet.from_json(saved()), rng = random.new(1)
  expect alphabet.to_json() == saved()
  expect alphabet.extend([Symbol { name: "t", frequency: 9.1 }], edit rng).is_empty()
  expect alphabet.characters.size == 2 and alphabet.to_json().contains(character)
}

test "a drawing that's empty, off the grid or drawn twice is refused" {
  damaged = each(
    `[]`,
    `[{"start":{"x":0,"y":0},"moves":[]}]`,
    `[{"start":{"x":1,"y":0},"moves":["down_right"]}]`,
    `[{"start":{"x":9223372036854775807,"y":0},"moves":["down_right"]}]`,
    `[{"start":{"x":0,"y":0},"moves":["down_right","up_left"]}]`,
  )

  expect load_with(drawing, damaged) fails Damage.bad_character("e")
  expect load_with(motif, damaged) fails Damage.bad_motif(0)
}

test "a motif has to use allowed strokes, and to fit beside the habits" {
  damaged = each(
    `[{"start":{"x":0,"y":0},"moves":["right"]}]`,
    `[{"start":{"x":1,"y":0},"moves":["down","down"]}]`,
  )

  expect load_with(motif, damaged) fails Damage.bad_motif(0)
  expect load_with(motif, "") fails Damage.no_motifs
}

test "a saved style and its symbols are checked as new ones are" {
  expect load_with(`"columns":2`, `"columns":17`) fails json.Error {
    path: "style.grid.columns",
    ..,
  }

  expect load_with(`"stem":0`, `"stem":2`) fails StyleError.habit_off_grid(_)
  expect load_with(character, "{character},{character}") fails SymbolError.repeated("e")
}
