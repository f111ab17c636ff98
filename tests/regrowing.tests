// Regrows one character at a time, in alphabets that were grown or drawn by hand.
import json
import random
import ../alphabets { Alphabet, Pair, Point, Shape, Stroke, Style, UnknownSymbol }
import ../src/model
import ../src/saving { Saved }
import ../svg
import ./helpers { drawn_file, equal_symbols, grown_with, load, one_cell, path, plain, temple }

fn with_twins(edit rng: random.Rng) -> Alphabet {
  ell = path(0, 0, [:down, :down, :right])
  box = path(0, 0, [:right, :down, :left, :up])
  motifs = Alphabet.new(plain(), edit rng).motifs
  load(drawn_file(plain(), [("a", [ell]), ("b", [ell]), ("c", [box])], motifs))
}

test "regrowing one of two twins mends their shortfall, and alters nothing else" {
  var rng = random.new(each(1..=5))
  before = with_twins(edit rng)
  expect before.shortfalls() == [Pair { first: "a", second: "b", distance: 0, mirror: none }]

  var alphabet = copy before, again = copy before, same_rng = copy rng
  expect alphabet.regrow("b", edit rng)
  expect alphabet.shortfalls().is_empty()
  expect alphabet.characters.map(one => one.symbol) == before.characters.map(one => one.symbol)
  expect alphabet.get("a") == before.get("a") and alphabet.get("c") == before.get("c")
  expect Alphabet.from_json(alphabet.to_json()) == alphabet
  expect again.regrow("b", edit same_rng) and again == alphabet
}

test "charts and writing show the new character" {
  var rng = random.new(1)
  before = with_twins(edit rng)
  var alphabet = copy before
  expect alphabet.regrow("b", edit rng)
  expect svg.chart(alphabet) != svg.chart(before)
  expect svg.writing(alphabet, [["b"]]).contains(svg.path_data(alphabet.characters[1].strokes))
  expect svg.writing(alphabet, [["a", "c"]]) == svg.writing(before, [["a", "c"]])
}

test "the one drawing that's left is found, and the replaced one is forgotten" {
  var rng = random.new(each(1..=2)), alphabet = grown_with(one_cell(), equal_symbols(8), edit rng)
  rng = random.new(each(1..=10))
  before = alphabet.characters
  expect alphabet.shortfalls().is_empty() and alphabet.regrow("0", edit rng)
  expect before.all(one => model.distance(one.strokes, alphabet.characters[0].strokes, []) >= 1)
  expect alphabet.regrow("0", edit rng)
  expect Set.of(alphabet.characters[0].segments) == Set.of(before[0].segments)
}

test "with every drawing taken, regrowing finds nothing and changes nothing" {
  var rng = random.new(each(1..=2)), alphabet = grown_with(one_cell(), equal_symbols(9), edit rng)
  saved = alphabet.to_json()
  expect not alphabet.regrow("{each(0..9)}", edit rng)
  expect alphabet.to_json() == saved
}

test "regrowing finds nothing if the headline is a sign, and the clashes are still reported" {
  var rng = random.new(1), alphabet = grown_with(temple(), equal_symbols(3), edit rng)
  bar = Shape { name: "bar", kind: :sign, strokes: [path(0, 0, [:right, :right])] }
  clashes = alphabet.avoid([bar])
  before = alphabet
  expect not alphabet.regrow("{each(0..3)}", edit rng)
  expect clashes.size == 3 and alphabet.clashes() == clashes and alphabet == before
}

test "a character that was drawn without its headline is regrown with one" {
  var rng = random.new(each(1..=5))
  motifs = Alphabet.new(temple(), edit rng).motifs
  var alphabet = load(drawn_file(temple(), [("t", [path(1, 0, [:down, :down])])], motifs))
  expect alphabet.regrow("t", edit rng)
  t = alphabet.characters[0]
  expect t.strokes.last() == path(0, 0, [:right, :right])
  expect (t.joins.entry, t.joins.exit) == (Point { x: 0, y: 0 }, Point { x: 2, y: 0 })
}

test "with a least distance of 0, each new character still differs from the one before" {
  var rng = random.new(each(1..=5))
  var alphabet = grown_with(Style { ..plain(), min_distance: 0 }, equal_symbols(1), edit rng)
  for _ in 0..20 {
    before = alphabet.characters[0].strokes
    expect alphabet.regrow("0", edit rng)
    expect model.distance(before, alphabet.characters[0].strokes, []) >= 1
  }
}

test "with a least distance of 0, it needn't differ from any other" {
  var rng = random.new(1)
  nine = grown_with(one_cell(), equal_symbols(9), edit rng).to_json()
  var alphabet = Alphabet.from_json(nine.replace(`"min_distance":1`, `"min_distance":0`))
  expect alphabet.regrow("{each(0..9)}", edit rng)
  expect alphabet.most_similar(1)[0].distance == 0
}

// Nine characters take every drawing, and the last of them is the box, which is the largest.
fn lacking_the_box() -> Saved {
  var rng = random.new(1)
  nine = grown_with(one_cell(), equal_symbols(9), edit rng)
  drawn_file(
    one_cell(),
    nine.characters[..8].map(one => (one.symbol.name, one.strokes)),
    nine.motifs,
  )
}

test "a symbol keeps its character if the only other is larger than a rarer symbol's" {
  var saved = lacking_the_box(), rng = random.new(1)
  saved.characters[0].symbol.frequency = 2.0
  var alphabet = load(saved)
  expect not alphabet.regrow("0", edit rng) and alphabet.to_json() == json.encode(saved)
  expect alphabet.regrow("1", edit rng) and alphabet.characters[1].segments.size == 4
}

test "a rarer symbol of an earlier batch sets no limit" {
  var saved = lacking_the_box(), rng = random.new(1)
  saved.characters.reverse()
  saved.characters[7].symbol.frequency = 2.0
  var alphabet = load(saved)
  expect alphabet.regrow("0", edit rng) and alphabet.characters[7].segments.size == 4
}

test "a replacement may start from any motif" {
  motifs: List<List<Stroke>> = [
    [path(0, 0, [:down])],
    [path(0, 0, [:right])],
    [path(0, 0, [:down, :down])],
  ]

  hook = path(0, 0, [:down, :right, :up, :right, :down, :down])
  saved = drawn_file(plain(), [("a", [hook])], motifs)
  replacements = List.filled_by(20, seed => {
    var alphabet = load(saved), rng = random.new(seed)
    expect alphabet.regrow("a", edit rng)
    alphabet.characters[0].strokes
  })

  expect motifs.all(motif => replacements.has(motif))
}

test "an unknown name is refused, even if a shape has it, and uses no random numbers" {
  var rng = random.new(1), alphabet = grown_with(plain(), equal_symbols(each(0, 3)), edit rng)
  zho = Shape { name: "zho", kind: :sign, strokes: [path(0, 0, [:down_right])] }
  if each(false, true) { _ = alphabet.avoid([zho]) }
  before = alphabet
  var unused = copy rng
  expect alphabet.regrow("zho", edit rng) fails UnknownSymbol { name: "zho" }
  expect alphabet == before and rng.below(1 << 60) == unused.below(1 << 60)
}
