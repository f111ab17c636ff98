// What regrowing finds, and how often, in alphabets that were grown, loaded or drawn by hand. Which
// sizes it allows is in regrowing_sizes.tests, and rules.tests regrows in generated styles.
import codec
import random
import sha256
import ../alphabets { Alphabet, Pair, Point, Shape, Stroke, Style, Symbol, UnknownSymbol }
import ../src/model
import ../stock
import ../svg
import ./helpers {
  demo_styles, drawn_file, earlier_seal, english, equal_symbols, grown_with, is_flawless, load,
  load_earlier, one_cell, path, plain, temple,
}
import ./saving { small_file }

fn with_twins(edit rng: random.Rng) -> Alphabet {
  ell = path(0, 0, [:down, :down, :right])
  box = path(0, 0, [:right, :down, :left, :up])
  motifs = Alphabet.new(plain(), edit rng).motifs
  load(drawn_file(plain(), [("a", [ell]), ("b", [ell]), ("c", [box])], motifs))
}

test "regrowing one of two twins mends their shortfall, and alters nothing else" {
  var rng = random.new(each(1..=5))
  before = with_twins(edit rng)
  expect before.shortfalls() == [Pair { first: "a", second: "b", distance: 0, mirror: none }]

  var alphabet = copy before, again = copy before, same_rng = copy rng
  expect alphabet.regrow("b", edit rng)
  expect alphabet.shortfalls().is_empty()
  expect alphabet.characters.map(one => one.symbol) == before.characters.map(one => one.symbol)
  expect alphabet.get("a") == before.get("a") and alphabet.get("c") == before.get("c")
  expect Alphabet.from_json(alphabet.to_json()) == alphabet
  expect again.regrow("b", edit same_rng) and again == alphabet
}

test "charts and writing show the new character" {
  var rng = random.new(1)
  before = with_twins(edit rng)
  var alphabet = copy before
  expect alphabet.regrow("b", edit rng)
  expect svg.chart(alphabet) != svg.chart(before)
  expect svg.writing(alphabet, [["b"]]).contains(svg.path_data(alphabet.characters[1].strokes))
  expect svg.writing(alphabet, [["a", "c"]]) == svg.writing(before, [["a", "c"]])
}

test "the one drawing that's left is found, and the replaced one is forgotten" {
  var rng = random.new(each(1..=2)), alphabet = grown_with(one_cell(), equal_symbols(8), edit rng)
  rng = random.new(each(1..=10))
  before = alphabet.characters
  expect alphabet.shortfalls().is_empty() and alphabet.regrow("0", edit rng)
  expect before.all(one => model.distance(one.strokes, alphabet.characters[0].strokes, []) >= 1)
  expect alphabet.regrow("0", edit rng)
  expect Set.of(alphabet.characters[0].segments) == Set.of(before[0].segments)
}

test "with every drawing taken, regrowing finds nothing and changes nothing" {
  var rng = random.new(each(1..=2)), alphabet = grown_with(one_cell(), equal_symbols(9), edit rng)
  saved = alphabet.to_json()
  expect not alphabet.regrow("{each(0..9)}", edit rng)
  expect alphabet.to_json() == saved
}

test "regrowing finds nothing if the headline is a sign, and the clashes are still reported" {
  var rng = random.new(1), alphabet = grown_with(temple(), equal_symbols(3), edit rng)
  bar = Shape { name: "bar", kind: :sign, strokes: [path(0, 0, [:right, :right])] }
  clashes = alphabet.avoid([bar])
  before = alphabet
  expect not alphabet.regrow("{each(0..3)}", edit rng)
  expect clashes.size == 3 and alphabet.clashes() == clashes and alphabet == before
}

test "a character that was drawn without its headline is regrown with one" {
  var rng = random.new(each(1..=5))
  motifs = Alphabet.new(temple(), edit rng).motifs
  var alphabet = load(drawn_file(temple(), [("t", [path(1, 0, [:down, :down])])], motifs))
  expect alphabet.regrow("t", edit rng)
  t = alphabet.characters[0]
  expect t.strokes.last() == path(0, 0, [:right, :right])
  expect (t.joins.entry, t.joins.exit) == (Point { x: 0, y: 0 }, Point { x: 2, y: 0 })
}

test "with a least distance of 0, each new character still differs from the one before" {
  var rng = random.new(each(1..=5))
  var alphabet = grown_with(Style { ..plain(), min_distance: 0 }, equal_symbols(1), edit rng)
  for _ in 0..20 {
    before = alphabet.characters[0].strokes
    expect alphabet.regrow("0", edit rng)
    expect model.distance(before, alphabet.characters[0].strokes, []) >= 1
  }
}

test "with a least distance of 0, it needn't differ from any other" {
  var rng = random.new(1)
  nine = grown_with(one_cell(), equal_symbols(9), edit rng).to_json()
  var alphabet = Alphabet.from_json(nine.replace(`"min_distance":1`, `"min_distance":0`))
  expect alphabet.regrow("{each(0..9)}", edit rng)
  expect alphabet.most_similar(1)[0].distance == 0
}

test "a replacement may start from any motif" {
  motifs: List<List<Stroke>> = [
    [path(0, 0, [:down])],
    [path(0, 0, [:right])],
    [path(0, 0, [:down, :down])],
  ]

  hook = path(0, 0, [:down, :right, :up, :right, :down, :down])
  saved = drawn_file(plain(), [("a", [hook])], motifs)
  replacements = List.filled_by(20, seed => {
    var alphabet = load(saved), rng = random.new(seed)
    expect alphabet.regrow("a", edit rng)
    alphabet.characters[0].strokes
  })

  expect motifs.all(motif => replacements.has(motif))
}

test "an unknown name is refused, even if a shape has it, and uses no random numbers" {
  var rng = random.new(1), alphabet = grown_with(plain(), equal_symbols(each(0, 3)), edit rng)
  zho = Shape { name: "zho", kind: :sign, strokes: [path(0, 0, [:down_right])] }
  if each(false, true) { _ = alphabet.avoid([zho]) }
  before = alphabet
  var unused = copy rng
  expect alphabet.regrow("zho", edit rng) fails UnknownSymbol { name: "zho" }
  expect alphabet == before and rng.below(1 << 60) == unused.below(1 << 60)
}

test "a saved character can be regrown, and the new one is saved" {
  var alphabet = Alphabet.from_json(small_file()), rng = random.new(1)
  expect alphabet.regrow("e", edit rng)
  expect alphabet.to_json() != small_file() and Alphabet.from_json(alphabet.to_json()) == alphabet
}

test "with both lists, a seed grows and regrows the alphabets that it always has" {
  var saved = "", counts = List<Int>()
  for style in demo_styles() {
    var rng = random.new(1), count = 0
    var alphabet = grown_with(style, english(), edit rng, stock.latin_letters + stock.signs)
    for one in copy alphabet.characters { count += Int(alphabet.regrow(one.symbol.name, edit rng)) }
    counts.push(count)
    saved.add(alphabet.to_json())
  }

  expect counts == [22, 22, 22, 23]
  expect codec.hex(sha256.sha256(saved))
    == "92a88c6255550a94523fbfb92aa4387f8cba9772a13fd08c640b7c715505c824"
}

fn equal_letters() -> List<Symbol> { english().map(symbol => Symbol { ..symbol, frequency: 1.0 }) }

// Regrows each symbol in turn for the seeds 1 to 10, and returns how many got a new character.
fn count_regrown(style: Style, batch: [Symbol]) -> Int {
  var count = 0
  for seed in 1..=10 {
    var rng = random.new(seed)
    var alphabet = grown_with(style, batch, edit rng, stock.latin_letters + stock.signs)
    for at, before in copy alphabet.characters {
      name = before.symbol.name
      if not alphabet.regrow(name, edit rng) { continue }
      count += 1
      after = alphabet.characters[at]
      expect model.distance(before.strokes, after.strokes, style.mirrors) >= style.min_distance
      expect alphabet.shortfalls().all(pair => pair.first != name and pair.second != name)
      expect alphabet.clashes().all(clash => clash.symbol != name)
      expect model.frequent_are_simpler(alphabet.characters)
    }
  }

  count
}

test "in each demo style, at least 255 of 260 characters can be regrown" {
  set_time_limit(120s)
  expect count_regrown(each(demo_styles()), equal_letters()) >= 255
}

// The commonest few have to stay small, and there are few small drawings.
test "with English frequencies, at least 215 of 260 can be, and their sizes stay in order" {
  set_time_limit(120s)
  expect count_regrown(each(demo_styles()), english()) >= 215
}

test "regrowing mends the clashes with lists that came late, for at least 38 of 40 seeds" {
  set_time_limit(120s)
  var mended = 0
  for seed in 1..=40 {
    var rng = random.new(seed), alphabet = grown_with(plain(), equal_letters(), edit rng)
    before = alphabet.characters
    clashing = Set.of(alphabet.avoid(stock.latin_letters + stock.signs).map(clash => clash.symbol))
    expect not clashing.is_empty()
    for name in clashing { _ = alphabet.regrow(name, edit rng) }
    if is_flawless(alphabet) { mended += 1 }
    for at, one in before {
      expect clashing.has(one.symbol.name) or alphabet.characters[at] == one
    }
  }

  expect mended >= 38
}

test "the newer shapes find the swastika in an earlier file, and regrowing mends it" {
  var alphabet = load_earlier(earlier_seal), rng = random.new(each(1..=5))
  missing = (stock.latin_letters + stock.signs).filter(shape => not alphabet.shapes.has(shape))

  // Seal has a mirror, so it's found turning each way.
  expect alphabet.avoid(missing).map(clash => (clash.symbol, clash.shape))
    == [("g", "right-facing swastika 1121"), ("g", "left-facing swastika 1121")]
  expect alphabet.regrow("g", edit rng) and alphabet.clashes().is_empty()
  expect not alphabet.characters.any(one => model.has_swastika(one.strokes))
}
