// Grows alphabets a batch at a time, with no shapes to avoid.
import codec
import random
import sha256
import ../alphabets { Alphabet, Grid, Pair, Style, Symbol }
import ./helpers { demo_styles, english, grown, one_cell, runes, without_batches }

// The frequencies are out of order, and some of them tie.
fn symbols(prefix: Str, count: Size) -> List<Symbol> {
  List.filled_by(count, i => Symbol { name: "{prefix}{i}", frequency: F64(i * 7 % 11) })
}

test "a later batch keeps its distance from the first, and leaves it as it was" {
  first = grown(runes(), symbols("s", 20), 1)
  var alphabet = copy first, rng = random.new(2)
  expect alphabet.extend(symbols("later", 10), edit rng).is_empty()
  expect alphabet.characters.size == 30 and alphabet.characters[..20] == first.characters
  expect alphabet.shortfalls().is_empty() and alphabet.most_similar(1)[0].distance == 3
  expect alphabet.get("later3")?.symbol.name == "later3" and alphabet.get("later10") is none
}

test "a grid that's too small still gives each symbol a character, and reports the shortfall" {
  style = Style { grid: Grid { columns: 2, rows: 2 }, strokes: [[:down]] }
  var rng = random.new(1), alphabet = Alphabet.new(style, edit rng)
  expect alphabet.extend(symbols("s", 2), edit rng)
    == [Pair { first: "s1", second: "s0", distance: 0, mirror: none }]
}

test "when the shapes run out, it's the rare symbols that share one" {
  alphabet = grown(one_cell(), symbols("s", 12), each(1..=3))
  common = alphabet.characters[..4].map(character => character.symbol.name)
  expect not alphabet.shortfalls().is_empty()
  expect not alphabet.shortfalls().any(pair => common.has(pair.first))
}

test "a distance that no grid could give is a shortfall of every pair" {
  expect grown(Style { ..runes(), min_distance: 1 << 56 }, symbols("s", 4), 1).shortfalls().size
    == 6
}

test "a bad batch is refused, and changes nothing" {
  var alphabet = grown(runes(), symbols("s", 2), 1), rng = random.new(2)
  fine = Symbol { name: "x", frequency: 0.0 }
  expect alphabet.extend([fine, fine], edit rng) fails :repeated("x")
  expect alphabet.extend([fine, Symbol { ..fine, name: "s0" }], edit rng) fails :repeated("s0")
  odd = Symbol { name: "y", frequency: each(-1.0, 0.0 / 0.0, F64.infinity()) }
  expect alphabet.extend([fine, odd], edit rng) fails :bad_frequency("y")
  expect alphabet == grown(runes(), symbols("s", 2), 1)
}

test "the random numbers decide the alphabet" {
  expect grown(runes(), symbols("s", 10), 1) == grown(runes(), symbols("s", 10), 1)
  expect grown(runes(), symbols("s", 10), 1).characters
    != grown(runes(), symbols("s", 10), 2).characters
}

test "in each demo style, at least 38 of 40 seeds give no shortfall" {
  set_time_limit(120s)
  style = each(demo_styles())
  var distinct = 0
  for seed in 1..=40 {
    var rng = random.new(seed), alphabet = Alphabet.new(style, edit rng)
    if alphabet.extend(english(), edit rng).is_empty() { distinct += 1 }
  }

  expect distinct >= 38
}

// The digest is of what the version before shapes saved.
test "with no shapes, a seed grows the alphabet that it did before there were any" {
  var saved = "", rng = random.new(1)
  for style in demo_styles() {
    var alphabet = Alphabet.new(style, edit rng)
    _ = alphabet.extend(english(), edit rng)
    saved.add(without_batches(alphabet))
  }

  expect codec.hex(sha256.sha256(saved))
    == "93804e80f55a424bc7db50245ab61608aebe73398704c5bd444eee0dac1ae61a"
}
