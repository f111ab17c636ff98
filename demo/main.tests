import alphabets { Move, Point, Shape, Stroke }
import codec
import json
import sha256
import ../src/model
import ../src/saving { Saved }

test "each style gives 26 letters with no shortfall or clash" {
  (title, style) = styles()[each(0..4)]
  var rng = random.new(each(1..=2))
  section = specimen(title, style, edit rng)
  expect section.count("<text ") == 26 and section.contains("Shortfalls: 0.")
  expect section.contains("signs: 0.")
}

test "in each style, at least 38 of 40 seeds give no shortfall" {
  set_time_limit(120s)
  (_, style) = styles()[each(0..4)]
  var distinct = 0
  for seed in 1..=40 {
    var rng = random.new(seed), alphabet = Alphabet.new(style, edit rng)
    if alphabet.extend(letters(), edit rng).is_empty() { distinct += 1 }
  }

  expect distinct >= 38
}

fn sign(name: Str, take moves: List<Move>) -> Shape {
  Shape { name, kind: :sign, strokes: [Stroke { start: Point { x: 0, y: 0 }, moves }] }
}

fn box() -> Shape { sign("box", [:right, :down, :left, :up]) }

// Returns an alphabet for each seed from 1 to `count`.
fn grown_avoiding(shapes: [Shape], style: Style, count: Size) -> List<Alphabet> {
  List.filled_by(count, i => {
    var rng = random.new(i + 1), alphabet = Alphabet.new(style, edit rng)
    _ = alphabet.avoid(shapes)
    _ = alphabet.extend(letters(), edit rng)
    alphabet
  })
}

fn is_flawless(alphabet: Alphabet) -> Bool {
  alphabet.clashes().is_empty() and alphabet.shortfalls().is_empty()
}

test "with both lists, no character has a swastika, and at least 38 of 40 seeds are flawless" {
  set_time_limit(120s)
  small = Style { grid: Grid { columns: 3, rows: 3 }, strokes: stock.square }
  style = each(styles().map(((_, one)) => one) + [small])
  grown = grown_avoiding(stock.latin_letters + stock.signs, style, 40)
  expect grown.count(is_flawless) >= 38
  expect not grown.any(alphabet => alphabet.characters.any(one => model.has_swastika(one.strokes)))
}

test "in Seal, at least 36 of 40 seeds keep a box out with no shortfall" {
  set_time_limit(120s)
  (_, seal) = styles()[3]
  expect grown_avoiding([box()], seal, 40).count(is_flawless) >= 36
}

test "Temple's headline is reported as a sign, and a box is still kept out" {
  set_time_limit(120s)
  (_, temple) = styles()[0]
  grown = grown_avoiding([sign("bar", [:right, :right]), box()], temple, 10)
  for alphabet in grown {
    expect alphabet.clashes().count(clash => clash.shape == "bar") == 26
  }

  expect grown.count(alphabet => alphabet.clashes().size == 26 and alphabet.shortfalls().is_empty())
    >= 9
}

// Returns what an earlier version saved for an alphabet of one batch.
fn without_batches(alphabet: Alphabet) -> Text { alphabet.to_json().replace(`,"batch":1`, "") }

// The digest is of what the version before shapes saved.
test "with no shapes, a seed grows the alphabet that it did before there were any" {
  var saved = "", rng = random.new(1)
  for (_, style) in styles() {
    var alphabet = Alphabet.new(style, edit rng)
    _ = alphabet.extend(letters(), edit rng)
    saved.add(without_batches(alphabet))
  }

  expect codec.hex(sha256.sha256(saved))
    == "93804e80f55a424bc7db50245ab61608aebe73398704c5bd444eee0dac1ae61a"
}

test "with both lists, a seed grows and regrows the alphabets that it always has" {
  var saved = "", counts = List<Int>()
  for (_, style) in styles() {
    var rng = random.new(1), alphabet = Alphabet.new(style, edit rng), count = 0
    _ = alphabet.avoid(stock.latin_letters + stock.signs)
    _ = alphabet.extend(letters(), edit rng)
    for one in copy alphabet.characters { count += Int(alphabet.regrow(one.symbol.name, edit rng)) }
    counts.push(count)
    saved.add(alphabet.to_json())
  }

  expect counts == [22, 22, 22, 23]
  expect codec.hex(sha256.sha256(saved))
    == "92a88c6255550a94523fbfb92aa4387f8cba9772a13fd08c640b7c715505c824"
}

fn equal_letters() -> List<Symbol> { letters().map(symbol => Symbol { ..symbol, frequency: 1.0 }) }

// Regrows each symbol in turn for the seeds 1 to 10, and returns how many got a new character.
fn count_regrown(style: Style, batch: [Symbol]) -> Int {
  var count = 0
  for seed in 1..=10 {
    var rng = random.new(seed), alphabet = Alphabet.new(style, edit rng)
    _ = alphabet.avoid(stock.latin_letters + stock.signs)
    _ = alphabet.extend(batch, edit rng)
    for at, before in copy alphabet.characters {
      name = before.symbol.name
      if not alphabet.regrow(name, edit rng) { continue }
      count += 1
      after = alphabet.characters[at]
      expect model.distance(before.strokes, after.strokes, style.mirrors) >= style.min_distance
      expect alphabet.shortfalls().all(pair => pair.first != name and pair.second != name)
      expect alphabet.clashes().all(clash => clash.symbol != name)
      expect model.frequent_are_simpler(alphabet.characters)
    }
  }

  count
}

test "in each style, at least 255 of 260 characters can be regrown" {
  set_time_limit(120s)
  expect count_regrown(styles()[each(0..4)].1, equal_letters()) >= 255
}

// The commonest few have to stay small, and there are few small drawings.
test "with English frequencies, at least 215 of 260 can be, and their sizes stay in order" {
  set_time_limit(120s)
  expect count_regrown(styles()[each(0..4)].1, letters()) >= 215
}

test "regrowing mends the clashes with lists that came late, for at least 38 of 40 seeds" {
  set_time_limit(120s)
  plain = Style { grid: Grid { columns: 3, rows: 3 }, strokes: stock.square }
  var mended = 0
  for seed in 1..=40 {
    var rng = random.new(seed), alphabet = Alphabet.new(plain, edit rng)
    _ = alphabet.extend(equal_letters(), edit rng)
    before = alphabet.characters
    clashing = Set.of(alphabet.avoid(stock.latin_letters + stock.signs).map(clash => clash.symbol))
    expect not clashing.is_empty()
    for name in clashing { _ = alphabet.regrow(name, edit rng) }
    if is_flawless(alphabet) { mended += 1 }
    for at, one in before {
      expect clashing.has(one.symbol.name) or alphabet.characters[at] == one
    }
  }

  expect mended >= 38
}

// Adds b to z, all rarer than a, and returns for how many of 100 seeds a can then be regrown.
fn count_with_later_batch(take alphabet: Alphabet, edit rng: random.Rng) -> Int {
  _ = alphabet.extend(letters()[1..].map(symbol => Symbol { ..symbol, frequency: 0.5 }), edit rng)
  if each(false, true) { alphabet = Alphabet.from_json(alphabet.to_json()) }
  List.filled_by(100, i => i + 1).count(seed => {
    var attempt = copy alphabet, fresh = random.new(seed)
    attempt.regrow("a", edit fresh)
  })
}

test "a later batch of rarer symbols doesn't stop a character from being regrown" {
  var rng = random.new(1), alphabet = Alphabet.new(styles()[0].1, edit rng)
  _ = alphabet.extend([Symbol { name: "a", frequency: 1.0 }], edit rng)
  if each(false, true) { alphabet = Alphabet.from_json(without_batches(alphabet)) }

  expect count_with_later_batch(alphabet, edit rng) >= 95
}

// Grows English in Temple, and redraws one letter by hand in the saved file.
fn with_redrawn(name: Str, take stroke: Stroke, seed: Int) -> Alphabet {
  var rng = random.new(seed), alphabet = Alphabet.new(styles()[0].1, edit rng)
  _ = alphabet.extend(letters(), edit rng)
  var saved = json.decode<Saved>(alphabet.to_json())
  for edit one in saved.characters {
    if one.symbol.name == name { one.strokes = [stroke] }
  }

  Alphabet.from_json(json.encode(saved))
}

fn with_small_z(seed: Int) -> Alphabet {
  with_redrawn("z", Stroke { start: Point { x: 1, y: 0 }, moves: [:down, :down] }, seed)
}

fn regrow_afresh(edit alphabet: Alphabet, name: Str) -> Bool {
  var rng = random.new(1)
  alphabet.regrow(name, edit rng)
}

test "a rare letter that was redrawn too small is regrown in order, for at least 38 of 40 seeds" {
  set_time_limit(120s)
  var count = 0
  for seed in 1..=40 {
    var alphabet = with_small_z(seed)
    if not regrow_afresh(edit alphabet, "z") { continue }
    count += 1
    expect model.frequent_are_simpler(alphabet.characters)
  }

  expect count >= 38
}

test "a common letter that was redrawn too large is regrown in order, or not at all" {
  set_time_limit(120s)
  moves: List<Move> = [:right, :right, :down, :down, :down, :left, :left, :up, :up, :up]
  before = with_redrawn("e", Stroke { start: Point { x: 0, y: 0 }, moves }, each(1..=40))
  var alphabet = copy before
  is_new = regrow_afresh(edit alphabet, "e")
  expect if is_new { model.frequent_are_simpler(alphabet.characters) } else { alphabet == before }
}

test "where a redrawn letter leaves no size, another is still regrown in order with the rest" {
  set_time_limit(120s)
  var count = 0
  for seed in 1..=40 {
    var alphabet = with_small_z(seed)
    if not regrow_afresh(edit alphabet, "m") { continue }
    count += 1
    expect model.frequent_are_simpler(alphabet.characters.filter(one => one.symbol.name != "z"))
    expect seed != 1 or alphabet.get("m")?.segments.size == 8
  }

  expect count >= 38
}
