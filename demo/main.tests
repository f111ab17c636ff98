import alphabets { Move, Point, Stroke }
import codec
import json
import sha256
import ../src/model
import ../src/saving { Saved }
import ../tests/helpers { is_flawless, without_batches }

test "each style gives 26 letters with no shortfall or clash" {
  (title, style) = styles()[each(0..4)]
  var rng = random.new(each(1..=2))
  section = specimen(title, style, edit rng)
  expect section.count("<text ") == 26 and section.contains("Shortfalls: 0.")
  expect section.contains("signs: 0.")
}

test "with both lists, a seed grows and regrows the alphabets that it always has" {
  var saved = "", counts = List<Int>()
  for (_, style) in styles() {
    var rng = random.new(1), alphabet = Alphabet.new(style, edit rng), count = 0
    _ = alphabet.avoid(stock.latin_letters + stock.signs)
    _ = alphabet.extend(letters(), edit rng)
    for one in copy alphabet.characters { count += Int(alphabet.regrow(one.symbol.name, edit rng)) }
    counts.push(count)
    saved.add(alphabet.to_json())
  }

  expect counts == [22, 22, 22, 23]
  expect codec.hex(sha256.sha256(saved))
    == "92a88c6255550a94523fbfb92aa4387f8cba9772a13fd08c640b7c715505c824"
}

fn equal_letters() -> List<Symbol> { letters().map(symbol => Symbol { ..symbol, frequency: 1.0 }) }

// Regrows each symbol in turn for the seeds 1 to 10, and returns how many got a new character.
fn count_regrown(style: Style, batch: [Symbol]) -> Int {
  var count = 0
  for seed in 1..=10 {
    var rng = random.new(seed), alphabet = Alphabet.new(style, edit rng)
    _ = alphabet.avoid(stock.latin_letters + stock.signs)
    _ = alphabet.extend(batch, edit rng)
    for at, before in copy alphabet.characters {
      name = before.symbol.name
      if not alphabet.regrow(name, edit rng) { continue }
      count += 1
      after = alphabet.characters[at]
      expect model.distance(before.strokes, after.strokes, style.mirrors) >= style.min_distance
      expect alphabet.shortfalls().all(pair => pair.first != name and pair.second != name)
      expect alphabet.clashes().all(clash => clash.symbol != name)
      expect model.frequent_are_simpler(alphabet.characters)
    }
  }

  count
}

test "in each style, at least 255 of 260 characters can be regrown" {
  set_time_limit(120s)
  expect count_regrown(styles()[each(0..4)].1, equal_letters()) >= 255
}

// The commonest few have to stay small, and there are few small drawings.
test "with English frequencies, at least 215 of 260 can be, and their sizes stay in order" {
  set_time_limit(120s)
  expect count_regrown(styles()[each(0..4)].1, letters()) >= 215
}

test "regrowing mends the clashes with lists that came late, for at least 38 of 40 seeds" {
  set_time_limit(120s)
  plain = Style { grid: Grid { columns: 3, rows: 3 }, strokes: stock.square }
  var mended = 0
  for seed in 1..=40 {
    var rng = random.new(seed), alphabet = Alphabet.new(plain, edit rng)
    _ = alphabet.extend(equal_letters(), edit rng)
    before = alphabet.characters
    clashing = Set.of(alphabet.avoid(stock.latin_letters + stock.signs).map(clash => clash.symbol))
    expect not clashing.is_empty()
    for name in clashing { _ = alphabet.regrow(name, edit rng) }
    if is_flawless(alphabet) { mended += 1 }
    for at, one in before {
      expect clashing.has(one.symbol.name) or alphabet.characters[at] == one
    }
  }

  expect mended >= 38
}

// Adds b to z, all rarer than a, and returns for how many of 100 seeds a can then be regrown.
fn count_with_later_batch(take alphabet: Alphabet, edit rng: random.Rng) -> Int {
  _ = alphabet.extend(letters()[1..].map(symbol => Symbol { ..symbol, frequency: 0.5 }), edit rng)
  if each(false, true) { alphabet = Alphabet.from_json(alphabet.to_json()) }
  List.filled_by(100, i => i + 1).count(seed => {
    var attempt = copy alphabet, fresh = random.new(seed)
    attempt.regrow("a", edit fresh)
  })
}

test "a later batch of rarer symbols doesn't stop a character from being regrown" {
  var rng = random.new(1), alphabet = Alphabet.new(styles()[0].1, edit rng)
  _ = alphabet.extend([Symbol { name: "a", frequency: 1.0 }], edit rng)
  if each(false, true) { alphabet = Alphabet.from_json(without_batches(alphabet)) }

  expect count_with_later_batch(alphabet, edit rng) >= 95
}

// Grows English in Temple, and redraws one letter by hand in the saved file.
fn with_redrawn(name: Str, take stroke: Stroke, seed: Int) -> Alphabet {
  var rng = random.new(seed), alphabet = Alphabet.new(styles()[0].1, edit rng)
  _ = alphabet.extend(letters(), edit rng)
  var saved = json.decode<Saved>(alphabet.to_json())
  for edit one in saved.characters {
    if one.symbol.name == name { one.strokes = [stroke] }
  }

  Alphabet.from_json(json.encode(saved))
}

fn with_small_z(seed: Int) -> Alphabet {
  with_redrawn("z", Stroke { start: Point { x: 1, y: 0 }, moves: [:down, :down] }, seed)
}

fn regrow_afresh(edit alphabet: Alphabet, name: Str) -> Bool {
  var rng = random.new(1)
  alphabet.regrow(name, edit rng)
}

test "a rare letter that was redrawn too small is regrown in order, for at least 38 of 40 seeds" {
  set_time_limit(120s)
  var count = 0
  for seed in 1..=40 {
    var alphabet = with_small_z(seed)
    if not regrow_afresh(edit alphabet, "z") { continue }
    count += 1
    expect model.frequent_are_simpler(alphabet.characters)
  }

  expect count >= 38
}

test "a common letter that was redrawn too large is regrown in order, or not at all" {
  set_time_limit(120s)
  moves: List<Move> = [:right, :right, :down, :down, :down, :left, :left, :up, :up, :up]
  before = with_redrawn("e", Stroke { start: Point { x: 0, y: 0 }, moves }, each(1..=40))
  var alphabet = copy before
  is_new = regrow_afresh(edit alphabet, "e")
  expect if is_new { model.frequent_are_simpler(alphabet.characters) } else { alphabet == before }
}

test "where a redrawn letter leaves no size, another is still regrown in order with the rest" {
  set_time_limit(120s)
  var count = 0
  for seed in 1..=40 {
    var alphabet = with_small_z(seed)
    if not regrow_afresh(edit alphabet, "m") { continue }
    count += 1
    expect model.frequent_are_simpler(alphabet.characters.filter(one => one.symbol.name != "z"))
    expect seed != 1 or alphabet.get("m")?.segments.size == 8
  }

  expect count >= 38
}
