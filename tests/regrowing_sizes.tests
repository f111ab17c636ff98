// Which sizes regrowing allows: first the ordinary rule, then the exception for characters that
// were redrawn by hand, and last the one for earlier files, which have no batch numbers.
import json
import random
import ../alphabets { Alphabet, Character, Grid, Move, Point, Stroke, Style, Symbol }
import ../src/model
import ../src/saving { Saved, SavedCharacter }
import ../stock
import ./helpers {
  Few, drawn_file, earlier_two_batches, english, equal_symbols, equally_frequent, file_of, grown,
  grown_with, load, load_earlier, one_cell, path, plain, temple, without_batches,
}

// Nine characters take every drawing, and the last of them is the box, which is the largest.
fn lacking_the_box() -> Saved {
  nine = grown(one_cell(), equal_symbols(9), 1)
  drawn_file(
    one_cell(),
    nine.characters[..8].map(one => (one.symbol.name, one.strokes)),
    nine.motifs,
  )
}

// The symbol "0" comes last, is the most frequent, and has the given number. The rest are batch 1.
fn with_commonest_in(batch: Int) -> Alphabet {
  var saved = lacking_the_box()
  saved.characters.reverse()
  for edit one in saved.characters { one.batch = 1 }
  saved.characters[7].symbol.frequency = 2.0
  saved.characters[7].batch = batch
  load(saved)
}

test "a rarer symbol of the same batch sets a limit" {
  var alphabet = with_commonest_in(1), rng = random.new(1)
  expect not alphabet.regrow("0", edit rng)
}

test "a rarer symbol of an earlier batch sets no limit" {
  var alphabet = with_commonest_in(2), rng = random.new(1)
  expect alphabet.regrow("0", edit rng) and alphabet.characters[7].segments.size == 4
}

// All of b to z, and all rarer than a.
fn rarer_letters() -> List<Symbol> {
  english()[1..].map(symbol => Symbol { ..symbol, frequency: 0.5 })
}

// Returns for how many of the seeds 1 to 100 a can be regrown.
fn count_regrowing_a(alphabet: Alphabet) -> Int {
  List.filled_by(100, i => i + 1).count(seed => {
    var attempt = copy alphabet, fresh = random.new(seed)
    attempt.regrow("a", edit fresh)
  })
}

test "a later batch of rarer symbols doesn't stop a character from being regrown" {
  var rng = random.new(1), alphabet = grown_with(temple(), equally_frequent(["a"]), edit rng)
  if each(false, true) { alphabet = Alphabet.from_json(without_batches(alphabet)) }
  _ = alphabet.extend(rarer_letters(), edit rng)
  if each(false, true) { alphabet = Alphabet.from_json(alphabet.to_json()) }
  expect count_regrowing_a(alphabet) >= 95
}

// Only the order of a batch's own frequencies decides what it grows. So if one batch limited the
// sizes in another, lifting all of a batch's frequencies would change what's regrown.
test "no batch limits the sizes in another, however their frequencies compare" (
  sizes: [Few; 3],
  lifts: [Few; 3],
  seed: Int,
) {
  expect regrown_with_lifts(sizes, lifts, seed) == regrown_with_lifts(sizes, [0, 4, 8], seed)
}

// Grows three batches, saving and loading at random, and then regrows each character in turn.
fn regrown_with_lifts(sizes: [Few], lifts: [Int], seed: Int) -> List<List<Stroke>> {
  var rng = random.new(seed), alphabet = Alphabet.new(plain(), edit rng)
  for number, size in sizes {
    batch = List.filled_by(size, i => Symbol {
      name: "{number}.{i}",
      frequency: F64(lifts[number] + rng.below(3)),
    })

    _ = alphabet.extend(batch, edit rng)
    if rng.below(2) == 0 { alphabet = Alphabet.from_json(alphabet.to_json()) }
  }

  for one in copy alphabet.characters { _ = alphabet.regrow(one.symbol.name, edit rng) }
  alphabet.characters.map(one => one.strokes)
}

// Redraws one character by hand in the saved file.
fn with_redrawn(alphabet: Alphabet, name: Str, stroke: Stroke) -> Alphabet {
  var file = file_of(alphabet)
  for edit one in file.characters {
    if one.symbol.name == name { one.strokes = [stroke] }
  }

  load(file)
}

fn with_small_z(seed: Int) -> Alphabet {
  with_redrawn(grown(temple(), english(), seed), "z", path(1, 0, [:down, :down]))
}

fn temple_border() -> Stroke {
  path(0, 0, [:right, :right, :down, :down, :down, :left, :left, :up, :up, :up])
}

fn regrow_afresh(edit alphabet: Alphabet, name: Str) -> Bool {
  var rng = random.new(1)
  alphabet.regrow(name, edit rng)
}

test "a rare letter that was redrawn too small is regrown in order, for at least 38 of 40 seeds" {
  set_time_limit(120s)
  var count = 0
  for seed in 1..=40 {
    var alphabet = with_small_z(seed)
    if not regrow_afresh(edit alphabet, "z") { continue }
    count += 1
    expect model.frequent_are_simpler(alphabet.characters)
  }

  expect count >= 38
}

test "a common letter that was redrawn too large is regrown in order, or not at all" {
  set_time_limit(120s)
  before = with_redrawn(grown(temple(), english(), each(1..=40)), "e", temple_border())
  var alphabet = copy before
  is_new = regrow_afresh(edit alphabet, "e")
  expect if is_new { model.frequent_are_simpler(alphabet.characters) } else { alphabet == before }
}

test "where a redrawn letter leaves no size, another is still regrown in order with the rest" {
  set_time_limit(120s)
  var count = 0
  for seed in 1..=40 {
    var alphabet = with_small_z(seed)
    if not regrow_afresh(edit alphabet, "m") { continue }
    count += 1
    expect model.frequent_are_simpler(alphabet.characters.filter(one => one.symbol.name != "z"))
    expect seed != 1 or alphabet.get("m")?.segments.size == 8
  }

  expect count >= 38
}

test "a size that the style can't draw still counts as a size that's left" {
  var alphabet = with_redrawn(with_small_z(1), "e", temple_border()), rng = random.new(1)
  expect not alphabet.regrow("e", edit rng)
  expect alphabet.regrow("z", edit rng) and alphabet.get("z")?.segments.size == 10
  expect alphabet.regrow("e", edit rng) and alphabet.get("e")?.segments.size == 5
}

type HandEdit = redraw | add | remove | move

test "after any edits by hand, a regrown character is in order with its batch if any size is" (
  edits: [HandEdit; 4],
  seed: Int,
) {
  style = Style { grid: Grid { columns: 4, rows: 4 }, strokes: stock.square }
  var rng = random.new(seed), alphabet = Alphabet.new(style, edit rng)

  // A symbol's name begins with its batch's.
  for batch in ["a", "b"] {
    symbols = List.filled_by(4, i => Symbol { name: "{batch}{i}", frequency: F64(rng.below(4)) })
    _ = alphabet.extend(symbols, edit rng)
  }

  var saved = file_of(alphabet)
  for number, change in edits {
    edit_by_hand(edit saved.characters, change, number, edit rng)
  }

  before = load(saved)
  for at, one in before.characters {
    alphabet = copy before
    if not alphabet.regrow(one.symbol.name, edit rng) { continue }
    size = alphabet.characters[at].segments.size
    batch = before.characters.filter(other => other.symbol.name[0] == one.symbol.name[0])
    has_room = batch.any(like => batch.all(other => is_in_order(one, like.segments.size, other)))
    for other in batch {
      if has_room or is_in_order(one, one.segments.size, other) {
        expect is_in_order(one, size, other)
      }
    }
  }
}

fn edit_by_hand(
  edit characters: List<SavedCharacter>,
  change: HandEdit,
  number: Int,
  edit rng: random.Rng,
) {
  at = rng.below(characters.size)
  to = rng.below(characters.size)
  border = [Move.right, :down, :left, :up].flat_map(move => List.filled(3, move))
  strokes: List<Stroke> = [
    Stroke { start: Point { x: 0, y: 0 }, moves: border[..rng.between(1, 12)] },
  ]
  match change {
    :redraw => characters[at].strokes = strokes
    :add => {
      name = "{characters[at].symbol.name}+{number}"
      symbol = Symbol { name, frequency: F64(rng.below(4)) }
      characters.insert(to, SavedCharacter { ..characters[at], symbol, strokes })
    }
    :remove => _ = characters.remove(at)
    :move => characters.swap(at, to)
  }
}

// Whether `one` would be in order with `other` at this size.
fn is_in_order(one: Character, size: Int, other: Character) -> Bool {
  (one.symbol.frequency <= other.symbol.frequency or size <= other.segments.size)
    and (other.symbol.frequency <= one.symbol.frequency or other.segments.size <= size)
}

test "with no numbers, a symbol keeps its character if the only other is larger than a rarer one's" {
  var saved = lacking_the_box(), rng = random.new(1)
  saved.characters[0].symbol.frequency = 2.0
  var alphabet = load(saved)
  expect not alphabet.regrow("0", edit rng) and alphabet.to_json() == json.encode(saved)
  expect alphabet.regrow("1", edit rng) and alphabet.characters[1].segments.size == 4
}

test "with no numbers, a rarer symbol from before a rise in frequency sets no limit" {
  var saved = lacking_the_box(), rng = random.new(1)
  saved.characters.reverse()
  saved.characters[7].symbol.frequency = 2.0
  var alphabet = load(saved)
  expect alphabet.regrow("0", edit rng) and alphabet.characters[7].segments.size == 4
}

test "with no numbers, a later batch can stop regrowing, until the two are numbered by hand" {
  set_time_limit(120s)
  var rng = random.new(1), alphabet = grown_with(temple(), equally_frequent(["a"]), edit rng)
  _ = alphabet.extend(rarer_letters(), edit rng)
  var file = file_of(alphabet)
  for edit one in file.characters { one.batch = none }
  expect count_regrowing_a(load(file)) == 0
  for edit one in file.characters {
    one.batch = if one.symbol.name == "a" { 7 } else { -3 }
  }

  expect count_regrowing_a(load(file)) == 100
}

test "regrowing every character of an earlier file leaves each of its batches in order" {
  var alphabet = load_earlier(earlier_two_batches), rng = random.new(each(1..=5)), count = 0
  expect alphabet.to_json().bytes == earlier_two_batches.trim()
  for one in copy alphabet.characters {
    if alphabet.regrow(one.symbol.name, edit rng) { count += 1 }
  }

  expect count >= 20
  expect model.frequent_are_simpler(alphabet.characters[..13])
  expect model.frequent_are_simpler(alphabet.characters[13..])
}

test "an earlier file's characters stay without numbers, and an empty batch uses up none" {
  var alphabet = load_earlier(earlier_two_batches), rng = random.new(1)
  _ = alphabet.extend([], edit rng)
  _ = alphabet.extend(equally_frequent(["ng"]), edit rng)
  expect alphabet.regrow("z", edit rng)
  expect alphabet.to_json().count(`"batch"`) == 1
  expect file_of(alphabet).characters.first_where(one => one.symbol.name == "ng")?.batch == 1
}
