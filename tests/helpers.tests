// The strokes, styles and alphabets that more than one file of tests uses.
import json
import random
import ../alphabets {
  Alphabet, Direction, Grid, Habit, Motif, Move, Point, Shape, Stroke, Style, Symbol,
}
import ../demo/main { letters, styles }
import ../src/saving { Saved, SavedCharacter }
import ../stock

// A small count, for a test with generated inputs.
pub type Few = Int where 0 <= it <= 4

pub fn path(x: Int, y: Int, take moves: List<Move>) -> Stroke {
  Stroke { start: Point { x, y }, moves }
}

pub fn demo_styles() -> List<Style> { styles().map(((_, style)) => style) }

pub fn temple() -> Style { demo_style("Temple") }

pub fn seal() -> Style { demo_style("Seal") }

fn demo_style(title: Str) -> Style {
  (styles().first_where(((name, _)) => name == title) else panic("the demo has no {title}")).1
}

// Square strokes on 3 by 3, with the defaults.
pub fn plain() -> Style {
  Style { grid: Grid { columns: 3, rows: 3 }, strokes: stock.square }
}

// Each stroke is one segment, so the search can reach any figure of upright and level lines.
pub fn sticks() -> Style { Style { ..plain(), strokes: [[:down], [:right]] } }

// It has just nine drawings, of which the box is the largest.
pub fn one_cell() -> Style {
  Style { ..sticks(), grid: Grid { columns: 2, rows: 2 }, min_distance: 1 }
}

// Uprights and slants, with room for 30 distinct characters.
pub fn runes(take habits: List<Habit> = []) -> Style {
  Style {
    grid: Grid { columns: 3, rows: 4 },
    strokes: [[:down, :down], [:down_right], [:down_left], [:right]],
    habits,
    min_distance: 3,
    mirrors: [:left_right],
  }
}

// The demo's 26 letters.
pub fn english() -> List<Symbol> { letters() }

pub fn equally_frequent(names: [Text]) -> List<Symbol> {
  names.map(name => Symbol { name, frequency: 1.0 })
}

// They're named "0", "1" and so on.
pub fn equal_symbols(count: Size) -> List<Symbol> {
  equally_frequent(List.filled_by(count, i => "{i}"))
}

// Gives a new alphabet the shapes, and then one batch.
pub fn grown(style: Style, batch: [Symbol], seed: Int, shapes: [Shape] = []) -> Alphabet {
  var rng = random.new(seed)
  grown_with(style, batch, edit rng, shapes)
}

// This is for a test that goes on with the same stream of random numbers.
pub fn grown_with(
  style: Style,
  batch: [Symbol],
  edit rng: random.Rng,
  shapes: [Shape] = [],
) -> Alphabet {
  var alphabet = Alphabet.new(style, edit rng)
  _ = alphabet.avoid(shapes)
  _ = alphabet.extend(batch, edit rng)
  expect alphabet.characters.size == batch.size
  alphabet
}

pub fn is_flawless(alphabet: Alphabet) -> Bool {
  alphabet.clashes().is_empty() and alphabet.shortfalls().is_empty()
}

// Returns a file of characters that were drawn by hand. They're equally frequent, and have no batch
// numbers. The motifs only matter to a test that goes on to grow something.
pub fn drawn_file(
  style: Style,
  characters: [(Text, List<Stroke>)],
  motifs: [Motif] = [[path(0, 0, [:down])]],
) -> Saved {
  Saved {
    style,
    motifs,
    characters: characters.map(((name, strokes)) => SavedCharacter {
      symbol: Symbol { name, frequency: 1.0 },
      strokes,
    }),
  }
}

// Between these two, a test can edit a file by hand.
pub fn file_of(alphabet: Alphabet) -> Saved { json.decode<Saved>(alphabet.to_json()) }

pub fn load(file: Saved) -> Alphabet { Alphabet.from_json(json.encode(file)) }

// Returns what an earlier version saved for an alphabet of one batch.
pub fn without_batches(alphabet: Alphabet) -> Text { alphabet.to_json().replace(`,"batch":1`, "") }

// These two were saved by the version that had 183 ready-made shapes, and no batch numbers. The
// first is English in Seal from seed 138, with both lists given first.
pub const earlier_seal: [u8] = embed "earlier/seal_138.json"

// English in Temple from seed 1. The 13 commonest letters are one batch, and the rest are another.
pub const earlier_two_batches: [u8] = embed "earlier/temple_two_batches.json"

pub fn load_earlier(file: [u8]) -> Alphabet { Alphabet.from_json(file.utf8_lossy()) }

// The one stroke fits in only one position, so the random numbers don't matter.
pub fn one_character(name: Str, direction: Direction, take habits: List<Habit>) -> Alphabet {
  style = Style { grid: Grid { columns: 2, rows: 2 }, strokes: [[:down_right]], habits, direction }
  grown(style, equally_frequent([name]), 1)
}
