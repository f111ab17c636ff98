// Grows a family of invented characters from shared stroke habits.
//
//     var rng = random.new(7)
//     var alphabet = Alphabet.new(style, edit rng)
//     shortfalls = alphabet.extend([Symbol { name: "e", frequency: 12.7 }], edit rng)
//     for character in alphabet.characters { draw(character.strokes) }

pub module

import json
import random { Rng }
import ./src/batches { BatchNumber, is_one_batch, keeps_order, suits_batch, unused_number }
import ./src/characters {
  assign, character_of, frequent_are_simpler, have_own_names, is_most_frequent_first,
}
import ./src/clashes { are_the_clashes, find_clashes }
import ./src/geometry
import ./src/growth { grow_drawings }
import ./src/likeness
import ./src/lines { traces }
import ./src/motifs { grow_motifs }
import ./src/pairs {
  are_the_closest, are_the_shortfalls, can_compare, find_most_similar, find_shortfalls, outlines_of,
}
import ./src/pen { joins_of }
import ./src/regrowth { may_replace, regrown }
import ./src/rules { are_valid_motifs, is_clean, is_well_drawn }
import ./src/saving { Saved, SavedCharacter, is_sound, read_saved }
import ./src/shapes { add_names, are_valid_shapes, check_shapes }
import ./src/strokes
import ./src/style { check_style, is_valid_style }

pub type Coordinate = geometry.Coordinate

pub type MotifCount = style.MotifCount

// What you supply.
pub type Symbol = characters.Symbol
pub type Style = style.Style
pub type Grid = geometry.Grid
pub type Side = geometry.Side
pub type Move = strokes.Move
pub type Habit = style.Habit
pub type Direction = style.Direction
pub type Mirror = likeness.Mirror
pub type Shape = shapes.Shape
pub type ShapeKind = shapes.ShapeKind
pub type Margin = shapes.Margin

// What you get back.
pub type Character = characters.Character
pub type Stroke = strokes.Stroke
pub type Bend = strokes.Bend
pub type Point = geometry.Point
pub type Segment = geometry.Segment
pub type Axis = geometry.Axis
pub type Joins = pen.Joins
pub type Motif = strokes.Motif
pub type Pair = pairs.Pair
pub type Clash = clashes.Clash

// Why a style, a list of shapes or a saved alphabet is refused.
pub type StyleError = style.StyleError
pub type ShapeError = shapes.ShapeError
pub type Damage = saving.Damage

// Each case holds the name of the symbol.
pub type SymbolError = repeated(Text) | bad_frequency(Text)

SymbolError is Shown {
  fn text(self) -> Text {
    match self {
      :repeated(name) => "the symbol \"{name}\" would be in the alphabet twice"
      :bad_frequency(name) => "the frequency of \"{name}\" must be a finite number, 0 or more"
    }
  }
}

pub data UnknownSymbol { name: Text }

UnknownSymbol is Shown {
  fn text(self) -> Text { "the alphabet has no symbol \"{@name}\"" }
}

pub type Alphabet {
  pub readonly style: Style,
  // Every character is grown around at least one of these.
  pub readonly motifs: List<Motif>,
  // Extending adds a batch at the end, with its most frequent symbol first. Loading keeps the
  // file's order, which may be any if it was edited by hand.
  pub readonly characters: List<Character>,
  // One for each character. It isn't in Character, since users' programs build and compare those.
  internal readonly batch_numbers: List<BatchNumber?>,
  // The letters and signs to avoid, in the order that they were given.
  pub readonly shapes: List<Shape>,
  // So that giving one more shape doesn't have to look at them all.
  shape_names: Set<Text>,
}
  // There's always something to grow another character from.
  claim is_valid_style(@style) and are_valid_motifs(@motifs, @style)
  // A character's segments are the ones that its strokes draw.
  claim every character in @characters { traces(character.segments, character.strokes) }
  // Even one that was loaded is on the grid, and draws no segment twice.
  claim every one in @characters {
    not one.strokes.is_empty() and is_clean(one.strokes, @style.grid)
  }
  // Its joins follow from its strokes, so loading can work them out again.
  claim every one in @characters {
    if joins_of(one.strokes, @style) returns joins { joins == one.joins }
  }
  // A line to its entry or from its exit meets it, even if it was redrawn by hand.
  claim every one in @characters { one.joins.touch(one.strokes) }
  // No symbol has two characters, or a frequency that would be refused.
  claim have_own_names(@characters)
  claim every one in @characters {
    one.symbol.frequency.is_finite() and one.symbol.frequency >= 0.0
  }
  claim @batch_numbers.size == @characters.size
  claim are_valid_shapes(@shapes) and @shape_names.keys() == @shapes.map(shape => shape.name)
  // No method alters the style, the motifs, a shape that's already there, or a character's batch.
  claim every pub method {
    identical(@style, old @style)
      and identical(@motifs, old @motifs)
      and @shapes.size >= old @shapes.size
      and @shapes[..old @shapes.size] == old @shapes
      and @batch_numbers.size >= old @batch_numbers.size
      and @batch_numbers[..old @batch_numbers.size] == old @batch_numbers
  }
  // Only regrowing alters a character that's already there.
  claim every pub method except [regrow] {
    @characters.size >= old @characters.size
      and identical(@characters[..old @characters.size], old @characters)
  }

// Other packages can compare alphabets, though some fields are private.
Alphabet is Equal

// Returns an alphabet that has its motifs, but no characters yet.
pub fn Alphabet.new(take style: Style, edit rng: Rng) -> Alphabet fails StyleError uses nothing {
  claim fails == not is_valid_style(old style)
  claim if succeeds {
    identical(result.style, old style) and result.characters.is_empty() and result.shapes.is_empty()
  }

  // With more motifs, having one of them would say less about a character.
  claim if succeeds { 1 <= result.motifs.size <= result.style.motif_count }

  check_style(style)
  Alphabet {
    motifs: grow_motifs(style, edit rng),
    style,
    characters: [],
    batch_numbers: [],
    shapes: [],
    shape_names: Set(),
  }
}

// Adds to the shapes that the alphabet avoids, and returns just their clashes with the characters
// that it already has.
pub fn Alphabet.avoid(edit self, added: [Shape]) -> List<Clash> fails ShapeError uses nothing {
  claim fails == not are_valid_shapes(old @shapes + added)
  claim @shapes == if succeeds { old @shapes + added } else { old @shapes }
  claim identical(@characters, old @characters)
  claim if succeeds { are_the_clashes(@characters, added, @style, result) }

  check_shapes(added, @shape_names)
  @shapes.extend(added)
  add_names(edit @shape_names, added)
  find_clashes(@characters, added, @style)
}

// Adds a character for each symbol of a batch. If the search can't keep them all as far apart as
// the style asks, they're still added, and the result lists each new pair that falls short. The
// same goes for one that can't be kept clear of the shapes, which `clashes` then lists.
pub fn Alphabet.extend(edit self, batch: [Symbol], edit rng: Rng) -> List<Pair> fails SymbolError
    uses nothing {
  spec kept = old @characters.size

  claim fails == not is_valid_batch(batch, old @characters)
  claim if fails { identical(self, old self) and identical(rng, old rng) }
  claim @shapes == old @shapes
  claim if succeeds {
    is_permutation(@characters[kept..].map(added => added.symbol), batch)
  }

  claim if succeeds {
    every added in @characters[kept..] { is_well_drawn(added.strokes, @style, @motifs) }
  }

  claim if succeeds { frequent_are_simpler(@characters[kept..]) }
  claim if succeeds { is_most_frequent_first(@characters[kept..]) }
  claim if succeeds {
    is_one_batch(@batch_numbers[kept..])
      and every added in @batch_numbers[kept..] { not (old @batch_numbers).has(added) }
  }

  claim if succeeds { are_the_shortfalls(@characters, @style, kept, result) }

  check_batch(batch, @characters)
  taken = outlines_of(@characters, @style)
  drawings = grow_drawings(@style, @motifs, @shapes, taken, batch.size, edit rng)
  first_new = @characters.size
  @characters.append(assign(batch, drawings, @style))
  @batch_numbers.grow_by(batch.size, unused_number(@batch_numbers))
  prove can_compare(@characters)
  find_shortfalls(@characters, @style, first_new)
}

// Gives one symbol a new character, which is unlike its old one and in no shortfall or clash.
// Returns false if the search finds none, and the symbol then keeps its old one.
pub fn Alphabet.regrow(edit self, name: Str, edit rng: Rng) -> Bool fails UnknownSymbol
    uses nothing {
  spec before = old @characters

  claim fails == every one in before { one.symbol.name != name }
  claim if fails { identical(rng, old rng) }
  claim if fails or not result { identical(self, old self) }
  claim @shapes == old @shapes and @characters.size == before.size
  claim every i, one in before {
    identical(@characters[i].symbol, one.symbol)
      and (one.symbol.name == name or identical(@characters[i], one))
  }

  claim every i, one in @characters {
    if succeeds and result and one.symbol.name == name {
      is_well_drawn(one.strokes, @style, @motifs) and may_replace(one, before, i, @style, @shapes)
    }
  }

  // If any size is in order with all the rest of its batch, the new one is, whatever the old one
  // was.
  claim every i, one in @characters {
    every size: Size {
      if succeeds
          and result
          and one.symbol.name == name
          and suits_batch(size, before, @batch_numbers, i) {
        suits_batch(one.segments.size, before, @batch_numbers, i)
      }
    }
  }

  claim keeps_order(before, @characters, @batch_numbers)

  at = @characters.find_where(one => one.symbol.name == name) else fail UnknownSymbol { name }
  @characters[at] =
    regrown(@characters, @batch_numbers, at, @style, @motifs, @shapes, edit rng) else return false
  true
}

// Returns the character of the symbol with this name.
pub fn Alphabet.get(self, name: Str) -> read Character? {
  claim (result is none) == every one in @characters { one.symbol.name != name }
  claim every one in @characters {
    if one.symbol.name == name { result is some(found) and identical(found, one) }
  }

  @characters.first_where(character => character.symbol.name == name)
}

// Returns every pair in the alphabet that's closer than the style asks.
pub fn Alphabet.shortfalls(self) -> List<Pair> {
  claim are_the_shortfalls(@characters, @style, 0, result)

  find_shortfalls(@characters, @style, 0)
}

// Returns every clash, in the order of the characters and then of the shapes.
pub fn Alphabet.clashes(self) -> List<Clash> {
  claim are_the_clashes(@characters, @shapes, @style, result)

  find_clashes(@characters, @shapes, @style)
}

// Returns the `count` most similar pairs, or all if there are fewer, with the closest first.
pub fn Alphabet.most_similar(self, count: Size) -> List<Pair> {
  claim are_the_closest(@characters, @style, count, result)

  find_most_similar(@characters, @style, count)
}

// Returns all that `from_json` needs to bring the alphabet back, ready to extend.
pub fn Alphabet.to_json(self) -> Text { json.encode(@to_saved()) }

pub fn Alphabet.from_json(text: Str) -> Alphabet
    fails json.Error | StyleError | SymbolError | Damage {
  Alphabet.from_saved(read_saved(text))
}

fn Alphabet.to_saved(self) -> Saved {
  claim @is_saved_as(result) and is_sound(result)

  drawn = List.filled_by(@characters.size, i => SavedCharacter {
    symbol: @characters[i].symbol,
    strokes: @characters[i].strokes,
    batch: @batch_numbers[i],
  })

  Saved { style: @style, motifs: @motifs, characters: drawn, shapes: @shapes }
}

fn Alphabet.from_saved(saved: Saved) -> Alphabet fails SymbolError {
  proved require is_sound(saved)
  claim every original: Alphabet {
    if original.is_saved_as(saved) { succeeds and result.has_contents_of(original) }
  }

  Saved { style, motifs, characters: drawn, shapes } = saved
  check_batch(drawn.map(one => one.symbol), [])
  var shape_names = Set<Text>()
  add_names(edit shape_names, shapes)
  Alphabet {
    characters: drawn.map(one => character_of(one.symbol, one.strokes, style)),
    batch_numbers: drawn.map(one => one.batch),
    style,
    motifs,
    shapes,
    shape_names,
  }
}

spec fn Alphabet.is_saved_as(self, saved: Saved) -> Bool {
  saved.style == @style
    and saved.motifs == @motifs
    and saved.shapes == @shapes
    and saved.characters.size == @characters.size
    and every i, one in @characters {
      identical(saved.characters[i].symbol, one.symbol)
        and saved.characters[i].strokes == one.strokes
        and saved.characters[i].batch == @batch_numbers[i]
    }
}

// Only the hash tables of their sets may differ, which no code can see.
spec fn Alphabet.has_contents_of(self, other: Alphabet) -> Bool {
  identical(@style, other.style)
    and identical(@motifs, other.motifs)
    and identical(@characters, other.characters)
    and identical(@batch_numbers, other.batch_numbers)
    and identical(@shapes, other.shapes)
    and @shape_names.keys() == other.shape_names.keys()
}

fn check_batch(batch: [Symbol], existing: [Character]) fails SymbolError {
  claim fails == not is_valid_batch(batch, existing)

  var names = Set<Text>()
  for character in existing { names.add(character.symbol.name) }
  for Symbol { name, frequency } in batch {
    invariant every character in existing { names.has(character.symbol.name) }

    if not (frequency.is_finite() and frequency >= 0.0) { fail :bad_frequency(name) }
    if not names.add(name) { fail :repeated(name) }
  }
}

spec fn is_valid_batch(batch: [Symbol], existing: [Character]) -> Bool {
  every i, symbol in batch {
    symbol.frequency.is_finite()
      and symbol.frequency >= 0.0
      and (every j in 0..i { batch[j].name != symbol.name })
      and every character in existing { character.symbol.name != symbol.name }
  }
}
