// Symbols, and the characters that stand for them.
import ./geometry { Segment }
import ./lines { lines_of, traces }
import ./pen { Joins, joins_of }
import ./strokes { Stroke, segments_of }
import ./style { Style }

// A frequency can be a count or a share, since only the order of a batch's frequencies matters.
pub data Symbol { name: Text, frequency: F64 }

pub data Character {
  symbol: Symbol,
  // In the order that a pen draws them. It stays down if one starts where the last one ended.
  strokes: List<Stroke>,
  // The grid segments that those strokes cover, in the same order.
  segments: List<Segment>,
  joins: Joins,
}

pub fn character_of(symbol: Symbol, strokes: [Stroke], style: Style) -> Character {
  claim traces(result.segments, result.strokes)

  Character { symbol, strokes, segments: segments_of(strokes), joins: joins_of(strokes, style) }
}

// Gives the smallest drawings to the most frequent symbols, and returns them in that order.
pub fn assign(symbols: [Symbol], drawings: [List<Stroke>], style: Style) -> List<Character> {
  require drawings.size == symbols.size
  require every symbol in symbols { symbol.frequency.is_finite() }
  claim is_permutation(result.map(character => character.symbol), symbols)
  claim frequent_are_simpler(result) and is_most_frequent_first(result)
  claim every one in result {
    if joins_of(one.strokes, style) returns joins { joins == one.joins }
  }

  claim every character in result { character.joins.touch(character.strokes) }
  claim every character in result { drawings.has(character.strokes) }
  claim every character in result { traces(character.segments, character.strokes) }

  var ranked = copy symbols
  ranked.sort_with((a, b) => a.frequency > b.frequency)
  var characters = List.filled_by(ranked.size, i => character_of(ranked[i], drawings[i], style))
  characters.sort_by_int(character => character.segments.size)
  for rank, symbol in ranked { characters[rank].symbol = symbol }
  prove identical(characters.map(character => character.symbol), ranked)
  characters
}

pub spec fn frequent_are_simpler(batch: [Character]) -> Bool {
  every a in batch {
    every b in batch {
      if a.symbol.frequency > b.symbol.frequency {
        lines_of(a.strokes).size <= lines_of(b.strokes).size
      }
    }
  }
}

pub spec fn is_most_frequent_first(batch: [Character]) -> Bool {
  every j, later in batch {
    every i in 0..j { batch[i].symbol.frequency >= later.symbol.frequency }
  }
}

pub spec fn have_own_names(characters: [Character]) -> Bool {
  every j, later in characters {
    every i in 0..j { characters[i].symbol.name != later.symbol.name }
  }
}
