// Which sizes keep a character in order with its batch. An alphabet doesn't record its batches, but
// each has its most frequent symbol first, so none goes on past a rise in frequency.
import ./characters { Character, frequent_are_simpler, is_most_frequent_first }
import ./lines { lines_of, traces }

// Both are counts of segments.
pub data Sizes { least: Int, most: Int }

// Returns the sizes that may replace the character at `at`. A pair that's already out of order sets
// no limit, since it's from two batches or was redrawn by hand.
pub fn sizes_in_order(characters: [Character], at: Size) -> Sizes {
  require at < characters.size
  claim every i in 0..at { is_floor(result.least, characters, i, at) }
  claim every i in at + 1..characters.size { is_ceiling(result.most, characters, at, i) }

  frequency = characters[at].symbol.frequency
  size = characters[at].segments.size
  var least = 0, most = Int.max_value()
  for i in reverse 0..at {
    other = characters[i]
    if other.symbol.frequency < characters[i + 1].symbol.frequency { break }
    if other.symbol.frequency > frequency and other.segments.size <= size {
      least = max(least, other.segments.size)
    }
  }

  for i in at + 1..characters.size {
    other = characters[i]
    if other.symbol.frequency > characters[i - 1].symbol.frequency { break }
    if other.symbol.frequency < frequency and other.segments.size >= size {
      most = min(most, other.segments.size)
    }
  }

  Sizes { least, most }
}

// The frequency never rises from `i` to `j`, so the two may be of one batch. The first is the more
// frequent, and is no larger.
spec fn are_in_order(characters: [Character], i: Int, j: Int) -> Bool {
  0 <= i < j < characters.size
    and (every k in i..j {
      characters[k].symbol.frequency >= characters[k + 1].symbol.frequency
    })
    and characters[i].symbol.frequency > characters[j].symbol.frequency
    and characters[i].segments.size <= characters[j].segments.size
}

spec fn is_floor(least: Int, characters: [Character], i: Int, at: Int) -> Bool {
  if are_in_order(characters, i, at) { characters[i].segments.size <= least }
}

spec fn is_ceiling(most: Int, characters: [Character], at: Int, i: Int) -> Bool {
  if are_in_order(characters, at, i) { most <= characters[i].segments.size }
}

// Each pair that was in order still is.
pub spec fn keeps_order(before: [Character], after: [Character]) -> Bool {
  after.size == before.size and every j in 0..before.size {
    every i in 0..j {
      if are_in_order(before, i, j) { are_in_order(after, i, j) }
    }
  }
}

// Wherever a batch really lies, each of its pairs is among those that are kept in order.
pub proof fn batch_stays_in_order(before: [Character], after: [Character], from: Int, to: Int) {
  require keeps_order(before, after), 0 <= from <= to <= before.size
  require every i, one in before {
    identical(one.symbol, after[i].symbol)
      and traces(one.segments, one.strokes)
      and traces(after[i].segments, after[i].strokes)
  }

  require is_most_frequent_first(before[from..to]), frequent_are_simpler(before[from..to])
  claim frequent_are_simpler(after[from..to])
}
