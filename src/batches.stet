// Which sizes keep a character in order with its batch. An alphabet doesn't record its batches, but
// each has its most frequent symbol first, so none goes on past a rise in frequency.
import ./characters { Character }

// Both are counts of segments.
pub data Sizes { least: Int, most: Int }

// Returns the sizes that may replace the character at `at`. A pair that's already out of order sets
// no limit, since it's from two batches or was redrawn by hand.
pub fn sizes_in_order(characters: [Character], at: Size) -> Sizes {
  require at < characters.size

  frequency = characters[at].symbol.frequency
  size = characters[at].segments.size
  var least = 0, most = Int.max_value()
  for i in reverse 0..at {
    other = characters[i]
    if other.symbol.frequency < characters[i + 1].symbol.frequency { break }
    if other.symbol.frequency > frequency and other.segments.size <= size {
      least = max(least, other.segments.size)
    }
  }

  for i in at + 1..characters.size {
    other = characters[i]
    if other.symbol.frequency > characters[i - 1].symbol.frequency { break }
    if other.symbol.frequency < frequency and other.segments.size >= size {
      most = min(most, other.segments.size)
    }
  }

  Sizes { least, most }
}
