// Which sizes keep a character in order with its batch.
import ./characters { Character, frequent_are_simpler }
import ./lines { traces }

// The characters of one batch share a number. One from an earlier file has none.
pub type BatchNumber = Int

// A file that was edited by hand may have any numbers, so the largest may have none after it.
pub fn unused_number(numbers: [BatchNumber?]) -> BatchNumber {
  claim not numbers.has(result)

  used = Set.of(numbers)
  var number = 1
  while used.has(number) { number += 1 }
  number
}

// Both are counts of segments.
pub data Sizes { least: Int, most: Int }

// Returns the sizes that may replace the character at `at`. They're those in order with all the
// rest of its batch, apart from the two exceptions below.
pub fn sizes_in_order(characters: [Character], numbers: [BatchNumber?], at: Size) -> Sizes {
  require at < characters.size, numbers.size == characters.size
  claim every i, other in characters {
    (if are_in_order(characters, numbers, i, at) { other.segments.size <= result.least })
      and if are_in_order(characters, numbers, at, i) { result.most <= other.segments.size }
  }

  claim every size: Size {
    if suits_batch(size, characters, numbers, at) {
      result.least <= size <= result.most
        and suits_batch(result.least, characters, numbers, at)
        and suits_batch(result.most, characters, numbers, at)
    }
  }

  // Another batch never sets a limit.
  claim result.least == 0 or is_size_in_batch(result.least, characters, numbers, at)
  claim result.most == Int.max_value() or is_size_in_batch(result.most, characters, numbers, at)

  if numbers[at] is none { return sizes_in_earlier_file(characters, numbers, at) }
  batch = numbered_batch(numbers, at)
  sizes = sizes_among(characters, batch, at)
  if sizes.least <= sizes.most { sizes } else { sizes_keeping_pairs(characters, batch, at) }
}

// Returns the positions that have the same number as `at`.
fn numbered_batch(numbers: [BatchNumber?], at: Size) -> List<Size> {
  require at < numbers.size
  claim every i: Size {
    result.has(i) == (i < numbers.size and numbers[i] == numbers[at])
  }

  var batch = List<Size>()
  for i, number in numbers {
    if number == numbers[at] { batch.push(i) }
  }

  batch
}

// The ordinary rule: a character is no smaller than any of the `others` that's more frequent, and
// no larger than any that's rarer.
fn sizes_among(characters: [Character], others: [Size], at: Size) -> Sizes {
  require at < characters.size
  claim are_the_limits(result, characters, others, at)

  frequency = characters[at].symbol.frequency
  var sizes = Sizes { least: 0, most: Int.max_value() }
  for i in others {
    other = characters[i]
    if other.symbol.frequency > frequency { sizes.least = max(sizes.least, other.segments.size) }
    if other.symbol.frequency < frequency { sizes.most = min(sizes.most, other.segments.size) }
  }

  sizes
}

// The first exception: characters that were redrawn by hand can leave no size under that rule. Then
// only those that are already in order with the one at `at` set limits.
fn sizes_keeping_pairs(characters: [Character], batch: [Size], at: Size) -> Sizes {
  one = characters[at]
  in_order = batch.filter(i => {
    not is_out_of_order(characters[i], one) and not is_out_of_order(one, characters[i])
  })

  sizes_among(characters, in_order, at)
}

fn is_out_of_order(first: Character, second: Character) -> Bool {
  first.symbol.frequency > second.symbol.frequency and first.segments.size > second.segments.size
}

// The second exception: an earlier file has no numbers, so its batches can only be guessed. A guess
// may take in another batch, so here too a pair that's out of order sets no limit.
fn sizes_in_earlier_file(characters: [Character], numbers: [BatchNumber?], at: Size) -> Sizes {
  sizes_keeping_pairs(characters, guessed_batch(characters, numbers, at), at)
}

// Each batch was saved with its most frequent symbol first. So this splits the characters that have
// no number wherever their frequency rises, and returns the positions in the stretch around `at`.
fn guessed_batch(characters: [Character], numbers: [BatchNumber?], at: Size) -> List<Size> {
  require at < characters.size, numbers.size == characters.size
  claim every i in result { i < numbers.size and numbers[i] is none }
  claim if numbers[at] is none {
    every i in 0..characters.size {
      if may_share_batch(characters, numbers, i, at)
          or may_share_batch(characters, numbers, at, i) {
        result.has(i)
      }
    }
  }

  var stretch = List<Size>()
  for i, one in characters {
    invariant every k in stretch { k < i and numbers[k] is none }
    invariant every k in 0..i {
      if numbers[k] is none {
        stretch.last() is some(last)
          and k <= last
          and if k >= at or never_rises(characters, numbers, k, at) { stretch.has(k) }
      }
    }

    if numbers[i] is not none { continue }
    if stretch.last() is some(last) and one.symbol.frequency > characters[last].symbol.frequency {
      if i > at { break }
      stretch.clear()
    }

    stretch.push(i)
  }

  stretch
}

// The sizes meet each limit that one of the `others` sets, and are no narrower than that.
spec fn are_the_limits(sizes: Sizes, characters: [Character], others: [Size], at: Int) -> Bool {
  (every i in others {
    (if is_commoner(characters, i, at) { characters[i].segments.size <= sizes.least })
      and if is_commoner(characters, at, i) { sizes.most <= characters[i].segments.size }
  })
    and (sizes.least == 0 or any i in others {
      is_commoner(characters, i, at) and characters[i].segments.size == sizes.least
    })
    and (sizes.most == Int.max_value() or any i in others {
      is_commoner(characters, at, i) and characters[i].segments.size == sizes.most
    })
}

spec fn is_commoner(characters: [Character], i: Int, j: Int) -> Bool {
  0 <= i < characters.size
    and 0 <= j < characters.size
    and characters[i].symbol.frequency > characters[j].symbol.frequency
}

// They have the same number. Or neither has one, and of those with none from `i` to `j`, no
// character is more frequent than an earlier one.
spec fn may_share_batch(characters: [Character], numbers: [BatchNumber?], i: Int, j: Int) -> Bool {
  numbers.size == characters.size
    and 0 <= i < numbers.size
    and 0 <= j < numbers.size
    and numbers[i] == numbers[j]
    and (numbers[i] is not none or (i < j and never_rises(characters, numbers, i, j)))
}

spec fn never_rises(characters: [Character], numbers: [BatchNumber?], i: Int, j: Int) -> Bool {
  every later in i..=j {
    every earlier in i..later {
      if numbers[earlier] is none and numbers[later] is none {
        characters[earlier].symbol.frequency >= characters[later].symbol.frequency
      }
    }
  }
}

spec fn is_size_in_batch(
  size: Int,
  characters: [Character],
  numbers: [BatchNumber?],
  at: Int,
) -> Bool {
  0 <= at < numbers.size == characters.size
    and any i, other in characters { numbers[i] == numbers[at] and other.segments.size == size }
}

// The two may be of one batch. The first is the more frequent, and is no larger.
spec fn are_in_order(characters: [Character], numbers: [BatchNumber?], i: Int, j: Int) -> Bool {
  may_share_batch(characters, numbers, i, j)
    and characters[i].symbol.frequency > characters[j].symbol.frequency
    and characters[i].segments.size <= characters[j].segments.size
}

// Each pair that was in order still is.
pub spec fn keeps_order(before: [Character], after: [Character], numbers: [BatchNumber?]) -> Bool {
  after.size == before.size and every j in 0..before.size {
    every i in 0..before.size {
      if are_in_order(before, numbers, i, j) { after[i].segments.size <= after[j].segments.size }
    }
  }
}

// At this size, the character at `at` is no smaller than any more frequent one with its number, and
// no larger than any rarer one.
pub spec fn suits_batch(
  size: Int,
  characters: [Character],
  numbers: [BatchNumber?],
  at: Int,
) -> Bool {
  0 <= at < numbers.size == characters.size
    and numbers[at] is not none
    and every i, other in characters {
      if numbers[i] == numbers[at] {
        (if other.symbol.frequency > characters[at].symbol.frequency {
          other.segments.size <= size
        })
          and if other.symbol.frequency < characters[at].symbol.frequency {
            size <= other.segments.size
          }
      }
    }
}

// These characters have one number.
pub spec fn is_one_batch(numbers: [BatchNumber?]) -> Bool {
  every number in numbers { number is not none and number == numbers[0] }
}

pub proof fn batch_stays_in_order(
  before: [Character],
  after: [Character],
  numbers: [BatchNumber?],
  from: Int,
  to: Int,
) {
  require keeps_order(before, after, numbers), 0 <= from <= to <= before.size == numbers.size
  require every i, one in before {
    identical(one.symbol, after[i].symbol)
      and traces(one.segments, one.strokes)
      and traces(after[i].segments, after[i].strokes)
  }

  require is_one_batch(numbers[from..to]), frequent_are_simpler(before[from..to])
  claim frequent_are_simpler(after[from..to])
}
