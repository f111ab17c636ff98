// Which sizes keep a character in order with its batch.
import ./characters { Character, frequent_are_simpler }
import ./lines { lines_of, traces }

// The characters of one batch share a number. One from an earlier file has none.
pub type BatchNumber = Int

// A file that was edited by hand may have any numbers, so the largest may have none after it.
pub fn unused_number(numbers: [BatchNumber?]) -> BatchNumber {
  claim not numbers.has(result)

  used = Set.of(numbers)
  var number = 1
  while used.has(number) { number += 1 }
  number
}

// Both are counts of segments.
pub data Sizes { least: Int, most: Int }

// Returns the sizes that may replace the character at `at`, which are those in order with all the
// rest of its batch. If redrawn characters leave none, or it has no number, so that the others may
// be from another batch, then only the pairs that are already in order set limits.
pub fn sizes_in_order(characters: [Character], numbers: [BatchNumber?], at: Size) -> Sizes {
  require at < characters.size, numbers.size == characters.size
  claim every i, other in characters {
    (if are_in_order(characters, numbers, i, at) { other.segments.size <= result.least })
      and if are_in_order(characters, numbers, at, i) { result.most <= other.segments.size }
  }

  claim every size: Size {
    if suits_batch(size, characters, numbers, at) {
      result.least <= size <= result.most
        and suits_batch(result.least, characters, numbers, at)
        and suits_batch(result.most, characters, numbers, at)
    }
  }

  // Another batch never sets a limit.
  claim result.least == 0 or is_size_in_batch(result.least, characters, numbers, at)
  claim result.most == Int.max_value() or is_size_in_batch(result.most, characters, numbers, at)

  groups = groups_of(characters, numbers)
  frequency = characters[at].symbol.frequency
  size = characters[at].segments.size
  var with_all = Sizes { least: 0, most: Int.max_value() }, as_before = with_all
  for i, other in characters {
    invariant every one: Size {
      if suits_batch(one, characters, numbers, at) { with_all.least <= one <= with_all.most }
    }

    if groups[i] != groups[at] { continue }
    limit = other.segments.size
    if other.symbol.frequency > frequency {
      with_all.least = max(with_all.least, limit)
      if limit <= size { as_before.least = max(as_before.least, limit) }
    } else if other.symbol.frequency < frequency {
      with_all.most = min(with_all.most, limit)
      if limit >= size { as_before.most = min(as_before.most, limit) }
    }
  }

  if numbers[at] is not none and with_all.least <= with_all.most { with_all } else { as_before }
}

// The characters that may be of one batch. Each batch has its most frequent symbol first, so those
// with no number are split into stretches wherever their frequency rises.
type Group = batch(Int) | stretch(Int)

fn groups_of(characters: [Character], numbers: [BatchNumber?]) -> List<Group> {
  require numbers.size == characters.size
  claim result.size == characters.size and are_grouped(result, characters, numbers)

  var groups = List<Group>(), rises = 0, previous = F64.infinity()
  spec var last = -1
  for i, one in characters {
    // `last` is the latest character with no number.
    invariant -1 <= last < i and every k in last + 1..i { numbers[k] is not none }
    invariant if last >= 0 {
      numbers[last] is none
        and groups[last] == :stretch(rises)
        and identical(previous, characters[last].symbol.frequency)
    }

    if numbers[i] is some(number) {
      groups.push(:batch(number))
    } else {
      if one.symbol.frequency > previous { rises += 1 }
      previous = one.symbol.frequency
      groups.push(:stretch(rises))
      spec last = i
    }
  }

  groups
}

// Those that may be of one batch are in one group, and no others are with a numbered character.
spec fn are_grouped(groups: [Group], characters: [Character], numbers: [BatchNumber?]) -> Bool {
  groups.size <= numbers.size and every j, group in groups {
    (match group {
      :batch(number) => numbers[j] == number
      :stretch(_) => numbers[j] is none
    })
      and every i in 0..j {
        if may_share_batch(characters, numbers, i, j) { groups[i] == group }
      }
  }
}

// They have the same number. Or neither has one, and of those with none from `i` to `j`, no
// character is more frequent than an earlier one.
spec fn may_share_batch(characters: [Character], numbers: [BatchNumber?], i: Int, j: Int) -> Bool {
  numbers.size == characters.size
    and 0 <= i < numbers.size
    and 0 <= j < numbers.size
    and numbers[i] == numbers[j]
    and (numbers[i] is not none or (i < j and never_rises(characters, numbers, i, j)))
}

spec fn never_rises(characters: [Character], numbers: [BatchNumber?], i: Int, j: Int) -> Bool {
  every later in i..=j {
    every earlier in i..later {
      if numbers[earlier] is none and numbers[later] is none {
        characters[earlier].symbol.frequency >= characters[later].symbol.frequency
      }
    }
  }
}

spec fn is_size_in_batch(
  size: Int,
  characters: [Character],
  numbers: [BatchNumber?],
  at: Int,
) -> Bool {
  0 <= at < numbers.size == characters.size
    and any i, other in characters { numbers[i] == numbers[at] and other.segments.size == size }
}

// The two may be of one batch. The first is the more frequent, and is no larger.
spec fn are_in_order(characters: [Character], numbers: [BatchNumber?], i: Int, j: Int) -> Bool {
  may_share_batch(characters, numbers, i, j)
    and characters[i].symbol.frequency > characters[j].symbol.frequency
    and characters[i].segments.size <= characters[j].segments.size
}

// Each pair that was in order still is.
pub spec fn keeps_order(before: [Character], after: [Character], numbers: [BatchNumber?]) -> Bool {
  after.size == before.size and every j in 0..before.size {
    every i in 0..before.size {
      if are_in_order(before, numbers, i, j) { after[i].segments.size <= after[j].segments.size }
    }
  }
}

// At this size, the character at `at` is no smaller than any more frequent one with its number, and
// no larger than any rarer one.
pub spec fn suits_batch(
  size: Int,
  characters: [Character],
  numbers: [BatchNumber?],
  at: Int,
) -> Bool {
  0 <= at < numbers.size == characters.size
    and numbers[at] is not none
    and every i, other in characters {
      if numbers[i] == numbers[at] {
        (if other.symbol.frequency > characters[at].symbol.frequency {
          other.segments.size <= size
        })
          and if other.symbol.frequency < characters[at].symbol.frequency {
            size <= other.segments.size
          }
      }
    }
}

// These characters have one number.
pub spec fn is_one_batch(numbers: [BatchNumber?]) -> Bool {
  every number in numbers { number is not none and number == numbers[0] }
}

pub proof fn batch_stays_in_order(
  before: [Character],
  after: [Character],
  numbers: [BatchNumber?],
  from: Int,
  to: Int,
) {
  require keeps_order(before, after, numbers), 0 <= from <= to <= before.size == numbers.size
  require every i, one in before {
    identical(one.symbol, after[i].symbol)
      and traces(one.segments, one.strokes)
      and traces(after[i].segments, after[i].strokes)
  }

  require is_one_batch(numbers[from..to]), frequent_are_simpler(before[from..to])
  claim frequent_are_simpler(after[from..to])
}
