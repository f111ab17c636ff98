// Reports on the pairs of characters that look most alike.
import ./characters { Character, have_own_names }
import ./distance { differ_by, is_exact }
import ./drawing { all_differ, never_retrace, retracing_repeats_a_line }
import ./likeness { Likeness, Mirror, Outline }
import ./lines { lines_of, traces }
import ./style { Style }

pub data Pair {
  // The names of two symbols, in the alphabet's order.
  first: Text,
  second: Text,
  // The fewest segments by which their characters differ, however one is laid over the other, as
  // it is or in one of the style's mirrors.
  distance: Int,
  // The mirror that brings them this close, or none if they're as close without.
  mirror: Mirror?,
}

fn pair_of(a: Character, b: Character, likeness: Likeness) -> Pair {
  Pair {
    first: a.symbol.name,
    second: b.symbol.name,
    distance: likeness.distance,
    mirror: likeness.mirror,
  }
}

pub fn outlines_of(characters: [Character], style: Style) -> List<Outline> {
  claim if can_compare(characters) { are_outlines(result, characters, style) }

  prove every one in characters {
    if never_retrace(one.strokes) { all_differ(lines_of(one.strokes)) }
  } by {
    retracing_repeats_a_line(one.strokes)
  }

  characters.map(character => Outline.of(character.segments, style.mirrors))
}

// Returns the pairs that are too alike, leaving out those that lie wholly before `first_new`.
pub fn find_shortfalls(characters: [Character], style: Style, first_new: Size) -> List<Pair> {
  claim if can_compare(characters) { are_the_shortfalls(characters, style, first_new, result) }

  outlines = outlines_of(characters, style)
  var pairs = List<Pair>()
  for j in first_new..characters.size {
    invariant if can_compare(characters) {
      has_no_repeat(pairs) and every pair in pairs {
        any done in first_new..j { is_true_of_one_before(done, pair, characters, style) }
      }
    }

    pairs.append(shortfalls_before(j, characters, outlines, style))
  }

  pairs
}

// Compares the character at `j` with each one before it.
fn shortfalls_before(
  j: Size,
  characters: [Character],
  outlines: [Outline],
  style: Style,
) -> List<Pair> {
  require j < characters.size
  spec is_ready = can_compare(characters) and are_outlines(outlines, characters, style)

  claim if is_ready {
    every i in 0..j {
      is_distinct_or_listed(characters[i], characters[j], style, result)
    }
  }

  claim if is_ready {
    has_no_repeat(result) and every pair in result {
      pair.distance < style.min_distance and is_true_of_one_before(j, pair, characters, style)
    }
  }

  var pairs = List<Pair>()
  for i in 0..j {
    invariant if is_ready {
      has_no_repeat(pairs) and every pair in pairs {
        any done in 0..i { pair.is_true_of(characters[done], characters[j], style) }
      }
    }

    likeness = outlines[i].likeness_below(outlines[j], style.min_distance) else continue
    pairs.push(pair_of(characters[i], characters[j], likeness))
  }

  pairs
}

// Returns the `count` closest pairs, closest first, without ever holding all of the pairs.
pub fn find_most_similar(characters: [Character], style: Style, count: Size) -> List<Pair> {
  claim if can_compare(characters) { are_the_closest(characters, style, count, result) }

  outlines = outlines_of(characters, style)
  var pairs = List<Pair>(), cutoff: Int? = none
  for j in 0..characters.size {
    invariant if can_compare(characters) {
      are_closest_so_far(0, j, characters, style, pairs, cutoff)
    }

    invariant is_cut_at(pairs, count, cutoff)

    for i in 0..j {
      invariant if can_compare(characters) {
        are_closest_so_far(i, j, characters, style, pairs, cutoff)
      }

      invariant is_cut_at(pairs, count, cutoff)

      likeness = outlines[i].likeness_below(outlines[j], cutoff else Int.max_value()) else continue
      pairs.push(pair_of(characters[i], characters[j], likeness))
      if pairs.size > 2 * count { cutoff = keep_closest(edit pairs, count) }
    }
  }

  _ = keep_closest(edit pairs, count)
  pairs
}

// Sorts the pairs and keeps at most `count`. Returns the distance of the closest that it drops.
fn keep_closest(edit pairs: List<Pair>, count: Size) -> Int? {
  claim (result is none) == (old pairs.size <= count)
  claim pairs.size == min(old pairs.size, count) and is_closest_first(pairs)
  claim is_cut_at(pairs, count, result)
  claim every pair in pairs { (old pairs).has(pair) }
  claim every pair in old pairs {
    pairs.has(pair) or (result is some(cutoff) and pair.distance >= cutoff)
  }

  claim if result is some(cutoff) {
    any pair in old pairs { pair.distance == cutoff }
  }

  claim if has_no_repeat(old pairs) { has_no_repeat(pairs) }

  pairs.sort_by_int(pair => pair.distance)
  cutoff = pairs.get(count)?.distance
  pairs.truncate(count)
  cutoff
}

// The list has true pairs, once each and closest first. A pair is left out only if the list is
// full, and nothing in it is further apart.
pub spec fn are_the_closest(
  characters: [Character],
  style: Style,
  count: Size,
  pairs: [Pair],
) -> Bool {
  pairs.size <= count
    and are_true(pairs, characters, style, characters.size)
    and has_no_repeat(pairs)
    and is_closest_first(pairs)
    and every j, b in characters {
      every i in 0..j {
        is_listed(characters[i], b, pairs)
          or (pairs.size == count
            and every pair in pairs { are_apart(characters[i], b, style, pair.distance) })
      }
    }
}

// The comparisons have got as far as the characters at `i` and `j`.
spec fn are_closest_so_far(
  i: Int,
  j: Int,
  characters: [Character],
  style: Style,
  pairs: [Pair],
  cutoff: Int?,
) -> Bool {
  0 <= i <= j <= characters.size
    and (i == 0 or j < characters.size)
    and has_no_repeat(pairs)
    and (every pair in pairs {
      (any later in 0..j { is_true_of_one_before(later, pair, characters, style) })
        or any done in 0..i { pair.is_true_of(characters[done], characters[j], style) }
    })
    and (every later in 0..j {
      every done in 0..later {
        is_listed_or_cut(characters[done], characters[later], style, pairs, cutoff)
      }
    })
    and every done in 0..i {
      is_listed_or_cut(characters[done], characters[j], style, pairs, cutoff)
    }
}

// Each pair is true of two of the first `size` characters.
spec fn are_true(pairs: [Pair], characters: [Character], style: Style, size: Int) -> Bool {
  every pair in pairs {
    any j in 0..size { is_true_of_one_before(j, pair, characters, style) }
  }
}

spec fn is_closest_first(pairs: [Pair]) -> Bool {
  every at in 1..pairs.size { pairs[at - 1].distance <= pairs[at].distance }
}

// Once pairs are being dropped, there are enough that are at least as close.
spec fn is_cut_at(pairs: [Pair], count: Size, cutoff: Int?) -> Bool {
  if cutoff is some(distance) {
    pairs.size >= count and every pair in pairs { pair.distance <= distance }
  }
}

spec fn is_listed_or_cut(
  a: Character,
  b: Character,
  style: Style,
  pairs: [Pair],
  cutoff: Int?,
) -> Bool {
  is_listed(a, b, pairs) or (cutoff is some(distance) and are_apart(a, b, style, distance))
}

// An alphabet's characters always meet this. It's a condition of the claims, and not a
// `proved require`, which every program that imports the package would have to prove again.
pub spec fn can_compare(characters: [Character]) -> Bool {
  have_own_names(characters) and every one in characters {
    traces(one.segments, one.strokes) and never_retrace(one.strokes)
  }
}

// The list has each pair that falls short, once and with its true distance, and has nothing else.
// It leaves out the pairs that lie wholly before `first_new`.
pub spec fn are_the_shortfalls(
  characters: [Character],
  style: Style,
  first_new: Size,
  pairs: [Pair],
) -> Bool {
  are_distinct_or_listed(characters, style, first_new, pairs)
    and has_no_repeat(pairs)
    and every pair in pairs {
      pair.distance < style.min_distance and any j in first_new..characters.size {
        is_true_of_one_before(j, pair, characters, style)
      }
    }
}

// Each character from `first_new` on is distinct from every one before it, or is listed with it.
spec fn are_distinct_or_listed(
  characters: [Character],
  style: Style,
  first_new: Size,
  pairs: [Pair],
) -> Bool {
  every j in first_new..characters.size {
    every i in 0..j {
      is_distinct_or_listed(characters[i], characters[j], style, pairs)
    }
  }
}

spec fn is_distinct_or_listed(a: Character, b: Character, style: Style, pairs: [Pair]) -> Bool {
  are_apart(a, b, style, style.min_distance) or is_listed(a, b, pairs)
}

pub spec fn are_apart(a: Character, b: Character, style: Style, distance: Int) -> Bool {
  differ_by(lines_of(a.strokes), lines_of(b.strokes), style.mirrors, distance)
}

spec fn is_listed(a: Character, b: Character, pairs: [Pair]) -> Bool {
  any pair in pairs { pair.names(a, b) }
}

spec fn Pair.names(self, a: Character, b: Character) -> Bool {
  @first == a.symbol.name and @second == b.symbol.name
}

spec fn Pair.is_true_of(self, a: Character, b: Character, style: Style) -> Bool {
  @names(a, b)
    and is_exact(lines_of(a.strokes), lines_of(b.strokes), style.mirrors, @distance, @mirror)
}

spec fn is_true_of_one_before(j: Int, pair: Pair, characters: [Character], style: Style) -> Bool {
  j < characters.size and any i in 0..j { pair.is_true_of(characters[i], characters[j], style) }
}

spec fn has_no_repeat(pairs: [Pair]) -> Bool {
  every j, b in pairs {
    every i in 0..j { pairs[i].first != b.first or pairs[i].second != b.second }
  }
}

spec fn are_outlines(outlines: [Outline], characters: [Character], style: Style) -> Bool {
  outlines.size == characters.size
    and every i, one in characters { outlines[i].shows(lines_of(one.strokes), style.mirrors) }
}
