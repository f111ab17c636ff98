// Reports on the pairs of characters that look most alike.
import ./characters { Character }
import ./distance { differ_by }
import ./likeness { Likeness, Mirror, Outline, outlines_tell_apart }
import ./lines { lines_of, traces }
import ./style { Style }

pub data Pair {
  // The names of two symbols, in the alphabet's order.
  first: Text,
  second: Text,
  // The fewest segments by which their characters differ, however either is slid on the grid or
  // put in one of the style's mirrors.
  distance: Int,
  // The mirror that brings them this close, or none if they're as close without.
  mirror: Mirror?,
}

fn pair_of(a: Character, b: Character, likeness: Likeness) -> Pair {
  Pair {
    first: a.symbol.name,
    second: b.symbol.name,
    distance: likeness.distance,
    mirror: likeness.mirror,
  }
}

pub fn outlines_of(characters: [Character], style: Style) -> List<Outline> {
  proved require every one in characters { traces(one.segments, one.strokes) }
  claim result.size == characters.size
  claim every i, one in characters {
    result[i].shows(lines_of(one.strokes), style.grid, style.mirrors)
  }

  characters.map(character => Outline.of(character.segments, style.grid, style.mirrors))
}

// Returns the pairs that are too alike, leaving out those that lie wholly before `first_new`.
pub fn find_shortfalls(characters: [Character], style: Style, first_new: Size) -> List<Pair> {
  proved require every one in characters { traces(one.segments, one.strokes) }
  claim are_distinct_or_listed(characters, style, first_new, result)
  claim every pair in result { pair.distance < style.min_distance }

  outlines = outlines_of(characters, style)
  var pairs = List<Pair>()
  for j in first_new..characters.size {
    pairs.append(shortfalls_before(j, characters, outlines, style))
  }

  pairs
}

// Compares the character at `j` with each one before it.
fn shortfalls_before(
  j: Size,
  characters: [Character],
  outlines: [Outline],
  style: Style,
) -> List<Pair> {
  proved require j < characters.size and outlines.size == characters.size
  proved require every i, one in characters {
    outlines[i].shows(lines_of(one.strokes), style.grid, style.mirrors)
  }

  claim every i in 0..j {
    is_distinct_or_listed(characters[i], characters[j], style, result)
  }

  claim every pair in result { pair.distance < style.min_distance }

  var pairs = List<Pair>()
  for i in 0..j {
    invariant every done in 0..i {
      is_distinct_or_listed(characters[done], characters[j], style, pairs)
    }

    likeness = outlines[i].likeness(outlines[j])
    if likeness.distance < style.min_distance {
      pairs.push(pair_of(characters[i], characters[j], likeness))
    } else {
      proof outlines_tell_apart(
        outlines[i],
        outlines[j],
        lines_of(characters[i].strokes),
        lines_of(characters[j].strokes),
        style.grid,
        style.mirrors,
        style.min_distance,
      )
    }
  }

  pairs
}

// Returns the `count` closest pairs, closest first, without ever holding all of the pairs.
pub fn find_most_similar(characters: [Character], style: Style, count: Size) -> List<Pair> {
  proved require every one in characters { traces(one.segments, one.strokes) }

  outlines = outlines_of(characters, style)
  var pairs = List<Pair>(), cutoff = Int.max_value()
  for j in 0..characters.size {
    for i in 0..j {
      likeness = outlines[i].likeness(outlines[j])
      if likeness.distance >= cutoff { continue }
      pairs.push(pair_of(characters[i], characters[j], likeness))
      if pairs.size > 2 * count {
        pairs.sort_by_int(pair => pair.distance)
        cutoff = pairs[count].distance
        pairs.truncate(count)
      }
    }
  }

  pairs.sort_by_int(pair => pair.distance)
  pairs.truncate(count)
  pairs
}

// Each character from `first_new` on is distinct from every one before it, or is listed with it.
pub spec fn are_distinct_or_listed(
  characters: [Character],
  style: Style,
  first_new: Size,
  pairs: [Pair],
) -> Bool {
  every j in first_new..characters.size {
    every i in 0..j {
      is_distinct_or_listed(characters[i], characters[j], style, pairs)
    }
  }
}

spec fn is_distinct_or_listed(a: Character, b: Character, style: Style, pairs: [Pair]) -> Bool {
  differ_by(lines_of(a.strokes), lines_of(b.strokes), style.grid, style.mirrors, style.min_distance)
    or any pair in pairs { pair.first == a.symbol.name and pair.second == b.symbol.name }
}
