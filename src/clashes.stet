// Reports on the characters that look like a letter, or have a sign in them.
import ./characters { Character }
import ./distance { differ_by, is_exact, is_found_by, is_within }
import ./likeness { Mirror, Outline }
import ./lines { lines_of }
import ./pairs { can_compare, outlines_of }
import ./shapes { Shape, are_valid_shapes, outline_of }
import ./style { Style }

pub data Clash {
  // The names of a symbol and of a shape.
  symbol: Text,
  shape: Text,
  // How far the character is from a letter, as if they were a pair. It's none for a sign.
  distance: Int?,
  // The mirror that it takes, or none if a plain slide does as well.
  mirror: Mirror?,
}

// Returns the clashes in the order of the characters, and then of the shapes.
pub fn find_clashes(characters: [Character], shapes: [Shape], style: Style) -> List<Clash> {
  spec is_ready = can_compare(characters) and are_valid_shapes(shapes)

  claim if is_ready { are_the_clashes(characters, shapes, style, result) }

  outlines = outlines_of(characters, style)
  shape_outlines = shapes.map(shape => outline_of(shape, style.mirrors))
  var clashes = List<Clash>()
  for at, character in characters {
    invariant if is_ready { are_the_clashes(characters[..at], shapes, style, clashes) }

    clashes.append(clashes_of(character, outlines[at], shapes, shape_outlines, proof_only(style)))
  }

  clashes
}

fn clashes_of(
  character: Character,
  outline: Outline,
  shapes: [Shape],
  shape_outlines: [Outline],
  style: ProofOnly<Style>,
) -> List<Clash> {
  require shape_outlines.size == shapes.size
  spec is_ready = are_valid_shapes(shapes)
    and outline.shows(lines_of(character.strokes), style.mirrors)
    and every i, shape in shapes {
      shape_outlines[i].shows(lines_of(shape.strokes), style.mirrors)
    }

  claim if is_ready {
    every shape in shapes { is_clear_or_listed(character, shape, style, result) }
  }

  claim if is_ready {
    has_no_repeat(result)
      and every clash in result { clash.is_true_of_one(character, shapes, style) }
  }

  var clashes = List<Clash>()
  for at, shape in shapes {
    invariant if is_ready {
      has_no_repeat(clashes) and every clash in clashes {
        any done in 0..at { clash.is_true_of(character, shapes[done], style) }
      }
    }

    (distance, mirror): (Int?, Mirror?) = match shape.kind {
      :letter(margin) => {
        likeness = outline.likeness_below(shape_outlines[at], margin) else continue
        (likeness.distance, likeness.mirror)
      }
      :sign => {
        sighting = shape_outlines[at].find_in(outline) else continue
        (none, sighting.mirror)
      }
    }

    clashes.push(Clash { symbol: character.symbol.name, shape: shape.name, distance, mirror })
  }

  clashes
}

// The list has each clash, once and with its true distance and mirror, and has nothing else.
pub spec fn are_the_clashes(
  characters: [Character],
  shapes: [Shape],
  style: Style,
  clashes: [Clash],
) -> Bool {
  (every character in characters {
    every shape in shapes { is_clear_or_listed(character, shape, style, clashes) }
  })
    and has_no_repeat(clashes)
    and every clash in clashes {
      any character in characters { clash.is_true_of_one(character, shapes, style) }
    }
}

spec fn is_clear_or_listed(
  character: Character,
  shape: Shape,
  style: Style,
  clashes: [Clash],
) -> Bool {
  is_clear_of(character, shape, style) or any clash in clashes { clash.names(character, shape) }
}

pub spec fn is_clear_of(character: Character, shape: Shape, style: Style) -> Bool {
  drawn = lines_of(character.strokes)
  match shape.kind {
    :letter(margin) => differ_by(drawn, lines_of(shape.strokes), style.mirrors, margin)
    :sign => not is_within(lines_of(shape.strokes), drawn, style.mirrors)
  }
}

spec fn Clash.names(self, character: Character, shape: Shape) -> Bool {
  @symbol == character.symbol.name and @shape == shape.name
}

spec fn Clash.is_true_of(self, character: Character, shape: Shape, style: Style) -> Bool {
  drawn = lines_of(character.strokes)
  avoided = lines_of(shape.strokes)
  @names(character, shape) and match shape.kind {
    :letter(margin) => @distance is some(distance)
      and distance < margin
      and is_exact(drawn, avoided, style.mirrors, distance, @mirror)
    :sign => @distance is none and is_found_by(avoided, drawn, style.mirrors, @mirror)
  }
}

spec fn Clash.is_true_of_one(self, character: Character, shapes: [Shape], style: Style) -> Bool {
  any shape in shapes { @is_true_of(character, shape, style) }
}

spec fn has_no_repeat(clashes: [Clash]) -> Bool {
  every j, b in clashes {
    every i in 0..j { clashes[i].symbol != b.symbol or clashes[i].shape != b.shape }
  }
}
