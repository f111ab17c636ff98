// Finds a character to replace one that an alphabet has.
import random { Rng }
import ./batches { sizes_in_order }
import ./characters { Character, character_of }
import ./growth { Motif, grow_replacement }
import ./pairs { outlines_of }
import ./shapes { Shape }
import ./style { Style }

// Returns a new character for the symbol at `at`, or none if the search finds no suitable one.
pub fn regrown(
  characters: [Character],
  at: Size,
  style: Style,
  motifs: [Motif],
  shapes: [Shape],
  edit rng: Rng,
) -> Character? {
  require at < characters.size

  // With a least distance of 0, it only has to differ from the one that it replaces.
  rivals = if style.min_distance == 0 { characters[at..=at] } else { characters }
  goal = max(style.min_distance, 1)
  taken = outlines_of(rivals, style)
  sizes = sizes_in_order(characters, at)
  strokes = try grow_replacement(style, motifs, shapes, taken, goal, sizes, edit rng)
  character_of(characters[at].symbol, strokes, style)
}
