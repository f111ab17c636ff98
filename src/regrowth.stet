// Finds a character to replace one that an alphabet has. The search only proposes it, and `regrown`
// decides, by measures that are proved.
import random { Rng }
import ./batches { BatchNumber, Sizes, keeps_order, sizes_in_order, suits_batch }
import ./characters { Character, character_of }
import ./clashes { find_clashes, is_clear_of }
import ./clearance { clearance }
import ./draft { Draft }
import ./likeness { Outline }
import ./lines { traces }
import ./pairs { are_apart, can_compare, outlines_of }
import ./parts { Parts, for_the_pen }
import ./pen { joins_of }
import ./rules { are_valid_motifs, is_well_drawn }
import ./shapes { Shape, are_valid_shapes }
import ./strokes { Motif, Stroke }
import ./style { Style, is_valid_style }

// This is more than a new character gets, since a replacement may have to be of one exact size.
const max_rounds = 16

// Returns a new character for the symbol at `at`, or none if the search finds no suitable one.
pub fn regrown(
  characters: [Character],
  batch_numbers: [BatchNumber?],
  at: Size,
  style: Style,
  motifs: [Motif],
  shapes: [Shape],
  edit rng: Rng,
) -> Character? {
  require at < characters.size, batch_numbers.size == characters.size
  spec is_ready = is_valid_style(style)
    and are_valid_motifs(motifs, style)
    and are_valid_shapes(shapes)
    and can_compare(characters)

  claim if result is some(new) {
    identical(new.symbol, characters[at].symbol)
      and traces(new.segments, new.strokes)
      and new.joins.touch(new.strokes)
      and if joins_of(new.strokes, style) returns joins { joins == new.joins }
  }

  claim if is_ready and result is some(new) { is_well_drawn(new.strokes, style, motifs) }
  claim if is_ready and result is some(new) { may_replace(new, characters, at, style, shapes) }
  claim if result is some(new) {
    keeps_order(characters, characters[..at] + [new] + characters[at + 1..], batch_numbers)
  }

  claim every size: Size {
    if result is some(new) and suits_batch(size, characters, batch_numbers, at) {
      suits_batch(new.segments.size, characters, batch_numbers, at)
    }
  }

  // With a least distance of 0, it only has to differ from the one that it replaces.
  rivals = if style.min_distance == 0 { characters[at..=at] } else { characters }
  goal = max(style.min_distance, 1)
  taken = outlines_of(rivals, style)
  sizes = sizes_in_order(characters, batch_numbers, at)
  strokes = try grow_replacement(style, motifs, shapes, taken, goal, sizes, edit rng)

  new = character_of(characters[at].symbol, strokes, style)
  outline = outlines_of([new], style)[0]
  is_suitable = sizes.least <= new.segments.size <= sizes.most
    and taken.all(other => outline.likeness_below(other, goal) is none)
    and find_clashes([new], shapes, style).is_empty()
  if is_suitable { new } else { none }
}

// Returns a drawing in pen order that's one of the `sizes`, is `goal` or more from each of `taken`,
// and clashes with no shape. It settles for nothing less.
fn grow_replacement(
  style: Style,
  motifs: [Motif],
  shapes: [Shape],
  taken: [Outline],
  goal: Size,
  sizes: Sizes,
  edit rng: Rng,
) -> List<Stroke>? {
  claim if is_valid_style(style) and are_valid_motifs(motifs, style) and result is some(drawing) {
    is_well_drawn(drawing, style, motifs)
  }

  parts = Parts.of(style, motifs, shapes)
  if parts.starts.signs > 0 { return none }

  // The first motif is random, or every replacement in an alphabet would start from the same one.
  first = rng.below(parts.starts.by_motif.size)
  for round in 0..max_rounds {
    turn = (first + round) % parts.starts.by_motif.size
    draft = search_to_regrow(parts, turn, taken, goal, sizes, edit rng) else continue
    return for_the_pen(draft, parts)
  }

  none
}

// Grows a round of drafts from one motif, and returns the least awkward that has no fault.
fn search_to_regrow(
  parts: Parts,
  motif: Int,
  taken: [Outline],
  goal: Size,
  sizes: Sizes,
  edit rng: Rng,
) -> Draft? {
  claim if result is some(draft) { parts.allow(draft) }

  var best: Draft? = none, best_cost = Int.max_value()
  parts.grow_round(motif, sizes.most, edit rng, (draft, cost) => {
    if cost >= best_cost { return :start_again }
    is_suitable = draft.segments.size >= sizes.least
      and clearance(draft, parts.style, taken, goal, goal) == goal
      and parts.avoided.count_letters(draft) == 0
    if not is_suitable { return :keep_growing }
    (best, best_cost) = (draft, cost)
    :start_again
  })

  best
}

// It keeps its distance from every character, differs from the one at `at`, and has no clash.
pub spec fn may_replace(
  new: Character,
  characters: [Character],
  at: Int,
  style: Style,
  shapes: [Shape],
) -> Bool {
  (every other in characters { are_apart(new, other, style, style.min_distance) })
    and 0 <= at < characters.size
    and are_apart(new, characters[at], style, 1)
    and every shape in shapes { is_clear_of(new, shape, style) }
}
