// The search for new characters. What it finds is proved to keep the style, but not to be distinct
// or clear of the shapes: the alphabet ranks it by size, and finds shortfalls and clashes itself.
import random { Rng }
import ./batches { Sizes }
import ./clearance { clearance }
import ./draft { Draft }
import ./legibility { awkwardness }
import ./likeness { Outline }
import ./parts { Parts, for_the_pen, settled }
import ./rules { are_valid_motifs, is_well_drawn }
import ./shapes { Shape }
import ./strokes { Motif, Stroke }
import ./style { Style, is_valid_style }

// A round grows drafts from one motif. If none is distinct, the next round takes the next motif.
const drafts_per_round = 24
const max_rounds = 8

// A replacement gets more rounds, since it may have to be of one exact size.
const max_replacement_rounds = 16

// Returns `count` drawings in pen order. Where they can, they first avoid the signs, then keep
// their distance from `taken` and each other, and then avoid the letters.
pub fn grow_drawings(
  style: Style,
  motifs: [Motif],
  shapes: [Shape],
  take taken: List<Outline>,
  count: Size,
  edit rng: Rng,
) -> List<List<Stroke>> {
  claim result.size == count
  claim if is_valid_style(style) and are_valid_motifs(motifs, style) {
    every drawing in result { is_well_drawn(drawing, style, motifs) }
  }

  parts = Parts.of(style, motifs, shapes)
  var drawings = List<List<Stroke>>()
  for _ in 0..count {
    draft = search(parts, taken, edit rng)
    taken.push(Outline.of(draft.segments, style.mirrors))
    drawings.push(for_the_pen(draft, parts))
  }

  drawings
}

// Returns a drawing in pen order that's one of the `sizes`, is `goal` or more from each of `taken`,
// and clashes with no shape. It settles for nothing less.
pub fn grow_replacement(
  style: Style,
  motifs: [Motif],
  shapes: [Shape],
  taken: [Outline],
  goal: Size,
  sizes: Sizes,
  edit rng: Rng,
) -> List<Stroke>? {
  claim if is_valid_style(style) and are_valid_motifs(motifs, style) and result is some(drawing) {
    is_well_drawn(drawing, style, motifs)
  }

  parts = Parts.of(style, motifs, shapes)
  if parts.starts.signs > 0 { return none }

  // The first motif is random, or every replacement in an alphabet would start from the same one.
  first = rng.below(parts.starts.by_motif.size)
  for round in 0..max_replacement_rounds {
    turn = (first + round) % parts.starts.by_motif.size
    draft = search_for_suitable(parts, turn, taken, goal, sizes, edit rng) else continue
    return for_the_pen(draft, parts)
  }

  none
}

// `letters` is how many it clashes with. Signs aren't counted, since every draft has equally few.
data Candidate { draft: Draft, clearance: Int, letters: Int, cost: Int }

// Grows drafts a piece at a time until they're distinct and like no letter, and returns the least
// awkward. If none gets there, it returns the one that came closest.
fn search(parts: Parts, taken: [Outline], edit rng: Rng) -> Draft {
  claim parts.allow(result)

  style = parts.style
  goal = style.min_distance

  // Any draft beats this.
  var best = Candidate { draft: parts.habits, clearance: -1, letters: 0, cost: 0 }
  for round in 0..max_rounds {
    // The motifs take turns, or the smallest would start nearly every character.
    turn = (taken.size + round) % parts.starts.by_motif.size
    for tries in 0..drafts_per_round {
      // The very first draft replaces the bare habits, so those are never returned.
      invariant if round == 0 and tries == 0 {
        best.clearance == -1
      } else {
        parts.allow(best.draft)
      }

      var draft = parts.start(turn, edit rng), has_grown = true
      while has_grown {
        invariant parts.allow(draft)
        invariant parts.allow(best.draft) or (has_grown and best.clearance == -1)

        finished = settled(draft, style)
        cost = awkwardness(finished, style.grid)
        letters = parts.avoided.count_letters(finished)

        // This is the clearance that it would take to replace the best so far.
        needed = if wins_tie(finished, letters, cost, best, goal) {
          best.clearance
        } else {
          best.clearance + 1
        }

        // While the best is like a letter, a larger draft may still beat it.
        if needed > goal and best.letters == 0 { break }
        found = clearance(finished, style, taken, needed, goal)
        if found >= needed {
          best = Candidate { draft: finished, clearance: found, letters, cost }
        }

        if found == goal and letters == 0 { break }
        has_grown = parts.grow(edit draft, edit rng)
      }
    }

    if best.clearance == goal and best.letters == 0 { break }
  }

  best.draft
}

// Of two drafts with the same clearance, the one that's like fewer letters wins. After that, if
// both fall short, the larger does. It will go to a rarer symbol, where a lookalike does less harm.
fn wins_tie(draft: Draft, letters: Int, cost: Int, best: Candidate, goal: Int) -> Bool {
  if letters != best.letters {
    letters < best.letters
  } else if best.clearance == goal {
    cost < best.cost
  } else {
    draft.segments.size > best.draft.segments.size
  }
}

// Grows a round of drafts from one motif, and returns the least awkward that has no fault.
fn search_for_suitable(
  parts: Parts,
  motif: Int,
  taken: [Outline],
  goal: Size,
  sizes: Sizes,
  edit rng: Rng,
) -> Draft? {
  claim if result is some(draft) { parts.allow(draft) }

  style = parts.style
  var best: Draft? = none, best_cost = Int.max_value()
  for _ in 0..drafts_per_round {
    var draft = parts.start(motif, edit rng)
    while draft.segments.size <= sizes.most {
      invariant parts.allow(draft) and if best is some(one) { parts.allow(one) }

      finished = settled(draft, style)
      cost = awkwardness(finished, style.grid)
      if cost >= best_cost { break }
      if draft.segments.size >= sizes.least
          and clearance(finished, style, taken, goal, goal) == goal
          and parts.avoided.count_letters(finished) == 0 {
        (best, best_cost) = (finished, cost)
        break
      }

      if not parts.grow(edit draft, edit rng) { break }
    }
  }

  best
}
