// The search that extends an alphabet. What it finds is proved to keep the style, but not to be
// distinct or clear of the shapes: the alphabet ranks it by size, and finds shortfalls and clashes
// itself.
import random { Rng }
import ./clearance { clearance }
import ./draft { Draft }
import ./likeness { Outline }
import ./parts { NextStep, NextStep, Parts, for_the_pen }
import ./rules { are_valid_motifs, is_well_drawn }
import ./shapes { Shape }
import ./strokes { Motif, Stroke }
import ./style { Style, is_valid_style }

// If a round gives no draft that's distinct and like no letter, the next takes the next motif.
const max_rounds = 8

// Returns `count` drawings in pen order. Where they can, they first avoid the signs, then keep
// their distance from `taken` and each other, and then avoid the letters.
pub fn grow_drawings(
  style: Style,
  motifs: [Motif],
  shapes: [Shape],
  take taken: List<Outline>,
  count: Size,
  edit rng: Rng,
) -> List<List<Stroke>> {
  claim result.size == count
  claim if is_valid_style(style) and are_valid_motifs(motifs, style) {
    every drawing in result { is_well_drawn(drawing, style, motifs) }
  }

  parts = Parts.of(style, motifs, shapes)
  var drawings = List<List<Stroke>>()
  for _ in 0..count {
    draft = search_to_extend(parts, taken, edit rng)
    taken.push(Outline.of(draft.segments, style.mirrors))
    drawings.push(for_the_pen(draft, parts))
  }

  drawings
}

// `letters` is how many it clashes with. Signs aren't counted, since every draft has equally few.
data Candidate { draft: Draft, clearance: Int, letters: Int, cost: Int }

// Returns the least awkward draft that's distinct and like no letter. If none is, it returns the
// one that came closest.
fn search_to_extend(parts: Parts, taken: [Outline], edit rng: Rng) -> Draft {
  claim parts.allow(result)

  goal = parts.style.min_distance
  var best: Candidate? = none
  for round in 0..max_rounds {
    // The motifs take turns, or the smallest would start nearly every character.
    turn = (taken.size + round) % parts.starts.by_motif.size
    parts.grow_round(turn, Int.max_value(), edit rng, (draft, cost) => {
      invariant if best is some(one) { parts.allow(one.draft) }

      consider(draft, cost, edit best, parts, taken)
    })

    if best is some(one) and one.clearance == goal and one.letters == 0 { break }
  }

  // The very first draft is always kept.
  prove best is not none
  (best else never).draft
}

// Makes the draft the best so far, if it is.
fn consider(
  take draft: Draft,
  cost: Int,
  edit best: Candidate?,
  parts: Parts,
  taken: [Outline],
) -> NextStep {
  goal = parts.style.min_distance
  letters = parts.avoided.count_letters(draft)

  // This is the clearance that it would take to replace the best so far.
  var needed = 0
  if best is some(rival) {
    needed = rival.clearance + if wins_tie(draft, letters, cost, rival, goal) { 0 } else { 1 }

    // While the best is like a letter, a larger draft may still beat it.
    if needed > goal and rival.letters == 0 { return :start_again }
  }

  found = clearance(draft, parts.style, taken, needed, goal)
  if found >= needed { best = Candidate { draft, clearance: found, letters, cost } }
  if found == goal and letters == 0 { :start_again } else { :keep_growing }
}

// Of two drafts with the same clearance, the one that's like fewer letters wins. After that, if
// both fall short, the larger does. It will go to a rarer symbol, where a lookalike does less harm.
fn wins_tie(draft: Draft, letters: Int, cost: Int, best: Candidate, goal: Int) -> Bool {
  if letters != best.letters {
    letters < best.letters
  } else if best.clearance == goal {
    cost < best.cost
  } else {
    draft.segments.size > best.draft.segments.size
  }
}
