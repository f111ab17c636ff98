// The search for new characters. What it finds is proved to keep the style, but not to be distinct
// or clear of the shapes: the alphabet ranks it by size, and finds shortfalls and clashes itself.
import random { Rng }
import ./avoided { Avoided }
import ./batches { Sizes }
import ./clearance { clearance }
import ./draft { Draft, Piece, Placements }
import ./drawing { box_decides_fit, can_join }
import ./geometry { Offset }
import ./legibility { awkwardness }
import ./likeness { Outline }
import ./lines { is_anchor, spots_of }
import ./pen { in_pen_order }
import ./picking { add_one_of }
import ./placing { are_positions_of, motif_placements, stroke_placements }
import ./rules {
  are_allowed_strokes, are_valid_motifs, clean_strokes_differ, has_motif, is_part, is_well_drawn,
  joining_keeps_rules, keeps_style, reordering_keeps_rules, sliding_keeps_rules,
}
import ./shapes { Shape }
import ./starts { Starts, all_join, carry_motifs }
import ./strokes { Motif, Stroke, bounds_of, shifted }
import ./style { Style, are_the_habits, habit_strokes, habits_are_clean, is_valid_style }

// A round grows drafts from one motif. If none is distinct, the next round takes the next motif.
const drafts_per_round = 24
const max_rounds = 8

// A replacement gets more rounds, since it may have to be of one exact size.
const max_replacement_rounds = 16

// After its first motif, a draft grows by another one time in this many, and otherwise by a stroke.
const motif_odds = 4

// Returns `count` drawings in pen order. Where they can, they first avoid the signs, then keep
// their distance from `taken` and each other, and then avoid the letters.
pub fn grow_drawings(
  style: Style,
  motifs: [Motif],
  shapes: [Shape],
  take taken: List<Outline>,
  count: Size,
  edit rng: Rng,
) -> List<List<Stroke>> {
  claim result.size == count
  claim if is_valid_style(style) and are_valid_motifs(motifs, style) {
    every drawing in result { is_well_drawn(drawing, style, motifs) }
  }

  parts = Parts.of(style, motifs, shapes)
  var drawings = List<List<Stroke>>()
  for _ in 0..count {
    draft = search(parts, taken, edit rng)
    taken.push(Outline.of(draft.segments, style.mirrors))
    drawings.push(for_the_pen(draft, parts))
  }

  drawings
}

// Returns a drawing in pen order that's one of the `sizes`, is `goal` or more from each of `taken`,
// and clashes with no shape. It settles for nothing less.
pub fn grow_replacement(
  style: Style,
  motifs: [Motif],
  shapes: [Shape],
  taken: [Outline],
  goal: Size,
  sizes: Sizes,
  edit rng: Rng,
) -> List<Stroke>? {
  claim if is_valid_style(style) and are_valid_motifs(motifs, style) and result is some(drawing) {
    is_well_drawn(drawing, style, motifs)
  }

  parts = Parts.of(style, motifs, shapes)
  if parts.starts.signs > 0 { return none }

  // The first motif is random, or every replacement in an alphabet would start from the same one.
  first = rng.below(parts.starts.by_motif.size)
  for round in 0..max_replacement_rounds {
    turn = (first + round) % parts.starts.by_motif.size
    draft = search_for_suitable(parts, turn, taken, goal, sizes, edit rng) else continue
    return for_the_pen(draft, parts)
  }

  none
}

fn for_the_pen(draft: Draft, parts: Parts) -> List<Stroke> {
  spec is_ready = is_well_drawn(draft.strokes, parts.style, parts.motifs)

  claim if is_ready { is_well_drawn(result, parts.style, parts.motifs) }

  ordered = in_pen_order(draft.strokes, parts.style)
  proof if is_ready {
    clean_strokes_differ(draft.strokes, parts.style.grid)
    reordering_keeps_rules(ordered, draft.strokes, parts.style, parts.motifs)
  }

  ordered
}

// All that the characters of one style are built from.
data Parts {
  style: Style,
  motifs: List<Motif>,
  habits: Draft,
  placed_motifs: List<Placements>,
  placed_strokes: List<Placements>,
  avoided: Avoided,
  starts: Starts,
}

fn Parts.of(style: Style, motifs: [Motif], shapes: [Shape]) -> Parts {
  claim if is_valid_style(style) and are_valid_motifs(motifs, style) { result.are_sound() }
  claim result.style == style and result.motifs == motifs

  habits = Draft.of(habit_strokes(style))
  proof if is_valid_style(style) { habits_are_clean(habits.strokes, style) }
  placed_motifs = motifs.map(motif => motif_placements(motif, style))
  placed_strokes = stroke_placements(style)
  avoided = Avoided.of(shapes, style.mirrors)
  starts = Starts.of(habits, placed_motifs, placed_strokes, avoided)
  Parts { style, motifs, habits, placed_motifs, placed_strokes, avoided, starts }
}

// `letters` is how many it clashes with. Signs aren't counted, since every draft has equally few.
data Candidate { draft: Draft, clearance: Int, letters: Int, cost: Int }

// Grows drafts a piece at a time until they're distinct and like no letter, and returns the least
// awkward. If none gets there, it returns the one that came closest.
fn search(parts: Parts, taken: [Outline], edit rng: Rng) -> Draft {
  claim parts.allow(result)

  style = parts.style
  goal = style.min_distance

  // Any draft beats this.
  var best = Candidate { draft: parts.habits, clearance: -1, letters: 0, cost: 0 }
  for round in 0..max_rounds {
    // The motifs take turns, or the smallest would start nearly every character.
    turn = (taken.size + round) % parts.starts.by_motif.size
    for tries in 0..drafts_per_round {
      // The very first draft replaces the bare habits, so those are never returned.
      invariant if round == 0 and tries == 0 {
        best.clearance == -1
      } else {
        parts.allow(best.draft)
      }

      var draft = parts.start(turn, edit rng), has_grown = true
      while has_grown {
        invariant parts.allow(draft)
        invariant parts.allow(best.draft) or (has_grown and best.clearance == -1)

        finished = settled(draft, style)
        cost = awkwardness(finished, style.grid)
        letters = parts.avoided.count_letters(finished)

        // This is the clearance that it would take to replace the best so far.
        needed = if wins_tie(finished, letters, cost, best, goal) {
          best.clearance
        } else {
          best.clearance + 1
        }

        // While the best is like a letter, a larger draft may still beat it.
        if needed > goal and best.letters == 0 { break }
        found = clearance(finished, style, taken, needed, goal)
        if found >= needed {
          best = Candidate { draft: finished, clearance: found, letters, cost }
        }

        if found == goal and letters == 0 { break }
        has_grown = parts.grow(edit draft, edit rng)
      }
    }

    if best.clearance == goal and best.letters == 0 { break }
  }

  best.draft
}

// Of two drafts with the same clearance, the one that's like fewer letters wins. After that, if
// both fall short, the larger does. It will go to a rarer symbol, where a lookalike does less harm.
fn wins_tie(draft: Draft, letters: Int, cost: Int, best: Candidate, goal: Int) -> Bool {
  if letters != best.letters {
    letters < best.letters
  } else if best.clearance == goal {
    cost < best.cost
  } else {
    draft.segments.size > best.draft.segments.size
  }
}

// Grows a round of drafts from one motif, and returns the least awkward that has no fault.
fn search_for_suitable(
  parts: Parts,
  motif: Int,
  taken: [Outline],
  goal: Size,
  sizes: Sizes,
  edit rng: Rng,
) -> Draft? {
  claim if result is some(draft) { parts.allow(draft) }

  style = parts.style
  var best: Draft? = none, best_cost = Int.max_value()
  for _ in 0..drafts_per_round {
    var draft = parts.start(motif, edit rng)
    while draft.segments.size <= sizes.most {
      invariant parts.allow(draft) and if best is some(one) { parts.allow(one) }

      finished = settled(draft, style)
      cost = awkwardness(finished, style.grid)
      if cost >= best_cost { break }
      if draft.segments.size >= sizes.least
          and clearance(finished, style, taken, goal, goal) == goal
          and parts.avoided.count_letters(finished) == 0 {
        (best, best_cost) = (finished, cost)
        break
      }

      if not parts.grow(edit draft, edit rng) { break }
    }
  }

  best
}

// Draws the habits and one motif.
fn Parts.start(self, motif: Int, edit rng: Rng) -> Draft {
  require 0 <= motif < @starts.by_motif.size
  claim @allow(result)

  var draft = copy @habits
  prove if @are_sound() {
    any piece in @starts.by_motif[motif..=motif][0] { can_join(draft.strokes, piece.strokes) }
  }

  _ = add_one_of(edit draft, @starts.by_motif[motif..=motif], edit rng, (_, _) => true)

  // A motif always fits beside the habits, so it was added.
  proof if @are_sound() {
    added = draft.strokes[@habits.strokes.size..]
    prove is_part(added, @style) and any one in @motifs { has_motif(added, one) }
    joining_keeps_rules(@habits.strokes, added, @style, @motifs)
  }

  draft
}

// Adds a motif or a stroke, and returns false if there's no room for either without another sign.
fn Parts.grow(self, edit draft: Draft, edit rng: Rng) -> Bool {
  claim if @allow(old draft) { @allow(draft) }

  spec before = draft.strokes
  has_grown = (rng.below(motif_odds) == 0
      and add_one_of(
        edit draft,
        @placed_motifs,
        edit rng,
        (so_far, piece) => @adds_no_sign(so_far, piece),
      ))
    or add_one_of(
      edit draft,
      @placed_strokes,
      edit rng,
      (so_far, piece) => @adds_no_sign(so_far, piece),
    )
  proof if has_grown and @are_sound() and is_well_drawn(before, @style, @motifs) {
    joining_keeps_rules(before, draft.strokes[before.size..], @style, @motifs)
  }

  has_grown
}

fn Parts.adds_no_sign(self, draft: Draft, piece: Piece) -> Bool {
  @avoided.count_signs(draft, piece) <= @starts.signs
}

// With no habit to hold it in place, a character goes in the grid's top left corner.
fn settled(draft: Draft, style: Style) -> Draft {
  claim every motifs: List<Motif> {
    if is_well_drawn(draft.strokes, style, motifs) { is_well_drawn(result.strokes, style, motifs) }
  }

  if not style.habits.is_empty() { return draft }
  bounds = bounds_of(draft.strokes)
  slid = shifted(draft.strokes, Offset { dx: -bounds.left, dy: -bounds.top })
  prove every motifs: List<Motif> {
    if is_well_drawn(draft.strokes, style, motifs) { is_well_drawn(slid, style, motifs) }
  } by {
    prove every spot in spots_of(draft.strokes) { is_anchor(spot, style.grid) }
    box_decides_fit(slid, draft.strokes, -bounds.left, -bounds.top, bounds, style.grid)
    sliding_keeps_rules(slid, draft.strokes, -bounds.left, -bounds.top, style, motifs)
  }

  Draft.of(slid)
}

// They are whenever they're made from an alphabet's style and motifs.
spec fn Parts.are_sound(self) -> Bool {
  are_the_habits(@habits.strokes, @style)
    and keeps_style(@habits.strokes, @style)
    and are_allowed_strokes(@placed_strokes, @style)
    and @placed_motifs.size == @motifs.size
    and every i, pieces in @placed_motifs { are_positions_of(@motifs[i], pieces, @style) }
    and all_join(@starts.by_motif, @habits)
    and carry_motifs(@starts.by_motif, @style, @motifs)
}

// Sound parts allow only a draft that's well drawn.
spec fn Parts.allow(self, draft: Draft) -> Bool {
  if @are_sound() { is_well_drawn(draft.strokes, @style, @motifs) }
}
