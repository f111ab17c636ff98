// What characters are built from, and the steps that build one. Each step keeps it well drawn.
import random { Rng }
import ./avoided { Avoided }
import ./draft { Draft, Piece, Placements }
import ./drawing { box_decides_fit, can_join }
import ./geometry { Offset }
import ./legibility { awkwardness }
import ./lines { is_anchor, spots_of }
import ./pen { in_pen_order }
import ./picking { add_one_of }
import ./placing { are_positions_of, motif_placements, stroke_placements }
import ./rules {
  are_allowed_strokes, are_valid_motifs, clean_strokes_differ, has_motif, is_part, is_well_drawn,
  joining_keeps_rules, keeps_style, reordering_keeps_rules, sliding_keeps_rules,
}
import ./shapes { Shape }
import ./starts { Starts, all_join, carry_motifs }
import ./strokes { Motif, Stroke, bounds_of, shifted }
import ./style { Style, are_the_habits, habit_strokes, habits_are_clean, is_valid_style }

const drafts_per_round = 24

// After its first motif, a draft grows by another one time in this many, and otherwise by a stroke.
const motif_odds = 4

// All that the characters of one style are built from.
pub data Parts {
  style: Style,
  motifs: List<Motif>,
  habits: Draft,
  placed_motifs: List<Placements>,
  placed_strokes: List<Placements>,
  avoided: Avoided,
  starts: Starts,
}

pub fn Parts.of(style: Style, motifs: [Motif], shapes: [Shape]) -> Parts {
  claim if is_valid_style(style) and are_valid_motifs(motifs, style) { result.are_sound() }
  claim result.style == style and result.motifs == motifs

  habits = Draft.of(habit_strokes(style))
  proof if is_valid_style(style) { habits_are_clean(habits.strokes, style) }
  placed_motifs = motifs.map(motif => motif_placements(motif, style))
  placed_strokes = stroke_placements(style)
  avoided = Avoided.of(shapes, style.mirrors)
  starts = Starts.of(habits, placed_motifs, placed_strokes, avoided)
  Parts { style, motifs, habits, placed_motifs, placed_strokes, avoided, starts }
}

// What a search wants done with a draft that it has seen.
pub type NextStep = keep_growing | start_again

// Grows a round of drafts from one motif, each a piece at a time, for as long as it has at most
// `max_size` segments. At each size, `consider` is given the settled draft and its awkwardness.
pub fn Parts.grow_round(
  self,
  motif: Int,
  max_size: Int,
  edit rng: Rng,
  consider: fn(take Draft, Int) -> NextStep,
) {
  for _ in 0..drafts_per_round {
    var draft = @start(motif, edit rng)
    while draft.segments.size <= max_size {
      invariant @allow(draft)

      finished = settled(draft, @style)
      cost = awkwardness(finished, @style.grid)
      if consider(finished, cost) == :start_again or not @grow(edit draft, edit rng) { break }
    }
  }
}

// Draws the habits and one motif.
fn Parts.start(self, motif: Int, edit rng: Rng) -> Draft {
  require 0 <= motif < @starts.by_motif.size
  claim @allow(result)

  var draft = copy @habits
  prove if @are_sound() {
    any piece in @starts.by_motif[motif..=motif][0] { can_join(draft.strokes, piece.strokes) }
  }

  _ = add_one_of(edit draft, @starts.by_motif[motif..=motif], edit rng, (_, _) => true)

  // A motif always fits beside the habits, so it was added.
  proof if @are_sound() {
    added = draft.strokes[@habits.strokes.size..]
    prove is_part(added, @style) and any one in @motifs { has_motif(added, one) }
    joining_keeps_rules(@habits.strokes, added, @style, @motifs)
  }

  draft
}

// Adds a motif or a stroke, and returns false if there's no room for either without another sign.
fn Parts.grow(self, edit draft: Draft, edit rng: Rng) -> Bool {
  claim if @allow(old draft) { @allow(draft) }

  spec before = draft.strokes
  has_grown = (rng.below(motif_odds) == 0
      and add_one_of(
        edit draft,
        @placed_motifs,
        edit rng,
        (so_far, piece) => @adds_no_sign(so_far, piece),
      ))
    or add_one_of(
      edit draft,
      @placed_strokes,
      edit rng,
      (so_far, piece) => @adds_no_sign(so_far, piece),
    )
  proof if has_grown and @are_sound() and is_well_drawn(before, @style, @motifs) {
    joining_keeps_rules(before, draft.strokes[before.size..], @style, @motifs)
  }

  has_grown
}

fn Parts.adds_no_sign(self, draft: Draft, piece: Piece) -> Bool {
  @avoided.count_signs(draft, piece) <= @starts.signs
}

// With no habit to hold it in place, a character goes in the grid's top left corner.
fn settled(draft: Draft, style: Style) -> Draft {
  claim every motifs: List<Motif> {
    if is_well_drawn(draft.strokes, style, motifs) { is_well_drawn(result.strokes, style, motifs) }
  }

  if not style.habits.is_empty() { return draft }
  bounds = bounds_of(draft.strokes)
  slid = shifted(draft.strokes, Offset { dx: -bounds.left, dy: -bounds.top })
  prove every motifs: List<Motif> {
    if is_well_drawn(draft.strokes, style, motifs) { is_well_drawn(slid, style, motifs) }
  } by {
    prove every spot in spots_of(draft.strokes) { is_anchor(spot, style.grid) }
    box_decides_fit(slid, draft.strokes, -bounds.left, -bounds.top, bounds, style.grid)
    sliding_keeps_rules(slid, draft.strokes, -bounds.left, -bounds.top, style, motifs)
  }

  Draft.of(slid)
}

pub fn for_the_pen(draft: Draft, parts: Parts) -> List<Stroke> {
  spec is_ready = is_well_drawn(draft.strokes, parts.style, parts.motifs)

  claim if is_ready { is_well_drawn(result, parts.style, parts.motifs) }

  ordered = in_pen_order(draft.strokes, parts.style)
  proof if is_ready {
    clean_strokes_differ(draft.strokes, parts.style.grid)
    reordering_keeps_rules(ordered, draft.strokes, parts.style, parts.motifs)
  }

  ordered
}

// They are whenever they're made from an alphabet's style and motifs.
pub spec fn Parts.are_sound(self) -> Bool {
  are_the_habits(@habits.strokes, @style)
    and keeps_style(@habits.strokes, @style)
    and are_allowed_strokes(@placed_strokes, @style)
    and @placed_motifs.size == @motifs.size
    and every i, pieces in @placed_motifs { are_positions_of(@motifs[i], pieces, @style) }
    and all_join(@starts.by_motif, @habits)
    and carry_motifs(@starts.by_motif, @style, @motifs)
}

// Sound parts allow only a draft that's well drawn.
pub spec fn Parts.allow(self, draft: Draft) -> Bool {
  if @are_sound() { is_well_drawn(draft.strokes, @style, @motifs) }
}
