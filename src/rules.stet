// What makes a motif or a character well drawn, for the claims.
import ./draft { is_placement }
import ./drawing { all_stay_on, any_overlap, can_join, meet, never_retrace }
import ./geometry { Grid }
import ./growth { Motif }
import ./strokes { Stroke }
import ./style { Style, joins_habits }

// Each stroke draws something, on the grid, and no segment is drawn twice.
pub spec fn is_clean(strokes: [Stroke], grid: Grid) -> Bool {
  all_stay_on(strokes, grid)
    and never_retrace(strokes)
    and every stroke in strokes { not stroke.moves.is_empty() }
}

// Characters grow by parts. A part is one or more allowed strokes, which each meet an earlier one.
pub spec fn is_part(strokes: [Stroke], style: Style) -> Bool {
  not strokes.is_empty()
    and is_clean(strokes, style.grid)
    and is_chain(strokes)
    and every stroke in strokes { style.strokes.has(stroke.moves) }
}

pub spec fn is_chain(strokes: [Stroke]) -> Bool {
  every j in 1..strokes.size {
    any i in 0..j { meet(strokes[i], strokes[j]) }
  }
}

// A motif is a part that can be drawn somewhere beside the habits.
pub spec fn is_valid_motif(motif: [Stroke], style: Style) -> Bool {
  is_part(motif, style) and any placed: List<Stroke> {
    is_placement(placed, motif, style.grid) and joins_habits(placed, style)
  }
}

pub spec fn are_valid_motifs(motifs: [Motif], style: Style) -> Bool {
  not motifs.is_empty() and every motif in motifs { is_valid_motif(motif, style) }
}

pub proof fn joining_keeps_clean(drawn: [Stroke], added: [Stroke], grid: Grid) {
  require is_clean(drawn, grid), is_clean(added, grid), not any_overlap(drawn, added)
  claim is_clean(drawn + added, grid)
}

// One more stroke, which meets both the motif so far and the draft that it's in.
pub proof fn motif_grows(habits: [Stroke], motif: [Stroke], added: [Stroke], style: Style) {
  require motif.is_empty() or (is_part(motif, style) and can_join(habits, motif))
  require is_part(added, style), added.size == 1
  require can_join(motif, added), can_join(habits + motif, added)
  claim is_part(motif + added, style) and can_join(habits, motif + added)

  joining_keeps_clean(motif, added, style.grid)
  prove is_chain(motif + added)
  prove not any_overlap(habits, added)
}
