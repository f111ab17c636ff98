// What makes a motif or a character well drawn, for the claims.
import ./draft { Placements, is_placement }
import ./drawing {
  all_differ, all_stay_on, are_slid, can_join, is_slid, meet, never_retrace, sliding_keeps_contacts,
}
import ./geometry { Grid }
import ./strokes { Motif, Stroke }
import ./style { Style, has_every_habit, is_habit, joins_habits }

// All that's promised of a character that the package grows.
pub spec fn is_well_drawn(strokes: [Stroke], style: Style, motifs: [Motif]) -> Bool {
  keeps_style(strokes, style) and any motif in motifs { has_motif(strokes, motif) }
}

pub spec fn keeps_style(strokes: [Stroke], style: Style) -> Bool {
  is_clean(strokes, style.grid)
    and has_every_habit(strokes, style)
    and nothing_floats(strokes, style)
    and every stroke in strokes { is_habit(stroke, style) or style.strokes.has(stroke.moves) }
}

// Take any group of the strokes that has the habits in it, or any one stroke if there are none.
// Unless that's all of them, it meets a stroke outside it.
spec fn nothing_floats(strokes: [Stroke], style: Style) -> Bool {
  every group: List<Stroke> { not leaves_some_loose(group, strokes, style) }
}

spec fn leaves_some_loose(group: [Stroke], strokes: [Stroke], style: Style) -> Bool {
  (any stroke in strokes { group.has(stroke) })
    and (any stroke in strokes { not group.has(stroke) })
    and (every stroke in strokes {
      if is_habit(stroke, style) { group.has(stroke) }
    })
    and is_cut_off(group, strokes)
}

spec fn is_cut_off(group: [Stroke], strokes: [Stroke]) -> Bool {
  every a in strokes {
    every b in strokes {
      if meet(a, b) { group.has(a) == group.has(b) }
    }
  }
}

// All of the motif's strokes are there, slid together so that its first lands on `first`.
pub spec fn has_motif(strokes: [Stroke], motif: [Stroke]) -> Bool {
  any first in strokes { has_motif_at(first, strokes, motif) }
}

spec fn has_motif_at(first: Stroke, strokes: [Stroke], motif: [Stroke]) -> Bool {
  not motif.is_empty() and every part in motif {
    any stroke in strokes {
      is_slid(stroke, part, first.start.x - motif[0].start.x, first.start.y - motif[0].start.y)
    }
  }
}

// Each stroke draws something, on the grid, and no segment is drawn twice.
pub spec fn is_clean(strokes: [Stroke], grid: Grid) -> Bool {
  all_stay_on(strokes, grid)
    and never_retrace(strokes)
    and every stroke in strokes { not stroke.moves.is_empty() }
}

// Characters grow by parts. A part is one or more allowed strokes, which each meet an earlier one.
pub spec fn is_part(strokes: [Stroke], style: Style) -> Bool {
  not strokes.is_empty()
    and is_clean(strokes, style.grid)
    and is_chain(strokes)
    and every stroke in strokes { style.strokes.has(stroke.moves) }
}

pub spec fn is_chain(strokes: [Stroke]) -> Bool {
  every j in 1..strokes.size {
    any i in 0..j { meet(strokes[i], strokes[j]) }
  }
}

// A motif is a part that can be drawn somewhere beside the habits.
pub spec fn is_valid_motif(motif: [Stroke], style: Style) -> Bool {
  is_part(motif, style) and any placed: List<Stroke> {
    is_placement(placed, motif, style.grid) and joins_habits(placed, style)
  }
}

pub spec fn are_valid_motifs(motifs: [Motif], style: Style) -> Bool {
  not motifs.is_empty() and every motif in motifs { is_valid_motif(motif, style) }
}

// Each piece is one allowed stroke, and at least one of them can start a character.
pub spec fn are_allowed_strokes(choices: [Placements], style: Style) -> Bool {
  (every pieces in choices {
    every piece in pieces { piece.strokes.size == 1 and is_part(piece.strokes, style) }
  })
    and any pieces in choices {
      any piece in pieces { joins_habits(piece.strokes, style) }
    }
}

// One more stroke, which meets both the motif so far and the draft that it's in.
pub proof fn motif_grows(habits: [Stroke], motif: [Stroke], added: [Stroke], style: Style) {
  require motif.is_empty() or (is_part(motif, style) and can_join(habits, motif))
  require is_part(added, style), added.size == 1
  require can_join(motif, added), can_join(habits + motif, added)
  claim is_part(motif + added, style) and can_join(habits, motif + added)
}

pub proof fn placement_is_part(placed: [Stroke], motif: [Stroke], style: Style) {
  require is_part(motif, style), is_placement(placed, motif, style.grid)
  claim is_part(placed, style) and has_motif(placed, motif)

  sliding_keeps_contacts(
    placed,
    motif,
    placed[0].start.x - motif[0].start.x,
    placed[0].start.y - motif[0].start.y,
  )
}

pub proof fn joining_keeps_rules(drawn: [Stroke], added: [Stroke], style: Style, motifs: [Motif]) {
  require keeps_style(drawn, style), is_part(added, style), can_join(drawn, added)
  require any motif in motifs { has_motif(drawn, motif) or has_motif(added, motif) }
  claim is_well_drawn(drawn + added, style, motifs)

  more_strokes_keep_motifs(drawn + added, drawn, motifs)
  prove every group: List<Stroke> { not leaves_some_loose(group, drawn + added, style) } by {
    joining_leaves_none_loose(group, drawn, added, style)
  }
}

proof fn joining_leaves_none_loose(
  group: [Stroke],
  drawn: [Stroke],
  added: [Stroke],
  style: Style,
) {
  require not leaves_some_loose(group, drawn, style), is_chain(added), can_join(drawn, added)
  claim not leaves_some_loose(group, drawn + added, style)

  if is_cut_off(group, drawn + added) { chain_stays_whole(group, added, added.size) }
}

proof fn chain_stays_whole(group: [Stroke], chain: [Stroke], count: Int) {
  require is_chain(chain), is_cut_off(group, chain), 0 <= count <= chain.size
  claim every i in 0..count { group.has(chain[i]) == group.has(chain[0]) }
  decreases count

  if count > 0 { chain_stays_whole(group, chain, count - 1) }
}

pub proof fn more_strokes_keep_motifs(more: [Stroke], strokes: [Stroke], motifs: [Motif]) {
  require every stroke in strokes { more.has(stroke) }
  claim every motif in motifs {
    if has_motif(strokes, motif) { has_motif(more, motif) }
  }
}

pub proof fn sliding_keeps_rules(
  slid: [Stroke],
  strokes: [Stroke],
  dx: Int,
  dy: Int,
  style: Style,
  motifs: [Motif],
) {
  require is_well_drawn(strokes, style, motifs), style.habits.is_empty()
  require are_slid(slid, strokes, dx, dy), all_stay_on(slid, style.grid)
  require strokes.size <= Size.max_items()
  claim is_well_drawn(slid, style, motifs)

  sliding_keeps_contacts(slid, strokes, dx, dy)
  prove every group: List<Stroke> { not leaves_some_loose(group, slid, style) } by {
    unslid = strokes.filter(stroke => any one in group { is_slid(one, stroke, dx, dy) })
    prove every i, stroke in strokes { unslid.has(stroke) == group.has(slid[i]) }
    prove not leaves_some_loose(unslid, strokes, style)
    prove if is_cut_off(group, slid) { is_cut_off(unslid, strokes) }
  }

  prove every motif in motifs {
    every i, first in strokes {
      if has_motif_at(first, strokes, motif) { has_motif_at(slid[i], slid, motif) }
    }
  }
}

// A stroke that was there twice would go over itself.
pub proof fn clean_strokes_differ(strokes: [Stroke], grid: Grid) {
  require is_clean(strokes, grid)
  claim all_differ(strokes)
}

pub proof fn reordering_keeps_rules(
  ordered: [Stroke],
  strokes: [Stroke],
  style: Style,
  motifs: [Motif],
) {
  require is_well_drawn(strokes, style, motifs), is_permutation(ordered, strokes)
  claim is_well_drawn(ordered, style, motifs)

  more_strokes_keep_motifs(ordered, strokes, motifs)
  clean_strokes_differ(strokes, style.grid)
  prove never_retrace(ordered)
}
