// Grows the motifs that an alphabet's characters will share.
import random { Rng }
import ./clearance { clearance }
import ./draft { Draft, Placements }
import ./drawing { can_join }
import ./legibility { clutter }
import ./likeness { Outline }
import ./picking { pick }
import ./placing { stroke_placements }
import ./rules { are_allowed_strokes, are_valid_motifs, is_part, is_valid_motif, motif_grows }
import ./strokes { Motif }
import ./style { Style, habit_strokes, is_valid_style, joining_the_habits }

const strokes_per_motif = 2
const drafts_per_motif = 8

// The style has to have passed `check_style`.
pub fn grow_motifs(style: Style, edit rng: Rng) -> List<Motif> {
  claim if is_valid_style(style) { are_valid_motifs(result, style) }
  claim result.size <= style.motif_count

  strokes = stroke_placements(style)
  var motifs = List<Motif>(), outlines = List<Outline>()
  for count in 0..style.motif_count {
    var fresh = List<(Draft, Int)>()
    for tries in 0..drafts_per_motif {
      invariant if is_valid_style(style) {
        every one in fresh { is_valid_motif(one.0.strokes, style) }
      }

      invariant if count == 0 { fresh.size == tries }

      (motif, draft) = draft_motif(strokes, style, edit rng)

      // Size counts in a motif's favor, or short straight strokes would always win.
      cost = clutter(draft) - motif.segments.size
      if clearance(motif, style, outlines, 1, 1) > 0 { fresh.push((motif, cost)) }
    }

    (best, _) = fresh.min_by(((_, cost)) => cost) else break
    outlines.push(Outline.of(best.segments, style.mirrors))
    motifs.push(best.strokes)
  }

  motifs
}

// Returns a motif on its own, and drawn with the habits.
fn draft_motif(strokes: [Placements], style: Style, edit rng: Rng) -> (Draft, Draft) {
  claim if are_allowed_strokes(strokes, style) { is_valid_motif(result.0.strokes, style) }

  habits = habit_strokes(style)
  var draft = Draft.of(habits), motif = Draft.of([])
  for count in 0..strokes_per_motif {
    invariant (count > 0 or motif.strokes.is_empty()) and draft.strokes == habits + motif.strokes
    invariant if count > 0 and are_allowed_strokes(strokes, style) {
      is_part(motif.strokes, style) and can_join(habits, motif.strokes)
    }

    // Strokes that met only by way of a habit would come apart when the motif is moved.
    chosen = pick(strokes, edit rng, one => draft.can_add(one) and motif.can_add(one), _ => true)
      else break
    proof if are_allowed_strokes(strokes, style) {
      motif_grows(habits, motif.strokes, chosen.strokes, style)
    }

    draft.add(chosen)
    motif.add(chosen)
  }

  proof joining_the_habits(habits, motif.strokes, style)
  (motif, draft)
}
