// An alphabet as JSON, so that it can be extended in a later run.
import json { Json }
import ./batches { BatchNumber }
import ./characters { Symbol }
import ./draft { Draft, Piece, placements }
import ./drawing { meet }
import ./hand_drawn { is_drawing }
import ./rules { are_valid_motifs, is_clean, is_valid_motif }
import ./shapes { Shape, are_valid_shapes, check_shapes }
import ./strokes { Motif, Stroke }
import ./style { Style, any_can_start, check_style, habit_strokes, is_valid_style }

// Segments and joins follow from the strokes, so they aren't saved. Each character has its own
// batch number, so the batches are still right after any are added, removed or moved by hand.
pub data SavedCharacter { symbol: Symbol, strokes: List<Stroke>, batch: BatchNumber? = none }

pub data Saved {
  style: Style,
  motifs: List<Motif>,
  characters: List<SavedCharacter>,
  shapes: List<Shape> = [],
}

// With no shapes the field is left out, so a file from before there were any is saved as it was.
pub Saved is Json {
  is_saved = true
  omits_defaults = true
}

pub type Damage = no_motifs | bad_motif(Int) | bad_character(Text)

pub Damage is Shown {
  fn text(self) -> Text {
    match self {
      :no_motifs => "the alphabet has no motifs"
      :bad_motif(index) => "motif {index} can't be drawn in the alphabet's style"
      :bad_character(name) => "the strokes of \"{name}\" are empty, off the grid or drawn twice"
    }
  }
}

pub fn read_saved(text: Str) -> Saved {
  claim if succeeds { is_sound(result) }
  claim every written: Saved {
    if json.spells(text, written) and is_sound(written) { succeeds and identical(result, written) }
  }

  saved = decode(text)
  check_saved(saved)
  saved
}

fn decode(text: Str) -> Saved {
  claim every written: Saved {
    if json.spells(text, written) { succeeds and identical(result, written) }
  }

  json.decode_strict<Saved>(text)
}

// Refuses drawings that the rest of the package couldn't compare or grow from.
fn check_saved(saved: Saved) {
  claim fails == not is_sound(saved)

  check_style(saved.style)
  if saved.motifs.is_empty() { fail Damage.no_motifs }
  for index, motif in saved.motifs {
    if not is_motif(motif, saved.style) { fail Damage.bad_motif(index) }
  }

  for SavedCharacter { symbol, strokes, batch: _ } in saved.characters {
    if not is_drawing(strokes, saved.style.grid) { fail Damage.bad_character(symbol.name) }
  }

  // A new kind of failure, or a new case of Damage, would break a caller that handles each one.
  check_shapes(saved.shapes, Set()) catch e {
    fail json.Error { path: "shapes", reason: "{e}" }.with_logged_path("shapes")
  }
}

fn is_motif(motif: Motif, style: Style) -> Bool {
  claim result == is_valid_motif(motif, style)

  if not is_drawing(motif, style.grid) { return false }
  for at, stroke in motif {
    invariant every j in 0..at {
      style.strokes.has(motif[j].moves) and (j == 0 or any i in 0..j { meet(motif[i], motif[j]) })
    }

    is_attached = Draft.of(motif[..at]).can_add(Piece.of([stroke]))
    if not (is_attached and style.strokes.has(stroke.moves)) { return false }
  }

  habits = Draft.of(habit_strokes(style))
  any_can_start(placements(motif, style.grid), habits, proof_only(style))
}

pub spec fn is_sound(saved: Saved) -> Bool {
  is_valid_style(saved.style)
    and are_valid_motifs(saved.motifs, saved.style)
    and are_valid_shapes(saved.shapes)
    and every one in saved.characters {
      not one.strokes.is_empty() and is_clean(one.strokes, saved.style.grid)
    }
}
