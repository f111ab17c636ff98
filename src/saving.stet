// An alphabet as JSON, so that it can be extended in a later run.
import json { Json }
import ./characters { Symbol }
import ./draft { Draft, Piece, placements }
import ./geometry { Grid }
import ./growth { Motif }
import ./strokes { Stroke, points_of }
import ./style { Style, check_style, habit_strokes }

// Segments and joins follow from the strokes, so they aren't saved.
pub data SavedCharacter { symbol: Symbol, strokes: List<Stroke> }
pub data Saved { style: Style, motifs: List<Motif>, characters: List<SavedCharacter> }

pub Saved is Json { is_saved = true }

pub type Damage = no_motifs | bad_motif(Int) | bad_character(Text)

pub Damage is Shown {
  fn text(self) -> Text {
    match self {
      :no_motifs => "the alphabet has no motifs"
      :bad_motif(index) => "motif {index} can't be drawn in the alphabet's style"
      :bad_character(name) => "the strokes of \"{name}\" are empty, off the grid or drawn twice"
    }
  }
}

// Refuses drawings that the rest of the package couldn't compare or grow from.
pub fn read_saved(text: Str) -> Saved {
  saved = json.decode_strict<Saved>(text)
  check_style(saved.style)
  if saved.motifs.is_empty() { fail Damage.no_motifs }
  for index, motif in saved.motifs {
    if not is_motif(motif, saved.style) { fail Damage.bad_motif(index) }
  }

  for SavedCharacter { symbol, strokes } in saved.characters {
    if not is_drawing(strokes, saved.style.grid) { fail Damage.bad_character(symbol.name) }
  }

  saved
}

// The starts are tested first, since a move from a huge one would overflow.
fn is_drawing(strokes: [Stroke], grid: Grid) -> Bool {
  not strokes.is_empty()
    and strokes.all(stroke => grid.has(stroke.start) and not stroke.moves.is_empty())
    and points_of(strokes).all(point => grid.has(point))
    and not Piece.of(strokes).retraces()
}

fn is_motif(motif: Motif, style: Style) -> Bool {
  if not is_drawing(motif, style.grid) { return false }
  for at, stroke in motif {
    is_attached = Draft.of(motif[..at]).can_add(Piece.of([stroke]))
    if not (is_attached and style.strokes.has(stroke.moves)) { return false }
  }

  habits = Draft.of(habit_strokes(style))
  placements(motif, style.grid).any(piece => habits.can_add(piece))
}
