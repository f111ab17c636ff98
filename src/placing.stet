// Everywhere that a style's strokes and motifs fit on its grid.
import ./draft { Piece, Placements, placements }
import ./rules { are_allowed_strokes, has_motif, is_part, is_valid_motif, placement_is_part }
import ./strokes { Motif }
import ./style { Style, is_valid_style, joins_habits, positions_of }

pub fn stroke_placements(style: Style) -> List<Placements> {
  claim if is_valid_style(style) { are_allowed_strokes(result, style) }

  style.strokes.map(moves => positions_of(moves, style.grid))
}

pub fn motif_placements(motif: Motif, style: Style) -> Placements {
  claim if is_valid_motif(motif, style) { are_positions_of(motif, result, style) }

  pieces = placements(motif, style.grid)
  prove every piece in pieces {
    if is_part(motif, style) {
      is_part(piece.strokes, style) and has_motif(piece.strokes, motif)
    }
  } by {
    placement_is_part(piece.strokes, motif, style)
  }

  pieces
}

// Each piece is the motif, and at least one of them can start a character.
pub spec fn are_positions_of(motif: Motif, pieces: [Piece], style: Style) -> Bool {
  (every piece in pieces {
    is_part(piece.strokes, style) and has_motif(piece.strokes, motif)
  }) and any piece in pieces { joins_habits(piece.strokes, style) }
}
