// Checks strokes that come from outside: a shape's, or a saved motif's or character's.
import ./draft { Piece }
import ./drawing { all_stay_on }
import ./geometry { Grid }
import ./lines { is_anchor, spots_of, stroke_spots }
import ./rules { is_clean }
import ./strokes { Stroke, points_of }

// The starts are tested first, since a move from a huge one would overflow.
pub fn is_drawing(strokes: [Stroke], grid: Grid) -> Bool {
  claim result == (not strokes.is_empty() and is_clean(strokes, grid))

  prove every stroke in strokes {
    is_anchor(stroke_spots(stroke)[0], grid) == grid.has(stroke.start)
  }

  prove all_stay_on(strokes, grid) == every spot in spots_of(strokes) { is_anchor(spot, grid) }
  not strokes.is_empty()
    and strokes.all(stroke => grid.has(stroke.start) and not stroke.moves.is_empty())
    and points_of(strokes).all(point => grid.has(point))
    and not Piece.of(strokes).retraces()
}
