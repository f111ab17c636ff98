// Ready-made sets of strokes for a style, and lists of shapes to avoid.

pub module

import ./alphabets { Move, Shape }
import ./src/latin { latin_forms }
import ./src/swastikas { swastika_forms }

// Uprights and slants, as if cut into wood.
pub const carved: List<List<Move>> = [
  [:down, :down, :down],
  [:down, :down],
  [:down_right],
  [:down_left],
  [:down_right, :down_right],
  [:down_right, :down_left],
  [:down_left, :down_right],
  [:up_right, :down_right],
]

// Bars and right angles, as on a seal.
pub const square: List<List<Move>> = [
  [:down, :down],
  [:right, :right],
  [:down],
  [:right],
  [:right, :down, :down],
  [:down, :down, :right],
  [:down, :right, :up],
]

// Bowls, arches and hooks, as from a reed pen.
pub const rounded: List<List<Move>> = [
  [:down, :down],
  [:down],
  [:right],
  [:curve_down_right, :curve_right_up],
  [:curve_up_right, :curve_right_down],
  [:curve_left_down, :curve_down_right],
  [:curve_right_down, :curve_down_left],
  [:down, :curve_down_left],
  [:curve_right_down, :down],
]

// The 26 capitals, the ten digits, and small b, d, h and q, each in a few forms and at margin 1.
pub const latin_letters: List<Shape> = latin_forms()

// The 32 upright swastikas, turning either way, whose arms each run 1 or 2 cells before they turn.
pub const signs: List<Shape> = swastika_forms()
