// Ready-made sets of strokes for a style.

pub module

import ./alphabets { Move }

// Uprights and slants, as if cut into wood.
pub const carved: List<List<Move>> = [
  [:down, :down, :down],
  [:down, :down],
  [:down_right],
  [:down_left],
  [:down_right, :down_right],
  [:down_right, :down_left],
  [:down_left, :down_right],
  [:up_right, :down_right],
]

// Bars and right angles, as on a seal.
pub const square: List<List<Move>> = [
  [:down, :down],
  [:right, :right],
  [:down],
  [:right],
  [:right, :down, :down],
  [:down, :down, :right],
  [:down, :right, :up],
]

// Bowls, arches and hooks, as from a reed pen.
pub const rounded: List<List<Move>> = [
  [:down, :down],
  [:down],
  [:right],
  [:curve_down_right, :curve_right_up],
  [:curve_up_right, :curve_right_down],
  [:curve_left_down, :curve_down_right],
  [:curve_right_down, :curve_down_left],
  [:down, :curve_down_left],
  [:curve_right_down, :down],
]
