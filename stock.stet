// Ready-made sets of strokes for a style, and lists of shapes to avoid.

pub module

import ./alphabets { Move, Point, Shape, Stroke }
import ./src/latin { latin_forms }

// Uprights and slants, as if cut into wood.
pub const carved: List<List<Move>> = [
  [:down, :down, :down],
  [:down, :down],
  [:down_right],
  [:down_left],
  [:down_right, :down_right],
  [:down_right, :down_left],
  [:down_left, :down_right],
  [:up_right, :down_right],
]

// Bars and right angles, as on a seal.
pub const square: List<List<Move>> = [
  [:down, :down],
  [:right, :right],
  [:down],
  [:right],
  [:right, :down, :down],
  [:down, :down, :right],
  [:down, :right, :up],
]

// Bowls, arches and hooks, as from a reed pen.
pub const rounded: List<List<Move>> = [
  [:down, :down],
  [:down],
  [:right],
  [:curve_down_right, :curve_right_up],
  [:curve_up_right, :curve_right_down],
  [:curve_left_down, :curve_down_right],
  [:curve_right_down, :curve_down_left],
  [:down, :curve_down_left],
  [:curve_right_down, :down],
]

// The 26 capitals, the ten digits, and small b, d, h and q, each in a few forms and at margin 1.
pub const latin_letters: List<Shape> = latin_forms()

// The smallest upright swastika, named for the way that its top arm turns.
pub const signs: List<Shape> = [
  Shape {
    name: "right-facing swastika",
    kind: :sign,
    strokes: [
      Stroke { start: Point { x: 0, y: 0 }, moves: [:down, :right, :right, :down] },
      Stroke { start: Point { x: 2, y: 0 }, moves: [:left, :down, :down, :left] },
    ],
  },
  Shape {
    name: "left-facing swastika",
    kind: :sign,
    strokes: [
      Stroke { start: Point { x: 2, y: 0 }, moves: [:down, :left, :left, :down] },
      Stroke { start: Point { x: 0, y: 0 }, moves: [:right, :down, :down, :right] },
    ],
  },
]
