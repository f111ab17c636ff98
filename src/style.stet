// What all the characters of one alphabet have in common.
import ./draft { Draft, placements }
import ./geometry { Grid, Point }
import ./likeness { Mirror }
import ./strokes { Move, Stroke }

// A straight line across the whole grid, which every character has. Rows and columns count from 0.
pub type Habit = headline | baseline | rule(row: Int) | stem(column: Int)

pub type Direction = left_to_right | right_to_left | top_to_bottom

pub type MotifCount = Int where it >= 1

pub data Style {
  grid: Grid,
  // The strokes that are allowed, anywhere that they fit. Each is drawn in the direction given.
  strokes: List<List<Move>>,
  habits: List<Habit> = [],
  // The fewest segments by which any two characters should differ.
  min_distance: Size = 2,
  // The mirror images that count as lookalikes too.
  mirrors: List<Mirror> = [],
  // The most motifs that the characters share. With fewer, they have more of a family look.
  motif_count: MotifCount = 5,
  // The way that a line of writing runs.
  direction: Direction = :left_to_right,
}

// A stroke is named by its position in the style's list.
pub type StyleError =
  | habit_off_grid(Habit)
  | empty_stroke(Int)
  | stroke_retraces(Int)
  | no_stroke_fits

pub StyleError is Shown {
  fn text(self) -> Text {
    match self {
      :habit_off_grid(habit) => "the habit {habit} is off the grid"
      :empty_stroke(index) => "stroke {index} has no moves"
      :stroke_retraces(index) => "stroke {index} draws a segment twice"
      :no_stroke_fits => "no stroke fits on the grid and meets the habits without retracing them"
    }
  }
}

// If this passes, a character can be drawn in the style.
pub fn check_style(style: Style) fails StyleError {
  for habit in style.habits {
    if not style.grid.has(habit_stroke(style, habit).start) { fail :habit_off_grid(habit) }
  }

  habits = Draft.of(habit_strokes(style))
  var any_fits = false
  for index, moves in style.strokes {
    if moves.is_empty() { fail :empty_stroke(index) }
    for piece in placements([Stroke { start: Point { x: 0, y: 0 }, moves }], style.grid) {
      if piece.retraces() { fail :stroke_retraces(index) }
      if habits.can_add(piece) { any_fits = true }
    }
  }

  if not any_fits { fail :no_stroke_fits }
}

// Two habits may name one line, as :headline and :rule(0) do, and it's then drawn once.
pub fn habit_strokes(style: Style) -> List<Stroke> {
  var strokes = List<Stroke>()
  for habit in style.habits { strokes.push_unique(habit_stroke(style, habit)) }
  strokes
}

pub fn habit_stroke(style: Style, habit: Habit) -> Stroke {
  match habit {
    :headline => line_across(style, 0)
    :baseline => line_across(style, style.grid.rows - 1)
    :rule(row) => line_across(style, row)
    :stem(column) => straight_line(Point { x: column, y: 0 }, :down, style.grid.rows - 1)
  }
}

fn line_across(style: Style, y: Int) -> Stroke {
  width = style.grid.columns - 1
  match style.direction {
    :right_to_left => straight_line(Point { x: width, y }, :left, width)
    :left_to_right | :top_to_bottom => straight_line(Point { x: 0, y }, :right, width)
  }
}

fn straight_line(start: Point, move: Move, length: Size) -> Stroke {
  Stroke { start, moves: List.filled(length, move) }
}
