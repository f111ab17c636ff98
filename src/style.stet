// What all the characters of one alphabet have in common.
import ./draft { Draft, Piece, placements }
import ./drawing {
  all_differ, all_stay_on, box_decides_fit, can_join, never_retrace, overlap,
  sliding_keeps_contacts, stays_on,
}
import ./geometry { Grid, Offset, Point }
import ./likeness { Mirror }
import ./lines { Spot, pen_after, stroke_lines }
import ./strokes { Move, Stroke, bounds_of, shifted }

// A straight line across the whole grid, which every character has. Rows and columns count from 0.
pub type Habit = headline | baseline | rule(row: Int) | stem(column: Int)

pub type Direction = left_to_right | right_to_left | top_to_bottom

pub type MotifCount = Int where it >= 1

pub data Style {
  grid: Grid,
  // The strokes that are allowed, anywhere that they fit. Each is drawn in the direction given.
  strokes: List<List<Move>>,
  habits: List<Habit> = [],
  // The fewest segments by which any two characters should differ.
  min_distance: Size = 2,
  // The mirror images that count as lookalikes too.
  mirrors: List<Mirror> = [],
  // The most motifs that the characters share. With fewer, they have more of a family look.
  motif_count: MotifCount = 5,
  // The way that a line of writing runs.
  direction: Direction = :left_to_right,
}

// A stroke is named by its position in the style's list.
pub type StyleError =
  | habit_off_grid(Habit)
  | empty_stroke(Int)
  | stroke_retraces(Int)
  | no_stroke_fits

pub StyleError is Shown {
  fn text(self) -> Text {
    match self {
      :habit_off_grid(habit) => "the habit {habit} is off the grid"
      :empty_stroke(index) => "stroke {index} has no moves"
      :stroke_retraces(index) => "stroke {index} draws a segment twice"
      :no_stroke_fits => "no stroke fits on the grid and meets the habits without retracing them"
    }
  }
}

// If this passes, a character can be drawn in the style.
pub fn check_style(style: Style) fails StyleError {
  claim fails == not is_valid_style(style)

  for habit in style.habits {
    if not style.grid.has(habit_stroke(style, habit).start) { fail :habit_off_grid(habit) }
  }

  habits = Draft.of(habit_strokes(style))
  var any_fits = false
  for index, moves in style.strokes {
    // `any_fits` speaks for the strokes so far.
    invariant any_fits == any done in style.strokes[..index] { can_start(done, style) }

    if moves.is_empty() { fail :empty_stroke(index) }
    if fits_but_retraces(moves, style.grid) { fail :stroke_retraces(index) }
    if any_can_start(positions_of(moves, style.grid), habits, proof_only(style)) { any_fits = true }
  }

  if not any_fits { fail :no_stroke_fits }
}

// Whether any of the pieces can be added to the bare habits.
pub fn any_can_start(pieces: [Piece], habits: Draft, style: ProofOnly<Style>) -> Bool {
  claim if are_the_habits(habits.strokes, style) {
    result == any piece in pieces { joins_habits(piece.strokes, style) }
  }

  prove every piece in pieces {
    if are_the_habits(habits.strokes, style) {
      can_join(habits.strokes, piece.strokes) == joins_habits(piece.strokes, style)
    }
  } by {
    joining_the_habits(habits.strokes, piece.strokes, style)
  }

  pieces.any(piece => habits.can_add(piece))
}

// Such a stroke can be of any length, so it's drawn in just one position, at the top left.
fn fits_but_retraces(moves: [Move], grid: Grid) -> Bool {
  claim result == any placed: List<Stroke> {
    is_position(placed, moves, grid) and not never_retrace(placed)
  }

  shape = [Stroke { start: Point { x: 0, y: 0 }, moves }]
  bounds = bounds_of(shape)
  cornered = shifted(shape, Offset { dx: -bounds.left, dy: -bounds.top })
  fits = grid.has(Point { x: bounds.right - bounds.left, y: bounds.bottom - bounds.top })
  proof box_decides_fit(cornered, shape, -bounds.left, -bounds.top, bounds, grid)
  prove every placed: List<Stroke> {
    if is_position(placed, moves, grid) {
      fits and if never_retrace(cornered) { never_retrace(placed) }
    }
  } by {
    Point { x, y } = placed[0].start
    box_decides_fit(placed, shape, x, y, bounds, grid)
    sliding_keeps_contacts(placed, cornered, x + bounds.left, y + bounds.top)
  }

  fits and Piece.of(cornered).retraces()
}

// Returns a piece for each position where an allowed stroke fits on the grid.
pub fn positions_of(moves: [Move], grid: Grid) -> List<Piece> {
  claim every piece in result { is_position(piece.strokes, moves, grid) }
  claim every placed: List<Stroke> {
    if is_position(placed, moves, grid) {
      any piece in result { piece.strokes == placed }
    }
  }

  placements([Stroke { start: Point { x: 0, y: 0 }, moves }], grid)
}

// Two habits may name one line, as :headline and :rule(0) do, and it's then drawn once.
pub fn habit_strokes(style: Style) -> List<Stroke> {
  claim are_the_habits(result, style)

  var strokes = List<Stroke>()
  for habit in style.habits { strokes.push_unique(habit_stroke(style, habit)) }
  strokes
}

pub fn habit_stroke(style: Style, habit: Habit) -> Stroke {
  claim draws_habit(result, habit, style)

  match habit {
    :headline => line_across(style, 0)
    :baseline => line_across(style, style.grid.rows - 1)
    :rule(row) => line_across(style, row)
    :stem(column) => straight_line(Point { x: column, y: 0 }, :down, style.grid.rows - 1)
  }
}

fn line_across(style: Style, y: Int) -> Stroke {
  width = style.grid.columns - 1
  match style.direction {
    :right_to_left => straight_line(Point { x: width, y }, :left, width)
    :left_to_right | :top_to_bottom => straight_line(Point { x: 0, y }, :right, width)
  }
}

fn straight_line(start: Point, move: Move, length: Size) -> Stroke {
  Stroke { start, moves: List.filled(length, move) }
}

pub spec fn is_valid_style(style: Style) -> Bool {
  (every habit in style.habits { is_on_grid(habit, style.grid) })
    and (every moves in style.strokes { is_valid_stroke(moves, style.grid) })
    and any moves in style.strokes { can_start(moves, style) }
}

spec fn is_on_grid(habit: Habit, grid: Grid) -> Bool {
  match habit {
    :headline | :baseline => true
    :rule(row) => 0 <= row < grid.rows
    :stem(column) => 0 <= column < grid.columns
  }
}

// It's one stroke that makes these moves, somewhere on the grid.
pub spec fn is_position(placed: [Stroke], moves: [Move], grid: Grid) -> Bool {
  placed.size == 1 and placed[0].moves == moves and stays_on(placed[0], grid)
}

spec fn is_valid_stroke(moves: [Move], grid: Grid) -> Bool {
  not moves.is_empty() and every placed: List<Stroke> {
    if is_position(placed, moves, grid) { never_retrace(placed) }
  }
}

spec fn can_start(moves: [Move], style: Style) -> Bool {
  any placed: List<Stroke> {
    is_position(placed, moves, style.grid) and joins_habits(placed, style)
  }
}

// The stroke goes straight from one edge of the grid to the other, along the habit's line.
pub spec fn draws_habit(stroke: Stroke, habit: Habit, style: Style) -> Bool {
  match habit {
    :headline => crosses_row(stroke, 0, style)
    :baseline => crosses_row(stroke, style.grid.rows - 1, style)
    :rule(row) => crosses_row(stroke, row, style)
    :stem(column) => runs_straight(stroke, Spot { x: column, y: 0 }, :down, style.grid.rows - 1)
  }
}

spec fn crosses_row(stroke: Stroke, y: Int, style: Style) -> Bool {
  last = style.grid.columns - 1
  if style.direction == :right_to_left {
    runs_straight(stroke, Spot { x: last, y }, :left, last)
  } else {
    runs_straight(stroke, Spot { x: 0, y }, :right, last)
  }
}

spec fn runs_straight(stroke: Stroke, from: Spot, move: Move, length: Int) -> Bool {
  stroke.start.x == from.x
    and stroke.start.y == from.y
    and stroke.moves.size == length
    and every one in stroke.moves { one == move }
}

pub spec fn is_habit(stroke: Stroke, style: Style) -> Bool {
  any habit in style.habits { draws_habit(stroke, habit, style) }
}

pub spec fn has_every_habit(strokes: [Stroke], style: Style) -> Bool {
  every habit in style.habits {
    any stroke in strokes { draws_habit(stroke, habit, style) }
  }
}

pub spec fn are_the_habits(strokes: [Stroke], style: Style) -> Bool {
  has_every_habit(strokes, style)
    and all_differ(strokes)
    and every stroke in strokes { is_habit(stroke, style) }
}

// The strokes meet a habit, if there are any, and go over none.
pub spec fn joins_habits(strokes: [Stroke], style: Style) -> Bool {
  every habits: List<Stroke> {
    if are_the_habits(habits, style) { can_join(habits, strokes) }
  }
}

// Any two lists of the habits have the same strokes, so one speaks for them all.
pub proof fn joining_the_habits(habits: [Stroke], strokes: [Stroke], style: Style) {
  require are_the_habits(habits, style), habits.size <= Size.max_items()
  claim can_join(habits, strokes) == joins_habits(strokes, style)

  prove every other: List<Stroke> {
    if are_the_habits(other, style) { can_join(other, strokes) == can_join(habits, strokes) }
  } by {
    habits_are_the_same(habits, other, style)
    habits_are_the_same(other, habits, style)
  }
}

pub proof fn habits_are_the_same(these: [Stroke], those: [Stroke], style: Style) {
  require has_every_habit(those, style)
  claim every stroke in these {
    if is_habit(stroke, style) { those.has(stroke) }
  }
}

pub proof fn habits_are_clean(habits: [Stroke], style: Style) {
  require is_valid_style(style), are_the_habits(habits, style)
  claim all_stay_on(habits, style.grid) and never_retrace(habits)

  prove every stroke in habits {
    stays_on(stroke, style.grid) and all_differ(stroke_lines(stroke))
  } by {
    habit_is_straight(stroke, style)
  }

  prove every a in habits {
    every b in habits { a == b or not overlap(a, b) }
  } by {
    habits_share_no_line(a, b, style)
  }
}

proof fn habit_is_straight(stroke: Stroke, style: Style) {
  require is_habit(stroke, style)
  claim every n in 0..=stroke.moves.size {
    pen_after(stroke, n) == match stroke.moves[0] {
      :down => Spot { x: stroke.start.x, y: stroke.start.y + n }
      :left => Spot { x: stroke.start.x - n, y: stroke.start.y }
      else => Spot { x: stroke.start.x + n, y: stroke.start.y }
    }
  }
}

proof fn habits_share_no_line(a: Stroke, b: Stroke, style: Style) {
  require is_habit(a, style), is_habit(b, style)
  claim a == b or not overlap(a, b)

  habit_is_straight(a, style)
  habit_is_straight(b, style)
}
