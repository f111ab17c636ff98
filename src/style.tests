fn style_of(take strokes: List<List<Move>>, take habits: List<Habit> = []) -> Style {
  Style { grid: Grid { columns: 3, rows: 4 }, strokes, habits }
}

test "habits cross the whole grid, once each, in the direction of writing" {
  style = Style { ..style_of([], [:baseline, :stem(1), :rule(3)]), direction: :right_to_left }
  expect habit_strokes(style) == [
    Stroke { start: Point { x: 2, y: 3 }, moves: [:left, :left] },
    Stroke { start: Point { x: 1, y: 0 }, moves: [:down, :down, :down] },
  ]
}

test "a habit that's off the grid is refused" {
  habit = each(Habit.stem(3), Habit.stem(-1), Habit.rule(4), Habit.rule(Int.max_value()))
  expect check_style(style_of([[:down]], [habit])) fails :habit_off_grid(_)
}

test "a stroke that's empty or goes over itself is refused" {
  expect check_style(style_of([[:down], []])) fails :empty_stroke(1)
  expect check_style(style_of([[:down, :up]])) fails :stroke_retraces(0)
  expect check_style(style_of([[:down_right, :curve_left_up]])) fails :stroke_retraces(0)
}

test "a style needs one stroke that can be drawn" {
  expect check_style(style_of([])) fails :no_stroke_fits
  expect check_style(style_of([[:right, :right, :right]])) fails :no_stroke_fits
  expect check_style(style_of([[:right]], [:headline])) fails :no_stroke_fits
  check_style(style_of([[:right, :right, :right], [:down]], [:headline]))
}
