// Which of two drafts makes the better character. The weights were chosen by eye.
import ./draft { Draft }
import ./geometry { Grid, Segment }

const segment_cost = 2
const sliver_cost = 1
const crossing_cost = 6
const unused_row_cost = 3

// Lower is better: a character should be quick to write, open, and as tall as its neighbors.
pub fn awkwardness(draft: Draft, grid: Grid) -> Int {
  var top = grid.rows - 1, bottom = 0
  for segment in draft.segments {
    top = min(top, segment.y)
    bottom = max(bottom, segment.y + segment.axis.height)
  }

  unused_rows = grid.rows - 1 - (bottom - top)
  draft.segments.size * segment_cost + unused_rows * unused_row_cost + clutter(draft)
}

// Ink clots where a cell holds both diagonals, or in the sliver between a diagonal and a side.
pub fn clutter(draft: Draft) -> Int {
  var total = 0
  for Segment { x, y, axis } in draft.segments {
    if axis is :horizontal | :vertical { continue }
    sides = [
      Segment { x, y, axis: :horizontal },
      Segment { x, y: y + 1, axis: :horizontal },
      Segment { x, y, axis: :vertical },
      Segment { x: x + 1, y, axis: :vertical },
    ]

    total += sides.count(side => draft.ink.has(side)) * sliver_cost
    if axis == :rising and draft.ink.has(Segment { x, y, axis: :falling }) {
      total += crossing_cost
    }
  }

  total
}
