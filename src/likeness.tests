import ../tests/helpers { path }
import ./geometry { Grid }
import ./model
import ./strokes { Move, Stroke, segments_of }

const page = Grid { columns: 3, rows: 4 }

fn compare_below(a: Stroke, b: Stroke, mirrors: [Mirror], limit: Int) -> Likeness? {
  Outline.of(segments_of([a]), mirrors).likeness_below(Outline.of(segments_of([b]), mirrors), limit)
}

fn compare(a: Stroke, b: Stroke, mirrors: [Mirror]) -> Likeness {
  compare_below(a, b, mirrors, Int.max_value()) else panic("no two are that far apart")
}

test "b is a lookalike of d, p and q only in the mirror that's asked for" {
  b = path(0, 0, [:down, :down, :right, :up, :left])
  (other, mirror) = each(
    (path(1, 0, [:down, :down, :left, :up, :right]), Mirror.left_right),
    (path(0, 2, [:up, :up, :right, :down, :left]), Mirror.top_bottom),
    (path(1, 2, [:up, :up, :left, :down, :right]), Mirror.half_turn),
  )

  expect compare(b, other, [mirror]) == Likeness { distance: 0, mirror }
  expect compare(b, other, Mirror.all.filter(one => one != mirror))
    == Likeness { distance: 2, mirror: none }
}

test "sliding a shape, bending it or drawing it backward doesn't make a new one" {
  other = each(
    path(1, 1, [:down, :down_right]),
    path(0, 0, [:down, :curve_down_right]),
    path(1, 2, [:up_left, :up]),
  )

  expect compare(path(0, 0, [:down, :down_right]), other, []).distance == 0
}

test "of two mirrors that bring a pair equally close, the first is named" {
  mirrors: List<Mirror> = each([:left_right, :top_bottom], [:top_bottom, :left_right])
  expect compare(path(0, 0, [:down_right]), path(1, 0, [:down_left]), mirrors).mirror == mirrors[0]
}

// Makes a stroke of those moves that stay on the page.
fn wander(moves: [Move]) -> Stroke {
  var stroke = path(1, 1, [:down])
  for move in moves {
    stroke.moves.push(move)
    if not page.has(stroke.end()) { _ = stroke.moves.pop() }
  }

  stroke
}

test "likeness agrees with the model" (
  first: List<Move>,
  second: List<Move>,
  mirrors: Set<Mirror>,
) {
  a = wander(first)
  b = wander(second)
  found = compare(a, b, mirrors.keys())
  expect found.distance == model.distance([a], [b], mirrors.keys())
  expect compare(b, a, mirrors.keys()) == found
  expect found.distance == model.distance_in([a], [b], found.mirror)
  expect (found.mirror is none) == (found.distance == model.distance([a], [b], []))
  for limit in 0..found.distance + 4 {
    expect compare_below(a, b, mirrors.keys(), limit)
      == if found.distance < limit { some(found) } else { none }
  }
}
