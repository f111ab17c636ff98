import ./geometry { Point }
import ./strokes { Move, Stroke }

fn cost(take moves: List<Move>) -> Int {
  awkwardness(Draft.of([Stroke { start: Point { x: 0, y: 0 }, moves }]), Grid {
    columns: 4,
    rows: 3,
  })
}

test "fewer segments are better" { expect cost([:down, :right]) < cost([:down, :right, :right]) }

test "a character of full height is better than a stunted one" {
  expect cost([:down, :down, :right]) < cost([:down, :right])
}

test "an open shape is better than one with slivers, and a crossing is worst" {
  expect cost([:down_right, :right, :up_right]) < cost([:down_right, :up, :down_right])
  expect cost([:down_right, :up, :down_right]) < cost([:down_right, :up, :down_left])
}
