import sim
import tasks

fn at(x: Int, y: Int) -> Point { Point { x, y } }

test "a segment is the same whichever way it's drawn" {
  (a, b, axis) = each(
    (at(1, 2), at(2, 2), Axis.horizontal),
    (at(1, 2), at(1, 3), Axis.vertical),
    (at(1, 2), at(2, 3), Axis.falling),
    (at(1, 3), at(2, 2), Axis.rising),
  )

  expect Segment.between(a, b) == Segment { x: 1, y: 2, axis }
  expect Segment.between(b, a) == Segment { x: 1, y: 2, axis }
}

test "points that aren't neighbors have no segment between them" {
  sim.allow_panics(1)
  other = each(at(1, 2), at(3, 2), at(1, 0), at(2, 4), at(5, 6))
  expect tasks.isolated(() => Segment.between(at(1, 2), other)) fails tasks.StopReport {
    reason: :panic,
    ..,
  }
}

test "the offsets are exactly those that put every point on the grid" {
  grid = Grid { columns: each(2..=4), rows: each(2..=4) }
  points = [at(0, 0), at(each(-2..=2), 1), at(1, each(-2..=2))]
  offsets = Bounds.around(points).offsets_on(grid)
  for dx in -6..=6 {
    for dy in -6..=6 {
      fits = points.all(point => grid.has(at(point.x + dx, point.y + dy)))
      expect offsets.count(offset => offset == Offset { dx, dy }) == Int(fits)
    }
  }
}
