fn hook() -> Stroke {
  Stroke { start: Point { x: 1, y: 0 }, moves: [:down, :curve_down_left] }
}

test "a stroke passes an anchor and draws a segment with each move" {
  expect hook().points() == [Point { x: 1, y: 0 }, Point { x: 1, y: 1 }, Point { x: 0, y: 2 }]
  expect hook().end() == Point { x: 0, y: 2 }
  expect segments_of([hook()])
    == [Segment { x: 1, y: 0, axis: :vertical }, Segment { x: 0, y: 1, axis: :rising }]
}

test "shifting strokes moves their bounds" {
  moved = shifted([hook()], Offset { dx: 2, dy: 1 })
  expect bounds_of(moved) == Bounds { left: 2, top: 1, right: 3, bottom: 3 }
}

test "each move goes where its name says" {
  move = each(Move.all)
  words = move.name.split('_').list()
  expect move.dx == Int(words.has("right")) - Int(words.has("left"))
  expect move.dy == Int(words.has("down")) - Int(words.has("up"))
  expect move.bend == match words {
    ["curve", "left" | "right", _] => Bend.horizontal_first
    ["curve", _, _] => Bend.vertical_first
    else => Bend.straight
  }
}
