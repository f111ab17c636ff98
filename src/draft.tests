const square = Grid { columns: 3, rows: 3 }

fn bar() -> Stroke { Stroke { start: Point { x: 0, y: 0 }, moves: [:right] } }

test "a first piece can go anywhere" {
  expect placements([bar()], square).count(piece => Draft.of([]).can_add(piece)) == 6
}

test "a later piece has to meet the draft without going over it" {
  var draft = Draft.of([bar()])
  fitting = placements([bar()], square).filter(piece => draft.can_add(piece))
  expect fitting.map(piece => piece.strokes[0].start) == [Point { x: 1, y: 0 }]
  draft.add(fitting[0])
  expect draft.segments.size == 2
  expect not placements([bar()], square).any(piece => draft.can_add(piece))
}
