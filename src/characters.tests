import ./geometry { Grid, Point }
import ./strokes { Move }

fn bar(length: Size) -> List<Stroke> {
  [Stroke { start: Point { x: 0, y: 0 }, moves: List.filled(length, Move.down) }]
}

test "the most frequent symbol gets the smallest drawing, and ties keep their order" {
  style = Style { grid: Grid { columns: 2, rows: 5 }, strokes: [] }
  symbols = [("q", 0.0), ("t", 9.1), ("e", 1e300), ("a", 9.1)].map(((name, frequency)) => Symbol {
    name,
    frequency,
  })

  characters = assign(symbols, [bar(3), bar(1), bar(4), bar(2)], style)
  expect characters.map(one => "{one.symbol.name}{one.segments.size}") == ["e1", "t2", "a3", "q4"]
}
