import ./characters { Symbol, character_of }
import ./geometry { Grid, Point }
import ./strokes { Move, Stroke }
import ./style { Style }

const unlimited = Int.max_value()

// Each character is given as its frequency and its size.
fn limits(characters: [(F64, Size)], at: Size) -> (Int, Int) {
  style = Style { grid: Grid { columns: 2, rows: 16 }, strokes: [[:down]] }
  bars = characters.map(((frequency, size)) => {
    bar = Stroke { start: Point { x: 0, y: 0 }, moves: List.filled(size, Move.down) }
    character_of(Symbol { name: "", frequency }, [bar], style)
  })

  Sizes { least, most } = sizes_in_order(bars, at)
  (least, most)
}

test "a character's size stays between those of the more frequent and the rarer symbols" {
  batch: List<(F64, Size)> = [(9.0, 2), (7.0, 3), (5.0, 5), (3.0, 8), (0.0, 9)]
  expect limits(batch, 0) == (0, 3)
  expect limits(batch, 2) == (3, 8)
  expect limits(batch, 4) == (8, unlimited)
  expect limits(batch[..1], 0) == (0, unlimited)
}

test "symbols of equal frequency set each other no limit, and may be in any order of size" {
  batch: List<(F64, Size)> = [(9.0, 4), (9.0, 2), (5.0, 6), (5.0, 5), (1.0, 9), (1.0, 7)]
  expect limits(batch, each(2, 3)) == (4, 7)
  expect limits([(0.0, 3), (-0.0, 4), (0.0, 5)], 1) == (0, unlimited)
}

test "a rise in frequency ends a batch" {
  batches: List<(F64, Size)> = [(9.0, 2), (4.0, 3), (5.0, 4), (1.0, 5)]
  expect limits(batches, 1) == (2, unlimited)
  expect limits(batches, 2) == (0, 5)
}

test "a pair that's out of order sets no limit, and the pairs around it still do" {
  redrawn: List<(F64, Size)> = [(9.0, 3), (5.0, 12), (1.0, 5)]
  expect limits(redrawn, 0) == (0, 5)
  expect limits(redrawn, 1) == (3, unlimited)
  expect limits(redrawn, 2) == (3, unlimited)
}
