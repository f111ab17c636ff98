import ./characters { Symbol, character_of }
import ./geometry { Grid, Point }
import ./strokes { Move, Stroke }
import ./style { Style }

const unlimited = Int.max_value()

// Each character is given as its frequency and its size.
fn limits_in(characters: [(F64, Size)], numbers: [BatchNumber?], at: Size) -> (Int, Int) {
  style = Style { grid: Grid { columns: 2, rows: 16 }, strokes: [[:down]] }
  bars = characters.map(((frequency, size)) => {
    bar = Stroke { start: Point { x: 0, y: 0 }, moves: List.filled(size, Move.down) }
    character_of(Symbol { name: "", frequency }, [bar], style)
  })

  Sizes { least, most } = sizes_in_order(bars, numbers, at)
  (least, most)
}

fn limits(characters: [(F64, Size)], at: Size, number: BatchNumber?) -> (Int, Int) {
  limits_in(characters, List.filled(characters.size, number), at)
}

test "a character's size stays between those of the more frequent and the rarer symbols" {
  batch: List<(F64, Size)> = [(9.0, 2), (7.0, 3), (5.0, 5), (3.0, 8), (0.0, 9)]
  number: BatchNumber? = each(1, none)
  expect limits(batch, 0, number) == (0, 3)
  expect limits(batch, 2, number) == (3, 8)
  expect limits(batch, 4, number) == (8, unlimited)
  expect limits(batch[..1], 0, number) == (0, unlimited)
}

test "symbols of equal frequency set each other no limit, and may be in any order of size" {
  batch: List<(F64, Size)> = [(9.0, 4), (9.0, 2), (5.0, 6), (5.0, 5), (1.0, 9), (1.0, 7)]
  number: BatchNumber? = each(1, none)
  expect limits(batch, each(2, 3), number) == (4, 7)
  expect limits([(0.0, 3), (-0.0, 4), (0.0, 5)], 1, number) == (0, unlimited)
}

test "where there are no numbers, a rise in frequency ends a batch" {
  two: List<(F64, Size)> = [(9.0, 2), (4.0, 3), (5.0, 4), (1.0, 5)]
  expect limits(two, 1, none) == (2, unlimited)
  expect limits(two, 2, none) == (0, 5)
}

test "where there are no numbers, a pair that's out of order sets no limit, and the others do" {
  redrawn: List<(F64, Size)> = [(9.0, 3), (5.0, 12), (1.0, 5)]
  expect limits(redrawn, 0, none) == (0, 5)
  expect limits(redrawn, 1, none) == (3, unlimited)
  expect limits(redrawn, 2, none) == (3, unlimited)
}

test "in a numbered batch, a character's old size plays no part" {
  size = each(1, 4, 12)
  expect limits([(9.0, 3), (5.0, size), (1.0, 5)], 1, 1) == (3, 5)
  expect limits([(9.0, 3), (5.0, size), (1.0, 3)], 1, 1) == (3, 3)
}

test "a redrawn character limits the others, unless that leaves them no size" {
  redrawn: List<(F64, Size)> = [(9.0, 3), (7.0, 4), (5.0, 6), (1.0, 2)]
  expect limits(redrawn, 0, 1) == (0, 2)
  expect limits(redrawn, 1, 1) == (3, 6)
}

test "a batch is told by its number, wherever its characters are" {
  mixed: List<(F64, Size)> = [(1.0, 9), (4.0, 6), (5.0, 5), (8.0, 4), (9.0, 2)]
  expect limits_in(mixed, [1, 2, 1, none, 1], 2) == (2, 9)
}

test "a character with a number neither ends nor joins a stretch of those without" {
  mixed: List<(F64, Size)> = [(5.0, 3), (9.0, 4), (1.0, 5), (2.0, 6)]
  expect limits_in(mixed, [none, 0, 0, none], 0) == (0, 6)
  expect limits_in(mixed, [none, 0, 0, none], 3) == (3, unlimited)
}

test "a new batch's number is unused, whatever a file has" {
  expect unused_number([]) == 1
  expect unused_number([2, none, Int.max_value(), 1, -1]) == 3
}
