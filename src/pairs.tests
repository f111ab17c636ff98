import ./characters { Symbol, character_of }
import ./geometry { Grid, Point }
import ./strokes { Move, Stroke }

fn tall() -> Style {
  Style { grid: Grid { columns: 2, rows: 16 }, strokes: [], min_distance: 3 }
}

// Each is named for its length, and two of them are as far apart as their lengths.
fn bars(lengths: [Int]) -> List<Character> {
  lengths.map(length => {
    bar = Stroke { start: Point { x: 0, y: 0 }, moves: List.filled(length, Move.down) }
    character_of(Symbol { name: "{length}", frequency: 1.0 }, [bar], tall())
  })
}

test "a shortfall is a pair below the distance, and not one that just meets it" {
  older = Pair { first: "1", second: "3", distance: 2, mirror: none }
  newer = Pair { first: "6", second: "7", distance: 1, mirror: none }
  expect find_shortfalls(bars([1, 3, 6, 7]), tall(), 0) == [older, newer]
  expect find_shortfalls(bars([1, 3, 6, 7]), tall(), 3) == [newer]
  expect find_shortfalls([], tall(), 0).is_empty()
}

type Length = Int where 1 <= it <= 15

test "the table is the start of all the pairs, sorted" (lengths: List<Length>, count: u8) {
  var all = List<Pair>()
  for j, b in lengths {
    for a in lengths[..j] {
      all.push(Pair { first: "{a}", second: "{b}", distance: (a - b).abs(), mirror: none })
    }
  }

  all.sort_by(pair => pair.distance)
  expect find_most_similar(bars(lengths), tall(), count) == all.first_items(count)
}
