// Pairs that were drawn by hand in a saved file, and how far apart they are.
import json
import random
import ../alphabets { Grid, Mirror, Move, Pair, Stroke, Style, Symbol }
import ../src/saving { Saved }
import ./helpers { drawn_file, load, path }

fn three_apart(grid: Grid) -> Style {
  Style { grid, strokes: [[:down], [:right], [:down_right]], min_distance: 3 }
}

fn on_square(side: Int, a: [Move], b: [Move]) -> Saved {
  style = three_apart(Grid { columns: side, rows: side })
  drawn_file(style, [("a", [path(0, 0, a)]), ("b", [path(0, 0, b)])])
}

fn under_headline(mirrors: [Mirror], a: Stroke, b: Stroke) -> Saved {
  style = Style { ..three_apart(Grid { columns: 3, rows: 4 }), habits: [:headline], mirrors }
  headline = path(0, 0, [:right, :right])
  drawn_file(style, [("a", [a, headline]), ("b", [b, headline])])
}

fn check(file: Saved, distance: Int, mirror: Mirror?) {
  alphabet = load(file)
  pair = Pair { first: "a", second: "b", distance, mirror }
  expect alphabet.most_similar(5) == [pair]
  expect alphabet.shortfalls() == [pair].filter(one => one.distance < 3)
}

test "two diagonals are lined up, though neither character fits the grid there" {
  check(on_square(3, [:right, :down_right], [:down, :down_right]), 2, none)
}

test "a headline slides sideways, and no mirror is named if a slide does as well" {
  check(
    under_headline([:left_right], path(0, 0, [:down, :down]), path(1, 0, [:down, :down])),
    2,
    none,
  )
}

test "a mirror image slides off the grid too" {
  a = path(1, 0, [:down, :down_right])
  b = path(2, 0, [:down, :down_left])
  check(under_headline([:left_right], a, b), 2, :left_right)
  check(under_headline([], a, b), 4, none)
}

test "characters that can share no segment differ by all of theirs" {
  check(on_square(3, [:right, :right], [:down, :down]), 4, none)
}

test "a slide may cross the whole of the largest grid" {
  across = List.filled(15, Move.right)
  down = List.filled(15, Move.down)
  check(on_square(16, across + down, down + across), 30, none)
}

test "extending a file with a shortfall keeps its characters, and doesn't return their pair" {
  file = under_headline([:left_right], path(0, 0, [:down, :down]), path(1, 0, [:down, :down]))
  var alphabet = load(file), rng = random.new(1)
  expect alphabet.to_json() == json.encode(file)
  expect alphabet.extend([Symbol { name: "c", frequency: 9.0 }], edit rng).is_empty()
  expect alphabet.characters[..2] == load(file).characters
  expect alphabet.shortfalls() == [Pair { first: "a", second: "b", distance: 2, mirror: none }]
}
