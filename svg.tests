import ./alphabets { Grid, Habit, Style }
import ./tests/helpers { equally_frequent, grown, path }

test "a path moves only when the pen lifts" {
  expect path_data([path(0, 0, [:down]), path(0, 1, [:up_right]), path(2, 2, [:left])])
    == "M0 0l0 1l1 -1M2 2l-1 0"
}

test "four curves make a circle, either way around" {
  clockwise = path(1, 0, [:curve_right_down, :curve_down_left, :curve_left_up, :curve_up_right])
  other_way = path(1, 0, [:curve_left_down, :curve_down_right, :curve_right_up, :curve_up_left])
  expect path_data([clockwise]).count("a1 1 0 0 1 ") == 4
  expect path_data([other_way]).count("a1 1 0 0 0 ") == 4
}

// The one stroke fits in only one position, so the random numbers don't matter.
fn one_character(name: Str, direction: Direction, take habits: List<Habit>) -> Alphabet {
  style = Style { grid: Grid { columns: 2, rows: 2 }, strokes: [[:down_right]], habits, direction }
  grown(style, equally_frequent([name]), 1)
}

test "writing runs in the style's direction, with a wider gap between words" {
  (direction, expected) = each(
    (Direction.left_to_right, `"M0 0l1 1M2 0l1 1M6 0l1 1"`),
    (Direction.right_to_left, `"M-1 0l1 1M-3 0l1 1M-7 0l1 1"`),
    (Direction.top_to_bottom, `"M0 0l1 1M0 2l1 1M0 6l1 1"`),
  )

  expect writing(one_character("a", direction, []), [["a", "a"], ["a"]]).contains(expected)
}

test "a headline joins the characters of a word, and stops at its end" {
  line = writing(one_character("a", :left_to_right, [:headline]), [["a", "a"]])
  expect line.contains(`"M0 0l1 1M0 0l1 0l1 0l1 1M2 0l1 0"`)
}

test "a word is joined in the other directions too" {
  leftward = writing(one_character("a", :right_to_left, [:headline]), [["a", "a"]])
  expect leftward.contains(`"M-1 0l1 1M0 0l-1 0l-1 0M-3 0l1 1M-2 0l-1 0"`)
  downward = writing(one_character("a", :top_to_bottom, [:stem(0)]), [["a", "a"]])
  expect downward.contains(`"M0 0l0 1M0 0l1 1M0 1l0 1l0 1M0 2l1 1"`)
}

test "no link dangles beside a character that was redrawn without its headline" {
  saved = one_character("a", :left_to_right, [:headline]).to_json()
  alphabet = Alphabet.from_json(saved.replace(`,{"start":{"x":0,"y":0},"moves":["right"]}`, ""))
  expect writing(alphabet, [["a", "a"]]).contains(`"M0 0l1 1M2 0l1 1"`)
}

test "writing refuses a symbol that has no character, and may be empty" {
  alphabet = one_character("a", :left_to_right, [])
  expect writing(alphabet, [["a", "b"]]) fails UnknownSymbol { name: "b" }
  expect writing(alphabet, []).contains(`d=""`)
}

test "a chart escapes the names of symbols" {
  drawn = chart(one_character("<&\0", :left_to_right, []))
  expect drawn.contains(`"gray"><text `) and drawn.contains("</text></g>")
  expect drawn.contains(">&lt;&amp;\u{fffd}</text>") and drawn.contains(`viewBox="-1 -1 3 4"`)
}
