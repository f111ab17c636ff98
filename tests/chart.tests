// Charts symbols with names of any length, and reads their places back from the SVG.
import ../alphabets { Alphabet, Grid, Style }
import ../src/geometry { Offset }
import ../src/strokes { shifted }
import ../svg
import ./helpers { equally_frequent, grown, one_character, plain }
import ./pictures { Spot, between, lines_in, number, path_in }

fn named(names: [Text], grid: Grid, seed: Int) -> Alphabet {
  grown(Style { ..plain(), grid }, equally_frequent(names), seed)
}

// Where the middle of each name's baseline is.
fn labels_in(chart: Str) -> List<Spot> {
  chart.split_text("<text ").list()[1..].map(label => Spot {
    x: number(between(label, "x='", "'")),
    y: number(between(label, "y='", "'")),
  })
}

// By README.md's rule, a name is one cell wide for each of its letters.
fn check_names(chart: Str, letters: [Int]) {
  [left, _, width, _] =
    between(chart, `viewBox="`, `"`).words().map(word => number(word)) else panic("no viewBox")
  labels = labels_in(chart)
  expect labels.size == letters.size
  for i, label in labels {
    half = F64(letters[i]) / 2.0
    expect left <= label.x - half and label.x + half <= left + width
    for j, earlier in labels[..i] {
      if earlier.y == label.y { expect earlier.x + F64(letters[j]) / 2.0 <= label.x - half }
    }
  }
}

const tall = Grid { columns: 3, rows: 4 }

test "long names don't overlap, and lie inside the picture" {
  check_names(svg.chart(named(["mountain pass", "fresh water", "ruined tower"], tall, 1)), [
    13, 11, 12,
  ])
}

// Where the middle of each character's strokes is, from left to right.
fn middles_in(chart: Str, alphabet: Alphabet) -> List<F64> {
  ends = lines_in(chart).flat_map(((from, to)) => [from.x, to.x])
  var middles = List<F64>(), done = 0
  for character in alphabet.characters {
    own = ends[done..done + 2 * character.segments.size].sorted_by(x => x)
    middles.push((own[0] + own[own.size - 1]) / 2.0)
    done += own.size
  }

  middles
}

type Length = Int where 0 <= it <= 30
type Columns = Int where 1 <= it <= 5

// The last is an e and a combining accent.
const odd_letters: List<Text> = ["W", " ", "&", "\0", "é", "山", "e\u{301}"]

// Each name starts with its own letter, so no two are the same.
fn name_at(index: Int, letters: Int, seed: u8) -> Text {
  "{Char(u8('a') + u8(index))}" + odd_letters[(index + seed) % odd_letters.size].repeat(letters - 1)
}

test "with a long name, columns are equal, names fit, and each character is centered over its own" (
  lengths: [Length; 5],
  grid: Grid,
  columns: Columns,
  seed: u8,
) {
  var letters = List.filled_by(1 + seed % 5, i => 1 + lengths[i])
  letters[seed / 5 % letters.size] += 3
  alphabet = named(List.filled_by(letters.size, i => name_at(i, letters[i], seed)), grid, seed)
  chart = svg.chart(alphabet, columns)
  check_names(chart, letters)

  width = max(grid.columns + 1, letters.max() else 0)
  places = labels_in(chart).map(label => label.x)
  expect places == List.filled_by(letters.size, i => places[0] + F64(i % columns * width))
  expect middles_in(chart, alphabet) == places
}

// Keeps all of a path but the x of each place where the pen is put down.
fn without_columns(path: Str) -> List<Text> {
  path.split('M').map(run => "{run.cut(' ').1 else ""}")
}

test "with names of up to three letters, columns fit the grid, and characters are centered too" (
  grid: Grid,
  columns: Columns,
  seed: u8,
) {
  alphabet = named(List.filled_by(3, i => name_at(i, i + 1, seed)), grid, seed)
  chart = svg.chart(alphabet, columns)
  check_names(chart, [1, 2, 3])

  corners = List.filled_by(3, i => Offset {
    dx: i % columns * (grid.columns + 1),
    dy: i / columns * (grid.rows + 2),
  })

  strokes = [0, 1, 2].flat_map(i => shifted(alphabet.characters[i].strokes, corners[i]))
  expect without_columns(path_in(chart)) == without_columns(svg.path_data(strokes))
  expect middles_in(chart, alphabet) == labels_in(chart).map(label => label.x)
  expect labels_in(chart) == corners.map(corner => Spot {
    x: F64(corner.dx) + F64(grid.columns - 1) / 2.0,
    y: F64(corner.dy + grid.rows) + 0.3,
  })

  expect between(chart, `viewBox="`, `"`)
    == "-1 -1 {min(3, columns) * (grid.columns + 1)} {corners[2].dy + grid.rows + 2}"
}

test "a chart of ka, ri and zho keeps its size and places" {
  chart = svg.chart(named(["ka", "ri", "zho"], tall, 1))
  expect chart.contains(`viewBox="-1 -1 12 6"`) and chart.contains(`width="168" height="84"`)
  expect labels_in(chart) == [1.0, 5.0, 9.0].map(x => Spot { x, y: 4.3 })
}

test "a narrow character stands right above the middle of a short name" {
  // No second stroke can meet the first, so the random numbers don't matter.
  style = Style { grid: Grid { columns: 3, rows: 3 }, strokes: [[:down, :down]] }
  chart = svg.chart(grown(style, equally_frequent(["i"]), 1))
  expect path_in(chart) == "M1 0l0 1l0 1"
  expect labels_in(chart) == [Spot { x: 1.0, y: 3.3 }]
  expect chart.contains(`viewBox="-1 -1 4 5"`) and chart.contains(`width="56" height="70"`)
}

test "a chart escapes the names of symbols" {
  drawn = svg.chart(one_character("<&\0", :left_to_right, []))
  expect drawn.contains(`"gray"><text `) and drawn.contains("</text></g>")
  expect drawn.contains(">&lt;&amp;\u{fffd}</text>") and drawn.contains(`viewBox="-1 -1 3 4"`)
}

test "an alphabet with no characters has no similar pairs, and an empty chart" {
  alphabet = grown(plain(), [], 1)
  expect alphabet.most_similar(5).is_empty()
  chart = svg.chart(alphabet)
  expect path_in(chart) == "" and labels_in(chart).is_empty()
  expect chart.contains(`viewBox="-1 -1 4 5"`)
}
