// Charts symbols with names of any length, and reads their places back from the SVG.
import random
import ../alphabets { Alphabet, Grid, Style, Symbol }
import ../stock
import ../svg

fn named(names: [Text], grid: Grid, seed: Int) -> Alphabet {
  var rng = random.new(seed)
  var alphabet = Alphabet.new(Style { grid, strokes: stock.square }, edit rng)
  _ = alphabet.extend(names.map(name => Symbol { name, frequency: 1.0 }), edit rng)
  alphabet
}

fn between(text: Str, before: Str, after: Str) -> Str {
  (text.cut_text(before).1 else panic("no {before}")).cut_text(after).0
}

fn number(text: Str) -> F64 { text.to_float() else panic("not a number: {text}") }

data Spot { x: F64, y: F64 }

// Where the middle of each name's baseline is.
fn labels_in(chart: Str) -> List<Spot> {
  chart.split_text("<text ").list()[1..].map(label => Spot {
    x: number(between(label, "x='", "'")),
    y: number(between(label, "y='", "'")),
  })
}

// By README.md's rule, a name is one cell wide for each of its letters.
fn check_names(chart: Str, letters: [Int]) {
  [left, _, width, _] =
    between(chart, `viewBox="`, `"`).words().map(word => number(word)) else panic("no viewBox")
  labels = labels_in(chart)
  expect labels.size == letters.size
  for i, label in labels {
    half = F64(letters[i]) / 2.0
    expect left <= label.x - half and label.x + half <= left + width
    for j, earlier in labels[..i] {
      if earlier.y == label.y { expect earlier.x + F64(letters[j]) / 2.0 <= label.x - half }
    }
  }
}

const tall = Grid { columns: 3, rows: 4 }

test "long names don't overlap, and lie inside the picture" {
  check_names(svg.chart(named(["mountain pass", "fresh water", "ruined tower"], tall, 1)), [
    13, 11, 12,
  ])
}
