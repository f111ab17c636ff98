# Alphabets that never existed

A Stet package that invents a script, for a game, a fictional map or a recognition experiment. You
give it symbols with frequencies, a grid, the strokes it may use and some habits. It grows a
character for each symbol from a few shared motifs, rejects lookalikes, and gives the simplest
shapes to the commonest symbols. It uses no files, clock or random numbers of its own.

## Start here
Add it to your project with `stet add PATH/TO/THIS/FOLDER local/alphabets`. Then:

```stet
import random
import local/alphabets { Alphabet, Grid, Style, Symbol }
import local/alphabets/stock
import local/alphabets/svg

fn main() {
  style = Style {
    grid: Grid { columns: 3, rows: 4 },
    strokes: stock.rounded,
    habits: [:headline],
    min_distance: 3,
    mirrors: [:left_right],
  }

  batch = [
    Symbol { name: "ka", frequency: 12.0 },
    Symbol { name: "ri", frequency: 7.5 },
    Symbol { name: "zho", frequency: 0.4 },
  ]

  var rng = random.new(7), alphabet = Alphabet.new(style, edit rng)
  for pair in alphabet.extend(batch, edit rng) {
    Console.print("too alike: {pair.first} and {pair.second} differ by only {pair.distance}")
  }

  for character in alphabet.characters {
    Console.print("{character.symbol.name}: {svg.path_data(character.strokes)}")
  }
}
```

To see four whole scripts, build the demo in this folder, and open the page that it prints. Another
seed gives other scripts.

    stet build demo/main.stet -o tmp/demo
    tmp/demo 2 > tmp/demo.html

## A style
| Field | Default | Meaning |
|-|-|-|
| `grid` | | 2 to 16 anchors each way. (0, 0) is the top left, and y runs down. |
| `strokes` | | The allowed strokes. Each is a list of moves between neighboring anchors, such as `[:down, :down_right]` or `[:down, :curve_down_left]`. `stock` has `carved`, `square` and `rounded`. |
| `habits` | none | Lines that every character has: `:headline`, `:baseline`, `:rule(row)` or `:stem(column)`. |
| `min_distance` | 2 | The fewest segments by which any two characters should differ. |
| `mirrors` | none | Which of `:left_right`, `:top_bottom` and `:half_turn` make a lookalike too. |
| `motif_count` | 5 | The most motifs to share. A motif is one or two joined strokes. |
| `direction` | `:left_to_right` | Or `:right_to_left` or `:top_to_bottom`. It sets the pen order and the joins. |

A *segment* links two neighboring anchors, and a curve counts as the diagonal with the same ends.
The *distance* between two characters is how many segments only one of them has. It's the least
such count when either is slid anywhere on the grid, as it is or in any of the style's mirrors.

## Calls
| Call | What it does |
|-|-|
| `Alphabet.new(style, edit rng)` | Grows the motifs. It fails if the style can't be drawn. |
| `extend(batch, edit rng)` | Adds a character for each symbol, and returns the new pairs that fall short of `min_distance`. It fails on a repeated name, or a frequency that's negative or not finite. |
| `characters`, `get(name)` | Each character has its `strokes` in pen order, its `segments`, and its `joins`: an `entry` and an `exit` to link it to its neighbors, and the `junctions` where its strokes meet. |
| `shortfalls()` | Returns every pair that falls short. |
| `most_similar(count)` | Returns the table of closest pairs, each with its distance and any mirror. |
| `to_json()`, `Alphabet.from_json(text)` | Save an alphabet and load it, to extend it later. Keep this and not just a seed, since a later version may grow other characters from the same seed. |
| `svg.chart(alphabet)`, `svg.writing(alphabet, words)`, `svg.path_data(strokes)` | Draw all the characters, a line of words, or one path. |

The search is random and not exhaustive, so a shortfall doesn't show that no better alphabet exists.
Try a larger grid, more strokes or motifs, or another seed. Nothing is compared with real scripts,
so a simple character may happen to look like a real letter.

26 letters take about a millisecond, and 3,000 characters on a 5 by 5 grid take a few seconds. Time
grows with the square of the count. A distance that's out of reach is the slow case, at up to a few
seconds for each character on the largest grid.

## What's proved
These hold for every call that returns.
- Any two characters' segments differ by at least `min_distance`, as they're drawn and with either
  one in any of the chosen mirrors, or `shortfalls` lists the pair. So does the `extend` that added
  the later of them.
- Within one batch, a more frequent symbol never gets more segments than a rarer one.
- Extending an alphabet never alters its existing characters or its style.
- A batch is refused exactly when it has a repeated name or a bad frequency, and nothing changes
  then. Otherwise each of its symbols gets exactly one character.

## What's only tested
- Turning strokes into segments, and mirroring a segment, on which those proofs rest.
- That a slid copy is a lookalike, that reported distances are exact, and that no pair is wrongly
  called a shortfall. These are compared with a slow model, on generated styles.
- That characters stay on the grid, have the habits and a motif, use only allowed strokes, and have
  no loose or retraced stroke.
- That the search ends, finds distinct characters when there's room, and repeats for the same
  random numbers.
- Pen order, joins, the table of similar pairs, saving and SVG.
