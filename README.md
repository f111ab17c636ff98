# Alphabets that never existed

A Stet package that invents a script, for a game, a fictional map or a recognition experiment. You
give it symbols with frequencies, a grid, the strokes it may use and some habits. It grows a
character for each symbol from a few shared motifs, rejects lookalikes, and gives the simplest
ones to the commonest symbols. It can keep real letters and unwanted signs out, and regrow a
character that you don't like. It uses no files, clock or random numbers of its own.

## Start here
Add it to your project with `stet add PATH/TO/THIS/FOLDER local/alphabets`. Then:

```stet
import random
import local/alphabets { Alphabet, Grid, Style, Symbol }
import local/alphabets/stock
import local/alphabets/svg

fn main() {
  style = Style {
    grid: Grid { columns: 3, rows: 4 },
    strokes: stock.rounded,
    habits: [:headline],
    min_distance: 3,
    mirrors: [:left_right],
  }

  batch = [
    Symbol { name: "ka", frequency: 12.0 },
    Symbol { name: "ri", frequency: 7.5 },
    Symbol { name: "zho", frequency: 0.4 },
  ]

  var rng = random.new(7), alphabet = Alphabet.new(style, edit rng)
  for pair in alphabet.extend(batch, edit rng) {
    Console.print("too alike: {pair.first} and {pair.second} differ by only {pair.distance}")
  }

  for character in alphabet.characters {
    Console.print("{character.symbol.name}: {svg.path_data(character.strokes)}")
  }
}
```

To see four whole scripts, build the demo in this folder, and open the page that it prints. Another
seed gives other scripts.

    stet build demo/main.stet -o tmp/demo
    tmp/demo 2 > tmp/demo.html

## A style
| Field | Default | Meaning |
|-|-|-|
| `grid` | | 2 to 16 anchors each way. (0, 0) is the top left, and y runs down. |
| `strokes` | | The allowed strokes. Each is a list of moves between neighboring anchors, such as `[:down, :down_right]` or `[:down, :curve_down_left]`. `stock` has `carved`, `square` and `rounded`. |
| `habits` | none | Lines that every character has: `:headline`, `:baseline`, `:rule(row)` or `:stem(column)`. |
| `min_distance` | 2 | The fewest segments by which any two characters should differ. |
| `mirrors` | none | Which of `:left_right`, `:top_bottom` and `:half_turn` make a lookalike too. |
| `motif_count` | 5 | The most motifs to share. A motif is one or two joined strokes. |
| `direction` | `:left_to_right` | Or `:right_to_left` or `:top_to_bottom`. It sets the pen order and the joins. |

A *segment* links two neighboring anchors, and a curve counts as the diagonal with the same ends.
The *distance* between two characters is how many segments only one of them has. It's the least
such count when one is laid over the other at any offset of whole cells, as it is or in any of the
style's mirrors. The grid's edges play no part. Segments that overhang still count, and so do the
habits'. A pair names a mirror only if that brings it closer than any plain slide does.

## Shapes to avoid
At any time, you can give an alphabet shapes to avoid. Do it before you grow any characters, since
those that it already has stay as they are until you regrow them.

```stet
import random
import local/alphabets { Alphabet, Grid, Point, Shape, Stroke, Style, Symbol }
import local/alphabets/stock

fn main() {
  style = Style { grid: Grid { columns: 3, rows: 3 }, strokes: stock.square }
  box = Shape {
    name: "box",
    kind: :sign,
    strokes: [Stroke { start: Point { x: 0, y: 0 }, moves: [:right, :down, :left, :up] }],
  }

  var rng = random.new(7), alphabet = Alphabet.new(style, edit rng)
  _ = alphabet.avoid(stock.latin_letters + stock.signs + [box])
  _ = alphabet.extend(["ka", "ri", "zho"].map(name => Symbol { name, frequency: 1.0 }), edit rng)

  clashes = alphabet.clashes()
  for clash in clashes { Console.print("{clash.symbol} clashes with {clash.shape}") }
  Console.print("{clashes.size} clashes")
}
```

| Kind | A character clashes with it if |
|-|-|
| `:letter(margin)` | Their distance is less than the margin, which is 1 or more. |
| `:sign` | At some offset, it has all of the sign's segments. |

The style's mirrors and the habits' segments count for both. A shape can be anywhere on a 16 by 16
grid, and needn't fit your grid, use your strokes or hold together.

The search first avoids signs, then keeps characters apart, and then avoids letters. **Every symbol
gets a character even if it clashes, and `extend` returns only shortfalls, so check `clashes()`.** A
sign can't be avoided if it's in your habits, or in every one of the motifs. If it's in the motifs,
regrowing won't help, so start again with another seed or more motifs (a larger `motif_count`).

`stock.latin_letters` has 187 forms of the 26 capitals, the ten digits, and small b, d, h and q, at
margin 1. **Only the listed forms are avoided,** so a character may still look like another, such as
a round O or a pointed A. They're drawn in src/latin.stet, and have names such as `E 2x3`.
- A, C, E, F, G, H, J, L, O, P, S, U, 0, 2 to 9, b, d, h and q come in upright and level lines, 1
  and 2 cells wide and 2 and 3 tall, with any middle bar at each height. So do M, T, W, Y and a
  barred I, which are always 2 wide, and 1 and a plain I, which have no width.
- An E or an F that's 2 wide also comes with a middle bar of 1 cell, at each height.
- B, D, K, M, N, Q, R, V, W, X, Y and Z have one or two forms with diagonals. A square B, D or Z is
  avoided as an 8, an O or a 2.

`stock.signs` has 32 shapes, which catch every upright swastika, turning either way, whose four arms
each run 1 or 2 cells before they turn. **One with a longer arm, or a tilted one, isn't caught.** A
name such as `left-facing swastika 1121` gives the arms' lengths, clockwise from the top.

A saved file keeps just the shapes that it has, so one from an earlier version lacks the newer
ready-made ones. Give it those whose names it doesn't have, and regrow whatever then clashes:

```stet
import io
import random
import local/alphabets { Alphabet }
import local/alphabets/stock

fn main() {
  var rng = random.new(1), alphabet = Alphabet.from_json(io.read_text("alphabet.json"))
  known = Set.of(alphabet.shapes.map(shape => shape.name))
  missing = (stock.latin_letters + stock.signs).filter(shape => not known.has(shape.name))
  for name in Set.of(alphabet.avoid(missing).map(clash => clash.symbol)) {
    Console.print(if alphabet.regrow(name, edit rng) { "mended {name}" } else { "kept {name}" })
  }

  io.save("alphabet.json", alphabet.to_json())
  Console.print("{alphabet.clashes().size} clashes")
}
```

With both lists, 26 letters in a demo style take 5 to 10 ms, which is 4 to 7 times as long as with
none. 3,000 characters on a 5 by 5 grid take about a quarter longer. Time grows in step with the
number of shapes, and with 10,000 of them, 26 letters take 0.2 s. A margin that's out of reach is
slow in the way that such a distance is: 0.1 s for 26 letters, and on the largest grid about half a
second for each.

One bad shape gets its whole list refused, so to skip the bad ones, give them one at a time. 20,000
such calls take 20 ms with no characters, 0.1 s with 26, and 8 s with 3,000.

## Regrowing a character
`regrow` gives one symbol a new character, and leaves all the others alone. Use it on one that you
don't like, or to mend a shortfall or a clash.

```stet
import random
import local/alphabets { Alphabet, Grid, Style, Symbol }
import local/alphabets/stock

fn main() {
  style = Style { grid: Grid { columns: 3, rows: 3 }, strokes: stock.square }
  var rng = random.new(7), alphabet = Alphabet.new(style, edit rng)
  _ = alphabet.extend(["ka", "ri", "zho"].map(name => Symbol { name, frequency: 1.0 }), edit rng)

  if not alphabet.regrow("ri", edit rng) { Console.print("ri keeps its old character") }

  // These shapes came late, so some characters may clash with them.
  clashes = alphabet.avoid(stock.latin_letters + stock.signs)
  for name in Set.of(clashes.map(clash => clash.symbol)) {
    Console.print(if alphabet.regrow(name, edit rng) { "mended {name}" } else { "kept {name}" })
  }

  Console.print("{alphabet.clashes().size} clashes")
}
```

The symbol keeps its name, its frequency and its place. Its new character is grown in your style,
from your motifs, and:
- is `min_distance` or more from every other character, and clashes with no shape;
- differs from the old one by `min_distance`, and by at least 1. The old one is then forgotten, so
  it may come up again later;
- is no smaller than a more frequent symbol's in its batch, and no larger than a rarer one's,
  whatever size the old one was. There are two limits to that, for files (see below).

If the search finds no such character, `regrow` returns false and the alphabet is as it was. A name
that no symbol has fails with an `UnknownSymbol`, and uses no random numbers.

**The commonest few symbols of a batch often can't be regrown,** since they have to stay small and
there are few small drawings. With 26 letters in a demo style and both lists, each of 1,040 tries
found a character when the frequencies were equal. With English ones, 85 to 92% did, and the misses
were all among the six commonest.

**The order of sizes stands, even if that leaves a clash.** With English frequencies and both lists
given late, 56 of 160 demo alphabets had a clash, and regrowing cleared only 5 of them. (It was 55
and 4 with the earlier lists of 183 shapes.) So give shapes first if you can.

One batch never limits the sizes in another. A saved file gives each character a `batch` number, so
you can redraw, add, remove or move characters by hand. To add one to a batch, give it that number.

**Characters that you redraw can leave no size that's in order with the whole batch,** as when a
rare one is now smaller than a common one, and you regrow one in between. Then pairs whose sizes
were in order stay so, and that's all.

**A size that the style can't draw still counts as a size that's left.** If you redraw z with 2
segments in Temple, e may have at most 2, which the headline uses up. So regrowing e finds nothing
until z is regrown or redrawn.

**A file from an earlier version can't tell where its batches end,** since its characters have no
numbers. Among those, a batch is taken to end only where the frequency rises from one to the next.
Any two in such a stretch whose sizes are in order stay in order, and that's all. So one of its
batches can limit the sizes in another, and reordering them by hand can lose the order of sizes. The
same goes for characters that you add by hand with no number. Batches that you add with `extend` do
get numbers, and you can number the earlier ones yourself.

In a demo style with both lists, regrowing takes 3 ms or less among 26 characters. Among 3,000 it
takes 5 ms, or up to 60 ms to find nothing. On the largest grid, a distance that's out of reach
takes 6 to 10 s to give up on.

## Calls
| Call | What it does |
|-|-|
| `Alphabet.new(style, edit rng)` | Grows the motifs. It fails if the style can't be drawn. |
| `extend(batch, edit rng)` | Adds a character for each symbol, and returns the new pairs that fall short of `min_distance`. It fails on a repeated name, or a frequency that's negative or not finite. |
| `regrow(name, edit rng)` | Gives one symbol a new character, and returns false if it finds no suitable one. It fails on an unknown name. |
| `characters`, `get(name)` | Each character has its `strokes` in pen order, its `segments`, and its `joins`: an `entry` and an `exit` to link it to its neighbors, and the `junctions` where its strokes meet. |
| `shortfalls()` | Returns every pair that falls short. |
| `avoid(shapes)` | Adds to the alphabet's `shapes`, and returns just the new ones' clashes. It refuses the whole list with a `ShapeError` if a shape has no strokes or an empty one, leaves the 16 by 16 grid, draws a segment twice or repeats a shape's name. |
| `clashes()` | Returns every clash, by character and then by shape. Each has the names of its `symbol` and `shape`, their `distance` if it's a letter, and a `mirror` if no plain slide does as well. |
| `most_similar(count)` | Returns the table of closest pairs, each with its distance and any mirror. |
| `to_json()`, `Alphabet.from_json(text)` | Save an alphabet and load it, to extend it later. Keep this and not just a seed, since a later version may grow other characters from the same seed. |
| `svg.chart(alphabet)`, `svg.writing(alphabet, words)`, `svg.path_data(strokes)` | Draw all the characters, a line of words, or one path. |

A chart's columns are all equally wide, and wide enough for the longest name. A name is taken to be
one cell wide for each letter or space, which is 1.11 times the font's size. A letter with its
accents counts once. That covers ordinary Latin, Greek, Cyrillic and CJK letters, but a name made of
wider ones, such as emoji or some ligatures, can still overlap or be cut off. Each character's
strokes are centered over its name.

The search is random and not exhaustive, so a shortfall doesn't show that no better alphabet exists.
Try a larger grid, more strokes or motifs, or another seed. Nothing is compared with real scripts
unless you give shapes to avoid.

26 letters in a demo style take 2 to 5 ms. 3,000 characters in `stock.square` on a 5 by 5 grid take
2 s at the default distance, 5 s at distance 3 with one mirror, and 15 s at distance 5 with all
three. Time grows with the square of the count. A distance that's out of reach is the slow case:
those 3,000 then take over 4 minutes with one mirror, and on the largest grid each character takes 1
to 6 s.

A file from an earlier version loads with the very same characters and motifs. But it may show new
shortfalls, since those versions only counted slides that stayed on the grid. `shortfalls` lists
them, and a later `extend` returns only pairs that have a new character.

A file keeps the shapes, and one from before there were any loads with none. A bad shape is refused
with a `json.Error`. Earlier versions can't load a file that has batch numbers.

`Alphabet` has private fields, so a pattern that takes one apart has to end with `..`.

Nothing limits the lists in a saved file. Loading takes memory in proportion to the file, but a file
that's made to be slow can be slow to load: 1 MB of repeated habits and characters takes 2 s, and
that grows with the square of its size.

## What's proved
These hold on every grid, and for batches of any size. Sizes and distances are measured on each
character's `strokes`, which are what gets drawn.
- However one character is laid over another, at any offset and in any chosen mirror, they differ by
  at least `min_distance`, or `shortfalls` lists the pair. So does the `extend` that added the later
  of them. Those lists have no other pair, and none twice. Each pair has its exact distance, and
  names a mirror only if that gives the distance and no plain slide does.
- `most_similar` lists the closest pairs, closest first, once each and with their exact distances.
- Within one batch, a more frequent symbol never gets more segments than a rarer one, and comes
  before it. That stays so however often any characters are regrown.
- Even in a file that you've edited, a regrown character with a batch number is in order of size
  with all the rest of its batch, if any size would be. Either way, pairs of one batch that were in
  order stay so. So do pairs of one stretch, among characters with no number.
- Each batch gets a number that no other character has, and no call alters it.
- Extending an alphabet never alters its existing characters, its motifs, its shapes or its style.
- Regrowing alters no other character, and no symbol, motif, shape or style. It's refused exactly
  when no symbol has the name, and then uses no random numbers. If it's refused or finds nothing,
  the alphabet is just as it was.
- A character that has just been regrown is in no shortfall and no clash, and differs from the one
  that it replaced by `min_distance`, and by at least 1. This is checked on every call, as is the
  new character's size. The check is proved, and a character that fails it isn't used.
- `clashes` lists every character and shape that clash, once each, and nothing else, whether the
  shape or the character came first. So does `avoid`, for the shapes that it adds. A letter's
  distance is exact. A mirror is named only if it gives that distance, or finds that sign, and no
  plain slide does.
- `avoid` never alters the characters, the motifs, the style or an earlier shape. It refuses a list
  exactly when a shape is badly drawn or repeats a name, and nothing changes then. Otherwise it
  keeps each shape just as it was given.
- What `to_json` saves is never refused by `from_json`, and loads as the very same alphabet. So
  extending it in a later run never alters its characters or shapes either.
- Each character that `extend` or `regrow` grows has all of the habits and one of the motifs, and
  otherwise uses only allowed strokes. Every stroke is linked by shared anchors to a habit, or with
  no habits, to all of the others.
- Every character, grown or loaded, stays on the grid and draws no segment twice. Its `segments`
  are just those that its strokes draw, in the same order.
- Every character, grown or loaded, has its `entry` and `exit` at anchors that its strokes pass.
- A batch is refused exactly when it has a repeated name or a bad frequency, and nothing changes
  then. Otherwise each of its symbols gets exactly one character, which `get` finds.
- A new alphabet has at least one motif, and at most `motif_count`.
- A style is refused exactly when a habit is off the grid, a stroke is empty, a stroke that fits the
  grid goes over itself, or no stroke can be drawn so that it meets the habits without retracing.

The claims are in alphabets.stet and proved.stet. They say what a segment, a mirror and a slide are
by the ends of each line (src/lines.stet and src/distance.stet), and not by the code that they judge.

### Where the proofs stop
- They cover the calls that return. That no call panics or runs forever is only tested.
- The code and the claims share the table of where each move goes. A test checks it against the
  moves' names.
- Saving is proved for the same text and the same version of this package, and rests on the claims
  of Stet's JSON library and on its model of Sets. That an older file still loads, unchanged, is
  tested on a few samples.
- A character that was redrawn by hand in a saved file needn't have the habits, a motif or allowed
  strokes, or hold together. Loading checks at run time that it's on the grid and not retraced.
- Under the two limits in "Regrowing a character", a regrown character may be out of order of size
  with its batch. That isn't reported.

## What's only tested
The tests grow alphabets in generated styles on small grids, in one style on each of the 225 grids
up to 16 by 16, and in batches of up to 70. They check them against a slow model, which covers the
rules above a second time. Only tests cover these:
- That the search finds distinct characters when there's room. The proofs would allow one that
  always fell short, as long as it said so.
- That the search steers clear of shapes, and in what order. Again, the proofs only say that it
  can't hide a clash.
- That regrowing finds a character when there's room, and rules out only the sizes that "Regrowing a
  character" describes, so that no batch limits another. The proofs would allow it to find nothing
  every time.
- What's in the ready-made lists, and that with no shapes a seed grows what it did before.
- That the same random numbers give the same alphabet, though the compiler does check that growing
  one reads nothing but its arguments.
- The order of a character's strokes, which anchors are its entry, exit and junctions, and that with
  no habits it sits at the top left.
- The order of equally frequent symbols, of the shortfalls, of the clashes, and of equally similar
  pairs.
- Which mirror is named if two are equally close or both find a sign, and which reason a refusal
  gives.
- SVG, including a chart's layout.
- That in each demo style, 200 seeds with both lists give no clash and no shortfall.
- That 3,000 characters on a 5 by 5 grid take under half a minute, in one style, and that 26
  letters in Seal take under half a second with both lists. Regrowing any of those letters takes
  under a tenth of a second, and so does regrowing one of the 3,000.
- That 20,000 shapes can be given one at a time in under 10 s, and that earlier shapes don't slow
  such a call down.
- That loading or refusing a saved file takes little memory, even if one of its lists is long.
