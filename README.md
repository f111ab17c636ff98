# Alphabets that never existed

This Stet package invents a script, for a game, a fictional map or a recognition experiment. You
give it your symbols, how common each one is, and a style. It draws a character for each symbol, so
that they look like one family but not like each other, and the commonest get the simplest. It can
keep real letters and unwanted signs out, and regrow a character that you don't like. It uses no
files, clock or random numbers of its own.

## How it works
- Characters are drawn on a small grid of points, which are called *anchors*. A *segment* links two
  neighboring anchors, and a *stroke* is one or more segments that the pen draws without lifting. A
  character's *size* is how many segments it has.
- A *habit* is a line that every character has, such as a headline across the top.
- A *motif* is one or two joined strokes that many characters share. The package invents a few, and
  grows each character from your habits and one of those motifs.
- A *batch* is a list of symbols that you add in one call. Within a batch, a more frequent symbol
  never gets a larger character than a rarer one. One batch never limits the sizes in another.
- The *distance* between two characters is how many segments only one of them has. You choose the
  least that you want, and a *shortfall* is a pair that came out closer than that.
- A *shape* is a real letter or an unwanted sign that you want to avoid. A character that's too like
  one has a *clash* with it.

## Start here
Make a project with `stet new runes tool empty`. In its folder, run
`stet add PATH/TO/THIS/FOLDER local/alphabets`, and put this program in src/main.stet.

```stet
import io
import random
import local/alphabets { Alphabet, Grid, Style, Symbol }
import local/alphabets/stock
import local/alphabets/svg

fn main() {
  style = Style {
    grid: Grid { columns: 3, rows: 4 },
    strokes: stock.rounded,
    habits: [:headline],
    min_distance: 3,
    mirrors: [:left_right],
  }

  batch = [
    Symbol { name: "ka", frequency: 12.0 },
    Symbol { name: "ri", frequency: 7.5 },
    Symbol { name: "zho", frequency: 0.4 },
  ]

  // The ready-made letters and signs come first, so that every character is grown clear of them.
  var rng = random.new(1), alphabet = Alphabet.new(style, edit rng)
  _ = alphabet.avoid(stock.latin_letters + stock.signs)
  shortfalls = alphabet.extend(batch, edit rng)

  for character in alphabet.characters {
    Console.print("{character.symbol.name} has {character.segments.size} segments")
  }

  Console.print("{shortfalls.size} shortfalls, {alphabet.clashes().size} clashes")
  io.save("alphabet.svg", svg.chart(alphabet))
}
```

Run `stet needs src/main.stet --fix` to let it write a file, and then `stet run src/main.stet`. It
prints this, and saves a picture of the characters as alphabet.svg, which you can open in a browser.

```text
ka has 5 segments
ri has 6 segments
zho has 8 segments
0 shortfalls, 0 clashes
```

**Every symbol gets a character, even if it falls short or clashes, so check both.** The search is
random and doesn't try everything, so a shortfall doesn't show that no better alphabet exists. Try a
larger grid, more strokes or motifs, or another seed.

To see four whole scripts, run these in this package's folder, and open tmp/demo.html. The 2 is a
seed, and another gives other scripts.

    stet build demo/main.stet -o tmp/demo
    tmp/demo 2 > tmp/demo.html

## A style
| Field | Default | Meaning |
|-|-|-|
| `grid` | | It has 2 to 16 anchors each way. (0, 0) is the top left, and y runs down. |
| `strokes` | | These are the allowed strokes. Each is a list of moves between neighboring anchors, such as `[:down, :down_right]` or `[:down, :curve_down_left]`. `stock` has the sets `carved`, `square` and `rounded`. |
| `habits` | none | Each is `:headline`, `:baseline`, `:rule(row)` or `:stem(column)`. Their segments count toward a character's size. |
| `min_distance` | 2 | Any two characters should differ by at least this many segments. |
| `mirrors` | none | A mirror image counts as a lookalike if you list it here, as `:left_right`, `:top_bottom` or `:half_turn`. |
| `motif_count` | 5 | The characters share at most this many motifs. |
| `direction` | `:left_to_right` | It may also be `:right_to_left` or `:top_to_bottom`. It sets the pen order, and where characters join. |

To find a distance, one character is laid over the other at every offset of whole cells, as it is
and in each of the style's mirrors, and the least count is taken. Segments that overhang the grid
still count, and so do the habits'. A curve counts as the diagonal with the same ends. A pair names
a mirror only if that brings it closer than any plain slide does.

## Calls
| Call | What it does |
|-|-|
| `Alphabet.new(style, edit rng)` | Grows the motifs. It fails if the style can't be drawn. |
| `avoid(shapes)` | Adds to the alphabet's `shapes`, and returns just the new ones' clashes. It refuses the whole list with a `ShapeError` if a shape has no strokes or an empty one, leaves the 16 by 16 grid, draws a segment twice or repeats a shape's name. |
| `extend(batch, edit rng)` | Adds a character for each symbol, leaves the earlier ones alone, and returns the shortfalls that have a new character. It fails on a repeated name, or a frequency that's negative or not finite. |
| `regrow(name, edit rng)` | Gives one symbol a new character, and returns false if it finds no suitable one. It fails with an `UnknownSymbol` if no symbol has the name. |
| `characters`, `get(name)` | Each character has its `strokes` in pen order, its `segments`, and its `joins`: an `entry` and an `exit` to link it to its neighbors, and the `junctions` where its strokes meet. |
| `shortfalls()` | Returns every pair that falls short. |
| `clashes()` | Returns every clash, by character and then by shape. Each has the names of its `symbol` and `shape`, their `distance` if it's a letter, and a `mirror` if no plain slide does as well. |
| `most_similar(count)` | Returns the closest pairs, each with its distance and any mirror. |
| `to_json()`, `Alphabet.from_json(text)` | These save an alphabet and load it. |
| `svg.chart(alphabet)`, `svg.writing(alphabet, words)`, `svg.path_data(strokes)` | These draw all the characters, a line of words, or one path. |

`Alphabet` has private fields, so a pattern that takes one apart has to end with `..`.

A chart centers each character over its name, in equal columns that are wide enough for the longest
name. It allows one cell, or 1.11 times the font's size, for each space or letter with its accents.
That covers ordinary Latin, Greek, Cyrillic and CJK letters, but a name made of wider ones, such as
emoji or some ligatures, can still overlap or be cut off.

## Shapes to avoid
Nothing is compared with real scripts unless you give shapes. You can do that at any time, but
**give them first if you can.** Characters that you already have stay as they are, and regrowing
often can't mend the commonest. There are two ready-made lists, and you can draw your own shapes.

    outline = Stroke { start: Point { x: 0, y: 0 }, moves: [:right, :down, :left, :up] }
    box = Shape { name: "box", kind: :sign, strokes: [outline] }

| Kind | A character clashes with it if |
|-|-|
| `:letter(margin)` | Their distance is less than the margin, which is 1 or more. |
| `:sign` | At some offset, it has all of the sign's segments. |

The style's mirrors and the habits' segments count for both. A shape can be anywhere on a 16 by 16
grid, and needn't fit your grid, use your strokes or hold together. One bad shape gets its whole
list refused, so to skip the bad ones, give them one at a time.

The search first avoids signs, then keeps characters apart, and then avoids letters. **`extend`
returns only shortfalls, so check `clashes()`.** A sign can't be avoided if it's in your habits, or
in every one of the motifs. If it's in the motifs, regrowing won't help, so start again with another
seed or a larger `motif_count`.

`stock.latin_letters` has 187 forms of the 26 capitals, the ten digits, and small b, d, h and q, at
margin 1. **Only the listed forms are avoided,** so a character may still look like another, such as
a round O or a pointed A. They're drawn in src/latin.stet, and have names such as `E 2x3`.
- A, C, E, F, G, H, J, L, O, P, S, U, 0, 2 to 9, b, d, h and q come in upright and level lines, 1
  and 2 cells wide and 2 and 3 tall, with any middle bar at each height. So do M, T, W, Y and a
  barred I, which are always 2 wide, and 1 and a plain I, which have no width.
- An E or an F that's 2 wide also comes with a middle bar of 1 cell, at each height.
- B, D, K, M, N, Q, R, V, W, X, Y and Z have one or two forms with diagonals. A square B, D or Z is
  avoided as an 8, an O or a 2.

`stock.signs` has 32 shapes, which catch every upright swastika, turning either way, whose four arms
each run 1 or 2 cells before they turn. **One with a longer arm, or a tilted one, isn't caught.** A
name such as `left-facing swastika 1121` gives the arms' lengths, clockwise from the top.

## Regrowing a character
`regrow` gives one symbol a new character, and leaves all the others alone. Use it on one that you
don't like, or to mend a shortfall or a clash, as the program under "Earlier files" does.

The symbol keeps its name, its frequency and its place. Its new character is grown in your style,
from your motifs, and it meets these conditions. If the search finds none that does, `regrow`
returns false and the alphabet is as it was.
- It's `min_distance` or more from every other character, and clashes with no shape.
- It differs from the old one by `min_distance`, and by at least 1. The old one is then forgotten,
  so it may come up again later.
- It's no smaller than a more frequent symbol's in its batch, and no larger than a rarer one's,
  whatever size the old one was. Edited and earlier files each have an exception (see "Saving").

**The commonest few symbols of a batch often can't be regrown,** since they have to stay small and
there are few small drawings. In the demo's styles with both lists, about one in ten English letters
can't be, all among the six commonest. **The order of sizes stands, even if that leaves a clash.**

## Saving
`to_json` returns all of an alphabet as text, including its shapes, and `Alphabet.from_json` loads
it, ready to extend. **Keep that text, and not just a seed,** since a later version may grow other
characters from the same seed.

Loading refuses a style or a symbol that the other calls would refuse, a motif that can't be drawn
in the style, and a character that's empty, leaves the grid or draws a segment twice. It refuses a
bad shape with a `json.Error`. Nothing limits the lists in a file. Loading takes memory in
proportion to the file, but **a stranger's file can be made slow to load** (see "Speed").

### Editing by hand
You can redraw, add, remove or move characters in the file, and what you draw needn't keep to the
style. Each character has a `batch` number, so to add one to a batch, give it that number. One that
you add with no number is treated like an earlier file's.

**Characters that you redraw can leave no size that's in order with the whole batch,** as when a
rare one is now smaller than a common one, and you regrow one in between. Regrowing then promises
only that pairs whose sizes were in order stay so.

**A size that the style can't draw still counts as a size that's left.** Say that the headline has 2
segments, and you redraw a rare z with just 2. Then e may have at most 2, which the headline uses
up, so regrowing e finds nothing until z is regrown or redrawn.

### Earlier files
A file from an earlier version of this package loads with the very same characters, motifs and
shapes. Earlier versions can't load a file that has batch numbers.

**An earlier file may show new shortfalls,** since the first versions only counted offsets that
stayed on the grid. `shortfalls` lists them, though a later `extend` doesn't return them.

**An earlier file can't tell where its batches end,** since its characters have no numbers. So
regrowing splits them into *stretches* wherever the frequency rises from one to the next, and
promises only that pairs of one stretch whose sizes were in order stay so. One of the file's batches
can then limit the sizes in another, and reordering its characters by hand can lose the order of
sizes. Batches that you add with `extend` do get numbers, and you can number the others yourself.

**An earlier file has only the shapes that it was saved with,** if any, so it may lack some of the
ready-made ones. Give it those whose names it doesn't have, and regrow whatever then clashes.

```stet
import io
import random
import local/alphabets { Alphabet }
import local/alphabets/stock

fn main() {
  var rng = random.new(1), alphabet = Alphabet.from_json(io.read_text("alphabet.json"))
  known = Set.of(alphabet.shapes.map(shape => shape.name))
  missing = (stock.latin_letters + stock.signs).filter(shape => not known.has(shape.name))
  for name in Set.of(alphabet.avoid(missing).map(clash => clash.symbol)) {
    Console.print(if alphabet.regrow(name, edit rng) { "mended {name}" } else { "kept {name}" })
  }

  io.save("alphabet.json", alphabet.to_json())
  Console.print("{alphabet.clashes().size} clashes")
}
```

## Speed
These times are for an optimized build (`stet build`) on one core. "The lists" are both of the
ready-made ones, and the 3,000 characters are in `stock.square` on a 5 by 5 grid.

| Job | Time |
|-|-|
| Growing 26 letters in a demo style | 1 to 2 ms, or 4 to 8 ms with the lists |
| The same with 10,000 shapes | 0.2 to 0.4 s |
| Growing 3,000 characters at the default distance, with or without the lists | 1 s |
| The same at distance 3 with one mirror, or at distance 5 with all three | 2 to 3 s, or 7 s |
| Regrowing one of the 26 or of the 3,000, with the lists | 1 to 3 ms |
| Giving 20,000 shapes one at a time, with 0, 26 or 3,000 characters | 10 ms, 20 ms or 2 s |
| Loading 1 MB of repeated habits and characters, which is made to be slow | 3 s |

Growing takes time in step with the number of shapes, and with the square of the number of
characters. Loading a file that's made to be slow takes time with the square of its size.

**A distance or a margin that's out of reach is the slow case.** With such a distance, the 3,000
take over 2 minutes. With such a margin, 26 letters take up to 0.2 s. On the largest grid, either
one costs up to 4 s for each character, and regrowing takes up to 7 s to give up.

The scripts in test/ enforce looser limits. The 3,000 at distance 3 must take under half a minute,
26 letters with the lists under half a second, and regrowing one of either under a tenth of a
second. Giving 20,000 shapes one at a time must take under 10 s, and earlier shapes mustn't slow
such a call down.

## What's proved
These hold on every grid, and for batches of any size. Sizes and distances are measured on each
character's `strokes`, which are what gets drawn.
- However one character is laid over another, at any offset and in any chosen mirror, they differ by
  at least `min_distance`, or `shortfalls` lists the pair. So does the `extend` that added the later
  of them. Those lists have no other pair, and none twice. Each pair has its exact distance, and
  names a mirror only if that gives the distance and no plain slide does.
- `most_similar` lists the closest pairs, closest first, once each and with their exact distances.
- Within one batch, a more frequent symbol never gets more segments than a rarer one, and comes
  before it. That stays so however often any characters are regrown.
- Even in a file that you've edited, a regrown character with a batch number is in order of size
  with all the rest of its batch, if any size would be. Either way, pairs of one batch that were in
  order stay so. So do pairs of one stretch, among characters with no number.
- Each batch gets a number that no other character has, and no call alters it.
- Extending an alphabet never alters its existing characters, its motifs, its shapes or its style.
- Regrowing alters no other character, and no symbol, motif, shape or style. It's refused exactly
  when no symbol has the name, and then uses no random numbers. If it's refused or finds nothing,
  the alphabet is just as it was.
- A character that has just been regrown is in no shortfall and no clash, and differs from the one
  that it replaced by `min_distance`, and by at least 1. This is checked on every call, as is the
  new character's size. The check is proved, and a character that fails it isn't used.
- `clashes` lists every character and shape that clash, once each, and nothing else, whether the
  shape or the character came first. So does `avoid`, for the shapes that it adds. A letter's
  distance is exact. A mirror is named only if it gives that distance, or finds that sign, and no
  plain slide does.
- `avoid` never alters the characters, the motifs, the style or an earlier shape. It refuses a list
  exactly when a shape is badly drawn or repeats a name, and nothing changes then. Otherwise it
  keeps each shape just as it was given.
- What `to_json` saves is never refused by `from_json`, and loads as the very same alphabet. So
  extending it in a later run never alters its characters or shapes either.
- Each character that `extend` or `regrow` grows has all of the habits and one of the motifs, and
  otherwise uses only allowed strokes. Every stroke is linked by shared anchors to a habit, or with
  no habits, to all of the others.
- Every character, grown or loaded, stays on the grid and draws no segment twice. Its `segments`
  are just those that its strokes draw, in the same order, and its `entry` and `exit` are on them.
- A batch is refused exactly when it has a repeated name or a bad frequency, and nothing changes
  then. Otherwise each of its symbols gets exactly one character, which `get` finds.
- A new alphabet has at least one motif, and at most `motif_count`.
- A style is refused exactly when a habit is off the grid, a stroke is empty, a stroke that fits the
  grid goes over itself, or no stroke can be drawn so that it meets the habits without retracing.

The claims are in alphabets.stet and proved.stet. They define a segment, a mirror and a slide by the
ends of each line (src/lines.stet and src/distance.stet), and not by the code that they judge.

### Where the proofs stop
- They cover the calls that return. That no call panics or runs forever is only tested.
- The code and the claims share the table of where each move goes. A test checks it against the
  moves' names.
- Saving is proved for the same text and the same version of this package, and rests on the claims
  of Stet's JSON library and on its model of Sets. That an older file still loads, unchanged, is
  tested on a few samples.
- A character that was redrawn by hand in a saved file needn't have the habits, a motif or allowed
  strokes, or hold together. Loading checks at run time that it's on the grid and not retraced.
- A regrown character may be out of order of size with its batch if redrawn characters leave it no
  size, or if it has no batch number (see "Saving"). That isn't reported.

## What's only tested
The tests grow alphabets in generated styles on small grids, in one style on each of the 225 grids
up to 16 by 16, and in batches of up to 70. They check them against a slow model, which covers the
rules above a second time. Only tests cover the following.
- The search finds distinct characters when there's room, and steers clear of shapes in the order
  given above. The proofs would allow one that always fell short or clashed, as long as it said so.
- Regrowing finds a character when there's room, and rules out only the sizes that this page
  describes, so that no batch limits another. The proofs would allow it to find nothing every time.
- The ready-made lists have what this page says. In each demo style, 200 seeds with both lists give
  no clash and no shortfall.
- The same random numbers give the same alphabet, though the compiler does check that growing one
  reads nothing but its arguments. A few seeds still grow and regrow just what they did before.
- A character's strokes are in pen order, the right anchors are its entry, exit and junctions, and
  with no habits it sits at the top left.
- Equally frequent symbols, shortfalls, clashes and equally similar pairs come in the order that
  NOTES.md or this page gives. The first mirror is named when two would do, and a refusal says why.
- The SVG is right, including a chart's layout.
- The time limits at the end of "Speed" are met, and loading or refusing a saved file takes little
  memory, even if one of its lists is long.
