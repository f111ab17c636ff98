# Reviews

## 2027-01-08: the whole package, after regrowing was added (57c37ef)
"Seed n" means that one `random.new(n)` goes to `Alphabet.new` and then to each later call.
"English" is the demo's 26 letters, in one batch.

### Tried
All of this went through a program that imports the package, and found nothing wrong.
- 1,346 random styles, with batches, shapes, reloading and 12,816 calls of `regrow` mixed together,
  against a separate model. They had odd names, tied and extreme frequencies, and the largest
  margin. Every chart and line of writing parsed as XML.
- A list of every small drawing, for the six commonest letters in 30 alphabets. Wherever one would
  do, `regrow` found one in at least 16 of 20 tries.
- 100 files from the first version load unchanged, and regrowing mends all of their shortfalls. A
  file that's cut short is refused.
- 200 alphabets are the same as before this ticket, and seven older uses of `UnknownSymbol` still
  compile and run.
- With both lists, regrowing took under 20 ms among 1,000 characters in each demo style, and among
  3,000 in Seal. On the largest grid, a margin that's out of reach took 14 s to give up on.

### Bug
**1. Regrowing a hand-drawn character can give a rare symbol fewer segments than common ones, and
nothing says so.**
- **Input.** Grow English in Temple from seed 1, and save it. In the file, redraw z as `down, down`
  from (1, 0), as in the ticket's case 6. Load it, and regrow "z" with a fresh `random.new(1)`.
- **Right answer.** z is the rarest, and q has 9 segments, so z gets 9 or more, or `regrow` returns
  false. README.md says that the new character "is no smaller than a more frequent symbol's in its
  batch, and no larger than a rarer one's". So does NOTES.md, and it's SPEC.md's rule for a batch.
  There is such a character: without the redrawing, the same call finds one of 9 segments, which is
  7 from `down, down`.
- **What it did.** It returned true, and z has 7 segments, which is fewer than 15 more frequent
  letters have. Every character in that alphabet is now one that the package grew.
- That happens for 28 of the seeds 1 to 40 in Temple, and 21 to 23 in the other demo styles. It goes
  the other way too: redraw e as the grid's border, and it's regrown with 7 segments, while t has 5.

### For the owner to decide
README.md or NOTES.md names each of these gaps, so they aren't counted as bugs.
1. **A swastika with a longer arm gets past `stock.signs`.** With both lists given first, 63 of 200
   English alphabets in Seal have a character that holds one, with arms of 1 or 2 cells, among other
   segments. None reports a clash. With seed 49, it's 9 of u's 11 segments. Should the list have
   these forms?
2. **The commonest letters often can't be regrown, even if they clash.** With English frequencies,
   the ticket's case 3 mends 26 of 40 alphabets in Plain, 24 in Temple and 19 in Seal. Trying 30
   times mends at most one more. In Temple with seed 2, e stays a 7. This is NOTES.md's first open
   question.
3. **Another batch can stop a character from being regrown.** In Temple with seed 1, add a alone at
   frequency 1, and then b to z at 0.5. Regrowing a finds nothing in 100 tries, though SPEC.md sets
   no limit between batches. With b to z at 1, all 100 succeed. This is the second open question.
4. **Reordering a saved file silently loses the order of sizes,** for the same reason. Sort the
   characters of English in Temple by name, load it and regrow e. For each of 40 seeds, e gets more
   segments than a rarer letter.
5. **A stranger's file can be slow to load.** One of 1 MB, with 45,000 repeated habits and 5,000
   characters, took 5 s.

Wide names in a chart, such as emoji, weren't looked at in a browser.

## 2027-01-08: a second look, where the first didn't (c169da9)
The code is as it was, so the bug above is still open. "Seed n" and "English" mean the same here.

### Tried
All of this went through programs that import the package, and found nothing wrong.
- 23,296 characters of up to 72 strokes, in 2,912 random styles, against a separate model of the pen
  order, the fewest lifts, the joins and the junctions. None had more signs than the best start that
  NOTES.md describes.
- 720 English alphabets on cramped grids, of which 408 had copies. A copy never went to e unless e
  was as large as any character.
- Charts and writing in all three directions, and all 183 ready-made shapes, drawn to pixels and
  looked at. The curves bend the right way, and no stroke is cut off.
- Three alphabets grown, regrown and saved in a simulated web page match the native build's.
- The largest `min_distance`, `motif_count`, margin, `count` and `columns`, and habits far off the
  grid. On the largest grid, signs and a distance of 100 take under half a second for 26 letters.
- Saved files that were reindented, or had a byte order mark, load unchanged. Those with a repeated
  or misspelled field, a fraction for a coordinate or a second document are refused.
- Among 3,000 characters, listing all 4.5 million pairs took 4 s, and writing a text of 100,000
  took under 1 s. Adding those 3,000 one at a time took 12 s, against 8 s in one batch.

### Bug
**1. Giving many shapes one at a time takes minutes, where one list takes milliseconds.**
- **Input.** In Plain, with no characters, take 20,000 shapes, which are `stock.latin_letters` over
  and over, named "0" to "19999". Run `for shape in shapes { _ = alphabet.avoid([shape]) }`. That's
  the plain way to bring in a real script's glyphs and skip the bad ones, since one bad shape gets a
  whole list refused.
- **Right answer.** Seconds at most. `avoid(shapes)` gives an equal alphabet in 37 ms, and README.md
  says that shapes can be given at any time, and quotes a time for 10,000 of them.
- **What it did.** It took 247 s, in an optimized build. It took 3.5 s for 2,500 shapes, 13 s for
  5,000 and 58 s for 10,000, so the time grows with the square of the count. README.md doesn't warn
  of that. The answers are right, and a few hundred shapes are no trouble.

### For the owner to decide
README.md or NOTES.md names each of these gaps, so they aren't counted as bugs.
1. **An ordinary F gets past `stock.latin_letters`.** The list's square F and E have bars of equal
   length, but in print the middle one is shorter. With both lists given first, 11 of 200 English
   alphabets in Temple have a character that's exactly such an F, and report no clash. With seed 6
   it's e, the commonest letter: the headline, `down, down` from (0, 0), and `right` from (0, 1).
   Seal had one such F, and Plain three such Es. The ticket began with a Temple character that
   looked like an F. Should the list have these forms?
2. **A sign may be drawn though a link of two strokes would avoid it.** That was so in 6 of the 628
   random styles that had a clash with a sign, and the clash is reported. It never came up in the
   demo's styles, with any of eight signs such as a cross or a box, over 40 seeds.

There was no browser, so the names in a chart still haven't been seen in a real font.
