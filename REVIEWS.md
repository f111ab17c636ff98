# Reviews

## 2027-01-08: the whole package, after regrowing was added (57c37ef)
"Seed n" means that one `random.new(n)` goes to `Alphabet.new` and then to each later call.
"English" is the demo's 26 letters, in one batch.

### Tried
All of this went through a program that imports the package, and found nothing wrong.
- 1,346 random styles, with batches, shapes, reloading and 12,816 calls of `regrow` mixed together,
  against a separate model. They had odd names, tied and extreme frequencies, and the largest
  margin. Every chart and line of writing parsed as XML.
- A list of every small drawing, for the six commonest letters in 30 alphabets. Wherever one would
  do, `regrow` found one in at least 16 of 20 tries.
- 100 files from the first version load unchanged, and regrowing mends all of their shortfalls. A
  file that's cut short is refused.
- 200 alphabets are the same as before this ticket, and seven older uses of `UnknownSymbol` still
  compile and run.
- With both lists, regrowing took under 20 ms among 1,000 characters in each demo style, and among
  3,000 in Seal. On the largest grid, a margin that's out of reach took 14 s to give up on.

### Bug
**1. Regrowing a hand-drawn character can give a rare symbol fewer segments than common ones, and
nothing says so.**
- **Input.** Grow English in Temple from seed 1, and save it. In the file, redraw z as `down, down`
  from (1, 0), as in the ticket's case 6. Load it, and regrow "z" with a fresh `random.new(1)`.
- **Right answer.** z is the rarest, and q has 9 segments, so z gets 9 or more, or `regrow` returns
  false. README.md says that the new character "is no smaller than a more frequent symbol's in its
  batch, and no larger than a rarer one's". So does NOTES.md, and it's SPEC.md's rule for a batch.
  There is such a character: without the redrawing, the same call finds one of 9 segments, which is
  7 from `down, down`.
- **What it did.** It returned true, and z has 7 segments, which is fewer than 15 more frequent
  letters have. Every character in that alphabet is now one that the package grew.
- That happens for 28 of the seeds 1 to 40 in Temple, and 21 to 23 in the other demo styles. It goes
  the other way too: redraw e as the grid's border, and it's regrown with 7 segments, while t has 5.

### For the owner to decide
README.md or NOTES.md names each of these gaps, so they aren't counted as bugs.
1. **A swastika with a longer arm gets past `stock.signs`.** With both lists given first, 63 of 200
   English alphabets in Seal have a character that holds one, with arms of 1 or 2 cells, among other
   segments. None reports a clash. With seed 49, it's 9 of u's 11 segments. Should the list have
   these forms?
2. **The commonest letters often can't be regrown, even if they clash.** With English frequencies,
   the ticket's case 3 mends 26 of 40 alphabets in Plain, 24 in Temple and 19 in Seal. Trying 30
   times mends at most one more. In Temple with seed 2, e stays a 7. This is NOTES.md's first open
   question.
3. **Another batch can stop a character from being regrown.** In Temple with seed 1, add a alone at
   frequency 1, and then b to z at 0.5. Regrowing a finds nothing in 100 tries, though SPEC.md sets
   no limit between batches. With b to z at 1, all 100 succeed. This is the second open question.
4. **Reordering a saved file silently loses the order of sizes,** for the same reason. Sort the
   characters of English in Temple by name, load it and regrow e. For each of 40 seeds, e gets more
   segments than a rarer letter.
5. **A stranger's file can be slow to load.** One of 1 MB, with 45,000 repeated habits and 5,000
   characters, took 5 s.

Wide names in a chart, such as emoji, weren't looked at in a browser.
