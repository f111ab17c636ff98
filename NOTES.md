# Notes

There are no open questions.

## Rules that must always hold
1. However I lay one character over another, in any mirror that I chose, they differ by at least my
   number of segments, or I'm told of the pair.
2. Within one batch, a more frequent symbol never gets more segments than a rarer one, even if that
   leaves a clash, and one batch never limits the sizes in another. A regrown character is in order
   with all the rest of its batch, whatever its old size. There are just two exceptions, in which
   it's enough that pairs which were in order stay so:
   - Other redrawn characters leave no such size.
   - It has no batch number, as in an earlier file. Another batch of that file may then limit it.
3. What I already have is never lost or altered, except for a character that I regrow. That goes for
   my characters, symbols, motifs, shapes and style, through every call and through saving and
   loading, even if an earlier version saved them.
4. A call that's refused changes nothing, and nor does regrowing that finds nothing.
5. Each symbol gets exactly one character.
6. A character stays on my grid, has all of my habits and one of the motifs, and otherwise uses only
   strokes I allowed.
7. No stroke floats loose from its character or its habits, and no segment is drawn twice.
8. The same input and the same random numbers give the same alphabet.
9. The clashes that I'm shown are all that there are, and no others, whether the shape or the
   character came first.
10. A character that has just been regrown is in no shortfall and no clash. It differs from the one
    that it replaced by my least distance, and by at least 1.

## Other rules
- A leaf of two curves in one cell is refused for drawing a segment twice.
- Two habits that name one line draw it once.
- An allowed stroke is drawn only in the direction given, and is never turned or mirrored. One that
  is too large for the grid is never used, and the style is refused only if none can be.
- The pen draws the habits first, except for a headline, which it draws last. It draws the rest with
  the fewest lifts, and orders those runs by where they start, in the direction of writing. A run
  that's a closed loop may start at any of its strokes.
- Characters join at the ends of the first habit that runs along the line of writing. With no such
  habit, or at an end that a redrawn character doesn't reach, they join at their first and last
  anchors in that direction. Where several tie, the entry is the top or left one, and the exit is
  the bottom or right one.
- In a style with such a habit, `svg.writing` links two characters of a word if the first one's exit
  is level with the second one's entry. It always is, unless one was redrawn by hand.
- Strokes that cross inside a cell make no junction, since there's no anchor there.
- With no habits, a character sits against the grid's top and left edges.
- Symbols of equal frequency keep the order in which they were given.
- Pairs of equal distance are in order of their later character, and then of their earlier one.
- A character that falls short may be a copy of another. The search still avoids letters, and then
  favors large drawings, so that copies stay with the rare symbols. They aren't spread out, though
  the shortfalls then grow with the square of the copies.
- Extending goes by how many signs or letters a character clashes with, and not by how near it is to
  a letter.
- Loading accepts more motifs than `motif_count`, and motifs of more than two strokes.
- A mirror that's listed twice counts once. If two bring a pair equally close, the one that's listed
  first is named.
- A character starts from a motif that meets the habits. If every such start makes a sign, the motif
  may be linked to them by one stroke instead. Longer links aren't tried.
- If a list has several bad shapes, the first is named. Two shapes may have the same strokes, and a
  character then clashes with each.
- A regrown character may start from any motif, and needn't keep the old one's.
- With a least distance of 0, a regrown character may be a copy of another symbol's.
- Regrowing that finds nothing may still use random numbers, so another try may find something.
- For rule 2, a character counts as redrawn if it's out of order for any reason: it was added by
  hand, its frequency was changed, or it was regrown while others left it no size.
- A new batch takes the lowest number from 1 up that no character has. A file may have any numbers.
- Characters with no batch number are taken in their order in the file, passing over any that have
  one. They stay without, even when they're regrown.
