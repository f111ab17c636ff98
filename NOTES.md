# Notes

## Open questions
- **What is a "grid segment"?** Here it's the link between two neighboring anchors: across, down or
  diagonal. A curve through a cell is the same segment as the diagonal with the same ends, so two
  characters that differ only in how they bend are lookalikes.
- **How small is "a small grid"?** Here it's 2 to 16 anchors each way.
- **What are "joining points"?** They could be where a character's strokes meet, or where it meets
  its neighbors. Both are returned.

## Rules that must always hold
1. Any two characters differ by at least the number of segments that I chose, or I'm told which
   pairs fall short. If I asked for it, that goes for mirror images too.
2. Within one batch, a more frequent symbol never gets more segments than a rarer one.
3. Extending an alphabet never alters the characters that I already have.
4. Each symbol gets exactly one character, and a batch that's refused changes nothing.
5. A character stays on my grid, has all of my habits, and otherwise uses only strokes I allowed.
6. No stroke floats loose from its character or its habits, and no segment is drawn twice.
7. The same input and the same random numbers give the same alphabet.
