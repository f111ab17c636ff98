// How far a draft is from the drawings that it has to differ from.
import ./draft { Draft }
import ./likeness { Outline }
import ./style { Style }

// Returns the distance to the nearest of `taken`, or `goal` if that's less. It stops at any that's
// nearer than `needed`.
pub fn clearance(draft: Draft, style: Style, taken: [Outline], needed: Int, goal: Size) -> Int {
  claim 0 <= result <= goal and if taken.is_empty() { result == goal }

  outline = Outline.of(draft.segments, style.mirrors)
  var nearest: Int = goal
  for other in taken {
    if outline.likeness_below(other, nearest) is some(likeness) { nearest = likeness.distance }
    if nearest < needed { break }
  }

  nearest
}
