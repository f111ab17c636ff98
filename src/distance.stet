// What the distance between two drawings means, for the claims. A drawing is moved by moving the
// two ends of each line, so this shares nothing with the code that mirrors and slides segments.
// No grid comes into it.
import ./likeness { Mirror }
import ./lines { Line, Spot, line_between }

// A way to see a drawing: flipped or not, and then slid by any number of cells.
pub spec data Pose { mirror: Mirror?, dx: Int = 0, dy: Int = 0 }

spec fn posed_spot(spot: Spot, pose: Pose) -> Spot {
  x = if pose.mirror is some(:left_right | :half_turn) { -spot.x } else { spot.x }
  y = if pose.mirror is some(:top_bottom | :half_turn) { -spot.y } else { spot.y }
  Spot { x: x + pose.dx, y: y + pose.dy }
}

pub spec fn posed_line(line: Line, pose: Pose) -> Line {
  line_between(posed_spot(line.first, pose), posed_spot(line.last, pose))
}

pub spec fn posed(lines: [Line], pose: Pose) -> List<Line> {
  lines.map(line => posed_line(line, pose))
}

// How many segments only one of two drawings has. No character has a line twice.
pub spec fn segments_apart(a: [Line], b: [Line]) -> Int {
  a.count(line => not b.has(line)) + b.count(line => not a.has(line))
}

pub spec fn segments_shared(a: [Line], b: [Line]) -> Int { a.count(line => b.has(line)) }

// A pose counts unless it takes a mirror that wasn't asked for.
pub spec fn counts(mirror: Mirror?, mirrors: [Mirror]) -> Bool {
  if mirror is some(one) { mirrors.has(one) }
}

// Whichever of two drawings is moved, and however, they differ by at least `distance` segments.
pub spec fn differ_by(a: [Line], b: [Line], mirrors: [Mirror], distance: Int) -> Bool {
  stays_apart(a, b, mirrors, distance) and stays_apart(b, a, mirrors, distance)
}

pub spec fn stays_apart(moving: [Line], still: [Line], mirrors: [Mirror], distance: Int) -> Bool {
  every pose: Pose {
    if counts(pose.mirror, mirrors) { segments_apart(posed(moving, pose), still) >= distance }
  }
}

// Some slide of one drawing, in this mirror, differs from the other by exactly `distance`.
pub spec fn reaches(moving: [Line], still: [Line], distance: Int, mirror: Mirror?) -> Bool {
  any pose: Pose {
    pose.mirror == mirror and segments_apart(posed(moving, pose), still) == distance
  }
}

// `distance` is the least by which two drawings differ, and `mirror` brings them that close. It's
// none if they're as close without one.
pub spec fn is_exact(
  a: [Line],
  b: [Line],
  mirrors: [Mirror],
  distance: Int,
  mirror: Mirror?,
) -> Bool {
  differ_by(a, b, mirrors, distance)
    and counts(mirror, mirrors)
    and reaches(a, b, distance, mirror)
    and (mirror is none or differ_by(a, b, [], distance + 1))
}
