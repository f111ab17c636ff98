// What the distance between two drawings means, for the claims. A drawing is moved by moving the
// two ends of each line, so this shares nothing with the code that mirrors and slides segments.
// No grid comes into it.
import ./drawing { all_differ }
import ./likeness { Mirror }
import ./lines { Line, Spot, line_between }

// A way to see a drawing: flipped or not, and then slid by any number of cells.
pub spec data Pose { mirror: Mirror?, dx: Int = 0, dy: Int = 0 }

spec fn posed_spot(spot: Spot, pose: Pose) -> Spot {
  x = if pose.mirror is some(:left_right | :half_turn) { -spot.x } else { spot.x }
  y = if pose.mirror is some(:top_bottom | :half_turn) { -spot.y } else { spot.y }
  Spot { x: x + pose.dx, y: y + pose.dy }
}

pub spec fn posed_line(line: Line, pose: Pose) -> Line {
  line_between(posed_spot(line.first, pose), posed_spot(line.last, pose))
}

pub spec fn posed(lines: [Line], pose: Pose) -> List<Line> {
  lines.map(line => posed_line(line, pose))
}

// How many segments only one of two drawings has. No character has a line twice.
pub spec fn segments_apart(a: [Line], b: [Line]) -> Int {
  a.count(line => not b.has(line)) + b.count(line => not a.has(line))
}

pub spec fn segments_shared(a: [Line], b: [Line]) -> Int { a.count(line => b.has(line)) }

// A pose counts unless it takes a mirror that wasn't asked for.
pub spec fn counts(mirror: Mirror?, mirrors: [Mirror]) -> Bool {
  if mirror is some(one) { mirrors.has(one) }
}

// Whichever of two drawings is moved, and however, they differ by at least `distance` segments.
pub spec fn differ_by(a: [Line], b: [Line], mirrors: [Mirror], distance: Int) -> Bool {
  stays_apart(a, b, mirrors, distance) and stays_apart(b, a, mirrors, distance)
}

pub spec fn stays_apart(moving: [Line], still: [Line], mirrors: [Mirror], distance: Int) -> Bool {
  every pose: Pose {
    if counts(pose.mirror, mirrors) { segments_apart(posed(moving, pose), still) >= distance }
  }
}

// Some slide of one drawing, in this mirror, differs from the other by exactly `distance`.
pub spec fn reaches(moving: [Line], still: [Line], distance: Int, mirror: Mirror?) -> Bool {
  any pose: Pose {
    pose.mirror == mirror and segments_apart(posed(moving, pose), still) == distance
  }
}

// `distance` is the least by which two drawings differ, and `mirror` brings them that close. It's
// none if they're as close without one.
pub spec fn is_exact(
  a: [Line],
  b: [Line],
  mirrors: [Mirror],
  distance: Int,
  mirror: Mirror?,
) -> Bool {
  differ_by(a, b, mirrors, distance)
    and counts(mirror, mirrors)
    and reaches(a, b, distance, mirror)
    and (mirror is none or differ_by(a, b, [], distance + 1))
}

// Some slide of `part`, in this mirror, puts every one of its lines on a line of `whole`.
pub spec fn fits_inside(part: [Line], whole: [Line], mirror: Mirror?) -> Bool {
  any pose: Pose {
    pose.mirror == mirror and every line in posed(part, pose) { whole.has(line) }
  }
}

pub spec fn is_within(part: [Line], whole: [Line], mirrors: [Mirror]) -> Bool {
  fits_inside(part, whole, none) or any mirror in mirrors { fits_inside(part, whole, mirror) }
}

// `mirror` puts one drawing inside the other. It's none if a plain slide does.
pub spec fn is_found_by(part: [Line], whole: [Line], mirrors: [Mirror], mirror: Mirror?) -> Bool {
  counts(mirror, mirrors)
    and fits_inside(part, whole, mirror)
    and (mirror is none or not fits_inside(part, whole, none))
}

// No line is there twice, in either direction.
pub spec fn is_line_set(lines: [Line]) -> Bool {
  all_differ(lines) and every line in lines { line == line_between(line.first, line.last) }
}

// The same lines, once each.
pub spec fn distinct(lines: [Line]) -> List<Line> {
  claim all_differ(result) and if all_differ(lines) { result == lines }
  claim every line in lines { result.has(line) }
  claim every line in result { lines.has(line) }

  last = lines.last() else return []
  before = distinct(lines[..lines.size - 1])
  if before.has(last) { before } else { before + [last] }
}

pub proof fn posing_keeps_lines_distinct(lines: [Line], pose: Pose) {
  require is_line_set(lines)
  claim is_line_set(posed(lines, pose))
}

// Each line that's shared is missing from the count on both sides.
pub proof fn sharing_decides_distance(a: [Line], b: [Line]) {
  require is_line_set(a), is_line_set(b)
  claim every pose: Pose {
    shared = segments_shared(posed(a, pose), b)
    segments_apart(posed(a, pose), b) == a.size + b.size - 2 * shared
      and 0 <= shared <= min(a.size, b.size)
  } by {
    apart_from_shared(posed(a, pose), b)
  }
}

proof fn apart_from_shared(a: [Line], b: [Line]) {
  require all_differ(a), all_differ(b)
  claim segments_apart(a, b) == a.size + b.size - 2 * segments_shared(a, b)
  claim 0 <= segments_shared(a, b) <= min(a.size, b.size)

  sharing_is_mutual(a, b)
}

proof fn sharing_is_mutual(a: [Line], b: [Line]) {
  require all_differ(a), all_differ(b)
  claim segments_shared(a, b) == segments_shared(b, a)
  decreases a.size

  if a.last() is some(last) {
    before = a[..a.size - 1]
    sharing_is_mutual(before, b)
    if b.find(last) is some(at) {
      count_differs_at(b, at, line => a.has(line), line => before.has(line))
    }
  }
}

// A mirror undoes itself, so only the slide has to be turned around.
spec fn undoing(pose: Pose) -> Pose {
  back = posed_spot(Spot { x: -pose.dx, y: -pose.dy }, Pose { mirror: pose.mirror })
  Pose { mirror: pose.mirror, dx: back.x, dy: back.y }
}

// Laying `b` over `a` is the same as laying `a` over `b` in the opposite pose.
proof fn either_may_move(a: [Line], b: [Line], pose: Pose) {
  require is_line_set(a), is_line_set(b)
  claim segments_apart(posed(b, pose), a) == segments_apart(posed(a, undoing(pose)), b)

  count_same(b, line => a.has(posed_line(line, pose)), line => posed(a, undoing(pose)).has(line))
  count_same(a, line => b.has(posed_line(line, undoing(pose))), line => posed(b, pose).has(line))
}

pub proof fn one_way_is_enough(a: [Line], b: [Line], mirrors: [Mirror], distance: Int) {
  require is_line_set(a), is_line_set(b), stays_apart(a, b, mirrors, distance)
  claim differ_by(a, b, mirrors, distance)

  prove every pose: Pose {
    if counts(pose.mirror, mirrors) { segments_apart(posed(b, pose), a) >= distance }
  } by {
    either_may_move(a, b, pose)
  }
}
