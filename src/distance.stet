// What the distance between two drawings means, for the claims. A drawing is moved by moving the
// two ends of each line, so this shares nothing with the code that mirrors and slides segments.
import ./geometry { Grid }
import ./ink { segments_apart }
import ./likeness { Mirror }
import ./lines { Line, Spot, lie_on, line_between }

// A way to see a drawing: flipped across the middle of the grid or not, and then slid.
pub spec data Pose { mirror: Mirror?, dx: Int = 0, dy: Int = 0 }

spec fn posed_spot(spot: Spot, grid: Grid, pose: Pose) -> Spot {
  x = if pose.mirror is some(:left_right | :half_turn) { grid.columns - 1 - spot.x } else { spot.x }
  y = if pose.mirror is some(:top_bottom | :half_turn) { grid.rows - 1 - spot.y } else { spot.y }
  Spot { x: x + pose.dx, y: y + pose.dy }
}

pub spec fn posed_line(line: Line, grid: Grid, pose: Pose) -> Line {
  line_between(posed_spot(line.first, grid, pose), posed_spot(line.last, grid, pose))
}

pub spec fn posed(lines: [Line], grid: Grid, pose: Pose) -> List<Line> {
  lines.map(line => posed_line(line, grid, pose))
}

// A pose counts unless it takes a mirror that wasn't asked for, or slides the drawing off the grid.
pub spec fn counts(pose: Pose, lines: [Line], grid: Grid, mirrors: [Mirror]) -> Bool {
  (if pose.mirror is some(mirror) { mirrors.has(mirror) })
    and ((pose.dx == 0 and pose.dy == 0) or lie_on(posed(lines, grid, pose), grid))
}

// Whichever of two drawings is moved, and however, they differ by at least `distance` segments.
pub spec fn differ_by(a: [Line], b: [Line], grid: Grid, mirrors: [Mirror], distance: Int) -> Bool {
  stays_apart(a, b, grid, mirrors, distance) and stays_apart(b, a, grid, mirrors, distance)
}

pub spec fn stays_apart(
  moving: [Line],
  still: [Line],
  grid: Grid,
  mirrors: [Mirror],
  distance: Int,
) -> Bool {
  every pose: Pose {
    if counts(pose, moving, grid, mirrors) {
      segments_apart(posed(moving, grid, pose), still) >= distance
    }
  }
}

// Some slide of one drawing, in this mirror, differs from the other by exactly `distance`.
pub spec fn reaches(
  moving: [Line],
  still: [Line],
  grid: Grid,
  mirrors: [Mirror],
  distance: Int,
  mirror: Mirror?,
) -> Bool {
  any pose: Pose {
    pose.mirror == mirror
      and counts(pose, moving, grid, mirrors)
      and segments_apart(posed(moving, grid, pose), still) == distance
  }
}

// `distance` is the least by which two drawings differ, and `mirror` brings them that close. It's
// none if they're as close without one.
pub spec fn is_exact(
  a: [Line],
  b: [Line],
  grid: Grid,
  mirrors: [Mirror],
  distance: Int,
  mirror: Mirror?,
) -> Bool {
  differ_by(a, b, grid, mirrors, distance)
    and (reaches(a, b, grid, mirrors, distance, mirror)
      or reaches(b, a, grid, mirrors, distance, mirror))
    and (mirror is none or differ_by(a, b, grid, [], distance + 1))
}
