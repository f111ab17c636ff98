// How alike two characters look. A reader doesn't see the grid, so a shape that has only been slid
// across it is the same shape. Mirror images count too, if the style asks for that.
import ./distance { Pose, counts, is_exact, posed, posed_line, reaches, stays_apart }
import ./geometry { Axis, Bounds, Grid, Offset, Point, Segment, max_side }
import ./ink { Ink, bits_apart, bits_count_segments, segments_apart }
import ./lines { Line, Spot, as_line, as_lines, lie_on }

// These turn a b into a d, a p and a q.
pub type Mirror = left_right | top_bottom | half_turn

// `distance` is the fewest segments by which two characters differ, however either one is slid or
// mirrored. `mirror` is the one that it took, or none if they're as close without.
pub data Likeness { distance: Int, mirror: Mirror? }

data View { ink: Ink, mirror: Mirror?, offset: ProofOnly<Offset> }

// A character's ink as it's drawn, and in each other way that it could be seen.
pub type Outline { ink: Ink, views: List<View> }
  // Whatever the style says, there are only four ways to face, and so many anchors to slide to.
  claim @views.size <= 4 * (max_side * max_side + 1)

// There has to be a segment, and all of them have to lie on the grid.
pub fn Outline.of(segments: [Segment], grid: Grid, mirrors: [Mirror]) -> Outline {
  spec lines = as_lines(segments)

  claim result.shows(lines, grid, mirrors)

  different = without_repeats(mirrors)
  var views = slid_views(segments, grid, none)
  for done, mirror in different {
    invariant views.size <= (done + 1) * (max_side * max_side + 1)

    // Each view is a pose that counts, and none is missing for the mirrors so far.
    invariant every view in views { view.shows(lines, grid, mirrors) }
    invariant every one in different[..done] { has_every_view(views, one, lines, grid, mirrors) }

    image = segments.map(segment => mirrored(segment, grid, mirror))
    prove as_lines(image) == posed(lines, grid, Pose { mirror })

    // A pose in this mirror is a slide of the image.
    prove every pose: Pose {
      if pose.mirror == mirror {
        posed(lines, grid, pose) == posed(as_lines(image), grid, Pose { ..pose, mirror: none })
      }
    }

    views.push(View { ink: Ink.of(image), mirror, offset: proof_only(Offset { dx: 0, dy: 0 }) })
    views.append(slid_views(image, grid, mirror))
  }

  Outline { ink: Ink.of(segments), views }
}

fn without_repeats(mirrors: [Mirror]) -> List<Mirror> {
  claim result.size <= 3 and every mirror: Mirror { result.has(mirror) == mirrors.has(mirror) }

  var kept = List<Mirror>()
  for mirror in mirrors {
    invariant kept.size
      == Int(kept.has(:left_right)) + Int(kept.has(:top_bottom)) + Int(kept.has(:half_turn))

    kept.push_unique(mirror)
  }

  kept
}

pub fn Outline.likeness(self, other: Outline) -> Likeness {
  claim @is_as_like(other, result) and result.distance >= 0

  as_drawn = Likeness { distance: @ink.difference(other.ink), mirror: none }
  closest(other.views, @ink, closest(@views, other.ink, as_drawn))
}

fn closest(views: [View], ink: Ink, so_far: Likeness) -> Likeness {
  claim result.is_no_worse_than(so_far.distance, so_far.mirror)
  claim no_view_beats(views, ink, result)
  claim result == so_far or some_view_gives(views, ink, result)

  var best = so_far
  for view in views {
    distance = view.ink.difference(ink)
    if distance < best.distance or (distance == best.distance and view.mirror is none) {
      best = Likeness { distance, mirror: view.mirror }
    }
  }

  best
}

// Flips a segment across the middle of the grid.
fn mirrored(segment: Segment, grid: Grid, mirror: Mirror) -> Segment {
  claim as_line(result) == posed_line(as_line(segment), grid, Pose { mirror })

  Segment { x, y, axis } = segment
  far_x = grid.columns - 1 - axis.width - x
  far_y = grid.rows - 1 - axis.height - y
  match mirror {
    :left_right => Segment { x: far_x, y, axis: flipped(axis) }
    :top_bottom => Segment { x, y: far_y, axis: flipped(axis) }
    :half_turn => Segment { x: far_x, y: far_y, axis }
  }
}

table flipped(axis: Axis) -> Axis {
  :horizontal => :horizontal
  :vertical   => :vertical
  :falling    => :rising
  :rising     => :falling
}

// Returns a view for each other position on the grid where these segments fit.
fn slid_views(segments: [Segment], grid: Grid, mirror: Mirror?) -> List<View> {
  spec lines = as_lines(segments)

  claim result.size <= max_side * max_side
  claim every view in result { view.mirror == mirror and view.is_slide_of(lines, grid) }
  claim every slide: Pose {
    if is_slide(slide, lines, grid) {
      any view in result { view.slide() == slide }
    }
  }

  bounds = bounds_of(segments)
  offsets = bounds.offsets_on(grid)

  // A slide keeps the lines on the grid just when it keeps their box there.
  prove every slide: Pose {
    if slide.mirror is none {
      lie_on(posed(lines, grid, slide), grid) == bounds.fits_at(slide.dx, slide.dy, grid)
    }
  }

  var views = List<View>()
  for done, offset in offsets {
    invariant every one in offsets[..done] {
      (one.dx == 0 and one.dy == 0) or any view in views { view.offset == one }
    }

    Offset { dx, dy } = offset
    if dx == 0 and dy == 0 { continue }
    slid = segments.map(segment => Segment { ..segment, x: segment.x + dx, y: segment.y + dy })
    prove as_lines(slid) == posed(lines, grid, Pose { mirror: none, dx, dy })
    views.push(View { ink: Ink.of(slid), mirror, offset: proof_only(offset) })
  }

  views
}

// The box around the segments reaches from their top left corners to their bottom right ones.
fn bounds_of(segments: [Segment]) -> Bounds {
  claim is_box_of(result, as_lines(segments))

  near = Bounds.around(segments.map(one => Point { x: one.x, y: one.y }))
  far = Bounds.around(segments.map(one => Point {
    x: one.x + one.axis.width,
    y: one.y + one.axis.height,
  }))

  Bounds { ..near, right: far.right, bottom: far.bottom }
}

spec fn is_box_of(box: Bounds, lines: [Line]) -> Bool {
  (every line in lines { is_inside(line.first, box) and is_inside(line.last, box) })
    and (any line in lines { line.first.x == box.left })
    and (any line in lines { line.last.x == box.right })
    and (any line in lines { min(line.first.y, line.last.y) == box.top })
    and (any line in lines { max(line.first.y, line.last.y) == box.bottom })
}

spec fn is_inside(spot: Spot, box: Bounds) -> Bool {
  box.left <= spot.x <= box.right and box.top <= spot.y <= box.bottom
}

spec fn View.slide(self) -> Pose { Pose { mirror: none, dx: @offset.dx, dy: @offset.dy } }

spec fn View.pose(self) -> Pose { Pose { ..@slide(), mirror: @mirror } }

spec fn View.is_slide_of(self, lines: [Line], grid: Grid) -> Bool {
  is_slide(@slide(), lines, grid) and @ink.holds(posed(lines, grid, @slide()))
}

spec fn View.shows(self, lines: [Line], grid: Grid, mirrors: [Mirror]) -> Bool {
  counts(@pose(), lines, grid, mirrors) and @ink.holds(posed(lines, grid, @pose()))
}

// The pose slides the lines to another position on the grid, and doesn't mirror them.
spec fn is_slide(pose: Pose, lines: [Line], grid: Grid) -> Bool {
  pose.mirror is none and (pose.dx != 0 or pose.dy != 0) and lie_on(posed(lines, grid, pose), grid)
}

// There's a view for each pose in this mirror, other than the drawing as it is.
spec fn has_every_view(
  views: [View],
  mirror: Mirror?,
  lines: [Line],
  grid: Grid,
  mirrors: [Mirror],
) -> Bool {
  every pose: Pose {
    if pose.mirror == mirror
        and counts(pose, lines, grid, mirrors)
        and pose != Pose { mirror: none } {
      any view in views { view.pose() == pose }
    }
  }
}

pub spec fn Outline.shows(self, lines: [Line], grid: Grid, mirrors: [Mirror]) -> Bool {
  @ink.holds(lines)
    and posed(lines, grid, Pose { mirror: none }) == lines
    and (every view in @views { view.shows(lines, grid, mirrors) })
    and has_every_view(@views, none, lines, grid, mirrors)
    and every mirror in mirrors { has_every_view(@views, mirror, lines, grid, mirrors) }
}

// Of two that are equally close, one with no mirror is the better.
spec fn Likeness.is_no_worse_than(self, distance: Int, mirror: Mirror?) -> Bool {
  if mirror is none and @mirror is not none { @distance < distance } else { @distance <= distance }
}

spec fn no_view_beats(views: [View], ink: Ink, found: Likeness) -> Bool {
  every view in views {
    found.is_no_worse_than(bits_apart(view.ink, ink), view.mirror)
  }
}

spec fn some_view_gives(views: [View], ink: Ink, found: Likeness) -> Bool {
  any view in views {
    view.mirror == found.mirror and bits_apart(view.ink, ink) == found.distance
  }
}

pub spec fn Outline.is_as_like(self, other: Outline, found: Likeness) -> Bool {
  as_drawn = bits_apart(@ink, other.ink)
  found.is_no_worse_than(as_drawn, none)
    and no_view_beats(@views, other.ink, found)
    and no_view_beats(other.views, @ink, found)
    and ((found.distance == as_drawn and found.mirror is none)
      or some_view_gives(@views, other.ink, found)
      or some_view_gives(other.views, @ink, found))
}

// What's true of two outlines' bits is true of the drawings that they show.
pub proof fn likeness_is_exact(
  a: Outline,
  b: Outline,
  in_a: [Line],
  in_b: [Line],
  grid: Grid,
  mirrors: [Mirror],
  found: Likeness,
) {
  require a.shows(in_a, grid, mirrors), b.shows(in_b, grid, mirrors), a.is_as_like(b, found)
  claim is_exact(in_a, in_b, grid, mirrors, found.distance, found.mirror)

  prove bits_apart(a.ink, b.ink) == bits_apart(b.ink, a.ink)

  views_cover_poses(a, b.ink, in_a, in_b, grid, mirrors, found)
  views_cover_poses(b, a.ink, in_b, in_a, grid, mirrors, found)
}

// The half of that in which only `a` is moved.
proof fn views_cover_poses(
  a: Outline,
  b: Ink,
  in_a: [Line],
  in_b: [Line],
  grid: Grid,
  mirrors: [Mirror],
  found: Likeness,
) {
  require a.shows(in_a, grid, mirrors), b.holds(in_b)
  require found.is_no_worse_than(bits_apart(a.ink, b), none), no_view_beats(a.views, b, found)
  claim stays_apart(in_a, in_b, grid, mirrors, found.distance)
  claim found.mirror is none or stays_apart(in_a, in_b, grid, [], found.distance + 1)
  claim if (found.distance == bits_apart(a.ink, b) and found.mirror is none)
      or some_view_gives(a.views, b, found) {
    reaches(in_a, in_b, grid, mirrors, found.distance, found.mirror)
  }

  bits_count_segments(a.ink, b, in_a, in_b)
  prove every view in a.views {
    bits_apart(view.ink, b) == segments_apart(posed(in_a, grid, view.pose()), in_b)
  }
}
