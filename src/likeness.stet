// How alike two characters look. A reader doesn't see the grid, so a shape that has only been slid
// across it is the same shape. Mirror images count too, if the style asks for that.
import ./geometry { Axis, Bounds, Grid, Offset, Point, Segment }
import ./ink { Ink, bits_apart, bits_count_segments, segments_apart }

// These turn a b into a d, a p and a q.
pub type Mirror = left_right | top_bottom | half_turn

// `distance` is the fewest segments by which two characters differ, however either one is slid or
// mirrored. `mirror` is the one that it took, or none if they're as close without.
pub data Likeness { distance: Int, mirror: Mirror? }

data View { ink: Ink, mirror: Mirror? }

// A character's ink as it's drawn, and in each other way that it could be seen.
pub type Outline { ink: Ink, views: List<View> }

// There has to be a segment, and all of them have to lie on the grid.
pub fn Outline.of(segments: [Segment], grid: Grid, mirrors: [Mirror]) -> Outline {
  claim result.shows(segments, grid, mirrors)

  var views = slid_views(segments, grid, none)
  for mirror in mirrors {
    image = segments.map(segment => mirrored(segment, grid, mirror))
    views.push(View { ink: Ink.of(image), mirror })
    views.append(slid_views(image, grid, mirror))
  }

  Outline { ink: Ink.of(segments), views }
}

pub fn Outline.likeness(self, other: Outline) -> Likeness {
  claim @is_apart_from(other, result.distance)

  as_drawn = Likeness { distance: @ink.difference(other.ink), mirror: none }
  closest(other.views, @ink, closest(@views, other.ink, as_drawn))
}

fn closest(views: [View], ink: Ink, so_far: Likeness) -> Likeness {
  claim result.distance <= so_far.distance
  claim every view in views { result.distance <= bits_apart(view.ink, ink) }

  var best = so_far
  for view in views {
    distance = view.ink.difference(ink)
    if distance < best.distance or (distance == best.distance and view.mirror is none) {
      best = Likeness { distance, mirror: view.mirror }
    }
  }

  best
}

// Flips a segment across the middle of the grid.
fn mirrored(segment: Segment, grid: Grid, mirror: Mirror) -> Segment {
  Segment { x, y, axis } = segment
  far_x = grid.columns - 1 - axis.width - x
  far_y = grid.rows - 1 - axis.height - y
  match mirror {
    :left_right => Segment { x: far_x, y, axis: flipped(axis) }
    :top_bottom => Segment { x, y: far_y, axis: flipped(axis) }
    :half_turn => Segment { x: far_x, y: far_y, axis }
  }
}

table flipped(axis: Axis) -> Axis {
  :horizontal => :horizontal
  :vertical   => :vertical
  :falling    => :rising
  :rising     => :falling
}

// Returns a view for each other position on the grid where these segments fit.
fn slid_views(segments: [Segment], grid: Grid, mirror: Mirror?) -> List<View> {
  var corners = List<Point>()
  for Segment { x, y, axis } in segments {
    corners.extend([Point { x, y }, Point { x: x + axis.width, y: y + axis.height }])
  }

  var views = List<View>()
  for Offset { dx, dy } in Bounds.around(corners).offsets_on(grid) {
    if dx == 0 and dy == 0 { continue }
    slid = segments.map(segment => Segment { ..segment, x: segment.x + dx, y: segment.y + dy })
    views.push(View { ink: Ink.of(slid), mirror })
  }

  views
}

// Two drawings differ by at least `distance` segments, both as they're drawn and with either of
// them in any of these mirrors.
pub spec fn differ_by(
  a: [Segment],
  b: [Segment],
  grid: Grid,
  mirrors: [Mirror],
  distance: Int,
) -> Bool {
  segments_apart(a, b) >= distance and every mirror in mirrors {
    segments_apart(mirror_image(a, grid, mirror), b) >= distance
      and segments_apart(mirror_image(b, grid, mirror), a) >= distance
  }
}

spec fn mirror_image(segments: [Segment], grid: Grid, mirror: Mirror) -> [Segment] {
  segments.map(segment => mirrored(segment, grid, mirror))
}

spec fn has_view(views: [View], segments: [Segment]) -> Bool {
  any view in views { view.ink.holds(segments) }
}

pub spec fn Outline.shows(self, segments: [Segment], grid: Grid, mirrors: [Mirror]) -> Bool {
  @ink.holds(segments)
    and every mirror in mirrors { has_view(@views, mirror_image(segments, grid, mirror)) }
}

pub spec fn Outline.is_apart_from(self, other: Outline, distance: Int) -> Bool {
  bits_apart(@ink, other.ink) >= distance
    and (every view in @views { bits_apart(view.ink, other.ink) >= distance })
    and every view in other.views { bits_apart(view.ink, @ink) >= distance }
}

pub proof fn outlines_tell_apart(
  a: Outline,
  b: Outline,
  in_a: [Segment],
  in_b: [Segment],
  grid: Grid,
  mirrors: [Mirror],
  distance: Int,
) {
  require a.shows(in_a, grid, mirrors), b.shows(in_b, grid, mirrors), a.is_apart_from(b, distance)
  claim differ_by(in_a, in_b, grid, mirrors, distance)

  bits_count_segments(a.ink, b.ink, in_a, in_b)
}
