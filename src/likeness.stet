// How alike two characters look. A reader doesn't see the grid, so one may be laid over the other
// anywhere, even if it then overhangs. Mirror images count too, if the style asks for that.
import ./distance {
  Pose, differ_by, distinct, fits_inside, is_exact, is_found_by, is_line_set, is_within,
  one_way_is_enough, posed, posed_line, posing_keeps_lines_distinct, segments_shared,
  sharing_decides_distance,
}
import ./drawing { all_differ }
import ./geometry { Axis, Segment, max_side }
import ./ink {
  Ink, bits_count_segments, bits_shared, is_most_shared, max_segments, repeats_leave_no_ink,
}
import ./lines { Line, Spot, as_line, as_lines }

// These turn a b into a d, a p and a q.
pub type Mirror = left_right | top_bottom | half_turn

// `distance` is the fewest segments by which two characters differ, however either one is slid or
// mirrored. `mirror` is the one that it took, or none if they're as close without.
pub data Likeness { distance: Int, mirror: Mirror? }

// One drawing was found inside another. `mirror` is none if a plain slide finds it.
pub data Sighting { mirror: Mirror? }

data Image { ink: Ink, mirror: Mirror }

// A character's ink as it's drawn, and in each of the style's mirrors.
pub type Outline {
  ink: Ink,
  size: Int,
  images: List<Image>,
  // What it shows, for the claims.
  lines: ProofOnly<List<Line>>,
  mirrors: ProofOnly<List<Mirror>>,
}
  claim is_line_set(@lines) and @ink.shows(@lines) and @size == @lines.size <= max_segments
  claim every image in @images {
    @mirrors.has(image.mirror) and image.ink.shows(posed(@lines, flip(image.mirror)))
  }
  // Whatever the style says, there are only three mirrors.
  claim @images.size <= 3

// The segments have to lie on a grid.
pub fn Outline.of(segments: [Segment], mirrors: [Mirror]) -> Outline {
  spec lines = distinct(as_lines(segments))

  claim result.has_every_image()
  claim if all_differ(as_lines(segments)) { result.shows(as_lines(segments), mirrors) }

  ink = Ink.of(segments)
  different = without_repeats(mirrors)
  images = different.map(mirror => Image.of(segments, mirror))

  // Each mirror has its image, which is slow to prove without this step.
  prove images.size == different.size
    and every i, mirror in different { images[i].mirror == mirror }

  // A segment that's listed twice sets just one bit.
  proof repeats_leave_no_ink(ink, as_lines(segments), lines)
  proof bits_count_lines(ink, lines)
  Outline { ink, size: ink.size(), images, lines: proof_only(lines), mirrors: proof_only(mirrors) }
}

fn Image.of(segments: [Segment], mirror: Mirror) -> Image {
  spec lines = posed(distinct(as_lines(segments)), flip(mirror))

  claim result.mirror == mirror and result.ink.shows(lines)

  image = segments.map(segment => mirrored(segment, mirror))
  ink = Ink.of(image)
  prove as_lines(image) == posed(as_lines(segments), flip(mirror))
  proof repeats_leave_no_ink(ink, as_lines(image), lines)
  Image { ink, mirror }
}

fn without_repeats(mirrors: [Mirror]) -> List<Mirror> {
  claim result.size <= 3 and every mirror: Mirror { result.has(mirror) == mirrors.has(mirror) }

  var kept = List<Mirror>()
  for mirror in mirrors {
    invariant kept.size
      == Int(kept.has(:left_right)) + Int(kept.has(:top_bottom)) + Int(kept.has(:half_turn))

    kept.push_unique(mirror)
  }

  kept
}

// Returns none if the two differ by `limit` or more, which takes far less work to find out. Only
// this one is moved, since moving the other would give the same overlays.
pub fn Outline.likeness_below(self, other: Outline, limit: Int) -> Likeness? {
  claim if @has_every_image() {
    if result is some(found) {
      0 <= found.distance < limit
        and is_exact(@lines, other.lines, @mirrors, found.distance, found.mirror)
    } else {
      differ_by(@lines, other.lines, @mirrors, limit)
    }
  }

  // So a limit that's out of reach leaves no pair out.
  claim if result is none { limit <= 2 * max_segments }

  spec a = @lines
  spec b = other.lines
  proof sharing_decides_distance(a, b)

  // A pair that shares only `too_few` segments differs by `limit` or more.
  total = @size + other.size
  too_few = (total - limit).floor_div(2)
  if min(@size, other.size) <= too_few { return none }

  var most = @ink.most_shared(other.ink, too_few), mirror: Mirror? = none
  proof slides_cover_poses(@ink, other.ink, a, b, none, too_few, most)
  for done, image in @images {
    // No pose so far shares more than `most`, and a mirror is kept only if it beats the plain
    // slides.
    invariant most >= too_few
      and share_at_most(a, b, none, if mirror is none { most } else { most - 1 })
    invariant every one in @images[..done] { share_at_most(a, b, one.mirror, most) }
    invariant most == too_few or can_share(a, b, mirror, most)

    shared = image.ink.most_shared(other.ink, most)
    proof slides_cover_poses(image.ink, other.ink, a, b, image.mirror, most, shared)
    if shared > most { (most, mirror) = (shared, image.mirror) }
  }

  distance = total - 2 * most
  proof if @has_every_image() { one_way_is_enough(a, b, @mirrors, distance) }
  if most == too_few { return none }

  // A mirror beats every plain slide, whichever of the two is moved.
  proof if mirror is not none { one_way_is_enough(a, b, [], distance + 1) }
  Likeness { distance, mirror }
}

// Looks for all of this one's segments in the other, as they are and then in each mirror.
pub fn Outline.find_in(self, whole: Outline) -> Sighting? {
  claim if @has_every_image() {
    if result is some(found) {
      is_found_by(@lines, whole.lines, @mirrors, found.mirror)
    } else {
      not is_within(@lines, whole.lines, @mirrors)
    }
  }

  plain = @ink.most_shared(whole.ink, @size - 1)
  proof sharing_all_is_fitting(@ink, whole.ink, @lines, whole.lines, none, plain)
  if plain == @size { return Sighting { mirror: none } }
  for done, image in @images {
    // No mirror so far finds it.
    invariant every one in @images[..done] { not fits_inside(@lines, whole.lines, one.mirror) }

    shared = image.ink.most_shared(whole.ink, @size - 1)
    proof sharing_all_is_fitting(image.ink, whole.ink, @lines, whole.lines, image.mirror, shared)
    if shared == @size { return Sighting { mirror: image.mirror } }
  }

  none
}

// Flips a segment across the middle of the largest grid.
fn mirrored(segment: Segment, mirror: Mirror) -> Segment {
  claim as_line(result) == posed_line(as_line(segment), flip(mirror))

  Segment { x, y, axis } = segment
  far_x = max_side - 1 - axis.width - x
  far_y = max_side - 1 - axis.height - y
  match mirror {
    :left_right => Segment { x: far_x, y, axis: flipped(axis) }
    :top_bottom => Segment { x, y: far_y, axis: flipped(axis) }
    :half_turn => Segment { x: far_x, y: far_y, axis }
  }
}

table flipped(axis: Axis) -> Axis {
  :horizontal => :horizontal
  :vertical   => :vertical
  :falling    => :rising
  :rising     => :falling
}

// The pose in which an outline keeps each of its inks.
spec fn flip(mirror: Mirror?) -> Pose {
  dx = if mirror is some(:left_right | :half_turn) { max_side - 1 } else { 0 }
  dy = if mirror is some(:top_bottom | :half_turn) { max_side - 1 } else { 0 }
  Pose { mirror, dx, dy }
}

pub spec fn Outline.shows(self, lines: [Line], mirrors: [Mirror]) -> Bool {
  @lines == lines and @mirrors == mirrors and @has_every_image()
}

// Every outline has. As a claim on the type, this was proved in some runs and not in others.
spec fn Outline.has_every_image(self) -> Bool {
  every mirror in @mirrors {
    any image in @images { image.mirror == mirror }
  }
}

spec fn share_at_most(a: [Line], b: [Line], mirror: Mirror?, most: Int) -> Bool {
  every pose: Pose {
    if pose.mirror == mirror { segments_shared(posed(a, pose), b) <= most }
  }
}

spec fn can_share(a: [Line], b: [Line], mirror: Mirror?, count: Int) -> Bool {
  any pose: Pose {
    pose.mirror == mirror and segments_shared(posed(a, pose), b) == count
  }
}

// A drawing that stays put shares all of its lines with itself. This is slow to prove in place.
proof fn bits_count_lines(ink: Ink, lines: [Line]) {
  require ink.shows(lines), is_line_set(lines)
  claim bits_shared(ink, ink, Spot { x: 0, y: 0 }) == lines.size

  bits_count_segments(ink, ink, lines, lines, Spot { x: 0, y: 0 })
}

spec fn pose_of(mirror: Mirror?, slide: Spot) -> Pose {
  Pose { mirror, dx: flip(mirror).dx + slide.x, dy: flip(mirror).dy + slide.y }
}

// Each slide of an ink is a pose in its mirror, and each such pose is a slide of the ink.
proof fn slides_cover_poses(
  moving: Ink,
  still: Ink,
  a: [Line],
  b: [Line],
  mirror: Mirror?,
  to_beat: Int,
  most: Int,
) {
  require is_line_set(a),
    moving.shows(if mirror is none { a } else { posed(a, flip(mirror)) }),
    still.shows(b)
  require is_most_shared(moving, still, to_beat, most)
  claim share_at_most(a, b, mirror, most) and (most == to_beat or can_share(a, b, mirror, most))

  image = posed(a, flip(mirror))
  prove if mirror is none { image == a }
  posing_keeps_lines_distinct(a, flip(mirror))
  prove every slide: Spot {
    bits_shared(moving, still, slide) == segments_shared(posed(a, pose_of(mirror, slide)), b)
  } by {
    bits_count_segments(moving, still, image, b, slide)
    prove posed(image, Pose { mirror: none, dx: slide.x, dy: slide.y })
      == posed(a, pose_of(mirror, slide))
  }

  prove every pose: Pose {
    if pose.mirror == mirror { segments_shared(posed(a, pose), b) <= most }
  } by {
    slide = Spot { x: pose.dx - flip(mirror).dx, y: pose.dy - flip(mirror).dy }
    prove pose_of(mirror, slide) == pose and bits_shared(moving, still, slide) <= most
  }
}

proof fn sharing_all_is_fitting(
  moving: Ink,
  still: Ink,
  part: [Line],
  whole: [Line],
  mirror: Mirror?,
  most: Int,
) {
  require is_line_set(part),
    moving.shows(if mirror is none { part } else { posed(part, flip(mirror)) }),
    still.shows(whole)
  require is_most_shared(moving, still, part.size - 1, most)
  claim (most == part.size) == fits_inside(part, whole, mirror)

  slides_cover_poses(moving, still, part, whole, mirror, part.size - 1, most)
}
