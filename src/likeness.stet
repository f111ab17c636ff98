// How alike two characters look. A reader doesn't see the grid, so one may be laid over the other
// anywhere, even if it then overhangs. Mirror images count too, if the style asks for that.
import ./distance { Pose, differ_by, is_exact, posed, posed_line }
import ./geometry { Axis, Segment, max_side }
import ./ink { Ink, are_segments, bits_shared }
import ./lines { Line, Spot, as_line, as_lines }

// These turn a b into a d, a p and a q.
pub type Mirror = left_right | top_bottom | half_turn

// `distance` is the fewest segments by which two characters differ, however either one is slid or
// mirrored. `mirror` is the one that it took, or none if they're as close without.
pub data Likeness { distance: Int, mirror: Mirror? }

data Image { ink: Ink, mirror: Mirror }

// A character's ink as it's drawn, and in each of the style's mirrors.
pub type Outline { ink: Ink, size: Int, images: List<Image> }
  // Whatever the style says, there are only three mirrors.
  claim @images.size <= 3

// The segments have to lie on a grid.
pub fn Outline.of(segments: [Segment], mirrors: [Mirror]) -> Outline {
  claim result.shows(as_lines(segments), mirrors)

  ink = Ink.of(segments)
  images = without_repeats(mirrors).map(mirror => Image {
    ink: Ink.of(segments.map(segment => mirrored(segment, mirror))),
    mirror,
  })

  Outline { ink, size: ink.size(), images }
}

fn without_repeats(mirrors: [Mirror]) -> List<Mirror> {
  claim result.size <= 3 and every mirror: Mirror { result.has(mirror) == mirrors.has(mirror) }

  var kept = List<Mirror>()
  for mirror in mirrors {
    invariant kept.size
      == Int(kept.has(:left_right)) + Int(kept.has(:top_bottom)) + Int(kept.has(:half_turn))

    kept.push_unique(mirror)
  }

  kept
}

// Returns none if the two differ by `limit` or more, which takes far less work to find out. Only
// this one is moved, since moving the other would give the same overlays.
pub fn Outline.likeness_below(self, other: Outline, limit: Int) -> Likeness? {
  claim @compares_as(other, limit, result)

  total = @size + other.size
  too_few = (total - limit).floor_div(2)
  if min(@size, other.size) <= too_few { return none }

  var most = @ink.most_shared(other.ink, too_few), mirror: Mirror? = none
  for image in @images {
    shared = image.ink.most_shared(other.ink, most)
    if shared > most { (most, mirror) = (shared, image.mirror) }
  }

  if most == too_few { return none }
  Likeness { distance: total - 2 * most, mirror }
}

// Flips a segment across the middle of the largest grid.
fn mirrored(segment: Segment, mirror: Mirror) -> Segment {
  claim as_line(result) == posed_line(as_line(segment), flip(mirror))

  Segment { x, y, axis } = segment
  far_x = max_side - 1 - axis.width - x
  far_y = max_side - 1 - axis.height - y
  match mirror {
    :left_right => Segment { x: far_x, y, axis: flipped(axis) }
    :top_bottom => Segment { x, y: far_y, axis: flipped(axis) }
    :half_turn => Segment { x: far_x, y: far_y, axis }
  }
}

table flipped(axis: Axis) -> Axis {
  :horizontal => :horizontal
  :vertical   => :vertical
  :falling    => :rising
  :rising     => :falling
}

spec fn flip(mirror: Mirror) -> Pose {
  dx = if mirror is :top_bottom { 0 } else { max_side - 1 }
  dy = if mirror is :left_right { 0 } else { max_side - 1 }
  Pose { mirror, dx, dy }
}

pub spec fn Outline.shows(self, lines: [Line], mirrors: [Mirror]) -> Bool {
  @ink.holds(lines)
    and @size == bits_shared(@ink, @ink, Spot { x: 0, y: 0 })
    and (every image in @images {
      mirrors.has(image.mirror) and image.ink.holds(posed(lines, flip(image.mirror)))
    })
    and every mirror in mirrors {
      any image in @images { image.mirror == mirror }
    }
}

// How far an outline is from another, when one of its inks is slid this far.
spec fn Outline.bits_apart(self, ink: Ink, other: Outline, slide: Spot) -> Int {
  @size + other.size - 2 * bits_shared(ink, other.ink, slide)
}

spec fn Outline.keeps_apart(self, ink: Ink, other: Outline, distance: Int) -> Bool {
  every slide: Spot { @bits_apart(ink, other, slide) >= distance }
}

spec fn Outline.comes_to(self, ink: Ink, other: Outline, distance: Int) -> Bool {
  any slide: Spot { @bits_apart(ink, other, slide) == distance }
}

spec fn Outline.is_apart(self, other: Outline, distance: Int) -> Bool {
  @keeps_apart(@ink, other, distance)
    and every image in @images { @keeps_apart(image.ink, other, distance) }
}

spec fn Outline.is_as_like(self, other: Outline, found: Likeness) -> Bool {
  @is_apart(other, found.distance)
    and if found.mirror is some(mirror) {
      @keeps_apart(@ink, other, found.distance + 1) and any image in @images {
        image.mirror == mirror and @comes_to(image.ink, other, found.distance)
      }
    } else {
      @comes_to(@ink, other, found.distance)
    }
}

pub spec fn Outline.compares_as(self, other: Outline, limit: Int, found: Likeness?) -> Bool {
  if found is some(likeness) {
    likeness.distance < limit and @is_as_like(other, likeness)
  } else {
    min(@size, other.size) * 2 <= @size + other.size - limit or @is_apart(other, limit)
  }
}

pub spec fn is_true_below(
  a: [Line],
  b: [Line],
  mirrors: [Mirror],
  limit: Int,
  found: Likeness?,
) -> Bool {
  if found is some(likeness) {
    likeness.distance < limit and is_exact(a, b, mirrors, likeness.distance, likeness.mirror)
  } else {
    differ_by(a, b, mirrors, limit)
  }
}

// What's true of two outlines' bits is true of the drawings that they show.
pub proof fn likeness_is_exact(
  a: Outline,
  b: Outline,
  in_a: [Line],
  in_b: [Line],
  mirrors: [Mirror],
  limit: Int,
  found: Likeness?,
) {
  require a.shows(in_a, mirrors), b.shows(in_b, mirrors), are_segments(in_a), are_segments(in_b)
  require a.compares_as(b, limit, found)
  claim is_true_below(in_a, in_b, mirrors, limit, found)
}
