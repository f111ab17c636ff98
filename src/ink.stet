// A set of segments, kept as bits so that two characters can be compared a row at a time.
import ./distance { Pose, posed, segments_shared }
import ./drawing { all_differ }
import ./geometry { Axis, Coordinate, Segment, max_side }
import ./lines { Line, Spot, as_line, as_lines, line_at }

// Each row of anchors has a word, in which each anchor has a bit for each of the four axes.
pub type Ink {
  rows: [u64; max_side],
  // A box around the anchors that have a bit set.
  left: Coordinate,
  top: Coordinate,
  right: Coordinate,
  bottom: Coordinate,
}
  claim is_boxed(@rows, @left, @top, @right, @bottom)

fn bit_of(segment: Segment) -> Int { segment.x * 4 + Int(segment.axis) }

fn is_set(word: u64, bit: Int) -> Bool { 0 <= bit < 64 and ((word >> bit) & 1) == 1 }

pub fn Ink.of(segments: [Segment]) -> Ink {
  claim result.holds(as_lines(segments))

  var rows: [u64; max_side] = [0; max_side]
  var left = max_side - 1, top = max_side - 1, right = 0, bottom = 0
  for segment in segments {
    rows[segment.y] = with_bit(rows[segment.y], bit_of(segment))
    left = min(left, segment.x)
    top = min(top, segment.y)
    right = max(right, segment.x)
    bottom = max(bottom, segment.y)
  }

  Ink { rows, left, top, right, bottom }
}

fn with_bit(word: u64, bit: Int) -> u64 {
  require 0 <= bit < 64
  claim every other in 0..64 {
    is_set(result, other) == (other == bit or is_set(word, other))
  }

  word | (1 << bit)
}

pub fn Ink.has(self, segment: Segment) -> Bool { is_set(@rows[segment.y], bit_of(segment)) }

pub fn Ink.size(self) -> Int {
  claim result == bits_shared(self, self, Spot { x: 0, y: 0 })

  @shared_at(self, 0, 0)
}

// Returns the most segments that the two have in common, however this one is slid, or `to_beat` if
// that's more.
pub fn Ink.most_shared(self, other: Ink, to_beat: Int) -> Int {
  claim result >= to_beat and every slide: Spot { bits_shared(self, other, slide) <= result }
  claim result == to_beat or any slide: Spot { bits_shared(self, other, slide) == result }

  // At any other offset, their boxes are apart.
  var most = max(to_beat, 0)
  for dy in other.top - @bottom..other.bottom - @top + 1 {
    if @shared_at_most(other, dy) <= most { continue }
    for dx in other.left - @right..other.right - @left + 1 {
      most = max(most, @shared_at(other, dx, dy))
    }
  }

  most
}

// Two rows can't share more than the emptier one has, however far it's slid sideways.
fn Ink.shared_at_most(self, other: Ink, dy: Int) -> Int {
  require -max_side < dy < max_side
  claim every slide: Spot {
    if slide.y == dy { bits_shared(self, other, slide) <= result }
  }

  var total = 0
  for y in max(@top, other.top - dy)..min(@bottom, other.bottom - dy) + 1 {
    total += min(@rows[y].count_ones(), other.rows[y + dy].count_ones())
  }

  total
}

fn Ink.shared_at(self, other: Ink, dx: Int, dy: Int) -> Int {
  require -max_side < dx < max_side, -max_side < dy < max_side
  claim result == bits_shared(self, other, Spot { x: dx, y: dy })

  var total = 0
  for y in max(@top, other.top - dy)..min(@bottom, other.bottom - dy) + 1 {
    total += (@rows[y] & slid_back(other.rows[y + dy], dx)).count_ones()
  }

  total
}

// Bits that leave the word are dropped, since the other row has nothing there for them to match.
fn slid_back(word: u64, dx: Int) -> u64 {
  require -max_side < dx < max_side

  if dx >= 0 { word >> (4 * dx) } else { word <<% (-4 * dx) }
}

// A row's places are numbered by anchor, and then by axis.
spec fn draws(lines: [Line], y: Int, place: Int) -> Bool {
  axis: Axis = match place % 4 {
    0 => :horizontal
    1 => :vertical
    2 => :falling
    else => :rising
  }

  lines.has(line_at(place / 4, y, axis))
}

pub spec fn Ink.holds(self, lines: [Line]) -> Bool {
  every y in 0..max_side {
    every place in 0..64 { is_set(@rows[y], place) == draws(lines, y, place) }
  }
}

spec fn is_boxed(rows: [u64; max_side], left: Int, top: Int, right: Int, bottom: Int) -> Bool {
  every y in 0..max_side {
    every place in 0..64 {
      if is_set(rows[y], place) { top <= y <= bottom and left <= place / 4 <= right }
    }
  }
}

spec fn Ink.has_bit(self, y: Int, place: Int) -> Bool {
  0 <= y < max_side and 0 <= place < 64 and is_set(@rows[y], place)
}

// How many bits of `a` land on a bit of `b`, when it's slid this far.
pub spec fn bits_shared(a: Ink, b: Ink, slide: Spot) -> Int {
  range_list(0, max_side).sum(y => row_bits_shared(a, b, slide, y))
}

spec fn row_bits_shared(a: Ink, b: Ink, slide: Spot, y: Int) -> Int {
  range_list(0, 64)
    .count(place => a.has_bit(y, place) and b.has_bit(y + slide.y, place + 4 * slide.x))
}

// Each line is a segment of the largest grid, and none is there twice.
pub spec fn are_segments(lines: [Line]) -> Bool {
  all_differ(lines) and every line in lines {
    any segment: Segment { as_line(segment) == line }
  }
}

pub proof fn bits_count_segments(a: Ink, b: Ink, in_a: [Line], in_b: [Line], slide: Spot) {
  require a.holds(in_a), b.holds(in_b), are_segments(in_a), are_segments(in_b)
  claim bits_shared(a, b, slide)
    == segments_shared(posed(in_a, Pose { mirror: none, dx: slide.x, dy: slide.y }), in_b)
}
