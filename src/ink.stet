// A set of segments, kept as bits so that two characters can be compared in a few instructions.
import ./geometry { Axis, Segment, max_side }
import ./lines { Line, as_lines, line_at }

// Each row of anchors has a word, in which each anchor has a bit for each of the four axes.
pub type Ink { rows: [u64; max_side] }

fn bit_of(segment: Segment) -> Int { segment.x * 4 + Int(segment.axis) }

fn is_set(word: u64, bit: Int) -> Bool { 0 <= bit < 64 and ((word >> bit) & 1) == 1 }

pub fn Ink.of(segments: [Segment]) -> Ink {
  claim result.holds(as_lines(segments))

  var rows: [u64; max_side] = [0; max_side]
  for segment in segments { rows[segment.y] = with_bit(rows[segment.y], bit_of(segment)) }

  Ink { rows }
}

fn with_bit(word: u64, bit: Int) -> u64 {
  require 0 <= bit < 64
  claim every other in 0..64 {
    is_set(result, other) == (other == bit or is_set(word, other))
  }

  word | (1 << bit)
}

pub fn Ink.has(self, segment: Segment) -> Bool { is_set(@rows[segment.y], bit_of(segment)) }

// Counts the segments that one has and the other lacks.
pub fn Ink.difference(self, other: Ink) -> Int {
  claim result == bits_apart(self, other)

  var total = 0
  for y in 0..max_side {
    // The total is that of the rows above this one.
    invariant total == range_list(0, y).sum(row => row_bits_apart(self, other, row))

    proof counts_differing_bits(@rows[y], other.rows[y])
    total += (@rows[y] ^ other.rows[y]).count_ones()
  }

  total
}

// What it means for two drawings to differ by some number of grid segments: of all the places where
// a segment can be, that many are drawn in one and not in the other.
pub spec fn segments_apart(a: [Line], b: [Line]) -> Int {
  range_list(0, max_side).sum(y => {
    range_list(0, 64).count(place => draws(a, y, place) != draws(b, y, place))
  })
}

// A row's places are numbered by anchor, and then by axis.
spec fn draws(lines: [Line], y: Int, place: Int) -> Bool {
  axis: Axis = match place % 4 {
    0 => :horizontal
    1 => :vertical
    2 => :falling
    else => :rising
  }

  lines.has(line_at(place / 4, y, axis))
}

pub spec fn Ink.holds(self, lines: [Line]) -> Bool {
  every y in 0..max_side {
    every place in 0..64 { is_set(@rows[y], place) == draws(lines, y, place) }
  }
}

pub spec fn bits_apart(a: Ink, b: Ink) -> Int {
  range_list(0, max_side).sum(row => row_bits_apart(a, b, row))
}

spec fn row_bits_apart(a: Ink, b: Ink, y: Int) -> Int {
  if 0 <= y < max_side { low_bits_apart(a.rows[y], b.rows[y], 64) } else { 0 }
}

spec fn low_bits_apart(a: u64, b: u64, width: Int) -> Int {
  range_list(0, width).count(bit => 0 <= bit < 64 and is_set(a, bit) != is_set(b, bit))
}

pub proof fn bits_count_segments(a: Ink, b: Ink, in_a: [Line], in_b: [Line]) {
  require a.holds(in_a), b.holds(in_b)
  claim bits_apart(a, b) == segments_apart(in_a, in_b)
}

proof fn counts_differing_bits(a: u64, b: u64) {
  claim (a ^ b).count_ones() == low_bits_apart(a, b, 64)

  counts_low_bits(a, b, 64)
}

// By induction on the width. The shift drops all but the lowest `width` bits.
proof fn counts_low_bits(a: u64, b: u64, width: Int) {
  require 1 <= width <= 64
  claim ((a ^ b) <<% (64 - width)).count_ones() == low_bits_apart(a, b, width)
  decreases width

  if width > 1 {
    counts_low_bits(a, b, width - 1)
    prove ((a ^ b) <<% (64 - width)).count_ones()
      == ((a ^ b) <<% (65 - width)).count_ones()
        + Int(is_set(a, width - 1) != is_set(b, width - 1)) by bits
  } else {
    prove ((a ^ b) <<% 63).count_ones() == Int(is_set(a, 0) != is_set(b, 0)) by bits
  }
}
