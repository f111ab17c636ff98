// A set of segments, kept as bits so that two characters can be compared a row at a time.
import ./distance { Pose, posed, posed_line, segments_shared }
import ./drawing { all_differ }
import ./geometry { Axis, Coordinate, Segment, max_side }
import ./lines { Line, Spot, as_line, as_lines, line_at }

pub const max_segments = max_side * 64

// Each row of anchors has a word, in which each anchor has a bit for each of the four axes.
pub type Ink {
  rows: [u64; max_side],
  // A box around the anchors that have a bit set.
  left: Coordinate,
  top: Coordinate,
  right: Coordinate,
  bottom: Coordinate,
}
  claim is_boxed(@rows, @left, @top, @right, @bottom)

fn bit_of(segment: Segment) -> Int { segment.x * 4 + Int(segment.axis) }

fn is_set(word: u64, bit: Int) -> Bool { 0 <= bit < 64 and ((word >> bit) & 1) == 1 }

pub fn Ink.of(segments: [Segment]) -> Ink {
  claim result.shows(as_lines(segments))

  var rows: [u64; max_side] = [0; max_side]
  var left = max_side - 1, top = max_side - 1, right = 0, bottom = 0
  for segment in segments {
    rows[segment.y] = with_bit(rows[segment.y], bit_of(segment))
    left = min(left, segment.x)
    top = min(top, segment.y)
    right = max(right, segment.x)
    bottom = max(bottom, segment.y)
  }

  Ink { rows, left, top, right, bottom }
}

fn with_bit(word: u64, bit: Int) -> u64 {
  require 0 <= bit < 64
  claim every other in 0..64 {
    is_set(result, other) == (other == bit or is_set(word, other))
  }

  word | (1 << bit)
}

pub fn Ink.has(self, segment: Segment) -> Bool { is_set(@rows[segment.y], bit_of(segment)) }

pub fn Ink.size(self) -> Int {
  claim result == bits_shared(self, self, Spot { x: 0, y: 0 }) <= max_segments

  @shared_at(self, 0, 0)
}

// Returns the most segments that the two have in common, however this one is slid, or `to_beat` if
// that's more.
pub fn Ink.most_shared(self, other: Ink, to_beat: Int) -> Int {
  claim is_most_shared(self, other, to_beat, result)

  // The loops try just the offsets at which the boxes meet.
  prove every slide: Spot {
    if not boxes_meet(self, other, slide) { bits_shared(self, other, slide) == 0 }
  } by {
    apart_boxes_share_nothing(self, other, slide)
  }

  // So they can always share nothing.
  prove bits_shared(self, other, Spot { x: 0, y: max_side }) == 0

  var most = max(to_beat, 0)
  for dy in other.top - @bottom..other.bottom - @top + 1 {
    // No slide that's higher up shares more.
    invariant every slide: Spot {
      if slide.y < dy { bits_shared(self, other, slide) <= most }
    }

    invariant most >= max(to_beat, 0)

    if @shared_at_most(other, dy) <= most { continue }
    for dx in other.left - @right..other.right - @left + 1 {
      invariant every slide: Spot {
        if slide.y < dy or (slide.y == dy and slide.x < dx) {
          bits_shared(self, other, slide) <= most
        }
      }

      invariant most == to_beat or any slide: Spot { bits_shared(self, other, slide) == most }

      most = max(most, @shared_at(other, dx, dy))
    }
  }

  most
}

// Two rows can't share more than the emptier one has, however far it's slid sideways.
fn Ink.shared_at_most(self, other: Ink, dy: Int) -> Int {
  require -max_side < dy < max_side
  claim every slide: Spot {
    if slide.y == dy { bits_shared(self, other, slide) <= result }
  }

  prove every slide: Spot { only_these_rows_count(self, other, slide) } by {
    other_rows_share_nothing(self, other, slide)
  }

  var total = 0
  for y in max(@top, other.top - dy)..min(@bottom, other.bottom - dy) + 1 {
    invariant every slide: Spot {
      if slide.y == dy { bits_shared_above(self, other, slide, y) <= total }
    }

    prove every slide: Spot {
      if slide.y == dy {
        row_bits_shared(self, other, slide, y)
          <= min(@rows[y].count_ones(), other.rows[y + dy].count_ones())
      }
    } by {
      rows_share_at_most(self, other, slide, y)
    }

    total += min(@rows[y].count_ones(), other.rows[y + dy].count_ones())
  }

  total
}

fn Ink.shared_at(self, other: Ink, dx: Int, dy: Int) -> Int {
  require -max_side < dx < max_side, -max_side < dy < max_side
  claim result == bits_shared(self, other, Spot { x: dx, y: dy })

  spec slide = Spot { x: dx, y: dy }
  proof other_rows_share_nothing(self, other, slide)
  var total = 0
  for y in max(@top, other.top - dy)..min(@bottom, other.bottom - dy) + 1 {
    invariant total == bits_shared_above(self, other, slide, y)

    proof counts_shared_bits(self, other, slide, y)
    total += (@rows[y] & slid_back(other.rows[y + dy], dx)).count_ones()
  }

  total
}

// Bits that leave the word are dropped, since the other row has nothing there for them to match.
fn slid_back(word: u64, dx: Int) -> u64 {
  require -max_side < dx < max_side
  claim every place in 0..64 { is_set(result, place) == is_set(word, place + 4 * dx) }

  if dx >= 0 { word >> (4 * dx) } else { word <<% (-4 * dx) }
}

// A row's places are numbered by anchor, and then by axis.
spec fn line_in(y: Int, place: Int) -> Line {
  axis: Axis = match place % 4 {
    0 => :horizontal
    1 => :vertical
    2 => :falling
    else => :rising
  }

  line_at(place / 4, y, axis)
}

pub spec fn Ink.holds(self, lines: [Line]) -> Bool {
  every y in 0..max_side {
    every place in 0..64 { is_set(@rows[y], place) == lines.has(line_in(y, place)) }
  }
}

spec fn is_boxed(rows: [u64; max_side], left: Int, top: Int, right: Int, bottom: Int) -> Bool {
  every y in 0..max_side {
    every place in 0..64 {
      if is_set(rows[y], place) { top <= y <= bottom and left <= place / 4 <= right }
    }
  }
}

spec fn Ink.has_bit(self, y: Int, place: Int) -> Bool {
  0 <= y < max_side and has_place(@rows[y], place)
}

// How many bits of `a` land on a bit of `b`, when it's slid this far.
pub spec fn bits_shared(a: Ink, b: Ink, slide: Spot) -> Int {
  bits_shared_above(a, b, slide, max_side)
}

pub spec fn is_most_shared(a: Ink, b: Ink, to_beat: Int, most: Int) -> Bool {
  most >= to_beat
    and (every slide: Spot { bits_shared(a, b, slide) <= most })
    and (most == to_beat or any slide: Spot { bits_shared(a, b, slide) == most })
}

spec fn bits_shared_above(a: Ink, b: Ink, slide: Spot, row: Int) -> Int {
  range_list(0, row).sum(y => row_bits_shared(a, b, slide, y))
}

spec fn row_bits_shared(a: Ink, b: Ink, slide: Spot, y: Int) -> Int {
  range_list(0, 64)
    .count(place => a.has_bit(y, place) and b.has_bit(y + slide.y, place + 4 * slide.x))
}

// It holds the lines, and none of them is beyond its rows and places.
pub spec fn Ink.shows(self, lines: [Line]) -> Bool { @holds(lines) and are_segments(lines) }

spec fn are_segments(lines: [Line]) -> Bool {
  every line in lines {
    any segment: Segment { as_line(segment) == line }
  }
}

pub proof fn repeats_leave_no_ink(ink: Ink, drawn: [Line], lines: [Line]) {
  require ink.shows(drawn)
  require every line in drawn { lines.has(line) }
  require every line in lines { drawn.has(line) }
  claim ink.shows(lines)
}

pub proof fn bits_count_segments(a: Ink, b: Ink, in_a: [Line], in_b: [Line], slide: Spot) {
  require a.shows(in_a), b.shows(in_b), all_differ(in_a)
  claim bits_shared(a, b, slide)
    == segments_shared(posed(in_a, Pose { mirror: none, dx: slide.x, dy: slide.y }), in_b)

  pose = Pose { mirror: none, dx: slide.x, dy: slide.y }
  landing = in_a.filter(line => in_b.has(posed_line(line, pose)))

  // Each bit that's shared is the place of one line that lands on the other drawing.
  each_line_has_one_place(landing)
  prove every y in 0..max_side { row_bits_shared(a, b, slide, y) == places_in_row(landing, y) } by {
    prove every place in 0..64 {
      b.has_bit(y + slide.y, place + 4 * slide.x) == in_b.has(posed_line(line_in(y, place), pose))
    }
  }
}

spec fn place_of(line: Line) -> Int {
  Line { first, last } = line
  4 * first.x
    + if first.y == last.y {
      0
    } else if first.x == last.x {
      1
    } else if first.y < last.y {
      2
    } else {
      3
    }
}

spec fn places_in_row(lines: [Line], y: Int) -> Int {
  range_list(0, 64).count(place => lines.has(line_in(y, place)))
}

proof fn each_line_has_one_place(lines: [Line]) {
  require are_segments(lines), all_differ(lines)
  claim range_list(0, max_side).sum(y => places_in_row(lines, y)) == lines.size
  decreases lines.size

  if lines.last() is some(last) {
    before = lines[..lines.size - 1]
    each_line_has_one_place(before)
    row = min(last.first.y, last.last.y)
    at = place_of(last)
    prove line_in(row, at) == last
    count_differs_at(
      range_list(0, 64),
      at,
      place => lines.has(line_in(row, place)),
      place => before.has(line_in(row, place)),
    )
    prove every y in 0..max_side {
      y == row or places_in_row(lines, y) == places_in_row(before, y)
    }

    sum_differs_at(
      range_list(0, max_side),
      row,
      y => places_in_row(lines, y),
      y => places_in_row(before, y),
    )
  }
}

spec fn boxes_meet(a: Ink, b: Ink, slide: Spot) -> Bool {
  b.left - a.right <= slide.x <= b.right - a.left
    and b.top - a.bottom <= slide.y <= b.bottom - a.top
}

proof fn apart_boxes_share_nothing(a: Ink, b: Ink, slide: Spot) {
  require not boxes_meet(a, b, slide)
  claim bits_shared(a, b, slide) == 0

  prove every y in 0..max_side { row_bits_shared(a, b, slide, y) == 0 }
}

// All that's shared is in the rows that both boxes cover.
spec fn only_these_rows_count(a: Ink, b: Ink, slide: Spot) -> Bool {
  first = max(a.top, b.top - slide.y)
  end = max(first, min(a.bottom, b.bottom - slide.y) + 1)
  bits_shared_above(a, b, slide, first) == 0
    and bits_shared_above(a, b, slide, end) == bits_shared(a, b, slide)
}

proof fn other_rows_share_nothing(a: Ink, b: Ink, slide: Spot) {
  claim only_these_rows_count(a, b, slide)

  first = max(a.top, b.top - slide.y)
  end = max(first, min(a.bottom, b.bottom - slide.y) + 1)
  prove every y in 0..max(end, max_side) {
    first <= y < end or row_bits_shared(a, b, slide, y) == 0
  }
}

proof fn counts_shared_bits(a: Ink, b: Ink, slide: Spot, y: Int) {
  require 0 <= y < max_side, 0 <= y + slide.y < max_side, -max_side < slide.x < max_side
  claim row_bits_shared(a, b, slide, y)
    == (a.rows[y] & slid_back(b.rows[y + slide.y], slide.x)).count_ones()

  slid = slid_back(b.rows[y + slide.y], slide.x)
  counts_low_bits(a.rows[y] & slid, 64)
}

proof fn rows_share_at_most(a: Ink, b: Ink, slide: Spot, y: Int) {
  require 0 <= y < max_side, 0 <= y + slide.y < max_side
  claim row_bits_shared(a, b, slide, y) <= a.rows[y].count_ones()
  claim row_bits_shared(a, b, slide, y) <= b.rows[y + slide.y].count_ones()

  counts_low_bits(a.rows[y], 64)
  counts_low_bits(b.rows[y + slide.y], 64)
  sliding_adds_no_bits(b.rows[y + slide.y], 4 * slide.x, 64)
  prove row_bits_shared(a, b, slide, y)
    <= range_list(0, 64).count(place => has_place(b.rows[y + slide.y], place + 4 * slide.x))
  prove low_bits(b.rows[y + slide.y], min(64 + 4 * slide.x, 64))
      <= low_bits(b.rows[y + slide.y], 64) by {
    wider_has_no_fewer(b.rows[y + slide.y], min(64 + 4 * slide.x, 64), 64)
  }
}

spec fn has_place(word: u64, place: Int) -> Bool { 0 <= place < 64 and is_set(word, place) }

spec fn low_bits(word: u64, width: Int) -> Int {
  range_list(0, width).count(place => has_place(word, place))
}

proof fn sliding_adds_no_bits(word: u64, shift: Int, width: Int) {
  require width >= 0
  claim range_list(0, width).count(place => has_place(word, place + shift))
    <= low_bits(word, min(width + shift, 64))
  decreases width

  if width > 0 { sliding_adds_no_bits(word, shift, width - 1) }
}

proof fn wider_has_no_fewer(word: u64, narrow: Int, wide: Int) {
  require narrow <= wide
  claim low_bits(word, narrow) <= low_bits(word, wide)
}

// By induction on the width. The shift drops all but the lowest `width` bits.
proof fn counts_low_bits(word: u64, width: Int) {
  require 1 <= width <= 64
  claim (word <<% (64 - width)).count_ones() == low_bits(word, width)
  decreases width

  if width > 1 {
    counts_low_bits(word, width - 1)
    prove (word <<% (64 - width)).count_ones()
      == (word <<% (65 - width)).count_ones() + Int(is_set(word, width - 1)) by bits
  }
}
