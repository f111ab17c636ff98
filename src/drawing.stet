// How strokes lie on the grid and against each other, for the claims.
import ./geometry { Bounds, Grid }
import ./lines { Line, Spot, is_anchor, lines_of, pen_after, spots_of, stroke_lines, stroke_spots }
import ./strokes { Stroke }

pub spec fn stays_on(stroke: Stroke, grid: Grid) -> Bool {
  every spot in stroke_spots(stroke) { is_anchor(spot, grid) }
}

pub spec fn all_stay_on(strokes: [Stroke], grid: Grid) -> Bool {
  every stroke in strokes { stays_on(stroke, grid) }
}

// Two strokes meet if they pass the same anchor, and overlap if they draw the same segment.
pub spec fn meet(a: Stroke, b: Stroke) -> Bool {
  any spot in stroke_spots(a) { stroke_spots(b).has(spot) }
}

pub spec fn overlap(a: Stroke, b: Stroke) -> Bool {
  any line in stroke_lines(a) { stroke_lines(b).has(line) }
}

pub spec fn any_meet(these: [Stroke], those: [Stroke]) -> Bool {
  any a in these {
    any b in those { meet(a, b) }
  }
}

pub spec fn any_overlap(these: [Stroke], those: [Stroke]) -> Bool {
  any a in these {
    any b in those { overlap(a, b) }
  }
}

pub spec fn can_join(drawn: [Stroke], added: [Stroke]) -> Bool {
  (drawn.is_empty() or any_meet(drawn, added)) and not any_overlap(drawn, added)
}

pub spec fn all_differ<T: Exact>(items: [T]) -> Bool {
  every j in 0..items.size {
    every i in 0..j { not identical(items[i], items[j]) }
  }
}

// No segment is drawn twice, whether by one stroke or by two.
pub spec fn never_retrace(strokes: [Stroke]) -> Bool {
  every j, stroke in strokes {
    all_differ(stroke_lines(stroke)) and every i in 0..j { not overlap(strokes[i], stroke) }
  }
}

pub spec fn is_slid(slid: Stroke, stroke: Stroke, dx: Int, dy: Int) -> Bool {
  slid.moves == stroke.moves
    and slid.start.x == stroke.start.x + dx
    and slid.start.y == stroke.start.y + dy
}

pub spec fn are_slid(slid: [Stroke], strokes: [Stroke], dx: Int, dy: Int) -> Bool {
  slid.size == strokes.size and every i, stroke in strokes { is_slid(slid[i], stroke, dx, dy) }
}

// They're the same strokes in the same order, though perhaps somewhere else.
pub spec fn is_same_shape(a: [Stroke], b: [Stroke]) -> Bool {
  a.size > 0
    and b.size > 0
    and are_slid(a, b, a[0].start.x - b[0].start.x, a[0].start.y - b[0].start.y)
}

pub proof fn retracing_repeats_a_line(strokes: [Stroke]) {
  claim never_retrace(strokes) == all_differ(lines_of(strokes))
  decreases strokes.size

  if strokes.last() is some(last) {
    before = strokes[..strokes.size - 1]
    retracing_repeats_a_line(before)
    prove (any line in lines_of(before) { stroke_lines(last).has(line) })
      == any stroke in before { overlap(stroke, last) }
  }
}

proof fn pen_slides(slid: Stroke, stroke: Stroke, dx: Int, dy: Int) {
  require is_slid(slid, stroke, dx, dy)
  claim every n in 0..=stroke.moves.size {
    pen_after(slid, n) == Spot { x: pen_after(stroke, n).x + dx, y: pen_after(stroke, n).y + dy }
  }

  claim stroke_spots(slid)
    == stroke_spots(stroke).map(spot => Spot { x: spot.x + dx, y: spot.y + dy })
}

spec fn slid_line(line: Line, dx: Int, dy: Int) -> Line {
  Line {
    first: Spot { x: line.first.x + dx, y: line.first.y + dy },
    last: Spot { x: line.last.x + dx, y: line.last.y + dy },
  }
}

proof fn lines_slide(slid: Stroke, stroke: Stroke, dx: Int, dy: Int) {
  require is_slid(slid, stroke, dx, dy)
  claim stroke_lines(slid) == stroke_lines(stroke).map(line => slid_line(line, dx, dy))

  pen_slides(slid, stroke, dx, dy)
}

// Strokes that are slid together meet and overlap just as they did.
pub proof fn sliding_keeps_contacts(slid: [Stroke], strokes: [Stroke], dx: Int, dy: Int) {
  require are_slid(slid, strokes, dx, dy)
  claim if never_retrace(strokes) { never_retrace(slid) }
  claim every i, a in strokes {
    every j, b in strokes { meet(slid[i], slid[j]) == meet(a, b) }
  }

  prove every i, a in strokes {
    all_differ(stroke_lines(slid[i])) == all_differ(stroke_lines(a))
  }

  prove every i, a in strokes {
    every j, b in strokes { overlap(slid[i], slid[j]) == overlap(a, b) }
  } by {
    lines_slide(slid[i], a, dx, dy)
    lines_slide(slid[j], b, dx, dy)
  }

  prove every i, a in strokes {
    every j, b in strokes { meet(slid[i], slid[j]) == meet(a, b) }
  } by {
    pen_slides(slid[i], a, dx, dy)
    pen_slides(slid[j], b, dx, dy)
  }
}

// The smallest box around the strokes.
pub spec fn is_box_around(box: Bounds, strokes: [Stroke]) -> Bool {
  spots = spots_of(strokes)
  (every spot in spots {
    box.left <= spot.x <= box.right and box.top <= spot.y <= box.bottom
  })
    and (any spot in spots { spot.x == box.left })
    and (any spot in spots { spot.x == box.right })
    and (any spot in spots { spot.y == box.top })
    and (any spot in spots { spot.y == box.bottom })
}

pub proof fn box_decides_fit(
  slid: [Stroke],
  strokes: [Stroke],
  dx: Int,
  dy: Int,
  box: Bounds,
  grid: Grid,
) {
  require are_slid(slid, strokes, dx, dy), is_box_around(box, strokes)
  claim all_stay_on(slid, grid) == box.fits_at(dx, dy, grid)

  prove every i, stroke in strokes {
    stays_on(slid[i], grid) == every spot in stroke_spots(stroke) {
      is_anchor(Spot { x: spot.x + dx, y: spot.y + dy }, grid)
    }
  } by {
    pen_slides(slid[i], stroke, dx, dy)
  }
}
