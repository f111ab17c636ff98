// A slow, plain account of what's in a drawing, and of how far apart two are. It works on the ends
// of each line, and shares no code with the package.
import ./characters { Character }
import ./clashes { Clash }
import ./geometry { Grid, Point }
import ./likeness { Mirror }
import ./shapes { Shape }
import ./strokes { Stroke }

pub type Line = (Point, Point)

pub fn line(a: Point, b: Point) -> Line {
  if (a.x, a.y) < (b.x, b.y) { (a, b) } else { (b, a) }
}

pub fn lines_of(strokes: [Stroke]) -> List<Line> {
  var lines = List<Line>()
  for stroke in strokes {
    var from = stroke.start
    for move in stroke.moves {
      to = Point { x: from.x + move.dx, y: from.y + move.dy }
      lines.push(line(from, to))
      from = to
    }
  }

  lines
}

pub fn is_on_grid(lines: [Line], grid: Grid) -> Bool {
  lines.all(((a, b)) => [a, b].all(end => 0 <= end.x < grid.columns and 0 <= end.y < grid.rows))
}

fn moved(point: Point, mirror: Mirror?, dx: Int, dy: Int) -> Point {
  Point {
    x: dx + if mirror is some(:left_right | :half_turn) { -point.x } else { point.x },
    y: dy + if mirror is some(:top_bottom | :half_turn) { -point.y } else { point.y },
  }
}

fn all_moved(lines: [Line], mirror: Mirror?, dx: Int, dy: Int) -> Set<Line> {
  Set.of(lines.map(((p, q)) => line(moved(p, mirror, dx, dy), moved(q, mirror, dx, dy))))
}

// The least difference when `a` is put in this mirror, and laid over `b` at any offset.
pub fn distance_in(a: [Stroke], b: [Stroke], mirror: Mirror?) -> Int {
  image = all_moved(lines_of(a), mirror, 0, 0).keys()
  still = Set.of(lines_of(b))

  // They share no line unless the offset takes the start of one to the start of another.
  offsets = Set.of(image.flat_map(((p, _)) => still.map(((q, _)) => (q.x - p.x, q.y - p.y))))
  var least = image.size + still.size
  for (dx, dy) in offsets {
    slid = all_moved(image, none, dx, dy)
    extra = slid.count(one => not still.has(one))
    missing = still.count(one => not slid.has(one))
    least = min(least, extra + missing)
  }

  least
}

pub fn distance(a: [Stroke], b: [Stroke], mirrors: [Mirror]) -> Int {
  var least = distance_in(a, b, none)
  for mirror in mirrors { least = min(least, distance_in(a, b, mirror)) }
  least
}

// Whether `whole` has every line of `sign`, when that's put in this mirror and at some offset.
pub fn has_sign_in(whole: [Stroke], sign: [Stroke], mirror: Mirror?) -> Bool {
  image = all_moved(lines_of(sign), mirror, 0, 0).keys()
  still = Set.of(lines_of(whole))
  from = image[0].0
  still.any(((to, _)) => still.has_all(all_moved(image, none, to.x - from.x, to.y - from.y)))
}

// Whether four upright or level arms leave one anchor, run 1 or 2 cells, and all turn the same way.
pub fn has_swastika(strokes: [Stroke]) -> Bool {
  lines = Set.of(lines_of(strokes))
  ways = [(0, -1), (1, 0), (0, 1), (-1, 0)]
  lines.any(((center, _)) => [1, -1].any(turn => ways.all(((dx, dy)) => {
    var tip = center
    for _ in 0..2 {
      next = moved(tip, none, dx, dy)
      if not lines.has(line(tip, next)) { return false }
      if lines.has(line(next, moved(next, none, -dy * turn, dx * turn))) { return true }
      tip = next
    }

    false
  })))
}

pub fn clashes(characters: [Character], shapes: [Shape], mirrors: [Mirror]) -> List<Clash> {
  characters.flat_map(character => shapes.filter_map(shape => clash(character, shape, mirrors)))
}

fn clash(character: Character, shape: Shape, mirrors: [Mirror]) -> Clash? {
  var views: List<Mirror?> = [none]
  for mirror in mirrors { views.push(mirror) }

  named = Clash { symbol: character.symbol.name, shape: shape.name, distance: none, mirror: none }
  match shape.kind {
    :letter(margin) => {
      least = distance(character.strokes, shape.strokes, mirrors)
      if least >= margin { return none }
      at = try views.find_where(
        view => distance_in(character.strokes, shape.strokes, view) == least
      )
      Clash { ..named, distance: least, mirror: views[at] }
    }
    :sign => {
      at = try views.find_where(view => has_sign_in(character.strokes, shape.strokes, view))
      Clash { ..named, mirror: views[at] }
    }
  }
}

pub fn frequent_are_simpler(batch: [Character]) -> Bool {
  sized = batch.map(one => (one.symbol.frequency, lines_of(one.strokes).size))
  sized.all(a => sized.all(b => a.0 <= b.0 or a.1 <= b.1))
}

pub fn has_motif(drawing: [Stroke], motif: [Stroke]) -> Bool {
  drawing.any(stroke => {
    dx = stroke.start.x - motif[0].start.x
    dy = stroke.start.y - motif[0].start.y
    motif.all(part => drawing.has(Stroke { ..part, start: moved(part.start, none, dx, dy) }))
  })
}

// By Euler's count, strokes that are linked end to end take a run for each time that one more
// leaves a point than arrives there, or a single run if they form a loop.
pub fn fewest_runs(strokes: [Stroke]) -> Int {
  var groups = List<Set<Point>>(), surplus = Map<Point, Int>()
  for stroke in strokes {
    end = Point {
      x: stroke.start.x + stroke.moves.sum(move => move.dx),
      y: stroke.start.y + stroke.moves.sum(move => move.dy),
    }

    surplus.get_or_insert(stroke.start, 0) += 1
    surplus.get_or_insert(end, 0) -= 1
    var linked = Set.of([stroke.start, end])
    for group in groups {
      if group.has_any(linked) { linked.add_all(group) }
    }

    groups.retain(group => not group.has_any(linked))
    groups.push(linked)
  }

  groups.sum(group => max(1, group.keys().sum(point => max(0, surplus[point]))))
}
