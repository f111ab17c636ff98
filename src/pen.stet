// Puts a character's strokes in order for a pen, and finds its joining points.
import ./drawing { all_differ }
import ./geometry { Point }
import ./lines { Spot, spots_of }
import ./strokes { Stroke, points_of }
import ./style { Style, habit_stroke, habit_strokes, habits_are_the_same, has_every_habit }

// Strokes that each start where the one before ended, so that the pen stays down. It's never empty.
type Run = List<Stroke>

// The habits come first, as guides for the rest. But a headline comes last, as in Devanagari.
pub fn in_pen_order(strokes: [Stroke], style: Style) -> List<Stroke> {
  claim if has_every_habit(strokes, style) and all_differ(strokes) {
    is_permutation(result, strokes)
  }

  habits = habit_strokes(style)
  headline = habit_stroke(style, :headline)
  var ordered = habits.filter(stroke => stroke != headline)
  ordered.append(in_runs(strokes.filter(stroke => not habits.has(stroke)), style))
  if habits.has(headline) { ordered.push(headline) }
  proof if has_every_habit(strokes, style) and all_differ(strokes) {
    habits_are_the_same(habits, strokes, style)
    prove every stroke in ordered + strokes {
      ordered.count_of(stroke) == strokes.count_of(stroke)
    } by {
      is_counted_once(habits, stroke)
    }
  }

  ordered
}

proof fn is_counted_once(strokes: [Stroke], stroke: Stroke) {
  require all_differ(strokes)
  claim strokes.count_of(stroke) == Int(strokes.has(stroke))
}

fn in_runs(strokes: [Stroke], style: Style) -> List<Stroke> {
  claim every stroke: Stroke { result.count_of(stroke) == strokes.count_of(stroke) }

  var runs = fewest_runs(strokes), ordered = List<Stroke>()
  runs.sort_by(run => writing_order(run[0].start, style))
  for done, run in runs {
    invariant every stroke: Stroke {
      ordered.count_of(stroke) == times_drawn(stroke, runs[..done])
    }

    ordered.extend(run)
  }

  ordered
}

spec fn times_drawn(stroke: Stroke, runs: [Run]) -> Int { runs.sum(run => run.count_of(stroke)) }

fn writing_order(point: Point, style: Style) -> (Int, Int) {
  match style.direction {
    :left_to_right => (point.x, point.y)
    :right_to_left => (-point.x, point.y)
    :top_to_bottom => (point.y, point.x)
  }
}

// This is Hierholzer's algorithm. A run has to start wherever more strokes leave than arrive. The
// strokes left over form loops, and a loop can be drawn in the middle of any run that it meets.
fn fewest_runs(take strokes: List<Stroke>) -> List<Run> {
  claim every one: Stroke { times_drawn(one, result) == (old strokes).count_of(one) }

  var runs = List<Run>()
  while strokes.find_where(stroke => more_leave(strokes, stroke.start)) is some(first) {
    start = strokes[first].start
    runs.push(follow(edit strokes, start))
  }

  for edit run in runs { run = with_loops(run, edit strokes) }

  while not strokes.is_empty() {
    invariant add_up_to(runs, strokes, old strokes)

    start = strokes[0].start
    run = follow(edit strokes, start)
    runs.push(with_loops(run, edit strokes))
  }

  runs
}

spec fn add_up_to(runs: [Run], undrawn: [Stroke], all: [Stroke]) -> Bool {
  every one: Stroke {
    times_drawn(one, runs) + undrawn.count_of(one) == all.count_of(one)
  }
}

fn more_leave(strokes: [Stroke], point: Point) -> Bool {
  strokes.count(stroke => stroke.start == point) > strokes.count(stroke => stroke.end() == point)
}

// Takes strokes out of `undrawn` for as long as one starts where the pen is.
fn follow(edit undrawn: List<Stroke>, start: Point) -> List<Stroke> {
  claim every one: Stroke {
    result.count_of(one) + undrawn.count_of(one) == (old undrawn).count_of(one)
  }

  var drawn = List<Stroke>(), at = start
  while undrawn.find_where(stroke => stroke.start == at) is some(next) {
    at = undrawn[next].end()
    drawn.push(undrawn.remove(next))
  }

  drawn
}

// Takes in each loop that meets the run, and each loop that meets one of those.
fn with_loops(run: [Stroke], edit loops: List<Stroke>) -> Run {
  claim every one: Stroke {
    result.count_of(one) + loops.count_of(one) == run.count_of(one) + (old loops).count_of(one)
  }

  var drawn = List<Stroke>(), waiting = follow(edit loops, run[0].start) + run
  while not waiting.is_empty() {
    invariant every one: Stroke {
      drawn.count_of(one) + waiting.count_of(one) + loops.count_of(one)
        == run.count_of(one) + (old loops).count_of(one)
    }

    stroke = waiting.remove(0)
    waiting = follow(edit loops, stroke.end()) + waiting
    drawn.push(stroke)
  }

  drawn
}

// `entry` and `exit` are the anchors that join a character to the one before and the one after.
// `junctions` are those where two or more of its own strokes meet, in writing order.
pub data Joins { entry: Point, exit: Point, junctions: List<Point> }

// The pen passes both the entry and the exit.
pub spec fn Joins.touch(self, strokes: [Stroke]) -> Bool {
  spots_of(strokes).has(Spot { x: @entry.x, y: @entry.y })
    and spots_of(strokes).has(Spot { x: @exit.x, y: @exit.y })
}

pub fn joins_of(strokes: [Stroke], style: Style) -> Joins {
  claim result.touch(strokes)

  var stroke_counts = Map<Point, Int>()
  for stroke in strokes {
    for point in Set.of(stroke.points()) { stroke_counts.increment(point) }
  }

  junctions = stroke_counts.filter_map((point, count) => if count > 1 { point } else { none })
  points = points_of(strokes)
  var entry = points.min_by(point => writing_order(point, style)) else panic("no strokes")
  var exit = points.max_by(point => writing_order(point, style)) else panic("no strokes")

  // A character that was redrawn by hand may not reach the ends of the habit.
  if joining_habit(style) is some(habit) {
    if points.has(habit.start) { entry = habit.start }
    if points.has(habit.end()) { exit = habit.end() }
  }

  Joins { entry, exit, junctions: junctions.sorted_by(point => writing_order(point, style)) }
}

// Characters join by the first habit that runs along the line of writing. It's drawn that way too.
pub fn joining_habit(style: Style) -> Stroke? {
  runs_down = style.direction == :top_to_bottom
  habit_strokes(style).first_where(stroke => stroke.moves.has(:down) == runs_down)
}
