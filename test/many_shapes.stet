// Times giving an alphabet many shapes, one at a time.
import alphabets { Alphabet, Grid, Point, Shape, Stroke, Style }
import random
import alphabets/stock

fn empty_alphabet() -> Alphabet {
  var rng = random.new(1)
  Alphabet.new(Style { grid: Grid { columns: 3, rows: 3 }, strokes: stock.square }, edit rng)
}

fn ell(name: Str) -> Shape {
  stroke = Stroke { start: Point { x: 0, y: 0 }, moves: [:down, :down, :right] }
  Shape { name, kind: :letter(1), strokes: [stroke] }
}

fn is_refused(edit alphabet: Alphabet, shape: Shape) -> Bool {
  _ = alphabet.avoid([shape]) catch _ { return true }
  false
}

// 20,000 take under 10 seconds, and make the alphabet that one list does.
fn check_one_at_a_time() {
  shapes = List.filled_by(20_000, i => ell("{i}"))
  var at_once = empty_alphabet(), singly = empty_alphabet()
  _ = at_once.avoid(shapes)
  started = Clock.monotonic()
  for shape in shapes {
    _ = singly.avoid([shape])
    if Clock.monotonic() - started >= 10s { panic("10 s weren't enough to give 20,000 shapes") }
  }

  var loaded = Alphabet.from_json(singly.to_json())
  if not (is_refused(edit singly, ell("0")) and is_refused(edit loaded, ell("0"))) {
    panic("a name was taken twice")
  }

  if singly != at_once or loaded != at_once { panic("one list makes another alphabet") }
}

// Times 3,000 calls, of which a third are taken, a third repeat a name and a third are badly drawn.
// It stops early once they've taken `limit`.
fn time_calls(take alphabet: Alphabet, limit: Duration) -> Duration {
  started = Clock.monotonic()
  for i in 0..1000 {
    shape = ell("new {i}")
    bad = Shape { ..ell("bad"), strokes: [] }
    if [shape, shape, bad].map(one => is_refused(edit alphabet, one)) != [false, true, true] {
      panic("the wrong shapes were refused")
    }

    if Clock.monotonic() - started >= limit { break }
  }

  Clock.monotonic() - started
}

// No call does work for each shape that's already there. Even a quick look at each would be too
// slow.
fn check_earlier_shapes_cost_nothing() {
  var crowded = empty_alphabet()
  _ = crowded.avoid(List.filled_by(200_000, i => ell("{i}")))
  limit = time_calls(empty_alphabet(), 10s) * 5 + 250ms
  if time_calls(crowded, limit) >= limit { panic("giving a shape is slow after 200,000 others") }
}

fn main() {
  check_earlier_shapes_cost_nothing()
  check_one_at_a_time()
}
