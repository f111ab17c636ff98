// Times giving an alphabet many shapes, one at a time.
import alphabets { Alphabet, Grid, Point, Shape, Stroke, Style }
import random
import alphabets/stock

fn plain() -> Alphabet {
  var rng = random.new(1)
  Alphabet.new(Style { grid: Grid { columns: 3, rows: 3 }, strokes: stock.square }, edit rng)
}

fn ell(name: Str) -> Shape {
  stroke = Stroke { start: Point { x: 0, y: 0 }, moves: [:down, :down, :right] }
  Shape { name, kind: :letter(1), strokes: [stroke] }
}

fn is_refused(edit alphabet: Alphabet, shape: Shape) -> Bool {
  _ = alphabet.avoid([shape]) catch _ { return true }
  false
}

// 20,000 take under 10 seconds, and make the alphabet that one list does.
fn check_one_at_a_time() {
  shapes = List.filled_by(20_000, i => ell("{i}"))
  var at_once = plain(), singly = plain()
  _ = at_once.avoid(shapes)
  started = Clock.monotonic()
  for shape in shapes {
    _ = singly.avoid([shape])
    if Clock.monotonic() - started >= 10s { panic("10 s weren't enough to give 20,000 shapes") }
  }

  var loaded = Alphabet.from_json(singly.to_json())
  if not (is_refused(edit singly, ell("0")) and is_refused(edit loaded, ell("0"))) {
    panic("a name was taken twice")
  }

  if singly != at_once or loaded != at_once { panic("one list makes another alphabet") }
}

fn main() { check_one_at_a_time() }
