// Every upright swastika whose arms run 1 or 2 cells before they turn. A character that has longer
// hooks has these short ones too.
import ./geometry { Point }
import ./shapes { Shape }
import ./strokes { Move, Stroke }

// The lengths in cells.
data Arms { top: Size, right: Size, bottom: Size, left: Size }

// Each is named for the way that its top arm turns. All but the smallest also give their arms'
// lengths, clockwise from the top, as in "left-facing swastika 1121".
pub fn swastika_forms() -> List<Shape> {
  every_arms().flat_map(arms => {
    Arms { top, right, bottom, left } = arms
    lengths = if top + right + bottom + left == 4 { "" } else { " {top}{right}{bottom}{left}" }
    [
      Shape { name: "right-facing swastika{lengths}", kind: :sign, strokes: right_facing(arms) },
      Shape { name: "left-facing swastika{lengths}", kind: :sign, strokes: left_facing(arms) },
    ]
  })
}

fn every_arms() -> List<Arms> {
  var all = List<Arms>()
  for top in 1..=2 {
    for right in 1..=2 {
      for bottom in 1..=2 {
        for left in 1..=2 { all.push(Arms { top, right, bottom, left }) }
      }
    }
  }

  all
}

fn right_facing(arms: Arms) -> List<Stroke> {
  Arms { top, right, bottom, left } = arms
  [hooked(0, top - 1, :down, :right, left + right), hooked(left + 1, 0, :left, :down, top + bottom)]
}

fn left_facing(arms: Arms) -> List<Stroke> {
  Arms { top, right, bottom, left } = arms
  [
    hooked(left + right, top - 1, :down, :left, left + right),
    hooked(left - 1, 0, :right, :down, top + bottom),
  ]
}

// Draws two opposite arms, from the tip of one's hook to the tip of the other's.
fn hooked(x: Int, y: Int, hook: Move, bar: Move, length: Size) -> Stroke {
  Stroke { start: Point { x, y }, moves: [hook] + List.filled(length, bar) + [hook] }
}
