// The Latin capitals, the digits, and small b, d, h and q, as they might be drawn on a grid.
import ./geometry { Point }
import ./shapes { Shape }
import ./strokes { Move, Stroke, bounds_of }

// The lines of a block letter, as on a clock's display. Its waist divides upper from lower.
type Bar =
  | top
  | waist
  | bottom
  | left
  | upper_left
  | lower_left
  | right
  | upper_right
  | lower_right
  | center
  | upper_center
  | lower_center
  | left_waist
  | right_waist

const block_letters: List<(Text, List<Bar>)> = [
  ("A", [:left, :top, :waist, :right]),
  ("C", [:left, :top, :bottom]),
  ("E", [:left, :top, :waist, :bottom]),
  ("E", [:left, :top, :left_waist, :bottom]),
  ("F", [:left, :top, :waist]),
  ("F", [:left, :top, :left_waist]),
  ("G", [:left, :top, :bottom, :lower_right]),
  ("G", [:left, :top, :bottom, :lower_right, :right_waist]),
  ("H", [:left, :waist, :right]),
  ("I", [:left]),
  ("I", [:top, :center, :bottom]),
  ("J", [:right, :bottom]),
  ("J", [:right, :bottom, :lower_left]),
  ("L", [:left, :bottom]),
  ("M", [:left, :top, :center, :right]),
  ("M", [:left, :top, :upper_center, :right]),
  ("O", [:left, :top, :bottom, :right]),
  ("P", [:left, :top, :upper_right, :waist]),
  ("S", [:top, :upper_left, :waist, :lower_right, :bottom]),
  ("T", [:top, :center]),
  ("U", [:left, :bottom, :right]),
  ("W", [:left, :bottom, :center, :right]),
  ("W", [:left, :bottom, :lower_center, :right]),
  ("Y", [:upper_left, :waist, :upper_right, :lower_center]),
  ("0", [:left, :top, :bottom, :right]),
  ("1", [:left]),
  ("2", [:top, :upper_right, :waist, :lower_left, :bottom]),
  ("3", [:top, :waist, :bottom, :right]),
  ("4", [:upper_left, :waist, :right]),
  ("5", [:top, :upper_left, :waist, :lower_right, :bottom]),
  ("6", [:top, :left, :waist, :lower_right, :bottom]),
  ("7", [:top, :right]),
  ("8", [:left, :top, :waist, :bottom, :right]),
  ("9", [:top, :upper_left, :waist, :right, :bottom]),
  ("b", [:left, :waist, :lower_right, :bottom]),
  ("d", [:right, :waist, :lower_left, :bottom]),
  ("h", [:left, :waist, :lower_right]),
  ("q", [:top, :upper_left, :waist, :right]),
]

// These need a diagonal or a curve, and come in just the size that's drawn here.
const slanted_letters: List<(Text, List<Stroke>)> = [
  (
    "B",
    [path(0, 2, [:up, :up, :right, :down_right, :down_left, :left]), path(0, 1, [:right, :right])],
  ),
  ("B", [path(0, 4, [:up, :up, :up, :up, :down_right, :down_left, :down_right, :down_left])]),
  ("D", [path(0, 2, [:up, :up, :down_right, :down_left])]),
  ("D", [path(0, 2, [:up, :up, :right, :down_right, :down_left, :left])]),
  ("K", [path(0, 0, [:down, :down]), path(1, 0, [:down_left, :down_right])]),
  ("M", [path(0, 2, [:up, :up, :down_right, :up_right, :down, :down])]),
  ("N", [path(0, 2, [:up, :up, :down_right, :down_right, :up, :up])]),
  ("Q", [path(2, 2, [:left, :left, :up, :up, :right, :right, :down, :down, :up_left])]),
  ("R", [path(0, 2, [:up, :up, :right, :down, :left, :down_right])]),
  ("V", [path(0, 0, [:down_right, :up_right])]),
  ("V", [path(0, 0, [:down, :down_right, :up_right, :up])]),
  ("W", [path(0, 0, [:down, :down, :up_right, :down_right, :up, :up])]),
  ("X", [path(0, 0, [:down_right, :down_right]), path(2, 0, [:down_left, :down_left])]),
  ("Y", [path(0, 0, [:down_right, :up_right]), path(1, 1, [:down])]),
  ("Z", [path(0, 0, [:right, :right, :down_left, :down_left, :right, :right])]),
]

fn path(x: Int, y: Int, take moves: List<Move>) -> Stroke {
  Stroke { start: Point { x, y }, moves }
}

// Each form is named for its letter and its size in cells, as in "E 2x3". Any other form of that
// letter and size is numbered, as in "E 2x3 #2". Saved files have these names, so a new form goes
// after the others of its letter.
pub fn latin_forms() -> List<Shape> {
  blocks = block_letters.flat_map(((letter, bars)) => block_forms(bars).map(form => (letter, form)))
  var shapes = List<Shape>(), counts = Map<Text, Int>()
  for (letter, strokes) in blocks + slanted_letters {
    bounds = bounds_of(strokes)
    plain = "{letter} {bounds.right - bounds.left}x{bounds.bottom - bounds.top}"
    counts.increment(plain)
    name = if counts[plain] == 1 { plain } else { "{plain} #{counts[plain]}" }
    shapes.push(Shape { name, kind: :letter(1), strokes })
  }

  shapes
}

data Frame { width: Size, height: Size, waist: Size }

// Draws a block letter in each size that has room for it, with its waist at each height.
fn block_forms(bars: [Bar]) -> List<List<Stroke>> {
  needs_center =
    bars.any(bar => bar is :center | :upper_center | :lower_center | :left_waist | :right_waist)
  var forms = List<List<Stroke>>()
  for width in (if needs_center { 2 } else { 1 })..=2 {
    for height in 2..=3 {
      for waist in 1..height {
        forms.push_unique(bars.map(bar => bar_stroke(bar, Frame { width, height, waist })))
      }
    }
  }

  forms
}

fn bar_stroke(bar: Bar, frame: Frame) -> Stroke {
  Frame { width, height, waist } = frame
  center = width / 2
  match bar {
    :top => level(0, 0, width)
    :waist => level(waist, 0, width)
    :bottom => level(height, 0, width)
    :left => upright(0, 0, height)
    :upper_left => upright(0, 0, waist)
    :lower_left => upright(0, waist, height)
    :right => upright(width, 0, height)
    :upper_right => upright(width, 0, waist)
    :lower_right => upright(width, waist, height)
    :center => upright(center, 0, height)
    :upper_center => upright(center, 0, waist)
    :lower_center => upright(center, waist, height)
    :left_waist => level(waist, 0, center)
    :right_waist => level(waist, center, width)
  }
}

fn level(y: Int, left: Int, right: Int) -> Stroke {
  path(left, y, List.filled(right - left, :right))
}

fn upright(x: Int, top: Int, bottom: Int) -> Stroke {
  path(x, top, List.filled(bottom - top, :down))
}
