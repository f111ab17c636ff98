// The real letters and unwanted signs that an alphabet is to avoid.
import ./draft { largest_grid }
import ./drawing { never_retrace, retracing_repeats_a_line }
import ./geometry { Grid }
import ./hand_drawn { is_drawing }
import ./likeness { Mirror, Outline }
import ./lines { lines_of }
import ./rules { is_clean }
import ./strokes { Stroke, segments_of }

pub type Margin = Int where it >= 1

// A character clashes with a letter if their distance is less than the margin, and with a sign if
// it has all of the sign's segments.
pub type ShapeKind = letter(margin: Margin) | sign

// The strokes may be anywhere on the largest grid, and needn't suit the style or hold together.
pub data Shape { name: Text, kind: ShapeKind, strokes: List<Stroke> }

// The shape has to have passed `check_shapes`.
pub fn outline_of(shape: Shape, mirrors: [Mirror]) -> Outline {
  claim if never_retrace(shape.strokes) { result.shows(lines_of(shape.strokes), mirrors) }

  proof retracing_repeats_a_line(shape.strokes)
  Outline.of(segments_of(shape.strokes), mirrors)
}

// Each case holds the name of the shape.
pub type ShapeError = bad_strokes(Text) | repeated(Text)

pub ShapeError is Shown {
  fn text(self) -> LogLine {
    match self {
      :bad_strokes(name) =>
        "the strokes of the shape {name} are empty, off the 16 by 16 grid or drawn twice"
      :repeated(name) => "the alphabet would have two shapes named {name}"
    }
  }
}

// `taken` has the names of the shapes that these are to join.
pub fn check_shapes(shapes: [Shape], taken: Set<Text>) fails ShapeError {
  claim fails
    == not (are_valid_shapes(shapes) and every shape in shapes { not taken.has(shape.name) })

  var names = Set<Text>()
  for Shape { name, strokes, .. } in shapes {
    if not is_drawing(strokes, largest_grid) { fail :bad_strokes(name) }
    if taken.has(name) or not names.add(name) { fail :repeated(name) }
  }
}

pub fn add_names(edit names: Set<Text>, shapes: [Shape]) {
  claim if are_valid_shapes(shapes) and every shape in shapes { not (old names).has(shape.name) } {
    names.keys() == (old names).keys() + shapes.map(shape => shape.name)
  }

  for shape in shapes { names.add(shape.name) }
}

pub spec fn are_valid_shapes(shapes: [Shape]) -> Bool {
  every j, shape in shapes {
    not shape.strokes.is_empty()
      and is_clean(shape.strokes, Grid { columns: 16, rows: 16 })
      and every i in 0..j { shapes[i].name != shape.name }
  }
}
