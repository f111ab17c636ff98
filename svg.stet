// Draws an alphabet as SVG, to save as a file or to put in a page. It's built as Text, since a
// package that builds an <svg> as Html can only be added with all of its user's rights.

pub module

import unicode
import ./alphabets { Alphabet, Direction, Point, Stroke }
import ./src/geometry { Bounds, Offset }
import ./src/pen { joining_habit }
import ./src/strokes { bounds_of, shifted }

// Lengths are in cells, where a cell is the distance from one anchor to the next.
const pixels_per_cell = 14
const character_gap = 1
const word_gap = 2

pub type Columns = Int where it >= 1
pub type UnknownSymbol = alphabets.UnknownSymbol

// Returns the `d` attribute of a path that draws these strokes in order, measured in cells.
pub fn path_data(strokes: [Stroke]) -> Text { placed_path(strokes, start => "{start.x} {start.y}") }

// `place` gives the coordinates at which to put the pen down, which needn't be whole cells.
fn placed_path(strokes: [Stroke], place: fn(Point) -> Text) -> Text {
  var path = "", pen: Point? = none
  for stroke in strokes {
    if pen != stroke.start { path.add("M{place(stroke.start)}") }
    for move in stroke.moves {
      is_clockwise = (move.bend == :horizontal_first) == (move.dx == move.dy)
      path.add(if move.bend == :straight { "l" } else { "a1 1 0 0 {Int(is_clockwise)} " })
      path.add("{move.dx} {move.dy}")
    }

    pen = stroke.end()
  }

  path
}

// Draws every character, centered over its name. Each column has room for the longest name.
pub fn chart(alphabet: Alphabet, columns: Columns = 13) -> Text {
  grid = alphabet.style.grid
  longest = alphabet.characters.map(character => name_width(character.symbol.name)).max() else 0
  width = max(grid.columns + 1, longest)
  height = grid.rows + 2
  var path = "", labels = List<Text>()
  for index, character in alphabet.characters {
    middle = F64(index % columns * width) + F64(width - 2) / 2.0
    top = index / columns * height

    bounds = bounds_of(character.strokes)
    dx = middle - F64(bounds.left + bounds.right) / 2.0
    path.add(placed_path(character.strokes, start => "{F64(start.x) + dx} {start.y + top}"))

    baseline = F64(top + grid.rows) + 0.3
    labels.push("<text x='{middle}' y='{baseline}'>{escaped(character.symbol.name)}</text>")
  }

  count = max(alphabet.characters.size, 1)
  right = min(count, columns) * width - 2
  bottom = count.ceil_div(columns) * height - 2
  picture(Bounds { left: 0, top: 0, right, bottom }, path, labels)
}

// A font's widths can't be known, so each letter gets a cell, which is more than the font's size.
fn name_width(name: Str) -> Int { unicode.grapheme_count(printable(name)) }

// XML has no way to write most control characters, so they're shown as a replacement character.
fn printable(name: Str) -> Text {
  var shown = ""
  for char in name.chars {
    shown.push_char(if char < ' ' or char is '\u{fffe}' | '\u{ffff}' { '\u{fffd}' } else { char })
  }

  shown
}

fn escaped(name: Str) -> Text {
  var markup = ""
  markup.add_html_escaped(printable(name))
  markup
}

// Draws one line of writing. Each word is a list of symbols' names. If a habit runs along the line,
// as a headline does, it joins up the characters of a word.
pub fn writing(alphabet: Alphabet, words: [List<Text>]) -> Text fails UnknownSymbol {
  direction = alphabet.style.direction
  is_joined = joining_habit(alphabet.style) is not none
  var strokes = List<Stroke>(), along = 0
  for word in words {
    var link: Stroke? = none
    for name in word {
      character = alphabet.get(name) else fail UnknownSymbol { name }
      (offset, length) = position(bounds_of(character.strokes), along, direction)

      // A link may miss if either character was redrawn by hand, and it's then left out.
      if link is some(stroke) and stroke.end() == slid(character.joins.entry, offset) {
        strokes.push(stroke)
      }

      strokes.append(shifted(character.strokes, offset))
      if is_joined {
        link = link_from(slid(character.joins.exit, offset), direction)
      }

      along += length + character_gap
    }

    along += word_gap
  }

  bounds = if strokes.is_empty() {
    Bounds.around([Point { x: 0, y: 0 }])
  } else {
    bounds_of(strokes)
  }

  picture(bounds, path_data(strokes), [])
}

// Returns the offset that starts a character this far along the line, and the length that it takes.
fn position(bounds: Bounds, along: Int, direction: Direction) -> (Offset, Int) {
  match direction {
    :left_to_right => (Offset { dx: along - bounds.left, dy: 0 }, bounds.right - bounds.left)
    :right_to_left => (Offset { dx: -along - bounds.right, dy: 0 }, bounds.right - bounds.left)
    :top_to_bottom => (Offset { dx: 0, dy: along - bounds.top }, bounds.bottom - bounds.top)
  }
}

fn slid(point: Point, offset: Offset) -> Point {
  Point { x: point.x + offset.dx, y: point.y + offset.dy }
}

fn link_from(exit: Point, direction: Direction) -> Stroke {
  Stroke { start: exit, moves: List.filled(character_gap, forward(direction)) }
}

table forward(direction: Direction) -> alphabets.Move {
  :left_to_right => :right
  :right_to_left => :left
  :top_to_bottom => :down
}

// Leaves a margin of one cell around the bounds.
fn picture(bounds: Bounds, path: Str, labels: [Text]) -> Text {
  width = bounds.right - bounds.left + 2
  height = bounds.bottom - bounds.top + 2
  """
    <svg xmlns="http://www.w3.org/2000/svg" viewBox="{bounds.left - 1} {bounds.top - 1} {width} {height}"
      width="{width * pixels_per_cell}" height="{height * pixels_per_cell}">
    <path d="{path}" fill="none" stroke="currentColor" stroke-width="0.2"
      stroke-linecap="round" stroke-linejoin="round"/>
    <g font-family="sans-serif" font-size="0.9" text-anchor="middle" fill="gray">{labels.join("")}</g>
    </svg>
    """
}
