// A style may come from a saved file, so a short one mustn't be able to fill the memory.
import json
import tasks
import ../alphabets { Alphabet, Grid, Mirror, Move, Shape, Style, StyleError, Symbol }
import ./helpers { equally_frequent, file_of, grown }

const largest = Grid { columns: 16, rows: 16 }
const modest = tasks.Limits { memory: 16 << 20 }

fn abc() -> List<Symbol> { equally_frequent(["a", "b", "c"]) }

test "a mirror that's listed many times costs no more than one" {
  once = Style { grid: largest, strokes: [[:down], [:right]], mirrors: [:left_right] }
  repeated = Style { ..once, mirrors: List.filled(500, Mirror.left_right) }
  expect tasks.isolated(modest, f: () => grown(repeated, abc(), 1).characters)
    == grown(once, abc(), 1).characters
}

test "a long stroke that goes over itself is refused without filling the memory" {
  zigzag = List.filled_by(20_000, i => if i % 2 == 0 { Move.down } else { Move.up })
  style = Style { grid: largest, strokes: [zigzag] }
  expect tasks.isolated(modest, f: () => grown(style, abc(), 1)) fails StyleError.stroke_retraces(0)
}

// The lists in a saved file.
type Part =
  | strokes
  | stroke_moves
  | habits
  | mirrors
  | motifs
  | motif_strokes
  | motif_moves
  | characters
  | character_strokes
  | character_moves
  | shapes
  | shape_strokes
  | shape_moves

fn many<T: Copy + Owned>(items: [T]) -> List<T> { List.filled_by(5000, i => items[i % items.size]) }

test "a file is loaded or refused in modest memory, whichever of its lists is long" {
  set_time_limit(120s)
  style = Style { grid: largest, strokes: [[:down]], habits: [:headline], mirrors: Mirror.all }
  var saved = file_of(grown(style, abc(), 1))
  sign = Shape { name: "sign", kind: :sign, strokes: saved.motifs[0] }
  saved.shapes.push(sign)
  moves = many([Move.down, each(Move.up, Move.down)])
  match each(Part.all) {
    :strokes => saved.style.strokes = many(style.strokes)
    :stroke_moves => saved.style.strokes.push(moves)
    :habits => saved.style.habits = many(style.habits)
    :mirrors => saved.style.mirrors = many(style.mirrors)
    :motifs => saved.motifs = many(saved.motifs)
    :motif_strokes => saved.motifs[0] = many(saved.motifs[0])
    :motif_moves => saved.motifs[0][0].moves = moves
    :characters => saved.characters = many(saved.characters)
    :character_strokes => saved.characters[0].strokes = many(saved.characters[0].strokes)
    :character_moves => saved.characters[0].strokes[0].moves = moves
    :shapes => saved.shapes = List.filled_by(5000, i => Shape { ..sign, name: "{i}" })
    :shape_strokes => saved.shapes[0].strokes = many(sign.strokes)
    :shape_moves => saved.shapes[0].strokes[0].moves = moves
  }

  text = json.encode(saved)
  expect tasks.isolated(modest, f: () => outcome(text)) == outcome(text)
}

fn outcome(text: Str) -> Text {
  Alphabet.from_json(text).to_json() catch e { "{e}" }
}
