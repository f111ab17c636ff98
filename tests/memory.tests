// A style may come from a saved file, so a short one mustn't be able to fill the memory.
import random
import tasks
import ../alphabets { Alphabet, Grid, Mirror, Move, Style, StyleError, Symbol }

const largest = Grid { columns: 16, rows: 16 }
const modest = tasks.Limits { memory: 16 << 20 }

fn grown(style: Style) -> Alphabet {
  var rng = random.new(1), alphabet = Alphabet.new(style, edit rng)
  _ = alphabet.extend(["a", "b", "c"].map(name => Symbol { name, frequency: 1.0 }), edit rng)
  alphabet
}

test "a mirror that's listed many times costs no more than one" {
  once = Style { grid: largest, strokes: [[:down], [:right]], mirrors: [:left_right] }
  repeated = Style { ..once, mirrors: List.filled(500, Mirror.left_right) }
  expect tasks.isolated(modest, f: () => grown(repeated).characters) == grown(once).characters
}

test "a long stroke that goes over itself is refused without filling the memory" {
  zigzag = List.filled_by(20_000, i => if i % 2 == 0 { Move.down } else { Move.up })
  style = Style { grid: largest, strokes: [zigzag] }
  expect tasks.isolated(modest, f: () => grown(style)) fails StyleError.stroke_retraces(0)
}
