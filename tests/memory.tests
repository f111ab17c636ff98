// A style may come from a saved file, so a short one mustn't be able to fill the memory.
import random
import tasks
import ../alphabets { Alphabet, Grid, Mirror, Style, Symbol }

const largest = Grid { columns: 16, rows: 16 }
const modest = tasks.Limits { memory: 16 << 20 }

fn grown(style: Style) -> Alphabet {
  var rng = random.new(1), alphabet = Alphabet.new(style, edit rng)
  _ = alphabet.extend(["a", "b", "c"].map(name => Symbol { name, frequency: 1.0 }), edit rng)
  alphabet
}

test "a mirror that's listed many times costs no more than one" {
  once = Style { grid: largest, strokes: [[:down], [:right]], mirrors: [:left_right] }
  repeated = Style { ..once, mirrors: List.filled(500, Mirror.left_right) }
  expect tasks.isolated(modest, f: () => grown(repeated).characters) == grown(once).characters
}
