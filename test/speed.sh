#!/bin/sh
# Grows 3,000 characters on a 5 by 5 grid, which has to take under half a minute. Then grows 26
# letters with both ready-made lists in Seal, the slowest demo style, in under half a second.
# In both, regrowing a character has to take under a tenth of a second.
set -eu

package=$PWD
work=$(mktemp -d)
trap 'rm -rf "$work"' EXIT

stet new "$work/user" tool empty
cd "$work/user"
stet add "$package" local/alphabets
cat > src/main.stet <<'END'
import random
import local/alphabets { Alphabet, Grid, Style, Symbol }
import local/alphabets/stock

fn main() {
  grid = Grid { columns: 5, rows: 5 }
  style = Style { grid, strokes: stock.square, min_distance: 3, mirrors: [:left_right] }
  batch = List.filled_by(3000, i => Symbol { name: "{i}", frequency: F64(i) })
  var rng = random.new(1), alphabet = Alphabet.new(style, edit rng)
  shortfalls = alphabet.extend(batch, edit rng)
  Console.print("{alphabet.characters.size} characters, {shortfalls.size} shortfalls")
  started = Clock.monotonic()
  is_new = alphabet.regrow("1500", edit rng)
  Console.print("regrown: {is_new}, in time: {Clock.monotonic() - started < 100ms}")
}
END

stet build -o "$work/grow"
started=$(date +%s)
test "$("$work/grow")" = "3000 characters, 0 shortfalls
regrown: true, in time: true"
test $(($(date +%s) - started)) -lt 30

cat > src/main.stet <<'END'
import random
import local/alphabets { Alphabet, Grid, Style, Symbol }
import local/alphabets/stock

fn main() {
  grid = Grid { columns: 4, rows: 4 }
  style = Style { grid, strokes: stock.square, min_distance: 5, mirrors: [:left_right] }
  started = Clock.monotonic()
  var rng = random.new(1), alphabet = Alphabet.new(style, edit rng)
  _ = alphabet.avoid(stock.latin_letters + stock.signs)
  _ = alphabet.extend(List.filled_by(26, i => Symbol { name: "{i}", frequency: F64(i) }), edit rng)
  Console.print("{alphabet.clashes().size} clashes, in time: {Clock.monotonic() - started < 500ms}")

  var slowest = 0ms
  for i in 0..26 {
    asked = Clock.monotonic()
    _ = alphabet.regrow("{i}", edit rng)
    slowest = max(slowest, Clock.monotonic() - asked)
  }

  Console.print("regrowing in time: {slowest < 100ms}")
}
END

stet build -o "$work/avoid"
test "$("$work/avoid")" = "0 clashes, in time: true
regrowing in time: true"
