#!/bin/sh
# Proves and runs the README's examples in a project of their own. A claim can pass here and still
# stop a user's release, as a `proved require` on a `pub` function may.
set -eu

package=$PWD
work=$(mktemp -d)
trap 'rm -rf "$work"' EXIT

stet new "$work/user" tool empty
cd "$work/user"
stet add "$package" local/alphabets

run_example() {
  awk -v wanted="$1" '/^```$/ { on = 0 } on; /^```stet/ { on = ++seen == wanted }' \
    "$package/README.md" > src/main.stet
  stet needs src/main.stet --fix
  stet prove
  stet run src/main.stet > "$work/printed"
}

run_example 1
test "$(cut -d: -f1 "$work/printed" | tr '\n' ' ')" = "ka ri zho "
run_example 2
test "$(cat "$work/printed")" = "0 clashes"
cp "$package/tests/earlier/seal_138.json" alphabet.json
run_example 3
test "$(tr '\n' ',' < "$work/printed")" = "mended g,0 clashes,"
run_example 4
test "$(tr '\n' ',' < "$work/printed")" = "mended ka,mended ri,0 clashes,"

# Programs from earlier versions compare alphabets, and build characters and take them apart.
cat > src/main.stet <<'END'
import random
import local/alphabets { Alphabet, Character, Grid, Style, Symbol }
import local/alphabets/stock

fn main() {
  style = Style { grid: Grid { columns: 3, rows: 3 }, strokes: stock.square }
  var rng = random.new(7), alphabet = Alphabet.new(style, edit rng)
  _ = alphabet.extend([Symbol { name: "ka", frequency: 1.0 }], edit rng)
  Alphabet { characters, .. } = alphabet
  Character { symbol, strokes, segments, joins } = characters[0]
  Console.print("{Character { symbol, strokes, segments, joins } == characters[0]}")
  Console.print("{Alphabet.from_json(alphabet.to_json()) == alphabet}")
}
END

test "$(stet run src/main.stet | tr '\n' ' ')" = "true true "
