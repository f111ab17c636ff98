#!/bin/sh
# Proves and runs the README's examples in a project of their own. A claim can pass here and still
# stop a user's release, as a `proved require` on a `pub` function may.
set -eu

package=$PWD
work=$(mktemp -d)
trap 'rm -rf "$work"' EXIT

stet new "$work/user" tool empty
cd "$work/user"
stet add "$package" local/alphabets

run_example() {
  awk -v wanted="$1" '/^```$/ { on = 0 } on; /^```stet/ { on = ++seen == wanted }' \
    "$package/README.md" > src/main.stet
  stet needs src/main.stet --fix
  stet prove
  stet run src/main.stet > "$work/printed"
}

# The first prints just what the README shows, and draws its three characters.
run_example 1
awk '/^```$/ { on = 0 } on; /^```text/ { on = ++seen == 1 }' "$package/README.md" > "$work/shown"
diff "$work/shown" "$work/printed"
test "$(grep -o '>[a-z]*</text>' alphabet.svg | tr -d '\n')" = ">ka</text>>ri</text>>zho</text>"
cp "$package/tests/earlier/seal_138.json" alphabet.json
run_example 2
test "$(tr '\n' ',' < "$work/printed")" = "mended g,0 clashes,"

# Programs from earlier versions compare alphabets, and build characters and take them apart.
cat > src/main.stet <<'END'
import random
import local/alphabets { Alphabet, Character, Grid, Style, Symbol }
import local/alphabets/stock

fn main() {
  style = Style { grid: Grid { columns: 3, rows: 3 }, strokes: stock.square }
  var rng = random.new(7), alphabet = Alphabet.new(style, edit rng)
  _ = alphabet.extend([Symbol { name: "ka", frequency: 1.0 }], edit rng)
  Alphabet { characters, .. } = alphabet
  Character { symbol, strokes, segments, joins } = characters[0]
  Console.print("{Character { symbol, strokes, segments, joins } == characters[0]}")
  Console.print("{Alphabet.from_json(alphabet.to_json()) == alphabet}")
}
END

test "$(stet run src/main.stet | tr '\n' ' ')" = "true true "

# They also build shapes of their own, give them first or late, and regrow what clashes.
cat > src/main.stet <<'END'
import random
import local/alphabets { Alphabet, Grid, Point, Shape, Stroke, Style, Symbol }
import local/alphabets/stock

fn grow(shapes: [Shape], edit rng: random.Rng) -> Alphabet {
  style = Style { grid: Grid { columns: 3, rows: 3 }, strokes: stock.square }
  var alphabet = Alphabet.new(style, edit rng)
  _ = alphabet.avoid(shapes)
  _ = alphabet.extend(["ka", "ri", "zho"].map(name => Symbol { name, frequency: 1.0 }), edit rng)
  alphabet
}

fn main() {
  outline = Stroke { start: Point { x: 0, y: 0 }, moves: [:right, :down, :left, :up] }
  box = Shape { name: "box", kind: :sign, strokes: [outline] }
  both = stock.latin_letters + stock.signs
  var rng = random.new(7)
  Console.print("{grow(both + [box], edit rng).clashes().size} clashes")

  rng = random.new(7)
  var alphabet = grow([], edit rng)
  if not alphabet.regrow("ri", edit rng) { Console.print("kept ri") }
  for name in Set.of(alphabet.avoid(both).map(clash => clash.symbol)) {
    Console.print(if alphabet.regrow(name, edit rng) { "mended {name}" } else { "kept {name}" })
  }

  Console.print("{alphabet.clashes().size} clashes")
}
END

stet needs src/main.stet --fix
stet prove
test "$(stet run src/main.stet | tr '\n' ',')" = "0 clashes,mended ka,mended ri,0 clashes,"
