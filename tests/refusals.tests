// What each refusal says.
import random
import ../alphabets { Alphabet, Style, Symbol }
import ../src/saving { Saved }
import ./helpers { equally_frequent, file_of, grown, load, plain }

fn refusal_of_style(style: Style) -> Text {
  var rng = random.new(1)
  _ = Alphabet.new(style, edit rng) catch e { return "{e}" }
  "accepted"
}

test "a style's refusal names the habit or the stroke" {
  expect refusal_of_style(Style { ..plain(), habits: [:stem(3)] })
    == "the habit stem(3) is off the grid"
  expect refusal_of_style(Style { ..plain(), strokes: [[:down], []] }) == "stroke 1 has no moves"
  expect refusal_of_style(Style { ..plain(), strokes: [[:down, :up]] })
    == "stroke 0 draws a segment twice"
  expect refusal_of_style(Style { ..plain(), strokes: [] })
    == "no stroke fits on the grid and meets the habits without retracing them"
}

fn just_a() -> Alphabet { grown(plain(), equally_frequent(["a"]), 1) }

fn refusal_of_symbol(name: Str, frequency: F64) -> Text {
  var alphabet = just_a(), rng = random.new(1)
  _ = alphabet.extend([Symbol { name, frequency }], edit rng) catch e { return "{e}" }
  "accepted"
}

test "a batch's refusal names the symbol" {
  expect refusal_of_symbol("a", 1.0) == `the symbol "a" would be in the alphabet twice`
  expect refusal_of_symbol("b", -1.0) == `the frequency of "b" must be a finite number, 0 or more`
}

test "an unknown symbol's refusal names it" {
  var alphabet = just_a(), rng = random.new(1)
  said = ("{alphabet.regrow("b", edit rng)}") catch e { "{e}" }
  expect said == `the alphabet has no symbol "b"`
}

fn refusal_of_file(file: Saved) -> Text {
  _ = load(file) catch e { return "{e}" }
  "accepted"
}

test "a file's refusal names the motif or the character" {
  var file = file_of(just_a())
  expect refusal_of_file(Saved { ..file, motifs: [] }) == "the alphabet has no motifs"
  expect refusal_of_file(Saved { ..file, motifs: [[]] })
    == "motif 0 can't be drawn in the alphabet's style"
  file.characters[0].strokes = []
  expect refusal_of_file(file) == `the strokes of "a" are empty, off the grid or drawn twice`
}
