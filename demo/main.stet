// Prints a web page that shows four invented scripts. A number as its argument gives four others.
import alphabets { Alphabet, Grid, Style, Symbol }
import random
import alphabets/stock
import alphabets/svg

// How often each of a to z comes up in English, in percent.
const english = [
  8.2, 1.5, 2.8, 4.3, 12.7, 2.2, 2.0, 6.1, 7.0, 0.15, 0.77, 4.0, 2.4,
  6.7, 7.5, 1.9, 0.1, 6.0, 6.3, 9.1, 2.8, 0.98, 2.4, 0.15, 2.0, 0.07,
]

const sentence = "here the old road meets the sea"

pub fn styles() -> List<(Text, Style)> {
  tall = Grid { columns: 3, rows: 4 }
  base = Style { grid: tall, strokes: stock.rounded, min_distance: 3, mirrors: [:left_right] }
  [
    ("Temple", Style { ..base, habits: [:headline] }),
    ("River", Style { ..base, direction: :right_to_left }),
    ("Standing stone", Style { ..base, strokes: stock.carved, habits: [:stem(1)] }),
    (
      "Seal",
      Style { ..base, grid: Grid { columns: 4, rows: 4 }, strokes: stock.square, min_distance: 5 },
    ),
  ]
}

pub fn letters() -> List<Symbol> {
  List.filled_by(english.size, i => {
    Symbol { name: "{Char(u8('a') + u8(i))}", frequency: english[i] }
  })
}

fn specimen(title: Str, style: Style, edit rng: random.Rng) -> Text {
  var alphabet = Alphabet.new(style, edit rng)
  _ = alphabet.avoid(stock.latin_letters + stock.signs)
  shortfalls = alphabet.extend(letters(), edit rng)
  closest = alphabet.most_similar(4).map(pair => "{pair.first} and {pair.second} ({pair.distance})")
  words = sentence.words().map(word => word.char_list().map(letter => "{letter}"))
  """
    <h2>{title}</h2>
    <div>{svg.chart(alphabet, 26)}</div>
    <div>{svg.writing(alphabet, words)}</div>
    <p>Most alike: {closest.join(", ")}. Shortfalls: {shortfalls.size}.
    Clashes with real letters and signs: {alphabet.clashes().size}.</p>
    """
}

fn main() -> u8 {
  chosen: Int? = match Env.args() {
    [] => 1
    [argument] => argument.to_int()
    else => none
  }

  seed = chosen else {
    Log.line("usage: demo [SEED], where SEED is a whole number")
    return 2
  }

  var rng = random.new(seed)
  sections = styles().map(((title, style)) => specimen(title, style, edit rng))
  page = """
    <!doctype html><meta charset="utf-8"><title>Alphabets that never existed</title>
    <h1>“{sentence}”</h1>
    {sections.join("\n")}
    """

  Console.print(page)
  0
}
