// Times growing and regrowing, among many characters and with both ready-made lists.
import alphabets { Alphabet, Grid, Style, Symbol }
import random
import alphabets/stock
import ../demo/main { styles }

// They're named "0", "1" and so on, and each is more frequent than the one before.
fn ranked(count: Size) -> List<Symbol> {
  List.filled_by(count, i => Symbol { name: "{i}", frequency: F64(i) })
}

fn check_time(job: Str, started: MonotonicTime, limit: Duration) {
  took = Clock.monotonic() - started
  if took >= limit { panic("{job} took {took}, and has to take under {limit}") }
}

fn check_many_characters() {
  grid = Grid { columns: 5, rows: 5 }
  style = Style { grid, strokes: stock.square, min_distance: 3, mirrors: [:left_right] }
  started = Clock.monotonic()
  var rng = random.new(1), alphabet = Alphabet.new(style, edit rng)
  shortfalls = alphabet.extend(ranked(3000), edit rng)
  if alphabet.characters.size != 3000 or not shortfalls.is_empty() {
    panic("{alphabet.characters.size} characters, {shortfalls.size} shortfalls")
  }

  asked = Clock.monotonic()
  if not alphabet.regrow("1500", edit rng) { panic("regrowing one of 3,000 found nothing") }
  check_time("regrowing one of 3,000", asked, 100ms)
  check_time("growing 3,000 characters", started, 30s)
}

// Seal is the slowest of the demo's styles.
fn check_both_lists() {
  (_, seal) = styles().first_where(((title, _)) => title == "Seal") else panic("no Seal")
  started = Clock.monotonic()
  var rng = random.new(1), alphabet = Alphabet.new(seal, edit rng)
  _ = alphabet.avoid(stock.latin_letters + stock.signs)
  _ = alphabet.extend(ranked(26), edit rng)
  if not alphabet.clashes().is_empty() { panic("Seal has a clash") }
  check_time("growing 26 letters in Seal", started, 500ms)

  for i in 0..26 {
    asked = Clock.monotonic()
    _ = alphabet.regrow("{i}", edit rng)
    check_time("regrowing a letter in Seal", asked, 100ms)
  }
}

fn main() {
  check_many_characters()
  check_both_lists()
}
