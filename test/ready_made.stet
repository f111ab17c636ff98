// Grows English with both ready-made lists, in each demo style and from each of 200 seeds. No
// alphabet may have a clash or a shortfall, or take half a second.
import alphabets { Alphabet }
import random
import alphabets/stock
import ../demo/main { letters, styles }

fn main() -> u8 {
  both = stock.latin_letters + stock.signs
  for (title, style) in styles() {
    for seed in 1..=200 {
      started = Clock.monotonic()
      var rng = random.new(seed), alphabet = Alphabet.new(style, edit rng)
      _ = alphabet.avoid(both)
      shortfalls = alphabet.extend(letters(), edit rng)
      took = Clock.monotonic() - started
      clashes = alphabet.clashes()
      if not (clashes.is_empty() and shortfalls.is_empty() and took < 500ms) {
        Log.line(
          "{title}, seed {seed}: {clashes.size} clashes, {shortfalls.size} shortfalls, {took}"
        )
        return 1
      }
    }
  }

  0
}
