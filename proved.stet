// Rules that span several calls. Each function makes the real calls, and is proved for all inputs.
import random { Rng }
import ./alphabets { Alphabet, Clash, Pair, Symbol }
import ./src/batches { batch_stays_in_order, is_one_batch }
import ./src/characters { frequent_are_simpler }

// What's saved is never refused, and loads as just the alphabet that it was.
pub fn save_and_load(alphabet: Alphabet) -> Alphabet {
  claim succeeds and identical(result, alphabet)

  proof maps_go_by_entries()
  Alphabet.from_json(alphabet.to_json())
}

// So extending it in a later run never alters the characters or the shapes that it had.
pub fn extend_in_later_run(alphabet: Alphabet, batch: [Symbol], edit rng: Rng) -> Alphabet {
  spec kept = alphabet.characters.size

  claim if succeeds {
    result.characters.size == kept + batch.size
      and identical(result.characters[..kept], alphabet.characters)
      and result.shapes == alphabet.shapes
  }

  var loaded = save_and_load(alphabet)
  _ = loaded.extend(batch, edit rng)
  loaded
}

// A character that has just been regrown is in neither report.
pub fn regrow_and_report(
  edit alphabet: Alphabet,
  name: Str,
  edit rng: Rng,
) -> (List<Pair>, List<Clash>)? {
  claim if succeeds and result is some((shortfalls, clashes)) {
    (every pair in shortfalls { pair.first != name and pair.second != name })
      and every clash in clashes { clash.symbol != name }
  }

  if alphabet.regrow(name, edit rng) { (alphabet.shortfalls(), alphabet.clashes()) } else { none }
}

// However often any characters are regrown, a batch's more frequent symbols never get more
// segments.
pub fn extend_and_regrow(
  edit alphabet: Alphabet,
  batch: [Symbol],
  later: [Symbol],
  names: [Text],
  edit rng: Rng,
) {
  spec from = old alphabet.characters.size
  spec to = from + batch.size

  claim if succeeds { frequent_are_simpler(alphabet.characters[from..to]) }

  _ = alphabet.extend(batch, edit rng)
  _ = alphabet.extend(later, edit rng)
  for name in names {
    // The batch keeps its number, and that is what regrowing goes by.
    invariant to <= alphabet.characters.size
      and is_one_batch(alphabet.batch_numbers[from..to])
      and frequent_are_simpler(alphabet.characters[from..to])

    spec before = alphabet.characters
    _ = alphabet.regrow(name, edit rng)
    proof batch_stays_in_order(before, alphabet.characters, alphabet.batch_numbers, from, to)
  }
}
