// Rules that span several calls. Each function makes the real calls, and is proved for all inputs.
import random { Rng }
import ./alphabets { Alphabet, Symbol }

// What's saved is never refused, and loads as just the alphabet that it was.
pub fn save_and_load(alphabet: Alphabet) -> Alphabet {
  claim succeeds and identical(result, alphabet)

  Alphabet.from_json(alphabet.to_json())
}

// So extending it in a later run never alters the characters or the shapes that it had.
pub fn extend_in_later_run(alphabet: Alphabet, batch: [Symbol], edit rng: Rng) -> Alphabet {
  spec kept = alphabet.characters.size

  claim if succeeds {
    result.characters.size == kept + batch.size
      and identical(result.characters[..kept], alphabet.characters)
      and result.shapes == alphabet.shapes
  }

  var loaded = save_and_load(alphabet)
  _ = loaded.extend(batch, edit rng)
  loaded
}
