// Files that were saved by the version that had 183 ready-made shapes, and no batch numbers.
import random
import ../alphabets { Alphabet }
import ../src/model
import ../stock

// English in Seal from seed 138, with both lists given first.
const seal: [u8] = embed "earlier/seal_138.json"

// English in Temple from seed 1. The 13 commonest letters are one batch, and the rest are another.
const two_batches: [u8] = embed "earlier/temple_two_batches.json"

fn load(file: [u8]) -> Alphabet { Alphabet.from_json(file.utf8_lossy()) }

test "a file keeps just the shapes that it has, and each is still a ready-made one" {
  alphabet = load(seal)
  expect alphabet.to_json().bytes == seal.trim()
  expect alphabet.shapes.size == 183 and alphabet.clashes().is_empty()
  ready_made = stock.latin_letters + stock.signs
  expect alphabet.shapes.all(shape => ready_made.has(shape))
}

test "the newer shapes find the swastika in an earlier file, and regrowing mends it" {
  var alphabet = load(seal), rng = random.new(each(1..=5))
  missing = (stock.latin_letters + stock.signs).filter(shape => not alphabet.shapes.has(shape))

  // Seal has a mirror, so it's found turning each way.
  expect alphabet.avoid(missing).map(clash => (clash.symbol, clash.shape))
    == [("g", "right-facing swastika 1121"), ("g", "left-facing swastika 1121")]
  expect alphabet.regrow("g", edit rng) and alphabet.clashes().is_empty()
  expect not alphabet.characters.any(one => model.has_swastika(one.strokes))
}

test "regrowing every character of an earlier file leaves each of its batches in order" {
  var alphabet = load(two_batches), rng = random.new(each(1..=5)), count = 0
  expect alphabet.to_json().bytes == two_batches.trim()
  for one in copy alphabet.characters {
    if alphabet.regrow(one.symbol.name, edit rng) { count += 1 }
  }

  expect count >= 20
  expect model.frequent_are_simpler(alphabet.characters[..13])
  expect model.frequent_are_simpler(alphabet.characters[13..])
}
