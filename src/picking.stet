// Picks a piece at random, from those that a draft can take.
import random { Rng }
import ./draft { Draft, Piece, Placements }
import ./drawing { can_join }

// Returns false if none of the choices fits anywhere that it's wanted.
pub fn add_one_of(
  edit draft: Draft,
  choices: [Placements],
  edit rng: Rng,
  is_wanted: fn(Draft, Piece) -> Bool,
) -> Bool {
  claim result == any pieces in choices {
    any piece in pieces {
      can_join(old draft.strokes, piece.strokes) and is_wanted(old draft, piece)
    }
  }

  claim if result {
    added = draft.strokes[min(old draft.strokes.size, draft.strokes.size)..]
    draft.strokes == old draft.strokes + added
      and can_join(old draft.strokes, added)
      and any pieces in choices {
        any piece in pieces { piece.strokes == added }
      }
  } else {
    draft.strokes == old draft.strokes
  }

  chosen = pick(choices, edit rng, one => draft.can_add(one), one => is_wanted(draft, one))
    else return false
  draft.add(chosen)
  true
}

// Picks a random stroke or motif at a random position where it fits. It picks which one first,
// since a short one has more positions and would crowd out the others. `is_wanted` may be slow, so
// it's only asked of a piece that has been picked.
pub fn pick(
  choices: [Placements],
  edit rng: Rng,
  fits: fn(Piece) -> Bool,
  is_wanted: fn(Piece) -> Bool,
) -> read Piece? {
  claim if result is some(piece) {
    fits(piece) and is_wanted(piece) and any pieces in choices {
      any one in pieces { identical(one, piece) }
    }
  } else {
    every pieces in choices {
      every piece in pieces { not (fits(piece) and is_wanted(piece)) }
    }
  }

  var untried = List.filled_by(choices.size, index => index)
  while not untried.is_empty() {
    invariant every at, choice in choices {
      untried.has(at) or every piece in choice { not (fits(piece) and is_wanted(piece)) }
    }

    pieces = choices[untried.swap_remove(rng.below(untried.size))]
    var fitting = List<Int>()
    for index, piece in pieces {
      invariant every at in fitting { 0 <= at < index and fits(pieces[at]) }
      invariant every at in 0..index { fitting.has(at) or not fits(pieces[at]) }

      if fits(piece) { fitting.push(index) }
    }

    while not fitting.is_empty() {
      invariant every at in fitting { 0 <= at < pieces.size and fits(pieces[at]) }
      invariant every at, piece in pieces {
        fitting.has(at) or not (fits(piece) and is_wanted(piece))
      }

      index = fitting.swap_remove(rng.below(fitting.size))
      if is_wanted(pieces[index]) { return pieces[index] }
    }
  }

  none
}
