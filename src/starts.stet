// Where a character may start. Growing a draft never takes a sign out of it, so it starts with as
// few as it can, and the search then adds none.
import ./avoided { Avoided }
import ./draft { Draft, Piece }
import ./growth { Placements }

// The pieces that may be added to the bare habits, by motif, and how many signs each one makes with
// them. A motif with no such piece is left out.
pub data Starts { by_motif: List<Placements>, signs: Int }

pub fn Starts.of(
  habits: Draft,
  motifs: [Placements],
  strokes: [Placements],
  avoided: Avoided,
) -> Starts {
  direct = with_fewest_signs(habits, motifs, avoided)
  if direct.signs == avoided.count_signs(habits, Piece.of([])) { return direct }

  // A bowl that closes into a box against a headline may still hang below it.
  linked = motifs.map(pieces => pieces.map(piece => with_link(piece, habits, strokes, avoided)))
  indirect = with_fewest_signs(habits, linked, avoided)
  if indirect.signs < direct.signs { indirect } else { direct }
}

fn with_fewest_signs(habits: Draft, motifs: [Placements], avoided: Avoided) -> Starts {
  var by_motif = List<Placements>(), fewest = Int.max_value()
  for pieces in motifs {
    var kept = List<Piece>()
    for piece in pieces {
      if not habits.can_add(piece) { continue }
      signs = avoided.count_signs(habits, piece)
      if signs < fewest { (by_motif, kept, fewest) = ([], [], signs) }
      if signs == fewest { kept.push(piece) }
    }

    if not kept.is_empty() { by_motif.push(kept) }
  }

  Starts { by_motif, signs: fewest }
}

// If a motif doesn't meet the habits, this adds the stroke that links them with the fewest signs.
fn with_link(motif: Piece, habits: Draft, strokes: [Placements], avoided: Avoided) -> Piece {
  if habits.can_add(motif) { return motif }
  alone = Draft.of(motif.strokes)
  var best = copy motif, fewest = Int.max_value()
  for links in strokes {
    for link in links {
      if not (habits.can_add(link) and alone.can_add(link)) { continue }
      linked = Piece.of(motif.strokes + link.strokes)
      signs = avoided.count_signs(habits, linked)
      if signs < fewest { (best, fewest) = (linked, signs) }
    }
  }

  best
}
