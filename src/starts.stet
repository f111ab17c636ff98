// Where a character may start. Growing a draft never takes a sign out of it, so it starts with as
// few as it can, and the search then adds none.
import ./avoided { Avoided }
import ./draft { Draft, Piece, Placements }
import ./drawing { can_join }
import ./rules { are_allowed_strokes, has_motif, is_part, more_strokes_keep_motifs, motif_grows }
import ./strokes { Motif }
import ./style { Style }

// The pieces that may be added to the bare habits, by motif, and how many signs each one makes with
// them. A motif with no such piece is left out.
pub data Starts { by_motif: List<Placements>, signs: Int }

pub fn Starts.of(
  habits: Draft,
  motifs: [Placements],
  strokes: [Placements],
  avoided: Avoided,
) -> Starts {
  claim all_join(result.by_motif, habits)
  claim every style: Style {
    every shared: List<Motif> {
      if carry_motifs(motifs, style, shared) and are_allowed_strokes(strokes, style) {
        carry_motifs(result.by_motif, style, shared)
      }
    }
  }

  direct = with_fewest_signs(habits, motifs, avoided)
  if direct.signs == avoided.count_signs(habits, Piece.of([])) { return direct }

  // A bowl that closes into a box against a headline may still hang below it.
  linked = motifs.map(pieces => pieces.map(piece => with_link(piece, habits, strokes, avoided)))
  indirect = with_fewest_signs(habits, linked, avoided)
  if indirect.signs < direct.signs { indirect } else { direct }
}

fn with_fewest_signs(habits: Draft, motifs: [Placements], avoided: Avoided) -> Starts {
  claim all_join(result.by_motif, habits)
  claim every kept in result.by_motif { are_among(kept, motifs) }

  var by_motif = List<Placements>(), fewest = Int.max_value()
  for pieces in motifs {
    invariant all_join(by_motif, habits) and every one in by_motif { are_among(one, motifs) }

    var kept = List<Piece>()
    for piece in pieces {
      invariant are_among(kept, motifs)
        and every one in kept { can_join(habits.strokes, one.strokes) }

      if not habits.can_add(piece) { continue }
      signs = avoided.count_signs(habits, piece)
      if signs < fewest { (by_motif, kept, fewest) = ([], [], signs) }
      if signs == fewest { kept.push(piece) }
    }

    if not kept.is_empty() { by_motif.push(kept) }
  }

  Starts { by_motif, signs: fewest }
}

// If a motif doesn't meet the habits, this adds the stroke that links them with the fewest signs.
fn with_link(motif: Piece, habits: Draft, strokes: [Placements], avoided: Avoided) -> Piece {
  claim stands_in_for(result, motif, strokes)

  if habits.can_add(motif) { return motif }
  alone = Draft.of(motif.strokes)
  var best = copy motif, fewest = Int.max_value()
  for links in strokes {
    for link in links {
      if not (habits.can_add(link) and alone.can_add(link)) { continue }
      linked = Piece.of(copy motif.strokes + link.strokes)
      proof linking_keeps_motif(linked, motif, link, strokes)
      signs = avoided.count_signs(habits, linked)
      if signs < fewest { (best, fewest) = (linked, signs) }
    }
  }

  best
}

// No list is empty, and each piece can be added to the habits.
pub spec fn all_join(choices: [Placements], habits: Draft) -> Bool {
  every pieces in choices {
    not pieces.is_empty() and every piece in pieces { can_join(habits.strokes, piece.strokes) }
  }
}

pub spec fn carry_motifs(choices: [Placements], style: Style, motifs: [Motif]) -> Bool {
  every pieces in choices {
    every piece in pieces { carries_motif(piece, style, motifs) }
  }
}

spec fn carries_motif(piece: Piece, style: Style, motifs: [Motif]) -> Bool {
  is_part(piece.strokes, style) and any motif in motifs { has_motif(piece.strokes, motif) }
}

spec fn are_among(kept: [Piece], choices: [Placements]) -> Bool {
  every piece in kept {
    any pieces in choices {
      any one in pieces { one.strokes == piece.strokes }
    }
  }
}

// In any style that allows these strokes, `linked` carries a motif if `bare` does.
spec fn stands_in_for(linked: Piece, bare: Piece, strokes: [Placements]) -> Bool {
  every style: Style {
    every motifs: List<Motif> {
      if carries_motif(bare, style, motifs) and are_allowed_strokes(strokes, style) {
        carries_motif(linked, style, motifs)
      }
    }
  }
}

proof fn linking_keeps_motif(linked: Piece, bare: Piece, link: Piece, strokes: [Placements]) {
  require linked.strokes == bare.strokes + link.strokes, can_join(bare.strokes, link.strokes)
  require are_among([link], strokes)
  claim stands_in_for(linked, bare, strokes)

  prove every style: Style {
    every motifs: List<Motif> {
      if carries_motif(bare, style, motifs) and are_allowed_strokes(strokes, style) {
        carries_motif(linked, style, motifs)
      }
    }
  } by {
    motif_grows([], bare.strokes, link.strokes, style)
    more_strokes_keep_motifs(linked.strokes, bare.strokes, motifs)
  }
}
