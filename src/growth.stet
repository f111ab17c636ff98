// The search for new characters. It only proposes: the alphabet ranks what it finds by size, and
// measures the shortfalls itself.
import random { Rng }
import ./draft { Draft, Piece, is_placement, placements }
import ./drawing { can_join }
import ./geometry { Offset }
import ./legibility { awkwardness, clutter }
import ./likeness { Outline }
import ./rules { are_valid_motifs, is_part, is_valid_motif, motif_grows }
import ./strokes { Stroke, bounds_of, shifted }
import ./style {
  Style, are_the_habits, habit_strokes, is_valid_style, joining_the_habits, joins_habits,
  positions_of,
}

// Strokes that many characters share, in any position.
pub type Motif = List<Stroke>

const strokes_per_motif = 2
const drafts_per_motif = 8

// A round grows drafts from one motif. If none is distinct, the next round takes the next motif.
const drafts_per_round = 24
const max_rounds = 8

// After its first motif, a draft grows by another one time in this many, and otherwise by a stroke.
const motif_odds = 4

// The positions of one stroke or motif.
type Placements = List<Piece>

fn stroke_placements(style: Style) -> List<Placements> {
  proved require is_valid_style(style)
  claim are_allowed_strokes(result, style)

  style.strokes.map(moves => positions_of(moves, style.grid))
}

pub fn grow_motifs(style: Style, edit rng: Rng) -> List<Motif> {
  proved require is_valid_style(style)
  claim are_valid_motifs(result, style)

  strokes = stroke_placements(style)
  var motifs = List<Motif>(), outlines = List<Outline>()
  for count in 0..style.motif_count {
    invariant motifs.size == outlines.size == count
    invariant every motif in motifs { is_valid_motif(motif, style) }

    var fresh = List<(Draft, Int)>()
    for tries in 0..drafts_per_motif {
      invariant every one in fresh { is_valid_motif(one.0.strokes, style) }
      invariant if count == 0 { fresh.size == tries }

      (motif, draft) = draft_motif(strokes, style, edit rng)

      // Size counts in a motif's favor, or short straight strokes would always win.
      cost = clutter(draft) - motif.segments.size
      if clearance(motif, style, outlines, 1) > 0 { fresh.push((motif, cost)) }
    }

    (best, _) = fresh.min_by(((_, cost)) => cost) else break
    outlines.push(Outline.of(best.segments, style.grid, style.mirrors))
    motifs.push(best.strokes)
  }

  motifs
}

// Returns a motif on its own, and drawn with the habits.
fn draft_motif(strokes: [Placements], style: Style, edit rng: Rng) -> (Draft, Draft) {
  proved require are_allowed_strokes(strokes, style)
  claim is_valid_motif(result.0.strokes, style)

  habits = habit_strokes(style)
  var draft = Draft.of(habits), motif = Draft.of([])
  for count in 0..strokes_per_motif {
    invariant motif.strokes.size == count and draft.strokes == habits + motif.strokes
    invariant count == 0 or (is_part(motif.strokes, style) and can_join(habits, motif.strokes))

    // Strokes that met only by way of a habit would come apart when the motif is moved.
    chosen = pick(strokes, edit rng, one => draft.can_add(one) and motif.can_add(one)) else break
    proof motif_grows(habits, motif.strokes, chosen.strokes, style)
    draft.add(chosen)
    motif.add(chosen)
  }

  prove motif.strokes.size > 0
  proof joining_the_habits(habits, motif.strokes, style)
  prove is_placement(motif.strokes, motif.strokes, style.grid)
  (motif, draft)
}

// Returns `count` drawings, which keep their distance from `taken` and each other where they can.
pub fn grow_drawings(
  style: Style,
  motifs: [Motif],
  take taken: List<Outline>,
  count: Size,
  edit rng: Rng,
) -> List<List<Stroke>> {
  proved require is_valid_style(style)
  claim result.size == count

  parts = Parts {
    habits: Draft.of(habit_strokes(style)),
    motifs: motifs.map(motif => placements(motif, style.grid)),
    strokes: stroke_placements(style),
  }

  var drawings = List<List<Stroke>>()
  for _ in 0..count {
    draft = search(parts, style, taken, edit rng)
    taken.push(Outline.of(draft.segments, style.grid, style.mirrors))
    drawings.push(draft.strokes)
  }

  drawings
}

data Parts { habits: Draft, motifs: List<Placements>, strokes: List<Placements> }

data Candidate { draft: Draft, clearance: Int, cost: Int }

// Grows drafts a piece at a time until they're distinct, and returns the least awkward. If none
// gets there, it returns the one that came closest.
fn search(parts: Parts, style: Style, taken: [Outline], edit rng: Rng) -> Draft {
  goal = style.min_distance
  var best = Candidate { draft: parts.habits, clearance: -1, cost: 0 }  // Any draft beats this.
  for round in 0..max_rounds {
    // The motifs take turns, or the smallest would start nearly every character.
    turn = (taken.size + round) % parts.motifs.size
    for _ in 0..drafts_per_round {
      var draft = copy parts.habits
      var has_grown = add_one_of(edit draft, parts.motifs[turn..=turn], edit rng)
      while has_grown {
        finished = settled(draft, style)
        cost = awkwardness(finished, style.grid)

        // This is the clearance that it would take to replace the best so far.
        needed = if wins_tie(finished, cost, best, goal) {
          best.clearance
        } else {
          best.clearance + 1
        }

        if needed > goal { break }
        found = min(clearance(finished, style, taken, needed), goal)
        if found >= needed { best = Candidate { draft: finished, clearance: found, cost } }
        if found == goal { break }
        has_grown = (rng.below(motif_odds) == 0 and add_one_of(edit draft, parts.motifs, edit rng))
          or add_one_of(edit draft, parts.strokes, edit rng)
      }
    }

    if best.clearance == goal { break }
  }

  best.draft
}

// Of two drafts that fall equally short, the larger wins. It will go to a rarer symbol, where a
// lookalike does less harm.
fn wins_tie(draft: Draft, cost: Int, best: Candidate, goal: Int) -> Bool {
  if best.clearance == goal {
    cost < best.cost
  } else {
    draft.segments.size > best.draft.segments.size
  }
}

// Returns false if none of the shapes fits anywhere.
fn add_one_of(edit draft: Draft, shapes: [Placements], edit rng: Rng) -> Bool {
  chosen = pick(shapes, edit rng, piece => draft.can_add(piece)) else return false
  draft.add(chosen)
  true
}

// Picks a random stroke or motif at a random position where it fits. It picks the shape first,
// since a short one has more positions and would crowd out the others.
fn pick(shapes: [Placements], edit rng: Rng, fits: fn(Piece) -> Bool) -> read Piece? {
  claim if result is some(piece) {
    fits(piece) and any pieces in shapes {
      any one in pieces { one.strokes == piece.strokes }
    }
  } else {
    every pieces in shapes {
      every piece in pieces { not fits(piece) }
    }
  }

  var untried = List.filled_by(shapes.size, index => index)
  while not untried.is_empty() {
    invariant every at, shape in shapes {
      untried.has(at) or every piece in shape { not fits(piece) }
    }

    spec before = untried
    next = untried.swap_remove(rng.below(untried.size))
    prove every at in before { at == next or untried.has(at) }
    pieces = shapes[next]
    var fitting = List<Int>()
    for index, piece in pieces {
      invariant every at in fitting { 0 <= at < index and fits(pieces[at]) }
      invariant if fitting.is_empty() {
        every at in 0..index { not fits(pieces[at]) }
      }

      if fits(piece) { fitting.push(index) }
    }

    if rng.choice(fitting) is some(index) { return pieces[index] }
  }

  none
}

// Returns the distance to the nearest of `taken`, but stops at any that's nearer than `needed`.
fn clearance(draft: Draft, style: Style, taken: [Outline], needed: Int) -> Int {
  claim if taken.is_empty() { result > 0 }

  outline = Outline.of(draft.segments, style.grid, style.mirrors)
  var nearest = Int.max_value()
  for other in taken {
    nearest = min(nearest, outline.likeness(other).distance)
    if nearest < needed { break }
  }

  nearest
}

// With no habit to hold it in place, a character goes in the grid's top left corner.
fn settled(draft: Draft, style: Style) -> Draft {
  if not style.habits.is_empty() { return draft }
  bounds = bounds_of(draft.strokes)
  Draft.of(shifted(draft.strokes, Offset { dx: -bounds.left, dy: -bounds.top }))
}

// Each piece is one allowed stroke, and at least one of them can start a character.
spec fn are_allowed_strokes(shapes: [Placements], style: Style) -> Bool {
  (every pieces in shapes {
    every piece in pieces { piece.strokes.size == 1 and is_part(piece.strokes, style) }
  })
    and any pieces in shapes {
      any piece in pieces { joins_habits(piece.strokes, style) }
    }
}
