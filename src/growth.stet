// The search for new characters. It only proposes: the alphabet ranks what it finds by size, and
// measures the shortfalls itself.
import random { Rng }
import ./draft { Draft, Piece, placements }
import ./geometry { Offset }
import ./legibility { awkwardness, clutter }
import ./likeness { Outline }
import ./strokes { Stroke, bounds_of, shifted }
import ./style { Style, habit_strokes, positions_of }

// Strokes that many characters share, in any position.
pub type Motif = List<Stroke>

const strokes_per_motif = 2
const drafts_per_motif = 8

// A round grows drafts from one motif. If none is distinct, the next round takes the next motif.
const drafts_per_round = 24
const max_rounds = 8

// After its first motif, a draft grows by another one time in this many, and otherwise by a stroke.
const motif_odds = 4

// The positions of one stroke or motif.
type Placements = List<Piece>

fn stroke_placements(style: Style) -> List<Placements> {
  style.strokes.map(moves => positions_of(moves, style.grid))
}

// Returns at least one motif. The style has to have passed `check_style`.
pub fn grow_motifs(style: Style, edit rng: Rng) -> List<Motif> {
  habits = Draft.of(habit_strokes(style))
  strokes = stroke_placements(style)
  var motifs = List<Motif>(), outlines = List<Outline>()
  for _ in 0..style.motif_count {
    var fresh = List<(Draft, Int)>()
    for _ in 0..drafts_per_motif {
      var draft = copy habits, motif = Draft.of([])
      for _ in 0..strokes_per_motif {
        // Strokes that met only by way of a habit would come apart when the motif is moved.
        chosen =
          pick(strokes, edit rng, one => draft.can_add(one) and motif.can_add(one)) else break
        draft.add(chosen)
        motif.add(chosen)
      }

      // Size counts in a motif's favor, or short straight strokes would always win.
      cost = clutter(draft) - motif.segments.size
      if clearance(motif, style, outlines, 1) > 0 { fresh.push((motif, cost)) }
    }

    (best, _) = fresh.min_by(((_, cost)) => cost) else break
    outlines.push(Outline.of(best.segments, style.grid, style.mirrors))
    motifs.push(best.strokes)
  }

  motifs
}

// Returns `count` drawings, which keep their distance from `taken` and each other where they can.
pub fn grow_drawings(
  style: Style,
  motifs: [Motif],
  take taken: List<Outline>,
  count: Size,
  edit rng: Rng,
) -> List<List<Stroke>> {
  claim result.size == count

  parts = Parts {
    habits: Draft.of(habit_strokes(style)),
    motifs: motifs.map(motif => placements(motif, style.grid)),
    strokes: stroke_placements(style),
  }

  var drawings = List<List<Stroke>>()
  for _ in 0..count {
    draft = search(parts, style, taken, edit rng)
    taken.push(Outline.of(draft.segments, style.grid, style.mirrors))
    drawings.push(draft.strokes)
  }

  drawings
}

data Parts { habits: Draft, motifs: List<Placements>, strokes: List<Placements> }

data Candidate { draft: Draft, clearance: Int, cost: Int }

// Grows drafts a piece at a time until they're distinct, and returns the least awkward. If none
// gets there, it returns the one that came closest.
fn search(parts: Parts, style: Style, taken: [Outline], edit rng: Rng) -> Draft {
  goal = style.min_distance
  var best = Candidate { draft: parts.habits, clearance: -1, cost: 0 }  // Any draft beats this.
  for round in 0..max_rounds {
    // The motifs take turns, or the smallest would start nearly every character.
    turn = (taken.size + round) % parts.motifs.size
    for _ in 0..drafts_per_round {
      var draft = copy parts.habits
      var has_grown = add_one_of(edit draft, parts.motifs[turn..=turn], edit rng)
      while has_grown {
        finished = settled(draft, style)
        cost = awkwardness(finished, style.grid)

        // This is the clearance that it would take to replace the best so far.
        needed = if wins_tie(finished, cost, best, goal) {
          best.clearance
        } else {
          best.clearance + 1
        }

        if needed > goal { break }
        found = min(clearance(finished, style, taken, needed), goal)
        if found >= needed { best = Candidate { draft: finished, clearance: found, cost } }
        if found == goal { break }
        has_grown = (rng.below(motif_odds) == 0 and add_one_of(edit draft, parts.motifs, edit rng))
          or add_one_of(edit draft, parts.strokes, edit rng)
      }
    }

    if best.clearance == goal { break }
  }

  best.draft
}

// Of two drafts that fall equally short, the larger wins. It will go to a rarer symbol, where a
// lookalike does less harm.
fn wins_tie(draft: Draft, cost: Int, best: Candidate, goal: Int) -> Bool {
  if best.clearance == goal {
    cost < best.cost
  } else {
    draft.segments.size > best.draft.segments.size
  }
}

// Returns false if none of the shapes fits anywhere.
fn add_one_of(edit draft: Draft, shapes: [Placements], edit rng: Rng) -> Bool {
  chosen = pick(shapes, edit rng, piece => draft.can_add(piece)) else return false
  draft.add(chosen)
  true
}

// Picks a random stroke or motif at a random position where it fits. It picks the shape first,
// since a short one has more positions and would crowd out the others.
fn pick(shapes: [Placements], edit rng: Rng, fits: fn(Piece) -> Bool) -> read Piece? {
  var untried = List.filled_by(shapes.size, index => index)
  while not untried.is_empty() {
    pieces = shapes[untried.swap_remove(rng.below(untried.size))]
    var fitting = List<Int>()
    for index, piece in pieces {
      if fits(piece) { fitting.push(index) }
    }

    if rng.choice(fitting) is some(index) { return pieces[index] }
  }

  none
}

// Returns the distance to the nearest of `taken`, but stops at any that's nearer than `needed`.
fn clearance(draft: Draft, style: Style, taken: [Outline], needed: Int) -> Int {
  outline = Outline.of(draft.segments, style.grid, style.mirrors)
  var nearest = Int.max_value()
  for other in taken {
    nearest = min(nearest, outline.likeness(other).distance)
    if nearest < needed { break }
  }

  nearest
}

// With no habit to hold it in place, a character goes in the grid's top left corner.
fn settled(draft: Draft, style: Style) -> Draft {
  if not style.habits.is_empty() { return draft }
  bounds = bounds_of(draft.strokes)
  Draft.of(shifted(draft.strokes, Offset { dx: -bounds.left, dy: -bounds.top }))
}
