// An alphabet's shapes, in the form that the search tests its drafts against.
import ./draft { Draft, Piece }
import ./likeness { Mirror, Outline }
import ./shapes { Margin, Shape, outline_of }

data Letter { outline: Outline, margin: Margin }

// The shapes are kept in each mirror, so a draft never has to be.
pub type Avoided { signs: List<Outline>, letters: List<Letter> }

pub fn Avoided.of(shapes: [Shape], mirrors: [Mirror]) -> Avoided {
  var signs = List<Outline>(), letters = List<Letter>()
  for shape in shapes {
    outline = outline_of(shape, mirrors)
    match shape.kind {
      :letter(margin) => letters.push(Letter { outline, margin })
      :sign => signs.push(outline)
    }
  }

  Avoided { signs, letters }
}

// Returns how many of the signs a draft would have in it, if this piece were added.
pub fn Avoided.count_signs(self, draft: Draft, piece: Piece) -> Int {
  if @signs.is_empty() { return 0 }
  whole = Outline.of(draft.segments + piece.segments, [])
  @signs.count(sign => sign.find_in(whole) is not none)
}

// Returns how many of the letters a draft clashes with.
pub fn Avoided.count_letters(self, draft: Draft) -> Int {
  if @letters.is_empty() { return 0 }
  drawn = Outline.of(draft.segments, [])
  @letters.count(letter => letter.outline.likeness_below(drawn, letter.margin) is not none)
}
