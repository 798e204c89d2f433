// Draws the texts, substitutions and pieces that the models are tried on.

import fitter { Piece, Scoped, Substitution }
import random

pub fn random_text(edit rng: random.Rng, among: [Text], size: Int) -> Text {
  var text = ""
  for _ in 0..size { text.add(among[rng.below(among.size)]) }
  text
}

// Up to `most` substitutions, which may replace any of the symbols.
pub fn random_substitutions(edit rng: random.Rng, among: [Text], most: Int) -> List<Substitution> {
  var substitutions = List<Substitution>()
  for _ in 0..rng.below(most + 1) {
    from = random_text(edit rng, among, if rng.below(4) == 0 { 2 } else { 1 })
    to = random_text(edit rng, among, rng.below(3))
    substitutions.push(Substitution { from, to, penalty: rng.below(4) })
  }

  substitutions
}

// Substitutions whose penalties and sizes are so alike that ties are common.
pub fn random_close_substitutions(
  edit rng: random.Rng,
  replaced: [Text],
  among: [Text],
  count: Int,
) -> List<Substitution> {
  var substitutions = List<Substitution>()
  for _ in 0..count {
    from = random_text(edit rng, replaced, if rng.below(6) == 0 { 2 } else { 1 })
    to = random_text(edit rng, among, [0, 1, 1, 1, 2, 2][rng.below(6)])
    substitutions.push(Substitution { from, to, penalty: rng.below(2) })
  }

  substitutions
}

// Marks about one substitution in three as whole-word.
pub fn random_scopes(edit rng: random.Rng, substitutions: [Substitution]) -> List<Scoped> {
  substitutions.map(each => if rng.below(3) == 0 {
    Scoped.whole_word(each)
  } else {
    Scoped.anywhere(each)
  })
}

// Cuts the text into pieces, some of them empty, and protects about one in five.
pub fn random_pieces(edit rng: random.Rng, text: Str) -> List<Piece> {
  var pieces = List<Piece>(), rest = text.char_list()
  while not rest.is_empty() {
    size = min(rng.below(3), rest.size)
    piece = Text.from_chars(rest[..size])
    pieces.push(if rng.below(5) == 0 { :protected(piece) } else { :free(piece) })
    rest.remove_range(0, size)
  }

  pieces
}
