// Sets up the same table twice: as a fitter, and as the list that the models read.

import fitter { Alphabet, Fitter, Scoped, Substitution }
import ./spans { Entry }

// The device takes the allowed symbols in one unit each, except that "€" takes two.
pub data Table { allowed: List<Text>, fitter: Fitter, entries: List<Entry> }

fn alphabet_of(allowed: [Text]) -> Alphabet { Alphabet.new(allowed.join(""), wide: "€") }

pub fn Table.new(allowed: [Text], substitutions: [Substitution]) -> Table {
  entries = substitutions.map(substitution => Entry { substitution })
  Table { allowed, fitter: Fitter.new(alphabet_of(allowed), substitutions), entries }
}

pub fn Table.with_scopes(allowed: [Text], listed: [Scoped]) -> Table {
  entries = listed.map(each => match each {
    :anywhere(substitution) => Entry { substitution }
    :whole_word(substitution) => Entry { substitution, avoids_words: true }
  })

  Table { allowed, fitter: Fitter.with_scopes(alphabet_of(allowed), listed), entries }
}

// To the models, a catch-all is a substitution for each of the test's symbols that the device
// doesn't allow. They're listed after all the others.
pub fn Table.add_catch_all(edit self, symbols: [Text], to: Str, penalty: Int) {
  @fitter = @fitter.with_catch_all(to, penalty)
  for from in Set.of(symbols).keys() {
    if @allowed.has(from) { continue }
    substitution = Substitution { from, to, penalty }
    @entries.push(Entry { substitution, avoids_digits: to.is_empty() })
  }
}
