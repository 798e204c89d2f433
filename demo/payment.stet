// Shortens the note on a bank transfer, and leaves its names and its invoice number intact.

import fitter { Alphabet, Fitter, Piece, Substitution }

const letters = "abcdefghijklmnopqrstuvwxyzABCDEFGHIJKLMNOPQRSTUVWXYZ"

fn main() {
  bank = Fitter.with_scopes(Alphabet.new(letters + "0123456789 .+"), [
    :whole_word(Substitution { from: "and", to: "+", penalty: 2 }),
    :whole_word(Substitution { from: "Invoice", to: "Inv.", penalty: 3 }),
    :anywhere(Substitution { from: " ", to: "", penalty: 5 }),
  ])

  note: List<Piece> = [:free("Invoice "), :protected("2027 114"), :free(" Sandra and Roland")]
  for budget in [34, 32, 29, 25, 24] {
    fitted = bank.fit_pieces(note, budget) catch problem {
      Console.print("{problem}")
      continue
    }

    Console.print(fitted.text)
  }
}
