// Sends payment notes that have characters which nobody thought to list.

import fitter { Alphabet, Fitter, Substitution }

const letters = "abcdefghijklmnopqrstuvwxyzABCDEFGHIJKLMNOPQRSTUVWXYZ"

fn main() {
  strict =
    Fitter.new(Alphabet.new(letters + " ?"), [Substitution { from: "ü", to: "ue", penalty: 1 }])
  bank = strict.with_catch_all("?", penalty: 100)

  for (note, budget) in [("Danke 🙏 für alles", 140), ("Müller", 7), ("Müller", 6)] {
    fitted = bank.fit(note, budget)
    Console.print("{fitted.text}, with a penalty of {fitted.penalty}")
  }
}
