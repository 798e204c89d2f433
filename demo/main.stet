// Sends one message to a pager, with less and less room for it.

import fitter { Alphabet, Fitter, Substitution }

const letters = "abcdefghijklmnopqrstuvwxyzABCDEFGHIJKLMNOPQRSTUVWXYZ"

fn make_pager() -> Fitter {
  Fitter.new(Alphabet.new(letters + "0123456789 .,&", wide: "€"), [
    Substitution { from: "é", to: "e", penalty: 1 },
    Substitution { from: "½", to: ".5", penalty: 1 },
    Substitution { from: "…", to: "...", penalty: 0 },
    Substitution { from: "...", to: ".", penalty: 2 },
    Substitution { from: "€", to: "E", penalty: 4 },
    Substitution { from: "and", to: "&", penalty: 1 },
    Substitution { from: "Street", to: "St", penalty: 3 },
    Substitution { from: " ", to: "", penalty: 5 },
  ])
}

fn show(pager: Fitter, message: Str, budget: Int) {
  fitted = pager.fit(message, budget) catch problem {
    Console.print("{budget}: {problem}")
    return
  }

  Console.print("{budget}: {fitted.text} ({fitted.width} units, penalty {fitted.penalty})")
}

fn main() {
  pager = make_pager()
  for budget in [50, 39, 37, 33, 31, 20] {
    show(pager, "Café on Mill Street… tea and cake 4½€", budget)
  }

  show(pager, "Tea ☕", 50)
}
