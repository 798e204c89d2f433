// Fits text from strangers, and gives up on any that takes too much memory or time.

import fitter { Alphabet, Fitter, Substitution }
import tasks

const limits = tasks.Limits { cpu: :total(10s), memory: 64 << 20 }

fn main() {
  pager = Fitter.new(Alphabet.new("abeu"), [
    Substitution { from: "ü", to: "ue", penalty: 1 },
    Substitution { from: "ü", to: "u", penalty: 2 },
  ])

  for (text, budget) in [("üab".repeat(5000), 19_999), ("üab".repeat(2), 7)] {
    fitted = tasks.isolated(limits, () => pager.fit(text, budget)) catch tasks.StopReport(report) {
      Console.print("stopped by the limit on {report.reason.name}")
      continue
    }

    Console.print(fitted.text)
  }
}
