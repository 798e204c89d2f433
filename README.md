# fitter
Rewrites text for a device with a limited character set, such as a receipt printer or a pager. You
give it the allowed characters, a budget, and substitutions with penalties. It returns the least
damaged version that fits, or the smallest budget that would work.

Add it to a project with `stet add PATH_TO_THIS_FOLDER devices/fitter`, and then:

```stet
import devices/fitter { Alphabet, Fitter, Substitution }

fn main() {
  // The characters in `wide` take two units each.
  alphabet = Alphabet.new("abcdefghijklmnopqrstuvwxyzEUR0123456789 ", wide: "[]")
  printer = Fitter.new(alphabet, [
    Substitution { from: "é", to: "e", penalty: 1 },
    Substitution { from: "€", to: "EUR", penalty: 1 },
    Substitution { from: "EUR", to: "E", penalty: 3 },
    Substitution { from: " ", to: "", penalty: 2 },
  ])

  for budget in [9, 8, 7, 5] {
    fitted = printer.fit("café 5€", budget) catch problem {
      Console.print("{problem}")
      continue
    }

    Console.print("{fitted.text}, with a penalty of {fitted.penalty}")
  }
}
```
```text
cafe 5EUR, with a penalty of 2
cafe5EUR, with a penalty of 4
cafe 5E, with a penalty of 5
the text needs a budget of at least 6
```
demo/main.stet is a longer example.

## Keeping names and references intact
Mark a substitution as whole-word, and "and" is left alone in "Sandra". Give the text as pieces, and
a protected one, such as a payment reference, comes out exactly as it went in. Either can be used
without the other.

```stet
import devices/fitter { Alphabet, Fitter, Piece, Substitution }

const letters = "abcdefghijklmnopqrstuvwxyzABCDEFGHIJKLMNOPQRSTUVWXYZ"

fn main() {
  bank = Fitter.with_scopes(Alphabet.new(letters + "0123456789 .+"), [
    :whole_word(Substitution { from: "and", to: "+", penalty: 2 }),
    :whole_word(Substitution { from: "Invoice", to: "Inv.", penalty: 3 }),
    :anywhere(Substitution { from: " ", to: "", penalty: 5 }),
  ])

  note: List<Piece> = [:free("Invoice "), :protected("2027 114"), :free(" Sandra and Roland")]
  for budget in [34, 32, 29, 25, 24] {
    fitted = bank.fit_pieces(note, budget) catch problem {
      Console.print("{problem}")
      continue
    }

    Console.print(fitted.text)
  }
}
```
```text
Invoice 2027 114 Sandra and Roland
Invoice 2027 114 Sandra + Roland
Inv. 2027 114 Sandra + Roland
Inv.2027 114Sandra+Roland
the text needs a budget of at least 25
```
The spaces around the reference are free, so they can be dropped. Protect them too if it has to
stand apart.

## A catch-all for stray characters
One character that you didn't list stops a whole text. Give the fitter a catch-all, and any character
that the device doesn't allow can be replaced instead.

```stet
import devices/fitter { Alphabet, Fitter, Substitution }

const letters = "abcdefghijklmnopqrstuvwxyzABCDEFGHIJKLMNOPQRSTUVWXYZ"

fn main() {
  strict =
    Fitter.new(Alphabet.new(letters + " ?"), [Substitution { from: "ü", to: "ue", penalty: 1 }])
  bank = strict.with_catch_all("?", penalty: 100)

  for (note, budget) in [("Danke 🙏 für alles", 140), ("Müller", 7), ("Müller", 6)] {
    fitted = bank.fit(note, budget)
    Console.print("{fitted.text}, with a penalty of {fitted.penalty}")
  }
}
```
```text
Danke ? fuer alles, with a penalty of 101
Mueller, with a penalty of 1
M?ller, with a penalty of 100
```
It's one more choice, also for a character that has a substitution, so give it a high penalty to make
it a last resort. It works with whole words and pieces too, but never touches a protected piece, so a
stray character in one still stops the text.

An empty catch-all deletes stray characters, but never one that's next to a digit. So "3×4" is
refused, and doesn't become "34". List a substitution for what you expect there, such as a line break
to a space.

## What can still change a meaning
**A replacement can run into a number.** With "½" to "1/2", "1½ kg" becomes "11/2 kg", however large
the budget is. To keep them apart, list it twice:

| Scope | `from` | `to` | `penalty` |
|-|-|-|-|
| `:whole_word` | `"½"` | `"1/2"` | 1 |
| `:anywhere` | `"½"` | `" 1/2"` | 2 |

Then "1½ kg or ½ kg" becomes "1 1/2 kg or 1/2 kg". But if spaces may be dropped, a tight budget undoes
that: "1½ kg" in 6 units is "11/2kg".

The rules can't guess what a text means, so:
- A catch-all can still lose a sign or a currency. With an empty one, "− 50 €" can become " 50 ".
- It can take a combining mark off its letter, so "u" and U+0308 become "u" or "u?".
- It can delete a whole name, such as "Иван" on a device that has no Cyrillic.
- A web address needs protecting, or a whole-word "and" can match in "smith-and-sons.com".

## Calls
| Call | What it does |
|-|-|
| `Alphabet.new(narrow, wide)` | Lists the characters that take one unit, and any that take two. One that's in both takes two. |
| `alphabet.measure(text)` | Returns the units that a text takes as it is, or none if it isn't allowed. `width_of(char)` does the same for one character. |
| `Fitter.new(alphabet, substitutions)` | Makes a fitter, for any number of texts. It fails with `:empty_from(index)` or `:negative_penalty(index)` for a bad substitution. |
| `Fitter.with_scopes(alphabet, listed)` | The same, for a list of `Scoped`, each `:anywhere(substitution)` or `:whole_word(substitution)`. |
| `fitter.with_catch_all(to, penalty)` | Returns the fitter with a catch-all, in place of any that it had. It fails with an `InvalidCatchAll`: `:negative_penalty`, or `:not_allowed(char)` for the first character of `to` that the device doesn't allow, even one that has a substitution. |
| `fitter.fit(text, budget)` | Returns `Fitted { text, width, penalty }`. For no limit, pass `Int.max_value()`. |
| `fitter.fit_pieces(pieces, budget)` | The same, for a list of `Piece`, each `:free(text)` or `:protected(text)`. The text is the pieces joined, with nothing between them. |

| `fit` and `fit_pieces` fail with | When |
|-|-|
| `:too_long(smallest)` | Nothing fits. `smallest` is the smallest budget that would work. |
| `:unwritable(Obstacle { char, position })` | No budget would work, because no substitutions get past this character. The position counts characters from 0, through all the pieces. |
| `:overflow` | The least penalty, or the smallest budget, is 2^63 - 1 or more. So give a last resort a penalty such as a million, and not `Int.max_value()`. |

## How substitutions apply
- `from` is one character or several, allowed or not. `to` can be empty, which deletes it.
- A replacement can be rewritten in its turn, as "€" becomes "EUR" and then "E" above. Each use of a
  substitution adds its penalty. Cycles are harmless.
- A `from` matches within the original text, or within one replacement, and never across the edge of
  a replacement. With "ß" to "ss" and "Strasse" to "Str.", "Straße" can't become "Str.", so list
  that spelling too. And " and " and " the " can't both be replaced where they share a space.
- Of the least damaged versions, the narrowest is returned. So if the text has to change at all, a
  substitution with no penalty is used wherever it saves space. Give it a penalty to use it only when
  it's needed. NOTES.md says which version wins if they still tie.
- Characters are Unicode code points, compared exactly. An "e" with a combining accent isn't "é", so
  list both if your text may have both.
- An ordinary `from` matches inside words too. A whole-word one matches only where neither neighbour
  is a word character, whether or not the device allows it. So a whole-word "&" matches in "A & B",
  and not in "AT&T". The start and end of the text aren't word characters, and nor is a hyphen, so
  "Goethe-Strasse" can be shortened. The word characters are:
  - Unicode's letters, marks and decimal digits (L, M and Nd).
  - The soft hyphen U+00AD, and the joiners U+200C, U+200D and U+2060.
  - An apostrophe (' or ’) with a letter, mark or decimal digit directly on each side, as in "d'or".
  - A full stop or comma with a decimal digit directly on each side, as in "5,000.50". It doesn't
    count as a digit.
- Those two sides have to be both in the text as it was given, with its pieces joined, or both in one
  replacement as it's listed. Either may be part of the match.
- Neighbours are read from the text as it was given, so dropping a space neither makes nor spoils a
  whole word. Inside a replacement they're its own characters as listed, and at its ends they're
  those of the text that it replaced. So a whole-word "EUR" to "E" can follow "€" to "EUR" in "6 €",
  and not in "5€".
- A match may run across free pieces, but never includes a protected character. Those count toward
  the budget, and are neighbours like any others. One that the device doesn't allow makes the text
  unwritable, even if it has a substitution. An empty piece has no effect, and an empty list is the
  empty text.
- A catch-all counts as one more substitution, listed last. It matches any one character that the
  device doesn't allow, so an emoji made of two code points gives "??". Its `to` can be several
  characters, or empty, and can be rewritten like any other.
- It also matches in a replacement. So with "Nummer" to "№" on a device that has no "№", a tight
  budget can turn "Nummer" into "?".
- An empty catch-all isn't used where either neighbour is a decimal digit, of any script. Listed
  substitutions still apply there. So does a catch-all that isn't empty, even if your substitutions
  then delete its replacement.

## Speed
With an ordinary table, a line or a message of 160 characters takes under a millisecond. If the least
damaged version fits, or nothing does, the time is linear: about 0.3 s for a million characters.
Three things cost more:
- **A long text with a large budget that forces trades,** even of one unit. Time and memory can grow
  with the text's size times the budget. With a choice at every third character, 1,000 characters
  took 11 ms, 10,000 took 1.4 s, and 30,000 took 15 s and 1.7 GB. 100,000 characters of English were
  stopped at 6 GB. So limit the size of text that comes from strangers.
- **Thousands of substitutions that start with the same character,** such as a space. Each is tried
  wherever that character is. With 10,000 of them, a message took 11 ms.
- **Odd tables, even on one character of text.** A chain of 1,000 links, each with a dearer way out,
  took 0.3 s, and one of 4,000 took 8 s. A table of 200 substitutions that was built to be slow took
  15 s at a budget of 160. With no budget, a few dozen that each double the text can fill any memory.
  So if the substitutions come from strangers, give a real budget, and limit the call's CPU time too
  (`stet doc TASKS.limits`). With whole words or an empty catch-all, a chain may be searched up to
  four times, once for each kind of neighbours that it has. With both, it's up to nine.

**To limit memory, call `fit` or `fit_pieces` inside `tasks.isolated`,** and put the limit there, as
demo/limited.stet does:
```stet
limits = tasks.Limits { cpu: :total(10s), memory: 64 << 20 }
fitted = tasks.isolated(limits, () => pager.fit(text, budget)) catch tasks.StopReport(report) { … }
```
Do that in a pool's worker or a server's request too. Their own memory limits don't count `Frozen`
values, which are most of what the search holds. A text of 15,000 characters took 583 MB in a worker
that was limited to 64 MB, while the same limit on an isolated task stopped it, even inside that
worker. These limits need a native build.

## What's proved
For every alphabet, list of substitutions, text or list of pieces, and budget, with any catch-all or
none:
- The output uses only allowed characters, its width is as reported, and that's within the budget.
- It comes from the text by listed substitutions and the catch-all, and its penalty is the sum of
  theirs.
- Each protected piece comes out exactly as it was given, in its place. The text around it can still
  be deleted, so a reference may end up touching other digits.
- A whole-word substitution is never used next to a word character, at any step of a chain. That goes
  by the text as it was given, so "up and go" can still become "up+go" if spaces may be dropped.
- The catch-all replaces one character at a time, and never one that the device allows. Allowed text
  can still reach it through your substitutions, as when "Nummer" becomes "№" and then "?".
- An empty catch-all never deletes a character next to a digit, at any step of a chain. That too goes
  by the text as it was given, and your own substitutions can still delete one.
- No other choice of substitutions, with the catch-all or without it, fits with a lower total penalty.
- Text that's already allowed and within the budget comes back unchanged. For any other text, no
  version with the same penalty is narrower.
- A text is refused only for the reasons under "Calls". If it's too long, some version takes exactly
  `smallest` units, and none takes fewer.
- An `Obstacle` is at the furthest position that the text can be written up to.
- With a catch-all, a character can stop a text only if the device doesn't allow it, and either it's
  protected, or the catch-all is empty and it's next to a digit. The text can still be too long.
- `Alphabet.new`, `measure`, `Fitter.new`, `Fitter.with_scopes`, `with_catch_all`, `fit` and
  `fit_pieces` always finish and never panic, whatever cycles the substitutions have.
- `Fitter.new` and `Fitter.with_scopes` refuse a list exactly when it has an empty `from` or a
  negative penalty, and name the first such substitution.
- `with_catch_all` refuses exactly a negative penalty or a replacement that isn't allowed, and says
  which. Otherwise it keeps the alphabet and the substitutions, and sets the catch-all as given.

The proofs stop here:
- "Finishes" isn't "finishes soon". No limit on time or memory is proved, and `fit` can run out of
  memory (see Speed).
- A "choice" or a "version" is one that "How substitutions apply" allows, so one that needs a match
  across the edge of a replacement doesn't count. The proofs take those rules from `Plan`, in
  src/plans.stet.
- Counting stops at 2^63 - 1. A version that wide never fits. If every version that fits has that much
  penalty, you get `:overflow`, even at the budget that `:too_long` named.

## What's only tested
- Which version wins a tie of both penalty and width. tests/ties.tests compares the exact text with a
  model of the rule in NOTES.md, on random tables with chains and free cycles, and texts of up to six
  characters, with and without whole words, pieces, a catch-all and digits.
- That `Plan`'s definitions match "How substitutions apply". tests/model.tests compares `fit` with a
  model that lists every version of a text without them, on 15,000 random tables, on 15,000 more
  with whole words and pieces, on 10,000 of up to four substitutions with a catch-all, and on 10,000
  of up to three with a catch-all and digits. Another 5,000 have whole words among apostrophes and
  soft hyphens, and 5,000 among the separators of numbers.
- Which characters are letters, marks and digits. src/passages.tests checks every code point against
  its category in Stet's `unicode` package (Unicode 17).
- That a list of free pieces gives the very same answer as the joined text.
- That an isolated task's memory limit stops `fit`.
- The failures' messages, and that long chains, long cycles and long texts are quick.
