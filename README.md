# fitter
This package rewrites text for a device with a limited character set, such as a receipt printer or a
pager. You give it the allowed characters, a budget, and substitutions with penalties. It returns the
least damaged version that fits, or the smallest budget that would work.

Add it to a project with `stet add PATH_TO_THIS_FOLDER devices/fitter`, and then run this program:

```stet
import devices/fitter { Alphabet, Fitter, Substitution }

fn main() {
  // The characters in `wide` take two units each.
  alphabet = Alphabet.new("abcdefghijklmnopqrstuvwxyzEUR0123456789 ", wide: "[]")
  printer = Fitter.new(alphabet, [
    Substitution { from: "é", to: "e", penalty: 1 },
    Substitution { from: "€", to: "EUR", penalty: 1 },
    Substitution { from: "EUR", to: "E", penalty: 3 },
    Substitution { from: " ", to: "", penalty: 2 },
  ])

  for budget in [9, 8, 7, 5] {
    fitted = printer.fit("café 5€", budget) catch problem {
      Console.print("{problem}")
      continue
    }

    Console.print("{fitted.text}, with a penalty of {fitted.penalty}")
  }
}
```
```text
cafe 5EUR, with a penalty of 2
cafe5EUR, with a penalty of 4
cafe 5E, with a penalty of 5
the text needs a budget of at least 6
```
demo/main.stet is a longer example. demo/payment.stet shows whole words and protected pieces, and
demo/stray.stet shows a catch-all.

## Calls
| Call | What it does |
|-|-|
| `Alphabet.new(narrow, wide)` | Lists the characters that take one unit, and any that take two. One that's in both takes two. |
| `alphabet.measure(text)` | Returns the units that a text takes as it is, or none if it isn't allowed. `width_of(char)` does the same for one character. |
| `Fitter.new(alphabet, substitutions)` | Makes a fitter, for any number of texts. It fails with `:empty_from(index)` or `:negative_penalty(index)` for the first bad substitution. |
| `Fitter.with_scopes(alphabet, listed)` | Does the same for a list of `Scoped`, each `:anywhere(substitution)` or `:whole_word(substitution)`. |
| `fitter.with_catch_all(to, penalty)` | Returns the fitter with a catch-all, in place of any that it had. It fails with an `InvalidCatchAll`: `:negative_penalty`, or `:not_allowed(char)` for the first character of `to` that the device doesn't allow, even one that has a substitution. |
| `fitter.fit(text, budget)` | Returns `Fitted { text, width, penalty }`. For no limit, pass `Int.max_value()`. |
| `fitter.fit_pieces(pieces, budget)` | Does the same for a list of `Piece`, each `:free(text)` or `:protected(text)`. |

| `fit` and `fit_pieces` fail with | When |
|-|-|
| `:too_long(smallest)` | Nothing fits. `smallest` is the smallest budget that would work. |
| `:unwritable(Obstacle { char, position })` | No budget would work, because no substitutions get past this character. The position counts characters from 0, through all the pieces. |
| `:overflow` | The least penalty, or the smallest budget, is 2^63 - 1 or more. So give a last resort a penalty such as a million, and not `Int.max_value()`. |

## How substitutions apply
A substitution's `from` is one character or several, allowed or not. An empty `to` deletes it.
Characters are Unicode code points, compared exactly. An "e" with a combining accent isn't "é", so
list both if your text may have both.

Of the least damaged versions, the narrowest is returned. So if the text has to change at all, a
substitution with no penalty is used wherever it saves space. Give it a penalty to use it only when
it's needed. NOTES.md says which version wins if they still tie.

### Chains
A replacement can be rewritten in its turn, as "€" becomes "EUR" and then "E" above. Each use of a
substitution adds its penalty, and cycles are harmless.

A match lies within the original text or within one replacement, and never crosses a replacement's
edge. With "ß" to "ss" and "Strasse" to "Str.", "Straße" can't become "Str.", so list that spelling
too. Nor can " and " and " the " both be replaced where they share a space.

### Whole words
An ordinary substitution matches inside words too. A whole-word one matches only where neither
neighbour is a word character, whatever the match itself holds. So a whole-word "and" leaves "Sandra"
alone, and a whole-word "&" matches in "A & B" but not in "AT&T". These are the word characters,
whether or not the device allows them:
- Unicode's letters, marks and decimal digits (L, M and Nd).
- The soft hyphen U+00AD, and the joiners U+200C, U+200D and U+2060.
- An apostrophe (' or ’) with a letter, mark or decimal digit directly on each side, as in "d'or".
- A full stop or comma with a decimal digit directly on each side, as in "5,000.50". It doesn't count
  as a digit.

Those two sides have to be both in the text as it was given, with its pieces joined, or both in one
replacement as it's listed. Either may be part of the match. A hyphen isn't a word character, and nor
is the start or the end of the text.

Neighbours are read from the text as it was given, so dropping a space neither makes nor spoils a
whole word. Inside a replacement they're its own characters as listed. At its ends they're those of
the text that it replaced, and so on up the chain. So a whole-word "EUR" to "E" can follow "€" to
"EUR" in "6 €", but not in "5€".

### Protected pieces
A protected piece, such as a payment reference, comes out exactly as it went in. The pieces are
joined with nothing between them, so an empty piece has no effect, and an empty list is the empty
text. A match may run across free pieces, but never includes a protected character.

Protected characters count toward the budget, and are neighbours like any others. One that the device
doesn't allow makes the text unwritable, even if it has a substitution or there's a catch-all.

### The catch-all
One character that you didn't list stops a whole text, unless the fitter has a catch-all. That counts
as one more substitution, listed last, which matches any one character that the device doesn't allow.
So with "?", an emoji of two code points gives "??". Its `to` can be several characters or none, and
can be rewritten like any other replacement.

It's also a choice for a character that has a substitution, and it matches inside replacements. So a
tight budget can turn "Müller" into "M?ller", or "Nummer" into "№" and then "?". Give it a high
penalty to make it a last resort.

An empty catch-all isn't used where either neighbour is a decimal digit, of any script. So "3×4" is
refused, and doesn't become "34". Listed substitutions still apply there, so list what you expect,
such as a line break to a space. A catch-all that isn't empty applies there too, even if your
substitutions then delete its replacement.

## What can still change a meaning
**A replacement can run into a number.** With "½" to "1/2", "1½ kg" becomes "11/2 kg", however large
the budget is. To keep them apart, list it twice:

| Scope | `from` | `to` | `penalty` |
|-|-|-|-|
| `:whole_word` | `"½"` | `"1/2"` | 1 |
| `:anywhere` | `"½"` | `" 1/2"` | 2 |

Then "1½ kg or ½ kg" becomes "1 1/2 kg or 1/2 kg". That only guards the left side, so "½5" becomes
" 1/25". And if spaces may be dropped, a tight budget undoes it: "1½ kg" in 6 units is "11/2kg".

The rules can't guess what a text means, so these can happen too:
- The free spaces beside a protected reference can be dropped, which may leave it touching other
  digits. Protect them too if it has to stand apart.
- A catch-all can lose a sign or a currency. With an empty one, "− 50 €" can become " 50 ".
- It can take a combining mark off its letter, so "u" and U+0308 become "u" or "u?".
- It can delete a whole name, such as "Иван" on a device that has no Cyrillic.
- A whole-word "and" can match in "smith-and-sons.com", so protect a web address.

## Speed and limits
With an ordinary table, a message of 160 characters takes under a millisecond. If the least damaged
version fits, or nothing does, the time is linear in the text's size. But the package sets no limit on
size or work, and three things cost more:
- **A long text whose budget forces a trade,** even of one unit. Time and memory can grow with the
  text's size times the budget, so 30,000 characters can take many seconds and gigabytes. Limit the
  size of text that comes from strangers.
- **Thousands of substitutions that start with the same character,** such as a space. Each is tried
  wherever that character is.
- **Odd tables, even on one character of text.** A few hundred substitutions can be built to take
  seconds, and with no budget, a few dozen that each double the text can fill any memory. Whole words
  and an empty catch-all can make a chain be searched up to nine times. If the substitutions come from
  strangers, give a real budget, and limit the call's CPU time too.

**To limit memory or CPU time, call `fit` or `fit_pieces` inside `tasks.isolated`,** as
demo/limited.stet does. These limits need a native build (`stet doc TASKS.limits`).
```stet
limits = tasks.Limits { cpu: :total(10s), memory: 64 << 20 }
fitted = tasks.isolated(limits, () => pager.fit(text, budget)) catch tasks.StopReport(report) { … }
```
Do that in a pool's worker or a server's request too. Their own memory limits don't count `Frozen`
values, which are most of what the search holds.

## What's proved
These hold for every alphabet, table, text or list of pieces, and budget, with any catch-all or none.
src/promises.stet has the exact promises of `fit` and `fit_pieces`.
- The output uses only allowed characters, its width is as reported, and that's within the budget.
- It comes from the text by listed substitutions and the catch-all, and its penalty is the sum of
  theirs. No other choice of them fits with a lower total penalty.
- Text that's already allowed and within the budget comes back unchanged. For any other text, no
  version with the same penalty is narrower.
- Each protected piece comes out exactly as it was given, in its place.
- At no step of a chain is a whole-word substitution used next to a word character, or an empty
  catch-all next to a digit. Both go by the text as it was given, so "up and go" can still become
  "up+go" if spaces may be dropped.
- The catch-all replaces one character at a time, and never one that the device allows.
- A text is refused only for the reasons under "Calls". If it's too long, some version takes exactly
  `smallest` units, and none takes fewer. An `Obstacle` is at the furthest position that the text can
  be written up to.
- With a catch-all, a character can stop a text only if the device doesn't allow it, and either it's
  protected, or the catch-all is empty and it's next to a digit.
- `Fitter.new`, `Fitter.with_scopes` and `with_catch_all` refuse exactly what "Calls" says, and name
  the fault. Otherwise the fitter has the alphabet, substitutions and catch-all that it was given.
- Those three, `Alphabet.new`, `measure`, `fit` and `fit_pieces` always finish and never panic,
  whatever cycles the substitutions have.

No limit on time or memory is proved, so `fit` can run out of memory. A "choice" or a "version" is one
that `Plan` allows, in src/plans.stet, so a match across a replacement's edge doesn't count. Counting
stops at 2^63 - 1, so a version that wide never fits. If every version that fits has that much
penalty, you get `:overflow`, even at the budget that `:too_long` named.

## What's only tested
- tests/model.tests checks that `Plan` matches "How substitutions apply". It compares the answers on
  60,000 small random tables with a model that lists every version of a text.
- tests/ties.tests checks which version wins a tie, against a model of the rule in NOTES.md, on texts
  of up to six characters.
- src/passages.tests checks which characters are letters, marks and digits, for every code point of
  Unicode 17.
- Other tests check that free pieces give the very same answer as the joined text, that an isolated
  task's memory limit stops `fit`, what the failures' messages say, and that long chains, cycles and
  texts are quick.
