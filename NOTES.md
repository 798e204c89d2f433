# Notes

## Open questions about the spec
None.

## Rules that must always hold
They hold for plain text and for pieces. A "choice" is one that rules 8 to 11 allow.
1. The device is never sent a character that it doesn't accept.
2. The output never takes more units than the budget.
3. The output is my text, changed only by substitutions that I listed and by my catch-all, and its
   penalty is the sum of theirs.
4. No other choice of substitutions, with the catch-all or without it, fits with a lower total
   penalty.
5. Text that's already allowed and within the budget comes back unchanged.
6. Text is refused only if nothing fits. The smallest budget that I'm told would work, and one unit
   less wouldn't. (A total of 2^63 - 1 or more is refused as `:overflow`: see below.)
7. I always get an answer, even if my substitutions form cycles.
8. Every protected piece comes out exactly as I gave it, in its place, or the text is refused.
9. A whole-word substitution is never used next to a word character, at any step of a chain.
10. The catch-all never replaces a character that the device allows, at any step of a chain.
11. An empty catch-all never deletes a character next to a digit, at any step of a chain.

## Other rules
- These are the word characters, whether or not the device allows them. The start and end of the text
  aren't, and nor is a hyphen. It doesn't matter whether the match itself holds any.
  - A Unicode letter, mark or decimal digit (L, M or Nd).
  - U+00AD, U+200C, U+200D and U+2060.
  - An apostrophe (' or ’) with a letter, mark or decimal digit directly on each side.
  - A full stop or comma with a decimal digit directly on each side. It doesn't count as a digit.
- Those two sides are both in the text as given, with its pieces joined, or both in one replacement
  as listed. Either may be part of the match.
- Neighbours are read from the text as it was given, protected or not, whatever becomes of them.
  Inside a replacement they're its own characters as listed. At either end of it, the neighbour is
  that of the text it replaced, and so on up the chain.
- Pieces are joined with nothing between them. A match may run across free pieces, and may not include
  a protected character. An empty piece has no effect, and an empty list is the empty text.
- A protected piece counts toward the budget. If the device doesn't allow one of its characters, the
  text is unwritable, even if a substitution for it is listed or there's a catch-all.
- The catch-all is one more substitution, listed last. It matches any one character that the device
  doesn't allow, in the text or in a replacement. Its own replacement can be rewritten, and has the
  neighbours of the character that it replaced.
- An empty catch-all isn't used where either neighbour is a decimal digit (Nd) of any script. Listed
  substitutions still apply there. So does a catch-all that isn't empty, even if my substitutions
  then delete its replacement.
- A fitter has at most one catch-all. Giving it another replaces the first.
- A catch-all is refused if its penalty is negative, or else for the first character of its
  replacement that the device doesn't allow, even if that character has a substitution.
- Unwritable text names the character after the longest start that can be written. Each start is
  judged with the neighbours that it has in the whole text, and positions count through all the pieces.
- Programs that were written before whole words, pieces or the catch-all need no edits. So
  `Substitution` keeps exactly its three fields, since a pattern that lists them wouldn't compile with
  a fourth. For the same reason, `Scoped` and `InvalidSubstitution` keep exactly their two cases.
- If versions tie in both penalty and width, go through the text from its start. The first place that
  two of them treat differently decides, by the first of these that tells them apart:
  1. Keeping the character beats replacing it.
  2. A substitution beats one that's listed later.
  3. With the same substitution, the replacement that ends up narrower wins. So with "€" to "EUR"
     (1) and "EUR" to "E" (3), "5€ or 6€" in 10 units is "5E or 6EUR".
  4. The replacement whose longest chain has fewer substitutions wins.
  5. Go through the replacement from its start, and decide in the same way.
- Nothing fits a negative budget, not even empty text. It's refused like any that's too small.

### Decided by the owner
- A match may be several characters. It lies wholly in the original text, or wholly in one
  replacement, and never crosses a replacement's edge.
- A total that's too large to count is refused as `:overflow`. So a penalty of `Int.max_value()` is
  accepted, but text that needs it is refused.
- Once the text has to change, a free substitution is used wherever it saves space.
- Texts are short, and get no limit on size or work.
- Unwritable is a third outcome, for text that no budget would fit.
- An allowed character may be replaced.
- Ties go as above. Inside a replacement a shorter chain comes before the order of the list, since
  with a cycle of free substitutions, always taking the one that's listed first might never end.
- The catch-all never reaches a protected piece. It may be used to save space.
- My own substitutions may drop the spaces beside a protected piece, and a replacement may run into a
  number.
- The rules for neighbours can't guess meaning, and aren't to be sharpened. README.md says what they
  still let through.
