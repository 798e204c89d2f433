# Notes

## Open questions about the spec
None.

## Rules that must always hold
They hold for plain text and for pieces. A "choice" is one that rules 8 to 11 allow.
1. The device is never sent a character that it doesn't accept.
2. The output never takes more units than the budget.
3. The output is my text, changed only by substitutions that I listed and by my catch-all, and its
   penalty is the sum of theirs.
4. No other choice of substitutions, with the catch-all or without it, fits with a lower total
   penalty.
5. Text that's already allowed and within the budget comes back unchanged.
6. Text is refused only if nothing fits. The smallest budget that I'm told would work, and one unit
   less wouldn't. (A total of 2^63 - 1 or more is refused as `:overflow`.)
7. I always get an answer, even if my substitutions form cycles.
8. Every protected piece comes out exactly as I gave it, in its place, or the text is refused.
9. A whole-word substitution is never used next to a word character, at any step of a chain.
10. The catch-all never replaces a character that the device allows, at any step of a chain.
11. An empty catch-all never deletes a character next to a digit, at any step of a chain.

## Other rules
README.md gives the rules for chains, whole words, pieces and the catch-all. These are the rest.
- If versions tie in both penalty and width, go through the text from its start. The first place that
  two of them treat differently decides, by the first of these that tells them apart:
  1. Keeping the character beats replacing it.
  2. A substitution beats one that's listed later.
  3. With the same substitution, the replacement that ends up narrower wins. So with "€" to "EUR"
     (1) and "EUR" to "E" (3), "5€ or 6€" in 10 units is "5E or 6EUR".
  4. The replacement whose longest chain has fewer substitutions wins. This comes before the order of
     the list inside a replacement, since always taking the first of a free cycle might never end.
  5. Go through the replacement from its start, and decide in the same way.
- Unwritable text names the character after the longest start that can be written. Each start is
  judged with the neighbours that it has in the whole text.
- Nothing fits a negative budget, not even empty text. It's refused like any that's too small.
- A substitution with both faults is refused for its empty `from`, and a catch-all with both for its
  negative penalty.
- Existing programs need no edits. So `Substitution` keeps exactly its three fields, and `Scoped` and
  `InvalidSubstitution` their two cases, since a caller's patterns wouldn't compile with more.
- The rules for neighbours aren't to be sharpened to guess at meaning, by the owner's decision.
