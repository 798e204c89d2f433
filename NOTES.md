# Notes

## Open questions about the spec
- **Can a substitution replace several characters at once?** The spec's examples replace one. Here
  it can, since "e" with a combining accent, "\r\n" and "Street" all need that. Such a match has to
  lie wholly in the original text, or wholly in one replacement. So with "ß" to "ss" and "Strasse" to
  "Str.", "Straße" is refused for 4 units, though a person would get it there. If a match could
  straddle the edge of a replacement, no program could always find the best version (that's general
  string rewriting), so allowing it means giving up rules 4 and 6 for such tables.
- **May a penalty be `Int.max_value()`, to mean "last resort"?** Here the table is accepted, but text
  that needs that substitution fails with `:overflow`, though it fits. That's an exception to rule 6.
  To return such text, `Fitted.penalty` would have to be wider than an Int, or stop being exact.
- **Should a free substitution be used where it isn't needed?** Here it is, if it saves space and the
  text has to change anyway. With a free "and" to "&", "sandy cafe" is unchanged, but "sandy café"
  becomes "s&y cafe" in any budget. The other way is to prefer the fewest changes to the narrowest.
- **How long can a text be?** The spec's devices take short ones, so there's no limit, and the search
  is exact. If a large budget forces a trade, 30,000 characters take over 1 GB, and 100,000 over 6 GB
  (README.md, "Speed"). For whole documents, it would need a search that keeps less, or a limit on
  work with a failure of its own.
- **What if no budget would work?** The spec has two outcomes. There's a third, for text with a
  character that no chain of substitutions gets rid of, and it names that character.
- **May an allowed character be replaced?** Here it may, as when a wide "€" becomes "E" to save a
  unit.
- **Which version wins a tie?** The spec doesn't say, and the rule is below. Inside a replacement a
  shorter chain comes before the order of the list, since with a cycle of free substitutions, always
  taking the one that's listed first might never end.

## Rules that must always hold
1. The device is never sent a character that it doesn't accept.
2. The output never takes more units than the budget.
3. The output is my text, changed only by substitutions that I listed, and its penalty is the sum
   of theirs.
4. No other choice of substitutions fits with a lower total penalty.
5. Text that's already allowed and within the budget comes back unchanged.
6. Text is refused only if nothing fits. The smallest budget that I'm told would work, and one unit
   less wouldn't. (A total of 2^63 - 1 or more is refused as `:overflow`: see above.)
7. I always get an answer, even if my substitutions form cycles.

## Other rules
- If versions tie in both penalty and width, go through the text from its start. The first place that
  two of them treat differently decides, by the first of these that tells them apart:
  1. Keeping the character beats replacing it.
  2. A substitution beats one that's listed later.
  3. With the same substitution, the replacement that ends up narrower wins. So with "€" to "EUR"
     (1) and "EUR" to "E" (3), "5€ or 6€" in 10 units is "5E or 6EUR".
  4. The replacement whose longest chain has fewer substitutions wins.
  5. Go through the replacement from its start, and decide in the same way.
- Nothing fits a negative budget, not even empty text. It's refused like any that's too small.
