# Reviews

## 2027-01-07, of 43b1aae (the catch-all)
**No bug found.**

### What I tried
All through a built caller that isn't committed.
- 20,000 random tables of up to 17 substitutions, on texts of up to 24 characters, at every budget
  from -1 to 24. They had cycles, ties, whole words, pieces, catch-alls, penalties up to 2^63 - 1, and
  characters such as NUL, a byte-order mark and U+10FFFF. All 520,000 answers matched a separate model
  in Python, including the exact text in a tie and each refusal.
- 40 messages of 100 characters, with about 370 substitutions, against that model. The answer stayed
  the same with the catch-all spelled out as substitutions, and with the text cut into free pieces.
  Scaling the penalties kept the text, and shuffling the table kept the penalty and the width.
- Large input. With 16,800 substitutions (Unicode's decompositions and 10,000 abbreviations), a
  message took under 10 ms. Five million stray characters took 2 s. A chain of 4,000 links with a
  catch-all took 8 ms, and 120 characters that can all become each other took 1.5 s.
- `stet add` into a new project, where README.md's three examples print what it shows.

### For the owner to decide
Each of these follows the rules as they're written, but could hurt a user. Penalties are in brackets.
1. **Should an empty catch-all be able to change a number?** With an empty one (10), on a device with
   no "−" (U+2212), "½", "×" or "/", "Refund −50, 1½ h, 3×4, 1/2" in 140 units is
   "Refund 50, 1 h, 34, 12". "Иван" succeeds as the empty text. Only the penalty shows the loss.
2. **Should a protected reference be kept apart from the digits next to it?** Free "Invoice ",
   protected "2027114" and free "\n50 EUR", with an empty catch-all (10), give
   "Invoice 202711450 EUR" in 140 units. README.md's advice, to protect the separator too, can't help
   here, since the device doesn't allow a line break. Dropping a space does the same on a tight budget.
3. **Should the catch-all be used to save space?** With "€" to "EUR" (1) and an empty catch-all (10),
   "50€" in 4 units is "50". With "Nummer" to "№" (1) and "?" (100), "Nummer 5" in 7 units is "? 5".
   Without the catch-all both are refused as too long. The ticket asks for this, but a caller can't
   have a catch-all only for characters that nothing else can write.
4. **Should the catch-all reach a protected piece?** This is NOTES.md's open question. A reference
   that's pasted with a no-break space, protected "2027", U+00A0, "114", is refused, even with a
   catch-all and a substitution for that space. Refusing seems the safer answer.
5. **Should a soft hyphen or an apostrophe end a word?** With whole-word "and" to "+" (2), and U+00AD
   to nothing (0), "Rol", U+00AD, "and" in 5 units is "Rol+". With whole-word "can" to "cn" (1),
   "I can't" in 6 units is "I cn't".

I also tried the gaps that the owner has already accepted, and they're as README.md says. A match
doesn't cross a replacement's edge, a free substitution is used once anything changes, and a penalty
of `Int.max_value()` gives `:overflow`. Size has no limit: "üab" 10,000 times, with "ü" to "ue" (1) or
"u" (2), in 39,999 units took 34 s and 2.3 GB. With no budget, I stopped 40 substitutions that each
double the text after a minute, at 5.7 GB.
