# Reviews

## 2027-01-07, of 43b1aae (the catch-all)
**No bug found.**

### What I tried
All through a built caller that isn't committed.
- 20,000 random tables of up to 17 substitutions, on texts of up to 24 characters, at every budget
  from -1 to 24. They had cycles, ties, whole words, pieces, catch-alls, penalties up to 2^63 - 1, and
  characters such as NUL, a byte-order mark and U+10FFFF. All 520,000 answers matched a separate model
  in Python, including the exact text in a tie and each refusal.
- 40 messages of 100 characters, with about 370 substitutions, against that model. The answer stayed
  the same with the catch-all spelled out as substitutions, and with the text cut into free pieces.
  Scaling the penalties kept the text, and shuffling the table kept the penalty and the width.
- Large input. With 16,800 substitutions (Unicode's decompositions and 10,000 abbreviations), a
  message took under 10 ms. Five million stray characters took 2 s. A chain of 4,000 links with a
  catch-all took 8 ms, and 120 characters that can all become each other took 1.5 s.
- `stet add` into a new project, where README.md's three examples print what it shows.

### For the owner to decide
Each of these follows the rules as they're written, but could hurt a user. Penalties are in brackets.
1. **Should an empty catch-all be able to change a number?** With an empty one (10), on a device with
   no "−" (U+2212), "½", "×" or "/", "Refund −50, 1½ h, 3×4, 1/2" in 140 units is
   "Refund 50, 1 h, 34, 12". "Иван" succeeds as the empty text. Only the penalty shows the loss.
2. **Should a protected reference be kept apart from the digits next to it?** Free "Invoice ",
   protected "2027114" and free "\n50 EUR", with an empty catch-all (10), give
   "Invoice 202711450 EUR" in 140 units. README.md's advice, to protect the separator too, can't help
   here, since the device doesn't allow a line break. Dropping a space does the same on a tight budget.
3. **Should the catch-all be used to save space?** With "€" to "EUR" (1) and an empty catch-all (10),
   "50€" in 4 units is "50". With "Nummer" to "№" (1) and "?" (100), "Nummer 5" in 7 units is "? 5".
   Without the catch-all both are refused as too long. The ticket asks for this, but a caller can't
   have a catch-all only for characters that nothing else can write.
4. **Should the catch-all reach a protected piece?** This is NOTES.md's open question. A reference
   that's pasted with a no-break space, protected "2027", U+00A0, "114", is refused, even with a
   catch-all and a substitution for that space. Refusing seems the safer answer.
5. **Should a soft hyphen or an apostrophe end a word?** With whole-word "and" to "+" (2), and U+00AD
   to nothing (0), "Rol", U+00AD, "and" in 5 units is "Rol+". With whole-word "can" to "cn" (1),
   "I can't" in 6 units is "I cn't".

I also tried the gaps that the owner has already accepted, and they're as README.md says. A match
doesn't cross a replacement's edge, a free substitution is used once anything changes, and a penalty
of `Int.max_value()` gives `:overflow`. Size has no limit: "üab" 10,000 times, with "ü" to "ue" (1) or
"u" (2), in 39,999 units took 34 s and 2.3 GB. With no budget, I stopped 40 substitutions that each
double the text after a minute, at 5.7 GB.

## 2027-01-07, of a3ad833 (a second look, where the first didn't go)
**No bug found.**

### What I tried
All through built callers that aren't committed.
- Real devices and text. I used the alphabets of SEPA, GSM, code page 437 and Shift JIS, with 30,200
  substitutions (glibc's transliterations and 500 whole words). The texts were 250 messages in ten
  languages, some with their accents decomposed, with and without a protected reference and a
  catch-all, at every budget that forces a trade. All 140,603 answers matched a new model in Python in
  width, penalty and refusal. Each took under 1 ms, and each output came back unchanged when it was
  fitted again. A catch-all that had been replaced or refused left no trace.
- Older programs. Callers written for c206d58 (before whole words) and 071e06d (before the catch-all)
  each gave the same 100,000 answers as one for today's package. A message took 38, 40 and 44 µs, and
  a million characters took about 50 ms in all three.
- One fitter shared by four cores, and one made as a `const`, gave the same 40,000 answers as plain
  calls. The CPU limit that README.md advises stopped a slow call 20 times out of 20. Memory levelled
  off, and the fitter still gave the same answers.
- Callers built as JavaScript and as Wasm gave the same 50,000 answers as a native one, with emoji and
  penalties of 2^53 and more. Both managed a chain of 20,000 links and a text of 300,000 characters.
- `stet release` passes on a copy.

### For the owner to decide
These too follow the rules as they're written. They're numbered on from the list above.
6. **Should a replacement be able to run into a number?** It needs no catch-all and no tight budget.
   With "½" to "1/2" (1) and "²" to "2" (1), "1½ kg, 10²" in 140 units is "11/2 kg, 102".
7. **Should a number's separator end a word?** With whole-word "000" to "k" (1), "0.000 or 5,000.50"
   in 13 units is "0.k or 5,k.50". A web address is cut up in the same way: with whole-word "and" to
   "+" (2), "see smith-and-sons.com" in 20 units is "see smith-+-sons.com".
8. **Should the catch-all take a combining mark off its character?** README.md says to list both
   spellings, but with a catch-all, forgetting one is no longer refused. With "ü" to "ue" (1) and "?"
   (100), "Mu", U+0308, "ller" in 140 units is "Mu?ller". With an empty catch-all (10), "a≠b" spelled
   with "=" and U+0338 is "a=b", even with "≠" to "!=" (1) listed.
9. **Should README.md say that a worker's memory limit doesn't hold `fit`?** In `tasks.workers` with a
   limit of 64 MB, "üab" 5,000 times, with "ü" to "ue" (1) or "u" (2), in 19,999 units ran to its end
   and took about 600 MB. `stet doc TASKS.limits` gives a server's request the same exception, which I
   didn't try. The same limit on `tasks.isolated` stopped a text twice as long in 0.2 s.
