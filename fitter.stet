// Rewrites text for a device with a limited character set, choosing the least damaging
// substitutions that fit a length budget.

pub module

import ./src/alphabet

pub type Alphabet = alphabet.Alphabet
