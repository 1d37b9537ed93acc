# runedit

An editor for perfect playthroughs of a built-in toy console. SPEC.md says what it's to do.
