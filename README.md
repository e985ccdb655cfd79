# othello
An updatable Othello hash that tells small relays which collector owns a meter, without storing any meter numbers. SPEC.md describes it, and NOTES.md has its rules.
