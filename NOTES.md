# Notes

## Open questions
- **What should a relay do with a reading from a meter that isn't registered?** It stores no meter numbers, so it can't tell. It returns an arbitrary number, and the collector has to reject a meter that isn't its own.
- **Can the link to the relays be trusted?** We assume that it may lose, repeat, reorder or damage a message, but that nobody forges one. Messages have a checksum and no signature.

## Rules that must always hold
1. After each complete patch, a relay sends every registered meter's readings to its current collector.
2. A relay refuses a patch that arrives out of sequence, and accepts the one that's next.
3. A patch that's refused, cut short or damaged changes nothing, and no message can crash a relay.
4. A relay stores no meter numbers. It needs about 2.33 cells for each meter that there's room for.
5. Adding or reassigning a meter changes just one connected group of cells, unless there has to be a rebuild.
6. The graph never has a cycle. An addition that would close one rebuilds it with new seeds, and no meter is lost.
7. A change that headquarters refuses leaves the directory as it was.
