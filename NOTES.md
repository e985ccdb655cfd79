# Notes

## Open questions
- **Is it enough to always refuse bytes that are gained after a message's first 26?** We assume so. Bytes that are put in earlier can take the place of the fields that give its size. If they spell the new size and the checksum is right too, the result is a well-formed message. Snapshots keep their form, so that can't be ruled out, and we count it as other damage.

## Rules that must always hold
1. After each complete patch, a relay sends every registered meter's readings to its current collector.
2. A relay refuses a patch that arrives out of sequence, and accepts the one that's next.
3. A patch that's refused, cut short or damaged changes nothing, and no message can crash a relay.
4. A relay stores no meter numbers. It needs about 2.33 cells for each meter that there's room for.
5. Adding or reassigning a meter changes just one connected group of cells, unless there has to be a rebuild.
6. The graph never has a cycle. An addition that would close one rebuilds it with new seeds, and no meter is lost.
7. A change that headquarters refuses leaves the directory as it was.
8. A relay never calls a message from another generation stale. It refuses one from a lower generation as `:old_generation`, unless it's `:damaged` or the `:wrong_kind`.
9. A message that has lost its end, or gained bytes after its first 26, is always refused as `:damaged`, whatever its checksum. Other damage rests on the checksum.
10. Neither form of a group's patch is ever read as the other. A relay refuses the old form, `'G'`, as `:damaged`, and an older relay refuses today's.

## Other rules
- A change flips the smaller of the two groups beside the meter. One that leaves every cell as it was still has a patch and a sequence number.
- A rebuild's patch has to be in sequence like any other. Only a snapshot can skip ahead.
- Adding a meter that's already registered is refused, even with the same collector, and so is listing one twice at the start.
- A directory starts with room for an eighth more meters than it has, plus 16, unless `Settings.capacity` gives enough. When it's full, it grows by the same rule. It never shrinks, and holds at most 2^30 meters, since cells are numbered in 32 bits.
- `collector_bits` is fixed for a directory's life. To change it, make a new directory with a higher generation.
- The package saves nothing, not even the generation. After a restart, headquarters makes a new directory from its own records, and relays need a snapshot of that.
- The seeds follow from the generation, so the same calls give the same messages.
- The utility issues its own meter numbers, so nobody hostile chooses them. Seeds aren't secret, and chosen numbers could force rebuilds and make one `add` take minutes.
- The link may lose, repeat, reorder or damage a message, but nobody forges one. So messages have a checksum and no signature.
- A relay gives an arbitrary number for a meter that isn't registered, and a collector rejects a meter that isn't its own. Those numbers aren't spread evenly: in a new directory, over a third of them are 0.
