# Notes

## Open questions
- **Should the restart example open an older journal that ends in several records of zeros?** The older example could leave those after a kill and then a power cut, and it has to start. But damage to synced records, which has to be refused, can look just the same. We drop the zeros only while there's no status.txt, which today's example writes at its first start, and refuse them from then on.

## Rules that must always hold
1. After each complete patch, a relay sends every registered meter's readings to its current collector.
2. A relay refuses a patch that arrives out of sequence, and accepts the one that's next.
3. A patch that's refused, cut short or damaged changes nothing, and no message can crash a relay.
4. A relay stores no meter numbers. It needs about 2.33 cells for each meter that there's room for.
5. Adding, reassigning or assigning a meter changes just one connected group of cells, unless there has to be a rebuild.
6. The graph never has a cycle. A new meter that would close one rebuilds it with new seeds, and no meter is lost.
7. A change that headquarters refuses leaves the directory as it was.
8. A relay never calls a message from another generation stale. It refuses one from a lower generation as `:old_generation`, unless it's `:damaged` or the `:wrong_kind`.
9. A message that has lost its end, or gained bytes after its first 26, is always refused as `:damaged`, whatever its checksum. Other damage rests on the checksum, and so do bytes gained among the first 26.
10. Neither form of a group's patch is ever read as the other. A relay refuses the old form, `'G'`, as `:damaged`, and an older relay refuses today's.
11. A restore with the whole log loses nothing, and returns the very bytes that the log's changes and restores first gave. A relay at any point since the save follows those with no snapshot.
12. Whatever the log has lost, a relay that accepts the handover sends every registered meter to the restored directory's collector. What it has lost may be detected by the 32-bit history.
13. A save that's cut, lengthened or damaged is refused as `:damaged`. A right checksum doesn't excuse the wrong length, or contents that no directory could have. No save can crash a restore.
14. A relay refuses a save as `:damaged`. An older relay refuses a handover as `:damaged`, and can still follow a restored directory from its snapshot.
15. A save takes at most 24 bytes a meter, plus a snapshot's size, plus 100. A handover takes at most 64 bytes, and changes no cell.
16. A relay's snapshot is the same bytes as headquarters' at that point, and making it takes no more memory than the arrays and that message.
17. An assignment gives no patch, and uses no sequence number, exactly when an up-to-date relay already gives that collector and no rebuild is needed. A new meter that would close a cycle, or that there's no room for, always needs one. Any patch is the very one that adding or reassigning would give. A restore returns a patch for its entry only if it gave one.
18. An assignment that's unchanged leaves the directory as it was, so the log may have it or leave it out.
19. The example for restarts never replaces a relay's arrays with a new directory's just because its journal is missing. It tells that from a first start by headquarters' own files.
20. No run of kills and power cuts stops that example from starting, loses a synced change, or makes its relay need a snapshot. It refuses a damaged record that has a synced one after it, apart from the open question's zeros.
21. Short of a chance match of the 32-bit history, a relay that passes `agrees_with` sends every registered meter to its current collector. One that has had every patch always passes, and one at another version, or that got there by other patches, doesn't.
22. A relay's process needs at most twice its largest arrays plus 16 MB, if it holds one message at a time.

## Other rules
- A change flips the smaller of the two groups beside the meter. An addition or a reassignment that leaves every cell as it was still has a patch and a sequence number.
- A rebuild's patch has to be in sequence like any other, and a handover has to leave from the relay's own state. Only a snapshot can skip ahead.
- A handover whose sequence isn't 0, or that doesn't lead to a higher generation than it leaves from, is `:damaged`.
- Adding a meter that's already registered is refused, even with the same collector, and so is listing one twice at the start.
- A directory starts with room for an eighth more meters than it has, plus 16, unless `Settings.capacity` gives enough. When it's full, it grows by the same rule. It never shrinks, and holds at most 2^30 meters, since cells are numbered in 32 bits.
- `collector_bits` is fixed for a directory's life. To change it, make a new directory with a higher generation.
- A fingerprint that's cut, lengthened or damaged just doesn't agree.
- The package stores nothing. The caller keeps the save, the log and the generation.
- An older example wrote no status.txt. If its first run crashed before it made the journal, that looks like a lost journal, so today's example stops until it's told to start afresh.
- The seeds follow from the generation that `Directory.new` was given, and a restore carries on from the saved ones. So the same calls give the same messages.
- No directory could have a meter twice, a cycle, more meters than room, room for over 2^30, arrays of the wrong size for its room, a link order that doesn't have each meter once, seeds that aren't the last that it drew, or a bit set after its last cell. A restore doesn't ask whether the saved version and history were ever reached.
- A log entry's place is counted from 0. An entry that would need a sequence number past 2^64 - 1 is refused like any other bad entry. An assignment that gives no patch needs none.
- The utility issues its own meter numbers, so nobody hostile chooses them. Seeds aren't secret, and chosen numbers could force rebuilds and make one `add` take minutes.
- The link may lose, repeat, reorder or damage a message, but nobody forges one. So messages have a checksum and no signature.
- A relay gives an arbitrary number for a meter that isn't registered, and a collector rejects a meter that isn't its own. Those numbers aren't spread evenly: in a new directory, over a third of them are 0.
