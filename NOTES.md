# Notes

## Rules that must always hold
1. **Answers.** After each complete patch, a relay sends every registered meter's readings to its current collector.
2. **Order.** A relay accepts the patch that's next, and refuses any that's out of sequence, even a rebuild or a handover. Only a snapshot can skip ahead. It never calls a message from another generation stale, and refuses one from a lower generation as `:old_generation`, unless it's `:damaged` or the `:wrong_kind`.
3. **Damage.** No message can crash a relay, and one that's refused, cut short or damaged changes nothing. One that has lost its end, or gained bytes after its first 26, is always refused as `:damaged`, whatever its checksum. Other damage rests on the checksum, and so do bytes gained among the first 26.
4. **Older relays.** Neither form of a group's patch is ever read as the other: a relay refuses the old form, `'G'`, as `:damaged`, and a relay that reads that form refuses today's. A relay from before handovers refuses one as `:damaged`, and can still follow a restored directory from its snapshot.
5. **Memory.** A relay stores no meter numbers, and needs about 2.33 cells for each meter that there's room for. Making a snapshot takes no more than the arrays and that message. Its process needs at most twice its largest arrays plus 16 MB, if it holds one message at a time.
6. **The graph** never has a cycle. A new meter that would close one rebuilds it with new seeds, and no meter is lost. Short of a rebuild, adding, reassigning or assigning a meter changes just one connected group of cells.
7. **No change.** A change that headquarters refuses leaves the directory as it was. So does an assignment that's unchanged, which the log may therefore have or leave out.
8. **Assigning** gives no patch, and uses no sequence number, exactly when an up-to-date relay already gives that collector and no rebuild is needed. A new meter that would close a cycle, or that there's no room for, always needs one. Any patch is the very one that adding or reassigning would give.
9. **A restore** with the whole log loses nothing, and returns the very bytes that the log's changes and restores first gave, with no patch for an entry that gave none. A relay at any point since the save follows those with no snapshot.
10. **A handover** takes at most 64 bytes, and changes no cell. Whatever the log has lost, a relay that accepts it sends every registered meter to the restored directory's collector. What the log has lost may be detected by the 32-bit history.
11. **A save** takes at most 24 bytes a meter, plus a snapshot's size, plus 100. No save can crash a restore, and one that's cut, lengthened or damaged is refused as `:damaged`. A right checksum doesn't excuse the wrong length, or contents that no directory could have. A relay refuses any save as `:damaged`.
12. **Agreement.** A relay's snapshot is the same bytes as headquarters' at that point. A relay that has had every patch always passes `agrees_with`, and one at another version never does. Short of a chance match of the 32-bit history, one that got there by other patches doesn't pass, and one that passes sends every registered meter to its current collector.
13. **A missing journal** never makes the restart example replace a relay's arrays with a new directory's. It tells that from a first start by headquarters' own files.
14. **Crashes.** No run of kills and power cuts stops the restart example from starting, loses a synced change, or makes its relay need a snapshot. It refuses a damaged record that has a synced one after it, except that an older journal's trailing zeros are dropped while there's no status.txt.

## Other rules
- Adding a meter that's already registered is refused, even with the same collector.
- Unless `Settings.capacity` gives enough room, a directory starts with room for an eighth more meters than it has, plus 16. When it's full, it grows by the same rule. It never shrinks.
- `collector_bits` is fixed for a directory's life. To change it, make a new directory with a higher generation.
- The seeds follow from the generation that `Directory.new` was given, and a restore carries on from the saved ones. So the same calls give the same messages.
- A handover whose sequence isn't 0, or that doesn't lead to a higher generation than it leaves from, is `:damaged`.
- A fingerprint that's cut, lengthened or damaged just doesn't agree.
- No directory could have a meter twice, a cycle, more meters than room, room for over 2^30, arrays of the wrong size for its room, a link order that doesn't have each meter once, seeds that aren't the last that it drew, or a bit set after its last cell. A restore doesn't ask whether the saved version and history were ever reached.
- A log entry's place is counted from 0. An entry that would need a sequence number past 2^64 - 1 is refused like any other bad entry. An assignment that gives no patch needs none.
- An older restart example wrote no status.txt. If its first run crashed before it made the journal, that looks like a lost journal, so today's example stops until it's told to start afresh.
- The utility issues its own meter numbers, so nobody hostile chooses them, and the seeds aren't secret.
- A collector rejects a meter that isn't its own. The numbers that a relay gives for unregistered meters aren't spread evenly: in a new directory, over a third of them are 0.
