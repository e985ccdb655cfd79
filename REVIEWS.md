# Reviews

## 2027-01-09, of 71ac6fd
There's one bug, in README.md's example for restarts. I found none in the package itself.

### Bug: after a kill and then a power cut, the restart example never starts again
- **Input.** Take the program under "Restarts" in README.md, and run it once to its end. Kill the second run after it has written a record to journal.bin, and before that's synced. Cut the power at the same point in the third run, so that those two records come back as zeros. Then run it again.
- **The right answer.** It starts, and prints 9 and "0 changes in the list". README.md says "This routine is safe wherever a crash falls". The save and every synced record are whole, and nothing was sent for the two that were lost.
- **What it did.** It exits with 1 and `error: damaged_journal`, and so does every later run. Headquarters stays down until someone mends the file by hand. With one such record, it recovers.
- **To see it in the simulator,** give the `stet test --thorough` in test/routine.sh `--for 4m`. It failed within 20 s, and also fails with `simulate(only: [:crash, :power_loss], …)`. The gate's shorter search passes.
- **To see it on a real disk,** run the built example once, and then twice under `strace -e trace=fsync -e inject=fsync:signal=KILL:when=3`. journal.bin grows from 183 bytes to 217, none of them synced. Zero those 34 bytes, which stands in for the power cut, and run it again.

### For the owner to decide
1. **A log that has lost an entry with no patch gives no warning.** In the ticket's directory, save, assign D to 7, remove B, and restore with an empty log. The relay accepts the handover, B is registered again, and D isn't. Reassigning A to 512 then sends D's readings to 512 too. Rule 12 holds, since D is no longer registered, but nothing tells anyone. README.md said that what a log has lost is detected, and now gives this limit.
2. **The example takes damage to its last record for a torn write.** After its first run, flip a bit in the journal's last record, which is a synced assignment with no patch. The next run drops that meter without a word, until the list assigns it again.
3. **The example takes a missing journal for a first start,** even with a counter and a relay from earlier runs. It makes a new directory and replaces the relay's arrays with that one's, logging only that a relay needs a snapshot.
4. **An assignment can give a rebuild though relays have it right,** which the ticket rules out. It's the open question in NOTES.md. In the ticket's directory, assigning 4,000,000,227 to 7 gives one. No reading goes astray.
5. **Unregistered meters crowd collector 0,** as NOTES.md accepts. With 5 million registered, 38% of a million others went there.

### What I tried, and found right
- 7.2 million random steps against a map, with collectors of 1 to 32 bits, room for 0 meters and up, and meters and generations near 0 and 2^64. They had 15,000 rebuilds, 179,000 restores that gave the same patches, 50,000 handovers accepted from shortened or reordered logs, and a damaged copy of every patch.
- 5 million meters that were 1, 2^32 or 2^40 apart, with no spare room. Patches averaged 41 bytes, and replacing every meter took 2 to 4 rebuilds.
- Assigning 5 million meters to an empty directory, and restoring that log, in about 10 s each. A list with one meter twice, or all of them twice, is refused in about a second.
- 200,000 changes, with saves and a restore, here and at 29f8d40, before assignments. The checksums of the two versions' bytes agree.
- The demo, and the benchmark at a million meters, which is close to README.md's table.
- `stet prove` says that it "doesn't build" some lines of `Cells.filled_by`. They're proved all the same: a slip put there, in a scratch copy, stopped the proof.

I didn't try 2^30 meters, which won't fit in memory here, or forged messages and hostile meter numbers, which NOTES.md rules out.
