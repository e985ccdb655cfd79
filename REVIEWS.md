# Reviews

## 2027-01-09, of 71ac6fd
There's one bug, in README.md's example for restarts. I found none in the package itself.

### Bug: after a kill and then a power cut, the restart example never starts again
- **Input.** Take the program under "Restarts" in README.md, and run it once to its end. Kill the second run after it has written a record to journal.bin, and before that's synced. Cut the power at the same point in the third run, so that those two records come back as zeros. Then run it again.
- **The right answer.** It starts, and prints 9 and "0 changes in the list". README.md says "This routine is safe wherever a crash falls". The save and every synced record are whole, and nothing was sent for the two that were lost.
- **What it did.** It exits with 1 and `error: damaged_journal`, and so does every later run. Headquarters stays down until someone mends the file by hand. With one such record, it recovers.
- **To see it in the simulator,** give the `stet test --thorough` in test/routine.sh `--for 4m`. It failed within 20 s, and also fails with `simulate(only: [:crash, :power_loss], …)`. The gate's shorter search passes.
- **To see it on a real disk,** run the built example once, and then twice under `strace -e trace=fsync -e inject=fsync:signal=KILL:when=3`. journal.bin grows from 183 bytes to 217, none of them synced. Zero those 34 bytes, which stands in for the power cut, and run it again.

### For the owner to decide
1. **A log that has lost an entry with no patch gives no warning.** In the ticket's directory, save, assign D to 7, remove B, and restore with an empty log. The relay accepts the handover, B is registered again, and D isn't. Reassigning A to 512 then sends D's readings to 512 too. Rule 12 holds, since D is no longer registered, but nothing tells anyone. README.md said that what a log has lost is detected, and now gives this limit.
2. **The example takes damage to its last record for a torn write.** After its first run, flip a bit in the journal's last record, which is a synced assignment with no patch. The next run drops that meter without a word, until the list assigns it again.
3. **The example takes a missing journal for a first start,** even with a counter and a relay from earlier runs. It makes a new directory and replaces the relay's arrays with that one's, logging only that a relay needs a snapshot.
4. **An assignment can give a rebuild though relays have it right,** which the ticket rules out. It's the open question in NOTES.md. In the ticket's directory, assigning 4,000,000,227 to 7 gives one. No reading goes astray.
5. **Unregistered meters crowd collector 0,** as NOTES.md accepts. With 5 million registered, 38% of a million others went there.

### What I tried, and found right
- 7.2 million random steps against a map, with collectors of 1 to 32 bits, room for 0 meters and up, and meters and generations near 0 and 2^64. They had 15,000 rebuilds, 179,000 restores that gave the same patches, 50,000 handovers accepted from shortened or reordered logs, and a damaged copy of every patch.
- 5 million meters that were 1, 2^32 or 2^40 apart, with no spare room. Patches averaged 41 bytes, and replacing every meter took 2 to 4 rebuilds.
- Assigning 5 million meters to an empty directory, and restoring that log, in about 10 s each. A list with one meter twice, or all of them twice, is refused in about a second.
- 200,000 changes, with saves and a restore, here and at 29f8d40, before assignments. The checksums of the two versions' bytes agree.
- The demo, and the benchmark at a million meters, which is close to README.md's table.
- `stet prove` says that it "doesn't build" some lines of `Cells.filled_by`. They're proved all the same: a slip put there, in a scratch copy, stopped the proof.

I didn't try 2^30 meters, which won't fit in memory here, or forged messages and hostile meter numbers, which NOTES.md rules out.

## 2027-01-09, a second review, of 347e28f
I looked where the review above didn't, and found no new bug. The code hasn't changed since, so its bug and its five points still stand.

### For the owner to decide
1. **A growing relay can need three times its arrays, where README.md says twice.** Start a relay from a million meters, 4,000,000,000 + n at collector n mod 1,000, with 10-bit collectors at generation 1. Keep adding meters in that way, and have the relay read each rebuild from a file, apply it and drop it. At sequence 265,661, a release build peaks at 11.9 MB, for arrays of 4.15 MB. From 600,000 meters, it reaches 3.0 times. The extra seems to be freed memory that Stet's runtime keeps, so I don't count it as the package's bug, but a relay that's sized by README.md would run short. It was never over 4.4 MB, so from 2 million meters up the peak stayed under 2.2 times. test/memory.stet only tries arrays of 64 MB that don't grow.
2. **Going back to a backup that has the counter in it can misdirect readings with no warning.** In the ticket's directory, save, restore at 201, and move A to 512, with a relay following. Restore that save at 201 again, as the backup's counter would, and move B to 9. The relay calls both patches `:stale`, and answers 512 and 8 where headquarters has 7 and 9. README.md gives this limit, as a generation that's used twice, but doesn't say that a backup leads to it. Its check of comparing versions finds them equal, and a night's list that matches headquarters sends nothing that would show it.
3. **A night's list with a meter twice goes unnoticed.** If it has A at 7 and later at 9, the last one wins. Every night after the first, A is moved to 7 and back, with two patches. `Directory.new` refuses such a list, but `assign` only sees one line at a time.
4. **Nothing lists a directory's meters.** So the caller needs its own record to find those that have left the night's list. Until they're removed, they take room in every relay.
5. **The restart example stops if relay.bin is damaged.** Cut that file to 20 bytes, and each run fails with "the message is incomplete or damaged", which doesn't name the file, though headquarters could give it a snapshot.

### What I tried, and found right
- The same 192,000 steps, with collectors of 1 to 32 bits and numbers near 2^53 and 2^64, in four kinds of native build, in JavaScript and in Wasm. The checksums of their patches and saves agree.
- The real code of three earlier versions, f989382, c0319ab and 29f8d40, beside today's for 300,000 steps. Each relay refused just the kinds that README.md says, and had the right answers after a snapshot. Saves pass both ways between 29f8d40 and today.
- `stet release` of the package, and of the restart example as a program that imports it, and `stet prove deps` there.
- The restart example started eight at a time, and with its journal behind a link, cut to every length or replaced during a run. Also with a lost counter, a limit on file size, and a full disk at each of a run's first six syncs. The only silent loss was of the journal's last record, as in points 1 and 2 of the first review.
- Whether the known bug hides another. In a scratch copy of the example without the check that it trips, 313,000 simulations of four faulty runs in a row all passed.
- A new save with the log from before it, 100,000 times. The restore either refused it or ended with the right meters.
- Room for 461 million meters with 32-bit collectors, so a snapshot of over 4 GiB, with 2 million of them registered.
- `assign` beside `add` and `reassign` with 5 million meters, with and without spare room. Each took 0.5 to 0.75 µs.

I didn't try 2^30 meters either, or run a build for ARM.
