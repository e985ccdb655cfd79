# othello
An updatable Othello hash, which tells small relays which collector owns a meter without storing any meter numbers. Each meter hashes to one cell in each of two arrays, and the XOR of those cells is its collector. With 1,024 collectors, a relay needs about 3.3 bytes for each meter.

Headquarters keeps a `Directory`, and each change that relays need returns a patch of about 39 bytes. You carry the bytes to each `Relay`, since the package does no input or output. Add it to a program with `stet add DIR utility/othello`, where DIR is this folder.

```stet
import utility/othello { Directory, Relay, Settings }

fn main() {
  // Headquarters puts two meters at collectors 7 and 8. Ten bits allow 1,024 collectors.
  // A real program needs a higher generation at each start, as "Generations" explains.
  settings = Settings { collector_bits: 10, generation: 1 }
  var directory = Directory.new(settings, [(4_000_000_001, 7), (4_000_000_002, 8)])

  // A relay starts from a snapshot, and can then look up any registered meter.
  var relay = Relay.new(directory.snapshot())
  Console.print("{relay.lookup(4_000_000_001)}")  // 7

  // Headquarters moves that meter, and the relay applies the patch.
  patch = directory.reassign(4_000_000_001, 512)
  relay.apply(patch.bytes)
  Console.print("{relay.lookup(4_000_000_001)}")  // 512
}
```

examples/generations/main.stet adds a saved counter, and handles a relay's refusals. demo/main.stet is a longer example, which `stet build demo/main.stet -o tmp/demo && tmp/demo` builds and runs.

| Call | What it does |
|-|-|
| `Directory.new(settings, assignments)` | Builds a directory from `(meter, collector)` pairs. A meter is a u64, and a collector has 1 to 32 bits. |
| `add(meter, collector)` | Registers a meter, and returns a patch. If that would close a cycle or there's no room, the patch is a rebuild with new seeds, and is as large as a snapshot. |
| `reassign(meter, collector)` | Moves a meter, and returns a patch. It never rebuilds. |
| `assign(meter, collector)` | Leaves a meter registered at a collector, whether or not it was registered before. Returns an `outcome`, and a `patch` only if relays need one. See "Assigning". |
| `remove(meter)` | Retires a meter. Relays need no patch for that. |
| `lookup(meter)` | Returns the collector, or none if the meter isn't registered. |
| `snapshot()` | Returns both arrays as one message. |
| `agrees_with(fingerprint)` | Says whether the relay that gave this fingerprint is at the directory's version, and got there by the same patches. |
| `save()` | Returns all of the directory as bytes: 12 for each meter, a snapshot's size and 16 more. **A save holds meter numbers.** |
| `Directory.restore(save, log, generation)` | Returns the directory that a save and a log lead to, and the patches that take relays there. See "Restarts". |
| `Relay.new(snapshot)` | Starts a relay. |
| `lookup(meter)`, `lookup_all(meters)` | Return collectors. **A meter that isn't registered gets an arbitrary number,** which may not be one of your collectors. |
| `apply(patch)` | Applies the next patch whole, or refuses it as `:stale`, `:old_generation`, `:gap`, `:diverged`, `:damaged` or `:wrong_kind`. |
| `catch_up(snapshot)` | Jumps to a snapshot. One that's older than the relay is refused as `:stale`, or as `:old_generation` if its generation is lower. |
| `snapshot()` | Returns the same bytes as headquarters' snapshot at the relay's version, to restart from or to pass to a neighbor. |
| `fingerprint()` | Returns 20 bytes to send to headquarters, for `agrees_with`. |

A relay only notices a lost patch when a later one arrives. **So from time to time, send `relay.fingerprint()` to headquarters, and check it with `directory.agrees_with`.** If the relay doesn't agree once its patches have had time to arrive, send it a snapshot. Don't just compare versions, which can be equal though the relay is wrong.

The messages' format is at the top of core/wire.stet, and a save's is in core/save_format.stet. They have a checksum but no signature, so use a link that you trust.

**A relay's process needs at most twice its arrays plus 16 MB,** however small it is and however it grows. Go by the largest that `relay.memory_size()` will reach, which rises by an eighth each time that the directory fills. The second copy is a rebuild or a snapshot, so drop one such message before you read or make the next. The 16 MB is for the process itself and for freed memory that Stet's runtime keeps. Add whatever your own program holds.

A group's patch has the kind `'P'`. Older versions of this package use `'G'`, and each side refuses the other's as `:damaged`. Snapshots and rebuilds are the same in both, so while a relay and headquarters differ, the relay needs a snapshot after each group's patch.

## Assigning
`assign` suits a full list of meters, most of which haven't changed. It's refused only if the collector is too large, or a new meter would be one more than 2^30.

| The meter was | `outcome` | `patch` |
|-|-|-|
| At that collector | `:unchanged` | None. |
| At another collector | `:moved` | The one that `reassign` gives. |
| Not registered | `:registered` | None if an up-to-date relay already gives that collector, as it usually does for a meter that's reconnected. Otherwise, the one that `add` gives. |

With no patch, no sequence number is used. **A new meter that would close a cycle, or that there's no room for, always gives a rebuild's patch,** even if relays have it right. `add` and `reassign` always give a patch.

## Generations
Each time that headquarters makes or restores its directory, it needs a higher generation. Take that from a counter that you save, and not from the clock, which can be set back.

`:stale` is only for the relay's own generation, and you can drop such a message. **Don't ignore `:old_generation`.** The message may just be late, or headquarters may have come back with a lower generation, and a relay can't tell which. So compare `relay.version` with `directory.version`. If headquarters is behind, the relay is refusing all of its changes. Then raise your saved counter, make the directory again with a generation above every relay's, and send each relay a snapshot.

**A generation that's used twice can still look like repeats.** Relays refuse the second directory's patches as `:stale` until its sequence passes theirs, and keep their old answers meanwhile. `agrees_with` finds such a relay.

**To go back to a backup safely,** never let the counter go back with it:
1. Stop headquarters, and put back the save and its log, but keep today's counter. If that's lost, set it above every generation that may have been used, even by a relay that's out of reach.
2. Restore, and send the patches as usual. The changes since the backup are lost, so make them again.
3. Check every relay with `agrees_with`, and send a snapshot to each that doesn't agree. If one refuses that as `:stale` or `:old_generation`, the counter was too low, so raise it above that relay's generation and restore again.

## Restarts
With a save and a log, headquarters can restart without sending any snapshot. The *log* is your list of what has happened since the save, in order. It has an `Entry` for each change that was accepted, which is `:add(meter, collector)`, `:reassign(meter, collector)`, `:assign(meter, collector)` or `:remove(meter)`, and `:restore(generation)` for each restore. An assignment that was `:unchanged` may be left out.

`Directory.restore` returns a `directory`, at the new generation and sequence 0, and `patches`. Those are the log's patches, byte for byte, since some may never have been sent, and then the *handover*. An assignment's entry only has a patch if the assignment gave one. The handover has 41 bytes, changes no cell, and takes a relay to the new generation. A restore fails with the first of these that fits:

| Failure | Why |
|-|-|
| `:damaged` | The save is cut, lengthened or damaged, or has contents that no directory could have. |
| `:bad_entry(index, reason)` | `log[index]` can't be carried out. The reason is `:refused(error)`, `:generation_too_low` or `:out_of_sequence_numbers`. |
| `:generation_too_low` | The new generation isn't higher than the save's and all of the log's. |

A relay is given the handover by `apply`. It refuses it as `:gap` if it has missed an earlier patch, and as `:diverged` if the log has lost a change that the relay saw, and then it needs a snapshot. A relay with an older version of this package refuses every handover as `:damaged`, and needs a snapshot too.

**A save holds every meter's number, and a log holds some.** Guard them as you do your customer records, and never send them to a relay.

This routine is safe wherever a crash falls:
1. **Change, log, and only then send.** Have the entry on the disk before you send its patch or tell anyone that the change was made. Log removals too, though they have no patch, and don't log a change that was refused. **Log an assignment by its outcome, and not by whether it has a patch:** only one that's `:unchanged` may be left out. If logging fails, stop and restore.
2. **After a restore, sync the log that you read, log the new generation, and then send all of the patches in order.** The sync is needed since a kill can leave an entry that reads back but isn't on the disk yet. A relay calls the patches that it has had `:stale` or `:old_generation`.
3. **Replace the save and empty the log in one step.** A log is only right for its own save, and `restore` can't always tell if it's given another's.
4. **Save only once the patches so far have been delivered,** or are stored elsewhere. A new save can't give them again, so a relay that still lacks one needs a snapshot.

A relay can store its own snapshot from time to time. After a power cut, it starts from that, and needs only the patches since.

examples/restarts/main.stet is a whole program that follows this routine.

### Lost and damaged files
Headquarters' files are journal.bin, generation.txt and status.txt. relay.bin is the relay's.

**If the journal is missing, the example stops** and changes nothing, since a new directory would misdirect every meter. It carries on once the journal is put back. Either of the other two files shows that it has run before, so **losing all of headquarters' files looks like a first start,** and it then makes a new directory.

**To start afresh on purpose,** stop headquarters, move the journal away, and write the word `afresh` in status.txt. Keep generation.txt, so that the new directory has a higher generation than any relay. The next run makes that directory, and every relay needs its snapshot.

A damaged record with another after it stops the example with `damaged_journal`. **Damage to the last record can't be told from a torn write,** so that record is dropped with no warning, even if it was synced. An older version of this example had no status.txt, and a crash could leave several of its records as zeros. So while there's no such file, all of the zeros at the journal's end are dropped too.

If the relay's stored snapshot is damaged, the example says so, starts the relay from headquarters' snapshot, and carries on.

## Speed
bench/main.stet measured these on one core of a server, with 10-bit collectors.

| | 1 million meters | 10 million |
|-|-:|-:|
| A relay's arrays | 3.3 MB | 33 MB |
| `Directory.new` | 0.14 s | 1.3 s |
| `Relay.lookup` | 8 ns | 40 ns |
| `Relay.lookup_all`, for each meter | 6 ns | 14 ns |
| `add` or `reassign`, with no rebuild | 0.6 µs | 0.9 µs |
| `Relay.apply`, with no rebuild | 50 ns | 85 ns |
| `save` | 0.01 s | 0.2 s |
| `Directory.restore`, with an empty log | 0.05 s | 0.8 s |

`assign` takes about as long as `add` or `reassign`, and about a sixth of that for a meter that's unchanged.

## What's proved
These hold for any meters, collectors, seeds and sizes. A relay's *history* is a 32-bit checksum of the patches that led to its state. proved.stet has the laws about a directory and a relay together, core/protocol.stet says what each message means, and ledger.stet what a save and a log mean.

- **After each patch, a relay sends every registered meter to its current collector.** That covers the whole way, from the graph through the bytes of a snapshot or a patch to the relay's packed arrays, and it includes rebuilds. `lookup_all` gives the same answers as `lookup`.
- A relay accepts the patch that's next. If a directory's patches are lost, repeated or reordered, it refuses all of the others, and keeps the right answers for the version that it has reached. It never accepts a patch with the wrong generation, sequence number, history or checksum.
- A relay accepts a directory's snapshot unless the relay is already at a later version, and can then follow that directory. It never goes back to an earlier version.
- **A relay refuses every message that has lost its end as `:damaged`,** even if its last four bytes are a right checksum. The same goes for one that has gained bytes anywhere after its first 26. A relay accepts no message of the kind `'G'`, and a group's patch never has a kind that older relays know.
- A relay never calls a message from another generation stale. It refuses a whole message of the right kind as `:old_generation` exactly when its generation is lower than the relay's.
- A message that a relay refuses, or a change that headquarters refuses, changes nothing.
- A directory acts like a map from meters to collectors: a change affects its own meter and no other. It's refused only if the collector is too large, the meter is already registered for `add` or isn't for `reassign` or `remove`, or there would be more than 2^30 meters, and then it always is.
- The graph never has a cycle. An addition rebuilds exactly when it would close one or there's no room. Any other addition, and any reassignment, only changes cells in the smaller of the two connected groups beside the meter.
- **An assignment has no patch exactly when an up-to-date relay already gives its collector and no rebuild is needed.** It then changes no cell and uses no sequence number. Otherwise its patch is the very one that `add` or `reassign` would have given. Its outcome is right, and one that's `:unchanged` leaves the whole directory as it was.
- Each addition, reassignment or assignment with a patch raises the sequence number by exactly one. A removal changes neither that number nor any cell.
- The arrays have 2.33 cells for each meter that there's room for, and at most two more. A directory only grows when it's full, and then has room for at most an eighth more meters than it holds, plus 16.
- **A restore with the whole log loses nothing.** It's refused only if the new generation is too low. Otherwise it has the meters, collectors, collector size, room and cells of the directory that crashed, through any earlier restores, and all that's proved of a directory holds for it.
- A relay from the time of the save accepts each of the patches that a restore returns, and then sends every registered meter to the restored directory's collector. Each entry that needs a patch has one, and the handover is last. It's only tested that those are the bytes that were first sent, and so that a relay which has already had some of them can follow too.
- A handover has at most 64 bytes, and changes no cell. A relay in an earlier generation accepts it exactly when the relay has the version and history that the handover leaves from. Otherwise the relay says `:gap` if it's at an earlier version, and `:diverged` if not.
- A restore says `:damaged` exactly when the bytes aren't one whole save with a right checksum, or have the impossible contents that NOTES.md lists. That includes every save that has lost its end, or gained bytes after its first 42, whatever its checksum. Next it names the first entry that can't be carried out, and the new generation is checked last. No save or log can crash it.
- Saving changes nothing, and a save takes at most 24 bytes a meter, plus a snapshot's size, plus 100. A relay refuses it as `:damaged`.
- **A relay passes `agrees_with` exactly when it has the directory's version and history.** So one that has had every patch, or has caught up, always passes, and one at another version never does.
- A relay that starts from another's snapshot has the same version, history and cells.
- No message or meter number can crash or hang a relay, and a single lookup allocates nothing. No call can crash headquarters, until a directory has made 2^64 - 1 changes. Its `lookup`, `reassign`, `remove`, `snapshot` and `save` always end.

## Where the proofs stop
- **`Directory.new`, `add`, `assign` and `restore` aren't proved to end.** They may have to draw seeds until the graph has no cycle, which about half of all draws give. Someone who can choose meter numbers can spoil each draw in advance, and make one call take minutes. Each draw, each search of the graph and the reading of a save are proved to end. A list that has a meter twice is never accepted, but it's only tested that `Directory.new` stops drawing and refuses it.
- **Other damage and divergence are detected by 32-bit checksums.** It's proved that relays and restores compare them, but about one in four billion damaged messages, damaged saves or diverged histories would match, and a forger can always make one match. The relay may then give wrong answers until it catches up. Bytes that are put in among a message's first 26 count as such damage, if they happen to leave it with a size field that's right for its new length.
- **That a relay which passes `agrees_with` has the right answers rests on the history too.** About one in four billion relays that reached the same version by other patches would pass. That the rest don't is only tested, in tests/backups.tests.
- **A lost log entry can go unnoticed.** Relays detect a loss by that same 32-bit history, so only if it changes the patches that they've had. A removal, or an assignment with no patch, can be lost with no warning, and the restored directory then has a meter too many or too few. Short of a chance match, a relay that accepts the handover still agrees with the restored directory. That's only tested, in tests/crashes.tests.
- Running out of memory isn't covered, and nor is what a relay answers for a meter that isn't registered, beyond that it fits in `collector_bits`.
- The proofs rely on the claims of Stet's own libraries.

## What's only tested
- Short of such a match, a patch that has a flipped bit is refused, and so is one from a directory that has diverged. tests/link.tests runs relays on a link that loses, repeats, reorders and damages messages.
- The other refusals give the right reason, such as `:gap` and not `:diverged`, and so does a log's bad entry.
- A restore returns the very bytes that the log's changes and restores first gave, so a relay can follow from any point since the save. tests/crashes.tests compares them after random changes, saves and crashes, and test/restart.stet and test/nightly.stet do with 5 million meters.
- A save with a flipped bit is refused, and a relay's snapshot is the same bytes as headquarters'.
- The routine under "Restarts" always starts after kills and power cuts, loses nothing that was synced, and needs no snapshot. test/routine.sh runs its example with two kills at every pair of points before a power cut, with twelve random crashes in a row, and with disk failures, mostly one at a time. It also tests what's said under "Lost and damaged files".
- The hash functions and the messages' bytes are the ones that relays in the field expect. The proofs show that both sides of this package agree, and examples that were worked by hand fix the format.
- Patches average under 44 bytes, and rebuilds are rare and use new seeds. test/millions.stet checks the sizes, and every meter, with 3.6 million of them.
- A directory starts with the room that `Settings.capacity` asks for, or else with an eighth to spare.
- A relay holds no more than its arrays and one message, even during a rebuild or while it makes a snapshot. test/memory.stet measures that.
- A relay's process stays within twice its arrays plus 16 MB. test/growth.sh measures small and growing relays, in a native build on Linux. In thousands of other runs, the most that one needed beyond twice its arrays was 9.6 MB.

## Where things are
| Place | What it holds |
|-|-|
| othello.stet, restarts.stet, relay.stet | The public calls. |
| core/ | The arrays, the graph, and the formats of messages (wire.stet) and saves (save_format.stet). |
| proved.stet, ledger.stet, core/protocol.stet | The laws about a directory and a relay together, what a save and a log mean, and what each message means. |
| X.tests | The tests of the module X beside it, which can see its private parts. |
| tests/ | Tests of the whole package, and the helpers that tests share. `stet test` runs them, with a simulated disk. |
| test/ | Scripts that run real, built programs, to try large sizes, memory and a user's copy of each example. Only `stet test --scripts` runs them. |
| test_support/ | The code that those scripts use. It's kept apart since Stet takes any program in test/ for a script. |
| examples/, demo/, bench/ | Programs to copy, a demonstration of a bad link, and the benchmark. |
