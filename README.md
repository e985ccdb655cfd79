# othello
This package tells a utility's small relays which collector owns each meter, without storing any meter numbers in them. With 1,024 collectors, a relay needs about 3.3 bytes for each meter. It's an Othello hash: each meter hashes to one cell in each of two arrays, and the XOR of those cells is its collector.

Headquarters keeps a `Directory`, which knows the meters. Each `Relay` starts from a *snapshot* of the arrays, and then applies a *patch* of about 39 bytes for each change. The package does no input or output, so your program carries and stores those bytes.

Before you rely on it, read [Keeping relays right](#keeping-relays-right), [Restarts](#restarts), [Going back to a backup](#going-back-to-a-backup), [Memory](#memory) and [Limits](#limits). Later sections say [what's proved](#whats-proved) and [what's only tested](#whats-only-tested).

## A first program
Make a program with `stet new app tool empty`. In its folder, run `stet add DIR utility/othello`, where DIR is this folder. Then put this in src/main.stet, and `stet run` prints 7 and 512.

```stet
import utility/othello { Directory, Relay, Settings }

fn main() {
  // Headquarters puts two meters at collectors 7 and 8. Ten bits allow 1,024 collectors.
  // A real program needs a higher generation at each start, as "Generations" explains.
  settings = Settings { collector_bits: 10, generation: 1 }
  var directory = Directory.new(settings, [(4_000_000_001, 7), (4_000_000_002, 8)])

  // A relay starts from a snapshot, and can then look up any registered meter.
  var relay = Relay.new(directory.snapshot())
  Console.print("{relay.lookup(4_000_000_001)}")  // 7

  // Headquarters moves that meter, and the relay applies the patch.
  patch = directory.reassign(4_000_000_001, 512)
  relay.apply(patch.bytes)
  Console.print("{relay.lookup(4_000_000_001)}")  // 512
}
```

demo/main.stet follows a relay through a repeated patch, a lost one and a rebuild. To see it, run `stet run demo/main.stet` in this folder.

## The calls
| At headquarters | What it does |
|-|-|
| `Directory.new(settings, assignments)` | Builds a directory from `(meter, collector)` pairs. |
| `add(meter, collector)` | Registers a meter, and always returns a patch. If the meter would close a cycle in the graph of cells, or there's no room, the patch is a *rebuild* with new seeds, and is as large as a snapshot. |
| `reassign(meter, collector)` | Moves a meter, and always returns a patch. It never rebuilds. |
| `assign(meter, collector)` | Adds or moves a meter as needed, and only returns a patch if relays need one. |
| `remove(meter)` | Retires a meter. Relays need no patch for that. |
| `lookup(meter)` | Returns the collector, or none if the meter isn't registered. |
| `snapshot()` | Returns both arrays as one message. |
| `agrees_with(fingerprint)` | Says whether a relay is at the directory's version, and got there by the same patches. |
| `save()` | Returns the whole directory as bytes: 12 for each meter, a snapshot's size and 16 more. |
| `Directory.restore(save, log, generation)` | Makes the directory again after a restart. |

| At a relay | What it does |
|-|-|
| `Relay.new(snapshot)` | Starts a relay. |
| `lookup(meter)`, `lookup_all(meters)` | Return collectors. **A meter that isn't registered gets an arbitrary number.** |
| `apply(patch)` | Applies the next patch whole, or refuses it and changes nothing. |
| `catch_up(snapshot)` | Jumps to a snapshot, unless that's older than the relay. |
| `snapshot()` | Returns the same bytes as headquarters' snapshot at the relay's version, to restart from or to pass to a neighbor. |
| `fingerprint()` | Returns 20 bytes to send to headquarters, for `agrees_with`. |

`assign` suits a full list of meters, most of which haven't changed. It returns an `outcome` and a `patch`, and uses no sequence number if there's no patch.

| The meter was | `outcome` | `patch` |
|-|-|-|
| At that collector | `:unchanged` | None. |
| At another collector | `:moved` | The one that `reassign` gives. |
| Not registered | `:registered` | None if relays already give that collector and no rebuild is needed, as is usual for a meter that's reconnected. Otherwise, the one that `add` gives. |

## Keeping relays right
A directory and a relay each have a `version`, which is a *generation* that you choose and a *sequence* number that counts the patches since. They also have a *history*, which is a 32-bit checksum of the patches that led there. A relay uses these to refuse any message that doesn't fit.

| Refusal | What it means | What to do |
|-|-|-|
| `:stale` | The relay is past this message, which is from its own generation. | Drop it. |
| `:gap` | The relay has missed an earlier patch. | Send that, or a snapshot. |
| `:diverged` | The patch follows other patches than the relay has had. | Send a snapshot. |
| `:damaged` | The message is cut, corrupt or in an old form. | Send it again, or a snapshot. |
| `:wrong_kind` | A snapshot and a patch have been mixed up. | Use the other call. |
| `:old_generation` | The message is late, or headquarters is behind the relay. | Compare their versions, as below. |

A relay only notices a lost patch when a later one arrives. **So from time to time, send `relay.fingerprint()` to headquarters, and check it with `directory.agrees_with`.** If the relay doesn't agree once its patches have had time to arrive, send it a snapshot. Don't just compare versions, which can be equal though the relay is wrong.

### Generations
**Each time that headquarters makes or restores its directory, it needs a higher generation.** Take that from a counter that you save, and not from the clock, which can be set back. examples/generations/main.stet shows how.

Don't ignore `:old_generation`. If `directory.version` is lower than `relay.version`, the relay is refusing all of headquarters' changes. Then raise your counter, make the directory again with a generation above every relay's, and send each relay a snapshot.

## Restarts
With a save and a log, headquarters can restart without sending any snapshot. The *log* is your list of what has happened since the save, in order. Each `Entry` is `:add(meter, collector)`, `:reassign(meter, collector)`, `:assign(meter, collector)`, `:remove(meter)` or `:restore(generation)`.

`Directory.restore` returns a `directory` at the new generation, and `patches` for relays to `apply`. Those are the log's patches, byte for byte, since some may never have been sent. After them comes the *handover*, a patch of 41 bytes that changes no cell and takes a relay to the new generation.

This routine is safe wherever a crash falls:
1. **Change, log, and only then send.** Have the entry on the disk before you send its patch or tell anyone that the change was made. Log every change that was accepted, even a removal or an assignment that has no patch. Only an assignment that's `:unchanged` may be left out. Don't log a change that was refused. If logging fails, stop and restore.
2. **After a restore, sync the log that you read, log the new generation, and then send all of the patches in order.** The sync is needed since a kill can leave an entry that reads back but isn't on the disk yet. A relay calls the patches that it has had `:stale` or `:old_generation`.
3. **Replace the save and empty the log in one step.** A log is only right for its own save, and `restore` can't always tell if it's given another's.
4. **Save only once the patches so far have been delivered,** or are stored elsewhere. A new save can't give them again, so a relay that still lacks one needs a snapshot.

A relay can store its own snapshot from time to time. After a power cut, it starts from that, and needs only the patches since. It refuses the handover as `:gap` if it has missed an earlier patch, and as `:diverged` if the log has lost a change that it saw, and then it needs a snapshot.

A restore fails with the first of these that fits:

| Failure | Why |
|-|-|
| `:damaged` | The save is cut, lengthened or damaged, or has contents that no directory could have. |
| `:bad_entry(index, reason)` | `log[index]` can't be carried out. The reason is `:refused(error)`, `:generation_too_low` or `:out_of_sequence_numbers`. |
| `:generation_too_low` | The new generation isn't higher than the save's and all of the log's. |

### The restart example
**examples/restarts/main.stet is a whole program that follows the routine,** and its first lines say how to copy it. Headquarters keeps its save and log in journal.bin, its counter in generation.txt, and a word in status.txt. The relay keeps its snapshot in relay.bin.

- **If the journal is missing,** the example stops and changes nothing, since a new directory would misdirect every meter. It carries on once the journal is put back.
- **To start afresh on purpose,** stop headquarters, move the journal away, and write `afresh` in status.txt. Keep generation.txt. The next run makes a new directory, and every relay needs its snapshot.
- **If a record is damaged** and has another after it, the example stops with `damaged_journal`. An older version of the example had no status.txt, and a crash could leave several of its records as zeros. So while there's no such file, the zeros at the journal's end are dropped.
- **If relay.bin is damaged or missing,** the relay starts from headquarters' snapshot. The example says so if it was damaged.

## Going back to a backup
Never let the counter go back with the backup.
1. Stop headquarters, and put back the save and its log, but keep today's counter. If that's lost, set it above every generation that may have been used, even by a relay that's out of reach.
2. Restore, and send the patches as usual. The changes since the backup are lost, so make them again.
3. Check every relay with `agrees_with`, and send a snapshot to each that doesn't agree. If one refuses that as `:stale` or `:old_generation`, the counter was too low, so raise it above that relay's generation and restore again.

## Memory
**A relay's process needs at most twice its arrays plus 16 MB,** however small it is and however it grows. Go by the largest that `relay.memory_size()` will reach, which rises by an eighth each time that the directory fills. The second copy is a rebuild or a snapshot, so drop one such message before you read or make the next. The 16 MB is for the process itself and for freed memory that Stet's runtime keeps. Add whatever your own program holds.

## Limits
- **Sizes.** A meter is a u64, and a collector has 1 to 32 bits. A directory holds at most 2^30 meters, and panics if one generation needs more than 2^64 - 1 patches.
- **A relay can't tell whether a meter is registered.** The number that it gives for any other may not be one of your collectors.
- **Nothing lists a directory's meters,** so keep your own record to find those to remove. `assign` sees one meter at a time, so if a list has a meter twice, the last one wins.
- **A save holds every meter's number, and a log holds some.** Guard them as you do your customer records, and never send them to a relay.
- **Messages have a checksum but no signature,** so use a link that you trust. A forger can always make the checksum match.
- **Checksums and histories have 32 bits.** So about one in four billion damaged messages, damaged saves or relays that had other patches would pass for right. Such a relay may give wrong answers until it catches up.
- **Someone who can choose meter numbers** can force rebuilds, and make one call take minutes.
- **A generation that's used twice can look like repeats.** Relays refuse the second directory's patches as `:stale` until its sequence passes theirs, and keep their old answers meanwhile. `agrees_with` finds such a relay.
- **A lost log entry can go unnoticed.** Relays only detect one that changes the patches that they've had. If a removal or an assignment with no patch is lost, the restored directory has a meter too many or too few, with no warning.
- **Older relays need more snapshots.** One from before handovers refuses every handover as `:damaged`. The oldest versions also have another form of patch, `'G'`, and they and today's refuse each other's as `:damaged`. Snapshots and rebuilds are the same in all, so send a snapshot after each such refusal.

The restart example has three more:
- **A kill, a failed sync and then a power cut can still lose a record** of the journal.
- **Damage to the journal's last record can't be told from a torn write,** so that record is dropped with no warning, even if it was synced.
- **Losing all three of headquarters' files looks like a first start,** and the example then makes a new directory.

## What's proved
These hold for any meters, collectors, seeds and sizes.

**Relays**
- **After each patch, a relay sends every registered meter to its current collector.** That covers the whole way from the graph, through the bytes of a snapshot, a patch or a rebuild, to the relay's arrays. `lookup_all` gives the same answers as `lookup`.
- A relay accepts the patch that's next. If a directory's patches are lost, repeated or reordered, it refuses all of the others, and keeps the right answers for the version that it has reached. It never accepts a patch with the wrong generation, sequence number, history or checksum, and a refused message changes nothing.
- A relay accepts a directory's snapshot unless it's already at a later version, and can then follow that directory. One that starts from another's snapshot has the same version, history and cells.
- A relay refuses as `:damaged` any save, and any message that has lost its end or gained bytes after its first 26, whatever its checksum. It accepts no message of the kind `'G'`, and today's small patches never have a kind that the oldest relays know.
- A relay never goes back to an earlier version, and never calls a message from another generation stale. It refuses a whole message of the right kind as `:old_generation` exactly when its generation is lower than the relay's.
- A relay passes `agrees_with` exactly when it has the directory's version and history. So one that has had every patch, or has caught up, always passes.
- No message or meter number can crash or hang a relay, and a single lookup allocates nothing.

**Headquarters**
- A directory acts like a map from meters to collectors: a change affects its own meter and no other. It's refused exactly when the collector is too large, the meter is already registered for `add` or isn't for `reassign` or `remove`, or there would be more than 2^30 meters. A refused change changes nothing.
- The graph never has a cycle. An addition rebuilds exactly when it would close one or there's no room. Any other addition, and any reassignment, only changes cells in the smaller of the two connected groups beside the meter.
- An assignment has the outcome and the patch that the table above gives. One that's `:unchanged` leaves the whole directory as it was.
- Each change with a patch raises the sequence number by exactly one. A removal, or an assignment with no patch, changes neither that number nor any cell.
- The arrays have 2.33 cells for each meter that there's room for, and at most two more. A directory only grows when it's full, and then has room for at most an eighth more meters than it holds, plus 16.
- No call can crash headquarters until it runs out of sequence numbers, and no save or log can crash a restore. `lookup`, `reassign`, `remove`, `snapshot` and `save` always end.

**Restarts**
- **A restore with the whole log loses nothing.** It's refused only if the new generation is too low. Otherwise it has the meters, collectors, collector size, room and cells of the directory that crashed, through any earlier restores, and all that's proved of a directory holds for it.
- A relay from the time of the save accepts each patch that a restore returns, and then sends every registered meter to the restored directory's collector. Each entry that needs a patch has one, and the handover is last.
- A handover has at most 64 bytes, and changes no cell. A relay in an earlier generation accepts it exactly when it has the version and history that the handover leaves from. Otherwise it says `:gap` if it's at an earlier version, and `:diverged` if not.
- A restore says `:damaged` exactly when the bytes aren't one whole save with a right checksum, or have the impossible contents that NOTES.md lists. That includes every save that has lost its end or gained bytes after its first 42, whatever its checksum. Next it names the first entry that can't be carried out, and the new generation is checked last.
- Saving changes nothing, and a save takes at most 24 bytes a meter, plus a snapshot's size, plus 100.

The proofs rely on the claims of Stet's own libraries. They don't cover running out of memory, and all that they say of a relay's answer for an unregistered meter is that it fits in `collector_bits`.

## What's only tested
- **`Directory.new`, `add`, `assign` and `restore` aren't proved to end.** They may have to draw seeds until the graph has no cycle, which about half of all draws give. Each draw, each search of the graph and the reading of a save are proved to end. A list that has a meter twice is never accepted, but it's only tested that `Directory.new` stops drawing and refuses it.
- **Other damage and divergence are caught by the checksums.** It's proved that those are compared. It's only tested that they catch a flipped bit in a message or a save, a patch from a directory that has diverged, and a relay that reached the same version by other patches. So it's only tested that a relay which passes `agrees_with` has the right answers. Bytes that are put in among a message's first 26 rest on the checksum too.
- A restore returns the very bytes that were first sent, so a relay can follow from any point since the save. Whatever the log has lost, a relay that accepts the handover has the restored directory's answers. Tests try both after random changes and crashes, and the first with 5 million meters.
- The restart example always starts after kills and power cuts, loses nothing that was synced, and needs no snapshot. Its tests try two kills at every pair of points before a power cut, twelve random crashes in a row, disk failures (mostly one at a time), and lost and damaged files.
- The other refusals give the right reason, such as `:gap` and not `:diverged`, and so does a log's bad entry.
- The hash functions and the messages' bytes are the ones that relays in the field expect, and a relay's snapshot is the same bytes as headquarters'. The proofs only show that both sides of this package agree.
- Patches average under 44 bytes, and rebuilds are rare and use new seeds. A directory starts with the room that `Settings.capacity` asks for, or else with an eighth to spare.
- A relay holds no more than its arrays and one message, and its process stays within the figure under "Memory". That's measured in a native build on Linux. In thousands of runs, the most that one needed beyond twice its arrays was 9.6 MB.

## Speed
bench/main.stet measured these on one core of a server, with 10-bit collectors.

| | 1 million meters | 10 million |
|-|-:|-:|
| A relay's arrays | 3.3 MB | 33 MB |
| `Directory.new` | 0.14 s | 1.3 s |
| `Relay.lookup` | 8 ns | 40 ns |
| `Relay.lookup_all`, for each meter | 6 ns | 14 ns |
| `add` or `reassign`, with no rebuild | 0.6 µs | 0.9 µs |
| `Relay.apply`, with no rebuild | 50 ns | 85 ns |
| `save` | 0.01 s | 0.2 s |
| `Directory.restore`, with an empty log | 0.05 s | 0.8 s |

`assign` takes about as long as `add` or `reassign`, and about a sixth of that for a meter that's unchanged.

## Where things are
| Place | What it holds |
|-|-|
| othello.stet, restarts.stet, relay.stet | The public calls. |
| core/ | The arrays, the graph, and the formats of messages (wire.stet) and saves (save_format.stet). |
| proved.stet, ledger.stet, core/protocol.stet | The laws about a directory and a relay together, what a save and a log mean, and what each message means. |
| X.tests | The tests of the module X beside it, which can see its private parts. |
| tests/ | Tests of the whole package, and the helpers that tests share. `stet test` runs them, with a simulated disk. |
| test/ | Scripts that run real, built programs, to try large sizes, memory and a user's copy of each example. Only `stet test --scripts` runs them. |
| test_support/ | The code that those scripts use. It's kept apart since Stet takes any program in test/ for a script. |
| examples/, demo/, bench/ | Programs to copy, a demonstration of a bad link, and the benchmark. |
