# othello
An updatable Othello hash, which tells small relays which collector owns a meter without storing any meter numbers. Each meter hashes to one cell in each of two arrays, and the XOR of those cells is its collector. With 1,024 collectors, a relay needs about 3.3 bytes for each meter.

Headquarters keeps a `Directory`, and each change to it returns a patch of about 39 bytes. You carry the bytes to each `Relay`, since the package does no input or output. Add it to a program with `stet add DIR utility/othello`, where DIR is this folder.

```stet
import io
import utility/othello { Directory, Relay, Settings }

type Problem = unreadable_counter | headquarters_is_behind

// Each new directory needs a higher generation. This saves it before any relay can see it.
fn next_generation() -> u64 {
  var generation = u64(1)
  io.update("generation.txt", saved => {
    if saved is some(digits) {
      last = digits.trim().to_u64() else fail Problem.unreadable_counter
      generation = last + 1
    }

    concat(["{generation}\n"])
  })

  generation
}

fn main() {
  // At headquarters.
  settings = Settings { collector_bits: 10, generation: next_generation() }
  var directory = Directory.new(settings, [(4_000_000_001, 7), (4_000_000_002, 8)])
  snapshot = directory.snapshot()
  patches = [directory.add(4_000_000_003, 9), directory.reassign(4_000_000_001, 512)]

  // At a relay.
  var relay = Relay.new(snapshot)
  for patch in patches {
    relay.apply(patch.bytes) catch refusal {
      match refusal {
        :stale => {}  // It's just a repeat.
        :old_generation => {
          // It may only be late, so ask headquarters for its version. See "Generations" below.
          Log.line("refused a patch: {refusal}")
          if directory.version < relay.version { fail Problem.headquarters_is_behind }
        }
        else => relay.catch_up(directory.snapshot())
      }
    }
  }

  Console.print("{relay.lookup(4_000_000_001)}")  // 512
}
```

`stet needs src/main.stet --fix` lets your program edit the counter's file. demo/main.stet is a longer example, which `stet build demo/main.stet -o tmp/demo && tmp/demo` builds and runs.

| Call | What it does |
|-|-|
| `Directory.new(settings, assignments)` | Builds a directory from `(meter, collector)` pairs. A meter is a u64, and a collector has 1 to 32 bits. |
| `add(meter, collector)` | Registers a meter, and returns a patch. If that would close a cycle or there's no room, the patch is a rebuild with new seeds, and is as large as a snapshot. |
| `reassign(meter, collector)` | Moves a meter, and returns a patch. It never rebuilds. |
| `remove(meter)` | Retires a meter. Relays need no patch for that. |
| `lookup(meter)` | Returns the collector, or none if the meter isn't registered. |
| `snapshot()` | Returns both arrays as one message. |
| `Relay.new(snapshot)` | Starts a relay. |
| `lookup(meter)`, `lookup_all(meters)` | Return collectors. **A meter that isn't registered gets an arbitrary number,** which may not be one of your collectors. |
| `apply(patch)` | Applies the next patch whole, or refuses it as `:stale`, `:old_generation`, `:gap`, `:diverged`, `:damaged` or `:wrong_kind`. |
| `catch_up(snapshot)` | Jumps to a snapshot. One that's older than the relay is refused as `:stale`, or as `:old_generation` if its generation is lower. |

A relay only notices a lost patch when a later one arrives. To notice sooner, compare `relay.version` with `directory.version` from time to time.

The messages' format is at the top of core/wire.stet. They have a checksum but no signature, so use a link that you trust. A relay needs memory for its arrays and for the message that it's applying, which is twice the arrays during a rebuild.

A group's patch has the kind `'P'`. Older versions of this package use `'G'`, and each side refuses the other's as `:damaged`. Snapshots and rebuilds are the same in both, so while a relay and headquarters differ, the relay needs a snapshot after each group's patch.

## Generations
Each time that headquarters makes its directory, as after a restart, it needs a higher generation. Take that from a counter that you save, and not from the clock, which can be set back.

`:stale` is only for the relay's own generation, and you can drop such a message. **Don't ignore `:old_generation`.** The message may just be late, or headquarters may have come back with a lower generation, and a relay can't tell which. So compare `relay.version` with `directory.version`. If headquarters is behind, the relay is refusing all of its changes. Then raise your saved counter, make the directory again with a generation above every relay's, and send each relay a snapshot.

**A generation that's used twice can still look like repeats.** Relays refuse the second directory's patches as `:stale` until its sequence passes theirs, and keep their old answers meanwhile.

## Speed
bench/main.stet measured these on one core of a server, with 10-bit collectors.

| | 1 million meters | 10 million |
|-|-:|-:|
| A relay's arrays | 3.3 MB | 33 MB |
| `Directory.new` | 0.14 s | 1.3 s |
| `Relay.lookup` | 8 ns | 40 ns |
| `Relay.lookup_all`, for each meter | 6 ns | 14 ns |
| `add` or `reassign`, with no rebuild | 0.6 µs | 0.9 µs |
| `Relay.apply`, with no rebuild | 50 ns | 85 ns |

## What's proved
These hold for any meters, collectors, seeds and sizes. proved.stet has the laws about a directory and a relay together, and core/protocol.stet says what each message means.

- **After each patch, a relay sends every registered meter to its current collector.** That covers the whole way, from the graph through the bytes of a snapshot or a patch to the relay's packed arrays, and it includes rebuilds. `lookup_all` gives the same answers as `lookup`.
- A relay accepts the patch that's next. If a directory's patches are lost, repeated or reordered, it refuses all of the others, and keeps the right answers for the version that it has reached. It never accepts a patch with the wrong generation, sequence number, history or checksum.
- A relay accepts a directory's snapshot unless the relay is already at a later version, and can then follow that directory. It never goes back to an earlier version.
- **A relay refuses every message that has lost its end as `:damaged`,** even if its last four bytes are a right checksum. The same goes for one that has gained bytes anywhere after its first 26. A relay accepts no message of the kind `'G'`, and a group's patch never has a kind that older relays know.
- A relay never calls a message from another generation stale. It refuses a whole message of the right kind as `:old_generation` exactly when its generation is lower than the relay's.
- A message that a relay refuses, or a change that headquarters refuses, changes nothing.
- A directory acts like a map from meters to collectors: a change affects its own meter and no other. It's refused only if the collector is too large, the meter is already registered (or for `reassign` and `remove`, isn't), or there would be more than 2^30 meters, and then it always is.
- The graph never has a cycle. An addition rebuilds exactly when it would close one or there's no room. Any other addition, and any reassignment, only changes cells in one connected group beside the meter.
- Each addition or reassignment raises the sequence number by exactly one. A removal changes neither that number nor any cell.
- The arrays have 2.33 cells for each meter that there's room for, and at most two more. A directory only grows when it's full, and then has room for at most an eighth more meters than it holds, plus 16.
- No message or meter number can crash or hang a relay, and a single lookup allocates nothing. No call can crash headquarters, until a directory has made 2^64 - 1 changes. Its `lookup`, `reassign`, `remove` and `snapshot` always end.

## Where the proofs stop
- **`Directory.new` and `add` aren't proved to end,** since they may draw seeds until those give no cycle, and about half do. Someone who can choose meter numbers can spoil each draw in advance, and make one call take minutes. Those calls' searches of the graph and each round of peeling are proved to end. A meter that's listed twice is never accepted, but that the draws stop for it is only tested.
- **Other damage and divergence are detected by 32-bit checksums.** It's proved that a relay compares them, but about one in four billion damaged messages or diverged histories would match, and a forger can always make one match. The relay may then give wrong answers until it catches up. Bytes that are put in among a message's first 26 count as such damage, if they happen to leave it with a size field that's right for its new length.
- Running out of memory isn't covered, and nor is what a relay answers for a meter that isn't registered, beyond that it fits in `collector_bits`.
- The proofs rely on the claims of Stet's own libraries.

## What's only tested
- Short of such a match, a patch that has a flipped bit is refused, and so is one from a directory that has diverged. tests/link.tests runs relays on a link that loses, repeats, reorders and damages messages.
- The other refusals give the right reason, such as `:gap` and not `:diverged`.
- The hash functions and the messages' bytes are the ones that relays in the field expect. The proofs show that both sides of this package agree, and examples that were worked by hand fix the format.
- A change flips the smaller of the two groups, patches average under 44 bytes, and rebuilds are rare and use new seeds. test/millions.stet checks the sizes, and every meter, with 3.6 million of them.
- A directory starts with the room that `Settings.capacity` asks for, or else with an eighth to spare.
- A relay holds no more than its arrays and one message, even during a rebuild. test/memory.stet measures that.
