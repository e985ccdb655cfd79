# othello
An updatable Othello hash, which tells small relays which collector owns a meter without storing any meter numbers. Each meter hashes to one cell in each of two arrays, and the XOR of those cells is its collector. With 1,024 collectors, a relay needs about 3.3 bytes for each meter.

Headquarters keeps a `Directory`, and each change to it returns a patch of about 35 bytes. You carry the bytes to each `Relay`, since the package does no input or output. Add it to a program with `stet add DIR utility/othello`, where DIR is this folder.

```stet
import utility/othello { Directory, Relay, Settings }

fn main() {
  // At headquarters. The generation has to be higher after each restart.
  settings = Settings { collector_bits: 10, generation: u64(Clock.now().ms()) }
  var directory = Directory.new(settings, [(4_000_000_001, 7), (4_000_000_002, 8)])
  snapshot = directory.snapshot()
  patches = [directory.add(4_000_000_003, 9), directory.reassign(4_000_000_001, 512)]

  // At a relay.
  var relay = Relay.new(snapshot)
  for patch in patches {
    relay.apply(patch.bytes) catch refusal {
      // A stale patch is just a repeat. After any other refusal, ask headquarters for a snapshot.
      if refusal is not :stale { relay.catch_up(directory.snapshot()) }
    }
  }

  Console.print("{relay.lookup(4_000_000_001)}")  // 512
}
```

demo/main.stet is a longer example, which `stet build demo/main.stet -o tmp/demo && tmp/demo` builds and runs.

| Call | What it does |
|-|-|
| `Directory.new(settings, assignments)` | Builds a directory from `(meter, collector)` pairs. A meter is a u64, and a collector has 1 to 32 bits. |
| `add(meter, collector)` | Registers a meter, and returns a patch. If that would close a cycle or there's no room, the patch is a rebuild with new seeds, and is as large as a snapshot. |
| `reassign(meter, collector)` | Moves a meter, and returns a patch. It never rebuilds. |
| `remove(meter)` | Retires a meter. Relays need no patch for that. |
| `lookup(meter)` | Returns the collector, or none if the meter isn't registered. |
| `snapshot()` | Returns both arrays as one message. |
| `Relay.new(snapshot)` | Starts a relay. |
| `lookup(meter)`, `lookup_all(meters)` | Return collectors. **A meter that isn't registered gets an arbitrary number,** which may not be one of your collectors. |
| `apply(patch)` | Applies the next patch whole, or refuses it as `:stale`, `:gap`, `:diverged`, `:damaged` or `:wrong_kind`. |
| `catch_up(snapshot)` | Jumps to a snapshot, unless it's older than the relay. |

The messages' format is at the top of core/wire.stet. They have a checksum but no signature, so use a link that you trust. A relay needs memory for its arrays and for the message that it's applying, which is twice the arrays during a rebuild.

## Speed
bench/main.stet measured these on one core of a server, with 10-bit collectors.

| | 1 million meters | 10 million |
|-|-:|-:|
| A relay's arrays | 3.3 MB | 33 MB |
| `Directory.new` | 0.14 s | 1.3 s |
| `Relay.lookup` | 8 ns | 40 ns |
| `Relay.lookup_all`, for each meter | 6 ns | 14 ns |
| `add` or `reassign`, with no rebuild | 0.6 µs | 0.9 µs |
| `Relay.apply`, with no rebuild | 50 ns | 85 ns |

## What's proved
- No message or meter number can crash a relay, short of running out of memory. A single lookup allocates nothing.
- A relay accepts a patch only if it has the relay's generation and the very next sequence number, and then moves on to that number. A snapshot never takes it back to an earlier version.
- A message that a relay refuses, or a change that headquarters refuses, changes nothing.
- Each addition or reassignment raises the directory's sequence number by exactly one. A removal changes neither that number nor any cell.

## What's only tested
- Every registered meter resolves to its current collector after each patch. That's compared with a plain map, tried over a link that loses, repeats, reorders and damages messages, and checked for 3.6 million meters in test/millions.stet.
- A relay accepts the patch that's next, and refuses one that's damaged or comes from a directory that has diverged. Both of those refusals rest on a 32-bit checksum.
- The graph has no cycle, a change alters one connected group of cells, and there's a rebuild exactly when an addition closes a cycle or finds no room. Those are compared with a plain graph.
- A relay needs 2.33 cells for each meter that there's room for, and patches average under 40 bytes.
- Headquarters refuses just the changes that it should. Its indexes and sums are checked at run time.
