// Headquarters takes each generation from a saved counter, and a relay handles each kind of
// refusal. See "Generations" in README.md.
//
// To copy it, change the import of `othello` to `utility/othello`, and run
// `stet needs src/main.stet --fix` so that your program may edit the counter's file.

import io
import othello { Directory, Relay, Settings }

type Problem = unreadable_counter | headquarters_is_behind

// Each new directory needs a higher generation. This saves it before any relay can see it.
fn next_generation() -> u64 {
  var generation = u64(1)
  io.update("generation.txt", saved => {
    if saved is some(digits) {
      last = digits.trim().to_u64() else fail Problem.unreadable_counter
      generation = last + 1
    }

    concat(["{generation}\n"])
  })

  generation
}

fn main() {
  // At headquarters.
  settings = Settings { collector_bits: 10, generation: next_generation() }
  var directory = Directory.new(settings, [(4_000_000_001, 7), (4_000_000_002, 8)])
  snapshot = directory.snapshot()
  patches = [directory.add(4_000_000_003, 9), directory.reassign(4_000_000_001, 512)]

  // At a relay.
  var relay = Relay.new(snapshot)
  for patch in patches {
    relay.apply(patch.bytes) catch refusal {
      match refusal {
        :stale => {}  // It's just a repeat.
        :old_generation => {
          // It may only be late, so ask headquarters for its version.
          Log.line("refused a patch: {refusal}")
          if directory.version < relay.version { fail Problem.headquarters_is_behind }
        }
        else => relay.catch_up(directory.snapshot())
      }
    }
  }

  Console.print("{relay.lookup(4_000_000_001)}")  // 512
}
