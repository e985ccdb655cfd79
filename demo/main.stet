// Headquarters keeps one relay up to date over a link that loses a patch.

import othello { Directory, Meter, Patch, Relay, Settings }

const bakery: Meter = 4_000_000_007
const new_house: Meter = 5_000_000_000

// Real relays would get the bytes over the network, and ask for a snapshot the same way.
fn deliver(patch: Patch, edit relay: Relay, headquarters: Directory) {
  kind = if patch.is_rebuild { "a rebuild" } else { "one group" }
  Console.print("patch {patch.version.sequence} is {kind}, in {patch.bytes.size} bytes")
  relay.apply(patch.bytes) catch refusal {
    Console.print("  refused: {refusal}")
    if refusal is not :stale {
      relay.catch_up(headquarters.snapshot())
      Console.print("  caught up from a snapshot")
    }
  }
}

fn show(relay: Relay) {
  Console.print("  bakery -> {relay.lookup(bakery)}, new house -> {relay.lookup(new_house)}")
}

fn main() {
  // A real headquarters would read its meters from a database, and its generation from a counter
  // that it saves, as in examples/generations.
  assignments = List.filled_by(100_000, n => (u64(4_000_000_000 + n), u32(n % 50)))
  var directory = Directory.new(Settings { collector_bits: 6, generation: 1 }, assignments)
  var relay = Relay.new(directory.snapshot())
  Console.print("a relay directs {directory.size()} meters with {relay.memory_size()} bytes")

  deliver(directory.add(new_house, 12), edit relay, directory)
  show(relay)

  moved = directory.reassign(bakery, 30)
  deliver(moved, edit relay, directory)
  deliver(moved, edit relay, directory)  // The link repeats this one.
  show(relay)

  _ = directory.reassign(bakery, 31)  // The link loses this one.
  deliver(directory.reassign(new_house, 13), edit relay, directory)
  show(relay)

  // Sooner or later, a new meter closes a cycle or fills the arrays.
  var meter = new_house
  loop {
    meter += 1
    patch = directory.add(meter, 49)
    if patch.is_rebuild {
      deliver(patch, edit relay, directory)
      break
    }

    relay.apply(patch.bytes)
  }

  show(relay)
}
