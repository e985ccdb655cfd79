// Checks whether a relay agrees with the directory, as after headquarters goes back to a backup.

import othello { Directory, Meter, Relay, Settings, Version }

const a: Meter = 4_000_000_001
const b: Meter = 4_000_000_002

// Returns a directory, its first save, and a relay that starts from its snapshot.
fn start() -> (Directory, List<u8>, Relay) {
  directory = Directory.new(Settings { collector_bits: 10, generation: 200 }, [(a, 7), (b, 8)])
  (directory, directory.save(), Relay.new(directory.snapshot()))
}

// This is the check that README.md recommends.
fn agrees(relay: Relay, directory: Directory) -> Bool { relay.version == directory.version }

test "after a backup reuses a generation, a relay at the same version doesn't agree" {
  var (_, save, relay) = start()
  var first = Directory.restore(save, [], 201)
  relay.apply(first.patches[0].bytes)
  relay.apply(first.directory.reassign(a, 512).bytes)
  expect agrees(relay, first.directory)

  var second = Directory.restore(save, [], 201)
  expect relay.apply(second.patches[0].bytes) fails :stale
  expect relay.apply(second.directory.reassign(b, 9).bytes) fails :stale
  expect relay.version == Version { generation: 201, sequence: 1 }
  expect second.directory.version == relay.version
  expect relay.lookup_all([a, b]) == [512, 8]
  expect second.directory.lookup(a) == 7 and second.directory.lookup(b) == 9
  expect not agrees(relay, second.directory)

  relay.catch_up(second.directory.snapshot())
  expect relay.lookup_all([a, b]) == [7, 9] and agrees(relay, second.directory)
}
