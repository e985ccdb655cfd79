// Saves and restores a directory, and has relays follow it.

import crc
import othello { Directory, Meter, Refusal, Relay, Settings, Version }

const a: Meter = 4_000_000_001
const b: Meter = 4_000_000_002

// Returns a directory, its first save, and a relay that starts from its snapshot.
fn start() -> (Directory, List<u8>, Relay) {
  directory = Directory.new(Settings { collector_bits: 10, generation: 200 }, [(a, 7), (b, 8)])
  (directory, directory.save(), Relay.new(directory.snapshot()))
}

fn version(generation: u64, sequence: u64) -> Version { Version { generation, sequence } }

fn expect_refusal(edit relay: Relay, patch: [u8], refusal: Refusal) {
  before = relay.snapshot()
  relay.apply(patch) catch e {
    expect e == refusal and relay.snapshot() == before
    return
  }

  expect false
}

test "a planned restart needs only the handover" {
  var (directory, _, relay) = start()
  relay.apply(directory.reassign(a, 512).bytes)

  var restored = Directory.restore(directory.save(), 201)
  expect restored.directory.size() == 2 and restored.directory.capacity == 18
  [handover] = restored.patches else panic("there's one patch")
  expect handover.version == version(201, 0) and not handover.is_rebuild
  expect handover.bytes.size <= 64
  relay.apply(handover.bytes)
  expect relay.version == version(201, 0) and relay.lookup(a) == 512 and relay.lookup(b) == 8
  expect_refusal(edit relay, handover.bytes, :stale)

  moved = restored.directory.reassign(b, 9)
  expect moved.version == version(201, 1)
  relay.apply(moved.bytes)
  expect relay.lookup(b) == 9
}

test "a relay that lost power restarts from its own snapshot, and follows a restart" {
  var (directory, _, relay) = start()
  relay.apply(directory.reassign(a, 512).bytes)
  kept = relay.snapshot()
  expect kept == directory.snapshot()
  moved = directory.reassign(b, 9)
  restored = Directory.restore(directory.save(), 201)

  relay = Relay.new(kept)
  expect relay.lookup(a) == 512 and relay.lookup(b) == 8
  relay.apply(moved.bytes)
  relay.apply(restored.patches[0].bytes)
  expect relay.lookup(a) == 512 and relay.lookup(b) == 9
  expect relay.snapshot() == restored.directory.snapshot()
}

test "a directory with no meters is restored, and can then have one" {
  settings = Settings { collector_bits: each(1..=32), generation: 0, capacity: each(0, 16) }
  directory = Directory.new(settings)
  var relay = Relay.new(directory.snapshot()), restored = Directory.restore(directory.save(), 1)
  relay.apply(restored.patches[0].bytes)
  relay.apply(restored.directory.add(a, 1).bytes)
  expect relay.lookup(a) == 1 and restored.directory.size() == 1
}

test "the new generation has to be higher than the save's" {
  (_, save, _) = start()
  expect Directory.restore(save, each(u64(200), 199, 0)) fails :generation_too_low
}

test "a save that's cut, lengthened or has a flipped bit is refused, and so is a snapshot" {
  (directory, save, _) = start()
  generation = each(u64(201), 199)
  for size in 0..save.size {
    expect Directory.restore(save[..size], generation) fails :damaged
  }

  for bit in 0..8 * save.size {
    var flipped = copy save
    flipped[bit / 8] ^= u8(1) << (bit % 8)
    expect Directory.restore(flipped, generation) fails :damaged
  }

  expect Directory.restore(save + [0], generation) fails :damaged
  expect Directory.restore(directory.snapshot(), generation) fails :damaged
}

fn sealed(take bytes: List<u8>) -> List<u8> { bytes + crc.crc32c(0, bytes).le_bytes() }

test "a save of the wrong length is refused, even with a good checksum" {
  (_, save, _) = start()
  unsealed = save[..save.size - 4]
  expect sealed(unsealed) == save
  for size in 0..unsealed.size {
    expect Directory.restore(sealed(unsealed[..size]), 201) fails :damaged
  }

  for extra in 1..=24 {
    expect Directory.restore(sealed(unsealed + List.filled(extra, u8(0))), 201) fails :damaged
  }
}

test "a relay refuses a save as damaged" {
  var (_, save, relay) = start()
  expect_refusal(edit relay, save, :damaged)
  expect relay.catch_up(save) fails :damaged
  expect Relay.new(save) fails :damaged
}
