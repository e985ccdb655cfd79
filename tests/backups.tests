// Checks whether a relay agrees with the directory, as after headquarters goes back to a backup.

import othello { Directory, Patch, Relay, Version }
import random
import ./helpers { a, b, d, start }

fn passes_check(relay: Relay, directory: Directory) -> Bool {
  directory.agrees_with(relay.fingerprint())
}

test "after a backup reuses a generation, a relay at the same version doesn't agree" {
  var (_, save, relay) = start()
  var first = Directory.restore(save, [], 201)
  relay.apply(first.patches[0].bytes)
  relay.apply(first.directory.reassign(a, 512).bytes)
  expect passes_check(relay, first.directory)

  var second = Directory.restore(save, [], 201)
  expect relay.apply(second.patches[0].bytes) fails :stale
  expect relay.apply(second.directory.reassign(b, 9).bytes) fails :stale
  expect relay.version == Version { generation: 201, sequence: 1 }
  expect second.directory.version == relay.version
  expect relay.lookup_all([a, b]) == [512, 8]
  expect second.directory.lookup(a) == 7 and second.directory.lookup(b) == 9
  expect not passes_check(relay, second.directory)

  relay.catch_up(second.directory.snapshot())
  expect relay.lookup_all([a, b]) == [7, 9] and passes_check(relay, second.directory)
}

test "a relay agrees whenever it has had every patch" {
  var (directory, _, relay) = start()
  expect directory.assign(d, 7).patch is none
  directory.remove(b)
  expect passes_check(relay, directory)

  moved = directory.reassign(a, 512)
  expect not passes_check(relay, directory)
  relay.apply(moved.bytes)
  expect passes_check(relay, directory) and passes_check(Relay.new(relay.snapshot()), directory)
}

test "a fingerprint has a snapshot's version and history, and a damaged one doesn't agree" {
  var (directory, _, relay) = start()
  relay.apply(directory.reassign(a, 512).bytes)
  var fingerprint = relay.fingerprint()
  expect fingerprint == directory.snapshot()[1..21]
  expect not directory.agrees_with(fingerprint + [0])

  at = each(0..fingerprint.size)
  expect not directory.agrees_with(fingerprint[..at])
  fingerprint[at] ^= u8(1) << each(0..8)
  expect not directory.agrees_with(fingerprint)
}

// With this few, two directories often make the same change, and one soon has to grow.
const meter_count = 24

// Returns the change's patch, if it has one.
fn change(edit directory: Directory, edit rng: random.Rng) -> Patch? {
  meter = a + u64(rng.below(meter_count))
  if directory.lookup(meter) is not none and rng.below(4) == 0 {
    directory.remove(meter)
    return none
  }

  directory.assign(meter, u32(rng.below(3))).patch
}

// A directory at one point in its life, with the patches that led there and a relay that had them.
data Stage { directory: Directory, patches: List<Patch>, relay: Relay }

fn Stage.send(edit self, take patch: Patch) {
  @relay.apply(patch.bytes)
  @patches.push(patch)
}

test "however backups fork a directory, a relay agrees just if it had the same patches" (
  seed: u64,
) {
  var rng = random.new(seed)
  (directory, _, relay) = start()
  var stages: List<Stage> = [Stage { directory, patches: [], relay }]
  for _ in 0..8 {
    var stage = stages[rng.below(stages.size)]
    for step in 0..15 {
      if step == 0 or rng.below(10) == 0 {
        generation = stage.directory.version.generation + 1
        restored = Directory.restore(stage.directory.save(), [], generation)
        stage.directory = restored.directory
        stage.send(restored.patches[0])
      } else if change(edit stage.directory, edit rng) is some(patch) {
        stage.send(patch)
      }

      stages.push(stage)
    }
  }

  for center in stages {
    for other in stages {
      expect passes_check(other.relay, center.directory) == (other.patches == center.patches)
      if not passes_check(other.relay, center.directory) { continue }
      for n in 0..meter_count {
        collector = center.directory.lookup(a + u64(n)) else continue
        expect other.relay.lookup(a + u64(n)) == collector
      }
    }
  }
}
