// Saves and restores a directory, and has relays follow it.

import othello { Directory, Entry, Patch, Relay, Settings, Version }
import ./helpers { a, b, c, expect_refusal, resized, start }

fn version(generation: u64, sequence: u64) -> Version { Version { generation, sequence } }

test "a planned restart needs only the handover" {
  var (directory, _, relay) = start()
  relay.apply(directory.reassign(a, 512).bytes)

  var restored = Directory.restore(directory.save(), [], 201)
  expect restored.directory.size() == 2 and restored.directory.capacity == 18
  [handover] = restored.patches else panic("there's one patch")
  expect handover.version == version(201, 0) and not handover.is_rebuild
  expect handover.bytes.size <= 64
  relay.apply(handover.bytes)
  expect relay.version == version(201, 0) and relay.lookup(a) == 512 and relay.lookup(b) == 8
  expect_refusal(edit relay, handover.bytes, :stale)

  moved = restored.directory.reassign(b, 9)
  expect moved.version == version(201, 1)
  relay.apply(moved.bytes)
  expect relay.lookup(b) == 9
}

test "a relay that lost power restarts from its own snapshot, and follows a restart" {
  var (directory, _, relay) = start()
  relay.apply(directory.reassign(a, 512).bytes)
  kept = relay.snapshot()
  expect kept == directory.snapshot()
  moved = directory.reassign(b, 9)
  restored = Directory.restore(directory.save(), [], 201)

  relay = Relay.new(kept)
  expect relay.lookup(a) == 512 and relay.lookup(b) == 8
  relay.apply(moved.bytes)
  relay.apply(restored.patches[0].bytes)
  expect relay.lookup(a) == 512 and relay.lookup(b) == 9
  expect relay.snapshot() == restored.directory.snapshot()
}

test "a directory with no meters is restored, and can then have one" {
  settings = Settings { collector_bits: each(1..=32), generation: 0, capacity: each(0, 16) }
  directory = Directory.new(settings)
  var relay = Relay.new(directory.snapshot()), restored = Directory.restore(directory.save(), [], 1)
  relay.apply(restored.patches[0].bytes)
  relay.apply(restored.directory.add(a, 1).bytes)
  expect relay.lookup(a) == 1 and restored.directory.size() == 1
}

test "the new generation has to be higher than the save's" {
  (_, save, _) = start()
  expect Directory.restore(save, [], each(u64(200), 199, 0)) fails :generation_too_low
}

test "a save that's cut, lengthened or has a flipped bit is refused, and so is a snapshot" {
  (directory, save, _) = start()
  generation = each(u64(201), 199)
  for size in 0..save.size {
    expect Directory.restore(save[..size], [], generation) fails :damaged
  }

  for bit in 0..8 * save.size {
    var flipped = copy save
    flipped[bit / 8] ^= u8(1) << (bit % 8)
    expect Directory.restore(flipped, [], generation) fails :damaged
  }

  expect Directory.restore(save + [0], [], generation) fails :damaged
  expect Directory.restore(directory.snapshot(), [], generation) fails :damaged
}

test "a save of the wrong length is refused, even with a good checksum" {
  (_, save, _) = start()
  for bytes in resized(save) { expect Directory.restore(bytes, [], 201) fails :damaged }
}

test "a relay refuses a save as damaged" {
  var (_, save, relay) = start()
  expect_refusal(edit relay, save, :damaged)
  expect relay.catch_up(save) fails :damaged
  expect Relay.new(save) fails :damaged
}

test "after a crash, relays follow the log's patches from wherever they were" {
  var (directory, save, ahead) = start()
  var behind = copy ahead, sent: List<Patch> = [directory.reassign(a, 512), directory.add(c, 10)]
  directory.remove(b)
  sent.push(directory.reassign(c, 11))
  for patch in sent { ahead.apply(patch.bytes) }
  behind.apply(sent[0].bytes)

  log: List<Entry> = [:reassign(a, 512), :add(c, 10), :remove(b), :reassign(c, 11)]
  restored = Directory.restore(save, log, 201)
  patches = restored.patches
  expect patches.size == 4 and patches[..3] == sent and restored.directory.lookup(b) is none

  for patch in patches[..3] { expect_refusal(edit ahead, patch.bytes, :stale) }
  ahead.apply(patches[3].bytes)
  expect_refusal(edit behind, patches[3].bytes, :gap)
  expect_refusal(edit behind, patches[0].bytes, :stale)
  for patch in patches[1..] { behind.apply(patch.bytes) }
  for relay in [ahead, behind] { expect relay.lookup(a) == 512 and relay.lookup(c) == 11 }
}

test "a relay that saw a change which the log lost needs a snapshot" {
  var (directory, save, relay) = start()
  relay.apply(directory.reassign(a, 512).bytes)
  var restored = Directory.restore(save, [], 201)
  expect_refusal(edit relay, restored.patches[0].bytes, :diverged)
  expect relay.version == version(200, 1) and relay.lookup(a) == 512
  expect_refusal(edit relay, restored.directory.reassign(b, 9).bytes, :gap)
  relay.catch_up(restored.directory.snapshot())
  expect relay.lookup(a) == 7 and relay.lookup(b) == 9
}

test "a relay refuses the handover from a log that has a different change" {
  var (directory, save, relay) = start()
  relay.apply(directory.reassign(a, 512).bytes)
  patches = Directory.restore(save, [:reassign(a, 513)], 201).patches
  expect_refusal(edit relay, patches[0].bytes, :stale)
  expect_refusal(edit relay, patches[1].bytes, :diverged)
}

test "two crashes on one save" {
  var (directory, save, relay) = start()
  moved = directory.reassign(a, 512)
  var first = Directory.restore(save, [:reassign(a, 512)], 201)
  sent: List<Patch> = [moved, first.patches[1], first.directory.reassign(b, 9)]

  patches =
    Directory.restore(save, [:reassign(a, 512), :restore(201), :reassign(b, 9)], 202).patches
  expect patches[..3] == sent
  expect patches.map(patch => patch.version)
    == [version(200, 1), version(201, 0), version(201, 1), version(202, 0)]

  received = each(0..=3)
  for patch in sent[..received] { relay.apply(patch.bytes) }
  for patch in patches[..received] {
    is_older = patch.version.generation < relay.version.generation
    expect_refusal(edit relay, patch.bytes, if is_older { :old_generation } else { :stale })
  }

  for patch in patches[received..] { relay.apply(patch.bytes) }
  expect relay.version == version(202, 0) and relay.lookup(a) == 512 and relay.lookup(b) == 9
  expect_refusal(edit relay, patches[1].bytes, :old_generation)
}

test "each generation has to be higher than the one before it" {
  (_, save, _) = start()
  expect Directory.restore(save, [:restore(205)], each(u64(205), 201)) fails :generation_too_low
  expect Directory.restore(save, [:restore(200)], 205) fails :bad_entry(0, :generation_too_low)
  expect Directory.restore(save, [:restore(203), :restore(203)], 205) fails :bad_entry(
    1,
    :generation_too_low,
  )
}

test "the first bad entry is refused, after damage and before the new generation" {
  (_, save, _) = start()
  generation = each(u64(201), 199)
  expect Directory.restore(save, [:reassign(a, 9), :remove(c)], generation) fails :bad_entry(
    1,
    :refused(:not_registered(c)),
  )
  expect Directory.restore(save, [:add(a, 9), :remove(c)], generation) fails :bad_entry(
    0,
    :refused(:already_registered(a)),
  )
  expect Directory.restore(
    save,
    [:remove(b), :restore(201), :reassign(a, 1024)],
    generation,
  ) fails :bad_entry(2, :refused(:collector_too_large(1024)))
  expect Directory.restore(save[1..], [:remove(c)], generation) fails :damaged
}

test "a restore gives the same patches after removals, and through a rebuild" {
  var owners = Map.of_pairs(List.filled_by(1000, n => (u64(4_000_000_000 + n), u32(n))))
  settings = Settings { collector_bits: 10, generation: 11, capacity: 1000 }
  var directory = Directory.new(settings, owners.map((meter, owner) => (meter, owner)))
  var relay = Relay.new(directory.snapshot()), log = List<Entry>(), sent = List<Patch>()
  for n in 0..1000 by 3 { directory.remove(u64(4_000_000_000 + n)) }
  owners.retain((_, n) => n % 3 != 0)
  save = directory.save()

  for meter in owners.keys() {
    owners[meter] += 1
    sent.push(directory.reassign(meter, owners[meter]))
    log.push(:reassign(meter, owners[meter]))
  }

  for k in 0..400 {
    meter = u64(5_000_000_000 + k)
    owners[meter] = u32(k)
    sent.push(directory.add(meter, u32(k)))
    log.push(:add(meter, u32(k)))
  }

  restored = Directory.restore(save, log, 12)
  expect sent.size == 1066 and sent.any(patch => patch.is_rebuild)
  expect restored.patches.size == 1067 and restored.patches[..1066] == sent
  for patch in restored.patches { relay.apply(patch.bytes) }
  expect owners.size == 1066 and owners.all((meter, owner) => relay.lookup(meter) == owner)
  expect restored.directory.capacity == 1142
}
