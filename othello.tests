import random

const settings = Settings { collector_bits: 8, generation: 1 }

test "a relay resolves the meters that a directory starts with" (owners: Map<Meter, u8>) {
  directory = Directory.new(settings, owners.map((meter, owner) => (meter, u32(owner))))
  relay = Relay.new(directory.snapshot())
  expect relay.version == Version { generation: 1, sequence: 0 }
  for meter, owner in owners { expect relay.lookup(meter) == owner }
  expect relay.lookup_all(owners.keys()) == owners.values().map(owner => u32(owner))
}

test "a directory can't start with a repeated meter or too large a collector" {
  expect Directory.new(settings, [(5, 1), (6, 2), (5, 1)]) fails :already_registered(5)
  expect Directory.new(settings, [(5, 255), (6, 256)]) fails :collector_too_large(256)
}

test "a relay needs 2.33 cells for each meter that there's room for" {
  directory = Directory.new(Settings { collector_bits: 10, generation: 1, capacity: 12_000 })
  expect Relay.new(directory.snapshot()).memory_size() == 35_003
}

test "the room that's made" {
  expect capacity_for(0, none) == 16 and capacity_for(8000, none) == 9016
  expect capacity_for(8000, 8000) == 8000 and capacity_for(8000, 7999) == 9016
  expect capacity_for(max_meters, none) == max_meters
  expect capacity_for(max_meters + 1, none) fails :full
}

test "a snapshot that's cut short or has a flipped bit is refused" {
  snapshot = Directory.new(settings, [(5, 1), (6, 2)]).snapshot()
  for at in 0..snapshot.size {
    expect Relay.new(snapshot[..at]) fails :damaged
    var flipped = copy snapshot
    flipped[at] ^= u8(1) << (at % 8)
    expect Relay.new(flipped) fails :damaged
  }
}

test "a relay follows reassignments" (moves: List<(u8, u8)>) {
  var owners = List.filled_by(256, n => (u64(n), u32(0)))
  var directory = Directory.new(settings, owners), relay = Relay.new(directory.snapshot())
  for (meter, collector) in moves {
    patch = directory.reassign(meter, collector)
    owners[meter].1 = collector
    relay.apply(patch.bytes)
    expect relay.version == patch.version and directory.lookup(meter) == u32(collector)
    expect owners.all(((number, owner)) => relay.lookup(number) == owner)
  }
}

test "a refused reassignment changes nothing" {
  var directory = Directory.new(settings, [(5, 1)])
  before = directory.snapshot()
  expect directory.reassign(6, 1) fails :not_registered(6)
  expect directory.reassign(5, 256) fails :collector_too_large(256)
  expect directory.snapshot() == before and directory.lookup(5) == 1 and directory.lookup(6) is none
}

test "moving a meter to the collector that it has gives a patch with no cells" {
  var directory = Directory.new(settings, [(5, 1)]), relay = Relay.new(directory.snapshot())
  patch = directory.reassign(5, 1)
  expect wire.decode(patch.bytes)?.body is some(:group(group)) and group.size() == 0
  relay.apply(patch.bytes)
  expect relay.lookup(5) == 1 and relay.version.sequence == 1
}

test "a refused addition changes nothing, even when there's no room" {
  var directory = Directory.new(Settings { ..settings, capacity: each(1, 9) }, [(5, 1)])
  before = (directory.snapshot(), directory.capacity)
  expect directory.add(5, 2) fails :already_registered(5)
  expect directory.add(6, 256) fails :collector_too_large(256)
  expect (directory.snapshot(), directory.capacity) == before
  expect directory.size() == 1 and directory.lookup(5) == 1
}

// Returns the next meter that has the same two cells, so that the two edges make a cycle.
fn twin_of(meter: Meter, layout: cells.Layout) -> Meter {
  var twin = meter + 1
  while layout.cells_of(twin) != layout.cells_of(meter) { twin += 1 }
  twin
}

test "an addition that would close a cycle rebuilds with new seeds" {
  var directory = Directory.new(settings, [(0, 1)]), relay = Relay.new(directory.snapshot())
  before = directory.cells.layout
  twin = twin_of(0, before)

  // With the same collector, the cells are right as they are, but the two could never be parted.
  collector = each(u32(1), 2)
  patch = directory.add(twin, collector)
  after = directory.cells.layout
  expect patch.is_rebuild and after.array_size == before.array_size
  expect after.first_seed != before.first_seed and after.second_seed != before.second_seed
  relay.apply(patch.bytes)
  expect relay.lookup(0) == 1 and relay.lookup(twin) == collector
}

test "assigning a meter that would close a cycle rebuilds, though relays have it right" {
  var directory = Directory.new(settings, [(0, 1)]), relay = Relay.new(directory.snapshot())
  twin = twin_of(0, directory.cells.layout)
  var other = copy directory
  expect relay.lookup(twin) == 1

  added = other.add(twin, 1)
  expect added.is_rebuild
  expect directory.assign(twin, 1) == Assigned { outcome: :registered, patch: added }
  relay.apply(added.bytes)
  relay.apply(directory.reassign(twin, 2).bytes)
  expect relay.lookup(0) == 1 and relay.lookup(twin) == 2
}

test "a directory grows from nothing, and its patches stay small" {
  var directory = Directory.new(Settings { collector_bits: 13, generation: 1, capacity: 0 })
  var relay = Relay.new(directory.snapshot()), rebuilds = 0, group_bytes = 0
  for n in 0..5000 {
    patch = directory.add(u64(n), u32(n))
    relay.apply(patch.bytes)
    if patch.is_rebuild { rebuilds += 1 } else { group_bytes += patch.bytes.size }
  }

  for n in 0..5000 { expect relay.lookup(u64(n)) == n }
  expect 5000 <= directory.capacity < 5700
  expect rebuilds < 70 and group_bytes < 44 * 5000
}

test "a removed meter is forgotten, and can be added again" {
  var directory = Directory.new(settings, [(5, 1), (6, 2)]), relay = Relay.new(directory.snapshot())
  directory.remove(5)
  expect directory.remove(5) fails :not_registered(5)
  expect directory.reassign(5, 3) fails :not_registered(5)
  expect directory.size() == 1 and directory.lookup(5) is none and directory.lookup(6) == 2
  relay.apply(directory.add(5, 3).bytes)
  expect relay.lookup(5) == 3 and relay.lookup(6) == 2
}

test "patches carry collectors of every width" {
  width = each(1..=32)
  largest = u32((1 << width) - 1)
  var rng = random.new(1), owners = List.filled_by(40, _ => u32(rng.below(1 << width)))
  var directory = Directory.new(Settings { collector_bits: width, generation: 1 })
  var relay = Relay.new(directory.snapshot())
  for n, owner in owners { relay.apply(directory.add(u64(n), owner).bytes) }
  for n in 0..owners.size {
    owners[n] ^= largest
    relay.apply(directory.reassign(u64(n), owners[n]).bytes)
    for meter, owner in owners { expect relay.lookup(u64(meter)) == owner }
  }
}

test "a relay follows versions that need all 64 bits" {
  start = each(u64(0xffff_fffe), 0x7fff_ffff_ffff_fffe, u64.max_value() - 3)
  var directory = Directory.new(Settings { ..settings, generation: start, capacity: 1 }, [(5, 1)])
  directory.version.sequence = start
  var relay = Relay.new(directory.snapshot())
  for patch in [directory.reassign(5, 2), directory.add(6, 3), directory.reassign(6, 4)] {
    relay.apply(patch.bytes)
    expect relay.version == patch.version
  }

  expect relay.version == Version { generation: start, sequence: start + 3 }
  expect relay.lookup(5) == 2 and relay.lookup(6) == 4
}

// Returns meters whose edges make one path, in order along it.
fn path_of(layout: cells.Layout, length: Int) -> List<Meter> {
  var meters = List<Meter>(), meter = u64(0), end = u32(0), passed = Set.of([end])
  while meters.size < length {
    (first, second) = layout.cells_of(meter)
    other = if first == end { second } else { first }
    if (first == end or second == end) and not passed.has(other) {
      meters.push(meter)
      passed.add(other)
      end = other
    }

    meter += 1
  }

  meters
}

// Random meters seldom make a group of more than a few dozen cells.
test "a relay follows changes in the middle of a long path" {
  var directory = Directory.new(Settings { ..settings, capacity: 700 })
  var relay = Relay.new(directory.snapshot()), owners = Map<Meter, Collector>()
  path = path_of(directory.cells.layout, 601)
  middle = path[300]
  for at, meter in path {
    owners[meter] = u32(at % 255)
    if meter != middle { relay.apply(directory.add(meter, owners[meter]).bytes) }
  }

  joined = directory.add(middle, relay.lookup(middle) ^ 1)
  relay.apply(joined.bytes)
  owners[middle] = relay.lookup(middle) ^ 255
  moved = directory.reassign(middle, owners[middle])
  relay.apply(moved.bytes)
  for patch in [joined, moved] {
    expect wire.decode(patch.bytes)?.body is some(:group(group)) and group.size() == 301
  }

  for meter, owner in owners { expect relay.lookup(meter) == owner }
}

test "a save that no directory could give is refused, even with a good checksum" {
  directory = Directory.new(Settings { collector_bits: 5, generation: 1 }, [(0, 1), (1, 2)])
  bytes = directory.save()
  save = wire.decode_save(bytes) else panic("it's undamaged")
  expect load(wire.encode_save(save)) is not none

  var stray = copy save.image.packed
  stray[stray.size - 1] |= 0x80
  impossible = [
    Save { ..save, meters: [0, 0] },
    Save { ..save, meters: [0, twin_of(0, save.image.layout)] },
    Save { ..save, link_order: [1, 1] },
    Save { ..save, link_order: [0, 2] },
    Save { ..save, capacity: 17 },
    Save { ..save, capacity: 19 },
    Save { ..save, capacity: u32.max_value() },
    Save { ..save, seed_state: save.seed_state ^ 1 },
    Save { ..save, image: cells.Image { ..save.image, packed: stray } },
  ]

  for wrong in impossible {
    expect Directory.restore(wire.encode_save(wrong), [], 2) fails :damaged
  }
}

test "a save with more meters than room is refused, though they make no cycle" {
  bytes = Directory.new(Settings { ..settings, capacity: 0 }).save()
  save = wire.decode_save(bytes) else panic("it's undamaged")
  expect load(wire.encode_save(Save { ..save, meters: [5], link_order: [0] })) is none
}

test "a log that runs out of sequence numbers is refused, and doesn't crash the restore" {
  var directory = Directory.new(settings, [(5, 1)])
  directory.version.sequence = u64.max_value() - 1
  save = directory.save()
  change = each(Entry.add(6, 1), :reassign(5, 3), :assign(6, 200), :assign(5, 3))
  expect Directory.restore(save, [:reassign(5, 2), change], 3) fails :bad_entry(
    1,
    :out_of_sequence_numbers,
  )
  expect Directory.restore(save, [:reassign(5, 2), :restore(2), change], 3).patches.size == 4
  expect Directory.restore(save, [:reassign(5, 2), :remove(5)], 3).directory.size() == 0
}

test "an assignment with no patch needs no sequence number, even when there are none left" {
  var directory = Directory.new(Settings { ..settings, capacity: 2 }, [(5, 1), (6, 2)])
  directory.version.sequence = u64.max_value()
  save = directory.save()
  expect directory.assign(5, 1).patch is none
  directory.remove(6)
  expect directory.assign(6, 2).patch is none

  log: List<Entry> = [:assign(5, 1), :remove(6), :assign(6, 2)]
  restored = Directory.restore(save, log, 2)
  expect restored.patches.size == 1 and restored.directory.lookup(6) == 2

  // Relays have this one right too, but there's no room for it.
  crowding = Entry.assign(7, directory.cells.lookup(7))
  expect Directory.restore(save, [crowding], 2) fails :bad_entry(0, :out_of_sequence_numbers)
}

test "a restore's refusal says which entry is bad, and why" {
  error = RestoreError.bad_entry(1, :refused(:not_registered(5)))
  expect "{error}" == "log entry 1 (from 0) can't be carried out: meter 5 isn't registered"
}
