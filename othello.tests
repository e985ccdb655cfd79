const settings = Settings { collector_bits: 8, generation: 1 }

test "a relay resolves the meters that a directory starts with" (owners: Map<Meter, u8>) {
  directory = Directory.new(settings, owners.map((meter, owner) => (meter, u32(owner))))
  relay = Relay.new(directory.snapshot())
  expect relay.version == Version { generation: 1, sequence: 0 }
  for meter, owner in owners { expect relay.lookup(meter) == owner }
}

test "a directory can't start with a repeated meter or too large a collector" {
  expect Directory.new(settings, [(5, 1), (6, 2), (5, 1)]) fails :already_registered(5)
  expect Directory.new(settings, [(5, 255), (6, 256)]) fails :collector_too_large(256)
}

test "a relay needs 2.33 cells for each meter that there's room for" {
  directory = Directory.new(Settings { collector_bits: 10, generation: 1, capacity: 12_000 })
  expect Relay.new(directory.snapshot()).memory_size() == 35_003
}

test "the room that's made" {
  expect capacity_for(0, none) == 16 and capacity_for(8000, none) == 9016
  expect capacity_for(8000, 8000) == 8000 and capacity_for(8000, 7999) == 9016
  expect capacity_for(max_meters, none) == max_meters
  expect capacity_for(max_meters + 1, none) fails :full
}

test "a snapshot that's cut short or has a flipped bit is refused" {
  snapshot = Directory.new(settings, [(5, 1), (6, 2)]).snapshot()
  for at in 0..snapshot.size {
    expect Relay.new(snapshot[..at]) fails :damaged
    var flipped = copy snapshot
    flipped[at] ^= u8(1) << (at % 8)
    expect Relay.new(flipped) fails :damaged
  }
}
