import codec
import crc
import ./othello { Directory, Settings }
import ./tests/helpers { expect_refusal, resized, small_directory }

fn new_directory(generation: u64 = 7) -> Directory {
  Directory.new(Settings { collector_bits: 8, generation }, [(5, 1), (6, 2)])
}

test "only the next patch is accepted" {
  var directory = new_directory(), relay = Relay.new(directory.snapshot())
  patches = List.filled_by(4, n => directory.reassign(5, u32(10 + n)).bytes)
  for next, patch in patches {
    for earlier in patches[..next] { expect_refusal(edit relay, earlier, :stale) }
    for later in patches[next + 1..] { expect_refusal(edit relay, later, :gap) }
    relay.apply(patch)
    expect relay.lookup(5) == 10 + next and relay.lookup(6) == 2
  }
}

test "a rebuild has to be in sequence too" {
  settings = Settings { collector_bits: 8, generation: 7, capacity: 1 }
  var directory = Directory.new(settings, [(5, 1)]), relay = Relay.new(directory.snapshot())
  before = directory.reassign(5, 2)
  rebuild = directory.add(6, 3)
  after = directory.reassign(6, 4)
  expect rebuild.is_rebuild
  expect_refusal(edit relay, rebuild.bytes, :gap)
  relay.apply(before.bytes)
  expect_refusal(edit relay, after.bytes, :gap)
  expect_refusal(edit relay, rebuild.bytes[..rebuild.bytes.size - 1], :damaged)
  relay.apply(rebuild.bytes)
  relay.apply(after.bytes)
  expect_refusal(edit relay, rebuild.bytes, :stale)
  expect relay.lookup(5) == 2 and relay.lookup(6) == 4
}

test "another generation's patch is refused, even if it has the next number" {
  var relay = Relay.new(new_directory().snapshot())
  var older = new_directory(6), newer = new_directory(8)
  expect_refusal(edit relay, older.reassign(5, 3).bytes, :old_generation)
  expect_refusal(edit relay, newer.reassign(5, 3).bytes, :gap)
}

test "a patch from a directory that reused the generation is refused" {
  var relay = Relay.new(new_directory().snapshot())
  var other = Directory.new(Settings { collector_bits: 8, generation: 7 }, [(5, 9)])
  expect_refusal(edit relay, other.reassign(5, 3).bytes, :diverged)
}

test "a patch from a copy that went its own way is refused" {
  var directory = new_directory(), fork = copy directory, relay = Relay.new(directory.snapshot())
  relay.apply(directory.reassign(5, 3).bytes)
  _ = fork.reassign(5, 4)
  for _ in 0..3 {
    expect_refusal(edit relay, fork.reassign(6, 1).bytes, :diverged)
    relay.apply(directory.reassign(6, 1).bytes)
  }
}

test "a rebuild from a copy that went its own way is refused" {
  settings = Settings { collector_bits: 8, generation: 7, capacity: 1 }
  var directory = Directory.new(settings, [(5, 1)]), fork = copy directory
  var relay = Relay.new(directory.snapshot())
  relay.apply(directory.reassign(5, 3).bytes)
  _ = fork.reassign(5, 4)
  rebuild = fork.add(6, 2)
  expect rebuild.is_rebuild
  expect_refusal(edit relay, rebuild.bytes, :diverged)
}

test "a patch is applied whole, however many cells it has" {
  var relay = Relay.new(
    Directory.new(Settings { collector_bits: 1, generation: 7, capacity: 30_000 }).snapshot()
  )

  next = Header { version: Version { generation: 7, sequence: 1 }, history: relay.history }
  every_cell = List.filled_by(relay.cells.layout.cell_count(), cell => u32(cell))
  expect every_cell.size > 1 << 16 and every_cell.all(cell => relay.cells.get(cell) == 0)
  relay.apply(wire.encode_group(next, 1, every_cell))
  expect every_cell.all(cell => relay.cells.get(cell) == 1)
}

test "sequence numbers don't wrap around" {
  last = Version { generation: 7, sequence: u64.max_value() }
  expect check_is_next(Version { ..last, sequence: 0 }, last) fails :stale
  expect check_is_next(last, Version { ..last, sequence: 0 }) fails :gap
}

test "a patch that's cut short, is too long or has a flipped bit is refused" {
  var directory = new_directory(), relay = Relay.new(directory.snapshot())
  patch = directory.reassign(5, 3).bytes
  for size in 0..patch.size { expect_refusal(edit relay, patch[..size], :damaged) }
  expect_refusal(edit relay, patch + [0, 0, 0, 0], :damaged)
  for bit in 0..8 * patch.size {
    var flipped = copy patch
    flipped[bit / 8] ^= u8(1) << (bit % 8)
    expect_refusal(edit relay, flipped, :damaged)
  }

  relay.apply(patch)
}

test "a patch that doesn't fit the arrays is refused, even with a good checksum" {
  var relay = Relay.new(new_directory().snapshot())
  next = Header { version: Version { generation: 7, sequence: 1 }, history: relay.history }
  end = u32(relay.cells.layout.cell_count())
  expect_refusal(edit relay, wire.encode_group(next, 1, [0, end]), :damaged)
  expect_refusal(edit relay, wire.encode_group(next, 256, [0]), :damaged)
  relay.apply(wire.encode_group(next, 255, [0, end - 1]))
}

test "a snapshot isn't a patch, and a patch isn't a snapshot" {
  var directory = new_directory(), relay = Relay.new(directory.snapshot())
  expect Relay.new(directory.reassign(5, 3).bytes) fails :wrong_kind
  expect_refusal(edit relay, directory.snapshot(), :wrong_kind)
}

test "a relay that missed patches catches up, and can't be taken back" {
  var directory = new_directory(), relay = Relay.new(directory.snapshot())
  early = directory.snapshot()
  missed = directory.add(8, 3).bytes
  expect relay.catch_up(missed) fails :wrong_kind
  expect relay.catch_up(directory.snapshot()[1..]) fails :damaged
  relay.catch_up(directory.snapshot())
  expect relay.catch_up(early) fails :stale
  expect_refusal(edit relay, missed, :stale)

  relay.apply(directory.reassign(5, 4).bytes)
  expect relay.lookup(5) == 4 and relay.lookup(6) == 2 and relay.lookup(8) == 3
}

test "a relay moves to a restarted headquarters, whose sequence starts again" {
  var directory = new_directory(), relay = Relay.new(directory.snapshot())
  for _ in 0..5 { relay.apply(directory.reassign(5, 3).bytes) }

  var restarted = Directory.new(Settings { collector_bits: 20, generation: 8 }, [(5, 3), (6, 2)])
  expect_refusal(edit relay, restarted.reassign(5, 70_000).bytes, :gap)
  relay.catch_up(restarted.snapshot())
  expect relay.catch_up(directory.snapshot()) fails :old_generation
  relay.apply(restarted.reassign(6, 80_000).bytes)
  expect relay.lookup(5) == 70_000 and relay.lookup(6) == 80_000
}

test "a snapshot with the relay's own version mends a divergence" {
  var directory = new_directory(), fork = copy directory, relay = Relay.new(directory.snapshot())
  relay.apply(fork.reassign(5, 3).bytes)
  _ = directory.reassign(5, 4)
  relay.catch_up(directory.snapshot())
  relay.apply(directory.reassign(6, 1).bytes)
  expect relay.lookup(5) == 4 and relay.lookup(6) == 1
}

test "a headquarters that restarts with a lower generation isn't taken for a repeat" {
  var relay = Relay.new(small_directory().snapshot()), restarted = small_directory(100)
  patch = restarted.reassign(4_000_000_001, 512).bytes
  expect_refusal(edit relay, patch, :old_generation)
  expect relay.catch_up(restarted.snapshot()) fails :old_generation
  expect relay.version == Version { generation: 200, sequence: 0 }
  expect relay.lookup(4_000_000_001) == 7
}

test "damage and the wrong kind come before an old generation" {
  var relay = Relay.new(small_directory().snapshot()), restarted = small_directory(100)
  patch = restarted.reassign(4_000_000_001, 512).bytes
  for bit in 0..8 * patch.size {
    var flipped = copy patch
    flipped[bit / 8] ^= u8(1) << (bit % 8)
    expect_refusal(edit relay, flipped, :damaged)
  }

  expect_refusal(edit relay, restarted.snapshot(), :wrong_kind)
  expect relay.catch_up(patch) fails :wrong_kind
}

test "an old generation's rebuild is refused as that, and so is a patch for wider cells" {
  var relay = Relay.new(small_directory().snapshot())
  var older = Directory.new(Settings { collector_bits: 20, generation: 199, capacity: 1 }, [(5, 1)])
  expect_refusal(edit relay, older.reassign(5, 70_000).bytes, :old_generation)
  rebuild = older.add(6, 2)
  expect rebuild.is_rebuild
  expect_refusal(edit relay, rebuild.bytes, :old_generation)
}

test "a headquarters that restarts with a higher generation is followed from a snapshot" {
  var relay = Relay.new(small_directory().snapshot()), restarted = small_directory(201)
  expect_refusal(edit relay, restarted.reassign(4_000_000_001, 512).bytes, :gap)
  relay.catch_up(restarted.snapshot())
  expect relay.lookup(4_000_000_001) == 512
}

test "a late patch from before a restart is refused, and the relay carries on" {
  var directory = small_directory(), relay = Relay.new(directory.snapshot())
  late = directory.reassign(4_000_000_002, 9).bytes
  var restarted = small_directory(201)
  relay.catch_up(restarted.snapshot())
  expect_refusal(edit relay, late, :old_generation)
  expect relay.lookup(4_000_000_002) == 8
  relay.apply(restarted.reassign(4_000_000_002, 10).bytes)
  expect relay.lookup(4_000_000_002) == 10
}

fn thousand_meters() -> List<(Meter, Collector)> {
  List.filled_by(1000, n => (u64(4_000_000_000 + n), u32(n)))
}

fn large_directory() -> Directory {
  Directory.new(Settings { collector_bits: 22, generation: 11 }, thousand_meters())
}

test "each beginning of a long patch is refused, and then the whole of it is accepted" {
  var directory = large_directory(), relay = Relay.new(directory.snapshot())
  var owners = thousand_meters()
  patch = directory.reassign(4_000_000_680, 3_398_820).bytes
  for size in 0..patch.size { expect_refusal(edit relay, patch[..size], :damaged) }
  for (meter, owner) in owners { expect relay.lookup(meter) == owner }

  relay.apply(patch)
  owners[680].1 = 3_398_820
  for (meter, owner) in owners { expect relay.lookup(meter) == owner }
}

test "a group's patch of the wrong length is refused, even with a good checksum" {
  var directory = large_directory(), relay = Relay.new(directory.snapshot())
  patch = directory.reassign(4_000_000_680, 3_398_820).bytes
  for bytes in resized(patch) { expect_refusal(edit relay, bytes, :damaged) }
  relay.apply(patch)
}

test "a snapshot of the wrong length is refused, even with a good checksum" {
  var directory = large_directory(), relay = Relay.new(directory.snapshot())
  _ = directory.reassign(4_000_000_680, 3_398_820)
  for bytes in resized(directory.snapshot()) {
    expect Relay.new(bytes) fails :damaged
    expect relay.catch_up(bytes) fails :damaged
  }

  expect relay.version.sequence == 0 and relay.lookup(4_000_000_680) == 680
}

test "a rebuild of the wrong length is refused, even with a good checksum" {
  settings = Settings { collector_bits: 22, generation: 11, capacity: 1000 }
  var directory = Directory.new(settings, thousand_meters())
  var relay = Relay.new(directory.snapshot())
  rebuild = directory.add(5, 1)
  expect rebuild.is_rebuild
  for bytes in resized(rebuild.bytes) { expect_refusal(edit relay, bytes, :damaged) }
  relay.apply(rebuild.bytes)
}

test "a group's patch in the form that had no count is refused" {
  var directory = small_directory(), relay = Relay.new(directory.snapshot())
  digits = "47c8000000000000000100000000000000dae95f85070200000b0000000808e551"
  uncounted = codec.from_hex(digits) else panic("it's hex")
  expect wire.checksum_of(uncounted) == crc.crc32c(0, uncounted[..29])
  expect_refusal(edit relay, uncounted, :damaged)
  expect relay.version.sequence == 0 and relay.lookup(4_000_000_001) == 7

  patch = directory.reassign(4_000_000_001, 512).bytes
  expect patch.size == 37 and patch[1..21] == uncounted[1..21]
  relay.apply(patch)
  expect relay.lookup(4_000_000_001) == 512
}

test "a patch with no cells moves the relay on, and is then stale" {
  var directory = small_directory()
  first = directory.snapshot()
  var relay = Relay.new(first)
  patch = directory.reassign(4_000_000_001, 7).bytes
  expect patch.size == 33
  relay.apply(patch)
  expect relay.version.sequence == 1
  expect_refusal(edit relay, patch, :stale)
  expect relay.catch_up(first) fails :stale
}

test "a relay starts or catches up from another relay's snapshot" {
  var directory = small_directory(), relay = Relay.new(directory.snapshot()), behind = copy relay
  relay.apply(directory.reassign(4_000_000_001, 512).bytes)
  expect relay.snapshot() == directory.snapshot()

  var restarted = Relay.new(relay.snapshot())
  behind.catch_up(relay.snapshot())
  expect restarted == relay and behind == relay
  restarted.apply(directory.reassign(4_000_000_002, 9).bytes)
  expect restarted.lookup(4_000_000_001) == 512 and restarted.lookup(4_000_000_002) == 9
}

fn handover(generation: u64, start: Version, history: u32) -> List<u8> {
  wire.encode_handover(generation, Header { version: start, history })
}

test "a handover takes a relay to a new generation, and changes no cell" {
  var relay = Relay.new(small_directory().snapshot())
  before = copy relay
  patch = handover(each(u64(201), u64.max_value()), relay.version, relay.history)
  relay.apply(patch)
  expect relay.version.generation == patch.le64(1) and relay.version.sequence == 0
  expect relay.cells == before.cells
  expect_refusal(edit relay, patch, :stale)
}

test "the first reason that fits a handover is the one that's given" {
  var directory = small_directory(), relay = Relay.new(directory.snapshot())
  relay.apply(directory.reassign(4_000_000_001, 512).bytes)
  cases: List<(u64, u64, u64, Refusal)> = [
    (199, 198, 1, :old_generation),
    (200, 199, 1, :stale),
    (201, 200, 2, :gap),
    (202, 201, 0, :gap),
    (201, 200, 0, :diverged),
    (201, 199, 1, :diverged),
    (201, 199, 2, :diverged),
  ]

  history = relay.history ^ each(u32(0), 1)
  for (next, generation, sequence, refusal) in cases {
    expect_refusal(edit relay, handover(next, Version { generation, sequence }, history), refusal)
  }

  expect_refusal(edit relay, handover(201, relay.version, relay.history ^ 1), :diverged)
}

test "a handover isn't a snapshot, and one of the wrong length is refused" {
  var relay = Relay.new(small_directory().snapshot())
  patch = handover(201, relay.version, relay.history)
  expect Relay.new(patch) fails :wrong_kind
  expect relay.catch_up(patch) fails :wrong_kind
  for bytes in resized(patch) { expect_refusal(edit relay, bytes, :damaged) }
  relay.apply(patch)
}
