// What a save and a log mean, in plain lists. Nothing here runs: each change and each restore is
// proved to do what this says.

part of othello

// What headquarters knows, apart from its graph and its arrays.
internal spec data Ledger {
  meters: List<Meter>,
  collectors: List<Collector>,
  width: Width,
  capacity: Int,
  version: Version,
}

internal spec fn Directory.ledger(self) -> Ledger {
  Ledger {
    meters: @forest.meter_list(),
    collectors: @forest.collectors,
    width: @cells.width,
    capacity: @capacity,
    version: @version,
  }
}

// The ledger that a save and a log lead to, or none if either has to be refused.
internal spec fn ledger_in(bytes: [u8], log: [Entry]) -> Ledger? {
  decreases log.size

  last = log.last() else return saved_ledger(bytes)
  before = try ledger_in(bytes, log[..log.size - 1])
  before.after(last)
}

spec fn saved_ledger(bytes: [u8]) -> Ledger? {
  if not is_valid_save(bytes) { return none }
  save = try wire.decode_save(bytes)
  Ledger {
    meters: save.meters,
    collectors: save.meters.map(meter => save.image.contents().lookup(meter)),
    width: save.image.width,
    capacity: save.capacity,
    version: save.header.version,
  }
}

// The ledger that an entry leads to, or none if it can't be carried out.
internal spec fn Ledger.after(self, entry: Entry) -> Ledger? {
  opaque

  if @collectors.size != @meters.size { return none }
  match entry {
    :add(meter, collector) => {
      size = @meters.size + 1
      if @meters.has(meter) or not fits(collector, @width) or size > max_meters { return none }
      Ledger {
        ..self,
        meters: @meters + [meter],
        collectors: @collectors + [collector],
        capacity: if size <= @capacity { @capacity } else { min(size + size / 8 + 16, max_meters) },
        version: try @next_version(),
      }
    }
    :reassign(meter, collector) => {
      if not fits(collector, @width) { return none }
      collectors = @collectors.with_item_at(try @meters.find(meter), collector)
      Ledger { ..self, collectors, version: try @next_version() }
    }
    :remove(meter) => {
      at = try @meters.find(meter)
      Ledger {
        ..self,
        meters: swap_removed(@meters, at),
        collectors: swap_removed(@collectors, at),
      }
    }
    :restore(generation) => {
      if generation <= @version.generation { return none }
      Ledger { ..self, version: Version { generation, sequence: 0 } }
    }
    :assign(_, _) => none  // The ledger can't yet say whether this uses a sequence number.
  }
}

spec fn Ledger.next_version(self) -> Version? {
  Version { ..@version, sequence: try @version.sequence.checked_add(1) }
}

// The state that a relay reaches by accepting each of the patches, or none if it refuses one.
internal spec fn state_after(start: State?, patches: [Patch]) -> State? {
  decreases patches.size

  last = patches.last() else return start
  before = try state_after(start, patches[..patches.size - 1])
  before.after(last.bytes)
}

// Once an entry is refused, so is any log that goes on from there.
proof fn refusal_is_final(save: [u8], log: [Entry], count: Int) {
  require 0 <= count <= log.size
  decreases log.size
  claim if ledger_in(save, log[..count]) is none { ledger_in(save, log) is none }

  if count < log.size { refusal_is_final(save, log[..log.size - 1], count) }
}
