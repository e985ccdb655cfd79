// What a save and a log mean, in plain lists. Nothing here runs: each change and each restore is
// proved to do what this says.

part of othello

// What headquarters knows, apart from the order of its graph's lists. The arrays and the seeds are
// here since they decide whether an assignment has a patch.
internal spec data Ledger {
  meters: List<Meter>,
  collectors: List<Collector>,
  width: Width,
  capacity: Int,
  version: Version,
  contents: Contents,
  seed_state: u64,
}

internal spec fn Directory.ledger(self) -> Ledger {
  Ledger {
    meters: @forest.meter_list(),
    collectors: @forest.collectors,
    width: @cells.width,
    capacity: @capacity,
    version: @version,
    contents: @cells.contents(),
    seed_state: @seed_state,
  }
}

// The ledger that a save and a log lead to, or none if either has to be refused.
internal spec fn ledger_in(bytes: [u8], log: [Entry]) -> Ledger? {
  decreases log.size

  last = log.last() else return saved_ledger(bytes)
  before = try ledger_in(bytes, log[..log.size - 1])
  before.after(last)
}

spec fn saved_ledger(bytes: [u8]) -> Ledger? {
  if not is_valid_save(bytes) { return none }
  save = try wire.decode_save(bytes)
  Ledger {
    meters: save.meters,
    collectors: save.meters.map(meter => save.image.contents().lookup(meter)),
    width: save.image.width,
    capacity: save.capacity,
    version: save.header.version,
    contents: save.image.contents(),
    seed_state: save.seed_state,
  }
}

// The ledger that an entry leads to, or none if it can't be carried out.
internal spec fn Ledger.after(self, entry: Entry) -> Ledger? {
  opaque

  if @collectors.size != @meters.size { return none }
  match entry {
    :add(meter, collector) => @after_adding(meter, collector)
    :reassign(meter, collector) => @after_reassigning(meter, collector)
    :remove(meter) => {
      at = try @meters.find(meter)
      Ledger {
        ..self,
        meters: swap_removed(@meters, at),
        collectors: swap_removed(@collectors, at),
      }
    }
    :restore(generation) => {
      if generation <= @version.generation { return none }
      Ledger { ..self, version: Version { generation, sequence: 0 } }
    }
    :assign(meter, collector) => {
      if not fits(collector, @width) { return none }
      is_new = not @meters.has(meter)
      if @gives_patch(entry) {
        if is_new { @after_adding(meter, collector) } else { @after_reassigning(meter, collector) }
      } else if is_new {
        @with_meter(meter, collector)
      } else {
        self
      }
    }
  }
}

internal spec fn Ledger.gives_patch(self, entry: Entry) -> Bool {
  :assign(meter, collector) = entry else return entry is not :remove(_)
  @contents.lookup(meter) != collector or (not @meters.has(meter) and @needs_rebuild(meter))
}

spec fn Ledger.needs_rebuild(self, added: Meter) -> Bool {
  @meters.size >= @capacity or not is_acyclic(@contents.layout, @meters + [added])
}

spec fn Ledger.with_meter(self, meter: Meter, collector: Collector) -> Ledger {
  Ledger { ..self, meters: @meters + [meter], collectors: @collectors + [collector] }
}

spec fn Ledger.after_adding(self, meter: Meter, collector: Collector) -> Ledger? {
  size = @meters.size + 1
  if @meters.has(meter) or not fits(collector, @width) or size > max_meters { return none }
  added = Ledger { ..@with_meter(meter, collector), version: try @next_version() }
  if not @needs_rebuild(meter) {
    return Ledger { ..added, contents: with_collector(@contents, @meters, meter, collector) }
  }

  capacity = if size <= @capacity { @capacity } else { min(size + size / 8 + 16, max_meters) }
  (arrays, seed_state) = try rebuilt(added.meters, added.collectors, capacity, @width, @seed_state)
  Ledger { ..added, capacity, contents: arrays, seed_state }
}

spec fn Ledger.after_reassigning(self, meter: Meter, collector: Collector) -> Ledger? {
  if not fits(collector, @width) or @collectors.size != @meters.size { return none }
  Ledger {
    ..self,
    collectors: @collectors.with_item_at(try @meters.find(meter), collector),
    version: try @next_version(),
    contents: with_collector(@contents, @meters, meter, collector),
  }
}

// Gives a meter its collector by flipping the smaller group beside it.
spec fn with_collector(
  contents: Contents,
  meters: [Meter],
  meter: Meter,
  collector: Collector,
) -> Contents {
  opaque

  difference = contents.lookup(meter) ^ collector
  values = range_list(0, contents.values.size).map(cell => {
    is_flipped = graph.is_in_smaller_group(contents.layout, meters, meter, cell)
    contents.value(cell) ^ (if is_flipped { difference } else { 0 })
  })

  Contents { ..contents, values }
}

// The arrays that a rebuild makes, and the state that it leaves the seeds in.
spec fn rebuilt(
  meters: [Meter],
  collectors: [Collector],
  capacity: Int,
  width: Width,
  seed_state: u64,
) -> (Contents, u64)? {
  opaque

  if meters.size > u32.max_value() or collectors.size != meters.size { return none }
  if not 0 <= capacity <= max_meters { return none }
  if not every collector in collectors { fits(collector, width) } { return none }
  (arrays, next_state) =
    try solution(meters, collectors, array_size_for(capacity), width, seed_state)
  (arrays.contents(), next_state)
}

// A proof only needs the same arguments to give the same arrays, so this calls the real search.
fn solution(
  meters: [Meter],
  collectors: [Collector],
  array_size: ArraySize,
  width: Width,
  seed_state: u64,
) -> (Cells, u64)? {
  proved require meters.size == collectors.size, meters.size <= u32.max_value()
  proved require every collector in collectors { fits(collector, width) }

  var state = seed_state
  arrays = peeling.solve(meters, collectors, array_size, width, edit state) catch _ { return none }
  (arrays, state)
}

// How many patches the log's entries give, up to any that can't be carried out.
internal spec fn patch_count(bytes: [u8], log: [Entry]) -> Int {
  decreases log.size

  last = log.last() else return 0
  earlier = log[..log.size - 1]
  patch_count(bytes, earlier)
    + Int(ledger_in(bytes, earlier) is some(before) and before.gives_patch(last))
}

spec fn Ledger.next_version(self) -> Version? {
  Version { ..@version, sequence: try @version.sequence.checked_add(1) }
}

// The state that a relay reaches by accepting each of the patches, or none if it refuses one.
internal spec fn state_after(start: State?, patches: [Patch]) -> State? {
  decreases patches.size

  last = patches.last() else return start
  before = try state_after(start, patches[..patches.size - 1])
  before.after(last.bytes)
}

// Once an entry is refused, so is any log that goes on from there.
proof fn refusal_is_final(save: [u8], log: [Entry], count: Int) {
  require 0 <= count <= log.size
  decreases log.size
  claim if ledger_in(save, log[..count]) is none { ledger_in(save, log) is none }

  if count < log.size { refusal_is_final(save, log[..log.size - 1], count) }
}

proof fn flips_smaller_group(
  contents: Contents,
  meters: [Meter],
  meter: Meter,
  collector: Collector,
  group: [Cell],
) {
  spec difference = contents.lookup(meter) ^ collector

  require is_smaller_group(contents.layout, meters, meter, group)
  require contents.values.size == contents.layout.cell_count()

  claim with_collector(contents, meters, meter, collector)
    == if difference == 0 { contents } else { flipped(contents, group, difference) }

  graph.smaller_group_is_unique(contents.layout, meters, meter, group)
  protocol.flips_each_cell_once(contents, group, difference)
}
