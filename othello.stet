// A directory of meters, which tells small relays which collector owns each one.
//
// It's an Othello hash. Each meter hashes to one cell in each of two arrays, and the XOR of those
// cells is its collector. Headquarters keeps a Directory, which knows the meters. A Relay has only
// the arrays, and follows the patches that the Directory emits.

pub module

must only panic explicitly

part restarts, ledger

import ./core/cells { ArraySize, Cell, Cells, Contents, fits }
import ./core/forest { Forest, Walks, has_each_edge_once, swap_removed }
import ./core/graph { Cut, are_distinct, is_acyclic, is_group_beside, is_smaller_group }
import ./core/peeling
import ./core/protocol { State, changed_by, flipped, state_in }
import ./core/wire { Header, Save }
import ./relay

pub type Width = cells.Width
pub type Meter = cells.Meter
pub type Collector = cells.Collector
pub type Version = wire.Version
pub type Relay = relay.Relay
pub type Refusal = relay.Refusal

// Cells and the ends of edges are numbered in 32 bits.
pub const max_meters = 1 << 30

pub type Capacity = Int where 0 <= it <= max_meters

pub data Settings {
  // Collectors are numbered from 0 to 2^collector_bits - 1. Each cell has this many bits.
  collector_bits: Width,

  // This has to be higher than any that headquarters has used, whether to make a directory or to
  // restore one, so that relays can tell the new one's messages from the old ones'. If it's lower,
  // they refuse them all as :old_generation, and if it's the same, they may take them for repeats.
  // So take this and the generation for `Directory.restore` from one counter that you save, and not
  // from the clock, which can be set back.
  generation: u64,

  // How many meters to make room for. If that's none, or too few for those that the directory
  // starts with, it makes room for those and an eighth more.
  capacity: Capacity? = none,
}

// Why the directory refused a change. A refused change leaves it as it was.
pub type Error =
  | already_registered(Meter)
  | not_registered(Meter)
  | collector_too_large(Collector)
  | full

Error is Shown {
  fn text(self) -> Text {
    match self {
      :already_registered(meter) => "meter {meter} is already registered"
      :not_registered(meter) => "meter {meter} isn't registered"
      :collector_too_large(collector) => "collector {collector} doesn't fit in collector_bits"
      :full => "a directory can't have more than {max_meters} meters"
    }
  }
}

// One change, for every relay to apply. Only the bytes need to be sent. A rebuild's patch is as
// large as a snapshot, and any other is about 39 bytes on average.
pub data Patch { version: Version, is_rebuild: Bool, bytes: List<u8> }

// What an assignment did to its meter.
pub type Outcome = registered | moved | unchanged

// There's no patch if relays don't need one. A meter that was registered without one still has to
// be logged.
pub data Assigned { outcome: Outcome, patch: Patch? }

pub type Directory {
  forest: Forest,
  cells: Cells,
  walks: Walks,
  seed_state: u64,
  history: u32,
  pub readonly capacity: Capacity,
  pub readonly version: Version,
}
  claim @forest.is_valid() and @forest.layout == @cells.layout
  claim is_acyclic(@forest.layout, @forest.meter_list())
  claim @forest.size() <= @capacity and identical(@walks, Walks.new())
  // There are 2.33 cells for each meter that there's room for.
  claim 7 * @capacity <= 3 * @cells.layout.cell_count() <= 7 * @capacity + 6
  claim @cells.layout.array_size == array_size_for(@capacity)
  // A restore tests these too, so they have to hold for it to accept every save.
  claim @cells.is_clean() and peeling.are_last_seeds(@cells.layout, @seed_state)
  claim every collector in @forest.collectors { fits(collector, @cells.width) }
  // The arrays give every registered meter its collector.
  claim every id, meter in @forest.meter_list() {
    @cells.contents().lookup(meter) == @forest.collectors[id]
  }
  claim every pub method {
    @cells.width == old @cells.width and @version.generation == old @version.generation
  }
  // It only grows when it's full.
  claim every pub method {
    @capacity == old @capacity or old @capacity < @size() <= @capacity <= @size() + @size() / 8 + 16
  }

// What a relay knows once it has had every patch. Claims compare the code with this, so it doesn't
// call `header`.
internal spec fn Directory.state(self) -> State {
  State { header: Header { version: @version, history: @history }, contents: @cells.contents() }
}

// Makes a directory of the given meters, each with its collector.
pub fn Directory.new(settings: Settings, assignments: [(Meter, Collector)] = []) -> Directory
    fails Error {
  spec listed = assignments.map(((meter, _)) => meter)
  spec all_fit = every (_, collector) in assignments { fits(collector, settings.collector_bits) }

  claim never panics
  claim succeeds == (assignments.size <= max_meters and all_fit and are_distinct(listed))
  claim if succeeds {
    result.cells.width == settings.collector_bits
      and result.size() == assignments.size
      and result.version == Version { generation: settings.generation, sequence: 0 }
  }

  claim if succeeds {
    result.capacity == settings.capacity
      or result.capacity <= assignments.size + assignments.size / 8 + 16
  }

  claim if succeeds {
    every (meter, collector) in assignments { result.lookup(meter) == collector }
  }

  claim if succeeds {
    every meter: Meter { listed.has(meter) or result.lookup(meter) is none }
  }

  capacity = capacity_for(assignments.size, settings.capacity)
  meters = assignments.map(((meter, _)) => meter)
  collectors = assignments.map(((_, collector)) => collector)
  width = settings.collector_bits
  for collector in collectors { check_collector(collector, width) }

  var seed_state = settings.generation
  array_size = array_size_for(capacity)
  solved = peeling.solve(meters, collectors, array_size, width, edit seed_state) catch e {
    fail :already_registered(e.meter)
  }

  // The history starts from the arrays' contents, to tell apart two that reuse a generation.
  version = Version { generation: settings.generation, sequence: 0 }
  history = wire.checksum_of(wire.encode_snapshot(Header { version, history: 0 }, solved.image()))
  Directory {
    forest: Forest.new(solved.layout, meters, collectors),
    cells: solved,
    walks: Walks.new(),
    seed_state,
    history,
    capacity,
    version,
  }
}

// The number of registered meters.
pub fn Directory.size(self) -> Size { @forest.size() }

// Returns a meter's collector, or none if it isn't registered.
pub fn Directory.lookup(self, meter: Meter) -> Collector? {
  claim never panics
  claim terminates
  claim (result is not none) == @forest.meter_list().has(meter)
  claim every id, other in @forest.meter_list() {
    other != meter or result == @forest.collectors[id]
  }

  claim if result is some(collector) { @state().contents.lookup(meter) == collector }

  @forest.collectors[try @forest.find(meter)]
}

// Registers a meter. If that would close a cycle, or there's no room for it, the directory is
// rebuilt with new seeds.
pub fn Directory.add(edit self, meter: Meter, collector: Collector) -> Patch fails Error {
  claim never panics except [out_of_sequence_numbers]
  claim succeeds
    == (fits(collector, old @cells.width)
      and (old self).lookup(meter) is none
      and (old self).size() < max_meters)
  claim if succeeds {
    @lookup(meter) == collector and @size() == (old self).size() + 1
  }

  claim every other: Meter { other == meter or @lookup(other) == (old self).lookup(other) }
  claim if fails { identical(self, old self) }
  claim if succeeds {
    result.is_rebuild
      == (@size() > old @capacity or not is_acyclic(old @cells.layout, @forest.meter_list()))
  }

  claim if succeeds and not result.is_rebuild { @differs_in_one_group(old self, meter) }
  claim if succeeds { (old self).state().after(result.bytes) == @state() }
  claim if succeeds {
    result.version == @version and @version.sequence == old @version.sequence + 1
  }

  claim if succeeds {
    (old self).ledger().after(:add(meter, collector)) == @ledger()
  }

  check_collector(collector, @cells.width)
  if @forest.find(meter) is not none { fail :already_registered(meter) }
  capacity = capacity_for(@size() + 1, @capacity)

  spec meters = @forest.meter_list()
  header = @next_header()
  group = @forest.smaller_group(meter, none, edit @walks)
  @forest.insert(meter, collector)
  if capacity == @capacity and group is some(found) {
    proof graph.bridge_adds_no_cycle(@forest.layout, meters, meter, Cut { cells: found })
    bytes = give_collector(edit @cells, found, meter, collector, header, proof_only(meters))
    @emit(Patch { version: header.version, is_rebuild: false, bytes })
  } else {
    @cells = rebuild(edit @forest, capacity, @cells.width, edit @seed_state)
    @capacity = capacity
    bytes = wire.encode_rebuild(header, @cells.image())
    @emit(Patch { version: header.version, is_rebuild: true, bytes })
  }
}

// Moves a registered meter to a collector. This never needs a rebuild.
pub fn Directory.reassign(edit self, meter: Meter, collector: Collector) -> Patch fails Error {
  claim never panics except [out_of_sequence_numbers]
  claim terminates
  claim succeeds == (fits(collector, old @cells.width) and (old self).lookup(meter) is not none)
  claim if succeeds { @lookup(meter) == collector and @size() == (old self).size() }
  claim every other: Meter { other == meter or @lookup(other) == (old self).lookup(other) }
  claim if fails { identical(self, old self) }
  claim if succeeds {
    not result.is_rebuild and @differs_in_one_group(old self, meter)
  }

  claim if succeeds { (old self).state().after(result.bytes) == @state() }
  claim if succeeds {
    result.version == @version and @version.sequence == old @version.sequence + 1
  }

  claim if succeeds {
    (old self).ledger().after(:reassign(meter, collector)) == @ledger()
  }

  check_collector(collector, @cells.width)
  edge = @forest.find(meter) else fail :not_registered(meter)

  // Without this step, the proof takes many times as long.
  prove @forest.meter_list().find(meter) == edge
  header = @next_header()
  group = @forest.smaller_group(meter, edge, edit @walks) else panic("the graph has no cycle")
  @forest.set_collector(edge, collector)
  bytes =
    give_collector(edit @cells, group, meter, collector, header, proof_only(@forest.meter_list()))
  @emit(Patch { version: header.version, is_rebuild: false, bytes })
}

// Leaves a meter registered at a collector, whether or not it was registered before. There's no
// patch if relays already give that collector, unless a new meter needs a rebuild. Otherwise the
// patch is the one that `add` or `reassign` gives.
pub fn Directory.assign(edit self, meter: Meter, collector: Collector) -> Assigned fails Error {
  spec current = (old self).lookup(meter)
  spec is_right = (old self).state().contents.lookup(meter) == collector
  spec is_rebuild = current is none and (old self).ledger().needs_rebuild(meter)

  claim never panics except [out_of_sequence_numbers]
  claim succeeds
    == (fits(collector, old @cells.width)
      and (current is not none or (old self).size() < max_meters))
  claim if succeeds {
    @lookup(meter) == collector and @size() == (old self).size() + Int(current is none)
  }

  claim every other: Meter { other == meter or @lookup(other) == (old self).lookup(other) }
  claim if succeeds {
    (result.outcome is :registered) == (current is none)
      and (result.outcome is :unchanged) == (current == collector)
  }

  claim if fails or result.outcome is :unchanged { identical(self, old self) }
  claim if succeeds { (result.patch is none) == (is_right and not is_rebuild) }
  claim if succeeds and result.patch is none { @state() == (old self).state() }
  claim if succeeds and result.patch is some(patch) {
    (old self).state().after(patch.bytes) == @state()
      and patch.version == @version
      and @version.sequence == old @version.sequence + 1
  }

  claim if succeeds and result.patch is some(patch) {
    patch.is_rebuild == is_rebuild and (is_rebuild or @differs_in_one_group(old self, meter))
  }

  claim if succeeds {
    (old self).ledger().after(:assign(meter, collector)) == @ledger()
  }

  check_collector(collector, @cells.width)
  if @lookup(meter) is some(owner) {
    if owner == collector { return Assigned { outcome: :unchanged, patch: none } }
    return Assigned { outcome: :moved, patch: @reassign(meter, collector) }
  }

  if @new_meter_needs_patch(meter, collector) {
    return Assigned { outcome: :registered, patch: @add(meter, collector) }
  }

  @forest.insert(meter, collector)
  Assigned { outcome: :registered, patch: none }
}

// Returns whether relays have to be told of a meter that's about to be registered. It's `edit` only
// to borrow the working space for walks.
fn Directory.new_meter_needs_patch(edit self, meter: Meter, collector: Collector) -> Bool {
  proved require not @forest.meter_list().has(meter)
  claim terminates
  claim identical(self, old self)
  claim result == @ledger().gives_patch(:assign(meter, collector))

  if @cells.lookup(meter) != collector { return true }

  // Even with the right cells, a new meter needs a rebuild if it has no room or closes a cycle. The
  // meters on a cycle could never be moved one at a time.
  if @size() == @capacity { return true }
  group = @forest.smaller_group(meter, none, edit @walks) else return true
  proof graph.bridge_adds_no_cycle(@forest.layout, @forest.meter_list(), meter, Cut {
    cells: group,
  })

  false
}

// Retires a meter, which makes room for another. No cell changes, so there's no patch.
pub fn Directory.remove(edit self, meter: Meter) fails Error {
  claim never panics
  claim terminates
  claim succeeds == ((old self).lookup(meter) is not none)
  claim if succeeds { @lookup(meter) is none and @size() == (old self).size() - 1 }
  claim every other: Meter { other == meter or @lookup(other) == (old self).lookup(other) }
  claim if fails { identical(self, old self) }
  claim identical(@cells, old @cells) and @state() == (old self).state()
  claim if succeeds { (old self).ledger().after(:remove(meter)) == @ledger() }

  @forest.remove(@forest.find(meter) else fail :not_registered(meter))
  proof graph.subgraph_is_acyclic(@forest.layout, (old @forest).meter_list(), @forest.meter_list())
}

// Returns the message that starts a relay at the current version, or lets one catch up to it.
pub fn Directory.snapshot(self) -> List<u8> {
  claim never panics
  claim terminates
  claim state_in(result) == @state()

  wire.encode_snapshot(@header(), @cells.image())
}

// Returns whether the relay that gave this fingerprint has reached the directory's version, and by
// the same patches. Equal versions don't show that, since a generation may have been used twice.
pub fn Directory.agrees_with(self, fingerprint: [u8]) -> Bool {
  claim never panics
  claim terminates
  claim result == (wire.decode_fingerprint(fingerprint) == @state().header)

  wire.decode_fingerprint(fingerprint) == @header()
}

// Gives a meter its collector by flipping the group beside it, and returns the patch that makes the
// same change at a relay.
fn give_collector(
  edit arrays: Cells,
  group: [Cell],
  meter: Meter,
  collector: Collector,
  header: Header,
  meters: ProofOnly<List<Meter>>,
) -> List<u8> {
  spec before = (old arrays).contents()

  proved require is_group_beside(arrays.layout, meters, meter, group), fits(collector, arrays.width)
  proved require is_smaller_group(arrays.layout, meters, meter, group)
  claim arrays.contents() == with_collector(before, meters, meter, collector)
  claim arrays.layout == old arrays.layout and arrays.width == old arrays.width
  claim arrays.contents().lookup(meter) == collector
  claim every other in meters {
    other == meter or arrays.contents().lookup(other) == before.lookup(other)
  }

  claim differ_only_in(before, arrays.contents(), group)
  claim if (old arrays).is_clean() { arrays.is_clean() }
  claim wire.decode(result) is some(message)
    and message.header == header
    and changed_by(before, message.body) == arrays.contents()

  difference = arrays.lookup(meter) ^ collector
  proof cells.xor_fits(before.lookup(meter), collector, arrays.width)
  changed = if difference == 0 { group[..0] } else { group }
  for at, cell in changed {
    invariant arrays.contents() == flipped(before, changed[..at], difference)

    arrays.flip(cell, difference)
  }

  proof flips_smaller_group(before, meters, meter, collector, group)
  proof protocol.flip_changes_crossing_meter(before, changed, difference, meter)
  prove before.lookup(meter) ^ difference == collector
  prove every other in meters {
    other == meter or arrays.contents().lookup(other) == before.lookup(other)
  } by {
    protocol.flip_changes_crossing_meter(before, changed, difference, other)
  }

  proof graph.group_fits_in_arrays(arrays.layout, meters, meter, group)
  wire.encode_group(header, difference, changed)
}

spec fn differ_only_in(before: Contents, after: Contents, group: [Cell]) -> Bool {
  every cell in 0..before.values.size { group.has(cell) or after.value(cell) == before.value(cell) }
}

// The seeds are the same, and any cells that have changed are in one connected group.
spec fn Directory.differs_in_one_group(self, before: Directory, meter: Meter) -> Bool {
  @cells.layout == before.cells.layout and any group: Cut {
    is_group_beside(@cells.layout, before.forest.meter_list(), meter, group.cells)
      and differ_only_in(before.cells.contents(), @cells.contents(), group.cells)
  }
}

// Moves the graph to new seeds, and returns the arrays that go with them.
fn rebuild(edit edges: Forest, capacity: Capacity, width: Width, edit seed_state: u64) -> Cells {
  proved require edges.is_valid(), every collector in edges.collectors { fits(collector, width) }
  claim edges.is_valid() and edges.layout == result.layout
  claim is_acyclic(edges.layout, edges.meter_list())
  claim edges.meter_list() == (old edges).meter_list() and edges.collectors == old edges.collectors
  claim result.layout.array_size == array_size_for(capacity) and result.width == width
  claim peeling.are_last_seeds(result.layout, seed_state) and result.is_clean()
  claim rebuilt(edges.meter_list(), edges.collectors, capacity, width, old seed_state)
    == (result.contents(), seed_state)
  claim every id, meter in edges.meter_list() {
    result.contents().lookup(meter) == edges.collectors[id]
  }

  meters = edges.meters()
  array_size = array_size_for(capacity)
  solved = peeling.solve(meters, edges.collectors, array_size, width, edit seed_state) catch _ {
    panic("no meter is in the forest twice")
  }

  edges.relink(solved.layout)
  solved
}

// The version and the history are kept as two fields only because callers read `version`.
fn Directory.header(self) -> Header { Header { version: @version, history: @history } }

// A change's patch has the next version, and the history that it applies to.
fn Directory.next_header(self) -> Header {
  sequence = @version.sequence.checked_add(1) else out_of_sequence_numbers(@version)
  Header { ..@header(), version: Version { ..@version, sequence } }
}

// This is the one panic that a change's claims allow, so its `require` says when it can happen.
fn out_of_sequence_numbers(version: Version) -> never {
  proved require version.sequence == u64.max_value()

  panic("a directory makes under 2^64 changes")
}

// Moves the directory on to the state that a relay will be in after this patch.
fn Directory.emit(edit self, take patch: Patch) -> Patch {
  proved require wire.is_sealed(patch.bytes)

  @version = patch.version
  @history = wire.checksum_of(patch.bytes)
  patch
}

fn check_collector(collector: Collector, width: Width) fails Error {
  if not fits(collector, width) { fail :collector_too_large(collector) }
}

// Spare room costs memory in every relay, so there's only enough to make rebuilds rare.
fn capacity_for(meter_count: Size, wanted: Capacity?) -> Capacity fails Error {
  claim fails == (meter_count > max_meters)
  claim if succeeds { result >= meter_count }

  if meter_count > max_meters { fail :full }
  if wanted is some(capacity) and capacity >= meter_count { return capacity }
  min(meter_count + meter_count / 8 + 16, max_meters)
}

// With n meters and m cells in each array, a pair of seeds gives no cycle with a probability of
// about sqrt(1 - (n/m)^2), and the group around a cell has 1 / (1 - n/m) cells on average. At
// m = 7n/6, those are a half and 7.
fn array_size_for(capacity: Capacity) -> ArraySize { capacity + capacity / 6 + 1 }
