// A directory of meters, which tells small relays which collector owns each one.
//
// It's an Othello hash. Each meter hashes to one cell in each of two arrays, and the XOR of those
// cells is its collector. Headquarters keeps a Directory, which knows the meters. A Relay has only
// the arrays.

pub module

import ./core/cells { ArraySize, Cells, fits }
import ./core/peeling
import ./core/wire
import ./relay

pub type Width = cells.Width
pub type Meter = cells.Meter
pub type Collector = cells.Collector
pub type Version = wire.Version
pub type Relay = relay.Relay
pub type Refusal = relay.Refusal

// Cells and the ends of edges are numbered in 32 bits.
pub const max_meters = 1 << 30

pub type Capacity = Int where 0 <= it <= max_meters

pub data Settings {
  // Collectors are numbered from 0 to 2^collector_bits - 1. Each cell has this many bits.
  collector_bits: Width,

  // This has to be higher each time that headquarters makes a directory, as it does after a
  // restart, so that relays can tell the new one's messages from the old one's. The time will do.
  generation: u64,

  // How many meters to make room for. If that's none, or too few for those that the directory
  // starts with, it makes room for those and an eighth more.
  capacity: Capacity? = none,
}

// Why the directory refused a change. A refused change leaves it as it was.
pub type Error = already_registered(Meter) | collector_too_large(Collector) | full

Error is Shown {
  fn text(self) -> Text {
    match self {
      :already_registered(meter) => "meter {meter} is already registered"
      :collector_too_large(collector) => "collector {collector} doesn't fit in collector_bits"
      :full => "a directory can't have more than {max_meters} meters"
    }
  }
}

pub type Directory { cells: Cells, pub readonly capacity: Capacity, pub readonly version: Version }

// Makes a directory of the given meters, each with its collector.
pub fn Directory.new(settings: Settings, assignments: [(Meter, Collector)] = []) -> Directory
    fails Error {
  capacity = capacity_for(assignments.size, settings.capacity)
  meters = assignments.map(((meter, _)) => meter)
  collectors = assignments.map(((_, collector)) => collector)
  width = settings.collector_bits
  for collector in collectors { check_collector(collector, width) }

  var seed_state = settings.generation
  array_size = array_size_for(capacity)
  solved = peeling.solve(meters, collectors, array_size, width, edit seed_state) catch e {
    fail :already_registered(e.meter)
  }

  version = Version { generation: settings.generation, sequence: 0 }
  Directory { cells: solved, capacity, version }
}

// Returns the message that starts a relay at the directory's current version.
pub fn Directory.snapshot(self) -> List<u8> { wire.encode_snapshot(@version, @cells.image()) }

fn check_collector(collector: Collector, width: Width) fails Error {
  if not fits(collector, width) { fail :collector_too_large(collector) }
}

// Spare room costs memory in every relay, so there's only enough to make rebuilds rare.
fn capacity_for(meter_count: Size, wanted: Capacity?) -> Capacity fails Error {
  claim fails == (meter_count > max_meters)
  claim if succeeds { result >= meter_count }

  if meter_count > max_meters { fail :full }
  if wanted is some(capacity) and capacity >= meter_count { return capacity }
  min(meter_count + meter_count / 8 + 16, max_meters)
}

// With n meters and m cells in each array, a pair of seeds gives no cycle with a probability of
// about sqrt(1 - (n/m)^2), and the group around a cell has 1 / (1 - n/m) cells on average. At
// m = 7n/6, those are a half and 7.
fn array_size_for(capacity: Capacity) -> ArraySize { capacity + capacity / 6 + 1 }
