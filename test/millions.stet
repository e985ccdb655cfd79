// Runs the package at a utility's size, and checks every meter at a relay.

import othello { Collector, Directory, Meter, Relay, Settings }
import random
import ../test_support/check { check }

const starting_count = 3_000_000

// This is enough to outgrow the starting room.
const added_count = 600_000

// Real meter numbers are far from random: these come in runs of 1000, under a maker's prefix.
fn meter_number(n: Int) -> Meter { u64(((n / 1000) << 32) + n % 1000) }

fn check_every_meter(relay: Relay, owners: [Collector]) {
  meters = List.filled_by(owners.size, n => meter_number(n))
  check(relay.lookup_all(meters) == owners, "every meter resolves to its collector")
}

fn main() {
  var rng = random.new(1)
  var owners = List.filled_by(starting_count, _ => u32(rng.below(1000)))
  assignments = List.filled_by(starting_count, n => (meter_number(n), owners[n]))
  var directory = Directory.new(Settings { collector_bits: 10, generation: 1 }, assignments)
  var relay = Relay.new(directory.snapshot()), rebuilds = 0, small_bytes = 0
  check_every_meter(relay, owners)

  for _ in 0..added_count {
    collector = u32(rng.below(1000))
    added = directory.add(meter_number(owners.size), collector)
    owners.push(collector)

    n = rng.below(owners.size)
    owners[n] = u32(rng.below(1000))
    moved = directory.reassign(meter_number(n), owners[n])

    relay.apply(added.bytes)
    relay.apply(moved.bytes)
    check(relay.lookup(meter_number(n)) == owners[n], "a reassigned meter has its new collector")
    if added.is_rebuild { rebuilds += 1 } else { small_bytes += added.bytes.size }
    small_bytes += moved.bytes.size
  }

  check_every_meter(relay, owners)
  check(1 <= rebuilds <= 5, "rebuilds are rare")
  check(small_bytes < 44 * 2 * added_count, "patches average under 44 bytes")
  check(relay.memory_size() * 8 < 27 * owners.size, "a relay needs under 2.7 cells a meter")
  Console.print("{owners.size} meters, {rebuilds} rebuilds, {relay.memory_size()} bytes a relay")
}
