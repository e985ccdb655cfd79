// Restarts headquarters at a utility's size, and checks every meter at a relay.

import othello { Collector, Directory, Entry, Meter, Patch, Relay, Settings }
import random
import ../test_support/check { check }

const meter_count = 5_000_000

fn meter_number(n: Int) -> Meter { u64(4_000_000_000 + n) }

fn check_every_meter(relay: Relay, directory: Directory, owners: [Collector]) {
  meters = List.filled_by(owners.size, n => meter_number(n))
  check(relay.lookup_all(meters) == owners, "every meter resolves to its collector")
  for n, meter in meters {
    check(directory.lookup(meter) == owners[n], "no meter is lost")
  }
}

fn main() {
  var rng = random.new(1)
  var owners = List.filled_by(meter_count, _ => u32(rng.below(1024)))
  assignments = List.filled_by(meter_count, n => (meter_number(n), owners[n]))
  var directory = Directory.new(Settings { collector_bits: 10, generation: 1 }, assignments)
  var relay = Relay.new(directory.snapshot()), save = directory.save()
  check(save.size <= 136_406_444, "a save takes at most 24 bytes a meter, a snapshot and 100")

  start = Clock.monotonic()
  planned = Directory.restore(save, [], 2)
  elapsed = Clock.monotonic() - start
  Console.print("restored {save.size} bytes in {elapsed}")
  check(elapsed < 30s, "a restore takes seconds")
  check(planned.patches.size == 1 and planned.patches[0].bytes.size <= 64, "there's one handover")
  relay.apply(planned.patches[0].bytes)
  directory = planned.directory
  check_every_meter(relay, directory, owners)

  // Removals shuffle the graph's lists, and the next save has to keep their order.
  for _ in 0..500_000 {
    n = rng.below(meter_count)
    directory.remove(meter_number(n))
    relay.apply(directory.add(meter_number(n), owners[n]).bytes)
  }

  save = directory.save()
  var log = List<Entry>(), sent = List<Patch>()
  for _ in 0..200_000 {
    n = rng.below(meter_count)
    owners[n] = u32(rng.below(1024))
    sent.push(directory.reassign(meter_number(n), owners[n]))
    log.push(:reassign(meter_number(n), owners[n]))
  }

  crashed = Directory.restore(save, log, 3)
  check(crashed.patches[..sent.size] == sent, "the log's patches are the same bytes")
  for patch in crashed.patches { relay.apply(patch.bytes) }
  check_every_meter(relay, crashed.directory, owners)
  check(relay.snapshot() == crashed.directory.snapshot(), "the snapshots are the same bytes")
}
