// Loads a night's list at a utility's size, restores it, and checks every meter at a relay.

import othello { Collector, Directory, Entry, Meter, Patch, Relay, Settings }
import ../test_support/check { check }

const meter_count = 5_000_000

fn main() {
  meters: List<Meter> = List.filled_by(meter_count, n => u64(4_000_000_000 + n))
  assignments = List.filled_by(meter_count, n => (meters[n], u32(n % 1000)))
  var directory = Directory.new(Settings { collector_bits: 10, generation: 1 }, assignments)
  var relay = Relay.new(directory.snapshot()), log = List<Entry>(), sent = List<Patch>()
  save = directory.save()

  owners: List<Collector> = assignments.map(((_, owner)) => if owner == 500 { 501 } else { owner })
  for n, meter in meters {
    assigned = directory.assign(meter, owners[n])
    log.push(:assign(meter, owners[n]))
    if n % 1000 == 500 {
      check(assigned.outcome is :moved, "the meters at 500 are moved")
      sent.push(assigned.patch else panic("broken: a move has a patch"))
    } else {
      check(assigned.outcome is :unchanged and assigned.patch is none, "the rest are unchanged")
    }
  }

  check(sent.size == 5000 and directory.version.sequence == 5000, "only moves use a number")
  for patch in sent { relay.apply(patch.bytes) }
  check(relay.lookup_all(meters) == owners, "every meter resolves to its collector")

  // Half of the meters are disconnected, and each is then reconnected to the same collector.
  for n in 0..meter_count by 2 {
    directory.remove(meters[n])
    assigned = directory.assign(meters[n], owners[n])
    check(assigned.outcome is :registered and assigned.patch is none, "relays have it right")
    log.extend([:remove(meters[n]), :assign(meters[n], owners[n])])
  }

  restored = Directory.restore(save, log, 2)
  check(restored.patches.size == 5001 and restored.patches[..5000] == sent, "the same patches")
  for n, meter in meters {
    check(restored.directory.lookup(meter) == owners[n], "no meter is lost")
  }

  relay.apply(restored.patches[5000].bytes)
  check(relay.snapshot() == restored.directory.snapshot(), "the snapshots are the same bytes")
}
