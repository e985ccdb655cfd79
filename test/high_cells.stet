// Follows patches for arrays so large that most cells' numbers need more than 24 bits.

import othello { Directory, Relay, Settings }
import random
import ../test_support/check { check }

const capacity = 15_000_000
const meter_count = 20_000

fn main() {
  var rng = random.new(1)
  var directory = Directory.new(Settings { collector_bits: 32, generation: 1, capacity })
  var relay = Relay.new(directory.snapshot())
  check(relay.memory_size() / 4 > 1 << 25, "the arrays are large enough")

  meters = List.filled_by(meter_count, _ => rng.next())
  for meter in meters { relay.apply(directory.add(meter, u32.wrap(meter)).bytes) }
  added = meters.map(meter => u32.wrap(meter))
  check(relay.lookup_all(meters) == added, "every added meter resolves to its collector")

  for meter in meters {
    relay.apply(directory.reassign(meter, u32(meter >> 32)).bytes)
  }

  moved = meters.map(meter => u32(meter >> 32))
  check(relay.lookup_all(meters) == moved, "every reassigned meter resolves to its collector")
}
