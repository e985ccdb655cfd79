// Times each operation on a large directory, and a Map for comparison. Its argument is the number
// of meters.

import othello { Directory, Relay, Settings }
import random

const collector_bits = 10

// Prints the work's answer too, so that the compiler can't skip the work.
fn timed<E>(label: Str, count: Int, unit: Str, work: fn() -> Int fails E) fails E {
  start = Clock.monotonic()
  answer = work()
  each_ns = (Clock.monotonic() - start).float_seconds() * 1e9 / F64(count)
  Console.print("{label.pad_end(20)}{each_ns.to_fixed(1).pad_start(8)} ns each  ({unit} {answer})")
}

fn main() -> u8 {
  count = Env.args().first()?.to_int() else 0
  if not 10 <= count <= othello.max_meters {
    Log.line("give the number of meters, from 10 to {othello.max_meters}")
    return 2
  }

  var rng = random.new(1)
  assignments = List.filled_by(count, n => (u64(4_000_000_000 + n), any_collector(edit rng)))
  readings = List.filled_by(count, _ => assignments[rng.below(count)].0)
  settings = Settings { collector_bits, generation: 1 }

  var directory = Directory.new(settings)
  timed("Directory.new", count, "meters:", () => {
    directory = Directory.new(settings, assignments)
    directory.size()
  })

  var relay = Relay.new(directory.snapshot())
  Console.print("a relay takes {relay.memory_size().with_commas()} bytes")

  plain = Map.of_pairs(assignments)
  timed("Map.get", count, "sum:", () => readings.sum(meter => Int(plain.get(meter) else 0)))
  timed("Relay.lookup", count, "sum:", () => readings.sum(meter => Int(relay.lookup(meter))))
  timed("Relay.lookup_all", count, "sum:", () => {
    var sum = 0
    for batch in readings.chunks(1024) { sum += relay.lookup_all(batch).sum(n => Int(n)) }
    sum
  })

  changes = count / 10
  var patches = List<othello.Patch>()
  timed("Directory.reassign", changes, "bytes a patch:", () => {
    for meter in readings[..changes] {
      patches.push(directory.reassign(meter, any_collector(edit rng)))
    }

    patches.sum(patch => patch.bytes.size) / changes
  })

  timed("Directory.add", changes, "rebuilds:", () => {
    for n in 0..changes { patches.push(directory.add(u64(n), any_collector(edit rng))) }
    patches.count(patch => patch.is_rebuild)
  })

  // The second pass has nothing to change. With the additions, the arrivals still fit in the room.
  moves = List.filled_by(changes, n => (assignments[10 * n].0, any_collector(edit rng)))
  arrivals = List.filled_by(count.ceil_div(50), n => (u64(changes + n), any_collector(edit rng)))
  for (label, list) in [("moved", moves), ("unchanged", moves), ("registered", arrivals)] {
    timed("assign, {label}", list.size, "patches:", () => {
      before = patches.size
      for (meter, collector) in list {
        if directory.assign(meter, collector).patch is some(patch) { patches.push(patch) }
      }

      patches.size - before
    })
  }

  timed("Relay.apply", patches.size, "bytes in the largest small patch:", () => {
    for patch in patches { relay.apply(patch.bytes) }
    patches.filter_map(patch => if patch.is_rebuild { none } else { patch.bytes.size }).max() else 0
  })

  var save = List<u8>()
  timed("Directory.save", directory.size(), "bytes:", () => {
    save = directory.save()
    save.size
  })

  timed("Directory.restore", directory.size(), "meters:", () => {
    Directory.restore(save, [], 2).directory.size()
  })

  0
}

fn any_collector(edit rng: random.Rng) -> u32 { u32(rng.below(1 << collector_bits)) }
