import random
import ./plain

test "every meter resolves to its collector" (assignments: Map<Meter, u8>, seed: u64) {
  meters = assignments.keys()
  collectors = assignments.values().map(collector => u32(collector))
  var seed_state = seed
  cells = solve(meters, collectors, meters.size + 1, 8, edit seed_state)
  for meter, collector in assignments { expect cells.lookup(meter) == collector }
}

test "it takes the first seeds that give no cycle" {
  meters = List.filled_by(30, n => u64(n))
  var rejected = 0
  for seed in 0..50 {
    var seed_state = u64(seed), plain_state = u64(seed)
    cells = solve(meters, List.filled(30, u32(1)), 30, 1, edit seed_state)
    loop {
      first_seed = splitmix.next(edit plain_state)
      layout = Layout { array_size: 30, first_seed, second_seed: splitmix.next(edit plain_state) }
      if not plain.has_cycle(layout, meters) {
        expect cells.layout == layout
        break
      }

      rejected += 1
    }
  }

  expect rejected > 10
}

test "enough meters to prefetch, with the widest collectors" {
  var rng = random.new(2), seed_state = u64(0)
  meters = List.filled_by(5000, n => u64(n) << 40)
  collectors = meters.map(_ => u32.wrap(rng.next()))
  cells = solve(meters, collectors, 5800, 32, edit seed_state)
  expect meters.map(meter => cells.lookup(meter)) == collectors
}

test "a meter that's listed more than once is reported" {
  var meters = List.filled_by(100, n => u64(n)), seed_state = u64(0)
  meters.grow_by(each(1, 2, 3), 42)
  collectors = List.filled(meters.size, u32(1))
  expect solve(meters, collectors, 120, 1, edit seed_state) fails Duplicate { meter: 42 }
}

test "a graph can be peeled exactly when it has no cycle" (first_seed: u64, numbers: List<u8>) {
  layout = Layout { array_size: each(2, 12, 100), first_seed, second_seed: 1 }
  meters = numbers.map(number => u64(number))
  collectors = numbers.map(number => u32(number))
  expect can_peel(layout, meters, collectors) == not plain.has_cycle(layout, meters)
}

test "the seeds that were drawn last are known from the state" (seed: u64) {
  var seed_state = seed
  earlier = solve([5, 6], [1, 0], 2, 1, edit seed_state).layout
  layout = solve([5, 6], [1, 0], 2, 1, edit seed_state).layout
  expect are_last_seeds(layout, seed_state)
  expect not are_last_seeds(Layout { ..layout, first_seed: earlier.first_seed }, seed_state)
  expect not are_last_seeds(Layout { ..layout, second_seed: earlier.second_seed }, seed_state)
}
