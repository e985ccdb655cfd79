// Compares the package with a plain Map of meters, as SPEC.md describes it.

import othello { Collector, Directory, Error, Meter, Outcome, Patch, Relay, Settings }
import random
import ../core/cells { Cells }
import ../core/plain
import ../core/wire

// With few meters, steps often name the same one, and small arrays often get a cycle.
type FewMeters = u8 where it < 24

// The directories here have 3 bits for a collector, so the last of these is too large.
type FewCollectors = u8 where it <= 8

type Step =
  | add(FewMeters, FewCollectors)
  | reassign(FewMeters, FewCollectors)
  | remove(FewMeters)
  | assign(FewMeters, FewCollectors)

type Owners = Map<Meter, Collector>

// Takes a step in the model.
fn take_plain_step(edit owners: Owners, step: Step) fails Error {
  match step {
    :add(meter, collector) => {
      if collector > 7 { fail :collector_too_large(collector) }
      if owners.has(meter) { fail :already_registered(meter) }
      owners[meter] = collector
    }
    :reassign(meter, collector) => {
      if collector > 7 { fail :collector_too_large(collector) }
      if not owners.has(meter) { fail :not_registered(meter) }
      owners[meter] = collector
    }
    :remove(meter) => {
      _ = owners.swap_remove(meter) else fail :not_registered(meter)
    }
    :assign(meter, collector) => {
      if collector > 7 { fail :collector_too_large(collector) }
      owners[meter] = collector
    }
  }
}

fn take_step(edit directory: Directory, step: Step) -> Patch? fails Error {
  match step {
    :add(meter, collector) => directory.add(meter, collector)
    :reassign(meter, collector) => directory.reassign(meter, collector)
    :remove(meter) => {
      directory.remove(meter)
      none
    }
    :assign(meter, collector) => assign_and_compare(edit directory, meter, collector)
  }
}

// Checks an assignment against the addition or reassignment that it stands for.
fn assign_and_compare(edit directory: Directory, meter: Meter, collector: Collector) -> Patch?
    fails Error {
  before = copy directory
  assigned = directory.assign(meter, collector)
  current = before.lookup(meter)
  outcome: Outcome = if current is none {
    :registered
  } else if current == collector {
    :unchanged
  } else {
    :moved
  }

  expect assigned.outcome == outcome
  if outcome is :unchanged { expect directory.save() == before.save() }

  var other = copy before
  patch = if current is none {
    other.add(meter, collector)
  } else {
    other.reassign(meter, collector)
  }

  if cells_of(before).lookup(meter) == collector and not patch.is_rebuild {
    expect assigned.patch is none and directory.snapshot() == before.snapshot()
  } else {
    expect assigned.patch == patch and directory.save() == other.save()
  }

  assigned.patch
}

// Adds more often than it removes, so that the arrays fill up.
fn random_step(edit rng: random.Rng) -> Step {
  meter = u8(rng.below(24))
  collector = u8(rng.below(9))
  match rng.below(9) {
    0..=2 => :add(meter, collector)
    3..=4 => :reassign(meter, collector)
    5..=6 => :assign(meter, collector)
    else => :remove(meter)
  }
}

fn cells_of(directory: Directory) -> Cells {
  snapshot = directory.snapshot()
  :snapshot(image) = wire.decode(snapshot)?.body else panic("it's a snapshot")
  Cells.of(image)
}

// Checks that the cells which changed are one whole group of the graph without the meter's edge.
fn expect_one_group(before: Cells, after: Cells, others: [Meter]) {
  expect after.layout == before.layout
  labels = plain.groups(after.layout, others)
  all_cells = List.filled_by(labels.size, cell => u32(cell))
  changed = all_cells.filter(cell => before.get(cell) != after.get(cell))
  if changed.first() is some(first) {
    expect changed == all_cells.filter(cell => labels[cell] == labels[first])
  }
}

// Returns how many of the steps closed a cycle.
fn expect_to_match_model(generation: u64, steps: [Step]) -> Int {
  var directory = Directory.new(Settings { collector_bits: 3, generation, capacity: 4 })
  var relay = Relay.new(directory.snapshot()), owners = Owners(), cycles = 0
  for step in steps {
    before = copy directory
    take_plain_step(edit owners, step) catch expected {
      var refusal: Error? = none
      _ = take_step(edit directory, step) catch e { refusal = e }
      expect refusal == expected and directory.snapshot() == before.snapshot()
      expect directory.size() == owners.size and directory.capacity == before.capacity
      continue
    }

    if take_step(edit directory, step) is some(patch) {
      relay.apply(patch.bytes)
      closes_cycle = plain.has_cycle(cells_of(before).layout, owners.keys())
      cycles += Int(closes_cycle)
      expect patch.is_rebuild == (closes_cycle or owners.size > before.capacity)
      if not patch.is_rebuild
          and step is :add(changed, _) | :reassign(changed, _) | :assign(changed, _) {
        others = owners.keys().filter(meter => meter != changed)
        expect_one_group(cells_of(before), cells_of(directory), others)
      }
    }

    expect not plain.has_cycle(cells_of(directory).layout, owners.keys())
    expect directory.size() <= directory.capacity
    expect directory.size() == owners.size and relay.version == directory.version
    expect relay.snapshot() == directory.snapshot()
    for n in 0..24 { expect directory.lookup(u64(n)) == owners.get(u64(n)) }
    for meter, collector in owners { expect relay.lookup(meter) == collector }
  }

  cycles
}

test "any steps agree with the model" (generation: u64, steps: List<Step>) {
  _ = expect_to_match_model(generation, steps)
}

// Generated lists are seldom long enough to fill the arrays.
test "long runs agree with the model, through many cycles" {
  var rng = random.new(3), cycles = 0
  for _ in 0..30 {
    cycles += expect_to_match_model(rng.next(), List.filled_by(150, _ => random_step(edit rng)))
  }

  expect cycles > 20
}
