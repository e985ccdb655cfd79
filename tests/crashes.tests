// Runs headquarters through random changes, saves and crashes, with whole logs and with damaged
// ones.

import othello { Collector, Directory, Entry, Meter, Patch, Relay, Settings }
import random
import ./helpers { sealed, unsealed }

// With this few, the arrays are crowded, and steps often name the same meter.
const meter_count = 60

// `sent` has the patches since the save, and `relays` has a relay from before and after each.
type Headquarters {
  directory: Directory,
  owners: Map<Meter, Collector> = Map(),
  save: List<u8> = [],
  log: List<Entry> = [],
  sent: List<Patch> = [],
  relays: List<Relay> = [],
}

fn Headquarters.new(capacity: othello.Capacity) -> Headquarters {
  var center = Headquarters {
    directory: Directory.new(Settings { collector_bits: 3, generation: 1, capacity }),
  }

  center.take_save()
  center
}

fn Headquarters.take_save(edit self) {
  @save = @directory.save()
  (@log, @sent, @relays) = ([], [], [Relay.new(@directory.snapshot())])
}

fn Headquarters.record(edit self, entry: Entry, take patch: Patch) {
  var relay = @relays[@sent.size]
  relay.apply(patch.bytes)
  expect relay.snapshot() == @directory.snapshot()
  @relays.push(relay)
  @log.push(entry)
  @sent.push(patch)
}

fn Headquarters.change(edit self, edit rng: random.Rng) {
  meter = u64(rng.below(meter_count))
  collector = u32(rng.below(8))
  if @owners.has(meter) and rng.below(3) == 0 {
    @directory.remove(meter)
    @log.push(:remove(meter))
    _ = @owners.swap_remove(meter)
    return
  }

  if rng.below(2) == 0 {
    @assign(meter, collector, edit rng)
    return
  }

  if @owners.has(meter) {
    @record(:reassign(meter, collector), @directory.reassign(meter, collector))
  } else {
    @record(:add(meter, collector), @directory.add(meter, collector))
  }

  @owners[meter] = collector
}

// Often takes the collector that relays already give, and only logs some of what's unchanged.
fn Headquarters.assign(edit self, meter: Meter, other: Collector, edit rng: random.Rng) {
  collector = if rng.below(2) == 0 { @relays[@sent.size].lookup(meter) } else { other }
  assigned = @directory.assign(meter, collector)
  @owners[meter] = collector
  if assigned.patch is some(patch) {
    @record(:assign(meter, collector), patch)
  } else if assigned.outcome is :registered or rng.below(2) == 0 {
    @log.push(:assign(meter, collector))
  }
}

fn Headquarters.crash(edit self) {
  generation = @directory.version.generation + 2
  restored = Directory.restore(@save, @log, generation)
  expect restored.patches.size == @sent.size + 1 and restored.patches[..@sent.size] == @sent
  expect restored.directory.capacity == @directory.capacity
  for n in 0..meter_count {
    expect restored.directory.lookup(u64(n)) == @owners.get(u64(n))
  }

  // A planned restart would have led to the very same directory.
  planned = Directory.restore(@directory.save(), [], generation)
  expect planned.directory.save() == restored.directory.save()

  @directory = restored.directory
  @record(:restore(generation), restored.patches[@sent.size])
}

fn Headquarters.act(edit self, edit rng: random.Rng) {
  match rng.below(30) {
    0 => @take_save()
    1..=2 => @crash()
    else => @change(edit rng)
  }
}

fn gives_right_collectors(relay: Relay, directory: Directory) -> Bool {
  List.filled_by(meter_count, n => u64(n)).all(meter => {
    directory.lookup(meter) is none or directory.lookup(meter) == relay.lookup(meter)
  })
}

test "with the whole log, nothing is lost and no relay needs a snapshot" (seed: u64) {
  var rng = random.new(seed), center = Headquarters.new(rng.below(meter_count))
  for _ in 0..250 { center.act(edit rng) }
  center.crash()
  for edit relay in center.relays {
    for patch in center.sent {
      relay.apply(patch.bytes) catch refusal { expect refusal is :stale | :old_generation }
    }

    expect relay.snapshot() == center.directory.snapshot()
    expect center.owners.all((meter, collector) => relay.lookup(meter) == collector)
  }
}

test "whatever the log has lost, a relay that accepts the handover has the right answers" {
  var rng = random.new(1), accepted = 0, diverged = 0
  var center = Headquarters.new(0)
  for _ in 0..1500 {
    center.take_save()
    for _ in 0..10 { center.act(edit rng) }
    var log = copy center.log
    if rng.below(4) == 0 { log.truncate(rng.below(log.size + 1)) }
    log.retain(entry => rng.below(if entry is :remove(_) { 2 } else { 10 }) != 0)
    if log == center.log { continue }

    generation = center.directory.version.generation + 1
    restored = Directory.restore(center.save, log, generation) catch :bad_entry(_, _) { continue }
    for before in center.relays {
      var relay = copy before
      for patch in restored.patches {
        relay.apply(patch.bytes) catch _ {}
      }

      if relay.version == restored.directory.version {
        expect gives_right_collectors(relay, restored.directory)
        accepted += 1
      } else {
        diverged += 1
      }
    }
  }

  expect accepted > 1000 and diverged > 1000
}

test "an altered save with a good checksum is refused, or gives a directory that works" (
  seed: u64,
  edits: List<(u16, u8)>,
) {
  var rng = random.new(seed), center = Headquarters.new(0)
  for _ in 0..40 { center.change(edit rng) }
  save = center.directory.save()
  var content = copy unsealed(save)
  for (at, bits) in edits.first_items(3) { content[Int(at) % content.size] ^= bits }

  restored = Directory.restore(sealed(content), [], u64.max_value() - 1) catch error {
    expect error is :damaged | :generation_too_low
    return
  }

  center.directory = restored.directory
  center.owners.clear()
  for n in 0..meter_count {
    if center.directory.lookup(u64(n)) is some(collector) { center.owners[u64(n)] = collector }
  }

  center.take_save()
  for _ in 0..40 { center.change(edit rng) }
  expect gives_right_collectors(center.relays[center.sent.size], center.directory)
}
