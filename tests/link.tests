// Runs relays at the far end of a bad link, while headquarters makes changes and restarts.

import othello { Collector, Directory, Meter, Relay, Settings, Version }
import random

type Owners = Map<Meter, Collector>

data Sent { bytes: List<u8>, is_snapshot: Bool }

// `owners_at` has the right answers for each version, and `sent` has every message so far.
type Headquarters {
  directory: Directory,
  owners: Owners = Owners(),
  owners_at: Map<Version, Owners> = Map(),
  sent: List<Sent> = [],
}

fn Headquarters.send(edit self, take bytes: List<u8>, is_snapshot: Bool) {
  @owners_at[@directory.version] = @owners
  @sent.push(Sent { bytes, is_snapshot })
}

fn Headquarters.act(edit self, edit rng: random.Rng) {
  if rng.below(40) == 0 {
    settings = Settings { collector_bits: 5, generation: @directory.version.generation + 1 }
    @directory = Directory.new(settings, @owners.map((meter, collector) => (meter, collector)))
  } else {
    meter = u64(rng.below(60))
    collector = u32(rng.below(32))
    patch = if @owners.has(meter) {
      @directory.reassign(meter, collector)
    } else {
      @directory.add(meter, collector)
    }

    @owners[meter] = collector
    @send(patch.bytes, is_snapshot: false)
  }

  if @directory.version.sequence % 10 == 0 { @send(@directory.snapshot(), is_snapshot: true) }
}

// Picks one of the last few messages, so that some are lost, repeated or late, and may damage it.
fn receive(sent: [Sent], edit rng: random.Rng) -> Sent {
  var message = sent[max(sent.size - 1 - rng.below(4), 0)]
  at = rng.below(message.bytes.size)
  match rng.below(10) {
    0 => message.bytes.truncate(at)
    1 => message.bytes[at] ^= u8(rng.between(1, 255))
    else => {}
  }

  message
}

test "whatever a relay is sent, it has the right answers for the version that it's at" (seed: u64) {
  var rng = random.new(seed), applied = 0
  var center = Headquarters {
    directory: Directory.new(Settings { collector_bits: 5, generation: 1 }),
  }

  center.send(center.directory.snapshot(), is_snapshot: true)
  var relays = List.filled(3, Relay.new(center.directory.snapshot()))
  for _ in 0..100 {
    center.act(edit rng)
    for edit relay in relays {
      for _ in 0..3 {
        before = relay.version
        message = receive(center.sent, edit rng)
        if message.is_snapshot {
          relay.catch_up(message.bytes) catch _ {}
        } else {
          relay.apply(message.bytes) catch _ {}
          applied += Int(relay.version != before)
        }

        expect relay.version >= before
        owners = center.owners_at.get(relay.version) else panic("that version was never sent")
        expect owners.all((meter, collector) => relay.lookup(meter) == collector)
      }
    }
  }

  // Refusing everything would also have kept the answers right.
  expect applied > 20
  for edit relay in relays {
    relay.catch_up(center.directory.snapshot())
    expect center.owners.all((meter, collector) => relay.lookup(meter) == collector)
  }
}
