// Pins down exact refusals, words and bytes, which callers and relays in the field may rely on.

import codec
import othello { Directory, Entry, Error, Patch, Refusal, Relay, RestoreError, Settings, Version }
import ./helpers { a, b, d, start }

test "a first list with several faults is refused for a large collector, or else the first repeat" {
  settings = Settings { collector_bits: 10, generation: 1 }
  expect Directory.new(settings, [(5, 1), (6, 2), (6, 2), (5, 1)]) fails :already_registered(6)

  too_large: List<(u64, u32)> = [(5, 1), (5, 1), (6, 2000), (7, 1024)]
  expect Directory.new(settings, too_large) fails :collector_too_large(2000)
}

test "the words of refusals" {
  expect "{Error.already_registered(6)}" == "meter 6 is already registered"
  expect "{Error.collector_too_large(2000)}" == "collector 2000 doesn't fit in collector_bits"
  expect "{Error.full}" == "a directory can't have more than 1073741824 meters"
  expect "{Refusal.wrong_kind}" == "a snapshot and a patch have been mixed up"
  expect "{Refusal.diverged}" == "the patch is for a directory with a different history"
  expect "{RestoreError.generation_too_low}"
    == "the new generation isn't higher than the one before it"
}

test "a fingerprint through a restore whose log lost entries with no patch" {
  var (directory, save, relay) = start()
  expect codec.hex(relay.fingerprint()) == "c8000000000000000000000000000000dae95f85"
  expect directory.assign(d, 7).patch is none
  directory.remove(b)

  restored = Directory.restore(save, [], 201)
  expect restored.directory.lookup(a) == 7 and restored.directory.lookup(b) == 8
  expect restored.directory.lookup(d) is none
  expect not restored.directory.agrees_with(relay.fingerprint())

  [handover] = restored.patches else panic("there's one patch")
  relay.apply(handover.bytes)
  expect codec.hex(relay.fingerprint()) == "c9000000000000000000000000000000d798a9e9"
  expect restored.directory.agrees_with(relay.fingerprint())
}

fn meter_number(n: Int) -> u64 { u64(4_000_000_000 + n) }

test "a long run gives the same bytes" {
  settings = Settings { collector_bits: 10, generation: 11, capacity: 1000 }
  var directory = Directory.new(settings, List.filled_by(1000, n => (meter_number(n), u32(n))))
  first_save = directory.save()
  var relay = Relay.new(directory.snapshot()), log = List<Entry>(), sent = List<Patch>()
  for n in 0..1000 by 3 {
    directory.remove(meter_number(n))
    log.push(:remove(meter_number(n)))
  }

  var outcomes = Map<(othello.Outcome, Bool), Int>()
  for n in 0..1200 {
    collector = u32((if n % 5 == 0 { n + 1 } else { n }) % 1000)
    assigned = directory.assign(meter_number(n), collector)
    log.push(:assign(meter_number(n), collector))
    outcomes.increment((assigned.outcome, assigned.patch is not none))
    if assigned.patch is some(patch) { sent.push(patch) }
  }

  expect outcomes.get((:unchanged, false)) == 533 and outcomes.get((:moved, true)) == 133
  expect outcomes.get((:registered, true)) == 292 and outcomes.get((:registered, false)) == 242
  expect sent.size == 425 and sent.sum(patch => patch.bytes.size) == 24_011
  expect sent.count(patch => patch.is_rebuild) == 2

  save = directory.save()
  expect directory.version == Version { generation: 11, sequence: 425 }
  expect directory.capacity == 1301
  expect save.size == 18_257 and codec.hex(save.last_items(4)) == "bb2f3bbe"

  for patch in sent { relay.apply(patch.bytes) }
  expect relay.memory_size() == 3795
  expect codec.hex(relay.fingerprint()) == "0b00000000000000a901000000000000a951734b"

  patches = Directory.restore(first_save, log, 12).patches
  expect patches.size == 426 and patches[..425] == sent
  relay.apply(patches[425].bytes)
  expect relay.version == Version { generation: 12, sequence: 0 }
}
