// Assigns meters, and checks that there's a patch just when relays need one.

import othello { Assigned, Directory, Entry, Outcome, Patch, Relay, Version }
import ./helpers { a, b, c, d, small_directory, start }

fn without_patch(outcome: Outcome) -> Assigned { Assigned { outcome, patch: none } }

fn expect_patch(assigned: Assigned, outcome: Outcome, sequence: u64) -> Patch {
  patch = assigned.patch else panic("there's a patch")
  expect assigned.outcome == outcome and patch.version == Version { generation: 200, sequence }
  patch
}

// The tests below rely on these answers.
test "before they're registered, a relay happens to send c to 0 and d to 7" {
  (_, _, relay) = start()
  expect relay.lookup(c) == 0 and relay.lookup(d) == 7
}

test "assigning a meter to the collector that it has changes nothing" {
  var (directory, save, _) = start()
  expect directory.assign(a, 7) == without_patch(:unchanged)
  expect directory.save() == save
  expect directory.reassign(a, 7).version == Version { generation: 200, sequence: 1 }
}

test "a move and a new meter give the patches that reassigning and adding do" {
  var (directory, _, relay) = start()
  moved = expect_patch(directory.assign(a, 512), :moved, 1)
  added = expect_patch(directory.assign(c, 10), :registered, 2)

  var (second, _, _) = start()
  expect moved == second.reassign(a, 512) and added == second.add(c, 10)
  relay.apply(moved.bytes)
  relay.apply(added.bytes)
  expect relay.lookup_all([a, b, c]) == [512, 8, 10]
}

test "a new meter that relays already have right needs no patch, and keeps its collector" {
  var (directory, _, relay) = start()
  snapshot = directory.snapshot()
  expect directory.assign(d, 7) == without_patch(:registered)
  expect directory.size() == 3 and directory.lookup(d) == 7
  expect directory.version == Version { generation: 200, sequence: 0 }
  expect directory.snapshot() == snapshot
  expect directory.add(d, 7) fails :already_registered(d)

  relay.apply(expect_patch(directory.assign(a, 512), :moved, 1).bytes)
  expect relay.lookup_all([a, b, d]) == [512, 8, 7]
}

test "a reconnected meter only needs a patch for another collector" {
  var (directory, _, relay) = start()
  directory.remove(b)
  expect directory.assign(b, 8) == without_patch(:registered)
  expect directory.assign(b, 8) == without_patch(:unchanged)
  directory.remove(b)
  relay.apply(expect_patch(directory.assign(b, 9), :registered, 1).bytes)
  expect relay.lookup(b) == 9
}

test "a refused assignment changes nothing" {
  var (directory, save, _) = start()
  expect directory.assign(each(a, c), 1024) fails :collector_too_large(1024)
  expect directory.save() == save
}

test "a new meter that there's no room for rebuilds, though relays have it right" {
  var directory = small_directory(capacity: 2)
  var relay = Relay.new(directory.snapshot())
  expect directory.assign(a, 7) == without_patch(:unchanged)

  // The last place can still be filled without a patch.
  directory.remove(b)
  expect directory.assign(b, 8) == without_patch(:registered)

  collector = relay.lookup(c)
  var other = copy directory
  patch = expect_patch(directory.assign(c, collector), :registered, 1)
  expect patch.is_rebuild and patch == other.add(c, collector) and directory.capacity == 19
  relay.apply(patch.bytes)
  expect relay.lookup_all([a, b, c]) == [7, 8, collector]
}

test "a restore refuses an assignment whose collector is too large" {
  (_, save, _) = start()
  log: List<Entry> = [:assign(a, 7), :assign(c, 1024)]
  expect Directory.restore(save, log, 201) fails :bad_entry(1, :refused(:collector_too_large(1024)))
}

test "after a crash, a restore returns just the patches that the assignments gave" {
  var (directory, save, relay) = start()
  expect directory.assign(d, 7) == without_patch(:registered)
  expect directory.assign(a, 7) == without_patch(:unchanged)
  moved = expect_patch(directory.assign(a, 512), :moved, 1)
  added = expect_patch(directory.assign(c, 10), :registered, 2)

  log: List<Entry> = [:assign(d, 7), :assign(a, 7), :assign(a, 512), :assign(c, 10)]
  restored = Directory.restore(save, log, 201)
  [first, second, handover] = restored.patches else panic("there are three patches")
  expect first == moved and second == added and restored.directory.size() == 4
  expect handover.version == Version { generation: 201, sequence: 0 }
  for patch in restored.patches { relay.apply(patch.bytes) }
  expect relay.lookup_all([a, b, c, d]) == [512, 8, 10, 7]

  shorter = log.filter(entry => entry != :assign(a, 7))
  expect Directory.restore(save, shorter, 201).patches == restored.patches
}
