// Laws about a directory and a relay together. Each is a function that makes the real calls. This
// file is only here for its proofs, and the package's users can't import it.

import ./othello {
  Collector, Directory, Entry, Meter, Patch, Refusal, Relay, RestoreError, Restored, Version,
}
import ./core/protocol { State }
import ./core/wire

// The directory's claims say that it takes up to max_meters, so they'd still hold if that shrank.
claim othello.max_meters == 1 << 30

// The relay sends every registered meter's readings to its current collector.
spec fn gives_right_collectors(relay: Relay, directory: Directory) -> Bool {
  every meter: Meter {
    if directory.lookup(meter) is some(collector) { relay.lookup(meter) == collector }
  }
}

// A relay passes headquarters' check exactly when it has the directory's version and history.
pub fn passes_check(relay: Relay, directory: Directory) -> Bool {
  claim result == (relay.state().header == directory.state().header)

  directory.agrees_with(relay.fingerprint())
}

// The directory refused the change, or the entry was a restore, which isn't a change.
type NotMade {}

// Makes the change that an entry stands for, and returns its patch if it has one.
fn make(edit directory: Directory, change: Entry) -> Patch? fails NotMade {
  claim if succeeds and result is some(patch) {
    (old directory).state().after(patch.bytes) == directory.state()
  } else {
    directory.state() == (old directory).state()
  }

  claim if succeeds {
    (old directory).ledger().after(change) == directory.ledger()
  } else {
    identical(directory, old directory)
  }

  {
    match change {
      :add(meter, collector) => directory.add(meter, collector)
      :reassign(meter, collector) => directory.reassign(meter, collector)
      :assign(meter, collector) => directory.assign(meter, collector).patch
      :remove(meter) => {
        directory.remove(meter)
        none
      }
      :restore(_) => fail NotMade {}
    }
  } catch _ {
    fail NotMade {}
  }
}

// If an assignment gives a patch, it's the one that adding the meter would have given.
pub fn assign_or_add(start: Directory, meter: Meter, collector: Collector) -> Bool
    fails othello.Error {
  claim if succeeds { result }

  var assigning = copy start, adding = copy start
  added = adding.add(meter, collector)
  assigned = assigning.assign(meter, collector).patch else return true
  assigned == added
}

// The same goes for reassigning a meter that's registered.
pub fn assign_or_reassign(start: Directory, meter: Meter, collector: Collector) -> Bool
    fails othello.Error {
  claim if succeeds { result }

  var assigning = copy start, reassigning = copy start
  moved = reassigning.reassign(meter, collector)
  assigned = assigning.assign(meter, collector).patch else return true
  assigned == moved
}

// A relay that starts from a snapshot and is given each patch refuses nothing, and then agrees with
// the directory.
pub fn follow_changes(edit directory: Directory, changes: [Entry]) -> Relay fails Refusal {
  claim succeeds and gives_right_collectors(result, directory) and passes_check(result, directory)

  var relay = Relay.new(directory.snapshot())
  for change in changes {
    invariant relay.state() == directory.state()

    made = make(edit directory, change) catch _ { continue }
    if made is some(patch) { relay.apply(patch.bytes) }
  }

  relay
}

// Headquarters makes all of its changes, and only then do the patches arrive, with any of them
// lost, repeated or out of order. The relay accepts exactly the ones that are next, and agrees with
// the directory as it was after the last of those, which is returned too.
pub fn follow_late(take start: Directory, changes: [Entry], arrivals: [Size]) -> (Relay, Directory)
    fails Refusal {
  claim succeeds and gives_right_collectors(result.0, result.1)

  var directory = start, relay = Relay.new(directory.snapshot())
  var stages: List<Directory> = [directory], patches = List<Patch>()
  for change in changes {
    invariant stages.size == patches.size + 1 and stages[patches.size].state() == directory.state()
    invariant stages[0].state() == relay.state() and are_in_sequence(stages, patches)

    made = make(edit directory, change) catch _ { continue }
    if made is some(patch) {
      patches.push(patch)
      stages.push(directory)
    }
  }

  var next: Size = 0
  for arrival in arrivals {
    invariant next < stages.size and relay.state() == stages[next].state()

    patch = patches.get(arrival) else continue
    if arrival == next {
      relay.apply(patch.bytes)
      next += 1
    } else {
      relay.apply(patch.bytes) catch _ { continue }
      fail :gap  // The claim says that this line is never reached.
    }
  }

  (relay, stages[next])
}

spec fn are_in_sequence(stages: [Directory], patches: [Patch]) -> Bool {
  stages.size == patches.size + 1
    and (every at, patch in patches {
      stages[at].state().after(patch.bytes) == stages[at + 1].state()
    })
    and every at, stage in stages { stage.version.sequence == stages[0].version.sequence + at }
}

// Whatever a relay has been through, it accepts a snapshot unless it's further on, and then follows
// the next change.
pub fn catch_up_and_follow(edit relay: Relay, edit directory: Directory, change: Entry)
    fails Refusal {
  claim succeeds == (old relay.version <= old directory.version)
  claim if succeeds {
    gives_right_collectors(relay, directory) and passes_check(relay, directory)
  }

  relay.catch_up(directory.snapshot())
  made = make(edit directory, change) catch _ { return }
  if made is some(patch) { relay.apply(patch.bytes) }
}

// How many of a message's first bytes it takes to fix its size. A snapshot needs the most: the
// header's 21, then 1 for the bits in a cell and 4 for the cells in an array.
const message_sizing_bytes = 26

// The same for a save: the header's 21, its own 16, and then the same 5 as in a snapshot.
const save_sizing_bytes = 42

pub type Call = start | apply | catch_up

// A relay refuses any message that has lost its end or gained bytes, whichever call it's given to.
// The claims of `snapshot`, `add`, `reassign`, `assign` and `restore` say that all of a directory's
// messages decode.
pub fn receive_resized(edit relay: Relay, call: Call, sent: [u8], received: [u8]) fails Refusal {
  claim if wire.decode(sent) is not none and is_resized(received, sent, message_sizing_bytes) {
    fails :damaged and identical(relay, old relay)
  }

  receive(edit relay, call, received)
}

fn receive(edit relay: Relay, call: Call, bytes: [u8]) fails Refusal {
  match call {
    :start => relay = Relay.new(bytes)
    :apply => relay.apply(bytes)
    :catch_up => relay.catch_up(bytes)
  }
}

// The size is different, and the first `kept` bytes are the same as far as they go. The last four
// can be anything, such as a right checksum. Bytes that are put in earlier than that can spell a
// new size, even in a snapshot, so only the checksum can show those.
spec fn is_resized(received: [u8], sent: [u8], kept: Int) -> Bool {
  received.size != sent.size
    and every at in 0..min(received.size - 4, kept) { received.get(at) == sent.get(at) }
}

// A relay refuses a save as damaged, whichever call it's given to.
pub fn receive_save(edit relay: Relay, call: Call, directory: Directory) fails Refusal {
  claim fails :damaged and identical(relay, old relay)

  receive(edit relay, call, directory.save())
}

// A restore refuses any save that has lost its end or gained bytes, whatever its checksum.
pub fn restore_resized(
  directory: Directory,
  received: [u8],
  log: [Entry],
  generation: u64,
) -> Restored fails RestoreError {
  claim if is_resized(received, directory.save(), save_sizing_bytes) { fails :damaged }

  spec sent = directory.save()
  proof if is_resized(received, sent, save_sizing_bytes)
      and wire.decode_save(received) is not none {
    wire.beginning_fixes_size(received, sent)
  }

  Directory.restore(received, log, generation)
}

// Headquarters saves, and then makes changes and restarts, and logs each that's accepted. Returns
// the directory as it then is, and the log.
fn live(take start: Directory, save: [u8], events: [Entry]) -> (Directory, List<Entry>) {
  proved require othello.ledger_in(save, []) == start.ledger()
  claim othello.ledger_in(save, result.1) == result.0.ledger()

  var directory = start, log = List<Entry>()
  for event in events {
    invariant othello.ledger_in(save, log) == directory.ledger()

    spec before = directory.ledger()
    if event is :restore(generation) {
      restored = Directory.restore(save, log, generation) catch _ { continue }
      directory = restored.directory
    } else {
      _ = make(edit directory, event) catch _ { continue }
    }

    // Without this step, the proof takes many times as long.
    prove before.after(event) == directory.ledger()
    log.push(event)
  }

  (directory, log)
}

// A restore with the whole log is only refused for a low generation, and loses nothing. Returns the
// directory from before the crash, and the restored one if there is one.
pub fn crash_and_restore(
  take start: Directory,
  events: [Entry],
  generation: u64,
) -> (Directory, Directory?) {
  claim (result.1 is not none) == (generation > result.0.version.generation)
  claim if result.1 is some(restored) {
    restored.version == Version { generation, sequence: 0 }
      and restored.size() == result.0.size()
      and restored.capacity == result.0.capacity
      and restored.ledger().width == result.0.ledger().width
      and restored.state().contents == result.0.state().contents
      and every meter: Meter { restored.lookup(meter) == result.0.lookup(meter) }
  }

  save = start.save()
  (crashed, log) = live(start, save, events)
  restored = Directory.restore(save, log, generation) catch _ { return (crashed, none) }
  (crashed, restored.directory)
}

// A relay from the time of a save accepts all of the patches that a restore returns, whatever is in
// the log, and then agrees with the restored directory.
pub fn follow_restore(start: Directory, log: [Entry], generation: u64) -> (Relay, Directory)?
    fails Refusal {
  claim succeeds
    and if result is some((relay, directory)) { gives_right_collectors(relay, directory) }
  claim if succeeds and result is some((relay, directory)) { passes_check(relay, directory) }

  var relay = Relay.new(start.snapshot())
  restored = Directory.restore(start.save(), log, generation) catch _ { return none }
  for at, patch in restored.patches {
    invariant othello.state_after(start.state(), restored.patches[..at]) == relay.state()

    proof accepts_beginning(start.state(), restored.patches, at + 1)
    relay.apply(patch.bytes)
  }

  (relay, restored.directory)
}

proof fn accepts_beginning(start: State, patches: [Patch], count: Int) {
  require 0 <= count <= patches.size, othello.state_after(start, patches) is not none
  decreases patches.size
  claim othello.state_after(start, patches[..count]) is not none

  if count < patches.size { accepts_beginning(start, patches[..patches.size - 1], count) }
}

// A relay that starts from another's snapshot is in the same state, so it follows the same patches.
pub fn restart_relay(relay: Relay) -> Relay fails Refusal {
  claim succeeds and result.state() == relay.state()

  Relay.new(relay.snapshot())
}
