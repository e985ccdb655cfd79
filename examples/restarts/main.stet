// Headquarters keeps its directory in a journal, so that it can restart after any crash without
// sending a snapshot. This follows the routine under "Restarts" in README.md.
//
// To copy it, change the import of `othello` to `utility/othello`, and run
// `stet needs src/main.stet --fix` so that your program may use its files.

import crc
import io
import othello { Directory, Entry, Patch, Relay, Settings }

// The journal has a save's size, that save, and then a record for each entry of its log.
const journal: Path = "journal.bin"
const record_size = 17
const counter: Path = "generation.txt"
const status_file: Path = "status.txt"

type Status =
  | unwritten  // It hasn't run yet, or only an older version has, which kept no status.
  | afresh     // A new directory may be made.
  | started    // Relays may have been given the directory.

type Problem = unreadable_counter | damaged_journal
type MissingJournal {}

MissingJournal is Shown {
  fn text(self) -> Text {
    "{journal} is missing, and relays may still be using its directory"
  }
}

// `end` is where the journal's last whole record ends.
type Headquarters { directory: Directory, log_size: Size = 0, end: Size = 0 }

// `tail` is whatever follows the last whole record, which ends at `end`.
type Journal { save: [u8], log: List<Entry>, end: Size, tail: [u8] }

// Returns headquarters, and the patches that have to be sent before any others.
fn start() -> (Headquarters, List<Patch>) {
  status = read_status()
  bytes = io.read(journal) catch io.Error { reason: :missing, .. } {
    if not may_start_afresh(status) { fail MissingJournal {} }
    return (start_afresh(), [])
  }

  found = parse_journal(bytes) else fail Problem.damaged_journal
  if not could_be_from_crash(found.tail, status) { fail Problem.damaged_journal }
  restore(found)
}

// Tells a first start from a lost journal. An older version's runs only show by their counter.
fn may_start_afresh(status: Status) -> Bool {
  match status {
    :unwritten => not io.exists(counter)
    :afresh => true
    :started => false
  }
}

fn start_afresh() -> Headquarters {
  // Without this, a crash would leave a counter and no journal, as if the journal had been lost.
  write_status(:afresh)
  settings = Settings { collector_bits: 10, generation: next_generation() }
  var center = Headquarters { directory: Directory.new(settings, [(4_000_000_001, 7)]) }
  center.save()
  write_status(:started)
  center
}

// Reads up to the first record that's cut short or damaged. Returns none if the save is cut short.
fn parse_journal(bytes: [u8]) -> Journal? {
  save_size = try bytes.le64(0)
  if save_size > bytes.size - 8 { return none }
  save = bytes[8..8 + Int(save_size)]
  var log = List<Entry>(), end = 8 + save.size
  while bytes.slice(end, end + record_size) is some(record) and entry_in(record) is some(entry) {
    log.push(entry)
    end += record_size
  }

  Journal { save, log, end, tail: bytes[end..] }
}

// A crash can only tear the last record, whose patch was never sent. An older version of this
// example could leave zeros after that too.
fn could_be_from_crash(tail: [u8], status: Status) -> Bool {
  tail.size <= record_size or (status is :unwritten and tail[record_size..].all(byte => byte == 0))
}

fn restore(found: Journal) -> (Headquarters, List<Patch>) {
  generation = next_generation()
  restored = Directory.restore(found.save, found.log, generation)

  // A run that was killed may have left its last record unsynced, and there must never be two such.
  io.sync(journal)
  var center = Headquarters {
    directory: restored.directory,
    log_size: found.log.size,
    end: found.end,
  }

  center.log(:restore(generation))
  write_status(:started)
  (center, restored.patches)
}

// Replaces the save and empties the log, in one step.
fn Headquarters.save(edit self) {
  save = @directory.save()
  io.save_private(journal, concat([u64(save.size).le_bytes(), save]))
  (@log_size, @end) = (0, 8 + save.size)
}

// The entry is on the disk when this returns. If it fails, stop, and start again.
fn Headquarters.log(edit self, entry: Entry) {
  if not io.exists(journal) { fail MissingJournal {} }  // Opening it would make an empty one.
  var file = io.open_appender(journal)
  file.cut_to(@end)
  file.add(record_of(entry))
  file.sync()
  (@log_size, @end) = (@log_size + 1, file.size)
}

fn record_of(entry: Entry) -> List<u8> {
  (kind, number, collector): (u8, u64, u32) = match entry {
    :add(meter, collector) => ('A', meter, collector)
    :reassign(meter, collector) => ('M', meter, collector)
    :assign(meter, collector) => ('S', meter, collector)
    :remove(meter) => ('X', meter, 0)
    :restore(generation) => ('G', generation, 0)
  }

  fields = concat([[kind], number.le_bytes(), collector.le_bytes()])
  concat([fields, crc.crc32c(0, fields).le_bytes()])
}

fn entry_in(record: [u8]) -> Entry? {
  if record.le32(13) != crc.crc32c(0, record[..13]) { return none }
  match record[0] {
    'A' => :add(record.load_le64(1), record.load_le32(9))
    'M' => :reassign(record.load_le64(1), record.load_le32(9))
    'S' => :assign(record.load_le64(1), record.load_le32(9))
    'X' => :remove(record.load_le64(1))
    'G' => :restore(record.load_le64(1))
    else => none
  }
}

// An operator may have written the file. Any other word counts as `started`, which is the safe one.
fn read_status() -> Status {
  text = io.read_text(status_file) catch io.Error { reason: :missing, .. } { "" }
  if text == "" {
    :unwritten
  } else if text.trim() == Status.afresh.name {
    :afresh
  } else {
    :started
  }
}

fn write_status(status: Status) { io.save(status_file, "{status.name}\n") }

fn next_generation() -> u64 {
  var generation = u64(1)
  io.update(counter, saved => {
    if saved is some(digits) {
      last = digits.trim().to_u64() else fail Problem.unreadable_counter
      generation = last + 1
    }

    concat(["{generation}\n"])
  })

  generation
}

fn start_relay(directory: Directory) -> Relay {
  kept = io.read("relay.bin") catch io.Error { reason: :missing, .. } { directory.snapshot() }
  Relay.new(kept) catch _ {
    Log.line("the relay's stored snapshot, relay.bin, is damaged, so it starts from headquarters'")
    Relay.new(directory.snapshot())
  }
}

// This stands in for the link, and for a relay that keeps its own snapshot through a power cut.
fn send(patch: Patch, edit relay: Relay, directory: Directory) {
  relay.apply(patch.bytes) catch refusal {
    // After a restore, a relay has had some of the patches before.
    if refusal is :stale | :old_generation and relay.version <= directory.version { return }
    Log.line("a relay needs a snapshot: {refusal}")
    relay.catch_up(directory.snapshot())
  }

  io.save("relay.bin", relay.snapshot())
}

// After headquarters goes back to a backup, a relay can take every patch for a repeat and be wrong.
fn check(edit relay: Relay, directory: Directory) {
  if directory.agrees_with(relay.fingerprint()) { return }
  Log.line("a relay needs a snapshot: it doesn't agree with the directory")
  relay.catch_up(directory.snapshot())
  io.save("relay.bin", relay.snapshot())
}

fn main() {
  _lock = io.lock("headquarters.lock", 0s)
  var (center, unsent) = start()
  var relay = start_relay(center.directory)
  for patch in unsent { send(patch, edit relay, center.directory) }
  check(edit relay, center.directory)

  // Change, log, and only then send. Each run moves the meter on to the next collector.
  meter = u64(4_000_000_001)
  collector = ((center.directory.lookup(meter) else panic("it's never removed")) + 1) % 1024
  patch = center.directory.reassign(meter, collector)
  center.log(:reassign(meter, collector))
  send(patch, edit relay, center.directory)

  // This stands in for a night's list. Relays happen to have its second meter right already.
  var changes = 0
  for (listed, owner) in [(u64(4_000_000_002), u32(8)), (4_000_000_003, 0)] {
    assigned = center.directory.assign(listed, owner)
    if assigned.outcome is :unchanged { continue }  // Logging this would do no harm.

    // A meter that was registered with no patch still has to be logged, or a crash would lose it.
    center.log(:assign(listed, owner))
    if assigned.patch is some(needed) { send(needed, edit relay, center.directory) }
    changes += 1
  }

  // Every patch has been delivered, so it's safe to save. A real log can be far longer.
  if center.log_size >= 4 { center.save() }
  Console.print("{relay.lookup(meter)}")          // 8, and then 9, 10 and so on
  Console.print("{changes} changes in the list")  // 2, and then always 0
}
