// Runs the example with simulated kills, power cuts, disk failures and lost or damaged files.

import codec
import server/scenarios {
  CommandResult, main_host, read_file_bytes, remove_file, run_command, write_file,
}

// A run makes fewer changes to the disk than this, counting its syncs, unless many crashes have
// left it patches to send.
const max_changes = 60

type Step = Int where 0 <= it < max_changes

// A power cut's seed chooses what's lost of all that wasn't synced, and 0 loses everything.
type Crash = kill | power_cut(u8)

// Leaves the disk as it would be if a run crashed after that many changes to it. Returns how many
// the whole run would have made.
fn crashed_run(changes: Step, crash: Crash) -> Int {
  before = main_host().edit_disk(disk => {
    disk.snapshot_at = changes
    disk.changes_tried
  })

  run = run_command("")
  expect run.exit_code == 0 and run.stderr == ""
  main_host().edit_disk(disk => {
    made = disk.changes_tried - before
    disk = disk.at_snapshot()
    if crash is :power_cut(seed) { disk.restart(Int(seed)) }
    made
  })
}

// Repeats the test for each point in a run. Returns false for those past its end.
fn crash_at_each_point(crash: Crash) -> Bool {
  changes = each(0..max_changes)
  made = crashed_run(changes, crash)
  expect made < max_changes
  changes <= made
}

fn bytes_in(path: Str) -> List<u8> { read_file_bytes(path) else panic("{path} is there") }

fn take_away(path: Str) -> List<u8> {
  bytes = bytes_in(path)
  remove_file(path)
  bytes
}

fn printed(collector: Int, changes: Int) -> CommandResult {
  CommandResult { stdout: "{collector}\n{changes} changes in the list\n" }
}

// What a run prints: the meter's collector, and how many of the list's meters it had to change.
data Report { collector: Int, changes: Int }

// The run has to succeed, and print its report and nothing else.
fn clean_run() -> Report {
  run = run_command("")
  expect run.exit_code == 0 and run.stderr == ""
  [collector, changes] = run.stdout.words().filter_map(word => word.to_int()) else {
    panic("it prints two numbers")
  }

  expect run == printed(collector, changes)
  Report { collector, changes }
}

fn failed(message: Str) -> CommandResult {
  CommandResult { exit_code: 1, stderr: "error: {message}\n" }
}

// Returns the collector that a clean run prints. Once a run has finished, the list has no changes.
fn next_collector(finished_runs: Int) -> Int {
  report = clean_run()
  if finished_runs > 0 { expect report.changes == 0 }
  report.collector
}

test "wherever a crash falls, no change is lost and the relay needs no snapshot" with scenarios {
  earlier_runs = each(0..=3)
  scenarios.run(main, autostart: false, () => {
    for n in 0..earlier_runs { expect next_collector(n) == 8 + n }
    var finished = 0
    simulate(
      () => for _ in 0..2 {
        run = run_command("")
        expect not run.stderr.contains("needs a snapshot")
        finished += Int(run.exit_code == 0)
      }
    )

    expect finished <= next_collector(earlier_runs + finished) - 8 - earlier_runs <= 2
    _ = next_collector(earlier_runs + finished + 1)
  })
}

fn expect_missing_journal() {
  relay = read_file_bytes("relay.bin")
  run = run_command("")
  expect run.exit_code == 1 and run.stdout == "" and run.stderr.contains("journal.bin is missing")
  expect read_file_bytes("journal.bin") is none and read_file_bytes("relay.bin") == relay
}

test "a missing journal stops it until the journal is put back" with scenarios {
  scenarios.run(main, autostart: false, () => {
    for n in 0..3 { expect next_collector(n) == 8 + n }
    journal_bytes = take_away("journal.bin")
    for _ in 0..2 { expect_missing_journal() }
    relay = take_away("relay.bin")
    expect_missing_journal()

    write_file("journal.bin", journal_bytes)
    write_file("relay.bin", relay)
    expect run_command("") == printed(11, 0)
  })
}

test "once a relay has had anything, no loss of files passes for a first start" with scenarios {
  scenarios.run(main, autostart: false, () => {
    for _ in 0..each(1, 2) {
      if not crash_at_each_point(:kill) { return }
    }

    if read_file_bytes("relay.bin") is none { return }

    // Any one of headquarters' other files has to be enough.
    files = main_host().edit_disk(disk => disk.files.keys())
    others = files.filter(name => name.ends_with(".txt"))
    kept = others[each(0..others.size)]
    for name in files {
      if name != kept and name != "relay.bin" { remove_file(name) }
    }

    if each(false, true) { remove_file("relay.bin") }
    expect_missing_journal()
  })
}

test "after a crash anywhere in the first run, the next one succeeds" with scenarios {
  scenarios.run(main, autostart: false, () => {
    _ = crash_at_each_point(each(:kill, :power_cut(0), :power_cut(1), :power_cut(2)))

    // The move is the first record, and comes after 132 bytes.
    has_move = read_file_bytes("journal.bin")?.get(132) == 'M'
    expect next_collector(0) == if has_move { 9 } else { 8 }
  })
}

test "logging doesn't make a new journal if the old one has been moved away" with scenarios {
  scenarios.run(main, autostart: false, () => main_host().run_function(() => {
    var (center, _) = start()
    io.remove(journal)
    expect center.log(:remove(4_000_000_001)) fails MissingJournal {}
    expect not io.exists(journal)
  }))
}

test "it starts afresh when it's told to, and only once" with scenarios {
  scenarios.run(main, autostart: false, () => {
    for n in 0..3 { expect next_collector(n) == 8 + n }
    remove_file("journal.bin")
    write_file("status.txt", "afresh\n")
    run = run_command("")
    expect run.exit_code == 0 and run.stdout == printed(8, 2).stdout
    expect run_command("") == printed(9, 0)

    remove_file("journal.bin")
    expect_missing_journal()
  })
}

test "\"afresh\" does nothing while the journal is there" with scenarios {
  scenarios.run(main, autostart: false, () => {
    expect run_command("") == printed(8, 2)
    write_file("status.txt", "afresh")
    expect run_command("") == printed(9, 0)
    expect bytes_in("status.txt") == "started\n".bytes

    remove_file("journal.bin")
    expect run_command("")
      == failed("journal.bin is missing, and relays may still be using its directory")
  })
}

// These are the files that the example left after one run, before it had a status.
fn write_older_files() {
  write_hex("journal.bin", [
    "7c0000000000000044010000000000000000000000000000004a1e1fbb01000000110000002bf894fe72f36e3c0a",
    "14000000c15c0289ec2d0a9167ec8e65a18debbe0000000000000000c00100000000000000000000000000000000",
    "00000000000000000000000000000000000000000000000001286bee00000000000000003cd65c8e4d01286bee00",
    "000000080000005e9b1e3b5302286bee0000000008000000cade0a4a5303286bee00000000000000001c693f8d",
  ])
  write_hex("relay.bin", [
    "53010000000000000002000000000000002933ac350a14000000c15c0289ec2d0a9167ec8e65a18debbe00000000",
    "00000000000200000000000020000000000000000000000000000000000000000000000000000000000000000000",
    "fd7f9724",
  ])
  write_file("generation.txt", "1\n")
}

fn write_hex(path: Str, lines: [Str]) {
  write_file(path, codec.from_hex(lines.join("")) else panic("it's hex"))
}

test "an older example's files still open, and their journal is missed too" with scenarios {
  scenarios.run(main, autostart: false, () => {
    write_older_files()
    journal_bytes = take_away("journal.bin")
    expect_missing_journal()
    write_file("journal.bin", journal_bytes)
    expect run_command("") == printed(9, 0)
  })
}

test "an older example's journal opens after a kill and then a power cut" with scenarios {
  scenarios.run(main, autostart: false, () => {
    write_older_files()
    write_file("generation.txt", "3\n")
    write_file("journal.bin", bytes_in("journal.bin") + List.filled(each(34, 51), u8(0)))
    _ = crash_at_each_point(each(:kill, :power_cut(0), :power_cut(4)))
    expect next_collector(1) is 9 | 10
  })
}

// Crashes a run when it has written its restore to the journal, and hasn't yet synced that.
fn crash_while_logging_restore(crash: Crash) {
  size = bytes_in("journal.bin").size
  for changes in 0..max_changes {
    before = main_host().edit_disk(disk => disk.at_snapshot())
    _ = crashed_run(changes, :kill)
    if bytes_in("journal.bin").size > size {
      if crash is :power_cut(seed) { main_host().edit_disk(disk => disk.restart(Int(seed))) }
      return
    }

    main_host().edit_disk(disk => { disk = before.at_snapshot() })
  }

  panic("the run logs its restore")
}

test "it starts after a kill and then a power cut" with scenarios {
  scenarios.run(main, autostart: false, () => {
    expect run_command("") == printed(8, 2)
    crash_while_logging_restore(:kill)
    crash_while_logging_restore(:power_cut(u8(each(0..30))))
    expect run_command("") == printed(9, 0)
  })
}

// Returns what a run would print after a power cut, and leaves the disk as it was.
fn report_after_power_cut(seed: Int) -> Report {
  before = main_host().edit_disk(disk => disk.at_snapshot())
  main_host().edit_disk(disk => disk.restart(seed))
  report = clean_run()
  main_host().edit_disk(disk => { disk = before.at_snapshot() })
  report
}

test "it starts after two kills at any points and then a power cut" with scenarios {
  scenarios.run(main, autostart: false, () => {
    earlier_runs = each(0, 1)
    if earlier_runs == 1 { expect run_command("") == printed(8, 2) }
    if not crash_at_each_point(:kill) or not crash_at_each_point(:kill) { return }
    for seed in 0..6 {
      expect 0 <= report_after_power_cut(seed).collector - 8 - earlier_runs <= 2
    }
  })
}

test "no run of crashes stops it, loses a synced change or needs a snapshot" (
  crashes: [(Step, Crash); 12],
) with scenarios {
  scenarios.run(main, autostart: false, () => {
    var synced = report_after_power_cut(0)
    for (changes, crash) in crashes {
      _ = crashed_run(changes, crash)
      for seed in reverse 0..6 {
        report = report_after_power_cut(seed)
        expect report.collector >= synced.collector and report.changes <= synced.changes
        if seed == 0 { synced = report }
      }
    }
  })
}

// The first run leaves three records, which begin at these bytes.
const records = [132, 149, 166]

fn expect_damaged_journal(damaged: [u8]) {
  write_file("journal.bin", damaged)
  expect run_command("") == failed("damaged_journal")
  expect bytes_in("journal.bin") == damaged
}

test "a flipped bit is refused in any record but the last, which is dropped" with scenarios {
  scenarios.run(main, autostart: false, () => {
    expect run_command("") == printed(8, 2)
    var bytes = bytes_in("journal.bin")
    expect bytes.size == 183
    at = each(records[0]..bytes.size)
    bytes[at] ^= u8(1) << (at % 8)
    if at < records[2] {
      expect_damaged_journal(bytes)
    } else {
      write_file("journal.bin", bytes)
      expect run_command("") == printed(9, 1)
    }
  })
}

test "synced records that have turned to zeros aren't taken for a torn write" with scenarios {
  scenarios.run(main, autostart: false, () => {
    expect run_command("") == printed(8, 2)
    var bytes = bytes_in("journal.bin")
    for at in each(records[0]..records[2])..bytes.size { bytes[at] = 0 }
    expect_damaged_journal(bytes)
  })
}

test "an unreadable counter or a damaged save stops it" with scenarios {
  scenarios.run(main, autostart: false, () => {
    expect run_command("") == printed(8, 2)
    write_file("generation.txt", "x")
    files = main_host().edit_disk(disk => disk.files)
    expect run_command("") == failed("unreadable_counter")
    expect main_host().edit_disk(disk => disk.files) == files

    write_file("generation.txt", "1")
    var bytes = bytes_in("journal.bin")
    bytes[50] ^= 1
    write_file("journal.bin", bytes)
    relay = bytes_in("relay.bin")
    expect run_command("") == failed("the save is incomplete or damaged")
    expect bytes_in("journal.bin") == bytes and bytes_in("relay.bin") == relay
  })
}

test "a relay that reached headquarters' version by other patches gets a snapshot" with scenarios {
  scenarios.run(main, autostart: false, () => {
    expect run_command("") == printed(8, 2)
    other = Directory.new(Settings { collector_bits: 10, generation: 2 }, [(4_000_000_001, 512)])
    write_file("relay.bin", other.snapshot())
    stderr = "a relay needs a snapshot: it doesn't agree with the directory\n"
    expect run_command("") == CommandResult { ..printed(9, 0), stderr }
    expect run_command("") == printed(10, 0)
  })
}

test "it goes back to a backup of its journal, if it keeps the counter" with scenarios {
  scenarios.run(main, autostart: false, () => {
    expect run_command("") == printed(8, 2)
    backup = bytes_in("journal.bin")
    for n in 0..each(1..=3) { expect run_command("") == printed(9 + n, 0) }
    write_file("journal.bin", backup)
    run = run_command("")
    expect run.stdout == printed(9, 0).stdout and run.stderr.contains("a relay needs a snapshot")
    expect run_command("") == printed(10, 0)
  })
}

test "a backup that takes the counter back too stops it until that's raised" with scenarios {
  scenarios.run(main, autostart: false, () => {
    expect run_command("") == printed(8, 2)
    names: List<Text> = ["journal.bin", "generation.txt", "status.txt"]
    backup = names.map(name => bytes_in(name))
    for collector in [9, 10] { expect run_command("") == printed(collector, 0) }
    for at, name in names { write_file(name, backup[at]) }

    relay = bytes_in("relay.bin")
    run = run_command("")
    refusal = failed("the message is from an earlier generation than the relay's")
    expect run.exit_code == 1 and run.stdout == "" and run.stderr.ends_with(refusal.stderr)
    expect bytes_in("relay.bin") == relay

    write_file("generation.txt", "10")
    raised = run_command("")
    expect raised.exit_code == 0 and raised.stdout == printed(9, 0).stdout
    expect raised.stderr.contains("a relay needs a snapshot")
    expect run_command("") == printed(10, 0)
  })
}

test "a relay with no stored snapshot starts from headquarters', and stores one" with scenarios {
  scenarios.run(main, autostart: false, () => {
    expect run_command("") == printed(8, 2)
    remove_file("relay.bin")
    expect run_command("") == printed(9, 0)
    expect Relay.new(bytes_in("relay.bin")).lookup(4_000_000_001) == 9
  })
}

fn expect_damaged_snapshot(collector: Int) {
  stderr = "the relay's stored snapshot, relay.bin, is damaged, so it starts from headquarters'\n"
  expect run_command("") == CommandResult { ..printed(collector, 0), stderr }
  expect run_command("") == printed(collector + 1, 0)
}

test "a relay whose stored snapshot is cut short starts from headquarters'" with scenarios {
  scenarios.run(main, autostart: false, () => {
    expect run_command("") == printed(8, 2)
    write_file("relay.bin", bytes_in("relay.bin")[..20])
    expect_damaged_snapshot(9)
  })
}

test "whatever is wrong with a relay's stored snapshot, it says so and carries on" with scenarios {
  scenarios.run(main, autostart: false, () => {
    runs = each(1..=3)
    for n in 0..runs { expect next_collector(n) == 8 + n }
    var bytes = bytes_in("relay.bin")
    match each(0..4) {
      0 => bytes.truncate(each(0..bytes.size))
      1 => bytes[each(0..bytes.size)] ^= 1
      2 => bytes.push(0)
      else => {
        var directory = Directory.new(Settings { collector_bits: 10, generation: 1 })
        bytes = directory.add(1, 1).bytes
      }
    }

    write_file("relay.bin", bytes)
    expect_damaged_snapshot(8 + runs)
  })
}
