#!/bin/sh
# Runs the example under "Restarts" in README.md as a program of its own, first with simulated
# kills, power cuts and disk failures, and then on the real disk.
set -eu

package=$PWD
program=$(mktemp -d)
trap 'rm -rf "$program"' EXIT

stet new "$program" tool empty
cd "$program"
stet add "$package" utility/othello
awk '/^```/ { fences += 1; next } fences == 3' "$package/README.md" > src/main.stet
cat > src/main.tests <<'END'
import server/scenarios {
  CommandResult, main_host, read_file_bytes, remove_file, run_command, write_file,
}

// A run makes fewer changes to the disk than this, counting its syncs.
const max_changes = 50

type Step = Int where 0 <= it < max_changes

// A power cut's seed chooses what's lost of all that wasn't synced, and 0 loses everything.
type Crash = kill | power_cut(u8)

// Leaves the disk as it would be if a run crashed after that many changes to it.
fn crashed_run(changes: Step, crash: Crash) {
  before = main_host().edit_disk(disk => {
    disk.snapshot_at = changes
    disk.changes_tried
  })

  run = run_command("")
  expect run.exit_code == 0 and run.stderr == ""
  main_host().edit_disk(disk => {
    expect disk.changes_tried - before < max_changes
    disk = disk.at_snapshot()
    if crash is :power_cut(seed) { disk.restart(Int(seed)) }
  })
}

fn bytes_in(path: Str) -> List<u8> { read_file_bytes(path) else panic("{path} is there") }

fn take_away(path: Str) -> List<u8> {
  bytes = bytes_in(path)
  remove_file(path)
  bytes
}

fn printed(collector: Int, changes: Int) -> CommandResult {
  CommandResult { stdout: "{collector}\n{changes} changes in the list\n" }
}

// Returns the collector that a run printed. Once a run has finished, the list has no more changes.
fn clean_run(finished_runs: Int) -> Int {
  run = run_command("")
  expect run.exit_code == 0 and run.stderr == ""
  [collector, changes] = run.stdout.lines() else panic("it prints two lines")
  if finished_runs > 0 { expect changes == "0 changes in the list" }
  collector.to_int() else panic("it prints a number")
}

test "wherever a crash falls, no change is lost and the relay needs no snapshot" with scenarios {
  earlier_runs = each(0..=3)
  scenarios.run(main, autostart: false, () => {
    for n in 0..earlier_runs { expect clean_run(n) == 8 + n }
    var finished = 0
    simulate(
      () => for _ in 0..2 {
        run = run_command("")
        expect not run.stderr.contains("needs a snapshot")
        finished += Int(run.exit_code == 0)
      }
    )

    expect finished <= clean_run(earlier_runs + finished) - 8 - earlier_runs <= 2
    _ = clean_run(earlier_runs + finished + 1)
  })
}

fn expect_missing_journal() {
  relay = read_file_bytes("relay.bin")
  run = run_command("")
  expect run.exit_code == 1 and run.stdout == "" and run.stderr.contains("journal.bin is missing")
  expect read_file_bytes("journal.bin") is none and read_file_bytes("relay.bin") == relay
}

test "a missing journal stops it until the journal is put back" with scenarios {
  scenarios.run(main, autostart: false, () => {
    for n in 0..3 { expect clean_run(n) == 8 + n }
    journal = take_away("journal.bin")
    for _ in 0..2 { expect_missing_journal() }
    relay = take_away("relay.bin")
    expect_missing_journal()

    write_file("journal.bin", journal)
    write_file("relay.bin", relay)
    expect run_command("") == printed(11, 0)
  })
}

test "once a relay has had anything, no loss of files passes for a first start" with scenarios {
  scenarios.run(main, autostart: false, () => {
    for _ in 0..each(1, 2) { crashed_run(each(0..max_changes), :kill) }
    if read_file_bytes("relay.bin") is none { return }

    // Any one of headquarters' other files has to be enough.
    files = main_host().edit_disk(disk => disk.files.keys())
    others = files.filter(name => name.ends_with(".txt"))
    kept = others[each(0..others.size)]
    for name in files {
      if name != kept and name != "relay.bin" { remove_file(name) }
    }

    if each(false, true) { remove_file("relay.bin") }
    expect_missing_journal()
  })
}

test "after a crash anywhere in the first run, the next one succeeds" with scenarios {
  scenarios.run(main, autostart: false, () => {
    crashed_run(each(0..max_changes), each(:kill, :power_cut(0), :power_cut(1), :power_cut(2)))

    // The move is the first record, and comes after 132 bytes.
    has_move = read_file_bytes("journal.bin")?.get(132) == 'M'
    expect clean_run(0) == if has_move { 9 } else { 8 }
  })
}
END
stet needs src/main.stet --fix
stet test --thorough

stet build --dev src/main.stet -o example
changes=2
for collector in 8 9 10 11 12; do
  test "$(./example 2> log.txt)" = "$collector
$changes changes in the list"
  test ! -s log.txt
  changes=0
done
