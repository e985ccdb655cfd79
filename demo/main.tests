import system { FakeLog, FakeStdout }

test "the relay gets past a repeated patch, a lost one and a rebuild" {
  var stdout = FakeStdout.new()
  code = with Console = edit stdout, Log = FakeLog.new() { main() }
  expect code == 0
  expect stdout.out.utf8_lossy().lines() == [
    "a relay directs 100000 meters with 196904 bytes",
    "patch 1 is one group, in 37 bytes",
    "  bakery -> 7, new house -> 12",
    "patch 2 is one group, in 45 bytes",
    "patch 2 is one group, in 45 bytes",
    "  refused: the relay is already past this message",
    "  bakery -> 30, new house -> 12",
    "patch 4 is one group, in 37 bytes",
    "  refused: the relay has missed an earlier message",
    "  caught up from a snapshot",
    "  bakery -> 31, new house -> 13",
    "patch 12520 is a rebuild, in 221592 bytes",
    "  bakery -> 31, new house -> 13",
  ]
}
