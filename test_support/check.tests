import sim
import tasks

test "a check that doesn't hold panics, so its script can't pass" {
  sim.allow_panics(1)
  check(true, "this holds")
  expect tasks.isolated(() => check(false, "this doesn't")) fails tasks.StopReport { .. }
}
