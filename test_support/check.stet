// The scripts in test/ are built programs, so they can't use `expect`.

pub fn check(holds: Bool, rule: Str) {
  if not holds { panic("broken: {rule}") }
}
