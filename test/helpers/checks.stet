// What the scripts use in place of `expect`.

pub fn check(holds: Bool, rule: Str) {
  if not holds { panic("it isn't true that {rule}") }
}

// For a run that would take minutes if a call's time grew with a line's length.
pub fn check_is_quick<E>(name: Str, run: fn() fails E) fails E {
  start = Clock.monotonic()
  run()
  check(Clock.monotonic() - start < 5s, "{name} takes under 5 seconds")
}
