// How a script fails.

pub fn check(is_true: Bool, what: Str) {
  if not is_true { panic("expected that {what}") }
}

// Makes some calls and returns their result, unless they take too long.
pub fn in_time<T, E>(what: Str, calls: fn() -> T fails E, limit: Duration = 1s) -> T fails E {
  start = Clock.monotonic()
  answer = calls()
  time = Clock.monotonic() - start
  check(time < limit, "{what} takes under {limit}, and not {time}")
  answer
}
