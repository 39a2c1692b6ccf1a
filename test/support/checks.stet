// The checks that the scripts share.
import zoneheap { ZoneHeap }

pub fn check(is_true: Bool, what: Str) {
  if is_true { return }

  // A built program's panic doesn't print the values in its message.
  Log.line("expected that {what}")
  panic("a check failed")
}

// Makes some calls and returns their result, unless they take too long.
pub fn in_time<T, E>(what: Str, calls: fn() -> T fails E, limit: Duration = 1s) -> T fails E {
  start = Clock.monotonic()
  answer = calls()
  time = Clock.monotonic() - start
  check(time < limit, "{what} takes under {limit}, and not {time}")
  answer
}

// Rebalances, and checks the time, the number of moves, their saving and the cost before and after.
pub fn check_rebalancing(edit heap: ZoneHeap, count_and_saving: (Int, i128), costs: (i128, i128)) {
  cost = heap.estimated_cost()
  moves = in_time("rebalancing by {count_and_saving.0} moves", () => heap.rebalance())
  check((moves.size, moves.sum(move => move.saving)) == count_and_saving, "it makes the best moves")
  check((cost, heap.estimated_cost()) == costs, "the cost falls by as much as it should")
}
