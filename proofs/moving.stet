// Why lists of moves can be joined. Nothing here is compiled.
part of moving

proof fn places_join(earlier: [Move], later: [Move], id: Int, first: Location, middle: Location) {
  require place_after(earlier, id, first) == middle
  claim place_after(earlier + later, id, first) == place_after(later, id, middle)

  if later.size > 0 {
    places_join(earlier, later[..later.size - 1], id, first, middle)
  }
}

internal proof fn moves_join(
  earlier: [Move],
  later: [Move],
  first: Layout,
  middle: Layout,
  last: Layout,
) {
  require accounts_for(earlier, first, middle), accounts_for(later, middle, last)
  claim accounts_for(earlier + later, first, last)

  prove every id, slot in last.slots {
    place_after(earlier + later, id, first.slots[id].location()) == slot.location()
  } by {
    places_join(earlier, later, id, first.slots[id].location(), middle.slots[id].location())
  }
}

internal proof fn savings_lower_the_cost(moves: [Move], before: Layout, after: Layout) {
  require accounts_for(moves, before, after)
  claim 0 <= total_cost(after) <= total_cost(before) - moves.sum(move => move.saving)

  prove every move in moves { copy_cycles(before.memories, move) >= 0 }
}
