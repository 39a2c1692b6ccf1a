// Why a plan can be carried out, and leaves room. Nothing here is compiled.
part of pushing

proof fn run_is_a_group(
  group: Group,
  ids: [u32],
  layout: Layout,
  zone: Int,
  needs: Needs,
  limit: Int,
  start: Int,
) {
  require layout.has_in_order(zone, ids), is_place(start, layout, zone, needs, limit)
  require group.first < ids.size, group.end <= ids.size
  require every at in 0..group.first { layout.slots[ids[at]].end() <= start }
  require group.end == ids.size or start + needs.size <= layout.slots[ids[group.end]].start
  claim is_group(group, ids, layout, zone, needs, limit)
}

// Places in different zones can't overlap.
proof fn one_more_push(moves: [Move], move: Move, layout: Layout) {
  require can_be_made(moves, layout, move.from.zone), is_lawful(move, layout)
  require move.from == layout.slots[move.block.slot].location()
  require layout.is_free(move.to.start, move.to.size)
  require every earlier in moves {
    earlier.block.slot != move.block.slot
      and (earlier.to.zone != move.to.zone or are_apart(earlier.to, move.to))
  }

  claim can_be_made(moves + [move], layout, move.from.zone)
}

proof fn a_group_makes_room(
  moves: [Move],
  group: Group,
  ids: [u32],
  layout: Layout,
  zone: Int,
  needs: Needs,
  limit: Int,
) {
  require is_group(group, ids, layout, zone, needs, limit), can_be_made(moves, layout, zone)
  require every at in group.first..group.end { moves.get(at - group.first)?.block.slot == ids[at] }
  claim makes_room(moves, layout, zone, needs, limit)

  prove every at in group.first..group.end {
    any move in moves { move.block.slot == ids[at] }
  }
}

// A move's place was free at first, and no earlier move has taken any of it.
proof fn next_move_has_room(moves: [Move], at: Int, first: Layout, now: Layout) {
  require 0 <= at < moves.size, only_moved(first, now), are_made(moves[..at], first, now)
  require any zone in 0..first.memories.size { can_be_made(moves, first, zone) }
  claim is_lawful(moves[at], now) and moves[at].from == now.slots[moves[at].block.slot].location()
  claim now.is_free(moves[at].to.start, moves[at].to.size)
}

// The blocks that were in the way are now in other zones, and no block has come in.
internal proof fn room_is_left(
  moves: [Move],
  before: Layout,
  after: Layout,
  zone: Int,
  needs: Needs,
  limit: Int,
) {
  require makes_room(moves, before, zone, needs, limit)
  require only_moved(before, after), are_made(moves, before, after)
  claim any start: Int {
    is_place(start, after, zone, needs, limit) and after.is_free(start, needs.size)
  }
}

internal proof fn usable_room_is_left(moves: [Move], before: Layout, after: Layout, needs: Needs) {
  require makes_usable_room(moves, before, needs)
  require only_moved(before, after), are_made(moves, before, after)
  claim any zone in 0..after.memories.size {
    has_open_room(after, zone, needs) or has_reserve_room(after, zone, needs)
  }

  prove every zone, memory in before.memories {
    if memory.abilities.has_all(needs.required)
        and makes_room(moves, before, zone, needs, memory.end_for(needs.required)) {
      has_open_room(after, zone, needs) or has_reserve_room(after, zone, needs)
    }
  } by {
    room_is_left(moves, before, after, zone, needs, memory.end_for(needs.required))
  }
}
