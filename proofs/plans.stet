// Why a plan can be carried out, and leaves room. Nothing here is compiled.
part of plans

// Places in different zones can't overlap.
internal proof fn one_more_push(pushes: [Push], push: Push, layout: Layout, zone: Int) {
  require can_be_made(pushes, layout, zone), push.is_possible(layout, zone)
  require every earlier in pushes {
    earlier.id != push.id
      and (earlier.spot.zone != push.spot.zone or are_apart(earlier.to(layout), push.to(layout)))
  }

  claim can_be_made(pushes + [push], layout, zone)
}

// A push's place was free at first, and no earlier push has taken any of it.
proof fn next_push_has_room(pushes: [Push], at: Int, first: Layout, now: Layout) {
  require 0 <= at < pushes.size, only_moved(first, now), are_made(pushes[..at], first, now)
  require any zone in 0..first.memories.size { can_be_made(pushes, first, zone) }
  claim first.slots.get(pushes[at].id) is some(was)
    and now.slots[pushes[at].id].location() == was.location()
    and pushes[at].is_possible(now, was.zone)
}

// The blocks that were in the way are now in other zones, and no block has come in.
internal proof fn room_is_left(
  pushes: [Push],
  before: Layout,
  after: Layout,
  zone: Int,
  needs: Needs,
  limit: Int,
) {
  require makes_room(pushes, before, zone, needs, limit)
  require only_moved(before, after), are_made(pushes, before, after)
  claim any start: Int {
    is_place(start, after, zone, needs, limit) and after.is_free(start, needs.size)
  }
}

internal proof fn usable_room_is_left(pushes: [Push], before: Layout, after: Layout, needs: Needs) {
  require makes_usable_room(pushes, before, needs)
  require only_moved(before, after), are_made(pushes, before, after)
  claim any zone in 0..after.memories.size {
    has_open_room(after, zone, needs) or has_reserve_room(after, zone, needs)
  }

  prove every zone, memory in before.memories {
    if memory.abilities.has_all(needs.required)
        and makes_room(pushes, before, zone, needs, memory.end_for(needs.required)) {
      has_open_room(after, zone, needs) or has_reserve_room(after, zone, needs)
    }
  } by {
    room_is_left(pushes, before, after, zone, needs, memory.end_for(needs.required))
  }
}
