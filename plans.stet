// A plan for pushing some blocks out of a zone, and how it's carried out.
part proofs/plans

import ./layout { Layout, Location, Needs, Slot, Spot, is_allowed }
import ./moving {
  Move, accounts_for, is_lawful, keeps_contents, keeps_preferences, loses_a_preference, move_block,
  moves_join, net_saving, only_moved,
}
import ./placement { has_open_room, has_reserve_room }
import ./prices { Price }

// A block's slot, and the spot that it gets once the pushes before it have been made.
internal data Push { id: u32, spot: Spot }

internal data Plan { pushes: List<Push> = [], price: Price = Price {} }

// Makes the pushes of a plan for this layout, and returns them as moves.
internal fn Plan.carry_out(self, edit layout: Layout, edit region: [u8]) -> List<Move> {
  proved require any zone in 0..layout.memories.size { can_be_made(@pushes, layout, zone) }
  proved require @is_priced(layout)
  proved require every memory in layout.memories { memory.end <= region.size }
  claim never panics
  claim terminates
  claim accounts_for(result, old layout, layout) and only_moved(old layout, layout)
  claim are_made(@pushes, old layout, layout)
  claim keeps_contents(old layout, old region, layout, region)

  // The moves cost what the plan said.
  claim result.sum(move => move.saving) == -@price.cycles
  claim @price.losses > 0 or every move in result { keeps_preferences(move, old layout) }

  var moves = List<Move>()
  for at, push in @pushes {
    invariant are_made(@pushes[..at], old layout, layout)
    invariant moves.sum(move => move.saving) == total_saving(@pushes[..at], old layout)

    spec before = layout
    proof next_push_has_room(@pushes, at, old layout, layout)
    Spot { zone, start, after } = push.spot
    spot = layout.spot_at(zone, start, layout.slots[push.id].needs, after)
    move = move_block(edit layout, edit region, push.id, spot)
    proof moves_join(moves, [move], old layout, before, layout)
    moves.push(move)
  }

  moves
}

// What follows is only for proofs, and is never compiled.

internal spec fn location_of(spot: Spot, size: Int) -> Location {
  Location { zone: spot.zone, start: spot.start, size }
}

internal spec fn Push.to(self, layout: Layout) -> Location {
  location_of(@spot, layout.slots.get(@id)?.needs.size else 0)
}

spec fn Push.saving(self, layout: Layout) -> Int {
  slot = layout.slots.get(@id) else return 0
  to = layout.memories.get(@spot.zone) else return 0
  net_saving(slot.needs, layout.memories[slot.zone], to)
}

spec fn total_saving(pushes: [Push], layout: Layout) -> Int {
  pushes.sum(push => push.saving(layout))
}

spec fn Push.is_a_loss(self, layout: Layout) -> Bool {
  layout.slots.get(@id) is some(slot)
    and layout.memories.get(@spot.zone) is some(to)
    and loses_a_preference(slot.needs, layout.memories[slot.zone], to)
}

internal spec fn Plan.is_priced(self, layout: Layout) -> Bool {
  @price.cycles == -total_saving(@pushes, layout)
    and (@price.losses > 0
      or (@price.losses == 0 and every push in @pushes { not push.is_a_loss(layout) }))
}

// Whether it takes a movable block of a zone to a free place that it may have in another's open
// part.
internal spec fn Push.is_possible(self, layout: Layout, zone: Int) -> Bool {
  layout.slots.get(@id) is some(slot)
    and slot.needs.is_movable
    and slot.zone == zone
    and @spot.zone != zone
    and is_allowed(layout.memories, @spot.zone, @spot.start, slot.needs)
    and @spot.start + slot.needs.size <= layout.memories[@spot.zone].reserve_start
    and layout.is_free(@spot.start, slot.needs.size)
}

// Whether the pushes take different blocks of a zone to free places that don't overlap.
internal spec fn can_be_made(pushes: [Push], layout: Layout, zone: Int) -> Bool {
  opaque
  (every push in pushes { push.is_possible(layout, zone) }) and every j, later in pushes {
    every i in 0..j {
      pushes[i].id != later.id and are_apart(pushes[i].to(layout), later.to(layout))
    }
  }
}

internal spec fn are_apart(a: Location, b: Location) -> Bool {
  a.start + a.size <= b.start or b.start + b.size <= a.start
}

// Whether each block is where its push takes it, or else hasn't moved.
spec fn are_made(pushes: [Push], before: Layout, after: Layout) -> Bool {
  after.slots.size == before.slots.size
    and (every push in pushes { after.slots.get(push.id)?.location() == push.to(before) })
    and every id, slot in after.slots {
      slot.location() == before.slots[id].location() or any push in pushes { push.id == id }
    }
}

// Whether a block at this address would be aligned, in the zone, and before the limit.
internal spec fn is_place(start: Int, layout: Layout, zone: Int, needs: Needs, limit: Int) -> Bool {
  layout.memories.get(zone) is some(memory)
    and memory.start <= start
    and start + needs.size <= limit <= memory.end
    and start % needs.alignment() == 0
}

internal spec fn is_in_the_way(slot: Slot, start: Int, size: Int) -> Bool {
  slot.needs.size > 0 and slot.start < start + size and start < slot.start + slot.needs.size
}

// Whether the pushes can be made, and take away every block that's in the way of some place.
internal spec fn makes_room(
  pushes: [Push],
  layout: Layout,
  zone: Int,
  needs: Needs,
  limit: Int,
) -> Bool {
  opaque
  can_be_made(pushes, layout, zone) and any start: Int {
    is_place(start, layout, zone, needs, limit) and every id, slot in layout.slots {
      if is_in_the_way(slot, start, needs.size) {
        any push in pushes { push.id == id }
      }
    }
  }
}

internal spec fn makes_usable_room(pushes: [Push], layout: Layout, needs: Needs) -> Bool {
  any zone, memory in layout.memories {
    memory.abilities.has_all(needs.required)
      and makes_room(pushes, layout, zone, needs, memory.end_for(needs.required))
  }
}
