// Which zone a new block goes in.
import ./abilities { Abilities }
import ./layout { Layout, Needs, Spot, is_allowed }
import ./zones { Memory, max_zones, supply_of }

// For each set of abilities that a request may want, all the zones, with the best suited first.
internal type Ranking { orders: List<List<u8>> }

internal fn Ranking.new(memories: [Memory]) -> Ranking {
  proved require memories.size <= max_zones
  claim result.is_for(memories)

  Ranking { orders: Abilities.all.map(wanted => order_for(memories, wanted)) }
}

fn order_for(memories: [Memory], wanted: Abilities) -> List<u8> {
  proved require memories.size <= max_zones
  claim is_order_for(result, memories, wanted)

  zones = List.filled_by(memories.size, zone => u8(zone))
  zones.sorted_by(zone => rank(memories, zone, wanted))
}

// The best zone lacks the fewest wanted abilities. After that, it's the one whose other abilities
// are the least scarce, since the block would waste those, and then the cheapest.
fn rank(memories: [Memory], zone: u8, wanted: Abilities) -> (Int, Int, u32) {
  require zone < memories.size <= max_zones
  claim never panics
  claim result.0 == memories[zone].abilities.lacks(wanted)

  memory = memories[zone]
  wasted = memory.abilities.without(wanted)
  (wanted.without(memory.abilities).count(), -supply_of(memories, wasted), memory.cycles)
}

// Finds the best place for a block, if it may have any.
internal inline fn Ranking.choose(self, layout: Layout, needs: Needs) -> Spot? {
  proved require needs.size > 0 and @is_for(layout.memories)
  claim if result is some(spot) {
    is_allowed(layout.memories, spot.zone, spot.start, needs) and layout.is_spot_for(spot, needs)
  }

  claim if result is some(spot) { layout.packs_reserve(spot, needs) }
  claim if result is none {
    every zone in 0..layout.memories.size {
      not has_open_room(layout, zone, needs) and not has_reserve_room(layout, zone, needs)
    }
  }

  // If any open part will do, the block gets one, and none with room meets more of its preferences.
  claim every zone, memory in layout.memories {
    if has_open_room(layout, zone, needs) {
      result is some(spot)
        and layout.memories.get(spot.zone) is some(chosen)
        and spot.start + needs.size <= chosen.reserve_start
        and chosen.abilities.lacks(needs.preferred) <= memory.abilities.lacks(needs.preferred)
    }
  }

  claim (any zone in 0..layout.memories.size { has_open_room(layout, zone, needs) })
    or result == @choose_reserve(layout, Needs { ..needs, preferred: :plain })

  if @choose_open(layout, needs) is some(spot) { return spot }
  @choose_reserve(layout, Needs { ..needs, preferred: :plain })
}

// The order in which a block tries the zones' open parts.
internal inline fn Ranking.open_order(self, needs: Needs) -> [u8] {
  @orders[Int(needs.required.plus(needs.preferred))]
}

// Finds the best place in an open part.
inline fn Ranking.choose_open(self, layout: Layout, needs: Needs) -> Spot? {
  proved require needs.size > 0 and @is_for(layout.memories)

  order = @open_order(needs)
  for tried, zone in order {
    invariant every at in 0..tried { not has_open_room(layout, order[at], needs) }

    if not layout.memories[zone].abilities.has_all(needs.required) { continue }
    if layout.find(zone, :open_part, needs) is some(spot) { return spot }
  }

  none
}

// A reserve is the last resort, and preferences have no say in which one is used.
fn Ranking.choose_reserve(self, layout: Layout, needs: Needs) -> Spot? {
  proved require needs.size > 0 and @is_for(layout.memories)
  claim if result is some(spot) {
    is_allowed(layout.memories, spot.zone, spot.start, needs) and layout.is_spot_for(spot, needs)
  }

  claim if result is some(spot) { layout.packs_reserve(spot, needs) }
  claim if result is none {
    every zone in 0..layout.memories.size { not has_reserve_room(layout, zone, needs) }
  }

  order = @orders[Int(needs.required)]
  for tried, zone in order {
    invariant every at in 0..tried { not has_reserve_room(layout, order[at], needs) }

    memory = layout.memories[zone]
    if not memory.abilities.has_all(needs.required) { continue }
    if not memory.opens_reserve_to(needs.required) { continue }
    if layout.find(zone, :reserve, needs) is some(spot) { return spot }
  }

  none
}

// What follows is only for proofs, and is never compiled.

internal spec fn has_open_room(layout: Layout, zone: Int, needs: Needs) -> Bool {
  layout.memories.get(zone) is some(memory)
    and memory.abilities.has_all(needs.required)
    and layout.has_room(zone, :open_part, needs)
}

internal spec fn has_reserve_room(layout: Layout, zone: Int, needs: Needs) -> Bool {
  layout.memories.get(zone) is some(memory)
    and memory.abilities.has_all(needs.required)
    and memory.opens_reserve_to(needs.required)
    and layout.has_room(zone, :reserve, needs)
}

internal spec fn Ranking.is_for(self, memories: [Memory]) -> Bool {
  every wanted: Abilities {
    @orders.get(Int(wanted)) is some(order) and is_order_for(order, memories, wanted)
  }
}

// Whether it has just these zones, starting with those that lack the fewest wanted abilities.
spec fn is_order_for(order: [u8], memories: [Memory], wanted: Abilities) -> Bool {
  order.size == memories.size
    and (every zone in order { zone < memories.size })
    and (every zone in 0..memories.size {
      any it in order { it == zone }
    })
    and every j in 0..order.size {
      every i in 0..j {
        memories[order[i]].abilities.lacks(wanted) <= memories[order[j]].abilities.lacks(wanted)
      }
    }
}
