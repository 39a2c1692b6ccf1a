// Which zone a new block goes in.
import ./abilities { Abilities }
import ./layout { Layout, Needs, Spot, is_allowed }
import ./zones { Memory }

// For each set of abilities that a request may want, all the zones, with the best suited first.
internal type Ranking { orders: List<List<u8>> }

internal fn Ranking.new(memories: [Memory]) -> Ranking {
  zones = List.filled_by(memories.size, zone => u8(zone))
  Ranking {
    orders: Abilities.all.map(wanted => zones.sorted_by(zone => rank(memories, zone, wanted))),
  }
}

// The best zone lacks the fewest wanted abilities. After that, it's the one whose other abilities
// are the least scarce, since the block would waste those, and then the cheapest.
fn rank(memories: [Memory], zone: u8, wanted: Abilities) -> (Int, Int, u32) {
  memory = memories[zone]
  wasted = memory.abilities.without(wanted)
  supply = memories.sum(it => if it.abilities.has_all(wasted) { Int(it.end - it.start) } else { 0 })
  (wanted.without(memory.abilities).count(), -supply, memory.cycles)
}

// Finds the best place for a block, if it may have any.
internal inline fn Ranking.choose(self, layout: Layout, needs: Needs) -> Spot? {
  proved require needs.size > 0
  claim if result is some(spot) { is_allowed(layout.memories, spot.zone, spot.start, needs) }

  for zone in @orders[Int(needs.required.plus(needs.preferred))] {
    if not layout.memories[zone].abilities.has_all(needs.required) { continue }
    if layout.find(zone, :open_part, needs) is some(spot) { return spot }
  }

  @choose_reserve(layout, needs)
}

// A reserve is the last resort, and preferences have no say in which one is used.
fn Ranking.choose_reserve(self, layout: Layout, needs: Needs) -> Spot? {
  proved require needs.size > 0
  claim if result is some(spot) { is_allowed(layout.memories, spot.zone, spot.start, needs) }

  for zone in @orders[Int(needs.required)] {
    memory = layout.memories[zone]
    if not memory.abilities.has_all(needs.required) { continue }
    if not memory.opens_reserve_to(needs.required) { continue }
    if layout.find(zone, :reserve, needs) is some(spot) { return spot }
  }

  none
}
