// Why each free byte is in a gap that a search will try. Nothing here is compiled.
part of layout

// Whether no byte belongs to both slots, counting their gaps.
spec fn Slot.is_apart_from(self, other: Slot) -> Bool {
  min(@gap_end, other.gap_end) <= max(@start, other.start)
}

// Whether a slot has a block, or is the first of its zone.
spec fn Layout.is_in_use(self, id: Int) -> Bool {
  0 <= id < @slots.size and (id < @memories.size or @slots[id].needs.size > 0)
}

// Whether a slot is inside its zone, its neighbors link back to it, and its gap reaches the next
// block or the end of the zone. So each byte of a zone is in a block or a gap.
spec fn Layout.is_in_ring(self, id: Int) -> Bool {
  @slots.get(id) is some(slot)
    and @memories.get(slot.zone) is some(memory)
    and memory.start <= slot.start
    and slot.gap_end <= memory.end
    and slot.generation < last_generation
    and @neighbors.get(id) is some(Link { previous, next })
    and @is_in_use(previous)
    and @slots[previous].zone == slot.zone
    and @neighbors.get(previous)?.next == id
    and @is_in_use(next)
    and @slots[next].zone == slot.zone
    and @neighbors.get(next)?.previous == id
    and slot.gap_end == if next == slot.zone { memory.end } else { @slots[next].start }
}

// Whether a slot can be given a block, having been taken off the chain of vacant ones.
spec fn Layout.is_spare(self, id: u32) -> Bool {
  @memories.size <= id < @slots.size
    and @slots[id].needs.size == 0
    and @slots[id].generation < last_generation
    and not @vacant.has(id)
}

spec fn Layout.place_for(self, zone: Int, id: u32) -> Place? {
  slot = try @slots.get(id)
  if slot.zone != zone { return none }
  @index.place_for(slot)
}

// Whether a search tries this slot's gap, and finds a place there that's no later than this one.
spec fn Layout.is_found_in(
  self,
  id: u32,
  zone: u8,
  reach: Reach,
  needs: Needs,
  start: Int,
) -> Bool {
  @slots.get(id) is some(slot)
    and @memories.get(zone) is some(memory)
    and @index.zones.get(zone) is some(gaps)
    and start + needs.size <= slot.gap_end
    and if start >= bounds_of(memory, reach).start {
      is_searched(gaps.place_of(id), reach, needs.size)
        and slot.first_start(needs, bounds_of(memory, reach)) <= start
    } else {
      gaps.place_of(id) == :border and aligned(slot.end(), needs.alignment_bits) <= start
    }
}

// Follows a zone's ring from a slot, to the last one that starts at or before an address.
spec fn Layout.slot_with(self, id: u32, address: Int) -> u32 {
  require @is_in_use(id) and @slots[id].start <= address
  require @memories.get(@slots[id].zone) is some(memory) and address < memory.end
  decreases (address - @slots[id].start, Int(id < @memories.size))
  claim @is_in_use(result) and @slots[result].zone == @slots[id].zone
  claim @slots[result].start <= address < @slots[result].gap_end

  if address < @slots[id].gap_end { id } else { @slot_with(@neighbors[id].next, address) }
}

proof fn room_is_in_a_searched_gap(
  layout: Layout,
  zone: u8,
  reach: Reach,
  needs: Needs,
  start: Int,
) {
  require needs.size > 0, layout.has_room_at(zone, reach, needs, start)
  claim any id: u32 { layout.is_found_in(id, zone, reach, needs, start) }

  id = layout.slot_with(zone, start)
  slot = layout.slots[id]
  prove layout.is_in_gap(id, start, needs.size)
  bins_are_in_order(needs.size, slot.gap_end - slot.end())
  prove aligned(slot.end(), needs.alignment_bits) <= start
  bounds = bounds_of(layout.memories[zone], reach)
  prove if start >= bounds.start { slot.first_start(needs, bounds) <= start }
}

internal proof fn blocks_have_handles(layout: Layout) {
  claim every id, slot in layout.slots {
    if slot.needs.size > 0 {
      any block: Block { layout.slot_of(block) == slot }
    }
  } by {
    prove layout.slot_of(Block { slot: u32(id), generation: slot.generation }) == slot
  }
}
