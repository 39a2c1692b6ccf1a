// Which blocks would gain by a move, and the order in which zones and blocks have their turns.
// Promotion and rebalancing both go by these.
import ./layout { Layout, Needs }
import ./moving { cycles_saved, loses_a_preference, net_saving }
import ./zones { Memory, max_zones, supply_of }

// Returns the cycles that a move would save, or none if it isn't allowed or wouldn't save any.
internal fn saving_of(needs: Needs, from: Memory, to: Memory) -> i128? {
  claim (result is not none) == would_gain(needs, from, to)
  claim if result is some(saving) { saving == net_saving(needs, from, to) }

  if not needs.is_movable or not to.abilities.has_all(needs.required) { return none }
  if loses_a_preference(needs, from, to) { return none }

  saving = cycles_saved(needs, from, to)
  if saving > 0 { saving } else { none }
}

// A saving is at most a u32 times a u32, so it can be multiplied by a size.
internal data Candidate { id: u32, size: u32, saving: i128 } where 0 < saving <= u64.max_value()

// The slots of the movable blocks. A heap that once held many more blocks has mostly vacant slots,
// so a call should look through them only once.
internal fn movable_in(layout: Layout) -> List<u32> {
  claim never panics
  claim terminates
  claim are_the_movable(result, layout)

  var ids = List<u32>()
  for id, slot in layout.slots {
    if slot.needs.is_movable { ids.push(u32(id)) }
  }

  ids
}

// The blocks that would gain by moving to a zone, starting with those that gain most for each byte.
internal fn candidates_for(layout: Layout, movable: [u32], zone: u8) -> List<Candidate> {
  proved require zone < layout.memories.size and are_the_movable(movable, layout)
  claim never panics
  claim terminates
  claim every candidate in result { candidate.id < layout.slots.size }
  claim every id in 0..layout.slots.size {
    if could_move(layout, id, zone) {
      any candidate in result { candidate.id == id }
    }
  }

  var candidates = List<Candidate>()
  for at, id in movable {
    invariant every done in 0..at {
      if could_move(layout, movable[done], zone) {
        any candidate in candidates { candidate.id == movable[done] }
      }
    }

    slot = layout.slots[id]
    saving = saving_of(slot.needs, layout.memories[slot.zone], layout.memories[zone]) else continue
    candidates.push(Candidate { id, size: slot.needs.size, saving })
  }

  candidates.sort_with((a, b) => a.saving * b.size > b.saving * a.size)
  candidates
}

// The zones from the cheapest on, and the least scarce first where they cost the same.
internal fn zones_in_turn(memories: [Memory]) -> List<u8> {
  proved require memories.size <= max_zones

  zones = List.filled_by(memories.size, zone => u8(zone))
  zones.sorted_by(zone => (memories[zone].cycles, -supply_of(memories, memories[zone].abilities)))
}

// What follows is only for proofs, and is never compiled.

// Whether a block is movable, would keep what it required and each preference that it has been
// granted, and would save more than its copy takes.
internal spec fn would_gain(needs: Needs, from: Memory, to: Memory) -> Bool {
  needs.is_movable
    and to.abilities.lacks(needs.required) == 0
    and (to.abilities.is_fast or not (needs.preferred.is_fast and from.abilities.is_fast))
    and (to.abilities.is_device or not (needs.preferred.is_device and from.abilities.is_device))
    and net_saving(needs, from, to) > 0
}

// Whether a slot's block would gain by a move to a zone whose open part has room for it.
internal spec fn could_move(layout: Layout, id: Int, zone: Int) -> Bool {
  opaque
  layout.slots.get(id) is some(slot)
    and layout.memories.get(slot.zone) is some(from)
    and layout.memories.get(zone) is some(to)
    and would_gain(slot.needs, from, to)
    and layout.has_room(zone, :open_part, slot.needs)
}

// Whether these are slots, and include those of all the movable blocks.
internal spec fn are_the_movable(ids: [u32], layout: Layout) -> Bool {
  (every id in ids { id < layout.slots.size }) and every id, slot in layout.slots {
    if slot.needs.is_movable {
      any it in ids { it == id }
    }
  }
}
