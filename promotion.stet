// Moves busy blocks to cheaper memory.
part proofs/promotion

import ./layout { Layout, Misses, Needs }
import ./moving {
  Move, cycles_saved, keeps_contents, loses_a_preference, move_block, net_saving, only_moved,
  total_cost,
}
import ./zones { Memory, max_zones, supply_of }

// The cycles that all blocks' expected accesses take, where they are now.
internal fn estimated_cost(layout: Layout) -> i128 {
  claim result == total_cost(layout)

  layout.slots.sum(slot => i128(slot.needs.accesses) * layout.memories[slot.zone].cycles)
}

// Returns the cycles that a move would save, or none if it isn't allowed or wouldn't save any.
internal fn saving_of(needs: Needs, from: Memory, to: Memory) -> i128? {
  claim (result is not none) == would_gain(needs, from, to)
  claim if result is some(saving) { saving == net_saving(needs, from, to) }

  if not needs.is_movable or not to.abilities.has_all(needs.required) { return none }
  if loses_a_preference(needs, from, to) { return none }

  saving = cycles_saved(needs, from, to)
  if saving > 0 { saving } else { none }
}

// A saving is at most a u32 times a u32, so it can be multiplied by a size.
internal data Candidate { id: u32, size: u32, saving: i128 } where 0 < saving <= u64.max_value()

// The slots of the movable blocks. A heap that once held many more blocks has mostly vacant slots,
// so a call should look through them only once.
internal fn movable_in(layout: Layout) -> List<u32> {
  claim never panics
  claim terminates
  claim are_the_movable(result, layout)

  var ids = List<u32>()
  for id, slot in layout.slots {
    if slot.needs.is_movable { ids.push(u32(id)) }
  }

  ids
}

// The blocks that would gain by moving to a zone, starting with those that gain most for each byte.
internal fn candidates_for(layout: Layout, movable: [u32], zone: u8) -> List<Candidate> {
  proved require zone < layout.memories.size and are_the_movable(movable, layout)
  claim never panics
  claim terminates
  claim every candidate in result { candidate.id < layout.slots.size }
  claim every id in 0..layout.slots.size {
    if could_move(layout, id, zone) {
      any candidate in result { candidate.id == id }
    }
  }

  var candidates = List<Candidate>()
  for at, id in movable {
    invariant every done in 0..at {
      if could_move(layout, movable[done], zone) {
        any candidate in candidates { candidate.id == movable[done] }
      }
    }

    slot = layout.slots[id]
    saving = saving_of(slot.needs, layout.memories[slot.zone], layout.memories[zone]) else continue
    candidates.push(Candidate { id, size: slot.needs.size, saving })
  }

  candidates.sort_with((a, b) => a.saving * b.size > b.saving * a.size)
  candidates
}

// The zones from the cheapest on, and the least scarce first where they cost the same.
internal fn zones_in_turn(memories: [Memory]) -> List<u8> {
  proved require memories.size <= max_zones

  zones = List.filled_by(memories.size, zone => u8(zone))
  zones.sorted_by(zone => (memories[zone].cycles, -supply_of(memories, memories[zone].abilities)))
}

// Fills each zone in turn. By a zone's turn, every block that will leave it has left, so no block
// is copied twice and a second call finds nothing to do.
internal fn promote(edit layout: Layout, edit region: [u8]) -> List<Move> {
  proved require every memory in layout.memories { memory.end <= region.size }
  claim never panics
  claim terminates
  claim if result.is_empty() { identical(layout, old layout) and region == old region }
  claim every move in result { move.saving > 0 }
  claim lists_the_moves(result, old layout, layout)
  claim every zone in 0..layout.memories.size { is_settled(layout, zone) }
  claim total_cost(layout) <= total_cost(old layout) - result.sum(move => move.saving)
  claim only_moved(old layout, layout)
  claim keeps_contents(old layout, old region, layout, region)

  var moves = List<Move>()
  order = zones_in_turn(layout.memories)
  movable = movable_in(layout)
  for turn, zone in order {
    invariant lists_the_moves(moves, old layout, layout)
    invariant every move in moves {
      turn > 0 and layout.memories[move.to.zone].cycles <= layout.memories[order[turn - 1]].cycles
    }

    invariant every earlier in 0..turn { is_settled(layout, order[earlier]) }

    candidates = candidates_for(layout, movable, zone)
    var misses = Misses {}
    for tried, candidate in candidates {
      invariant every earlier in 0..turn { is_settled(layout, order[earlier]) }
      invariant every id in 0..layout.slots.size {
        if could_move(layout, id, zone) {
          any at in tried..candidates.size { candidates[at].id == id }
        }
      }

      // During a zone's turn its room only shrinks, so a miss stays a miss.
      invariant are_true(misses, layout, zone)

      invariant layout.memories == old layout.memories
      invariant lists_the_moves(moves, old layout, layout)
      invariant every move in moves {
        layout.memories[move.to.zone].cycles <= layout.memories[zone].cycles
      }

      spec before = layout
      if try_move(edit layout, edit region, edit misses, candidate.id, zone) is some(move) {
        proof one_more_move(moves, move, old layout, before, layout)
        proof move_makes_no_chances(move, before, layout)
        moves.push(move)
      }
    }
  }

  moves
}

// Moves a block and its contents to the open part of a zone, if that pays and there's room.
fn try_move(
  edit layout: Layout,
  edit region: [u8],
  edit misses: Misses,
  id: u32,
  zone: u8,
) -> Move? {
  proved require id < layout.slots.size and zone < layout.memories.size
  proved require are_true(misses, layout, zone)
  proved require every memory in layout.memories { memory.end <= region.size }
  claim never panics
  claim terminates
  claim match result {
    some(move) => move.saving > 0 and total_cost(layout) <= total_cost(old layout) - move.saving
    none => identical(layout, old layout) and region == old region
  }

  claim if result is some(move) {
    move.block.slot == id and move.to.zone == zone and is_made(move, old layout, layout)
  }

  claim (result is not none) == could_move(old layout, id, zone)
  claim if result is none { are_true(misses, layout, zone) } else { misses == old misses }
  claim every other, slot in layout.slots {
    other == id or slot.location() == (old layout).slots[other].location()
  }

  claim only_moved(old layout, layout)
  claim keeps_contents(old layout, old region, layout, region)

  slot = layout.slots[id]
  _ = try saving_of(slot.needs, layout.memories[slot.zone], layout.memories[zone])
  if misses.rules_out(slot.needs) { return none }
  spot = layout.find(zone, :open_part, slot.needs) else {
    // That's why one miss can rule out other blocks.
    proof larger_blocks_miss_too(layout, zone, slot.needs)
    misses.smallest[slot.needs.alignment_bits] = slot.needs.size
    return none
  }

  move_block(edit layout, edit region, id, spot)
}

// The claims above are written in terms of these definitions, which are never compiled.

// Whether a block is movable, would keep what it required and each preference that it has been
// granted, and would save more than its copy takes.
internal spec fn would_gain(needs: Needs, from: Memory, to: Memory) -> Bool {
  needs.is_movable
    and to.abilities.lacks(needs.required) == 0
    and (to.abilities.is_fast or not (needs.preferred.is_fast and from.abilities.is_fast))
    and (to.abilities.is_device or not (needs.preferred.is_device and from.abilities.is_device))
    and net_saving(needs, from, to) > 0
}

// Whether a slot's block would gain by a move to a zone whose open part has room for it.
internal spec fn could_move(layout: Layout, id: Int, zone: Int) -> Bool {
  opaque
  layout.slots.get(id) is some(slot)
    and layout.memories.get(slot.zone) is some(from)
    and layout.memories.get(zone) is some(to)
    and would_gain(slot.needs, from, to)
    and layout.has_room(zone, :open_part, slot.needs)
}

// Whether these are slots, and include those of all the movable blocks.
internal spec fn are_the_movable(ids: [u32], layout: Layout) -> Bool {
  (every id in ids { id < layout.slots.size }) and every id, slot in layout.slots {
    if slot.needs.is_movable {
      any it in ids { it == id }
    }
  }
}

// Whether no block that these misses rule out could move to the zone.
spec fn are_true(misses: Misses, layout: Layout, zone: Int) -> Bool {
  every id, slot in layout.slots {
    if misses.rules_out(slot.needs) { not could_move(layout, id, zone) }
  }
}

spec fn is_settled(layout: Layout, zone: Int) -> Bool {
  every id in 0..layout.slots.size { not could_move(layout, id, zone) }
}

// Whether the move says truly where its block was, where it is, and what that saved.
internal spec fn is_made(move: Move, before: Layout, after: Layout) -> Bool {
  before.slot_of(move.block) is some(was)
    and after.slot_of(move.block) is some(slot)
    and move.from == was.location()
    and move.to == slot.location()
    and before.memories.get(was.zone) is some(from)
    and before.memories.get(slot.zone) is some(to)
    and to.cycles < from.cycles
    and would_gain(was.needs, from, to)
    and move.saving == net_saving(was.needs, from, to)
}

// Whether there's one move for each block that has changed its place, and no other.
spec fn lists_the_moves(moves: [Move], before: Layout, after: Layout) -> Bool {
  opaque
  after.slots.size == before.slots.size
    and (every move in moves { is_made(move, before, after) })
    and (every j in 0..moves.size {
      every i in 0..j { moves[i].block.slot != moves[j].block.slot }
    })
    and every id, slot in after.slots {
      slot.location() == before.slots[id].location() or any move in moves { move.block.slot == id }
    }
}
