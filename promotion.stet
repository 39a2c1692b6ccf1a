// Moves busy blocks to cheaper memory.
part proofs/promotion

import ./candidates { candidates_for, could_move, movable_in, saving_of, would_gain, zones_in_turn }
import ./layout { Layout, Needs }
import ./misses { Misses }
import ./moving { Move, keeps_contents, move_block, net_saving, only_moved, total_cost }

// Fills each zone in turn. By a zone's turn, every block that will leave it has left, so no block
// is copied twice and a second call finds nothing to do.
internal fn promote(edit layout: Layout, edit region: [u8]) -> List<Move> {
  proved require every memory in layout.memories { memory.end <= region.size }
  claim never panics
  claim terminates
  claim if result.is_empty() { identical(layout, old layout) and region == old region }
  claim every move in result { move.saving > 0 }
  claim lists_the_moves(result, old layout, layout)
  claim every zone in 0..layout.memories.size { is_settled(layout, zone) }
  claim total_cost(layout) <= total_cost(old layout) - result.sum(move => move.saving)
  claim only_moved(old layout, layout)
  claim keeps_contents(old layout, old region, layout, region)

  var moves = List<Move>()
  order = zones_in_turn(layout.memories)
  movable = movable_in(layout)
  for turn, zone in order {
    invariant lists_the_moves(moves, old layout, layout)
    invariant every move in moves {
      turn > 0 and layout.memories[move.to.zone].cycles <= layout.memories[order[turn - 1]].cycles
    }

    invariant every earlier in 0..turn { is_settled(layout, order[earlier]) }

    candidates = candidates_for(layout, movable, zone)
    var misses = Misses.new()
    for tried, candidate in candidates {
      invariant every earlier in 0..turn { is_settled(layout, order[earlier]) }
      invariant every id in 0..layout.slots.size {
        if could_move(layout, id, zone) {
          any at in tried..candidates.size { candidates[at].id == id }
        }
      }

      // During a zone's turn its room only shrinks, so a miss stays a miss.
      invariant are_true(misses, layout, zone)

      invariant layout.memories == old layout.memories
      invariant lists_the_moves(moves, old layout, layout)
      invariant every move in moves {
        layout.memories[move.to.zone].cycles <= layout.memories[zone].cycles
      }

      spec before = layout
      if try_move(edit layout, edit region, edit misses, candidate.id, zone) is some(move) {
        proof one_more_move(moves, move, old layout, before, layout)
        proof move_makes_no_chances(move, before, layout)
        moves.push(move)
      }
    }
  }

  moves
}

// Moves a block and its contents to the open part of a zone, if that pays and there's room.
fn try_move(
  edit layout: Layout,
  edit region: [u8],
  edit misses: Misses,
  id: u32,
  zone: u8,
) -> Move? {
  proved require id < layout.slots.size and zone < layout.memories.size
  proved require are_true(misses, layout, zone)
  proved require every memory in layout.memories { memory.end <= region.size }
  claim never panics
  claim terminates
  claim match result {
    some(move) => move.saving > 0 and total_cost(layout) <= total_cost(old layout) - move.saving
    none => identical(layout, old layout) and region == old region
  }

  claim if result is some(move) {
    move.block.slot == id and move.to.zone == zone and is_made(move, old layout, layout)
  }

  claim (result is not none) == could_move(old layout, id, zone)
  claim if result is none { are_true(misses, layout, zone) } else { misses == old misses }
  claim every other, slot in layout.slots {
    other == id or slot.location() == (old layout).slots[other].location()
  }

  claim only_moved(old layout, layout)
  claim keeps_contents(old layout, old region, layout, region)

  slot = layout.slots[id]
  _ = try saving_of(slot.needs, layout.memories[slot.zone], layout.memories[zone])
  if misses.rules_out(slot.needs) { return none }
  spot = layout.find(zone, :open_part, slot.needs) else {
    // That's why one miss can rule out other blocks.
    proof larger_blocks_miss_too(layout, zone, slot.needs)
    misses.add(slot.needs)
    return none
  }

  move_block(edit layout, edit region, id, spot)
}

// The claims above are written in terms of these definitions, which are never compiled.

// Whether no block that these misses rule out could move to the zone.
spec fn are_true(misses: Misses, layout: Layout, zone: Int) -> Bool {
  every id, slot in layout.slots {
    if misses.rules_out(slot.needs) { not could_move(layout, id, zone) }
  }
}

spec fn is_settled(layout: Layout, zone: Int) -> Bool {
  every id in 0..layout.slots.size { not could_move(layout, id, zone) }
}

// Whether the move says truly where its block was, where it is, and what that saved.
internal spec fn is_made(move: Move, before: Layout, after: Layout) -> Bool {
  before.slot_of(move.block) is some(was)
    and after.slot_of(move.block) is some(slot)
    and move.from == was.location()
    and move.to == slot.location()
    and before.memories.get(was.zone) is some(from)
    and before.memories.get(slot.zone) is some(to)
    and to.cycles < from.cycles
    and would_gain(was.needs, from, to)
    and move.saving == net_saving(was.needs, from, to)
}

// Whether there's one move for each block that has changed its place, and no other.
spec fn lists_the_moves(moves: [Move], before: Layout, after: Layout) -> Bool {
  opaque
  after.slots.size == before.slots.size
    and (every move in moves { is_made(move, before, after) })
    and (every j in 0..moves.size {
      every i in 0..j { moves[i].block.slot != moves[j].block.slot }
    })
    and every id, slot in after.slots {
      slot.location() == before.slots[id].location() or any move in moves { move.block.slot == id }
    }
}
