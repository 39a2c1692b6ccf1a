// Moves one block to another zone, and counts the cycles that blocks cost and that a move saves.
part proofs/moving

import ./abilities { Abilities }
import ./layout { Block, Layout, Location, Needs, Slot, Spot, is_allowed }
import ./zones { Memory }

// A copy reads and writes this many bytes in each access.
const word_size = 4

// One block that was moved, and the cycles that saves after paying for the copy.
pub data Move { block: Block, from: Location, to: Location, saving: i128 }

// The cycles that all blocks' expected accesses take, where they are now.
internal fn estimated_cost(layout: Layout) -> i128 {
  claim result == total_cost(layout)

  layout.slots.sum(slot => i128(slot.needs.accesses) * layout.memories[slot.zone].cycles)
}

internal fn cycles_saved(needs: Needs, from: Memory, to: Memory) -> i128 {
  claim result == net_saving(needs, from, to)

  gain = i128(needs.accesses) * (Int(from.cycles) - to.cycles)
  copying = i128(needs.size.ceil_div(word_size)) * (Int(from.cycles) + to.cycles)
  gain - copying
}

// A block's accesses fit in a u32, and so do those of its copy.
internal const most_accesses_with_copy = 1 << 33

// What a move gives its new zone to do, so that each cycle more there saves this many less.
internal fn accesses_with_copy(needs: Needs) -> Int {
  claim 0 <= result <= most_accesses_with_copy

  Int(needs.accesses) + needs.size.ceil_div(word_size)
}

// The preferences that a block has been granted by being in this zone.
fn granted_to(needs: Needs, home: Memory) -> Abilities {
  needs.preferred.shared_with(home.abilities)
}

// Whether a move would take away a preference that the block has been granted.
internal fn loses_a_preference(needs: Needs, from: Memory, to: Memory) -> Bool {
  not to.abilities.has_all(granted_to(needs, from))
}

// What another zone has to have, for a block to move there without losing a preference.
internal fn abilities_to_keep(needs: Needs, home: Memory) -> Abilities {
  needs.required.plus(granted_to(needs, home))
}

// Moves a block and its contents to a spot in the open part of another zone.
internal fn move_block(edit layout: Layout, edit region: [u8], id: u32, spot: Spot) -> Move {
  proved require id < layout.slots.size and layout.slots[id].needs.is_movable
  proved require is_allowed(layout.memories, spot.zone, spot.start, layout.slots[id].needs)
  proved require layout.is_spot_for(spot, layout.slots[id].needs)
    and spot.zone != layout.slots[id].zone
  proved require spot.start + layout.slots[id].needs.size
    <= layout.memories[spot.zone].reserve_start
  proved require every memory in layout.memories { memory.end <= region.size }
  claim result.block.slot == id and result.from == (old layout).slots[id].location()
  claim result.to == layout.slots[id].location()
    and result.to.zone == spot.zone
    and result.to.start == spot.start
  claim every other, slot in layout.slots {
    other == id or slot.location() == (old layout).slots[other].location()
  }

  claim is_lawful(result, old layout)
  claim total_cost(old layout) - total_cost(layout)
    == result.saving + copy_cycles(layout.memories, result)
  claim never panics
  claim accounts_for([result], old layout, layout)
  claim only_moved(old layout, layout)
  claim keeps_contents(old layout, old region, layout, region)

  slot = layout.slots[id]
  saving = cycles_saved(slot.needs, layout.memories[slot.zone], layout.memories[spot.zone])
  block = layout.relocate(id, spot)
  prove every other, it in layout.slots {
    other == id
      or it.needs.size == 0
      or it.start + it.needs.size <= spot.start
      or spot.start + slot.needs.size <= it.start
  }

  region.copy_items(slot.start, spot.start, slot.needs.size)
  Move { block, from: slot.location(), to: layout.slots[id].location(), saving }
}

// What follows is only for proofs, and is never compiled.

internal spec fn total_cost(layout: Layout) -> Int {
  layout.slots.sum(slot => cost_of(layout.memories, slot))
}

spec fn cost_of(memories: [Memory], slot: Slot) -> Int {
  if slot.zone < memories.size { Int(slot.needs.accesses) * memories[slot.zone].cycles } else { 0 }
}

// Whether the blocks are the same, and each has either stayed where it was, or is movable and is
// now in the open part of a zone.
internal spec fn only_moved(before: Layout, after: Layout) -> Bool {
  after.memories == before.memories
    and after.slots.size == before.slots.size
    and every id, slot in after.slots {
      was = before.slots[id]
      slot.generation == was.generation
        and slot.needs == was.needs
        and ((slot.zone == was.zone and slot.start == was.start)
          or (slot.needs.is_movable
            and slot.zone < after.memories.size
            and slot.start + slot.needs.size <= after.memories[slot.zone].reserve_start))
    }
}

internal spec fn keeps_contents(
  before: Layout,
  old_region: [u8],
  after: Layout,
  region: [u8],
) -> Bool {
  after.slots.size == before.slots.size and every id, was in before.slots {
    every at in 0..was.needs.size {
      region.get(after.slots[id].start + at) == old_region.get(was.start + at)
    }
  }
}

// The cycles that a block's accesses save in another zone, less a read and a write for each four
// bytes that are copied.
internal spec fn net_saving(needs: Needs, from: Memory, to: Memory) -> Int {
  Int(needs.accesses) * (Int(from.cycles) - to.cycles)
    - (Int(needs.size) + 3) / 4 * (Int(from.cycles) + to.cycles)
}

// A read and a write for each four bytes.
internal spec fn copy_cycles(memories: [Memory], move: Move) -> Int {
  claim move.to.size < 0 or result >= 0

  from = memories.get(move.from.zone) else return 0
  to = memories.get(move.to.zone) else return 0
  (move.to.size + 3) / 4 * (Int(from.cycles) + to.cycles)
}

// Whether a move takes a movable block to a place that it may have in another zone's open part, and
// gives the exact saving.
internal spec fn is_lawful(move: Move, layout: Layout) -> Bool {
  layout.slot_of(move.block) is some(slot)
    and layout.memories.get(move.from.zone) is some(from)
    and layout.memories.get(move.to.zone) is some(to)
    and slot.needs.is_movable
    and move.to.zone != move.from.zone
    and move.to.size == slot.needs.size
    and is_allowed(layout.memories, move.to.zone, move.to.start, slot.needs)
    and move.to.start + move.to.size <= to.reserve_start
    and move.saving == net_saving(slot.needs, from, to)
}

// Whether a block still has each preferred ability that it had before the move.
internal spec fn keeps_preferences(move: Move, layout: Layout) -> Bool {
  layout.slot_of(move.block)?.needs.preferred is some(preferred)
    and layout.memories.get(move.from.zone)?.abilities is some(from)
    and layout.memories.get(move.to.zone)?.abilities is some(to)
    and (to.is_fast or not (preferred.is_fast and from.is_fast))
    and (to.is_device or not (preferred.is_device and from.is_device))
}

// Where the moves take a slot's block, or none if one of them starts from where it isn't.
internal spec fn place_after(moves: [Move], id: Int, first: Location) -> Location? {
  last = moves.last() else return first
  at = place_after(moves[..moves.size - 1], id, first)
  if last.block.slot != id { at } else if at == last.from { last.to } else { none }
}

// Whether these lawful moves, in this order, are all that has happened to the blocks.
internal spec fn accounts_for(moves: [Move], before: Layout, after: Layout) -> Bool {
  opaque
  only_moved(before, after)
    and (every move in moves { is_lawful(move, before) })
    and (every id, slot in after.slots {
      place_after(moves, id, before.slots[id].location()) == slot.location()
    })
    and total_cost(before) - total_cost(after)
      == moves.sum(move => move.saving) + moves.sum(move => copy_cycles(before.memories, move))
}
