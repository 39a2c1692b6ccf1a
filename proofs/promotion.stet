// Why one pass over the zones moves each block at most once, and leaves none behind.
part of promotion

// A block that has already moved is in a zone that's no dearer than this move's, so it isn't the
// one that moves now.
proof fn one_more_move(moves: [Move], move: Move, first: Layout, before: Layout, after: Layout) {
  require lists_the_moves(moves, first, before), is_made(move, before, after)
  require only_moved(first, before), only_moved(before, after)
  require every id, slot in after.slots {
    id == move.block.slot or slot.location() == before.slots[id].location()
  }

  require every earlier in moves {
    first.memories.get(earlier.to.zone) is some(memory)
      and memory.cycles <= first.memories[move.to.zone].cycles
  }

  claim lists_the_moves(moves + [move], first, after)

  prove every earlier in moves { earlier.block.slot != move.block.slot }
  prove every earlier in moves { is_made(earlier, first, after) }
  prove is_made(move, first, after)
}

// A move frees room only in a dearer zone, and a block that would gain by a second move would have
// gained by going straight there. So no zone that has had its turn needs another.
proof fn move_makes_no_chances(move: Move, before: Layout, after: Layout) {
  require is_made(move, before, after), only_moved(before, after)
  require every id, slot in after.slots {
    id == move.block.slot or slot.location() == before.slots[id].location()
  }

  claim not could_move(after, move.block.slot, move.to.zone)
  claim every zone, memory in before.memories {
    every id in 0..before.slots.size {
      if memory.cycles <= before.memories[move.to.zone].cycles and could_move(after, id, zone) {
        could_move(before, id, zone)
      }
    }
  }

  was = before.slots[move.block.slot]
  from = before.memories[was.zone]
  to = before.memories[move.to.zone]

  // If a second move would pay, so would have going straight there.
  prove every memory in before.memories {
    if would_gain(was.needs, to, memory) { would_gain(was.needs, from, memory) }
  }

  prove every zone in 0..before.memories.size {
    every slot in before.slots {
      every start: Int {
        if zone != was.zone and after.has_room_at(zone, :open_part, slot.needs, start) {
          before.has_room_at(zone, :open_part, slot.needs, start)
        }
      }
    }
  }
}

// Where a block has no room, nor has a larger one of the same alignment.
proof fn larger_blocks_miss_too(layout: Layout, zone: Int, needs: Needs) {
  require not layout.has_room(zone, :open_part, needs)
  claim every id, slot in layout.slots {
    if slot.needs.alignment_bits == needs.alignment_bits and slot.needs.size >= needs.size {
      not could_move(layout, id, zone)
    }
  }
}
