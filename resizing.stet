// Changes a block's size where it is.
import ./layout { Block, Layout, Slot }
import ./zones { Memory }

// Why a block wasn't resized. The first of these that applies is given.
pub type ResizeError =
  // The block has been freed.
  | freed
  // The size is less than 1.
  | bad_size
  // There's no room for that size. This is the largest that the block could be resized to now.
  | no_room(Int)

ResizeError is Shown {
  fn text(self) -> Text {
    why = match self {
      :freed => "it has been freed"
      :bad_size => "it needs at least 1 byte"
      :no_room(largest) => "it has room for only {largest.with_noun("byte", "bytes")} where it is"
    }

    "can't resize the block: {why}"
  }
}

// The address that a block can grow up to. A reserve's bytes may be free, but not for every block.
internal fn limit_of(slot: Slot, memory: Memory) -> u32 {
  is_in_reserve = slot.end() > memory.reserve_start
  if is_in_reserve or memory.lets_grow_into_reserve(slot.needs.required) {
    slot.gap_end
  } else {
    min(slot.gap_end, memory.reserve_start)
  }
}

internal fn resize(edit layout: Layout, block: Block, size: Int) fails ResizeError {
  slot = layout.slot_of(block) else fail :freed
  if size < 1 { fail :bad_size }

  largest = Int(limit_of(slot, layout.memories[slot.zone]) - slot.start)
  if size > largest { fail :no_room(largest) }

  // Listing the same gap again could change where the next block goes.
  if size != slot.needs.size { layout.set_size(block.slot, u32(size)) }
}
