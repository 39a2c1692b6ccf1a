// Rules that compare calls which change a heap.
import ./zoneheap {
  Abilities, Block, Location, Request, ZoneHeap, a_new_block_is_in_step, some_cell_is_free,
}

// Whatever a request takes of a reserve, it would have taken with any other preference, or none. So
// no byte of a reserve is ever taken because of a preference. Nor does one cause a refusal.
pub fn preferences_have_no_say_in_reserves(
  heap: ZoneHeap,
  request: Request,
  preferred: Abilities,
) -> ProofOnly<Bool> {
  claim result

  first = place_in(heap, request)
  second = place_in(heap, Request { ..request, preferred })
  proof_only(
    match first {
      some(at) => if heap.is_in_a_reserve(at) { second == at } else { second is not none }
      none => second is none
    }
  )
}

// Allocates in a copy of the heap. Returns none if the request is refused.
fn place_in(take heap: ZoneHeap, request: Request) -> Location? {
  block = heap.allocate(request) catch _ { return none }
  heap.locate(block)
}

// Writing to a block changes that byte, and nothing of any other block.
pub fn a_write_stays_in_its_block(
  take heap: ZoneHeap,
  block: Block,
  at: Size,
  byte: u8,
) -> ProofOnly<Bool> {
  claim never panics
  claim terminates
  claim result

  spec before = heap
  var is_written = false
  if edit heap.bytes(block) is some(bytes) and at < bytes.size {
    bytes[at] = byte
    is_written = true
  }

  proof_only(
    (if is_written { heap.bytes(block)?.get(at) == byte } else { true }) and every other: Block {
      heap.locate(other) == before.locate(other)
        and (other == block or heap.bytes(other) == before.bytes(other))
    }
  )
}

// A request is placed just if making room for it has succeeded.
pub fn room_that_is_made_can_be_used(take heap: ZoneHeap, request: Request) -> Bool {
  claim result

  _ = heap.make_room(request) catch _ { return place_in(heap, request) is none }
  place_in(heap, request) is not none
}

// A resized block keeps its contents, up to the smaller of its sizes, and no other block changes.
pub fn resizing_keeps_contents(take heap: ZoneHeap, block: Block, size: Int) -> ProofOnly<Bool> {
  claim result

  spec before = heap
  heap.resize(block, size) catch _ { return proof_only(identical(heap, before)) }
  proof_only(
    before.bytes(block) is some(was)
      and heap.bytes(block) is some(bytes)
      and bytes.size == size
      and (every at in 0..min(was.size, size) { bytes[at] == was[at] })
      and every other: Block {
        other == block
          or (heap.locate(other) == before.locate(other)
            and heap.bytes(other) == before.bytes(other))
      }
  )
}

// If a resize gives a largest size, then resizing to that succeeds, and to one byte more fails,
// whichever is tried first.
pub fn the_largest_size_is_exact(take heap: ZoneHeap, block: Block, size: Int) -> Bool {
  claim result

  heap.resize(block, size) catch error {
    :no_room(largest) = error else return true
    return not is_resized(edit heap, block, largest + 1)
      and is_resized(edit heap, block, largest)
      and not is_resized(edit heap, block, largest + 1)
  }

  true
}

fn is_resized(edit heap: ZoneHeap, block: Block, size: Int) -> Bool {
  heap.resize(block, size) catch _ { return false }
  true
}

// A call that changes a heap.
pub type Call =
  | allocate(Request)
  | free(Block)
  | resize(Block, Int)
  | write(Block, Size, u8)
  | set_accesses(Block, u32)
  | promote
  | rebalance
  | make_room(Request)

// Takes an empty heap in which a zone's reserve has room for `count` blocks like `kept`, and makes
// any calls at all. Then `kept` is placed, unless the zone already holds that many demanding blocks
// or was ever given one of another size or alignment, or one was resized and left in the reserve.
pub fn a_reserve_holds_its_equal_blocks(
  take heap: ZoneHeap,
  zone: Int,
  count: Int,
  kept: Request,
  calls: [Call],
) -> ProofOnly<Bool> {
  proved require heap.has_reserve_for(zone, count, kept)
  proved require every block: Block { heap.locate(block) is none }
  claim result

  spec var is_spoiled = false
  for call in calls {
    invariant is_spoiled or heap.is_in_step(zone, count, kept)

    match call {
      :allocate(request) => {
        spec before = heap
        block = heap.allocate(request) catch _ { continue }
        if heap.locate(block) is some(at) {
          spec is_spoiled = is_spoiled or before.spoils(zone, kept, request, at)
          prove if not is_spoiled { heap.is_in_step(zone, count, kept) } by {
            a_new_block_is_in_step(before, zone, count, kept, request, at)
          }
        }
      }
      :free(block) => _ = heap.free(block)
      :resize(block, size) => {
        spec before = heap
        heap.resize(block, size) catch _ { continue }
        spec is_spoiled = is_spoiled or before.is_spoiled_by_resizing(zone, block, size)
      }
      :write(block, at, byte) => {
        if edit heap.bytes(block) is some(bytes) and at < bytes.size { bytes[at] = byte }
      }
      :set_accesses(block, accesses) => _ = heap.set_accesses(block, accesses)
      :promote => _ = heap.promote()
      :rebalance => _ = heap.rebalance()
      :make_room(request) => _ = heap.make_room(request) catch _ {}
    }
  }

  proof {
    if not is_spoiled { some_cell_is_free(heap, zone, count, kept) }
  }

  spec held = heap.demanding_blocks(zone)
  is_placed = place_in(heap, kept) is not none
  proof_only(is_placed or is_spoiled or held >= count)
}
