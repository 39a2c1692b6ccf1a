// Rules that compare calls which change a heap.
import ./zoneheap { Abilities, Block, Location, Request, ZoneHeap }

// Whatever a request takes of a reserve, it would have taken with any other preference, or none. So
// no byte of a reserve is ever taken because of a preference. Nor does one cause a refusal.
pub fn preferences_have_no_say_in_reserves(
  heap: ZoneHeap,
  request: Request,
  preferred: Abilities,
) -> ProofOnly<Bool> {
  claim result

  first = place_in(heap, request)
  second = place_in(heap, Request { ..request, preferred })
  proof_only(
    match first {
      some(at) => if heap.is_in_a_reserve(at) { second == at } else { second is not none }
      none => second is none
    }
  )
}

// Allocates in a copy of the heap. Returns none if the request is refused.
fn place_in(take heap: ZoneHeap, request: Request) -> Location? {
  block = heap.allocate(request) catch _ { return none }
  heap.locate(block)
}

// Writing to a block changes that byte, and nothing of any other block.
pub fn a_write_stays_in_its_block(
  take heap: ZoneHeap,
  block: Block,
  at: Size,
  byte: u8,
) -> ProofOnly<Bool> {
  claim never panics
  claim terminates
  claim result

  spec before = heap
  var is_written = false
  if edit heap.bytes(block) is some(bytes) and at < bytes.size {
    bytes[at] = byte
    is_written = true
  }

  proof_only(
    (if is_written { heap.bytes(block)?.get(at) == byte } else { true }) and every other: Block {
      heap.locate(other) == before.locate(other)
        and (other == block or heap.bytes(other) == before.bytes(other))
    }
  )
}
