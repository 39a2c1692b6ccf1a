// Rules that compare calls which change a heap.
import ./zoneheap { Abilities, Location, Request, ZoneHeap }

// Whatever a request takes of a reserve, it would have taken with any other preference, or none. So
// no byte of a reserve is ever taken because of a preference. Nor does one cause a refusal.
pub fn preferences_have_no_say_in_reserves(
  heap: ZoneHeap,
  request: Request,
  preferred: Abilities,
) -> ProofOnly<Bool> {
  claim result

  first = place_in(heap, request)
  second = place_in(heap, Request { ..request, preferred })
  proof_only(
    match first {
      some(at) => if heap.is_in_a_reserve(at) { second == at } else { second is not none }
      none => second is none
    }
  )
}

// Allocates in a copy of the heap. Returns none if the request is refused.
fn place_in(take heap: ZoneHeap, request: Request) -> Location? {
  block = heap.allocate(request) catch _ { return none }
  heap.locate(block)
}
