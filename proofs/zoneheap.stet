// Translates between the caller's words, in `may_place`, and those of the search.
part of zoneheap

proof fn places_are_room(heap: ZoneHeap, request: Request, needs: Needs) {
  require request.is_kept_as(needs)
  claim every zone, memory in heap.layout.memories {
    every start: Int {
      if heap.may_place(request, zone, start) {
        if start + request.size <= memory.reserve_start {
          has_open_room(heap.layout, zone, needs)
        } else {
          has_reserve_room(heap.layout, zone, needs)
        }
      }
    }
  }
}

proof fn spot_is_a_place(heap: ZoneHeap, request: Request, needs: Needs, spot: Spot) {
  require request.is_kept_as(needs), heap.layout.is_spot_for(spot, needs)
  require is_allowed(heap.layout.memories, spot.zone, spot.start, needs)
  claim heap.may_place(request, spot.zone, spot.start)

  prove heap.layout.is_free(spot.start, needs.size)
}

proof fn room_is_a_place(heap: ZoneHeap, request: Request, needs: Needs) {
  require request.is_kept_as(needs), needs.size > 0
  require any zone in 0..heap.layout.memories.size {
    has_open_room(heap.layout, zone, needs) or has_reserve_room(heap.layout, zone, needs)
  }

  claim heap.has_place_for(request)
}

proof fn sizes_end_at_the_gap(heap: ZoneHeap, block: Block) {
  claim if heap.layout.slot_of(block) is some(slot) {
    limit = resizing.limit_of(slot, heap.layout.memories[slot.zone])
    every size: Int {
      heap.may_resize(block, size) == (1 <= size <= limit - slot.start)
    }
  }
}
