// The small controller that most of the examples use.
import zoneheap { Block, Request, Zone, ZoneHeap }

pub const fast_zone = 0
pub const camera_zone = 1
pub const slow_zone = 2

pub fn heap_of(zones: [Zone]) -> ZoneHeap {
  ZoneHeap.new(List.filled(2000, u8(0)), zones) catch e { panic("{e}") }
}

pub fn controller() -> ZoneHeap {
  heap_of([
    Zone { start: 0, size: 100, abilities: :fast, cycles: 1, reserve: 40 },
    Zone { start: 100, size: 300, abilities: :device, cycles: 4, reserve: 200 },
    Zone { start: 400, size: 1000, cycles: 10 },
  ])
}

pub fn zone_of(heap: ZoneHeap, block: Block) -> Int? { heap.locate(block)?.zone }

// Allocates a block, and returns the zone that it went in.
pub fn place(edit heap: ZoneHeap, request: Request) -> Int? {
  block = heap.allocate(request)
  zone_of(heap, block)
}
