// The small controller that most of the examples use.
import zoneheap { Block, Request, Zone, ZoneHeap }

pub const fast_zone = 0
pub const camera_zone = 1
pub const slow_zone = 2

pub fn heap_of(zones: [Zone]) -> ZoneHeap {
  ZoneHeap.new(List.filled(2000, u8(0)), zones) catch e { panic("{e}") }
}

pub fn controller() -> ZoneHeap {
  heap_of([
    Zone { start: 0, size: 100, abilities: :fast, cycles: 1, reserve: 40 },
    Zone { start: 100, size: 300, abilities: :device, cycles: 4, reserve: 200 },
    Zone { start: 400, size: 1000, cycles: 10 },
  ])
}

// The README's controller, or one like it with another zone for the camera.
pub fn full_size_controller(camera_size: Int = 14_336, reserve: Int = 9600) -> ZoneHeap {
  slow_start = 2048 + camera_size
  ZoneHeap.new(List.filled(65_536, u8(0)), [
    Zone { start: 0, size: 2048, abilities: :fast, cycles: 1, reserve: 1024 },
    Zone { start: 2048, size: camera_size, abilities: :device, cycles: 4, reserve },
    Zone { start: slow_start, size: 65_536 - slow_start, cycles: 12 },
  ])
}

pub fn zone_of(heap: ZoneHeap, block: Block) -> Int? { heap.locate(block)?.zone }

// Allocates a block, and returns the zone that it went in.
pub fn place(edit heap: ZoneHeap, request: Request) -> Int? {
  block = heap.allocate(request)
  zone_of(heap, block)
}
