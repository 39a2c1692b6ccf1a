// The small controller that most of the examples use.
import zoneheap { Block, Move, Request, Zone, ZoneHeap }

pub const fast_zone = 0
pub const camera_zone = 1
pub const slow_zone = 2

// It exactly fills the camera's reserve in the README's controller.
pub const frame = Request { size: 9600, required: :device, alignment: 64 }

pub fn heap_of(zones: [Zone]) -> ZoneHeap {
  ZoneHeap.new(List.filled(2000, u8(0)), zones) catch e { panic("{e}") }
}

// A heap in a region of 300 bytes.
pub fn small_heap_of(zones: [Zone]) -> ZoneHeap { ZoneHeap.new(List.filled(300, u8(0)), zones) }

pub fn controller() -> ZoneHeap {
  heap_of([
    Zone { start: 0, size: 100, abilities: :fast, cycles: 1, reserve: 40 },
    Zone { start: 100, size: 300, abilities: :device, cycles: 4, reserve: 200 },
    Zone { start: 400, size: 1000, cycles: 10 },
  ])
}

// The README's controller, or one like it with another zone for the camera.
pub fn full_size_controller(camera_size: Int = 14_336, reserve: Int = 9600) -> ZoneHeap {
  slow_start = 2048 + camera_size
  ZoneHeap.new(List.filled(65_536, u8(0)), [
    Zone { start: 0, size: 2048, abilities: :fast, cycles: 1, reserve: 1024 },
    Zone { start: 2048, size: camera_size, abilities: :device, cycles: 4, reserve },
    Zone { start: slow_start, size: 65_536 - slow_start, cycles: 12 },
  ])
}

// A controller with no camera and no reserve.
pub fn two_zone_controller() -> ZoneHeap {
  ZoneHeap.new(List.filled(300, u8(0)), [
    Zone { start: 0, size: 100, abilities: :fast, cycles: 1 },
    Zone { start: 100, size: 200, cycles: 9 },
  ])
}

// A controller whose camera's zone is all reserve.
pub fn reserved_camera_controller() -> ZoneHeap {
  ZoneHeap.new(List.filled(300, u8(0)), [
    Zone { start: 0, size: 100, abilities: :fast, cycles: 1 },
    Zone { start: 100, size: 100, abilities: :device, cycles: 4, reserve: 100 },
    Zone { start: 200, size: 100, cycles: 9 },
  ])
}

pub fn movable(size: Int, accesses: u32 = 0) -> Request {
  Request { size, accesses, is_movable: true }
}

pub fn starts_of(heap: ZoneHeap, blocks: [Block]) -> List<Int> {
  blocks.filter_map(block => heap.locate(block)?.start)
}

// Each move's block, its new address and its saving.
pub fn in_brief(moves: [Move]) -> List<(Block, Int, i128)> {
  moves.map(move => (move.block, move.to.start, move.saving))
}

// Allocates a block that's promoted to address 0, and then goes idle.
pub fn idle_at_start(edit heap: ZoneHeap, size: Int, accesses: u32) -> Block {
  block = heap.allocate(movable(size, accesses))
  expect heap.promote().map(move => move.to.start) == [0]
  expect heap.set_accesses(block, 0)
  block
}

pub fn zone_of(heap: ZoneHeap, block: Block) -> Int? { heap.locate(block)?.zone }

// Allocates a block, and returns the zone that it went in.
pub fn place(edit heap: ZoneHeap, request: Request) -> Int? {
  block = heap.allocate(request)
  zone_of(heap, block)
}

// Allocates a block, and returns its address.
pub fn address_for(edit heap: ZoneHeap, request: Request) -> Int? {
  block = heap.allocate(request)
  heap.locate(block)?.start
}
