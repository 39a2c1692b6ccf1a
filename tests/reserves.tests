// Where a demanding block goes in a reserve, and what a reserve is sure to hold.
import zoneheap { FreeBytes, Request, ZoneHeap }
import ./club { camera_zone, full_size_controller }

const frame = Request { size: 9600, required: :device, alignment: 64 }

// Its camera's reserve starts at 6,784, as the README's does.
fn two_frame_controller() -> ZoneHeap { full_size_controller(camera_size: 23_936, reserve: 19_200) }

// Allocates a block, and returns its address.
fn address_for(edit heap: ZoneHeap, request: Request) -> Int? {
  block = heap.allocate(request)
  heap.locate(block)?.start
}

fn heap_with_second_frame_only() -> ZoneHeap {
  var heap = two_frame_controller()
  first = heap.allocate(frame)
  _ = heap.allocate(frame)
  expect heap.free(first)
  heap
}

test "two frames fill a reserve that's made for two" {
  var heap = two_frame_controller()
  expect address_for(edit heap, frame) == 6784
  expect address_for(edit heap, frame) == 16_384
}

test "a block that only prefers the camera's memory doesn't keep a frame out" {
  var heap = heap_with_second_frame_only()
  expect address_for(edit heap, Request { size: 64, preferred: :device }) == 2048
  expect address_for(edit heap, frame) == 6784
  expect heap.free_bytes()[camera_zone] == FreeBytes { open: 4672, reserved: 0 }
}

test "a block that's promoted to the camera's memory doesn't keep a frame out" {
  var heap = heap_with_second_frame_only()
  expect address_for(edit heap, Request { size: 2048, accesses: 50_000, is_movable: true })
    == 25_984
  expect heap.promote().map(move => (move.to.start, move.saving)) == [(2048, 391_808)]
  expect address_for(edit heap, frame) == 6784
}
