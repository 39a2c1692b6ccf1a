import zoneheap { FreeBytes, Refusal, Request, Zone, ZoneHeap }
import ./club {
  camera_zone, controller, fast_zone, full_size_controller, heap_of, place, slow_zone,
}

test "a block goes where its requirements and preferences say" {
  var heap = controller()
  expect place(edit heap, Request { size: 10, required: :fast }) == fast_zone
  expect place(edit heap, Request { size: 10, required: :device, preferred: :fast }) == camera_zone
  expect place(edit heap, Request { size: 10, preferred: :fast }) == fast_zone
  expect place(edit heap, Request { size: 10, preferred: :device }) == camera_zone
  expect place(edit heap, Request { size: 10, preferred: :fast_and_device }) == fast_zone
}

test "a block that could go anywhere takes scarce memory last, and never a reserve" {
  var heap = controller()
  expect place(edit heap, Request { size: 1000, accesses: 9999 }) == slow_zone
  expect place(edit heap, Request { size: 50 }) == camera_zone
  expect place(edit heap, Request { size: 50 }) == camera_zone
  expect place(edit heap, Request { size: 60 }) == fast_zone
  expect heap.allocate(Request { size: 1 }) fails Refusal { .. }
  expect place(edit heap, Request { size: 40, required: :fast }) == fast_zone
  expect place(edit heap, Request { size: 200, required: :device }) == camera_zone
}

test "a preference stops at the reserve" {
  var heap = controller()
  expect place(edit heap, Request { size: 61, preferred: :fast }) == slow_zone
  expect place(edit heap, Request { size: 60, preferred: :fast }) == fast_zone
  expect place(edit heap, Request { size: 1, preferred: :fast }) == slow_zone
  expect heap.free_bytes()[fast_zone] == FreeBytes { open: 0, reserved: 40 }
}

test "a demanding request's preference doesn't lead it into a reserve" {
  var heap = heap_of([
    Zone { start: 0, size: 100, abilities: :fast_and_device, cycles: 1, reserve: 100 },
    Zone { start: 100, size: 100, abilities: :device, cycles: 4, reserve: 50 },
    Zone { start: 200, size: 100, cycles: 10 },
  ])

  // The first has room outside the reserves, and the second takes the reserve that wastes least.
  request = Request { size: 50, required: :device, preferred: :fast }
  expect place(edit heap, request) == 1
  expect place(edit heap, request) == 1
  expect place(edit heap, request) == 0
}

test "a demanding request can have a whole zone" {
  var heap = controller()
  expect place(edit heap, Request { size: 300, required: :device }) == camera_zone
}

test "of two zones with the same abilities, the cheaper is used first" {
  var heap = heap_of([Zone { start: 0, size: 9, cycles: 7 }, Zone { start: 9, size: 9, cycles: 6 }])
  expect place(edit heap, Request { size: 9 }) == 1
  expect place(edit heap, Request { size: 9 }) == 0
}

test "a block's bytes can be changed in place, until it's freed" {
  var heap = controller()
  first = heap.allocate(Request { size: 3 })
  second = heap.allocate(Request { size: 2, alignment: 64 })
  if edit heap.bytes(first) is some(bytes) { bytes.copy_from("abc") }
  if edit heap.bytes(second) is some(bytes) { bytes.copy_from("de") }
  expect heap.bytes(first) == "abc".bytes and heap.bytes(second) == "de".bytes
  expect heap.locate(second)?.start == 448

  expect heap.free(first)
  expect heap.bytes(first) is none and heap.locate(first) is none
  expect not heap.free(first)
}

test "a new block holds whatever the region held there" {
  var heap = ZoneHeap.new(List.filled(300, u8(7)), [Zone { start: 100, size: 200, cycles: 9 }])
  first = heap.allocate(Request { size: 2 })
  expect heap.bytes(first) == [7, 7]
  if edit heap.bytes(first) is some(bytes) { bytes.copy_from([1, 2]) }
  expect heap.free(first)

  second = heap.allocate(Request { size: 3 })
  expect heap.locate(second)?.start == 100 and heap.bytes(second) == [1, 2, 7]
}

test "a new block never equals a freed one, even at the same address" {
  var heap = controller()
  first = heap.allocate(Request { size: 3 })
  at = heap.locate(first)
  expect heap.free(first)
  second = heap.allocate(Request { size: 3 })
  expect heap.locate(second) == at and second != first
}

// The README's zones, with the camera zone's open part full.
fn heap_with_camera_reserve(reserve: Int) -> ZoneHeap {
  var heap = full_size_controller(reserve: reserve)
  _ = heap.allocate(Request { size: 14_336 - reserve, preferred: :device })
  expect heap.free_bytes()[camera_zone] == FreeBytes { open: 0, reserved: reserve }
  heap
}

test "a reserve holds a block of its own size only if it starts at the block's alignment" {
  // It starts at 6,784, which is a multiple of 128 but not of 256.
  var heap = heap_with_camera_reserve(9600)
  frame = Request { size: 9600, required: :device, alignment: 256 }
  expect heap.allocate(frame) fails Refusal { reason: :misaligned, .. }
  fitting = each(Request { ..frame, alignment: 128 }, Request { ..frame, size: 9472 })
  expect place(edit heap, fitting) == camera_zone
}

test "a reserve that's grown back to the alignment holds the block" {
  var heap = heap_with_camera_reserve(9728)
  expect place(edit heap, Request { size: 9600, required: :device, alignment: 256 }) == camera_zone
}
