import zoneheap { Block, FreeBytes, Location, Move, Request, Zone }
import ./club { camera_zone, controller, fast_zone, heap_of, movable, slow_zone, zone_of }

test "a busy block moves to fast memory with its contents" {
  var heap = controller()
  block = heap.allocate(movable(5, 100))
  if edit heap.bytes(block) is some(bytes) { bytes.copy_from("robot") }
  expect heap.estimated_cost() == 1000

  // Its accesses take 900 fewer cycles, and copying two words takes 22.
  from = Location { zone: slow_zone, start: 400, size: 5 }
  to = Location { zone: fast_zone, start: 0, size: 5 }
  expect heap.promote() == [Move { block, from, to, saving: 878 }]
  expect heap.locate(block) == to and heap.bytes(block) == "robot".bytes
  expect heap.estimated_cost() == 100
  expect heap.free_bytes()[slow_zone].open == 1000
}

test "a move that only breaks even isn't made" {
  var heap = controller()

  // Nine words take 99 cycles to copy, and each access saves 9.
  block = heap.allocate(movable(36, 11))
  expect heap.promote().is_empty()
  expect heap.set_accesses(block, 12)
  expect heap.promote().map(move => move.saving) == [9]
}

test "a block stays if it isn't movable, or would lose an ability that it asked for" {
  var heap = controller()
  _ = heap.allocate(Request { ..movable(4, 1000), is_movable: false })
  _ = heap.allocate(Request { ..movable(4, 1000), required: :device })
  _ = heap.allocate(Request { ..movable(4, 1000), preferred: :device })
  expect heap.promote().is_empty()
}

test "the blocks that gain most for each byte get the fast memory, and nobody gets its reserve" {
  var heap = controller()
  large = heap.allocate(movable(60, 1500))
  small = List.filled_by(2, _ => heap.allocate(movable(30, 1000)))
  late = heap.allocate(movable(41, 500))
  expect heap.promote().map(move => move.block) == small + [large]
  expect small.all(block => zone_of(heap, block) == fast_zone)
  expect zone_of(heap, large) == camera_zone and zone_of(heap, late) == slow_zone
  expect heap.free_bytes()[fast_zone] == FreeBytes { open: 0, reserved: 40 }
}

test "a block takes the room that another has just left" {
  var heap = controller()
  waiting = heap.allocate(movable(100, 1000))
  filler = heap.allocate(Request { size: 900 })
  leaving = heap.allocate(movable(50, 1000))
  expect zone_of(heap, leaving) == camera_zone
  expect heap.promote().map(move => (move.block, move.to.zone))
    == [(leaving, fast_zone), (waiting, camera_zone)]

  expect heap.free(filler) and not heap.set_accesses(filler, 1)
}

test "a block keeps its alignment when it moves" {
  var heap = controller()
  _ = heap.allocate(Request { size: 1, required: :fast })
  block = heap.allocate(Request { ..movable(4, 1000), alignment: 32 })
  expect heap.promote().size == 1 and heap.locate(block)?.start == 32
}

test "costs are exact at the largest numbers" {
  most: u32 = 0xffff_ffff
  var heap = heap_of([
    Zone { start: 0, size: 8, abilities: :fast, cycles: 0 },
    Zone { start: 8, size: 8, cycles: most },
  ])

  for _ in 0..2 { _ = heap.allocate(movable(4, most)) }
  expect heap.estimated_cost() == i128(most) * most * 2
  expect heap.promote().size == 2 and heap.estimated_cost() == 0
}

test "a driver can keep its addresses by block, and mend them from the moves" {
  var heap = controller(), addresses = Map<Block, Int>()
  blocks = [heap.allocate(movable(8, 0)), heap.allocate(movable(8, 1000))]
  for block in blocks {
    addresses[block] = heap.locate(block)?.start else panic("it's allocated")
  }

  for move in heap.promote() { addresses[move.block] = move.to.start }
  expect blocks.map(block => addresses[block]) == [400, 0]
}

test "of two zones that cost the same, a block is promoted to the less scarce one" {
  both = Zone { start: 0, size: 100, abilities: :fast_and_device, cycles: 1 }
  fast = Zone { start: 100, size: 100, abilities: :fast, cycles: 1 }
  slow = Zone { start: 200, size: 1000, cycles: 10 }
  zones: List<Zone> = each([both, fast, slow], [fast, both, slow])
  var heap = heap_of(zones)
  _ = heap.allocate(movable(50, 1000))
  expect heap.promote().map(move => move.to.start) == [100]

  frame = heap.allocate(Request { size: 100, required: :device })
  expect heap.locate(frame)?.start == 0
}
