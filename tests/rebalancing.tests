import zoneheap { Refusal, Request, Zone }
import ./club {
  full_size_controller, heap_of, idle_at_start, in_brief, movable, reserved_camera_controller,
  small_heap_of, starts_of, two_zone_controller,
}

test "a busy block takes the place of one that has gone idle" {
  var heap = full_size_controller()
  idle = idle_at_start(edit heap, 1024, 50_000)
  busy = heap.allocate(movable(1024, 40_000))
  expect starts_of(heap, [busy]) == [16_384] and heap.estimated_cost() == 480_000

  var only_promoted = copy heap
  expect in_brief(only_promoted.promote()) == [(busy, 2048, 315_904)]

  expect in_brief(heap.rebalance()) == [(idle, 17_408, -3328), (busy, 0, 436_672)]
  expect heap.estimated_cost() == 40_000
  expect heap.rebalance().is_empty()
}

test "an exchange that only breaks even isn't made" {
  var heap = two_zone_controller()
  idle = idle_at_start(edit heap, 96, 1000)
  busy = heap.allocate(movable(96, 60))
  expect heap.rebalance().is_empty() and starts_of(heap, [idle, busy]) == [0, 100]
  expect heap.set_accesses(busy, 61)
  expect in_brief(heap.rebalance()) == [(idle, 196, -240), (busy, 0, 248)]
}

test "a block that's pushed out may then be promoted to another zone" {
  var heap = full_size_controller()
  small = heap.allocate(movable(4, 1000))
  _ = heap.promote()
  large = heap.allocate(movable(1024, 200_000))
  expect starts_of(heap, [small, large]) == [0, 16_384]
  if edit heap.bytes(small) is some(bytes) { bytes.copy_from("gear") }

  expect in_brief(heap.rebalance())
    == [(small, 17_408, -11_013), (large, 0, 2_196_672), (small, 2048, 7984)]
  expect heap.estimated_cost() == 204_000 and heap.bytes(small) == "gear".bytes
}

test "rebalancing leaves a block its preference, which only a requirement outranks" {
  var heap = full_size_controller()
  choosy = heap.allocate(Request { ..movable(1024), preferred: :fast })
  busy = heap.allocate(movable(1024, 40_000))
  expect starts_of(heap, [choosy, busy]) == [0, 16_384]
  expect in_brief(heap.rebalance()) == [(busy, 2048, 315_904)]

  request = Request { size: 1500, required: :fast }
  expect heap.allocate(request) fails Refusal { reason: :full(1024), .. }
  expect in_brief(heap.make_room(request)) == [(choosy, 16_384, -3328)]
  demanding = heap.allocate(request)
  expect starts_of(heap, [demanding]) == [0]
}

test "a block with a preference is pushed out if it keeps it" {
  var heap = heap_of([
    Zone { start: 0, size: 100, abilities: :fast, cycles: 1 },
    Zone { start: 100, size: 40, abilities: :fast, cycles: 2 },
    Zone { start: 200, size: 200, cycles: 9 },
  ])

  choosy = heap.allocate(Request { ..movable(40), preferred: :fast })
  busy = heap.allocate(movable(100, 1000))
  expect in_brief(heap.rebalance()) == [(choosy, 100, -30), (busy, 0, 7750)]
}

test "a block that prefers both abilities doesn't trade one for the other" {
  var heap = small_heap_of([
    Zone { start: 0, size: 100, abilities: :fast, cycles: 1 },
    Zone { start: 100, size: 100, abilities: :device, cycles: 4 },
    Zone { start: 200, size: 100, cycles: 9 },
  ])

  filler = heap.allocate(Request { size: 100, required: :fast })
  choosy = heap.allocate(Request { ..movable(40, 1000), preferred: :fast_and_device })
  expect starts_of(heap, [filler, choosy]) == [0, 100] and heap.free(filler)
  expect heap.promote().is_empty() and heap.rebalance().is_empty()
  expect heap.estimated_cost() == 4000
}

test "a pushed block isn't steered to a zone that would keep its preference" {
  var heap = small_heap_of([
    Zone { start: 0, size: 40, abilities: :fast, cycles: 1 },
    Zone { start: 40, size: 40, abilities: :device, cycles: 2 },
    Zone { start: 80, size: 40, abilities: :fast, cycles: 3 },
    Zone { start: 200, size: 100, cycles: 9 },
  ])

  choosy = heap.allocate(Request { ..movable(40), preferred: :fast_and_device })
  busy = heap.allocate(movable(40, 1000))
  expect starts_of(heap, [choosy, busy]) == [0, 200]

  // It would go to the device zone, so it can leave only once the busy block has filled that.
  expect in_brief(heap.rebalance()) == [(busy, 40, 6890), (choosy, 80, -40), (busy, 0, 970)]
  expect heap.estimated_cost() == 1000
}

test "rebalancing pushes no block into a reserve" {
  var heap = reserved_camera_controller()
  blocks = [idle_at_start(edit heap, 100, 1000), heap.allocate(movable(100, 1000))]
  expect heap.rebalance().is_empty() and starts_of(heap, blocks) == [0, 200]
}

test "the room that one round leaves is used in the next" {
  var heap = heap_of([
    Zone { start: 0, size: 80, abilities: :fast, cycles: 1 },
    Zone { start: 100, size: 40, abilities: :device, cycles: 4 },
    Zone { start: 200, size: 80, cycles: 9 },
  ])

  idle = idle_at_start(edit heap, 80, 1000)
  busy = heap.allocate(movable(40, 1000))
  expect in_brief(heap.rebalance()) == [(busy, 100, 4870), (idle, 200, -200), (busy, 0, 2950)]
}

test "part of a group that couldn't leave may still make room for a smaller block" {
  var heap = heap_of([
    Zone { start: 0, size: 64, abilities: :fast, cycles: 1 },
    Zone { start: 100, size: 130, cycles: 9 },
    Zone { start: 300, size: 25, cycles: 10 },
  ])

  idle = List.filled_by(2, _ => heap.allocate(movable(30, 20)))
  _ = heap.promote()
  _ = heap.allocate(Request { size: 4, required: :fast })
  _ = heap.allocate(movable(60, 9000))
  smaller = heap.allocate(movable(30, 1000))
  expect in_brief(heap.rebalance()).first_items(2) == [(idle[0], 190, -240), (smaller, 0, 7920)]
}

test "an exchange is counted exactly at the largest numbers" {
  most: u32 = 0xffff_ffff
  var heap = heap_of([
    Zone { start: 0, size: 4, abilities: :fast, cycles: 0 },
    Zone { start: 4, size: 8, cycles: most },
  ])

  resident = heap.allocate(movable(4, most - 2))
  _ = heap.promote()
  _ = heap.allocate(movable(4, most))
  expect heap.rebalance().is_empty()
  expect heap.set_accesses(resident, most - 3)
  expect heap.rebalance().sum(move => move.saving) == most
}
