import zoneheap { Abilities, Refusal, Request, Zone }
import ./club {
  frame, full_size_controller, heap_of, idle_at_start, in_brief, movable,
  reserved_camera_controller, small_heap_of, starts_of, two_zone_controller,
}

const large_frame = Request { ..frame, size: 12_000 }

fn preferring(preferred: Abilities, size: Int) -> Request { Request { ..movable(size), preferred } }

fn fast(size: Int) -> Request { Request { size, required: :fast } }

test "nothing moves for a request that has room, even in a reserve or without its preference" {
  var heap = full_size_controller()
  for size in [2000, 1000, 1000] { _ = heap.allocate(preferring(:device, size)) }
  expect heap.make_room(frame).is_empty()
  expect heap.make_room(preferring(:device, 1000)).is_empty()
}

test "just the blocks that are in a large frame's way are pushed out" {
  var heap = full_size_controller()
  blocks = [2000, 1000, 1000].map(size => heap.allocate(preferring(:device, size)))
  expect starts_of(heap, blocks) == [2048, 4048, 5048]
  if edit heap.bytes(blocks[2]) is some(bytes) { bytes[995..].copy_from("robot") }

  expect in_brief(heap.make_room(large_frame))
    == [(blocks[1], 16_384, -4000), (blocks[2], 17_384, -4000)]
  expect heap.bytes(blocks[2])?.last_items(5) == "robot".bytes
  placed = heap.allocate(large_frame)
  expect starts_of(heap, [placed]) == [4096]
}

test "a block that isn't movable keeps a large frame out" {
  var heap = full_size_controller()
  requests = [
    preferring(:device, 2000),
    preferring(:device, 1000),
    Request { size: 1000, preferred: :device },
  ]
  blocks = requests.map(request => heap.allocate(request))
  expect heap.make_room(large_frame) fails Refusal { reason: :full(10_336), .. }
  expect starts_of(heap, blocks) == [2048, 4048, 5048]
}

test "no block of a group moves unless they all find room" {
  var heap = two_zone_controller()
  blocks = [preferring(:fast, 40), preferring(:fast, 40), Request { size: 130 }].map(
    it => heap.allocate(it)
  )
  expect heap.make_room(fast(100)) fails Refusal { reason: :full(20), .. }
  expect starts_of(heap, blocks) == [0, 40, 100]
}

test "a group can take the last byte of another zone" {
  var heap = two_zone_controller()
  blocks = [preferring(:fast, 40), preferring(:fast, 40), Request { size: 120 }].map(
    it => heap.allocate(it)
  )
  expect in_brief(heap.make_room(fast(100))) == [(blocks[0], 220, -100), (blocks[1], 260, -100)]
}

test "a group leaves in order of address, and no other packing is tried" {
  empty = small_heap_of([
    Zone { start: 0, size: 50, abilities: :fast, cycles: 1 },
    Zone { start: 100, size: 30, cycles: 9 },
    Zone { start: 200, size: 20, cycles: 10 },
  ])

  var heap = copy empty
  small_first = [20, 30].map(size => heap.allocate(preferring(:fast, size)))
  expect starts_of(heap, small_first) == [0, 20]
  expect heap.make_room(fast(50)) fails Refusal { reason: :full(0), .. }
  expect starts_of(heap, small_first) == [0, 20]

  heap = empty
  large_first = [30, 20].map(size => heap.allocate(preferring(:fast, size)))
  expect in_brief(heap.make_room(fast(50)))
    == [(large_first[0], 100, -80), (large_first[1], 200, -55)]
}

test "the group that costs least is pushed out" {
  var heap = two_zone_controller()
  blocks = [300, 200, 100].map(accesses => heap.allocate(movable(32, u32(accesses))))
  _ = heap.promote()
  expect starts_of(heap, blocks) == [0, 32, 64]
  expect in_brief(heap.make_room(fast(32))) == [(blocks[2], 100, -880)]
}

test "a granted preference counts for more than cycles" {
  var heap = two_zone_controller()
  requests = [movable(32, 300), movable(32, 200), Request { ..movable(32, 100), preferred: :fast }]
  blocks = requests.map(request => heap.allocate(request))
  _ = heap.promote()
  expect starts_of(heap, blocks) == [32, 64, 0]
  expect in_brief(heap.make_room(fast(32))) == [(blocks[1], 100, -1680)]
}

test "no block is pushed into a reserve to make room" {
  var heap = reserved_camera_controller()
  blocks = [idle_at_start(edit heap, 100, 1000), heap.allocate(movable(100, 1000))]
  expect heap.make_room(fast(100)) fails Refusal { reason: :full(0), .. }
  expect starts_of(heap, blocks) == [0, 200]
}

test "of equal groups, the lowest goes, in whatever order the zones were described" {
  low = Zone { start: 0, size: 20, abilities: :fast, cycles: 1 }
  high = Zone { ..low, start: 20 }
  slow = Zone { start: 40, size: 100, cycles: 9 }
  zones: List<Zone> = each([low, high, slow], [high, low, slow])
  var heap = heap_of(zones)
  for _ in 0..4 { _ = heap.allocate(preferring(:fast, 10)) }
  expect heap.make_room(fast(10)).map(move => move.from.start) == [0]
}

test "a block that isn't in the way stays, even if its move would save cycles" {
  var heap = two_zone_controller()
  requests = [movable(8, 1000), Request { size: 1 }, movable(8, 1000), movable(83)]
  blocks = requests.map(request => heap.allocate(request))
  expect in_brief(heap.make_room(Request { size: 150 })) == [(blocks[3], 0, -210)]
}

test "a block leaves a reserve only for an open part that has what it requires" {
  other = each(Abilities.fast, :device)
  var heap = heap_of([
    Zone { start: 0, size: 100, abilities: :fast, cycles: 1, reserve: 100 },
    Zone { start: 100, size: 50, abilities: other, cycles: 2 },
  ])

  filler = heap.allocate(Request { size: 50 })
  block = heap.allocate(Request { ..movable(40), required: :fast })
  expect heap.free(filler) and starts_of(heap, [block]) == [0]
  if other == :fast {
    expect in_brief(heap.make_room(fast(100))) == [(block, 100, -30)]
  } else {
    expect heap.make_room(fast(100)) fails Refusal { reason: :full(60), .. }
  }
}

test "a block that lies across a reserve's start is pushed out like any other" {
  var heap = small_heap_of([
    Zone { start: 0, size: 100, abilities: :fast, cycles: 1, reserve: 50 },
    Zone { start: 100, size: 70, abilities: :fast, cycles: 2 },
    Zone { start: 200, size: 100, cycles: 9 },
  ])

  filler = heap.allocate(fast(70))
  across = heap.allocate(Request { ..fast(70), is_movable: true })
  expect starts_of(heap, [filler, across]) == [100, 0] and heap.free(filler)
  expect in_brief(heap.make_room(fast(100))) == [(across, 100, -54)]
  whole = heap.allocate(fast(100))
  expect starts_of(heap, [whole]) == [0]
}

test "a request that could never be placed gets its usual refusal" {
  var heap = two_zone_controller()
  _ = heap.allocate(preferring(:fast, 40))
  expect heap.make_room(fast(0)) fails Refusal { reason: :bad_size, .. }
  expect heap.make_room(Request { size: 1, alignment: 3 }) fails Refusal {
    reason: :bad_alignment,
    ..,
  }

  expect heap.make_room(large_frame) fails Refusal { reason: :no_zone_has(:device), .. }
  expect heap.make_room(fast(each(101, 1 << 40))) fails Refusal { reason: :too_large(100), .. }
}
