import bytes
import zoneheap { Request, Zone, ZoneHeap }
import ./club { controller }

test "a large zone needs hardly more bookkeeping than a small one" {
  size = each(1 << 10, 1 << 24)
  heap = ZoneHeap.new(List.filled(size, u8(0)), [Zone { start: 0, size, cycles: 10 }])
  expect heap.bookkeeping_bytes() <= 1024
}

test "a block needs at most 50 bytes of bookkeeping, counting spare capacity" {
  var heap = controller()
  empty = heap.bookkeeping_bytes()
  for count in 1..=1000 {
    _ = heap.allocate(Request { size: 1 })
    expect 44 * count <= heap.bookkeeping_bytes() - empty <= 50 * count + 400
  }
}

test "a steady turnover of blocks needs no more bookkeeping" {
  var heap = controller()
  expect heap.free(heap.allocate(Request { size: 1 }))
  before = heap.bookkeeping_bytes()
  for size in 1..=1000 { expect heap.free(heap.allocate(Request { size })) }
  expect heap.bookkeeping_bytes() == before
}

// The tests above believe `bookkeeping_bytes`, so they'd miss a table that it doesn't count.
test "the heap really takes 44 bytes for a block, and under 1 KB for a small zone" {
  zones = List.filled_by(each(1, 256), at => Zone { start: at * 1024, size: 1024, cycles: 10 })
  region = List.filled(1 << 18, u8(0))
  var heap = ZoneHeap.new(region, zones)
  count = zones.size * each(0, 200)
  for _ in 0..count { _ = heap.allocate(Request { size: 1 }) }

  // `memory_size` leaves out spare capacity, and rounds a large list up to whole pages.
  real = (bytes.memory_size(heap) else panic("it can be measured")) - region.size
  expect real <= 44 * count + 1024 * zones.size + 16_384
}
