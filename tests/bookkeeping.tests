import zoneheap { Request, Zone, ZoneHeap }
import ./club { controller }

test "a large zone needs hardly more bookkeeping than a small one" {
  size = each(1 << 10, 1 << 24)
  heap = ZoneHeap.new(List.filled(size, u8(0)), [Zone { start: 0, size, cycles: 10 }])
  expect heap.bookkeeping_bytes() <= 1024
}

test "a block needs at most 50 bytes of bookkeeping, counting spare capacity" {
  var heap = controller()
  empty = heap.bookkeeping_bytes()
  for count in 1..=1000 {
    _ = heap.allocate(Request { size: 1 })
    expect 44 * count <= heap.bookkeeping_bytes() - empty <= 50 * count + 400
  }
}

test "a steady turnover of blocks needs no more bookkeeping" {
  var heap = controller()
  expect heap.free(heap.allocate(Request { size: 1 }))
  before = heap.bookkeeping_bytes()
  for size in 1..=1000 { expect heap.free(heap.allocate(Request { size })) }
  expect heap.bookkeeping_bytes() == before
}
