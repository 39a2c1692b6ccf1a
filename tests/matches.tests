// Takes one controller through nearly every call, as a club would between its matches.
import zoneheap { Request }
import ./club { frame, full_size_controller, movable }

test "a route is promoted, gives way to busier blocks, and then grows" {
  var heap = full_size_controller()
  picture = heap.allocate(frame)
  route = heap.allocate(movable(512, 8000))
  if edit heap.bytes(route) is some(bytes) { bytes[0] = 7 }
  expect heap.promote().map(move => move.saving) == [86_336]

  expect heap.free(picture)

  expect heap.set_accesses(route, 0)
  _ = heap.allocate(movable(1024, 40_000))
  expect heap.rebalance().map(move => (move.from.start, move.to.start))
    == [(0, 17_408), (16_384, 0)]

  filter = Request { size: 1500, required: :fast }
  expect heap.make_room(filter).map(move => (move.from.start, move.to.start)) == [(0, 16_384)]
  expect heap.allocate(filter) succeeds

  heap.resize(route, 640)
  expect heap.resize(route, 50_000) fails :no_room(48_128)
  expect heap.bytes(route)?.first() == 7
}
