import zoneheap { Reason, Refusal, Request, Zone, ZoneHeap }
import ./club { controller, fast_zone, heap_of, small_heap_of }

fn refusal(edit heap: ZoneHeap, request: Request) -> Refusal? {
  _ = heap.allocate(request) catch e { return e }
  none
}

fn reason(edit heap: ZoneHeap, request: Request) -> Reason? { refusal(edit heap, request)?.reason }

test "a size or an alignment that makes no sense is refused" {
  var heap = controller()
  expect reason(edit heap, Request { size: each(0, -1, Int.min_value()) }) == :bad_size
  expect reason(edit heap, Request { size: 1, alignment: each(0, -8, 12) }) == :bad_alignment
}

test "a refusal names just the ability that's missing" {
  var heap = heap_of([Zone { start: 0, size: 9, abilities: :fast, cycles: 1 }])
  request = Request { size: 1, required: each(:device, :fast_and_device) }
  expect reason(edit heap, request) == :no_zone_has(:device)
}

test "abilities that are only in different zones are refused together" {
  var heap = controller()
  request = Request { size: 1, required: :fast_and_device }
  expect reason(edit heap, request) == :no_zone_has(:fast_and_device)
}

test "a block that's too large is told the most that it could have" {
  var heap = controller()
  expect reason(edit heap, Request { size: 101, required: :fast }) == :too_large(100)
  expect reason(edit heap, Request { size: each(1001, 1 << 32, Int.max_value()) })
    == :too_large(1000)
}

test "a request that only a reserve could hold is told so" {
  var heap = controller()
  for size in [1000, 100, 60] { _ = heap.allocate(Request { size }) }
  expect reason(edit heap, Request { size: 40, preferred: :fast }) == :reserved(fast_zone)
  expect reason(edit heap, Request { size: 201 }) == :full(0)
}

test "a full zone, a fragmented one and a gap that's out of line are told apart" {
  var heap = controller()
  blocks = List.filled_by(5, _ => heap.allocate(Request { size: 20, required: :fast }))
  expect heap.free(blocks[1]) and heap.free(blocks[3])
  expect reason(edit heap, Request { size: 41, required: :fast }) == :full(40)
  expect reason(edit heap, Request { size: 40, required: :fast }) == :fragmented(40)
  expect reason(edit heap, Request { size: 20, required: :fast, alignment: 8 }) == :misaligned
  expect reason(edit heap, Request { size: 20, required: :fast, alignment: 4 }) is none
}

test "an alignment that even an empty heap couldn't meet is blamed, whatever else is there" {
  var heap = controller()

  // The camera's zone is 100..400, so it has only 144 bytes from a multiple of 256.
  frame = Request { size: 200, required: :device, alignment: 256 }
  expect reason(edit heap, frame) == :misaligned
  _ = heap.allocate(each(Request { ..frame, size: 1 }, Request { size: 300, required: :device }))
  expect reason(edit heap, frame) == :misaligned
}

fn message(request: Request, why: Reason) -> Text { "{Refusal { request, reason: why }}" }

test message {
  Request { size: 0 }, :bad_size                      => "can't place 0 bytes in memory: a block needs at least 1 byte"
  Request { size: 1, alignment: 3 }, :bad_alignment   => "can't place 1 byte in memory: the alignment 3 isn't a power of two"
  Request { size: 8, required: :fast_and_device }, :no_zone_has(:device) => "can't place 8 bytes in fast and device-reachable memory: no zone is device-reachable"
  Request { size: 8 }, :reserved(1)                   => "can't place 8 bytes in memory: zone 1 has room only in its reserve, which is kept for other needs"
  Request { size: 8, required: :fast }, :too_large(4) => "can't place 8 bytes in fast memory: no zone could ever give it more than 4"
  Request { size: 8, alignment: 16 }, :misaligned     => "can't place 8 bytes in memory: no gap holds it at a multiple of 16"
  Request { size: 8 }, :fragmented(9)                 => "can't place 8 bytes in memory: a zone has 9 free for it, but not in one piece"
  Request { size: 8 }, :full(7)                       => "can't place 8 bytes in memory: no zone has more than 7 free for it"
}

test "any request at all is placed, or refused in words" (request: Request) {
  var heap = controller()
  if refusal(edit heap, request) is some(it) { expect "{it}".starts_with("can't place ") }
}

test "the most extreme numbers can be put in words" {
  extreme = each(Int.min_value(), Int.max_value())
  expect message(Request { size: extreme }, :bad_size).contains(extreme.with_commas())
}

fn complaint_about(zones: [Zone]) -> Text? {
  _ = small_heap_of(zones) catch e { return "{e}" }
  none
}

test "a bad description of the zones is refused in words" {
  overlapping = [Zone { start: 0, size: 60, cycles: 1 }, Zone { start: 50, size: 50, cycles: 1 }]
  expect complaint_about(overlapping) == "zones 0 and 1 overlap"
  expect complaint_about([Zone { start: 0, size: 100, cycles: 1, reserve: 10 }])
    == "zone 0 has a reserve, but no ability to keep it for"
}
