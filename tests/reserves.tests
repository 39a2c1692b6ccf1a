// Where a demanding block goes in a reserve, and what a reserve is sure to hold.
import random
import zoneheap { Abilities, Block, FreeBytes, Location, Refusal, Request, Zone, ZoneHeap }
import ./club {
  address_for, camera_zone, frame, full_size_controller, heap_of, small_heap_of, zone_of,
}

fn for_device(size: Int) -> Request { Request { size, required: :device } }

// Its camera's reserve starts at 6,784, as the README's does.
fn two_frame_controller() -> ZoneHeap { full_size_controller(camera_size: 23_936, reserve: 19_200) }

fn heap_with_second_frame_only() -> ZoneHeap {
  var heap = two_frame_controller()
  first = heap.allocate(frame)
  _ = heap.allocate(frame)
  expect heap.free(first)
  heap
}

test "two frames fill a reserve that's made for two" {
  var heap = two_frame_controller()
  expect address_for(edit heap, frame) == 6784
  expect address_for(edit heap, frame) == 16_384
}

test "a block that only prefers the camera's memory doesn't keep a frame out" {
  var heap = heap_with_second_frame_only()
  expect address_for(edit heap, Request { size: 64, preferred: :device }) == 2048
  expect address_for(edit heap, frame) == 6784
  expect heap.free_bytes()[camera_zone] == FreeBytes { open: 4672, reserved: 0 }
}

test "a block that's promoted to the camera's memory doesn't keep a frame out" {
  var heap = heap_with_second_frame_only()
  expect address_for(edit heap, Request { size: 2048, accesses: 50_000, is_movable: true })
    == 25_984
  expect heap.promote().map(move => (move.to.start, move.saving)) == [(2048, 391_808)]
  expect address_for(edit heap, frame) == 6784
}

test "a frame that's resized is a block of another size, and can put the next out of step" {
  var heap = two_frame_controller()
  first = heap.allocate(frame)
  heap.resize(first, 4800)
  expect address_for(edit heap, frame) == 11_584
  expect heap.free(first)
  expect heap.allocate(frame) fails Refusal { reason: :fragmented(14_336), .. }
}

test "a frame in the reserve leaves the whole open part to others" {
  var heap = full_size_controller()
  expect address_for(edit heap, frame) == 6784
  expect heap.free_bytes()[camera_zone] == FreeBytes { open: 4736, reserved: 0 }
  expect address_for(edit heap, Request { size: 4736, preferred: :device }) == 2048
  expect heap.allocate(for_device(64)) fails Refusal { reason: :full(0), .. }
}

test "the open part comes first" {
  var heap = full_size_controller()
  expect address_for(edit heap, for_device(4736)) == 2048
}

test "a block that's a byte too large for the open part goes wholly in the reserve" {
  var heap = full_size_controller()
  expect address_for(edit heap, for_device(4737)) == 6784
  expect heap.free_bytes()[camera_zone] == FreeBytes { open: 4736, reserved: 4863 }
}

test "a block that's too large for the reserve takes as little of it as it can" {
  var heap = full_size_controller()
  expect address_for(edit heap, Request { ..frame, size: 12_000 }) == 2048
  expect heap.free_bytes()[camera_zone] == FreeBytes { open: 0, reserved: 2336 }
}

test "a block that the reserve can't hold at its alignment lies across the start" {
  var heap = full_size_controller()
  expect address_for(edit heap, Request { ..frame, alignment: 256 }) == 2048
  expect heap.free_bytes()[camera_zone] == FreeBytes { open: 0, reserved: 4736 }
}

test "a block starts at the reserve's first multiple of its alignment" {
  var heap = full_size_controller()
  expect address_for(edit heap, Request { ..frame, size: 9472, alignment: 256 }) == 6912
  expect heap.free_bytes()[camera_zone] == FreeBytes { open: 4736, reserved: 128 }
}

test "the best zone is used, even if only another's reserve would hold the whole block" {
  var heap = ZoneHeap.new(List.filled(300, u8(0)), [
    Zone { start: 0, size: 100, abilities: :device, cycles: 1, reserve: 50 },
    Zone { start: 100, size: 100, abilities: :device, cycles: 2, reserve: 80 },
    Zone { start: 200, size: 100, cycles: 9 },
  ])

  expect address_for(edit heap, for_device(60)) == 0
}

test "a gap in the reserve is used, even if it's listed behind one that almost fits" {
  var heap = ZoneHeap.new(List.filled(300, u8(0)), [
    Zone { start: 0, size: 200, abilities: :device, cycles: 1, reserve: 180 },
    Zone { start: 200, size: 100, cycles: 9 },
  ])

  blocks = [21, 21, 35, 21, 32, 21].map(size => heap.allocate(for_device(size)))
  expect blocks.filter_map(block => heap.locate(block)?.start) == [20, 41, 62, 97, 118, 150]
  for index in [0, 2, 4] { expect heap.free(blocks[index]) }
  expect address_for(edit heap, for_device(35)) == 62
}

test "a zone with two scarce abilities has one reserve for both" {
  var heap = small_heap_of([
    Zone { start: 0, size: 100, abilities: :fast_and_device, cycles: 1, reserve: 100 },
    Zone { start: 100, size: 200, cycles: 9 },
  ])

  expect address_for(edit heap, Request { size: 100, required: :fast }) == 0
  expect heap.allocate(for_device(1)) fails Refusal { reason: :full(0), .. }
}

// The camera's reserve starts anywhere, and has room for this many blocks and perhaps part of
// another. The cheapest zone may be able to take them too.
fn any_heap_for(edit rng: random.Rng, count: Int, kept: Request) -> ZoneHeap {
  stride = kept.size.round_up(kept.alignment)
  start = 1 + rng.below(70)
  reserve_start = start + rng.below(3 * stride)
  last_start = reserve_start.round_up(kept.alignment) + (count - 1) * stride
  end = last_start + kept.size + rng.below(2) * rng.below(stride)
  heap_of([
    Zone { start: 0, size: start, abilities: Abilities.all[rng.below(4)], cycles: 1 },
    Zone { start, size: end - start, abilities: :device, cycles: 4, reserve: end - reserve_start },
    Zone { start: end, size: 1 + rng.below(200), cycles: 12 },
  ])
}

fn with_any_use(edit rng: random.Rng, request: Request) -> Request {
  Request {
    ..request,
    preferred: Abilities.all[rng.below(4)],
    accesses: u32(rng.below(200)),
    is_movable: rng.below(2) == 0,
  }
}

fn free_any(edit rng: random.Rng, edit heap: ZoneHeap, edit blocks: List<Block>) {
  if not blocks.is_empty() { expect heap.free(blocks.swap_remove(rng.below(blocks.size))) }
}

fn resize_any(edit rng: random.Rng, edit heap: ZoneHeap, blocks: [Block]) {
  block = rng.choice(blocks) else return
  heap.resize(block, 1 + rng.below(200)) catch :no_room(largest) { heap.resize(block, largest) }
}

test "a reserve holds all the equal blocks that it has room for, whatever else happens" (
  seed: Int,
) {
  var rng = random.new(seed)
  count = 1 + rng.below(5)
  kept = Request { size: 1 + rng.below(40), required: :device, alignment: 1 << rng.below(7) }
  var heap = any_heap_for(edit rng, count, kept), equals = List<Block>(), others = List<Block>()
  for _ in 0..350 {
    match rng.below(14) {
      0..=3 => {
        held = equals.count(block => zone_of(heap, block) == camera_zone)
        equals.push(heap.allocate(with_any_use(edit rng, kept))) catch _ { expect held >= count }
      }
      4..=5 => {
        other = Request { size: 1 + rng.below(kept.size + 8), alignment: 1 << rng.below(4) }
        others.push(heap.allocate(with_any_use(edit rng, other))) catch _ {}
      }
      6..=8 => free_any(edit rng, edit heap, edit equals)
      9..=10 => free_any(edit rng, edit heap, edit others)
      11..=12 => resize_any(edit rng, edit heap, others)
      else => _ = heap.promote()
    }
  }
}

// Where a block ends up if it's allocated, and then grows as far as it can.
fn fully_grown(take heap: ZoneHeap, request: Request) -> Location? {
  block = heap.allocate(request) catch _ { return none }
  heap.resize(block, Int.max_value()) catch :no_room(largest) { heap.resize(block, largest) }
  heap.locate(block)
}

test "a block that grows into a reserve would have had the same bytes without its preference" (
  seed: Int,
) {
  var rng = random.new(seed)
  zones = List.filled_by(1 + rng.below(4), at => {
    abilities = Abilities.all[rng.below(4)]
    reserve = if abilities == :plain { 0 } else { rng.below(101) }
    Zone { start: 100 * at, size: 100, abilities, cycles: u32(rng.below(4)), reserve }
  })

  var heap = heap_of(zones)
  for _ in 0..20 {
    request = Request { size: 1 + rng.below(40), required: Abilities.all[rng.below(4)] }
    for preferred in Abilities.all {
      at = fully_grown(heap, Request { ..request, preferred }) else continue
      zone = zones[at.zone]
      if at.start + at.size > zone.start + zone.size - zone.reserve {
        expect fully_grown(heap, request) == at
      }
    }

    _ = heap.allocate(request) catch _ {}
  }
}
