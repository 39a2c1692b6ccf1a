import zoneheap {
  Abilities, Block, FreeBytes, Location, Refusal, Request, ResizeError, Zone, ZoneHeap,
}
import ./club {
  address_for, camera_zone, controller, fast_zone, frame, full_size_controller, heap_of, in_brief,
  movable, small_heap_of, starts_of, two_zone_controller,
}

const plain_zone = 1

fn numbers(count: Size) -> List<u8> { List.filled_by(count, at => u8(at + 1)) }

// Fills a block with the numbers from 1 on.
fn fill(edit heap: ZoneHeap, block: Block) {
  if edit heap.bytes(block) is some(bytes) { bytes.copy_from(numbers(bytes.size)) }
}

test "a block grows where it is, and keeps its contents" {
  var heap = two_zone_controller()
  a = heap.allocate(Request { size: 40 })
  fill(edit heap, a)
  heap.resize(a, 120)
  expect heap.locate(a) == Location { zone: plain_zone, start: 100, size: 120 }
  expect heap.bytes(a)?.size == 120 and heap.bytes(a)?.first_items(40) == numbers(40)
  expect heap.free_bytes()[plain_zone] == FreeBytes { open: 80, reserved: 0 }
  expect address_for(edit heap, Request { size: 80 }) == 220
}

test "a block grows up to the next, which isn't moved to help" {
  var heap = two_zone_controller()
  blocks = [Request { size: 40 }, Request { size: 30 }, movable(50)].map(it => heap.allocate(it))
  expect starts_of(heap, blocks) == [100, 140, 170]
  expect heap.free(blocks[1])

  expect heap.resize(blocks[0], 71) fails :no_room(70)
  expect heap.locate(blocks[0])?.size == 40
  heap.resize(blocks[0], 70)
  expect heap.locate(blocks[0])?.size == 70 and starts_of(heap, blocks) == [100, 170]
}

test "the bytes that are cut off are free at once" {
  var heap = two_zone_controller()
  a = heap.allocate(Request { size: 200 })
  b = heap.allocate(Request { size: 100 })
  expect starts_of(heap, [a, b]) == [100, 0]
  fill(edit heap, a)
  expect heap.allocate(Request { size: 150 }) fails Refusal { reason: :full(0), .. }

  heap.resize(a, 50)
  expect heap.bytes(a) == numbers(50)
  expect address_for(edit heap, Request { size: 150 }) == 150
  expect heap.resize(a, 51) fails :no_room(50)
}

test "a block can't grow past the end of its zone, however large the size" {
  var heap = two_zone_controller()
  a = heap.allocate(Request { size: 60, required: :fast })
  expect heap.resize(a, each(101, 4_294_967_346, 9_223_372_036_854_775_807)) fails :no_room(100)
  heap.resize(a, 100)
  expect heap.locate(a) == Location { zone: fast_zone, start: 0, size: 100 }
}

test "a size of less than 1 fails, but a freed block is blamed first" {
  var heap = two_zone_controller()
  a = heap.allocate(Request { size: 40 })
  heap.resize(a, 40)
  expect heap.resize(a, each(0, -1, Int.min_value())) fails :bad_size
  expect heap.locate(a) == Location { zone: plain_zone, start: 100, size: 40 }

  expect heap.free(a)
  b = heap.allocate(Request { size: 40 })
  expect heap.resize(a, each(20, 0, 1000)) fails :freed
  expect heap.locate(b) == Location { zone: plain_zone, start: 100, size: 40 }
}

test "resizing to the same size doesn't change where the next block goes" {
  var heap = two_zone_controller()
  blocks = [10, 20, 10, 20, 140].map(size => heap.allocate(Request { size }))
  expect heap.free(blocks[1]) and heap.free(blocks[3])
  var untouched = copy heap

  heap.resize(blocks[each(0, 2)], 10)
  request = Request { size: 20 }
  expect address_for(edit heap, request) == address_for(edit untouched, request)
}

test "the free bytes before a block don't count, and a size isn't rounded to its alignment" {
  var heap = two_zone_controller()
  blocks = List.filled_by(2, _ => heap.allocate(Request { size: 10, alignment: 16 }))
  expect starts_of(heap, blocks) == [112, 128]
  expect heap.resize(blocks[0], 17) fails :no_room(16)
  heap.resize(blocks[0], 13)
  expect heap.free_bytes()[plain_zone] == FreeBytes { open: 177, reserved: 0 }
}

test "promotion goes by the new size" {
  var heap = two_zone_controller()
  a = heap.allocate(movable(40, 1000))
  expect starts_of(heap, [a]) == [100]
  heap.resize(a, 101)
  expect heap.promote().is_empty()

  heap.resize(a, 96)
  fill(edit heap, a)
  expect in_brief(heap.promote()) == [(a, 0, 7760)]
  expect heap.bytes(a) == numbers(96)
}

test "a frame shrinks and grows back inside its reserve" {
  var heap = full_size_controller()
  block = heap.allocate(frame)
  (free, bookkeeping) = (copy heap.free_bytes(), heap.bookkeeping_bytes())

  heap.resize(block, 4800)
  expect heap.free_bytes()[camera_zone] == FreeBytes { open: 4736, reserved: 4800 }
  heap.resize(block, 9600)
  expect heap.locate(block) == Location { zone: camera_zone, start: 6784, size: 9600 }
  expect heap.free_bytes() == free and heap.bookkeeping_bytes() == bookkeeping
}

test "the added bytes aren't zeroed" {
  var heap = two_zone_controller()
  a = heap.allocate(Request { size: 40 })
  fill(edit heap, a)
  heap.resize(a, 1)
  heap.resize(a, 40)
  expect heap.bytes(a) == numbers(40)
}

test "a block that only prefers the camera's memory can't grow into its reserve" {
  var heap = full_size_controller()
  block = heap.allocate(Request { size: 64, preferred: :device })
  expect heap.resize(block, each(4737, 14_336)) fails :no_room(4736)
  heap.resize(block, 4736)
  expect address_for(edit heap, frame) == 6784
}

test "a promoted block that could go anywhere can't grow into a reserve" {
  var heap = controller()
  block = heap.allocate(movable(40, 1000))
  expect heap.promote().map(move => move.to.zone) == [fast_zone]
  expect heap.resize(block, 61) fails :no_room(60)
}

test "a demanding block grows across the start of the reserve, and shrinks back out" {
  var heap = full_size_controller()
  block = heap.allocate(Request { size: 64, required: :device })
  expect heap.resize(block, 14_337) fails :no_room(14_336)
  heap.resize(block, 5000)
  expect heap.free_bytes()[camera_zone] == FreeBytes { open: 0, reserved: 9336 }

  heap.resize(block, 4000)
  expect heap.free_bytes()[camera_zone] == FreeBytes { open: 736, reserved: 9600 }
  expect address_for(edit heap, Request { size: 736, preferred: :device }) == 6048
  expect address_for(edit heap, frame) == 6784
}

// The first zone has both abilities, and one reserve for them.
fn dual_controller(second: Abilities = :device) -> ZoneHeap {
  heap_of([
    Zone { start: 0, size: 100, abilities: :fast_and_device, cycles: 1, reserve: 60 },
    Zone { start: 100, size: 200, abilities: second, cycles: 4 },
    Zone { start: 300, size: 300, cycles: 9 },
  ])
}

type Arrival = preferred | promoted | crowded_out

test "a block stops at a reserve if another zone has just what it requires, however it came" {
  var heap = dual_controller()
  request = Request { size: 40, required: :device }
  a = match each(Arrival.all) {
    :preferred => heap.allocate(Request { ..request, preferred: :fast })
    :promoted => {
      block = heap.allocate(Request { ..request, is_movable: true, accesses: 1000 })
      expect heap.promote().map(move => move.from.start) == [100]
      block
    }
    :crowded_out => {
      expect address_for(edit heap, Request { ..request, size: 200 }) == 100
      heap.allocate(request)
    }
  }

  expect starts_of(heap, [a]) == [0]
  expect heap.resize(a, each(41, 100)) fails :no_room(40)
  expect address_for(edit heap, Request { size: 60, required: :fast }) == 40
}

test "a block that requires fast memory stops at a reserve too, which leaves it for the camera" {
  var heap = small_heap_of([
    Zone { start: 0, size: 100, abilities: :fast_and_device, cycles: 1, reserve: 60 },
    Zone { start: 100, size: 100, abilities: :fast, cycles: 4 },
    Zone { start: 200, size: 100, cycles: 9 },
  ])

  block = heap.allocate(Request { size: 40, required: :fast, preferred: :device })
  expect starts_of(heap, [block]) == [0]
  expect heap.resize(block, 41) fails :no_room(40)
  expect address_for(edit heap, Request { size: 60, required: :device }) == 40
}

test "a block grows into a reserve if no other zone has just what it requires" {
  (second, request) = each(
    (Abilities.device, Request { size: 40, required: :fast }),
    (Abilities.device, Request { size: 40, required: :fast_and_device }),
    (Abilities.plain, Request { size: 40, required: :device, preferred: :fast }),
  )

  var heap = dual_controller(second)
  a = heap.allocate(request)
  heap.resize(a, 100)
  expect heap.locate(a) == Location { zone: 0, start: 0, size: 100 }
}

test "a block that has a byte of a reserve grows there, until it has shrunk out of it" {
  var heap = dual_controller()
  expect address_for(edit heap, Request { size: 200, required: :device }) == 100
  b = heap.allocate(Request { size: 70, required: :device, preferred: :fast })
  expect starts_of(heap, [b]) == [0]
  for size in [100, 41, 100, 40] { heap.resize(b, size) }
  expect heap.resize(b, 41) fails :no_room(40)
}

test "a demanding block grows into the reserve of a zone that it was moved to" {
  var heap = heap_of([
    Zone { start: 0, size: 100, abilities: :fast, cycles: 1, reserve: 60 },
    Zone { start: 100, size: 200, abilities: :fast, cycles: 4 },
    Zone { start: 300, size: 300, cycles: 9 },
  ])

  filler = heap.allocate(Request { size: 40, required: :fast })
  a = heap.allocate(Request { ..movable(40, 1000), required: :fast })
  expect heap.free(filler) and heap.promote().map(move => move.to.start) == [0]
  heap.resize(a, 100)
}

test "a failure says why in words" {
  errors: List<ResizeError> = [:freed, :bad_size, :no_room(1), :no_room(4736)]
  expect errors.map(error => "{error}") == [
    "can't resize the block: it has been freed",
    "can't resize the block: it needs at least 1 byte",
    "can't resize the block: it has room for only 1 byte where it is",
    "can't resize the block: it has room for only 4,736 bytes where it is",
  ]
}
