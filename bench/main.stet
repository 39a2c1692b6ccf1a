// Times the heap on a controller's load, on a far larger one, and on its worst case.
import random
import zoneheap { Abilities, Block, Request, Zone, ZoneHeap }
import ./controller { controller }

fn any_request(edit rng: random.Rng) -> Request {
  kind = rng.below(64)
  Request {
    size: 8 + 8 * rng.below(1 << rng.below(9)),
    required: if kind == 0 { Abilities.fast } else if kind < 4 { :device } else { :plain },
    preferred: if kind >= 60 { :fast } else { :plain },
    accesses: u32(rng.below(1000)),
    is_movable: kind % 2 == 0,
    alignment: 8,
  }
}

// Keeps replacing a block at random, and then promotes.
fn time_turnover(region_size: Size, count: Size) {
  var heap = controller(region_size), rng = random.new(1), refused = 0
  requests = List.filled_by(1 << 12, _ => any_request(edit rng))
  victims = List.filled_by(4_000_000, _ => u32(rng.below(count)))
  var blocks = List<Block?>.filled_by(count, at => heap.allocate(requests[at % requests.size]))

  start = Clock.monotonic()
  for at, victim in victims {
    if blocks[victim].take() is some(block) { _ = heap.free(block) }
    blocks[victim] = heap.allocate(requests[at & 4095]) catch _ {
      refused += 1
      continue
    }
  }

  turned = Clock.monotonic()
  moves = heap.promote()
  Console.print(
    "{count} blocks in {region_size >> 20} MiB, with {heap.bookkeeping_bytes()} bytes of bookkeeping"
  )
  Console.print(
    "  free and allocate: {(turned - start).micros() * 1000 / victims.size} ns, {refused} refused"
  )
  Console.print("  promote: {Clock.monotonic() - turned} for {moves.size} moves")
}

// Resizes blocks at random, to between half and all of their first size, and then frees them all.
fn time_resizing(region_size: Size, count: Size) {
  var heap = controller(region_size), rng = random.new(1)
  requests = List.filled_by(count, _ => any_request(edit rng))
  var blocks = requests.map(request => heap.allocate(request))
  changes = List.filled_by(4_000_000, _ => {
    at = rng.below(count)
    (blocks[at], requests[at].size - rng.below(requests[at].size / 2))
  })

  rng.shuffle(edit blocks)

  start = Clock.monotonic()
  for (block, size) in changes { heap.resize(block, size) }

  resized = Clock.monotonic()
  for block in blocks { _ = heap.free(block) }

  freed = Clock.monotonic()
  Console.print("  resize: {(resized - start).micros() * 1000 / changes.size} ns")
  Console.print("  free: {(freed - resized).micros() * 1000 / count} ns")
}

// Promotes, and changes which blocks are busy. Then it makes room for a large frame and rebalances.
fn time_pushing(region_size: Size, count: Size) {
  var heap = controller(region_size), rng = random.new(1), blocks = List<Block>()
  for _ in 0..count {
    blocks.push(heap.allocate(Request { ..any_request(edit rng), is_movable: true })) catch _ {}
  }

  _ = heap.promote()
  for block in blocks { _ = heap.set_accesses(block, u32(rng.below(1000))) }
  free = heap.free_bytes().sum(it => it.open)
  Console.print(
    "{blocks.size} movable blocks in {region_size >> 10} KiB, with {free >> 10} KiB open"
  )

  start = Clock.monotonic()
  pushed = heap.make_room(Request { size: region_size / 16 + 2400, required: :device }) catch _ {
    []
  }

  made_room = Clock.monotonic()
  moves = heap.rebalance()
  Console.print("  make room: {made_room - start} for {pushed.size} moves")
  Console.print("  rebalance: {Clock.monotonic() - made_room} for {moves.size} moves")
}

// Every gap is in the request's own bin and one byte too small, so each has to be tried.
fn time_worst_refusal(count: Size) {
  size = count * 1101
  var heap = ZoneHeap.new(List.filled(size, u8(0)), [Zone { start: 0, size, cycles: 1 }])
  blocks = List.filled_by(2 * count, at => heap.allocate(Request { size: [1100, 1][at % 2] }))
  for at in 0..blocks.size by 2 { _ = heap.free(blocks[at]) }

  start = Clock.monotonic()
  for _ in 0..1000 {
    _ = heap.allocate(Request { size: 1101 }) catch _ { continue }
  }

  Console.print(
    "a refusal among {count} gaps that almost fit: {(Clock.monotonic() - start).micros()} ns"
  )
}

fn main() {
  time_turnover(1 << 20, 2000)
  time_resizing(1 << 20, 2000)
  time_turnover(1 << 29, 1_000_000)
  time_resizing(1 << 29, 1_000_000)
  time_pushing(1 << 20, 2000)
  time_pushing(512 << 10, 2000)
  time_pushing(10 << 20, 20_000)
  time_worst_refusal(1000)
}
