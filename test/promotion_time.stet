// Promotes many blocks, and fails if that takes far longer than sorting and copying them would.
import zoneheap { Request, Zone, ZoneHeap }

const count = 60_000

// Promotion needs about 50 ms. One that tries every gap for each block needs over 10 s.
const time_limit = 3s

fn controller() -> ZoneHeap {
  part = count * 16
  ZoneHeap.new(List.filled(16 * part, u8(0)), [
    Zone { start: 0, size: part, abilities: :fast, cycles: 1, reserve: part / 4 },
    Zone { start: part, size: 3 * part, abilities: :device, cycles: 4, reserve: part },
    Zone { start: 4 * part, size: 12 * part, cycles: 10 },
  ])
}

fn main() {
  var heap = controller()
  for at in 0..count {
    accesses = u32(100 + at * 7919 % 5000)
    _ = heap.allocate(Request { size: 16, alignment: 64, accesses, is_movable: true })
  }

  start = Clock.monotonic()
  moves = heap.promote()
  time = Clock.monotonic() - start
  if time > time_limit { panic("{moves.size} moves took {time}") }
}
