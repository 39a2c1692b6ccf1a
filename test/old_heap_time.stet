// Times the calls that move blocks, in heaps that once held a million blocks and now hold few.
import random
import zoneheap { Request, Zone, ZoneHeap }
import ./support/checks { check_rebalancing, in_time }
import ./support/mixes { Mix }

fn hold_a_million_blocks(edit heap: ZoneHeap, size: Int) {
  earlier = List.filled_by(1_000_000, _ => heap.allocate(Request { size }))
  for block in earlier { _ = heap.free(block) }
}

fn time_after_a_million_blocks() {
  var heap = ZoneHeap.new(List.filled(1 << 24, u8(0)), [
    Zone { start: 0, size: 64_000, abilities: :fast, cycles: 1 },
    Zone { start: 64_000, size: 16_000_000, cycles: 10 },
  ])

  hold_a_million_blocks(edit heap, 8)
  for _ in 0..1000 {
    _ = heap.allocate(Request { size: 64, is_movable: true, accesses: 100 })
  }

  _ = heap.promote()
  for _ in 0..1000 {
    _ = heap.allocate(Request { size: 64, is_movable: true, accesses: 1000 })
  }

  check_rebalancing(edit heap, (2000, 7_748_000), (10_100_000, 2_000_000))
}

// A heap with any number of zones has held a million blocks. Each call has to be quick all the
// same.
fn time_any_old_heap(seed: Int) {
  var rng = random.new(seed)
  small_zones = [1, 2, 9, 255][seed % 4]
  size = 40_000 / small_zones
  var zones = List.filled_by(small_zones, at => {
    Zone { start: at * size, size, abilities: :fast, cycles: u32(1 + rng.below(9)) }
  })

  zones.push(Zone { start: 40_000, size: 2_000_000, cycles: 10 })
  var heap = ZoneHeap.new(List.filled(2_040_000, u8(0)), zones)
  hold_a_million_blocks(edit heap, 1)
  mix = Mix.all[seed / 4 % 4]
  blocks = List.filled_by(1000, at => heap.allocate(mix.request(edit rng, at, 1000)))
  for _ in 0..2 {
    for block in blocks { _ = heap.set_accesses(block, u32(rng.below(100_000))) }
    in_time("moving blocks in old heap {seed}", () => {
      _ = heap.promote()
      _ = heap.rebalance()
      _ = heap.make_room(Request { size: size / 2, required: :fast })
    })
  }
}

fn main() {
  for seed in 0..16 { time_any_old_heap(seed) }
  time_after_a_million_blocks()
}
