// Makes room and rebalances in many heaps, and fails if a call takes a second.
import random
import zoneheap { Abilities, Block, Request, Zone, ZoneHeap }
import ./support/checks { check, in_time }

const count = 2000

type Mix =
  // The benchmark's sizes.
  | varied
  // Each group is one block, and many cost the same.
  | equal
  // Every block leaves a gap that almost holds another.
  | padded
  // Large blocks replace small ones, so the groups are long.
  | small_then_large

fn Mix.request(self, edit rng: random.Rng, at: Int) -> Request {
  size = match self {
    :varied => 8 + 8 * rng.below(1 << rng.below(9))
    :equal => 64
    :padded => 1 + rng.below(96)
    :small_then_large => if at < count / 2 { 8 } else { 8 + 8 * rng.below(256) }
  }

  Request { size, is_movable: true, alignment: if self == :padded { 64 } else { 8 } }
}

// The fast zone's size and the bytes to spare are percentages of what the blocks take.
data Load { mix: Mix, fast_percent: Int, spare_percent: Int }

fn controller(load: Load, taken: Int) -> ZoneHeap {
  fast = taken * load.fast_percent / 100
  camera = taken / 5
  size = taken + taken * load.spare_percent / 100
  ZoneHeap.new(List.filled(size, u8(0)), [
    Zone { start: 0, size: fast, abilities: :fast, cycles: 1 },
    Zone { start: fast, size: camera, abilities: :device, cycles: 4 },
    Zone { start: fast + camera, size: size - fast - camera, cycles: 10 },
  ])
}

// The first half of the blocks are busy in the first match, the rest in the second, and then any.
fn time_season(load: Load) {
  var rng = random.new(1), blocks = List<Block>()
  requests = List.filled_by(count, at => load.mix.request(edit rng, at))
  taken = requests.sum(request => request.size.round_up(request.alignment))
  var heap = controller(load, taken)
  for request in requests {
    blocks.push(heap.allocate(request)) catch _ {}
  }

  for played in 0..4 {
    for at, block in blocks {
      is_busy = played >= 2 or played == 2 * at / count
      _ = heap.set_accesses(block, u32(rng.below(if is_busy { 100_000 } else { 10 })))
    }

    _ = in_time("rebalancing {load}", () => heap.rebalance())
    for parts in [2, 20, 200] {
      var other = copy heap
      request = Request { size: taken * load.fast_percent / 100 / parts, required: :fast }
      _ = in_time("making room in {load}", () => other.make_room(request) catch _ { [] })
    }
  }
}

// Small blocks, which are exchanged, take turns with large ones, whose groups all fail at their
// last few blocks. Those find no room, or none that they prefer.
fn time_near_misses(alignment: Int, preferred: Abilities) {
  fast = count / 2 * alignment
  spare = count / 4 * alignment
  large = spare + 12 * alignment
  slow = count / 4 * (alignment + large) + if preferred == :plain { 0 } else { fast }
  var heap = ZoneHeap.new(List.filled(fast + slow + spare, u8(0)), [
    Zone { start: 0, size: fast, abilities: :fast, cycles: 1 },
    Zone { start: fast, size: slow, cycles: 10 },
    Zone { start: fast + slow, size: spare, abilities: :fast, cycles: 10 },
  ])

  small = Request { size: 8, accesses: 800, is_movable: true, alignment }
  for _ in 0..count / 2 {
    _ = heap.allocate(Request { ..small, accesses: 10, preferred })
  }

  _ = heap.promote()
  for _ in 0..count / 4 {
    _ = heap.allocate(small)
    _ = heap.allocate(Request { ..small, size: large, accesses: u32(100 * large) })
  }

  moves = in_time("rebalancing at an alignment of {alignment}", () => heap.rebalance())
  check(moves.size == count / 2, "each small block is exchanged")
}

// Rebalances, and checks the time, the number of moves, their saving and the cost before and after.
fn check_rebalancing(edit heap: ZoneHeap, count_and_saving: (Int, i128), costs: (i128, i128)) {
  cost = heap.estimated_cost()
  moves = in_time("rebalancing by {count_and_saving.0} moves", () => heap.rebalance())
  check((moves.size, moves.sum(move => move.saving)) == count_and_saving, "it makes the best moves")
  check((cost, heap.estimated_cost()) == costs, "the cost falls by as much as it should")
}

// Each large block's groups fail at their last few blocks, and one block is far smaller than the
// rest.
fn time_rebalancing_around_one_byte(is_movable: Bool) {
  var heap = ZoneHeap.new(List.filled(4_200_000, u8(0)), [
    Zone { start: 0, size: 16_000, abilities: :fast, cycles: 1 },
    Zone { start: 16_000, size: 4_104_000, cycles: 10 },
    Zone { start: 4_120_000, size: 8000, abilities: :fast, cycles: 10 },
  ])

  small = Request { size: 8, alignment: 16, is_movable: true, accesses: 10 }
  for _ in 0..1000 { _ = heap.allocate(small) }
  _ = heap.promote()
  _ = heap.allocate(Request { size: 1, required: :fast, is_movable })
  for _ in 0..500 {
    _ = heap.allocate(Request { ..small, accesses: 800 })
    _ = heap.allocate(Request { ..small, size: 8192, accesses: 819_200 })
  }

  check_rebalancing(edit heap, (1000, 3_533_000), (4_100_010_000, 4_096_455_000))
}

fn time_refusing_around_one_byte(is_movable: Bool) {
  var heap = ZoneHeap.new(List.filled(480_000, u8(0)), [
    Zone { start: 0, size: 320_000, abilities: :fast, cycles: 1 },
    Zone { start: 320_000, size: 160_000, cycles: 10 },
  ])

  small = Request { size: 8, preferred: :fast, is_movable: true, alignment: 16 }
  for _ in 0..20_000 { _ = heap.allocate(small) }
  _ = heap.allocate(Request { size: 1, required: :fast, is_movable })

  reason = in_time("refusing to make room", () => {
    _ = heap.make_room(Request { size: 160_200, required: :fast }) catch e { return e.reason }
    panic("expected that no group can leave")
  })

  check(reason == :full(159_999), "the zone is said to be full")
}

fn hold_a_million_blocks(edit heap: ZoneHeap, size: Int) {
  earlier = List.filled_by(1_000_000, _ => heap.allocate(Request { size }))
  for block in earlier { _ = heap.free(block) }
}

fn time_after_a_million_blocks() {
  var heap = ZoneHeap.new(List.filled(1 << 24, u8(0)), [
    Zone { start: 0, size: 64_000, abilities: :fast, cycles: 1 },
    Zone { start: 64_000, size: 16_000_000, cycles: 10 },
  ])

  hold_a_million_blocks(edit heap, 8)
  for _ in 0..1000 {
    _ = heap.allocate(Request { size: 64, is_movable: true, accesses: 100 })
  }

  _ = heap.promote()
  for _ in 0..1000 {
    _ = heap.allocate(Request { size: 64, is_movable: true, accesses: 1000 })
  }

  check_rebalancing(edit heap, (2000, 7_748_000), (10_100_000, 2_000_000))
}

// A heap with any number of zones has held a million blocks. Each call has to be quick all the
// same.
fn time_any_old_heap(seed: Int) {
  var rng = random.new(seed)
  small_zones = [1, 2, 9, 255][seed % 4]
  size = 40_000 / small_zones
  var zones = List.filled_by(small_zones, at => {
    Zone { start: at * size, size, abilities: :fast, cycles: u32(1 + rng.below(9)) }
  })

  zones.push(Zone { start: 40_000, size: 2_000_000, cycles: 10 })
  var heap = ZoneHeap.new(List.filled(2_040_000, u8(0)), zones)
  hold_a_million_blocks(edit heap, 1)
  mix = Mix.all[seed / 4 % 4]
  blocks = List.filled_by(count / 2, at => heap.allocate(mix.request(edit rng, 2 * at)))
  for _ in 0..2 {
    for block in blocks { _ = heap.set_accesses(block, u32(rng.below(100_000))) }
    in_time("moving blocks in old heap {seed}", () => {
      _ = heap.promote()
      _ = heap.rebalance()
      _ = heap.make_room(Request { size: size / 2, required: :fast })
    })
  }
}

fn main() {
  for is_movable in [false, true] {
    time_rebalancing_around_one_byte(is_movable)
    time_refusing_around_one_byte(is_movable)
  }

  for seed in 0..16 { time_any_old_heap(seed) }
  time_after_a_million_blocks()
  for alignment in [8, 16] {
    for preferred in [Abilities.plain, :fast] { time_near_misses(alignment, preferred) }
  }

  for mix in Mix.all {
    for fast_percent in [1, 10, 40] {
      for spare_percent in [0, 1, 5, 100] { time_season(Load { mix, fast_percent, spare_percent }) }
    }
  }
}
