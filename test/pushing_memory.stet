// Pushes many blocks out into gaps that almost fit, and fails if that takes much memory.
//
// A process's peak never falls, so the heaps are made one at a time, and the largest comes last.
import random
import unix { Process }
import zoneheap { Move, Request, Zone, ZoneHeap }
import ./support/checks { check }
import ./support/gapped_heap { GappedHeap }

const count = 20_000

fn peak_bytes() -> Int {
  :ok(_, _, peak) = Process.resource_usage() else panic("the system tells of its memory")
  peak
}

// Makes room for so many of the fast zone's blocks, or exchanges them for one that's busy.
fn push_out(sizes: [Int], blocks: Int, is_exchange: Bool, idle_peak: Int) -> List<Move> {
  busy = Request { size: 100 * blocks, accesses: 20_000_000, is_movable: true }
  shape = GappedHeap {
    idle_blocks: count,
    gaps: sizes,
    last: if is_exchange { busy } else { none },
  }

  var heap = shape.build()
  moves = if is_exchange {
    heap.rebalance()
  } else {
    heap.make_room(Request { size: busy.size, required: :fast })
  }

  used = peak_bytes() - idle_peak - shape.region_size() - heap.bookkeeping_bytes()
  check(moves.size == blocks + Int(is_exchange), "{blocks} blocks leave in {moves.size} moves")
  check(used <= 20_000_000, "{moves.size} moves take at most 20 MB, and not {used} bytes")
  moves
}

// However the gaps lie, the limit is the same. These are of any sizes near the blocks', in any
// order.
fn push_into_any_gaps(seed: Int, idle_peak: Int) {
  var rng = random.new(seed)
  (least, most) = (90 + rng.below(10), 100 + rng.below(10))
  var sizes = List.filled_by(2 * count, _ => least + rng.below(most - least + 1))
  if rng.below(3) > 0 { sizes.sort() }
  if rng.below(2) == 0 { sizes.reverse() }
  _ = push_out(sizes, min(count, sizes.count(size => size >= 100)), seed % 2 == 0, idle_peak)
}

// Every block starts a group, and their floors have to be raised, which takes the most for each
// block.
fn compare_many_groups(idle_peak: Int) {
  (blocks, part) = (200_000, 160_000)
  var heap = ZoneHeap.new(List.filled(10 * part, u8(0)), [
    Zone { start: 0, size: part, abilities: :fast, cycles: 1 },
    Zone { start: part, size: 2 * part, abilities: :device, cycles: 4 },
    Zone { start: 3 * part, size: 7 * part, cycles: 10 },
  ])

  var rng = random.new(1)
  all = List.filled_by(blocks, _ => {
    heap.allocate(Request { size: 8, accesses: u32(rng.below(1000)), is_movable: true })
  })

  for at in blocks * 7 / 10..blocks by 6 { _ = heap.free(all[at]) }
  _ = heap.make_room(Request { size: 40_000 })
  used = peak_bytes() - idle_peak - 10 * part - heap.bookkeeping_bytes()
  check(used <= 450 * (blocks * 7 / 10), "450 bytes a block are enough, and not {used} in all")
}

fn main() {
  idle_peak = peak_bytes()
  for seed in 0..20 { push_into_any_gaps(seed, idle_peak) }

  // Each gap that fits is listed behind 20,000 that don't.
  sizes = List.filled(count, 100) + List.filled(count, 96)
  are_copies = push_out(sizes, count, false, idle_peak).all(move => move.saving == -275)
  check(are_copies, "each push costs just its copy")
  saving = push_out(sizes, count, true, idle_peak).sum(move => move.saving)
  check(saving == 169_000_000, "the exchange saves 169,000,000 cycles")

  compare_many_groups(idle_peak)
}
