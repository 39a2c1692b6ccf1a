// Makes room in heaps that were filled with small blocks and then partly freed, and fails if a call
// takes a second.
import random
import zoneheap { Block, Move, Request, Zone, ZoneHeap }
import /bench/controller { controller }
import ./support/checks { check, in_time }
import ./support/gapped_heap { GappedHeap }

const plain_zone = 2

// Returns no moves for a refusal.
fn make_room_in_time(edit heap: ZoneHeap, request: Request, what: Str) -> List<Move> {
  in_time("making room in {what}", () => heap.make_room(request) catch _ { [] })
}

// Any block could gain by the one gap in fast memory, but none of them gets it.
fn time_one_fast_gap() {
  var heap = controller(2 << 20)
  blocks = List.filled_by(241_664, at => {
    heap.allocate(Request { size: 8, alignment: 8, is_movable: true, accesses: u32(at % 1000) })
  })

  slow = blocks.filter(block => heap.locate(block)?.zone == plain_zone)
  for at in 0..slow.size by 6 { _ = heap.free(slow[at]) }
  for block in blocks.filter(block => heap.locate(block)?.start == 0) { _ = heap.free(block) }

  request = Request { size: 180_000, required: :device }
  moves = make_room_in_time(edit heap, request, "a heap with one fast gap")
  check(moves.size == 6116 and moves.sum(it => it.saving) == -18_374_228, "the best group leaves")
  block = heap.allocate(request)
  check(heap.locate(block)?.start == 344_288, "the request takes its place")
}

// A heap's sizes and alignments.
type Mix = equal | two_alignments | two_sizes | any_small

fn Mix.request(self, edit rng: random.Rng) -> Request {
  (size, alignment) = match self {
    :equal => (8, 8)
    :two_alignments => (8, 8 << rng.below(2))
    :two_sizes => (8 << rng.below(2), 8)
    :any_small => (1 + rng.below(32), 8)
  }

  Request { size, alignment, is_movable: true, accesses: u32(rng.below(1000)) }
}

// Frees much of the plain zone, and a few blocks of the others. Then it asks for any size.
fn time_any_heap(seed: Int, mix: Mix) {
  var rng = random.new(seed), blocks = List<Block>()
  size = 1 << 20 << rng.below(2)
  var heap = controller(size)
  loop {
    blocks.push(heap.allocate(mix.request(edit rng))) catch _ { break }
  }

  rng.shuffle(edit blocks)
  (slow_odds, other_odds) = (3 + rng.below(4), [200, 5000, 100_000][rng.below(3)])
  for block in blocks {
    odds = if heap.locate(block)?.zone == plain_zone { slow_odds } else { other_odds }
    if rng.below(odds) == 0 { _ = heap.free(block) }
  }

  part = size / 16
  requests = [
    Request { size: part + rng.below(part / 2), required: :device },
    Request { size: 1 + rng.below(3 * part), required: :device },
    Request { size: 1 + rng.below(part), required: :fast },
  ]

  for request in requests {
    var other = copy heap
    _ = make_room_in_time(edit other, request, "{mix} heap {seed} for {request.size} bytes")
  }
}

// Equal blocks of the plain zone fill the device zone's gaps, and then go on to the fast zone's.
fn time_overflow(seed: Int) {
  var rng = random.new(seed), heap = controller(2 << 20)
  blocks = List.filled_by(241_664, _ => heap.allocate(Mix.equal.request(edit rng)))
  for block in blocks {
    if rng.below(6) == 0 { _ = heap.free(block) }
  }

  _ = make_room_in_time(edit heap, Request { size: 40_000 + rng.below(40_000) }, "overflow {seed}")
}

fn time_many_zones() {
  zones = List.filled_by(256, at => Zone { start: at * 8000, size: 8000, cycles: u32(1 + at % 10) })
  var heap = ZoneHeap.new(List.filled(256 * 8000, u8(0)), zones), rng = random.new(1)
  blocks = List.filled_by(256_000, _ => heap.allocate(Mix.equal.request(edit rng)))
  for at in 0..blocks.size by 6 { _ = heap.free(blocks[at]) }
  for size in [8001, 3000] {
    _ = make_room_in_time(edit heap, Request { size }, "256 zones")
  }
}

// The groups are short, but each trial passes 40,000 gaps that almost fit.
fn time_gaps_that_almost_fit() {
  count = 40_000
  gaps = List.filled(count, 100) + List.filled(count, 96)
  var heap = GappedHeap { idle_blocks: count, preferred: :fast, gaps, device_size: 100 }.build()
  moves = make_room_in_time(edit heap, Request { size: 200, required: :fast }, "a gapped heap")
  check(moves.map(move => move.from.start) == [0, 100], "the first of equal groups leaves")
}

fn main() {
  time_gaps_that_almost_fit()
  for seed in 0..8 { time_overflow(seed) }
  time_many_zones()
  for seed in 0..20 {
    for mix in Mix.all { time_any_heap(seed, mix) }
  }

  time_one_fast_gap()
}
