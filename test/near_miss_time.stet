// Times rebalancing and making room in heaps where many long groups almost work.
//
// A fast zone is full of small blocks, and the other zones have room for only some of them. The
// first heaps are fixed, and the rest are drawn at random.
import random
import zoneheap { Abilities, Request, Zone, ZoneHeap }
import ./support/checks { check, check_rebalancing, in_time }

// Small blocks, which are exchanged, take turns with large ones, whose groups all fail at their
// last few blocks. Those find no room, or none that they prefer.
fn time_rebalancing_equal_blocks(alignment: Int, preferred: Abilities) {
  count = 2000
  fast = count / 2 * alignment
  spare = count / 4 * alignment
  large = spare + 12 * alignment
  slow = count / 4 * (alignment + large) + if preferred == :plain { 0 } else { fast }
  var heap = ZoneHeap.new(List.filled(fast + slow + spare, u8(0)), [
    Zone { start: 0, size: fast, abilities: :fast, cycles: 1 },
    Zone { start: fast, size: slow, cycles: 10 },
    Zone { start: fast + slow, size: spare, abilities: :fast, cycles: 10 },
  ])

  small = Request { size: 8, accesses: 800, is_movable: true, alignment }
  for _ in 0..count / 2 {
    _ = heap.allocate(Request { ..small, accesses: 10, preferred })
  }

  _ = heap.promote()
  for _ in 0..count / 4 {
    _ = heap.allocate(small)
    _ = heap.allocate(Request { ..small, size: large, accesses: u32(100 * large) })
  }

  moves = in_time("rebalancing at an alignment of {alignment}", () => heap.rebalance())
  check(moves.size == count / 2, "each small block is exchanged")
}

// Each large block's groups fail at their last few blocks, and one block is far smaller than the
// rest.
fn time_rebalancing_around_one_byte(is_movable: Bool) {
  var heap = ZoneHeap.new(List.filled(4_200_000, u8(0)), [
    Zone { start: 0, size: 16_000, abilities: :fast, cycles: 1 },
    Zone { start: 16_000, size: 4_104_000, cycles: 10 },
    Zone { start: 4_120_000, size: 8000, abilities: :fast, cycles: 10 },
  ])

  small = Request { size: 8, alignment: 16, is_movable: true, accesses: 10 }
  for _ in 0..1000 { _ = heap.allocate(small) }
  _ = heap.promote()
  _ = heap.allocate(Request { size: 1, required: :fast, is_movable })
  for _ in 0..500 {
    _ = heap.allocate(Request { ..small, accesses: 800 })
    _ = heap.allocate(Request { ..small, size: 8192, accesses: 819_200 })
  }

  check_rebalancing(edit heap, (1000, 3_533_000), (4_100_010_000, 4_096_455_000))
}

fn time_refusing_around_one_byte(is_movable: Bool) {
  var heap = ZoneHeap.new(List.filled(480_000, u8(0)), [
    Zone { start: 0, size: 320_000, abilities: :fast, cycles: 1 },
    Zone { start: 320_000, size: 160_000, cycles: 10 },
  ])

  small = Request { size: 8, preferred: :fast, is_movable: true, alignment: 16 }
  for _ in 0..20_000 { _ = heap.allocate(small) }
  _ = heap.allocate(Request { size: 1, required: :fast, is_movable })

  reason = in_time("refusing to make room", () => {
    _ = heap.make_room(Request { size: 160_200, required: :fast }) catch e { return e.reason }
    panic("expected that no group can leave")
  })

  check(reason == :full(159_999), "the zone is said to be full")
}

data Crowd { count: Int, least: Int, most: Int, alignment: Int, percent_preferring: Int }

fn any_of(edit rng: random.Rng, choices: [Int]) -> Int { choices[rng.below(choices.size)] }

fn any_crowd(edit rng: random.Rng, count: Int) -> Crowd {
  most = any_of(edit rng, [8, 16])
  Crowd {
    count,
    least: any_of(edit rng, [1, most]),
    most,
    alignment: any_of(edit rng, [16, 16, 64]),
    percent_preferring: any_of(edit rng, [0, 90, 100]),
  }
}

fn Crowd.bytes(self) -> Int { @count * @alignment }

fn Crowd.request(self, edit rng: random.Rng) -> Request {
  Request {
    size: @least + rng.below(@most - @least + 1),
    preferred: if rng.below(100) < @percent_preferring { :fast } else { :plain },
    accesses: u32(10 + rng.below(20)),
    is_movable: true,
    alignment: @alignment,
  }
}

// The crowd is in the first zone, among a few blocks of any other size and alignment. The last zone
// is fast too, and has `spare` bytes.
fn crowded_heap(edit rng: random.Rng, crowd: Crowd, plain_size: Int, spare: Int) -> ZoneHeap {
  end = crowd.bytes() + plain_size
  abilities = [Abilities.fast, :fast_and_device][rng.below(2)]
  var heap = ZoneHeap.new(List.filled(end + spare, u8(0)), [
    Zone { start: 0, size: crowd.bytes(), abilities: :fast, cycles: 1 },
    Zone { start: crowd.bytes(), size: plain_size, cycles: 10 },
    Zone { start: end, size: spare, abilities, cycles: u32(4 + rng.below(9)) },
  ])

  for _ in 0..crowd.count {
    _ = heap.allocate(crowd.request(edit rng))
    if rng.below(500) == 0 { _ = heap.promote() }
  }

  _ = heap.promote()
  for _ in 0..1 + rng.below(3) {
    odd = Request { size: 1 + rng.below(7), required: :fast, alignment: 1 << rng.below(3) }
    _ = heap.allocate(Request { ..odd, is_movable: rng.below(2) == 0 })
  }

  heap
}

// Small blocks, which are exchanged, take turns with large ones that need a little too much room.
fn time_rebalancing_a_crowd(seed: Int) {
  var rng = random.new(seed)
  crowd = any_crowd(edit rng, 1000)
  spare = crowd.bytes() * (20 + rng.below(50)) / 100
  later = List.filled_by(1000, at => if at % 2 == 0 {
    Request { ..crowd.request(edit rng), preferred: :plain, accesses: u32(rng.below(2000)) }
  } else {
    size = spare + rng.below(spare / 10)
    accesses = u32(size * (50 + rng.below(100)))
    Request { size, accesses, is_movable: true, alignment: any_of(edit rng, [1, 8, 16]) }
  })

  plain_size = later.sum(request => request.size.round_up(crowd.alignment))
  var heap = crowded_heap(edit rng, crowd, plain_size, spare)
  for request in later {
    _ = heap.allocate(request) catch _ {}
  }

  _ = in_time("rebalancing heap {seed}", () => heap.rebalance())
}

// The request needs a little more room than the other zones have together.
fn time_making_room_in_a_crowd(seed: Int) {
  var rng = random.new(seed)
  crowd = any_crowd(edit rng, 20_000)
  (plain_size, spare) = (crowd.bytes() * (30 + rng.below(20)) / 100, 1 + rng.below(10_000))
  var heap = crowded_heap(edit rng, crowd, plain_size, spare)
  request = Request { size: plain_size + spare + rng.below(400), required: :fast }
  _ = in_time("making room in heap {seed}", () => heap.make_room(request) catch _ { [] })
}

fn main() {
  for alignment in [8, 16] {
    for preferred in [Abilities.plain, :fast] {
      time_rebalancing_equal_blocks(alignment, preferred)
    }
  }

  for is_movable in [false, true] {
    time_rebalancing_around_one_byte(is_movable)
    time_refusing_around_one_byte(is_movable)
  }

  for seed in 0..30 {
    time_rebalancing_a_crowd(seed)
    time_making_room_in_a_crowd(seed)
  }
}
