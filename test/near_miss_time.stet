// Draws heaps in which many long groups almost work, and fails if a call takes a second.
//
// A fast zone is full of small blocks, and the other zones have room for only some of them. A few
// blocks of any other size and alignment are among them.
import random
import zoneheap { Abilities, Block, Request, Zone, ZoneHeap }
import ./support/checks { in_time }

data Crowd { count: Int, least: Int, most: Int, alignment: Int, percent_preferring: Int }

fn any_of(edit rng: random.Rng, choices: [Int]) -> Int { choices[rng.below(choices.size)] }

fn any_crowd(edit rng: random.Rng, count: Int) -> Crowd {
  most = any_of(edit rng, [8, 16])
  Crowd {
    count,
    least: any_of(edit rng, [1, most]),
    most,
    alignment: any_of(edit rng, [16, 16, 64]),
    percent_preferring: any_of(edit rng, [0, 90, 100]),
  }
}

fn Crowd.bytes(self) -> Int { @count * @alignment }

fn Crowd.request(self, edit rng: random.Rng) -> Request {
  Request {
    size: @least + rng.below(@most - @least + 1),
    preferred: if rng.below(100) < @percent_preferring { :fast } else { :plain },
    accesses: u32(10 + rng.below(20)),
    is_movable: true,
    alignment: @alignment,
  }
}

// The crowd is in the first zone. The last is fast too, and has `spare` bytes.
fn crowded_heap(edit rng: random.Rng, crowd: Crowd, plain_size: Int, spare: Int) -> ZoneHeap {
  end = crowd.bytes() + plain_size
  abilities = [Abilities.fast, :fast_and_device][rng.below(2)]
  var heap = ZoneHeap.new(List.filled(end + spare, u8(0)), [
    Zone { start: 0, size: crowd.bytes(), abilities: :fast, cycles: 1 },
    Zone { start: crowd.bytes(), size: plain_size, cycles: 10 },
    Zone { start: end, size: spare, abilities, cycles: u32(4 + rng.below(9)) },
  ])

  for _ in 0..crowd.count {
    _ = heap.allocate(crowd.request(edit rng))
    if rng.below(500) == 0 { _ = heap.promote() }
  }

  _ = heap.promote()
  for _ in 0..1 + rng.below(3) {
    odd = Request { size: 1 + rng.below(7), required: :fast, alignment: 1 << rng.below(3) }
    _ = heap.allocate(Request { ..odd, is_movable: rng.below(2) == 0 })
  }

  heap
}

// Small blocks, which are exchanged, take turns with large ones that need a little too much room.
fn time_rebalancing(seed: Int) {
  var rng = random.new(seed)
  crowd = any_crowd(edit rng, 1000)
  spare = crowd.bytes() * (20 + rng.below(50)) / 100
  later = List.filled_by(1000, at => if at % 2 == 0 {
    Request { ..crowd.request(edit rng), preferred: :plain, accesses: u32(rng.below(2000)) }
  } else {
    size = spare + rng.below(spare / 10)
    accesses = u32(size * (50 + rng.below(100)))
    Request { size, accesses, is_movable: true, alignment: any_of(edit rng, [1, 8, 16]) }
  })

  plain_size = later.sum(request => request.size.round_up(crowd.alignment))
  var heap = crowded_heap(edit rng, crowd, plain_size, spare)
  for request in later {
    _ = heap.allocate(request) catch _ {}
  }

  _ = in_time("rebalancing heap {seed}", () => heap.rebalance())
}

// The request needs a little more room than the other zones have together.
fn time_making_room(seed: Int) {
  var rng = random.new(seed)
  crowd = any_crowd(edit rng, 20_000)
  (plain_size, spare) = (crowd.bytes() * (30 + rng.below(20)) / 100, 1 + rng.below(10_000))
  var heap = crowded_heap(edit rng, crowd, plain_size, spare)
  request = Request { size: plain_size + spare + rng.below(400), required: :fast }
  _ = in_time("making room in heap {seed}", () => heap.make_room(request) catch _ { [] })
}

fn main() {
  for seed in 0..30 {
    time_rebalancing(seed)
    time_making_room(seed)
  }
}
