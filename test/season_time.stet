// Times rebalancing and making room over a season of matches, whose busy blocks keep changing. The
// controller has an ordinary load, and little or much to spare.
import random
import zoneheap { Block, Request, Zone, ZoneHeap }
import ./support/checks { in_time }
import ./support/mixes { Mix }

const count = 2000

// The fast zone's size and the bytes to spare are percentages of what the blocks take.
data Load { mix: Mix, fast_percent: Int, spare_percent: Int }

fn heap_for(load: Load, taken: Int) -> ZoneHeap {
  fast = taken * load.fast_percent / 100
  camera = taken / 5
  size = taken + taken * load.spare_percent / 100
  ZoneHeap.new(List.filled(size, u8(0)), [
    Zone { start: 0, size: fast, abilities: :fast, cycles: 1 },
    Zone { start: fast, size: camera, abilities: :device, cycles: 4 },
    Zone { start: fast + camera, size: size - fast - camera, cycles: 10 },
  ])
}

// The first half of the blocks are busy in the first match, the rest in the second, and then any.
fn time_season(load: Load) {
  var rng = random.new(1), blocks = List<Block>()
  requests = List.filled_by(count, at => load.mix.request(edit rng, at, count))
  taken = requests.sum(request => request.size.round_up(request.alignment))
  var heap = heap_for(load, taken)
  for request in requests {
    blocks.push(heap.allocate(request)) catch _ {}
  }

  for played in 0..4 {
    for at, block in blocks {
      is_busy = played >= 2 or played == 2 * at / count
      _ = heap.set_accesses(block, u32(rng.below(if is_busy { 100_000 } else { 10 })))
    }

    _ = in_time("rebalancing {load}", () => heap.rebalance())
    for parts in [2, 20, 200] {
      var other = copy heap
      request = Request { size: taken * load.fast_percent / 100 / parts, required: :fast }
      _ = in_time("making room in {load}", () => other.make_room(request) catch _ { [] })
    }
  }
}

fn main() {
  for mix in Mix.all {
    for fast_percent in [1, 10, 40] {
      for spare_percent in [0, 1, 5, 100] { time_season(Load { mix, fast_percent, spare_percent }) }
    }
  }
}
