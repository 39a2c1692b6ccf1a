// Promotes many more blocks than fit in the cheaper zones, and fails if that takes far longer than
// sorting and copying them would. Their padding leaves gaps there that almost hold the rest.
import random
import zoneheap { Request }
import /bench/controller { controller }
import ./support/checks { check, in_time }

const count = 100_000

// Promotion needs about 0.1 s. One that tries every gap for each block needs up to a minute.
const time_limit = 3s

// Each block's size and alignment are drawn from these.
fn time_promotion(sizes: [Int], alignments: [Int]) {
  var heap = controller(256 * count), rng = random.new(1)
  for _ in 0..count {
    _ = heap.allocate(Request {
      size: sizes[rng.below(sizes.size)],
      alignment: alignments[rng.below(alignments.size)],
      accesses: u32(rng.below(5000)),
      is_movable: true,
    })
  }

  what = "promoting sizes to {sizes.max() else 0} at {alignments}"
  moves = in_time(what, () => heap.promote(), time_limit)
  check(not moves.is_empty(), "{what} moves blocks")
}

fn main() {
  size_mixes: List<List<Int>> = [
    List.filled_by(128, at => at + 1),
    List.filled_by(24, at => at + 1),
    [16],
    [64],
  ]
  alignment_mixes: List<List<Int>> = [[1], [8], [64], [8, 16, 128], [1, 2, 4, 8, 16, 32, 64]]
  for sizes in size_mixes {
    for alignments in alignment_mixes { time_promotion(sizes, alignments) }
  }
}
