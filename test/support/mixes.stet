// The sizes and alignments of an ordinary load.
import random
import zoneheap { Request }

pub type Mix =
  // The benchmark's sizes.
  | varied
  // Each group is one block, and many cost the same.
  | equal
  // Every block leaves a gap that almost holds another.
  | padded
  // Large blocks replace small ones, so the groups are long.
  | small_then_large

// The request at this position among so many.
pub fn Mix.request(self, edit rng: random.Rng, at: Int, count: Int) -> Request {
  size = match self {
    :varied => 8 + 8 * rng.below(1 << rng.below(9))
    :equal => 64
    :padded => 1 + rng.below(96)
    :small_then_large => if at < count / 2 { 8 } else { 8 + 8 * rng.below(256) }
  }

  Request { size, is_movable: true, alignment: if self == :padded { 64 } else { 8 } }
}
