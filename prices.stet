// What it costs to push blocks out of a zone. The best group is the one with the lowest price.
import ./layout { Needs }
import ./moving { cycles_saved, loses_a_preference }
import ./zones { Memory }

// What it takes to push some blocks out. Lower is better, and each field outweighs those after it.
internal data Price {
  // How many can't leave.
  stuck: Int = 0,
  // How many lose a preference that they were granted.
  losses: Int = 0,
  // The opposite of their total saving.
  cycles: i128 = 0,
}

Price is Ordered

// Every usable group is cheaper than this, and no other is.
internal const any_usable = Price { losses: Int.max_value() }

internal fn Price.plus(self, other: Price) -> Price {
  Price {
    stuck: @stuck + other.stuck,
    losses: @losses + other.losses,
    cycles: @cycles + other.cycles,
  }
}

internal fn Price.minus(self, other: Price) -> Price {
  Price {
    stuck: @stuck - other.stuck,
    losses: @losses - other.losses,
    cycles: @cycles - other.cycles,
  }
}

internal inline fn price_of(needs: Needs, from: Memory, to: Memory) -> Price {
  claim never panics
  claim result.is_within(1)

  Price { losses: Int(loses_a_preference(needs, from, to)), cycles: -cycles_saved(needs, from, to) }
}

// What follows is only for proofs, and is never compiled.

// What one block's push can cost or save, rounded up. That's fewer than 2^33 accesses, counting its
// copy, at fewer than 2^33 cycles in its two zones together.
internal const most_cycles_per_push: i128 = 1 << 66

// Whether so many blocks could have this price. That's why no sum of prices overflows.
internal spec fn Price.is_within(self, blocks: Int) -> Bool {
  @stuck >= 0 and @losses >= 0 and @is_difference_within(blocks)
}

// The same for a difference between prices, any of whose fields may be negative.
internal spec fn Price.is_difference_within(self, blocks: Int) -> Bool {
  -blocks <= @stuck <= blocks
    and -blocks <= @losses <= blocks
    and -blocks * most_cycles_per_push <= @cycles <= blocks * most_cycles_per_push
}
