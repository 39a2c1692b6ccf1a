// What a caller asks for.
import ./abilities { Abilities }
import ./layout { Needs }

pub data Request {
  // In bytes.
  size: Int,
  // The block always has these.
  required: Abilities = :plain,
  // The block gets these if there's room outside the reserves.
  preferred: Abilities = :plain,
  // How often the block is expected to be read or written, as in the next match.
  accesses: u32 = 0,
  // Whether promotion, rebalancing and making room may change the block's address.
  is_movable: Bool = false,
  // The block's address in the region is a multiple of this power of two.
  alignment: Int = 1,
}

// Returns none if no block could have the request's size or alignment.
internal inline fn Request.needs(self) -> Needs? {
  claim if result is some(needs) { @is_kept_as(needs) }
  claim (result is not none) == (1 <= @size < 1 << 32 and @alignment.is_power_of_two())

  if @size < 1 or not @alignment.is_power_of_two() { return none }
  Needs {
    size: try u32.of(@size),
    accesses: @accesses,
    required: @required,
    preferred: @preferred,
    alignment_bits: u8(@alignment.trailing_zeros()),
    is_movable: @is_movable,
  }
}

// Whether these needs say all that the request did.
internal spec fn Request.is_kept_as(self, needs: Needs) -> Bool {
  needs.size == @size
    and needs.required == @required
    and needs.preferred == @preferred
    and needs.accesses == @accesses
    and needs.is_movable == @is_movable
    and needs.alignment() == @alignment
}
