// What a caller asks for, and why it may be refused.
import ./abilities { Abilities }
import ./layout { Needs }

pub data Request {
  // In bytes.
  size: Int,
  // The block always has these.
  required: Abilities = :plain,
  // The block gets these if there's room outside the reserves.
  preferred: Abilities = :plain,
  // How often the block is expected to be read or written, as in the next match.
  accesses: u32 = 0,
  // Whether promotion may change the block's address.
  is_movable: Bool = false,
  // The block's address in the region is a multiple of this power of two.
  alignment: Int = 1,
}

pub data Refusal { request: Request, reason: Reason }

pub type Reason =
  // The size is less than 1.
  | bad_size
  // The alignment isn't a power of two.
  | bad_alignment
  | no_room

internal inline fn needs_of(request: Request) -> Needs fails Refusal {
  if request.size < 1 { fail Refusal { request, reason: :bad_size } }
  if not request.alignment.is_power_of_two() { fail Refusal { request, reason: :bad_alignment } }

  Needs {
    size: u32.of(request.size) else fail Refusal { request, reason: :no_room },
    accesses: request.accesses,
    required: request.required,
    preferred: request.preferred,
    alignment_bits: u8(request.alignment.trailing_zeros()),
    is_movable: request.is_movable,
  }
}
