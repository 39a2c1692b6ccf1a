// Why a request was refused.
import ./abilities { Abilities }
import ./gaps { Reach }
import ./layout { Layout, Needs }
import ./requests { Request }

pub data Refusal { request: Request, reason: Reason }

// The first of these that applies is given. From `reserved` on, they speak only of the zones that
// have the required abilities, and from `too_large` on, only of the parts that the request may use.
pub type Reason =
  // The size is less than 1.
  | bad_size
  // The alignment isn't a power of two.
  | bad_alignment
  // No zone has these required abilities. If it's both, each may be in a different zone.
  | no_zone_has(Abilities)
  // The block would fit in this zone, but only by using a reserve that's kept for others.
  | reserved(Int)
  // Even an empty heap would have room for only this many bytes.
  | too_large(Int)
  // There's a gap of the size, but not at the alignment.
  | misaligned
  // A zone has this many bytes free, which would be enough if they were in one piece.
  | fragmented(Int)
  // No zone has more than this many bytes free.
  | full(Int)

Refusal is Shown {
  fn text(self) -> Text {
    Request { size, required, alignment, .. } = @request
    memory = if required == :plain { "memory" } else { "{required.words} memory" }
    why = match @reason {
      :bad_size => "a block needs at least 1 byte"
      :bad_alignment => "the alignment {alignment} isn't a power of two"
      :no_zone_has(missing) => "no zone is {missing.words}"
      :reserved(zone) => "zone {zone} has room only in its reserve, which is kept for other needs"
      :too_large(most) => "no zone could ever give it more than {most.with_commas()}"
      :misaligned => "no gap holds it at a multiple of {alignment}"
      :fragmented(free) => "a zone has {free.with_commas()} free for it, but not in one piece"
      :full(free) => "no zone has more than {free.with_commas()} free for it"
    }

    "can't place {size.with_noun("byte", "bytes")} in {memory}: {why}"
  }
}

// Explains a request that there's no place for.
internal fn explain(layout: Layout, request: Request) -> Refusal {
  Refusal { request, reason: reason_for(layout, request) }
}

fn reason_for(layout: Layout, request: Request) -> Reason {
  if request.size < 1 { return :bad_size }
  if not request.alignment.is_power_of_two() { return :bad_alignment }
  if missing_abilities(layout, request.required) is some(missing) { return :no_zone_has(missing) }

  var most_usable = 0, most_free = 0, has_gap = false
  for zone, memory in layout.memories {
    if not memory.abilities.has_all(request.required) { continue }
    is_demanding = memory.opens_reserve_to(request.required)
    if request.needs() is some(needs) {
      if not is_demanding and fits(layout, zone, :reserve, needs) { return :reserved(zone) }
      if needs.alignment_bits > 0 and not has_gap {
        unaligned = Needs { ..needs, alignment_bits: 0 }
        has_gap = fits(layout, zone, :open_part, unaligned)
          or (is_demanding and fits(layout, zone, :reserve, unaligned))
      }
    }

    limit = if is_demanding { memory.end } else { memory.reserve_start }
    free = layout.free_bytes[zone]
    most_usable = max(most_usable, Int(limit - memory.start))
    most_free = max(most_free, free.open + if is_demanding { free.reserved } else { 0 })
  }

  if request.size > most_usable { return :too_large(most_usable) }
  if has_gap { return :misaligned }
  if request.size <= most_free { :fragmented(most_free) } else { :full(most_free) }
}

fn fits(layout: Layout, zone: Int, reach: Reach, needs: Needs) -> Bool {
  proved require 0 <= zone < layout.memories.size and needs.size > 0

  layout.find(u8(zone), reach, needs) is not none
}

// Returns the required abilities that no zone has at all, or else all of them if no zone has them
// together.
fn missing_abilities(layout: Layout, required: Abilities) -> Abilities? {
  var missing = required
  for memory in layout.memories {
    if memory.abilities.has_all(required) { return none }
    missing = missing.without(memory.abilities)
  }

  if missing == :plain { required } else { missing }
}
