// Why a request was refused.
import ./abilities { Abilities }
import ./gaps { Reach }
import ./layout { Layout, Needs, aligned }
import ./placement { has_open_room, has_reserve_room }
import ./requests { Request }

pub data Refusal { request: Request, reason: Reason }

// The first of these that applies is given. From `reserved` on, they speak only of the zones that
// have the required abilities, and from `too_large` on, only of the parts that the request may use.
pub type Reason =
  // The size is less than 1.
  | bad_size
  // The alignment isn't a power of two.
  | bad_alignment
  // No zone has these required abilities. If it's both, each may be in a different zone.
  | no_zone_has(Abilities)
  // The block would fit in this zone, but only by using a reserve that's kept for others.
  | reserved(Int)
  // Even an empty heap would have room for only this many bytes, or fewer at an alignment.
  | too_large(Int)
  // There's a gap of the size, but not at the alignment. Or an empty heap would have such a gap,
  // and none at the alignment.
  | misaligned
  // A zone has this many bytes free, which is enough, but not in one piece. With this reason and
  // the next, freeing blocks can always make room.
  | fragmented(Int)
  // No zone has more than this many bytes free.
  | full(Int)

Refusal is Shown {
  fn text(self) -> Text {
    Request { size, required, alignment, .. } = @request
    memory = if required == :plain { "memory" } else { "{required.words} memory" }
    why = match @reason {
      :bad_size => "a block needs at least 1 byte"
      :bad_alignment => "the alignment {alignment} isn't a power of two"
      :no_zone_has(missing) => "no zone is {missing.words}"
      :reserved(zone) => "zone {zone} has room only in its reserve, which is kept for other needs"
      :too_large(most) => "no zone could ever give it more than {most.with_commas()}"
      :misaligned => "no gap holds it at a multiple of {alignment}"
      :fragmented(free) => "a zone has {free.with_commas()} free for it, but not in one piece"
      :full(free) => "no zone has more than {free.with_commas()} free for it"
    }

    "can't place {size.with_noun("byte", "bytes")} in {memory}: {why}"
  }
}

// Explains a request that there's no place for.
internal fn explain(layout: Layout, request: Request) -> Refusal {
  proved require has_no_open_room(layout, request)
  claim result.request == request and is_true_reason(result.reason, layout, request)

  Refusal { request, reason: reason_for(layout, request) }
}

fn reason_for(layout: Layout, request: Request) -> Reason {
  proved require has_no_open_room(layout, request)
  claim never panics
  claim is_true_reason(result, layout, request)

  if request.size < 1 { return :bad_size }
  if not request.alignment.is_power_of_two() { return :bad_alignment }
  if missing_abilities(layout, request.required) is some(missing) { return :no_zone_has(missing) }

  var most_usable = 0, most_free = 0, has_gap = false
  for zone, memory in layout.memories {
    // Both maximums cover the zones so far.
    invariant is_most(most_usable, zone, layout, request.required, :usable)
    invariant is_most(most_free, zone, layout, request.required, :free)
    invariant if request.needs() is some(needs) {
      has_gap
        == (needs.alignment_bits > 0
          and any done in 0..zone { has_unaligned_room(layout, done, needs) })
    } else {
      not has_gap
    }

    if not memory.abilities.has_all(request.required) { continue }
    is_demanding = memory.opens_reserve_to(request.required)
    if request.needs() is some(needs) {
      if not is_demanding and fits(layout, zone, :reserve, needs) { return :reserved(zone) }
      if needs.alignment_bits > 0 and not has_gap {
        unaligned = Needs { ..needs, alignment_bits: 0 }
        has_gap = fits(layout, zone, :open_part, unaligned)
          or (is_demanding and fits(layout, zone, :reserve, unaligned))
      }
    }

    free = layout.free_bytes[zone]
    most_usable = max(most_usable, Int(memory.end_for(request.required) - memory.start))
    most_free = max(most_free, free.open + if is_demanding { free.reserved } else { 0 })
  }

  if request.size > most_usable { return :too_large(most_usable) }
  if has_gap or not could_ever_fit(layout, request) { return :misaligned }
  if request.size <= most_free { :fragmented(most_free) } else { :full(most_free) }
}

fn could_ever_fit(layout: Layout, request: Request) -> Bool {
  proved require request.size >= 1 and request.alignment.is_power_of_two()
  claim never panics
  claim result == fits_when_empty(layout, request)

  needs = request.needs() else return false
  for zone, memory in layout.memories {
    invariant every done in 0..zone {
      every start: Int { not fits_when_empty_at(layout, request, done, start) }
    }

    if not memory.abilities.has_all(needs.required) { continue }
    first = aligned(memory.start, needs.alignment_bits)
    if first + needs.size <= memory.end_for(needs.required) {
      prove fits_when_empty_at(layout, request, zone, first)
      return true
    }
  }

  false
}

fn fits(layout: Layout, zone: Int, reach: Reach, needs: Needs) -> Bool {
  proved require 0 <= zone < layout.memories.size and needs.size > 0
  claim if result {
    layout.has_room(zone, reach, needs) or layout.has_room(zone, :open_part, needs)
  } else {
    not layout.has_room(zone, reach, needs)
  }

  layout.find(u8(zone), reach, needs) is not none
}

// Returns the required abilities that no zone has at all, or else all of them if no zone has them
// together.
fn missing_abilities(layout: Layout, required: Abilities) -> Abilities? {
  claim (result is none) == any memory in layout.memories { memory.abilities.lacks(required) == 0 }
  claim if result is some(missing) {
    required.lacks(missing) == 0
      and every memory in layout.memories { memory.abilities.lacks(missing) > 0 }
  }

  var missing = required
  for at, memory in layout.memories {
    invariant every done in layout.memories[..at] {
      done.abilities.lacks(required) > 0 and done.abilities.shared_with(missing) == :plain
    }

    if memory.abilities.has_all(required) { return none }
    missing = missing.without(memory.abilities)
  }

  if missing == :plain { required } else { missing }
}

// What follows is only for proofs, and is never compiled.

// Whether what a reason says is so, for a request that has no place.
internal spec fn is_true_reason(reason: Reason, layout: Layout, request: Request) -> Bool {
  opaque
  Request { size, required, alignment, .. } = request
  zones = layout.memories.size
  has_gap = request.needs() is some(needs)
    and needs.alignment_bits > 0
    and any zone in 0..zones { has_unaligned_room(layout, zone, needs) }
  could_fit = fits_when_empty(layout, request)
  match reason {
    :bad_size => size < 1
    :bad_alignment => not alignment.is_power_of_two()
    :no_zone_has(missing) => required.lacks(missing) == 0
      and every memory in layout.memories { memory.abilities.lacks(missing) > 0 }
    :reserved(zone) => layout.memories.get(zone) is some(memory)
      and memory.abilities.lacks(required) == 0
      and not memory.opens_reserve_to(required)
      and request.needs() is some(needs)
      and layout.has_room(zone, :reserve, needs)
    :too_large(most) => size > most and is_most(most, zones, layout, required, :usable)
    :misaligned => has_gap
      or (not could_fit
        and any zone in 0..zones { size <= bytes_for(layout, zone, required, :usable) })
    :fragmented(free) =>
      could_fit and size <= free and is_most(free, zones, layout, required, :free) and not has_gap
    :full(free) => could_fit and size > free and is_most(free, zones, layout, required, :free)
  }
}

// Whether a zone would have a place for the request, if every block were freed.
spec fn fits_when_empty(layout: Layout, request: Request) -> Bool {
  any zone in 0..layout.memories.size {
    any start: Int { fits_when_empty_at(layout, request, zone, start) }
  }
}

spec fn fits_when_empty_at(layout: Layout, request: Request, zone: Int, start: Int) -> Bool {
  memory = layout.memories.get(zone) else return false
  request.alignment >= 1
    and start % request.alignment == 0
    and memory.start <= start
    and start + request.size <= memory.start + bytes_for(layout, zone, request.required, :usable)
}

internal spec fn has_no_open_room(layout: Layout, request: Request) -> Bool {
  needs = request.needs() else return true
  every zone in 0..layout.memories.size { not has_open_room(layout, zone, needs) }
}

spec fn has_unaligned_room(layout: Layout, zone: Int, needs: Needs) -> Bool {
  unaligned = Needs { ..needs, alignment_bits: 0 }
  has_open_room(layout, zone, unaligned) or has_reserve_room(layout, zone, unaligned)
}

spec type Counted = usable | free

// Whether this is the most bytes that one of the first few zones has for such a request.
spec fn is_most(
  most: Int,
  zones: Int,
  layout: Layout,
  required: Abilities,
  counted: Counted,
) -> Bool {
  most >= 0
    and (every zone in 0..zones { bytes_for(layout, zone, required, counted) <= most })
    and (most == 0 or any zone in 0..zones { bytes_for(layout, zone, required, counted) == most })
}

// How many of a zone's bytes a request may use, or how many of those are free.
spec fn bytes_for(layout: Layout, zone: Int, required: Abilities, counted: Counted) -> Int {
  memory = layout.memories.get(zone) else return 0
  free = layout.free_bytes.get(zone) else return 0
  if memory.abilities.lacks(required) > 0 { return 0 }
  open = if counted == :free { free.open } else { Int(memory.reserve_start) - memory.start }
  reserved = if counted == :free { free.reserved } else { Int(memory.end) - memory.reserve_start }
  if memory.opens_reserve_to(required) { open + reserved } else { open }
}
