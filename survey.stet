// Lists the groups that could make room in one zone, and finds out by a trial what each would cost.
//
// A trial places the group's blocks in a copy of the other zones' gaps, which gives a plan. So the
// heap itself never has anything to undo.
part proofs/survey

import ./layout { Layout, Location, Needs, Spot, aligned, is_allowed, out_of_slots }
import ./placement { Ranking }
import ./plans {
  Plan, Push, are_apart, can_be_made, is_in_the_way, is_place, location_of, makes_room,
  one_more_push,
}
import ./prices { price_of }
import ./trial_gaps { TrialGaps, are_trial_gaps_in }

// One zone's blocks, and the room that there is for them elsewhere. It's good until the layout
// changes.
internal type Survey {
  internal readonly zone: u8,
  // The slots of the zone's blocks, in order of address.
  internal readonly ids: List<u32>,
  // One for each zone. Between trials, they have the same gaps as the layout, in the same order.
  internal readonly trial_gaps: List<TrialGaps>,
  // For each alignment that those blocks have, the largest block that each zone's open part holds.
  largest: List<List<Int>>,
}

// The blocks first..end of a survey's zone.
internal data Group { first: Size, end: Size }

internal fn Survey.new(layout: Layout, take trial_gaps: List<TrialGaps>, zone: u8) -> Survey {
  proved require zone < layout.memories.size and are_trial_gaps_in(trial_gaps, layout)
  claim never panics
  claim terminates
  claim result.zone == zone and result.is_of(layout)

  ids = layout.blocks_in(zone)
  var largest = List.filled(63, List<Int>())
  for id in ids {
    invariant every it in largest { it.is_empty() or it.size == trial_gaps.size }

    bits = layout.slots[id].needs.alignment_bits
    if largest[bits].is_empty() { largest[bits] = trial_gaps.map(it => it.largest_fit(bits)) }
  }

  Survey { zone, ids, trial_gaps, largest }
}

// Gives up the copied gaps, so that another zone's survey needn't copy them again.
internal fn Survey.into_trial_gaps(take self) -> List<TrialGaps> { take @trial_gaps }

// What each of the zone's blocks was requested with, in order of address.
internal fn Survey.blocks(self, layout: Layout) -> List<Needs> {
  proved require @is_of(layout)
  claim never panics
  claim result.size == @ids.size
  claim every needs in result { needs.size > 0 and @knows(layout, needs) }

  @ids.map(id => layout.slots[id].needs)
}

// The most bytes that one gap of a zone's open part holds, at this block's alignment.
internal inline fn Survey.largest_fit(self, needs: Needs, zone: u8) -> Int {
  @largest[needs.alignment_bits][zone]
}

// Whether one of the blocks may try a zone when it's pushed out. It tries those that it may in the
// order that `Ranking.open_order` gives, as a new request like it would.
internal inline fn Survey.is_destination(self, layout: Layout, needs: Needs, zone: u8) -> Bool {
  proved require @knows(layout, needs) and zone < layout.memories.size

  zone != @zone
    and needs.size <= @largest_fit(needs, zone)
    and layout.memories[zone].abilities.has_all(needs.required)
}

// The runs of blocks whose leaving would make room before `limit`, and that have none to spare.
internal fn Survey.groups_for(self, layout: Layout, needs: Needs, limit: u32) -> List<Group> {
  proved require layout.has_in_order(@zone, @ids) and limit <= layout.memories[@zone].end
  claim never panics
  claim terminates
  claim every group in result { group.is_within(@ids.size) }
  claim every group in result { is_group(group, @ids, layout, @zone, needs, limit) }

  var groups = List<Group>(), end = 0, gap_start = layout.memories[@zone].start
  for first, id in @ids {
    invariant 0 <= end <= @ids.size and gap_start >= layout.memories[@zone].start
    invariant every at in 0..first { layout.slots[@ids[at]].end() <= gap_start }

    room_end = aligned(gap_start, needs.alignment_bits) + needs.size
    if room_end > limit { break }
    while end < @ids.size and layout.slots[@ids[end]].start < room_end { end += 1 }

    proof run_is_a_group(
      Group { first, end },
      @ids,
      layout,
      @zone,
      needs,
      limit,
      room_end - needs.size,
    )

    // An earlier run that ends at the same block can spare its first.
    if groups.last()?.end == end { _ = groups.pop() }
    groups.push(Group { first, end })
    gap_start = layout.slots[id].end()
  }

  groups
}

// Gives a block the place that a new one like it would get among the other zones' open parts.
inline fn Survey.place(edit self, layout: Layout, ranking: Ranking, at: Size) -> Spot? {
  proved require @is_of(layout) and ranking.is_for(layout.memories) and at < @ids.size
  spec placed = layout.slots[old @ids[at]].needs

  claim never panics except [out_of_slots]
  claim terminates
  claim @is_of(layout) and @zone == old @zone and @ids == old @ids
  claim every other: Location {
    if is_taken(old @trial_gaps, other) {
      is_taken(@trial_gaps, other)
        and if result is some(spot) {
          other.zone != spot.zone or are_apart(other, location_of(spot, placed.size))
        }
    }
  }

  claim if result is some(spot) {
    placed.is_movable
      and spot.zone != @zone
      and is_allowed(layout.memories, spot.zone, spot.start, placed)
      and spot.start + placed.size <= layout.memories[spot.zone].reserve_start
      and layout.is_free(spot.start, placed.size)
      and is_taken(@trial_gaps, location_of(spot, placed.size))
  }

  id = @ids[at]
  needs = layout.slots[id].needs
  if not needs.is_movable { return none }
  for zone in ranking.open_order(needs) {
    invariant @is_of(layout) and @zone == old @zone and @ids == old @ids
    invariant every other: Location {
      if is_taken(old @trial_gaps, other) { is_taken(@trial_gaps, other) }
    }

    if not @is_destination(layout, needs, zone) { continue }
    if @trial_gaps[zone].place(id, needs) is some(spot) { return spot }
  }

  none
}

// Works out where a group's blocks would go, up to the first that's stuck or is a loss too many.
// Also returns how many gaps that used or passed, which shows how long it took.
internal fn Survey.try_out(
  edit self,
  layout: Layout,
  ranking: Ranking,
  group: Group,
  most_losses: Int,
) -> (Plan, Size) {
  proved require @is_of(layout) and ranking.is_for(layout.memories)
  proved require group.is_within(@ids.size)
  claim never panics except [out_of_slots]
  claim terminates
  claim @is_of(layout) and @zone == old @zone and @ids == old @ids
  claim result.0.price.is_within(@ids.size) and result.0.pushes.size <= @ids.size
  claim result.0.is_priced(layout) and can_be_made(result.0.pushes, layout, @zone)
  claim if result.0.price.stuck == 0 and result.0.price.losses <= most_losses {
    every at in group.first..group.end { result.0.pushes.get(at - group.first)?.id == @ids[at] }
  }

  var plan = Plan {}
  for at in group.first..group.end {
    invariant plan.pushes.size == at - group.first
    invariant plan.price.stuck == 0 and plan.price.is_within(plan.pushes.size)
    invariant plan.is_priced(layout) and can_be_made(plan.pushes, layout, @zone)
    invariant every done, push in plan.pushes {
      push.id == @ids[group.first + done] and is_taken(@trial_gaps, push.to(layout))
    }

    spot = @place(layout, ranking, at) else {
      plan.price.stuck = 1
      break
    }

    push = Push { id: @ids[at], spot }
    needs = layout.slots[push.id].needs
    price = price_of(needs, layout.memories[@zone], layout.memories[spot.zone])
    proof one_more_push(plan.pushes, push, layout, @zone)
    plan.pushes.push(push)
    plan.price = plan.price.plus(price)
    if plan.price.losses > most_losses { break }
  }

  gaps_changed = @trial_gaps.sum(it => it.gaps_changed())
  for edit gaps in @trial_gaps { gaps.restore() }
  (plan, gaps_changed)
}

// What follows is only for proofs, and is never compiled.

internal spec fn Survey.is_of(self, layout: Layout) -> Bool {
  layout.has_in_order(@zone, @ids)
    and (every id in @ids { @knows(layout, layout.slots[id].needs) })
    and are_trial_gaps_in(@trial_gaps, layout)
}

// Whether it has measured the room at this block's alignment.
internal spec fn Survey.knows(self, layout: Layout, needs: Needs) -> Bool {
  @largest.get(needs.alignment_bits)?.size == layout.memories.size
}

internal spec fn Group.is_within(self, blocks: Int) -> Bool { @first < blocks and @end <= blocks }

// Whether the trial can give none of these bytes to another block.
spec fn is_taken(trial_gaps: [TrialGaps], at: Location) -> Bool {
  trial_gaps.get(at.zone) is some(gaps) and gaps.is_clear_of(at)
}

// Whether the group has every block that's in the way of some place.
internal spec fn is_group(
  group: Group,
  ids: [u32],
  layout: Layout,
  zone: Int,
  needs: Needs,
  limit: Int,
) -> Bool {
  opaque
  group.first < ids.size and group.end <= ids.size and any start: Int {
    is_place(start, layout, zone, needs, limit) and every id, slot in layout.slots {
      if is_in_the_way(slot, start, needs.size) {
        any at in group.first..group.end { ids[at] == id }
      }
    }
  }
}
