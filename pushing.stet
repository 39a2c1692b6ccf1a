// Pushes a group of neighboring blocks out of a zone, to make room there for another.
//
// A group is first tried on a copy of the other zones' gaps, which gives a plan. Only a plan in
// which every block has found room is carried out, so the heap itself never has anything to undo.
part proofs/pushing

import ./floors { Contender, Floors, Group }
import ./kinds { KindCount, raise_floors }
import ./layout { Layout, Location, Needs, Spot, aligned, is_allowed, out_of_slots }
import ./placement { Ranking }
import ./plans {
  Plan, Push, are_apart, can_be_made, is_in_the_way, is_place, location_of, makes_room,
  makes_usable_room, one_more_push,
}
import ./prices { Price, any_usable, price_of }
import ./trial_gaps { TrialGaps, are_trial_gaps_in, trial_gaps_in }
import ./zones { max_zones }

// What's needed to compare one zone's groups. It's good until the layout changes.
internal type Survey {
  zone: u8,
  // The slots of the zone's blocks, in order of address.
  ids: List<u32>,
  floors: Floors,
  // One for each zone. Between trials, they have the same gaps as the layout, in the same order.
  trial_gaps: List<TrialGaps>,
}

// Looking at this many gaps takes about as long as placing a block.
const gaps_per_step = 4

// The survey mustn't be asked to make room for more than `most_needed` bytes.
internal fn Survey.new(
  layout: Layout,
  take trial_gaps: List<TrialGaps>,
  ranking: Ranking,
  zone: u8,
  most_needed: u32,
) -> Survey {
  proved require zone < layout.memories.size and ranking.is_for(layout.memories)
  proved require are_trial_gaps_in(trial_gaps, layout)
  claim never panics
  claim terminates
  claim result.is_of(layout, zone)

  ids = layout.blocks_in(zone)
  floors = Floors.new(layout, trial_gaps, ranking, zone, ids, most_needed)
  Survey { zone, ids, floors, trial_gaps }
}

// The runs of blocks whose leaving would make room before `limit`, and that have none to spare.
fn Survey.groups_for(self, layout: Layout, needs: Needs, limit: u32) -> List<Group> {
  proved require layout.has_in_order(@zone, @ids) and limit <= layout.memories[@zone].end
  claim never panics
  claim terminates
  claim every group in result { group.first < @ids.size and group.end <= @ids.size }
  claim every group in result { is_group(group, @ids, layout, @zone, needs, limit) }

  var groups = List<Group>(), end = 0, gap_start = layout.memories[@zone].start
  for first, id in @ids {
    invariant 0 <= end <= @ids.size and gap_start >= layout.memories[@zone].start
    invariant every at in 0..first { layout.slots[@ids[at]].end() <= gap_start }

    room_end = aligned(gap_start, needs.alignment_bits) + needs.size
    if room_end > limit { break }
    while end < @ids.size and layout.slots[@ids[end]].start < room_end { end += 1 }

    proof run_is_a_group(
      Group { first, end },
      @ids,
      layout,
      @zone,
      needs,
      limit,
      room_end - needs.size,
    )

    // An earlier run that ends at the same block can spare its first.
    if groups.last()?.end == end { _ = groups.pop() }
    groups.push(Group { first, end })
    gap_start = layout.slots[id].end()
  }

  groups
}

// Gives a block the place that a new one like it would get among the other zones' open parts.
inline fn Survey.place(edit self, layout: Layout, ranking: Ranking, at: Size) -> Spot? {
  proved require @is_of(layout, @zone) and ranking.is_for(layout.memories) and at < @ids.size
  spec placed = layout.slots[old @ids[at]].needs

  claim never panics except [out_of_slots]
  claim terminates
  claim @is_of(layout, old @zone) and @ids == old @ids
  claim every other: Location {
    if is_taken(old @trial_gaps, other) {
      is_taken(@trial_gaps, other)
        and if result is some(spot) {
          other.zone != spot.zone or are_apart(other, location_of(spot, placed.size))
        }
    }
  }

  claim if result is some(spot) {
    placed.is_movable
      and spot.zone != @zone
      and is_allowed(layout.memories, spot.zone, spot.start, placed)
      and spot.start + placed.size <= layout.memories[spot.zone].reserve_start
      and layout.is_free(spot.start, placed.size)
      and is_taken(@trial_gaps, location_of(spot, placed.size))
  }

  id = @ids[at]
  needs = layout.slots[id].needs
  if not needs.is_movable { return none }
  for zone in ranking.open_order(needs) {
    invariant @is_of(layout, old @zone) and @ids == old @ids
    invariant every other: Location {
      if is_taken(old @trial_gaps, other) { is_taken(@trial_gaps, other) }
    }

    if zone == @zone or not @floors.room.holds(needs, zone) { continue }
    if not layout.memories[zone].abilities.has_all(needs.required) { continue }
    if @trial_gaps[zone].place(id, needs) is some(spot) { return spot }
  }

  none
}

// Works out where a group's blocks would go, up to the first that's stuck or is a loss too many.
// Also returns about how long that took, where placing a block is one step.
fn Survey.try_out(
  edit self,
  layout: Layout,
  ranking: Ranking,
  group: Group,
  most_losses: Int,
) -> (Plan, Int) {
  proved require @is_of(layout, @zone) and ranking.is_for(layout.memories)
  proved require group.first < @ids.size and group.end <= @ids.size
  claim never panics except [out_of_slots]
  claim terminates
  claim @is_of(layout, old @zone) and @ids == old @ids
  claim result.1 >= 0
  claim result.0.price.stuck >= 0
    and result.0.is_priced(layout)
    and can_be_made(result.0.pushes, layout, @zone)
  claim if result.0.price.stuck == 0 and result.0.price.losses <= most_losses {
    every at in group.first..group.end { result.0.pushes.get(at - group.first)?.id == @ids[at] }
  }

  var plan = Plan {}
  for at in group.first..group.end {
    invariant @is_of(layout, old @zone) and @ids == old @ids
    invariant plan.pushes.size == at - group.first
    invariant plan.price.stuck == 0 and plan.price.is_within(plan.pushes.size)
    invariant plan.is_priced(layout) and can_be_made(plan.pushes, layout, @zone)
    invariant every done, push in plan.pushes {
      push.id == @ids[group.first + done] and is_taken(@trial_gaps, push.to(layout))
    }

    spot = @place(layout, ranking, at) else {
      plan.price.stuck = 1
      break
    }

    push = Push { id: @ids[at], spot }
    needs = layout.slots[push.id].needs
    price = price_of(needs, layout.memories[@zone], layout.memories[spot.zone])
    proof one_more_push(plan.pushes, push, layout, @zone)
    plan.pushes.push(push)
    plan.price = plan.price.plus(price)
    if plan.price.losses > most_losses { break }
  }

  steps = 1 + plan.pushes.size + @trial_gaps.sum(it => it.gaps_changed()) / gaps_per_step
  for edit gaps in @trial_gaps { gaps.restore() }
  @floors.learn(
    Group { ..group, end: group.first + plan.pushes.size + plan.price.stuck },
    plan.price,
  )
  (plan, steps)
}

// Whether a group could have a lower price than the bar, or the same price and a lower address.
fn Survey.could_beat(self, contender: Contender, bar: (Price, Int)) -> Bool {
  proved require contender.group.is_within(@floors.size())

  (max(contender.floor, @floors.of(contender.group)), contender.group.first) < bar
}

// About how long it takes to raise the floors by one kind of block.
fn Survey.steps_for_a_kind(self) -> Int {
  proved require @trial_gaps.size <= max_zones
  claim never panics
  claim 0 <= result <= 1 << 48

  @ids.size / 2 + @trial_gaps.sum(it => it.real_gaps().size) / gaps_per_step
}

// Raising the floors pays only if trials don't soon settle it. So each round makes trials for about
// as long as this many kinds of block take, and then raises the floors by them. The last has no
// limit.
const rounds: List<KindCount?> = [2, 8, 32, 128, 512, none]

// Plans for the cheapest group that makes room before `limit`, or the first of equally cheap ones.
// Returns none unless its price is less than `to_beat`.
internal fn Survey.best_plan(
  edit self,
  layout: Layout,
  ranking: Ranking,
  needs: Needs,
  limit: u32,
  to_beat: Price,
) -> Plan? {
  proved require @is_of(layout, @zone) and ranking.is_for(layout.memories)
  proved require limit <= layout.memories[@zone].end and to_beat.stuck == 0
  claim never panics except [out_of_slots]
  claim terminates
  claim @is_of(layout, old @zone)
  claim if result is some(plan) {
    plan.price < to_beat
      and plan.price.stuck == 0
      and plan.is_priced(layout)
      and makes_room(plan.pushes, layout, @zone, needs, limit)
  }

  var contenders = @floors.shortlist(@groups_for(layout, needs, limit), to_beat)
  var best: Plan? = none, bar = (to_beat, 0)
  for kinds in rounds {
    invariant bar <= (to_beat, 0)
    invariant every it in contenders { is_group(it.group, @ids, layout, @zone, needs, limit) }
    invariant every it in contenders { it.group.is_within(@ids.size) }

    if contenders.is_empty() { break }
    var steps_left = kinds.map(count => count * @steps_for_a_kind()) else Int.max_value()
    for contender in contenders {
      invariant bar <= (to_beat, 0)

      if steps_left < 0 { break }
      if not @could_beat(contender, bar) { continue }
      group = contender.group
      (plan, steps) = @try_out(layout, ranking, group, bar.0.losses)
      steps_left -= steps
      if (plan.price, group.first) >= bar { continue }
      proof a_group_makes_room(plan.pushes, group, @ids, layout, @zone, needs, limit)
      bar = (plan.price, group.first)
      best = plan
    }

    if steps_left >= 0 { break }
    contenders.retain(it => @could_beat(it, bar))
    if kinds is some(count) and not contenders.is_empty() {
      contenders =
        raise_floors(contenders, count, @floors, layout, @trial_gaps, ranking, @zone, @ids)
    }
  }

  best
}

// Plans for the best group, of any zone, that makes room for a block which has none.
internal fn plan_room(layout: Layout, ranking: Ranking, needs: Needs) -> Plan? {
  proved require ranking.is_for(layout.memories)
  claim never panics except [out_of_slots]
  claim terminates
  claim if result is some(plan) {
    makes_usable_room(plan.pushes, layout, needs) and plan.is_priced(layout)
  }

  var best: Plan? = none, trial_gaps = trial_gaps_in(layout)
  zones = List.filled_by(layout.memories.size, zone => u8(zone))
  for zone in zones.sorted_by(zone => layout.memories[zone].start) {
    memory = layout.memories[zone]
    limit = memory.end_for(needs.required)
    if not memory.abilities.has_all(needs.required) or needs.size > limit - memory.start {
      continue
    }

    var survey = Survey.new(layout, trial_gaps, ranking, zone, needs.size)
    if survey.best_plan(layout, ranking, needs, limit, best?.price else any_usable) is some(plan) {
      best = plan
    }

    trial_gaps = take survey.trial_gaps
  }

  best
}

// What follows is only for proofs, and is never compiled.

internal spec fn Survey.is_of(self, layout: Layout, zone: Int) -> Bool {
  @zone == zone
    and layout.has_in_order(zone, @ids)
    and @floors.are_for(layout, @ids)
    and are_trial_gaps_in(@trial_gaps, layout)
}

// Whether the trial can give none of these bytes to another block.
spec fn is_taken(trial_gaps: [TrialGaps], at: Location) -> Bool {
  trial_gaps.get(at.zone) is some(gaps) and gaps.is_clear_of(at)
}

// Whether the group has every block that's in the way of some place.
spec fn is_group(
  group: Group,
  ids: [u32],
  layout: Layout,
  zone: Int,
  needs: Needs,
  limit: Int,
) -> Bool {
  opaque
  group.first < ids.size and group.end <= ids.size and any start: Int {
    is_place(start, layout, zone, needs, limit) and every id, slot in layout.slots {
      if is_in_the_way(slot, start, needs.size) {
        any at in group.first..group.end { ids[at] == id }
      }
    }
  }
}
