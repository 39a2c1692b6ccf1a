// Pushes a group of neighboring blocks out of a zone, to make room there for another.
//
// A group is first tried on a copy of the other zones' gaps, which gives a plan. Only a plan in
// which every block has found room is carried out, so the heap itself never has anything to undo.
part proofs/pushing

import ./kinds { KindCount, raise_floors }
import ./layout { Layout, Location, Needs, Slot, Spot, aligned, is_allowed, out_of_slots }
import ./moving {
  Move, accounts_for, is_lawful, keeps_contents, keeps_preferences, move_block, moves_join,
  only_moved,
}
import ./placement { Ranking, has_open_room, has_reserve_room }
import ./prices { Contender, Floors, Group, Price, any_usable, price_of }
import ./trial_gaps { TrialGaps, are_trial_gaps_in, trial_gaps_in }
import ./zones { max_zones }

// The moves that would push a group out.
internal data Plan {
  moves: List<Move> = [],
  // For each move, the slot whose gap it goes in.
  gaps: List<u32> = [],
  price: Price = Price {},
  // About how long it took to work out, where placing a block is one step.
  steps: Int = 0,
}

// What's needed to compare one zone's groups. It's good until the layout changes.
internal type Survey {
  zone: u8,
  // The slots of the zone's blocks, in order of address.
  ids: List<u32>,
  floors: Floors,
  // One for each zone. Between trials, they have the same gaps as the layout, in the same order.
  trial_gaps: List<TrialGaps>,
}

// Looking at this many gaps takes about as long as placing a block.
const gaps_per_step = 4

// The survey mustn't be asked to make room for more than `most_needed` bytes.
internal fn Survey.new(
  layout: Layout,
  take trial_gaps: List<TrialGaps>,
  ranking: Ranking,
  zone: u8,
  most_needed: u32,
) -> Survey {
  proved require zone < layout.memories.size and ranking.is_for(layout.memories)
  proved require are_trial_gaps_in(trial_gaps, layout)
  claim never panics
  claim terminates
  claim result.is_of(layout, zone)

  ids = layout.blocks_in(zone)
  floors = Floors.new(layout, trial_gaps, ranking, zone, ids, most_needed)
  Survey { zone, ids, floors, trial_gaps }
}

// The runs of blocks whose leaving would make room before `limit`, and that have none to spare.
fn Survey.groups_for(self, layout: Layout, needs: Needs, limit: u32) -> List<Group> {
  proved require layout.has_in_order(@zone, @ids) and limit <= layout.memories[@zone].end
  claim never panics
  claim terminates
  claim every group in result { group.first < @ids.size and group.end <= @ids.size }
  claim every group in result { is_group(group, @ids, layout, @zone, needs, limit) }

  var groups = List<Group>(), end = 0, gap_start = layout.memories[@zone].start
  for first, id in @ids {
    invariant 0 <= end <= @ids.size and gap_start >= layout.memories[@zone].start
    invariant every at in 0..first { layout.slots[@ids[at]].end() <= gap_start }

    room_end = aligned(gap_start, needs.alignment_bits) + needs.size
    if room_end > limit { break }
    while end < @ids.size and layout.slots[@ids[end]].start < room_end { end += 1 }

    proof run_is_a_group(
      Group { first, end },
      @ids,
      layout,
      @zone,
      needs,
      limit,
      room_end - needs.size,
    )

    // An earlier run that ends at the same block can spare its first.
    if groups.last()?.end == end { _ = groups.pop() }
    groups.push(Group { first, end })
    gap_start = layout.slots[id].end()
  }

  groups
}

// Gives a block the place that a new one like it would get among the other zones' open parts.
inline fn Survey.place(edit self, layout: Layout, ranking: Ranking, at: Size) -> Spot? {
  proved require @is_of(layout, @zone) and ranking.is_for(layout.memories) and at < @ids.size
  spec placed = layout.slots[old @ids[at]].needs

  claim never panics except [out_of_slots]
  claim terminates
  claim @is_of(layout, old @zone) and @ids == old @ids
  claim every other: Location {
    if is_taken(old @trial_gaps, other) {
      is_taken(@trial_gaps, other)
        and if result is some(spot) {
          other.zone != spot.zone or are_apart(other, location_of(spot, placed))
        }
    }
  }

  claim if result is some(spot) {
    placed.is_movable
      and spot.zone != @zone
      and is_allowed(layout.memories, spot.zone, spot.start, placed)
      and spot.start + placed.size <= layout.memories[spot.zone].reserve_start
      and layout.is_free(spot.start, placed.size)
      and is_taken(@trial_gaps, location_of(spot, placed))
  }

  id = @ids[at]
  needs = layout.slots[id].needs
  if not needs.is_movable { return none }
  for zone in ranking.open_order(needs) {
    invariant @is_of(layout, old @zone) and @ids == old @ids
    invariant every other: Location {
      if is_taken(old @trial_gaps, other) { is_taken(@trial_gaps, other) }
    }

    if zone == @zone or not @floors.room.holds(needs, zone) { continue }
    if not layout.memories[zone].abilities.has_all(needs.required) { continue }
    if @trial_gaps[zone].place(id, needs) is some(spot) { return spot }
  }

  none
}

inline fn location_of(spot: Spot, needs: Needs) -> Location {
  Location { zone: spot.zone, start: spot.start, size: needs.size }
}

// Works out where a group's blocks would go, up to the first that's stuck or is a loss too many.
fn Survey.try_out(
  edit self,
  layout: Layout,
  ranking: Ranking,
  group: Group,
  most_losses: Int,
) -> Plan {
  proved require @is_of(layout, @zone) and ranking.is_for(layout.memories)
  proved require group.first < @ids.size and group.end <= @ids.size
  claim never panics except [out_of_slots]
  claim terminates
  claim @is_of(layout, old @zone) and @ids == old @ids
  claim result.steps >= 0
  claim result.price.stuck >= 0
    and result.is_priced(layout)
    and can_be_made(result.moves, layout, @zone)
  claim if result.price.stuck == 0 and result.price.losses <= most_losses {
    every at in group.first..group.end {
      result.moves.get(at - group.first)?.block.slot == @ids[at]
    }
  }

  var plan = Plan {}
  for at in group.first..group.end {
    invariant @is_of(layout, old @zone) and @ids == old @ids
    invariant plan.moves.size == at - group.first and plan.gaps.size == plan.moves.size
    invariant plan.price.stuck == 0 and plan.price.is_within(plan.moves.size)
    invariant plan.is_priced(layout) and can_be_made(plan.moves, layout, @zone)
    invariant every done, move in plan.moves {
      move.block.slot == @ids[group.first + done] and is_taken(@trial_gaps, move.to)
    }

    spot = @place(layout, ranking, at) else {
      plan.price.stuck = 1
      break
    }

    id = @ids[at]
    slot = layout.slots[id]
    price = price_of(slot.needs, layout.memories[@zone], layout.memories[spot.zone])
    move = Move {
      block: layout.block_at(id),
      from: slot.location(),
      to: location_of(spot, slot.needs),
      saving: -price.cycles,
    }

    proof one_more_push(plan.moves, move, layout)
    plan.gaps.push(spot.after)
    plan.price = plan.price.plus(price)
    plan.moves.push(move)
    if plan.price.losses > most_losses { break }
  }

  plan.steps = 1 + plan.moves.size + @trial_gaps.sum(it => it.gaps_changed()) / gaps_per_step
  for edit gaps in @trial_gaps { gaps.restore() }
  @floors.learn(
    Group { ..group, end: group.first + plan.moves.size + plan.price.stuck },
    plan.price,
  )
  plan
}

// Whether a group could have a lower price than the bar, or the same price and a lower address.
fn Survey.could_beat(self, contender: Contender, bar: (Price, Int)) -> Bool {
  proved require contender.group.is_within(@floors.size())

  (max(contender.floor, @floors.of(contender.group)), contender.group.first) < bar
}

// About how long it takes to raise the floors by one kind of block.
fn Survey.steps_for_a_kind(self) -> Int {
  proved require @trial_gaps.size <= max_zones
  claim never panics
  claim 0 <= result <= 1 << 48

  @ids.size / 2 + @trial_gaps.sum(it => it.real_gaps().size) / gaps_per_step
}

// Raising the floors pays only if trials don't soon settle it. So each round makes trials for about
// as long as this many kinds of block take, and then raises the floors by them. The last has no
// limit.
const rounds: List<KindCount?> = [2, 8, 32, 128, 512, none]

// Plans for the cheapest group that makes room before `limit`, or the first of equally cheap ones.
// Returns none unless its price is less than `to_beat`.
internal fn Survey.best_plan(
  edit self,
  layout: Layout,
  ranking: Ranking,
  needs: Needs,
  limit: u32,
  to_beat: Price,
) -> Plan? {
  proved require @is_of(layout, @zone) and ranking.is_for(layout.memories)
  proved require limit <= layout.memories[@zone].end and to_beat.stuck == 0
  claim never panics except [out_of_slots]
  claim terminates
  claim @is_of(layout, old @zone)
  claim if result is some(plan) {
    plan.price < to_beat
      and plan.price.stuck == 0
      and plan.is_priced(layout)
      and makes_room(plan.moves, layout, @zone, needs, limit)
  }

  var contenders = @floors.shortlist(@groups_for(layout, needs, limit), to_beat)
  var best: Plan? = none, bar = (to_beat, 0)
  for kinds in rounds {
    invariant bar <= (to_beat, 0)
    invariant every it in contenders { is_group(it.group, @ids, layout, @zone, needs, limit) }
    invariant every it in contenders { it.group.is_within(@ids.size) }

    if contenders.is_empty() { break }
    var steps_left = kinds.map(count => count * @steps_for_a_kind()) else Int.max_value()
    for contender in contenders {
      invariant bar <= (to_beat, 0)

      if steps_left < 0 { break }
      if not @could_beat(contender, bar) { continue }
      group = contender.group
      plan = @try_out(layout, ranking, group, bar.0.losses)
      steps_left -= plan.steps
      if (plan.price, group.first) >= bar { continue }
      proof a_group_makes_room(plan.moves, group, @ids, layout, @zone, needs, limit)
      bar = (plan.price, group.first)
      best = plan
    }

    if steps_left >= 0 { break }
    contenders.retain(it => @could_beat(it, bar))
    if kinds is some(count) and not contenders.is_empty() {
      contenders =
        raise_floors(contenders, count, @floors, layout, @trial_gaps, ranking, @zone, @ids)
    }
  }

  best
}

// Plans for the best group, of any zone, that makes room for a block which has none.
internal fn plan_room(layout: Layout, ranking: Ranking, needs: Needs) -> Plan? {
  proved require ranking.is_for(layout.memories)
  claim never panics except [out_of_slots]
  claim terminates
  claim if result is some(plan) {
    makes_usable_room(plan.moves, layout, needs) and plan.is_priced(layout)
  }

  var best: Plan? = none, trial_gaps = trial_gaps_in(layout)
  zones = List.filled_by(layout.memories.size, zone => u8(zone))
  for zone in zones.sorted_by(zone => layout.memories[zone].start) {
    memory = layout.memories[zone]
    limit = memory.end_for(needs.required)
    if not memory.abilities.has_all(needs.required) or needs.size > limit - memory.start {
      continue
    }

    var survey = Survey.new(layout, trial_gaps, ranking, zone, needs.size)
    if survey.best_plan(layout, ranking, needs, limit, best?.price else any_usable) is some(plan) {
      best = plan
    }

    trial_gaps = take survey.trial_gaps
  }

  best
}

// Makes the moves of a plan for this layout.
internal fn carry_out(edit layout: Layout, edit region: [u8], moves: [Move], gaps: [u32]) {
  proved require gaps.size == moves.size
  proved require any zone in 0..layout.memories.size { can_be_made(moves, layout, zone) }
  proved require every memory in layout.memories { memory.end <= region.size }
  claim never panics
  claim terminates
  claim accounts_for(moves, old layout, layout) and only_moved(old layout, layout)
  claim are_made(moves, old layout, layout)
  claim keeps_contents(old layout, old region, layout, region)

  for at, move in moves {
    invariant are_made(moves[..at], old layout, layout)

    spec before = layout
    proof next_move_has_room(moves, at, old layout, layout)
    id = move.block.slot
    spot = layout.spot_at(u8(move.to.zone), u32(move.to.start), layout.slots[id].needs, gaps[at])
    _ = move_block(edit layout, edit region, id, spot)
    proof moves_join(moves[..at], [move], old layout, before, layout)
  }
}

// What follows is only for proofs, and is never compiled.

internal spec fn Survey.is_of(self, layout: Layout, zone: Int) -> Bool {
  @zone == zone
    and layout.has_in_order(zone, @ids)
    and @floors.are_for(layout, @ids)
    and are_trial_gaps_in(@trial_gaps, layout)
}

// Whether the trial can give none of these bytes to another block.
spec fn is_taken(trial_gaps: [TrialGaps], at: Location) -> Bool {
  trial_gaps.get(at.zone) is some(gaps) and gaps.is_clear_of(at)
}

internal spec fn Plan.is_priced(self, layout: Layout) -> Bool {
  @gaps.size == @moves.size
    and @price.cycles == -@moves.sum(move => move.saving)
    and (@price.losses > 0
      or (@price.losses == 0 and every move in @moves { keeps_preferences(move, layout) }))
}

// Whether the moves take different blocks of a zone to free places that don't overlap.
spec fn can_be_made(moves: [Move], layout: Layout, zone: Int) -> Bool {
  opaque
  (every move in moves {
    is_lawful(move, layout)
      and move.from == layout.slots[move.block.slot].location()
      and move.from.zone == zone
      and layout.is_free(move.to.start, move.to.size)
  })
    and every j, later in moves {
      every i in 0..j {
        moves[i].block.slot != later.block.slot and are_apart(moves[i].to, later.to)
      }
    }
}

spec fn are_apart(a: Location, b: Location) -> Bool {
  a.start + a.size <= b.start or b.start + b.size <= a.start
}

// Whether each block is where its move takes it, or else hasn't moved.
spec fn are_made(moves: [Move], before: Layout, after: Layout) -> Bool {
  after.slots.size == before.slots.size
    and (every move in moves { after.slots.get(move.block.slot)?.location() == move.to })
    and every id, slot in after.slots {
      slot.location() == before.slots[id].location() or any move in moves { move.block.slot == id }
    }
}

// Whether a block at this address would be aligned, in the zone, and before the limit.
internal spec fn is_place(start: Int, layout: Layout, zone: Int, needs: Needs, limit: Int) -> Bool {
  layout.memories.get(zone) is some(memory)
    and memory.start <= start
    and start + needs.size <= limit <= memory.end
    and start % needs.alignment() == 0
}

spec fn is_in_the_way(slot: Slot, start: Int, size: Int) -> Bool {
  slot.needs.size > 0 and slot.start < start + size and start < slot.start + slot.needs.size
}

// Whether the moves can be made, and take away every block that's in the way of some place.
internal spec fn makes_room(
  moves: [Move],
  layout: Layout,
  zone: Int,
  needs: Needs,
  limit: Int,
) -> Bool {
  opaque
  can_be_made(moves, layout, zone) and any start: Int {
    is_place(start, layout, zone, needs, limit) and every id, slot in layout.slots {
      if is_in_the_way(slot, start, needs.size) {
        any move in moves { move.block.slot == id }
      }
    }
  }
}

internal spec fn makes_usable_room(moves: [Move], layout: Layout, needs: Needs) -> Bool {
  any zone, memory in layout.memories {
    memory.abilities.has_all(needs.required)
      and makes_room(moves, layout, zone, needs, memory.end_for(needs.required))
  }
}

// Whether the group has every block that's in the way of some place.
spec fn is_group(
  group: Group,
  ids: [u32],
  layout: Layout,
  zone: Int,
  needs: Needs,
  limit: Int,
) -> Bool {
  opaque
  group.first < ids.size and group.end <= ids.size and any start: Int {
    is_place(start, layout, zone, needs, limit) and every id, slot in layout.slots {
      if is_in_the_way(slot, start, needs.size) {
        any at in group.first..group.end { ids[at] == id }
      }
    }
  }
}
