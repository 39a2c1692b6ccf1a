// Gives cheap memory to the blocks that are busiest now, by pushing out those that have gone quiet.
part proofs/rebalancing

import ./candidates {
  are_the_movable, candidates_for, movable_in, saving_of, would_gain, zones_in_turn,
}
import ./layout { Layout, Slot, out_of_slots }
import ./moving {
  Move, accounts_for, is_lawful, keeps_contents, keeps_preferences, move_block, moves_join,
  net_saving, only_moved, savings_lower_the_cost, total_cost,
}
import ./placement { Ranking }
import ./plans { Plan, makes_room, room_is_left }
import ./prices { Price }
import ./pushing { Search }
import ./trial_gaps { trial_gaps_in }

// A block that's pushed out may gain by another zone, and one that's promoted leaves room behind,
// so the zones take turns until a whole round moves nothing.
internal fn rebalance(edit layout: Layout, edit region: [u8], ranking: Ranking) -> List<Move> {
  proved require ranking.is_for(layout.memories)
  proved require every memory in layout.memories { memory.end <= region.size }
  claim never panics except [out_of_slots]
  claim terminates
  claim if result.is_empty() { identical(layout, old layout) and region == old region }
  claim pays(result, old layout, layout) and layout.memories == old layout.memories
  claim keeps_contents(old layout, old region, layout, region)

  movable = movable_in(layout)
  var moves = List<Move>()
  loop {
    // Each round that moves anything lowers the cost, which can't go below zero.
    decreases total_cost(layout)

    // So far, the moves have paid for themselves.
    invariant pays(moves, old layout, layout) and layout.memories == old layout.memories
    invariant keeps_contents(old layout, old region, layout, region)

    spec before = layout
    made = run_round(edit layout, edit region, ranking, movable)
    if made.is_empty() { return moves }
    proof gains_join(moves, made, old layout, before, layout)
    moves += made
  }
}

fn run_round(
  edit layout: Layout,
  edit region: [u8],
  ranking: Ranking,
  movable: [u32],
) -> List<Move> {
  proved require ranking.is_for(layout.memories) and are_the_movable(movable, layout)
  proved require every memory in layout.memories { memory.end <= region.size }
  claim never panics except [out_of_slots]
  claim terminates
  claim if result.is_empty() { identical(layout, old layout) and region == old region }
  claim pays(result, old layout, layout) and layout.memories == old layout.memories
  claim keeps_contents(old layout, old region, layout, region)

  var moves = List<Move>()
  for zone in zones_in_turn(layout.memories) {
    invariant if moves.is_empty() { identical(layout, old layout) and region == old region }
    invariant keeps_contents(old layout, old region, layout, region)

    spec before = layout
    made = fill_zone(edit layout, edit region, ranking, movable, zone)
    proof gains_join(moves, made, old layout, before, layout)
    moves += made
  }

  moves
}

// Promotes each block that would gain by a zone, if it has room there or is worth making room for.
fn fill_zone(
  edit layout: Layout,
  edit region: [u8],
  ranking: Ranking,
  movable: [u32],
  zone: u8,
) -> List<Move> {
  proved require are_the_movable(movable, layout)
  proved require ranking.is_for(layout.memories) and zone < layout.memories.size
  proved require every memory in layout.memories { memory.end <= region.size }
  claim never panics except [out_of_slots]
  claim terminates
  claim if result.is_empty() { identical(layout, old layout) and region == old region }
  claim pays(result, old layout, layout) and layout.memories == old layout.memories
  claim keeps_contents(old layout, old region, layout, region)

  candidates = candidates_for(layout, movable, zone)
  most_needed = candidates.map(it => it.size).max() else return []
  limit = layout.memories[zone].reserve_start
  var moves = List<Move>(), kept: Search? = none
  for candidate in candidates {
    invariant keeps_contents(old layout, old region, layout, region)
    invariant if kept is some(it) { it.is_of(layout, zone) }

    Slot { needs, zone: home, .. } = layout.slots[candidate.id]
    saving = saving_of(needs, layout.memories[home], layout.memories[zone]) else continue
    var plan = Plan {}
    if layout.find(zone, :open_part, needs) is none {
      // Only a group that loses no preference, and costs less than the block saves, beats this.
      break_even = Price { cycles: saving }
      var search =
        kept.take() else Search.new(layout, trial_gaps_in(layout), ranking, zone, most_needed)
      plan = search.best_plan(layout, ranking, needs, limit, break_even) else {
        kept = search
        continue
      }
    }

    kept = none
    spec before = layout
    made = exchange(edit layout, edit region, plan, candidate.id, zone)
    proof gains_join(moves, made, old layout, before, layout)
    moves += made
  }

  moves
}

// Pushes out any blocks that are in the way, and promotes one to the room that they leave.
fn exchange(edit layout: Layout, edit region: [u8], plan: Plan, id: u32, zone: u8) -> List<Move> {
  proved require is_worth_making(plan, layout, id, zone)
  proved require every memory in layout.memories { memory.end <= region.size }
  claim never panics
  claim terminates
  claim not result.is_empty()
  claim pays(result, old layout, layout) and layout.memories == old layout.memories
  claim keeps_contents(old layout, old region, layout, region)

  needs = layout.slots[id].needs
  var moves = plan.carry_out(edit layout, edit region)
  spec limit = layout.memories[zone].reserve_start
  proof room_is_left(plan.pushes, old layout, layout, zone, needs, limit)

  spec cleared = layout
  spot = layout.find(zone, :open_part, needs) else panic("a group's leaving makes room")
  move = move_block(edit layout, edit region, id, spot)
  proof an_exchange_pays(moves, move, old layout, cleared, layout)
  moves.push(move)
  moves
}

// What follows is only for proofs, and is never compiled.

// Whether the moves are all that has happened, cost no preference, and together save cycles.
spec fn pays(moves: [Move], before: Layout, after: Layout) -> Bool {
  accounts_for(moves, before, after)
    and (every move in moves { keeps_preferences(move, before) })
    and (moves.is_empty() or moves.sum(move => move.saving) > 0)
}

spec fn is_worth_making(plan: Plan, layout: Layout, id: Int, zone: Int) -> Bool {
  layout.slots.get(id) is some(slot)
    and layout.memories.get(slot.zone) is some(from)
    and layout.memories.get(zone) is some(to)
    and would_gain(slot.needs, from, to)
    and plan.is_priced(layout)
    and plan.price.losses == 0
    and plan.price.cycles < net_saving(slot.needs, from, to)
    and makes_room(plan.pushes, layout, zone, slot.needs, to.reserve_start)
}
