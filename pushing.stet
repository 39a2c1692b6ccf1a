// Pushes a group of neighboring blocks out of a zone, to make room there for another.
//
// A group is first tried on a copy of the layout, which gives a plan. Only a plan in which every
// block has found room is carried out, so the heap itself never has anything to undo.
import ./layout { Layout, Location, Needs, StandIn, aligned }
import ./moving { Move, move_block }
import ./placement { Ranking }
import ./prices { Floors, Group, Price, any_usable, price_of }

// The moves that would push a group out.
internal data Plan { moves: List<Move> = [], price: Price = Price {} }

// What's needed to compare one zone's groups. It's good until the layout changes.
internal type Survey {
  zone: u8,
  // The slots of the zone's blocks, in order of address.
  ids: List<u32>,
  floors: Floors,
  // Between trials, this has the same blocks as the layout, and the same order of gaps.
  scratch: Layout,
}

// The survey mustn't be asked to make room for more than `most_needed` bytes.
internal fn Survey.new(layout: Layout, ranking: Ranking, zone: u8, most_needed: u32) -> Survey {
  ids = layout.blocks_in(zone)
  Survey { zone, floors: Floors.new(layout, ranking, zone, ids, most_needed), ids, scratch: layout }
}

// The runs of blocks whose leaving would make room before `limit`, and that have none to spare.
fn Survey.groups_for(self, layout: Layout, needs: Needs, limit: u32) -> List<Group> {
  var groups = List<Group>(), end = 0, gap_start = layout.memories[@zone].start
  for first, id in @ids {
    room_end = aligned(gap_start, needs.alignment_bits) + needs.size
    if room_end > limit { break }
    while end < @ids.size and layout.slots[@ids[end]].start < room_end { end += 1 }

    // An earlier run that ends at the same block can spare its first.
    if groups.last()?.end == end { _ = groups.pop() }
    groups.push(Group { first, end })
    gap_start = layout.slots[id].end()
  }

  groups
}

// Works out where a group's blocks would go, up to the first that can't leave.
fn Survey.try_out(edit self, layout: Layout, ranking: Ranking, group: Group) -> Plan {
  var plan = Plan {}, stand_ins = List<StandIn>()
  for at in group.first..group.end {
    id = @ids[at]
    slot = layout.slots[id]
    found = ranking.choose_open(
      @scratch,
      slot.needs,
      zone => slot.needs.is_movable and zone != @zone and @floors.room.holds(slot.needs, zone),
    )
    spot = found else {
      plan.price.stuck = 1
      break
    }

    stand_ins.push(@scratch.add_stand_in(spot, slot.needs))
    price = price_of(layout, id, spot.zone)
    plan.price = plan.price.plus(price)
    plan.moves.push(Move {
      block: layout.block_at(id),
      from: slot.location(),
      to: Location { zone: spot.zone, start: spot.start, size: slot.needs.size },
      saving: -price.cycles,
    })
  }

  for stand_in in reverse stand_ins { @scratch.take_back(stand_in) }
  @floors.learn(
    Group { ..group, end: group.first + plan.moves.size + plan.price.stuck },
    plan.price,
  )
  plan
}

// Plans for the cheapest group that makes room before `limit`, or the first of equally cheap ones.
// Returns none unless its price is less than `to_beat`.
internal fn Survey.best_plan(
  edit self,
  layout: Layout,
  ranking: Ranking,
  needs: Needs,
  limit: u32,
  to_beat: Price,
) -> Plan? {
  var groups = @groups_for(layout, needs, limit)
  groups.retain(group => @floors.of(group) < to_beat)

  // The likeliest is tried first, since that usually rules out all the rest.
  groups.swap(0, try groups.find_min_by(group => @floors.of(group)))
  var best: Plan? = none, bar = (to_beat, 0)
  for group in groups {
    if (@floors.of(group), group.first) >= bar { continue }
    plan = @try_out(layout, ranking, group)
    if (plan.price, group.first) >= bar { continue }
    bar = (plan.price, group.first)
    best = plan
  }

  best
}

// Plans for the best group, of any zone, that makes room for a block which has none.
internal fn plan_room(layout: Layout, ranking: Ranking, needs: Needs) -> Plan? {
  var best: Plan? = none
  zones = List.filled_by(layout.memories.size, zone => u8(zone))
  for zone in zones.sorted_by(zone => layout.memories[zone].start) {
    memory = layout.memories[zone]
    if not memory.abilities.has_all(needs.required) { continue }

    var survey = Survey.new(layout, ranking, zone, needs.size)
    limit = memory.end_for(needs.required)
    if survey.best_plan(layout, ranking, needs, limit, best?.price else any_usable) is some(plan) {
      best = plan
    }
  }

  best
}

// Makes the moves of a plan for this layout.
internal fn carry_out(edit layout: Layout, edit region: [u8], moves: [Move]) {
  for move in moves {
    id = move.block.slot
    spot = layout.spot_at(u8(move.to.zone), u32(move.to.start), layout.slots[id].needs)
    _ = move_block(edit layout, edit region, id, spot)
  }
}
