// The least that a group could cost, which is called its floor. This only saves time.
//
// A floor takes constant time, and rules out most groups without a trial. One that's too low only
// wastes time, but one that's too high would hide the best group.
import ./abilities { Abilities }
import ./layout { AlignmentBits, Layout, Needs }
import ./moving { abilities_to_keep, loses_a_preference }
import ./placement { Ranking }
import ./plans { Plan }
import ./prices { Price, most_cycles_per_push, price_of }
import ./survey { Group, Survey }
import ./units { Unit, most_units_in_zone }

// No group is cheaper than this if one of its blocks is stuck or loses a preference.
const any_loss = Price { losses: 1, cycles: i128.min_value() }

// A gap of this size holds any group that makes room for so many bytes. Only its first and last
// blocks reach past that room, and it fits as it lies now, at some offset below its largest
// alignment.
fn bulk_of(survey: Survey, layout: Layout, needed: u32) -> Int {
  proved require survey.is_of(layout)
  claim never panics

  var size: u32 = 0, bits: AlignmentBits = 0
  for id in survey.ids {
    needs = layout.slots[id].needs
    if not needs.is_movable { continue }
    size = max(size, needs.size)
    bits = max(bits, needs.alignment_bits)
  }

  Int(needed) + 2 * Int(size) + (1 << bits)
}

// The cheapest zone that a block could be pushed to, in a group that takes at most `bulk` bytes.
// The others may fill the zones that it tries first, but not one that has room for them all.
fn cheapest_destination(
  survey: Survey,
  layout: Layout,
  ranking: Ranking,
  needs: Needs,
  bulk: Int,
) -> u8? {
  proved require survey.zone < layout.memories.size and survey.knows(layout, needs)
  proved require ranking.is_for(layout.memories)
  claim never panics
  claim if result is some(zone) { zone < layout.memories.size }

  if not needs.is_movable { return none }

  home = layout.memories[survey.zone]
  var best: u8? = none, lowest = (true, Int.max_value())
  for zone in ranking.open_order(needs) {
    if not survey.is_destination(layout, needs, zone) { continue }
    to = layout.memories[zone]
    rank = (loses_a_preference(needs, home, to), Int(to.cycles))
    if rank < lowest { (best, lowest) = (zone, rank) }
    if bulk <= survey.largest_fit(needs, zone) { break }
  }

  best
}

// A group that might be the best, and its floor. That starts as `Floors.of`, and may be raised.
internal data Contender { group: Group, floor: Price }

// How the blocks that would keep some abilities compare with the room that has them.
internal type Demand {
  abilities: Abilities,
  // At n, the units in such blocks among a zone's first n.
  units: List<i128>,
  // The units that the open parts of the other such zones hold.
  free_units: i128,
}
  claim every count in @units { count >= 0 }

internal fn Demand.new(survey: Survey, layout: Layout, unit: Unit, abilities: Abilities) -> Demand {
  proved require survey.is_of(layout)
  claim never panics
  claim result.size() == survey.ids.size

  var units = List.filled(survey.ids.size + 1, i128(0))
  home = layout.memories[survey.zone]
  if not home.abilities.has_all(abilities) { return Demand { abilities, units, free_units: 0 } }

  for at, id in survey.ids {
    needs = layout.slots[id].needs
    is_counted = abilities_to_keep(needs, home).has_all(abilities)
    units[at + 1] = units[at] + if is_counted { unit.least_taken_by(needs) } else { 0 }
  }

  var free_units = i128(0)
  for other, gaps in survey.trial_gaps {
    invariant 0 <= free_units <= other * most_units_in_zone

    if other != survey.zone and layout.memories[other].abilities.has_all(abilities) {
      free_units += unit.count_free(gaps)
    }
  }

  Demand { abilities, units, free_units }
}

// Raises a group's floor, if those of its blocks need more room than there is.
internal inline fn Demand.raise(self, floor: Price, group: Group) -> Price {
  if @units[group.end] - @units[group.first] <= @free_units { return floor }
  max(floor, if @abilities == :plain { Price { stuck: 1 } } else { any_loss })
}

// What the blocks before `end` were found to cost. Any after them move later, so can't change that.
data Trial { end: Size, price: Price = Price {} }

// What it takes to work out the floor of any of a zone's groups.
internal type Floors {
  // At n, the least that the first n blocks could cost.
  prices: List<Price>,
  for_any: Demand,
  for_fast: Demand,
  for_device: Demand,
  // For each block, the latest trial that began with it.
  trials: List<Trial>,
}
  claim @prices.size == @trials.size + 1 and @for_any.units.size == @prices.size
  claim @for_fast.units.size == @prices.size and @for_device.units.size == @prices.size
  claim every price in @prices { price.is_within(@trials.size) }
  claim every at in 0..@trials.size { is_one_more(@prices[at], @prices[at + 1]) }
  claim every trial in @trials { trial.price.is_within(@trials.size) }

// With more zones than this, it's quicker to look up a block's kind than to go through them.
const few_zones = 8

// The floors hold for groups that make room for no more than `most_needed` bytes.
internal fn Floors.new(
  survey: Survey,
  layout: Layout,
  ranking: Ranking,
  most_needed: u32,
) -> Floors {
  proved require survey.is_of(layout) and ranking.is_for(layout.memories)
  claim never panics
  claim result.size() == survey.ids.size

  unit = Unit.suiting(survey.blocks(layout))
  bulk = bulk_of(survey, layout, most_needed)
  var prices: List<Price> = [Price {}], known = Map<Needs, u8?>()
  prices.reserve_exact(survey.ids.size)
  for at, id in survey.ids {
    invariant prices.size == at + 1 and every price in prices { price.is_within(at) }
    invariant every _, it in known { (it else 0) < layout.memories.size }

    needs = layout.slots[id].needs
    to = if layout.memories.size <= few_zones {
      cheapest_destination(survey, layout, ranking, needs, bulk)
    } else {
      known.get_or_insert_by(needs.kind(), () => {
        cheapest_destination(survey, layout, ranking, needs, bulk)
      })
    }

    least = to.map(it => price_of(needs, layout.memories[survey.zone], layout.memories[it]))
    prices.push(prices[at].plus(least else Price { stuck: 1 }))
  }

  Floors {
    prices,
    for_any: Demand.new(survey, layout, unit, :plain),
    for_fast: Demand.new(survey, layout, unit, :fast),
    for_device: Demand.new(survey, layout, unit, :device),
    trials: List.filled_by(survey.ids.size, end => Trial { end }),
  }
}

// The least that a group could cost, by what's known so far.
internal inline fn Floors.of(self, group: Group) -> Price {
  proved require group.first < @size() and group.end <= @size()
  claim never panics

  trial = @trials[group.first]
  known = if trial.end <= group.end { trial } else { Trial { end: group.first } }
  floor = known.price.plus(@prices[group.end].minus(@prices[known.end]))
  @for_device.raise(@for_fast.raise(@for_any.raise(floor, group), group), group)
}

// The least that one block could cost.
internal fn Floors.of_block(self, at: Size) -> Price {
  proved require at < @size()
  claim never panics
  claim result.is_within(1)

  @prices[at + 1].minus(@prices[at])
}

// The sum of the least that each of a group's blocks could cost.
internal fn Floors.sum_for(self, group: Group) -> Price {
  proved require group.is_within(@size())
  claim never panics
  claim result.is_difference_within(2 * @size())  // It's one running total less another.

  @prices[group.end].minus(@prices[group.first])
}

// Notes how a trial went. That raises the floors of later groups that begin with the same blocks.
internal fn Floors.learn(edit self, first: Size, plan: Plan) {
  proved require first < @size() and plan.price.is_within(@size()) and plan.pushes.size <= @size()
  claim never panics
  claim @size() == (old self).size()

  @trials[first] = Trial { end: first + plan.pushes.size + plan.price.stuck, price: plan.price }
}

// What follows is only for proofs, and is never compiled.

spec fn is_one_more(before: Price, after: Price) -> Bool {
  0 <= after.stuck - before.stuck <= 1
    and 0 <= after.losses - before.losses <= 1
    and -most_cycles_per_push <= after.cycles - before.cycles <= most_cycles_per_push
}

internal spec fn Demand.size(self) -> Int { @units.size - 1 }

internal spec fn Floors.size(self) -> Int { @trials.size }
