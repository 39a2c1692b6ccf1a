// Raises the floors of long groups, by working out where the blocks of one kind could go. This only
// saves time.
//
// The blocks of that kind are its members. They try the same zones in the same order, so think of
// the room there as a row of units, each for one member. A member can't go further along the row
// than the blocks ahead of it in the group could have filled. Nor can it stop short of what the
// members ahead of it have surely filled.
import ./floors { Contender, Demand, Floors }
import ./layout { Layout, Needs }
import ./moving {
  abilities_to_keep, accesses_with_copy, loses_a_preference, most_accesses_with_copy,
}
import ./placement { Ranking }
import ./prices { Price, price_of }
import ./survey { Group, Survey }
import ./units { Unit, most_units_in_zone }
import ./zones { Memory }

// Without a limit, the rises of all the kinds might overflow a price.
internal type KindCount = Int where 0 <= it <= 512

// Looks at this many of the zone's commonest kinds, and leaves the lowest floors first.
internal fn raise_floors(
  edit contenders: List<Contender>,
  count: KindCount,
  floors: Floors,
  survey: Survey,
  layout: Layout,
  ranking: Ranking,
) {
  proved require survey.is_of(layout) and ranking.is_for(layout.memories)
  proved require floors.size() == survey.ids.size
  proved require every it in contenders { it.group.is_within(floors.size()) }
  claim never panics
  claim terminates
  claim contenders.size == old contenders.size
  claim every it in contenders {
    any was in old contenders { was.group == it.group }
  }

  blocks = survey.blocks(layout)
  contenders.sort_by_int(it => it.group.first)
  home = layout.memories[survey.zone]
  var sums = contenders.map(it => floors.sum_for(it.group))
  for done, kind in commonest_kinds(blocks, count) {
    invariant every it in contenders {
      it.group.is_within(floors.size()) and any was in old contenders { was.group == it.group }
    }

    unit = Unit { size: kind.size, alignment_bits: kind.alignment_bits }
    kept = abilities_to_keep(kind, home)
    for abilities in [:plain, kept] {
      demand = Demand.new(survey, layout, unit, abilities)
      for edit it in contenders { it.floor = demand.raise(it.floor, it.group) }
      if kept == :plain { break }
    }

    members = Members.new(blocks, kind, unit, floors, home)
    var row = row_for(kind, unit, survey, layout, ranking)
    for at, it in contenders {
      // Each began as a difference of two prices, and has had one rise for each kind.
      invariant sums.size == contenders.size and every other, sum in sums {
        sum.is_difference_within(2 * longest_list + (done + Int(other < at)) * largest_rise)
      }

      sums[at] = sums[at].plus(members.rise_for(it.group, edit row))
    }
  }

  // Both are floors, found in different ways, so the higher one is too.
  for at, sum in sums { contenders[at].floor = max(contenders[at].floor, sum) }
  contenders.sort_by(it => it.floor)
}

fn commonest_kinds(blocks: [Needs], count: KindCount) -> List<Needs> {
  claim never panics
  claim terminates
  claim result.size <= count and every kind in result { blocks.any(it => it.kind() == kind) }

  var counts = Map<Needs, Int>()
  for at, needs in blocks {
    invariant every kind, seen in counts { 0 <= seen <= at and blocks.any(it => it.kind() == kind) }

    if needs.is_movable { counts.increment(needs.kind()) }
  }

  counts.entry_list().sorted_by(it => -it.value).first_items(count).map(it => it.key)
}

// This is enough for a row, which has the units of at most 256 zones.
type UnitCount = i128 where 0 <= it <= 1 << 100

// One zone's stretch of the row.
data Stretch {
  start: UnitCount,
  end: UnitCount,
  is_loss: Bool,
  cycles: u32,
  // The first member that could get this far. It only rises, as the groups come in address order.
  first: Size = 0,
} where start < end

// Each stretch takes time for each group, so the last of this many stands for all further zones.
const most_stretches = 8

// The zones that have room for a kind, starting with the cheapest.
fn row_for(
  kind: Needs,
  unit: Unit,
  survey: Survey,
  layout: Layout,
  ranking: Ranking,
) -> List<Stretch> {
  proved require survey.is_of(layout) and survey.knows(layout, kind)
  proved require ranking.is_for(layout.memories)
  claim never panics
  claim terminates

  var row = List<Stretch>(), start = i128(0)
  for at, zone in ranking.open_order(kind) {
    invariant 0 <= start <= at * most_units_in_zone
    invariant every it in row { it.end <= start }

    if not survey.is_destination(layout, kind, zone) { continue }
    end = start + unit.count_free(survey.trial_gaps[zone])
    if end == start { continue }

    memory = layout.memories[zone]
    is_loss = loses_a_preference(kind, layout.memories[survey.zone], memory)
    if row.size < most_stretches {
      row.push(Stretch { start, end, is_loss, cycles: memory.cycles })
    } else {
      edit last = row[most_stretches - 1]
      last = Stretch {
        ..last,
        end,
        is_loss: last.is_loss and is_loss,
        cycles: min(last.cycles, memory.cycles),
      }
    }

    start = end
  }

  row.sorted_by(stretch => stretch.cycles)
}

// Running totals for the blocks that come before one block.
data BlockTotals {
  members: Size = 0,
  // The most units that they could take.
  units: UnitCount = 0,
}

// Running totals for what comes before one member.
data MemberTotals {
  // The most units that the blocks could take, whatever their kinds.
  units: UnitCount = 0,
  // The members' accesses, counting their copies.
  accesses: i128 = 0,
  // What the members would cost beyond their floors, if they went to a zone just like their own.
  rise: Price = Price {},
}

// A zone's blocks of one kind. Both lists are in order of address, with an extra item at the end.
type Members {
  before_block: List<BlockTotals>,
  before_member: List<MemberTotals>,
  // The most accesses that any one has, counting its copy.
  most_accesses: Int,
  home_cycles: u32,
}
  claim every it in @before_block { it.members < @before_member.size }
  claim 0 <= @most_accesses <= most_accesses_with_copy
  claim every at, it in @before_member { it.is_within(at) }
  claim every j, later in @before_member {
    every i in 0..j { @before_member[i].accesses <= later.accesses }
  }

fn Members.new(blocks: [Needs], kind: Needs, unit: Unit, floors: Floors, home: Memory) -> Members {
  proved require floors.size() == blocks.size
  claim never panics
  claim result.before_block.size == blocks.size + 1

  var before_block: List<BlockTotals> = [BlockTotals {}]
  var before_member = List<MemberTotals>()
  var total = MemberTotals {}
  var most_accesses = 0

  // These are the search's largest lists. If they grew, their old copies would add to its peak.
  before_block.reserve_exact(blocks.size)
  before_member.reserve_exact(blocks.count(it => it.kind() == kind) + 1)
  for at, needs in blocks {
    invariant total.is_within(before_member.size) and 0 <= most_accesses <= most_accesses_with_copy

    if needs.kind() == kind {
      before_member.push(total)
      accesses = accesses_with_copy(needs)
      most_accesses = max(most_accesses, accesses)
      total.accesses += accesses
      total.rise = total.rise.plus(price_of(needs, home, home).minus(floors.of_block(at)))
    }

    total.units += unit.most_taken_by(needs)
    before_block.push(BlockTotals { members: before_member.size, units: total.units })
  }

  before_member.push(total)
  Members { before_block, before_member, most_accesses, home_cycles: home.cycles }
}

// The least that a group's members could cost beyond their own floors.
fn Members.rise_for(self, group: Group, edit row: [Stretch]) -> Price {
  proved require group.is_within(@before_block.size - 1)
  claim never panics
  claim terminates
  claim result.is_difference_within(largest_rise)

  (first, end) = (@before_block[group.first].members, @before_block[group.end].members)
  if first >= end { return Price {} }

  var losses = end - first
  for edit stretch in row {
    units_to_reach = @before_block[group.first].units + stretch.start
    stretch.first = max(stretch.first, first)
    while stretch.first < end and @before_member[stretch.first].units < units_to_reach {
      stretch.first += 1
    }

    if not stretch.is_loss { losses -= min(losses, @most_in(stretch, first, end).members) }
  }

  // At best, each zone gets all the accesses that it could, from the cheapest on.
  all_accesses = @before_member[end].accesses - @before_member[first].accesses
  var given = i128(0), cycles = i128(0)
  for stretch in row {
    invariant 0 <= given <= all_accesses and -given * cycles_limit <= cycles <= given * cycles_limit

    if stretch.is_loss and losses == 0 { continue }
    accesses = min(all_accesses - given, @most_in(stretch, first, end).accesses)
    cycles += cycles_for(accesses, Int(stretch.cycles) - @home_cycles)
    given += accesses
  }

  rise_at_home = @before_member[end].rise.minus(@before_member[first].rise)
  max(rise_at_home.plus(Price { losses, cycles }), Price {})
}

fn cycles_for(accesses: i128, each_access: Int) -> i128 {
  proved require 0 <= accesses <= i128(longest_list) * most_accesses_with_copy
    and -cycles_limit <= each_access <= cycles_limit
  claim never panics
  claim -accesses * cycles_limit <= result <= accesses * cycles_limit

  accesses * each_access
}

// The most members of a group that could go in one stretch, and the most accesses among them.
data MostInStretch { members: Size = 0, accesses: i128 = 0 } where accesses >= 0

// The group's members are first..end.
inline fn Members.most_in(self, stretch: Stretch, first: Size, end: Size) -> MostInStretch {
  proved require end < @before_member.size
  claim never panics

  stop = Int(min(end, first + stretch.end))
  if stop <= stretch.first { return MostInStretch {} }
  members = Int(min(stop - stretch.first, stretch.end - stretch.start))
  accesses = @before_member[stop].accesses - @before_member[stretch.first].accesses
  MostInStretch { members, accesses: min(accesses, i128(members) * @most_accesses) }
}

// What follows is only for proofs, and is never compiled.

// No list in Stet is longer, so no zone has more blocks.
const longest_list = 1 << 48

// A zone's cycles fit in a u32.
const cycles_limit = 1 << 32

// A rise is at most the price of so many blocks. It's made of two running totals, which each count
// two prices for a member, and of one more price for each member.
const largest_rise = 5 * longest_list

spec fn MemberTotals.is_within(self, members: Int) -> Bool {
  0 <= @accesses <= members * most_accesses_with_copy and @rise.is_difference_within(2 * members)
}
