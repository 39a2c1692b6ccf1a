// Raises the floors of long groups, by working out where the blocks of one kind could go.
//
// Such blocks try the same zones in the same order, so think of the room there as a row of units,
// each for one such block. A block can't go further along the row than the blocks ahead of it in
// the group could have filled. Nor can it stop short of what those of its own kind have surely
// filled.
import ./floors { Contender, Demand, Floors }
import ./layout { Layout, Needs }
import ./moving { abilities_to_keep, accesses_with_copy, loses_a_preference }
import ./placement { Ranking }
import ./prices { Price, price_of }
import ./survey { Group, Survey }
import ./units { Unit }
import ./zones { Memory }

internal type KindCount = Int where 0 <= it <= 512

// Looks at this many of the zone's commonest kinds, and leaves the lowest floors first.
internal fn raise_floors(
  edit contenders: List<Contender>,
  count: KindCount,
  floors: Floors,
  survey: Survey,
  layout: Layout,
  ranking: Ranking,
) {
  proved require survey.is_of(layout) and ranking.is_for(layout.memories)
  proved require floors.size() == survey.ids.size
  proved require every it in contenders { it.group.is_within(floors.size()) }
  claim never panics
  claim terminates
  claim contenders.size == old contenders.size
  claim every it in contenders {
    any was in old contenders { was.group == it.group }
  }

  blocks = survey.blocks(layout)
  contenders.sort_by_int(it => it.group.first)
  home = layout.memories[survey.zone]
  var sums = contenders.map(it => floors.sum_for(it.group))
  for done, kind in commonest_kinds(blocks, count) {
    invariant every it in contenders {
      it.group.is_within(floors.size()) and any was in old contenders { was.group == it.group }
    }

    unit = Unit { size: kind.size, alignment_bits: kind.alignment_bits }
    kept = abilities_to_keep(kind, home)
    for abilities in [:plain, kept] {
      demand = Demand.new(survey, layout, unit, abilities)
      for edit it in contenders { it.floor = demand.raise(it.floor, it.group) }
      if kept == :plain { break }
    }

    members = Members.new(blocks, kind, unit, floors, home)
    var row = row_for(kind, unit, survey, layout, ranking)
    for at, it in contenders {
      invariant sums.size == contenders.size and every other, sum in sums {
        sum.is_about((2 + 5 * (done + Int(other < at))) * (1 << 48))
      }

      sums[at] = sums[at].plus(members.rise_for(it.group, edit row))
    }
  }

  for at, sum in sums { contenders[at].floor = max(contenders[at].floor, sum) }
  contenders.sort_by(it => it.floor)
}

fn commonest_kinds(blocks: [Needs], count: KindCount) -> List<Needs> {
  claim never panics
  claim terminates
  claim result.size <= count and every kind in result { blocks.any(it => it.kind() == kind) }

  var counts = Map<Needs, Int>()
  for at, needs in blocks {
    invariant every kind, seen in counts { 0 <= seen <= at and blocks.any(it => it.kind() == kind) }

    if needs.is_movable { counts.increment(needs.kind()) }
  }

  counts.entry_list().sorted_by(it => -it.value).first_items(count).map(it => it.key)
}

type UnitCount = i128 where 0 <= it <= 1 << 100

// One zone's stretch of the row.
data Stretch {
  start: UnitCount,
  end: UnitCount,
  is_loss: Bool,
  cycles: u32,
  // The first member that could get this far. It only rises, as the groups come in address order.
  first: Size = 0,
} where start < end

// Each stretch takes time for each group, so the last of this many stands for all further zones.
const most_stretches = 8

// The zones that have room for a kind, starting with the cheapest.
fn row_for(
  kind: Needs,
  unit: Unit,
  survey: Survey,
  layout: Layout,
  ranking: Ranking,
) -> List<Stretch> {
  proved require survey.is_of(layout) and survey.knows(layout, kind)
  proved require ranking.is_for(layout.memories)
  claim never panics
  claim terminates

  var row = List<Stretch>(), start = i128(0)
  for at, zone in ranking.open_order(kind) {
    invariant 0 <= start <= at * (1 << 90)
    invariant every it in row { it.end <= start }

    if not survey.is_destination(layout, kind, zone) { continue }
    end = start + unit.count_free(survey.trial_gaps[zone])
    if end == start { continue }

    memory = layout.memories[zone]
    is_loss = loses_a_preference(kind, layout.memories[survey.zone], memory)
    if row.size < most_stretches {
      row.push(Stretch { start, end, is_loss, cycles: memory.cycles })
    } else {
      edit last = row[most_stretches - 1]
      last = Stretch {
        ..last,
        end,
        is_loss: last.is_loss and is_loss,
        cycles: min(last.cycles, memory.cycles),
      }
    }

    start = end
  }

  row.sorted_by(stretch => stretch.cycles)
}

// How many members come before a block, and the most units that all the blocks before it take.
data Before { members: Size = 0, units: UnitCount = 0 }

// The same units for a member, and two totals for the members before it. The rise is what they'd
// cost beyond their floors, if they went to a zone just like their own.
data Sums { units: UnitCount = 0, accesses: i128 = 0, rise: Price = Price {} }

// A zone's blocks of one kind, in order of address. Both lists have an extra item at the end.
type Members {
  before: List<Before>,
  sums: List<Sums>,
  // The most accesses that any one has, counting its copy.
  most_accesses: Int,
  home_cycles: u32,
}
  claim every it in @before { it.members < @sums.size }
  claim 0 <= @most_accesses <= 1 << 33
  claim every at, it in @sums { it.is_within(at) }
  claim every j, later in @sums {
    every i in 0..j { @sums[i].accesses <= later.accesses }
  }

fn Members.new(blocks: [Needs], kind: Needs, unit: Unit, floors: Floors, home: Memory) -> Members {
  proved require floors.size() == blocks.size
  claim never panics
  claim result.before.size == blocks.size + 1

  var before: List<Before> = [Before {}], sums = List<Sums>(), total = Sums {}, most_accesses = 0
  for at, needs in blocks {
    invariant total.is_within(sums.size) and 0 <= most_accesses <= 1 << 33

    if needs.kind() == kind {
      sums.push(total)
      accesses = accesses_with_copy(needs)
      most_accesses = max(most_accesses, accesses)
      total.accesses += accesses
      total.rise = total.rise.plus(price_of(needs, home, home).minus(floors.of_block(at)))
    }

    total.units += unit.most_taken_by(needs)
    before.push(Before { members: sums.size, units: total.units })
  }

  sums.push(total)
  Members { before, sums, most_accesses, home_cycles: home.cycles }
}

// The least that a group's members could cost beyond their own floors.
fn Members.rise_for(self, group: Group, edit row: [Stretch]) -> Price {
  proved require group.is_within(@before.size - 1)
  claim never panics
  claim terminates
  claim result.is_about(5 << 48)

  (first, end) = (@before[group.first].members, @before[group.end].members)
  if first >= end { return Price {} }

  var losses = end - first
  for edit stretch in row {
    units_to_reach = @before[group.first].units + stretch.start
    stretch.first = max(stretch.first, first)
    while stretch.first < end and @sums[stretch.first].units < units_to_reach { stretch.first += 1 }
    if not stretch.is_loss {
      losses -= min(losses, @share_of(stretch, first, end).members)
    }
  }

  // At best, each zone gets all the accesses that it could, from the cheapest on.
  all_accesses = @sums[end].accesses - @sums[first].accesses
  var given = i128(0), cycles = i128(0)
  for stretch in row {
    invariant 0 <= given <= all_accesses and -given * (1 << 32) <= cycles <= given * (1 << 32)

    if stretch.is_loss and losses == 0 { continue }
    accesses = min(all_accesses - given, @share_of(stretch, first, end).accesses)
    cycles += cycles_for(accesses, Int(stretch.cycles) - @home_cycles)
    given += accesses
  }

  max(@sums[end].rise.minus(@sums[first].rise).plus(Price { losses, cycles }), Price {})
}

fn cycles_for(accesses: i128, each_access: Int) -> i128 {
  proved require 0 <= accesses <= 1 << 81 and -(1 << 32) <= each_access <= 1 << 32
  claim never panics
  claim -accesses * (1 << 32) <= result <= accesses * (1 << 32)

  accesses * each_access
}

data Share { members: Size = 0, accesses: i128 = 0 } where accesses >= 0

// The most of the members first..end that could go in a stretch, and the most accesses among them.
inline fn Members.share_of(self, stretch: Stretch, first: Size, end: Size) -> Share {
  proved require end < @sums.size
  claim never panics

  stop = Int(min(end, first + stretch.end))
  if stop <= stretch.first { return Share {} }
  members = Int(min(stop - stretch.first, stretch.end - stretch.start))
  accesses = @sums[stop].accesses - @sums[stretch.first].accesses
  Share { members, accesses: min(accesses, i128(members) * @most_accesses) }
}

// What follows is only for proofs, and is never compiled.

spec fn Sums.is_within(self, members: Int) -> Bool {
  0 <= @accesses <= members * (1 << 33) and @rise.is_about(2 * members)
}
