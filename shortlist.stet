// Decides which groups get a trial, and in what order. This only saves time: it leaves a group out
// only if its floor shows that it can't be the best.
//
// Raising the floors pays only if trials don't soon settle it. So the work goes in rounds. Each
// allows trials for about as long as raising the floors would take, and then raises them.
import ./floors { Contender, Floors }
import ./kinds { KindCount, raise_floors }
import ./layout { Layout }
import ./placement { Ranking }
import ./plans { Plan }
import ./prices { Price }
import ./survey { Group, Survey }
import ./zones { max_zones }

// What a group has to beat: a price, and then, at that same price, the position of a first block.
internal type Bar = (Price, Int)

// How many kinds of block the floors are raised by after each round. One more round follows these,
// and has no limit.
const kinds_after_round: List<KindCount> = [2, 8, 32, 128, 512]

// Time is counted in steps. Placing a block is one, and so is looking at this many gaps.
const gaps_per_step = 4

internal type Shortlist {
  // The likeliest is first, since it usually rules out the rest.
  internal readonly contenders: List<Contender>,
  // How many of those have been handed out or ruled out.
  done: Size = 0,
  round: Size = 0,
  // The round is over once this is negative.
  steps_left: Int,
}
  claim @done <= @contenders.size

// Returns none if no group could have a lower price than `to_beat`.
internal fn Shortlist.new(
  groups: [Group],
  to_beat: Price,
  floors: Floors,
  survey: Survey,
) -> Shortlist? {
  proved require every group in groups { group.is_within(floors.size()) }
  proved require survey.trial_gaps.size <= max_zones
  claim never panics
  claim if result is some(list) {
    every it in list.contenders { groups.has(it.group) }
  }

  var contenders = List<Contender>(), lowest = to_beat
  for group in groups {
    floor = floors.of(group)
    if floor >= to_beat { continue }
    contenders.push(Contender { group, floor })
    if floor < lowest {
      lowest = floor
      contenders.swap(0, contenders.size - 1)
    }
  }

  if contenders.is_empty() { return none }
  Shortlist { contenders, steps_left: steps_allowed(0, survey) }
}

// Hands out a group that might beat the bar, and never the same one twice. The bar mustn't rise
// from one call to the next.
internal inline fn Shortlist.next(
  edit self,
  bar: Bar,
  floors: Floors,
  survey: Survey,
  layout: Layout,
  ranking: Ranking,
) -> Group? {
  proved require survey.is_of(layout) and ranking.is_for(layout.memories)
  proved require floors.size() == survey.ids.size
  proved require every it in @contenders { it.group.is_within(floors.size()) }
  claim never panics
  claim terminates
  claim every it in @contenders { (old self).has(it.group) }
  claim if result is some(group) { (old self).has(group) and @size() < (old self).size() }

  if @steps_left < 0 and kinds_after_round.get(@round) is some(kinds) {
    @contenders.remove_range(0, replace(edit @done, 0))
    @contenders.retain(it => could_beat(it, bar))
    if @contenders.is_empty() { return none }
    raise_floors(edit @contenders, kinds, floors, survey, layout, ranking)
    @round += 1
    @steps_left = steps_allowed(@round, survey)
  }

  while @done < @contenders.size {
    contender = @contenders[@done]
    @done += 1
    if could_beat(contender, bar) { return contender.group }
  }

  none
}

fn could_beat(contender: Contender, bar: Bar) -> Bool {
  (contender.floor, contender.group.first) < bar
}

// Counts the time that a group's trial took.
internal fn Shortlist.spend(edit self, plan: Plan, gaps_changed: Size) {
  claim never panics
  claim @contenders == old @contenders and @size() == (old self).size()

  if @steps_left >= 0 {
    @steps_left -= 1 + plan.pushes.size + gaps_changed / gaps_per_step
  }
}

// About how long it will take to raise the floors after a round.
fn steps_allowed(round: Size, survey: Survey) -> Int {
  proved require survey.trial_gaps.size <= max_zones
  claim never panics

  kinds = kinds_after_round.get(round) else return Int.max_value()
  gaps = survey.trial_gaps.sum(it => it.real_gaps().size)
  kinds * (survey.ids.size / 2 + gaps / gaps_per_step)
}

// What follows is only for proofs, and is never compiled.

// How many groups it might still hand out.
internal spec fn Shortlist.size(self) -> Int { @contenders.size - @done }

internal spec fn Shortlist.has(self, group: Group) -> Bool {
  any it in @contenders { it.group == group }
}
