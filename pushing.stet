// Pushes a group of neighboring blocks out of a zone, to make room there for another.
//
// The rule is short: try every group, and take the one with the lowest price. These modules decide
// the answer:
//
//   survey.stet      lists a zone's groups, and gives one a trial, which yields a plan.
//   trial_gaps.stet  is the copy of a zone's gaps in which a trial places blocks.
//   prices.stet      says what a push costs, and so which plan is better.
//   plans.stet       carries out the plan that's chosen. Nothing else here changes the heap.
//
// Trying every group would take too long, so the rest find each group's floor, which is the least
// that it could cost, and skip those that can't win. They only save time, and no answer depends on
// them so long as no floor is too high. That isn't proved, but pushing.tests checks it.
//
//   shortlist.stet   says which group to try next, and when it pays to raise the floors.
//   floors.stet      gives each group a first floor, in constant time.
//   kinds.stet       raises the floors, at some cost, by following one kind of block at a time.
//   units.stet       measures room for those two.
import ./floors { Floors }
import ./layout { Layout, Needs, out_of_slots }
import ./placement { Ranking }
import ./plans { Plan, makes_room, makes_usable_room }
import ./prices { Price, any_usable }
import ./shortlist { Bar, Shortlist }
import ./survey { Survey, a_group_makes_room, is_group }
import ./trial_gaps { TrialGaps, are_trial_gaps_in, trial_gaps_in }

// A search among one zone's groups. It's good until the layout changes.
internal type Search { survey: Survey, floors: Floors }

// The search mustn't be asked to make room for more than `most_needed` bytes.
internal fn Search.new(
  layout: Layout,
  take trial_gaps: List<TrialGaps>,
  ranking: Ranking,
  zone: u8,
  most_needed: u32,
) -> Search {
  proved require zone < layout.memories.size and ranking.is_for(layout.memories)
  proved require are_trial_gaps_in(trial_gaps, layout)
  claim never panics
  claim terminates
  claim result.is_of(layout, zone)

  survey = Survey.new(layout, trial_gaps, zone)
  Search { floors: Floors.new(survey, layout, ranking, most_needed), survey }
}

// Plans for the cheapest group that makes room before `limit`, or the first of equally cheap ones.
// Returns none unless its price is less than `to_beat`.
internal fn Search.best_plan(
  edit self,
  layout: Layout,
  ranking: Ranking,
  needs: Needs,
  limit: u32,
  to_beat: Price,
) -> Plan? {
  proved require @is_of(layout, @survey.zone) and ranking.is_for(layout.memories)
  proved require limit <= layout.memories[@survey.zone].end and to_beat.stuck == 0
  claim never panics except [out_of_slots]
  claim terminates
  claim @is_of(layout, old @survey.zone)
  claim if result is some(plan) {
    plan.price < to_beat
      and plan.price.stuck == 0
      and plan.is_priced(layout)
      and makes_room(plan.pushes, layout, @survey.zone, needs, limit)
  }

  var shortlist =
    try Shortlist.new(@survey.groups_for(layout, needs, limit), to_beat, @floors, @survey)
  var best: Plan? = none, bar: Bar = (to_beat, 0)
  loop {
    decreases shortlist.size()
    invariant @is_of(layout, old @survey.zone) and bar <= (to_beat, 0)
    invariant every it in shortlist.contenders {
      it.group.is_within(@survey.ids.size)
        and is_group(it.group, @survey.ids, layout, @survey.zone, needs, limit)
    }

    group = shortlist.next(bar, @floors, @survey, layout, ranking) else return best

    // A trial that stops early is stuck or has more losses than the bar, so it can't be chosen.
    (plan, gaps_changed) = @survey.try_out(layout, ranking, group, bar.0.losses)
    shortlist.spend(plan, gaps_changed)
    @floors.learn(group.first, plan)
    if (plan.price, group.first) < bar {
      proof a_group_makes_room(plan.pushes, group, @survey.ids, layout, @survey.zone, needs, limit)
      bar = (plan.price, group.first)
      best = plan
    }
  }
}

// Plans for the best group, of any zone, that makes room for a block which has none.
internal fn plan_room(layout: Layout, ranking: Ranking, needs: Needs) -> Plan? {
  proved require ranking.is_for(layout.memories)
  claim never panics except [out_of_slots]
  claim terminates
  claim if result is some(plan) {
    makes_usable_room(plan.pushes, layout, needs) and plan.is_priced(layout)
  }

  var best: Plan? = none, trial_gaps = trial_gaps_in(layout)
  zones = List.filled_by(layout.memories.size, zone => u8(zone))
  for zone in zones.sorted_by(zone => layout.memories[zone].start) {
    memory = layout.memories[zone]
    limit = memory.end_for(needs.required)
    if not memory.abilities.has_all(needs.required) or needs.size > limit - memory.start {
      continue
    }

    var search = Search.new(layout, trial_gaps, ranking, zone, needs.size)
    if search.best_plan(layout, ranking, needs, limit, best?.price else any_usable) is some(plan) {
      best = plan
    }

    trial_gaps = (take search.survey).into_trial_gaps()
  }

  best
}

// What follows is only for proofs, and is never compiled.

internal spec fn Search.is_of(self, layout: Layout, zone: Int) -> Bool {
  @survey.zone == zone and @survey.is_of(layout) and @floors.size() == @survey.ids.size
}
