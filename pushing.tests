// A floor that's too high would hide the best group, so these compare the floors with real trials.
import random
import ./abilities { Abilities }
import ./floors { Contender }
import ./kinds { raise_floors }
import ./layout { Block }
import ./zones { Zone, check_zones }

const zone_size = 600

fn any_kind(edit rng: random.Rng) -> Needs {
  Needs {
    size: u32([8, 8, 16, 1 + rng.below(8), 1 + rng.below(40)][rng.below(5)]),
    required: if rng.below(8) > 0 { :plain } else { Abilities.all[rng.below(4)] },
    preferred: if rng.below(2) > 0 { :plain } else { Abilities.all[rng.below(4)] },
    alignment_bits: u8(rng.below(6)),
    is_movable: true,
  }
}

// Fills the zones with blocks of a few kinds, and frees a different share of each zone's.
fn used_layout(edit rng: random.Rng) -> Layout {
  count = [2, 3, 3, 4, 12][rng.below(5)]
  zones = List.filled_by(count, at => Zone {
    start: at * zone_size,
    size: 1 + rng.below(if at == 0 { zone_size } else { 2 * zone_size / count }),
    abilities: Abilities.all[rng.below(4)],
    cycles: u32(rng.below(12)),
  })

  var layout = Layout.new(check_zones(zones, count * zone_size)), blocks = List<(Block, u8)>()
  ranking = Ranking.new(layout.memories)
  kinds = List.filled_by(1 + rng.below(4), _ => any_kind(edit rng))
  for _ in 0..250 {
    needs = Needs { ..kinds[rng.below(kinds.size)], accesses: u32(rng.below(100)) }
    spot = ranking.choose(layout, needs) else continue
    blocks.push((layout.add(spot, needs), spot.zone))
  }

  odds = List.filled_by(count, _ => [1, 2, 3, 6, 40][rng.below(5)])
  for (block, zone) in blocks {
    if rng.below(odds[zone]) == 0 { _ = layout.remove(block) }
  }

  layout
}

test "no group costs less than its floor, and the cheapest is chosen" (seed: Int) {
  set_time_limit(120s)
  var rng = random.new(seed)
  layout = used_layout(edit rng)
  ranking = Ranking.new(layout.memories)
  for at, memory in layout.memories {
    zone = u8(at)
    needs = Needs { size: u32(1 + rng.below(memory.end - memory.start)) }
    if layout.find(zone, :open_part, needs) is not none { continue }

    var search = Search.new(layout, trial_gaps_in(layout), ranking, zone, needs.size)
    groups = search.survey.groups_for(layout, needs, memory.end)
    var raised = groups.map(group => Contender { group, floor: search.floors.of(group) })
    raise_floors(edit raised, 4, search.floors, search.survey, layout, ranking)
    best = search.best_plan(layout, ranking, needs, memory.end, any_usable)

    var usable = List<Plan>()
    for contender in raised {
      (plan, _) = search.survey.try_out(layout, ranking, contender.group, Int.max_value())
      if plan.price.stuck > 0 { continue }
      expect contender.floor <= plan.price
      usable.push(plan)
    }

    expect best == usable.min_by(plan => (plan.price, layout.slots[plan.pushes[0].id].start))
  }
}
