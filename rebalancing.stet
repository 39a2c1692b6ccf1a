// Gives cheap memory to the blocks that are busiest now, by pushing out those that have gone quiet.
import ./layout { Layout }
import ./moving { Move, move_block }
import ./placement { Ranking }
import ./prices { Price }
import ./promotion { candidates_for, zones_in_turn }
import ./pushing { Survey, carry_out }

// A block that's pushed out may gain by another zone, and one that's promoted leaves room behind,
// so the zones take turns until a whole round moves nothing.
internal fn rebalance(edit layout: Layout, edit region: [u8], ranking: Ranking) -> List<Move> {
  var moves = List<Move>()
  loop {
    made = run_round(edit layout, edit region, ranking)
    if made.is_empty() { return moves }
    moves += made
  }
}

fn run_round(edit layout: Layout, edit region: [u8], ranking: Ranking) -> List<Move> {
  var moves = List<Move>()
  for zone in zones_in_turn(layout.memories) {
    moves += fill_zone(edit layout, edit region, ranking, zone)
  }

  moves
}

// Promotes each block that would gain by a zone, if it has room there or is worth making room for.
fn fill_zone(edit layout: Layout, edit region: [u8], ranking: Ranking, zone: u8) -> List<Move> {
  candidates = candidates_for(layout, zone)
  most_needed = candidates.map(it => it.size).max() else return []
  limit = layout.memories[zone].reserve_start
  var moves = List<Move>(), kept: Survey? = none
  for candidate in candidates {
    needs = layout.slots[candidate.id].needs
    var pushes = List<Move>()
    if layout.find(zone, :open_part, needs) is none {
      // Only a group that loses no preference, and costs less than the block saves, beats this.
      break_even = Price { cycles: candidate.saving }
      var survey = kept.take() else Survey.new(layout, ranking, zone, most_needed)
      pushes = survey.best_plan(layout, ranking, needs, limit, break_even)?.moves else {
        kept = survey
        continue
      }
    }

    kept = none
    moves += exchange(edit layout, edit region, pushes, candidate.id, zone)
  }

  moves
}

// Pushes out any blocks that are in the way, and promotes one to the room that they leave.
fn exchange(
  edit layout: Layout,
  edit region: [u8],
  pushes: [Move],
  id: u32,
  zone: u8,
) -> List<Move> {
  carry_out(edit layout, edit region, pushes)
  spot =
    layout.find(zone, :open_part, layout.slots[id].needs) else panic("a group's leaving makes room")
  pushes + [move_block(edit layout, edit region, id, spot)]
}
