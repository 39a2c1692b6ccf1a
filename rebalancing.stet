// Gives cheap memory to the blocks that are busiest now, by pushing out those that have gone quiet.
import ./layout { Layout }
import ./moving { Move, move_block }
import ./placement { Ranking }
import ./prices { Price }
import ./promotion { Candidate, candidates_for, zones_in_turn }
import ./pushing { Survey, carry_out }

// A block that's pushed out may gain by another zone, and one that's promoted leaves room behind,
// so the zones take turns until a whole round moves nothing.
internal fn rebalance(edit layout: Layout, edit region: [u8], ranking: Ranking) -> List<Move> {
  var moves = List<Move>()
  loop {
    made = run_round(edit layout, edit region, ranking)
    if made.is_empty() { return moves }
    moves += made
  }
}

fn run_round(edit layout: Layout, edit region: [u8], ranking: Ranking) -> List<Move> {
  var moves = List<Move>()
  for zone in zones_in_turn(layout.memories) {
    var survey: Survey? = none
    for candidate in candidates_for(layout, zone) {
      moves += bring_in(edit layout, edit region, edit survey, ranking, candidate, zone)
    }
  }

  moves
}

// Promotes a block to a zone, after pushing a group out if it has no room. Returns no moves if
// there's no group that's worth it, and then keeps the zone's survey for the next block.
fn bring_in(
  edit layout: Layout,
  edit region: [u8],
  edit kept: Survey?,
  ranking: Ranking,
  candidate: Candidate,
  zone: u8,
) -> List<Move> {
  needs = layout.slots[candidate.id].needs
  var moves = List<Move>()
  if layout.find(zone, :open_part, needs) is none {
    // Only a group that loses no preference, and costs less than the block saves, beats this.
    break_even = Price { cycles: candidate.saving }
    limit = layout.memories[zone].reserve_start
    var survey = kept.take() else Survey.new(layout, ranking, zone)
    plan = survey.best_plan(layout, ranking, needs, limit, break_even) else {
      kept = survey
      return []
    }

    moves = plan.moves
    carry_out(edit layout, edit region, moves)
  }

  kept = none
  spot = layout.find(zone, :open_part, needs) else panic("a group's leaving makes room")
  moves.push(move_block(edit layout, edit region, candidate.id, spot))
  moves
}
