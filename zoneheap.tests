// Compares rebalancing and making room with slow versions, which try every run of blocks on a copy
// of the heap. They're here, and not in tests/, since they have to pick the very gaps that it does.
import random

// A heap after some moves. Its region isn't kept up to date.
data Outcome { heap: ZoneHeap, moves: List<Move> = [], losses: Int = 0 }

fn Outcome.saving(self) -> i128 { @moves.sum(move => move.saving) }

fn ZoneHeap.saving_for(self, id: u32, zone: u8) -> i128 {
  slot = @layout.slots[id]
  (from, to) = (Int(@layout.memories[slot.zone].cycles), Int(@layout.memories[zone].cycles))
  slot.needs.accesses * (from - to) - (Int(slot.needs.size) + 3) / 4 * (from + to)
}

fn ZoneHeap.would_lose(self, id: u32, zone: u8) -> Bool {
  slot = @layout.slots[id]
  lost = @layout.memories[slot.zone].abilities.without(@layout.memories[zone].abilities)
  lost.shared_with(slot.needs.preferred) != :plain
}

fn ZoneHeap.block_ids(self) -> List<u32> {
  List.filled_by(@layout.slots.size, id => u32(id)).filter(id => @layout.slots[id].needs.size > 0)
}

fn Outcome.move(edit self, id: u32, spot: Spot) {
  from = @heap.layout.slots[id].location()
  saving = @heap.saving_for(id, spot.zone)
  @losses += Int(@heap.would_lose(id, spot.zone))
  block = @heap.layout.relocate(id, spot)
  @moves.push(Move { block, from, to: @heap.layout.slots[id].location(), saving })
}

fn ZoneHeap.without(self, ids: [u32]) -> Layout {
  var rest = copy @layout
  for id in ids { expect rest.remove(rest.block_at(id)) }
  rest
}

fn ZoneHeap.after_pushing(self, group: [u32]) -> Outcome? {
  var outcome = Outcome { heap: self }
  for id in group {
    slot = @layout.slots[id]
    others = @ranking.open_order(slot.needs).filter(
      zone => zone != slot.zone and @layout.memories[zone].abilities.has_all(slot.needs.required)
    )
    spots = others.filter_map(zone => outcome.heap.layout.find(zone, :open_part, slot.needs))
    outcome.move(id, try spots.first())
  }

  outcome
}

// What comes of each usable group, with the best first.
fn ZoneHeap.usable_groups(self, has_room: fn(Layout) -> Bool) -> List<Outcome> {
  var usable = List<Outcome>()
  ids = @block_ids().sorted_by(id => @layout.slots[id].start)
  for first in 0..ids.size {
    for last in first..ids.size {
      slot = @layout.slots[ids[last]]
      if not slot.needs.is_movable or slot.zone != @layout.slots[ids[first]].zone { break }
      group = ids[first..last + 1]
      if not has_room(@without(group)) { continue }
      if group.any(spare => has_room(@without(group.filter(id => id != spare)))) { break }
      if @after_pushing(group) is some(outcome) { usable.push(outcome) }
    }
  }

  usable.sorted_by(it => (it.losses, -it.saving(), it.moves[0].from.start))
}

fn ZoneHeap.slow_make_room(self, request: Request) -> Outcome? {
  needs = try request.needs()
  if @ranking.choose(@layout, needs) is not none { return Outcome { heap: self } }
  copy try @usable_groups(rest => @ranking.choose(rest, needs) is not none).first()
}

fn ZoneHeap.slow_bring_in(self, id: u32, zone: u8) -> Outcome? {
  needs = @layout.slots[id].needs
  var outcome = Outcome { heap: self }
  if @layout.find(zone, :open_part, needs) is none {
    groups = @usable_groups(rest => rest.find(zone, :open_part, needs) is not none)
    outcome = try groups.first_where(it => it.losses == 0)
  }

  outcome.move(id, outcome.heap.layout.find(zone, :open_part, needs) else panic("there's room"))
  if outcome.saving() > 0 { outcome } else { none }
}

fn ZoneHeap.gainers(self, zone: u8) -> List<u32> {
  slots = @layout.slots
  var ids = @block_ids().filter(
    id => slots[id].needs.is_movable
      and @layout.memories[zone].abilities.has_all(slots[id].needs.required)
      and not @would_lose(id, zone)
      and @saving_for(id, zone) > 0
  )

  ids.sort_with(
    (a, b) => @saving_for(a, zone) * slots[b].needs.size
      > @saving_for(b, zone) * slots[a].needs.size
  )
  ids
}

fn ZoneHeap.slow_rebalance(self) -> Outcome {
  var heap = copy self, moves = List<Move>()
  loop {
    count = moves.size
    for zone in candidates.zones_in_turn(@layout.memories) {
      for id in heap.gainers(zone) {
        outcome = heap.slow_bring_in(id, zone) else continue
        heap = outcome.heap
        moves += outcome.moves
      }
    }

    if moves.size == count { return Outcome { heap, moves } }
  }
}

fn any_heap(edit rng: random.Rng) -> ZoneHeap {
  var described = List.filled_by(2 + rng.below(3), at => {
    abilities = Abilities.all[rng.below(4)]
    size = 40 + rng.below(360)
    reserve = if abilities == :plain { 0 } else { rng.below(2) * rng.below(size / 2) }
    Zone { start: at * 400, size, abilities, cycles: u32(rng.below(12)), reserve }
  })

  rng.shuffle(edit described)
  ZoneHeap.new(List.filled(1600, u8(0)), described)
}

// A run's sizes and alignments.
table Mix | least: Int | most: Int | alignment: Int {
  varied  | 1          | 60        | 1
  padded  | 5          | 30        | 8
  // These sizes share a list of gaps, so the first gap there often doesn't fit.
  alike   | 16         | 17        | 1
}

fn Mix.request(self, edit rng: random.Rng) -> Request {
  Request {
    size: @least + rng.below(@most - @least + 1),
    required: if rng.below(5) > 0 { :plain } else { Abilities.all[rng.below(4)] },
    preferred: if rng.below(3) > 0 { :plain } else { Abilities.all[rng.below(4)] },
    accesses: u32(rng.below(2) * rng.below(2000)),
    is_movable: rng.below(10) > 0,
    alignment: if self == :alike { 1 } else { @alignment * [1, 1, 2, 8][rng.below(4)] },
  }
}

test "a crowded heap makes just the moves that the slow versions do" (seed: Int, mix: Mix) {
  set_time_limit(120s)
  var rng = random.new(seed), heap = any_heap(edit rng), blocks = List<Block>()
  for _ in 0..3 {
    for _ in 0..60 {
      blocks.push(heap.allocate(mix.request(edit rng))) catch _ {}
    }

    for _ in 0..blocks.size / 4 { _ = heap.free(blocks.swap_remove(rng.below(blocks.size))) }
    for block in blocks { _ = heap.set_accesses(block, mix.request(edit rng).accesses) }
    for block in blocks.first_items(rng.below(8)) {
      heap.resize(block, mix.request(edit rng).size) catch :no_room(_) {}
    }

    for _ in 0..3 {
      request = Request {
        ..mix.request(edit rng),
        size: 1 + rng.below(150),
        required: Abilities.all[rng.below(4)],
      }

      expected = heap.slow_make_room(request)?.moves
      moves: List<Move>? = heap.make_room(request) catch _ { none }
      expect moves == expected
    }

    slow = heap.slow_rebalance()
    expect heap.rebalance() == slow.moves
  }
}
