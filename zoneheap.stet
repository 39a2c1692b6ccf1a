// An allocator that places blocks among fast, device-reachable and slow memories by their needs.
//
// Describe the zones of one byte region, and then request blocks. A block always has the abilities
// that it required, and only a demanding request can use a zone's reserve.

pub module

part proofs/equal_blocks, proofs/zoneheap

import ./abilities
import ./candidates
import ./layout { Layout, Needs, Spot, is_allowed, out_of_slots }
import ./moving
import ./placement { Ranking, has_open_room, has_reserve_room }
import ./plans
import ./promotion
import ./pushing
import ./rebalancing
import ./refusals
import ./requests
import ./resizing
import ./zones

pub type Abilities = abilities.Abilities
pub type Block = layout.Block
pub type FreeBytes = layout.FreeBytes
pub type Location = layout.Location
pub type Move = moving.Move
pub type Reason = refusals.Reason
pub type Refusal = refusals.Refusal
pub type Request = requests.Request
pub type ResizeError = resizing.ResizeError
pub type Zone = zones.Zone
pub type ZoneError = zones.ZoneError

pub type ZoneHeap { region: List<u8>, layout: Layout, ranking: Ranking }
  claim every memory in @layout.memories { memory.end <= @region.size }
  claim @ranking.is_for(@layout.memories)
  claim zones.open_only_to_demanding(@layout.memories)
  claim zones.stop_blocks_suited_elsewhere(@layout.memories)
  claim every pub method except [bytes] { @layout.memories == old @layout.memories }
  // A freed block's handle never finds anything again.
  claim every pub method except [bytes] {
    every block: Block {
      if (old self).was_freed(block) { @was_freed(block) }
    }
  }

// Makes an empty heap in a region. Bytes that are in none of the zones are never used.
pub fn ZoneHeap.new(take region: List<u8>, described: [Zone]) -> ZoneHeap fails ZoneError {
  claim never panics
  claim terminates
  claim succeeds == zones.is_valid_description(described, old region.size)
  claim if succeeds {
    result.region == old region and every block: Block { result.locate(block) is none }
  }

  claim if succeeds {
    result.layout.memories.size == described.size
      and every index, memory in result.layout.memories { memory.matches(described[index]) }
  }

  memories = zones.check_zones(described, region.size)
  ZoneHeap { region, ranking: Ranking.new(memories), layout: Layout.new(memories) }
}

// Returns a new block, whose bytes are whatever the region held there. A refusal changes nothing.
pub fn ZoneHeap.allocate(edit self, request: Request) -> Block fails Refusal {
  claim never panics except [out_of_slots]
  claim terminates
  claim if fails { identical(self, old self) }
  claim if succeeds { @needs(result) is some(needs) and request.is_kept_as(needs) }
  claim if succeeds {
    @locate(result) is some(at) and at.size == request.size and at.start % request.alignment == 0
  }

  claim @region == old @region
  claim if succeeds {
    (old self).locate(result) is none
      and every other: Block { other == result or @keeps(old self, other) }
  }

  // A request that requires nothing never gets a byte of a reserve, whatever it prefers.
  claim if succeeds and request.required == :plain {
    @locate(result) is some(at) and at.start + at.size <= @layout.memories[at.zone].reserve_start
  }

  // It's refused just when no memory that it may use has room.
  claim if fails {
    every zone in 0..@layout.memories.size {
      every start: Int { not @may_place(request, zone, start) }
    }
  }

  claim if succeeds {
    @locate(result) is some(at) and (old self).may_place(request, at.zone, at.start)
  }

  claim if fails refusal {
    refusal.request == request and refusals.is_true_reason(refusal.reason, @layout, request)
  }

  // If it could go in some open part, it gets no byte of a reserve, whatever it requires or
  // prefers. It also gets as many of its preferences as it could have had there.
  claim every zone, memory in @layout.memories {
    every start: Int {
      if (old self).may_place(request, zone, start)
          and start + request.size <= memory.reserve_start {
        succeeds
          and @locate(result) is some(at)
          and @layout.memories.get(at.zone) is some(chosen)
          and at.start + at.size <= chosen.reserve_start
          and chosen.abilities.lacks(request.preferred) <= memory.abilities.lacks(request.preferred)
      }
    }
  }

  // It goes wholly inside a reserve if it fits there, and leaves no needless gap before it.
  claim if succeeds {
    @locate(result) is some(at) and (old self).packs_reserve(request, at)
  }

  needs = request.needs() else fail refusals.explain(@layout, request)
  proof places_are_room(self, request, needs)
  spot = @ranking.choose(@layout, needs) else fail refusals.explain(@layout, request)
  prove @may_place(request, spot.zone, spot.start)

  @layout.add(spot, needs)
}

// Gives a block's bytes back. Returns false if it had already been freed.
pub fn ZoneHeap.free(edit self, block: Block) -> Bool {
  claim never panics
  claim terminates
  claim result == ((old self).locate(block) is not none)
  claim if result { @was_freed(block) }
  claim @locate(block) is none and @region == old @region
  claim every other: Block { other == block or @keeps(old self, other) }

  @layout.remove(block)
}

// Changes a block's size, and keeps its handle, its address and the contents that still fit. It can
// grow only into the free bytes right after it in its zone. It can enter a reserve only if it's
// demanding, and in a zone with both abilities, only if no zone has just the one that it requires.
// The added bytes are whatever the region held there. A failure changes nothing.
pub fn ZoneHeap.resize(edit self, block: Block, size: Int) fails ResizeError {
  claim never panics
  claim terminates
  claim succeeds == (old self).may_resize(block, size)
  claim if fails or (old self).locate(block)?.size == size { identical(self, old self) }

  // Nothing changes but this block's size.
  claim @region == old @region and @bookkeeping_bytes() == (old self).bookkeeping_bytes()
  claim every other: Block { other == block or @keeps(old self, other) }
  claim if succeeds and (old self).locate(block) is some(was) {
    @locate(block) == Location { ..was, size }
  }

  claim if succeeds and (old self).needs(block) is some(was) {
    @needs(block) is some(needs) and needs.size == size and Needs { ..needs, size: was.size } == was
  }

  // A preference never eats into a reserve. A block gets its first byte of one only in a zone that
  // has no more abilities than any other that it could have had, so preferring them gained nothing.
  claim if (old self).locate(block) is some(was)
      and @locate(block) is some(at)
      and not @is_in_a_reserve(was)
      and @is_in_a_reserve(at) {
    @needs(block) is some(needs) and every other in @layout.memories {
      if other.abilities.lacks(needs.required) == 0 {
        other.abilities.lacks(@layout.memories[was.zone].abilities) == 0
      }
    }
  }

  // It gives the first reason that applies, and the very largest size.
  claim if fails error {
    match error {
      :freed => @locate(block) is none
      :bad_size => @locate(block) is not none and size < 1
      :no_room(largest) => 1 <= largest < size
        and every other: Int { @may_resize(block, other) == (1 <= other <= largest) }
    }
  }

  proof sizes_end_at_the_gap(self, block)
  resizing.resize(edit @layout, block, size)
}

// Returns a block's bytes, to read or to change in place, or none if it has been freed.
pub fn ZoneHeap.bytes(self, block: Block) -> edit [u8]? {
  slot = try @layout.slot_of(block)
  @region[slot.start..slot.end()]
}

// Returns none if the block has been freed.
pub fn ZoneHeap.locate(self, block: Block) -> Location? {
  claim never panics
  claim terminates

  slot = try @layout.slot_of(block)
  slot.location()
}

// Returns the free bytes of each zone, in the order that they were described.
pub fn ZoneHeap.free_bytes(self) -> [FreeBytes] {
  claim result.size == @layout.memories.size
  claim every zone, memory in @layout.memories {
    result[zone].open + @layout.taken(zone, memory.start, memory.reserve_start)
        == memory.reserve_start - memory.start
      and result[zone].reserved + @layout.taken(zone, memory.reserve_start, memory.end)
        == memory.end - memory.reserve_start
  }

  @layout.free_bytes
}

// The size of the heap's tables, which are outside the region. It depends on the most blocks that
// there have been at once, and hardly at all on the size of the zones.
pub fn ZoneHeap.bookkeeping_bytes(self) -> Int { @layout.table_bytes() }

// Changes how often a block is expected to be used. Returns false if it has been freed.
pub fn ZoneHeap.set_accesses(edit self, block: Block, accesses: u32) -> Bool {
  claim never panics
  claim terminates
  claim result == ((old self).locate(block) is not none)
  claim @locate(block) == (old self).locate(block) and @region == old @region
  claim if (old self).needs(block) is some(was) { @needs(block) == Needs { ..was, accesses } }
  claim every other: Block { other == block or @keeps(old self, other) }

  @layout.set_accesses(block, accesses)
}

// The sum, over all blocks, of their expected accesses times their zone's cycles.
pub fn ZoneHeap.estimated_cost(self) -> i128 {
  claim never panics
  claim terminates
  claim result == moving.total_cost(@layout)

  moving.estimated_cost(@layout)
}

// Moves movable blocks to cheaper zones, wherever that saves more cycles than the copy takes and
// there's room outside the reserves. Their handles stay valid. Call it while no device is using the
// address of a movable block, as between matches.
pub fn ZoneHeap.promote(edit self) -> List<Move> {
  claim never panics
  claim terminates

  // Nothing moves unless that lowers the cost.
  claim if result.is_empty() {
    identical(self, old self)
  } else {
    moving.total_cost(@layout) < moving.total_cost(old @layout)
  }

  // No block is lost or changed.
  claim every block: Block {
    @bytes(block) == (old self).bytes(block) and @needs(block) == (old self).needs(block)
  }

  // Only a movable block moves, and never into a reserve.
  claim every block: Block {
    if (old @layout).slot_of(block) is some(was) {
      @locate(block) is some(at)
        and (at == was.location()
          or (was.needs.is_movable
            and at.start + at.size <= @layout.memories[at.zone].reserve_start))
    }
  }

  // Each move that's returned was made, and each that was made is returned once.
  claim every move in result {
    (old self).locate(move.block) == move.from
      and @locate(move.block) == move.to
      and move.from != move.to
  }

  claim every block: Block {
    @locate(block) == (old self).locate(block) or any move in result { move.block == block }
  }

  claim every j in 0..result.size {
    every i in 0..j { result[i].block != result[j].block }
  }

  // Each move pays for its own copy, says by how much, and keeps the preferences that were granted.
  claim every move in result {
    move.saving > 0 and promotion.is_made(move, old @layout, @layout)
  }

  // No block is left that would gain by a move, and has room to make it.
  claim every id in 0..@layout.slots.size {
    every zone in 0..@layout.memories.size { not candidates.could_move(@layout, id, zone) }
  }

  promotion.promote(edit @layout, edit @region)
}

// Promotes blocks, and also pushes others out of their way wherever the whole exchange saves cycles
// and costs no granted preference. A block may move more than once, and its last move gives its
// address. Like `promote`, call it while no device is using the address of a movable block.
pub fn ZoneHeap.rebalance(edit self) -> List<Move> {
  claim never panics except [out_of_slots]
  claim terminates
  claim @follows(old self, result)
  claim every move in result { moving.keeps_preferences(move, old @layout) }

  // Nothing moves unless that lowers the cost by more than all the copies take.
  claim if result.is_empty() {
    identical(self, old self)
  } else {
    moving.total_cost(old @layout) - moving.total_cost(@layout)
      > result.sum(move => moving.copy_cycles(@layout.memories, move))
  }

  rebalancing.rebalance(edit @layout, edit @region, @ranking)
}

// Makes sure that the request is placed if it's allocated next, by pushing one group of movable
// blocks out to other zones if need be, whatever that costs. If no group can go, it fails as
// `allocate` would, and changes nothing. Like `promote`, call it while no device is using the
// address of a movable block.
pub fn ZoneHeap.make_room(edit self, request: Request) -> List<Move> fails Refusal {
  claim never panics except [out_of_slots]
  claim terminates

  // It's all or nothing, and a request that already has a place moves nothing.
  claim if succeeds { @follows(old self, result) and @has_place_for(request) }
  claim if (old self).has_place_for(request) {
    succeeds and result.is_empty() and identical(self, old self)
  }

  claim if fails refusal {
    identical(self, old self)
      and refusal.request == request
      and refusals.is_true_reason(refusal.reason, @layout, request)
  }

  needs = request.needs() else fail refusals.explain(@layout, request)
  proof places_are_room(self, request, needs)
  if @ranking.choose(@layout, needs) is some(spot) {
    proof spot_is_a_place(self, request, needs, spot)
    return []
  }

  plan = pushing.plan_room(@layout, @ranking, needs) else fail refusals.explain(@layout, request)
  moves = plan.carry_out(edit @layout, edit @region)
  proof plans.usable_room_is_left(plan.pushes, old @layout, @layout, needs)
  proof room_is_a_place(self, request, needs)
  moves
}

// What follows is only for proofs, and is never compiled.

spec fn ZoneHeap.needs(self, block: Block) -> Needs? { @layout.slot_of(block)?.needs }

// Whether the rules let a request have this address. Its preferences have no part in that.
spec fn ZoneHeap.may_place(self, request: Request, zone: Int, start: Int) -> Bool {
  memory = @layout.memories.get(zone) else return false
  is_demanding = zones.is_demanding(@layout.memories, memory.abilities, request.required)
  request.size >= 1
    and request.alignment.is_power_of_two()
    and start % request.alignment == 0
    and memory.abilities.lacks(request.required) == 0
    and memory.start <= start
    and start + request.size <= (if is_demanding { memory.end } else { memory.reserve_start })
    and @layout.is_free(start, request.size)
}

// Whether the rules let a block have this size where it is. It may always shrink.
spec fn ZoneHeap.may_resize(self, block: Block, size: Int) -> Bool {
  at = @locate(block) else return false
  memory = @layout.memories.get(at.zone) else return false
  required = @needs(block)?.required else return false
  is_stopped = zones.is_suited_elsewhere(@layout.memories, memory.abilities, required)
    and not memory.reserve_holds_any(at.start, at.size)
  may_use_reserve = @is_demanding_for(at.zone, required) and not is_stopped
  1 <= size <= at.size
    or (size > at.size
      and at.start + size <= (if may_use_reserve { memory.end } else { memory.reserve_start })
      and @layout.is_free(at.start + at.size, size - at.size))
}

spec fn ZoneHeap.has_place_for(self, request: Request) -> Bool {
  any zone in 0..@layout.memories.size {
    any start: Int { @may_place(request, zone, start) }
  }
}

// Whether no block has been lost or changed, each move is one that the rules allow, and making them
// in order takes every block from where it was to where it is.
spec fn ZoneHeap.follows(self, before: ZoneHeap, moves: [Move]) -> Bool {
  (every block: Block {
    @bytes(block) == before.bytes(block) and @needs(block) == before.needs(block)
  })
    and (every move in moves { moving.is_lawful(move, before.layout) })
    and moving.only_moved(before.layout, @layout)
    and every block: Block {
      if before.locate(block) is some(was) {
        @locate(block) == moving.place_after(moves, block.slot, was)
      }
    }
}

// Whether a new block lies across a reserve's start only if every place in that zone does, and then
// has the first. And whether, inside a reserve, it's at the first multiple of its alignment in a
// free stretch of that reserve.
spec fn ZoneHeap.packs_reserve(self, request: Request, at: Location) -> Bool {
  reserve_start = @layout.memories.get(at.zone)?.reserve_start else return false
  if at.start < reserve_start < at.start + at.size {
    every start: Int {
      if @may_place(request, at.zone, start) { at.start <= start < reserve_start }
    }
  } else {
    sooner = at.start - request.alignment
    sooner < reserve_start or not @layout.is_free(sooner, request.alignment)
  }
}

internal spec fn ZoneHeap.is_in_a_reserve(self, at: Location) -> Bool {
  @layout.memories.any(memory => memory.reserve_holds_any(at.start, at.size))
}

// Whether a zone has all that the request requires, and its reserve is open to the request and is
// large enough for this many such blocks, each at its alignment.
internal spec fn ZoneHeap.has_reserve_for(self, zone: Int, count: Int, request: Request) -> Bool {
  Request { size, alignment, required, .. } = request
  memory = @layout.memories.get(zone) else return false
  memory.abilities.lacks(required) == 0
    and @is_demanding_for(zone, required)
    and count >= 1
    and size >= 1
    and alignment.is_power_of_two()
    and next_multiple(memory.reserve_start, alignment)
        + (count - 1) * next_multiple(size, alignment)
        + size
      <= memory.end
}

// The first multiple of the step from this number on.
spec fn next_multiple(number: Int, step: Int) -> Int {
  require number >= 0, step >= 1
  claim result % step == 0 and number <= result < number + step

  (number + step - 1) / step * step
}

spec fn ZoneHeap.is_demanding_for(self, zone: Int, required: Abilities) -> Bool {
  @layout.memories.get(zone) is some(memory)
    and zones.is_demanding(@layout.memories, memory.abilities, required)
}

// Whether a new block is in this zone and demanding for it, but differs from those it's kept for.
internal spec fn ZoneHeap.spoils(
  self,
  zone: Int,
  kept: Request,
  request: Request,
  at: Location,
) -> Bool {
  at.zone == zone
    and @is_demanding_for(zone, request.required)
    and (request.size != kept.size or request.alignment != kept.alignment)
}

// Whether a block is in this zone and demanding for it, and would have a byte of the reserve at a
// size that it doesn't have now.
internal spec fn ZoneHeap.is_spoiled_by_resizing(self, zone: Int, block: Block, size: Int) -> Bool {
  @locate(block) is some(at)
    and at.zone == zone
    and @needs(block) is some(needs)
    and @is_demanding_for(zone, needs.required)
    and size != at.size
    and @layout.memories.get(zone) is some(memory)
    and memory.reserve_holds_any(at.start, size)
}

// How many of a zone's blocks are demanding for it.
internal spec fn ZoneHeap.demanding_blocks(self, zone: Int) -> Int {
  @layout.slots.count(
    slot => slot.needs.size > 0
      and slot.zone == zone
      and @is_demanding_for(zone, slot.needs.required)
  )
}

spec fn ZoneHeap.was_freed(self, block: Block) -> Bool {
  claim if result { @locate(block) is none }

  @layout.slots.get(block.slot) is some(slot) and slot.generation > block.generation
}

spec fn ZoneHeap.keeps(self, before: ZoneHeap, block: Block) -> Bool {
  @locate(block) == before.locate(block) and @needs(block) == before.needs(block)
}

// No two blocks share a byte, in any heap.
pub proof fn blocks_never_overlap(heap: ZoneHeap, first: Block, second: Block) {
  claim if first != second and heap.locate(first) is some(a) and heap.locate(second) is some(b) {
    a.start + a.size <= b.start or b.start + b.size <= a.start
  }
}

// A block is always inside a zone that has every ability that it required, in any heap.
pub proof fn blocks_have_what_they_required(heap: ZoneHeap, block: Block) {
  claim if heap.layout.slot_of(block) is some(slot) {
    heap.locate(block) is some(at)
      and heap.layout.memories.get(at.zone) is some(memory)
      and memory.start <= at.start
      and at.start + at.size <= memory.end
      and (memory.abilities.is_fast or not slot.needs.required.is_fast)
      and (memory.abilities.is_device or not slot.needs.required.is_device)
  }
}

// A block is always at its alignment, in any heap, and so after any move.
pub proof fn blocks_are_aligned(heap: ZoneHeap, block: Block) {
  claim if heap.needs(block) is some(needs) {
    heap.locate(block) is some(at) and at.start % needs.alignment() == 0
  }
}

// A block that has a byte of a reserve is demanding by what it required, whatever it preferred.
pub proof fn only_demanding_blocks_are_in_reserves(heap: ZoneHeap, block: Block) {
  spec memories = heap.layout.memories

  claim every memory in memories {
    if heap.locate(block) is some(at) and memory.reserve_holds_any(at.start, at.size) {
      heap.needs(block) is some(needs)
        and zones.is_demanding(memories, memory.abilities, needs.required)
    }
  }
}

// While a zone has no block that's demanding for it, a demanding request has a place in its reserve
// if it fits after the first multiple of its alignment. So `allocate` won't refuse it.
pub proof fn a_reserve_keeps_its_room(heap: ZoneHeap, request: Request, zone: Size) {
  spec memories = heap.layout.memories

  require zone < memories.size, request.size >= 1, request.alignment.is_power_of_two()
  require memories[zone].abilities.lacks(request.required) == 0
  require zones.is_demanding(memories, memories[zone].abilities, request.required)
  require every slot in heap.layout.slots {
    slot.needs.size == 0
      or slot.zone != zone
      or not zones.is_demanding(memories, memories[zone].abilities, slot.needs.required)
  }

  claim every start in memories[zone].reserve_start..=memories[zone].end - request.size {
    if start % request.alignment == 0 { heap.may_place(request, zone, start) }
  }
}

// A block's bytes are the ones at its address, which are those that a device sees.
pub proof fn bytes_are_at_the_address(heap: ZoneHeap, block: Block) {
  claim match heap.locate(block) {
    some(at) => heap.bytes(block) == heap.region[at.start..at.start + at.size]
    none => heap.bytes(block) is none
  }
}
