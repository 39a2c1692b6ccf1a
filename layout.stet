// Where each block is. This module carves blocks out of gaps and merges them back, and leaves the
// choice of a zone to others.
//
// Each block owns the gap that follows it, so a gap needs no record of its own and freeing a block
// takes constant time. Nothing is kept in the region, so no write to a block can spoil the heap.
part proofs/layout

import ./abilities { Abilities }
import ./bins { bins_are_in_order }
import ./gap_index { GapIndex }
import ./gaps { Gaps, Link, Place, Reach, is_searched, no_slot }
import ./zones { Memory, are_apart, max_zones }

// Refers to a block for as long as it's allocated, wherever it's moved. Nothing ties it to one
// heap, so use it only with the heap that it came from.
pub type Block { internal readonly slot: u32, internal readonly generation: u32 }

// Without this, an importing program couldn't tell which of its blocks a `Move` is about.
pub Block is Equal

// A slot that reaches this generation is never used again, since starting over at 0 would revive
// its old handles.
const last_generation: u32 = 0xffff_ffff

// What a slot and its two links take, and what a zone's records do. A test measures both.
const bytes_per_slot = 44
const bytes_per_zone = 184

// An alignment of 2 to this power.
internal type AlignmentBits = u8 where it <= 62

// What a block was requested with.
internal data Needs {
  size: u32,
  accesses: u32 = 0,
  required: Abilities = :plain,
  preferred: Abilities = :plain,
  alignment_bits: AlignmentBits = 0,
  is_movable: Bool = false,
}

// Blocks are of one kind if they differ only in their accesses, which have no say in where they go.
internal fn Needs.kind(self) -> Needs { Needs { ..self, accesses: 0 } }

// A block and the gap after it. A slot whose size is 0 has no block.
internal data Slot {
  start: u32 = 0,
  gap_end: u32 = 0,
  // How many of this slot's blocks have been freed.
  generation: u32 = 0,
  zone: u8 = 0,
  needs: Needs = Needs { size: 0 },
}

internal fn Slot.end(self) -> u32 { @start + @needs.size }

// Where a block is. The zone is a position in the list that the heap was made from.
pub data Location { zone: Int, start: Int, size: Int }

internal fn Slot.location(self) -> Location {
  Location { zone: @zone, start: @start, size: @needs.size }
}

// A place for a block, in the gap of the slot `after`.
internal data Spot { zone: u8, after: u32, start: u32 }

// How many bytes of a zone are free, on each side of where its reserve starts.
pub data FreeBytes { open: Int, reserved: Int }

// Counts the bytes that a block takes as its end moves up, or gives back as it moves down. A new
// block's end moves up from its start, and a freed block's moves back there.
inline fn FreeBytes.move_block_end(edit self, memory: Memory, from: u32, to: u32) {
  in_reserve = Int(max(to, memory.reserve_start)) - max(from, memory.reserve_start)
  @open -= Int(to) - from - in_reserve
  @reserved -= in_reserve
}

internal type Layout {
  internal readonly memories: List<Memory>,
  internal readonly free_bytes: List<FreeBytes>,
  index: GapIndex,
  // Slot n, for each zone n, has no block and owns the gap at the start of that zone.
  internal readonly slots: List<Slot>,
  // Each zone's slots form a ring, in order of address. Vacant slots are chained by `next`.
  neighbors: List<Link>,
  first_vacant: u32 = no_slot,
  // How many slots those two lists and the index have memory for.
  capacity: Size,
  // The chain of vacant slots, from its end to `first_vacant`.
  vacant: ProofOnly<List<u32>> = proof_only([]),
}
  claim 1 <= @memories.size <= min(@slots.size, max_zones) and are_apart(@memories)
  claim @free_bytes.size == @memories.size and @index.is_for(@memories)
  claim @neighbors.size == @slots.size
    and @index.links.size == @slots.size
    and @slots.size <= no_slot
  claim every slot in @slots {
    slot.zone < @memories.size and slot.start + slot.needs.size <= slot.gap_end
  }
  // No byte belongs to two slots, and each block is where it's allowed to be. A freed block is
  // never moved, and costs nothing.
  claim every i, a in @slots {
    every j, b in @slots { i == j or a.is_apart_from(b) }
  }
  claim every slot in @slots {
    if slot.needs.size > 0 {
      is_allowed(@memories, slot.zone, slot.start, slot.needs)
    } else {
      not slot.needs.is_movable and slot.needs.accesses == 0
    }
  }
  // Each zone's ring starts at its first byte, and covers it.
  claim every zone, memory in @memories {
    @slots[zone].zone == zone
      and @slots[zone].start == memory.start
      and @slots[zone].needs.size == 0
  }
  claim every id, slot in @slots {
    if @is_in_use(id) { @is_in_ring(id) } else { slot.gap_end == 0 }
  }
  // The chain has only vacant slots, and has none twice.
  claim every at, id in @vacant {
    @memories.size <= id < @slots.size
      and @slots[id].needs.size == 0
      and @slots[id].generation < last_generation
      and @neighbors[id].next == if at == 0 { no_slot } else { @vacant[at - 1] }
  }
  claim every j in 0..@vacant.size {
    every i in 0..j { @vacant[i] != @vacant[j] }
  }
  claim @first_vacant == (@vacant.last() else no_slot)
  // Each zone's index has just that zone's gaps, each in the right place.
  claim every zone in 0..@memories.size {
    every id: u32 { @index.place_of(zone, id) == @place_for(zone, id) }
  }
  // The free bytes are those that no block has, which are those of the gaps.
  claim every zone, memory in @memories {
    @free_bytes[zone].open
        == memory.reserve_start - memory.start - @taken(zone, memory.start, memory.reserve_start)
      and @free_bytes[zone].reserved
        == memory.end - memory.reserve_start - @taken(zone, memory.reserve_start, memory.end)
  }
  claim every zone, free in @free_bytes {
    free.open + free.reserved == @slots.sum(slot => if slot.zone == zone {
      Int(slot.gap_end) - slot.start - slot.needs.size
    } else {
      0
    })
  }

internal fn Layout.new(take memories: List<Memory>) -> Layout {
  proved require are_apart(memories) and 1 <= memories.size <= max_zones

  slots = List.filled_by(memories.size, zone => Slot {
    start: memories[zone].start,
    gap_end: memories[zone].end,
    zone: u8(zone),
  })

  var index = GapIndex.new(memories)
  for zone, slot in slots {
    invariant index.is_for(memories) and index.links.size == memories.size
    invariant every at in 0..memories.size {
      every id: u32 {
        index.place_of(at, id)
          == if id == at and at < zone { index.place_for(slots[at]) } else { none }
      }
    }

    index.add(u8(zone), u32(zone), slot)
  }

  Layout {
    free_bytes: memories.map(memory => FreeBytes {
      open: memory.reserve_start - memory.start,
      reserved: memory.end - memory.reserve_start,
    }),
    index,
    slots,
    neighbors: List.filled_by(memories.size, zone => Link { previous: u32(zone), next: u32(zone) }),
    capacity: memories.size,
    memories,
  }
}

internal fn Layout.table_bytes(self) -> Int {
  @capacity * bytes_per_slot + @index.zones.sum(gaps => bytes_per_zone + gaps.table_bytes())
}

// Returns none if the block has been freed.
internal fn Layout.slot_of(self, block: Block) -> Slot? {
  slot = try @slots.get(block.slot)
  if slot.generation == block.generation and slot.needs.size > 0 { slot } else { none }
}

// The handle of the block that's in a slot.
internal fn Layout.block_at(self, id: u32) -> Block {
  Block { slot: id, generation: @slots[id].generation }
}

// The slots of a zone's blocks, in order of address.
internal fn Layout.blocks_in(self, zone: u8) -> List<u32> {
  proved require zone < @memories.size
  claim never panics
  claim terminates
  claim @has_in_order(zone, result)

  var ids = List<u32>(), id = @neighbors[zone].next
  while id != zone {
    spec reached = if id == zone { @memories[zone].end } else { @slots[id].start }

    decreases @memories[zone].end - reached
    invariant @is_in_use(id) and @slots[id].zone == zone
    invariant @has_in_order_before(zone, ids, reached)

    ids.push(id)
    id = @neighbors[id].next
  }

  ids
}

// The slots whose gaps have bytes in a zone's open part, in the order that its index lists them.
internal fn Layout.open_gaps(self, zone: u8) -> List<u32> {
  proved require zone < @memories.size
  claim never panics
  claim terminates
  claim every id in result {
    @slots.get(id) is some(slot) and slot.zone == zone and slot.start >= @memories[zone].start
  }

  claim every j in 0..result.size {
    every i in 0..j { result[i] != result[j] }
  }

  @index.zones[zone].in_open_part(@index.links)
}

// Finds a place in a zone, if there is one. A search of the reserve returns a place that begins in
// the open part only if there's none wholly inside the reserve.
internal inline fn Layout.find(self, zone: u8, reach: Reach, needs: Needs) -> Spot? {
  proved require zone < @memories.size and needs.size > 0
  claim never panics
  claim terminates
  claim if result is some(spot) {
    spot.zone == zone
      and zone < @memories.size
      and @memories[zone].start <= spot.start
      and spot.start % needs.alignment() == 0
      and spot.start + needs.size
        <= if reach == :open_part { @memories[zone].reserve_start } else { @memories[zone].end }
  }

  claim if result is some(spot) { @is_spot_for(spot, needs) }
  claim if result is some(spot) { @packs_reserve(spot, needs) }
  claim if result is not none {
    @has_room(zone, reach, needs) or @has_room(zone, :open_part, needs)
  }

  // It never misses room.
  claim if result is none { not @has_room(zone, reach, needs) }

  memory = @memories[zone]
  prove every start: Int {
    if @has_room_at(zone, reach, needs, start) {
      any id: u32 { @is_found_in(id, zone, reach, needs, start) }
    }
  } by {
    room_is_in_a_searched_gap(self, zone, reach, needs, start)
  }

  prove every id: u32 {
    @index.zones[zone].place_of(id) is none
      or (id < @slots.size and @slots[id].zone == zone and @is_in_use(id))
  }

  var bounds = bounds_of(memory, reach)
  var found = find_gap(@index.zones[zone], @index.links, @slots, reach, needs, bounds)

  // This comes last, since a block across the reserve's start shifts those after it, and can leave
  // a reserve that's sized for several without room for them all.
  if found is none and reach == :reserve {
    bounds.start = memory.start
    found = @index.zones[zone].find_at_border(id => @slots[id].has_gap_for(needs, bounds))
  }

  after = try found
  start = u32(@slots[after].first_start(needs, bounds))
  prove @has_room_at(zone, reach, needs, start) or @has_room_at(zone, :open_part, needs, start)
  Spot { zone, after, start }
}

// Finds the gap that holds a place which is known to be free, in a zone's open part. Unless it's
// the gap of the slot `likely`, that may mean trying them all.
internal fn Layout.spot_at(self, zone: u8, start: u32, needs: Needs, likely: u32) -> Spot {
  proved require needs.size > 0 and @has_room_at(zone, :open_part, needs, start)
  claim never panics
  claim terminates
  claim result.zone == zone and result.start == start and @is_spot_for(result, needs)

  bounds = Bounds { start, end: start + needs.size }
  if @slots.get(likely) is some(slot) and slot.zone == zone and slot.has_gap_for(needs, bounds) {
    return Spot { zone, after: likely, start }
  }

  proof room_is_in_a_searched_gap(self, zone, :open_part, needs, start)
  found = find_gap(@index.zones[zone], @index.links, @slots, :open_part, needs, bounds)
  Spot { zone, after: found else panic("a free place is in a gap"), start }
}

// The bytes start..end, which a block has to lie within.
data Bounds { start: u32, end: u32 }

fn bounds_of(memory: Memory, reach: Reach) -> Bounds {
  match reach {
    :open_part => Bounds { start: memory.start, end: memory.reserve_start }
    :reserve => Bounds { start: memory.reserve_start, end: memory.end }
  }
}

// Returns a slot whose gap holds the block within the bounds. It's given only these fields, since
// its proof is out of reach with all of a Layout's claims in view.
inline fn find_gap(
  gaps: Gaps,
  links: [Link],
  slots: [Slot],
  reach: Reach,
  needs: Needs,
  bounds: Bounds,
) -> u32? {
  proved require gaps.is_linked_by(links)
  proved require every id: u32 { gaps.place_of(id) is none or id < slots.size }
  proved require every slot in slots { slot.start + slot.needs.size <= slot.gap_end }
  claim never panics
  claim terminates
  claim if result is some(id) {
    gaps.place_of(id) is not none and slots[id].has_gap_for(needs, bounds)
  }

  claim if result is none {
    every id: u32 {
      if is_searched(gaps.place_of(id), reach, needs.size) {
        not slots[id].has_gap_for(needs, bounds)
      }
    }
  }

  gaps.find(links, reach, needs.size, id => slots[id].has_gap_for(needs, bounds))
}

inline fn Slot.has_gap_for(self, needs: Needs, bounds: Bounds) -> Bool {
  @first_start(needs, bounds) + needs.size <= min(@gap_end, bounds.end)
}

// Where a block would start in this slot's gap.
inline fn Slot.first_start(self, needs: Needs, bounds: Bounds) -> Int {
  aligned(max(@end(), bounds.start), needs.alignment_bits)
}

internal fn aligned(address: u32, bits: AlignmentBits) -> Int {
  claim result % (1 << bits) == 0 and address <= result < address + (1 << bits)

  alignment = 1 << bits
  (address + alignment - 1) & ~(alignment - 1)
}

// Puts a new block at a spot that was just found for it.
internal inline fn Layout.add(edit self, spot: Spot, needs: Needs) -> Block {
  proved require is_allowed(@memories, spot.zone, spot.start, needs) and @is_spot_for(spot, needs)
  claim @memories == old @memories and (old self).slot_of(result) is none
  claim @slot_of(result) is some(slot)
    and slot.zone == spot.zone
    and slot.start == spot.start
    and slot.needs == needs
  claim every other: Block {
    other == result
      or (@slot_of(other)?.location() == (old self).slot_of(other)?.location()
        and @slot_of(other)?.needs == (old self).slot_of(other)?.needs)
  }

  id = @take_vacant_slot()
  @carve(id, spot, needs)
  Block { slot: id, generation: @slots[id].generation }
}

// Returns false if the block had already been freed.
internal inline fn Layout.remove(edit self, block: Block) -> Bool {
  if @slot_of(block) is none { return false }
  @merge(block.slot)
  @slots[block.slot].generation += 1
  if block.generation + 1 < last_generation {
    @neighbors[block.slot].next = replace(edit @first_vacant, block.slot)
    @vacant = proof_only(@vacant + [block.slot])
  }

  true
}

// Moves a slot's block to a spot in another zone, and returns its handle, which hasn't changed.
internal fn Layout.relocate(edit self, id: u32, spot: Spot) -> Block {
  proved require id < @slots.size and is_allowed(@memories, spot.zone, spot.start, @slots[id].needs)
  proved require @is_spot_for(spot, @slots[id].needs) and spot.zone != @slots[id].zone
  claim never panics
  claim result == Block { slot: id, generation: old @slots[id].generation }
  claim @memories == old @memories and @slots.size == old @slots.size
  claim @slots[id].zone == spot.zone and @slots[id].start == spot.start
  claim every other, slot in @slots {
    was = (old @slots)[other]
    slot.needs == was.needs
      and slot.generation == was.generation
      and (other == id or slot.location() == was.location())
  }

  Slot { needs, generation, .. } = @slots[id]
  @merge(id)
  @carve(id, spot, needs)
  Block { slot: id, generation }
}

// Returns false if the block has been freed.
internal fn Layout.set_accesses(edit self, block: Block, accesses: u32) -> Bool {
  if @slot_of(block) is none { return false }
  @slots[block.slot].needs.accesses = accesses
  true
}

// Moves the end of a slot's block, which takes bytes from its gap or gives them back.
internal fn Layout.set_size(edit self, id: u32, size: u32) {
  proved require @slots.get(id) is some(it)
    and it.needs.size > 0
    and it.start + size <= it.gap_end
    and is_allowed(@memories, it.zone, it.start, Needs { ..it.needs, size })
  claim never panics
  claim @memories == old @memories and @slots.size == old @slots.size
  claim every other, slot in @slots {
    was = (old @slots)[other]
    slot == if other == id { Slot { ..was, needs: Needs { ..was.needs, size } } } else { was }
  }

  was = @slots[id]
  @slots[id].needs.size = size
  @index.update(was.zone, id, was, @slots[id])
  @free_bytes[was.zone].move_block_end(@memories[was.zone], was.end(), was.start + size)
}

inline fn Layout.take_vacant_slot(edit self) -> u32 {
  claim @is_spare(result)

  id = @first_vacant
  if id != no_slot {
    @first_vacant = @neighbors[id].next
    @vacant = proof_only(@vacant[..@vacant.size - 1])
    return id
  }

  if @slots.size >= no_slot { out_of_slots() }
  if @slots.size == @capacity { @grow() }
  @slots.push(Slot {})
  @neighbors.push(Link {})
  @index.add_slot()
  u32(@slots.size - 1)
}

// The only panic that a call can reach. It takes 2^32 slots or copied gaps, which is over 100 GiB.
internal fn out_of_slots() -> never {
  panic("the host's memory runs out long before the slots' numbers")
}

// Grows by an eighth, since doubling could leave half of the bookkeeping unused.
fn Layout.grow(edit self) {
  extra = @slots.size / 8 + 8
  @slots.reserve_exact(extra)
  @neighbors.reserve_exact(extra)
  @index.reserve_slots(extra)
  @capacity = @slots.size + extra
}

// Splits a gap around a block, and gives the block and the gap after it to a vacant slot.
// `TrialGaps.place` has to list the two gaps in the same order.
inline fn Layout.carve(edit self, id: u32, spot: Spot, needs: Needs) {
  proved require is_allowed(@memories, spot.zone, spot.start, needs) and @is_spare(id)
  proved require @is_spot_for(spot, needs)
  claim never panics

  Spot { zone, after, start } = spot
  before = @slots[after]
  end = start + needs.size
  if start < before.end() or end > before.gap_end { panic("a spot is inside its gap") }
  if @slots[id].needs.size > 0 { panic("a vacant slot has no block") }

  // Neither slot is on the chain of vacant ones, so that stays as it is.
  prove every it in @vacant { it != id and it != after }

  slot = Slot { start, gap_end: before.gap_end, generation: @slots[id].generation, zone, needs }
  @slots[after].gap_end = start
  @slots[id] = slot

  next = replace(edit @neighbors[after].next, id)
  @neighbors[next].previous = id
  @neighbors[id] = Link { previous: after, next }

  @index.update(zone, after, before, Slot { ..before, gap_end: start })
  @index.add(zone, id, slot)
  @free_bytes[zone].move_block_end(@memories[zone], start, end)
}

// Adds a block and its gap to the gap before it, which leaves its slot vacant.
inline fn Layout.merge(edit self, id: u32) {
  proved require id < @slots.size and @slots[id].needs.size > 0
  claim never panics
  claim @is_spare(id)

  Link { previous, next } = @neighbors[id]
  slot = @slots[id]
  before = @slots[previous]
  if previous == id or before.gap_end != slot.start {
    panic("a block starts where the gap before it ends")
  }

  @slots[previous].gap_end = slot.gap_end
  @slots[id] = Slot { generation: slot.generation }

  @neighbors[previous].next = next
  @neighbors[next].previous = previous

  @index.remove(slot.zone, id, slot)
  @index.update(slot.zone, previous, before, Slot { ..before, gap_end: slot.gap_end })
  @free_bytes[slot.zone].move_block_end(@memories[slot.zone], slot.end(), slot.start)
}

// What follows is only for proofs, and is never compiled.

internal spec fn Needs.alignment(self) -> Int { 1 << @alignment_bits }

// Whether a block may be at this address. It has to be at its alignment, inside a zone that has
// what it required, and out of the reserve unless it's demanding.
internal spec fn is_allowed(memories: [Memory], zone: Int, start: Int, needs: Needs) -> Bool {
  if needs.size == 0 or not 0 <= zone < memories.size { return false }
  memory = memories[zone]
  limit = if memory.opens_reserve_to(needs.required) { memory.end } else { memory.reserve_start }
  memory.abilities.has_all(needs.required)
    and memory.start <= start
    and start + needs.size <= limit
    and start % needs.alignment() == 0
}

// How many of the bytes start..end are in a zone's blocks.
internal spec fn Layout.taken(self, zone: Int, start: Int, end: Int) -> Int {
  @slots.sum(slot => if slot.zone == zone {
    max(0, min(end, slot.start + slot.needs.size) - max(start, slot.start))
  } else {
    0
  })
}

// Whether no block has any of these bytes.
internal spec fn Layout.is_free(self, start: Int, size: Int) -> Bool {
  every slot in @slots {
    slot.needs.size == 0 or slot.start + slot.needs.size <= start or start + size <= slot.start
  }
}

// Whether these are the slots of just a zone's blocks, in order of address.
internal spec fn Layout.has_in_order(self, zone: Int, ids: [u32]) -> Bool {
  @memories.get(zone) is some(memory) and @has_in_order_before(zone, ids, memory.end)
}

spec fn Layout.has_in_order_before(self, zone: Int, ids: [u32], end: Int) -> Bool {
  (every id in ids {
    @slots.get(id) is some(slot)
      and slot.zone == zone
      and slot.needs.size > 0
      and slot.start + slot.needs.size <= end
  })
    and (every j in 0..ids.size {
      every i in 0..j {
        @slots[ids[i]].start + @slots[ids[i]].needs.size <= @slots[ids[j]].start
      }
    })
    and every id, slot in @slots {
      if slot.zone == zone and slot.needs.size > 0 and slot.start < end {
        any it in ids { it == id }
      }
    }
}

// Whether a block would fit at this address, and end in that part of the zone.
internal spec fn Layout.has_room_at(
  self,
  zone: Int,
  reach: Reach,
  needs: Needs,
  start: Int,
) -> Bool {
  memory = @memories.get(zone) else return false
  end = start + needs.size
  memory.start <= start
    and end <= memory.end
    and (end <= memory.reserve_start) == (reach == :open_part)
    and start % needs.alignment() == 0
    and @is_free(start, needs.size)
}

internal spec fn Layout.has_room(self, zone: Int, reach: Reach, needs: Needs) -> Bool {
  any start: Int { @has_room_at(zone, reach, needs, start) }
}

// Whether a spot inside a reserve is the first of its free stretch, and one across a reserve's
// start is the first of all that end in the reserve, none of which is wholly inside it.
internal spec fn Layout.packs_reserve(self, spot: Spot, needs: Needs) -> Bool {
  Memory { reserve_start, .. } = @memories.get(spot.zone) else return false
  sooner = spot.start - needs.alignment()
  (sooner < reserve_start or not @is_free(sooner, needs.alignment())) and every start: Int {
    if spot.start < reserve_start < spot.start + needs.size
        and @has_room_at(spot.zone, :reserve, needs, start) {
      spot.start <= start < reserve_start
    }
  }
}

internal spec fn Layout.is_spot_for(self, spot: Spot, needs: Needs) -> Bool {
  @is_in_gap(spot.after, spot.start, needs.size) and @slots[spot.after].zone == spot.zone
}

spec fn Layout.is_in_gap(self, id: Int, start: Int, size: Int) -> Bool {
  @slots.get(id) is some(slot)
    and slot.start + slot.needs.size <= start
    and start + size <= slot.gap_end
}
