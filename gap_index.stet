// Keeps each slot's gap listed in the index of its zone.
//
// All the zones share one table of links. This module shows that a change to one zone's lists
// leaves the others' alone, so that the layout doesn't have to.
import ./gaps { Gaps, Link, Place, gaps_stay_linked, has_room_for_gap, no_slot }
import ./layout { Slot }
import ./zones { Memory, max_zones }

internal type GapIndex {
  internal readonly zones: List<Gaps>,
  // One for each slot.
  internal readonly links: List<Link>,
  memories: ProofOnly<List<Memory>>,
}
  claim @zones.size == @memories.size and @links.size <= no_slot
  claim every zone, gaps in @zones { gaps.is_for(@memories[zone]) and gaps.is_linked_by(@links) }
  claim lists_no_gap_twice(@zones)

// Returns an index with no gaps in it, and links for one slot in each zone.
internal fn GapIndex.new(memories: [Memory]) -> GapIndex {
  proved require memories.size <= max_zones
  claim result.is_for(memories) and result.links.size == memories.size
  claim every zone in 0..memories.size {
    every id: u32 { result.place_of(zone, id) is none }
  }

  GapIndex {
    zones: memories.map(memory => Gaps.new(memory)),
    links: List.filled(memories.size, Link {}),
    memories: proof_only(copy memories),
  }
}

// Lists a slot's gap, unless it's empty.
internal inline fn GapIndex.add(edit self, zone: u8, id: u32, slot: Slot) {
  proved require id < @links.size and @is_inside(zone, slot)
  proved require every at in 0..@zones.size { @place_of(at, id) is none }
  proved require @place_for(slot) != :border
    or every other: u32 { @place_of(zone, other) != :border }
  claim @changes_only(zone, id, old self) and @place_of(zone, id) == @place_for(slot)

  proof has_room_for_gap(@zones[zone], @memories[zone], slot.end(), slot.gap_end)
  @zones[zone].add(edit @links, id, slot.end(), slot.gap_end)
  proof other_zones_stay_linked(old self, zone, id, @zones[zone], @links)
}

// The slot has to be as it was when its gap was listed.
internal inline fn GapIndex.remove(edit self, zone: u8, id: u32, slot: Slot) {
  proved require @is_inside(zone, slot) and @place_of(zone, id) == @place_for(slot)
  claim @changes_only(zone, id, old self) and @place_of(zone, id) is none

  @zones[zone].remove(edit @links, id, slot.end(), slot.gap_end)
  proof other_zones_stay_linked(old self, zone, id, @zones[zone], @links)
}

// Lists a slot's gap again, now that its bounds have changed.
internal inline fn GapIndex.update(edit self, zone: u8, id: u32, was: Slot, now: Slot) {
  proved require id < @links.size and @is_inside(zone, was) and @is_inside(zone, now)
  proved require every at in 0..@zones.size {
    @place_of(at, id) == if at == zone { @place_for(was) } else { none }
  }

  proved require @place_for(now) != :border
    or every other: u32 { other == id or @place_of(zone, other) != :border }
  claim @changes_only(zone, id, old self) and @place_of(zone, id) == @place_for(now)

  @remove(zone, id, was)
  @add(zone, id, now)
}

// Adds a link for one more slot.
internal inline fn GapIndex.add_slot(edit self) {
  proved require @links.size < no_slot
  claim @links.size == old @links.size + 1
    and identical(@zones, old @zones)
    and @is_for(old @memories)

  @links.push(Link {})
  prove every gaps in @zones { gaps.is_linked_by(@links) } by {
    gaps_stay_linked(gaps, old @links, @links)
  }
}

internal fn GapIndex.reserve_slots(edit self, extra: Size) { @links.reserve_exact(extra) }

// What follows is only for proofs, and is never compiled.

internal spec fn GapIndex.is_for(self, memories: [Memory]) -> Bool { @memories == memories }

internal spec fn GapIndex.place_of(self, zone: Int, id: u32) -> Place? {
  (try @zones.get(zone)).place_of(id)
}

// Where a slot's gap belongs.
internal spec fn GapIndex.place_for(self, slot: Slot) -> Place? {
  (try @zones.get(slot.zone)).place_for(slot.start + slot.needs.size, slot.gap_end)
}

spec fn lists_no_gap_twice(zones: [Gaps]) -> Bool {
  opaque
  every i, a in zones {
    every j, b in zones {
      every id: u32 { i == j or a.place_of(id) is none or b.place_of(id) is none }
    }
  }
}

// Whether a slot's gap is inside this zone.
spec fn GapIndex.is_inside(self, zone: u8, slot: Slot) -> Bool {
  slot.zone == zone
    and @memories.get(zone) is some(memory)
    and memory.start <= slot.start + slot.needs.size <= slot.gap_end <= memory.end
}

// Whether every gap is where it was, except perhaps that of this slot in this zone.
spec fn GapIndex.changes_only(self, zone: Int, id: u32, before: GapIndex) -> Bool {
  @memories == before.memories and @links.size == before.links.size and every at in 0..@zones.size {
    every other: u32 {
      (at == zone and other == id) or @place_of(at, other) == before.place_of(at, other)
    }
  }
}

// No link has changed but those of one zone's gaps, and no other zone has any of those.
proof fn other_zones_stay_linked(
  before: GapIndex,
  zone: Int,
  id: u32,
  changed: Gaps,
  links: [Link],
) {
  require 0 <= zone < before.zones.size
  require changed.changes_only(id, links, before.zones[zone], before.links)
  require changed.place_of(id) is none or every gaps in before.zones { gaps.place_of(id) is none }
  claim every at, gaps in before.zones {
    if at != zone { gaps.is_linked_by(links) }
  } by {
    gaps_stay_linked(gaps, before.links, links)
  }
}
