// An allocator that places blocks among fast, device-reachable and slow memories by their needs.
//
// Describe the zones of one byte region, and then request blocks. A block always has the abilities
// that it required, and only a demanding request can use a zone's reserve.

pub module

import ./abilities
import ./layout { Layout }
import ./placement { Ranking }
import ./refusals
import ./requests
import ./zones

pub type Abilities = abilities.Abilities
pub type Block = layout.Block
pub type FreeBytes = layout.FreeBytes
pub type Reason = refusals.Reason
pub type Refusal = refusals.Refusal
pub type Request = requests.Request
pub type Zone = zones.Zone
pub type ZoneError = zones.ZoneError

pub type ZoneHeap { region: List<u8>, layout: Layout, ranking: Ranking }

// Where a block is now. The zone is a position in the list that the heap was made from.
pub data Location { zone: Int, start: Int, size: Int }

// Makes an empty heap in a region. Bytes that are in none of the zones are never used.
pub fn ZoneHeap.new(take region: List<u8>, described: [Zone]) -> ZoneHeap fails ZoneError {
  memories = zones.check_zones(described, region.size)
  ZoneHeap { region, ranking: Ranking.new(memories), layout: Layout.new(memories) }
}

// Returns a new block, whose bytes are whatever the region held there. A refusal changes nothing.
pub fn ZoneHeap.allocate(edit self, request: Request) -> Block fails Refusal {
  needs = request.needs() else fail refusals.explain(@layout, request)
  spot = @ranking.choose(@layout, needs) else fail refusals.explain(@layout, request)
  @layout.add(spot, needs)
}

// Gives a block's bytes back. Returns false if it had already been freed.
pub fn ZoneHeap.free(edit self, block: Block) -> Bool { @layout.remove(block) }

// Returns a block's bytes, to read or to change in place, or none if it has been freed.
pub fn ZoneHeap.bytes(self, block: Block) -> edit [u8]? {
  slot = try @layout.slot_of(block)
  @region[slot.start..slot.end()]
}

// Returns none if the block has been freed.
pub fn ZoneHeap.locate(self, block: Block) -> Location? {
  slot = try @layout.slot_of(block)
  Location { zone: slot.zone, start: slot.start, size: slot.needs.size }
}

// Returns the free bytes of each zone, in the order that they were described.
pub fn ZoneHeap.free_bytes(self) -> [FreeBytes] { @layout.free_bytes }
