// Uses the largest region and the most zones that a heap allows, with many blocks in them.
import zoneheap { Block, Request, Zone, ZoneHeap }
import ./support/checks { check, in_time }

const region_size = 0xffff_ffff
const zone_size = 1 << 24

fn main() {
  // The last zone is fast, and ends at the last address.
  var zones = List.filled_by(255, at => Zone { start: at * zone_size, size: zone_size, cycles: 10 })
  zones.push(Zone {
    start: 255 * zone_size,
    size: zone_size - 1,
    abilities: :fast,
    cycles: 1,
    reserve: 9,
  })

  var heap = ZoneHeap.new(List.filled(region_size, u8(0)), zones)

  request = Request { size: 200, accesses: 500, is_movable: true, alignment: 8 }
  blocks = List.filled_by(100_000, _ => heap.allocate(request))
  for number, block in blocks {
    if edit heap.bytes(block) is some(bytes) { bytes.store_le32(196, u32(number)) }
  }

  check(heap.promote().size == (zone_size - 10) / 200, "promotion fills the fast zone's open part")

  // Only a hundred of the blocks that were left behind are still busy.
  for block in blocks[..blocks.size - 100] { _ = heap.set_accesses(block, 0) }
  check(heap.rebalance().size == 200, "each busy block replaces an idle one")
  frame = Request { size: 10_000_000, required: :fast }
  check(heap.make_room(frame).size == 50_000, "just enough blocks make way for a frame")
  check(heap.free(heap.allocate(frame)), "the frame is placed")

  // Resizing needs a few milliseconds. If it looked through the blocks, it would need many seconds.
  in_time("resizing among many blocks", () => {
    for block in blocks { heap.resize(block, 1) }
    for block in blocks { heap.resize(block, 200) }
  })

  for number, block in blocks {
    check(heap.bytes(block)?.le32(196) == u32(number), "a block keeps its contents")
    check(heap.free(block), "a block can be freed")
  }

  whole = heap.allocate(Request { size: zone_size - 1, required: :fast })
  check(heap.bytes(whole)?.size == zone_size - 1, "a block can end at the last address")
  heap.resize(whole, 1)
  check(largest_size(edit heap, whole) == zone_size - 1, "a block can grow to the last address")
  grow_to_fill_the_region()
}

fn largest_size(edit heap: ZoneHeap, block: Block) -> Int? {
  heap.resize(block, Int.max_value()) catch :no_room(largest) { return largest }
  none
}

fn grow_to_fill_the_region() {
  zone = Zone { start: 0, size: region_size, cycles: 1 }
  var heap = ZoneHeap.new(List.filled(region_size, u8(0)), [zone])
  block = heap.allocate(Request { size: 1 })
  check(largest_size(edit heap, block) == region_size, "a block may grow to fill the region")
  heap.resize(block, region_size)
  check(heap.bytes(block)?.size == region_size, "it then has every byte")
  heap.resize(block, 1)
  check(heap.free_bytes()[0].open == region_size - 1, "it can give all but one back")
}
