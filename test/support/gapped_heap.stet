// A heap whose fast zone is full of idle blocks of 100 bytes, and whose plain zone is full of gaps
// that may only almost fit them.
import zoneheap { Abilities, Block, Request, Zone, ZoneHeap }

// A block of this size follows each gap.
const spacer = 4

pub data GappedHeap {
  idle_blocks: Int,
  // What the idle blocks prefer.
  preferred: Abilities = :plain,
  // The gaps' sizes, in order of address. A search tries the later ones first.
  gaps: [Int],
  // A block for the plain zone to have after the gaps.
  last: Request? = none,
  // If this isn't 0, there's also an empty device zone of so many bytes.
  device_size: Int = 0,
}

pub fn GappedHeap.region_size(self) -> Int {
  100 * @idle_blocks + @gaps.sum(size => size + spacer) + (@last?.size else 0) + @device_size
}

pub fn GappedHeap.build(self) -> ZoneHeap {
  (fast_size, plain_end) = (100 * @idle_blocks, @region_size() - @device_size)
  var zones: List<Zone> = [
    Zone { start: 0, size: fast_size, abilities: :fast, cycles: 1 },
    Zone { start: fast_size, size: plain_end - fast_size, cycles: 10 },
  ]

  if @device_size > 0 {
    zones.push(Zone { start: plain_end, size: @device_size, abilities: :device, cycles: 4 })
  }

  var heap = ZoneHeap.new(List.filled(@region_size(), u8(0)), zones), records = List<Block>()
  for size in @gaps {
    records.push(heap.allocate(Request { size }))
    _ = heap.allocate(Request { size: spacer })
  }

  if @last is some(request) { _ = heap.allocate(request) }
  for _ in 0..@idle_blocks {
    _ = heap.allocate(Request { size: 100, preferred: @preferred, is_movable: true })
  }

  for block in records { _ = heap.free(block) }
  heap
}
