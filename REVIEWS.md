# Reviews

## 2027-01-07, at 81434fa
I found one bug, of speed, and no wrong answer or panic.

**What I tried,** from a program that imports the package:
- About 7,000 random runs of 300 calls, against a separate model that tries every group. They had up to six zones, many ties, and cycles and accesses up to 2^32 - 1. Every address, move, saving, reason, largest size and count agreed.
- The extremes of sizes, alignments and zones' bounds, and the words of their failures.
- The time of rebalancing and making room, in about 8,000 random heaps of 2,000 blocks in three zones.
- The gaps that README.md and NOTES.md name, which are listed below.

### Bug: rebalancing 2,000 small and large blocks can take minutes
```stet
var heap = ZoneHeap.new(List.filled(4_200_000, u8(0)), [
  Zone { start: 0, size: 16_000, abilities: :fast, cycles: 1 },
  Zone { start: 16_000, size: 4_104_000, cycles: 10 },
  Zone { start: 4_120_000, size: 8000, abilities: :fast, cycles: 10 },
])
small = Request { size: 8, alignment: 16, is_movable: true, accesses: 10 }
for _ in 0..1000 { _ = heap.allocate(small) }
_ = heap.promote()
_ = heap.allocate(Request { size: 1, required: :fast })  // Try it without this line too.
for _ in 0..500 {
  _ = heap.allocate(Request { ..small, accesses: 800 })
  _ = heap.allocate(Request { ..small, size: 8192, accesses: 819_200 })
}
moves = heap.rebalance()
```

**The right answer** is 1,000 moves in under a second. README.md says that harder mixes of 2,000 blocks "take up to 0.2 s in three zones", and that the time grows with the square of the blocks. The ticket that added the call asked for under a second with the benchmark's 2,000 blocks, even in a nearly full heap. Without the one-byte block it takes 78 ms, for as many moves and the same final cost.

**What it did:** it took **197 s**. If the first 1,000 blocks also prefer `:fast`, and the plain zone has 16,000 more bytes, it takes 76 s. That heap at half the scale takes 5 s, so twice the blocks take 15 times as long.

It doesn't need a contrived heap. Seven of the random heaps took over a second, and the worst two took 15 s and 25 s. Those two had many blocks of up to 16 bytes, at an alignment of 16, that preferred `:fast`, among blocks of some kilobytes at smaller alignments, and a small `:fast_and_device` zone.

Making room slows down in the same way. Take a fast zone of 320,000 bytes at 1 cycle, and a plain one of 160,000 at 10. Allocate 20,000 movable blocks of 8 bytes at an alignment of 16 that prefer `:fast`, and then one byte that requires it. Making room for 160,200 bytes that require `:fast` is rightly refused, but after **10 s**, against 3 ms without that byte. README.md gives 0.2 s for a million blocks.

### For the owner to decide
These do what NOTES.md says, but could hurt a user.

1. **With resizing, a preference can cost another request its reserve.** The zones are `:fast_and_device` (100 bytes, 1 cycle, reserve 60), `:device` (200 bytes, 4 cycles) and plain (300 bytes, 9 cycles). A block of 40 bytes requires `:device`, prefers `:fast`, and is resized to 100. Then 60 bytes that require `:fast` are refused as `:full(0)`. Without the preference, the block goes and grows in the device zone, and the reserve is untouched. A promotion has the same effect as the preference. SPEC.md says that a mere preference never eats into a reserve. Should a block grow into one that it could have done without?
2. **Shrinking a frame for a while can spoil a reserve for N frames.** A device zone of 300 bytes is all reserve. Allocate a frame of 100 bytes, resize it to 50, and allocate a second. The first can't grow back. Free it, and allocate another. A third is now refused as `:fragmented(100)`, though the zone holds only two, both of the full size.
3. **A block that isn't demanding can't grow into an empty reserve,** though the resizing ticket allows any free bytes of its zone. In a fast zone of 100 bytes with a reserve of 50, one that prefers `:fast` stops at 50. This follows SPEC.md, and I'd keep it.

I also saw these, which the owner has already accepted:
- Freeing another heap's `Block` returned true, and freed an unrelated block.
- Requests for fast memory used up the reserve that a camera shared with them.
- An untouched reserve of 9,600 bytes refused 9,600 at an alignment of 256.
- Making room failed for a group that would have fitted in another order.
- Promotion gave fast memory to a block that saved 790 cycles, and kept out one that would save 15,750. Rebalancing mended that.
- Allocating 100,000 small blocks at an alignment of 64, which preferred a zone that held half of them, took 8 s.

## 2027-01-07, at c5170f8
I found three more bugs, one of memory and two of speed, and no wrong answer or panic. The code hasn't changed since the review above, so its bug is still open.

**What I tried,** from a program that imports the package, where that review didn't look:
- The memory that rebalancing and making room use while they run.
- Making room in about 9,000 random heaps of 1 MiB, each filled with small blocks and then partly freed.
- Promoting, rebalancing and making room among 2,000 blocks in 4, 10, 32 and 256 zones, about 5,000 times. Rebalancing took up to 2 s in ten zones, where README.md's worst is nearly 1 s, and 3.6 s in 256.
- A heap that once held far more blocks than it does now.
- Allocating and freeing one block more than 2^32 times. The first handle stayed dead.
- Moving blocks after copying the heap. Both heaps kept every block's contents.

### Bug 1: pushing blocks out of a 6 MB heap takes 2.6 GB of memory
```stet
n = 20_000
second = 96  // Try 92 too.
var heap = ZoneHeap.new(List.filled(304 * n, u8(0)), [
  Zone { start: 0, size: 100 * n, abilities: :fast, cycles: 1 },
  Zone { start: 100 * n, size: (108 + second) * n, cycles: 10 },
])
var records = List<Block>()
for size in [100, second] {
  for _ in 0..n {
    records.push(heap.allocate(Request { size }))
    _ = heap.allocate(Request { size: 4 })
  }
}
for _ in 0..n { _ = heap.allocate(Request { size: 100, is_movable: true }) }
for block in records { _ = heap.free(block) }
moves = heap.make_room(Request { size: 100 * n, required: :fast })
```

**The right answer** is 20,000 moves, with at most about 13 MB of working memory. README.md says that these calls hold a copy of the bookkeeping, which is 4.6 MB here, "and about 200 bytes for each block of one zone". With 92 in place of 96, the whole program peaks at 14 MB, and the call takes 10 ms.

**What it did:** it made 20,000 moves, but peaked at **2.6 GB**, and took 8 s. Twice the blocks take four times the memory, so with `n = 40_000`, a region of 12 MB, it took **10 GB** and 35 s. A host that's sized by README.md would run out of memory.

`rebalance` takes 2.6 GB too, if the plain zone also holds a busy movable block of `100 * n` bytes. The order of the records needn't be contrived. With random sizes from 96 to 103, making room for `90 * n` bytes took 0.9 GB.

### Bug 2: making room in an ordinary, well-used heap can take over a minute
This is the benchmark's controller at 2 MiB. It's filled with 8-byte blocks, and then a sixth of those in slow memory are freed.
```stet
part = 128 << 10
var heap = ZoneHeap.new(List.filled(16 * part, u8(0)), [
  Zone { start: 0, size: part, abilities: :fast, cycles: 1, reserve: part / 4 },
  Zone { start: part, size: 3 * part, abilities: :device, cycles: 4, reserve: part },
  Zone { start: 4 * part, size: 12 * part, cycles: 10 },
])
var rng = random.new(1), blocks = List<Block>()
loop {
  request = Request { size: 8, alignment: [8, 16][rng.below(2)], is_movable: true }
  blocks.push(heap.allocate(Request { ..request, accesses: u32(rng.below(1000)) })) catch _ { break }
}
rng.shuffle(edit blocks)
for block in blocks {
  if heap.locate(block)?.zone == 2 and rng.below(6) == 0 { _ = heap.free(block) }
}
moves = heap.make_room(Request { size: 180_000, required: :device })
```

**The right answer** comes in under a second. There are about 209,000 blocks, and README.md says that "making room among a million takes 0.2 s".

**What it did:** it made 6,116 moves in **86 s**. At half the scale, making room for 80,000 bytes takes 8 ms, and for 90,000 it takes 15 s. Two other seeds behaved the same way. At least fifteen of the random heaps took over 3 s, and one took 22 s with only 40,000 blocks. Unlike the slow call in the review above, these succeed, and no block has a preference, so check them too when that one is mended.

### Bug 3: blocks that were freed long ago still slow rebalancing
```stet
var heap = ZoneHeap.new(List.filled(1 << 24, u8(0)), [
  Zone { start: 0, size: 64_000, abilities: :fast, cycles: 1 },
  Zone { start: 64_000, size: 16_000_000, cycles: 10 },
])
earlier = List.filled_by(1_000_000, _ => heap.allocate(Request { size: 8 }))  // Try 0 too.
for block in earlier { _ = heap.free(block) }
for _ in 0..1000 { _ = heap.allocate(Request { size: 64, is_movable: true, accesses: 100 }) }
_ = heap.promote()
for _ in 0..1000 { _ = heap.allocate(Request { size: 64, is_movable: true, accesses: 1000 }) }
moves = heap.rebalance()
```

**The right answer** is 2,000 moves in under a second, since the heap holds only 2,000 blocks. Without the earlier ones it takes about 0.1 s, for as many moves and the same final cost. NOTES.md says that the bookkeeping never shrinks, but nothing warns that a call's time goes by it.

**What it did:** it took **16 s**, or 1.3 s after 100,000 earlier blocks. This is the mildest of the three, and a line in README.md might be enough.

I also saw making room take 7 s to refuse a request that's larger than any zone, among a million blocks in 256 zones. In three zones it takes 0.2 s. That's at the limits, so I don't count it as a bug.
