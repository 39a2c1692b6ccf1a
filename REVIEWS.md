# Reviews

## 2027-01-07, at 81434fa
I found one bug, of speed, and no wrong answer or panic.

**What I tried,** from a program that imports the package:
- About 7,000 random runs of 300 calls, against a separate model that tries every group. They had up to six zones, many ties, and cycles and accesses up to 2^32 - 1. Every address, move, saving, reason, largest size and count agreed.
- The extremes of sizes, alignments and zones' bounds, and the words of their failures.
- The time of rebalancing and making room, in about 8,000 random heaps of 2,000 blocks in three zones.
- The gaps that README.md and NOTES.md name, which are listed below.

### Bug: rebalancing 2,000 small and large blocks can take minutes
```stet
var heap = ZoneHeap.new(List.filled(4_200_000, u8(0)), [
  Zone { start: 0, size: 16_000, abilities: :fast, cycles: 1 },
  Zone { start: 16_000, size: 4_104_000, cycles: 10 },
  Zone { start: 4_120_000, size: 8000, abilities: :fast, cycles: 10 },
])
small = Request { size: 8, alignment: 16, is_movable: true, accesses: 10 }
for _ in 0..1000 { _ = heap.allocate(small) }
_ = heap.promote()
_ = heap.allocate(Request { size: 1, required: :fast })  // Try it without this line too.
for _ in 0..500 {
  _ = heap.allocate(Request { ..small, accesses: 800 })
  _ = heap.allocate(Request { ..small, size: 8192, accesses: 819_200 })
}
moves = heap.rebalance()
```

**The right answer** is 1,000 moves in under a second. README.md says that harder mixes of 2,000 blocks "take up to 0.2 s in three zones", and that the time grows with the square of the blocks. The ticket that added the call asked for under a second with the benchmark's 2,000 blocks, even in a nearly full heap. Without the one-byte block it takes 78 ms, for as many moves and the same final cost.

**What it did:** it took **197 s**. If the first 1,000 blocks also prefer `:fast`, and the plain zone has 16,000 more bytes, it takes 76 s. That heap at half the scale takes 5 s, so twice the blocks take 15 times as long.

It doesn't need a contrived heap. Seven of the random heaps took over a second, and the worst two took 15 s and 25 s. Those two had many blocks of up to 16 bytes, at an alignment of 16, that preferred `:fast`, among blocks of some kilobytes at smaller alignments, and a small `:fast_and_device` zone.

Making room slows down in the same way. Take a fast zone of 320,000 bytes at 1 cycle, and a plain one of 160,000 at 10. Allocate 20,000 movable blocks of 8 bytes at an alignment of 16 that prefer `:fast`, and then one byte that requires it. Making room for 160,200 bytes that require `:fast` is rightly refused, but after **10 s**, against 3 ms without that byte. README.md gives 0.2 s for a million blocks.

### For the owner to decide
These do what NOTES.md says, but could hurt a user.

1. **With resizing, a preference can cost another request its reserve.** The zones are `:fast_and_device` (100 bytes, 1 cycle, reserve 60), `:device` (200 bytes, 4 cycles) and plain (300 bytes, 9 cycles). A block of 40 bytes requires `:device`, prefers `:fast`, and is resized to 100. Then 60 bytes that require `:fast` are refused as `:full(0)`. Without the preference, the block goes and grows in the device zone, and the reserve is untouched. A promotion has the same effect as the preference. SPEC.md says that a mere preference never eats into a reserve. Should a block grow into one that it could have done without?
2. **Shrinking a frame for a while can spoil a reserve for N frames.** A device zone of 300 bytes is all reserve. Allocate a frame of 100 bytes, resize it to 50, and allocate a second. The first can't grow back. Free it, and allocate another. A third is now refused as `:fragmented(100)`, though the zone holds only two, both of the full size.
3. **A block that isn't demanding can't grow into an empty reserve,** though the resizing ticket allows any free bytes of its zone. In a fast zone of 100 bytes with a reserve of 50, one that prefers `:fast` stops at 50. This follows SPEC.md, and I'd keep it.

I also saw these, which the owner has already accepted:
- Freeing another heap's `Block` returned true, and freed an unrelated block.
- Requests for fast memory used up the reserve that a camera shared with them.
- An untouched reserve of 9,600 bytes refused 9,600 at an alignment of 256.
- Making room failed for a group that would have fitted in another order.
- Promotion gave fast memory to a block that saved 790 cycles, and kept out one that would save 15,750. Rebalancing mended that.
- Allocating 100,000 small blocks at an alignment of 64, which preferred a zone that held half of them, took 8 s.
