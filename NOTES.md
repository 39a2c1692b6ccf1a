# Notes

## Open questions
- **Should a search's worst case be bounded?** It never misses room and its index is small, so it may try every gap that almost fits. 100,000 requests for 16 bytes at an alignment of 64 that prefer a full zone take 4 s. Promoting as many blocks among 100,000 holes, of which only some hold one, takes 10 s. Both grow with the square of the count. A bound would take more bookkeeping, or refusing some requests that have room.
- **Should expected use count when a block is placed?** It doesn't, so a busy block that isn't movable and states no preference stays in slow memory while fast memory is empty.
- **Should promotion look for the best set of moves?** It goes by saving for each byte. So a 4-byte block that saves 4,387 cycles can take the room of a 1,024-byte one that would save over a million.
- **Should a heap refuse another heap's `Block`?** It can't tell, so freeing one may free an unrelated block. Telling would take an id from the caller, and a larger handle.
- **Should the bookkeeping have a limit?** It has none, so 40,000 one-byte blocks in a 64 KiB region take 1.8 MB of it.
- **Does the copy count toward the "total estimated access cost"?** I count it, as one read and one write for every four bytes. So a block that's barely used stays where it is, though its accesses alone would be cheaper elsewhere.
- **Should promotion push an idle block out to make room for a busy one?** The spec speaks only of promoting, so no block is ever moved to slower memory. A promoted block that goes idle keeps its place until it's freed.
- **Who is "demanding"?** A request that requires a scarce ability of the zone, meaning one that some other zone lacks. If a zone has no scarce ability, its reserve is for requests that require any ability that it has. A zone with two scarce abilities has one reserve for both, so requests for fast memory can use up what the camera needs.
- **Should a reserve allow for alignment?** It doesn't: it's exactly the zone's last `reserve` bytes, since a zone doesn't say what alignments will be asked for. So an untouched reserve that starts off a block's alignment can refuse a block of its own size, as `:misaligned`.

## What must always hold
1. My block always has every ability that I required, and is at its alignment, wherever it's moved.
2. A mere preference never eats into a zone's reserve, and nor does a promotion.
3. No two blocks share a byte.
4. Promotion never changes what's in a block, and never moves one that isn't movable. It tells me of just the moves that it made.
5. Promotion happens only when it lowers the total estimated access cost, in whole cycles.
6. I'm refused only when no memory that I may use has room. The refusal says which requirement couldn't be met, and changes nothing.
7. Bookkeeping stays small: a fixed few bytes for each block, and next to nothing for the size of a zone.
8. If my reserve has room for N blocks of one size at one alignment, and only such blocks are ever demanding for that zone, then none that the zone has the abilities for is refused while it holds fewer than N of them. That's so whatever else is allocated, freed or promoted, in any order.
9. A block is put across a reserve's start only if it fits neither in an open part nor wholly inside that reserve.

## Other rules
- A new block isn't zeroed. It holds whatever the region held there.
- A `Block` belongs to the heap that made it. Another heap may take it for one of its own.
- Expected use has no say in where a new block goes. It counts only in promotion and in the estimated cost.
- Promotion keeps the preferences that were granted, but doesn't try to grant others.
- Inside a reserve, a block starts at the first multiple of its alignment in a free stretch, which may be any that holds it. A gap that begins in the open part counts only from the reserve's start.
- The reserve that's used is that of the best zone with room, even if the block lies across its start and would fit wholly inside another's.
- A block that lies across the start of a reserve takes as little of the reserve as it can, and what's left of the reserve stays closed to other requests.
- A zone with no abilities can't have a reserve, since no request could use it.
- An alignment is counted from the start of the region, and not of the zone.
- The bookkeeping grows with the most blocks that there have been at once, and never shrinks.
