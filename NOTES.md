# Notes

## Open questions
- **Does rule 14 allow a small fixed amount for each zone?** I took it that it does. The two calls hold 1 to 3 KB for each zone, which is more than a copy of that zone's bookkeeping. That shows only in a heap with next to no blocks for each zone.

## What must always hold
1. My block always has every ability that I required, and is at its alignment, wherever it's moved.
2. A mere preference never eats into a zone's reserve, even when its block is resized later, and no block is ever moved into one. A block that isn't demanding never grows into one.
3. No two blocks share a byte.
4. Promotion, rebalancing and making room never change what's in a block, and never move one that isn't movable. They tell me of just the moves that they made.
5. Promotion happens only when it lowers the total estimated access cost, in whole cycles.
6. I'm refused only when no memory that I may use has room. The refusal says which requirement couldn't be met, and changes nothing.
7. Bookkeeping stays small: a fixed few bytes for each block, and next to nothing for the size of a zone.
8. If my reserve has room for N blocks of one size at one alignment, and only such blocks are ever demanding for that zone, then none that the zone has the abilities for is refused while it holds fewer than N of them. That's so whatever else is allocated, freed, moved or resized, in any order. But resizing one of the N blocks can end this promise, even if it's later resized back or freed.
9. A block is put across a reserve's start only if it fits neither in an open part nor wholly inside that reserve.
10. Making room is all or nothing. If it succeeds, that request is placed when I allocate it next. If it fails, nothing has changed.
11. Rebalancing either changes nothing, or lowers the estimated cost by more than all of its copies take. It never takes away a granted preference.
12. Resizing moves no block and changes no other block. The resized one keeps its contents, up to the smaller of its two sizes.
13. A resize that fails changes nothing. If it gives a largest size, resizing to that size next succeeds, and to one byte more fails.
14. While it runs, rebalancing or making room holds no more than a copy of the bookkeeping, its moves, and a few hundred bytes for each block, however the gaps lie.
15. Rebalancing and making room always choose the best group, even in a rare heap where finding it is slow.

## Other rules
- A new block isn't zeroed. It holds whatever the region held there.
- A block that shrinks has no hold on the bytes that it gave up, so it may not be able to grow back.
- A `Block` belongs to the heap that made it. Another heap may take it for one of its own.
- Expected use has no say in where a new block goes. It counts only in choosing moves and in the estimated cost. So a busy block that can't move should prefer fast memory.
- Promotion doesn't look for the best set of moves, so a small block can take the room of a large one that would save more in all.
- Promotion pushes no block out. A promoted block that goes idle keeps its place until it's freed, or pushed out by rebalancing or making room.
- Promotion keeps the preferences that were granted, but doesn't try to grant others.
- A preference counts as granted whenever the block's zone has that ability, however the block got there. A block that prefers both abilities loses a preference if it trades one for the other, and counts once if it loses both.
- A pushed block isn't steered to a zone that would keep its preference. If a new request like it would go elsewhere, so does it, and rebalancing can't use its group.
- A movable block that's in a reserve, or across its start, can be pushed out like any other.
- A group's address is that of its first block, whatever order the zones were described in.
- A group leaves before the block that replaces it does, so it can't use that block's place. Two blocks never swap directly, and nothing moves within a zone.
- Rebalancing lists the blocks that would gain by a zone as that zone's turn starts. One that's pushed out during the turn can come back only in the next round.
- Inside a reserve, a block starts at the first multiple of its alignment in a free stretch, which may be any that holds it. A gap that begins in the open part counts only from the reserve's start.
- The reserve that's used is that of the best zone with room, even if the block lies across its start and would fit wholly inside another's.
- A new block that lies across the start of a reserve takes as little of the reserve as it can, and what's left of the reserve stays closed to other requests.
- A demanding block may grow across a reserve's start, even if a move brought it to that zone, or a new block of that size would go elsewhere. The one exception is README.md's, for a zone with both abilities.
- A zone with two scarce abilities has one reserve for both, so requests for fast memory can use up what the camera needs.
- A reserve is exactly its zone's last `reserve` bytes, and doesn't allow for alignment. One that starts off a block's alignment can refuse a block of its own size, as `:misaligned`.
- A zone with no abilities can't have a reserve, since no request could use it.
- An alignment is counted from the start of the region, and not of the zone.
- The bookkeeping grows with the most blocks that there have been at once. It has no cap, and never shrinks.
