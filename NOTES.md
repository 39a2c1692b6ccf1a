# Notes

## What must always hold
1. My block always has every ability that I required, and is at its alignment, wherever it's moved.
2. A mere preference never eats into a zone's reserve, even when its block is resized later. No block is ever moved into a reserve, and one that isn't demanding never grows into one.
3. No two blocks share a byte.
4. A call that fails changes nothing.
5. I'm refused only when no memory that I may use has room, and the refusal says which requirement couldn't be met.
6. If my reserve has room for N blocks of one size at one alignment, and only such blocks are ever demanding for that zone, then none that the zone has the abilities for is refused while it holds fewer than N of them. That's so whatever else is allocated, freed, moved or resized, in any order. But resizing one of the N blocks can end this promise, even if it's later resized back or freed.
7. A block is put across a reserve's start only if it fits neither in an open part nor wholly inside that reserve.
8. Resizing moves no block and changes no other block. The resized one keeps its contents, up to the smaller of its two sizes. If a failure gives a largest size, resizing to that size next succeeds, and to one byte more fails.
9. Promotion, rebalancing and making room never change what's in a block, and never move one that isn't movable. They tell me of just the moves that they made.
10. Promotion and rebalancing either change nothing, or lower the estimated cost by more than all of their copies take, in whole cycles. They never take away a granted preference.
11. If making room succeeds, that request is placed when I allocate it next.
12. Rebalancing and making room always choose the best group, even in a rare heap where finding it is slow.
13. Bookkeeping stays small: a fixed few bytes for each block, and next to nothing for the size of a zone.
14. While it runs, rebalancing or making room holds no more than a copy of the bookkeeping, its moves, a few hundred bytes for each block and 1 to 3 KB for each zone, however the gaps lie.

## Other rules
**Zones and reserves**
- A zone with no abilities can't have a reserve, since no request could use it.
- The reserve that's used is that of the best zone with room, by what the request requires alone. That's so even if the block lies across its start and would fit wholly inside another's. What such a block leaves of the reserve stays closed to requests that aren't demanding.
- Inside a reserve, a block starts at the first multiple of its alignment in a free stretch, which may be any that holds it. A gap that begins in the open part counts only from the reserve's start.
- A request's preference can fill an open part that a later request needed.
- A refusal is `:full` or `:fragmented` only if freeing blocks could make room.

**Resizing**
- A block that shrinks has no hold on the bytes that it gave up, so it may not be able to grow back.
- A demanding block may grow across a reserve's start, even if a move brought it to that zone, or a new block of that size would go elsewhere. The one exception is README.md's, for a zone with both abilities, which applies however the block got there and however full the other zone is.
- Resizing never adds to the bookkeeping, and resizing to the same size changes nothing.

**Moves**
- A preference counts as granted whenever the block's zone has that ability, however the block got there. A block that prefers both abilities loses a preference if it trades one for the other, and counts once if it loses both.
- No move is made in order to grant a preference or to keep one. Promotion doesn't try to grant any. If the place that a pushed block would get loses it a preference, rebalancing can't use its group.
- Of equally cheap zones, a block is promoted to the least scarce.
- Promotion doesn't look for the best set of moves, so a small block can take the room of a large one that would save more in all.
- A group has no block to spare. Its blocks leave in order of address, and if one finds no room, the group can't be used and no other packing is tried.
- A request's own preferences have no say in where room is made for it.
- A group's address is that of its first block, whatever order the zones were described in.
- A group leaves before the block that replaces it does, so it can't use that block's place. Two blocks never swap directly, and nothing moves within a zone.
- Rebalancing lists the blocks that would gain by a zone as that zone's turn starts. One that's pushed out during the turn can come back only in the next round.
