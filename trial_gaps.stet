// A copy of the gaps in one zone's open part, for trying out where pushed blocks would go.
//
// It gives each block the very place that `Layout.find` would. But it keeps no blocks and its gaps
// never merge, so a trial is quick, and is undone by restoring just the gaps that it changed.
import ./gaps { bin_of, bins_are_in_order, first_bit_from, is_set }
import ./layout { AlignmentBits, Layout, Location, Needs, Spot, aligned, out_of_slots }
import ./misses { Misses }
import ./zones { Memory }

// Ends a list. Each list runs from later gaps to earlier ones, and the first of all is empty.
const no_gap: u32 = 0

internal data Gap {
  start: u32 = 0,
  end: u32 = 0,
  // The slot that would own it after the trial's moves so far.
  after: u32 = 0,
  // The gap behind it in its bin. One that's used is emptied, and stays linked.
  next: u32 = no_gap,
  shortcut: Shortcut = Shortcut {},
  is_changed: Bool = false,
}

// The largest block that it holds at an alignment. That's negative if it has no such address.
internal inline fn Gap.fit(self, bits: AlignmentBits) -> Int { @end - aligned(@start, bits) }

inline fn Gap.holds(self, needs: Needs) -> Bool { needs.size <= @fit(needs.alignment_bits) }

// What a search has found out: no gap before `to` holds a block of this size and alignment.
data Shortcut { size: u32 = u32.max_value(), alignment_bits: AlignmentBits = 62, to: u32 = no_gap }

// The next gap that's worth trying, for a block that this one doesn't hold.
inline fn Gap.next_for(self, needs: Needs) -> u32 {
  Shortcut { size, alignment_bits, to } = @shortcut
  if needs.size >= size and needs.alignment_bits >= alignment_bits { to } else { @next }
}

// Gaps in the bins that the layout's index has, and one more bin for a gap that reaches the
// reserve.
type Lists { memory: Memory, gaps: List<Gap>, heads: List<u32>, filled: [u64; 4] = [0; 4] }
  claim 1 <= @gaps.size <= 1 << 32
    and @heads.size == bin_of(@memory.reserve_start - @memory.start) + 2
  claim every head in @heads { head < @gaps.size }
  claim every bin in @heads.size..256 { not is_set(@filled, bin) }
  claim every at, gap in @gaps { gap.next < max(at, 1) and gap.shortcut.to < max(at, 1) }

inline fn Lists.set_head(edit self, bin: Int, head: u32) {
  proved require 0 <= bin < @heads.size and head < @gaps.size

  @heads[bin] = head
  others = @filled[bin >> 6] & ~(u64(1) << (bin & 63))
  @filled[bin >> 6] = others | (u64(head != no_gap) << (bin & 63))
}

// Puts the bytes start..end at the front of their bin, unless there are none.
inline fn Lists.add(edit self, start: u32, end: u32, after: u32) {
  proved require @memory.start <= start and end <= @memory.reserve_start
  claim never panics except [out_of_slots]
  claim @memory == old @memory and @gaps.size == old @gaps.size + Int(start < end)
  claim every at, gap in @gaps {
    if at < old @gaps.size { gap == (old @gaps)[at] } else { gap.start == start and gap.end == end }
  }

  if start >= end { return }
  proof bins_are_in_order(end - start, @memory.reserve_start - @memory.start)
  bin = if end == @memory.reserve_start { @heads.size - 1 } else { bin_of(end - start) }
  at = u32.of(@gaps.size) else out_of_slots()
  @gaps.push(Gap { start, end, after, next: @heads[bin] })
  @set_head(bin, at)
}

inline fn Lists.drop_empty_heads(edit self, bin: Int) {
  proved require 0 <= bin < @heads.size
  claim @gaps == old @gaps and @memory == old @memory

  var head = @heads[bin]
  while head != no_gap and @gaps[head].start == @gaps[head].end { head = @gaps[head].next }
  @set_head(bin, head)
}

// Returns the first bin from this one on that holds a gap.
inline fn Lists.filled_from(self, bin: Int) -> Int? {
  proved require 0 <= bin <= 241
  claim if result is some(found) { bin <= found < @heads.size }

  first_bit_from(@filled, bin)
}

internal type TrialGaps {
  zone: u8,
  // The zone's gaps as they really are.
  real: Lists,
  // The same gaps as the trial has left them, and then the pieces that it has cut from them.
  left: Lists,
  // The real gaps that the trial has changed.
  changed: List<u32> = [],
  misses: Misses = Misses.new(),
  is_used: Bool = false,
}
  claim @real.gaps.size <= @left.gaps.size and @real.memory == @left.memory
  claim every at in @changed { at < @real.gaps.size }
  claim are_within(@real.gaps, @real.memory) and are_apart(@real.gaps) and are_apart(@left.gaps)
  // A trial only ever takes bytes away.
  claim every at, real in @real.gaps {
    @left.gaps[at].start == real.start and @left.gaps[at].end <= real.end
  }
  claim every gap in @left.gaps {
    gap.start >= gap.end or has_bytes(@real.gaps, gap.start, gap.end)
  }

fn TrialGaps.new(layout: Layout, zone: u8) -> TrialGaps {
  proved require zone < layout.memories.size
  claim never panics except [out_of_slots]
  claim terminates
  claim result.is_of(layout, zone)

  memory = layout.memories[zone]
  bins = bin_of(memory.reserve_start - memory.start) + 2
  var real = Lists { memory, gaps: [Gap {}], heads: List.filled(bins, no_gap) }
  ids = layout.open_gaps(zone)
  for at, id in reverse ids {
    invariant real.memory == memory and are_within(real.gaps, memory)
    invariant are_apart(real.gaps) and are_free(real.gaps, layout)
    invariant every gap in real.gaps {
      gap.start >= gap.end or any done in at..ids.size {
        gap.start == layout.slots[ids[done]].end() and gap.end <= layout.slots[ids[done]].gap_end
      }
    }

    slot = layout.slots[id]
    real.add(slot.end(), min(slot.gap_end, memory.reserve_start), id)
  }

  TrialGaps { zone, real, left: real }
}

// One for each zone.
internal fn trial_gaps_in(layout: Layout) -> List<TrialGaps> {
  claim never panics except [out_of_slots]
  claim terminates
  claim are_trial_gaps_in(result, layout)

  List.filled_by(layout.memories.size, zone => TrialGaps.new(layout, u8(zone)))
}

// The zone's gaps, whatever a trial has taken of them.
internal fn TrialGaps.real_gaps(self) -> [Gap] {
  claim result.size <= 1 << 32

  @real.gaps
}

// The largest block that the zone's gaps hold at an alignment.
internal fn TrialGaps.largest_fit(self, bits: AlignmentBits) -> Int {
  var largest = 0
  for gap in @real.gaps { largest = max(largest, gap.fit(bits)) }
  largest
}

// How many real gaps the trial has used or passed.
internal fn TrialGaps.gaps_changed(self) -> Size {
  if @is_used { @changed.size } else { 0 }
}

// Finds a place for a slot's block, and takes it until the trial is undone.
internal inline fn TrialGaps.place(edit self, id: u32, needs: Needs) -> Spot? {
  proved require needs.size > 0
  claim never panics except [out_of_slots]
  claim terminates
  claim @zone == old @zone and identical(@real, old @real)
  claim every other: Location {
    if (old self).is_clear_of(other) {
      @is_clear_of(other)
        and if result is some(spot) {
          other.start + other.size <= spot.start or spot.start + needs.size <= other.start
        }
    }
  }

  claim if result is some(spot) {
    spot.zone == @zone
      and spot.start % needs.alignment() == 0
      and has_bytes(@real.gaps, spot.start, spot.start + needs.size)
      and @is_clear_of(Location { zone: @zone, start: spot.start, size: needs.size })
  }

  if @misses.rules_out(needs) { return none }
  (bin, at) = @find_quickly(needs) else @find_slowly(needs) else {
    @misses.add(needs)
    return none
  }

  gap = @left.gaps[at]
  @note_change(at)
  @left.gaps[at].end = gap.start
  @is_used = true
  @left.drop_empty_heads(bin)

  start = u32(aligned(gap.start, needs.alignment_bits))
  @left.add(gap.start, start, gap.after)
  @left.add(start + needs.size, gap.end, id)
  Spot { zone: @zone, after: gap.after, start }
}

// Tries the first gap of each bin that's large enough. Returns the bin and the gap.
inline fn TrialGaps.find_quickly(self, needs: Needs) -> (Int, u32)? {
  claim if result is some((bin, at)) { 0 <= bin < @left.heads.size and @holds(at, needs) }

  var bin = try @left.filled_from(bin_of(needs.size))
  while not @left.gaps[@left.heads[bin]].holds(needs) {
    decreases 256 - bin

    bin = try @left.filled_from(bin + 1)
  }

  (bin, @left.heads[bin])
}

// Tries all the gaps of those bins.
inline fn TrialGaps.find_slowly(edit self, needs: Needs) -> (Int, u32)? {
  claim @has_gaps_of(old self)
  claim if result is some((bin, at)) { 0 <= bin < @left.heads.size and @holds(at, needs) }

  var bin = try @left.filled_from(bin_of(needs.size))
  loop {
    decreases 256 - bin

    at = @search(@left.heads[bin], needs)
    if at != no_gap { return (bin, at) }
    bin = try @left.filled_from(bin + 1)
  }
}

// Finds the first gap of a list that holds a block. It leaves shortcuts past those that don't, or
// a group would pass them again with each of its blocks.
fn TrialGaps.search(edit self, head: u32, needs: Needs) -> u32 {
  proved require head < @left.gaps.size
  claim never panics
  claim terminates
  claim @has_gaps_of(old self) and (result == no_gap or @holds(result, needs))

  var found = head
  while found != no_gap and not @left.gaps[found].holds(needs) {
    found = @left.gaps[found].next_for(needs)
  }

  shortcut = Shortcut { size: needs.size, alignment_bits: needs.alignment_bits, to: found }
  var at = head
  while @left.gaps[at].next_for(needs) > found {
    decreases at

    next = @left.gaps[at].next_for(needs)
    @note_change(at)
    @left.gaps[at].shortcut = shortcut
    at = next
  }

  found
}

inline fn TrialGaps.note_change(edit self, at: u32) {
  proved require at < @left.gaps.size
  claim @has_gaps_of(old self)

  if at < @real.gaps.size and not replace(edit @left.gaps[at].is_changed, true) {
    @changed.push(at)
  }
}

// Undoes the trial. If it placed nothing here, then what it found out is still true.
internal fn TrialGaps.restore(edit self) {
  claim never panics
  claim @zone == old @zone and identical(@real, old @real)

  if not @is_used { return }
  @left.gaps.truncate(@real.gaps.size)
  @left.heads.copy_from(@real.heads)
  @left.filled = @real.filled
  for at in @changed { @left.gaps[at] = @real.gaps[at] }
  @changed.clear()
  @misses = Misses.new()
  @is_used = false
}

// What follows is only for proofs, and is never compiled.

spec fn are_apart(gaps: [Gap]) -> Bool {
  every i, a in gaps {
    every j, b in gaps { i == j or min(a.end, b.end) <= max(a.start, b.start) }
  }
}

// Whether one of the gaps has all the bytes start..end.
spec fn has_bytes(gaps: [Gap], start: Int, end: Int) -> Bool {
  any gap in gaps { gap.start <= start and end <= gap.end }
}

spec fn are_within(gaps: [Gap], memory: Memory) -> Bool {
  every gap in gaps {
    gap.start >= gap.end or (memory.start <= gap.start and gap.end <= memory.reserve_start)
  }
}

spec fn are_free(gaps: [Gap], layout: Layout) -> Bool {
  every gap in gaps {
    gap.start >= gap.end or layout.is_free(gap.start, Int(gap.end) - gap.start)
  }
}

spec fn TrialGaps.is_of(self, layout: Layout, zone: Int) -> Bool {
  @zone == zone and layout.memories.get(zone) == @real.memory and are_free(@real.gaps, layout)
}

internal spec fn are_trial_gaps_in(trial_gaps: [TrialGaps], layout: Layout) -> Bool {
  trial_gaps.size == layout.memories.size
    and every zone, gaps in trial_gaps { gaps.is_of(layout, zone) }
}

// Whether the trial can give out none of these bytes.
internal spec fn TrialGaps.is_clear_of(self, at: Location) -> Bool {
  at.size > 0
    and every gap in @left.gaps { min(at.start + at.size, gap.end) <= max(at.start, gap.start) }
}

spec fn TrialGaps.holds(self, at: u32, needs: Needs) -> Bool {
  @left.gaps.get(at) is some(gap) and gap.holds(needs)
}

// Whether nothing has changed but what's known about the gaps.
spec fn TrialGaps.has_gaps_of(self, before: TrialGaps) -> Bool {
  @zone == before.zone
    and identical(@real, before.real)
    and @left.gaps.size == before.left.gaps.size
    and every at, gap in @left.gaps {
      gap.start == before.left.gaps[at].start and gap.end == before.left.gaps[at].end
    }
}
