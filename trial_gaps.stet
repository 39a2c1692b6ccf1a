// A copy of the gaps in one zone's open part, for trying out where pushed blocks would go.
//
// It gives each block the very place that `Layout.find` would. But it keeps no blocks and its gaps
// never merge, so a trial is quick, and is undone by restoring just the gaps that it changed.
//
// It shares bins.stet with the heap's index in gaps.stet. These have to be kept in step by hand,
// which trial_gaps.tests checks:
// - `Lists.add` lists a gap where `Gaps.add` does.
// - `TrialGaps.find` tries the gaps in the order that `Gaps.find` does.
// - `TrialGaps.place` starts a block where `Layout.find` does, and then lists the gap before it and
//   the gap after it, in the order that `Layout.carve` does.
import ./bins { FilledBins, bin_of, bins_are_in_order }
import ./layout { AlignmentBits, Layout, Location, Needs, Spot, aligned, out_of_slots }
import ./misses { Misses }
import ./zones { Memory }

// Ends a list. Each list runs from later gaps to earlier ones, and the first of all is empty.
const no_gap: u32 = 0

internal data Gap {
  start: u32 = 0,
  end: u32 = 0,
  // The slot that would own it after the trial's moves so far.
  after: u32 = 0,
  // The gap behind it in its bin. One that's used is emptied, and stays in its list or as the
  // border.
  next: u32 = no_gap,
  shortcut: Shortcut = Shortcut {},
  is_changed: Bool = false,
}

// The largest block that it holds at an alignment. That's negative if it has no such address.
internal inline fn Gap.fit(self, bits: AlignmentBits) -> Int { @end - aligned(@start, bits) }

inline fn Gap.holds(self, needs: Needs) -> Bool { needs.size <= @fit(needs.alignment_bits) }

// What a search has found out: no gap before `to` holds a block of this size and alignment.
data Shortcut { size: u32 = u32.max_value(), alignment_bits: AlignmentBits = 62, to: u32 = no_gap }

// The next gap that's worth trying, for a block that this one doesn't hold.
inline fn Gap.next_for(self, needs: Needs) -> u32 {
  Shortcut { size, alignment_bits, to } = @shortcut
  if needs.size >= size and needs.alignment_bits >= alignment_bits { to } else { @next }
}

// Gaps, kept as `Gaps` keeps those of an open part.
type Lists {
  memory: Memory,
  gaps: List<Gap>,
  // The first gap of each bin.
  heads: List<u32>,
  filled: FilledBins = FilledBins.none_yet(),
  // The one gap that may run up to the reserve, which is in no bin.
  border: u32 = no_gap,
}
  claim 1 <= @gaps.size <= 1 << 32
    and @heads.size == bin_of(@memory.reserve_start - @memory.start) + 1
  claim @border < @gaps.size and every head in @heads { head < @gaps.size }
  claim every bin in @heads.size..256 { not @filled.has(bin) }
  claim every at, gap in @gaps { gap.next < max(at, 1) and gap.shortcut.to < max(at, 1) }

inline fn Lists.set_head(edit self, bin: Int, head: u32) {
  proved require 0 <= bin < @heads.size and head < @gaps.size

  @heads[bin] = head
  @filled.set(bin, head != no_gap)
}

// Lists the bytes start..end where `Gaps.add` would, unless there are none.
inline fn Lists.add(edit self, start: u32, end: u32, after: u32) {
  proved require @memory.start <= start and end <= @memory.reserve_start
  claim never panics except [out_of_slots]
  claim @memory == old @memory and @gaps.size == old @gaps.size + Int(start < end)
  claim every at, gap in @gaps {
    if at < old @gaps.size { gap == (old @gaps)[at] } else { gap.start == start and gap.end == end }
  }

  if start >= end { return }
  at = u32.of(@gaps.size) else out_of_slots()
  if end == @memory.reserve_start {
    @gaps.push(Gap { start, end, after })
    @border = at
    return
  }

  proof bins_are_in_order(end - start, @memory.reserve_start - @memory.start)
  bin = bin_of(end - start)
  @gaps.push(Gap { start, end, after, next: @heads[bin] })
  @set_head(bin, at)
}

inline fn Lists.drop_empty_heads(edit self, bin: Int) {
  proved require 0 <= bin < @heads.size
  claim @gaps == old @gaps and @memory == old @memory

  var head = @heads[bin]
  while head != no_gap and @gaps[head].start == @gaps[head].end { head = @gaps[head].next }
  @set_head(bin, head)
}

internal type TrialGaps {
  zone: u8,
  // The zone's gaps as they really are.
  real: Lists,
  // The same gaps as the trial has left them, and then the pieces that it has cut from them.
  left: Lists,
  // The real gaps that the trial has changed.
  changed: List<u32> = [],
  misses: Misses = Misses.new(),
  is_used: Bool = false,
}
  claim @real.gaps.size <= @left.gaps.size and @real.memory == @left.memory
  claim every at in @changed { at < @real.gaps.size }
  claim are_within(@real.gaps, @real.memory) and are_apart(@real.gaps) and are_apart(@left.gaps)
  // A trial only ever takes bytes away.
  claim every at, real in @real.gaps {
    @left.gaps[at].start == real.start and @left.gaps[at].end <= real.end
  }
  claim every gap in @left.gaps {
    gap.start >= gap.end or has_bytes(@real.gaps, gap.start, gap.end)
  }

fn TrialGaps.new(layout: Layout, zone: u8) -> TrialGaps {
  proved require zone < layout.memories.size
  claim never panics except [out_of_slots]
  claim terminates
  claim result.is_of(layout, zone)

  memory = layout.memories[zone]
  bins = bin_of(memory.reserve_start - memory.start) + 1
  var real = Lists { memory, gaps: [Gap {}], heads: List.filled(bins, no_gap) }
  ids = layout.open_gaps(zone)
  for at, id in reverse ids {
    invariant real.memory == memory and are_within(real.gaps, memory)
    invariant are_apart(real.gaps) and are_free(real.gaps, layout)
    invariant every gap in real.gaps {
      gap.start >= gap.end or any done in at..ids.size {
        gap.start == layout.slots[ids[done]].end() and gap.end <= layout.slots[ids[done]].gap_end
      }
    }

    slot = layout.slots[id]
    real.add(slot.end(), min(slot.gap_end, memory.reserve_start), id)
  }

  TrialGaps { zone, real, left: real }
}

// One for each zone.
internal fn trial_gaps_in(layout: Layout) -> List<TrialGaps> {
  claim never panics except [out_of_slots]
  claim terminates
  claim are_trial_gaps_in(result, layout)

  List.filled_by(layout.memories.size, zone => TrialGaps.new(layout, u8(zone)))
}

// The zone's gaps, whatever a trial has taken of them.
internal fn TrialGaps.real_gaps(self) -> [Gap] {
  claim result.size <= 1 << 32

  @real.gaps
}

// The largest block that the zone's gaps hold at an alignment.
internal fn TrialGaps.largest_fit(self, bits: AlignmentBits) -> Int {
  var largest = 0
  for gap in @real.gaps { largest = max(largest, gap.fit(bits)) }
  largest
}

// How many real gaps the trial has used or passed.
internal fn TrialGaps.gaps_changed(self) -> Size {
  if @is_used { @changed.size } else { 0 }
}

// Finds a place for a slot's block, and takes it until the trial is undone.
internal inline fn TrialGaps.place(edit self, id: u32, needs: Needs) -> Spot? {
  proved require needs.size > 0
  claim never panics except [out_of_slots]
  claim terminates
  claim @zone == old @zone and identical(@real, old @real)
  claim every other: Location {
    if (old self).is_clear_of(other) {
      @is_clear_of(other)
        and if result is some(spot) {
          other.start + other.size <= spot.start or spot.start + needs.size <= other.start
        }
    }
  }

  claim if result is some(spot) {
    spot.zone == @zone
      and spot.start % needs.alignment() == 0
      and has_bytes(@real.gaps, spot.start, spot.start + needs.size)
      and @is_clear_of(Location { zone: @zone, start: spot.start, size: needs.size })
  }

  if @misses.rules_out(needs) { return none }
  Found { bin, at } = @find(needs) else {
    @misses.add(needs)
    return none
  }

  gap = @left.gaps[at]
  @note_change(at)
  @left.gaps[at].end = gap.start
  @is_used = true
  if bin is some(it) { @left.drop_empty_heads(it) }

  start = u32(aligned(gap.start, needs.alignment_bits))
  @left.add(gap.start, start, gap.after)
  @left.add(start + needs.size, gap.end, id)
  Spot { zone: @zone, after: gap.after, start }
}

// A gap, and its bin unless it's the border.
data Found { bin: Int?, at: u32 }

// Returns the gap that `Gaps.find` would.
inline fn TrialGaps.find(edit self, needs: Needs) -> Found? {
  proved require needs.size > 0
  claim @has_gaps_of(old self)
  claim if result is some(Found { bin, at }) {
    0 <= (bin else 0) < @left.heads.size and @holds(at, needs)
  }

  filled = @left.filled
  at_a_head = filled.search(needs.size, bin => {
    head = @left.heads[bin]
    if @left.gaps[head].holds(needs) { Found { bin, at: head } } else { none }
  })

  if at_a_head is some(found) { return found }
  if @left.gaps[@left.border].holds(needs) { return Found { bin: none, at: @left.border } }
  filled.search(needs.size, bin => {
    at = @find_in_list(@left.heads[bin], needs)
    if at != no_gap { Found { bin, at } } else { none }
  })
}

// Finds the first gap of a list that holds a block. It leaves shortcuts past those that don't, or
// a group would pass them again with each of its blocks.
fn TrialGaps.find_in_list(edit self, head: u32, needs: Needs) -> u32 {
  proved require head < @left.gaps.size
  claim never panics
  claim terminates
  claim @has_gaps_of(old self) and (result == no_gap or @holds(result, needs))

  var found = head
  while found != no_gap and not @left.gaps[found].holds(needs) {
    found = @left.gaps[found].next_for(needs)
  }

  shortcut = Shortcut { size: needs.size, alignment_bits: needs.alignment_bits, to: found }
  var at = head
  while @left.gaps[at].next_for(needs) > found {
    decreases at

    next = @left.gaps[at].next_for(needs)
    @note_change(at)
    @left.gaps[at].shortcut = shortcut
    at = next
  }

  found
}

inline fn TrialGaps.note_change(edit self, at: u32) {
  proved require at < @left.gaps.size
  claim @has_gaps_of(old self)

  if at < @real.gaps.size and not replace(edit @left.gaps[at].is_changed, true) {
    @changed.push(at)
  }
}

// Undoes the trial. If it placed nothing here, then what it found out is still true.
internal fn TrialGaps.restore(edit self) {
  claim never panics
  claim @zone == old @zone and identical(@real, old @real)

  if not @is_used { return }
  @left.gaps.truncate(@real.gaps.size)
  @left.heads.copy_from(@real.heads)
  @left.filled = @real.filled
  @left.border = @real.border
  for at in @changed { @left.gaps[at] = @real.gaps[at] }
  @changed.clear()
  @misses = Misses.new()
  @is_used = false
}

// What follows is only for proofs, and is never compiled.

spec fn are_apart(gaps: [Gap]) -> Bool {
  every i, a in gaps {
    every j, b in gaps { i == j or min(a.end, b.end) <= max(a.start, b.start) }
  }
}

// Whether one of the gaps has all the bytes start..end.
spec fn has_bytes(gaps: [Gap], start: Int, end: Int) -> Bool {
  any gap in gaps { gap.start <= start and end <= gap.end }
}

spec fn are_within(gaps: [Gap], memory: Memory) -> Bool {
  every gap in gaps {
    gap.start >= gap.end or (memory.start <= gap.start and gap.end <= memory.reserve_start)
  }
}

spec fn are_free(gaps: [Gap], layout: Layout) -> Bool {
  every gap in gaps {
    gap.start >= gap.end or layout.is_free(gap.start, Int(gap.end) - gap.start)
  }
}

spec fn TrialGaps.is_of(self, layout: Layout, zone: Int) -> Bool {
  @zone == zone and layout.memories.get(zone) == @real.memory and are_free(@real.gaps, layout)
}

internal spec fn are_trial_gaps_in(trial_gaps: [TrialGaps], layout: Layout) -> Bool {
  trial_gaps.size == layout.memories.size
    and every zone, gaps in trial_gaps { gaps.is_of(layout, zone) }
}

// Whether the trial can give out none of these bytes.
internal spec fn TrialGaps.is_clear_of(self, at: Location) -> Bool {
  at.size > 0
    and every gap in @left.gaps { min(at.start + at.size, gap.end) <= max(at.start, gap.start) }
}

spec fn TrialGaps.holds(self, at: u32, needs: Needs) -> Bool {
  @left.gaps.get(at) is some(gap) and gap.holds(needs)
}

// Whether nothing has changed but what's known about the gaps.
spec fn TrialGaps.has_gaps_of(self, before: TrialGaps) -> Bool {
  @zone == before.zone
    and identical(@real, before.real)
    and @left.gaps.size == before.left.gaps.size
    and every at, gap in @left.gaps {
      gap.start == before.left.gaps[at].start and gap.end == before.left.gaps[at].end
    }
}
