// Why the index never loses a gap. Nothing here is compiled.
part of gaps

// The gaps that are in some bins. Each list runs from the latest turn to the earliest.
spec data Listed { gaps: SpecMap<u32, Listing>, turns: Int }

spec data Listing { bin: Int, turn: Int }

spec fn Listed.with_gap(self, id: u32, bin: Int) -> Listed {
  Listed { gaps: @gaps.with_entry(id, Listing { bin, turn: @turns }), turns: @turns + 1 }
}

spec fn Bins.bin_with(self, id: u32) -> Int? { @listed.gaps.get(id)?.bin }

spec fn Bins.turn_of(self, id: u32) -> Int { @listed.gaps.get(id)?.turn else -1 }

spec fn Bins.is_filled(self, bin: Int) -> Bool { 0 <= bin < @heads.size and @heads[bin] != no_slot }

// Whether a gap is in this bin, and isn't its first.
spec fn Bins.is_behind_head(self, id: u32, bin: Int) -> Bool {
  @bin_with(id) == bin and @heads.get(bin) != id
}

// Whether following a bin's links from its head visits just the gaps that are listed in it.
spec fn Bins.is_linked_by(self, links: [Link]) -> Bool {
  opaque
  (every bin, head in @heads {
    head == no_slot or (@bin_with(head) == bin and links.get(head)?.previous == no_slot)
  })
    and (every id: u32 { @is_in_list(links, id) })
    and (every a: u32 {
      every b: u32 { @is_in_turn(links, a, b) }
    })
}

// Whether a listed gap's neighbors are in its bin, and link back to it.
spec fn Bins.is_in_list(self, links: [Link], id: u32) -> Bool {
  Listing { bin, turn } = @listed.gaps.get(id) else return true
  Link { previous, next } = links.get(id) else return false
  id != no_slot
    and 0 <= turn < @listed.turns
    and @is_filled(bin)
    and turn <= @turn_of(@heads[bin])
    and (if previous == no_slot {
      @heads[bin] == id
    } else {
      @bin_with(previous) == bin and links.get(previous)?.next == id
    })
    and (next == no_slot
      or (@bin_with(next) == bin and links.get(next)?.previous == id and @turn_of(next) < turn))
}

// Whether, if two gaps are in one bin, the link from the later one doesn't skip the earlier.
spec fn Bins.is_in_turn(self, links: [Link], a: u32, b: u32) -> Bool {
  if a == b or @bin_with(a) is none or @bin_with(a) != @bin_with(b) or @turn_of(a) < @turn_of(b) {
    return true
  }

  @turn_of(a) != @turn_of(b) and links.get(a) is some(link) and @turn_of(b) <= @turn_of(link.next)
}

// Whether every other gap is where it was, and no link has changed but those of this zone's gaps.
internal spec fn Gaps.changes_only(
  self,
  slot: u32,
  links: [Link],
  before: Gaps,
  old_links: [Link],
) -> Bool {
  @reserve_start == before.reserve_start
    and @open.heads.size == before.open.heads.size
    and @reserved.heads.size == before.reserved.heads.size
    and links.size == old_links.size
    and (every id: u32 { id == slot or @place_of(id) == before.place_of(id) })
    and (every id: u32 {
      links.get(id) == old_links.get(id) or @place_of(id) is not none
    })
}

// Bins don't depend on the links of gaps that are listed elsewhere.
proof fn bins_stay_linked(bins: Bins, before: [Link], after: [Link]) {
  require bins.is_linked_by(before)
  require every id: u32 {
    bins.bin_with(id) is none or id >= before.size or after.get(id) == before.get(id)
  }

  claim bins.is_linked_by(after)
}

internal proof fn gaps_stay_linked(gaps: Gaps, before: [Link], after: [Link]) {
  require gaps.is_linked_by(before)
  require every id: u32 {
    gaps.place_of(id) is none or id >= before.size or after.get(id) == before.get(id)
  }

  claim gaps.is_linked_by(after)
}

// A gap inside the zone can be added, unless it's the border and there already is one.
internal proof fn has_room_for_gap(gaps: Gaps, memory: Memory, start: u32, end: u32) {
  require gaps.is_for(memory), memory.start <= start <= end <= memory.end
  require gaps.place_for(start, end) != :border or every id: u32 { gaps.place_of(id) != :border }
  claim gaps.has_room_for(gaps.place_for(start, end))

  if end < memory.reserve_start {
    bins_are_in_order(end - start, memory.reserve_start - memory.start)
  }

  if start >= memory.reserve_start {
    bins_are_in_order(end - start, memory.end - memory.reserve_start)
  }
}
