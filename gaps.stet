// An index of one zone's free gaps by their size, for finding one that a block fits.
//
// It keeps lists of gaps of about the same size, and a bitmap of the lists that aren't empty, as
// TLSF does. Unlike TLSF, it looks through the lists before it gives up, so it never misses a gap.
//
// trial_gaps.stet has to find the very same gaps in an open part, with lists of its own that are
// quicker to undo. The two share bins.stet, but these have to be kept in step by hand, which
// trial_gaps.tests checks:
// - `Gaps.add` keeps a gap that reaches the reserve as the border, and puts any other at the front
//   of its bin.
// - `Gaps.find` tries the first gap of each bin, then the border, and then the rest of each bin.
part proofs/gaps

import ./bins { FilledBins, bin_count, bin_of, bins_are_in_order }
import ./zones { Memory }

// Ends a list.
internal const no_slot: u32 = 0xffff_ffff

// A gap's place in its list. A gap is known by the slot of the block before it, and all zones share
// one table of links.
internal data Link { previous: u32 = no_slot, next: u32 = no_slot }

type Bins {
  heads: List<u32>,
  filled: FilledBins = FilledBins.none_yet(),
  listed: ProofOnly<Listed> = proof_only(Listed { gaps: SpecMap(), turns: 0 }),
}
  claim @heads.size <= bin_count and @listed.turns >= 0
  claim every bin, head in @heads { head == no_slot or @bin_with(head) == bin }
  claim every bin in 0..256 { @filled.has(bin) == @is_filled(bin) }

fn Bins.new(largest_gap: u32) -> Bins {
  claim result.heads.size == bin_of(largest_gap) + 1
  claim every id: u32 { result.bin_with(id) is none }
  claim every links: List<Link> { result.is_linked_by(links) }

  Bins { heads: List.filled(bin_of(largest_gap) + 1, no_slot) }
}

inline fn Bins.add(edit self, edit links: [Link], slot: u32, size: u32) {
  proved require @is_linked_by(links) and slot < min(links.size, no_slot)
  proved require @bin_with(slot) is none and bin_of(size) < @heads.size
  claim @is_linked_by(links) and @heads.size == old @heads.size and links.size == old links.size
  claim every id: u32 {
    @bin_with(id) == if id == slot { bin_of(size) } else { (old self).bin_with(id) }
  }

  claim every id: u32 {
    links.get(id) == (old links).get(id) or @bin_with(id) is not none
  }

  bin = bin_of(size)
  @listed = proof_only(@listed.with_gap(slot, bin))
  next = replace(edit @heads[bin], slot)
  links[slot] = Link { next }
  if next != no_slot { links[next].previous = slot }
  @filled.set(bin, true)
}

inline fn Bins.remove(edit self, edit links: [Link], slot: u32, size: u32) {
  proved require @is_linked_by(links) and @bin_with(slot) == bin_of(size)
  claim @is_linked_by(links) and @heads.size == old @heads.size and links.size == old links.size
  claim every id: u32 {
    @bin_with(id) == if id == slot { none } else { (old self).bin_with(id) }
  }

  claim every id: u32 {
    links.get(id) == (old links).get(id) or @bin_with(id) is not none
  }

  @listed = proof_only(Listed { ..@listed, gaps: @listed.gaps.without(slot) })
  Link { previous, next } = links[slot]
  if next != no_slot { links[next].previous = previous }
  if previous != no_slot {
    links[previous].next = next
    return
  }

  bin = bin_of(size)
  @heads[bin] = next
  if next == no_slot { @filled.set(bin, false) }
}

// Returns a gap behind the first of a bin that `fits` accepts.
inline fn Bins.find_behind_head(self, links: [Link], bin: Int, fits: fn(u32) -> Bool) -> u32? {
  proved require @is_linked_by(links) and @is_filled(bin)
  claim if result is some(slot) { @bin_with(slot) is not none and fits(slot) }
  claim if result is none {
    every id: u32 {
      if @is_behind_head(id, bin) { not fits(id) }
    }
  }

  prove @heads[bin] < links.size
  var slot = links[@heads[bin]].next
  while slot != no_slot {
    decreases @turn_of(slot) + 1
    invariant slot == no_slot or @bin_with(slot) == bin
    invariant every id: u32 {
      if @is_behind_head(id, bin) and @turn_of(id) > @turn_of(slot) { not fits(id) }
    }

    if fits(slot) { return slot }
    prove slot < links.size
    slot = links[slot].next
  }

  none
}

// Tries the first gap of each bin that's large enough, which almost always settles it.
inline fn Bins.find_quickly(self, size: u32, fits: fn(u32) -> Bool) -> u32? {
  claim if result is some(slot) { slot != no_slot and @heads.has(slot) and fits(slot) }
  claim if result is none {
    every bin in bin_of(size)..@heads.size {
      if @is_filled(bin) { not fits(@heads[bin]) }
    }
  }

  @filled.search(size, bin => if fits(@heads[bin]) { @heads[bin] } else { none })
}

// Tries the gaps that `find_quickly` leaves out.
fn Bins.find_slowly(self, links: [Link], size: u32, fits: fn(u32) -> Bool) -> u32? {
  proved require @is_linked_by(links)
  claim if result is some(slot) { @bin_with(slot) is not none and fits(slot) }
  claim if result is none {
    every bin in bin_of(size)..@heads.size {
      every id: u32 {
        if @is_behind_head(id, bin) { not fits(id) }
      }
    }
  }

  @filled.search(size, bin => {
    invariant every tried in bin_of(size)..bin {
      every id: u32 {
        if @is_behind_head(id, tried) { not fits(id) }
      }
    }

    @find_behind_head(links, bin, fits)
  })
}

// Which part of a zone a search may reach.
internal type Reach = open_part | reserve

internal type Gaps {
  reserve_start: u32,
  // The gaps that end before the reserve, and those that are wholly inside it.
  open: Bins,
  reserved: Bins,
  // The one gap that may run from the open part up to or into the reserve.
  border: u32 = no_slot,
}
  claim every id: u32 { @open.bin_with(id) is none or @reserved.bin_with(id) is none }
  claim @border == no_slot
    or (@open.bin_with(@border) is none and @reserved.bin_with(@border) is none)

// Returns an index with no gaps in it.
internal fn Gaps.new(memory: Memory) -> Gaps {
  claim result.is_for(memory)
  claim every id: u32 { result.place_of(id) is none }
  claim every links: List<Link> { result.is_linked_by(links) }

  Gaps {
    reserve_start: memory.reserve_start,
    open: Bins.new(memory.reserve_start - memory.start),
    reserved: Bins.new(memory.end - memory.reserve_start),
  }
}

internal inline fn Gaps.add(edit self, edit links: [Link], slot: u32, start: u32, end: u32) {
  proved require @is_linked_by(links)
    and slot < min(links.size, no_slot)
    and @place_of(slot) is none
  proved require start <= end and @has_room_for(@place_for(start, end))
  claim @is_linked_by(links) and @changes_only(slot, links, old self, old links)
  claim @place_of(slot) == @place_for(start, end)

  if start == end { return }
  if end < @reserve_start {
    @open.add(edit links, slot, end - start)
    proof bins_stay_linked(@reserved, old links, links)
  } else if start < @reserve_start {
    @border = slot
  } else {
    @reserved.add(edit links, slot, end - start)

    // The open part's lists share the table, but none of their links has changed.
    proof bins_stay_linked(@open, old links, links)
  }
}

// The bounds have to be the ones that the gap was added with.
internal inline fn Gaps.remove(edit self, edit links: [Link], slot: u32, start: u32, end: u32) {
  proved require @is_linked_by(links) and start <= end and @place_of(slot) == @place_for(start, end)
  claim @is_linked_by(links) and @changes_only(slot, links, old self, old links)
  claim @place_of(slot) is none

  if start == end { return }
  if end < @reserve_start {
    @open.remove(edit links, slot, end - start)
    proof bins_stay_linked(@reserved, old links, links)
  } else if start < @reserve_start {
    @border = no_slot
  } else {
    @reserved.remove(edit links, slot, end - start)

    // The open part's lists share the table, but none of their links has changed.
    proof bins_stay_linked(@open, old links, links)
  }
}

// Returns a gap with bytes in that part of the zone that `fits` accepts, if there's one of at least
// this size. The border is cut into only when no bin's first gap will do, since it's usually the
// largest.
internal inline fn Gaps.find(
  self,
  links: [Link],
  reach: Reach,
  size: u32,
  fits: fn(u32) -> Bool,
) -> u32? {
  proved require @is_linked_by(links)
  claim if result is some(slot) { @place_of(slot) is not none and fits(slot) }
  claim if result is none {
    every id: u32 {
      if is_searched(@place_of(id), reach, size) { not fits(id) }
    }
  }

  bins = if reach == :open_part { @open } else { @reserved }
  if bins.find_quickly(size, fits) is some(slot) { return slot }
  if @find_at_border(fits) is some(slot) { return slot }
  bins.find_slowly(links, size, fits)
}

// Returns the gap that runs up to or into the reserve, if there is one and `fits` accepts it.
internal inline fn Gaps.find_at_border(self, fits: fn(u32) -> Bool) -> u32? {
  if @border != no_slot and fits(@border) { @border } else { none }
}

// The gaps with bytes in the open part. Those of each bin are in the order that a search tries
// them.
internal fn Gaps.in_open_part(self, links: [Link]) -> List<u32> {
  proved require @is_linked_by(links)
  claim never panics
  claim terminates
  claim every id in result { @place_of(id) is not none }
  claim every j in 0..result.size {
    every i in 0..j { result[i] != result[j] }
  }

  var ids = List<u32>()
  for bin, head in @open.heads {
    var id = head
    while id != no_slot {
      decreases @open.turn_of(id) + 1
      invariant id == no_slot or @open.bin_with(id) == bin
      invariant every done in ids {
        @open.bin_with(done) is some(it)
          and (it < bin or (it == bin and @open.turn_of(done) > @open.turn_of(id)))
      }

      ids.push(id)
      id = links[id].next
    }
  }

  if @border != no_slot { ids.push(@border) }
  ids
}

// The bytes that its lists' heads take, apart from the record itself.
internal fn Gaps.table_bytes(self) -> Int { 4 * (@open.heads.size + @reserved.heads.size) }

// What follows is only for proofs, and is never compiled.

// Where a zone's index keeps a gap.
internal spec type Place = open(Int) | border | reserved(Int)

internal spec fn Gaps.place_of(self, id: u32) -> Place? {
  if @open.bin_with(id) is some(bin) { return :open(bin) }
  if @reserved.bin_with(id) is some(bin) { return :reserved(bin) }
  if id != no_slot and id == @border { :border } else { none }
}

// Where a gap with these bounds belongs. An empty one isn't kept.
internal spec fn Gaps.place_for(self, start: Int, end: Int) -> Place? {
  if start >= end { return none }
  bin = bin_of(try u32.of(end - start))
  if end < @reserve_start {
    :open(bin)
  } else if start < @reserve_start {
    :border
  } else {
    :reserved(bin)
  }
}

internal spec fn is_searched(place: Place?, reach: Reach, size: u32) -> Bool {
  match place {
    some(:open(bin)) => reach == :open_part and bin >= bin_of(size)
    some(:border) => true
    some(:reserved(bin)) => reach == :reserve and bin >= bin_of(size)
    none => false
  }
}

internal spec fn Gaps.has_room_for(self, place: Place?) -> Bool {
  match place {
    some(:open(bin)) => bin < @open.heads.size
    some(:border) => @border == no_slot
    some(:reserved(bin)) => bin < @reserved.heads.size
    none => true
  }
}

// Whether it has a bin for any gap of this zone.
internal spec fn Gaps.is_for(self, memory: Memory) -> Bool {
  @reserve_start == memory.reserve_start
    and @open.heads.size == bin_of(memory.reserve_start - memory.start) + 1
    and @reserved.heads.size == bin_of(memory.end - memory.reserve_start) + 1
}

internal spec fn Gaps.is_linked_by(self, links: [Link]) -> Bool {
  @open.is_linked_by(links) and @reserved.is_linked_by(links)
}
