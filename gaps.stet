// An index of one zone's free gaps by their size, for finding one that a block fits.
//
// It keeps lists of gaps of about the same size, and a bitmap of the lists that aren't empty, as
// TLSF does. Unlike TLSF, it looks through the lists before it gives up, so it never misses a gap.
part proofs/gaps

import ./zones { Memory }

// Ends a list.
internal const no_slot: u32 = 0xffff_ffff

// A gap's place in its list. A gap is known by the slot of the block before it, and all zones share
// one table of links.
internal data Link { previous: u32 = no_slot, next: u32 = no_slot }

// Sizes below 16 have a bin each. From there on, there are eight bins for each power of two.
internal fn bin_of(size: u32) -> Int {
  claim 0 <= result < 240

  shift = (size | 8).bit_width() - 4
  shift * 8 + Int(size >> shift)
}

type Bins {
  heads: List<u32>,
  filled: [u64; 4] = [0; 4],
  listed: ProofOnly<Listed> = proof_only(Listed { gaps: SpecMap(), turns: 0 }),
}
  claim @heads.size <= 240 and @listed.turns >= 0
  claim every bin, head in @heads { head == no_slot or @bin_with(head) == bin }
  claim every bin in 0..256 { is_set(@filled, bin) == @is_filled(bin) }

fn Bins.new(largest_gap: u32) -> Bins {
  claim result.heads.size == bin_of(largest_gap) + 1
  claim every id: u32 { result.bin_with(id) is none }
  claim every links: List<Link> { result.is_linked_by(links) }

  Bins { heads: List.filled(bin_of(largest_gap) + 1, no_slot) }
}

inline fn Bins.add(edit self, edit links: [Link], slot: u32, size: u32) {
  proved require @is_linked_by(links) and slot < min(links.size, no_slot)
  proved require @bin_with(slot) is none and bin_of(size) < @heads.size
  claim @is_linked_by(links) and @heads.size == old @heads.size and links.size == old links.size
  claim every id: u32 {
    @bin_with(id) == if id == slot { bin_of(size) } else { (old self).bin_with(id) }
  }

  claim every id: u32 {
    links.get(id) == (old links).get(id) or @bin_with(id) is not none
  }

  bin = bin_of(size)
  @listed = proof_only(@listed.with_gap(slot, bin))
  next = replace(edit @heads[bin], slot)
  links[slot] = Link { next }
  if next != no_slot { links[next].previous = slot }
  @filled[bin >> 6] |= u64(1) << (bin & 63)
}

inline fn Bins.remove(edit self, edit links: [Link], slot: u32, size: u32) {
  proved require @is_linked_by(links) and @bin_with(slot) == bin_of(size)
  claim @is_linked_by(links) and @heads.size == old @heads.size and links.size == old links.size
  claim every id: u32 {
    @bin_with(id) == if id == slot { none } else { (old self).bin_with(id) }
  }

  claim every id: u32 {
    links.get(id) == (old links).get(id) or @bin_with(id) is not none
  }

  @listed = proof_only(Listed { ..@listed, gaps: @listed.gaps.without(slot) })
  Link { previous, next } = links[slot]
  if next != no_slot { links[next].previous = previous }
  if previous != no_slot {
    links[previous].next = next
    return
  }

  bin = bin_of(size)
  @heads[bin] = next
  if next == no_slot { @filled[bin >> 6] &= ~(u64(1) << (bin & 63)) }
}

// Returns the first bin from this one on that holds a gap.
inline fn Bins.filled_from(self, bin: Int) -> Int? {
  proved require 0 <= bin <= 240
  claim if result is some(found) { bin <= found and @is_filled(found) }
  claim every skipped in bin..(result else 256) { not @is_filled(skipped) }

  first_bit_from(@filled, bin)
}

// Returns the first bit that's set in a bitmap of bins, from this one on.
internal inline fn first_bit_from(words: [u64; 4], from: Int) -> Int? {
  proved require 0 <= from < 256
  claim if result is some(found) { from <= found < 256 and is_set(words, found) }
  claim every skipped in from..(result else 256) { not is_set(words, skipped) }

  var word = from >> 6
  var bits = words[word] & (u64.max_value() <<% (from & 63))
  while bits == 0 {
    invariant every bit in 0..64 {
      has_bit(bits, bit) == (word * 64 + bit >= from and is_set(words, word * 64 + bit))
    }

    invariant every skipped in from..word * 64 { not is_set(words, skipped) }

    word += 1
    if word >= words.size { return none }
    bits = words[word]
  }

  word * 64 + bits.trailing_zeros()
}

// Tries the first gap of each bin that's large enough, which almost always settles it.
inline fn Bins.find_quickly(self, size: u32, fits: fn(u32) -> Bool) -> u32? {
  claim if result is some(slot) { slot != no_slot and @heads.has(slot) and fits(slot) }
  claim if result is none {
    every bin in bin_of(size)..@heads.size {
      if @is_filled(bin) { not fits(@heads[bin]) }
    }
  }

  var bin = try @filled_from(bin_of(size))
  while not fits(@heads[bin]) {
    decreases 256 - bin
    invariant @is_filled(bin)
    invariant every tried in bin_of(size)..bin {
      if @is_filled(tried) { not fits(@heads[tried]) }
    }

    bin = try @filled_from(bin + 1)
  }

  @heads[bin]
}

// Tries the gaps that `find_quickly` leaves out.
fn Bins.find_slowly(self, links: [Link], size: u32, fits: fn(u32) -> Bool) -> u32? {
  proved require @is_linked_by(links)
  claim if result is some(slot) { @bin_with(slot) is not none and fits(slot) }
  claim if result is none {
    every id: u32 {
      if @is_behind_head(id, bin_of(size), 256) { not fits(id) }
    }
  }

  var bin = try @filled_from(bin_of(size))
  loop {
    decreases 256 - bin
    invariant @is_filled(bin)
    invariant every id: u32 {
      if @is_behind_head(id, bin_of(size), bin) { not fits(id) }
    }

    prove @heads[bin] < links.size
    var slot = links[@heads[bin]].next
    while slot != no_slot {
      decreases @turn_of(slot) + 1
      invariant slot == no_slot or @bin_with(slot) == bin
      invariant every id: u32 {
        if @is_behind_head(id, bin, bin + 1) and @turn_of(id) > @turn_of(slot) { not fits(id) }
      }

      if fits(slot) { return slot }
      prove slot < links.size
      slot = links[slot].next
    }

    bin = try @filled_from(bin + 1)
  }
}

// Which part of a zone a search may reach.
internal type Reach = open_part | reserve

internal type Gaps {
  reserve_start: u32,
  // The gaps that end before the reserve, and those that are wholly inside it.
  open: Bins,
  reserved: Bins,
  // The one gap that may run from the open part up to or into the reserve.
  border: u32 = no_slot,
}
  claim every id: u32 { @open.bin_with(id) is none or @reserved.bin_with(id) is none }
  claim @border == no_slot
    or (@open.bin_with(@border) is none and @reserved.bin_with(@border) is none)

// Returns an index with no gaps in it.
internal fn Gaps.new(memory: Memory) -> Gaps {
  claim result.is_for(memory)
  claim every id: u32 { result.place_of(id) is none }
  claim every links: List<Link> { result.is_linked_by(links) }

  Gaps {
    reserve_start: memory.reserve_start,
    open: Bins.new(memory.reserve_start - memory.start),
    reserved: Bins.new(memory.end - memory.reserve_start),
  }
}

internal inline fn Gaps.add(edit self, edit links: [Link], slot: u32, start: u32, end: u32) {
  proved require @is_linked_by(links)
    and slot < min(links.size, no_slot)
    and @place_of(slot) is none
  proved require start <= end and @has_room_for(@place_for(start, end))
  claim @is_linked_by(links) and @changes_only(slot, links, old self, old links)
  claim @place_of(slot) == @place_for(start, end)

  if start == end { return }
  if end < @reserve_start {
    @open.add(edit links, slot, end - start)
    proof bins_stay_linked(@reserved, old links, links)
  } else if start < @reserve_start {
    @border = slot
  } else {
    @reserved.add(edit links, slot, end - start)

    // The open part's lists share the table, but none of their links has changed.
    proof bins_stay_linked(@open, old links, links)
  }
}

// The bounds have to be the ones that the gap was added with.
internal inline fn Gaps.remove(edit self, edit links: [Link], slot: u32, start: u32, end: u32) {
  proved require @is_linked_by(links) and start <= end and @place_of(slot) == @place_for(start, end)
  claim @is_linked_by(links) and @changes_only(slot, links, old self, old links)
  claim @place_of(slot) is none

  if start == end { return }
  if end < @reserve_start {
    @open.remove(edit links, slot, end - start)
    proof bins_stay_linked(@reserved, old links, links)
  } else if start < @reserve_start {
    @border = no_slot
  } else {
    @reserved.remove(edit links, slot, end - start)

    // The open part's lists share the table, but none of their links has changed.
    proof bins_stay_linked(@open, old links, links)
  }
}

// Returns a gap with bytes in that part of the zone that `fits` accepts, if there's one of at least
// this size. The border is cut into only when no bin's first gap will do, since it's usually the
// largest.
internal inline fn Gaps.find(
  self,
  links: [Link],
  reach: Reach,
  size: u32,
  fits: fn(u32) -> Bool,
) -> u32? {
  proved require @is_linked_by(links)
  claim if result is some(slot) { @place_of(slot) is not none and fits(slot) }
  claim if result is none {
    every id: u32 {
      if is_searched(@place_of(id), reach, size) { not fits(id) }
    }
  }

  bins = if reach == :open_part { @open } else { @reserved }
  if bins.find_quickly(size, fits) is some(slot) { return slot }
  if @find_at_border(fits) is some(slot) { return slot }
  bins.find_slowly(links, size, fits)
}

// Returns the gap that runs up to or into the reserve, if there is one and `fits` accepts it.
internal inline fn Gaps.find_at_border(self, fits: fn(u32) -> Bool) -> u32? {
  if @border != no_slot and fits(@border) { @border } else { none }
}

// The gaps with bytes in the open part. Those of each bin are in the order that a search tries
// them.
internal fn Gaps.in_open_part(self, links: [Link]) -> List<u32> {
  proved require @is_linked_by(links)
  claim never panics
  claim terminates
  claim every id in result { @place_of(id) is not none }
  claim every j in 0..result.size {
    every i in 0..j { result[i] != result[j] }
  }

  var ids = List<u32>()
  for bin, head in @open.heads {
    var id = head
    while id != no_slot {
      decreases @open.turn_of(id) + 1
      invariant id == no_slot or @open.bin_with(id) == bin
      invariant every done in ids {
        @open.bin_with(done) is some(it)
          and (it < bin or (it == bin and @open.turn_of(done) > @open.turn_of(id)))
      }

      ids.push(id)
      id = links[id].next
    }
  }

  if @border != no_slot { ids.push(@border) }
  ids
}

// The bytes that its lists' heads take, apart from the record itself.
internal fn Gaps.table_bytes(self) -> Int { 4 * (@open.heads.size + @reserved.heads.size) }

// What follows is only for proofs, and is never compiled.

internal spec fn is_set(words: [u64; 4], bit: Int) -> Bool {
  0 <= bit < 256 and has_bit(words[bit / 64], bit % 64)
}

// Where a zone's index keeps a gap.
internal spec type Place = open(Int) | border | reserved(Int)

internal spec fn Gaps.place_of(self, id: u32) -> Place? {
  if @open.bin_with(id) is some(bin) { return :open(bin) }
  if @reserved.bin_with(id) is some(bin) { return :reserved(bin) }
  if id != no_slot and id == @border { :border } else { none }
}

// Where a gap with these bounds belongs. An empty one isn't kept.
internal spec fn Gaps.place_for(self, start: Int, end: Int) -> Place? {
  if start >= end { return none }
  bin = bin_of(try u32.of(end - start))
  if end < @reserve_start {
    :open(bin)
  } else if start < @reserve_start {
    :border
  } else {
    :reserved(bin)
  }
}

internal spec fn is_searched(place: Place?, reach: Reach, size: u32) -> Bool {
  match place {
    some(:open(bin)) => reach == :open_part and bin >= bin_of(size)
    some(:border) => true
    some(:reserved(bin)) => reach == :reserve and bin >= bin_of(size)
    none => false
  }
}

internal spec fn Gaps.has_room_for(self, place: Place?) -> Bool {
  match place {
    some(:open(bin)) => bin < @open.heads.size
    some(:border) => @border == no_slot
    some(:reserved(bin)) => bin < @reserved.heads.size
    none => true
  }
}

// Whether it has a bin for any gap of this zone.
internal spec fn Gaps.is_for(self, memory: Memory) -> Bool {
  @reserve_start == memory.reserve_start
    and @open.heads.size == bin_of(memory.reserve_start - memory.start) + 1
    and @reserved.heads.size == bin_of(memory.end - memory.reserve_start) + 1
}

internal spec fn Gaps.is_linked_by(self, links: [Link]) -> Bool {
  @open.is_linked_by(links) and @reserved.is_linked_by(links)
}
