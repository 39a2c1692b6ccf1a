// An index of one zone's free gaps by their size, for finding one that a block fits.
//
// It keeps lists of gaps of about the same size, and a bitmap of the lists that aren't empty, as
// TLSF does. Unlike TLSF, it looks through the lists before it gives up, so it never misses a gap.
import ./zones { Memory }

// Ends a list.
internal const no_slot: u32 = 0xffff_ffff

// A gap's place in its list. A gap is known by the slot of the block before it, and all zones share
// one table of links.
internal data Link { previous: u32 = no_slot, next: u32 = no_slot }

// Sizes below 16 have a bin each. From there on, there are eight bins for each power of two.
fn bin_of(size: u32) -> Int {
  shift = (size | 8).bit_width() - 4
  shift * 8 + Int(size >> shift)
}

type Bins { heads: List<u32>, filled: [u64; 4] = [0; 4] }

fn Bins.new(largest_gap: u32) -> Bins {
  Bins { heads: List.filled(bin_of(largest_gap) + 1, no_slot) }
}

inline fn Bins.add(edit self, edit links: [Link], slot: u32, size: u32) {
  bin = bin_of(size)
  next = replace(edit @heads[bin], slot)
  links[slot] = Link { next }
  if next != no_slot { links[next].previous = slot }
  @filled[bin >> 6] |= u64(1) << (bin & 63)
}

inline fn Bins.remove(edit self, edit links: [Link], slot: u32, size: u32) {
  Link { previous, next } = links[slot]
  if next != no_slot { links[next].previous = previous }
  if previous != no_slot {
    links[previous].next = next
    return
  }

  bin = bin_of(size)
  @heads[bin] = next
  if next == no_slot { @filled[bin >> 6] &= ~(u64(1) << (bin & 63)) }
}

// Returns the first bin from this one on that holds a gap.
inline fn Bins.filled_from(self, bin: Int) -> Int? {
  var word = bin >> 6
  var bits = @filled[word] & (u64.max_value() <<% (bin & 63))
  while bits == 0 {
    word += 1
    if word >= @filled.size { return none }
    bits = @filled[word]
  }

  word * 64 + bits.trailing_zeros()
}

// Tries the first gap of each bin that's large enough, which almost always settles it.
inline fn Bins.find_quickly(self, size: u32, fits: fn(u32) -> Bool) -> u32? {
  var bin = try @filled_from(bin_of(size))
  while not fits(@heads[bin]) { bin = try @filled_from(bin + 1) }
  @heads[bin]
}

// Tries the gaps that `find_quickly` leaves out.
fn Bins.find_slowly(self, links: [Link], size: u32, fits: fn(u32) -> Bool) -> u32? {
  var bin = try @filled_from(bin_of(size))
  loop {
    var slot = links[@heads[bin]].next
    while slot != no_slot {
      if fits(slot) { return slot }
      slot = links[slot].next
    }

    bin = try @filled_from(bin + 1)
  }
}

// Which part of a zone a search may reach.
internal type Reach = open_part | reserve

internal type Gaps {
  reserve_start: u32,
  // The gaps that end before the reserve, and those that are wholly inside it.
  open: Bins,
  reserved: Bins,
  // The one gap that may run from the open part up to or into the reserve.
  border: u32 = no_slot,
}

// Returns an index with no gaps in it.
internal fn Gaps.new(memory: Memory) -> Gaps {
  Gaps {
    reserve_start: memory.reserve_start,
    open: Bins.new(memory.reserve_start - memory.start),
    reserved: Bins.new(memory.end - memory.reserve_start),
  }
}

internal inline fn Gaps.add(edit self, edit links: [Link], slot: u32, start: u32, end: u32) {
  if start == end { return }
  if end < @reserve_start {
    @open.add(edit links, slot, end - start)
  } else if start < @reserve_start {
    @border = slot
  } else {
    @reserved.add(edit links, slot, end - start)
  }
}

// The bounds have to be the ones that the gap was added with.
internal inline fn Gaps.remove(edit self, edit links: [Link], slot: u32, start: u32, end: u32) {
  if start == end { return }
  if end < @reserve_start {
    @open.remove(edit links, slot, end - start)
  } else if start < @reserve_start {
    @border = no_slot
  } else {
    @reserved.remove(edit links, slot, end - start)
  }
}

// Returns a gap with bytes in that part of the zone that `fits` accepts, if there's one of at least
// this size. The border is cut into only when no bin's first gap will do, since it's usually the
// largest.
internal inline fn Gaps.find(
  self,
  links: [Link],
  reach: Reach,
  size: u32,
  fits: fn(u32) -> Bool,
) -> u32? {
  bins = if reach == :open_part { @open } else { @reserved }
  if bins.find_quickly(size, fits) is some(slot) { return slot }
  if @border != no_slot and fits(@border) { return @border }
  bins.find_slowly(links, size, fits)
}

// The bytes that its lists' heads take, apart from the record itself.
internal fn Gaps.table_bytes(self) -> Int { 4 * (@open.heads.size + @reserved.heads.size) }
