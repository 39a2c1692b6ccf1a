// A measure of room that allows for padding, and for gaps that are too small. The floors use it,
// so it only saves time.
import ./layout { AlignmentBits, Needs, aligned }
import ./trial_gaps { TrialGaps }

// Room for a block of this size and alignment. Whatever unit is chosen, some blocks can't all leave
// if they take more units than the gaps hold. But only one that suits the blocks says much.
internal data Unit { size: u32, alignment_bits: AlignmentBits } where size > 0

// Far more units than a zone holds. It only has to show that no sum of them overflows an i128, and
// it's easy to prove from the most gaps and the most units in each.
internal const most_units_in_zone: i128 = 1 << 90

// The smallest block at the commonest alignment. A few odd blocks don't change what that counts.
internal fn Unit.suiting(blocks: [Needs]) -> Unit {
  proved require every needs in blocks { needs.size > 0 }
  claim never panics

  var counts = [0; 63], sizes = [u32.max_value(); 63], commonest: AlignmentBits = 0
  for needs in blocks {
    bits = needs.alignment_bits
    counts[bits] += 1
    sizes[bits] = min(sizes[bits], needs.size)
    if counts[bits] > counts[commonest] { commonest = bits }
  }

  Unit { size: sizes[commonest], alignment_bits: commonest }
}

// How many units these bytes hold, if they start at the unit's alignment.
fn Unit.count_in(self, bytes: Int) -> Int {
  claim never panics
  claim 0 <= result <= max(bytes, 0)

  if bytes < @size { 0 } else { (bytes - @size) / aligned(@size, @alignment_bits) + 1 }
}

// How many units a zone's open part holds.
internal fn Unit.count_free(self, gaps: TrialGaps) -> i128 {
  claim never panics
  claim 0 <= result <= most_units_in_zone

  gaps.real_gaps().sum(gap => i128(@count_in(gap.fit(@alignment_bits))))
}

// How many units a block takes, wherever it goes. It may start short of the unit's alignment.
internal fn Unit.least_taken_by(self, needs: Needs) -> Int {
  claim never panics
  claim 0 <= result <= needs.size

  @count_in(needs.size - max((1 << @alignment_bits) - (1 << needs.alignment_bits), 0))
}

// How many of a gap's units a block could spoil. It goes at the gap's first multiple of its own
// alignment, which may be past the unit's.
internal fn Unit.most_taken_by(self, needs: Needs) -> Int {
  claim never panics
  claim 0 <= result <= 1 << 33  // Neither its size nor its padding spoils more than 2^32.

  stride = aligned(@size, @alignment_bits)
  skipped = max(min(1 << needs.alignment_bits, stride) - (1 << @alignment_bits), 0)
  (needs.size + skipped).ceil_div(stride)
}
