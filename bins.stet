// The bins that gaps are sorted into by size, and the order in which a search goes through them.
// The heap's index (gaps.stet) and a trial's copy of it (trial_gaps.stet) share these.

// That's how many it takes for a gap of any size.
internal const bin_count = 240

// Sizes below 16 have a bin each. From there on, there are eight bins for each power of two.
internal fn bin_of(size: u32) -> Int {
  claim 0 <= result < bin_count

  shift = (size | 8).bit_width() - 4
  shift * 8 + Int(size >> shift)
}

// A bitmap of the bins that hold a gap.
internal type FilledBins { words: [u64; 4] }
  claim every bin in bin_count..256 { not @has(bin) }

internal fn FilledBins.none_yet() -> FilledBins {
  claim every bin: Int { not result.has(bin) }

  FilledBins { words: [0; 4] }
}

internal inline fn FilledBins.set(edit self, bin: Int, is_filled: Bool) {
  proved require 0 <= bin < bin_count
  claim every other: Int {
    @has(other) == if other == bin { is_filled } else { (old self).has(other) }
  }

  bit = u64(1) << (bin & 63)
  if is_filled { @words[bin >> 6] |= bit } else { @words[bin >> 6] &= ~bit }
}

// Looks in each filled bin that could have a gap of this size, from the smallest on, until it finds
// something.
internal inline fn FilledBins.search<T>(self, size: u32, look_in: fn(Int) -> T?) -> T? {
  var bin = try @first_from(bin_of(size))
  loop {
    decreases 256 - bin

    if look_in(bin) is some(found) { return found }
    bin = try @first_from(bin + 1)
  }
}

inline fn FilledBins.first_from(self, from: Int) -> Int? {
  proved require 0 <= from <= bin_count
  claim if result is some(found) { from <= found < bin_count and @has(found) }
  claim every skipped in from..(result else 256) { not @has(skipped) }

  var word = from >> 6
  var bits = @words[word] & (u64.max_value() <<% (from & 63))
  while bits == 0 {
    invariant every bit in 0..64 {
      has_bit(bits, bit) == (word * 64 + bit >= from and @has(word * 64 + bit))
    }

    invariant every skipped in from..word * 64 { not @has(skipped) }

    word += 1
    if word >= @words.size { return none }
    bits = @words[word]
  }

  word * 64 + bits.trailing_zeros()
}

// What follows is only for proofs, and is never compiled.

internal spec fn FilledBins.has(self, bin: Int) -> Bool {
  0 <= bin < 256 and has_bit(@words[bin / 64], bin % 64)
}

// A larger gap is never in an earlier bin.
internal proof fn bins_are_in_order(smaller: u32, larger: u32) {
  require smaller <= larger
  claim bin_of(smaller) <= bin_of(larger)
}
