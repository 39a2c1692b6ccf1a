type Small = u32 where it <= 40
type Bits = u8 where it <= 5

test "a block takes no fewer and no more of a gap's units than it's said to" (
  sizes: (Small, Small),
  bits: (Bits, Bits),
) {
  unit = Unit { size: 1 + sizes.0, alignment_bits: bits.0 }
  needs = Needs { size: 1 + sizes.1, alignment_bits: bits.1 }
  for start in u32(0)..32 {
    at = u32(aligned(start, needs.alignment_bits))
    for end in at + needs.size..at + needs.size + 70 {
      left = unit.count_between(start, at) + unit.count_between(at + needs.size, end)
      taken = unit.count_between(start, end) - left
      expect unit.least_taken_by(needs) <= taken <= unit.most_taken_by(needs)
    }
  }
}

fn Unit.count_between(self, start: u32, end: u32) -> Int {
  @count_in(end - aligned(start, @alignment_bits))
}

test "a few odd blocks don't change the unit" {
  usual = List.filled(3, Needs { size: 8, alignment_bits: 4 })
  odd = Needs { size: 1, alignment_bits: each(0, 6) }
  expect Unit.suiting([odd] + usual + [odd]) == Unit { size: 8, alignment_bits: 4 }
}
