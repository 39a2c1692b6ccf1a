fn index_with_reserve_at(reserve_start: u32) -> Gaps {
  Gaps.new(Memory {
    start: 0,
    reserve_start,
    end: 0xffff_ffff,
    cycles: 1,
    abilities: :fast,
    reserved_for: :fast,
  })
}

test "a gap is found in the parts of the zone that it touches" {
  var gaps = index_with_reserve_at(100), links = List.filled(3, Link {})
  gaps.add(edit links, 0, 10, 20)
  gaps.add(edit links, 1, 90, 110)
  gaps.add(edit links, 2, 120, 130)
  slots: List<u32> = [0, 1, 2]
  found = slots.filter(slot => gaps.find(links, :open_part, 10, it => it == slot) is not none)
  in_reserve = slots.filter(slot => gaps.find(links, :reserve, 10, it => it == slot) is not none)
  expect found == [0, 1] and in_reserve == [1, 2]

  gaps.remove(edit links, 1, 90, 110)
  expect gaps.find(links, each(Reach.all), 10, it => it == 1) is none
}

test "a gap that's behind smaller ones in its bin is still found" {
  sizes: List<u32> = [1024, 1100, 1030, 1040]
  var gaps = index_with_reserve_at(0), links = List.filled(4, Link {})
  for slot, size in sizes { gaps.add(edit links, u32(slot), 0, size) }
  expect gaps.find(links, :reserve, 1100, slot => sizes[slot] >= 1100) == 1
  expect gaps.find(links, :reserve, 1101, slot => sizes[slot] >= 1101) is none
}

type SmallSlot = u32 where it < 8

test "exactly the gaps that were added and not removed are found" (
  changes: List<(SmallSlot, u32)>,
) {
  var gaps = index_with_reserve_at(0), links = List.filled(8, Link {}), sizes = [u32(0); 8]
  for (changed, new_size) in changes {
    gaps.remove(edit links, changed, 0, sizes[changed])
    gaps.add(edit links, changed, 0, new_size)
    sizes[changed] = new_size
    for slot, size in sizes {
      found = gaps.find(links, :reserve, size_to_search(size, slot), it => it == slot)
      expect (found is not none) == (size > 0)
    }
  }
}

// A search starts at the gap's own bin for half of the slots, and at the first bin for the rest.
fn size_to_search(size: u32, slot: Int) -> u32 {
  if slot % 2 == 0 { size } else { 1 }
}
