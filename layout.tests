import bytes

// One zone of 100 bytes, whose last 20 are its reserve.
fn small_layout() -> Layout {
  Layout.new([
    Memory {
      start: 3,
      reserve_start: 83,
      end: 103,
      cycles: 1,
      abilities: :fast,
      reserved_for: :fast,
    },
  ])
}

fn Layout.place(
  edit self,
  size: u32,
  reach: Reach = :open_part,
  bits: AlignmentBits = 0,
) -> Block? {
  needs = Needs { size, required: :fast, alignment_bits: bits }
  @add(try @find(0, reach, needs), needs)
}

fn Layout.start_of(self, block: Block?) -> u32? { @slot_of(try block)?.start }

test "freed neighbors merge into one gap, in whatever order they're freed" {
  var layout = small_layout()
  blocks = List.filled_by(3, _ => layout.place(25) else panic("there's room"))
  for index in each([0, 1, 2], [0, 2, 1], [1, 0, 2], [1, 2, 0], [2, 0, 1], [2, 1, 0]) {
    expect layout.place(80) is none
    expect layout.remove(blocks[index])
  }

  whole = layout.place(80)
  expect layout.start_of(whole) == 3
}

test "the bytes that alignment skips stay free" {
  var layout = small_layout()
  aligned_block = layout.place(8, bits: 4)
  filler = layout.place(13)
  expect layout.start_of(aligned_block) == 16 and layout.start_of(filler) == 3
  expect layout.place(1, bits: each(7, 62)) is none
}

test "a block may lie across the start of the reserve" {
  var layout = small_layout()
  expect layout.place(81) is none
  block = layout.place(85, :reserve) else panic("there's room")
  expect layout.free_bytes == [FreeBytes { open: 0, reserved: 15 }]
  expect layout.remove(block)
  expect layout.free_bytes == [FreeBytes { open: 80, reserved: 20 }]
}

test "a freed block isn't mistaken for the one that takes its slot" {
  var layout = small_layout()
  first = layout.place(10) else panic("there's room")
  expect layout.remove(first)
  second = layout.place(10) else panic("there's room")
  expect second.slot == first.slot
  expect layout.slot_of(first) is none and not layout.remove(first)
  expect layout.start_of(second) == 3
}

// No generated test would get this far, so it starts just short of the limit.
test "a slot is retired before its generation can wrap around" {
  var layout = small_layout()
  first = layout.place(10) else panic("there's room")
  layout.slots[first.slot].generation = last_generation - 1
  expect layout.remove(Block { slot: first.slot, generation: last_generation - 1 })
  expect layout.place(10)?.slot == first.slot + 1
}

test "a block can end at the last address" {
  end: u32 = 0xffff_ffff
  var layout = Layout.new([
    Memory { start: 0, reserve_start: end, end, cycles: 1, abilities: :fast, reserved_for: :fast },
  ])

  first = layout.place(end - 1) else panic("there's room")
  expect layout.place(1, bits: 2) is none
  last = layout.place(1)
  expect layout.start_of(last) == end - 1 and layout.remove(first)
}

test "a zone's blocks are listed by address, whichever slots they have" {
  var layout = small_layout()
  expect layout.blocks_in(0).is_empty()
  last = layout.place(8, bits: 4) else panic("there's room")
  first = layout.place(13) else panic("there's room")
  expect layout.blocks_in(0).map(id => layout.block_at(id)) == [first, last]
}

// Its gaps of 17, 16 and 16 bytes, at 3, 21 and 38, share a list. The last is tried first.
fn layout_with_gaps() -> Layout {
  var layout = small_layout()
  blocks = [17, 1, 16, 1, 16, 26].map(size => layout.place(u32(size)) else panic("there's room"))
  for index in [0, 2, 4] { expect layout.remove(blocks[index]) }
  layout
}

test "a free place is found in whichever gap holds it, whichever is tried first" {
  var layout = layout_with_gaps()
  start = u32(each(3, 10, 21, 44))
  needs = Needs { size: 10 }
  block = layout.add(layout.spot_at(0, start, needs, u32(each(0..8))), needs)
  expect layout.start_of(block) == start
}

// `memory_size` rounds up to whole pages, so it's shared out among many items.
fn item_size<T: Owned + Copy>(item: T) -> Int? {
  (try bytes.memory_size(List.filled(10_000, item))) / 10_000
}

test "the sizes that bookkeeping is counted with are the real ones" {
  expect item_size((Slot {}, Link {}, Link {})) == bytes_per_slot

  // A zone's records are measured with four heads in each list of bins.
  memory = Memory { ..small_layout().memories[0], reserve_start: 6, end: 9 }
  gaps = Gaps.new(memory)
  expect item_size((memory, FreeBytes { open: 0, reserved: 0 }, gaps))
    == bytes_per_zone + gaps.table_bytes()
}
