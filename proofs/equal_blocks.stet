// Why a reserve holds all the equal blocks that it has room for. Think of it as a row of cells, one
// for each block. Any block that has a byte of the row is exactly in a cell, so while there are
// fewer blocks than cells, some cell is free. Nothing here is compiled.
part of zoneheap

spec data Cells { zone: Int, first: Int, stride: Int, size: Int }

spec fn ZoneHeap.cells_for(self, zone: Int, kept: Request) -> Cells {
  require 0 <= zone < @layout.memories.size, kept.size >= 1, kept.alignment >= 1

  Cells {
    zone,
    first: next_multiple(@layout.memories[zone].reserve_start, kept.alignment),
    stride: next_multiple(kept.size, kept.alignment),
    size: kept.size,
  }
}

spec fn Cells.has_one_at(self, start: Int) -> Bool {
  @stride >= 1 and start >= @first and (start - @first) % @stride == 0
}

// Whether a block is clear of the row, or is exactly in a cell.
spec fn Cells.admits(self, at: Location) -> Bool {
  at.zone != @zone or at.start + at.size <= @first or (at.size == @size and @has_one_at(at.start))
}

// What every call keeps true, until the zone is given a demanding block of another kind.
internal spec fn ZoneHeap.is_in_step(self, zone: Int, count: Int, kept: Request) -> Bool {
  @has_reserve_for(zone, count, kept) and every block: Block {
    if @locate(block) is some(at) { @cells_for(zone, kept).admits(at) }
  }
}

proof fn multiples_are_apart(a: Int, b: Int, step: Int) {
  require step >= 1, a >= 0, b >= 0, a % step == 0, b % step == 0
  claim a == b or a + step <= b or b + step <= a
}

proof fn cells_are_aligned(cells: Cells, alignment: Int, start: Int) {
  require alignment >= 1, cells.first >= 0, cells.has_one_at(start)
  require cells.first % alignment == 0, cells.stride % alignment == 0
  claim start % alignment == 0
  decreases start

  if start > cells.first { cells_are_aligned(cells, alignment, start - cells.stride) }
}

// A block that has a byte of the row is in a cell, and is demanding.
proof fn blocks_are_in_cells(heap: ZoneHeap, zone: Int, count: Int, kept: Request) {
  require heap.is_in_step(zone, count, kept)
  claim every slot in heap.layout.slots {
    cells = heap.cells_for(zone, kept)
    if slot.needs.size > 0
        and slot.start + slot.needs.size > cells.first
        and slot.start < heap.layout.memories[zone].end {
      slot.zone == zone
        and slot.needs.size == kept.size
        and cells.has_one_at(slot.start)
        and heap.is_demanding_for(zone, slot.needs.required)
    }
  }

  layout.blocks_have_handles(heap.layout)
}

// A block that `allocate` puts inside the reserve is in the first cell, or the one after a block's.
proof fn inside_is_in_a_cell(heap: ZoneHeap, zone: Int, count: Int, kept: Request, start: Int) {
  require heap.is_in_step(zone, count, kept), heap.may_place(kept, zone, start)
  require start >= heap.layout.memories[zone].reserve_start
  require start - kept.alignment < heap.layout.memories[zone].reserve_start
    or not heap.layout.is_free(start - kept.alignment, kept.alignment)
  claim heap.cells_for(zone, kept).has_one_at(start)

  cells = heap.cells_for(zone, kept)
  multiples_are_apart(cells.first, start, kept.alignment)
  blocks_are_in_cells(heap, zone, count, kept)
  prove every slot in heap.layout.slots {
    if start != cells.first
        and slot.needs.size > 0
        and start - kept.alignment < slot.start + slot.needs.size <= start {
      cells.has_one_at(start)
    }
  } by {
    multiples_are_apart(slot.start + cells.stride, start, kept.alignment)
  }
}

// A cell is free unless a demanding block starts there.
proof fn a_cell_is_free_or_held(heap: ZoneHeap, zone: Int, count: Int, kept: Request, start: Int) {
  require heap.is_in_step(zone, count, kept), heap.cells_for(zone, kept).has_one_at(start)
  require start + kept.size <= heap.layout.memories[zone].end
  claim heap.may_place(kept, zone, start) or any slot in heap.layout.slots {
    slot.start == start
      and slot.needs.size > 0
      and slot.zone == zone
      and heap.is_demanding_for(zone, slot.needs.required)
  }

  cells = heap.cells_for(zone, kept)

  // The first cell and the stride are aligned, so every cell is.
  cells_are_aligned(cells, kept.alignment, start)
  blocks_are_in_cells(heap, zone, count, kept)
  prove every slot in heap.layout.slots {
    if slot.needs.size > 0
        and slot.start < start + kept.size
        and start < slot.start + slot.needs.size {
      slot.start == start
    }
  }
}

// A block that's put across the reserve's start found the first cell taken, and so ends before it.
internal proof fn a_new_block_is_in_step(
  heap: ZoneHeap,
  zone: Int,
  count: Int,
  kept: Request,
  request: Request,
  at: Location,
) {
  require heap.is_in_step(zone, count, kept), at.size == request.size
  require heap.may_place(request, at.zone, at.start), heap.packs_reserve(request, at)
  require not heap.spoils(zone, kept, request, at)
  claim heap.cells_for(zone, kept).admits(at)

  cells = heap.cells_for(zone, kept)
  if at.zone == zone and at.start + at.size > cells.first {
    prove request.size == kept.size and request.alignment == kept.alignment
    if at.start >= heap.layout.memories[zone].reserve_start {
      inside_is_in_a_cell(heap, zone, count, kept, at.start)
    } else {
      a_cell_is_free_or_held(heap, zone, count, kept, cells.first)
      prove not heap.may_place(request, zone, cells.first)
    }
  }
}

// While the zone has fewer demanding blocks than cells, there's a place for one more.
internal proof fn some_cell_is_free(heap: ZoneHeap, zone: Int, count: Int, kept: Request) {
  require heap.is_in_step(zone, count, kept)
  claim heap.demanding_blocks(zone) >= count or any start: Int { heap.may_place(kept, zone, start) }

  if every start: Int { not heap.may_place(kept, zone, start) } {
    each_cell_has_a_block(heap, zone, count, kept, count)
  }
}

spec fn ZoneHeap.demanding_blocks_before(self, zone: Int, end: Int) -> Int {
  @layout.slots.count(
    slot => slot.start < end
      and slot.needs.size > 0
      and slot.zone == zone
      and @is_demanding_for(zone, slot.needs.required)
  )
}

proof fn each_cell_has_a_block(heap: ZoneHeap, zone: Int, count: Int, kept: Request, done: Int) {
  require heap.is_in_step(zone, count, kept), 0 <= done <= count
  require every start: Int { not heap.may_place(kept, zone, start) }
  decreases done
  claim heap.demanding_blocks_before(
    zone,
    heap.cells_for(zone, kept).first + done * heap.cells_for(zone, kept).stride,
  ) >= done

  if done > 0 {
    cells = heap.cells_for(zone, kept)
    start = cells.first + (done - 1) * cells.stride
    each_cell_has_a_block(heap, zone, count, kept, done - 1)
    mul_monotonic(done - 1, count - 1, cells.stride)
    a_cell_is_free_or_held(heap, zone, count, kept, start)

    // This cell's block wasn't counted with those of the cells before it.
    prove heap.demanding_blocks_before(zone, start)
      < heap.demanding_blocks_before(zone, cells.first + done * cells.stride)
  }
}
