// Makes room in heaps that were filled with small blocks and then partly freed, and fails if a call
// takes a second.
import zoneheap { Move, Request, Zone, ZoneHeap }

const time_limit = 1s
const plain_zone = 2

fn check(is_true: Bool, what: Str) {
  if not is_true { panic("expected that {what}") }
}

// The benchmark's controller, whose fast zone has `part` bytes.
fn controller(part: Int) -> ZoneHeap {
  ZoneHeap.new(List.filled(16 * part, u8(0)), [
    Zone { start: 0, size: part, abilities: :fast, cycles: 1, reserve: part / 4 },
    Zone { start: part, size: 3 * part, abilities: :device, cycles: 4, reserve: part },
    Zone { start: 4 * part, size: 12 * part, cycles: 10 },
  ])
}

// Returns no moves for a refusal.
fn make_room_in_time(edit heap: ZoneHeap, request: Request, what: Str) -> List<Move> {
  start = Clock.monotonic()
  moves = heap.make_room(request) catch _ { [] }
  time = Clock.monotonic() - start
  if time > time_limit {
    Log.line("{what} took {time}")
    panic("expected that room is made in time")
  }

  moves
}

// Any block could gain by the one gap in fast memory, but none of them gets it.
fn time_one_fast_gap() {
  var heap = controller(128 << 10)
  blocks = List.filled_by(241_664, at => {
    heap.allocate(Request { size: 8, alignment: 8, is_movable: true, accesses: u32(at % 1000) })
  })

  slow = blocks.filter(block => heap.locate(block)?.zone == plain_zone)
  for at in 0..slow.size by 6 { _ = heap.free(slow[at]) }
  for block in blocks.filter(block => heap.locate(block)?.start == 0) { _ = heap.free(block) }

  request = Request { size: 180_000, required: :device }
  moves = make_room_in_time(edit heap, request, "a heap with one fast gap")
  check(moves.size == 6116 and moves.sum(it => it.saving) == -18_374_228, "the best group leaves")
  block = heap.allocate(request)
  check(heap.locate(block)?.start == 344_288, "the request takes its place")
}

fn main() { time_one_fast_gap() }
