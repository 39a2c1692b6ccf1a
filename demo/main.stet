// A robotics club's controller, through one match and the break after it.
import zoneheap { Block, Request, Zone, ZoneHeap }

const zone_names: List<Text> = ["fast", "camera", "slow"]

// Requests a block, and says where it went or why it was refused.
fn ask(edit heap: ZoneHeap, name: Str, request: Request) -> Block? {
  block = heap.allocate(request) catch refusal {
    Console.print("{name}: {refusal}")
    return none
  }

  at = try heap.locate(block)
  Console.print("{name}: {at.size} bytes of {zone_names[at.zone]} memory, at {at.start}")
  block
}

fn main() {
  var heap = ZoneHeap.new(List.filled(65_536, u8(0)), [
    Zone { start: 0, size: 2048, abilities: :fast, cycles: 1, reserve: 1024 },
    Zone { start: 2048, size: 14_336, abilities: :device, cycles: 4, reserve: 9600 },
    Zone { start: 16_384, size: 49_152, cycles: 12 },
  ])

  // The filter would like fast memory, but only the motor loop may use its reserve.
  _ = ask(edit heap, "filter", Request { size: 1500, preferred: :fast, accesses: 300 })
  _ = ask(edit heap, "motor loop", Request { size: 400, required: :fast, accesses: 50_000 })
  route = ask(edit heap, "route", Request { size: 512, accesses: 20, is_movable: true }) else return
  frame = Request { size: 9600, required: :device, accesses: 2400, alignment: 64 }
  _ = ask(edit heap, "frame", frame)
  _ = ask(edit heap, "second frame", frame)
  _ = ask(edit heap, "edge finder", Request { size: 256, required: :fast_and_device })
  if edit heap.bytes(route) is some(bytes) { bytes[..11].copy_from("left, right") }

  // The match showed that the route is far busier than the club had guessed.
  _ = heap.set_accesses(route, 8000)
  Console.print("a match takes {heap.estimated_cost()} cycles")
  for move in heap.promote() {
    Console.print("promoted {move.to.size} bytes to {zone_names[move.to.zone]} memory")
  }

  Console.print("a match takes {heap.estimated_cost()} cycles")
  if heap.bytes(route) is some(bytes) {
    Console.print("the route is still {bytes[..11].utf8_lossy()}")
  }
}
