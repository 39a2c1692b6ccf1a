// The heap that the benchmark times. The scripts in test/ use it too.
import zoneheap { Zone, ZoneHeap }

// A sixteenth of the region is fast, and three sixteenths can be reached by the camera.
pub fn controller(size: Size) -> ZoneHeap {
  part = size / 16
  ZoneHeap.new(List.filled(size, u8(0)), [
    Zone { start: 0, size: part, abilities: :fast, cycles: 1, reserve: part / 4 },
    Zone { start: part, size: 3 * part, abilities: :device, cycles: 4, reserve: part },
    Zone { start: 4 * part, size: 12 * part, cycles: 10 },
  ])
}
