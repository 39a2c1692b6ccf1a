// Remembers which blocks a zone's open part has had no room for. A search that fails may try every
// gap, so it isn't repeated for a block that's at least as large.
import ./layout { Needs }

// For each alignment, the smallest size that has missed. It's true only while no room is added.
internal type Misses { smallest: [Int; 63] }

internal fn Misses.new() -> Misses { Misses { smallest: [Int.max_value(); 63] } }

internal fn Misses.rules_out(self, needs: Needs) -> Bool {
  needs.size >= @smallest[needs.alignment_bits]
}

// Notes that a block which wasn't ruled out has found no room.
internal fn Misses.add(edit self, needs: Needs) { @smallest[needs.alignment_bits] = needs.size }
