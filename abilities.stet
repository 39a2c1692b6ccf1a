// What a zone's memory can do, or what a request asks of it. The `device` ability means that a
// device such as a camera can reach the memory.
pub table Abilities | is_fast: Bool | is_device: Bool | words: Str {
  plain             | false         | false           | "plain"
  fast              | true          | false           | "fast"
  device            | false         | true            | "device-reachable"
  fast_and_device   | true          | true            | "fast and device-reachable"
}

internal table abilities_of(is_fast: Bool, is_device: Bool) -> Abilities {
  false | false => :plain
  true  | false => :fast
  false | true  => :device
  true  | true  => :fast_and_device
}

// Whether these include every one of the wanted abilities.
pub fn Abilities.has_all(self, wanted: Abilities) -> Bool {
  claim result == ((@is_fast or not wanted.is_fast) and (@is_device or not wanted.is_device))

  wanted.without(self) == :plain
}

internal fn Abilities.count(self) -> Int { Int(@is_fast) + Int(@is_device) }

internal fn Abilities.plus(self, other: Abilities) -> Abilities {
  abilities_of(@is_fast or other.is_fast, @is_device or other.is_device)
}

internal fn Abilities.shared_with(self, other: Abilities) -> Abilities {
  abilities_of(@is_fast and other.is_fast, @is_device and other.is_device)
}

internal fn Abilities.without(self, other: Abilities) -> Abilities {
  abilities_of(@is_fast and not other.is_fast, @is_device and not other.is_device)
}

// How many of the wanted abilities aren't among these.
internal spec fn Abilities.lacks(self, wanted: Abilities) -> Int {
  Int(wanted.is_fast and not @is_fast) + Int(wanted.is_device and not @is_device)
}
