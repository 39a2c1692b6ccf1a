// How a region is divided into zones, and who may use each zone's reserve.
import ./abilities { Abilities, abilities_of }

// Bookkeeping is kept small by storing an address in four bytes and a zone's number in one.
pub const max_region_size = 0xffff_ffff
pub const max_zones = 256

// One memory of the controller, as the caller describes it.
pub data Zone {
  // Where its first byte is in the region.
  start: Int,
  size: Int,
  abilities: Abilities = :plain,
  // What one access costs.
  cycles: u32,
  // How many bytes at its end are kept for demanding requests. They're in one piece, but a block
  // can count only on those from the first multiple of its alignment. So to be sure of room for
  // several equal blocks, start the reserve at a multiple of their alignment, and give each its
  // size rounded up to that. A demanding block of another size or alignment can spoil this.
  reserve: Int = 0,
}

// Why a description was rejected. Each number is a position in the list of zones.
pub type ZoneError =
  | region_too_large
  | no_zones
  | too_many_zones
  | empty(Int)
  | outside_region(Int)
  | overlap(Int, Int)
  | reserve_outside_zone(Int)
  | reserve_without_ability(Int)

ZoneError is Shown {
  fn text(self) -> Text {
    match self {
      :region_too_large => "a region can have at most {max_region_size} bytes"
      :no_zones => "a heap needs at least one zone"
      :too_many_zones => "a region can have at most {max_zones} zones"
      :empty(zone) => "zone {zone} needs a size of at least 1"
      :outside_region(zone) => "zone {zone} isn't inside the region"
      :overlap(first, second) => "zones {first} and {second} overlap"
      :reserve_outside_zone(zone) => "zone {zone} needs a reserve from 0 to its size"
      :reserve_without_ability(zone) => "zone {zone} has a reserve, but no ability to keep it for"
    }
  }
}

// A zone that has been checked. Its open part is start..reserve_start, and the rest is its reserve.
internal data Memory {
  start: u32,
  reserve_start: u32,
  end: u32,
  cycles: u32,
  abilities: Abilities,
  reserved_for: Abilities,
  // If it has both abilities, those of them that another zone has alone.
  alone_elsewhere: Abilities = :plain,
} where start <= reserve_start <= end

// Whether a request with these requirements is demanding enough to use the reserve.
internal fn Memory.opens_reserve_to(self, required: Abilities) -> Bool {
  required.shared_with(@reserved_for) != :plain
}

// Where the bytes that a request with these requirements may use end.
internal fn Memory.end_for(self, required: Abilities) -> u32 {
  if @opens_reserve_to(required) { @end } else { @reserve_start }
}

// Whether a block with these requirements may grow from the open part into the reserve. One that
// another zone suits exactly may not, since it could be here for no more than a preference.
internal fn Memory.lets_grow_into_reserve(self, required: Abilities) -> Bool {
  @opens_reserve_to(required)
    and not (required is :fast | :device and @alone_elsewhere.has_all(required))
}

// How many bytes have all of these abilities. The fewer there are, the scarcer those are.
internal fn supply_of(memories: [Memory], abilities: Abilities) -> Int {
  require memories.size <= max_zones
  claim never panics
  claim result >= 0

  memories.sum(it => if it.abilities.has_all(abilities) { Int(it.end - it.start) } else { 0 })
}

internal spec fn Memory.reserve_holds_any(self, start: Int, size: Int) -> Bool {
  max(start, @reserve_start) < min(start + size, @end)
}

internal spec fn Memory.matches(self, zone: Zone) -> Bool {
  @start == zone.start
    and @end == zone.start + zone.size
    and @end - @reserve_start == zone.reserve
    and @cycles == zone.cycles
    and @abilities == zone.abilities
}

// Whether a request is demanding for a zone, from the zones' abilities alone. It requires an
// ability that this zone has and another lacks, or, if there's no such ability, any that this zone
// has. This is what `opens_reserve_to` is proved against, so neither may be written with the other.
internal spec fn is_demanding(memories: [Memory], own: Abilities, required: Abilities) -> Bool {
  fast_is_scarce = own.is_fast and any other in memories { not other.abilities.is_fast }
  device_is_scarce = own.is_device and any other in memories { not other.abilities.is_device }
  if fast_is_scarce or device_is_scarce {
    (fast_is_scarce and required.is_fast) or (device_is_scarce and required.is_device)
  } else {
    (own.is_fast and required.is_fast) or (own.is_device and required.is_device)
  }
}

internal spec fn open_only_to_demanding(memories: [Memory]) -> Bool {
  every memory in memories {
    every required: Abilities {
      memory.opens_reserve_to(required) == is_demanding(memories, memory.abilities, required)
    }
  }
}

// Whether a zone has both abilities, a block requires only one, and another zone has just that one.
internal spec fn is_suited_elsewhere(
  memories: [Memory],
  own: Abilities,
  required: Abilities,
) -> Bool {
  own == :fast_and_device
    and required.is_fast != required.is_device
    and any other in memories { other.abilities == required }
}

internal spec fn stop_blocks_suited_elsewhere(memories: [Memory]) -> Bool {
  every memory in memories {
    every required: Abilities {
      memory.lets_grow_into_reserve(required)
        == (memory.opens_reserve_to(required)
          and not is_suited_elsewhere(memories, memory.abilities, required))
    }
  }
}

internal spec fn are_apart(memories: [Memory]) -> Bool {
  every i, a in memories {
    every j, b in memories { i == j or a.end <= b.start or b.end <= a.start }
  }
}

internal spec fn is_valid_description(zones: [Zone], region_size: Int) -> Bool {
  region_size < 1 << 32
    and 1 <= zones.size <= 256
    and (every zone in zones {
      zone.start >= 0
        and zone.size >= 1
        and zone.start + zone.size <= region_size
        and 0 <= zone.reserve <= zone.size
        and (zone.reserve == 0 or zone.abilities != :plain)
    })
    and every j, b in zones {
      every i in 0..j {
        zones[i].start + zones[i].size <= b.start or b.start + b.size <= zones[i].start
      }
    }
}

internal fn check_zones(zones: [Zone], region_size: Size) -> List<Memory> fails ZoneError {
  claim succeeds == is_valid_description(zones, region_size)
  claim if succeeds {
    1 <= result.size <= max_zones and are_apart(result) and open_only_to_demanding(result)
  }

  claim if succeeds { stop_blocks_suited_elsewhere(result) }
  claim if succeeds {
    result.size == zones.size and every index, memory in result {
      memory.matches(zones[index]) and memory.end <= region_size
    }
  }

  if region_size > max_region_size { fail :region_too_large }
  if zones.is_empty() { fail :no_zones }
  if zones.size > max_zones { fail :too_many_zones }

  var everywhere = Abilities.fast_and_device
  for zone in zones { everywhere = everywhere.shared_with(zone.abilities) }

  prove everywhere.is_fast == every zone in zones { zone.abilities.is_fast }
  prove everywhere.is_device == every zone in zones { zone.abilities.is_device }

  alone = abilities_of(
    zones.any(zone => zone.abilities == :fast),
    zones.any(zone => zone.abilities == :device),
  )

  var memories = List<Memory>()
  for index, zone in zones {
    if zone.size < 1 { fail :empty(index) }
    if not 0 <= zone.start <= region_size - zone.size { fail :outside_region(index) }
    if not 0 <= zone.reserve <= zone.size { fail :reserve_outside_zone(index) }

    // No request could ever use such a reserve.
    if zone.reserve > 0 and zone.abilities == :plain { fail :reserve_without_ability(index) }

    end = zone.start + zone.size
    if memories.find_where(other => other.start < end and zone.start < other.end) is some(other) {
      fail :overlap(other, index)
    }

    // A request that requires only what every zone has could go anywhere.
    scarce = zone.abilities.without(everywhere)
    memories.push(Memory {
      start: u32(zone.start),
      reserve_start: u32(end - zone.reserve),
      end: u32(end),
      cycles: zone.cycles,
      abilities: zone.abilities,
      reserved_for: if scarce == :plain { zone.abilities } else { scarce },
      alone_elsewhere: if zone.abilities == :fast_and_device { alone } else { :plain },
    })
  }

  memories
}
