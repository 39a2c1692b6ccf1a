fn zone_at(start: Int, size: Int, abilities: Abilities = :fast, reserve: Int = 0) -> Zone {
  Zone { start, size, abilities, cycles: 1, reserve }
}

test "zones may come in any order, touch, and leave parts of the region out" {
  memories = check_zones([zone_at(60, 40, reserve: 15), zone_at(10, 50)], 100)
  expect memories.map(it => (it.start, it.reserve_start, it.end)) == [(60, 85, 100), (10, 60, 60)]
}

test "a zone has to be inside the region" {
  expect check_zones([zone_at(0, each(0, -1, Int.min_value()))], 100) fails :empty(0)
  expect check_zones([zone_at(each(-1, 91, Int.max_value()), 10)], 100) fails :outside_region(0)
  expect check_zones([zone_at(1, Int.max_value())], 100) fails :outside_region(0)
}

test "zones can't share a byte" {
  last = each(zone_at(29, 5), zone_at(15, 6), zone_at(22, 2), zone_at(15, 30))
  expect check_zones([zone_at(0, 10), zone_at(20, 10), last], 100) fails :overlap(1, 2)
}

test "a reserve has to fit its zone, and be of use to someone" {
  expect check_zones([zone_at(0, 10, reserve: 10)], 100) succeeds
  expect check_zones([zone_at(0, 10, reserve: each(-1, 11))], 100) fails :reserve_outside_zone(0)
  expect check_zones([zone_at(0, 10, :plain, 1)], 100) fails :reserve_without_ability(0)
}

test "the region and the number of zones are limited" {
  expect check_zones([zone_at(0, max_region_size)], max_region_size) succeeds
  expect check_zones([], max_region_size + 1) fails :region_too_large
  expect check_zones([], 300) fails :no_zones
  expect check_zones(List.filled_by(256, at => zone_at(at, 1)), 300) succeeds
  expect check_zones(List.filled_by(257, at => zone_at(at, 1)), 300) fails :too_many_zones
}

fn demanding(memory: Memory) -> List<Abilities> {
  Abilities.all.filter(required => memory.opens_reserve_to(required))
}

test "a reserve isn't for an ability that every zone has" {
  memories = check_zones([zone_at(0, 10, :fast_and_device), zone_at(10, 10, :device)], 20)
  expect demanding(memories[0]) == [:fast, :fast_and_device]
}

test "a reserve is for each of its zone's scarce abilities" {
  memories = check_zones([zone_at(0, 10, :fast_and_device), zone_at(10, 10, :plain)], 20)
  expect demanding(memories[0]) == [:fast, :device, :fast_and_device]
}

test "a zone with nothing scarce keeps its reserve for what it has" {
  expect demanding(check_zones([zone_at(0, 10, :device)], 10)[0]) == [:device, :fast_and_device]
}
