// A plain version of the heap's rules, which keeps only a list of blocks and works out the rest
// from it. It doesn't choose among a zone's gaps, but judges the one that the heap chose.
import zoneheap { Abilities, Block, FreeBytes, Location, Move, Reason, Request, Zone }

pub data Held { block: Block, request: Request, at: Location, contents: List<u8> }
pub data Model { zones: List<Zone>, held: List<Held> = [] }

fn names(abilities: Abilities) -> List<Str> {
  match abilities {
    :plain => []
    :fast => ["fast"]
    :device => ["device"]
    :fast_and_device => ["fast", "device"]
  }
}

fn has_all(zone: Zone, wanted: [Str]) -> Bool { wanted.all(it => names(zone.abilities).has(it)) }

pub fn open_end(zone: Zone) -> Int { zone.start + zone.size - zone.reserve }

fn Model.is_demanding(self, zone: Zone, request: Request) -> Bool {
  own = names(zone.abilities)
  scarce = own.filter(name => @zones.any(other => not has_all(other, [name])))
  names(request.required)
    .any(name => if scarce.is_empty() { own.has(name) } else { scarce.has(name) })
}

fn Model.usable_end(self, zone: Zone, request: Request) -> Int {
  if @is_demanding(zone, request) { zone.start + zone.size } else { open_end(zone) }
}

pub fn Model.fits_at(self, request: Request, start: Int, end: Int) -> Bool {
  start % request.alignment == 0
    and start + request.size <= end
    and @count_free(start, start + request.size) == request.size
}

// A block that fits somewhere also fits at the first aligned address of the same gap.
pub fn Model.has_room(self, zone: Zone, request: Request, end: Int) -> Bool {
  inside = @held.filter_map(held => if zone.start <= held.at.start < end { held.at } else { none })
  var gap_start = zone.start
  for at in inside.sorted_by(at => at.start) {
    if gap_start.round_up(request.alignment) + request.size <= at.start { return true }
    gap_start = at.start + at.size
  }

  gap_start.round_up(request.alignment) + request.size <= end
}

// Where a request that no open part holds may start in this zone. That's the first multiple of its
// alignment in any free stretch of the reserve that holds it, or else the soonest that it fits.
pub fn Model.reserve_starts(self, zone: Zone, request: Request) -> List<Int> {
  inside = @starts_between(open_end(zone), zone.start + zone.size, request)
  if not inside.is_empty() { return inside }
  copy @starts_between(zone.start, zone.start + zone.size, request).sorted().first_items(1)
}

// The first aligned address of each free stretch of these bytes that holds the request.
fn Model.starts_between(self, start: Int, end: Int, request: Request) -> List<Int> {
  block_ends = @held.map(held => held.at.start + held.at.size).filter(it => start < it < end)
  (block_ends + [start])
    .map(it => it.round_up(request.alignment))
    .filter(it => @fits_at(request, it, end))
}

fn Model.count_free(self, start: Int, end: Int) -> Int {
  taken =
    @held.sum(held => max(0, min(end, held.at.start + held.at.size) - max(start, held.at.start)))
  end - start - taken
}

fn Model.supply(self, abilities: [Str]) -> Int {
  @zones.filter(zone => has_all(zone, abilities)).sum(zone => zone.size)
}

fn Model.best_zone(self, zones: [Zone], wanted: [Str]) -> Int? {
  best = try zones.min_by(zone => {
    lacking = ["fast", "device"].count(name => wanted.has(name) and not has_all(zone, [name]))
    wasted = names(zone.abilities).filter(name => not wanted.has(name))
    (lacking, -@supply(wasted), zone.cycles)
  })

  @zones.find(best)
}

// The zone that a request should get, and the address that it has to end by.
pub fn Model.choose(self, request: Request) -> (Int, Int)? {
  required = names(request.required)
  able = @zones.filter(zone => has_all(zone, required))
  open = able.filter(zone => @has_room(zone, request, open_end(zone)))
  if @best_zone(open, required + names(request.preferred)) is some(zone) {
    return (zone, open_end(@zones[zone]))
  }

  reserves = able.filter(zone => @has_room(zone, request, @usable_end(zone, request)))
  zone = try @best_zone(reserves, required)
  (zone, @zones[zone].start + @zones[zone].size)
}

// Why a request that has no zone should be refused.
pub fn Model.reason(self, request: Request) -> Reason {
  able = @zones.filter(zone => has_all(zone, names(request.required)))
  if able.is_empty() {
    absent = names(request.required).filter(name => not @zones.any(zone => has_all(zone, [name])))
    return :no_zone_has(
      Abilities.all.first_where(it => it != :plain and names(it) == absent) else request.required
    )
  }

  for index, zone in @zones {
    if able.has(zone) and @has_room(zone, request, zone.start + zone.size) {
      return :reserved(index)
    }
  }

  usable = able.map(zone => @usable_end(zone, request) - zone.start).max() else 0
  if request.size > usable { return :too_large(usable) }

  empty = Model { zones: @zones }
  if empty.choose(request) is none { return :misaligned }

  unaligned = Request { ..request, alignment: 1 }
  if able.any(zone => @has_room(zone, unaligned, @usable_end(zone, request))) { return :misaligned }

  free = able.map(zone => @count_free(zone.start, @usable_end(zone, request))).max() else 0
  if free >= request.size { :fragmented(free) } else { :full(free) }
}

// The largest size that a block could have where it is, without the bytes of another block, another
// zone or a reserve that's kept for others.
pub fn Model.largest_size(self, held: Held) -> Int {
  zone = @zones[held.at.zone]
  is_stopped = names(zone.abilities).size == 2
    and names(held.request.required).size == 1
    and @zones.any(other => other.abilities == held.request.required)
    and held.at.start + held.at.size <= open_end(zone)
  end = if is_stopped { open_end(zone) } else { @usable_end(zone, held.request) }
  next = @held.map(other => other.at.start).filter(start => held.at.start < start < end).min()
  (next else end) - held.at.start
}

// The zone that a block should get if it's pushed out of its own.
pub fn Model.destination(self, held: Held) -> Int? {
  request = held.request
  others =
    @zones.filter(zone => zone != @zones[held.at.zone] and has_all(zone, names(request.required)))
  open = others.filter(zone => @has_room(zone, request, open_end(zone)))
  @best_zone(open, names(request.required) + names(request.preferred))
}

pub fn Model.keeps_preferences(self, held: Held, to: Zone) -> Bool {
  has_all(to, names(held.request.preferred).filter(name => has_all(@zones[held.at.zone], [name])))
}

// The cycles that a promotion saves after its copy, or 0 if the block may not go to that zone.
pub fn Model.saving(self, held: Held, to: Zone) -> Int {
  may_go = held.request.is_movable
    and has_all(to, names(held.request.required))
    and @keeps_preferences(held, to)
  if may_go { @net_saving(held, to) } else { 0 }
}

pub fn Model.net_saving(self, held: Held, to: Zone) -> Int {
  from = @zones[held.at.zone]
  before = Int(held.request.accesses) * from.cycles
  after = Int(held.request.accesses) * to.cycles
  words = held.request.size.round_up(4) / 4
  before - after - words * from.cycles - words * to.cycles
}

pub fn Model.may_move_to(self, held: Held, to: Location) -> Bool {
  zone = @zones[to.zone]
  held.request.is_movable
    and has_all(zone, names(held.request.required))
    and to.start >= zone.start
    and @fits_at(held.request, to.start, open_end(zone))
}

pub fn Model.could_promote(self, held: Held) -> Bool {
  @zones.any(zone => @saving(held, zone) > 0 and @has_room(zone, held.request, open_end(zone)))
}

// Whether another move should have come before this one: to a cheaper zone, or to the same zone
// with a larger saving for each byte.
pub fn Model.has_better_move(self, move: Move) -> Bool {
  cycles = @zones[move.to.zone].cycles
  any index, zone in @zones {
    (zone.cycles < cycles or index == move.to.zone) and @held.any(held => {
      saving = @saving(held, zone)
      to_beat = if index == move.to.zone { move.saving * held.at.size } else { 0 }
      i128(saving) * move.to.size > to_beat and @has_room(zone, held.request, open_end(zone))
    })
  }
}

// Whether the block could have saved as much in memory that's less scarce than this zone's.
pub fn Model.wastes_scarce_memory(self, held: Held, to: Zone) -> Bool {
  @zones.any(
    zone => @saving(held, zone) >= @saving(held, to)
      and @supply(names(zone.abilities)) > @supply(names(to.abilities))
      and @has_room(zone, held.request, open_end(zone))
  )
}

pub fn Model.cost(self) -> Int {
  @held.sum(held => Int(held.request.accesses) * @zones[held.at.zone].cycles)
}

pub fn Model.free_bytes(self) -> List<FreeBytes> {
  @zones.map(zone => FreeBytes {
    open: @count_free(zone.start, open_end(zone)),
    reserved: @count_free(open_end(zone), zone.start + zone.size),
  })
}
