// Runs the same steps on the heap and on the plain model, and compares them after each one.
import random
import zoneheap { Abilities, Block, Move, Refusal, Request, Zone, ZoneHeap }
import ./model { Held, Model, open_end }

// The most zones that a run has, and the most bytes in one.
table Scale | zones: Int | zone_size: Int {
  // Small enough that blocks often touch, and zones fill up.
  small     | 4          | 200
  // Gaps of different sizes share a bin.
  medium    | 4          | 20_000
  // Many zones have the same abilities and cycles.
  wide      | 256        | 300
  // Addresses, gaps and alignments use all 32 bits.
  huge      | 3          | 1_400_000_000
}

// Only this many bytes at the end of a block are filled in, so a huge one takes no real memory.
const filled_size = 256

// For the same reason, a block that's larger than this is never movable.
const largest_movable = 1 << 20

data Run { scale: Scale, heap: ZoneHeap, model: Model, freed: List<Block> = [], rng: random.Rng }

fn any_abilities(edit rng: random.Rng) -> Abilities { Abilities.all[rng.below(4)] }

// Makes zones in any order, with a few unused bytes between some of them.
fn start_run(scale: Scale, seed: Int) -> Run {
  var rng = random.new(seed), zones = List<Zone>(), end = 0
  for _ in 0..1 + rng.below(scale.zones) {
    abilities = any_abilities(edit rng)
    size = 1 + rng.below(scale.zone_size)
    reserve = if abilities == :plain {
      0
    } else {
      [0, size, size / 4, rng.below(size)][rng.below(4)]
    }

    start = end + rng.below(3)
    zones.push(Zone { start, size, abilities, cycles: u32(rng.below(8)), reserve })
    end = start + size
  }

  rng.shuffle(edit zones)
  heap = ZoneHeap.new(List.filled(end, u8(0)), zones)
  Run { scale, heap, model: Model { zones }, rng }
}

fn Run.any_request(edit self) -> Request {
  most = @scale.zone_size
  bits = most.bit_width()
  largest = [4, most / 10, most / 5, most + most / 10, 1 << @rng.below(bits)][@rng.below(5)]
  size = 1 + @rng.below(largest)
  Request {
    size,
    required: if @rng.below(2) == 0 { :plain } else { any_abilities(edit @rng) },
    preferred: if @rng.below(2) == 0 { :plain } else { any_abilities(edit @rng) },
    accesses: u32(@rng.below(max(60, min(size, largest_movable)))),
    is_movable: @rng.below(4) > 0 and size <= largest_movable,
    alignment: [1, 1, 1, 2, 8, 64, 1 << @rng.below(bits + 3), 1 << @rng.below(63)][@rng.below(8)],
  }
}

fn Run.allocate(edit self, request: Request) {
  (zone, end) = @model.choose(request) else {
    reason = @model.reason(request)
    _ = @heap.allocate(request) catch e {
      expect e == Refusal { request, reason }
      return
    }

    panic("{request} should have been refused")
  }

  block = @heap.allocate(request)
  at = @heap.locate(block) else panic("a new block has a place")
  expect at.zone == zone and at.size == request.size
  expect at.start >= @model.zones[zone].start and @model.fits_at(request, at.start, end)

  if at.start + at.size > open_end(@model.zones[zone]) {
    expect @model.reserve_starts(@model.zones[zone], request).has(at.start)
  }

  contents = @fill(block, request.size)
  @model.held.push(Held { block, request, at, contents })
}

// Writes random bytes up to this position in a block, and returns them.
fn Run.fill(edit self, block: Block, end: Int) -> List<u8> {
  contents = List.filled_by(min(end, filled_size), _ => u8(@rng.below(256)))
  if edit @heap.bytes(block) is some(bytes) { bytes[end - contents.size..end].copy_from(contents) }
  contents
}

fn Run.resize(edit self) {
  if @model.held.is_empty() { return }
  index = @rng.below(@model.held.size)
  held = copy @model.held[index]
  (block, was, largest) = (held.block, held.at.size, @model.largest_size(held))
  expect @heap.resize(block, -@rng.below(2)) fails :bad_size
  expect @heap.resize(block, largest + 1) fails :no_room(largest)

  most = if held.request.is_movable { min(largest, largest_movable) } else { largest }
  size = [1, was, most, 1 + @rng.below(was), 1 + @rng.below(most)][@rng.below(5)]
  kept = if size < was { @fill(block, size) } else { held.contents }
  @heap.resize(block, size)
  expect @heap.bytes(block)?.first_items(was).last_items(filled_size) == kept

  contents = @fill(block, size)
  edit resized = @model.held[index]
  resized.request.size = size
  resized.at.size = size
  resized.contents = contents
}

fn Run.free(edit self) {
  if @model.held.is_empty() { return }
  held = @model.held.swap_remove(@rng.below(@model.held.size))
  expect @heap.free(held.block)
  @freed.push(held.block)
}

fn Run.use_stale_handle(edit self) {
  block = @rng.choice(@freed) else return
  expect @heap.bytes(block) is none and @heap.locate(block) is none
  expect not @heap.free(block) and not @heap.set_accesses(block, 1)
  expect @heap.resize(block, @rng.below(2)) fails :freed
}

fn Run.change_use(edit self) {
  if @model.held.is_empty() { return }
  edit held = @model.held[@rng.below(@model.held.size)]
  held.request.accesses = u32(@rng.below(200))
  expect @heap.set_accesses(held.block, held.request.accesses)
}

fn Run.position_of(self, block: Block) -> Int {
  @model.held.find_where(it => it.block == block) else panic("only blocks move")
}

// Checks that a move is allowed and truly told, and makes it. Returns the block as it was.
fn Run.follow(edit self, move: Move) -> Held {
  index = @position_of(move.block)
  held = copy @model.held[index]
  expect move.from == held.at and move.to.size == held.at.size and move.to.zone != held.at.zone
  expect move.saving == @model.net_saving(held, @model.zones[move.to.zone])
  expect @model.may_move_to(held, move.to)
  @model.held[index].at = move.to
  held
}

fn Run.promote(edit self) {
  moves = @heap.promote()
  for move in moves {
    (held, to) = (@model.held[@position_of(move.block)], @model.zones[move.to.zone])
    expect move.saving > 0 and move.saving == @model.saving(held, to)
    expect not @model.has_better_move(move) and not @model.wastes_scarce_memory(held, to)
    expect moves.count(other => other.block == move.block) == 1
    _ = @follow(move)
  }

  expect not @model.held.any(held => @model.could_promote(held))
}

fn Run.rebalance(edit self) {
  moves = @heap.rebalance()
  for move in moves {
    held = @follow(move)
    expect @model.keeps_preferences(held, @model.zones[move.to.zone])
  }

  expect moves.is_empty() or moves.sum(move => move.saving) > 0
  expect not @model.held.any(held => @model.could_promote(held))
  expect @heap.rebalance().is_empty()
}

fn Run.make_room(edit self, request: Request) {
  had_room = @model.choose(request) is not none
  moves = @heap.make_room(request) catch e {
    expect not had_room and e == Refusal { request, reason: @model.reason(request) }
    return
  }

  expect moves.is_empty() == had_room
  for move in moves {
    expect @model.held.any(
      held => held.block == move.block and @model.destination(held) == move.to.zone
    )
    _ = @follow(move)
  }

  expect @model.choose(request) is not none
  @allocate(request)
}

fn run_steps(scale: Scale, seed: Int, steps: Int) -> Model {
  var run = start_run(scale, seed)
  for _ in 0..steps {
    request = run.any_request()
    match run.rng.below(22) {
      0..=7 => run.allocate(request)
      8..=12 => run.free()
      13 => run.use_stale_handle()
      14 => run.change_use()
      15 => run.promote()
      16 => run.rebalance()
      17..=19 => run.resize()
      else => run.make_room(request)
    }

    expect run.heap.free_bytes() == run.model.free_bytes()
    expect run.heap.estimated_cost() == run.model.cost()
    for held in run.model.held {
      expect run.heap.locate(held.block) == held.at
      bytes = run.heap.bytes(held.block) else panic("a block has bytes")
      expect bytes.size == held.request.size and bytes.last_items(filled_size) == held.contents
    }
  }

  run.model
}

test "the heap agrees with the model on any zones" (seed: Int) { _ = run_steps(:small, seed, 210) }

test "the heap agrees with the model on larger zones and alignments" (seed: Int) {
  set_time_limit(120s)
  _ = run_steps(each(:medium, :huge), seed, 210)
}

test "the heap agrees with the model on many zones" {
  set_time_limit(120s)
  _ = run_steps(:wide, each(0..4), 420)
}

test "the heap still agrees with the model after long use" {
  set_time_limit(120s)
  _ = run_steps(each(:small, :medium), each(0..8), 4200)
}

test "the model finds room just when trying every address does" (seed: Int) {
  model = run_steps(:small, seed, 47)
  var rng = random.new(seed)
  for zone in model.zones {
    for _ in 0..20 {
      request = Request { size: 1 + rng.below(40), alignment: 1 << rng.below(7) }
      end = zone.start + rng.below(zone.size + 1)
      expect model.has_room(zone, request, end)
        == any start in zone.start..end { model.fits_at(request, start, end) }
    }
  }
}
