// Runs the same steps on the heap and on the plain model, and compares them after each one.
import random
import zoneheap { Abilities, Block, Refusal, Request, Zone, ZoneHeap }
import ./model { Held, Model }

data Run { heap: ZoneHeap, model: Model, freed: List<Block> = [], rng: random.Rng }

fn any_abilities(edit rng: random.Rng) -> Abilities { Abilities.all[rng.below(4)] }

// Makes up to four small zones, in any order, with a few unused bytes between some of them.
fn start_run(seed: Int) -> Run {
  var rng = random.new(seed), zones = List<Zone>(), end = 0
  for _ in 0..1 + rng.below(4) {
    abilities = any_abilities(edit rng)
    size = 1 + rng.below(200)
    reserve = if abilities == :plain {
      0
    } else {
      [0, size, size / 4, rng.below(size)][rng.below(4)]
    }

    start = end + rng.below(3)
    zones.push(Zone { start, size, abilities, cycles: u32(rng.below(8)), reserve })
    end = start + size
  }

  rng.shuffle(edit zones)
  heap = ZoneHeap.new(List.filled(end, u8(0)), zones)
  Run { heap, model: Model { zones, is_taken: List.filled(end, false) }, rng }
}

fn Run.any_request(edit self) -> Request {
  largest = [4, 20, 40, 220][@rng.below(4)]
  Request {
    size: 1 + @rng.below(largest),
    required: if @rng.below(2) == 0 { :plain } else { any_abilities(edit @rng) },
    preferred: if @rng.below(2) == 0 { :plain } else { any_abilities(edit @rng) },
    accesses: u32(@rng.below(60)),
    is_movable: @rng.below(4) > 0,
    alignment: [1, 1, 1, 2, 8, 64][@rng.below(6)],
  }
}

fn Run.allocate(edit self) {
  request = @any_request()
  (zone, end) = @model.choose(request) else {
    reason = @model.reason(request)
    _ = @heap.allocate(request) catch e {
      expect e == Refusal { request, reason }
      return
    }

    panic("{request} should have been refused")
  }

  block = @heap.allocate(request)
  at = @heap.locate(block) else panic("a new block has a place")
  expect at.zone == zone and at.size == request.size
  expect at.start >= @model.zones[zone].start and @model.fits_at(request, at.start, end)

  contents = List.filled_by(request.size, _ => u8(@rng.below(256)))
  if edit @heap.bytes(block) is some(bytes) { bytes.copy_from(contents) }
  @model.mark(at, true)
  @model.held.push(Held { block, request, at, contents })
}

fn Run.free(edit self) {
  if @model.held.is_empty() { return }
  held = @model.held.swap_remove(@rng.below(@model.held.size))
  expect @heap.free(held.block)
  @model.mark(held.at, false)
  @freed.push(held.block)
}

fn Run.use_stale_handle(edit self) {
  block = @rng.choice(@freed) else return
  expect @heap.bytes(block) is none and @heap.locate(block) is none
  expect not @heap.free(block) and not @heap.set_accesses(block, 1)
}

fn Run.change_use(edit self) {
  if @model.held.is_empty() { return }
  edit held = @model.held[@rng.below(@model.held.size)]
  held.request.accesses = u32(@rng.below(200))
  expect @heap.set_accesses(held.block, held.request.accesses)
}

fn Run.promote(edit self) {
  moves = @heap.promote()
  for move in moves {
    index = @model.held.find_where(it => it.block == move.block) else panic("only blocks move")
    held = copy @model.held[index]
    expect move.from == held.at and move.to.size == held.at.size
    expect move.saving > 0 and move.saving == @model.saving(held, @model.zones[move.to.zone])
    expect @model.may_move_to(held, move.to)
    expect moves.count(other => other.block == move.block) == 1
    @model.mark(move.from, false)
    @model.mark(move.to, true)
    @model.held[index].at = move.to
  }

  expect not @model.held.any(held => @model.could_promote(held))
}

fn run_steps(seed: Int, steps: Int) {
  var run = start_run(seed)
  for _ in 0..steps {
    match run.rng.below(16) {
      0..=7 => run.allocate()
      8..=12 => run.free()
      13 => run.use_stale_handle()
      14 => run.change_use()
      else => run.promote()
    }

    expect run.heap.free_bytes() == run.model.free_bytes()
    expect run.heap.estimated_cost() == run.model.cost()
    for held in run.model.held {
      expect run.heap.locate(held.block) == held.at and run.heap.bytes(held.block) == held.contents
    }
  }
}

test "the heap agrees with the model on any zones" (seed: Int) { run_steps(seed, 150) }

test "the heap still agrees with the model after long use" {
  set_time_limit(120s)
  run_steps(each(0..8), 3000)
}
