// gaps.stet and trial_gaps.stet each search lists of their own. This checks that they stay in step.
import random
import ./layout { Block }
import ./zones { Memory }

const memory = Memory {
  start: 3,
  reserve_start: 3000,
  end: 3200,
  cycles: 1,
  abilities: :fast,
  reserved_for: :fast,
}

// A run's sizes and alignments.
table Mix | least: Int | most: Int | most_bits: Int {
  tiny    | 1          | 12        | 4
  varied  | 1          | 100       | 6
  // These sizes share a bin, so the first gap there often doesn't fit.
  alike   | 32         | 35        | 0
}

fn Mix.needs(self, edit rng: random.Rng) -> Needs {
  size = @least + rng.below(@most - @least + 1)
  Needs { size: u32(size), required: :fast, alignment_bits: u8(rng.below(@most_bits + 1)) }
}

fn used_layout(mix: Mix, edit rng: random.Rng) -> Layout {
  var layout = Layout.new([memory]), blocks = List<Block>()
  for _ in 0..rng.below(400) {
    needs = mix.needs(edit rng)
    spot = layout.find(0, :open_part, needs) else layout.find(0, :reserve, needs) else continue
    blocks.push(layout.add(spot, needs))
  }

  for _ in 0..blocks.size / 3 {
    _ = layout.remove(blocks.swap_remove(rng.below(blocks.size)))
  }

  layout
}

test "each trial gives blocks the very places that the layout would" (seed: Int, mix: Mix) {
  var rng = random.new(seed)
  layout = used_layout(mix, edit rng)
  var gaps = TrialGaps.new(layout, 0)
  for _ in 0..4 {
    var real = copy layout
    for _ in 0..rng.below(200) {
      needs = mix.needs(edit rng)
      expected = real.find(0, :open_part, needs)
      id = if expected is some(spot) { real.add(spot, needs).slot } else { 0 }
      expect gaps.place(id, needs) == expected
    }

    gaps.restore()
  }
}
