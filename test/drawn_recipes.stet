// Compares drawn recipes with the plain version, on masks that have several bands and several tiles
// at once, and are shared among cores. Those are too slow for a test that isn't optimized.

import random
import ../cutout { Step }
import ./plain
import ./recipes
import ./samples

const rounds = 36

// The rounds from this one on have rectangles.
const first_confined = 24

// A third of the brushes are lines, which reach far at little cost to the plain version. Their
// lengths are on either side of where a strip narrows, and of where tiles give way to bars.
fn any_step(edit rng: random.Rng) -> (Step, plain.Step) {
  if rng.below(3) > 0 { return recipes.any_step(edit rng) }

  length = 2 * [16, 17, 32, 33, 64, 65, 128, 129][rng.below(8)] + 1
  (width, height) = if rng.chance(0.5) { (length, 1) } else { (1, length) }
  (shape, offsets) = samples.rectangle(width, height)
  recipes.step_with(edit rng, shape, offsets)
}

fn main() {
  for seed in 0..rounds {
    var rng = random.new(seed)
    (width, height) = (rng.between(2000, 2100), rng.between(513, 540))
    rough = samples.banded_grid(edit rng, width, height)
    var steps = List.filled_by(rng.between(2, 4), _ => any_step(edit rng))
    if seed >= first_confined {
      steps = steps.map(step => recipes.confined(edit rng, step, rough))
    }

    if recipes.first_mistake(edit rng, rough, steps, is_marked: seed % 2 == 0) is some(part) {
      panic("with seed {seed}, there's a mistake in {part}")
    }
  }

  Console.print("{rounds} recipes matched")
}
