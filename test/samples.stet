// Masks for tests to work on.

import random
import ../src/mask { Mask }
import ./plain { Grid }

// Mistakes gather where a row ends at or near the end of a word.
const widths = [1, 2, 7, 31, 63, 64, 65, 100, 127, 128, 129, 192, 330]

// The chance that a pixel differs from what's around it.
const noise_levels = [0.0, 0.005, 0.03, 0.15, 0.5]

pub fn any_grid(edit rng: random.Rng) -> Grid {
  width = widths[rng.below(widths.size)]
  height = rng.between(1, 14)
  grid_of_size(edit rng, width, height)
}

// Returns a few blocks that flip what's under them, with some noise on top.
pub fn grid_of_size(edit rng: random.Rng, width: Int, height: Int) -> Grid {
  is_inverted = rng.chance(0.5)
  noise = noise_levels[rng.below(noise_levels.size)]
  var grid = Grid(width, height, (_, _) => rng.chance(noise) != is_inverted)
  for _ in 0..rng.below(4) {
    (left, top) = (rng.below(width), rng.below(height))
    (right, bottom) = (rng.between(left, width - 1), rng.between(top, height - 1))
    for y in top..=bottom {
      for x in left..=right { grid.pixels[y * width + x] = not grid.get(x, y) }
    }
  }

  grid
}

// The result's padding is clear, so comparing a mask with it also finds bits that leaked there.
pub fn packed(grid: Grid) -> Mask {
  var mask = Mask.new(grid.width, grid.height)
  for y in 0..grid.height {
    for x in 0..grid.width { mask.set(x, y, grid.get(x, y)) }
  }

  mask
}
