// Masks and brushes for tests to work on.

import random
import ../src/brush { Brush }
import ../src/mask { Mask, Rect }
import ./plain { Grid, Offset }

// Mistakes gather where a row ends at or near the end of a word.
const widths = [1, 2, 7, 31, 63, 64, 65, 100, 127, 128, 129, 192, 330]

// The chance that a pixel differs from what's around it.
const noise_levels = [0.0, 0.005, 0.03, 0.15, 0.5]

pub fn any_grid(edit rng: random.Rng) -> Grid {
  width = widths[rng.below(widths.size)]
  height = rng.between(1, 14)
  grid_of_size(edit rng, width, height)
}

// Mistakes also gather where a mask ends at or near the end of a band of 256 rows.
const tall_heights = [255, 256, 257, 270, 512, 515]

// A grid that may have several bands, of which one is often blank.
pub fn tall_grid(edit rng: random.Rng, width: Int) -> Grid {
  height = tall_heights[rng.below(tall_heights.size)]
  banded_grid(edit rng, width, height)
}

pub fn banded_grid(edit rng: random.Rng, width: Int, height: Int) -> Grid {
  grid = grid_of_size(edit rng, width, height)
  blank_band = rng.below(4)
  Grid(width, height, (x, y) => y / 256 != blank_band and grid.get(x, y))
}

// Returns a few blocks that flip what's under them, with some noise on top.
pub fn grid_of_size(edit rng: random.Rng, width: Int, height: Int) -> Grid {
  is_inverted = rng.chance(0.5)
  noise = noise_levels[rng.below(noise_levels.size)]
  var grid = Grid(width, height, (_, _) => rng.chance(noise) != is_inverted)
  for _ in 0..rng.below(4) {
    (left, top) = (rng.below(width), rng.below(height))
    (right, bottom) = (rng.between(left, width - 1), rng.between(top, height - 1))
    for y in top..=bottom {
      for x in left..=right { grid.pixels[y * width + x] = not grid.get(x, y) }
    }
  }

  grid
}

// A grid and a small brush that leave many thin parts, with no root, one or several.
pub fn ragged_scene(edit rng: random.Rng) -> (Grid, Brush, List<Offset>) {
  (width, height) = [(20, 20), (64, 12), (66, 12), (131, 8), (8, 262)][rng.below(5)]
  (density, margin) = ([0.35, 0.5, 0.7, 0.85][rng.below(4)], rng.below(2))
  grid = Grid(width, height, (x, y) => {
    margin <= x < width - margin and margin <= y < height - margin and rng.chance(density)
  })

  (brush, offsets) = match rng.below(3) {
    0 => (Brush.disk(1), plain.disk(1))
    1 => rectangle(rng.between(1, 3), rng.between(1, 3))
    else => scattered(edit rng, rng.between(2, 4), rng.between(2, 4), 0.4)
  }

  (grid, brush, offsets)
}

// A block with a stem that leads into noise. To a square of radius 1, that's usually a whisker with
// many forks.
pub fn bushy_whisker(edit rng: random.Rng) -> Grid {
  Grid(14, 9, (x, y) => {
    1 <= x < 13 and 1 <= y < 8 and (x < 4 or (x < 7 and y == 4) or (x > 4 and rng.chance(0.35)))
  })
}

// The result's padding is clear, so comparing a mask with it also finds bits that leaked there.
pub fn packed(grid: Grid) -> Mask {
  var mask = Mask.new(grid.width, grid.height)
  for y in 0..grid.height {
    for x in 0..grid.width {
      if grid.get(x, y) { mask.set(x, y, true) }
    }
  }

  mask
}

pub fn rect_of(area: plain.Area) -> Rect {
  Rect { left: area.left, top: area.top, width: area.width, height: area.height }
}

// The plain version's bounds, in the form that the package gives them.
pub fn bounds_of(grid: Grid) -> Rect? { grid.bounds().map(rect_of) }

// Returns a brush, and the offsets that it should stand for.
pub fn any_brush(edit rng: random.Rng) -> (Brush, List<Offset>) {
  radius = rng.below(6)
  side = 2 * radius + 1
  match rng.below(7) {
    0 => (Brush.square(radius), plain.offsets(side, side, (_, _) => true))
    1 => (Brush.disk(radius), plain.disk(radius))
    2 => (Brush.diamond(radius), plain.offsets(side, side, (x, y) => x.abs() + y.abs() <= radius))
    3 => rectangle(rng.between(1, 4), rng.between(1, 32))
    4 => rectangle(rng.between(1, 140), 1)
    5 => scattered(edit rng, rng.between(1, 7), rng.between(1, 7), 0.5)
    else => scattered(edit rng, rng.between(1, 280), rng.between(1, 3), 0.01)
  }
}

pub fn rectangle(width: Int, height: Int) -> (Brush, List<Offset>) {
  (Brush.rectangle(width, height), plain.offsets(width, height, (_, _) => true))
}

// A lopsided brush, which may lack its own center.
fn scattered(edit rng: random.Rng, width: Int, height: Int, density: F64) -> (Brush, List<Offset>) {
  var shape = Grid(width, height, (_, _) => rng.chance(density))
  shape.pixels[rng.below(width * height)] = true
  brush = Brush.from_mask(packed(shape)) catch _ { panic("the shape has a pixel") }
  (brush, plain.offsets(width, height, (x, y) => shape.get(x + width / 2, y + height / 2)))
}

// Marks that cover none, a little or much of a grid.
pub fn marks_for(edit rng: random.Rng, grid: Grid) -> Grid {
  density = noise_levels[rng.below(noise_levels.size)]
  Grid(grid.width, grid.height, (_, _) => rng.chance(density))
}

// Marks that are few enough to leave most small regions without any.
pub fn dabs_for(edit rng: random.Rng, grid: Grid) -> Grid {
  density = [0.0, 0.01, 0.05][rng.below(3)]
  Grid(grid.width, grid.height, (_, _) => rng.chance(density))
}

// A size limit. Most are small, so that some region is likely to be just at the limit.
pub fn any_limit(edit rng: random.Rng) -> Size {
  match rng.below(8) {
    0 => 1 << 56
    1 | 2 => rng.below(300)
    else => rng.below(8)
  }
}

// Returns a rectangle, and the same one for the plain version. It may hang beyond the grid's frame.
pub fn any_area(edit rng: random.Rng, grid: Grid) -> (Rect, plain.Area) {
  (left, width) = any_stretch(edit rng, grid.width, 64)
  (top, height) = any_stretch(edit rng, grid.height, 256)
  (Rect { left, top, width, height }, plain.Area { left, top, width, height })
}

// Returns a start and a length. Each end is often at or near a seam between words or bands.
fn any_stretch(edit rng: random.Rng, side: Int, seam: Int) -> (Int, Int) {
  ends = List.filled_by(2, _ => {
    if side >= seam and rng.chance(0.4) {
      seam * rng.between(1, side / seam) + rng.between(-2, 1)
    } else {
      rng.between(-2, side + 1)
    }
  })

  (min(ends[0], ends[1]), (ends[0] - ends[1]).abs() + 1)
}
