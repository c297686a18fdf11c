// What the scripts share, to compare a large result with the plain version's and to check its time.

import cutout { Cleaned, Mask }
import ./plain { Area, Grid }
import ./samples { bounds_of, rect_of }

pub fn grid_of_gray(width: Int, height: Int, gray: [u8]) -> Grid {
  Grid { width, height, pixels: gray.map(level => level >= 128) }
}

// Returns marks that cover an area of a grid, and the same ones for the plain version.
pub fn marks_over(area: Area, grid: Grid) -> (Mask, Grid) {
  var marks = Mask.new(grid.width, grid.height)
  marks.fill(rect_of(area))
  (marks, Grid(grid.width, grid.height, (x, y) => area.has(x, y)))
}

// Panics unless every part of a result is right. `expected` is what the plain version made of
// `rough`.
pub fn check_result(name: Str, cleaned: Cleaned, rough: Grid, expected: Grid) {
  (bits, line_size) = (cleaned.mask.to_bits(), rough.width.ceil_div(8))
  var changes = 0
  for y in 0..rough.height {
    for x in 0..rough.width {
      is_product = expected.get(x, y)
      is_changed = is_product != rough.get(x, y)
      is_bit_set = (bits[y * line_size + x / 8] >> (7 - x % 8)) & 1 == 1
      if cleaned.mask.get(x, y) != is_product { panic("{name}: pixel {x}, {y} is wrong") }
      if is_bit_set != is_product { panic("{name}: pixel {x}, {y} is wrong in the bits") }
      if cleaned.changed.get(x, y) != is_changed {
        panic("{name}: pixel {x}, {y} is wrong in the changes")
      }

      changes += Int(is_changed)
    }
  }

  if cleaned.changed.count() != changes { panic("{name}: the count of changes is wrong") }
  if cleaned.bounds != bounds_of(expected) { panic("{name}: the bounds are wrong") }
  Console.print("{name}: {changes} pixels were changed")
}

// The scripts' limits are many times what the work takes, so that a busy machine passes. Going
// pixel by pixel doesn't.
pub fn check_time(name: Str, elapsed: Duration, limit: Duration) {
  if elapsed > limit { panic("{name} took {elapsed}") }
  Console.print("{name} took {elapsed}")
}
