import random
import ../test/drawings { drawn, threaded_block }
import ../test/plain { Grid }
import ../test/samples { any_brush, any_grid, packed, tall_grid }

test "a thread is thin, and the block that it hangs on isn't" {
  expect thin_pixels(drawn(threaded_block), Brush.square(1))
    == drawn(".......... .......... .....###.. .......... ..........")
}

test "the brush may hang beyond the frame" {
  expect thin_pixels(drawn("..#... ..#.#. ..#.#. ######"), Brush.square(1))
    == drawn("..#... ..#.#. ..#.#. ......")
  expect thin_pixels(drawn("#.. ... ..."), Brush.square(each(1, 70))).count() == 0
}

test "the brush is laid as drawn, wherever its center is" {
  (left, top) = (each(0, 3, 7), each(0, 3, 7))
  var canvas = Mask.new(9, 9)
  for (x, y) in [(0, 0), (0, 1), (1, 1)] { canvas.set(left + x, top + y, true) }
  expect thin_pixels(drawn("..... .##.. .##.. ....."), Brush.from_mask(canvas))
    == drawn("..... ..#.. ..... .....")
}

test "thin pixels match the plain version" (seed: u64) {
  var rng = random.new(seed)
  grid = if rng.chance(0.2) { tall_grid(edit rng, 9) } else { any_grid(edit rng) }
  (brush, offsets) = any_brush(edit rng)
  expect thin_pixels(packed(grid), brush) == packed(plain.thin_pixels(grid, offsets))
}

fn trimmed(drawing: Str, under: Size) -> Mask {
  trim(drawn(drawing), Brush.square(1), under, none, none)
}

test "a whisker has to be under the limit" {
  expect trimmed(threaded_block, each(0, 1, 3)) == drawn(threaded_block)
  expect trimmed(threaded_block, each(4, 1 << 56))
    == drawn(".......... .####..... .####..... .####..... ..........")
}

test "a part that reaches any side of the frame stays" {
  drawing = each(
    "..#.. ..#.. .###. .###. .###. .....",
    "..... .###. .###. .###. ..#.. ..#..",
    "...... ..###. #####. ..###. ......",
    "...... .###.. .##### .###.. ......",
  )

  expect thin_pixels(drawn(drawing), Brush.square(1)).count() == 2
  expect trimmed(drawing, 100) == drawn(drawing)
}

test "a loop's two roots aren't joined through the root of a whisker between them" {
  // The loop has 13 pixels, which is under the limit, and its opening has 14, which isn't.
  handle =
    "......... .#######. .#.....#. .#.....#. .#..#..#. .#######. .#######. .#######. ........."
  expect trimmed(handle, 14).changes_from(drawn(handle)) == drawn(
    "......... ......... ......... ......... ....#.... ......... ......... ......... ........."
  )
}

test "a whisker's root may be in the next word, or the next band" {
  (left, top) = (each(60..68), each(252..260))
  (step_x, step_y) = (each(-1, 1), each(-1, 1))
  var block = Mask.new(80, 270)
  block.fill(Rect { left: left - 1, top: top - 1, width: 3, height: 3 })
  var mask = block
  for n in 2..5 { mask.set(left + n * step_x, top + n * step_y, true) }
  expect trim(mask, Brush.square(1), 4, none, none) == block
}

test "trimming matches the plain version" (seed: u64) {
  var rng = random.new(seed)
  (grid, brush, offsets) = samples.ragged_scene(edit rng)
  (keep, exclude) = (samples.dabs_for(edit rng, grid), samples.dabs_for(edit rng, grid))
  under = samples.any_limit(edit rng)
  expect trim(packed(grid), brush, under, packed(keep), packed(exclude))
    == packed(plain.trim_whiskers(grid, offsets, under, keep, exclude))
}

test "every mask of 4 by 4 in a blank border matches the plain version" {
  set_time_limit(120s)
  unmarked = Grid(6, 6, (_, _) => false)
  (brush, offsets) = samples.rectangle(2, 1)
  for pixels in 0..1 << 16 {
    grid =
      Grid(6, 6, (x, y) => 1 <= x <= 4 and 1 <= y <= 4 and (pixels >> (4 * y + x - 5)) & 1 == 1)
    expect trim(packed(grid), brush, 4, none, none)
      == packed(plain.trim_whiskers(grid, offsets, 4, unmarked, unmarked))
  }
}
