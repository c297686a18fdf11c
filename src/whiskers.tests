import random
import ../test/plain
import ../test/samples { any_brush, any_grid, packed, tall_grid }

// Reads a drawing that has a space between its rows.
fn drawn(drawing: Str) -> Mask { Mask.from_text(drawing.replace(" ", "\n")) }

test "a thread is thin, and the block that it hangs on isn't" {
  mask = drawn(".......... .####..... .#######.. .####..... ..........")
  expect thin_pixels(mask, Brush.square(1))
    == drawn(".......... .......... .....###.. .......... ..........")
}

test "the brush may hang beyond the frame" {
  expect thin_pixels(drawn("..#... ..#.#. ..#.#. ######"), Brush.square(1))
    == drawn("..#... ..#.#. ..#.#. ......")
  expect thin_pixels(drawn("#.. ... ..."), Brush.square(each(1, 70))).count() == 0
}

test "the brush is laid as drawn, wherever its center is" {
  (left, top) = (each(0, 3, 7), each(0, 3, 7))
  var canvas = Mask.new(9, 9)
  for (x, y) in [(0, 0), (0, 1), (1, 1)] { canvas.set(left + x, top + y, true) }
  expect thin_pixels(drawn("..... .##.. .##.. ....."), Brush.from_mask(canvas))
    == drawn("..... ..#.. ..... .....")
}

test "thin pixels match the plain version" (seed: u64) {
  var rng = random.new(seed)
  grid = if rng.chance(0.2) { tall_grid(edit rng, 9) } else { any_grid(edit rng) }
  (brush, offsets) = any_brush(edit rng)
  expect thin_pixels(packed(grid), brush) == packed(plain.thin_pixels(grid, offsets))
}
