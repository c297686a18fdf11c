import random
import ../test/plain
import ../test/samples { any_area, any_grid, grid_of_size, packed, tall_grid }

// Reads a drawing that has a space between its rows.
fn drawn(drawing: Str) -> Mask { Mask.from_text(drawing.replace(" ", "\n")) }

// Which pixels of a mask of 4 by 3 a rectangle lets a step change.
fn reached(left: Int, top: Int, width: Side, height: Side) -> Mask {
  confine(Mask.new(4, 3), Mask.new(4, 3).inverted(), Rect { left, top, width, height })
}

test "a rectangle may hang beyond any side of the frame" {
  expect reached(1, 1, 2, 1) == drawn(".... .##. ....")
  expect reached(-2, -2, 3, 4) == drawn("#... #... ....")
  expect reached(2, 2, 9, 9) == drawn(".... .... ..##")
  expect reached(-(1 << 55), -(1 << 55), 1 << 56, 1 << 56) == drawn("#### #### ####")
}

test "a rectangle that's all beyond the frame reaches nothing, however far off it is" {
  expect reached(each(-3, 4), 0, 3, 3).count() == 0
  expect reached(0, each(-3, 3), 3, 3).count() == 0

  far = each(Int.min_value(), Int.max_value())
  expect reached(far, 0, 1 << 56, 1 << 56).count() == 0
  expect reached(0, far, 1 << 56, 1 << 56).count() == 0
}

test "confining matches the plain version" (seed: u64) {
  var rng = random.new(seed)
  before = if rng.chance(0.2) { tall_grid(edit rng, 66) } else { any_grid(edit rng) }
  after = grid_of_size(edit rng, before.width, before.height)
  (area, plain_area) = any_area(edit rng, before)
  expect confine(packed(before), packed(after), area)
    == packed(plain.confine(before, after, plain_area))
}
