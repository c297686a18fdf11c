import random
import ../test/plain { Grid }
import ../test/samples { any_grid, any_limit, marks_for, packed }

// Reads a drawing that has a space between its rows.
fn drawn(drawing: Str) -> Mask { Mask.from_text(drawing.replace(" ", "\n")) }

test "a speck has to be under the limit, and pixels that meet at a corner are one piece" {
  mask = drawn("#..#.. ....#. ##...#")
  expect remove_specks(mask, 1, none) == mask
  expect remove_specks(mask, 2, none) == drawn("...#.. ....#. ##...#")
  expect remove_specks(mask, 3, none) == drawn("...#.. ....#. .....#")
  expect remove_specks(mask, 4, none).count() == 0
}

test "one kept pixel saves its whole piece, and no other" {
  expect remove_specks(drawn("###.##"), 9, drawn("..##..")) == drawn("###...")
}

test "a hole has to be under the limit" {
  mask = drawn("###### #.#..# ######")
  expect fill_holes(mask, 1, none) == mask
  expect fill_holes(mask, 2, none) == drawn("###### ###..# ######")
  expect fill_holes(mask, 3, none) == drawn("###### ###### ######")
}

test "background that reaches the frame is never filled" {
  open = drawn(each("#.# #.# ###", "### #.# #.#", "### ..# ###", "### #.. ###", "."))
  expect fill_holes(open, 1 << 56, none) == open
}

test "a slanting wall encloses a hole" {
  expect fill_holes(drawn(".#. #.# .#."), 2, none) == drawn(".#. ### .#.")
}

test "one excluded pixel keeps its whole hole open, and no other" {
  mask = drawn("###### #.#..# ######")
  expect fill_holes(mask, 9, drawn("...... ..##.. ......")) == drawn("###### ###..# ######")
}

test "the end of a row doesn't touch the start of the next" {
  width = each(63, 64, 65, 128)
  dots = packed(Grid(width, 4, (x, y) => (x, y) == (width - 1, 1) or (x, y) == (0, 2)))
  expect remove_specks(dots, 2, none).count() == 0
  expect fill_holes(dots.inverted(), 9, none) == dots.inverted()
}

test "every mask of 4 by 4 matches the plain versions" {
  set_time_limit(120s)
  unmarked = Grid(4, 4, (_, _) => false)
  for pixels in 0..1 << 16 {
    grid = Grid(4, 4, (x, y) => (pixels >> (4 * y + x)) & 1 == 1)
    expect remove_specks(packed(grid), 4, none) == packed(plain.remove_specks(grid, 4, unmarked))
    expect fill_holes(packed(grid), 3, none) == packed(plain.fill_holes(grid, 3, unmarked))
  }
}

test "specks and holes match the plain versions" (seed: u64) {
  var rng = random.new(seed)
  grid = any_grid(edit rng)
  marks = marks_for(edit rng, grid)
  under = any_limit(edit rng)
  (mask, spare) = (packed(grid), packed(marks))
  expect remove_specks(mask, under, spare) == packed(plain.remove_specks(grid, under, marks))
  expect fill_holes(mask, under, spare) == packed(plain.fill_holes(grid, under, marks))
}
