import random
import ../test/drawings { drawn }
import ../test/plain { Grid }
import ../test/samples { any_grid, packed, tall_grid }

test "selecting a piece replaces what was selected" {
  source = drawn("#..#. .#.#. ...##")
  var selection = Selection(5, 3)
  selection.select_piece(source, 1, 1)
  expect selection.mask == drawn("#.... .#... .....")
  selection.select_piece(source, 4, 2)
  expect selection.mask == drawn("...#. ...#. ...##")

  var target = drawn("#.... ..... ....#")
  selection.paint(edit target)
  expect target == drawn("#..#. ...#. ...##")
}

test "a selection has some of a mask only if they share a pixel" {
  var selection = Selection(5, 2)
  selection.select_piece(drawn("#..#. .#.#."), 0, 0)
  expect selection.has_any_of(drawn("..... .##.."))
  expect not selection.has_any_of(drawn(".#### #.###"))
}

test "the pixels that touch a selection may be no piece, one or two" {
  (source, is_one) = each(("..... .....", false), ("#.... .###.", true), ("#...# .....", false))
  var line = Selection(5, 2), touching = Selection(5, 2), scratch = Selection(5, 2)
  line.select_piece(drawn(".###. ....."), 1, 0)
  touching.select_touching(drawn(source), line)
  expect touching.mask == drawn(source)
  expect touching.is_one_piece(edit scratch) == is_one
}

test "a piece and what touches it match the plain versions" (seed: u64) {
  var rng = random.new(seed)
  grid = if rng.chance(0.2) { tall_grid(edit rng, 9) } else { any_grid(edit rng) }
  (width, height) = (grid.width, grid.height)
  source = packed(grid)
  var piece = Selection(width, height), touching = Selection(width, height)
  for _ in 0..4 {
    (x, y) = (rng.below(width), rng.below(height))
    if not grid.get(x, y) { continue }

    expected = plain.remove_specks(grid, 1 << 56, Grid(width, height, (u, v) => u == x and v == y))
    piece.select_piece(source, x, y)
    expect piece.mask == packed(expected)

    around = plain.grow(expected, plain.offsets(3, 3, (_, _) => true))
    touching.select_touching(source.inverted(), piece)
    expect touching.mask == packed(around).without(source)
  }
}
