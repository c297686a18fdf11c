import random
import ../test/drawings { drawn }
import ../test/plain { Grid }
import ../test/samples { any_grid, any_limit, grid_of_size, marks_for, packed, tall_grid }

test "a speck has to be under the limit, and pixels that meet at a corner are one piece" {
  mask = drawn("#..#.. ....#. ##...#")
  expect remove_specks(mask, 1, none) == mask
  expect remove_specks(mask, 2, none) == drawn("...#.. ....#. ##...#")
  expect remove_specks(mask, 3, none) == drawn("...#.. ....#. .....#")
  expect remove_specks(mask, 4, none).count() == 0
}

test "one kept pixel saves its whole piece, and no other" {
  expect remove_specks(drawn("###.##"), 9, drawn("..##..")) == drawn("###...")
}

test "a hole has to be under the limit" {
  mask = drawn("###### #.#..# ######")
  expect fill_holes(mask, 1, none) == mask
  expect fill_holes(mask, 2, none) == drawn("###### ###..# ######")
  expect fill_holes(mask, 3, none) == drawn("###### ###### ######")
}

test "background that reaches the frame is never filled" {
  open = drawn(each("#.# #.# ###", "### #.# #.#", "### ..# ###", "### #.. ###", "."))
  expect fill_holes(open, 1 << 56, none) == open
}

test "a slanting wall encloses a hole" {
  expect fill_holes(drawn(".#. #.# .#."), 2, none) == drawn(".#. ### .#.")
}

test "one excluded pixel keeps its whole hole open, and no other" {
  mask = drawn("###### #.#..# ######")
  expect fill_holes(mask, 9, drawn("...... ..##.. ......")) == drawn("###### ###..# ######")
}

test "the end of a row doesn't touch the start of the next" {
  width = each(63, 64, 65, 128)
  dots = packed(Grid(width, 4, (x, y) => (x, y) == (width - 1, 1) or (x, y) == (0, 2)))
  expect remove_specks(dots, 2, none).count() == 0
  expect fill_holes(dots.inverted(), 9, none) == dots.inverted()
}

test "every mask of 4 by 4 matches the plain versions" {
  set_time_limit(120s)
  unmarked = Grid(4, 4, (_, _) => false)
  for pixels in 0..1 << 16 {
    grid = Grid(4, 4, (x, y) => (pixels >> (4 * y + x)) & 1 == 1)
    expect remove_specks(packed(grid), 4, none) == packed(plain.remove_specks(grid, 4, unmarked))
    expect fill_holes(packed(grid), 3, none) == packed(plain.fill_holes(grid, 3, unmarked))
  }
}

test "specks and holes match the plain versions" (seed: u64) {
  var rng = random.new(seed)
  grid = any_grid(edit rng)
  marks = marks_for(edit rng, grid)
  under = any_limit(edit rng)
  (mask, protected) = (packed(grid), packed(marks))
  expect remove_specks(mask, under, protected) == packed(plain.remove_specks(grid, under, marks))
  expect fill_holes(mask, under, protected) == packed(plain.fill_holes(grid, under, marks))
}

fn plain_flip(grid: Grid, search: Search, marks: Grid) -> Mask {
  packed(match search.kind {
    :speck => plain.remove_specks(grid, search.under, marks)
    :hole => plain.fill_holes(grid, search.under, marks)
  })
}

fn any_search(edit rng: random.Rng) -> Search {
  Search { kind: Kind.all[rng.below(2)], under: any_limit(edit rng) }
}

// Random walks, which turn back on themselves and may be too wide or too tall for a window.
fn scribbles(edit rng: random.Rng, width: Int, height: Int) -> Grid {
  color = rng.chance(0.5)
  var grid = Grid(width, height, (_, _) => not color)
  for _ in 0..rng.between(1, 12) {
    var x = rng.below(width), y = rng.below(height)
    for _ in 0..rng.below(8) {
      (step_x, step_y) = (rng.between(-1, 1), rng.between(-1, 1))
      for _ in 0..rng.below(if rng.chance(0.2) { 60 } else { 8 }) {
        (x, y) = (x + step_x, y + step_y)
        if grid.is_in_frame(x, y) { grid.pixels[y * width + x] = color }
      }
    }
  }

  grid
}

test "regions that wind, or leave their window or band, match the plain versions" (seed: u64) {
  var rng = random.new(seed)
  grid = match rng.below(4) {
    0 => tall_grid(edit rng, 9)
    1 => scribbles(edit rng, 20, 300)
    2 => scribbles(edit rng, 130, 60)
    else => grid_of_size(edit rng, 70, 70)
  }

  marks = marks_for(edit rng, grid)
  search = any_search(edit rng)
  expect flip_small_regions(packed(grid), search, packed(marks)) == plain_flip(grid, search, marks)
}

test "a region is flipped just under the limit, on either side of a window's size" {
  (across, down) = each((1, 47), (1, 48), (1, 49), (31, 1), (32, 2), (33, 1), (64, 1), (65, 2))
  top = each(1, 208, 255, 256)
  var speck = Mask.new(200, 320)
  speck.fill(Rect { left: 60, top, width: across, height: down })
  size = across * down
  expect remove_specks(speck, size, none) == speck
  expect remove_specks(speck, size + 1, none).count() == 0
  expect fill_holes(speck.inverted(), size, none) == speck.inverted()
  expect fill_holes(speck.inverted(), size + 1, none).count() == 200 * 320
}

test "one mark saves a region that lies across a seam, in whichever row it is" {
  // These end just past the seam, at the last row that a window reaches, and beyond that.
  (top, down) = each((255, 2), (250, 12), (240, 31), (240, 32), (240, 33), (200, 60))
  left = each(1, 62)
  var speck = Mask.new(130, 300)
  speck.fill(Rect { left, top, width: 3, height: down })
  hole = speck.inverted()
  for y in top - 1..=top + down {
    for x in [left + 2, left + 3] {
      var mark = Mask.new(130, 300)
      mark.set(x, y, true)
      is_saved = speck.get(x, y)
      expect remove_specks(speck, 999, mark) == if is_saved { speck } else { Mask.new(130, 300) }
      expect fill_holes(hole, 999, mark) == if is_saved { hole } else { hole.union(speck) }
    }
  }
}

// Noise around each seam, on a plain ground, with few enough marks that a region seldom has two.
test "regions and marks that crowd the seams match the plain versions" (seed: u64) {
  var rng = random.new(seed)
  search = Search { kind: Kind.all[rng.below(2)], under: rng.between(2, 80) }
  (width, height) = (rng.between(60, 70), [258, 275, 520][rng.below(3)])
  density = if search.kind.joins_at_corners { 0.3 } else { 0.45 }
  grid = Grid(width, height, (_, y) => {
    ((y + 8) % band_height < 16 and rng.chance(density)) == search.kind.is_product
  })

  marks = Grid(width, height, (_, y) => (y + 3) % band_height < 6 and rng.chance(0.1))
  expect flip_small_regions(packed(grid), search, packed(marks)) == plain_flip(grid, search, marks)
}

test "the union-find matches the plain versions, after floods that gave up or not" (seed: u64) {
  var rng = random.new(seed)
  grid = any_grid(edit rng)
  marks = marks_for(edit rng, grid)
  search = any_search(edit rng)
  (protected, expected) = (packed(marks), plain_flip(grid, search, marks))
  task: ProofOnly<Task> = proof_only(task_for(packed(grid), search, protected))
  expect flip_by_union_find(packed(grid), search, protected, task) == expected

  var mask = packed(grid)
  seeds = List.filled_by(grid.pixels.size, at => Pixel { x: at % grid.width, y: at / grid.width })
  if flood_each(edit mask, seeds, search, protected, rng.below(3000), task) {
    expect mask == expected
  }

  expect flip_by_union_find(mask, search, protected, task) == expected
}

test "a region that's too long to flood is still measured" {
  length = longest_flood + 10
  var line = Mask.new(3, length + 2)
  line.fill(Rect { left: 1, top: 1, width: 1, height: length })
  expect remove_specks(line, length, none) == line
  expect remove_specks(line, length + 1, none).count() == 0
  expect fill_holes(line.inverted(), length, none) == line.inverted()
  expect fill_holes(line.inverted(), length + 1, none).count() == 3 * (length + 2)
}

// Does the first stage, and returns the number of pixels that it lists for the floods to start
// from.
fn seed_count(grid: Grid, search: Search) -> Size {
  var mask = packed(grid)
  task: ProofOnly<Task> = proof_only(task_for(mask, search, none))
  flip_in_windows(edit mask, search, none, task)?.size else 0
}

test "fine zigzags don't leave more seeds than the mask has words" {
  zigzags = Grid(640, 300, (x, y) => x % 2 == y % 3)
  expect seed_count(zigzags, Search { kind: :speck, under: 100 }) <= 10 * 300
}

test "any repeating pattern is cleaned with no more seeds than the mask has words" (seed: u64) {
  var rng = random.new(seed)
  (across, down) = (rng.between(2, 4), rng.between(2, 5))
  cell = Grid(across, down, (_, _) => rng.chance(0.5))
  (width, height) = (rng.between(65, 128), [20, 270][rng.below(2)])
  grid = Grid(width, height, (x, y) => y >= height - 25 and cell.get(x % across, y % down))
  search = Search { kind: Kind.all[rng.below(2)], under: [100, 300, 1 << 56][rng.below(3)] }
  expect seed_count(grid, search) <= 2 * height

  unmarked = Grid(width, height, (_, _) => false)
  expect flip_small_regions(packed(grid), search, none) == plain_flip(grid, search, unmarked)
}
