import random
import ../test/plain { Grid }
import ../test/samples { any_brush, any_grid, packed }

fn done(take mask: Mask, steps: [(Operation, Brush)]) -> Mask {
  var queue = Queue()
  for (operation, brush) in steps { queue.add(edit mask, operation, brush) }
  queue.finish(edit mask)
  mask
}

fn grow(mask: Mask, brush: Brush) -> Mask { done(mask, [(:grow, brush)]) }

fn shrink(mask: Mask, brush: Brush) -> Mask { done(mask, [(:shrink, brush)]) }

fn close_cracks(mask: Mask, brush: Brush) -> Mask { done(mask, [(:close_cracks, brush)]) }

test "growing stamps the brush the way that it was drawn" {
  brush = Brush.from_mask(Mask.from_text("#..\n.##\n..."))
  expect grow(Mask.from_text(".....\n..#..\n....."), brush).text() == ".#...\n..##.\n....."
}

test "shrinking doesn't pull a cropped product off the edge" {
  cropped = Mask.from_text(".....\n####.\n####.\n####.")
  expect shrink(cropped, Brush.square(1)).text() == ".....\n.....\n###..\n###.."
}

test "a pixel stays as it was where all of the brush is beyond the frame" {
  two_left = Brush.from_mask(Mask.from_text("#...."))
  expect shrink(Mask.from_text("#...#"), two_left).text() == "#.#.."
  expect shrink(Mask.from_text("#####"), two_left).text() == "#####"
}

test "nothing leaks from the end of a row to the next, or back" {
  width = each(63, 64, 65, 128)
  x = each(0, width - 1)
  radius = each(1, 63, 64, 200)
  brush = Brush.rectangle(2 * radius + 1, 1)
  dot = packed(Grid(width, 3, (at, y) => y == 1 and at == x))
  line = packed(Grid(width, 3, (at, y) => y == 1 and (at - x).abs() <= radius))
  expect grow(dot, brush) == line
  expect shrink(dot.inverted(), brush) == line.inverted()
}

test "a disk that's wider than two words is round" {
  dot = packed(Grid(150, 150, (x, y) => x == 80 and y == 72))
  disk = packed(Grid(150, 150, (x, y) => (x - 80).pow(2) + (y - 72).pow(2) <= 70 * 70))
  expect grow(dot, Brush.disk(70)) == disk
  expect grow_by_bars(dot, Brush.disk(70)) == disk
}

test "growing and shrinking match the plain versions" (seed: u64) {
  var rng = random.new(seed)
  grid = any_grid(edit rng)
  (brush, offsets) = any_brush(edit rng)
  expect grow(packed(grid), brush) == packed(plain.grow(grid, offsets))
  expect shrink(packed(grid), brush) == packed(plain.shrink(grid, offsets))
}

test "a crack is closed, and a wider gap isn't" {
  cracked = Mask.from_text("##..##...##\n##..##...##")
  expect close_cracks(cracked, Brush.square(1)).text() == "######...##\n######...##"
}

test "closing cracks doesn't join the product to an edge that it's near" {
  block = Mask.from_text("....\n.##.\n.##.\n....")
  expect close_cracks(block, Brush.disk(each(1, 2, 70))) == block
}

test "closing cracks matches the plain version" (seed: u64) {
  var rng = random.new(seed)
  grid = any_grid(edit rng)
  (brush, offsets) = any_brush(edit rng)
  expect close_cracks(packed(grid), brush) == packed(plain.close_cracks(grid, offsets))
}

test "closing cracks takes nothing away, and leaves none to close" (seed: u64) {
  var rng = random.new(seed)
  mask = packed(any_grid(edit rng))
  (brush, _) = any_brush(edit rng)
  closed = close_cracks(mask, brush)
  expect mask.without(closed).count() == 0
  expect close_cracks(closed, brush) == closed
}

test "there's no seam between bands" {
  var rng = random.new(1)
  grid = Grid(3, 2 * words_per_task + 5, (_, _) => rng.chance(0.1))
  (brush, offsets) = each(samples.rectangle(2, 4), (Brush.disk(2), plain.disk(2)))
  expected = packed(plain.grow(grid, offsets))
  expect grow(packed(grid), brush) == expected and grow_by_bars(packed(grid), brush) == expected
}

// A disk, a diamond, or a rectangle with odd sides.
fn convex_brush(edit rng: random.Rng, radius: Size) -> Brush {
  match rng.below(4) {
    0 => Brush.diamond(radius)
    1 => Brush.rectangle(2 * radius + 1, 2 * rng.below(radius + 1) + 1)
    else => Brush.disk(radius)
  }
}

// A few blocks, on background or on product. They're far enough apart for a large brush to show.
fn blocks(edit rng: random.Rng, width: Side, height: Side) -> Mask {
  var mask = Mask.new(width, height)
  for _ in 0..rng.between(1, 30) {
    (left, top) = (rng.below(width), rng.below(height))
    mask.fill(Rect {
      left,
      top,
      width: rng.between(1, min(width - left, 9)),
      height: rng.between(1, min(height - top, 9)),
    })
  }

  if rng.chance(0.5) { mask.inverted() } else { mask }
}

// The plain version is too slow for these sizes. Stamping by bars is another method, which a test
// below compares with it.
fn expect_tiles_match_bars(mask: Mask, brush: Brush) {
  expect grow(mask, brush) == grow_by_bars(mask, brush)
  expect shrink(mask, brush) == shrink_by_bars(mask, brush)
  expect close_cracks(mask, brush) == close_by_bars(mask, brush)
}

test "there's no seam between strips or tiles, whatever their margins" (seed: u64) {
  var rng = random.new(seed)
  radius = [0, 1, 3, 16, 17, 32, 33, 48, 49, 64, 65, 96, 97, 128][rng.below(14)]
  width = [448, 449, 1024, 1535, 1792, 1793, 1856, 3600][rng.below(8)]
  height = rng.between(1, 9)
  mask = blocks(edit rng, width, height)
  expect_tiles_match_bars(mask, convex_brush(edit rng, radius))
}

test "tiles see the rows of the bands above and below" (seed: u64) {
  var rng = random.new(seed)
  radius = [1, 2, 5, 12, 40, 128][rng.below(6)]
  height = [256, 257, 300, 512, 530][rng.below(5)]
  mask = blocks(edit rng, 70, height)
  expect_tiles_match_bars(mask, convex_brush(edit rng, radius))
}

test "stamping by bars matches the plain versions" (seed: u64) {
  var rng = random.new(seed)
  grid = any_grid(edit rng)
  (brush, offsets) = any_brush(edit rng)
  expect grow_by_bars(packed(grid), brush) == packed(plain.grow(grid, offsets))
  expect shrink_by_bars(packed(grid), brush) == packed(plain.shrink(grid, offsets))
  expect close_by_bars(packed(grid), brush) == packed(plain.close_cracks(grid, offsets))
}

test "operations that share a sweep give what they would one at a time" (seed: u64) {
  var rng = random.new(seed)
  mask = match rng.below(4) {
    0 => blocks(edit rng, 1800, 5)
    1 => blocks(edit rng, 20, 260)
    else => packed(any_grid(edit rng))
  }

  steps = List.filled_by(rng.between(2, 4), _ => {
    radius = rng.below(9)
    (Operation.all[rng.below(3)], convex_brush(edit rng, radius))
  })

  var expected = mask
  for (operation, brush) in steps { expected = by_bars(expected, operation, brush) }
  expect done(mask, steps) == expected
}
