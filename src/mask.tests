import random
import ../test/plain { Grid }
import ../test/samples { any_grid, banded_grid, grid_of_size, packed, tall_grid }

test "a drawing reads back as it was written" {
  mask = Mask.from_text("#..\n.##\n")
  expect mask.width == 3 and mask.height == 2
  expect mask.row(0) == [0b001] and mask.row(1) == [0b110]
  expect mask.text() == "#..\n.##"
}

test "a bad drawing is refused" {
  expect Mask.from_text("") fails :empty
  expect Mask.from_text("\n") fails :empty
  expect Mask.from_text("##\n#") fails :uneven_row(1)
  expect Mask.from_text("##\n#x") fails :bad_character(1, 1)
}

test "a bad drawing's failure points to its mistake" {
  expect Mask.from_text("#·\n##") fails :bad_character(1, 0)
  expect Mask.from_text("\n##") fails :uneven_row(1)
}

test "any text is read as it's drawn, or refused for a reason that's true of it" (seed: u64) {
  var rng = random.new(seed)
  characters = ["#", "#", "#", ".", ".", ".", " ", "·", "…"]
  width = rng.below(4)
  lines = List.filled_by(rng.between(1, 3), _ => {
    size = if rng.chance(0.8) { width } else { rng.below(4) }
    List.filled_by(size, _ => characters[rng.below(characters.size)])
  })

  drawing = lines.map(line => line.join("") + "\n").join("")
  mask = Mask.from_text(drawing) catch e {
    match e {
      :empty => expect lines.all(line => line.is_empty())
      :uneven_row(y) => expect lines[y].size != lines[0].size
      :bad_character(x, y) => expect lines[y][x] is not "#" | "."
      :wrong_size(..) => panic("a drawing has no size to be wrong")
    }

    return
  }

  expect "{mask}\n" == drawing
}

test "there's no product beyond the frame" {
  var mask = Mask.new(64, 2)
  mask.fill(Rect { left: 0, top: 0, width: 64, height: 2 })
  expect not mask.get(64, 0) and not mask.get(-1, 1)
  expect not mask.get(0, -1) and not mask.get(0, 2)
}

test "a blank mask can be read, however wide it is" { expect not Mask.new(1 << 56, 65).get(0, 64) }

test "a pixel is set and cleared without touching another" {
  x = each(0, 63, 64, 129)
  var mask = Mask.new(130, 3)
  mask.set(x, 1, true)
  for y in 0..3 {
    for other in 0..130 { expect mask.get(other, y) == (other == x and y == 1) }
  }

  mask.set(x, 1, false)
  expect mask == Mask.new(130, 3)
}

test "filling an area sets just its pixels" {
  left = each(0, 1, 63, 64)
  width = each(1, 63, 64, 65, 128)
  var filled = Mask.new(192, 4), expected = Mask.new(192, 4)
  filled.fill(Rect { left, top: 1, width, height: 2 })
  for y in 1..3 {
    for x in left..left + width { expected.set(x, y, true) }
  }

  expect filled == expected
}

test "masks are combined as their pixels would be" (seed: u64) {
  var rng = random.new(seed)
  a = any_grid(edit rng)
  expect_combined(a, grid_of_size(edit rng, a.width, a.height))
}

test "masks of several bands are combined as their pixels would be" (seed: u64) {
  var rng = random.new(seed)
  a = tall_grid(edit rng, 3)
  expect_combined(a, banded_grid(edit rng, a.width, a.height))
}

fn expect_combined(a: Grid, b: Grid) {
  expect packed(a).inverted() == by_pixel(a, b, (p, _) => not p)
  expect packed(a).union(packed(b)) == by_pixel(a, b, (p, q) => p or q)
  expect packed(a).intersection(packed(b)) == by_pixel(a, b, (p, q) => p and q)
  expect packed(a).without(packed(b)) == by_pixel(a, b, (p, q) => p and not q)
  expect packed(a).changes_from(packed(b)) == by_pixel(a, b, (p, q) => p != q)
  expect packed(a).inverted().patched(packed(a), packed(b)) == by_pixel(a, b, (p, q) => p == q)

  var target = packed(b)
  Stencil(packed(a)).patch(edit target, packed(a))
  expect target == by_pixel(a, b, (p, q) => p or q)
  Stencil(packed(b)).patch(edit target, packed(a))
  expect target == packed(a)
}

fn by_pixel(a: Grid, b: Grid, rule: fn(Bool, Bool) -> Bool) -> Mask {
  packed(Grid(a.width, a.height, (x, y) => rule(a.get(x, y), b.get(x, y))))
}

test "the count and the bounds are those of the pixels" (seed: u64) {
  var rng = random.new(seed)
  grid = if rng.chance(0.8) { any_grid(edit rng) } else { tall_grid(edit rng, 70) }
  mask = packed(grid)
  expect mask.count() == grid.pixels.count(is_product => is_product)
  expect mask.bounds() == samples.bounds_of(grid)
}

test "each side of the bounds may come from any band" {
  (left_y, right_y) = (each(0, 300, 599), each(0, 300, 599))
  var mask = Mask.new(200, 600)
  for y in [0, 300, 599] { mask.set(100, y, true) }
  mask.set(3, left_y, true)
  mask.set(190, right_y, true)
  expect mask.bounds() == Rect { left: 3, top: 0, width: 188, height: 600 }
}

test "a blank mask has no bounds" {
  expect Mask.new(65, 2).bounds() is none
  expect Mask.new(65, 2).inverted().bounds() == Rect { left: 0, top: 0, width: 65, height: 2 }
}

test "gray pixels at or above the threshold are product" {
  expect Mask.from_gray(2, 2, [0, 127, 128, 255]).text() == "..\n##"
  expect Mask.from_gray(2, 2, [0, 1, 0, 255], threshold: 1).text() == ".#\n.#"
  expect Mask.from_gray(2, 1, [0, 0], threshold: 0) == Mask.from_text("##")
}

test "gray is read and written pixel by pixel" (seed: u64, threshold: u8) {
  var rng = random.new(seed)
  (width, height) = (rng.between(1, 200), rng.between(1, 4))
  gray = rng.bytes(width * height)
  mask = Mask.from_gray(width, height, gray, threshold)
  expect mask == packed(Grid(width, height, (x, y) => gray[y * width + x] >= threshold))
  expect mask.to_gray() == gray.map(level => if level >= threshold { u8(255) } else { u8(0) })
}

test "bits are read from the highest, and spare ones are dropped" {
  mask = Mask.from_bits(10, 2, [0b1100_0001, 0b0111_1111, 0b0000_0000, 0b1000_0001])
  expect mask == Mask.from_text("##.....#.#\n........#.")
  expect mask.to_bits() == [0b1100_0001, 0b0100_0000, 0b0000_0000, 0b1000_0000]
}

test "bits are read and written pixel by pixel" (seed: u64) {
  var rng = random.new(seed)
  (width, height) = (rng.between(1, 200), rng.between(1, 4))
  line_size = (width + 7) / 8
  bits = rng.bytes(line_size * height)
  mask = Mask.from_bits(width, height, bits)
  grid = Grid(width, height, (x, y) => (bits[y * line_size + x / 8] >> (7 - x % 8)) & 1 == 1)
  expect mask == packed(grid)
  expect Mask.from_bits(width, height, mask.to_bits()) == mask
  expect mask.to_bits().sum(byte => byte.count_ones()) == mask.count()
}

test "bytes that don't match the size are refused, before anything is allocated" {
  expect Mask.from_gray(2, 2, [0, 0, 0]) fails :wrong_size(3, 2, 2)
  expect Mask.from_gray(2, 2, [0, 0, 0, 0, 0]) fails :wrong_size(5, 2, 2)
  expect Mask.from_bits(9, 2, [0, 0, 0]) fails :wrong_size(3, 9, 2)
  expect Mask.from_gray(1 << 32, 1 << 32, []) fails :wrong_size(..)
  expect Mask.from_bits(1 << 56, 1 << 56, []) fails :wrong_size(..)
}

test "masks are equal if their pixels are, whether or not a blank band has its words" {
  var erased = Mask.new(70, 600)
  erased.set(3, 300, true)
  expect erased != Mask.new(70, 600) and Mask.new(70, 600) != erased
  erased.set(3, 300, false)
  expect erased == Mask.new(70, 600) and Mask.new(70, 600) == erased
  expect Mask.new(70, 600) != Mask.new(70, 601) and Mask.new(70, 600) != Mask.new(71, 600)
}

test "an area is filled across bands, and only those take memory" {
  area = Rect { left: 60, top: 250, width: 9, height: 20 }
  var mask = Mask.new(70, 600)
  mask.fill(area)
  expect mask.bounds() == area and mask.count() == 180
  expect mask.band(2).is_empty()
}

test "a mask of several bands is written and read back" (seed: u64) {
  var rng = random.new(seed)
  width = rng.between(1, 70)
  grid = tall_grid(edit rng, width)
  mask = packed(grid)
  gray = grid.pixels.map(is_product => if is_product { u8(255) } else { u8(0) })
  expect mask.to_gray() == gray
  expect Mask.from_gray(width, grid.height, gray) == mask
  expect Mask.from_bits(width, grid.height, mask.to_bits()) == mask
  expect mask.to_bits().sum(byte => byte.count_ones()) == mask.count()
}

test "a mask that's large enough for several cores is written and read back" {
  var rng = random.new(1)
  bits = rng.bytes(257 * 520)
  mask = Mask.from_bits(8 * 257, 520, bits)
  expect mask.is_large()
  expect mask.to_bits() == bits
  expect mask.count() == bits.sum(byte => byte.count_ones())
}
