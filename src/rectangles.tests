import random
import ./brush { Brush }
import ./whiskers
import ../test/drawings { drawn }
import ../test/plain { Grid }
import ../test/samples { any_area, any_grid, grid_of_size, packed, tall_grid }

// The pixels of a frame that are in an area, which may be anywhere.
fn pixels_in(area: Rect, width: Side, height: Side) -> Mask {
  pixels_of(overlap(Rect { left: 0, top: 0, width, height }, area), width, height)
}

// Which pixels of a mask of 4 by 3 a rectangle lets a step change.
fn reached(left: Int, top: Int, width: Side, height: Side) -> Mask {
  confine(
    Mask.new(4, 3),
    Mask.new(4, 3).inverted(),
    pixels_in(Rect { left, top, width, height }, 4, 3),
  )
}

test "a rectangle may hang beyond any side of the frame" {
  expect reached(1, 1, 2, 1) == drawn(".... .##. ....")
  expect reached(-2, -2, 3, 4) == drawn("#... #... ....")
  expect reached(2, 2, 9, 9) == drawn(".... .... ..##")
  expect reached(-(1 << 55), -(1 << 55), 1 << 56, 1 << 56) == drawn("#### #### ####")
}

test "a rectangle that's all beyond the frame reaches nothing, however far off it is" {
  expect reached(each(-3, 4), 0, 3, 3).count() == 0
  expect reached(0, each(-3, 3), 3, 3).count() == 0

  far = each(Int.min_value(), Int.max_value())
  expect reached(far, 0, 1 << 56, 1 << 56).count() == 0
  expect reached(0, far, 1 << 56, 1 << 56).count() == 0
}

test "confining matches the plain version" (seed: u64) {
  var rng = random.new(seed)
  before = if rng.chance(0.2) { tall_grid(edit rng, 66) } else { any_grid(edit rng) }
  after = grid_of_size(edit rng, before.width, before.height)
  (area, plain_area) = any_area(edit rng, before)
  expect confine(packed(before), packed(after), pixels_in(area, before.width, before.height))
    == packed(plain.confine(before, after, plain_area))
}

// Trims a drawing in the columns start..end.
fn trimmed_in(drawing: Str, start: Int, end: Int) -> Mask {
  before = drawn(drawing)
  after = whiskers.trim(before, Brush.square(1), 100, none, none)
  columns = Rect { left: start, top: 0, width: end - start, height: 99 }
  confine_trimming(before, after, pixels_in(columns, before.width, before.height))
}

const long_thread = ".......... .###...... .########. .###...... .........."

test "a whisker loses its tip, if that's all that's in the rectangle" {
  expect trimmed_in(long_thread, 6, 10)
    == drawn(".......... .###...... .#####.... .###...... ..........")
}

test "a whisker stays whole if its tip would come loose" {
  (start, end) = each((0, 5), (4, 8), (6, 7))
  expect trimmed_in(long_thread, start, end) == drawn(long_thread)
}

test "sparing one whisker doesn't spare another" {
  expect trimmed_in("........ .######. .###.... .####... ........", 4, 6)
    == drawn("........ .######. .###.... .###.... ........")
}

test "a loop may lose one foot, since it hangs by the other, but not both" {
  loop_on_bar = "....... ..###.. ..#.#.. .#####. .#####. .#####. ......."
  expect trimmed_in(loop_on_bar, 0, 3)
    == drawn("....... ...##.. ....#.. .#####. .#####. .#####. .......")

  before = drawn(loop_on_bar)
  after = whiskers.trim(before, Brush.square(1), 100, none, none)
  feet = pixels_in(Rect { left: 0, top: 2, width: 7, height: 1 }, 7, 7)
  expect confine_trimming(before, after, feet) == before
}

fn expect_uncut(before: Grid, after: Grid, area: Rect, plain_area: plain.Area) {
  expected = plain.confine_trimming(before, after, plain_area)
  expect confine_trimming(
    packed(before),
    packed(after),
    pixels_in(area, before.width, before.height),
  ) == packed(expected)

  // No piece is cut, and a whisker is spared only if one would be.
  count = plain.piece_count(before)
  unspared = plain.confine(before, after, plain_area)
  expect plain.piece_count(expected) == count
  expect (expected == unspared) == (plain.piece_count(unspared) == count)
}

test "confined trimming matches the plain version, and cuts nothing" (seed: u64) {
  var rng = random.new(seed)
  (before, _, offsets) = samples.ragged_scene(edit rng)
  (keep, exclude) = (samples.dabs_for(edit rng, before), samples.dabs_for(edit rng, before))
  after = plain.trim_whiskers(before, offsets, 1 << 56, keep, exclude)
  for _ in 0..4 {
    (area, plain_area) = any_area(edit rng, before)
    expect_uncut(before, after, area, plain_area)
  }
}
