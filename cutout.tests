import random
import ./test/plain { Grid }
import ./test/recipes { any_step }
import ./test/samples { any_grid, banded_grid, grid_of_size, tall_grid }

// Reads a drawing that has a space between its rows.
fn drawn(drawing: Str) -> Mask { Mask.from_text(drawing.replace(" ", "\n")) }

test "a recipe returns the cleaned mask, its bounds and the changed pixels" {
  rough = drawn("#..... ..###. ..#.#. ..###.")
  cleaned = clean(rough, [:remove_specks(under: 2), :fill_holes(under: 2)])
  expect cleaned.mask == drawn("...... ..###. ..###. ..###.")
  expect cleaned.bounds == Rect { left: 2, top: 1, width: 3, height: 3 }
  expect cleaned.changed == drawn("#..... ...... ...#.. ......")
}

test "an empty recipe changes nothing, and an empty result has no bounds" {
  expect clean(drawn("#."), []).changed == drawn("..")
  expect clean(drawn("#."), [:remove_specks(under: 2)]).bounds is none
}

test "a marked pixel stays as it came, even where the marks disagree with it or each other" {
  rough = drawn("#.#.#.#.")
  marks = Marks { keep: drawn("####...."), exclude: drawn("..####..") }
  expect clean(rough, [:grow(Brush.square(9))], marks).mask == drawn("#.#.#.##")
  expect clean(rough, [:shrink(Brush.square(9))], marks).mask == drawn("#.#.#...")
}

test "a later step doesn't build on a change to a marked pixel" {
  step = Step.grow(Brush.square(1))
  cleaned = clean(drawn("#...."), [step, step, step], Marks { exclude: drawn("..#..") })
  expect cleaned.mask == drawn("##...")
}

test "shrinking with a brush that's drawn off center adds no stripe along the frame" {
  step = Step.shrink(Brush.from_mask(drawn("##... ##... ..... ..... .....")))
  expect clean(Mask.new(6, 5), [step]).bounds is none

  cleaned = clean(drawn("...... ..##.. ..##.. ...... ......"), [step])
  expect cleaned.mask == drawn("...... ...... ...... ....#. ......")
}

test "no recipe makes product out of nothing" (seed: u64) {
  var rng = random.new(seed)
  blank = Mask.new(rng.between(1, 130), rng.between(1, 9))
  recipe = List.filled_by(rng.between(1, 4), _ => any_step(edit rng).0)
  expect clean(blank, recipe).bounds is none
}

test "marks of another size are refused" {
  other = each(Mask.new(3, 2), Mask.new(2, 3))
  expect clean(Mask.new(2, 2), [], Marks { keep: other }) fails :keep
  expect clean(Mask.new(2, 2), [], Marks { exclude: other }) fails :exclude
}

fn expect_plain_result(edit rng: random.Rng, rough: Grid, is_marked: Bool) {
  steps = List.filled_by(rng.between(if is_marked { 1 } else { 2 }, 4), _ => any_step(edit rng))
  expect recipes.first_mistake(edit rng, rough, steps, is_marked) is none
}

test "any recipe matches the same one done pixel by pixel" (seed: u64) {
  var rng = random.new(seed)
  rough = any_grid(edit rng)
  expect_plain_result(edit rng, rough, is_marked: true)
}

test "any recipe without marks matches the same one done pixel by pixel" (seed: u64) {
  var rng = random.new(seed)
  rough = any_grid(edit rng)
  expect_plain_result(edit rng, rough, is_marked: false)
}

// These masks are thin, to keep the plain version quick. test/drawn_recipes.stet has some that are
// tall and wide at once.
test "any recipe matches on a mask of several bands" (seed: u64, is_marked: Bool) {
  var rng = random.new(seed)
  width = [1, 5, 12, 66][rng.below(4)]
  rough = tall_grid(edit rng, width)
  expect_plain_result(edit rng, rough, is_marked)
}

test "any recipe matches on a mask of several tiles" (seed: u64, is_marked: Bool) {
  var rng = random.new(seed)
  (width, height) = ([1537, 1793, 1857, 3600][rng.below(4)], rng.between(1, 6))
  rough = grid_of_size(edit rng, width, height)
  expect_plain_result(edit rng, rough, is_marked)
}

test "any recipe matches on a mask that's shared among cores" (seed: u64, is_marked: Bool) {
  set_time_limit(120s)
  var rng = random.new(seed)
  height = rng.between(16_384, 16_700)
  rough = banded_grid(edit rng, 3, height)
  expect_plain_result(edit rng, rough, is_marked)
}

test "each failure says what's wrong" {
  expect "{MisfitMarks.keep}" == "the keep marks aren't the same size as the mask"
  expect "{EmptyBrush {}}" == "a brush needs at least one pixel"
  expect "{BadPixels.wrong_size(3, 2, 4)}" == "3 bytes aren't a picture of 2 by 4"
  expect "{BadPixels.bad_character(2, 4)}" == "pixel 2 of row 4 isn't '#' or '.'"
}
