import random
import ./test/plain { Grid }
import ./test/samples { any_brush, any_grid, any_limit, marks_for, packed }

// Reads a drawing that has a space between its rows.
fn drawn(drawing: Str) -> Mask { Mask.from_text(drawing.replace(" ", "\n")) }

test "a recipe returns the cleaned mask, its bounds and the changed pixels" {
  rough = drawn("#..... ..###. ..#.#. ..###.")
  cleaned = clean(rough, [:remove_specks(under: 2), :fill_holes(under: 2)])
  expect cleaned.mask == drawn("...... ..###. ..###. ..###.")
  expect cleaned.bounds == Rect { left: 2, top: 1, width: 3, height: 3 }
  expect cleaned.changed == drawn("#..... ...... ...#.. ......")
}

test "an empty recipe changes nothing, and an empty result has no bounds" {
  expect clean(drawn("#."), []).changed == drawn("..")
  expect clean(drawn("#."), [:remove_specks(under: 2)]).bounds is none
}

test "a marked pixel stays as it came, even where the marks disagree with it or each other" {
  rough = drawn("#.#.#.#.")
  marks = Marks { keep: drawn("####...."), exclude: drawn("..####..") }
  expect clean(rough, [:grow(Brush.square(9))], marks).mask == drawn("#.#.#.##")
  expect clean(rough, [:shrink(Brush.square(9))], marks).mask == drawn("#.#.#...")
}

test "a later step doesn't build on a change to a marked pixel" {
  step = Step.grow(Brush.square(1))
  cleaned = clean(drawn("#...."), [step, step, step], Marks { exclude: drawn("..#..") })
  expect cleaned.mask == drawn("##...")
}

test "marks of another size are refused" {
  other = each(Mask.new(3, 2), Mask.new(2, 3))
  expect clean(Mask.new(2, 2), [], Marks { keep: other }) fails :keep
  expect clean(Mask.new(2, 2), [], Marks { exclude: other }) fails :exclude
}

// Returns a step, and the same one for the plain version.
fn any_step(edit rng: random.Rng) -> (Step, plain.Step) {
  (shape, offsets) = any_brush(edit rng)
  under = any_limit(edit rng)
  match rng.below(5) {
    0 => (:grow(shape), :grow(offsets))
    1 => (:shrink(shape), :shrink(offsets))
    2 => (:close_cracks(shape), :close_cracks(offsets))
    3 => (:remove_specks(under), :remove_specks(under))
    else => (:fill_holes(under), :fill_holes(under))
  }
}

test "any recipe matches the same one done pixel by pixel" (seed: u64) {
  var rng = random.new(seed)
  rough = any_grid(edit rng)
  keep = marks_for(edit rng, rough)
  exclude = marks_for(edit rng, rough)
  steps = List.filled_by(rng.between(1, 4), _ => any_step(edit rng))

  marks = Marks { keep: packed(keep), exclude: packed(exclude) }
  cleaned = clean(packed(rough), steps.map(pair => pair.0), marks)
  expected = plain.clean(rough, steps.map(pair => pair.1), keep, exclude)
  changed = Grid(rough.width, rough.height, (x, y) => expected.get(x, y) != rough.get(x, y))
  expect cleaned.mask == packed(expected)
  expect cleaned.changed == packed(changed)
  expect cleaned.bounds.map(it => (it.left, it.top, Int(it.width), Int(it.height)))
    == expected.bounds()
}

test "any recipe without marks matches the same one done pixel by pixel" (seed: u64) {
  var rng = random.new(seed)
  rough = any_grid(edit rng)
  unmarked = Grid(rough.width, rough.height, (_, _) => false)
  steps = List.filled_by(rng.between(2, 4), _ => any_step(edit rng))
  expected = plain.clean(rough, steps.map(pair => pair.1), unmarked, unmarked)
  expect clean(packed(rough), steps.map(pair => pair.0)).mask == packed(expected)
}

test "each failure says what's wrong" {
  expect "{MisfitMarks.keep}" == "the keep marks aren't the same size as the mask"
  expect "{EmptyBrush {}}" == "a brush needs at least one pixel"
  expect "{BadPixels.wrong_size(3, 2, 4)}" == "3 bytes aren't a picture of 2 by 4"
  expect "{BadPixels.bad_character(2, 4)}" == "pixel 2 of row 4 isn't '#' or '.'"
}
