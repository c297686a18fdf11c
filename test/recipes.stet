// Draws recipes, and compares what `clean` makes of them with the plain version.

import random
import ../cutout { Brush, Marks, Step }
import ./plain { Grid, Offset }
import ./samples { any_area, any_brush, any_limit, bounds_of, marks_for, packed }

// Returns a step, and the same one for the plain version.
pub fn any_step(edit rng: random.Rng) -> (Step, plain.Step) {
  (shape, offsets) = any_brush(edit rng)
  step_with(edit rng, shape, offsets)
}

// The same, with a given brush if the step needs one.
pub fn step_with(edit rng: random.Rng, shape: Brush, offsets: List<Offset>) -> (Step, plain.Step) {
  under = any_limit(edit rng)
  match rng.below(6) {
    0 => (:grow(shape), :grow(offsets))
    1 => (:shrink(shape), :shrink(offsets))
    2 => (:close_cracks(shape), :close_cracks(offsets))
    3 => (:remove_specks(under), :remove_specks(under))
    4 => (:fill_holes(under), :fill_holes(under))
    else => (:trim_whiskers(shape, under), :trim_whiskers(offsets, under))
  }
}

// Usually gives a step a rectangle, and sometimes more than one.
pub fn confined(
  edit rng: random.Rng,
  take step: (Step, plain.Step),
  grid: Grid,
) -> (Step, plain.Step) {
  for _ in 0..[0, 1, 1, 1, 2][rng.below(5)] {
    (area, plain_area) = any_area(edit rng, grid)
    step = (:within(area, step.0), :within(plain_area, step.1))
  }

  step
}

// Cleans a mask both ways, and names the first part of the results that differs.
pub fn first_mistake(
  edit rng: random.Rng,
  rough: Grid,
  steps: [(Step, plain.Step)],
  is_marked: Bool,
) -> Text? {
  unmarked = Grid(rough.width, rough.height, (_, _) => false)
  keep = if is_marked { marks_for(edit rng, rough) } else { unmarked }
  exclude = if is_marked { marks_for(edit rng, rough) } else { unmarked }
  marks = if is_marked { Marks { keep: packed(keep), exclude: packed(exclude) } } else { Marks {} }
  cleaned = cutout.clean(packed(rough), steps.map(pair => pair.0), marks) catch e { return "{e}" }

  expected = plain.clean(rough, steps.map(pair => pair.1), keep, exclude)
  changed = Grid(rough.width, rough.height, (x, y) => expected.get(x, y) != rough.get(x, y))
  if cleaned.mask != packed(expected) { return "the mask" }
  if cleaned.changed != packed(changed) { return "the changes" }
  if cleaned.bounds != bounds_of(expected) { return "the bounds" }
  none
}
