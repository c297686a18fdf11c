// Grows, shrinks and repairs one-bit product silhouettes, sixty-four pixels at a time.

pub module

import ./src/brush
import ./src/mask
import ./src/morphology
import ./src/picture { picture_of }
import ./src/recipe_rules {
  area_of, fits, is_marked, leaves_marked_pixels, may_change, outcome_of, pixel_by_pixel, restored,
  trims, unconfined,
}
import ./src/rectangles
import ./src/regions
import ./src/whisker_rules
import ./src/whiskers

pub type Mask = mask.Mask
pub type Side = mask.Side
pub type Rect = mask.Rect
pub type BadPixels = mask.BadPixels
pub type Brush = brush.Brush
pub type EmptyBrush = brush.EmptyBrush

// One step of a recipe. Sizes are numbers of pixels.
pub type Step =
  | grow(Brush)                        // Stamps the brush on every product pixel.
  | shrink(Brush)                      // Leaves the pixels where the brush touches no background.
  | close_cracks(Brush)                // Fills the gaps that the brush doesn't fit into.
  | remove_specks(under: Size)         // Removes the pieces that are smaller than this.
  | fill_holes(under: Size)            // Fills the enclosed holes that are smaller than this.
  | trim_whiskers(Brush, under: Size)  // Removes small thin parts that hang off the outline.
  | within(Rect, Step)                 // Does another step, but changes only this rectangle.

// The areas that a retoucher has protected. No step changes a pixel that's in either one, and a
// thin part that has such a pixel isn't trimmed.
pub data Marks {
  keep: Mask? = none,     // A piece that has one of these pixels isn't removed as a speck.
  exclude: Mask? = none,  // A hole that has one of these pixels isn't filled.
}

pub data Cleaned {
  mask: Mask,
  bounds: Rect?,  // This is none if no product is left.
  changed: Mask,  // The pixels that differ from the rough mask's.
}

// Says which marks aren't the size of the rough mask.
pub type MisfitMarks = keep | exclude

MisfitMarks is Shown {
  fn text(self) -> Text { "the {@name} marks aren't the same size as the mask" }
}

// Does the steps of a recipe in order.
pub fn clean(take rough: Mask, recipe: [Step], marks: Marks = Marks {}) -> Cleaned
    fails MisfitMarks {
  claim succeeds == (fits(marks.keep, old rough) and fits(marks.exclude, old rough))
  claim if succeeds {
    picture_of(result.mask) == pixel_by_pixel(picture_of(old rough), recipe, marks)
  }

  claim if succeeds { leaves_marked_pixels(result.mask, old rough, marks) }
  claim if succeeds {
    result.mask.has_size_of(old rough) and result.changed.has_size_of(old rough)
  }

  claim if succeeds {
    every x: Int, y: Int {
      result.changed.get(x, y) == (result.mask.get(x, y) != (old rough).get(x, y))
    }
  }

  claim if succeeds { result.mask.has_bounds(result.bounds) }

  if marks.keep is some(area) and not area.has_size_of(rough) { fail :keep }
  if marks.exclude is some(area) and not area.has_size_of(rough) { fail :exclude }

  keep = marks.keep.map(area => mask.Stencil(area))
  exclude = marks.exclude.map(area => mask.Stencil(area))
  is_marked_anywhere = keep is not none or exclude is not none

  var current = mask.duplicate(rough), queue = morphology.Queue()
  for done, step in recipe {
    invariant queue.outcome(current) == pixel_by_pixel(picture_of(rough), recipe[..done], marks)
    invariant queue.is_empty() or not is_marked_anywhere

    // Marked pixels are put back after each step, so that no later step builds on a change to one.
    invariant leaves_marked_pixels(current, rough, marks)

    start(step, edit current, edit queue, marks)
    spec proposed = queue.outcome(current)
    if is_marked_anywhere {
      queue.finish(edit current)
      restore(edit current, rough, keep, exclude, proof_only(marks))
    }

    proof picture.same_pixels(queue.outcome(current), restored(proposed, picture_of(rough), marks))
    prove recipe[..done + 1][..done] == recipe[..done]
  }

  if not is_marked_anywhere { queue.finish(edit current) }  // Otherwise it's empty.

  // The changes take over the rough mask's memory.
  Cleaned { bounds: current.bounds(), changed: rough.changes_from(current), mask: current }
}

// The product pixels that the brush can't be laid over without covering background inside the
// frame. `:trim_whiskers` removes no others.
pub fn thin_pixels(mask: Mask, brush: Brush) -> Mask {
  claim picture.shows(result, whisker_rules.thin_of(picture_of(mask), brush))

  whiskers.thin_pixels(mask, brush)
}

// Puts the marked pixels back as they were in the rough mask.
fn restore(
  edit current: Mask,
  rough: Mask,
  keep: mask.Stencil?,
  exclude: mask.Stencil?,
  marks: ProofOnly<Marks>,
) {
  proved require is_stencil_of(keep, marks.keep), is_stencil_of(exclude, marks.exclude)
  proved require current.has_size_of(rough)
  claim picture_of(current) == restored(picture_of(old current), picture_of(rough), marks)
  claim leaves_marked_pixels(current, rough, marks)

  if keep is some(stencil) { stencil.patch(edit current, rough) }
  if exclude is some(stencil) { stencil.patch(edit current, rough) }
  prove every x: Int, y: Int {
    current.get(x, y)
      == if is_marked(marks, x, y) { rough.get(x, y) } else { (old current).get(x, y) }
  }

  prove every x in 0..rough.width {
    every y in 0..rough.height {
      current.get(x, y) == restored(picture_of(old current), picture_of(rough), marks).has(x, y)
    }
  }

  proof picture.same_pixels(
    picture_of(current),
    restored(picture_of(old current), picture_of(rough), marks),
  )
}

spec fn is_stencil_of(stencil: mask.Stencil?, marked: Mask?) -> Bool {
  if stencil is some(made) {
    marked is some(area) and identical(made.area, area)
  } else {
    marked is none
  }
}

// Does a step, or leaves it in the queue.
fn start(step: Step, edit current: Mask, edit queue: morphology.Queue, marks: Marks) {
  claim queue.outcome(current) == outcome_of(step, (old queue).outcome(old current), marks)

  :within(area, inner) = step else {
    start_unconfined(step, edit current, edit queue, marks)
    return
  }

  queue.finish(edit current)
  var after = mask.duplicate(current)
  start_unconfined(step, edit after, edit queue, marks)
  queue.finish(edit after)

  // Whether a whisker would come loose depends on all of the rectangles at once.
  inside = inner.overlap_with(area, current.width, current.height)
  proof picture.is_picture_of(inside, area_of(step, current.width, current.height))
  current = if step.is_trimming() {
    rectangles.confine_trimming(current, after, inside)
  } else {
    rectangles.confine(current, after, inside)
  }
}

// The same, as if the step had no rectangles.
fn start_unconfined(step: Step, edit current: Mask, edit queue: morphology.Queue, marks: Marks) {
  claim queue.outcome(current) == unconfined(step, (old queue).outcome(old current), marks)

  match step {
    :grow(shape) => queue.add(edit current, :grow, shape)
    :shrink(shape) => queue.add(edit current, :shrink, shape)
    :close_cracks(shape) => queue.add(edit current, :close_cracks, shape)
    :remove_specks(under) => {
      queue.finish(edit current)
      current = regions.remove_specks(current, under, marks.keep)
    }
    :fill_holes(under) => {
      queue.finish(edit current)
      current = regions.fill_holes(current, under, marks.exclude)
    }
    :trim_whiskers(shape, under) => {
      queue.finish(edit current)
      current = whiskers.trim(current, shape, under, marks.keep, marks.exclude)
    }
    :within(_, inner) => start_unconfined(inner, edit current, edit queue, marks)
  }
}

// The pixels of a frame that are in an area, and in all of the step's rectangles.
fn Step.overlap_with(self, area: Rect, width: Side, height: Side) -> Mask {
  claim result.width == width, result.height == height
  claim every x in 0..width {
    every y in 0..height {
      result.has(x, y) == (area.has(x, y) and may_change(self, x, y))
    }
  }

  :within(other, inner) = self else return rectangles.pixels_of(area, width, height)
  inner.overlap_with(other, width, height).intersection(rectangles.pixels_of(area, width, height))
}

fn Step.is_trimming(self) -> Bool {
  claim result == trims(self)

  if self is :within(_, step) { step.is_trimming() } else { self is :trim_whiskers(..) }
}
