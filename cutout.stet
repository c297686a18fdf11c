// Grows, shrinks and repairs one-bit product silhouettes, sixty-four pixels at a time.

pub module

import ./src/brush
import ./src/brush_rules
import ./src/mask
import ./src/morphology
import ./src/picture { Picture, picture_of }
import ./src/rectangle_rules
import ./src/rectangles
import ./src/region_rules
import ./src/regions
import ./src/whisker_rules
import ./src/whiskers

pub type Mask = mask.Mask
pub type Side = mask.Side
pub type Rect = mask.Rect
pub type BadPixels = mask.BadPixels
pub type Brush = brush.Brush
pub type EmptyBrush = brush.EmptyBrush

// One step of a recipe. Sizes are numbers of pixels.
pub type Step =
  | grow(Brush)                        // Stamps the brush on every product pixel.
  | shrink(Brush)                      // Leaves the pixels where the brush touches no background.
  | close_cracks(Brush)                // Fills the gaps that the brush doesn't fit into.
  | remove_specks(under: Size)         // Removes the pieces that are smaller than this.
  | fill_holes(under: Size)            // Fills the enclosed holes that are smaller than this.
  | trim_whiskers(Brush, under: Size)  // Removes small thin parts that hang off the outline.
  | within(Rect, Step)                 // Does another step, but changes only this rectangle.

// The areas that a retoucher has protected. No step changes a pixel that's in either one, and a
// thin part that has such a pixel isn't trimmed.
pub data Marks {
  keep: Mask? = none,     // A piece that has one of these pixels isn't removed as a speck.
  exclude: Mask? = none,  // A hole that has one of these pixels isn't filled.
}

pub data Cleaned {
  mask: Mask,
  bounds: Rect?,  // This is none if no product is left.
  changed: Mask,  // The pixels that differ from the rough mask's.
}

// Says which marks aren't the size of the rough mask.
pub type MisfitMarks = keep | exclude

MisfitMarks is Shown {
  fn text(self) -> Text { "the {@name} marks aren't the same size as the mask" }
}

// Does the steps of a recipe in order.
pub fn clean(take rough: Mask, recipe: [Step], marks: Marks = Marks {}) -> Cleaned
    fails MisfitMarks {
  claim succeeds == (fits(marks.keep, old rough) and fits(marks.exclude, old rough))
  claim if succeeds {
    picture_of(result.mask) == pixel_by_pixel(picture_of(old rough), recipe, marks)
  }

  claim if succeeds { leaves_marked_pixels(result.mask, old rough, marks) }
  claim if succeeds {
    result.mask.has_size_of(old rough) and result.changed.has_size_of(old rough)
  }

  claim if succeeds {
    every x: Int, y: Int {
      result.changed.get(x, y) == (result.mask.get(x, y) != (old rough).get(x, y))
    }
  }

  claim if succeeds { result.mask.has_bounds(result.bounds) }

  if marks.keep is some(area) and not area.has_size_of(rough) { fail :keep }
  if marks.exclude is some(area) and not area.has_size_of(rough) { fail :exclude }

  keep = marks.keep.map(area => mask.Stencil(area))
  exclude = marks.exclude.map(area => mask.Stencil(area))
  is_marked_anywhere = keep is not none or exclude is not none

  var current = mask.duplicate(rough), queue = morphology.Queue()
  for done, step in recipe {
    invariant queue.outcome(current) == pixel_by_pixel(picture_of(rough), recipe[..done], marks)
    invariant queue.is_empty() or not is_marked_anywhere

    // Marked pixels are put back after each step, so that no later step builds on a change to one.
    invariant leaves_marked_pixels(current, rough, marks)

    start(step, edit current, edit queue, marks)
    spec proposed = queue.outcome(current)
    if is_marked_anywhere {
      queue.finish(edit current)
      restore(edit current, rough, keep, exclude, proof_only(marks))
    }

    proof picture.same_pixels(queue.outcome(current), restored(proposed, picture_of(rough), marks))
    prove recipe[..done + 1][..done] == recipe[..done]
  }

  if not is_marked_anywhere { queue.finish(edit current) }  // Otherwise it's empty.

  // The changes take over the rough mask's memory.
  Cleaned { bounds: current.bounds(), changed: rough.changes_from(current), mask: current }
}

// The product pixels that the brush can't be laid over without covering background inside the
// frame. `:trim_whiskers` removes no others.
pub fn thin_pixels(mask: Mask, brush: Brush) -> Mask {
  claim picture.shows(result, whisker_rules.thin_of(picture_of(mask), brush))

  whiskers.thin_pixels(mask, brush)
}

// Puts the marked pixels back as they were in the rough mask.
fn restore(
  edit current: Mask,
  rough: Mask,
  keep: mask.Stencil?,
  exclude: mask.Stencil?,
  marks: ProofOnly<Marks>,
) {
  proved require is_stencil_of(keep, marks.keep), is_stencil_of(exclude, marks.exclude)
  proved require current.has_size_of(rough)
  claim picture_of(current) == restored(picture_of(old current), picture_of(rough), marks)
  claim leaves_marked_pixels(current, rough, marks)

  if keep is some(stencil) { stencil.patch(edit current, rough) }
  if exclude is some(stencil) { stencil.patch(edit current, rough) }
  prove every x: Int, y: Int {
    current.get(x, y)
      == if is_marked(marks, x, y) { rough.get(x, y) } else { (old current).get(x, y) }
  }

  prove every x in 0..rough.width {
    every y in 0..rough.height {
      current.get(x, y) == restored(picture_of(old current), picture_of(rough), marks).has(x, y)
    }
  }

  proof picture.same_pixels(
    picture_of(current),
    restored(picture_of(old current), picture_of(rough), marks),
  )
}

spec fn is_stencil_of(stencil: mask.Stencil?, marked: Mask?) -> Bool {
  if stencil is some(made) {
    marked is some(area) and identical(made.area, area)
  } else {
    marked is none
  }
}

// Does a step, or leaves it in the queue.
fn start(step: Step, edit current: Mask, edit queue: morphology.Queue, marks: Marks) {
  claim queue.outcome(current) == step.outcome((old queue).outcome(old current), marks)

  :within(area, inner) = step else {
    start_unconfined(step, edit current, edit queue, marks)
    return
  }

  queue.finish(edit current)
  var unconfined = mask.duplicate(current)
  start_unconfined(step, edit unconfined, edit queue, marks)
  queue.finish(edit unconfined)

  // Whether a whisker would come loose depends on all of the rectangles at once.
  inside = inner.overlap_with(area, current.width, current.height)
  proof picture.is_picture_of(inside, step.area(current.width, current.height))
  current = if step.is_trimming() {
    rectangles.confine_trimming(current, unconfined, inside)
  } else {
    rectangles.confine(current, unconfined, inside)
  }
}

// The same, as if the step had no rectangles.
fn start_unconfined(step: Step, edit current: Mask, edit queue: morphology.Queue, marks: Marks) {
  claim queue.outcome(current) == step.unconfined((old queue).outcome(old current), marks)

  match step {
    :grow(shape) => queue.add(edit current, :grow, shape)
    :shrink(shape) => queue.add(edit current, :shrink, shape)
    :close_cracks(shape) => queue.add(edit current, :close_cracks, shape)
    :remove_specks(under) => {
      queue.finish(edit current)
      current = regions.remove_specks(current, under, marks.keep)
    }
    :fill_holes(under) => {
      queue.finish(edit current)
      current = regions.fill_holes(current, under, marks.exclude)
    }
    :trim_whiskers(shape, under) => {
      queue.finish(edit current)
      current = whiskers.trim(current, shape, under, marks.keep, marks.exclude)
    }
    :within(_, inner) => start_unconfined(inner, edit current, edit queue, marks)
  }
}

// The pixels of a frame that are in an area, and in all of the step's rectangles.
fn Step.overlap_with(self, area: Rect, width: Side, height: Side) -> Mask {
  claim result.width == width, result.height == height
  claim every x in 0..width {
    every y in 0..height { result.has(x, y) == (area.has(x, y) and @may_change(x, y)) }
  }

  :within(other, inner) = self else return rectangles.pixels_of(area, width, height)
  inner.overlap_with(other, width, height).intersection(rectangles.pixels_of(area, width, height))
}

fn Step.is_trimming(self) -> Bool {
  claim result == @trims()

  if self is :within(_, step) { step.is_trimming() } else { self is :trim_whiskers(..) }
}

// A recipe done pixel by pixel. Marked pixels are put back after each step.
internal spec fn pixel_by_pixel(rough: Picture, recipe: [Step], marks: Marks) -> Picture {
  claim result.width == rough.width and result.height == rough.height

  last = recipe.last() else return rough
  restored(
    last.outcome(pixel_by_pixel(rough, recipe[..recipe.size - 1], marks), marks),
    rough,
    marks,
  )
}

internal spec fn Step.outcome(self, before: Picture, marks: Marks) -> Picture {
  claim result.width == before.width and result.height == before.height

  after = @unconfined(before, marks)
  if self is not :within(..) { return after }

  area = @area(before.width, before.height)
  if @trims() {
    rectangle_rules.ConfinedTrim { before, after, area }.outcome()
  } else {
    rectangle_rules.confined(before, after, area)
  }
}

// The outcome that the step would have with no rectangles.
internal spec fn Step.unconfined(self, before: Picture, marks: Marks) -> Picture {
  claim result.width == before.width and result.height == before.height

  match self {
    :grow(shape) => brush_rules.grown(before, shape)
    :shrink(shape) => brush_rules.shrunk(before, shape)
    :close_cracks(shape) => brush_rules.closed(before, shape)
    :remove_specks(under) => region_rules.without_specks(before, under, marks.keep)
    :fill_holes(under) => region_rules.with_holes_filled(before, under, marks.exclude)
    :trim_whiskers(shape, under) =>
      whisker_rules.trimmed(before, shape, under, marks.keep, marks.exclude)
    :within(_, step) => step.unconfined(before, marks)
  }
}

// The pixels of a frame that are in all of the step's rectangles.
internal spec fn Step.area(self, width: Int, height: Int) -> Picture {
  picture.drawn(width, height, (x, y) => @may_change(x, y))
}

spec fn Step.may_change(self, x: Int, y: Int) -> Bool {
  if self is :within(area, step) { area.has(x, y) and step.may_change(x, y) } else { true }
}

internal spec fn Step.trims(self) -> Bool {
  match self {
    :trim_whiskers(..) => true
    :within(_, step) => step.trims()
    :grow(_) | :shrink(_) | :close_cracks(_) | :remove_specks(_) | :fill_holes(_) => false
  }
}

spec fn restored(proposed: Picture, rough: Picture, marks: Marks) -> Picture {
  picture.drawn(rough.width, rough.height, (x, y) => if is_marked(marks, x, y) {
    rough.has(x, y)
  } else {
    proposed.has(x, y)
  })
}

spec fn fits(marked: Mask?, rough: Mask) -> Bool {
  if marked is some(area) {
    area.width == rough.width and area.height == rough.height
  } else {
    true
  }
}

spec fn is_marked(marks: Marks, x: Int, y: Int) -> Bool {
  (marks.keep is some(kept) and kept.has(x, y))
    or (marks.exclude is some(excluded) and excluded.has(x, y))
}

spec fn leaves_marked_pixels(cleaned: Mask, rough: Mask, marks: Marks) -> Bool {
  every x: Int, y: Int {
    if is_marked(marks, x, y) { cleaned.get(x, y) == rough.get(x, y) }
  }
}
