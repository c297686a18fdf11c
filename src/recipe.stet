// Does a recipe's steps in order, and keeps the marked pixels as they were.
//
// recipe_rules.stet says what the result has to be.

import ../cutout { Marks, Step }
import ./mask { Mask, Stencil, duplicate }
import ./morphology { Queue }
import ./picture { picture_of }
import ./recipe_rules { is_marked, leaves_marked_pixels, outcome_of, pixel_by_pixel, restored }
import ./rectangles
import ./regions
import ./whiskers

// The marks have to be the rough mask's size.
pub fn run_recipe(rough: Mask, recipe: [Step], marks: Marks) -> Mask {
  claim picture_of(result) == pixel_by_pixel(picture_of(rough), recipe, marks)
  claim leaves_marked_pixels(result, rough, marks)

  keep = marks.keep.map(area => Stencil(area))
  exclude = marks.exclude.map(area => Stencil(area))
  is_marked_anywhere = keep is not none or exclude is not none

  var current = duplicate(rough), queue = Queue()
  for done, step in recipe {
    invariant queue.outcome(current) == pixel_by_pixel(picture_of(rough), recipe[..done], marks)
    invariant queue.is_empty() or not is_marked_anywhere

    // Marked pixels are put back after each step, so that no later step builds on a change to one.
    invariant leaves_marked_pixels(current, rough, marks)

    start(step, edit current, edit queue, marks)
    spec proposed = queue.outcome(current)
    if is_marked_anywhere {
      queue.finish(edit current)
      restore(edit current, rough, keep, exclude, proof_only(marks))
    }

    proof picture.same_pixels(queue.outcome(current), restored(proposed, picture_of(rough), marks))
  }

  if not is_marked_anywhere { queue.finish(edit current) }  // Otherwise it's empty.

  current
}

// Does a step, or leaves it in the queue. It doesn't put the marked pixels back.
pub fn start(step: Step, edit current: Mask, edit queue: Queue, marks: Marks) {
  decreases if step is :within(..) { 2 } else { 0 }  // This and `run_confined` call each other.
  claim queue.outcome(current) == outcome_of(step, (old queue).outcome(old current), marks)

  match step {
    :grow(shape) => queue.add(edit current, :grow, shape)
    :shrink(shape) => queue.add(edit current, :shrink, shape)
    :close_cracks(shape) => queue.add(edit current, :close_cracks, shape)
    :remove_specks(under) => {
      queue.finish(edit current)
      current = regions.remove_specks(current, under, marks.keep)
    }
    :fill_holes(under) => {
      queue.finish(edit current)
      current = regions.fill_holes(current, under, marks.exclude)
    }
    :trim_whiskers(shape, under) => {
      queue.finish(edit current)
      current = whiskers.trim(current, shape, under, marks.keep, marks.exclude)
    }
    :within(..) => {
      queue.finish(edit current)
      current = rectangles.run_confined(current, step, marks)
    }
  }

  // This saves a long search.
  proof if step is not :grow(_) | :shrink(_) | :close_cracks(_) {
    picture.is_picture_of(current, outcome_of(step, (old queue).outcome(old current), marks))
  }
}

// Puts the marked pixels back as they were in the rough mask.
fn restore(
  edit current: Mask,
  rough: Mask,
  keep: Stencil?,
  exclude: Stencil?,
  marks: ProofOnly<Marks>,
) {
  proved require is_stencil_of(keep, marks.keep), is_stencil_of(exclude, marks.exclude)
  proved require current.has_size_of(rough)
  claim picture_of(current) == restored(picture_of(old current), picture_of(rough), marks)
  claim leaves_marked_pixels(current, rough, marks)

  if keep is some(stencil) { stencil.patch(edit current, rough) }
  if exclude is some(stencil) { stencil.patch(edit current, rough) }
  prove every x: Int, y: Int {
    current.get(x, y)
      == if is_marked(marks, x, y) { rough.get(x, y) } else { (old current).get(x, y) }
  }

  prove every x in 0..rough.width {
    every y in 0..rough.height {
      current.get(x, y) == restored(picture_of(old current), picture_of(rough), marks).has(x, y)
    }
  }

  proof picture.same_pixels(
    picture_of(current),
    restored(picture_of(old current), picture_of(rough), marks),
  )
}

spec fn is_stencil_of(stencil: Stencil?, marked: Mask?) -> Bool {
  if stencil is some(made) {
    marked is some(area) and identical(made.area, area)
  } else {
    marked is none
  }
}
