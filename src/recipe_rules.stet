// Says what a recipe does, pixel by pixel, from the rules for each kind of step. Nothing here is
// compiled.

import ../cutout { Marks, Step }
import ./brush_rules
import ./mask { Mask }
import ./picture { Picture }
import ./rectangle_rules
import ./region_rules
import ./whisker_rules

// A recipe done pixel by pixel. Marked pixels are put back after each step.
pub spec fn pixel_by_pixel(rough: Picture, recipe: [Step], marks: Marks) -> Picture {
  claim result.width == rough.width and result.height == rough.height

  last = recipe.last() else return rough
  restored(
    outcome_of(last, pixel_by_pixel(rough, recipe[..recipe.size - 1], marks), marks),
    rough,
    marks,
  )
}

pub spec fn outcome_of(step: Step, before: Picture, marks: Marks) -> Picture {
  claim result.width == before.width and result.height == before.height

  after = unconfined(step, before, marks)
  if step is not :within(..) { return after }

  area = area_of(step, before.width, before.height)
  if trims(step) {
    rectangle_rules.ConfinedTrim { before, after, area }.outcome()
  } else {
    rectangle_rules.confined(before, after, area)
  }
}

// The outcome that the step would have with no rectangles.
pub spec fn unconfined(step: Step, before: Picture, marks: Marks) -> Picture {
  claim result.width == before.width and result.height == before.height

  match step {
    :grow(shape) => brush_rules.grown(before, shape)
    :shrink(shape) => brush_rules.shrunk(before, shape)
    :close_cracks(shape) => brush_rules.closed(before, shape)
    :remove_specks(under) => region_rules.without_specks(before, under, marks.keep)
    :fill_holes(under) => region_rules.with_holes_filled(before, under, marks.exclude)
    :trim_whiskers(shape, under) =>
      whisker_rules.trimmed(before, shape, under, marks.keep, marks.exclude)
    :within(_, inner) => unconfined(inner, before, marks)
  }
}

// The pixels of a frame that are in all of the step's rectangles.
pub spec fn area_of(step: Step, width: Int, height: Int) -> Picture {
  picture.drawn(width, height, (x, y) => may_change(step, x, y))
}

pub spec fn may_change(step: Step, x: Int, y: Int) -> Bool {
  if step is :within(area, inner) { area.has(x, y) and may_change(inner, x, y) } else { true }
}

pub spec fn trims(step: Step) -> Bool {
  match step {
    :trim_whiskers(..) => true
    :within(_, inner) => trims(inner)
    :grow(_) | :shrink(_) | :close_cracks(_) | :remove_specks(_) | :fill_holes(_) => false
  }
}

pub spec fn restored(proposed: Picture, rough: Picture, marks: Marks) -> Picture {
  picture.drawn(rough.width, rough.height, (x, y) => if is_marked(marks, x, y) {
    rough.has(x, y)
  } else {
    proposed.has(x, y)
  })
}

pub spec fn fits(marked: Mask?, rough: Mask) -> Bool {
  if marked is some(area) {
    area.width == rough.width and area.height == rough.height
  } else {
    true
  }
}

pub spec fn is_marked(marks: Marks, x: Int, y: Int) -> Bool {
  (marks.keep is some(kept) and kept.has(x, y))
    or (marks.exclude is some(excluded) and excluded.has(x, y))
}

pub spec fn leaves_marked_pixels(cleaned: Mask, rough: Mask, marks: Marks) -> Bool {
  every x: Int, y: Int {
    if is_marked(marks, x, y) { cleaned.get(x, y) == rough.get(x, y) }
  }
}
