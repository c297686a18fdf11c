// Confines a step to its rectangles. The step is done on the whole mask, so that it sees all of it,
// and then only the pixels in their overlap are taken from that.
//
// rectangle_rules.stet says what the result has to be.

part proofs/rectangles

import ../cutout { Marks, Step }
import ./mask { Mask, Rect, Side, duplicate }
import ./morphology { Queue }
import ./picture { Picture, Spot, picture_of, shows }
import ./recipe
import ./recipe_rules { area_of, may_change, outcome_of, trims, unconfined }
import ./rectangle_rules { ConfinedTrim, is_loose }
import ./seeding { is_seeded, meets_product, pieces_with, pixels_meeting }

// Does a step that has at least one rectangle.
pub fn run_confined(take before: Mask, step: Step, marks: Marks) -> Mask {
  proved require step is :within(..)
  decreases 1  // The step that it passes back to `recipe.start` has no rectangles.
  claim shows(result, outcome_of(step, picture_of(old before), marks))

  (width, height) = (before.width, before.height)
  (bare, inside) = unwrap(step, Rect { left: 0, top: 0, width, height })
  var after = duplicate(before), queue = Queue()
  recipe.start(bare, edit after, edit queue, marks)
  queue.finish(edit after)

  // It's confined just once, since whether a whisker comes loose depends on all of the rectangles.
  area = pixels_of(inside, width, height)
  proof picture.is_picture_of(area, area_of(step, width, height))
  if bare is :trim_whiskers(..) {
    confine_trimming(before, after, area)
  } else {
    confine(before, after, area)
  }
}

// Takes a step's rectangles off. Returns what's left of the step, and the part of the frame that's
// in all of them.
fn unwrap(step: Step, frame: Rect) -> (read Step, Rect?) {
  claim result.0 is not :within(..) and trims(result.0) == trims(step)
  claim every before: Picture, marks: Marks {
    unconfined(result.0, before, marks) == unconfined(step, before, marks)
  }

  claim every x: Int, y: Int {
    area_has(result.1, x, y) == (frame.has(x, y) and may_change(step, x, y))
  }

  :within(area, inner) = step else return (step, frame)
  (bare, inside) = unwrap(inner, frame)
  (bare, overlap(inside, area))
}

// The part of `inside` that's in an area. `inside` is part of a frame, and the area may be
// anywhere.
fn overlap(inside: Rect?, area: Rect) -> Rect? {
  claim every x: Int, y: Int {
    area_has(result, x, y) == (area_has(inside, x, y) and area.has(x, y))
  }

  box = try inside

  // This comes first, since the far sides of such an area may not fit in an Int.
  if area.left >= box.left + box.width or area.top >= box.top + box.height { return none }

  (left, right) = (max(area.left, box.left), min(area.left + area.width, box.left + box.width))
  (top, bottom) = (max(area.top, box.top), min(area.top + area.height, box.top + box.height))
  if left >= right or top >= bottom { return none }
  Rect { left, top, width: right - left, height: bottom - top }
}

// A mask of this size that has just one part of its frame.
fn pixels_of(inside: Rect?, width: Side, height: Side) -> Mask {
  claim result.width == width, result.height == height
  claim every x in 0..width {
    every y in 0..height { result.has(x, y) == area_has(inside, x, y) }
  }

  var pixels = Mask.new(width, height)
  if inside is some(box) { pixels.fill(box) }
  pixels
}

// Whether a pixel is in a rectangle, where none stands for an empty one.
spec fn area_has(area: Rect?, x: Int, y: Int) -> Bool { area is some(box) and box.has(x, y) }

// Takes the pixels in the area from `after`, and leaves the rest.
fn confine(take before: Mask, after: Mask, area: Mask) -> Mask {
  claim shows(
    result,
    rectangle_rules.confined(picture_of(old before), picture_of(after), picture_of(area)),
  )

  before.patched(after, area)
}

// The same for trimming, which mustn't cut a piece in two. A whisker's stubs, which are its parts
// outside the area, have to stay. So if one of those would come loose, all of the whisker stays.
fn confine_trimming(take before: Mask, after: Mask, area: Mask) -> Mask {
  spec trim = ConfinedTrim {
    before: picture_of(old before),
    after: picture_of(after),
    area: picture_of(area),
  }

  claim shows(result, trim.outcome())

  whiskers = duplicate(before).without(after)
  proof picture.is_picture_of(whiskers, trim.whiskers())

  stubs = duplicate(whiskers).without(area)
  proof picture.is_picture_of(stubs, trim.stubs())

  loose = loose_in(stubs, after)
  spared = pieces_with(loose, whiskers)
  proof spared_has_loose_stub(trim, loose)

  trimmed = before.without(whiskers.intersection(area).without(spared))
  prove every x in 0..trimmed.width {
    every y in 0..trimmed.height { trimmed.get(x, y) == trim.outcome().has(x, y) }
  }

  trimmed
}

// The stubs that meet none of the trimmed mask.
fn loose_in(take stubs: Mask, trimmed: Mask) -> Mask {
  claim result.has_size_of(old stubs)
  claim every spot: Spot {
    result.has(spot.x, spot.y) == is_loose(picture_of(old stubs), picture_of(trimmed), spot)
  }

  bases = pixels_meeting(stubs, trimmed)
  attached = pieces_with(bases, stubs)
  proof loose_has_no_base(picture_of(stubs), picture_of(trimmed), bases)
  stubs.without(attached)
}
