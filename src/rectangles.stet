// Confines a step to a rectangle. The step is done on the whole mask, so that it sees all of it,
// and then only the rectangle's pixels are taken from that.
//
// rectangle_rules.stet says what the result has to be.

import ./mask { Mask, Rect, Side, duplicate }
import ./picture { picture_of, shows }
import ./rectangle_rules
import ./selection { pieces_with }
import ./whiskers { pixels_meeting }

// Takes the pixels in the area from `after`, and leaves the rest.
pub fn confine(take before: Mask, after: Mask, area: Rect) -> Mask {
  claim shows(result, rectangle_rules.confined(picture_of(old before), picture_of(after), area))

  inside = pixels_of(area, before.width, before.height)
  before.patched(after, inside)
}

// The same for trimming, which mustn't cut a piece in two. A whisker's pixels outside the area have
// to stay, so if some of those would come loose, all of it stays.
pub fn confine_trimming(take before: Mask, after: Mask, area: Rect) -> Mask {
  inside = pixels_of(area, before.width, before.height)
  whiskers = duplicate(before).without(after)
  spared = pieces_with(loose_in(duplicate(whiskers).without(inside), after), whiskers)
  before.without(whiskers.intersection(inside).without(spared))
}

// The stubs that don't meet the trimmed mask.
fn loose_in(take stubs: Mask, trimmed: Mask) -> Mask {
  attached = pieces_with(pixels_meeting(stubs, trimmed), stubs)
  stubs.without(attached)
}

// A mask of this size that has the part of an area that's inside its frame.
fn pixels_of(area: Rect, width: Side, height: Side) -> Mask {
  claim result.width == width, result.height == height
  claim every x in 0..width {
    every y in 0..height { result.has(x, y) == area.has(x, y) }
  }

  var pixels = Mask.new(width, height)

  // This comes first, since the far sides of such an area may not fit in an Int.
  if area.left >= width or area.top >= height { return pixels }

  (left, right) = (max(area.left, 0), min(area.left + area.width, width))
  (top, bottom) = (max(area.top, 0), min(area.top + area.height, height))
  if left < right and top < bottom {
    pixels.fill(Rect { left, top, width: right - left, height: bottom - top })
  }

  pixels
}
