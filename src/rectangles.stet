// Confines a step to a rectangle. The step is done on the whole mask, so that it sees all of it,
// and then only the rectangle's pixels are taken from that.
//
// rectangle_rules.stet says what the result has to be.

import ./mask { Mask, Rect, Side }
import ./picture { picture_of, shows }
import ./rectangle_rules

// Takes the pixels in the area from `after`, and leaves the rest.
pub fn confine(take before: Mask, after: Mask, area: Rect) -> Mask {
  claim shows(result, rectangle_rules.confined(picture_of(old before), picture_of(after), area))

  inside = pixels_of(area, before.width, before.height)
  before.patched(after, inside)
}

// A mask of this size that has the part of an area that's inside its frame.
fn pixels_of(area: Rect, width: Side, height: Side) -> Mask {
  claim result.width == width, result.height == height
  claim every x in 0..width {
    every y in 0..height { result.has(x, y) == area.has(x, y) }
  }

  var pixels = Mask.new(width, height)

  // This comes first, since the far sides of such an area may not fit in an Int.
  if area.left >= width or area.top >= height { return pixels }

  (left, right) = (max(area.left, 0), min(area.left + area.width, width))
  (top, bottom) = (max(area.top, 0), min(area.top + area.height, height))
  if left < right and top < bottom {
    pixels.fill(Rect { left, top, width: right - left, height: bottom - top })
  }

  pixels
}
