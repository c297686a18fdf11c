// Confines a step to a rectangle. The step is done on the whole mask, so that it sees all of it,
// and then only the rectangle's pixels are taken from that.
//
// rectangle_rules.stet says what the result has to be.

part proofs/rectangles

import ./mask { Mask, Rect, Side, duplicate }
import ./picture { Picture, Spot, picture_of, shows }
import ./rectangle_rules { ConfinedTrim, is_loose }
import ./selection { is_seeded, pieces_with }
import ./whiskers { meets_product, pixels_meeting }

// Takes the pixels in the area from `after`, and leaves the rest.
pub fn confine(take before: Mask, after: Mask, area: Mask) -> Mask {
  claim shows(
    result,
    rectangle_rules.confined(picture_of(old before), picture_of(after), picture_of(area)),
  )

  before.patched(after, area)
}

// The same for trimming, which mustn't cut a piece in two. A whisker's stubs, which are its parts
// outside the area, have to stay. So if one of those would come loose, all of the whisker stays.
pub fn confine_trimming(take before: Mask, after: Mask, area: Mask) -> Mask {
  spec trim = ConfinedTrim {
    before: picture_of(old before),
    after: picture_of(after),
    area: picture_of(area),
  }

  claim shows(result, trim.outcome())

  whiskers = duplicate(before).without(after)
  proof picture.is_picture_of(whiskers, trim.whiskers())

  stubs = duplicate(whiskers).without(area)
  proof picture.is_picture_of(stubs, trim.stubs())

  loose = loose_in(stubs, after)
  spared = pieces_with(loose, whiskers)
  proof spared_has_loose_stub(trim, loose)

  trimmed = before.without(whiskers.intersection(area).without(spared))
  prove every x in 0..trimmed.width {
    every y in 0..trimmed.height { trimmed.get(x, y) == trim.outcome().has(x, y) }
  }

  trimmed
}

// The stubs that meet none of the trimmed mask.
fn loose_in(take stubs: Mask, trimmed: Mask) -> Mask {
  claim result.has_size_of(old stubs)
  claim every spot: Spot {
    result.has(spot.x, spot.y) == is_loose(picture_of(old stubs), picture_of(trimmed), spot)
  }

  bases = pixels_meeting(stubs, trimmed)
  attached = pieces_with(bases, stubs)
  proof loose_has_no_base(picture_of(stubs), picture_of(trimmed), bases)
  stubs.without(attached)
}

// A mask of this size that has the part of an area that's inside its frame.
pub fn pixels_of(area: Rect, width: Side, height: Side) -> Mask {
  claim result.width == width, result.height == height
  claim every x in 0..width {
    every y in 0..height { result.has(x, y) == area.has(x, y) }
  }

  var pixels = Mask.new(width, height)

  // This comes first, since the far sides of such an area may not fit in an Int.
  if area.left >= width or area.top >= height { return pixels }

  (left, right) = (max(area.left, 0), min(area.left + area.width, width))
  (top, bottom) = (max(area.top, 0), min(area.top + area.height, height))
  if left < right and top < bottom {
    pixels.fill(Rect { left, top, width: right - left, height: bottom - top })
  }

  pixels
}
