// Finds a mask's thin pixels. whisker_rules.stet says what the result has to be.

part proofs/whiskers

import ./brush { Brush }
import ./brush_rules { closed, is_stamped }
import ./mask { Mask, duplicate }
import ./morphology
import ./picture { Picture, Spot, picture_of, shows }
import ./whisker_rules { body_of, thin_of }

// The product that the brush doesn't fit into is a crack in the background. Closing cracks lays the
// brush turned half way around, so it's given one that's turned already.
pub fn thin_pixels(mask: Mask, brush: Brush) -> Mask {
  claim shows(result, thin_of(picture_of(mask), brush))

  (background, turned) = (duplicate(mask).inverted(), brush.reflected())
  proof body_is_left_open(picture_of(mask), brush, picture_of(background), turned)
  morphology.apply(background, :close_cracks, turned).intersection(mask)
}
