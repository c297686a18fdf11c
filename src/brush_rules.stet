// Says what growing, shrinking and closing cracks do, pixel by pixel. The proofs show that
// morphology.stet does just that. Nothing here is compiled.

import ./brush { Brush }
import ./picture { Picture, Spot, drawn }

// Whether a pixel is under the brush when that's on some product pixel. It may be beyond the frame.
pub spec fn is_stamped(picture: Picture, brush: Brush, x: Int, y: Int) -> Bool {
  any source: Spot {
    picture.has(source.x, source.y) and brush.has(x - source.x, y - source.y)
  }
}

pub spec fn grown(picture: Picture, brush: Brush) -> Picture {
  drawn(picture.width, picture.height, (x, y) => is_stamped(picture, brush, x, y))
}

// Leaves the pixels where the brush touches no background inside the frame. Where all of the brush
// is beyond the frame, the pixel stays as it was.
pub spec fn shrunk(picture: Picture, brush: Brush) -> Picture {
  drawn(picture.width, picture.height, (x, y) => {
    not touches(picture, brush, false, x, y)
      and (touches(picture, brush, true, x, y) or picture.has(x, y))
  })
}

// Whether the brush, when it's on a pixel, touches one of this color inside the frame.
pub spec fn touches(picture: Picture, brush: Brush, is_product: Bool, x: Int, y: Int) -> Bool {
  any spot: Spot {
    brush.has(spot.x - x, spot.y - y)
      and picture.is_in_frame(spot.x, spot.y)
      and picture.has(spot.x, spot.y) == is_product
  }
}

// Grows and then shrinks, as if there were no frame.
pub spec fn closed(picture: Picture, brush: Brush) -> Picture {
  drawn(picture.width, picture.height, (x, y) => every spot: Spot {
    if brush.has(spot.x - x, spot.y - y) { is_stamped(picture, brush, spot.x, spot.y) }
  })
}
