// Says what growing, shrinking and closing cracks do, pixel by pixel. The proofs show that
// morphology.stet does just that. Nothing here is compiled.

import ./brush { Brush }
import ./picture { Picture, Spot, drawn }

// Whether a pixel is under the brush when that's on some product pixel. It may be beyond the frame.
pub spec fn is_stamped(picture: Picture, brush: Brush, x: Int, y: Int) -> Bool {
  any source: Spot {
    picture.has(source.x, source.y) and brush.has(x - source.x, y - source.y)
  }
}

pub spec fn grown(picture: Picture, brush: Brush) -> Picture {
  drawn(picture.width, picture.height, (x, y) => is_stamped(picture, brush, x, y))
}

// Leaves the pixels where the brush touches no background inside the frame.
pub spec fn shrunk(picture: Picture, brush: Brush) -> Picture {
  drawn(picture.width, picture.height, (x, y) => every spot: Spot {
    if brush.has(spot.x - x, spot.y - y) and picture.is_in_frame(spot.x, spot.y) {
      picture.has(spot.x, spot.y)
    }
  })
}

// Grows and then shrinks, as if there were no frame.
pub spec fn closed(picture: Picture, brush: Brush) -> Picture {
  drawn(picture.width, picture.height, (x, y) => every spot: Spot {
    if brush.has(spot.x - x, spot.y - y) { is_stamped(picture, brush, spot.x, spot.y) }
  })
}
