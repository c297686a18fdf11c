// Says which pixels are thin, pixel by pixel. The proofs show that whiskers.stet finds just those.
// Nothing here is compiled.

import ./brush { Brush }
import ./brush_rules
import ./picture { Picture, Spot, drawn }

// The product pixels that the brush can be laid over without covering background inside the frame.
// Its center may be anywhere, even beyond the frame.
pub spec fn body_of(picture: Picture, brush: Brush) -> Picture {
  drawn(
    picture.width,
    picture.height,
    (x, y) => picture.has(x, y) and any center: Spot {
      brush.has(x - center.x, y - center.y)
        and not brush_rules.touches(picture, brush, false, center.x, center.y)
    },
  )
}

// Every other product pixel.
pub spec fn thin_of(picture: Picture, brush: Brush) -> Picture {
  body = body_of(picture, brush)
  drawn(picture.width, picture.height, (x, y) => picture.has(x, y) and not body.has(x, y))
}
