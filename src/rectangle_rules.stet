// Says what a step does when it's given a rectangle, pixel by pixel. The proofs show that
// rectangles.stet does just that. Nothing here is compiled.

import ./mask { Rect }
import ./picture { Picture, drawn }

// `after` is what the step makes of `before` when it has no rectangle.
pub spec fn confined(before: Picture, after: Picture, area: Rect) -> Picture {
  drawn(before.width, before.height, (x, y) => if area.has(x, y) {
    after.has(x, y)
  } else {
    before.has(x, y)
  })
}
