// Small masks that tests spell out.

import ../src/mask { Mask }

// Reads a drawing that has a space between its rows.
pub fn drawn(drawing: Str) -> Mask { Mask.from_text(drawing.replace(" ", "\n")) }

// Returns a mask of another's size that has just these pixels.
pub fn dots(like: Mask, pixels: [(Size, Size)]) -> Mask {
  var dotted = Mask.new(like.width, like.height)
  for (x, y) in pixels { dotted.set(x, y, true) }
  dotted
}

// Its thread is the pixels (5, 2), (6, 2) and (7, 2).
pub const threaded_block = ".......... .####..... .#######.. .####..... .........."
