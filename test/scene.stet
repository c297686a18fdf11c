// A rough mask of fifty megapixels, for the large test and the benchmark.

import random

pub const width = 8660
pub const height = 5774

// Returns a byte for each pixel of a cracked ring that the frame crops at the bottom. It has a
// ragged outline, and is scattered with specks and holes of many sizes.
pub fn rough_gray() -> List<u8> {
  var rng = random.new(1)
  var gray = List.filled_by(width * height, at => {
    (x, y) = (at % width, at / width)
    distance_squared = (x - 4300).pow(2) + (y - 3200).pow(2) + rng.below(20_000)
    is_crack = (x + y / 3) % 700 < 3
    if 600 * 600 < distance_squared < 2800 * 2800 and not is_crack { u8(255) } else { u8(0) }
  })

  for _ in 0..50_000 {
    side = rng.between(1, 12)
    (left, top) = (rng.between(0, width - side), rng.between(0, height - side))
    level = 255 - gray[top * width + left]
    for y in top..top + side { gray[y * width + left..y * width + left + side].fill(level) }
  }

  gray
}
