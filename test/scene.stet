// Rough masks of fifty megapixels, for the large tests and the benchmark.

import math
import random

pub const width = 8660
pub const height = 5774

// Returns a byte for each pixel of a cracked ring that the frame crops at the bottom. It has a
// ragged outline, and is scattered with specks and holes of many sizes.
pub fn rough_gray() -> List<u8> {
  var rng = random.new(1)
  var gray = List.filled_by(width * height, at => {
    (x, y) = (at % width, at / width)
    distance_squared = (x - 4300).pow(2) + (y - 3200).pow(2) + rng.below(20_000)
    is_crack = (x + y / 3) % 700 < 3
    if 600 * 600 < distance_squared < 2800 * 2800 and not is_crack { u8(255) } else { u8(0) }
  })

  for _ in 0..50_000 {
    side = rng.between(1, 12)
    (left, top) = (rng.between(0, width - side), rng.between(0, height - side))
    level = 255 - gray[top * width + left]
    for y in top..top + side { gray[y * width + left..y * width + left + side].fill(level) }
  }

  gray
}

// The same ring, with thousands of threads that wander outward from its rim. Some cross each other,
// and some reach the frame.
pub fn whiskered_gray() -> List<u8> {
  var rng = random.new(2), gray = rough_gray()
  for _ in 0..5000 {
    angle = math.tau * rng.float()
    var x = 4300.0 + 2790.0 * angle.cos(), y = 3200.0 + 2790.0 * angle.sin()
    heading = angle + rng.float() - 0.5
    for _ in 0..rng.between(12, 60) {
      if x.to_int(0, width - 1) is some(u) and y.to_int(0, height - 1) is some(v) {
        gray[v * width + u] = 255
      }

      (x, y) = (x + heading.cos(), y + heading.sin())
    }
  }

  gray
}

// Noise inside a blank border, so that the frame's edge doesn't spare any of it from trimming.
pub fn noisy_gray(density: F64) -> List<u8> {
  var rng = random.new(3)
  List.filled_by(width * height, at => {
    is_inside = 8 <= at % width < width - 8 and 8 <= at / width < height - 8
    if is_inside and rng.chance(density) { u8(255) } else { u8(0) }
  })
}
