// Rough masks like those of a studio's batch, for large_studio.stet and bench/batch.stet.

import random
import ./plain { Area }

pub const width = 8688
pub const height = 5792

// Returns a byte for each pixel of a mug, which covers a fifth to a half of the frame as `photo`
// goes from 0 to 3. It has a ragged outline, a dozen cracks, and 20,000 specks and pinholes.
pub fn rough_gray(photo: Int) -> List<u8> {
  var rng = random.new(photo)
  var gray = List.filled(width * height, u8(0))
  (reach_x, reach_y) = (1800 + 420 * photo, 1800 + 240 * photo)
  (center_x, center_y) = (3900 + 60 * photo, 2900)

  // The handle is a ring that's half behind the body. In odd photos it's as thin as a strap.
  thickness = if photo % 2 == 0 { 160 } else { 14 }
  draw_oval(edit gray, edit rng, center_x + reach_x, center_y, 900, 1100, 255)
  draw_oval(edit gray, edit rng, center_x + reach_x, center_y, 900 - thickness, 1100 - thickness, 0)
  draw_oval(edit gray, edit rng, center_x, center_y, reach_x, reach_y, 255)

  for _ in 0..12 {
    var x = center_x + rng.between(-reach_x / 2, reach_x / 2)
    var y = center_y + rng.between(-reach_y / 2, reach_y / 2)
    (drift_x, drift_y) = (rng.between(-100, 100), rng.between(-100, 100))
    for _ in 0..rng.between(1500, 3000) {
      for row in y..y + 3 { draw_run(edit gray, row, x, x + 3, 0) }
      if rng.below(100) < drift_x.abs() { x += drift_x.sign() }
      if rng.below(100) < drift_y.abs() { y += drift_y.sign() }
    }
  }

  for _ in 0..20_000 { draw_blot(edit gray, edit rng) }
  gray
}

fn draw_oval(
  edit gray: [u8],
  edit rng: random.Rng,
  center_x: Int,
  center_y: Int,
  reach_x: Int,
  reach_y: Int,
  level: u8,
) {
  for y in -reach_y..=reach_y {
    reach = (reach_y * reach_y - y * y).isqrt() * reach_x / reach_y
    (start, end) = (center_x - reach + rng.between(-3, 3), center_x + reach + rng.between(-3, 3))
    draw_run(edit gray, center_y + y, start, end, level)
  }
}

// Draws an uneven spot of 1 to 150 pixels, in the color that its first pixel doesn't have.
fn draw_blot(edit gray: [u8], edit rng: random.Rng) {
  var pixels_left = rng.between(1, 150), y = rng.below(height)
  x = rng.below(width)
  level = 255 - gray[y * width + x]
  diameter = (pixels_left * 4 / 3).isqrt()
  var depth = 1
  while pixels_left > 0 {
    chord = max(depth * (2 * diameter - depth), 0).isqrt()
    size = min(max(chord + rng.between(-1, 1), 2), pixels_left)
    start = x - size / 2 + rng.between(0, 1)
    draw_run(edit gray, y, start, start + size, level)
    (pixels_left, y, depth) = (pixels_left - size, y + 1, depth + 2)
  }
}

// Draws the part of a run that's inside the frame.
fn draw_run(edit gray: [u8], y: Int, start: Int, end: Int, level: u8) {
  (left, right) = (max(start, 0), min(end, width))
  if 0 <= y < height and left < right { gray[y * width + left..y * width + right].fill(level) }
}

// Five dabs and two painted areas.
pub fn marked_areas(seed: Int) -> List<Area> {
  var rng = random.new(seed)
  List.filled_by(7, n => {
    (least, most) = if n < 5 { (5, 40) } else { (200, 900) }
    (across, down) = (rng.between(least, most), rng.between(least, most))
    Area {
      left: rng.below(width - across),
      top: rng.below(height - down),
      width: across,
      height: down,
    }
  })
}
