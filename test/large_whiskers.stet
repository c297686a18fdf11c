// Trims masks of fifty megapixels, and compares each pixel with the plain version's.

import cutout { Brush, Marks, Mask }
import ./comparison { check_result, check_time, grid_of_gray, marks_over }
import ./plain { Area, Offset }
import ./scene { height, width }

fn check(
  name: Str,
  gray: [u8],
  brush: Brush,
  offsets: [Offset],
  under: Size,
  time_limit: Duration,
) {
  rough = grid_of_gray(width, height, gray)
  (keep, plain_keep) = marks_over(Area { left: 1000, top: 2000, width: 1000, height: 300 }, rough)
  (exclude, plain_exclude) = marks_over(Area { left: 4000, top: 380, width: 900, height: 2 }, rough)

  start = Clock.monotonic()
  cleaned = cutout.clean(
    Mask.from_gray(width, height, gray),
    [:trim_whiskers(brush, under)],
    Marks { keep, exclude },
  )
  elapsed = Clock.monotonic() - start

  expected = plain.trim_whiskers(rough, offsets, under, plain_keep, plain_exclude)
  check_result(name, cleaned, rough, expected)
  check_time("trimming {name}", elapsed, time_limit)
}

fn main() {
  check(
    "the ring",
    scene.whiskered_gray(),
    Brush.disk(2),
    plain.disk(2),
    under: 200,
    time_limit: 2s,
  )

  // One thin part runs through all of this, with thousands of roots, and no limit spares it.
  square = plain.offsets(3, 3, (_, _) => true)
  check(
    "the noise",
    scene.noisy_gray(0.5),
    Brush.square(1),
    square,
    under: 1 << 56,
    time_limit: 15s,
  )
}
