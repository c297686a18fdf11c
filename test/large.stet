// Cleans a mask of fifty megapixels, and compares each pixel with the plain version's.

import cutout { Brush, Marks, Mask }
import ./comparison { check_result, check_time, grid_of_gray, marks_over }
import ./plain { Area }
import ./scene { height, width }

fn main() {
  gray = scene.rough_gray()
  rough = grid_of_gray(width, height, gray)
  (keep, plain_keep) = marks_over(Area { left: 1000, top: 500, width: 2000, height: 1500 }, rough)
  (exclude, plain_exclude) =
    marks_over(Area { left: 2500, top: 1500, width: 1000, height: 3000 }, rough)

  start = Clock.monotonic()
  cleaned = cutout.clean(
    Mask.from_gray(width, height, gray),
    [
      :remove_specks(under: 64),
      :close_cracks(Brush.disk(2)),
      :fill_holes(under: 100),
      :shrink(Brush.rectangle(2, 3)),
      :grow(Brush.disk(1)),
    ],
    Marks { keep, exclude },
  )

  elapsed = Clock.monotonic() - start

  expected = plain.clean(
    rough,
    [
      :remove_specks(64),
      :close_cracks(plain.disk(2)),
      :fill_holes(100),
      :shrink(plain.offsets(2, 3, (_, _) => true)),
      :grow(plain.disk(1)),
    ],
    plain_keep,
    plain_exclude,
  )

  check_result("the ring", cleaned, rough, expected)
  check_time("cleaning", elapsed, limit: 2s)
}
