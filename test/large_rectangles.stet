// Does steps in rectangles of a mask of fifty megapixels, and compares each pixel with the plain
// version's.

import cutout { Brush, Marks, Mask, Step }
import ./comparison { check_result, check_time, grid_of_gray, marks_over }
import ./plain { Area, Grid }
import ./samples { rect_of }
import ./scene { height, width }

// The first one's edge runs along the ring's rim, through many whiskers.
const areas = [
  Area { left: -50, top: 385, width: 6000, height: 9000 },
  Area { left: 1999, top: 1000, width: 700, height: 3001 },
  Area { left: 4097, top: -1, width: 9000, height: 2561 },
]

fn within(area: Area, take step: Step) -> Step { :within(rect_of(area), step) }

fn main() {
  gray = scene.whiskered_gray()
  rough = grid_of_gray(width, height, gray)
  (keep, plain_keep) = marks_over(Area { left: 1000, top: 2000, width: 1500, height: 300 }, rough)

  start = Clock.monotonic()
  cleaned = cutout.clean(
    Mask.from_gray(width, height, gray),
    [
      within(areas[0], :trim_whiskers(Brush.disk(2), under: 200)),
      within(areas[1], :close_cracks(Brush.disk(2))),
      :fill_holes(under: 100),
      within(areas[2], :remove_specks(under: 64)),
    ],
    Marks { keep },
  )

  elapsed = Clock.monotonic() - start

  expected = plain.clean(
    rough,
    [
      :within(areas[0], :trim_whiskers(plain.disk(2), 200)),
      :within(areas[1], :close_cracks(plain.disk(2))),
      :fill_holes(100),
      :within(areas[2], :remove_specks(64)),
    ],
    plain_keep,
    Grid(width, height, (_, _) => false),
  )

  check_result("the ring", cleaned, rough, expected)
  check_time("cleaning", elapsed, limit: 2s)
}
