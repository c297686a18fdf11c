// Cleans one of the studio's masks, and compares each pixel with the plain version's. Unlike
// large.stet it has no marks, so its last two steps share a sweep.

import cutout { Brush, Mask }
import ./comparison { check_result, grid_of_gray }
import ./plain { Grid }
import ./studio { height, width }

fn main() {
  gray = studio.rough_gray(3)
  cleaned = cutout.clean(Mask.from_gray(width, height, gray), [
    :remove_specks(under: 100),
    :close_cracks(Brush.disk(3)),
    :fill_holes(under: 400),
    :shrink(Brush.disk(3)),
    :grow(Brush.disk(2)),
  ])

  rough = grid_of_gray(width, height, gray)
  unmarked = Grid(width, height, (_, _) => false)
  recipe: List<plain.Step> = [
    :remove_specks(100),
    :close_cracks(plain.disk(3)),
    :fill_holes(400),
    :shrink(plain.disk(3)),
    :grow(plain.disk(2)),
  ]

  check_result("the mug", cleaned, rough, plain.clean(rough, recipe, unmarked, unmarked))
}
