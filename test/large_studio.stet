// Cleans one of the studio's masks, and compares each pixel with the plain version's. Unlike
// large.stet it has no marks, so its last two steps share a sweep.

import cutout { Brush, Mask }
import ./plain { Grid }
import ./samples { bounds_of }
import ./studio { height, width }

fn main() {
  gray = studio.rough_gray(3)
  cleaned = cutout.clean(Mask.from_gray(width, height, gray), [
    :remove_specks(under: 100),
    :close_cracks(Brush.disk(3)),
    :fill_holes(under: 400),
    :shrink(Brush.disk(3)),
    :grow(Brush.disk(2)),
  ])

  rough = Grid { width, height, pixels: gray.map(level => level >= 128) }
  unmarked = Grid(width, height, (_, _) => false)
  recipe: List<plain.Step> = [
    :remove_specks(100),
    :close_cracks(plain.disk(3)),
    :fill_holes(400),
    :shrink(plain.disk(3)),
    :grow(plain.disk(2)),
  ]

  expected = plain.clean(rough, recipe, unmarked, unmarked)
  bits = cleaned.mask.to_bits()
  var changes = 0
  for at, is_product in expected.pixels {
    // The width is a whole number of bytes.
    if ((bits[at / 8] >> (7 - at % 8)) & 1 == 1) != is_product {
      panic("pixel {at % width}, {at / width} is wrong")
    }

    changes += Int(is_product != rough.pixels[at])
  }

  if cleaned.bounds != bounds_of(expected) { panic("the bounds are wrong") }
  if cleaned.changed.count() != changes { panic("the count of changes is wrong") }
  Console.print("{changes} pixels were changed")
}
