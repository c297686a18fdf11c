// Cleans a mask of fifty megapixels, and compares each pixel with the plain version's.

import cutout { Brush, Marks, Mask, Rect }
import ./plain { Grid }
import ./samples { bounds_of }
import ./scene { height, width }

// This is many times what it takes, so that a busy machine passes. Going pixel by pixel doesn't.
const time_limit = 2s

fn main() {
  gray = scene.rough_gray()
  var keep = Mask.new(width, height), exclude = Mask.new(width, height)
  keep.fill(Rect { left: 1000, top: 500, width: 2000, height: 1500 })
  exclude.fill(Rect { left: 2500, top: 1500, width: 1000, height: 3000 })

  start = Clock.monotonic()
  cleaned = cutout.clean(
    Mask.from_gray(width, height, gray),
    [
      :remove_specks(under: 64),
      :close_cracks(Brush.disk(2)),
      :fill_holes(under: 100),
      :shrink(Brush.rectangle(2, 3)),
      :grow(Brush.disk(1)),
    ],
    Marks { keep, exclude },
  )

  elapsed = Clock.monotonic() - start

  rough = Grid { width, height, pixels: gray.map(level => level >= 128) }
  plain_keep = Grid(width, height, (x, y) => 1000 <= x < 3000 and 500 <= y < 2000)
  plain_exclude = Grid(width, height, (x, y) => 2500 <= x < 3500 and 1500 <= y < 4500)
  expected = plain.clean(
    rough,
    [
      :remove_specks(64),
      :close_cracks(plain.disk(2)),
      :fill_holes(100),
      :shrink(plain.offsets(2, 3, (_, _) => true)),
      :grow(plain.disk(1)),
    ],
    plain_keep,
    plain_exclude,
  )

  for y in 0..height {
    for x in 0..width {
      if cleaned.mask.get(x, y) != expected.get(x, y) { panic("pixel {x}, {y} is wrong") }
      if cleaned.changed.get(x, y) != (expected.get(x, y) != rough.get(x, y)) {
        panic("pixel {x}, {y} is wrong in the changes")
      }
    }
  }

  if cleaned.bounds != bounds_of(expected) { panic("the bounds are wrong") }
  if elapsed > time_limit { panic("cleaning took {elapsed}") }
  Console.print("{cleaned.changed.count()} pixels were changed in {elapsed}")
}
