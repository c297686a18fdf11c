// Does steps in rectangles of a mask of fifty megapixels, and compares each pixel with the plain
// version's.

import cutout { Brush, Marks, Mask, Rect, Step }
import ./plain { Area, Grid }
import ./samples { rect_of }
import ./scene { height, width }

// This is many times what it takes, so that a busy machine passes.
const time_limit = 2s

// The first one's edge runs along the ring's rim, through many whiskers.
const areas = [
  Area { left: -50, top: 385, width: 6000, height: 9000 },
  Area { left: 1999, top: 1000, width: 700, height: 3001 },
  Area { left: 4097, top: -1, width: 9000, height: 2561 },
]

fn within(area: Area, take step: Step) -> Step { :within(rect_of(area), step) }

fn main() {
  gray = scene.whiskered_gray()
  var keep = Mask.new(width, height)
  keep.fill(Rect { left: 1000, top: 2000, width: 1500, height: 300 })

  start = Clock.monotonic()
  cleaned = cutout.clean(
    Mask.from_gray(width, height, gray),
    [
      within(areas[0], :trim_whiskers(Brush.disk(2), under: 200)),
      within(areas[1], :close_cracks(Brush.disk(2))),
      :fill_holes(under: 100),
      within(areas[2], :remove_specks(under: 64)),
    ],
    Marks { keep },
  )

  elapsed = Clock.monotonic() - start

  expected = plain.clean(
    Grid { width, height, pixels: gray.map(level => level >= 128) },
    [
      :within(areas[0], :trim_whiskers(plain.disk(2), 200)),
      :within(areas[1], :close_cracks(plain.disk(2))),
      :fill_holes(100),
      :within(areas[2], :remove_specks(64)),
    ],
    Grid(width, height, (x, y) => 1000 <= x < 2500 and 2000 <= y < 2300),
    Grid(width, height, (_, _) => false),
  )

  for y in 0..height {
    for x in 0..width {
      if cleaned.mask.get(x, y) != expected.get(x, y) { panic("pixel {x}, {y} is wrong") }
    }
  }

  if elapsed > time_limit { panic("cleaning took {elapsed}") }
  Console.print("{cleaned.changed.count()} pixels were changed in {elapsed}")
}
