// Trims masks of fifty megapixels, and compares each pixel with the plain version's.

import cutout { Brush, Marks, Mask, Rect }
import ./plain { Grid, Offset }
import ./scene { height, width }

fn check(
  name: Str,
  gray: [u8],
  brush: Brush,
  offsets: [Offset],
  under: Size,
  time_limit: Duration,
) {
  var keep = Mask.new(width, height), exclude = Mask.new(width, height)
  keep.fill(Rect { left: 1000, top: 2000, width: 1000, height: 300 })
  exclude.fill(Rect { left: 4000, top: 380, width: 900, height: 2 })

  start = Clock.monotonic()
  cleaned = cutout.clean(
    Mask.from_gray(width, height, gray),
    [:trim_whiskers(brush, under)],
    Marks { keep, exclude },
  )
  elapsed = Clock.monotonic() - start

  rough = Grid { width, height, pixels: gray.map(level => level >= 128) }
  plain_keep = Grid(width, height, (x, y) => 1000 <= x < 2000 and 2000 <= y < 2300)
  plain_exclude = Grid(width, height, (x, y) => 4000 <= x < 4900 and 380 <= y < 382)
  expected = plain.trim_whiskers(rough, offsets, under, plain_keep, plain_exclude)
  for y in 0..height {
    for x in 0..width {
      if cleaned.mask.get(x, y) != expected.get(x, y) {
        panic("pixel {x}, {y} of the {name} is wrong")
      }
    }
  }

  if elapsed > time_limit { panic("trimming the {name} took {elapsed}") }
  Console.print("{cleaned.changed.count()} pixels of the {name} were trimmed in {elapsed}")
}

// The time limits are many times what it takes, so that a busy machine passes.
fn main() {
  check("ring", scene.whiskered_gray(), Brush.disk(2), plain.disk(2), under: 200, time_limit: 2s)

  // One thin part runs through all of this, with thousands of roots, and no limit spares it.
  square = plain.offsets(3, 3, (_, _) => true)
  check("noise", scene.noisy_gray(0.5), Brush.square(1), square, under: 1 << 56, time_limit: 15s)
}
