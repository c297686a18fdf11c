// Times each use of a square brush that's far larger than the mask.

import cutout { Brush, Mask }
import ./comparison { check_time }

const time_limit = 1s

fn check<E>(name: Str, expected: Str, work: fn() -> Mask fails E) fails E {
  start = Clock.monotonic()
  answer = work()
  elapsed = Clock.monotonic() - start

  if answer.text() != expected { panic("{name} gave\n{answer}") }
  check_time(name, elapsed, time_limit)
}

fn main() {
  rough = Mask.from_text("#...#\n.....")
  square = Brush.square(100_000)
  check("closing cracks", "#####\n.....", () => cutout.clean(rough, [:close_cracks(square)]).mask)
  check("trimming", "#...#\n.....", () => cutout.clean(rough, [:trim_whiskers(square, 100)]).mask)
  check("finding thin pixels", ".....\n.....", () => cutout.thin_pixels(rough, square))
  check("shrinking", ".....\n.....", () => cutout.clean(rough, [:shrink(square)]).mask)
  check("growing", "#####\n#####", () => cutout.clean(rough, [:grow(Brush.square(300_000))]).mask)
}
