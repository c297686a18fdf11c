// Times each step on masks of fifty megapixels.

import cutout { Brush, Marks, Mask, Rect, Step }
import random
import ../test/scene { height, width }

const rounds = 5

// Prints the best time of a few calls, and the call's answer so that the work can't be dropped.
fn time<E>(name: Str, work: fn() -> Int fails E) fails E {
  var best = 1h, answer = 0
  for _ in 0..rounds {
    start = Clock.monotonic()
    answer = work()
    best = min(best, Clock.monotonic() - start)
  }

  milliseconds = (1000.0 * best.float_seconds()).to_fixed(1)
  Console.print("{name.pad_end(32)}{milliseconds.pad_start(8)} ms  ({answer})")
}

fn time_recipe(name: Str, rough: Mask, recipe: [Step], marks: Marks = Marks {}) {
  time(name, () => cutout.clean(rough, recipe, marks).changed.count())
}

fn main() {
  gray = scene.rough_gray()
  rough = Mask.from_gray(width, height, gray)
  bits = rough.to_bits()
  time("from_gray", () => Mask.from_gray(width, height, gray).count())
  time("to_gray", () => rough.to_gray().size)
  time("from_bits", () => Mask.from_bits(width, height, bits).count())
  time("to_bits", () => rough.to_bits().size)

  time_recipe("no steps", rough, [])
  for radius in [1, 10, 100] {
    time_recipe("grow, square of radius {radius}", rough, [:grow(Brush.square(radius))])
    time_recipe("grow, disk of radius {radius}", rough, [:grow(Brush.disk(radius))])
  }

  time_recipe("shrink, disk of radius 10", rough, [:shrink(Brush.disk(10))])
  time_recipe("close cracks, disk of radius 10", rough, [:close_cracks(Brush.disk(10))])
  time_recipe("remove specks", rough, [:remove_specks(under: 64)])
  time_recipe("fill holes", rough, [:fill_holes(under: 100)])

  unmarked = Mask.new(width, height)
  recipe = [Step.remove_specks(under: 64), :close_cracks(Brush.disk(3)), :fill_holes(under: 100)]
  time_recipe("specks, cracks and holes", rough, recipe, Marks {
    keep: unmarked,
    exclude: unmarked,
  })

  // These are the hardest masks to find regions in.
  var rng = random.new(1)
  noise = Mask.from_bits(width, height, rng.bytes(bits.size))
  time_recipe("remove specks from noise", noise, [:remove_specks(under: 64)])
  checks = List.filled_by(width * height, at => u8((at % width + at / width) % 2))
  checkerboard = Mask.from_gray(width, height, checks, threshold: 1)
  time_recipe("remove specks from checkerboard", checkerboard, [:remove_specks(under: 64)])
  time_recipe("fill holes in checkerboard", checkerboard, [:fill_holes(under: 100)])

  // These miss the fast paths.
  time_recipe("remove specks under a million", rough, [:remove_specks(under: 1_000_000)])
  time_recipe("fill holes under a million", rough, [:fill_holes(under: 1_000_000)])
  time_recipe("the same, in noise", noise, [:fill_holes(under: 1_000_000)])
  time_recipe("grow, rectangle of 10 by 10", rough, [:grow(Brush.rectangle(10, 10))])
  time_recipe("close cracks, rectangle 4 by 2", rough, [:close_cracks(Brush.rectangle(4, 2))])
  time_recipe("grow, disk of radius 200", rough, [:grow(Brush.disk(200))])

  whiskered = Mask.from_gray(width, height, scene.whiskered_gray())
  time("thin pixels, disk of radius 2", () => cutout.thin_pixels(whiskered, Brush.disk(2)).count())
  time_recipe("trim, disk of radius 2", whiskered, [:trim_whiskers(Brush.disk(2), under: 200)])
  time_recipe("trim, disk of radius 10", whiskered, [:trim_whiskers(Brush.disk(10), under: 200)])
  time_recipe("trim, rectangle of 4 by 4", whiskered, [
    :trim_whiskers(Brush.rectangle(4, 4), under: 200),
  ])

  half = Rect { left: 0, top: 0, width: width / 2, height }
  closing = Step.close_cracks(Brush.disk(10))
  time_recipe("close cracks in 100 by 100", rough, [
    :within(Rect { left: 2000, top: 3000, width: 100, height: 100 }, closing),
  ])
  time_recipe("close cracks in the left half", rough, [:within(half, closing)])
  time_recipe("trim in the left half", whiskered, [
    :within(half, :trim_whiskers(Brush.disk(2), under: 200)),
  ])

  for density in [0.5, 0.9] {
    noisy = Mask.from_gray(width, height, scene.noisy_gray(density))
    time_recipe("trim noise of density {density}", noisy, [
      :trim_whiskers(Brush.square(1), under: 200),
    ])
    time_recipe("the same, with no limit", noisy, [:trim_whiskers(Brush.square(1), under: 1 << 56)])
    time_recipe("the same, in the left half", noisy, [
      :within(half, :trim_whiskers(Brush.square(1), under: 1 << 56)),
    ])
  }

  // The same pixels in other shapes, and a few of them alone.
  for side in [1, 50, 1_000_000] {
    other = 50_000_000 / side
    shaped = Mask.from_gray(side, other, gray[..50_000_000])
    time_recipe("three steps, {side} by {other}", shaped, recipe)
  }

  for side in [16, 300] {
    small = Mask.from_gray(
      side,
      side,
      List.filled_by(side * side, at => gray[(3192 + at / side) * width + 3692 + at % side]),
    )
    time("1000 times, {side} by {side}", () => {
      var changes = 0
      for _ in 0..1000 { changes += cutout.clean(copy small, recipe).changed.count() }
      changes
    })
  }
}
