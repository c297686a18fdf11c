// Uses every step, brush, mark and call, so that releasing it needs all of their proofs. release.sh
// does that in a project of its own.

import cutout { Brush, Marks, Mask, Rect, Step }

fn main() {
  rough = Mask.from_text("""
    #.............
    ..#####.###...
    ..#.###.#####.
    ..#####.###...
    ..............
    """)

  (width, height) = (rough.width, rough.height)
  var keep = Mask.new(width, height), exclude = Mask.new(width, height)
  keep.set(0, 0, true)
  exclude.fill(Rect { left: 7, top: 0, width: 1, height: 2 })
  marks = Marks { keep, exclude }

  steps: List<Step> = [
    :grow(Brush.disk(1)),
    :grow(Brush.from_mask(Mask.from_text("#.."))),
    :shrink(Brush.diamond(1)),
    :close_cracks(Brush.rectangle(2, 1)),
    :remove_specks(under: 12),
    :fill_holes(under: 4),
    :trim_whiskers(Brush.square(1), under: 100),
  ]

  right = Rect { left: 3, top: 0, width, height }
  upper = Rect { left: 0, top: 0, width, height: 3 }
  for step in steps {
    for placed in [step, :within(right, step), :within(upper, :within(right, step))] {
      cleaned = cutout.clean(copy rough, [placed], marks)
      Console.print("{cleaned.mask}\n{cleaned.changed.count()} pixels changed")
      if cleaned.bounds is some(bounds) { Console.print("{bounds}") }
    }
  }

  thin = cutout.thin_pixels(rough, Brush.square(1))
  Console.print(thin.union(keep).without(exclude).intersection(rough).text())
  Console.print(rough.inverted().patched(rough, thin).changes_from(keep).text())
  Console.print("{Mask.from_gray(width, height, rough.to_gray()) == rough}")
  Console.print("{Mask.from_bits(width, height, rough.to_bits()).get(0, 0)}")
}
