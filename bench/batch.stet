// Times a studio's batch of 100 rough masks of fifty megapixels, taken one after another.

import cutout { Brush, Marks, Mask, Step }
import ../test/samples { rect_of }
import ../test/studio { height, width }

const batch_size = 100
const photo_count = 4

fn recipe_for(job: Size) -> List<Step> {
  [
    :remove_specks(under: 100),
    :close_cracks(Brush.disk(3 + job * 7 / 3 % 10)),
    :fill_holes(under: 400),
    :shrink(Brush.disk(3)),
    :grow(Brush.disk(if job % 10 == 9 { 40 } else { 2 })),
  ]
}

fn painted(seed: Int) -> Mask {
  var marks = Mask.new(width, height)
  for area in studio.marked_areas(seed) { marks.fill(rect_of(area)) }
  marks
}

fn marks_for(job: Size) -> Marks {
  if job / photo_count % 2 == job % 2 { return Marks {} }
  Marks { keep: painted(2 * job), exclude: painted(2 * job + 1) }
}

// Adds up the time that each part of a job takes.
type Stopwatch { last: MonotonicTime, totals: Map<Text, Duration> = Map() }

fn Stopwatch.lap(edit self, name: Str) {
  now = Clock.monotonic()
  @totals.get_or_insert(name, 0s) += now - @last
  @last = now
}

fn main() {
  photos = List.filled_by(photo_count, photo => studio.rough_gray(photo))

  var checksum = 0
  start = Clock.monotonic()
  var watch = Stopwatch { last: start }
  for job in 0..batch_size {
    rough = Mask.from_gray(width, height, photos[job % photo_count])
    watch.lap("from_gray")
    marks = marks_for(job)
    watch.lap("marks")
    cleaned = cutout.clean(rough, recipe_for(job), marks)
    watch.lap("clean")
    if cleaned.bounds is some(box) { checksum += box.left + box.top + box.width * box.height }
    checksum += cleaned.changed.count()
    watch.lap("count")
    bits = cleaned.mask.to_bits()
    for at in job..bits.size by 65_537 { checksum += bits[at] }
    watch.lap("to_bits")
  }

  Log.line("batch: {Clock.monotonic() - start}")
  for name, total in watch.totals { Log.line("  {name}: {total}") }
  Console.print("checksum {checksum}")
}
