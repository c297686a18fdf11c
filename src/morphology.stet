// Grows and shrinks a mask with a brush. To shrink the product is to grow the background, so it's
// all done by stamping. tiles.stet stamps the usual brushes, and `stamp_bars` stamps any other.

import ./brush { Brush }
import ./mask { Mask, Rect, Side, band_height }
import ./rows { words_for }
import ./tiles { Pass, Sweep }

// Rows are stamped in parallel, about this many words at a time.
const words_per_task = 8192

pub type Operation =
  | grow          // Stamps the brush on every product pixel.
  | shrink        // Leaves the pixels where the brush touches no background inside the frame.
  | close_cracks  // Fills the background that the brush can't reach without touching the product.

// Operations that have been put off, so that the next can share their trip through the mask.
pub type Queue { waiting: Sweep? = none }

pub fn Queue.new() -> Queue { Queue {} }

// Does an operation to the mask, now or by the time that `finish` returns.
pub fn Queue.add(edit self, edit mask: Mask, operation: Operation, brush: Brush) {
  next = sweep_for(operation, brush) else {
    @finish(edit mask)
    mask = by_bars(mask, operation, brush)
    return
  }

  if @waiting is some(earlier) {
    both = earlier.followed_by(next)
    if max(both.reach_x(), both.reach_y()) <= tiles.margin_step {
      @waiting = both
      return
    }
  }

  @finish(edit mask)
  @waiting = next
}

pub fn Queue.finish(edit self, edit mask: Mask) {
  if @waiting.take() is some(sweep) { sweep.apply(edit mask) }
}

// It's none if tiles can't take the brush.
fn sweep_for(operation: Operation, brush: Brush) -> Sweep? {
  pass_count = if operation is :close_cracks { 2 } else { 1 }
  column_counts = try brush.column_counts(tiles.max_reach / pass_count)
  pass = Pass { column_counts, inverts_after: operation is not :grow }
  Sweep { inverts_first: operation is :shrink, passes: List.filled(pass_count, pass) }
}

fn by_bars(take mask: Mask, operation: Operation, brush: Brush) -> Mask {
  match operation {
    :grow => grow_by_bars(mask, brush)
    :shrink => shrink_by_bars(mask, brush)
    :close_cracks => close_by_bars(mask, brush)
  }
}

fn grow_by_bars(mask: Mask, brush: Brush) -> Mask {
  stamp_bars(mask, brush, Rect { left: 0, top: 0, width: mask.width, height: mask.height })
}

fn shrink_by_bars(take mask: Mask, brush: Brush) -> Mask {
  grow_by_bars(mask.inverted(), brush.reflected()).inverted()
}

// Grows the mask into a frame that's large enough to lose nothing, and shrinks it back. Within the
// old frame, a product that grew as far as the edge would stick to it.
fn close_by_bars(mask: Mask, brush: Brush) -> Mask {
  reach = brush.extent()
  grown = stamp_bars(mask, brush, Rect {
    ..reach,
    width: mask.width + reach.width - 1,
    height: mask.height + reach.height - 1,
  })

  old_frame = Rect { left: -reach.left, top: -reach.top, width: mask.width, height: mask.height }
  stamp_bars(grown.inverted(), brush.reflected(), old_frame).inverted()
}

// Stamps the brush on every product pixel of an endless plane, and returns a window of that plane.
fn stamp_bars(mask: Mask, brush: Brush, window: Rect) -> Mask {
  stride = words_for(window.width)

  // Stamp only the bottom row of each bar, and then draw that upward to the bar's height.
  extra_rows = brush.bar_height - 1
  var words = List.filled(stride * (window.height + extra_rows), u64(0))
  words.parallel_chunks(words_per_task.round_up(stride), (start, edit out) => {
    top = window.top - extra_rows + start / stride
    stamp_rows(edit out, mask, brush, window.left, top, window.width)
  })

  spread(extra_rows, distance => add_later_words(edit words, distance * stride))

  var swept = Mask.new(window.width, window.height)
  swept.edit_bands((number, edit band) => {
    band.copy_from(words[number * band_height * stride..][..band.size])
  })

  swept
}

// Fills `out` with rows that start at (left, top), as if each bar were only its top row.
//
// Stamping a bar is shifting a row of the mask into place, and then widening it. Widening twice
// adds up, so the bars are added to one row, widest first, and that's only widened by the
// difference from each bar to the next. All of the work stays in the cache.
simd fn stamp_rows(edit out: [u64], mask: Mask, brush: Brush, left: Int, top: Int, width: Side) {
  claim terminates

  stride = words_for(width)
  bars = brush.widest_first()

  // Widening draws pixels to the left, so it needs those that are past the window's right edge.
  var row = List.filled(words_for(width + bars[0].width - 1), u64(0))
  var scratch = copy row
  for y in 0..out.size / stride {
    row.fill(0)
    var width_to_go = bars[0].width
    for bar in bars {
      source_y = top + y - bar.top
      if not (0 <= source_y < mask.height) or mask.row(source_y).is_empty() { continue }

      widen(edit row, edit scratch, width_to_go - bar.width)
      width_to_go = bar.width
      rows.add_shifted(edit row, mask.row(source_y), left - (bar.left + bar.width - 1))
    }

    widen(edit row, edit scratch, width_to_go - 1)
    out[y * stride..(y + 1) * stride].copy_from(row[..stride])
  }
}

// Sets the `extra` pixels to the left of each one that's set.
inline fn widen(edit row: [u64], edit scratch: [u64], extra: Size) {
  spread(extra, distance => {
    scratch.copy_from(row)
    rows.add_shifted(edit row, scratch, distance)
  })
}

// Stretches something by `extra`, with calls that each add a copy of it at some distance. Each call
// but the last doubles the length, so it takes about log2(extra) of them.
inline fn spread(extra: Size, add_copy: fn(Size)) {
  var done: Size = 0
  while done < extra {
    decreases extra - done

    distance = min(done + 1, extra - done)
    add_copy(distance)
    done += distance
  }
}

// Adds to each word the one that was `distance` after it.
fn add_later_words(edit words: [u64], distance: Size) {
  for at in 0..words.size - distance by distance {
    size = min(distance, words.size - distance - at)
    middle = at + distance
    rows.add(edit words[..middle][at..at + size], words[middle..][..size])
  }
}
