// Grows and shrinks a mask with a brush. To shrink the product is to grow the background, so it's
// all done by stamping. tiles.stet stamps the usual brushes, and `stamp_bars` stamps any other.

part proofs/cropping, proofs/morphology

import parallel
import ./brush { Bar, Brush, columns_have }
import ./brush_rules { closed, grown, is_stamped, shrunk, touches }
import ./mask { Mask, Rect, Side, band_has, band_height, row_of, rows_above_stay }
import ./picture { Picture, Spot, picture_of, same_pixels, shows }
import ./rows { words_for }
import ./tiles { Pass, Sweep }

// Rows are stamped in parallel, about this many words at a time.
const words_per_task = 8192

pub type Operation =
  | grow          // Stamps the brush on every product pixel.
  | shrink        // Leaves the pixels where the brush touches no background inside the frame.
  | close_cracks  // Fills the background that the brush can't reach without touching the product.

// What an operation makes of a picture.
pub spec fn Operation.outcome(self, picture: Picture, brush: Brush) -> Picture {
  match self {
    :grow => grown(picture, brush)
    :shrink => shrunk(picture, brush)
    :close_cracks => closed(picture, brush)
  }
}

// Operations that have been put off, so that the next can share their trip through the mask.
pub type Queue { waiting: Sweep? = none }

pub fn Queue.new() -> Queue { Queue {} }

pub spec fn Queue.is_empty(self) -> Bool { @waiting is none }

// What a mask will be once the queue is finished.
pub spec fn Queue.outcome(self, mask: Mask) -> Picture {
  if @waiting is some(sweep) { sweep.outcome(picture_of(mask)) } else { picture_of(mask) }
}

// Does an operation to the mask, now or by the time that `finish` returns.
pub fn Queue.add(edit self, edit mask: Mask, operation: Operation, brush: Brush) {
  claim @outcome(mask) == operation.outcome((old self).outcome(old mask), brush)

  if sweep_for(operation, brush) is some(sweep) {
    @add_sweep(edit mask, sweep)
  } else {
    @finish(edit mask)
    mask = without_tiles(mask, operation, brush)
  }
}

// Joins a sweep to the one that's waiting, unless together they'd reach so far that they're slower.
fn Queue.add_sweep(edit self, edit mask: Mask, take next: Sweep) {
  claim @outcome(mask) == (old next).outcome((old self).outcome(old mask))

  if @waiting is some(earlier) {
    both = earlier.followed_by(next)
    if max(both.reach_x(), both.reach_y()) <= tiles.margin_step {
      @waiting = both
      return
    }
  }

  @finish(edit mask)
  @waiting = next
}

pub fn Queue.finish(edit self, edit mask: Mask) {
  claim @is_empty() and picture_of(mask) == (old self).outcome(old mask)

  if @waiting.take() is some(sweep) { sweep.apply(edit mask) }
}

// Does one operation at once.
pub fn apply(take mask: Mask, operation: Operation, brush: Brush) -> Mask {
  claim picture_of(result) == operation.outcome(picture_of(old mask), brush)

  var queue = Queue()
  queue.add(edit mask, operation, brush)
  queue.finish(edit mask)
  mask
}

// It's none if tiles can't take the brush.
fn sweep_for(operation: Operation, brush: Brush) -> Sweep? {
  claim if result is some(sweep) {
    every before: Picture { sweep.outcome(before) == operation.outcome(before, brush) }
  }

  pass_count = if operation is :close_cracks { 2 } else { 1 }
  column_counts = try brush.column_counts(tiles.max_reach / pass_count)
  pass = Pass { column_counts, inverts_after: operation is not :grow }
  made = Sweep { inverts_first: operation is :shrink, passes: List.filled(pass_count, pass) }
  prove every before: Picture { made.outcome(before) == operation.outcome(before, brush) } by {
    sweep_follows_rules(made, operation, brush, before)
  }

  made
}

// Does an operation by bars. A square or a rectangle is cropped first, so that a huge one is quick.
fn without_tiles(take mask: Mask, operation: Operation, brush: Brush) -> Mask {
  claim shows(result, operation.outcome(picture_of(old mask), brush))

  box = brush.as_box() else return by_bars(mask, operation, brush)
  cropped = Brush.of_box(within_reach(box, mask.width, mask.height))
  proof cropping_changes_nothing(operation, picture_of(mask), box, brush, cropped)
  by_bars(mask, operation, cropped)
}

// The offsets of a box that can lead from one pixel of a frame to another. Stamping by bars takes
// time and memory by the brush's size, and a box gives the same answers without the rest. Another
// shape may not, since any part of its outline can reach into the frame when cracks are closed.
fn within_reach(box: Rect, width: Side, height: Side) -> Rect {
  claim every at: Spot {
    result.has(at.x, at.y) == (box.has(at.x, at.y) and at.x.abs() < width and at.y.abs() < height)
  }

  (left, right) = (max(box.left, 1 - width), min(box.left + box.width, width))
  (top, bottom) = (max(box.top, 1 - height), min(box.top + box.height, height))
  Rect { left, top, width: right - left, height: bottom - top }
}

fn by_bars(take mask: Mask, operation: Operation, brush: Brush) -> Mask {
  claim shows(result, operation.outcome(picture_of(mask), brush))

  match operation {
    :grow => grow_by_bars(mask, brush)
    :shrink => shrink_by_bars(mask, brush)
    :close_cracks => close_by_bars(mask, brush)
  }
}

fn grow_by_bars(mask: Mask, brush: Brush) -> Mask {
  claim shows(result, grown(picture_of(mask), brush))

  stamp_bars(mask, brush, Rect { left: 0, top: 0, width: mask.width, height: mask.height })
}

fn shrink_by_bars(take mask: Mask, brush: Brush) -> Mask {
  claim shows(result, shrunk(picture_of(mask), brush))

  if brush.has_center() { return touching_background(mask, brush).inverted() }

  // This brush may lie wholly beyond the frame, where touching no background doesn't make product.
  near_product = touching_product(mask, brush).union(mask)
  near_product.without(touching_background(mask, brush))
}

// The pixels where the brush touches product.
fn touching_product(mask: Mask, brush: Brush) -> Mask {
  claim result.has_size_of(mask)
  claim every x in 0..mask.width {
    every y in 0..mask.height {
      result.has(x, y) == touches(picture_of(mask), brush, true, x, y)
    }
  }

  grow_by_bars(mask, brush.reflected())
}

// The pixels where the brush touches background inside the frame.
fn touching_background(take mask: Mask, brush: Brush) -> Mask {
  claim result.has_size_of(old mask)
  claim every x in 0..result.width {
    every y in 0..result.height {
      result.has(x, y) == touches(picture_of(old mask), brush, false, x, y)
    }
  }

  background = mask.inverted()
  proof touches_opposite(picture_of(old mask), picture_of(background), brush)
  touching_product(background, brush)
}

// Grows the mask into a frame that's large enough to lose nothing, and shrinks it back. Within the
// old frame, a product that grew as far as the edge would stick to it.
fn close_by_bars(mask: Mask, brush: Brush) -> Mask {
  claim shows(result, closed(picture_of(mask), brush))

  reach = brush.extent()
  wide_frame = Rect {
    ..reach,
    width: mask.width + reach.width - 1,
    height: mask.height + reach.height - 1,
  }

  (background, turned) = (stamp_bars(mask, brush, wide_frame).inverted(), brush.reflected())
  prove every x in 0..mask.width {
    every y in 0..mask.height {
      closed(picture_of(mask), brush).has(x, y)
        != is_stamped(picture_of(background), turned, x - reach.left, y - reach.top)
    }
  } by {
    closed_in_wide_frame(picture_of(mask), brush, turned, reach, picture_of(background), x, y)
  }

  old_frame = Rect { left: -reach.left, top: -reach.top, width: mask.width, height: mask.height }
  stamp_bars(background, turned, old_frame).inverted()
}

// Stamps the brush on every product pixel of an endless plane, and returns a window of that plane.
fn stamp_bars(mask: Mask, brush: Brush, window: Rect) -> Mask {
  claim result.width == window.width, result.height == window.height
  claim every x in 0..window.width {
    every y in 0..window.height {
      result.has(x, y) == is_stamped(picture_of(mask), brush, window.left + x, window.top + y)
    }
  }

  // Stamp only the bottom row of each bar, and then draw that upward to the bar's height.
  (stride, extra_rows) = (words_for(window.width), brush.bar_height - 1)
  var words = stamp_flat_bars(mask, brush, Rect {
    ..window,
    top: window.top - extra_rows,
    height: window.height + extra_rows,
  })

  spec flat = words
  draw_upward(edit words, stride, extra_rows)
  prove every x in 0..window.width {
    every y in 0..window.height {
      band_has(words, stride, x, y)
        == is_stamped(picture_of(mask), brush, window.left + x, window.top + y)
    }
  } by {
    flat_bars_add_up(mask, brush, flat, stride, window.left, window.top - extra_rows, x, y)
  }

  mask_of_rows(words, window.width, window.height)
}

fn mask_of_rows(words: [u64], width: Side, height: Side) -> Mask {
  claim result.width == width, result.height == height
  claim every x in 0..width {
    every y in 0..height { result.has(x, y) == band_has(words, words_for(width), x, y) }
  }

  stride = words_for(width)
  var swept = Mask.new(width, height)
  swept.edit_bands((number, edit band) => copy_rows(words, stride, number * band_height, edit band))

  swept
}

fn copy_rows(words: [u64], stride: Side, first_y: Size, edit band: [u64]) {
  claim every x: Int {
    every y in 0..band.size / stride {
      band_has(band, stride, x, y) == band_has(words, stride, x, first_y + y)
    }
  }

  band.copy_from(words[first_y * stride..][..band.size])
}

// Returns the rows of a window, stamped as if each bar were flat, which is to say only its top row.
fn stamp_flat_bars(mask: Mask, brush: Brush, window: Rect) -> List<u64> {
  claim has_flat_bars(result, mask, brush, window.left, window.top, window.width, window.height)

  stride = words_for(window.width)
  rows_per_task = words_per_task.ceil_div(stride)
  var words = List.filled(stride * window.height, u64(0))
  edit all_words = words[..]
  parallel.each_index(window.height.ceil_div(rows_per_task), task => {
    invariant has_flat_bars(
      all_words,
      mask,
      brush,
      window.left,
      window.top,
      window.width,
      min(task * rows_per_task, window.height),
    )

    spec before = all_words
    stamp_rows(
      edit all_words.chunk_up_to(task, rows_per_task * stride),
      mask,
      brush,
      window.left,
      window.top + task * rows_per_task,
      window.width,
    )
    proof more_flat_bars(before, all_words, mask, brush, window, task, rows_per_task)
  })

  words
}

// Fills `out` with rows that start at (left, top), as if each bar were flat.
simd fn stamp_rows(edit out: [u64], mask: Mask, brush: Brush, left: Int, top: Int, width: Side) {
  claim has_flat_bars(out, mask, brush, left, top, width, out.size / words_for(width))
  claim terminates

  stride = words_for(width)
  bars = brush.widest_first()

  // Widening draws pixels to the left, so it needs those that are past the window's right edge.
  var row = List.filled(words_for(width + bars[0].width - 1), u64(0))
  var scratch = copy row
  for y in 0..out.size / stride {
    stamp_row(edit row, edit scratch, mask, bars, left, top + y)
    out[y * stride..(y + 1) * stride].copy_from(row[..stride])
  }
}

// Stamping a bar is shifting a row of the mask into place, and then widening it. Widening twice
// adds up, so the bars are added to one row, widest first, and that's only widened by the
// difference from each bar to the next. All of the work stays in the cache.
inline fn stamp_row(
  edit row: [u64],
  edit scratch: [u64],
  mask: Mask,
  bars: [Bar],
  left: Int,
  y: Int,
) {
  spec width = 64 * (old row).size - bars[0].width + 1

  require not bars.is_empty()
  claim every x in 0..width {
    rows.has(row, x) == is_under_flat_bar(mask, bars, left + x, y)
  }

  row.fill(0)
  var width_to_go = bars[0].width
  for done, bar in bars {
    invariant 1 <= width_to_go <= bars[0].width
    invariant every x in 0..width {
      has_between(row, x, x + width_to_go) == is_under_flat_bar(mask, bars[..done], left + x, y)
    }

    source_y = y - bar.top

    if not (0 <= source_y < mask.height) or mask.row(source_y).is_empty() { continue }

    spec narrow = row
    widen(edit row, edit scratch, width_to_go - bar.width)
    prove every x in 0..width {
      has_between(row, x, x + bar.width) == has_between(narrow, x, x + width_to_go)
    }

    width_to_go = bar.width
    rows.add_shifted(edit row, mask.row(source_y), left - (bar.left + bar.width - 1))
  }

  widen(edit row, edit scratch, width_to_go - 1)
}

// Sets the `extra` pixels to the left of each one that's set.
inline fn widen(edit row: [u64], edit scratch: [u64], extra: Size) {
  claim is_widened(old row, row, extra)

  var done: Size = 0
  while done < extra {
    distance = next_stretch(done, extra)
    scratch.copy_from(row)
    rows.add_shifted(edit row, scratch, distance)

    done += distance
  }
}

// Sets the `extra` pixels above each one that's set.
fn draw_upward(edit words: [u64], stride: Side, extra: Size) {
  claim is_drawn_upward(old words, words, stride, extra)
  claim terminates

  var done: Size = 0
  while done < extra {
    distance = next_stretch(done, extra)
    spec before = words
    add_later_words(edit words, distance * stride)
    proof drawn_further(old words, before, words, stride, done, distance)
    done += distance
  }
}

// To stretch something by `extra`, add copies of it at these distances. Each but the last doubles
// the length, so it takes about log2(extra) of them.
inline fn next_stretch(done: Size, extra: Size) -> Int { min(done + 1, extra - done) }

// Adds to each word the one that was `distance` after it.
fn add_later_words(edit words: [u64], distance: Side) {
  claim every at, word in words {
    word == (old words)[at] | ((old words).get(at + distance) else 0)
  }

  var done: Size = 0
  while done < words.size - distance {
    invariant every at, word in words {
      word == (old words)[at] | if at < done { (old words).get(at + distance) else 0 } else { 0 }
    }

    size = min(distance, words.size - distance - done)
    middle = done + distance
    rows.add(edit words[..middle][done..done + size], words[middle..][..size])
    done += size
  }
}
