// Why stamping by bars follows the rules, and so does each operation's sweep.

part of morphology

// Whether a pixel is under a bar's top row, when the brush is on some product pixel.
spec fn is_under_bar(mask: Mask, bar: Bar, x: Int, y: Int) -> Bool {
  any source: Int {
    mask.has(source, y - bar.top) and bar.left <= x - source < bar.left + bar.width
  }
}

spec fn is_under_flat_bar(mask: Mask, bars: [Bar], x: Int, y: Int) -> Bool {
  any bar in bars { is_under_bar(mask, bar, x, y) }
}

spec fn has_flat_bars(
  words: [u64],
  mask: Mask,
  brush: Brush,
  left: Int,
  top: Int,
  width: Side,
  height: Int,
) -> Bool {
  every x in 0..width {
    every y in 0..height {
      band_has(words, words_for(width), x, y)
        == is_under_flat_bar(mask, brush.widest_first(), left + x, top + y)
    }
  }
}

proof fn more_flat_bars(
  before: [u64],
  after: [u64],
  mask: Mask,
  brush: Brush,
  window: Rect,
  task: Size,
  rows_per_task: Side,
) {
  spec stride = words_for(window.width)
  spec first_y = task * rows_per_task
  spec chunk = after.chunk_up_to(task, rows_per_task * stride)

  require first_y < window.height,
    after.size == stride * window.height,
    before.size == after.size,
    rows_per_task * stride <= 1 << 56
  require every at in 0..task * (rows_per_task * stride) { after.get(at) == before.get(at) }
  require task * (rows_per_task * stride) <= after.size
  require has_flat_bars(before, mask, brush, window.left, window.top, window.width, first_y)
  require has_flat_bars(
    chunk,
    mask,
    brush,
    window.left,
    window.top + first_y,
    window.width,
    chunk.size / stride,
  )

  claim has_flat_bars(
    after,
    mask,
    brush,
    window.left,
    window.top,
    window.width,
    min(first_y + rows_per_task, window.height),
  )
}

spec fn has_between(row: [u64], start: Int, end: Int) -> Bool {
  any x: Int { start <= x < end and rows.has(row, x) }
}

spec fn is_widened(before: [u64], after: [u64], extra: Int) -> Bool {
  after.size == before.size and every x in 0..64 * after.size {
    rows.has(after, x) == has_between(before, x, x + extra + 1)
  }
}

spec fn has_in_column(words: [u64], stride: Int, x: Int, start: Int, end: Int) -> Bool {
  any spot: Spot {
    spot.x == x and start <= spot.y < end and band_has(words, stride, x, spot.y)
  }
}

spec fn is_drawn_upward(before: [u64], after: [u64], stride: Int, extra: Int) -> Bool {
  every spot: Spot {
    if spot.y >= 0 {
      band_has(after, stride, spot.x, spot.y)
        == has_in_column(before, stride, spot.x, spot.y, spot.y + extra + 1)
    }
  }
}

proof fn drawn_further(
  first: [u64],
  before: [u64],
  after: [u64],
  stride: Side,
  done: Size,
  distance: Side,
) {
  require is_drawn_upward(first, before, stride, done),
    distance <= done + 1,
    after.size == before.size
  require every at, word in after {
    word == before[at] | (before.get(at + distance * stride) else 0)
  }

  claim is_drawn_upward(first, after, stride, done + distance)

  prove every spot: Spot {
    if spot.y >= 0 {
      band_has(after, stride, spot.x, spot.y)
        == has_in_column(first, stride, spot.x, spot.y, spot.y + done + distance + 1)
    }
  } by {
    spec lower = Spot { x: spot.x, y: spot.y + distance }
    prove band_has(after, stride, spot.x, spot.y)
      == (band_has(before, stride, spot.x, spot.y) or band_has(before, stride, lower.x, lower.y))
  }
}

// A bar is its top row, drawn down to its height.
proof fn flat_bars_add_up(
  mask: Mask,
  brush: Brush,
  flat: [u64],
  stride: Side,
  left: Int,
  top: Int,
  x: Size,
  y: Size,
) {
  spec bars = brush.widest_first()
  spec target = top + y + brush.bar_height - 1

  require every v in y..y + brush.bar_height {
    band_has(flat, stride, x, v) == is_under_flat_bar(mask, bars, left + x, top + v)
  }

  claim has_in_column(flat, stride, x, y, y + brush.bar_height)
    == is_stamped(picture_of(mask), brush, left + x, target)

  prove every bar in bars {
    every source: Spot {
      if mask.has(source.x, source.y)
          and bar.left <= left + x - source.x < bar.left + bar.width
          and bar.top <= target - source.y < bar.top + brush.bar_height {
        has_in_column(flat, stride, x, y, y + brush.bar_height)
      }
    }
  } by {
    spec spot = Spot { x, y: source.y + bar.top - top }
    prove is_under_bar(mask, bar, left + x, top + spot.y)
    prove band_has(flat, stride, spot.x, spot.y)
  }

  prove every bar in bars {
    every v in y..y + brush.bar_height {
      every u: Int {
        if mask.has(u, top + v - bar.top) and bar.left <= left + x - u < bar.left + bar.width {
          is_stamped(picture_of(mask), brush, left + x, target)
        }
      }
    }
  } by {
    spec source = Spot { x: u, y: top + v - bar.top }
    prove picture_of(mask).has(source.x, source.y)
      and brush.has(left + x - source.x, target - source.y)
  }
}

// The wide frame has every pixel that the brush can touch from the picture's own frame.
proof fn closed_in_wide_frame(
  picture: Picture,
  brush: Brush,
  turned: Brush,
  reach: Rect,
  background: Picture,
  x: Int,
  y: Int,
) {
  require picture.is_in_frame(x, y)
  require background.width == picture.width + reach.width - 1,
    background.height == picture.height + reach.height - 1
  require every at: Spot { turned.has(at.x, at.y) == brush.has(-at.x, -at.y) }
  require every at: Spot {
    if brush.has(at.x, at.y) { reach.has(at.x, at.y) }
  }

  require every u in 0..background.width {
    every v in 0..background.height {
      background.has(u, v) != is_stamped(picture, brush, reach.left + u, reach.top + v)
    }
  }

  claim closed(picture, brush).has(x, y)
    != is_stamped(background, turned, x - reach.left, y - reach.top)
}

// A picture's background is the product of its inverse.
proof fn touches_opposite(picture: Picture, inverse: Picture, brush: Brush) {
  require inverse.width == picture.width, inverse.height == picture.height
  require every x in 0..picture.width {
    every y in 0..picture.height { inverse.has(x, y) != picture.has(x, y) }
  }

  claim every x: Int, y: Int {
    touches(picture, brush, false, x, y) == touches(inverse, brush, true, x, y)
  }
}

proof fn sweep_follows_rules(sweep: Sweep, operation: Operation, brush: Brush, before: Picture) {
  require sweep.inverts_first == (operation is :shrink),
    sweep.passes.size == if operation is :close_cracks { 2 } else { 1 }
  require every pass in sweep.passes {
    pass.inverts_after == (operation is not :grow) and not pass.crops_after and every at: Spot {
      brush.has(at.x, at.y) == columns_have(pass.column_counts, at.x, at.y)
    }
  }

  claim sweep.outcome(before) == operation.outcome(before, brush)

  prove every x in 0..before.width {
    every y in 0..before.height {
      sweep.outcome(before).has(x, y) == operation.outcome(before, brush).has(x, y)
    }
  } by {
    tiles.next_plane(sweep, before, sweep.passes.size - 1, x, y)
    prove every pass in sweep.passes {
      every spot: Spot {
        columns_have(pass.column_counts, x - spot.x, y - spot.y)
          == brush.has(spot.x - x, spot.y - y)
      }
    }

    if operation is :close_cracks {
      prove every spot: Spot {
        sweep.plane(before, 1, spot.x, spot.y) != is_stamped(before, brush, spot.x, spot.y)
      } by {
        tiles.next_plane(sweep, before, 0, spot.x, spot.y)
      }
    }
  }
}
