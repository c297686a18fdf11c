// The shapes that a mask is grown and shrunk with. A brush is a set of offsets from its center.

import ./mask { Mask, Rect, Side }
import ./rows

// A part of a brush. It's as tall as the brush's `bar_height`.
internal data Bar { left: Int, top: Int, width: Side }

// The bars are widest first, which lets them share their work (see morphology.stet).
pub type Brush { bars: List<Bar>, internal readonly bar_height: Side } where not bars.is_empty()

pub data EmptyBrush {}

EmptyBrush is Shown {
  fn text(self) -> Text { "a brush needs at least one pixel" }
}

// Where a side is even, the center is the pixel just right of or below the middle.
pub fn Brush.rectangle(width: Side, height: Side) -> Brush {
  Brush { bars: [Bar { left: -(width / 2), top: -(height / 2), width }], bar_height: height }
}

// Reaches `radius` pixels from its center each way, so its side is 2 * radius + 1.
pub fn Brush.square(radius: Size) -> Brush { Brush.rectangle(2 * radius + 1, 2 * radius + 1) }

// The pixels that are at most `radius` from the center, in a straight line.
pub fn Brush.disk(radius: Size) -> Brush {
  symmetric(radius, y => (radius * radius - y * y).isqrt())
}

// The pixels that are at most `radius` from the center, in steps along rows and columns.
pub fn Brush.diamond(radius: Size) -> Brush { symmetric(radius, y => radius - y.abs()) }

// The product pixels of a mask. The center is where a rectangle of the mask's size has it.
pub fn Brush.from_mask(shape: Mask) -> Brush fails EmptyBrush {
  var bars = List<Bar>(), runs = List<rows.Run>()
  for y in 0..shape.height {
    rows.list_runs(shape.row(y), y, edit runs)
    for run in runs {
      bars.push(Bar {
        left: run.start - shape.width / 2,
        top: y - shape.height / 2,
        width: run.end - run.start,
      })
    }
  }

  if bars.is_empty() { fail EmptyBrush {} }
  of_thin_bars(bars)
}

// Makes a brush whose row y reaches `reach_at(y)` pixels to each side.
fn symmetric(radius: Size, reach_at: fn(Int) -> Size) -> Brush {
  var bars = List<Bar>()
  for y in -radius..=radius {
    reach = reach_at(y)
    bars.push(Bar { left: -reach, top: y, width: 2 * reach + 1 })
  }

  of_thin_bars(bars)
}

fn of_thin_bars(take bars: List<Bar>) -> Brush {
  bars.sort_by(bar => -bar.width)
  Brush { bars, bar_height: 1 }
}

internal fn Brush.widest_first(self) -> [Bar] { @bars }

// The brush turned half way around its center.
internal fn Brush.reflected(self) -> Brush {
  bars = @bars.map(bar => Bar {
    left: -(bar.left + bar.width - 1),
    top: -(bar.top + @bar_height - 1),
    width: bar.width,
  })

  Brush { bars, bar_height: @bar_height }
}

// The smallest rectangle that holds all of the offsets.
internal fn Brush.extent(self) -> Rect {
  var left = @bars[0].left, right = left, top = @bars[0].top, bottom = top
  for bar in @bars {
    (left, right) = (min(left, bar.left), max(right, bar.left + bar.width))
    (top, bottom) = (min(top, bar.top), max(bottom, bar.top + @bar_height))
  }

  Rect { left, top, width: right - left, height: bottom - top }
}

// Describes a brush that's convex and symmetric both ways. Item n is the number of its columns that
// reach just n rows up and down, counting the middle one and those to one side of it. It's none for
// any other brush, or one that reaches past `max_reach`.
internal fn Brush.column_counts(self, max_reach: Size) -> List<Size>? {
  box = @extent()
  (reach_x, reach_y) = (box.width / 2, box.height / 2)
  if max(reach_x, reach_y) > max_reach { return none }
  if box.top != -reach_y or box.height % 2 == 0 { return none }

  // No two bars overlap, so one that's centered is the only centered one in its rows.
  var widths = List.filled(box.height, 0)
  for bar in @bars {
    if bar.width % 2 == 0 or bar.left != -(bar.width / 2) { return none }
    widths[reach_y + bar.top..][..@bar_height].fill(bar.width)
  }

  if widths[0] == 0 or not widths[..reach_y + 1].is_sorted() or widths != widths.reversed() {
    return none
  }

  halves = widths[reach_y..].map(width => (width + 1) / 2) + [0]
  List.filled_by(reach_y + 1, n => Size(halves[n] - halves[n + 1]))
}
