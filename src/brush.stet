// The shapes that a mask is grown and shrunk with. A brush is a set of offsets from its center.

import ./mask { Mask, Rect, Side }
import ./rows

// A part of a brush. It's as tall as the brush's `bar_height`.
internal data Bar { left: Int, top: Int, width: Side }

// The bars are widest first, which lets them share their work (see morphology.stet).
pub type Brush { bars: List<Bar>, internal readonly bar_height: Side } where not bars.is_empty()

pub data EmptyBrush {}

EmptyBrush is Shown {
  fn text(self) -> Text { "a brush needs at least one pixel" }
}

// Where a side is even, the center is the pixel just right of or below the middle.
pub fn Brush.rectangle(width: Side, height: Side) -> Brush {
  Brush { bars: [Bar { left: -(width / 2), top: -(height / 2), width }], bar_height: height }
}

// Reaches `radius` pixels from its center each way, so its side is 2 * radius + 1.
pub fn Brush.square(radius: Size) -> Brush { Brush.rectangle(2 * radius + 1, 2 * radius + 1) }

// The pixels that are at most `radius` from the center, in a straight line.
pub fn Brush.disk(radius: Size) -> Brush {
  symmetric(radius, y => (radius * radius - y * y).isqrt())
}

// The pixels that are at most `radius` from the center, in steps along rows and columns.
pub fn Brush.diamond(radius: Size) -> Brush { symmetric(radius, y => radius - y.abs()) }

// The product pixels of a mask. The center is where a rectangle of the mask's size has it.
pub fn Brush.from_mask(shape: Mask) -> Brush fails EmptyBrush {
  var bars = List<Bar>()
  for y in 0..shape.height {
    rows.each_run(shape.row(y), (start, end) => {
      bars.push(Bar {
        left: start - shape.width / 2,
        top: y - shape.height / 2,
        width: end - start,
      })
    })
  }

  if bars.is_empty() { fail EmptyBrush {} }
  of_thin_bars(bars)
}

// Makes a brush whose row y reaches `reach_at(y)` pixels to each side.
fn symmetric(radius: Size, reach_at: fn(Int) -> Size) -> Brush {
  var bars = List<Bar>()
  for y in -radius..=radius {
    reach = reach_at(y)
    bars.push(Bar { left: -reach, top: y, width: 2 * reach + 1 })
  }

  of_thin_bars(bars)
}

fn of_thin_bars(take bars: List<Bar>) -> Brush {
  bars.sort_by(bar => -bar.width)
  Brush { bars, bar_height: 1 }
}

internal fn Brush.widest_first(self) -> [Bar] { @bars }

// The brush turned half way around its center.
internal fn Brush.reflected(self) -> Brush {
  bars = @bars.map(bar => Bar {
    left: -(bar.left + bar.width - 1),
    top: -(bar.top + @bar_height - 1),
    width: bar.width,
  })

  Brush { bars, bar_height: @bar_height }
}

// The smallest rectangle that holds all of the offsets.
internal fn Brush.extent(self) -> Rect {
  var left = @bars[0].left, right = left, top = @bars[0].top, bottom = top
  for bar in @bars {
    (left, right) = (min(left, bar.left), max(right, bar.left + bar.width))
    (top, bottom) = (min(top, bar.top), max(bottom, bar.top + @bar_height))
  }

  Rect { left, top, width: right - left, height: bottom - top }
}
