// The shapes that a mask is grown and shrunk with. A brush is a set of offsets from its center.

import ./mask { Mask, Rect, Side }
import ./picture { Spot }
import ./rows

// A part of a brush. It's as tall as the brush's `bar_height`.
internal data Bar { left: Int, top: Int, width: Side }

// The bars are widest first, which lets them share their work (see morphology.stet).
pub type Brush { bars: List<Bar>, internal readonly bar_height: Side } where not bars.is_empty()

// Whether the brush has the pixel that's x to the right of its center, and y below it.
pub spec fn Brush.has(self, x: Int, y: Int) -> Bool { bars_have(@bars, @bar_height, x, y) }

internal spec fn bars_have(bars: [Bar], height: Int, x: Int, y: Int) -> Bool {
  any bar in bars {
    bar.left <= x < bar.left + bar.width and bar.top <= y < bar.top + height
  }
}

// Wherever a brush is put, there's a pixel under it.
pub proof fn touches_something(brush: Brush, x: Int, y: Int) {
  claim any spot: Spot { brush.has(spot.x - x, spot.y - y) }

  spec corner = Spot { x: x + brush.bars[0].left, y: y + brush.bars[0].top }
  prove brush.has(corner.x - x, corner.y - y)
}

pub data EmptyBrush {}

EmptyBrush is Shown {
  fn text(self) -> Text { "a brush needs at least one pixel" }
}

// Where a side is even, the center is the pixel just right of or below the middle.
pub fn Brush.rectangle(width: Side, height: Side) -> Brush {
  claim every at: Spot {
    result.has(at.x, at.y) == (0 <= at.x + width / 2 < width and 0 <= at.y + height / 2 < height)
  }

  Brush.of_box(Rect { left: -(width / 2), top: -(height / 2), width, height })
}

internal fn Brush.of_box(box: Rect) -> Brush {
  claim every at: Spot { result.has(at.x, at.y) == box.has(at.x, at.y) }

  Brush { bars: [Bar { left: box.left, top: box.top, width: box.width }], bar_height: box.height }
}

// Reaches `radius` pixels from its center each way, so its side is 2 * radius + 1.
pub fn Brush.square(radius: Size) -> Brush {
  claim every at: Spot {
    result.has(at.x, at.y) == (at.x.abs() <= radius and at.y.abs() <= radius)
  }

  Brush.rectangle(2 * radius + 1, 2 * radius + 1)
}

// The pixels that are at most `radius` from the center, in a straight line.
pub fn Brush.disk(radius: Size) -> Brush {
  claim every at: Spot {
    result.has(at.x, at.y) == (at.x * at.x + at.y * at.y <= radius * radius)
  }

  reaches = List.filled_by(radius + 1, y => Size((radius * radius - y * y).isqrt()))

  symmetric(reaches)
}

// The pixels that are at most `radius` from the center, in steps along rows and columns.
pub fn Brush.diamond(radius: Size) -> Brush {
  claim every at: Spot {
    result.has(at.x, at.y) == (at.x.abs() + at.y.abs() <= radius)
  }

  symmetric(List.filled_by(radius + 1, y => Size(radius - y)))
}

// The product pixels of a mask. The center is where a rectangle of the mask's size has it.
pub fn Brush.from_mask(shape: Mask) -> Brush fails EmptyBrush {
  claim succeeds == any x: Int, y: Int { shape.has(x, y) }
  claim if succeeds {
    every at: Spot {
      result.has(at.x, at.y) == shape.has(at.x + shape.width / 2, at.y + shape.height / 2)
    }
  }

  var bars = List<Bar>(), runs = List<rows.Run>()
  for y in 0..shape.height {
    invariant every at: Spot {
      bars_have(bars, 1, at.x, at.y)
        == (at.y + shape.height / 2 < y
          and shape.has(at.x + shape.width / 2, at.y + shape.height / 2))
    }

    spec before = bars
    rows.list_runs(shape.row(y), y, edit runs)
    for done, run in runs {
      invariant every at: Spot {
        bars_have(bars, 1, at.x, at.y)
          == (bars_have(before, 1, at.x, at.y) or any earlier in runs[..done] {
            earlier.has(at.x + shape.width / 2, at.y + shape.height / 2)
          })
      }

      bars.push(Bar {
        left: run.start - shape.width / 2,
        top: y - shape.height / 2,
        width: run.end - run.start,
      })
    }
  }

  prove every x: Int, y: Int {
    shape.has(x, y) == bars_have(bars, 1, x - shape.width / 2, y - shape.height / 2)
  }

  if bars.is_empty() { fail EmptyBrush {} }
  prove bars_have(bars, 1, bars[0].left, bars[0].top)
  of_flat_bars(bars)
}

// Makes a brush whose rows y and -y reach `reaches[y]` pixels to each side.
fn symmetric(reaches: [Size]) -> Brush {
  claim every at: Spot {
    result.has(at.x, at.y) == (reaches.get(at.y.abs()) is some(reach) and at.x.abs() <= reach)
  }

  var bars = List<Bar>()
  for y in 1 - reaches.size..reaches.size {
    invariant every at: Spot {
      bars_have(bars, 1, at.x, at.y)
        == (at.y < y and reaches.get(at.y.abs()) is some(reach) and at.x.abs() <= reach)
    }

    reach = reaches[y.abs()]
    bars.push(Bar { left: -reach, top: y, width: 2 * reach + 1 })
  }

  of_flat_bars(bars)
}

fn of_flat_bars(take bars: List<Bar>) -> Brush {
  claim every at: Spot { result.has(at.x, at.y) == bars_have(bars, 1, at.x, at.y) }

  bars.sort_by(bar => -bar.width)
  Brush { bars, bar_height: 1 }
}

internal fn Brush.widest_first(self) -> [Bar] { @bars }

internal fn Brush.has_center(self) -> Bool {
  claim result == @has(0, 0)

  @bars.any(bar => bar.left <= 0 < bar.left + bar.width and bar.top <= 0 < bar.top + @bar_height)
}

// The offsets of a brush that's one bar over its center, as every square and rectangle is.
internal fn Brush.as_box(self) -> Rect? {
  claim if result is some(box) {
    box.has(0, 0) and every at: Spot { @has(at.x, at.y) == box.has(at.x, at.y) }
  }

  [bar] = @bars else return none
  if not @has_center() { return none }
  Rect { left: bar.left, top: bar.top, width: bar.width, height: @bar_height }
}

// The brush turned half way around its center.
internal fn Brush.reflected(self) -> Brush {
  claim every at: Spot { result.has(at.x, at.y) == @has(-at.x, -at.y) }

  bars = @bars.map(bar => Bar {
    left: -(bar.left + bar.width - 1),
    top: -(bar.top + @bar_height - 1),
    width: bar.width,
  })

  Brush { bars, bar_height: @bar_height }
}

// The smallest rectangle that holds all of the offsets.
internal fn Brush.extent(self) -> Rect {
  claim every at: Spot {
    if @has(at.x, at.y) { result.has(at.x, at.y) }
  }

  var left = @bars[0].left, right = left, top = @bars[0].top, bottom = top
  for bar in @bars {
    (left, right) = (min(left, bar.left), max(right, bar.left + bar.width))
    (top, bottom) = (min(top, bar.top), max(bottom, bar.top + @bar_height))
  }

  Rect { left, top, width: right - left, height: bottom - top }
}

// Describes a brush that's convex and symmetric both ways. Item n is the number of its columns that
// reach just n rows up and down, counting the middle one and those to one side of it. It's none for
// any other brush, or one that reaches past `max_reach`.
internal fn Brush.column_counts(self, max_reach: Size) -> List<Size>? {
  claim if result is some(counts) {
    counts.sum() >= 1 and every at: Spot { @has(at.x, at.y) == columns_have(counts, at.x, at.y) }
  }

  box = @extent()
  (reach_x, reach_y) = (box.width / 2, box.height / 2)
  if max(reach_x, reach_y) > max_reach { return none }
  if box.top != -reach_y or box.height % 2 == 0 { return none }

  widths = try @centered_widths(reach_y)
  if widths[0] == 0 or not widths[..reach_y + 1].is_sorted() or widths != widths.reversed() {
    return none
  }

  halves = widths[reach_y..].map(width => (width + 1) / 2) + [0]
  counts = List.filled_by(reach_y + 1, n => Size(halves[n] - halves[n + 1]))
  prove every n in 0..reach_y + 2 { counts[..n].sum() == halves[0] - halves[n] }

  counts
}

// The width of each row of the brush, or none unless all of its bars are centered.
fn Brush.centered_widths(self, reach_y: Size) -> List<Size>? {
  claim if result is some(widths) {
    widths.size == 2 * reach_y + 1
      and every at: Spot { @has(at.x, at.y) == rows_have(widths, at.x, reach_y + at.y) }
  }

  var widths = List.filled(2 * reach_y + 1, Size(0))
  for bar in @bars {
    if bar.width % 2 == 0 or bar.left != -(bar.width / 2) { return none }
    for edit width in widths[reach_y + bar.top..][..@bar_height] { width = max(width, bar.width) }
  }

  widths
}

spec fn rows_have(widths: [Size], x: Int, y: Int) -> Bool {
  widths.get(y) is some(width) and 2 * x.abs() < width
}

// Whether the brush that some column counts describe has an offset.
pub spec fn columns_have(counts: [Size], x: Int, y: Int) -> Bool {
  outer_columns_have(counts, counts.sum(), x, y)
}

// The same, for a narrower brush that's made of just its outer `count` columns on each side.
pub spec fn outer_columns_have(counts: [Size], count: Int, x: Int, y: Int) -> Bool {
  y.abs() < counts.size and x.abs() < count - counts[..y.abs()].sum()
}
