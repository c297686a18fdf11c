// Finds the smallest rectangle that holds the product.

part of mask

// Whether `bounds` holds all of the product, and has some of it along each of its four sides. It's
// none just if there's no product.
pub spec fn Mask.has_bounds(self, bounds: Rect?) -> Bool { fits_rows(self, @height, bounds) }

// The same, for the product that's above row `end`.
spec fn fits_rows(mask: Mask, end: Int, bounds: Rect?) -> Bool {
  (every x: Int, y: Int {
    if y < end and mask.has(x, y) { bounds is some(box) and box.has(x, y) }
  })
    and if bounds is some(box) {
      box.top + box.height <= end and touches_sides(mask, box)
    } else {
      true
    }
}

spec fn touches_sides(mask: Mask, box: Rect) -> Bool {
  (any x: Int { mask.has(x, box.top) })
    and (any x: Int { mask.has(x, box.top + box.height - 1) })
    and (any y: Int { mask.has(box.left, y) })
    and (any y: Int { mask.has(box.left + box.width - 1, y) })
}

// The smallest rectangle that holds all of the product, or none if there isn't any.
pub fn Mask.bounds(self) -> Rect? {
  claim @has_bounds(result)

  boxes = @map_bands(number => @bounds_in(number))
  var all: Rect? = none
  for number, found in boxes {
    invariant fits_rows(self, number * band_height, all)

    box = found else continue
    all = if all is some(above) { stacked(above, box) } else { box }
  }

  all
}

// The bounds of the product in one band.
fn Mask.bounds_in(self, number: Size) -> Rect? {
  spec first_y = number * band_height

  claim every x: Int, y: Int {
    if first_y <= y < first_y + band_height and @has(x, y) { result is some(box) and box.has(x, y) }
  }

  claim if result is some(box) {
    first_y <= box.top
      and box.top + box.height <= min(first_y + band_height, @height)
      and touches_sides(self, box)
  }

  band = @bands[number]
  proof band_is_in_frame(self, number)
  box = try band_bounds(band, @stride())

  Rect { ..box, top: number * band_height + box.top }
}

// The bounds of a band, counting from its first row.
simd fn band_bounds(band: [u64], stride: Side) -> Rect? {
  claim every x: Int, y: Int {
    if band_has(band, stride, x, y) { result is some(box) and box.has(x, y) }
  }

  claim if result is some(box) {
    (any x: Int { band_has(band, stride, x, box.top) })
      and (any x: Int { band_has(band, stride, x, box.top + box.height - 1) })
      and has_column(band, stride, box.left)
      and has_column(band, stride, box.left + box.width - 1)
  }

  first_word = try band.find_where(word => word != 0)
  last_word = try band.find_last_where(word => word != 0)
  (top, bottom) = (first_word / stride, last_word / stride)
  proof {
    word_has_pixel(band, stride, first_word)
    word_has_pixel(band, stride, last_word)
    prove every x: Int, y: Int {
      if band_has(band, stride, x, y) { top <= y <= bottom }
    }
  }

  // A word that's between two with product can't move a side, so later rows skip those.
  var columns = copy band.chunk(top, stride)
  for first in top + 1..bottom + 1 by 16 {
    invariant spans_rows(columns, band, stride, first)

    left = try rows.first_pixel(columns)
    right = try rows.last_pixel(columns)
    inner_start = left / 64 + 1
    inner_end = max(right / 64, inner_start)
    for y in first..min(first + 16, bottom + 1) {
      invariant columns.size == stride, rows.has(columns, left), rows.has(columns, right)
      invariant spans_rows(columns, band, stride, y)

      add_ends(edit columns, band.chunk(y, stride), inner_start, inner_end)
      proof row_of(band, stride, y)
    }
  }

  left = try rows.first_pixel(columns)
  right = try rows.last_pixel(columns)
  Rect { left, top, width: right - left + 1, height: bottom - top + 1 }
}

// Adds a row's pixels, apart from those in the words inner_start..inner_end.
inline fn add_ends(edit columns: [u64], row: [u64], inner_start: Size, inner_end: Size) {
  require row.size == columns.size
  claim every x: Int {
    rows.has(columns, x)
      == (rows.has(old columns, x)
        or (rows.has(row, x) and not (inner_start <= x / 64 < inner_end)))
  }

  for at in 0..inner_start { columns[at] |= row[at] }
  for at in inner_end..row.size { columns[at] |= row[at] }
}

// The smallest rectangle that holds one rectangle and another that's below it.
fn stacked(above: Rect, below: Rect) -> Rect {
  left = min(above.left, below.left)
  right = max(above.left + above.width, below.left + below.width)
  Rect { left, top: above.top, width: right - left, height: below.top + below.height - above.top }
}

spec fn has_column(band: [u64], stride: Int, x: Int) -> Bool {
  any y: Int { band_has(band, stride, x, y) }
}

// Whether `columns` has only columns with product, and reaches as far each way as the rows above
// `end` do.
spec fn spans_rows(columns: [u64], band: [u64], stride: Int, end: Int) -> Bool {
  (every x: Int {
    if rows.has(columns, x) { has_column(band, stride, x) }
  })
    and every x: Int, y: Int {
      if y < end and band_has(band, stride, x, y) {
        (any left: Int { rows.has(columns, left) and left <= x })
          and (any right: Int { rows.has(columns, right) and x <= right })
      }
    }
}
