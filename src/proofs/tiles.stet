// Why a sweep is right. Each strip of a tile starts as a piece of the sweep's plane, and each pass
// keeps it so, apart from a border that's as wide as the pass's reach.

part of tiles

// A pixel of a tile's row. x counts from the end of its strip's left margin, and goes round the
// ring.
spec data Cell { strip: Int, x: Int }

spec fn row_has(row: TileRow, strip: Int, x: Int) -> Bool {
  opaque
  at = x.floor_mod(512)
  0 <= strip < 4 and is_set(row[at % 4][at / 64], at % 64 / 4 * 4 + strip)
}

// The same, for four strips that haven't been transposed.
spec fn strips_have(strips: TileRow, strip: Int, x: Int) -> Bool {
  at = x.floor_mod(512)
  0 <= strip < 4 and is_set(strips[strip][at / 64], at % 64)
}

spec fn is_transposed(from: TileRow, to: TileRow, k: Int) -> Bool {
  0 <= k < 8 and every j in 0..4 {
    every bit in 0..64 {
      is_set(to[j][k], bit) == is_set(from[bit % 4][k], bit / 4 * 4 + j)
    }
  }
}

proof fn transposed_pixels(from: TileRow, to: TileRow) {
  require every k in 0..8 { is_transposed(from, to, k) }
  claim every cell: Cell {
    row_has(to, cell.strip, cell.x) == strips_have(from, cell.strip, cell.x)
  } by {
    prove is_transposed(from, to, cell.x.floor_mod(512) / 64)
  }

  claim every cell: Cell {
    strips_have(to, cell.strip, cell.x) == row_has(from, cell.strip, cell.x)
  }
}

spec fn is_all(row: TileRow, value: Bool) -> Bool {
  every cell: Cell {
    row_has(row, cell.strip, cell.x) == (value and 0 <= cell.strip < 4)
  }
}

proof fn filled_row(row: TileRow, value: Bool) {
  require every j in 0..4 {
    every k in 0..8 { row[j][k] == flip_for(value) }
  }

  claim every cell: Cell {
    row_has(row, cell.strip, cell.x) == (value and 0 <= cell.strip < 4)
  }
}

// The words that spread_and_add makes.
spec fn spread_word(row: TileRow, j: Int, k: Int) -> u64 {
  require 0 <= j < 4, 0 <= k < 8

  before = if j == 0 { rows.straddling(row[3][(k + 7) % 8], row[3][k], 60) } else { row[j - 1][k] }
  after = if j == 3 { rows.straddling(row[0][k], row[0][(k + 1) % 8], 4) } else { row[j + 1][k] }
  before | after
}

proof fn spread_pixel(row: TileRow, column: TileRow, next: TileRow, strip: Int, x: Int) {
  require every j in 0..4 {
    every k in 0..8 { next[j][k] == column[j][k] | spread_word(row, j, k) }
  }

  claim row_has(next, strip, x)
    == (row_has(column, strip, x) or row_has(row, strip, x - 1) or row_has(row, strip, x + 1))

  spec at = x.floor_mod(512)
  prove (x - 1).floor_mod(512) == if at == 0 { 511 } else { at - 1 }
  prove next[at % 4][at / 64] == column[at % 4][at / 64] | spread_word(row, at % 4, at / 64)
}

// Whether `column` has the pixels of the rows that are nearer to `middle` than `distance`.
spec fn is_column(column: TileRow, tile: [TileRow], middle: Int, distance: Int) -> Bool {
  every cell: Cell {
    row_has(column, cell.strip, cell.x) == any y, row in tile {
      middle - distance < y < middle + distance and row_has(row, cell.strip, cell.x)
    }
  }
}

// Whether a pixel is under the brush's outer `count` columns, as if there were no more of it.
spec fn is_reached(
  tile: [TileRow],
  counts: [Size],
  count: Int,
  strip: Int,
  x: Int,
  y: Int,
) -> Bool {
  any source: Spot {
    0 <= source.y < tile.size
      and row_has(tile[source.y], strip, source.x)
      and outer_columns_have(counts, count, x - source.x, y - source.y)
  }
}

spec fn is_spread(row: TileRow, tile: [TileRow], counts: [Size], count: Int, middle: Int) -> Bool {
  every cell: Cell {
    row_has(row, cell.strip, cell.x) == is_reached(tile, counts, count, cell.strip, cell.x, middle)
  }
}

proof fn sums_rise(counts: [Size]) {
  claim every b in 0..counts.size + 1 {
    every a in 0..b + 1 { 0 <= counts[..a].sum() <= counts[..b].sum() }
  }
}

proof fn spread_further(
  row: TileRow,
  column: TileRow,
  next: TileRow,
  tile: [TileRow],
  counts: [Size],
  distance: Size,
  count: Int,
  middle: Int,
) {
  require distance < counts.size, counts[..distance].sum() <= count < counts[..distance + 1].sum()
  require is_spread(row, tile, counts, count, middle), is_column(column, tile, middle, distance + 1)
  require every cell: Cell {
    row_has(next, cell.strip, cell.x)
      == (row_has(column, cell.strip, cell.x)
        or row_has(row, cell.strip, cell.x - 1)
        or row_has(row, cell.strip, cell.x + 1))
  }

  claim every cell: Cell {
    row_has(next, cell.strip, cell.x)
      == is_reached(tile, counts, count + 1, cell.strip, cell.x, middle)
  } by {
    spec left = Cell { strip: cell.strip, x: cell.x - 1 }
    spec right = Cell { strip: cell.strip, x: cell.x + 1 }
    prove row_has(row, left.strip, left.x)
      == is_reached(tile, counts, count, left.strip, left.x, middle)
    prove row_has(row, right.strip, right.x)
      == is_reached(tile, counts, count, right.strip, right.x, middle)
    prove every y in 0..tile.size {
      outer_columns_have(counts, count + 1, 0, middle - y) == ((middle - y).abs() <= distance)
    } by {
      sums_rise(counts)
    }

    prove every y, other in tile {
      if (middle - y).abs() <= distance and row_has(other, cell.strip, cell.x) {
        is_reached(tile, counts, count + 1, cell.strip, cell.x, middle)
      }
    } by {
      spec source = Spot { x: cell.x, y }
      prove row_has(tile[source.y], cell.strip, source.x)
        and outer_columns_have(counts, count + 1, cell.x - source.x, middle - source.y)
    }
  }
}

// Whether `row` is what a pass makes of the tile's row `middle`.
spec fn is_stamped_row(
  row: TileRow,
  tile: [TileRow],
  counts: [Size],
  inverts: Bool,
  kept: TileRow,
  middle: Int,
) -> Bool {
  every cell: Cell {
    row_has(row, cell.strip, cell.x)
      == (is_reached(tile, counts, counts.sum(), cell.strip, cell.x, middle) != inverts
        and row_has(kept, cell.strip, cell.x))
  }
}

spec fn Layout.margin(self) -> Int { margin_step * (8 - @strip_words) }

// The x in the mask where a strip's left margin ends.
spec fn Layout.strip_start(self, left: Int, strip: Int) -> Int {
  64 * (left + strip * @strip_words)
}

// Whether a cell is at least `border` from the ends of its strip.
spec fn Layout.is_inside(self, cell: Cell, border: Int) -> Bool {
  0 <= cell.strip < 4 and border <= cell.x + @margin() < 512 - border
}

spec fn TileSetup.suits(self, layout: Layout) -> Bool {
  (every k in 0..8 {
    every bit in 0..64 {
      is_set(@left_margin[k], bit) == (64 * k + bit >= 512 - layout.margin())
    }
  })
    and every cell: Cell {
      if layout.is_inside(cell, 0) {
        strips_have(@in_frame, cell.strip, cell.x)
          == (0 <= layout.strip_start(@left, cell.strip) + cell.x < layout.width)
      }
    }
}

// Whether a tile's row is row y of `words`, as the sweep begins.
spec fn is_loaded(row: TileRow, words: [u64], y: Int, layout: Layout, left: Int) -> Bool {
  every cell: Cell {
    x = layout.strip_start(left, cell.strip) + cell.x
    if layout.is_inside(cell, 0) {
      row_has(row, cell.strip, cell.x)
        == (0 <= x < layout.width
          and band_has(words, words_for(layout.width), x, y) != layout.inverts_first)
    }
  }
}

// Whether a tile's row is loaded from the 40 words of `window`.
spec fn is_from_window(
  row: TileRow,
  window: [u64],
  step: StripWords,
  left_margin: Vector,
  flip: u64,
  in_frame: TileRow,
) -> Bool {
  window.size == window_words and every cell: Cell {
    at = cell.x.floor_mod(512)
    if 0 <= cell.strip < 4 {
      word = window[
        cell.strip * step + at / 64 + if is_set(left_margin[at / 64], at % 64) { 0 } else { 8 }
      ]
      row_has(row, cell.strip, cell.x)
        == (is_set(word, at % 64) != is_set(flip, at % 64)
          and strips_have(in_frame, cell.strip, cell.x))
    }
  }
}

// A sweep of some picture, as seen from the band that starts at row `first_y`.
spec data Scene { picture: Picture, sweep: Sweep, first_y: Int }

// Whether a tile's row is row y of the plane after `count` passes, apart from their reach.
spec fn Scene.is_row(self, row: TileRow, layout: Layout, left: Int, count: Int, y: Int) -> Bool {
  every cell: Cell {
    if layout.is_inside(cell, @sweep.reach_x_of(count)) {
      row_has(row, cell.strip, cell.x)
        == @sweep.plane(@picture, count, layout.strip_start(left, cell.strip) + cell.x, y)
    }
  }
}

spec fn Scene.is_tile(self, tile: [TileRow], layout: Layout, left: Int, count: Int) -> Bool {
  every y, row in tile {
    @is_row(row, layout, left, count, @first_y - layout.reach_y + @sweep.reach_y_of(count) + y)
  }
}

spec fn Sweep.reach_x_of(self, count: Int) -> Int {
  claim result >= 0

  if 1 <= count <= @passes.size {
    @reach_x_of(count - 1) + @passes[count - 1].column_counts.sum() - 1
  } else {
    0
  }
}

spec fn Sweep.reach_y_of(self, count: Int) -> Int {
  claim result >= 0

  if 1 <= count <= @passes.size {
    @reach_y_of(count - 1) + @passes[count - 1].column_counts.size - 1
  } else {
    0
  }
}

proof fn reaches_add_up(sweep: Sweep, count: Size) {
  require count <= sweep.passes.size
  claim sweep.reach_x_of(count) == sweep.passes[..count].sum(pass => pass.column_counts.sum() - 1)
  claim sweep.reach_y_of(count) == sweep.passes[..count].sum(pass => pass.column_counts.size - 1)

  if count > 0 { reaches_add_up(sweep, count - 1) }
}

spec fn Scene.fits(self, layout: Layout) -> Bool {
  layout.width == @picture.width
    and layout.height == @picture.height
    and layout.inverts_first == @sweep.inverts_first
    and layout.reach_y == @sweep.reach_y_of(@sweep.passes.size)
    and layout.margin() >= @sweep.reach_x_of(@sweep.passes.size)
    and 0 <= @first_y < layout.height
}

spec fn Scene.row_count(self) -> Int { min(band_height, @picture.height - @first_y) }

// Whether some words are the picture's rows start..end, at least from pixel `first_x` on.
spec fn Scene.has_rows(self, words: [u64], start: Int, end: Int, first_x: Int) -> Bool {
  stride = (@picture.width + 63) / 64
  stride >= 1
    and words.size / stride == max(end - start, 0)
    and every x in first_x..@picture.width {
      every y in 0..end - start { band_has(words, stride, x, y) == @picture.has(x, start + y) }
    }
}

// Whether a band and its halo are as the sweep found them, from pixel `first_x` on.
spec fn Scene.is_unswept(self, band: [u64], halo: Halo, layout: Layout, first_x: Int) -> Bool {
  @fits(layout)
    and @has_rows(band, @first_y, @first_y + @row_count(), first_x)
    and @has_rows(halo.above, max(@first_y - layout.reach_y, 0), @first_y, 0)
    and @has_rows(
      halo.below,
      @first_y + band_height,
      min(@first_y + band_height + layout.reach_y, @picture.height),
      0,
    )
}

// Whether a band has the sweep's results, before pixel `end_x`.
spec fn Scene.is_swept(self, band: [u64], end_x: Int) -> Bool {
  every x in 0..min(end_x, @picture.width) {
    every y in 0..@row_count() {
      band_has(band, (@picture.width + 63) / 64, x, y)
        == @sweep.plane(@picture, @sweep.passes.size, x, @first_y + y)
    }
  }
}

// One pass takes a row of the plane to the next plane, if the tile has the rows that it needs.
proof fn passed_row(
  scene: Scene,
  tile: [TileRow],
  row: TileRow,
  kept: TileRow,
  layout: Layout,
  setup: TileSetup,
  count: Size,
  top: Int,
  y: Size,
) {
  spec pass = scene.sweep.passes[count]
  spec reach = pass.column_counts.size - 1

  require count < scene.sweep.passes.size,
    y + 2 * reach < tile.size,
    setup.suits(layout),
    scene.fits(layout)
  require every n, other in tile { scene.is_row(other, layout, setup.left, count, top + n) }
  require if pass.crops_after and not (0 <= top + reach + y < layout.height) {
    is_all(row, false)
  } else {
    is_stamped_row(row, tile, pass.column_counts, pass.inverts_after, kept, y + reach)
  }

  require if pass.crops_after {
    every cell: Cell {
      row_has(kept, cell.strip, cell.x) == strips_have(setup.in_frame, cell.strip, cell.x)
    }
  } else {
    is_all(kept, true)
  }

  claim scene.is_row(row, layout, setup.left, count + 1, top + reach + y)

  prove every cell: Cell {
    if layout.is_inside(cell, scene.sweep.reach_x_of(count + 1)) {
      row_has(row, cell.strip, cell.x) == scene.sweep.plane(
        scene.picture,
        count + 1,
        layout.strip_start(setup.left, cell.strip) + cell.x,
        top + reach + y,
      )
    }
  } by {
    spec start = layout.strip_start(setup.left, cell.strip)

    same_sources(scene, tile, count, cell, start, top, y + reach)
  }
}

// Whether a pass stamps a pixel of the plane, before it inverts or crops.
pub spec fn Sweep.stamps(self, picture: Picture, count: Int, x: Int, y: Int) -> Bool {
  0 <= count < @passes.size and any source: Spot {
    @plane(picture, count, source.x, source.y)
      and columns_have(@passes[count].column_counts, x - source.x, y - source.y)
  }
}

pub proof fn next_plane(sweep: Sweep, picture: Picture, count: Size, x: Int, y: Int) {
  spec pass = sweep.passes[count]

  require count < sweep.passes.size

  claim sweep.plane(picture, count + 1, x, y)
    == (sweep.stamps(picture, count, x, y) != pass.inverts_after
      and (picture.is_in_frame(x, y) or not pass.crops_after))
}

proof fn same_sources(
  scene: Scene,
  tile: [TileRow],
  count: Size,
  cell: Cell,
  start: Int,
  top: Int,
  y: Int,
) {
  spec counts = scene.sweep.passes[count].column_counts

  require count < scene.sweep.passes.size
  require every source: Spot {
    if columns_have(counts, cell.x - source.x, y - source.y) {
      0 <= source.y < tile.size
        and row_has(tile[source.y], cell.strip, source.x)
          == scene.sweep.plane(scene.picture, count, start + source.x, top + source.y)
    }
  }

  claim is_reached(tile, counts, counts.sum(), cell.strip, cell.x, y) == any source: Spot {
    scene.sweep.plane(scene.picture, count, source.x, source.y)
      and columns_have(counts, start + cell.x - source.x, top + y - source.y)
  }

  prove every source: Spot {
    if scene.sweep.plane(scene.picture, count, source.x, source.y)
        and columns_have(counts, start + cell.x - source.x, top + y - source.y) {
      is_reached(tile, counts, counts.sum(), cell.strip, cell.x, y)
    }
  } by {
    spec local = Spot { x: source.x - start, y: source.y - top }
    prove columns_have(counts, cell.x - local.x, y - local.y)
      and row_has(tile[local.y], cell.strip, local.x)
  }

  prove every local: Spot {
    if columns_have(counts, cell.x - local.x, y - local.y)
        and row_has(tile[local.y], cell.strip, local.x) {
      any source: Spot {
        scene.sweep.plane(scene.picture, count, source.x, source.y)
          and columns_have(counts, start + cell.x - source.x, top + y - source.y)
      }
    }
  } by {
    spec found = Spot { x: start + local.x, y: top + local.y }
    prove scene.sweep.plane(scene.picture, count, found.x, found.y)
      and columns_have(counts, start + cell.x - found.x, top + y - found.y)
  }
}

// Whether the words between the strips' margins are in `rest`, as far as it goes, and those past
// the last strip's end are as they were.
spec fn has_strips(
  before: [u64],
  rest: [u64],
  strips: TileRow,
  step: StripWords,
  count: Int,
) -> Bool {
  rest.size == before.size
    and (every strip in 0..min(count, 4) {
      every k in 0..step {
        strip * step + k >= rest.size or rest[strip * step + k] == strips[strip][k]
      }
    })
    and every at in 3 * step + 8..rest.size { rest[at] == before[at] }
}

// Whether the tile's first `count` rows are stored, and the band is otherwise as it was, apart from
// what their margins spill onto.
spec fn is_stored(
  before: [u64],
  band: [u64],
  tile: [TileRow],
  layout: Layout,
  left: Int,
  count: Int,
) -> Bool {
  stride = words_for(layout.width)
  band.size == before.size
    and (every x: Int, y: Int {
      if x < 64 * left or x >= layout.strip_start(left, 3) + 512 {
        band_has(band, stride, x, y) == band_has(before, stride, x, y)
      }
    })
    and every y in 0..min(count, tile.size) {
      every cell: Cell {
        x = layout.strip_start(left, cell.strip) + cell.x
        if 0 <= cell.strip < 4 and 0 <= cell.x < 64 * layout.strip_words and x < layout.width {
          band_has(band, stride, x, y) == row_has(tile[y], cell.strip, cell.x)
        }
      }
    }
}

proof fn stored_row(
  first: [u64],
  before: [u64],
  band: [u64],
  tile: [TileRow],
  strips: TileRow,
  layout: Layout,
  left: Size,
  y: Size,
  end: Int,
) {
  spec stride = words_for(layout.width)
  spec start = y * stride + left

  require y < tile.size, is_stored(first, before, tile, layout, left, y), band.size == before.size
  require start <= end <= band.size,
    end <= y * stride + stride,
    end == y * stride + stride or end == start + 3 * layout.strip_words + 8
  require every at, word in band { start <= at < end or word == before[at] }
  require has_strips(before[start..end], band[start..end], strips, layout.strip_words, 4)
  require every cell: Cell {
    strips_have(strips, cell.strip, cell.x) == row_has(tile[y], cell.strip, cell.x)
  }

  claim is_stored(first, band, tile, layout, left, y + 1)
}

proof fn swept_further(
  scene: Scene,
  before: [u64],
  band: [u64],
  tile: [TileRow],
  layout: Layout,
  left: Size,
) {
  require scene.fits(layout), scene.is_swept(before, 64 * left), tile.size == scene.row_count()
  require scene.is_tile(tile, layout, left, scene.sweep.passes.size),
    is_stored(before, band, tile, layout, left, tile.size)
  claim scene.is_swept(band, 64 * (left + 4 * layout.strip_words))

  prove every x in 64 * left..min(64 * (left + 4 * layout.strip_words), layout.width) {
    every y in 0..tile.size {
      band_has(band, words_for(layout.width), x, y)
        == scene.sweep.plane(scene.picture, scene.sweep.passes.size, x, scene.first_y + y)
    }
  } by {
    spec strip = Int(x >= layout.strip_start(left, 1))
      + Int(x >= layout.strip_start(left, 2))
      + Int(x >= layout.strip_start(left, 3))
    spec cell = Cell { strip, x: x - layout.strip_start(left, strip) }
    prove 0 <= cell.x < 64 * layout.strip_words by { cases strip }
    prove layout.is_inside(cell, scene.sweep.reach_x_of(scene.sweep.passes.size))
    prove scene.is_row(tile[y], layout, left, scene.sweep.passes.size, scene.first_y + y)
    prove band_has(band, words_for(layout.width), layout.strip_start(left, cell.strip) + cell.x, y)
      == row_has(tile[y], cell.strip, cell.x)
  }
}

spec fn is_frame_word(word: u64, layout: Layout, left: Int, strip: Int, k: Int) -> Bool {
  every bit in 0..64 {
    is_set(word, bit)
      == (0
        <= layout.strip_start(left, strip)
          + 64 * k
          + bit
          - (if 64 * k + bit >= 512 - layout.margin() { 512 } else { 0 })
        < layout.width)
  }
}

spec fn loaded_word(
  window: [u64],
  step: StripWords,
  left_margin: Vector,
  flip: u64,
  in_frame: TileRow,
  strip: Int,
  k: Int,
) -> u64 {
  require window.size == window_words, 0 <= strip < 4, 0 <= k < 8

  (blend(left_margin[k], window[strip * step + k], window[strip * step + 8 + k]) ^ flip)
    & in_frame[strip][k]
}

proof fn traded_twice(from: [u64; 4], to: [u64; 4]) {
  spec upper = traded(from[0], from[1], 0x5555_5555_5555_5555, 1)
  spec lower = traded(from[2], from[3], 0x5555_5555_5555_5555, 1)

  require (to[0], to[2]) == traded(upper.0, lower.0, 0x3333_3333_3333_3333, 2)
  require (to[1], to[3]) == traded(upper.1, lower.1, 0x3333_3333_3333_3333, 2)

  claim every j in 0..4 {
    every bit in 0..64 { is_set(to[j], bit) == is_set(from[bit % 4], bit / 4 * 4 + j) }
  }
}

spec fn is_union(row: TileRow, a: TileRow, b: TileRow, c: TileRow) -> Bool {
  every j in 0..4 {
    every k in 0..8 { row[j][k] == a[j][k] | b[j][k] | c[j][k] }
  }
}

proof fn union_pixels(row: TileRow, a: TileRow, b: TileRow, c: TileRow) {
  require is_union(row, a, b, c)
  claim every cell: Cell {
    row_has(row, cell.strip, cell.x)
      == (row_has(a, cell.strip, cell.x)
        or row_has(b, cell.strip, cell.x)
        or row_has(c, cell.strip, cell.x))
  }
}

proof fn lengthened(
  upper: TileRow,
  lower: TileRow,
  longer_upper: TileRow,
  longer_lower: TileRow,
  tile: [TileRow],
  middle: Size,
  distance: Size,
) {
  require distance <= middle, middle + 1 + distance < tile.size
  require is_column(upper, tile, middle, distance), is_column(lower, tile, middle + 1, distance)
  require is_union(longer_upper, upper, lower, tile[middle - distance]),
    is_union(longer_lower, upper, lower, tile[middle + 1 + distance])
  claim is_column(longer_upper, tile, middle, distance + 1)
    and is_column(longer_lower, tile, middle + 1, distance + 1)

  union_pixels(longer_lower, upper, lower, tile[middle + 1 + distance])
}

// A band that has a mask's pixels, blank or not, is unswept.
proof fn halo_is_unswept(scene: Scene, mask: Mask, number: Size, halo: Halo, layout: Layout) {
  spec stride = words_for(mask.width)

  require scene.fits(layout), shows(mask, scene.picture), scene.first_y == number * band_height
  require mask.has_halo(halo, scene.first_y, layout.reach_y, layout.reach_y)

  claim scene.has_rows(halo.above, max(scene.first_y - layout.reach_y, 0), scene.first_y, 0)
  claim scene.has_rows(
    halo.below,
    scene.first_y + band_height,
    min(scene.first_y + band_height + layout.reach_y, mask.height),
    0,
  )
  claim every x in 0..mask.width {
    every y in 0..scene.row_count() {
      band_has(mask.band(number), stride, x, y) == scene.picture.has(x, scene.first_y + y)
    }
  }
}
