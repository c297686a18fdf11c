// Grows and shrinks a mask in place with a brush that's symmetric and convex, such as a disk.
//
// Such a brush is a row of centered columns that get taller toward the middle. So to stamp it, OR
// together the rows that its outermost column covers, spread those pixels one to each side, add the
// rows that the next column covers, and so on to the middle.
//
// Shifts are what that costs, so the work is done on tiles whose layout needs few of them. A tile
// is four strips of a band, side by side and each 512 pixels wide. Its row is four vectors, and
// vector j has the pixels of all four strips whose x % 4 is j. A pixel's neighbors are then at the
// same bit of the next vectors, and only the first and last vectors need a shift.

part proofs/sweeps, proofs/tiles

import ./brush { columns_have, outer_columns_have }
import ./mask { Halo, Mask, Side, band_has, band_height }
import ./picture { Picture, Spot, drawn, picture_of, shows }
import ./rows { all_ones, flip_for, is_set, straddling, words_for }

// How far the passes of one sweep may reach in all, in any direction.
pub const max_reach = 128

// Strips get narrower, and so a sweep gets slower, each time that its reach passes this many
// pixels.
pub const margin_step = 32

// Stamps a brush on each set pixel. Then it may swap set and clear pixels, and then it may clear
// those beyond the frame. The brush is given as Brush.column_counts returns it.
pub data Pass { column_counts: List<Size>, inverts_after: Bool, crops_after: Bool = false }
  where column_counts.sum() >= 1

// Passes that are done in order on an endless plane. That starts with the mask or its inverse, and
// is clear beyond the frame. Each tile goes through all of them while it's in the cache.
pub data Sweep { inverts_first: Bool, passes: List<Pass> } where not passes.is_empty()

// Whether a pixel of the plane is set after the first `count` passes.
pub spec fn Sweep.plane(self, picture: Picture, count: Int, x: Int, y: Int) -> Bool {
  opaque

  decreases count
  claim if count == 0 {
    result == (picture.is_in_frame(x, y) and picture.has(x, y) != @inverts_first)
  }

  if not (1 <= count <= @passes.size) {
    return picture.is_in_frame(x, y) and picture.has(x, y) != @inverts_first
  }

  Pass { column_counts, inverts_after, crops_after } = @passes[count - 1]
  is_stamped = any u in x - column_counts.sum()..x + column_counts.sum() {
    any v in y - column_counts.size..y + column_counts.size {
      @plane(picture, count - 1, u, v) and columns_have(column_counts, x - u, y - v)
    }
  }

  is_stamped != inverts_after and (picture.is_in_frame(x, y) or not crops_after)
}

pub spec fn Sweep.outcome(self, picture: Picture) -> Picture {
  drawn(picture.width, picture.height, (x, y) => @plane(picture, @passes.size, x, y))
}

// The sweep that has the effect of this one and then another.
pub fn Sweep.followed_by(take self, next: Sweep) -> Sweep {
  claim every before: Picture {
    result.outcome(before) == next.outcome((old self).outcome(before))
  } by {
    does_both(result, old self, next, before)
  }

  edit last = @passes[@passes.size - 1]
  last.inverts_after = last.inverts_after != next.inverts_first
  last.crops_after = true
  @passes.extend(next.passes)
  self
}

pub fn Sweep.reach_x(self) -> Size { @passes.sum(pass => pass.column_counts.sum() - 1) }

pub fn Sweep.reach_y(self) -> Size { @passes.sum(pass => pass.column_counts.size - 1) }

type Vector = [u64; 8]
type TileRow = [Vector; 4]

const blank_row: TileRow = [[u64(0); 8]; 4]

// A strip has a margin at each side, where its results are wrong since it can't see beyond itself.
// These are the words between the margins, which is also how far apart the strips are.
type StripWords = Int where 4 <= it <= 7

data Layout {
  width: Side,
  height: Side,
  strip_words: StripWords,
  reach_y: Size,
  inverts_first: Bool,
}

// The sweep mustn't reach past max_reach.
pub fn Sweep.apply(self, edit mask: Mask) {
  claim shows(mask, @outcome(picture_of(old mask)))

  layout = Layout {
    width: mask.width,
    height: mask.height,
    strip_words: 8 - max(@reach_x().ceil_div(margin_step), 1),
    reach_y: @reach_y(),
    inverts_first: @inverts_first,
  }

  picture: ProofOnly<Picture> = proof_only(picture_of(mask))
  halos = mask.halos(layout.reach_y, layout.reach_y)
  proof reaches_add_up(self, @passes.size)
  prove layout.reach_y == @reach_y_of(@passes.size) and layout.margin() >= @reach_x_of(@passes.size)
  spec before = mask
  mask.edit_bands((number, edit band) => {
    sweep_band(edit band, number * band_height, halos[number], layout, self, picture)
  })

  prove every n in 0..halos.size {
    Scene { picture, sweep: self, first_y: n * band_height }.is_swept(mask.band(n), mask.width)
  } by {
    spec scene = Scene { picture, sweep: self, first_y: n * band_height }
    halo_is_unswept(scene, before, n, halos[n], layout)
  }

  prove every x in 0..mask.width {
    every y in 0..mask.height { mask.has(x, y) == @plane(picture, @passes.size, x, y) }
  } by {
    spec scene = Scene { picture, sweep: self, first_y: y / band_height * band_height }
    prove scene.is_swept(mask.band(y / band_height), mask.width)
    prove band_has(mask.band(y / band_height), mask.stride(), x, y % band_height)
      == @plane(picture, @passes.size, x, scene.first_y + y % band_height)
  }
}

fn sweep_band(
  edit band: [u64],
  first_y: Size,
  halo: Halo,
  layout: Layout,
  sweep: Sweep,
  picture: ProofOnly<Picture>,
) {
  // A parallel loop's closure can't have a `proved require`, so the claims have this as a
  // condition.
  spec is_set_up = Scene { picture, sweep, first_y }.is_unswept(old band, halo, layout, 0)

  claim if is_set_up {
    Scene { picture, sweep, first_y }.is_swept(band, layout.width)
  }

  claim terminates

  scene: ProofOnly<Scene> = proof_only(Scene { picture, sweep, first_y })
  stride = words_for(layout.width)
  (row_count, tile_words) = (band.size / stride, 4 * layout.strip_words)
  var tile = List.filled(row_count.round_up(2) + 2 * layout.reach_y, blank_row)
  var next = List.filled(if stride > tile_words { tile.size } else { 0 }, blank_row)
  var setup = setup_at(layout, 0)
  load_tile(edit tile, band, halo, layout, setup, scene)
  loop {
    invariant setup.suits(layout) and tile.size == row_count.round_up(2) + 2 * layout.reach_y
    invariant stride <= tile_words or next.size == tile.size
    invariant if is_set_up {
      scene.is_tile(tile, layout, setup.left, 0)
        and scene.is_swept(band, 64 * setup.left)
        and scene.is_unswept(band, halo, layout, 64 * (setup.left + 4))
    }

    stamp_passes(edit tile, first_y - layout.reach_y, sweep.passes, layout, setup, scene)

    // Storing a tile overwrites the start of the next and its margin, so that one is loaded first.
    left = setup.left
    is_last = left + tile_words >= stride
    if not is_last {
      setup = setup_at(layout, left + tile_words)
      load_tile(edit next, band, halo, layout, setup, scene)
    }

    spec before = band
    store_rows(tile[..row_count], edit band, layout, left)
    proof if is_set_up {
      swept_further(scene, before, band, tile[..row_count], layout, left)
    }

    if is_last { return }
    swap(edit tile, edit next)
  }
}

// Does the passes on a tile whose first row is the mask's row `first_y`.
fn stamp_passes(
  edit tile: [TileRow],
  first_y: Int,
  passes: [Pass],
  layout: Layout,
  setup: TileSetup,
  scene: ProofOnly<Scene>,
) {
  spec is_set_up = scene.fits(layout) and scene.is_tile(old tile, layout, setup.left, 0)

  proved require setup.suits(layout),
    passes == scene.sweep.passes,
    first_y == scene.first_y - layout.reach_y
  claim if is_set_up and 2 * layout.reach_y <= tile.size {
    scene.is_tile(tile[..tile.size - 2 * layout.reach_y], layout, setup.left, passes.size)
  }

  var row_count = tile.size, top = first_y
  for count, pass in passes {
    invariant top == first_y + scene.sweep.reach_y_of(count)
      and row_count == tile.size - 2 * scene.sweep.reach_y_of(count)

    var kept = [[all_ones; 8]; 4]
    proof filled_row(kept, true)
    if pass.crops_after { transpose(setup.in_frame, edit kept) }
    spec before = tile.first_items(max(row_count, 0))
    stamp(edit tile[..row_count], pass.column_counts, pass.inverts_after, kept)

    reach = pass.column_counts.size - 1
    (row_count, top) = (row_count - 2 * reach, top + reach)
    if pass.crops_after {
      tile[..max(-top, 0)].fill(blank_row)
      tile[min(layout.height - top, row_count)..row_count].fill(blank_row)
    }

    proof filled_row(blank_row, false)
    proof if is_set_up {
      prove every y in 0..row_count {
        scene.is_row(tile[y], layout, setup.left, count + 1, top + y)
      } by {
        passed_row(scene, before, tile[y], kept, layout, setup, count, top - reach, y)
      }
    }
  }
}

// A strip's vector is a ring. It starts with the words between its margins, then has its right
// margin, and ends with its left one. `left` is the first strip's first word in a row of the mask.
data TileSetup { left: Size, left_margin: Vector, in_frame: [Vector; 4] }

fn setup_at(layout: Layout, left: Size) -> TileSetup {
  claim result.left == left and result.suits(layout)

  var left_margin = [u64(0); 8], in_frame = blank_row
  for k in 0..8 {
    invariant every strip in 0..4 {
      every done in 0..k {
        is_frame_word(in_frame[strip][done], layout, left, strip, done)
      }
    }

    left_margin[k] = ~rows.word_below(512 - margin_step * (8 - layout.strip_words), k)
    for strip in 0..4 {
      at = left + strip * layout.strip_words + k
      in_frame[strip][k] = blend(
        left_margin[k],
        rows.word_below(layout.width, at - 8),
        rows.word_below(layout.width, at),
      )
    }
  }

  TileSetup { left, left_margin, in_frame }
}

// Loads a tile, from the top of the halo to its bottom.
fn load_tile(
  edit tile: [TileRow],
  band: [u64],
  halo: Halo,
  layout: Layout,
  setup: TileSetup,
  scene: ProofOnly<Scene>,
) {
  spec is_set_up = scene.is_unswept(band, halo, layout, max(64 * setup.left - 128, 0))
    and (old tile).size <= band_height + 2 * layout.reach_y

  proved require setup.suits(layout)
  claim if is_set_up { scene.is_tile(tile, layout, setup.left, 0) }

  stride = words_for(layout.width)
  band_start = layout.reach_y
  band_end = band_start + band.size / stride
  (start, end) = (band_start - halo.above.size / stride, band_end + halo.below.size / stride)
  tile[..start].fill(blank_row)
  load_rows(edit tile[start..band_start], halo.above, layout, setup)
  load_rows(edit tile[band_start..band_end], band, layout, setup)
  load_rows(edit tile[band_end..end], halo.below, layout, setup)
  tile[end..].fill(blank_row)
  proof if is_set_up {
    spec top = scene.first_y - layout.reach_y
    prove every y, row in tile { scene.is_row(row, layout, setup.left, 0, top + y) } by {
      if y < start or y >= end { filled_row(row, false) }
    }
  }
}

// A tile's row comes from the 8 words before its first, and at most 32 from there on.
const window_words = 40

simd fn load_rows(edit tile: [TileRow], words: [u64], layout: Layout, setup: TileSetup) {
  proved require setup.suits(layout)
  claim every y, row in tile { is_loaded(row, words, y, layout, setup.left) }

  stride = words_for(layout.width)
  step = layout.strip_words
  (left_margin, in_frame, flip) =
    (setup.left_margin, setup.in_frame, flip_for(layout.inverts_first))
  for y in 0..tile.size {
    start = y * stride + setup.left - 8
    if 0 <= start <= words.size - window_words {
      for line in 1..5 { words.prefetch(start + 8 * stride + 8 * line) }
      window = words[start..start + window_words]
      load_row(edit tile[y], window, step, left_margin, flip, in_frame)
    } else {
      var window = [u64(0); window_words]
      for at in max(start, 0)..min(start + window_words, words.size) {
        window[at - start] = words[at]
      }

      load_row(edit tile[y], window, step, left_margin, flip, in_frame)
    }
  }
}

inline fn load_row(
  edit row: TileRow,
  window: [u64],
  step: StripWords,
  left_margin: Vector,
  flip: u64,
  in_frame: TileRow,
) {
  require window.size == window_words
  claim is_from_window(row, window, step, left_margin, flip, in_frame)

  var strips = [[u64(0); 8]; 4]
  for strip in 0..4 {
    invariant every done in 0..strip {
      every k in 0..8 {
        strips[done][k] == loaded_word(window, step, left_margin, flip, in_frame, done, k)
      }
    }

    for k in 0..8 {
      word = blend(left_margin[k], window[strip * step + k], window[strip * step + 8 + k])
      strips[strip][k] = (word ^ flip) & in_frame[strip][k]
    }
  }

  transpose(strips, edit row)
}

// Each strip's margins spill onto the words after it, which are stored later.
simd fn store_rows(tile: [TileRow], edit band: [u64], layout: Layout, left: Size) {
  claim is_stored(old band, band, tile, layout, left, tile.size)

  stride = words_for(layout.width)
  step = layout.strip_words
  if left + 3 * step + 8 <= stride {
    for y in 0..tile.size {
      var strips = [[u64(0); 8]; 4]
      transpose(tile[y], edit strips)
      spec before = band
      store_whole(strips, step, edit band[y * stride + left..][..3 * step + 8])
      proof stored_row(
        old band,
        before,
        band,
        tile,
        strips,
        layout,
        left,
        y,
        y * stride + left + 3 * step + 8,
      )
    }
  } else {
    for y in 0..tile.size {
      invariant is_stored(old band, band, tile, layout, left, y)

      var strips = [[u64(0); 8]; 4]
      transpose(tile[y], edit strips)
      store_to_end(strips, step, edit band[y * stride + left..(y + 1) * stride])
    }
  }
}

// Stores the four strips `step` words apart.
inline fn store_whole(strips: TileRow, step: StripWords, edit window: [u64]) {
  claim has_strips(old window, window, strips, step, 4)

  for strip in 0..4 { store_strip(strips[strip], strip * step, 8, edit window) }
}

// The same, where the row ends before the last strip does.
inline fn store_to_end(strips: TileRow, step: StripWords, edit rest: [u64]) {
  claim has_strips(old rest, rest, strips, step, 4)

  for strip in 0..4 {
    at = strip * step
    if at + 8 <= rest.size {
      store_strip(strips[strip], at, 8, edit rest)
    } else {
      last = strips[strip]
      store_strip(last, at, rest.size - at, edit rest)
    }
  }
}

inline fn store_strip(strip: Vector, start: Size, count: Int, edit words: [u64]) {
  proved require count <= 8
  claim every at, word in words {
    word == if start <= at < start + count { strip[at - start] } else { (old words)[at] }
  }

  for k in 0..count { words[start + k] = strip[k] }
}

// Turns four strips into a tile's row, or back. Bit 4 * n + i of vector j trades places with bit
// 4 * n + j of vector i.
inline fn transpose(from: TileRow, edit to: TileRow) {
  claim every cell: Cell {
    row_has(to, cell.strip, cell.x) == strips_have(from, cell.strip, cell.x)
  }

  claim every cell: Cell {
    strips_have(to, cell.strip, cell.x) == row_has(from, cell.strip, cell.x)
  }

  for k in 0..8 {
    (a, b) = traded(from[0][k], from[1][k], 0x5555_5555_5555_5555, 1)
    (c, d) = traded(from[2][k], from[3][k], 0x5555_5555_5555_5555, 1)
    (to[0][k], to[2][k]) = traded(a, c, 0x3333_3333_3333_3333, 2)
    (to[1][k], to[3][k]) = traded(b, d, 0x3333_3333_3333_3333, 2)
    proof {
      traded_twice(
        [from[0][k], from[1][k], from[2][k], from[3][k]],
        [to[0][k], to[1][k], to[2][k], to[3][k]],
      )
      prove is_transposed(from, to, k)
    }
  }

  proof transposed_pixels(from, to)
}

// Trades the high half of each group of bits in `a` for the low half of that group in `b`.
inline fn traded(a: u64, b: u64, low_halves: u64, half: rows.Bit) -> (u64, u64) {
  (blend(low_halves, a, b <<% half), blend(low_halves, a >> half, b))
}

inline fn blend(where_first: u64, first: u64, second: u64) -> u64 {
  second ^ ((first ^ second) & where_first)
}

// Stamps the brush, in place. The result for each row is left where the highest row that it needed
// was, so the tile moves up by the brush's reach, and gets shorter by twice that.
//
// It does two rows at a time, since between them they have all but one of the rows that each needs
// next. So the number of results has to be even.
simd fn stamp(edit tile: [TileRow], column_counts: [Size], inverts: Bool, kept: TileRow) {
  require not column_counts.is_empty(), tile.size % 2 == 0
  claim every y in 0..tile.size - 2 * (column_counts.size - 1) {
    is_stamped_row(tile[y], old tile, column_counts, inverts, kept, y + column_counts.size - 1)
  }

  reach = column_counts.size - 1
  for pair in 0..tile.size / 2 - reach {
    invariant every y in 2 * pair..tile.size { tile[y] == (old tile)[y] }

    middle = 2 * pair + reach
    var upper_column = [[u64(0); 8]; 4], lower_column = [[u64(0); 8]; 4]
    var upper = [[u64(0); 8]; 4], lower = [[u64(0); 8]; 4]

    for distance, count in column_counts {
      spec outer = column_counts[..distance].sum()

      invariant is_spread(upper, old tile, column_counts, outer, middle)
        and is_spread(lower, old tile, column_counts, outer, middle + 1)

      spec short = (upper_column, lower_column)
      lengthen(
        edit upper_column,
        edit lower_column,
        tile[middle - distance],
        tile[middle + 1 + distance],
      )
      proof lengthened(short.0, short.1, upper_column, lower_column, old tile, middle, distance)
      for done in 0..count {
        invariant is_spread(upper, old tile, column_counts, outer + done, middle)
          and is_spread(lower, old tile, column_counts, outer + done, middle + 1)

        spec narrow = (upper, lower)
        spread_and_add(edit upper, upper_column)
        spread_and_add(edit lower, lower_column)
        proof {
          spread_further(
            narrow.0,
            upper_column,
            upper,
            old tile,
            column_counts,
            distance,
            outer + done,
            middle,
          )
          spread_further(
            narrow.1,
            lower_column,
            lower,
            old tile,
            column_counts,
            distance,
            outer + done,
            middle + 1,
          )
        }
      }
    }

    edit results = tile[middle - reach..middle - reach + 2]
    put(edit results[0], upper, inverts, kept)
    put(edit results[1], lower, inverts, kept)
    prove is_stamped_row(results[0], old tile, column_counts, inverts, kept, middle)
    prove is_stamped_row(results[1], old tile, column_counts, inverts, kept, middle + 1)
  }
}

// Makes two columns, whose middles are a row apart, each reach one row further up and down.
inline fn lengthen(edit upper: TileRow, edit lower: TileRow, above: TileRow, below: TileRow) {
  claim is_union(upper, old upper, old lower, above)
    and is_union(lower, old upper, old lower, below)

  for j in 0..4 {
    for k in 0..8 {
      both = upper[j][k] | lower[j][k]
      upper[j][k] = both | above[j][k]
      lower[j][k] = both | below[j][k]
    }
  }
}

inline fn put(edit to: TileRow, from: TileRow, inverts: Bool, kept: TileRow) {
  claim every cell: Cell {
    row_has(to, cell.strip, cell.x)
      == (row_has(from, cell.strip, cell.x) != inverts and row_has(kept, cell.strip, cell.x))
  }

  flip = flip_for(inverts)
  for j in 0..4 {
    for k in 0..8 { to[j][k] = (from[j][k] ^ flip) & kept[j][k] }
  }

  prove every j in 0..4 {
    every k in 0..8 { to[j][k] == (from[j][k] ^ flip) & kept[j][k] }
  }
}

// Replaces each pixel with its left and right neighbors, and adds a column. The pixel's own place
// isn't lost, since a column that's at least as tall is spread to it.
inline fn spread_and_add(edit row: TileRow, column: TileRow) {
  claim every cell: Cell {
    row_has(row, cell.strip, cell.x)
      == (row_has(column, cell.strip, cell.x)
        or row_has(old row, cell.strip, cell.x - 1)
        or row_has(old row, cell.strip, cell.x + 1))
  } by {
    spread_pixel(old row, column, row, cell.strip, cell.x)
  }

  var next = [[u64(0); 8]; 4]
  for k in 0..8 {
    next[0][k] = column[0][k] | (straddling(row[3][(k + 7) % 8], row[3][k], 60) | row[1][k])
  }

  for k in 0..8 { next[1][k] = column[1][k] | (row[0][k] | row[2][k]) }
  for k in 0..8 { next[2][k] = column[2][k] | (row[1][k] | row[3][k]) }
  for k in 0..8 {
    next[3][k] = column[3][k] | (row[2][k] | straddling(row[0][k], row[0][(k + 1) % 8], 4))
  }

  for j in 0..4 {
    for k in 0..8 { row[j][k] = next[j][k] }
  }
}
