// Grows and shrinks a mask in place with a brush that's symmetric and convex, such as a disk.
//
// Such a brush is a row of centered columns that get taller toward the middle. So to stamp it, OR
// together the rows that its outermost column covers, spread those pixels one to each side, add the
// rows that the next column covers, and so on to the middle.
//
// Shifts are what that costs, so the work is done on tiles whose layout needs few of them. A tile
// is four strips of a band, side by side and each 512 pixels wide. Its row is four vectors, and
// vector j has the pixels of all four strips whose x % 4 is j. A pixel's neighbors are then at the
// same bit of the next vectors, and only the first and last vectors need a shift.

import ./mask { Halo, Mask, Side, band_height }
import ./rows { all_ones, flip_for, words_for }

// How far the passes of one sweep may reach in all, in any direction.
pub const max_reach = 128

// Strips get narrower, and so a sweep gets slower, each time that its reach passes this many
// pixels.
pub const margin_step = 32

// Stamps a brush on each set pixel. Then it may swap set and clear pixels, and then it may clear
// those beyond the frame. The brush is given as Brush.column_counts returns it.
pub data Pass { column_counts: List<Size>, inverts_after: Bool, crops_after: Bool = false }
  where not column_counts.is_empty()

// Passes that are done in order on an endless plane. That starts with the mask or its inverse, and
// is clear beyond the frame. Each tile goes through all of them while it's in the cache.
pub data Sweep { inverts_first: Bool, passes: List<Pass> } where not passes.is_empty()

// The sweep that has the effect of this one and then another.
pub fn Sweep.followed_by(take self, next: Sweep) -> Sweep {
  edit last = @passes[@passes.size - 1]
  last.inverts_after = last.inverts_after != next.inverts_first
  last.crops_after = true
  @passes.extend(next.passes)
  self
}

pub fn Sweep.reach_x(self) -> Size { @passes.sum(pass => pass.column_counts.sum() - 1) }

pub fn Sweep.reach_y(self) -> Size { @passes.sum(pass => pass.column_counts.size - 1) }

type Vector = [u64; 8]
type TileRow = [Vector; 4]

const blank_row: TileRow = [[u64(0); 8]; 4]

// A strip has a margin at each side, where its results are wrong since it can't see beyond itself.
// These are the words between the margins, which is also how far apart the strips are.
type StripWords = Int where 4 <= it <= 7

data Layout { width: Side, height: Side, strip_words: StripWords, reach_y: Size, flip_first: u64 }

// The sweep mustn't reach past max_reach.
pub fn Sweep.apply(self, edit mask: Mask) {
  layout = Layout {
    width: mask.width,
    height: mask.height,
    strip_words: 8 - max(@reach_x().ceil_div(margin_step), 1),
    reach_y: @reach_y(),
    flip_first: flip_for(@inverts_first),
  }

  halos = mask.halos(layout.reach_y, layout.reach_y)
  mask.edit_bands((number, edit band) => {
    sweep_band(edit band, number * band_height, halos[number], layout, @passes)
  })
}

fn sweep_band(edit band: [u64], first_y: Size, halo: Halo, layout: Layout, passes: [Pass]) {
  claim terminates

  stride = words_for(layout.width)
  (row_count, tile_words) = (band.size / stride, 4 * layout.strip_words)
  var tile = List.filled(row_count.round_up(2) + 2 * layout.reach_y, blank_row)
  var next = List.filled(if stride > tile_words { tile.size } else { 0 }, blank_row)
  var place = place_at(layout, 0)
  load_tile(edit tile, band, halo, layout, place)
  loop {
    stamp_passes(edit tile, first_y - layout.reach_y, passes, layout, place)

    // Storing a tile overwrites the start of the next and its margin, so that one is loaded first.
    left = place.left
    is_last = left + tile_words >= stride
    if not is_last {
      place = place_at(layout, left + tile_words)
      load_tile(edit next, band, halo, layout, place)
    }

    store_rows(tile[..row_count], edit band, layout, left)
    if is_last { return }
    swap(edit tile, edit next)
  }
}

// Does the passes on a tile whose first row is the mask's row `first_y`.
fn stamp_passes(edit tile: [TileRow], first_y: Int, passes: [Pass], layout: Layout, place: Place) {
  var row_count = tile.size, top = first_y
  for pass in passes {
    var kept = [[all_ones; 8]; 4]
    if pass.crops_after { transpose(place.in_frame, edit kept) }
    stamp(edit tile[..row_count], pass.column_counts, flip_for(pass.inverts_after), kept)

    reach = pass.column_counts.size - 1
    (row_count, top) = (row_count - 2 * reach, top + reach)
    if pass.crops_after {
      tile[..max(-top, 0)].fill(blank_row)
      tile[min(layout.height - top, row_count)..row_count].fill(blank_row)
    }
  }
}

// A strip's vector is a ring. It starts with the words between its margins, then has its right
// margin, and ends with its left one. `left` is the first strip's first word in a row of the mask.
data Place { left: Size, left_margin: Vector, in_frame: [Vector; 4] }

fn place_at(layout: Layout, left: Size) -> Place {
  var left_margin = [u64(0); 8], in_frame = blank_row
  for k in 0..8 {
    left_margin[k] = ~rows.word_below(512 - margin_step * (8 - layout.strip_words), k)
    for strip in 0..4 {
      at = left + strip * layout.strip_words + k
      in_frame[strip][k] = blend(
        left_margin[k],
        rows.word_below(layout.width, at - 8),
        rows.word_below(layout.width, at),
      )
    }
  }

  Place { left, left_margin, in_frame }
}

// Loads a tile, from the top of the halo to its bottom.
fn load_tile(edit tile: [TileRow], band: [u64], halo: Halo, layout: Layout, place: Place) {
  stride = words_for(layout.width)
  var y = layout.reach_y - halo.above.size / stride
  tile[..y].fill(blank_row)
  for words in [halo.above[..], band, halo.below[..]] {
    load_rows(edit tile[y..y + words.size / stride], words, layout, place)
    y += words.size / stride
  }

  tile[y..].fill(blank_row)
}

// A tile's row comes from the 8 words before its first, and at most 32 from there on.
const window_words = 40

simd fn load_rows(edit tile: [TileRow], words: [u64], layout: Layout, place: Place) {
  stride = words_for(layout.width)
  step = layout.strip_words
  (left_margin, in_frame, flip) = (place.left_margin, place.in_frame, layout.flip_first)
  for y in 0..tile.size {
    start = y * stride + place.left - 8
    if 0 <= start <= words.size - window_words {
      for line in 1..5 { words.prefetch(start + 8 * stride + 8 * line) }
      window = words[start..start + window_words]
      load_row(edit tile[y], window, step, left_margin, flip, in_frame)
    } else {
      var window = [u64(0); window_words]
      for at in max(start, 0)..min(start + window_words, words.size) {
        window[at - start] = words[at]
      }

      load_row(edit tile[y], window, step, left_margin, flip, in_frame)
    }
  }
}

inline fn load_row(
  edit row: TileRow,
  window: [u64],
  step: StripWords,
  left_margin: Vector,
  flip: u64,
  in_frame: TileRow,
) {
  require window.size == window_words

  var strips = [[u64(0); 8]; 4]
  for strip in 0..4 {
    for k in 0..8 {
      word = blend(left_margin[k], window[strip * step + k], window[strip * step + 8 + k])
      strips[strip][k] = (word ^ flip) & in_frame[strip][k]
    }
  }

  transpose(strips, edit row)
}

// Each strip's margins spill onto the words after it, which are stored later.
simd fn store_rows(tile: [TileRow], edit band: [u64], layout: Layout, left: Size) {
  stride = words_for(layout.width)
  step = layout.strip_words
  if left + 3 * step + 8 <= stride {
    for y in 0..tile.size {
      var strips = [[u64(0); 8]; 4]
      transpose(tile[y], edit strips)
      edit window = band[y * stride + left..][..3 * step + 8]
      for strip in 0..4 {
        for k in 0..8 { window[strip * step + k] = strips[strip][k] }
      }
    }
  } else {
    for y in 0..tile.size {
      var strips = [[u64(0); 8]; 4]
      transpose(tile[y], edit strips)
      edit rest = band[y * stride + left..(y + 1) * stride]
      for strip in 0..4 {
        at = strip * step
        if at + 8 <= rest.size {
          for k in 0..8 { rest[at + k] = strips[strip][k] }
        } else {
          last = strips[strip]
          for k in 0..rest.size - at { rest[at + k] = last[k] }
        }
      }
    }
  }
}

// Turns four strips into a tile's row, or back. Bit 4 * n + i of vector j trades places with bit
// 4 * n + j of vector i.
inline fn transpose(from: TileRow, edit to: TileRow) {
  for k in 0..8 {
    (a, b) = traded(from[0][k], from[1][k], 0x5555_5555_5555_5555, 1)
    (c, d) = traded(from[2][k], from[3][k], 0x5555_5555_5555_5555, 1)
    (to[0][k], to[2][k]) = traded(a, c, 0x3333_3333_3333_3333, 2)
    (to[1][k], to[3][k]) = traded(b, d, 0x3333_3333_3333_3333, 2)
  }
}

// Trades the high half of each group of bits in `a` for the low half of that group in `b`.
inline fn traded(a: u64, b: u64, low_halves: u64, half: rows.Bit) -> (u64, u64) {
  (blend(low_halves, a, b <<% half), blend(low_halves, a >> half, b))
}

inline fn blend(where_first: u64, first: u64, second: u64) -> u64 {
  second ^ ((first ^ second) & where_first)
}

// Stamps the brush, in place. The result for each row is left where the highest row that it needed
// was, so the tile moves up by the brush's reach, and gets shorter by twice that.
//
// It does two rows at a time, since between them they have all but one of the rows that each needs
// next. So the number of results has to be even.
simd fn stamp(edit tile: [TileRow], column_counts: [Size], flip: u64, kept: TileRow) {
  require not column_counts.is_empty(), tile.size % 2 == 0

  reach = column_counts.size - 1
  for middle in reach..tile.size - reach - 1 by 2 {
    var upper_column = [[u64(0); 8]; 4], lower_column = [[u64(0); 8]; 4]
    var upper = [[u64(0); 8]; 4], lower = [[u64(0); 8]; 4]
    for distance, count in column_counts {
      lengthen(
        edit upper_column,
        edit lower_column,
        tile[middle - distance],
        tile[middle + 1 + distance],
      )
      for _ in 0..count {
        spread_and_add(edit upper, upper_column)
        spread_and_add(edit lower, lower_column)
      }
    }

    edit results = tile[middle - reach..middle - reach + 2]
    put(edit results[0], upper, flip, kept)
    put(edit results[1], lower, flip, kept)
  }
}

// Makes two columns, whose middles are a row apart, each reach one row further up and down.
inline fn lengthen(edit upper: TileRow, edit lower: TileRow, above: TileRow, below: TileRow) {
  for j in 0..4 {
    for k in 0..8 {
      both = upper[j][k] | lower[j][k]
      upper[j][k] = both | above[j][k]
      lower[j][k] = both | below[j][k]
    }
  }
}

inline fn put(edit to: TileRow, from: TileRow, flip: u64, kept: TileRow) {
  for j in 0..4 {
    for k in 0..8 { to[j][k] = (from[j][k] ^ flip) & kept[j][k] }
  }
}

// Replaces each pixel with its left and right neighbors, and adds a column. The pixel's own place
// isn't lost, since a column that's at least as tall is spread to it.
inline fn spread_and_add(edit row: TileRow, column: TileRow) {
  var next = [[u64(0); 8]; 4]
  for k in 0..8 {
    before = (row[3][k] <<% 4) | (row[3][(k + 7) % 8] >> 60)
    next[0][k] = column[0][k] | before | row[1][k]
  }

  for k in 0..8 { next[1][k] = column[1][k] | row[0][k] | row[2][k] }
  for k in 0..8 { next[2][k] = column[2][k] | row[1][k] | row[3][k] }
  for k in 0..8 {
    after = (row[0][k] >> 4) | (row[0][(k + 1) % 8] <<% 60)
    next[3][k] = column[3][k] | row[2][k] | after
  }

  for j in 0..4 {
    for k in 0..8 { row[j][k] = next[j][k] }
  }
}
