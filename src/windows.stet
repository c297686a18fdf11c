// Finds the small regions that fit in a window, which is one word wide.
//
// Every region has a top, which is a run that touches nothing of it in the row above. Vector code
// finds those, and then each is flooded a whole row of its window at a time. A flood stops as soon
// as it has too many pixels, so the large regions cost next to nothing. A region is flipped by the
// band that has its highest row.

part of regions

const window_height = 48

// How far a window may reach into the next band.
const rows_past_band = 16

// Some of the pixels left..left + 64 of row y.
data Strip { y: Size, left: Size, pixels: u64 }

// What a band leaves to be done once the others are finished.
data Leftovers { flips_below: List<Strip> = [], unsettled: List<Pixel> = [] }

// Flips the small regions that fit in a window. Returns a pixel of every other one that may be
// small.
fn flip_in_windows(edit mask: Mask, search: Search, spare: Mask?) -> List<Pixel> {
  halos = mask.halos(1, rows_past_band)
  blank_row = List.filled(mask.stride(), u64(0))
  var leftovers = List.filled(halos.size, Leftovers {})
  width = mask.width
  mask.edit_bands_with(edit leftovers, (number, edit band, edit left_over) => {
    around = Surroundings {
      width,
      first_y: number * band_height,
      // With background above the frame, no hole has its top in the first row.
      above: if number == 0 { blank_row } else { halos[number].above },
      below: halos[number].below,
      spared: if spare is some(marks) { marks.band(number) } else { [] },
      spared_below: if spare is some(marks) and number + 1 < halos.size {
        marks.band(number + 1)
      } else {
        []
      },
    }

    left_over = match search.kind {
      :speck => flip_specks(edit band, around, search.under)
      :hole => flip_holes(edit band, around, search.under)
    }
  })

  var runs = List<Run>()
  for left_over in leftovers {
    for strip in left_over.flips_below { flip_strip(edit mask, strip, edit runs) }
  }

  leftovers.flat_map(left_over => left_over.unsettled)
}

// `runs` is scratch space.
fn flip_strip(edit mask: Mask, strip: Strip, edit runs: List<Run>) {
  rows.list_runs([strip.pixels], strip.y, edit runs)
  for run in runs {
    mask.flip_run(run.y, strip.left + run.start, strip.left + run.end)
  }
}

// The rows next to a band, and the marks for it and the next one, which are empty if it has none.
data Surroundings {
  width: Side,
  first_y: Size,
  above: [u64],
  below: [u64],
  spared: [u64],
  spared_below: [u64],
}

// Each kind gets its own copy of the code.
simd fn flip_specks(edit band: [u64], around: Surroundings, under: Size) -> Leftovers {
  claim terminates

  flip_in_band(edit band, around, :speck, under)
}

simd fn flip_holes(edit band: [u64], around: Surroundings, under: Size) -> Leftovers {
  claim terminates

  flip_in_band(edit band, around, :hole, under)
}

// A region's pixels in each row of its window. The first item stands for the row above the window,
// and the last two for rows below it.
type Found = [u64; window_height + 3]

// What a flood learned. A small region has `depth` rows.
type Verdict = stays | small(depth: Size) | unknown

inline fn flip_in_band(
  edit band: [u64],
  around: Surroundings,
  kind: Kind,
  under: Size,
) -> Leftovers {
  stride = words_for(around.width)
  var with_tops = List<Size>()
  find_tops(band[..stride], around.above, kind, 0, edit with_tops)
  find_tops(band[stride..], band[..band.size - stride], kind, stride, edit with_tops)

  var left_over = Leftovers {}, found: Found = [0; window_height + 3]
  var y: Size = 0, row_start: Size = 0
  for at in with_tops {
    while at >= row_start + stride { (y, row_start) = (y + 1, row_start + stride) }
    above = if y == 0 { around.above[at] } else { band[at - stride] }
    var tops = top_ends(band[at], above, kind)
    while tops != 0 {
      x = 64 * (at - row_start) + tops.trailing_zeros()
      tops &= tops - 1
      if x >= around.width { continue }  // Background that runs into the padding is at the frame.

      window = Window.around(x, row_start, stride)
      verdict = flood_down(band, around, window, kind, under, edit found)
        else flood_any_way(band, around, window, kind, under, edit found)

      match verdict {
        :stays => {}
        :unknown => left_over.unsettled.push(Pixel { x, y: around.first_y + y })
        :small(depth) =>
          flip_found(edit band, around, window, y, found[1..depth + 1], edit left_over.flips_below)
      }
    }
  }

  left_over
}

// Lists the words that may have a top, numbering them from `first`.
inline fn find_tops(
  words: [u64],
  above: [u64],
  kind: Kind,
  first: Size,
  edit with_tops: List<Size>,
) {
  require above.size == words.size

  whole = words.size - words.size % 64
  for start in 0..whole by 64 {
    (block, block_above) = (words[start..start + 64], above[start..start + 64])
    var hits = masks.bitmask_x64(k => top_ends(block[k], block_above[k], kind) != 0)
    while hits != 0 {
      with_tops.push(first + start + hits.trailing_zeros())
      hits &= hits - 1
    }
  }

  for at in whole..words.size {
    if top_ends(words[at], above[at], kind) != 0 { with_tops.push(first + at) }
  }
}

// The last pixel of each run in a word that touches nothing in the word above. It doesn't look at
// the words to either side, so it finds every top, and a few runs that aren't.
inline fn top_ends(word: u64, above: u64, kind: Kind) -> u64 {
  open = word ^ flip_for(not kind.is_product)
  untouched = open & ~reach_of(above ^ flip_for(not kind.is_product), kind)

  // Adding 1 at the start of a run carries through it, up to its first pixel that's touched.
  starts = open & ~(open <<% 1)
  untouched & ~(untouched +% starts) & ~(open >> 1)
}

// The pixels of the next row that these are joined to.
inline fn reach_of(pixels: u64, kind: Kind) -> u64 {
  if kind.joins_at_corners { pixels | (pixels <<% 1) | (pixels >> 1) } else { pixels }
}

// Floods a region that can be followed straight down from its top, within the band, as most can.
// Returns none for any other. A region that goes on above the window is left to its real top.
inline fn flood_down(
  band: [u64],
  around: Surroundings,
  window: Window,
  kind: Kind,
  under: Size,
  edit found: Found,
) -> Verdict? {
  flip = flip_for(not kind.is_product)
  var open = window.load(band, window.top) ^ flip
  if open & window.seed == 0 { return :stays }  // It has been flipped, from another of its tops.
  var pixels = runs_of(open, window.seed)
  if reach_of(pixels, kind) & (window.load_near(band, around, -1) ^ flip) != 0 { return :stays }

  var size = 0, columns = u64(0), passed_by = u64(0), row_start = window.top
  var depth: Size = 0
  while depth < window_height {
    depth += 1
    found[depth] = pixels
    size += pixels.count_ones()
    columns |= pixels
    if size >= under { return :stays }

    row_start += window.stride
    if row_start >= band.size { return none }
    others = open & ~pixels
    open = window.load(band, row_start) ^ flip
    touched = reach_of(pixels, kind) & open
    if touched == 0 {
      return if passed_by == 0 { verdict_of(columns, depth) } else { none }
    }

    pixels = runs_of(open, touched)
    passed_by |= reach_of(pixels, kind) & others
  }

  :unknown
}

// Floods a region of any shape, going back up a row whenever it finds more of it there.
fn flood_any_way(
  band: [u64],
  around: Surroundings,
  window: Window,
  kind: Kind,
  under: Size,
  edit found: Found,
) -> Verdict {
  flip = flip_for(not kind.is_product)
  last = min(window_height, (band.size + around.below.size - window.top) / window.stride)
  (found[0], found[1], found[2]) = (0, 0, 0)
  var size = 0, columns = u64(0), depth: Size = 0, n: Size = 1
  while n <= depth + 1 {
    // It only goes back up a row after finding more pixels.
    decreases (max(under - size, 0), window_height + 2 - n)

    if size >= under { return :stays }
    if n > last { return :unknown }

    open = window.load_near(band, around, n - 1) ^ flip
    near = if depth == 0 { window.seed } else { reach_of(found[n - 1] | found[n + 1], kind) }
    touched = near & open & ~found[n]
    if touched != 0 {
      fresh = runs_of(open, touched)
      found[n] |= fresh
      (size, columns, depth) = (size + fresh.count_ones(), columns | fresh, max(depth, n))
      found[depth + 2] = 0

      open_above = window.load_near(band, around, n - 2) ^ flip
      if reach_of(fresh, kind) & open_above & ~found[n - 1] != 0 {
        if n == 1 { return :stays }
        n -= 1
        continue
      }
    }

    n += 1
  }

  verdict_of(columns, depth)
}

// A region that has reached a side of its window may go on beyond it.
inline fn verdict_of(columns: u64, depth: Size) -> Verdict {
  if columns & 0x8000_0000_0000_0001 == 0 { :small(depth) } else { :unknown }
}

// The runs of `open` that have any of `touched`, which has to be some of its pixels.
inline fn runs_of(open: u64, touched: u64) -> u64 {
  claim touched & ~result == 0

  // Go down to the start of the first run. Then a carry takes each to its end.
  gaps_below = ~open & (touched -% 1)
  seeds = touched | (u64(1) << gaps_below.bit_width())
  var runs = (open & ~(open +% seeds)) | seeds

  // A later run may still lack its start.
  while (runs >> 1) & open & ~runs != 0 {
    invariant touched & ~runs == 0
    decreases rows.all_ones - runs

    prove runs | ((runs >> 1) & open) > runs by bits
    runs |= (runs >> 1) & open
  }

  runs
}

// Flips a small region whose top is in row y of the band, unless it has a marked pixel. Its rows in
// the next band are added to `flips_below`.
inline fn flip_found(
  edit band: [u64],
  around: Surroundings,
  window: Window,
  y: Size,
  found: [u64],
  edit flips_below: List<Strip>,
) {
  if window.has_any(around.spared, window.top, found) { return }
  in_band = min(found.size, band_height - y)
  if in_band < found.size {
    if window.has_any(around.spared_below, 0, found[in_band..]) { return }
    for n, pixels in found[in_band..] {
      flips_below.push(Strip { y: around.first_y + band_height + n, left: window.left, pixels })
    }
  }

  for n, pixels in found[..in_band] {
    window.flip(edit band, window.top + n * window.stride, pixels)
  }
}

// The pixels left..left + 64 of some rows, the first of which starts at the band's word `top`.
// `seed` is the pixel of that row to flood from.
data Window { left: Size, top: Size, stride: Side, seed: u64 }

inline fn Window.around(x: Size, top: Size, stride: Side) -> Window {
  left = (x - 32).clamp(0, 64 * stride - 64)
  Window { left, top, stride, seed: u64(1) << (x - left) }
}

// If the window starts a word, these two are the same word.
inline fn Window.first_word(self) -> Size { @left / 64 }

inline fn Window.second_word(self) -> Size { (@left + 63) / 64 }

inline fn Window.load(self, words: [u64], row_start: Size) -> u64 {
  rows.straddling(words[row_start + @first_word()], words[row_start + @second_word()], @left % 64)
}

// Loads the row that's n below the top, which may be in the band above or below.
inline fn Window.load_near(self, band: [u64], around: Surroundings, n: Int) -> u64 {
  row_start = @top + n * @stride
  if row_start < 0 { return @load(around.above, 0) }
  if row_start < band.size {
    @load(band, row_start)
  } else {
    @load(around.below, row_start - band.size)
  }
}

// Whether a band of marks has any of the pixels, from the row at `first` down to its last.
inline fn Window.has_any(self, marks: [u64], first: Size, found: [u64]) -> Bool {
  var row_start = first
  for pixels in found {
    if row_start >= marks.size { break }
    if @load(marks, row_start) & pixels != 0 { return true }
    row_start += @stride
  }

  false
}

inline fn Window.flip(self, edit words: [u64], row_start: Size, pixels: u64) {
  words[row_start + @first_word()] ^= pixels <<% (@left % 64)
  words[row_start + @second_word()] ^= (pixels >> 1) >> (63 - @left % 64)
}
