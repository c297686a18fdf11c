// Finds the small regions that fit in a window, which is one word wide and lies within a band.
//
// Every region has a top, which is a run that touches nothing of it in the row above. Vector code
// finds those, and then each is flooded a whole row of its window at a time. A flood stops as soon
// as it has too many pixels, so the large regions cost next to nothing.

part of regions

const window_height = 48

// What a band needs from outside itself, and the tops that it couldn't settle.
data BandNotes { row_above: List<u64>, unsettled: List<Pixel> = [] }

// Flips the small regions that fit in a window. Returns a pixel of every other one that may be
// small.
fn flip_in_windows(edit mask: Mask, search: Search, spare: Mask?) -> List<Pixel> {
  // Above the frame is background, so no hole has its top there or next to it.
  width = mask.width
  var notes = List.filled_by(mask.height.ceil_div(band_height), number => BandNotes {
    row_above: if number == 0 {
      List.filled(mask.stride(), u64(0))
    } else {
      mask.copy_rows(number * band_height - 1, 1)
    },
  })

  mask.edit_bands_with(edit notes, (number, edit band, edit note) => {
    place = BandPlace {
      width,
      first_y: number * band_height,
      row_above: note.row_above,
      spared: if spare is some(marks) { marks.band(number) } else { [] },
    }

    note.unsettled = match search.kind {
      :speck => flip_specks(edit band, place, search.under)
      :hole => flip_holes(edit band, place, search.under)
    }
  })

  notes.flat_map(note => note.unsettled)
}

// `spared` has the marks for the band's words, or is empty if it has none.
data BandPlace { width: Side, first_y: Size, row_above: [u64], spared: [u64] }

// Each kind gets its own copy of the code.
simd fn flip_specks(edit band: [u64], place: BandPlace, under: Size) -> List<Pixel> {
  flip_in_band(edit band, place, :speck, under)
}

simd fn flip_holes(edit band: [u64], place: BandPlace, under: Size) -> List<Pixel> {
  flip_in_band(edit band, place, :hole, under)
}

inline fn flip_in_band(edit band: [u64], place: BandPlace, kind: Kind, under: Size) -> List<Pixel> {
  stride = words_for(place.width)
  var with_tops = List<Size>()
  find_tops(band[..stride], place.row_above, kind, 0, edit with_tops)
  find_tops(band[stride..], band[..band.size - stride], kind, stride, edit with_tops)

  var unsettled = List<Pixel>(), found = [u64(0); window_height + 3]
  for at in with_tops {
    (y, column) = (at / stride, at % stride)
    above = if y == 0 { place.row_above[column] } else { band[at - stride] }
    var tops = top_ends(band[at], above, kind)
    while tops != 0 {
      x = 64 * column + tops.trailing_zeros()
      tops &= tops - 1

      // Background that runs on into the padding has reached the frame.
      if x < place.width and not settle(edit band, edit found, place, kind, under, x, y) {
        unsettled.push(Pixel { x, y: place.first_y + y })
      }
    }
  }

  unsettled
}

// Lists the words that may have a top, numbering them from `first`.
inline fn find_tops(
  words: [u64],
  above: [u64],
  kind: Kind,
  first: Size,
  edit with_tops: List<Size>,
) {
  require above.size == words.size

  whole = words.size - words.size % 64
  for start in 0..whole by 64 {
    (block, block_above) = (words[start..start + 64], above[start..start + 64])
    var hits = masks.bitmask_x64(k => top_ends(block[k], block_above[k], kind) != 0)
    while hits != 0 {
      with_tops.push(first + start + hits.trailing_zeros())
      hits &= hits - 1
    }
  }

  for at in whole..words.size {
    if top_ends(words[at], above[at], kind) != 0 { with_tops.push(first + at) }
  }
}

// The last pixel of each run in a word that touches nothing in the word above. It doesn't look at
// the words to either side, so it finds every top, and a few runs that aren't.
inline fn top_ends(word: u64, above: u64, kind: Kind) -> u64 {
  open = word ^ flip_for(not kind.is_product)
  untouched = open & ~reach_of(above ^ flip_for(not kind.is_product), kind)

  // Adding 1 at the start of a run carries through it, up to its first pixel that's touched.
  starts = open & ~(open <<% 1)
  untouched & ~(untouched +% starts) & ~(open >> 1)
}

// The pixels of the next row that these are joined to.
inline fn reach_of(pixels: u64, kind: Kind) -> u64 {
  if kind.joins_at_corners { pixels | (pixels <<% 1) | (pixels >> 1) } else { pixels }
}

// Floods the region at (x, y) of the band, and flips it if it's small. Returns false if that can't
// be told from inside the window. A region that goes on above row y is left to its real top.
//
// `found` is scratch space. Item n has the region's pixels in row y - 1 + n of the window.
inline fn settle(
  edit band: [u64],
  edit found: [u64; window_height + 3],
  place: BandPlace,
  kind: Kind,
  under: Size,
  x: Size,
  y: Size,
) -> Bool {
  stride = words_for(place.width)
  flip = flip_for(not kind.is_product)
  left = (x - 32).clamp(0, 64 * stride - 64)
  window = Window { first: left / 64, second: (left + 63) / 64, bit: left % 64 }
  last = min(window_height, band.size / stride - y)

  open_above = flip
    ^ if y == 0 { window.load(place.row_above, 0) } else { window.load(band, (y - 1) * stride) }
  var open_before = window.load(band, y * stride) ^ flip
  seed = u64(1) << (x - left)
  if open_before & seed == 0 { return true }  // It was flipped from another of its tops.
  var before = runs_of(open_before, seed)
  if reach_of(before, kind) & open_above != 0 { return true }

  (found[0], found[1], found[2], found[3]) = (0, before, 0, 0)
  var size = before.count_ones(), columns = before, depth = 1, n = 2
  while n <= depth + 1 {
    if size >= under { return true }
    if n > last { return false }

    open = window.load(band, (y - 1 + n) * stride) ^ flip
    touched = reach_of(before | found[n + 1], kind) & open & ~found[n]
    if touched != 0 {
      fresh = runs_of(open, touched)
      found[n] |= fresh
      (size, columns, depth) = (size + fresh.count_ones(), columns | fresh, max(depth, n))
      found[depth + 2] = 0

      // The region may turn upward again.
      if reach_of(fresh, kind) & open_before & ~before != 0 {
        if n == 1 { return true }
        n -= 1
        before = found[n - 1]
        open_before = if n == 1 {
          open_above
        } else {
          window.load(band, (y - 2 + n) * stride) ^ flip
        }

        continue
      }
    }

    (before, open_before, n) = (found[n], open, n + 1)
  }

  if columns & window_sides != 0 { return false }
  if not place.spared.is_empty() {
    for row in 0..depth {
      if window.load(place.spared, (y + row) * stride) & found[row + 1] != 0 { return true }
    }
  }

  for row in 0..depth { window.flip(edit band, (y + row) * stride, found[row + 1]) }
  true
}

const window_sides: u64 = 0x8000_0000_0000_0001

// The runs of `open` that have any of `touched`, which has to be some of its pixels.
inline fn runs_of(open: u64, touched: u64) -> u64 {
  // Go down to the start of the first run. Then a carry takes each to its end.
  gaps_below = ~open & ~touched & (touched -% 1)
  seeds = touched | (u64(1) <<% (gaps_below.bit_width() & 63))
  var runs = (open & ~(open +% seeds)) | seeds

  // A later run may still lack its start.
  while (runs >> 1) & open & ~runs != 0 { runs |= (runs >> 1) & open }
  runs
}

// The 64 pixels from bit `bit` of a row's word `first`. If that's 0, `second` is the same word.
data Window { first: Size, second: Size, bit: rows.Bit }

inline fn Window.load(self, words: [u64], row_start: Size) -> u64 {
  rows.straddling(words[row_start + @first], words[row_start + @second], @bit)
}

inline fn Window.flip(self, edit words: [u64], row_start: Size, pixels: u64) {
  words[row_start + @first] ^= pixels <<% @bit
  words[row_start + @second] ^= (pixels >> 1) >> (63 - @bit)
}
