// Lemmas about where a mask's pixels are stored.

part of mask

proof fn stays_clear(a: u64, b: u64, padding: u64) {
  require a & padding == 0, b & padding == 0
  claim (a | b) & padding == 0 and (a & ~b) & padding == 0
  claim (a & b) & padding == 0 and (a ^ b) & padding == 0
}

// Where a word of row y is within its row.
proof fn column_of(stride: Int, y: Int) {
  require stride >= 1, y >= 0
  claim every at in y * stride..y * stride + stride { at % stride == at - y * stride }
}

// Each pixel's word is inside its band.
proof fn pixels_are_in_bands(width: Side, height: Side) {
  claim every x in 0..width {
    every y in 0..height {
      0
        <= y % band_height * words_for(width) + x / 64
        < size_of_band(y / band_height, width, height)
    }
  }
}

// Two masks that have the same pixels have the same words, taking a blank band's as 0.
proof fn pixels_settle_words(a: Mask, b: Mask, number: Int) {
  require a.has_size_of(b), 0 <= number < a.bands.size
  claim if every x: Int, y: Int { a.has(x, y) == b.has(x, y) } {
    every at in 0..size_of_band(number, a.width, a.height) {
      word_or_blank(a.bands[number], at) == word_or_blank(b.bands[number], at)
    }
  } by {
    prove every at in 0..size_of_band(number, a.width, a.height) {
      word_or_blank(a.bands[number], at) == word_or_blank(b.bands[number], at)
    } by {
      pixels_of_word(a, number, at)
      pixels_of_word(b, number, at)
      rows.same_bits(word_or_blank(a.bands[number], at), word_or_blank(b.bands[number], at))
    }
  }
}

// Which pixels one of a band's words holds.
proof fn pixels_of_word(mask: Mask, number: Int, at: Int) {
  spec stride = words_for(mask.width)

  require 0 <= number < mask.bands.size, 0 <= at < size_of_band(number, mask.width, mask.height)

  claim 0 <= at / stride < band_height
  claim every bit in 0..64 {
    is_set(word_or_blank(mask.bands[number], at), bit)
      == mask.has(64 * (at % stride) + bit, number * band_height + at / stride)
  }
}

proof fn word_in_rows(words: [u64], stride: Int, at: Int) {
  require stride >= 1, at >= 0
  claim every bit in 0..64 {
    is_set(word_or_blank(words, at), bit)
      == band_has(words, stride, 64 * (at % stride) + bit, at / stride)
  }
}

// A band has the mask's pixels in its rows, and no others.
pub proof fn band_is_in_frame(mask: Mask, number: Int) {
  require 0 <= number < bands_for(mask.height)
  claim every x: Int, y: Int {
    band_has(mask.bands[number], words_for(mask.width), x, y)
      == (0 <= y < band_height and mask.has(x, number * band_height + y))
  }

  spec stride = words_for(mask.width)
  spec band = mask.bands[number]
  prove every x: Int, y: Int {
    if band_has(band, stride, x, y) {
      x < mask.width and y < band_height and number * band_height + y < mask.height
    }
  }
}

// One of some rows, taken on its own.
pub proof fn row_of(words: [u64], stride: Int, y: Int) {
  require stride >= 1, y >= 0, y * stride + stride <= words.size
  claim every x: Int {
    rows.has(words[y * stride..y * stride + stride], x) == band_has(words, stride, x, y)
  }
}

proof fn word_has_pixel(words: [u64], stride: Side, at: Size) {
  require at < words.size, words[at] != 0
  claim band_has(words, stride, 64 * (at % stride) + words[at].trailing_zeros(), at / stride)
}

// Editing rows from y on leaves the pixels above it.
pub proof fn rows_above_stay(before: [u64], after: [u64], stride: Int, y: Int) {
  require stride >= 1,
    before.size == after.size,
    every at in 0..min(y * stride, after.size) { after[at] == before[at] }
  claim every u: Int, v: Int {
    if v < y {
      band_has(after, stride, u, v) == band_has(before, stride, u, v)
    }
  }
}

proof fn mirrored_load(line: [u8], at: Size, word: u64) {
  require every k in 0..8 { u8.wrap(word >> (8 * k)) == (line.get(8 * at + k) else 0) }
  claim every bit in 0..64 {
    is_set(mirror_bytes(word), bit) == bits_have(line, 0, 64 * at + bit, 0)
  }
}

// The number of background pixels in the frame.
pub spec fn room_in(mask: Mask) -> Int {
  opaque

  claim result >= 0

  room_before(mask, 0, mask.height)
}

// The same, in the rows above y and to the left of x in that row.
spec fn room_before(mask: Mask, x: Int, y: Int) -> Int {
  decreases (max(y, 0), max(x, 0))
  claim result >= 0

  if x > 0 {
    return room_before(mask, x - 1, y) + Int(not mask.has(x - 1, y))
  }

  if y > 0 { room_before(mask, mask.width, y - 1) } else { 0 }
}

// Painting a pixel that was background leaves less room, so a loop can't do that forever.
pub proof fn less_room(before: Mask, after: Mask, x: Int, y: Int) {
  require has_gained(before, after, x, y)
  claim room_in(after) < room_in(before)

  less_room_before(before, after, x, y, 0, before.height)
}

spec fn has_gained(before: Mask, after: Mask, x: Int, y: Int) -> Bool {
  after.has_size_of(before) and after.has(x, y) and not before.has(x, y) and every u: Int, v: Int {
    if before.has(u, v) { after.has(u, v) }
  }
}

proof fn less_room_before(before: Mask, after: Mask, x: Int, y: Int, end_x: Size, end_y: Size) {
  require has_gained(before, after, x, y)
  decreases (end_y, end_x)
  claim room_before(after, end_x, end_y) + Int(y < end_y or (y == end_y and x < end_x))
    <= room_before(before, end_x, end_y)

  if end_x > 0 {
    less_room_before(before, after, x, y, end_x - 1, end_y)
  } else if end_y > 0 {
    less_room_before(before, after, x, y, before.width, end_y - 1)
  }
}
