// How a mask's pixels are stored.
//
// A band has its rows one after another, each laid out as rows.stet says. The bits that are left
// over in a row's last word are its padding, and are always 0. A band that has no words is all
// background, so marks only take memory near where they were painted.

part of mask

// Rows are stored in bands of this many, apart from the last. A band is the work that one core
// takes at a time.
internal const band_height = 256

fn bands_for(height: Size) -> Size { (height + band_height - 1) / band_height }

// The number of words in a band that isn't blank.
fn band_size(number: Size, width: Side, height: Side) -> Size {
  claim result / words_for(width) == min(band_height, height - number * band_height)

  words_for(width) * min(band_height, height - number * band_height)
}

// The number of words in each row.
internal fn Mask.stride(self) -> Size { words_for(@width) }

// A band's words, or none of them if it's blank.
internal fn Mask.band(self, number: Size) -> [u64] { @bands[number] }

// A row's words, or none of them if its band is blank.
internal fn Mask.row(self, y: Size) -> [u64] {
  require y < @height
  claim result.size == 0 or result.size == @stride()
  claim every x: Int { rows.has(result, x) == @has(x, y) }

  band = @band(y / band_height)
  if band.is_empty() { band } else { band.chunk(y % band_height, @stride()) }
}

// Whether some rows, which are one after another, have a pixel.
internal spec fn band_has(words: [u64], stride: Int, x: Int, y: Int) -> Bool {
  0 <= x < 64 * stride and 0 <= y and is_set(word_or_blank(words, y * stride + x / 64), x % 64)
}

spec fn word_or_blank(band: [u64], at: Int) -> u64 { band.get(at) else 0 }

inline fn word_at(band: [u64], at: Int) -> u64 {
  if band.is_empty() { 0 } else { band[at] }
}

fn bands_are_equal(a: [u64], b: [u64]) -> Bool {
  if a.size == b.size { a == b } else { a.all(word => word == 0) and b.all(word => word == 0) }
}

fn give_words(edit band: List<u64>, size: Size) {
  claim band.size == if (old band).is_empty() { size } else { (old band).size }
  claim every at in 0..band.size { band[at] == word_at(old band, at) }
  claim every stride: Int, x: Int, y: Int {
    band_has(band, stride, x, y) == band_has(old band, stride, x, y)
  }

  if band.is_empty() {
    band.reserve_exact(size)
    band.grow_to(size, 0)
  }
}

fn clear_padding(edit band: [u64], width: Side) {
  claim every at in 0..band.size { band[at] == (old band)[at] & ~padding_at(at, width) }
  claim every at in 0..band.size { band[at] & padding_at(at, width) == 0 }
  claim every x in 0..width {
    every y: Int {
      band_has(band, words_for(width), x, y) == band_has(old band, words_for(width), x, y)
    }
  } by {
    column_of(words_for(width), y)
  }

  claim if every x: Int, y: Int { x < width or not band_has(old band, words_for(width), x, y) } {
    band == old band
  } by {
    prove every at in 0..band.size { band[at] == (old band)[at] } by {
      word_in_rows(old band, words_for(width), at)
      rows.same_bits(band[at], (old band)[at])
    }
  }

  stride = words_for(width)
  in_frame = rows.bits_through((width - 1) % 64)
  prove in_frame == ~((rows.all_ones <<% ((width - 1) % 64)) <<% 1)
  for y in 0..band.size / stride {
    invariant every at in 0..band.size {
      band[at]
        == if at < y * stride { (old band)[at] & ~padding_at(at, width) } else { (old band)[at] }
    }

    proof column_of(stride, y)

    prove every at in y * stride..y * stride + stride - 1 { padding_at(at, width) == 0 }

    band[y * stride + stride - 1] &= in_frame
  }

  prove every at in band.size / stride * stride..band.size { padding_at(at, width) == 0 }
}

spec fn size_of_band(number: Int, width: Side, height: Side) -> Int {
  words_for(width) * min(band_height, height - number * band_height)
}

// Whether a band is blank, or has the right number of words and nothing in their padding.
spec fn is_sound(band: [u64], number: Int, width: Side, height: Side) -> Bool {
  (band.size == 0 or band.size == size_of_band(number, width, height))
    and every at in 0..band.size { band[at] & padding_at(at, width) == 0 }
}

// The bits of a band's word that are past the end of its row.
spec fn padding_at(at: Int, width: Side) -> u64 {
  stride = words_for(width)
  if at % stride == stride - 1 { (rows.all_ones <<% ((width - 1) % 64)) <<% 1 } else { 0 }
}
