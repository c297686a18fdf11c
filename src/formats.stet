// Converts masks to and from the forms that other programs use. Each goes row by row from the top.

part of mask

// Why pixels couldn't be read as a mask.
pub type BadPixels =
  | wrong_size(bytes: Size, width: Side, height: Side)
  | empty
  | uneven_row(y: Size)
  | bad_character(x: Size, y: Size)

BadPixels is Shown {
  fn text(self) -> Text {
    match self {
      :wrong_size(bytes, width, height) => "{bytes} bytes aren't a picture of {width} by {height}"
      :empty => "a mask needs at least one pixel"
      :uneven_row(y) => "row {y} isn't as long as row 0"
      :bad_character(x, y) => "pixel {x} of row {y} isn't '#' or '.'"
    }
  }
}

// Reads a byte for each pixel, such as an alpha channel. Those at or above the threshold are
// product.
pub fn Mask.from_gray(width: Side, height: Side, gray: [u8], threshold: u8 = 128) -> Mask
    fails BadPixels {
  claim succeeds == (gray.size == width * height)
  claim if succeeds { result.width == width and result.height == height }
  claim if succeeds {
    every x in 0..width {
      every y in 0..height { result.has(x, y) == (gray[y * width + x] >= threshold) }
    }
  }

  if width.checked_mul(height) != gray.size { fail :wrong_size(gray.size, width, height) }

  var mask = Mask.new(width, height)
  mask.edit_bands((number, edit band) => {
    pack_gray(gray[number * band_height * width..], width, threshold, edit band)
  })

  prove every x in 0..width {
    every y in 0..height { mask.has(x, y) == (gray[y * width + x] >= threshold) }
  } by {
    spec n = y / band_height
    prove packs(
      mask.bands[n],
      gray[n * band_height * width..],
      width,
      threshold,
      min(band_height, height - n * band_height),
    )
  }

  mask
}

// How many bytes ahead the gray is asked for. It comes from main memory, and that sets the pace.
const prefetch_distance = 4096

// Fills a band from the gray that starts at its first pixel. A row's last word runs on into the
// next row's gray, which only reaches its padding.
simd fn pack_gray(gray: [u8], width: Side, threshold: u8, edit band: [u64]) {
  claim packs(band, gray, width, threshold, band.size / words_for(width))

  stride = words_for(width)
  for y in 0..band.size / stride {
    pack_line(gray[y * width..], threshold, edit band.chunk(y, stride))
  }
}

inline fn pack_line(line: [u8], threshold: u8, edit row: [u64]) {
  claim every x in 0..min(line.size, 64 * row.size) { rows.has(row, x) == (line[x] >= threshold) }

  whole_words = min(row.size, line.size / 64)
  for at in 0..whole_words {
    invariant every x in 0..64 * at { rows.has(row, x) == (line[x] >= threshold) }

    line.prefetch(64 * at + prefetch_distance)
    row[at] = masks.bitmask_x64(bit => line[64 * at + bit] >= threshold)
  }

  if whole_words < row.size {
    var word = u64(0)
    for bit, level in line[64 * whole_words..] {
      invariant every k in 0..64 {
        is_set(word, k) == (k < bit and line[64 * whole_words + k] >= threshold)
      }

      word |= u64(level >= threshold) << bit
    }

    row[whole_words] = word
  }
}

// Whether the rows above `end` have the gray's pixels.
spec fn packs(band: [u64], gray: [u8], width: Side, threshold: u8, end: Int) -> Bool {
  every x in 0..width {
    every y in 0..end {
      if gray.get(y * width + x) is some(level) {
        band_has(band, words_for(width), x, y) == (level >= threshold)
      }
    }
  }
}

// Returns a byte for each pixel: 255 for product, and 0 for background.
pub fn Mask.to_gray(self) -> List<u8> {
  var gray = List<u8>()
  gray.reserve_exact(@width * @height + 63)
  for y in 0..@height {
    for word in @row(y) {
      for byte in word.le_bytes() { gray.put_le64(gray_of_eight[byte]) }
    }

    gray.grow_to((y + 1) * @width, 0)  // A blank row has no words.
    gray.truncate((y + 1) * @width)
  }

  gray
}

// The eight gray bytes for each value of eight pixels.
const gray_of_eight: List<u64> = List.filled_by(256, pixels => {
  var gray = u64(0)
  for bit in 0..8 {
    if is_set(u64(pixels), bit) { gray |= u64(0xff) << (8 * bit) }
  }

  gray
})

// Reads a bit for each pixel, as PBM and one-bit PNG and TIFF pack them: the leftmost pixel is a
// byte's highest bit, and each row starts a new byte. A 1 is product. Spare bits are ignored.
pub fn Mask.from_bits(width: Side, height: Side, bits: [u8]) -> Mask fails BadPixels {
  claim succeeds == (bits.size == width.ceil_div(8) * height)
  claim if succeeds { result.width == width and result.height == height }
  claim if succeeds {
    every x in 0..width {
      every y in 0..height { result.has(x, y) == bits_have(bits, width.ceil_div(8), x, y) }
    }
  }

  line_size = width.ceil_div(8)
  if line_size.checked_mul(height) != bits.size { fail :wrong_size(bits.size, width, height) }

  var mask = Mask.new(width, height)
  mask.edit_bands((number, edit band) => {
    read_lines(bits.chunk_up_to(number, band_height * line_size), line_size, edit band)
  })

  prove every x in 0..width {
    every y in 0..height { mask.has(x, y) == bits_have(bits, line_size, x, y) }
  } by {
    spec n = y / band_height
    spec lines = bits.chunk_up_to(n, band_height * line_size)
    prove line_size.ceil_div(8) == words_for(width)
    prove mask.has(x, y) == bits_have(lines, line_size, x, y % band_height)
  }

  mask
}

// Whether a pixel is set, in lines of `line_size` bytes.
spec fn bits_have(bits: [u8], line_size: Int, x: Int, y: Int) -> Bool {
  x >= 0 and bits.get(y * line_size + x / 8) is some(byte) and (byte >> (7 - x % 8)) & 1 == 1
}

// Whether the rows above `end` have the same pixels as those lines.
spec fn matches_lines(band: [u64], bits: [u8], line_size: Side, end: Int) -> Bool {
  every x in 0..8 * line_size {
    every y in 0..end {
      band_has(band, line_size.ceil_div(8), x, y) == bits_have(bits, line_size, x, y)
    }
  }
}

simd fn read_lines(bits: [u8], line_size: Side, edit band: [u64]) {
  claim matches_lines(band, bits, line_size, band.size / line_size.ceil_div(8))

  stride = line_size.ceil_div(8)
  for y in 0..band.size / stride {
    invariant matches_lines(band, bits, line_size, y)

    read_line(bits.chunk(y, line_size), edit band.chunk(y, stride))
    proof row_of(band, stride, y)
  }
}

inline fn read_line(line: [u8], edit row: [u64]) {
  claim every x in 0..8 * line.size { rows.has(row, x) == bits_have(line, 0, x, 0) }

  for at in 0..line.size / 8 {
    invariant at <= row.size
      and every x in 0..64 * at { rows.has(row, x) == bits_have(line, 0, x, 0) }

    row[at] = mirror_bytes(line.load_le64(8 * at))
    proof mirrored_load(line, at, line.load_le64(8 * at))
  }

  if line.size % 8 != 0 {
    at = line.size / 8
    row[at] = mirror_bytes(line[8 * at..].load_le64_padded())
  }
}

// Returns the bytes that from_bits reads, with 0 in the spare bits.
pub fn Mask.to_bits(self) -> List<u8> {
  line_size = @width.ceil_div(8)
  var bits = List.filled(line_size * @height, u8(0))
  band_bytes = band_height * line_size
  bits.parallel_chunks(band_bytes * @bands_per_task(), (start, edit lines) => {
    for at in 0..lines.size.ceil_div(band_bytes) {
      write_lines(
        @bands[start / band_bytes + at],
        line_size,
        edit lines.chunk_up_to(at, band_bytes),
      )
    }
  })

  bits
}

simd fn write_lines(band: [u64], line_size: Side, edit bits: [u8]) {
  stride = line_size.ceil_div(8)
  for y in 0..band.size / stride {
    row = band.chunk(y, stride)

    // A row's last word runs on into the next line, which is written over it.
    edit line = bits[y * line_size..]
    whole_words = min(stride, line.size / 8)
    for at in 0..whole_words { line.store_le64(8 * at, mirror_bytes(row[at])) }
    if whole_words < stride {
      edit rest = line[8 * whole_words..]
      rest.copy_from(mirror_bytes(row[whole_words]).le_bytes()[..rest.size])
    }
  }
}

// Reverses the bits within each byte.
fn mirror_bytes(word: u64) -> u64 {
  claim every bit in 0..64 {
    is_set(result, bit) == is_set(word, bit / 8 * 8 + 7 - bit % 8)
  }

  word.swap_bytes().reverse_bits()
}

// Reads a drawing that has a line for each row, with '#' for product and '.' for background.
pub fn Mask.from_text(drawing: Str) -> Mask fails BadPixels {
  lines = drawing.lines()
  if lines.all(line => line.is_empty()) { fail :empty }

  // Characters are checked first, since only then is a line's size its number of pixels.
  for y, line in lines {
    if line.bytes.find_where(byte => byte is not '#' | '.') is some(x) { fail :bad_character(x, y) }
  }

  width = lines[0].size
  if lines.find_where(line => line.size != width) is some(y) { fail :uneven_row(y) }

  var mask = Mask.new(width, lines.size)
  for y, line in lines {
    for x, character in line.bytes { mask.set(x, y, character == '#') }
  }

  mask
}

// A mask is shown as the drawing that from_text reads.
pub Mask is Shown {
  fn text(self) -> Text {
    var drawing = ""
    for y in 0..@height {
      if y > 0 { drawing.push('\n') }
      for x in 0..@width {
        drawing.push(if @get(x, y) { '#' } else { '.' })
      }
    }

    drawing
  }
}
