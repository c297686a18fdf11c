// Converts masks to and from the forms that other programs use. Each goes row by row from the top.

part of mask

// Why pixels couldn't be read as a mask.
pub type BadPixels =
  | wrong_size(bytes: Size, width: Side, height: Side)
  | empty
  | uneven_row(y: Size)
  | bad_character(x: Size, y: Size)

BadPixels is Shown {
  fn text(self) -> Text {
    match self {
      :wrong_size(bytes, width, height) => "{bytes} bytes aren't a picture of {width} by {height}"
      :empty => "a mask needs at least one pixel"
      :uneven_row(y) => "row {y} isn't as long as row 0"
      :bad_character(x, y) => "pixel {x} of row {y} isn't '#' or '.'"
    }
  }
}

// Reads a byte for each pixel, such as an alpha channel. Those at or above the threshold are
// product.
pub fn Mask.from_gray(width: Side, height: Side, gray: [u8], threshold: u8 = 128) -> Mask
    fails BadPixels {
  if width.checked_mul(height) != gray.size { fail :wrong_size(gray.size, width, height) }

  var words = List<u64>()
  words.reserve_exact(words_for(width) * height)
  for line in gray.chunks(width) { pack_gray(line, threshold, edit words) }
  Mask.from_words(width, height, words)
}

simd fn pack_gray(line: [u8], threshold: u8, edit words: List<u64>) {
  var x: Size = 0
  while x + 64 <= line.size {
    words.push(masks.bitmask_x64(bit => line[x + bit] >= threshold))
    x += 64
  }

  if x < line.size {
    words.push(masks.bitmask_x64(bit => x + bit < line.size and line[x + bit] >= threshold))
  }
}

// Returns a byte for each pixel: 255 for product, and 0 for background.
pub fn Mask.to_gray(self) -> List<u8> {
  var gray = List<u8>()
  gray.reserve_exact(@width * @height + 63)
  for y in 0..@height {
    for word in @row(y) {
      for byte in word.le_bytes() { gray.put_le64(gray_of_eight[byte]) }
    }

    gray.truncate((y + 1) * @width)
  }

  gray
}

// The eight gray bytes for each value of eight pixels.
const gray_of_eight: List<u64> = List.filled_by(256, pixels => {
  var gray = u64(0)
  for bit in 0..8 {
    if is_set(u64(pixels), bit) { gray |= u64(0xff) << (8 * bit) }
  }

  gray
})

// Reads a bit for each pixel, as PBM and one-bit PNG and TIFF pack them: the leftmost pixel is a
// byte's highest bit, and each row starts a new byte. A 1 is product. Spare bits are ignored.
pub fn Mask.from_bits(width: Side, height: Side, bits: [u8]) -> Mask fails BadPixels {
  line_size = width.ceil_div(8)
  if line_size.checked_mul(height) != bits.size { fail :wrong_size(bits.size, width, height) }

  var words = List<u64>()
  words.reserve_exact(words_for(width) * height)
  for line in bits.chunks(line_size) {
    for eight in line.chunks(8) { words.push(mirror_bytes(eight.load_le64_padded())) }
  }

  Mask.from_words(width, height, words)
}

// Returns the bytes that from_bits reads, with 0 in the spare bits.
pub fn Mask.to_bits(self) -> List<u8> {
  line_size = @width.ceil_div(8)
  var bits = List<u8>()
  bits.reserve_exact(line_size * @height + 7)
  for y in 0..@height {
    bits.put_le64s(@row(y), mirror_bytes)
    bits.truncate((y + 1) * line_size)
  }

  bits
}

// Reverses the bits within each byte.
fn mirror_bytes(word: u64) -> u64 { word.swap_bytes().reverse_bits() }

// Reads a drawing that has a line for each row, with '#' for product and '.' for background.
pub fn Mask.from_text(drawing: Str) -> Mask fails BadPixels {
  lines = drawing.lines()
  first = lines.first() else fail :empty
  if first.is_empty() { fail :empty }
  if lines.find_where(line => line.size != first.size) is some(y) { fail :uneven_row(y) }

  var mask = Mask.new(first.size, lines.size)
  for y, line in lines {
    for x, character in line.bytes {
      if character is not '#' | '.' { fail :bad_character(x, y) }
      mask.set(x, y, character == '#')
    }
  }

  mask
}

// A mask is shown as the drawing that from_text reads.
pub Mask is Shown {
  fn text(self) -> Text {
    var drawing = ""
    for y in 0..@height {
      if y > 0 { drawing.push('\n') }
      for x in 0..@width {
        drawing.push(if @get(x, y) { '#' } else { '.' })
      }
    }

    drawing
  }
}
