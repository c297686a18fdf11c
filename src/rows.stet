// Operations on one row of pixels that's packed into words. Pixel x is bit x % 64 of word x / 64,
// counting from the lowest bit, and a 1 is product.

pub const all_ones: u64 = 0xffff_ffff_ffff_ffff

pub type Bit = Int where 0 <= it < 64

pub fn words_for(width: Size) -> Size { (width + 63) / 64 }

pub fn is_set(word: u64, bit: Bit) -> Bool { (word >> bit) & 1 == 1 }

pub fn bits_from(first: Bit) -> u64 {
  claim every bit in 0..64 { is_set(result, bit) == (bit >= first) }

  all_ones <<% first
}

pub fn bits_through(last: Bit) -> u64 {
  claim every bit in 0..64 { is_set(result, bit) == (bit <= last) }

  all_ones >> (63 - last)
}

// Calls visit for each word that has some of the pixels start..end, with the bits that hold them.
inline fn each_word_of(start: Size, end: Size, visit: fn(Size, u64)) {
  require start < end

  last = (end - 1) / 64
  var bits = bits_from(start % 64)
  for at in start / 64..last {
    visit(at, bits)
    bits = all_ones
  }

  visit(last, bits & bits_through((end - 1) % 64))
}

// Sets the pixels start..end.
pub fn fill(edit row: [u64], start: Size, end: Size) {
  each_word_of(start, end, (at, bits) => { row[at] |= bits })
}

// Sets the pixels that are set in another row.
pub simd fn add(edit row: [u64], other: [u64]) {
  require other.size == row.size

  for at in 0..row.size { row[at] |= other[at] }
}

pub fn first_pixel(row: [u64]) -> Int? {
  at = try row.find_where(word => word != 0)
  64 * at + row[at].trailing_zeros()
}

pub fn last_pixel(row: [u64]) -> Int? {
  at = try row.find_last_where(word => word != 0)
  64 * at + 63 - row[at].leading_zeros()
}

// Calls visit with the start and end of each run of set pixels, from left to right.
pub inline fn each_run(row: [u64], visit: fn(Size, Size)) {
  var start: Size = 0
  var pixel_before = u64(0)
  for at, word in row {
    // An edge is a pixel that differs from the one before, so starts and ends take turns.
    var edges = word ^ ((word <<% 1) | pixel_before)
    while edges != 0 {
      bit = edges.trailing_zeros()
      if is_set(word, bit) { start = 64 * at + bit } else { visit(start, 64 * at + bit) }
      edges &= edges - 1
    }

    pixel_before = word >> 63
  }

  if pixel_before == 1 { visit(start, 64 * row.size) }
}
