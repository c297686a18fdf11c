// Operations on one row of pixels that's packed into words. Pixel x is bit x % 64 of word x / 64,
// counting from the lowest bit, and a 1 is product. The searches take a row with no words as blank.

pub const all_ones: u64 = 0xffff_ffff_ffff_ffff

pub type Bit = Int where 0 <= it < 64

pub fn words_for(width: Size) -> Size { (width + 63) / 64 }

pub fn is_set(word: u64, bit: Bit) -> Bool { (word >> bit) & 1 == 1 }

// What to XOR a word with, to invert it or not.
pub fn flip_for(inverts: Bool) -> u64 {
  if inverts { all_ones } else { 0 }
}

pub fn bits_from(first: Bit) -> u64 {
  claim every bit in 0..64 { is_set(result, bit) == (bit >= first) }

  all_ones <<% first
}

pub fn bits_through(last: Bit) -> u64 {
  claim every bit in 0..64 { is_set(result, bit) == (bit <= last) }

  all_ones >> (63 - last)
}

// Word `at` of a row that has the pixels 0..end set, and goes on without any in both directions.
pub fn word_below(end: Size, at: Int) -> u64 {
  if at < 0 or 64 * at >= end { 0 } else { bits_through(min(end - 1 - 64 * at, 63)) }
}

// Calls visit for each word that has some of the pixels start..end, with the bits that hold them.
inline fn each_word_of(start: Size, end: Size, visit: fn(Size, u64)) {
  require start < end

  last = (end - 1) / 64
  var bits = bits_from(start % 64)
  for at in start / 64..last {
    visit(at, bits)
    bits = all_ones
  }

  visit(last, bits & bits_through((end - 1) % 64))
}

// Sets the pixels start..end.
pub fn fill(edit row: [u64], start: Size, end: Size) {
  claim every at in 0..row.size {
    every bit in 0..64 {
      is_set(row[at], bit) == (is_set((old row)[at], bit) or start <= 64 * at + bit < end)
    }
  }

  each_word_of(start, end, (at, bits) => { row[at] |= bits })
}

// Flips the pixels start..end.
pub fn flip(edit row: [u64], start: Size, end: Size) {
  each_word_of(start, end, (at, bits) => { row[at] ^= bits })
}

// The first of the pixels start..end that has this value, or else `end`.
pub fn find(row: [u64], value: Bool, start: Size, end: Size) -> Size {
  if row.is_empty() {
    return if value { end } else { start }
  }

  var x = start
  while x < end {
    matches = (row[x / 64] ^ flip_for(not value)) & bits_from(x % 64)
    if matches != 0 { return min(x - x % 64 + matches.trailing_zeros(), end) }
    x += 64 - x % 64
  }

  end
}

// Where the run of pixels that have this value and lead up to pixel x begins.
pub fn run_start(row: [u64], value: Bool, x: Size) -> Size {
  if row.is_empty() { return 0 }

  var bits = bits_through(x % 64)
  for at in reverse 0..x / 64 + 1 {
    others = (row[at] ^ flip_for(value)) & bits
    if others != 0 { return 64 * at + others.bit_width() }
    bits = all_ones
  }

  0
}

// Whether any of the pixels start..end is set.
pub fn has_any(row: [u64], start: Size, end: Size) -> Bool {
  if row.is_empty() { return false }

  var found = u64(0)
  each_word_of(start, end, (at, bits) => { found |= row[at] & bits })
  found != 0
}

// Sets the pixels that are set in another row.
pub simd fn add(edit row: [u64], other: [u64]) {
  require other.size == row.size

  for at in 0..row.size { row[at] |= other[at] }
}

pub fn first_pixel(row: [u64]) -> Int? {
  at = try row.find_where(word => word != 0)
  64 * at + row[at].trailing_zeros()
}

pub fn last_pixel(row: [u64]) -> Int? {
  at = try row.find_last_where(word => word != 0)
  64 * at + 63 - row[at].leading_zeros()
}

// Calls visit with the start and end of each run of set pixels, from left to right.
pub inline fn each_run(row: [u64], visit: fn(Size, Size)) {
  var start: Size = 0
  var pixel_before = u64(0)
  for at, word in row {
    // An edge is a pixel that differs from the one before, so starts and ends take turns.
    var edges = word ^ ((word <<% 1) | pixel_before)
    while edges != 0 {
      bit = edges.trailing_zeros()
      if is_set(word, bit) { start = 64 * at + bit } else { visit(start, 64 * at + bit) }
      edges &= edges - 1
    }

    pixel_before = word >> 63
  }

  if pixel_before == 1 { visit(start, 64 * row.size) }
}

// Sets each pixel x for which `other` has pixel x + shift. The rows can differ in size, and there's
// only background beyond the ends of `other`.
pub inline fn add_shifted(edit row: [u64], other: [u64], shift: Int) {
  skip = shift >> 6
  bit = shift & 63

  // Each word of the row lies across two words of the other. These have both inside it.
  start = max(0, -skip)
  end = min(row.size, other.size - 1 - skip)
  if start < end {
    add_straddling(edit row[start..end], other[start + skip..end + skip + 1], bit)
  }

  // These lie across its two ends.
  if edit row.get(-1 - skip) is some(word) { word |= straddling(0, other[0], bit) }
  if edit row.get(other.size - 1 - skip) is some(word) {
    word |= straddling(other[other.size - 1], 0, bit)
  }
}

inline fn add_straddling(edit row: [u64], other: [u64], first: Bit) {
  require other.size == row.size + 1

  for at in 0..row.size { row[at] |= straddling(other[at], other[at + 1], first) }
}

// The 64 pixels that start at bit `first` of one word, and run on into the next.
pub inline fn straddling(word: u64, next: u64, first: Bit) -> u64 {
  claim every bit in 0..64 {
    is_set(result, bit)
      == if first + bit < 64 { is_set(word, first + bit) } else { is_set(next, first + bit - 64) }
  }

  // The second shift is in two parts, since it's by 64 when `first` is 0.
  (word >> first) | ((next <<% 1) <<% (63 - first))
}
