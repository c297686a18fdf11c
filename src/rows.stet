// Operations on one row of pixels that's packed into words. Pixel x is bit x % 64 of word x / 64,
// counting from the lowest bit, and a 1 is product. The searches take a row with no words as blank.

part proofs/rows

pub const all_ones: u64 = 0xffff_ffff_ffff_ffff

pub type Bit = Int where 0 <= it < 64

pub fn words_for(width: Size) -> Size { (width + 63) / 64 }

pub fn is_set(word: u64, bit: Bit) -> Bool { (word >> bit) & 1 == 1 }

// Whether pixel x is set. There are none beyond a row's ends.
pub spec fn has(row: [u64], x: Int) -> Bool {
  0 <= x < 64 * row.size and is_set(row[x / 64], x % 64)
}

// What to XOR a word with, to invert it or not.
pub fn flip_for(inverts: Bool) -> u64 {
  if inverts { all_ones } else { 0 }
}

pub fn bits_from(first: Bit) -> u64 {
  claim every bit in 0..64 { is_set(result, bit) == (bit >= first) }

  all_ones <<% first
}

pub fn bits_through(last: Bit) -> u64 {
  claim every bit in 0..64 { is_set(result, bit) == (bit <= last) }

  all_ones >> (63 - last)
}

// Word `at` of a row that has the pixels 0..end set, and goes on without any in both directions.
pub fn word_below(end: Size, at: Int) -> u64 {
  claim every bit in 0..64 { is_set(result, bit) == (0 <= 64 * at + bit < end) }

  if at < 0 or 64 * at >= end { 0 } else { bits_through(min(end - 1 - 64 * at, 63)) }
}

// Calls visit for each word that has some of the pixels start..end, with the bits that hold them.
inline fn each_word_of(start: Size, end: Size, visit: fn(Int, u64)) {
  require start < end

  last = (end - 1) / 64
  var bits = bits_from(start % 64)
  for at in start / 64..last {
    invariant every bit in 0..64 { is_set(bits, bit) == (start <= 64 * at + bit) }

    visit(at, bits)
    bits = all_ones
  }

  visit(last, bits & bits_through((end - 1) % 64))
}

// Sets the pixels start..end.
pub fn fill(edit row: [u64], start: Size, end: Size) {
  claim every at in 0..row.size {
    every bit in 0..64 {
      is_set(row[at], bit) == (is_set((old row)[at], bit) or start <= 64 * at + bit < end)
    }
  }

  each_word_of(start, end, (at, bits) => {
    // The prover can find this, but only by a long search.
    invariant every n in 0..row.size {
      every bit in 0..64 {
        is_set(row[n], bit)
          == (is_set((old row)[n], bit) or (n < at and start <= 64 * n + bit < end))
      }
    }

    row[at] |= bits
  })
}

// Flips the pixels start..end.
pub fn flip(edit row: [u64], start: Size, end: Size) {
  claim every at in 0..row.size {
    every bit in 0..64 {
      is_set(row[at], bit) == (is_set((old row)[at], bit) != (start <= 64 * at + bit < end))
    }
  }

  each_word_of(start, end, (at, bits) => {
    invariant every n in 0..row.size {
      every bit in 0..64 {
        is_set(row[n], bit)
          == (is_set((old row)[n], bit) != (n < at and start <= 64 * n + bit < end))
      }
    }

    row[at] ^= bits
  })
}

// The first of the pixels start..end that has this value, or else `end`.
pub fn find(row: [u64], value: Bool, start: Size, end: Size) -> Size {
  claim result <= end, result == end or (start <= result and has(row, result) == value)
  claim every x in start..result { has(row, x) != value }

  if row.is_empty() {
    return if value { end } else { min(start, end) }
  }

  var x = start
  while x < end {
    invariant start <= x and every u in start..x { has(row, u) != value }

    matches = (row[x / 64] ^ flip_for(not value)) & bits_from(x % 64)
    if matches != 0 { return min(x - x % 64 + matches.trailing_zeros(), end) }
    x += 64 - x % 64
  }

  end
}

// Where the run of pixels that have this value and lead up to pixel x begins.
pub fn run_start(row: [u64], value: Bool, x: Size) -> Size {
  claim if has(row, x) == value {
    result <= x and (result == 0 or has(row, result - 1) != value)
  }

  claim if has(row, x) == value {
    every u in result..x { has(row, u) == value }
  }

  if row.is_empty() { return 0 }

  var bits = bits_through(x % 64)
  for at in reverse 0..x / 64 + 1 {
    invariant every u in 64 * at..x + 1 { has(row, u) == value }
    invariant every bit in 0..64 { is_set(bits, bit) == (64 * (at - 1) + bit <= x) }

    others = (row[at] ^ flip_for(value)) & bits
    prove every u in 64 * at..64 * at + 64 {
      is_set(others, u % 64) == (u <= x and has(row, u) != value)
    }

    proof ends_of(others)
    if others != 0 { return 64 * at + others.bit_width() }
    bits = all_ones
  }

  0
}

// Whether any of the pixels start..end is set.
pub fn has_any(row: [u64], start: Size, end: Size) -> Bool {
  claim result == any x in start..end { has(row, x) }

  if row.is_empty() { return false }

  var found = u64(0)
  each_word_of(start, end, (at, bits) => {
    invariant (found != 0) == any x in start..min(64 * at, end) { has(row, x) }

    pixels = row[at] & bits
    proof ends_of(pixels)
    prove pixels == 0 or has(row, 64 * at + pixels.trailing_zeros())
    found |= pixels
  })

  found != 0
}

// Sets the pixels that are set in another row.
pub simd fn add(edit row: [u64], other: [u64]) {
  require other.size == row.size
  claim every at in 0..row.size { row[at] == (old row)[at] | other[at] }

  for at in 0..row.size { row[at] |= other[at] }
}

pub fn first_pixel(row: [u64]) -> Int? {
  claim if result is some(first) { has(row, first) }
  claim every x: Int {
    if has(row, x) { result is some(first) and first <= x }
  }

  at = try row.find_where(word => word != 0)
  64 * at + row[at].trailing_zeros()
}

pub fn last_pixel(row: [u64]) -> Int? {
  claim if result is some(last) { has(row, last) }
  claim every x: Int {
    if has(row, x) { result is some(last) and x <= last }
  }

  at = try row.find_last_where(word => word != 0)
  64 * at + 63 - row[at].leading_zeros()
}

// The pixels start..end of row y.
pub data Run { y: Size, start: Size, end: Size }

pub spec fn Run.has(self, x: Int, y: Int) -> Bool { y == @y and @start <= x < @end }

// Replaces `runs` with each run of set pixels in row y, from left to right.
pub inline fn list_runs(row: [u64], y: Size, edit runs: List<Run>) {
  claim runs == runs_in(row, y)

  runs.clear()
  var start: Size = 0
  var pixel_before = u64(0)
  for at, word in row {
    invariant pixel_before == u64(has(row, 64 * at - 1))
    invariant runs == runs_before(row, y, 64 * at) and start == last_start(row, 64 * at)

    // An edge is a pixel that differs from the one before, so starts and ends take turns.
    var edges = word ^ ((word <<% 1) | pixel_before)
    spec var done = 64 * at
    while edges != 0 {
      invariant 64 * at <= done <= 64 * at + 64
      invariant every k in 0..64 {
        is_set(edges, k) == (64 * at + k >= done and is_edge(row, 64 * at + k))
      }

      invariant runs == runs_before(row, y, done) and start == last_start(row, done)

      bit = edges.trailing_zeros()
      proof {
        ends_of(edges)
        no_edge_between(row, y, done, 64 * at + bit)
      }

      if is_set(word, bit) {
        start = 64 * at + bit
      } else {
        runs.push(Run { y, start, end: 64 * at + bit })
      }

      edges &= edges - 1
      spec done = 64 * at + bit + 1
    }

    proof no_edge_between(row, y, done, 64 * at + 64)
    pixel_before = word >> 63
  }

  if pixel_before == 1 { runs.push(Run { y, start, end: 64 * row.size }) }
}

// A row's runs are in order, with gaps between them, and have just its set pixels.
pub spec fn runs_in(row: [u64], y: Size) -> List<Run> {
  opaque

  require row.size <= 1 << 48
  claim are_runs(result, row, y)
  claim every x: Int {
    if has(row, x) {
      any run in result { run.has(x, y) }
    }
  }

  runs_before(row, y, 64 * row.size + 1)
}

pub spec fn are_runs(runs: [Run], row: [u64], y: Int) -> Bool {
  (every run in runs {
    run.y == y
      and run.start < run.end
      and not has(row, run.start - 1)
      and not has(row, run.end)
      and every x in run.start..run.end { has(row, x) }
  })
    and every j in 0..runs.size {
      every i in 0..j { runs[i].end < runs[j].start }
    }
}

// Sets each pixel x for which `other` has pixel x + shift. The rows can differ in size, and there's
// only background beyond the ends of `other`.
pub inline fn add_shifted(edit row: [u64], other: [u64], shift: Int) {
  claim every x in 0..64 * row.size { has(row, x) == (has(old row, x) or has(other, x + shift)) }

  skip = shift >> 6
  bit = shift & 63

  // Each word of the row lies across two words of the other. These have both inside it.
  start = max(0, -skip)
  end = min(row.size, other.size - 1 - skip)
  if start < end {
    add_straddling(edit row[start..end], other[start + skip..end + skip + 1], bit)
  }

  // These lie across its two ends.
  if edit row.get(-1 - skip) is some(word) { word |= straddling(0, other[0], bit) }
  if edit row.get(other.size - 1 - skip) is some(word) {
    word |= straddling(other[other.size - 1], 0, bit)
  }
}

inline fn add_straddling(edit row: [u64], other: [u64], first: Bit) {
  require other.size == row.size + 1
  claim every at in 0..row.size {
    row[at] == (old row)[at] | straddling(other[at], other[at + 1], first)
  }

  for at in 0..row.size { row[at] |= straddling(other[at], other[at + 1], first) }
}

// The 64 pixels that start at bit `first` of one word, and run on into the next.
pub inline fn straddling(word: u64, next: u64, first: Bit) -> u64 {
  claim every bit in 0..64 {
    is_set(result, bit)
      == if first + bit < 64 { is_set(word, first + bit) } else { is_set(next, first + bit - 64) }
  }

  // The second shift is in two parts, since it's by 64 when `first` is 0.
  (word >> first) | ((next <<% 1) <<% (63 - first))
}
