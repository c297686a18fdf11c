// A one-bit picture that says which pixels belong to the product. x counts from the left, and y
// from the top.

part formats

import masks
import ./rows { is_set, words_for }

// A width or a height, in pixels.
pub type Side = Size where it >= 1

pub data Rect { left: Int, top: Int, width: Side, height: Side }

// Each row starts a new word, and is laid out as rows.stet says. The bits that are left over in a
// row's last word are its padding, and are always 0.
pub type Mask { pub readonly width: Side, pub readonly height: Side, words: List<u64> }
  where words.size == words_for(width) * height
  claim every at in 0..@words.size { @words[at] & padding_at(at, @width) == 0 }

pub Mask is Equal

// Returns a mask that's all background.
pub fn Mask.new(width: Side, height: Side) -> Mask {
  Mask { width, height, words: List.filled(words_for(width) * height, u64(0)) }
}

// Makes a mask from its rows of words, and clears whatever they have in their padding.
internal fn Mask.from_words(width: Side, height: Side, take words: List<u64>) -> Mask {
  require words.size == words_for(width) * height

  stride = words_for(width)
  in_frame = rows.bits_through((width - 1) % 64)
  for y in 0..height { words[y * stride + stride - 1] &= in_frame }

  Mask { width, height, words }
}

// The number of words in each row.
internal fn Mask.stride(self) -> Size { words_for(@width) }

internal fn Mask.row(self, y: Size) -> [u64] {
  require y < @height

  @words[y * @stride()..(y + 1) * @stride()]
}

// Whether a pixel is product. Those beyond the frame aren't.
pub fn Mask.get(self, x: Int, y: Int) -> Bool {
  0 <= x < @width and 0 <= y < @height and is_set(@words[y * @stride() + x / 64], x % 64)
}

pub fn Mask.set(edit self, x: Size, y: Size, is_product: Bool) {
  require x < @width, y < @height

  at = y * @stride() + x / 64
  bit = u64(1) << (x % 64)
  prove bit & padding_at(at, @width) == 0
  proof stays_clear(@words[at], bit, padding_at(at, @width))
  @words[at] = if is_product { @words[at] | bit } else { @words[at] & ~bit }
}

// Makes every pixel of an area product. The area has to be inside the frame.
pub fn Mask.fill(edit self, area: Rect) {
  require 0 <= area.left <= @width - area.width, 0 <= area.top <= @height - area.height

  stride = @stride()
  for y in area.top..area.top + area.height {
    invariant every at in 0..@words.size { @words[at] & padding_at(at, @width) == 0 }

    proof column_of(stride, y)

    rows.fill(edit @words[y * stride..(y + 1) * stride], area.left, area.left + area.width)
  }
}

pub fn Mask.has_size_of(self, other: Mask) -> Bool {
  @width == other.width and @height == other.height
}

// Swaps product and background.
pub fn Mask.inverted(take self) -> Mask {
  Mask { width, height, words } = take self
  Mask.from_words(width, height, flipped(words))
}

simd fn flipped(take words: List<u64>) -> List<u64> {
  for edit word in words { word = ~word }
  words
}

// The pixels that are in either mask. Like the next three, it needs two masks of one size.
pub fn Mask.union(take self, other: Mask) -> Mask {
  claim every x: Int, y: Int {
    result.get(x, y) == ((old self).get(x, y) or other.get(x, y))
  }

  @combined(other, (a, b) => a | b)
}

// The pixels that are in both masks.
pub fn Mask.intersection(take self, other: Mask) -> Mask {
  claim every x: Int, y: Int {
    result.get(x, y) == ((old self).get(x, y) and other.get(x, y))
  }

  @combined(other, (a, b) => a & b)
}

// The pixels that are in this mask and not in the other.
pub fn Mask.without(take self, other: Mask) -> Mask {
  claim every x: Int, y: Int {
    result.get(x, y) == ((old self).get(x, y) and not other.get(x, y))
  }

  @combined(other, (a, b) => a & ~b)
}

// The pixels that are in just one of the masks.
pub fn Mask.changes_from(take self, other: Mask) -> Mask {
  claim result.has_size_of(other)
  claim every x: Int, y: Int {
    result.get(x, y) == ((old self).get(x, y) != other.get(x, y))
  }

  @combined(other, (a, b) => a ^ b)
}

// `combine` has to give 0 for two bits of 0, so that the padding stays clear.
inline fn Mask.combined(take self, other: Mask, combine: pure fn(u64, u64) -> u64) -> Mask {
  require @has_size_of(other)

  for at in 0..@words.size { @words[at] = combine(@words[at], other.words[at]) }
  self
}

// Takes the pixels in `area` from the source, and leaves the rest.
pub fn Mask.patched(take self, source: Mask, area: Mask) -> Mask {
  require @has_size_of(source), @has_size_of(area)
  claim result.has_size_of(source)
  claim every x: Int, y: Int {
    result.get(x, y) == if area.get(x, y) { source.get(x, y) } else { (old self).get(x, y) }
  }

  for at in 0..@words.size {
    @words[at] = (@words[at] & ~area.words[at]) | (source.words[at] & area.words[at])
  }

  self
}

// The number of product pixels.
pub simd fn Mask.count(self) -> Size { @words.sum(word => word.count_ones()) }

// The smallest rectangle that holds all of the product, or none if there isn't any.
pub fn Mask.bounds(self) -> Rect? {
  top = (try @words.find_where(word => word != 0)) / @stride()
  bottom = (try @words.find_last_where(word => word != 0)) / @stride()

  var columns = List.filled(@stride(), u64(0))
  for y in top..=bottom { rows.add(edit columns, @row(y)) }
  left = try rows.first_pixel(columns)
  right = try rows.last_pixel(columns)
  Rect { left, top, width: right - left + 1, height: bottom - top + 1 }
}

// The bits of a mask's word that are past the end of its row.
spec fn padding_at(at: Int, width: Side) -> u64 {
  stride = words_for(width)
  if at % stride == stride - 1 { (rows.all_ones <<% ((width - 1) % 64)) <<% 1 } else { 0 }
}

proof fn stays_clear(word: u64, bit: u64, padding: u64) {
  require word & padding == 0, bit & padding == 0
  claim (word | bit) & padding == 0 and (word & ~bit) & padding == 0
}

// Where a word of row y is within its row.
proof fn column_of(stride: Int, y: Int) {
  require stride >= 1, y >= 0
  claim every at in y * stride..y * stride + stride { at % stride == at - y * stride }
}
