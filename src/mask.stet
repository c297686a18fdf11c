// A one-bit picture that says which pixels belong to the product. x counts from the left, and y
// from the top.
//
// This file, bounds.stet and formats.stet have what callers use. The other parts are for the
// package's own code, and bands.stet says how the pixels are stored.

part band_work, bands, bounds, formats, halos, stencil, words, proofs/mask

import masks
import parallel
import ./rows { is_set, words_for }

// A width or a height, in pixels.
pub type Side = Size where it >= 1

pub data Rect { left: Int, top: Int, width: Side, height: Side }

pub spec fn Rect.has(self, x: Int, y: Int) -> Bool {
  @left <= x < @left + @width and @top <= y < @top + @height
}

pub type Mask { pub readonly width: Side, pub readonly height: Side, bands: List<List<u64>> }
  where bands.size == bands_for(height)
  claim every number, band in @bands { is_sound(band, number, @width, @height) }

pub Mask is Equal {
  fn equals(self, other: Mask) -> Bool {
    claim result == (@has_size_of(other) and every x: Int, y: Int { @has(x, y) == other.has(x, y) })

    if not @has_size_of(other) { return false }
    for number, band in @bands {
      if not bands_are_equal(band, other.bands[number]) {
        proof pixels_settle_words(self, other, number)
        return false
      }
    }

    true
  }
}

// Returns a mask that's all background.
pub fn Mask.new(width: Side, height: Side) -> Mask {
  claim result.width == width, result.height == height
  claim every x: Int, y: Int { not result.has(x, y) }

  Mask { width, height, bands: List.filled(bands_for(height), List<u64>()) }
}

// Whether a pixel is product. Those beyond the frame aren't.
pub fn Mask.get(self, x: Int, y: Int) -> Bool {
  claim result == @has(x, y)
  claim never panics

  0 <= x < @width
    and 0 <= y < @height
    and is_set(word_at(@bands[y / band_height], y % band_height * @stride() + x / 64), x % 64)
}

// What `get` returns. Claims use this, since their numbers needn't fit in an Int.
pub spec fn Mask.has(self, x: Int, y: Int) -> Bool {
  0 <= x < @width
    and 0 <= y < @height
    and band_has(@bands[y / band_height], words_for(@width), x, y % band_height)
}

pub fn Mask.set(edit self, x: Size, y: Size, is_product: Bool) {
  require x < @width, y < @height
  claim @has_size_of(old self)
  claim every u: Int, v: Int {
    @has(u, v) == if u == x and v == y { is_product } else { (old self).has(u, v) }
  }

  at = y % band_height * @stride() + x / 64
  bit = u64(1) << (x % 64)
  edit band = @bands[y / band_height]
  give_words(edit band, band_size(y / band_height, @width, @height))
  proof column_of(@stride(), y % band_height)
  prove bit & padding_at(at, @width) == 0
  proof stays_clear(band[at], bit, padding_at(at, @width))
  band[at] = if is_product { band[at] | bit } else { band[at] & ~bit }
}

// Makes every pixel of an area product. The area has to be inside the frame.
pub fn Mask.fill(edit self, area: Rect) {
  require 0 <= area.left <= @width - area.width, 0 <= area.top <= @height - area.height
  claim @has_size_of(old self)
  claim every x: Int, y: Int { @has(x, y) == ((old self).has(x, y) or area.has(x, y)) }

  stride = @stride()
  for y in area.top..area.top + area.height {
    invariant every u: Int, v: Int {
      @has(u, v) == ((old self).has(u, v) or (v < y and area.has(u, v)))
    }

    edit band = @bands[y / band_height]
    give_words(edit band, band_size(y / band_height, @width, @height))
    rows.fill(edit band.chunk(y % band_height, stride), area.left, area.left + area.width)
  }
}

pub fn Mask.has_size_of(self, other: Mask) -> Bool {
  @width == other.width and @height == other.height
}

// Swaps product and background.
pub fn Mask.inverted(take self) -> Mask {
  claim result.has_size_of(old self)
  claim every x in 0..@width {
    every y in 0..@height { result.has(x, y) != (old self).has(x, y) }
  }

  @edit_bands((_, edit band) => flip(edit band))
  self
}

simd fn flip(edit words: [u64]) {
  claim every at in 0..words.size { words[at] == ~(old words)[at] }

  for edit word in words { word = ~word }
}

// The pixels that are in either mask. Like the next three, it needs two masks of one size.
//
// All four make their claim by `has`, and `get`'s own claim says that it's the same. Keep it that
// way round: the rules speak of `has`, and getting there from `get` takes long searches, which a
// caller's release would have to repeat.
pub fn Mask.union(take self, other: Mask) -> Mask {
  claim result.has_size_of(other)
  claim every x: Int, y: Int {
    result.has(x, y) == ((old self).has(x, y) or other.has(x, y))
  }

  @combined(other, (a, b) => a | b)
}

// The pixels that are in both masks.
pub fn Mask.intersection(take self, other: Mask) -> Mask {
  claim result.has_size_of(other)
  claim every x: Int, y: Int {
    result.has(x, y) == ((old self).has(x, y) and other.has(x, y))
  }

  @combined(other, (a, b) => a & b)
}

// The pixels that are in this mask and not in the other.
pub fn Mask.without(take self, other: Mask) -> Mask {
  claim result.has_size_of(other)
  claim every x: Int, y: Int {
    result.has(x, y) == ((old self).has(x, y) and not other.has(x, y))
  }

  @combined(other, (a, b) => a & ~b)
}

// The pixels that are in just one of the masks.
pub fn Mask.changes_from(take self, other: Mask) -> Mask {
  claim result.has_size_of(other)
  claim every x: Int, y: Int {
    result.has(x, y) == ((old self).has(x, y) != other.has(x, y))
  }

  @combined(other, (a, b) => a ^ b)
}

// Takes the pixels in `area` from the source, and leaves the rest.
pub fn Mask.patched(take self, source: Mask, area: Mask) -> Mask {
  require @has_size_of(source), @has_size_of(area)
  claim result.has_size_of(source)
  claim every x: Int, y: Int {
    result.get(x, y) == if area.get(x, y) { source.get(x, y) } else { (old self).get(x, y) }
  }

  Stencil(area).patch(edit self, source)
  self
}

// The number of product pixels.
pub fn Mask.count(self) -> Size { @map_bands(number => count_ones(@bands[number])).sum() }

simd fn count_ones(words: [u64]) -> Size { words.sum(word => word.count_ones()) }
