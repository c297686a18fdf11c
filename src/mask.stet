// A one-bit picture that says which pixels belong to the product. x counts from the left, and y
// from the top.

part bounds, formats, stencil, proofs/mask

import masks
import parallel
import ./rows { is_set, words_for }

// A width or a height, in pixels.
pub type Side = Size where it >= 1

pub data Rect { left: Int, top: Int, width: Side, height: Side }

pub spec fn Rect.has(self, x: Int, y: Int) -> Bool {
  @left <= x < @left + @width and @top <= y < @top + @height
}

// Rows are stored in bands of this many, apart from the last. A band is the work that one core
// takes at a time.
internal const band_height = 256

// A mask with fewer words than this isn't worth waking other cores for.
const min_parallel_words = 16_384

// A band has its rows one after another, each laid out as rows.stet says. The bits that are left
// over in a row's last word are its padding, and are always 0. A band that has no words is all
// background, so marks only take memory near where they were painted.
pub type Mask { pub readonly width: Side, pub readonly height: Side, bands: List<List<u64>> }
  where bands.size == bands_for(height)
  claim every number, band in @bands { is_sound(band, number, @width, @height) }

pub Mask is Equal {
  fn equals(self, other: Mask) -> Bool {
    claim result == (@has_size_of(other) and every x: Int, y: Int { @has(x, y) == other.has(x, y) })

    if not @has_size_of(other) { return false }
    for number, band in @bands {
      if not bands_are_equal(band, other.bands[number]) {
        proof pixels_settle_words(self, other, number)
        return false
      }
    }

    true
  }
}

fn bands_are_equal(a: [u64], b: [u64]) -> Bool {
  if a.size == b.size { a == b } else { a.all(word => word == 0) and b.all(word => word == 0) }
}

fn bands_for(height: Size) -> Size { (height + band_height - 1) / band_height }

// The number of words in a band that isn't blank.
fn band_size(number: Size, width: Side, height: Side) -> Size {
  claim result / words_for(width) == min(band_height, height - number * band_height)

  words_for(width) * min(band_height, height - number * band_height)
}

// Returns a mask that's all background.
pub fn Mask.new(width: Side, height: Side) -> Mask {
  claim result.width == width, result.height == height
  claim every x: Int, y: Int { not result.has(x, y) }

  Mask { width, height, bands: List.filled(bands_for(height), List<u64>()) }
}

// The number of words in each row.
internal fn Mask.stride(self) -> Size { words_for(@width) }

// A band's words, or none of them if it's blank.
internal fn Mask.band(self, number: Size) -> [u64] { @bands[number] }

// A row's words, or none of them if its band is blank.
internal fn Mask.row(self, y: Size) -> [u64] {
  require y < @height
  claim result.size == 0 or result.size == @stride()
  claim every x: Int { rows.has(result, x) == @has(x, y) }

  band = @band(y / band_height)
  if band.is_empty() { band } else { band.chunk(y % band_height, @stride()) }
}

// The rows just above and below a band, as far as the frame goes. With these, a band can be worked
// on while its neighbors change.
internal data Halo { above: List<u64>, below: List<u64> }

internal fn Mask.halos(self, rows_above: Size, rows_below: Size) -> List<Halo> {
  claim result.size == bands_for(@height)
  claim every n, halo in result { @has_halo(halo, n * band_height, rows_above, rows_below) }

  var halos = List.filled(@bands.size, Halo { above: [], below: [] })
  for edit halo in halos[1..] { make_room(edit halo.above, rows_above * @stride()) }
  for edit halo in halos[..halos.size - 1] { make_room(edit halo.below, rows_below * @stride()) }
  halos.parallel_chunks(@bands_per_task(), (first, edit some_halos) => {
    invariant every n in first..halos.size {
      halos[n].above.is_empty() and halos[n].below.is_empty()
    }

    invariant every n in 0..first { @has_halo(halos[n], n * band_height, rows_above, rows_below) }

    for at in 0..some_halos.size {
      invariant every n in at..some_halos.size {
        some_halos[n].above.is_empty() and some_halos[n].below.is_empty()
      }

      invariant every n in 0..at {
        @has_halo(some_halos[n], (first + n) * band_height, rows_above, rows_below)
      }

      top = (first + at) * band_height
      @copy_rows(top - rows_above, top, edit some_halos[at].above)
      @copy_rows(top + band_height, top + band_height + rows_below, edit some_halos[at].below)
    }
  })

  halos
}

internal spec fn Mask.has_halo(
  self,
  halo: Halo,
  top: Int,
  rows_above: Int,
  rows_below: Int,
) -> Bool {
  @has_rows(halo.above, max(top - rows_above, 0), min(top, @height))
    and @has_rows(halo.below, top + band_height, min(top + band_height + rows_below, @height))
}

// Whether some words are the rows start..end.
internal spec fn Mask.has_rows(self, words: [u64], start: Int, end: Int) -> Bool {
  words.size == words_for(@width) * max(end - start, 0) and every x: Int, y: Int {
    band_has(words, words_for(@width), x, y) == (0 <= y < end - start and @has(x, start + y))
  }
}

// Gives an empty list the words of the rows start..end, leaving out those that are beyond the
// frame.
fn Mask.copy_rows(self, start: Int, end: Int, edit words: List<u64>) {
  claim if (old words).is_empty() { @has_rows(words, max(start, 0), min(end, @height)) }

  for y in max(start, 0)..min(end, @height) {
    invariant if (old words).is_empty() { @has_rows(words, max(start, 0), y) }

    row = @row(y)
    if row.is_empty() { words.grow_by(@stride(), 0) } else { words.extend(row) }
  }
}

fn Mask.is_large(self) -> Bool { @height >= min_parallel_words / @stride() }

fn Mask.bands_per_task(self) -> Side {
  if @is_large() { 1 } else { @bands.size }
}

// Returns what `work` gives for each band's number. It runs on several cores.
internal inline fn Mask.map_bands<T>(self, work: pure fn(Size) -> T) -> List<T> {
  if @is_large() {
    parallel.filled_by(@bands.size, number => work(number))
  } else {
    List.filled_by(@bands.size, number => work(number))
  }
}

// Has `work` edit each band, given its number, on several cores. A blank band is given its words
// first, and whatever `work` leaves in the padding is cleared.
internal inline fn Mask.edit_bands(edit self, work: pure fn(Size, edit [u64])) {
  var no_notes = List.filled(@bands.size, false)
  @edit_bands_with(edit no_notes, (number, edit band, edit _) => work(number, edit band))
}

// The same, and each call also edits its band's item of `notes`.
internal inline fn Mask.edit_bands_with<T: Copy>(
  edit self,
  edit notes: [T],
  work: pure fn(Size, edit [u64], edit T),
) {
  require notes.size == @bands.size
  claim @has_size_of(old self)
  claim every n in 0..@bands.size {
    is_worked(old self, n, (old notes)[n], work, @bands[n], notes[n])
  }

  (width, height, per_task) = (@width, @height, @bands_per_task())
  spec before = self
  edit all_bands = @bands[..]
  for number in 0..all_bands.size {
    invariant every n, band in before.bands { all_bands[n] == band }

    make_room(edit all_bands[number], band_size(number, width, height))
  }

  parallel.each_index(notes.size.ceil_div(per_task), task => {
    spec first = task * per_task

    invariant every number, band in all_bands { is_sound(band, number, width, height) }
    invariant every n in first..notes.size {
      all_bands[n] == before.bands[n] and identical(notes[n], (old notes)[n])
    }

    invariant every n in 0..min(first, notes.size) {
      is_worked(before, n, (old notes)[n], work, all_bands[n], notes[n])
    }

    edit bands = all_bands.chunk_up_to(task, per_task)
    edit own_notes = notes.chunk_up_to(task, per_task)
    for at in 0..bands.size {
      invariant every n in at..bands.size {
        bands[n] == before.bands[first + n] and identical(own_notes[n], (old notes)[first + n])
      }

      invariant every n in 0..at {
        is_worked(before, first + n, (old notes)[first + n], work, bands[n], own_notes[n])
      }

      number = task * per_task + at
      give_words(edit bands[at], band_size(number, width, height))
      work(number, edit bands[at], edit own_notes[at])
      clear_padding(edit bands[at], width)
    }
  })
}

// Whether `band` and `note` are what `work` makes of one of the mask's bands and of `first_note`.
spec fn is_worked<T: Copy>(
  mask: Mask,
  number: Size,
  first_note: T,
  work: pure fn(Size, edit [u64], edit T),
  band: [u64],
  note: T,
) -> Bool {
  worked(mask, number, first_note, work) returns _
    and worked(mask, number, first_note, work).0 == band
    and identical(worked(mask, number, first_note, work).1, note)
}

// Only claims call this, since they can't call `work`, which edits its arguments.
fn worked<T: Copy>(
  mask: Mask,
  number: Size,
  take note: T,
  work: pure fn(Size, edit [u64], edit T),
) -> (List<u64>, T) {
  var band = copy mask.bands[number]
  give_words(edit band, band_size(number, mask.width, mask.height))
  work(number, edit band, edit note)
  clear_padding(edit band, mask.width)
  (band, note)
}

// Bands and halos are allocated by the caller's thread, though others fill them. When each thread
// allocates its own, less of the freed memory is used again, and a batch needs a fifth more.
fn make_room(edit band: List<u64>, size: Size) {
  claim band == old band

  if band.is_empty() { band.reserve_exact(size) }
}

fn give_words(edit band: List<u64>, size: Size) {
  claim band.size == if (old band).is_empty() { size } else { (old band).size }
  claim every at in 0..band.size { band[at] == word_at(old band, at) }
  claim every stride: Int, x: Int, y: Int {
    band_has(band, stride, x, y) == band_has(old band, stride, x, y)
  }

  if band.is_empty() {
    band.reserve_exact(size)
    band.grow_to(size, 0)
  }
}

fn clear_padding(edit band: [u64], width: Side) {
  claim every at in 0..band.size { band[at] == (old band)[at] & ~padding_at(at, width) }
  claim every at in 0..band.size { band[at] & padding_at(at, width) == 0 }
  claim every x in 0..width {
    every y: Int {
      band_has(band, words_for(width), x, y) == band_has(old band, words_for(width), x, y)
    }
  } by {
    column_of(words_for(width), y)
  }

  claim if every x: Int, y: Int { x < width or not band_has(old band, words_for(width), x, y) } {
    band == old band
  } by {
    prove every at in 0..band.size { band[at] == (old band)[at] } by {
      word_in_rows(old band, words_for(width), at)
      rows.same_bits(band[at], (old band)[at])
    }
  }

  stride = words_for(width)
  in_frame = rows.bits_through((width - 1) % 64)
  prove in_frame == ~((rows.all_ones <<% ((width - 1) % 64)) <<% 1)
  for y in 0..band.size / stride {
    invariant every at in 0..band.size {
      band[at]
        == if at < y * stride { (old band)[at] & ~padding_at(at, width) } else { (old band)[at] }
    }

    proof column_of(stride, y)

    prove every at in y * stride..y * stride + stride - 1 { padding_at(at, width) == 0 }

    band[y * stride + stride - 1] &= in_frame
  }

  prove every at in band.size / stride * stride..band.size { padding_at(at, width) == 0 }
}

// A copy that's made on several cores.
pub fn duplicate(mask: Mask) -> Mask {
  claim identical(result, mask)

  var bands = List.filled(mask.bands.size, List<u64>())
  for number in 0..bands.size { make_room(edit bands[number], mask.bands[number].size) }
  bands.parallel_chunks(mask.bands_per_task(), (first, edit copies) => {
    for at in 0..copies.size { copies[at].extend(mask.bands[first + at]) }
  })

  Mask { width: mask.width, height: mask.height, bands }
}

// Whether a pixel is product. Those beyond the frame aren't.
pub fn Mask.get(self, x: Int, y: Int) -> Bool {
  claim result == @has(x, y)
  claim never panics

  0 <= x < @width
    and 0 <= y < @height
    and is_set(word_at(@bands[y / band_height], y % band_height * @stride() + x / 64), x % 64)
}

// What `get` returns. Claims use this, since their numbers needn't fit in an Int.
pub spec fn Mask.has(self, x: Int, y: Int) -> Bool {
  0 <= x < @width
    and 0 <= y < @height
    and band_has(@bands[y / band_height], words_for(@width), x, y % band_height)
}

// Whether some rows, which are one after another, have a pixel.
internal spec fn band_has(words: [u64], stride: Int, x: Int, y: Int) -> Bool {
  0 <= x < 64 * stride and 0 <= y and is_set(word_or_blank(words, y * stride + x / 64), x % 64)
}

inline fn word_at(band: [u64], at: Int) -> u64 {
  if band.is_empty() { 0 } else { band[at] }
}

pub fn Mask.set(edit self, x: Size, y: Size, is_product: Bool) {
  require x < @width, y < @height
  claim @has_size_of(old self)
  claim every u: Int, v: Int {
    @has(u, v) == if u == x and v == y { is_product } else { (old self).has(u, v) }
  }

  at = y % band_height * @stride() + x / 64
  bit = u64(1) << (x % 64)
  edit band = @bands[y / band_height]
  give_words(edit band, band_size(y / band_height, @width, @height))
  proof column_of(@stride(), y % band_height)
  prove bit & padding_at(at, @width) == 0
  proof stays_clear(band[at], bit, padding_at(at, @width))
  band[at] = if is_product { band[at] | bit } else { band[at] & ~bit }
}

// Makes every pixel of an area product. The area has to be inside the frame.
pub fn Mask.fill(edit self, area: Rect) {
  require 0 <= area.left <= @width - area.width, 0 <= area.top <= @height - area.height
  claim @has_size_of(old self)
  claim every x: Int, y: Int { @has(x, y) == ((old self).has(x, y) or area.has(x, y)) }

  stride = @stride()
  for y in area.top..area.top + area.height {
    invariant every u: Int, v: Int {
      @has(u, v) == ((old self).has(u, v) or (v < y and area.has(u, v)))
    }

    edit band = @bands[y / band_height]
    give_words(edit band, band_size(y / band_height, @width, @height))
    rows.fill(edit band.chunk(y % band_height, stride), area.left, area.left + area.width)
  }
}

// Flips the pixels start..end of a row.
internal fn Mask.flip_run(edit self, y: Size, start: Size, end: Size) {
  require y < @height, start < end <= @width
  claim @has_size_of(old self)
  claim every u: Int, v: Int {
    @has(u, v) == ((old self).has(u, v) != (v == y and start <= u < end))
  }

  edit band = @bands[y / band_height]
  give_words(edit band, band_size(y / band_height, @width, @height))
  rows.flip(edit band.chunk(y % band_height, words_for(@width)), start, end)
}

// The word of row y that starts at pixel 64 * column.
internal data Place { column: Size, y: Size }

internal spec fn Place.has(self, x: Int, y: Int) -> Bool {
  y == @y and 64 * @column <= x < 64 * @column + 64
}

internal spec fn Mask.has_word(self, place: Place) -> Bool {
  place.column < words_for(@width) and place.y < @height
}

internal inline fn Mask.word(self, place: Place) -> u64 {
  proved require @has_word(place)
  claim every bit in 0..64 {
    is_set(result, bit) == @has(64 * place.column + bit, place.y)
  }

  word_at(@bands[place.y / band_height], place.y % band_height * @stride() + place.column)
}

internal inline fn Mask.set_word(edit self, place: Place, pixels: u64) {
  proved require @has_word(place)
  proved require every bit in 0..64 {
    if is_set(pixels, bit) { 64 * place.column + bit < @width }
  }

  claim @has_size_of(old self)
  claim every x: Int, y: Int {
    @has(x, y) == if place.has(x, y) { is_set(pixels, x % 64) } else { (old self).has(x, y) }
  }

  at = place.y % band_height * @stride() + place.column
  edit band = @bands[place.y / band_height]
  give_words(edit band, band_size(place.y / band_height, @width, @height))
  proof column_of(@stride(), place.y % band_height)
  proof rows.same_bits(pixels & padding_at(at, @width), 0)
  band[at] = pixels
}

pub fn Mask.has_size_of(self, other: Mask) -> Bool {
  @width == other.width and @height == other.height
}

// Swaps product and background.
pub fn Mask.inverted(take self) -> Mask {
  claim result.has_size_of(old self)
  claim every x in 0..@width {
    every y in 0..@height { result.has(x, y) != (old self).has(x, y) }
  }

  @edit_bands((_, edit band) => flip(edit band))
  self
}

simd fn flip(edit words: [u64]) {
  claim every at in 0..words.size { words[at] == ~(old words)[at] }

  for edit word in words { word = ~word }
}

// The pixels that are in either mask. Like the next three, it needs two masks of one size.
pub fn Mask.union(take self, other: Mask) -> Mask {
  claim result.has_size_of(other)

  // The rules speak of `has`, and getting there from `get` takes a long search.
  claim every x: Int, y: Int {
    result.has(x, y) == ((old self).has(x, y) or other.has(x, y))
  }

  claim every x: Int, y: Int {
    result.get(x, y) == ((old self).get(x, y) or other.get(x, y))
  }

  @combined(other, (a, b) => a | b)
}

// The pixels that are in both masks.
pub fn Mask.intersection(take self, other: Mask) -> Mask {
  claim result.has_size_of(other)
  claim every x: Int, y: Int {
    result.has(x, y) == ((old self).has(x, y) and other.has(x, y))
  }

  claim every x: Int, y: Int {
    result.get(x, y) == ((old self).get(x, y) and other.get(x, y))
  }

  @combined(other, (a, b) => a & b)
}

// The pixels that are in this mask and not in the other.
pub fn Mask.without(take self, other: Mask) -> Mask {
  claim result.has_size_of(other)
  claim every x: Int, y: Int {
    result.has(x, y) == ((old self).has(x, y) and not other.has(x, y))
  }

  claim every x: Int, y: Int {
    result.get(x, y) == ((old self).get(x, y) and not other.get(x, y))
  }

  @combined(other, (a, b) => a & ~b)
}

// The pixels that are in just one of the masks.
pub fn Mask.changes_from(take self, other: Mask) -> Mask {
  claim result.has_size_of(other)
  claim every x: Int, y: Int {
    result.has(x, y) == ((old self).has(x, y) != other.has(x, y))
  }

  claim every x: Int, y: Int {
    result.get(x, y) == ((old self).get(x, y) != other.get(x, y))
  }

  @combined(other, (a, b) => a ^ b)
}

// `combine` has to give 0 for two bits of 0, so that the padding stays clear.
inline fn Mask.combined(take self, other: Mask, combine: pure fn(u64, u64) -> u64) -> Mask {
  require @has_size_of(other)

  (width, height) = (@width, @height)
  spec before = @bands
  @bands.parallel_chunks(@bands_per_task(), (first, edit bands) => {
    invariant every n in first..before.size { @bands[n] == before[n] }
    invariant every n in 0..first {
      @bands[n].size == size_of_band(n, width, height) and every at in 0..@bands[n].size {
        @bands[n][at] == combine(word_at(before[n], at), word_at(other.bands[n], at))
      }
    }

    for done in 0..bands.size {
      invariant every n in 0..done {
        bands[n].size == size_of_band(first + n, width, height) and every at in 0..bands[n].size {
          bands[n][at]
            == combine(word_at(before[first + n], at), word_at(other.bands[first + n], at))
        }
      }

      give_words(edit bands[done], band_size(first + done, width, height))
      combine_words(edit bands[done], other.bands[first + done], combine)
    }
  })

  prove every n, band in @bands {
    every at in 0..band.size { band[at] & padding_at(at, width) == 0 }
  } by {
    spec first = word_at(before[n], at)
    spec second = word_at(other.bands[n], at)
    spec padding = padding_at(at, width)
    stays_clear(first, second, padding)
  }

  proof pixels_are_in_bands(width, height)

  self
}

simd fn combine_words(edit band: [u64], other: [u64], combine: pure fn(u64, u64) -> u64) {
  require other.is_empty() or other.size == band.size
  claim every at in 0..band.size { band[at] == combine((old band)[at], word_at(other, at)) }

  if other.is_empty() {
    for edit word in band { word = combine(word, 0) }
  } else {
    for at in 0..band.size { band[at] = combine(band[at], other[at]) }
  }
}

// Takes the pixels in `area` from the source, and leaves the rest.
pub fn Mask.patched(take self, source: Mask, area: Mask) -> Mask {
  require @has_size_of(source), @has_size_of(area)
  claim result.has_size_of(source)
  claim every x: Int, y: Int {
    result.get(x, y) == if area.get(x, y) { source.get(x, y) } else { (old self).get(x, y) }
  }

  Stencil(area).patch(edit self, source)
  self
}

// The number of product pixels.
pub fn Mask.count(self) -> Size { @map_bands(number => count_ones(@bands[number])).sum() }

simd fn count_ones(words: [u64]) -> Size { words.sum(word => word.count_ones()) }

spec fn size_of_band(number: Int, width: Side, height: Side) -> Int {
  words_for(width) * min(band_height, height - number * band_height)
}

// Whether a band is blank, or has the right number of words and nothing in their padding.
spec fn is_sound(band: [u64], number: Int, width: Side, height: Side) -> Bool {
  (band.size == 0 or band.size == size_of_band(number, width, height))
    and every at in 0..band.size { band[at] & padding_at(at, width) == 0 }
}

// The bits of a band's word that are past the end of its row.
spec fn padding_at(at: Int, width: Side) -> u64 {
  stride = words_for(width)
  if at % stride == stride - 1 { (rows.all_ones <<% ((width - 1) % 64)) <<% 1 } else { 0 }
}
