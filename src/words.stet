// Reads and writes single words and runs of a mask, for the floods.

part of mask

// The word of row y that starts at pixel 64 * column.
internal data Place { column: Size, y: Size }

internal spec fn Place.has(self, x: Int, y: Int) -> Bool {
  y == @y and 64 * @column <= x < 64 * @column + 64
}

internal spec fn Mask.has_word(self, place: Place) -> Bool {
  place.column < words_for(@width) and place.y < @height
}

internal inline fn Mask.word(self, place: Place) -> u64 {
  proved require @has_word(place)
  claim every bit in 0..64 {
    is_set(result, bit) == @has(64 * place.column + bit, place.y)
  }

  word_at(@bands[place.y / band_height], place.y % band_height * @stride() + place.column)
}

internal inline fn Mask.set_word(edit self, place: Place, pixels: u64) {
  proved require @has_word(place)
  proved require every bit in 0..64 {
    if is_set(pixels, bit) { 64 * place.column + bit < @width }
  }

  claim @has_size_of(old self)
  claim every x: Int, y: Int {
    @has(x, y) == if place.has(x, y) { is_set(pixels, x % 64) } else { (old self).has(x, y) }
  }

  at = place.y % band_height * @stride() + place.column
  edit band = @bands[place.y / band_height]
  give_words(edit band, band_size(place.y / band_height, @width, @height))
  proof column_of(@stride(), place.y % band_height)
  proof rows.same_bits(pixels & padding_at(at, @width), 0)
  band[at] = pixels
}

// Flips the pixels start..end of a row.
internal fn Mask.flip_run(edit self, y: Size, start: Size, end: Size) {
  require y < @height, start < end <= @width
  claim @has_size_of(old self)
  claim every u: Int, v: Int {
    @has(u, v) == ((old self).has(u, v) != (v == y and start <= u < end))
  }

  edit band = @bands[y / band_height]
  give_words(edit band, band_size(y / band_height, @width, @height))
  rows.flip(edit band.chunk(y % band_height, words_for(@width)), start, end)
}
