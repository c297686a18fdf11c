// Selects some of a large mask's pixels, a word at a time. Making a selection, going through it and
// clearing it take time by its own size, and not by the mask's, so one can be used millions of
// times.

part proofs/selection

import ./mask { Mask, Place, Side, less_room, room_in }
import ./picture { Picture, Spot, picture_of }
import ./region_rules { is_one_piece, meet, pieces_of }
import ./rows { is_set }

pub type Selection {
  pub readonly mask: Mask,
  places: List<Place>,     // The words that have any pixels.
  unspread: Deque<Place>,  // Those that have gained some since a flood last spread from them.
}
  claim every place in @places { @mask.has_word(place) and @mask.word(place) != 0 }
  claim every place in @unspread.items() { @mask.has_word(place) }
  claim every spot: Spot {
    if @mask.has(spot.x, spot.y) { is_listed(@places, spot) }
  }

pub spec fn Selection.has(self, spot: Spot) -> Bool { @mask.has(spot.x, spot.y) }

pub fn Selection.new(width: Side, height: Side) -> Selection {
  claim result.mask.width == width, result.mask.height == height

  Selection { mask: Mask.new(width, height), places: [], unspread: Deque() }
}

// Selects just the source's piece that has pixel (x, y). Pixels that meet at a corner are one
// piece.
pub fn Selection.select_piece(edit self, source: Mask, x: Size, y: Size) {
  spec pieces = pieces_of(picture_of(source))
  spec seed = Spot { x, y }

  proved require @mask.has_size_of(source), source.has(x, y)
  claim @mask.has_size_of(source)
  claim every spot: Spot { @has(spot) == pieces.joins(seed, spot) }
  claim terminates

  @clear()
  @add(source, Place { column: x / 64, y }, u64(1) << (x % 64))
  proof region_rules.joins_itself(pieces, seed)

  // The oldest word goes first, which keeps the queue short and lets a word's gains add up.
  while @unspread.pop_front() is some(place) {
    invariant @mask.has_size_of(source) and @has(seed) and @has_spread(source)
    invariant every spot: Spot {
      if @has(spot) { pieces.joins(seed, spot) }
    }

    decreases (room_in(@mask), @unspread.size)

    spec before = self
    @add_touching(source, place, @mask.word(place))
    proof near_its_pixels(before.mask, place)
    prove every near: Spot, spot: Spot {
      if before.has(near) and meet(near, spot) and source.has(spot.x, spot.y) {
        pieces.joins(seed, spot)
      }
    } by {
      region_rules.joins_neighbor(pieces, seed, near, spot)
    }
  }

  proof region_rules.holds_regions(pieces, seed, spot => @has(spot))
}

// Selects just the source's pixels that meet another selection at a side or a corner.
pub fn Selection.select_touching(edit self, source: Mask, other: Selection) {
  proved require @mask.has_size_of(source), other.mask.has_size_of(source)
  claim @mask.has_size_of(source)
  claim every spot: Spot {
    @has(spot)
      == (source.has(spot.x, spot.y) and any near: Spot { other.has(near) and meet(near, spot) })
  }

  @clear()
  for done, place in other.places {
    invariant every spot: Spot {
      @has(spot)
        == (source.has(spot.x, spot.y) and any near: Spot {
          other.has(near) and is_listed(other.places[..done], near) and meet(near, spot)
        })
    }

    proof near_its_pixels(other.mask, place)

    @add_touching(source, place, other.mask.word(place))
    @unspread.clear()  // Nothing spreads from these, so the queue needn't grow.
  }
}

// Whether the selected pixels are exactly one piece.
pub fn Selection.is_one_piece(self, edit scratch: Selection) -> Bool {
  proved require scratch.mask.has_size_of(@mask)
  claim scratch.mask.has_size_of(@mask)
  claim result == is_one_piece(picture_of(@mask))

  first = @places.first() else return false
  x = 64 * first.column + @mask.word(first).trailing_zeros()
  scratch.select_piece(@mask, x, first.y)
  proof {
    region_rules.one_piece_from(picture_of(@mask), Spot { x, y: first.y })
    words_settle_pixels(self, scratch.mask)
  }

  @places.all(place => scratch.mask.word(place) == @mask.word(place))
}

// Whether any selected pixel is product in a mask.
pub fn Selection.has_any_of(self, other: Mask) -> Bool {
  proved require other.has_size_of(@mask)
  claim result == any spot: Spot { @has(spot) and other.has(spot.x, spot.y) }

  for done, place in @places {
    invariant every spot: Spot {
      if is_listed(@places[..done], spot) { not (@has(spot) and other.has(spot.x, spot.y)) }
    }

    in_both = @mask.word(place) & other.word(place)
    if in_both != 0 {
      // This is the pixel that the claim says exists.
      spec first = Spot { x: 64 * place.column + in_both.trailing_zeros(), y: place.y }
      prove @has(first) and other.has(first.x, first.y)
      return true
    }
  }

  false
}

// Makes the selected pixels product in a mask.
pub fn Selection.paint(self, edit target: Mask) {
  proved require target.has_size_of(@mask)
  claim target.has_size_of(@mask)
  claim every spot: Spot {
    target.has(spot.x, spot.y) == ((old target).has(spot.x, spot.y) or @has(spot))
  }

  for done, place in @places {
    invariant every spot: Spot {
      target.has(spot.x, spot.y)
        == ((old target).has(spot.x, spot.y) or (@has(spot) and is_listed(@places[..done], spot)))
    }

    target.set_word(place, target.word(place) | @mask.word(place))
  }
}

fn Selection.clear(edit self) {
  claim @mask.has_size_of(old @mask) and @unspread.is_empty()
  claim every spot: Spot { not @has(spot) }

  for place in @places { @mask.set_word(place, 0) }
  @places.clear()
  @unspread.clear()
}

// Adds the source's pixels that meet some pixels of a word.
inline fn Selection.add_touching(edit self, source: Mask, place: Place, pixels: u64) {
  proved require @mask.has_size_of(source), source.has_word(place)
  claim has_queued_gains(old self, self)
  claim every spot: Spot {
    @has(spot)
      == ((old self).has(spot) or (source.has(spot.x, spot.y) and is_near(place, pixels, spot)))
  }

  column = place.column
  for y in max(place.y - 1, 0)..min(place.y + 2, source.height) {
    invariant every spot: Spot {
      @has(spot)
        == ((old self).has(spot)
          or (spot.y < y and source.has(spot.x, spot.y) and is_near(place, pixels, spot)))
    }

    @add(source, Place { column, y }, pixels | (pixels <<% 1) | (pixels >> 1))
    if is_set(pixels, 0) and column > 0 { @add(source, Place { column: column - 1, y }, 1 << 63) }
    if is_set(pixels, 63) and column + 1 < source.stride() {
      @add(source, Place { column: column + 1, y }, 1)
    }
  }
}

// Adds the source's pixels that are among some bits of a word.
inline fn Selection.add(edit self, source: Mask, place: Place, bits: u64) {
  proved require @mask.has_size_of(source), source.has_word(place)
  claim has_queued_gains(old self, self)
  claim every spot: Spot {
    @has(spot)
      == ((old self).has(spot)
        or (source.has(spot.x, spot.y) and is_among(place, bits, spot.x, spot.y)))
  }

  before = @mask.word(place)
  after = before | (source.word(place) & bits)
  if after == before { return }

  @mask.set_word(place, after)
  proof {
    less_room(old @mask, @mask, 64 * place.column + (after & ~before).trailing_zeros(), place.y)
  }

  if before == 0 { @places.push(place) }
  @unspread.push_back(place)
}
