// Why a selection has just the pixels that it should.

part of selection

spec fn is_listed(places: [Place], spot: Spot) -> Bool {
  any place in places { place.has(spot.x, spot.y) }
}

// Whether a pixel is one of those that some bits of a word stand for.
spec fn is_among(place: Place, bits: u64, x: Int, y: Int) -> Bool {
  place.has(x, y) and is_set(bits, x % 64)
}

// Whether a pixel is in the column of one of those, or in the next to either side.
spec fn is_beside(place: Place, bits: u64, x: Int) -> Bool {
  is_among(place, bits, x - 1, place.y)
    or is_among(place, bits, x, place.y)
    or is_among(place, bits, x + 1, place.y)
}

spec fn is_near(place: Place, bits: u64, spot: Spot) -> Bool {
  is_beside(place, bits, spot.x) and -1 <= spot.y - place.y <= 1
}

proof fn near_its_pixels(mask: Mask, place: Place) {
  require mask.has_word(place)
  claim every spot: Spot {
    is_near(place, mask.word(place), spot) == any near: Spot {
      place.has(near.x, near.y) and mask.has(near.x, near.y) and meet(near, spot)
    }
  }
}

// Whether the queue has all that it had, and each pixel that has been selected since. It only grows
// if the selection does.
spec fn has_queued_gains(before: Selection, after: Selection) -> Bool {
  after.mask.has_size_of(before.mask)
    and (room_in(after.mask) < room_in(before.mask)
      or (room_in(after.mask) == room_in(before.mask)
        and after.unspread.size == before.unspread.size))
    and every spot: Spot {
      if is_listed(before.unspread.items(), spot) or (after.has(spot) and not before.has(spot)) {
        is_listed(after.unspread.items(), spot)
      }
    }
}

// Whether each selected pixel is still in the queue, or has brought in all of the source that it
// meets.
spec fn Selection.has_spread(self, source: Mask) -> Bool {
  every a: Spot, b: Spot {
    if @has(a) and meet(a, b) and source.has(b.x, b.y) {
      @has(b) or is_listed(@unspread.items(), a)
    }
  }
}

// Some of a selection's pixels are all of them just if they fill each of its words.
proof fn words_settle_pixels(whole: Selection, some_of_it: Mask) {
  require some_of_it.has_size_of(whole.mask)
  require every spot: Spot {
    if some_of_it.has(spot.x, spot.y) { whole.has(spot) }
  }

  claim (every place in whole.places { some_of_it.word(place) == whole.mask.word(place) })
    == every spot: Spot {
      if whole.has(spot) { some_of_it.has(spot.x, spot.y) }
    }

  prove if every spot: Spot {
    if whole.has(spot) { some_of_it.has(spot.x, spot.y) }
  } {
    every place in whole.places { some_of_it.word(place) == whole.mask.word(place) }
  }
}
