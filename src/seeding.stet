// Finds the pieces of a mask that have some given pixels, which are called seeds. Only those pieces
// are flooded.

part proofs/seeding

import ./brush { Brush }
import ./brush_rules { is_stamped }
import ./mask { Mask, Place, duplicate, less_room, room_in }
import ./morphology
import ./picture { Picture, Spot, picture_of }
import ./region_rules { meet, pieces_of }
import ./selection { Selection }

// Whether a pixel's piece has a seed.
pub spec fn is_seeded(seeds: Mask, picture: Picture, spot: Spot) -> Bool {
  any seed: Spot {
    seeds.has(seed.x, seed.y) and pieces_of(picture).joins(seed, spot)
  }
}

// Returns the source's pieces that have a seed.
pub fn pieces_with(seeds: Mask, source: Mask) -> Mask {
  proved require are_seeds_in(seeds, source)
  claim result.has_size_of(source)
  claim every spot: Spot {
    result.has(spot.x, spot.y) == is_seeded(seeds, picture_of(source), spot)
  }

  claim terminates

  var finder = PieceFinder(seeds, source)
  while finder.select_next() is not none {
    decreases room_in(finder.found)
  }

  take finder.found
}

// Whether each seed is one of the source's pixels.
pub spec fn are_seeds_in(seeds: Mask, source: Mask) -> Bool {
  seeds.has_size_of(source) and every spot: Spot {
    if seeds.has(spot.x, spot.y) { source.has(spot.x, spot.y) }
  }
}

// Selects each of the source's pieces that has a seed, once.
pub type PieceFinder {
  pub readonly seeds: read Mask,
  pub readonly source: read Mask,
  pub readonly piece: Selection,  // The latest one.
  pub readonly found: Mask,       // All of them so far.
  place: Place,                   // Each seed before this word has been found.
}
  claim are_seeds_in(@seeds, @source) and @piece.mask.has_size_of(@source)
  claim has_found(@found, @seeds, @source, 64 * @place.column, @place.y)

pub fn PieceFinder.new(seeds: Mask, source: Mask) -> PieceFinder {
  proved require are_seeds_in(seeds, source)
  claim identical(result.seeds, seeds) and identical(result.source, source)
  claim every spot: Spot { not result.found.has(spot.x, spot.y) }

  (piece, found) = (Selection(source.width, source.height), Mask.new(source.width, source.height))
  PieceFinder { seeds, source, piece, found, place: Place { column: 0, y: 0 } }
}

// Selects a piece that hasn't been found yet, and returns one of its seeds. It's none if there are
// no more.
pub fn PieceFinder.select_next(edit self) -> ProofOnly<Spot>? {
  spec pieces = pieces_of(picture_of(old @source))

  claim identical(@seeds, old @seeds) and identical(@source, old @source)
  claim if result is some(seed) {
    room_in(@found) < room_in(old @found)
      and (every spot: Spot { @piece.has(spot) == pieces.joins(seed, spot) })
      and every spot: Spot {
        @found.has(spot.x, spot.y) == ((old @found).has(spot.x, spot.y) or @piece.has(spot))
      }
  } else {
    identical(@found, old @found) and every spot: Spot {
      @found.has(spot.x, spot.y) == is_seeded(@seeds, picture_of(@source), spot)
    }
  }

  claim terminates

  (x, y) = try first_unfound(@seeds, @found, @place)
  spec seed = Spot { x, y }
  @place = Place { column: x / 64, y }
  @piece.select_piece(@source, x, y)
  @piece.paint(edit @found)
  prove every a: Spot, b: Spot {
    if pieces.joins(seed, a) and pieces.joins(a, b) { pieces.joins(seed, b) }
  } by {
    region_rules.joined_pixels_agree(pieces, seed, a)
  }

  proof {
    region_rules.joins_itself(pieces, seed)
    less_room(old @found, @found, seed.x, seed.y)
  }

  proof_only(seed)
}

// The first seed that hasn't been found. There mustn't be one before `start`.
inline fn first_unfound(seeds: Mask, found: Mask, start: Place) -> (Size, Size)? {
  proved require found.has_size_of(seeds),
    has_seeds_before(found, seeds, 64 * start.column, start.y)
  claim if result is some((x, y)) {
    seeds.has(x, y) and not found.has(x, y) and has_seeds_before(found, seeds, x / 64 * 64, y)
  } else {
    has_seeds_before(found, seeds, 0, seeds.height)
  }

  for y in start.y..seeds.height {
    row = seeds.row(y)
    for column in (if y == start.y { start.column } else { 0 })..row.size {
      invariant has_seeds_before(found, seeds, 64 * column, y)

      waiting = row[column] & ~found.word(Place { column, y })
      if waiting != 0 { return (64 * column + waiting.trailing_zeros(), y) }
    }
  }

  none
}

// The mask's pixels that meet some of another's at a side or a corner.
pub fn pixels_meeting(mask: Mask, other: Mask) -> Mask {
  claim result.has_size_of(mask)
  claim every spot: Spot {
    result.has(spot.x, spot.y)
      == (mask.has(spot.x, spot.y) and meets_product(picture_of(other), spot))
  }

  square = Brush.square(1)
  proof square_reaches_neighbors(picture_of(other), square)
  morphology.apply(duplicate(other), :grow, square).intersection(mask)
}

// Whether a pixel is product, or meets some at a side or a corner.
pub spec fn meets_product(picture: Picture, spot: Spot) -> Bool {
  opaque
  any near: Spot { picture.has(near.x, near.y) and meet(spot, near) }
}
