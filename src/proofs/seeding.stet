// Why the pieces that are found are just those that have a seed.

part of seeding

// Whether `found` is whole pieces that have a seed, with each seed that comes before pixel (x, y).
spec fn has_found(found: Mask, seeds: Mask, source: Mask, x: Int, y: Int) -> Bool {
  found.has_size_of(source)
    and (every a: Spot, b: Spot {
      if pieces_of(picture_of(source)).joins(a, b) and found.has(a.x, a.y) { found.has(b.x, b.y) }
    })
    and (every spot: Spot {
      if found.has(spot.x, spot.y) { is_seeded(seeds, picture_of(source), spot) }
    })
    and has_seeds_before(found, seeds, x, y)
}

spec fn has_seeds_before(found: Mask, seeds: Mask, x: Int, y: Int) -> Bool {
  every spot: Spot {
    if seeds.has(spot.x, spot.y) and (spot.y < y or (spot.y == y and spot.x < x)) {
      found.has(spot.x, spot.y)
    }
  }
}

proof fn square_reaches_neighbors(picture: Picture, square: Brush) {
  require every at: Spot {
    square.has(at.x, at.y) == (at.x.abs() <= 1 and at.y.abs() <= 1)
  }

  claim every spot: Spot {
    is_stamped(picture, square, spot.x, spot.y) == meets_product(picture, spot)
  }
}
