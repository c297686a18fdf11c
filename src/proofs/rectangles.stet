// Why rectangles.stet follows the rules. The prover can do without these, but only by a long
// search.

part of rectangles

// A base is a pixel of a stub that meets the trimmed picture.
proof fn loose_has_no_base(stubs: Picture, trimmed: Picture, bases: Mask) {
  require every spot: Spot {
    bases.has(spot.x, spot.y) == (stubs.has(spot.x, spot.y) and meets_product(trimmed, spot))
  }

  claim every spot: Spot {
    is_loose(stubs, trimmed, spot)
      == (stubs.has(spot.x, spot.y) and not is_seeded(bases, stubs, spot))
  }
}

proof fn spared_has_loose_stub(trim: ConfinedTrim, loose: Mask) {
  require every spot: Spot {
    loose.has(spot.x, spot.y) == is_loose(trim.stubs(), trim.after, spot)
  }

  claim every spot: Spot { trim.spares(spot) == is_seeded(loose, trim.whiskers(), spot) }
}
