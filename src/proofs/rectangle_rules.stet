// What follows from the rules about trimming in a rectangle, whichever way it's done.

part of rectangle_rules

// A stub that isn't loose leads to something that trimming left.
proof fn stub_is_anchored(trim: ConfinedTrim, spot: Spot) {
  spec confined_pieces = pieces_of(trim.outcome())

  require keeps_pieces(trim.before, trim.after)
  require trim.stubs().has(spot.x, spot.y), not is_loose(trim.stubs(), trim.after, spot)

  claim trim.is_anchored(spot)

  region_rules.joins_in_larger(trim.stubs(), trim.outcome(), spot)
  prove every near: Spot, foot: Spot {
    if pieces_of(trim.stubs()).joins(near, spot)
        and meet(near, foot)
        and trim.after.has(foot.x, foot.y) {
      confined_pieces.joins(spot, foot)
    }
  } by {
    region_rules.joined_pixels_agree(pieces_of(trim.stubs()), near, spot)
    region_rules.joins_neighbor(confined_pieces, spot, near, foot)
  }
}

// So does a whisker that's spared, or else it would have been a whole piece.
proof fn spared_is_anchored(trim: ConfinedTrim, spot: Spot) {
  spec confined_pieces = pieces_of(trim.outcome())
  spec whiskers = pieces_of(trim.whiskers())

  require keeps_pieces(trim.before, trim.after), trim.spares(spot)

  claim trim.is_anchored(spot)

  if not trim.is_anchored(spot) {
    region_rules.joins_itself(confined_pieces, spot)
    prove every near: Spot, next: Spot {
      if confined_pieces.joins(spot, near)
          and trim.spares(near)
          and meet(near, next)
          and trim.before.has(next.x, next.y) {
        confined_pieces.joins(spot, next) and trim.spares(next)
      }
    } by {
      region_rules.joins_neighbor(confined_pieces, spot, near, next)
      prove every loose: Spot {
        if whiskers.joins(loose, near) { whiskers.joins(loose, next) }
      } by {
        region_rules.joins_neighbor(whiskers, loose, near, next)
      }
    }

    region_rules.holds_regions(
      pieces_of(trim.before),
      spot,
      other => confined_pieces.joins(spot, other) and trim.spares(other),
    )
  }
}

// Whether a pixel is still joined to one that trimming leaves when it has no rectangle.
spec fn ConfinedTrim.is_anchored(self, spot: Spot) -> Bool {
  any foot: Spot {
    @after.has(foot.x, foot.y) and pieces_of(@outcome()).joins(spot, foot)
  }
}

proof fn all_is_anchored(trim: ConfinedTrim, spot: Spot) {
  require keeps_pieces(trim.before, trim.after), trim.outcome().has(spot.x, spot.y)
  claim trim.is_anchored(spot)

  if trim.after.has(spot.x, spot.y) {
    region_rules.joins_itself(pieces_of(trim.outcome()), spot)
  } else if trim.spares(spot) {
    spared_is_anchored(trim, spot)
  } else {
    stub_is_anchored(trim, spot)
  }
}

// Two pixels are still joined by way of their anchors.
proof fn stays_joined(trim: ConfinedTrim, a: Spot, b: Spot) {
  spec pieces = pieces_of(trim.before)
  spec confined_pieces = pieces_of(trim.outcome())

  require keeps_pieces(trim.before, trim.after), pieces.joins(a, b)
  require trim.outcome().has(a.x, a.y), trim.outcome().has(b.x, b.y)

  claim confined_pieces.joins(a, b)

  all_is_anchored(trim, a)
  all_is_anchored(trim, b)
  region_rules.joins_in_larger(trim.outcome(), trim.before, a)
  region_rules.joins_in_larger(trim.outcome(), trim.before, b)
  prove every first: Spot, second: Spot {
    if trim.after.has(first.x, first.y)
        and confined_pieces.joins(a, first)
        and trim.after.has(second.x, second.y)
        and confined_pieces.joins(b, second) {
      confined_pieces.joins(a, b)
    }
  } by {
    region_rules.joined_pixels_agree(pieces, a, b)
    region_rules.joined_pixels_agree(pieces, a, first)

    // Trimming with no rectangle leaves the two anchors joined.
    prove pieces_of(trim.after).joins(first, second)
    region_rules.joins_in_larger(trim.after, trim.outcome(), first)
    region_rules.joined_pixels_agree(confined_pieces, a, first)
    region_rules.joined_pixels_agree(confined_pieces, a, second)
  }
}

pub proof fn still_keeps_pieces(trim: ConfinedTrim) {
  require keeps_pieces(trim.before, trim.after)
  claim keeps_pieces(trim.before, trim.outcome())

  prove every a: Spot, b: Spot {
    if pieces_of(trim.before).joins(a, b)
        and trim.outcome().has(a.x, a.y)
        and trim.outcome().has(b.x, b.y) {
      pieces_of(trim.outcome()).joins(a, b)
    }
  } by {
    stays_joined(trim, a, b)
  }
}

// A loose stub would be a piece of its own, so there's none unless a piece would be cut.
pub proof fn nothing_is_loose(trim: ConfinedTrim, spot: Spot) {
  spec unspared = pieces_of(confined(trim.before, trim.after, trim.area))
  spec stubs = pieces_of(trim.stubs())

  require keeps_pieces(trim.before, trim.after), keeps_pieces(trim.before, unspared.picture)

  claim not is_loose(trim.stubs(), trim.after, spot)

  if is_loose(trim.stubs(), trim.after, spot) {
    region_rules.joins_itself(stubs, spot)
    prove every near: Spot, next: Spot {
      if stubs.joins(spot, near) and meet(near, next) and unspared.is_open(next) {
        stubs.joins(spot, next)
      }
    } by {
      region_rules.joined_pixels_agree(stubs, spot, near)
      region_rules.joins_neighbor(stubs, spot, near, next)
    }

    region_rules.holds_regions(unspared, spot, other => stubs.joins(spot, other))
    prove trim.before.has(spot.x, spot.y)
  }
}
