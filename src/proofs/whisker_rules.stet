// What follows from the rules about whiskers, whichever way they're found.

part of whisker_rules

// Any pixel of a thin part can stand for it.
pub proof fn same_roots(thin: Picture, body: Picture, a: Spot, b: Spot) {
  require pieces_of(thin).joins(a, b)
  claim roots_of(thin, body, a) == roots_of(thin, body, b)

  region_rules.joined_pixels_agree(pieces_of(thin), a, b)
}

// A thin part goes whole or not at all.
pub proof fn same_fate(trim: Trim, a: Spot, b: Spot) {
  require pieces_of(trim.thin()).joins(a, b)
  claim trim.is_hanging(a) == trim.is_hanging(b)
  claim trim.removes(a) == trim.removes(b)

  region_rules.joined_pixels_agree(pieces_of(trim.thin()), a, b)
  same_roots(trim.thin(), trim.body(), a, b)
  region_rules.tasks_share_regions(trim.parts(), pieces_of(trim.thin()), a)
  region_rules.joined_pixels_agree(trim.parts(), a, b)
}

// Product that meets a removed pixel is either in its part and removed too, or in its root and
// left.
pub proof fn next_to_removed(trim: Trim, gone: Spot, next: Spot) {
  spec roots = roots_of(trim.thin(), trim.body(), gone)

  require trim.removes(gone), meet(gone, next), trim.picture.has(next.x, next.y)

  claim if trim.removes(next) {
    roots_of(trim.thin(), trim.body(), next) == roots
  } else {
    roots.has(next.x, next.y)
  }

  region_rules.joins_itself(pieces_of(trim.thin()), gone)
  if trim.thin().has(next.x, next.y) {
    region_rules.joins_neighbor(pieces_of(trim.thin()), gone, gone, next)
    same_fate(trim, gone, next)
    same_roots(trim.thin(), trim.body(), gone, next)
  }
}

// The pixels of a removed part's root are still joined afterward.
pub proof fn root_stays_joined(trim: Trim, gone: Spot, foot: Spot) {
  spec roots = roots_of(trim.thin(), trim.body(), gone)

  require trim.removes(gone), roots.has(foot.x, foot.y)

  claim every spot: Spot {
    if roots.has(spot.x, spot.y) { pieces_of(trim.outcome()).joins(foot, spot) }
  }

  region_rules.one_piece_from(roots, foot)
  region_rules.joins_in_larger(roots, trim.outcome(), foot)
}

// Whether a pixel is joined to `from` after trimming, or was removed from a root that is.
spec fn Trim.is_reached(self, from: Spot, spot: Spot) -> Bool {
  if @removes(spot) {
    every foot: Spot {
      if roots_of(@thin(), @body(), spot).has(foot.x, foot.y) {
        pieces_of(@outcome()).joins(from, foot)
      }
    }
  } else {
    pieces_of(@outcome()).joins(from, spot)
  }
}

proof fn reaches_neighbor(trim: Trim, from: Spot, spot: Spot, next: Spot) {
  spec after = pieces_of(trim.outcome())

  require trim.is_reached(from, spot), meet(spot, next), trim.picture.has(next.x, next.y)

  claim trim.is_reached(from, next)

  if trim.removes(spot) {
    next_to_removed(trim, spot, next)
  } else if trim.removes(next) {
    next_to_removed(trim, next, spot)
    root_stays_joined(trim, next, spot)
    region_rules.joined_pixels_agree(after, from, spot)
  } else {
    region_rules.joins_neighbor(after, from, spot, next)
  }
}

// A way through a removed part can go by its root instead.
pub proof fn stays_joined(trim: Trim, from: Spot, to: Spot) {
  require pieces_of(trim.picture).joins(from, to), not trim.removes(from), not trim.removes(to)
  claim pieces_of(trim.outcome()).joins(from, to)

  region_rules.joins_itself(pieces_of(trim.outcome()), from)
  prove every spot: Spot, next: Spot {
    if trim.is_reached(from, spot) and meet(spot, next) and trim.picture.has(next.x, next.y) {
      trim.is_reached(from, next)
    }
  } by {
    reaches_neighbor(trim, from, spot, next)
  }

  region_rules.holds_regions(pieces_of(trim.picture), from, spot => trim.is_reached(from, spot))
}

// A removed pixel was joined to its root, which is left.
pub proof fn leaves_its_root(trim: Trim, gone: Spot) {
  spec roots = roots_of(trim.thin(), trim.body(), gone)
  spec before = pieces_of(trim.picture)

  require trim.removes(gone)

  claim any foot: Spot {
    before.joins(gone, foot) and trim.outcome().has(foot.x, foot.y)
  }

  region_rules.joins_in_larger(trim.thin(), trim.picture, gone)
  prove every foot: Spot {
    if roots.has(foot.x, foot.y) {
      before.joins(gone, foot) and trim.outcome().has(foot.x, foot.y)
    }
  } by {
    prove every near: Spot {
      if before.joins(gone, near) and meet(near, foot) { before.joins(gone, foot) }
    } by {
      region_rules.joins_neighbor(before, gone, near, foot)
    }
  }
}
