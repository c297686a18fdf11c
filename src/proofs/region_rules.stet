// What follows from the rules about regions, whichever way they're found.

part of region_rules

pub proof fn joins_itself(task: Task, spot: Spot) {
  claim task.joins(spot, spot) == task.is_open(spot)

  if task.is_open(spot) { joined_by(task, Walk { spots: [spot] }, spot, spot) }
}

proof fn joined_by(task: Task, walk: Walk, a: Spot, b: Spot) {
  require task.leads(walk.spots, a, b)
  claim task.joins(a, b)
}

// A region has each pixel of its color that it touches.
pub proof fn joins_neighbor(task: Task, seed: Spot, spot: Spot, next: Spot) {
  claim if task.joins(seed, spot) and task.touches(spot, next) and task.is_open(next) {
    task.joins(seed, next)
  } by {
    unfold task.joins(seed, spot)
    prove every walk: Walk {
      if task.leads(walk.spots, seed, spot) { task.joins(seed, next) }
    } by {
      joined_by(task, Walk { spots: walk.spots + [next] }, seed, next)
    }
  }
}

// A set that has each open pixel that it touches has whole regions.
pub proof fn holds_regions(task: Task, seed: Spot, has: fn(Spot) -> Bool) {
  require has(seed)
  require every a: Spot, b: Spot {
    if has(a) and task.touches(a, b) and task.is_open(b) { has(b) }
  }

  claim every spot: Spot {
    if task.joins(seed, spot) { has(spot) }
  } by {
    prove every walk: Walk {
      if task.leads(walk.spots, seed, spot) { has(spot) }
    } by {
      prove every i in 0..walk.spots.size { has(walk.spots[i]) }
    }
  }
}

proof fn joins_on(task: Task, a: Spot, b: Spot) {
  require task.joins(a, b)
  claim every c: Spot {
    if task.joins(b, c) { task.joins(a, c) }
  }

  prove every p: Spot, q: Spot {
    if task.joins(a, p) and task.touches(p, q) and task.is_open(q) { task.joins(a, q) }
  } by {
    joins_neighbor(task, a, p, q)
  }

  holds_regions(task, b, spot => task.joins(a, spot))
}

proof fn joins_back(task: Task, a: Spot, b: Spot) {
  require task.joins(a, b)
  claim task.joins(b, a)

  joins_itself(task, a)
  prove every p: Spot, q: Spot {
    if task.joins(p, a) and task.touches(p, q) and task.is_open(q) { task.joins(q, a) }
  } by {
    joins_neighbor(task, q, q, p)
    joins_on(task, q, p)
  }

  holds_regions(task, a, spot => task.joins(spot, a))
}

// Any pixel of a region can stand for it.
pub proof fn joined_pixels_agree(task: Task, a: Spot, b: Spot) {
  claim if task.joins(a, b) {
    task.joins(b, a)
      and task.flips(a) == task.flips(b)
      and every c: Spot { task.joins(a, c) == task.joins(b, c) }
  } by {
    joins_back(task, a, b)
    joins_on(task, a, b)
    joins_on(task, b, a)
  }
}

// A region that has one pixel of an open stretch of a row has them all.
pub proof fn joins_along(task: Task, seed: Spot, from: Spot, x: Int) {
  require task.joins(seed, from)
  require every u in min(from.x, x)..max(from.x, x) + 1 { task.is_open(Spot { x: u, y: from.y }) }
  decreases (x - from.x).abs()
  claim task.joins(seed, Spot { x, y: from.y })

  if x != from.x {
    spec nearer = if x > from.x { x - 1 } else { x + 1 }
    joins_along(task, seed, from, nearer)
    joins_neighbor(task, seed, Spot { x: nearer, y: from.y }, Spot { x, y: from.y })
  }
}

// What's true of each pixel of a region that's flipped.
pub proof fn is_flippable(task: Task, seed: Spot) {
  claim if task.flips(seed) {
    task.joins(seed, seed) and task.is_small(seed) and every spot: Spot {
      if task.joins(seed, spot) {
        task.picture.is_in_frame(spot.x, spot.y) and not task.is_protected(spot)
      }
    }
  }

  claim if task.is_open(seed) and task.is_small(seed) and every spot: Spot {
    if task.joins(seed, spot) {
      task.picture.is_in_frame(spot.x, spot.y) and not task.is_protected(spot)
    }
  } {
    task.flips(seed)
  }

  joins_itself(task, seed)
}

pub spec fn has_no_repeats(spots: [Spot]) -> Bool { spots.all_distinct(spot => spot) }

// A count of some of a region's pixels shows that it's large, and one of them all that it's small.
pub proof fn counted(task: Task, seed: Spot, spots: [Spot]) {
  claim if spots.size < task.under and every spot: Spot {
    if task.joins(seed, spot) { spots.has(spot) }
  } {
    task.is_small(seed)
  }

  claim if task.flips(seed)
      and has_no_repeats(spots)
      and every spot in spots { task.joins(seed, spot) } {
    spots.size < task.under
  } by {
    prove every list: Walk {
      if every other: Spot {
        if task.joins(seed, other) { list.spots.has(other) }
      } {
        spots.size <= list.spots.size
      }
    } by {
      pigeonhole(spots, spot => spot, list.spots)
    }
  }
}

// Neither the limit nor protection bears on what's joined, and protection doesn't bear on what's
// small.
pub proof fn tasks_share_regions(a: Task, b: Task, seed: Spot) {
  require a.picture == b.picture, a.removes_specks == b.removes_specks
  claim every spot: Spot { a.joins(seed, spot) == b.joins(seed, spot) }
  claim if a.under == b.under { a.is_small(seed) == b.is_small(seed) }
}

// Any pixel of a picture that's one piece is joined to all the rest.
pub proof fn one_piece_from(picture: Picture, seed: Spot) {
  spec pieces = pieces_of(picture)

  require picture.has(seed.x, seed.y)

  claim is_one_piece(picture) == every spot: Spot {
    if picture.has(spot.x, spot.y) { pieces.joins(seed, spot) }
  }

  prove every first: Spot, spot: Spot {
    if pieces.joins(first, seed) and pieces.joins(first, spot) { pieces.joins(seed, spot) }
  } by {
    joined_pixels_agree(pieces, first, seed)
  }
}

// Adding product parts nothing that was joined.
pub proof fn joins_in_larger(smaller: Picture, larger: Picture, seed: Spot) {
  require smaller.has(seed.x, seed.y),
    every spot: Spot {
      if smaller.has(spot.x, spot.y) { larger.has(spot.x, spot.y) }
    }

  claim every spot: Spot {
    if pieces_of(smaller).joins(seed, spot) { pieces_of(larger).joins(seed, spot) }
  }
}
