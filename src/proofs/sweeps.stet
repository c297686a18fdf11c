// Why two sweeps can be made one.

part of tiles

// Whether `both` is `first`, changed to end on the plane that `next` starts from, and then `next`.
spec fn is_sequence(both: Sweep, first: Sweep, next: Sweep) -> Bool {
  last = first.passes.size - 1
  both.inverts_first == first.inverts_first
    and both.passes.size == first.passes.size + next.passes.size
    and (every n in 0..last { both.passes[n] == first.passes[n] })
    and both.passes[last].column_counts == first.passes[last].column_counts
    and both.passes[last].crops_after
    and both.passes[last].inverts_after == (first.passes[last].inverts_after != next.inverts_first)
    and every n, pass in next.passes { both.passes[last + 1 + n] == pass }
}

proof fn starts_as_first(both: Sweep, first: Sweep, next: Sweep, picture: Picture, count: Size) {
  require is_sequence(both, first, next), count < first.passes.size
  claim every spot: Spot {
    both.plane(picture, count, spot.x, spot.y) == first.plane(picture, count, spot.x, spot.y)
  } by {
    if count > 0 { starts_as_first(both, first, next, picture, count - 1) }
  }
}

proof fn goes_on_as_next(both: Sweep, first: Sweep, next: Sweep, picture: Picture, count: Size) {
  spec last = first.passes.size + count - 1
  spec halfway = first.outcome(picture)

  require is_sequence(both, first, next), count <= next.passes.size

  claim every spot: Spot {
    both.plane(picture, last + 1, spot.x, spot.y) == next.plane(halfway, count, spot.x, spot.y)
  }

  if count == 0 {
    starts_as_first(both, first, next, picture, last)
    prove every spot: Spot {
      both.plane(picture, last + 1, spot.x, spot.y) == next.plane(halfway, 0, spot.x, spot.y)
    } by {
      prove both.stamps(picture, last, spot.x, spot.y)
        == first.stamps(picture, last, spot.x, spot.y)
      next_plane(both, picture, last, spot.x, spot.y)
      next_plane(first, picture, last, spot.x, spot.y)
    }
  } else {
    goes_on_as_next(both, first, next, picture, count - 1)
    prove every spot: Spot {
      both.plane(picture, last + 1, spot.x, spot.y) == next.plane(halfway, count, spot.x, spot.y)
    } by {
      prove both.stamps(picture, last, spot.x, spot.y)
        == next.stamps(halfway, count - 1, spot.x, spot.y)
      next_plane(both, picture, last, spot.x, spot.y)
    }
  }
}

proof fn does_both(both: Sweep, first: Sweep, next: Sweep, before: Picture) {
  require is_sequence(both, first, next)
  claim both.outcome(before) == next.outcome(first.outcome(before))

  goes_on_as_next(both, first, next, before, next.passes.size)
}
