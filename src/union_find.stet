// Measures every region of a mask at once. It works on runs of pixels, and joins each run to those
// that it touches in the row above, so its time goes by the length of the outline whatever the
// limit.

part of regions

fn flip_by_union_find(
  take mask: Mask,
  search: Search,
  protected: Mask?,
  task: ProofOnly<Task>,
) -> Mask {
  proved require is_for(task, search, protected), is_partway(task, mask)
  claim result.has_size_of(old mask)
  claim every spot: Spot { is_flipped(task, result, spot) == task.flips(spot) }

  prove every spot: Spot {
    if task.flips(spot) { task.picture.is_in_frame(spot.x, spot.y) }
  } by {
    region_rules.is_flippable(task, spot)
  }

  small = if search.kind.is_product {
    small_regions(mask, search, protected, task)
  } else {
    small_regions(mask.inverted(), search, protected, task)
  }

  // This keeps the search short enough for a caller's release.
  prove every spot: Spot { small.has(spot.x, spot.y) == is_pending(task, mask, spot) }

  mask.changes_from(small)
}

// Returns the regions of set pixels that are under the limit and don't have to stay.
fn small_regions(mask: Mask, search: Search, protected: Mask?, task: ProofOnly<Task>) -> Mask {
  spec all_runs = runs_above(mask, mask.height)

  proved require is_for(task, search, protected), has_whole_regions(task, mask)
  claim result.has_size_of(mask)
  claim every spot: Spot {
    result.has(spot.x, spot.y) == (mask.has(spot.x, spot.y) and task.flips(spot))
  }

  claim terminates

  regions = join_runs(mask, search.kind, protected, task)
  prove every id, run in all_runs {
    every spot: Spot {
      if run.has(spot.x, spot.y) { task.flips(spot) == (regions.weight_of(id) < search.under) }
    }
  } by {
    weight_decides(task, mask, regions.roots, id, spot)
  }

  links = regions.flattened()

  // The runs come in the same order as before, so they didn't have to be stored.
  var small = Mask.new(mask.width, mask.height), runs = List<Run>(), first_id = 0
  for y in 0..mask.height {
    invariant first_id == runs_above(mask, y).size and small.has_size_of(mask)
    invariant every spot: Spot {
      small.has(spot.x, spot.y) == (spot.y < y and mask.has(spot.x, spot.y) and task.flips(spot))
    }

    rows.list_runs(mask.row(y), y, edit runs)
    proof runs_come_in_order(mask, y + 1, mask.height)
    prove every at, run in runs { run == all_runs[first_id + at] }
    for at, run in runs {
      invariant small.has_size_of(mask)
      invariant every spot: Spot {
        small.has(spot.x, spot.y)
          == (((spot.y < y and mask.has(spot.x, spot.y)) or is_in_runs(runs[..at], spot))
            and task.flips(spot))
      }

      if -links[first_id + at] < search.under {
        small.fill(Rect { left: run.start, top: y, width: run.end - run.start, height: 1 })
      }
    }

    first_id += runs.size
  }

  small
}

fn join_runs(mask: Mask, kind: Kind, protected: Mask?, task: ProofOnly<Task>) -> Regions {
  proved require kind.is_product == task.removes_specks,
    identical(protected, task.protected),
    has_whole_regions(task, mask)
  claim has_joined(task, result, runs_above(mask, mask.height))

  var regions = Regions {}, above = List<Run>(), here = List<Run>()
  for y in 0..mask.height {
    invariant has_joined(task, regions, runs_above(mask, y))
    invariant above == runs_of_row(mask, y - 1)

    rows.list_runs(mask.row(y), y, edit here)
    first_id_above = regions.links.size - above.size
    var first = 0  // The runs above that come before this one are too far left to touch.
    for at, run in here {
      invariant has_joined(task, regions, runs_above(mask, y) + here[..at])
      invariant 0 <= first <= above.size
      invariant every passed in above[..first] {
        every later in here[at..] { passed.end + Int(kind.joins_at_corners) <= later.start }
      }

      while first < above.size and above[first].end + Int(kind.joins_at_corners) <= run.start {
        invariant 0 <= first <= above.size and every passed in above[..first] {
          passed.end + Int(kind.joins_at_corners) <= run.start
        }

        first += 1
      }

      weight = if must_stay(mask, kind, protected, run, task) {
        max_weight
      } else {
        run.end - run.start
      }

      earlier: ProofOnly<List<Run>> = proof_only(runs_above(mask, y) + here[..at])
      proof only_these_may_touch(task, mask, y, at, first)
      add_and_join(
        edit regions,
        run,
        weight,
        above[first..],
        first_id_above + first,
        kind,
        task,
        earlier,
      )
      prove earlier + [run] == runs_above(mask, y) + here[..at + 1]
    }

    swap(edit above, edit here)
  }

  regions
}

// Adds a run, and joins it to those that it touches in `above`, whose ids start at `first_id`.
inline fn add_and_join(
  edit regions: Regions,
  run: Run,
  weight: Side,
  above: [Run],
  first_id: Size,
  kind: Kind,
  task: ProofOnly<Task>,
  earlier: ProofOnly<List<Run>>,
) {
  spec runs = earlier + [run]

  proved require kind.is_product == task.removes_specks, weight == weight_of(task, run)
  proved require has_joined(task, regions, earlier), may_touch(task, earlier, run, above, first_id)
  claim has_joined(task, regions, runs)

  var root = regions.add_run(weight)
  for at, other in above {
    invariant regions.weights == runs.map(each => weight_of(task, each))
      and root == regions.roots[earlier.size]
    invariant joins_only_regions(task, regions.roots, runs)
      and joins_all_that_touch(task, regions.roots, earlier)
    invariant every id in 0..first_id + at {
      if runs_touch(task, earlier[id], run) { regions.roots[id] == root }
    }

    if other.start >= run.end + Int(kind.joins_at_corners) { break }
    other_root = regions.root_of(first_id + at)
    spec before = regions.roots
    root = regions.join(root, other_root)
    proof joined_touching(task, runs, before, regions.roots, first_id + at, earlier.size)
  }
}

// A region's weight is its number of pixels, or this if it has to stay. No limit is above it.
const max_weight = 1 << 56

// A union-find forest, with one number for each run. That's the id of an earlier run in the same
// region, or for a region's first run, which is its root, minus the region's weight.
type Regions {
  links: List<Int> = [],
  weights: ProofOnly<List<Int>> = proof_only([]),  // Each run's own.
  roots: ProofOnly<List<Int>> = proof_only([]),    // Where each run's links lead.
}
  claim @weights.size == @links.size and @roots.size == @links.size
  claim every weight in @weights { weight >= 1 }
  claim every id, root in @roots { 0 <= root <= id and @links[root] < 0 }
  claim every id, link in @links {
    link < id and @roots[id] == if link < 0 { id } else { @roots[link] }
  }
  claim every id, link in @links {
    if link < 0 { -link == min(total(@weights, @roots, id), max_weight) }
  }

// The weight of a run's region.
spec fn Regions.weight_of(self, id: Int) -> Int {
  if @roots.get(id) is some(root) { min(total(@weights, @roots, root), max_weight) } else { 0 }
}

// Adds a run as a region of its own, and returns its id.
fn Regions.add_run(edit self, weight: Side) -> Size {
  claim result == old @links.size
    and @weights == old @weights + [weight]
    and @roots == old @roots + [result]

  @weights = proof_only(@weights + [Int(weight)])
  @roots = proof_only(@roots + [Int(@links.size)])
  @links.push(-weight)
  @links.size - 1
}

// This also halves the path that it follows, so that later searches are short.
fn Regions.root_of(edit self, id: Size) -> Size {
  proved require id < @roots.size
  claim result == @roots[id] and @roots == old @roots and @weights == old @weights

  var at = id
  while @links[at] >= 0 {
    decreases at

    parent = @links[at]
    grandparent = @links[parent]
    if grandparent < 0 { return parent }
    @links[at] = grandparent
    at = grandparent
  }

  at
}

// Makes one region of those with these two roots, and returns its root.
fn Regions.join(edit self, a: Size, b: Size) -> Size {
  proved require @roots.get(a) == a, @roots.get(b) == b
  claim result == min(a, b) and @roots == merged(old @roots, a, b) and @weights == old @weights

  if a == b { return a }
  (root, other) = (min(a, b), max(a, b))

  @links[root] = max(@links[a] + @links[b], -max_weight)
  @links[other] = root
  @roots = proof_only(merged(@roots, a, b))
  root
}

// Minus the weight of each run's region. Links lead to earlier runs, so one pass is enough.
fn Regions.flattened(take self) -> List<Int> {
  claim result.size == @links.size and every id, link in result { -link == @weight_of(id) }

  spec before = self
  var links = take @links
  for id in 0..links.size {
    invariant every at, link in links {
      link == if at < id { before.links[before.roots[at]] } else { before.links[at] }
    }

    if links[id] >= 0 { links[id] = links[links[id]] }
  }

  links
}
