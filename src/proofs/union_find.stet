// Why the union-find is right. Runs share a root only if they're in one region, and always do if
// they touch, so a root's runs are a whole region, and its weight decides whether that's flipped.

part of regions

// Whether a mask's set pixels are whole regions, as far as the frame goes.
spec fn has_whole_regions(task: Task, mask: Mask) -> Bool {
  mask.width == task.picture.width
    and mask.height == task.picture.height
    and (every spot: Spot {
      if mask.has(spot.x, spot.y) { task.is_open(spot) }
    })
    and every a: Spot, b: Spot {
      if task.joins(a, b) and mask.has(a.x, a.y) and task.picture.is_in_frame(b.x, b.y) {
        mask.has(b.x, b.y)
      }
    }
}

spec fn is_whole_run(mask: Mask, run: Run) -> Bool {
  run.y < mask.height
    and run.start < run.end <= mask.width
    and not mask.has(run.start - 1, run.y)
    and not mask.has(run.end, run.y)
    and every x in run.start..run.end { mask.has(x, run.y) }
}

spec fn are_in_order(runs: [Run]) -> Bool {
  every j, later in runs {
    every i in 0..j {
      runs[i].y < later.y or (runs[i].y == later.y and runs[i].end < later.start)
    }
  }
}

spec fn runs_of_row(mask: Mask, y: Int) -> List<Run> {
  claim are_in_order(result) and every run in result { run.y == y and is_whole_run(mask, run) }
  claim every spot: Spot {
    is_in_runs(result, spot) == (spot.y == y and mask.has(spot.x, spot.y))
  }

  if not (0 <= y < mask.height) { return [] }
  runs = rows.runs_in(mask.row(y), y)
  prove every run in runs { rows.has(mask.row(y), run.end - 1) }
  runs
}

// All of the runs above row `end`. A run's id is its place in this list.
spec fn runs_above(mask: Mask, end: Int) -> List<Run> {
  claim are_in_order(result) and every run in result { run.y < end and is_whole_run(mask, run) }
  claim every spot: Spot {
    is_in_runs(result, spot) == (spot.y < end and mask.has(spot.x, spot.y))
  }

  if end <= 0 { [] } else { runs_above(mask, end - 1) + runs_of_row(mask, end - 1) }
}

proof fn runs_come_in_order(mask: Mask, y: Int, end: Int) {
  require 0 <= y <= end
  claim runs_above(mask, y).is_prefix_of(runs_above(mask, end))

  if y < end { runs_come_in_order(mask, y, end - 1) }
}

spec fn first_spot(run: Run) -> Spot { Spot { x: run.start, y: run.y } }

spec fn is_open_run(task: Task, run: Run) -> Bool {
  run.start < run.end and every x in run.start..run.end { task.is_open(Spot { x, y: run.y }) }
}

spec fn runs_touch(task: Task, above: Run, below: Run) -> Bool {
  slack = Int(task.removes_specks)
  above.y + 1 == below.y and above.start < below.end + slack and below.start < above.end + slack
}

spec fn weight_of(task: Task, run: Run) -> Int {
  if saves_region(task, run) { max_weight } else { run.end - run.start }
}

spec fn joins_only_regions(task: Task, roots: [Int], runs: [Run]) -> Bool {
  roots.size == runs.size and every id, root in roots {
    0 <= root <= id and task.joins(first_spot(runs[root]), first_spot(runs[id]))
  }
}

spec fn joins_all_that_touch(task: Task, roots: [Int], runs: [Run]) -> Bool {
  runs.size <= roots.size and every j, below in runs {
    every i in 0..j {
      if runs_touch(task, runs[i], below) { roots[i] == roots[j] }
    }
  }
}

spec fn has_joined(task: Task, regions: Regions, runs: [Run]) -> Bool {
  regions.weights == runs.map(run => weight_of(task, run))
    and joins_only_regions(task, regions.roots, runs)
    and joins_all_that_touch(task, regions.roots, runs)
}

// Whether `above` has, in order and from `first_id` on, each earlier run that may touch a new one.
spec fn may_touch(task: Task, earlier: [Run], run: Run, above: [Run], first_id: Int) -> Bool {
  is_open_run(task, run)
    and 0 <= first_id <= earlier.size - above.size
    and are_in_order(above)
    and (every at, other in above {
      other == earlier[first_id + at]
        and other.y + 1 == run.y
        and run.start < other.end + Int(task.removes_specks)
        and is_open_run(task, other)
    })
    and every id, other in earlier {
      if runs_touch(task, other, run) { first_id <= id < first_id + above.size }
    }
}

proof fn only_these_may_touch(task: Task, mask: Mask, y: Size, at: Size, first: Size) {
  spec above = runs_of_row(mask, y - 1)
  spec here = runs_of_row(mask, y)
  spec slack = Int(task.removes_specks)

  require has_whole_regions(task, mask), at < here.size, first <= above.size
  require every passed in above[..first] { passed.end + slack <= here[at].start }
  require first == above.size or here[at].start < above[first].end + slack

  claim may_touch(
    task,
    runs_above(mask, y) + here[..at],
    here[at],
    above[first..],
    runs_above(mask, y).size - above.size + first,
  )
}

spec fn merged(roots: [Int], a: Int, b: Int) -> List<Int> {
  roots.map(root => if root == max(a, b) { min(a, b) } else { root })
}

proof fn run_is_joined(task: Task, run: Run, spot: Spot) {
  require is_open_run(task, run), run.has(spot.x, spot.y)
  claim task.joins(first_spot(run), spot)

  region_rules.joins_itself(task, first_spot(run))
  region_rules.joins_along(task, first_spot(run), first_spot(run), spot.x)
}

proof fn joined_touching(task: Task, runs: [Run], before: [Int], after: [Int], i: Size, j: Size) {
  require joins_only_regions(task, before, runs),
    i < j < runs.size,
    after == merged(before, before[j], before[i])
  require runs_touch(task, runs[i], runs[j]), is_open_run(task, runs[i]), is_open_run(task, runs[j])
  claim joins_only_regions(task, after, runs)

  spec upper = Spot { x: max(min(runs[j].start, runs[i].end - 1), runs[i].start), y: runs[i].y }
  spec lower = Spot { x: max(min(upper.x, runs[j].end - 1), runs[j].start), y: runs[j].y }
  run_is_joined(task, runs[i], upper)
  region_rules.joins_neighbor(task, first_spot(runs[i]), upper, lower)
  region_rules.joined_pixels_agree(task, first_spot(runs[i]), lower)
  region_rules.joined_pixels_agree(task, first_spot(runs[j]), lower)
  region_rules.joined_pixels_agree(task, first_spot(runs[before[i]]), first_spot(runs[i]))
  region_rules.joined_pixels_agree(task, first_spot(runs[before[j]]), first_spot(runs[j]))
}

// The weight of the runs that have this root.
spec fn total(weights: [Int], roots: [Int], root: Int) -> Int {
  claim if every weight in weights { weight >= 1 } { result >= 0 }
  claim roots.has(root) or result == 0

  last = min(weights.size, roots.size) - 1
  if last < 0 { return 0 }
  total(weights[..last], roots[..last], root) + if roots[last] == root { weights[last] } else { 0 }
}

spec fn runs_with_root(runs: [Run], roots: [Int], root: Int) -> List<Run> {
  require runs.size == roots.size
  claim every run in result {
    any id, other in runs { other == run and roots[id] == root }
  }

  claim every id, run in runs {
    if roots[id] == root { result.has(run) }
  }

  claim if are_in_order(runs) { are_in_order(result) }

  last = runs.size - 1
  if last < 0 { return [] }
  runs_with_root(runs[..last], roots[..last], root)
    + if roots[last] == root { [runs[last]] } else { [] }
}

proof fn total_is_length(task: Task, runs: [Run], roots: [Int], root: Int) {
  spec region = runs_with_root(runs, roots, root)
  spec weight = total(runs.map(run => weight_of(task, run)), roots, root)

  require runs.size == roots.size, every run in runs { run.start < run.end }

  claim if every run in region { not saves_region(task, run) } {
    weight == length_of(region)
  } else {
    weight >= max_weight
  }

  spec last = runs.size - 1
  if last >= 0 { total_is_length(task, runs[..last], roots[..last], root) }
}

proof fn weight_decides(task: Task, mask: Mask, roots: [Int], id: Size, spot: Spot) {
  spec runs = runs_above(mask, mask.height)

  require has_whole_regions(task, mask),
    id < runs.size,
    runs[id].has(spot.x, spot.y),
    task.under <= max_weight
  require joins_only_regions(task, roots, runs), joins_all_that_touch(task, roots, runs)

  claim task.flips(spot)
    == (total(runs.map(run => weight_of(task, run)), roots, roots[id]) < task.under)

  spec root = roots[id]
  spec region = runs_with_root(runs, roots, root)
  total_is_length(task, runs, roots, root)
  prove every other: Spot {
    is_in_runs(region, other)
      == any n, run in runs { roots[n] == root and run.has(other.x, other.y) }
  }

  prove every n, run in runs {
    every other: Spot {
      if roots[n] == root and run.has(other.x, other.y) {
        task.joins(first_spot(runs[root]), other)
      }
    }
  } by {
    run_is_joined(task, run, other)
    region_rules.joined_pixels_agree(task, first_spot(runs[root]), first_spot(run))
  }

  region_rules.joined_pixels_agree(task, first_spot(runs[root]), spot)
  part_of_flipped(task, spot, region)
  if length_of(region) < task.under and every run in region { not saves_region(task, run) } {
    prove every a: Spot, b: Spot {
      if is_in_runs(region, a)
          and task.touches(a, b)
          and task.joins(spot, b)
          and task.picture.is_in_frame(b.x, b.y) {
        is_in_runs(region, b)
      }
    } by {
      prove every i in 0..runs.size {
        every j in 0..runs.size {
          if runs[i].has(a.x, a.y) and runs[j].has(b.x, b.y) { roots[i] == roots[j] }
        }
      }
    }

    all_of_region(task, spot, region)
  }
}
