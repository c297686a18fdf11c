// What the three ways of flipping regions have in common, and why a flood by runs is right.

part of regions

spec fn task_for(mask: Mask, search: Search, protected: Mask?) -> Task {
  Task {
    picture: picture.picture_of(mask),
    removes_specks: search.kind.is_product,
    under: search.under,
    protected,
  }
}

spec fn is_for(task: Task, search: Search, protected: Mask?) -> Bool {
  task.removes_specks == search.kind.is_product
    and task.under == search.under
    and identical(task.protected, protected)
    and if protected is some(area) {
      area.width == task.picture.width and area.height == task.picture.height
    } else {
      true
    }
}

spec fn is_flipped(task: Task, mask: Mask, spot: Spot) -> Bool {
  mask.has(spot.x, spot.y) != task.picture.has(spot.x, spot.y)
}

spec fn is_pending(task: Task, mask: Mask, spot: Spot) -> Bool {
  task.flips(spot) and not is_flipped(task, mask, spot)
}

// Whether the mask is the task's picture, with some of the right regions wholly flipped.
spec fn is_partway(task: Task, mask: Mask) -> Bool {
  mask.width == task.picture.width
    and mask.height == task.picture.height
    and (every spot: Spot {
      if is_flipped(task, mask, spot) { task.flips(spot) }
    })
    and every a: Spot, b: Spot {
      if task.joins(a, b) { is_flipped(task, mask, a) == is_flipped(task, mask, b) }
    }
}

spec fn is_in_runs(runs: [Run], spot: Spot) -> Bool {
  any run in runs { run.has(spot.x, spot.y) }
}

spec fn never_overlap(runs: [Run]) -> Bool {
  every j in 0..runs.size {
    every i in 0..j {
      every spot: Spot {
        not (runs[i].has(spot.x, spot.y) and runs[j].has(spot.x, spot.y))
      }
    }
  }
}

spec fn length_of(runs: [Run]) -> Int { runs.sum(run => max(run.end - run.start, 0)) }

spec fn spots_in_run(run: Run) -> List<Spot> {
  opaque

  claim result.size == max(run.end - run.start, 0) and has_no_repeats(result)
  claim every spot: Spot { result.has(spot) == run.has(spot.x, spot.y) } by {
    prove if run.has(spot.x, spot.y) { result[spot.x - run.start] == spot }
  }

  range_list(run.start, run.end).map(x => Spot { x, y: run.y })
}

spec fn spots_in_runs(runs: [Run]) -> List<Spot> {
  claim result.size == length_of(runs)
  claim every spot: Spot { result.has(spot) == is_in_runs(runs, spot) }
  claim if never_overlap(runs) { has_no_repeats(result) }

  last = runs.last() else return []
  spots_in_runs(runs[..runs.size - 1]) + spots_in_run(last)
}

// Whether a run has a protected pixel, or is background at the frame.
spec fn saves_region(task: Task, run: Run) -> Bool {
  at_frame = run.y == 0
    or run.y == task.picture.height - 1
    or run.start == 0
    or run.end == task.picture.width
  (at_frame and not task.removes_specks)
    or any x in run.start..run.end { task.is_protected(Spot { x, y: run.y }) }
}

spec fn is_run_in_frame(task: Task, run: Run) -> Bool {
  run.y < task.picture.height and run.start < run.end <= task.picture.width
}

// Some runs of a region that's to be flipped are under the limit, and none of them saves it.
proof fn part_of_flipped(task: Task, seed: Spot, runs: [Run]) {
  require never_overlap(runs), every run in runs { is_run_in_frame(task, run) }
  require every spot: Spot {
    if is_in_runs(runs, spot) { task.joins(seed, spot) }
  }

  claim if task.flips(seed) {
    length_of(runs) < task.under and every run in runs { not saves_region(task, run) }
  } by {
    region_rules.counted(task, seed, spots_in_runs(runs))
    prove every run in runs { not saves_region(task, run) } by {
      spec first = Spot { x: run.start, y: run.y }
      spec last = Spot { x: run.end - 1, y: run.y }

      region_rules.joins_neighbor(task, seed, first, Spot { x: run.start - 1, y: run.y })
      region_rules.joins_neighbor(task, seed, last, Spot { x: run.end, y: run.y })
      region_rules.joins_neighbor(task, seed, first, Spot { x: run.start, y: run.y - 1 })
      region_rules.joins_neighbor(task, seed, first, Spot { x: run.start, y: run.y + 1 })
    }
  }
}

// If they have each pixel of it that they touch, they're all of it, and the converse holds too.
proof fn all_of_region(task: Task, seed: Spot, runs: [Run]) {
  require is_in_runs(runs, seed), length_of(runs) < task.under
  require every run in runs { is_run_in_frame(task, run) and not saves_region(task, run) }
  require every spot: Spot {
    if is_in_runs(runs, spot) { task.joins(seed, spot) }
  }

  require every a: Spot, b: Spot {
    if is_in_runs(runs, a)
        and task.touches(a, b)
        and task.joins(seed, b)
        and task.picture.is_in_frame(b.x, b.y) {
      is_in_runs(runs, b)
    }
  }

  claim task.flips(seed) and every spot: Spot { task.joins(seed, spot) == is_in_runs(runs, spot) }

  prove every a: Spot, b: Spot {
    if is_in_runs(runs, a) and task.touches(a, b) and task.is_open(b) { is_in_runs(runs, b) }
  } by {
    region_rules.joins_neighbor(task, seed, a, b)
    prove task.picture.is_in_frame(b.x, b.y)
  }

  region_rules.holds_regions(task, seed, spot => is_in_runs(runs, spot))
  region_rules.counted(task, seed, spots_in_runs(runs))
  prove every spot: Spot {
    if is_in_runs(runs, spot) { not task.is_protected(spot) }
  } by {
    prove spot == Spot { x: spot.x, y: spot.y }
  }

  region_rules.is_flippable(task, seed)
}

// A flood from `seed`, in a mask that was `before` when it began.
spec data Flood { task: Task, before: Mask, seed: Spot }

// Whether a pixel is in the frame, and has the color that's sought.
spec fn Flood.awaits(self, mask: Mask, spot: Spot) -> Bool {
  @task.picture.is_in_frame(spot.x, spot.y) and mask.has(spot.x, spot.y) == @task.removes_specks
}

spec fn Flood.is_true(self) -> Bool {
  @before.width == @task.picture.width
    and @before.height == @task.picture.height
    and (every spot: Spot {
      if @awaits(@before, spot) { @task.is_open(spot) }
    })
    and every spot: Spot {
      if @task.joins(@seed, spot) and @task.picture.is_in_frame(spot.x, spot.y) {
        @awaits(@before, spot)
      }
    }
}

// Whether the runs are just what the flood has flipped, and are whole runs of the seed's region.
spec fn Flood.has_traced(self, mask: Mask, runs: [Run]) -> Bool {
  differs_by(@before, mask, runs)
    and never_overlap(runs)
    and (every spot: Spot {
      if is_in_runs(runs, spot) { @task.joins(@seed, spot) }
    })
    and every run in runs {
      is_run_in_frame(@task, run)
        and not @awaits(mask, Spot { x: run.start - 1, y: run.y })
        and not @awaits(mask, Spot { x: run.end, y: run.y })
    }
}

spec fn differs_by(before: Mask, after: Mask, runs: [Run]) -> Bool {
  after.has_size_of(before) and every spot: Spot {
    (after.has(spot.x, spot.y) != before.has(spot.x, spot.y)) == is_in_runs(runs, spot)
  }
}

// Whether a pixel of the row above or below a run touches it.
spec fn is_next_to(task: Task, run: Run, spot: Spot) -> Bool {
  slack = Int(task.removes_specks)
  (spot.y == run.y - 1 or spot.y == run.y + 1) and run.start - slack <= spot.x < run.end + slack
}

proof fn joins_next_rows(task: Task, seed: Spot, run: Run) {
  require run.start < run.end,
    every spot: Spot {
      if run.has(spot.x, spot.y) { task.joins(seed, spot) }
    }

  claim every spot: Spot {
    if is_next_to(task, run, spot) and task.is_open(spot) { task.joins(seed, spot) }
  } by {
    region_rules.joins_neighbor(
      task,
      seed,
      Spot { x: max(min(spot.x, run.end - 1), run.start), y: run.y },
      spot,
    )
  }
}

proof fn traced_one_more(
  flood: Flood,
  before: Mask,
  runs: [Run],
  mask: Mask,
  run: Run,
  from: Spot,
) {
  require flood.is_true(), flood.has_traced(before, runs), is_run_in_frame(flood.task, run)
  require run.has(from.x, from.y), flood.task.joins(flood.seed, from)
  require every x in run.start..run.end { before.has(x, run.y) == flood.task.removes_specks }
  require not flood.awaits(before, Spot { x: run.start - 1, y: run.y }),
    not flood.awaits(before, Spot { x: run.end, y: run.y })
  require mask.has_size_of(before),
    every x: Int, y: Int { mask.has(x, y) == (before.has(x, y) != run.has(x, y)) }
  claim flood.has_traced(mask, runs + [run])
  claim every spot: Spot {
    flood.awaits(mask, spot) == (flood.awaits(before, spot) and not run.has(spot.x, spot.y))
  }

  prove every spot: Spot {
    if run.has(spot.x, spot.y) {
      not is_in_runs(runs, spot) and flood.awaits(flood.before, spot)
    }
  }

  prove every spot: Spot {
    if run.has(spot.x, spot.y) { flood.task.joins(flood.seed, spot) }
  } by {
    region_rules.joins_along(flood.task, flood.seed, from, spot.x)
  }

  prove every spot: Spot {
    is_in_runs(runs + [run], spot) == (is_in_runs(runs, spot) or run.has(spot.x, spot.y))
  }
}

// Flipping all of one more region keeps a mask partway.
proof fn flipped_whole(task: Task, before: Mask, mask: Mask, seed: Spot) {
  require is_partway(task, before), is_pending(task, before, seed), mask.has_size_of(before)
  require every spot: Spot {
    (mask.has(spot.x, spot.y) != before.has(spot.x, spot.y)) == task.joins(seed, spot)
  }

  claim is_partway(task, mask)
  claim every spot: Spot {
    is_flipped(task, mask, spot) == (is_flipped(task, before, spot) or task.joins(seed, spot))
  }

  prove every spot: Spot {
    if task.joins(seed, spot) { task.flips(spot) }
  } by {
    region_rules.joined_pixels_agree(task, seed, spot)
  }

  prove every a: Spot, b: Spot {
    if task.joins(a, b) { task.joins(seed, a) == task.joins(seed, b) }
  }
}
