// Removes small specks and fills small holes. Both are regions of one color that get flipped, and
// flipping one changes no other, so they can be dealt with in any order. There are three ways, and
// each takes what the one before it left:
//
// 1. windows.stet floods from the top of each region, a word at a time and on every core. That
//    settles nearly all of them.
// 2. `flood` follows a region that left its window, such as one that crosses into another band.
// 3. union_find.stet measures all that remain, if flooding them would take too long.

part union_find, windows, proofs/floods, proofs/windows

import masks
import ./mask { Halo, Mask, Rect, Side, band_has, band_height, band_is_in_frame }
import ./picture { Spot }
import ./region_rules { Task, has_no_repeats }
import ./rows { Run, flip_for, is_set, words_for }

// Product that meets at a corner is joined, so background mustn't be. Otherwise a hole could escape
// through a slanting wall that's in one piece.
table Kind | is_product: Bool | joins_at_corners: Bool | may_touch_frame: Bool {
  speck    | true             | true                   | true
  hole     | false            | false                  | false
}

data Search { kind: Kind, under: Size }

data Pixel { x: Size, y: Size }

// Removes each piece that has fewer than `under` pixels, unless one of them is in `keep`.
pub fn remove_specks(take mask: Mask, under: Size, keep: Mask?) -> Mask {
  flip_small_regions(mask, Search { kind: :speck, under }, keep)
}

// Fills each enclosed hole that has fewer than `under` pixels, unless one of them is in `exclude`.
pub fn fill_holes(take mask: Mask, under: Size, exclude: Mask?) -> Mask {
  flip_small_regions(mask, Search { kind: :hole, under }, exclude)
}

fn flip_small_regions(take mask: Mask, search: Search, spare: Mask?) -> Mask {
  require spare is none or spare?.has_size_of(mask) == true

  task: ProofOnly<Task> = proof_only(task_for(mask, search, spare))
  unsettled = flip_in_windows(edit mask, search, spare, task)

  // A large region may be flooded again from each of its tops, so the floods share a budget. It's
  // about what the union-find would take.
  budget = mask.stride() * mask.height + longest_flood
  if flood_each(edit mask, unsettled, search, spare, budget) { return mask }
  flip_by_union_find(mask, search, spare)
}

spec fn task_for(mask: Mask, search: Search, spare: Mask?) -> Task {
  Task {
    picture: picture.picture_of(mask),
    removes_specks: search.kind.is_product,
    under: search.under,
    marks: spare,
  }
}

spec fn is_for(task: Task, search: Search, spare: Mask?) -> Bool {
  task.removes_specks == search.kind.is_product
    and task.under == search.under
    and identical(task.marks, spare)
    and if spare is some(marks) {
      marks.width == task.picture.width and marks.height == task.picture.height
    } else {
      true
    }
}

spec fn is_flipped(task: Task, mask: Mask, spot: Spot) -> Bool {
  mask.has(spot.x, spot.y) != task.picture.has(spot.x, spot.y)
}

spec fn is_pending(task: Task, mask: Mask, spot: Spot) -> Bool {
  task.flips(spot) and not is_flipped(task, mask, spot)
}

// Whether the mask is the task's picture, with some of the right regions wholly flipped.
spec fn is_partway(task: Task, mask: Mask) -> Bool {
  mask.width == task.picture.width
    and mask.height == task.picture.height
    and (every spot: Spot {
      if is_flipped(task, mask, spot) { task.flips(spot) }
    })
    and every a: Spot, b: Spot {
      if task.joins(a, b) and is_flipped(task, mask, a) { is_flipped(task, mask, b) }
    }
}

// A flood that finds more runs than this gives way to the union-find, which needs less memory.
const longest_flood = 4096

// Flips the small regions among those that have these pixels. Returns false if it gave up, which it
// does once it has been through `budget` words.
fn flood_each(edit mask: Mask, seeds: [Pixel], search: Search, spare: Mask?, budget: Int) -> Bool {
  claim terminates

  var runs = List<Run>(), words_left = budget
  for seed in seeds {
    if mask.get(seed.x, seed.y) != search.kind.is_product { continue }

    runs.clear()
    if not flood(edit mask, edit runs, seed, search, spare) {
      for run in runs { mask.flip_run(run.y, run.start, run.end) }
    }

    words_left -= runs.sum(run => words_for(run.end - run.start))
    if runs.size > longest_flood or words_left < 0 { return false }
  }

  true
}

// Flips each run of a region as it's found, so that none is found twice, and lists it in `runs`.
// Returns whether that finished, and the region is one to flip. If not, the caller flips them back.
fn flood(edit mask: Mask, edit runs: List<Run>, seed: Pixel, search: Search, spare: Mask?) -> Bool {
  Search { kind, under } = search
  slack = Int(kind.joins_at_corners)
  flip_runs_within(edit mask, edit runs, kind, seed.y, seed.x, seed.x + 1)

  var size = 0, done = 0
  while done < runs.size {
    Run { y, start, end } = runs[done]
    size += end - start
    if size >= under or runs.size > longest_flood { return false }
    if is_spared(mask, kind, spare, y, start, end) { return false }

    (left, right) = (max(start - slack, 0), min(end + slack, mask.width))
    if y > 0 {
      flip_runs_within(edit mask, edit runs, kind, y - 1, left, right)
    }

    if y + 1 < mask.height {
      flip_runs_within(edit mask, edit runs, kind, y + 1, left, right)
    }

    done += 1
  }

  true
}

// Flips and lists each run of row y that has some of the pixels left..right.
fn flip_runs_within(
  edit mask: Mask,
  edit runs: List<Run>,
  kind: Kind,
  y: Size,
  left: Size,
  right: Size,
) {
  require right <= mask.width

  var x = rows.find(mask.row(y), kind.is_product, left, right)
  while x < right {
    invariant x <= right <= mask.width and (x == right or mask.has(x, y) == kind.is_product)
    decreases right - x

    start = rows.run_start(mask.row(y), kind.is_product, x)
    end = rows.find(mask.row(y), not kind.is_product, x, mask.width)
    mask.flip_run(y, start, end)
    runs.push(Run { y, start, end })
    x = rows.find(mask.row(y), kind.is_product, end, right)
  }
}

// Whether a run's region has to stay, however small it is.
inline fn is_spared(mask: Mask, kind: Kind, spare: Mask?, y: Size, start: Size, end: Size) -> Bool {
  touches_frame = y == 0 or y == mask.height - 1 or start == 0 or end == mask.width
  (touches_frame and not kind.may_touch_frame)
    or (spare is some(marks) and rows.has_any(marks.row(y), start, end))
}
