// Removes small specks and fills small holes. Both are regions of one color that get flipped, and
// flipping one changes no other, so they can be dealt with in any order. There are three ways, and
// each takes what the one before it left:
//
// 1. windows.stet has floods.stet flood from the top of each region, a word at a time and on every
//    core. That settles nearly all of them.
// 2. `flood` follows a region that left its window, such as one that crosses into another band.
// 3. union_find.stet measures all that remain, if flooding them would take too long or too much
//    memory.
//
// region_rules.stet says what the result has to be, and the lemmas are in proofs/.

part floods, union_find, windows, proofs/floods, proofs/regions, proofs/union_find, proofs/windows

import masks
import ./mask { Halo, Mask, Rect, Side, band_has, band_height, band_is_in_frame }
import ./picture { Spot }
import ./region_rules { Task, has_no_repeats }
import ./rows { Run, flip_for, is_set, words_for }

// Product that meets at a corner is joined, so background mustn't be. Otherwise a hole could escape
// through a slanting wall that's in one piece.
table Kind | is_product: Bool | joins_at_corners: Bool | may_touch_frame: Bool {
  speck    | true             | true                   | true
  hole     | false            | false                  | false
}

data Search { kind: Kind, under: Size }

data Pixel { x: Size, y: Size }

// Removes each piece that has fewer than `under` pixels, unless one of them is in `keep`.
pub fn remove_specks(take mask: Mask, under: Size, keep: Mask?) -> Mask {
  claim picture.shows(
    result,
    region_rules.without_specks(picture.picture_of(old mask), under, keep),
  )

  flip_small_regions(mask, Search { kind: :speck, under }, keep)
}

// Fills each enclosed hole that has fewer than `under` pixels, unless one of them is in `exclude`.
pub fn fill_holes(take mask: Mask, under: Size, exclude: Mask?) -> Mask {
  claim picture.shows(
    result,
    region_rules.with_holes_filled(picture.picture_of(old mask), under, exclude),
  )

  flip_small_regions(mask, Search { kind: :hole, under }, exclude)
}

fn flip_small_regions(take mask: Mask, search: Search, protected: Mask?) -> Mask {
  require protected is none or protected?.has_size_of(mask) == true
  claim picture.shows(result, task_for(old mask, search, protected).outcome())

  task: ProofOnly<Task> = proof_only(task_for(mask, search, protected))
  unsettled = flip_in_windows(edit mask, search, protected, task)

  // A large region may be flooded again from each of its tops, so the floods share a budget. It's
  // about what the union-find would take.
  budget = mask.stride() * mask.height + longest_flood
  if unsettled is some(seeds) and flood_each(edit mask, seeds, search, protected, budget, task) {
    prove every spot: Spot, head: Spot {
      if task.joins(spot, head) { task.flips(spot) == task.flips(head) }
    } by {
      region_rules.joined_pixels_agree(task, spot, head)
    }
  } else {
    mask = flip_by_union_find(mask, search, protected, task)
  }

  mask
}

// A flood that finds more runs than this gives way to the union-find, which needs less memory.
const longest_flood = 4096

// Flips the small regions among those that have these pixels. Returns false if it gave up, which it
// does once it has been through `budget` words.
fn flood_each(
  edit mask: Mask,
  seeds: [Pixel],
  search: Search,
  protected: Mask?,
  budget: Int,
  task: ProofOnly<Task>,
) -> Bool {
  proved require is_for(task, search, protected), is_partway(task, mask)
  claim is_partway(task, mask)
  claim every spot: Spot {
    if is_pending(task, mask, spot) {
      is_pending(task, old mask, spot) and not (result and is_among(seeds, spot))
    }
  }

  claim terminates

  var runs = List<Run>(), words_left = budget
  for seed in seeds {
    if mask.get(seed.x, seed.y) != search.kind.is_product { continue }

    runs.clear()
    flood_or_leave(edit mask, edit runs, seed, search, protected, task)
    words_left -= runs.sum(run => words_for(run.end - run.start))
    if runs.size > longest_flood or words_left < 0 { return false }
  }

  true
}

// Flips the seed's region if it's one to flip, unless it has too many runs. It lists those it
// found.
fn flood_or_leave(
  edit mask: Mask,
  edit runs: List<Run>,
  seed: Pixel,
  search: Search,
  protected: Mask?,
  task: ProofOnly<Task>,
) {
  spec from = Spot { x: seed.x, y: seed.y }

  require seed.x < mask.width, seed.y < mask.height
  proved require is_for(task, search, protected),
    is_partway(task, mask),
    runs.is_empty(),
    mask.has(seed.x, seed.y) == search.kind.is_product
  claim is_partway(task, mask)
  claim every spot: Spot {
    if is_pending(task, mask, spot) {
      is_pending(task, old mask, spot) and (spot != from or runs.size > longest_flood)
    }
  }

  flooding: ProofOnly<Flood> = proof_only(Flood { task, before: mask, seed: from })
  if flood(edit mask, edit runs, seed, search, protected, flooding) {
    proof {
      region_rules.joins_itself(task, from)
      flipped_whole(task, old mask, mask, from)
    }

    return
  }

  for done, run in runs {
    invariant differs_by(old mask, mask, runs[done..])

    mask.flip_run(run.y, run.start, run.end)
  }
}

// Flips each run of a region as it's found, so that none is found twice, and lists it in `runs`.
// Returns whether that finished, and the region is one to flip. If not, the caller flips them back.
fn flood(
  edit mask: Mask,
  edit runs: List<Run>,
  seed: Pixel,
  search: Search,
  protected: Mask?,
  flooding: ProofOnly<Flood>,
) -> Bool {
  spec task = flooding.task

  proved require is_for(task, search, protected),
    flooding.is_true(),
    identical(flooding.before, mask),
    runs.is_empty()
  proved require flooding.seed == Spot { x: seed.x, y: seed.y },
    flooding.awaits(mask, flooding.seed)
  claim flooding.has_traced(mask, runs)
  claim if result {
    task.flips(flooding.seed)
      and every spot: Spot { task.joins(flooding.seed, spot) == is_in_runs(runs, spot) }
  } else {
    runs.size > longest_flood or not task.flips(flooding.seed)
  }

  Search { kind, under } = search
  slack = Int(kind.joins_at_corners)
  proof region_rules.joins_itself(task, flooding.seed)
  flip_runs_within(edit mask, edit runs, kind, seed.y, seed.x, seed.x + 1, flooding)

  var size = 0, done = 0
  while done < runs.size {
    invariant 0 <= done <= runs.size
      and size == length_of(runs[..done])
      and (done == 0 or size < under)
    invariant every run in runs[..done] {
      every spot: Spot {
        if is_next_to(task, run, spot) { not flooding.awaits(mask, spot) }
      }
    }

    Run { y, start, end } = runs[done]
    size += end - start
    proof {
      part_of_flipped(task, flooding.seed, runs)
      prove size == length_of(runs[..done + 1]) and size <= length_of(runs)
      joins_next_rows(task, flooding.seed, runs[done])
    }

    if size >= under or runs.size > longest_flood { return false }
    if must_stay(mask, kind, protected, runs[done], proof_only(task)) { return false }

    (left, right) = (max(start - slack, 0), min(end + slack, mask.width))
    if y > 0 {
      flip_runs_within(edit mask, edit runs, kind, y - 1, left, right, flooding)
    }

    if y + 1 < mask.height {
      flip_runs_within(edit mask, edit runs, kind, y + 1, left, right, flooding)
    }

    done += 1
  }

  proof all_of_region(task, flooding.seed, runs)

  true
}

// Flips and lists each run of row y that has some of the pixels left..right.
fn flip_runs_within(
  edit mask: Mask,
  edit runs: List<Run>,
  kind: Kind,
  y: Size,
  left: Size,
  right: Size,
  flooding: ProofOnly<Flood>,
) {
  require right <= mask.width
  proved require flooding.is_true(),
    flooding.has_traced(mask, runs),
    kind.is_product == flooding.task.removes_specks
  proved require every x in left..right {
    if flooding.task.is_open(Spot { x, y }) { flooding.task.joins(flooding.seed, Spot { x, y }) }
  }

  claim flooding.has_traced(mask, runs) and (old runs).is_prefix_of(runs)
  claim every spot: Spot {
    if flooding.awaits(mask, spot) {
      flooding.awaits(old mask, spot) and not (spot.y == y and left <= spot.x < right)
    }
  }

  var x = rows.find(mask.row(y), kind.is_product, left, right)
  while x < right {
    invariant mask.has_size_of(old mask)
      and x <= right
      and (x == right or (left <= x and mask.has(x, y) == kind.is_product))
    invariant flooding.has_traced(mask, runs) and (old runs).is_prefix_of(runs)

    decreases right - x

    start = rows.run_start(mask.row(y), kind.is_product, x)
    end = rows.find(mask.row(y), not kind.is_product, x, mask.width)
    spec before = mask
    mask.flip_run(y, start, end)
    proof traced_one_more(flooding, before, runs, mask, Run { y, start, end }, Spot { x, y })
    runs.push(Run { y, start, end })
    x = rows.find(mask.row(y), kind.is_product, end, right)
  }
}

// Whether a run's region has to stay, however small it is.
inline fn must_stay(
  mask: Mask,
  kind: Kind,
  protected: Mask?,
  run: Run,
  task: ProofOnly<Task>,
) -> Bool {
  proved require kind.is_product == task.removes_specks, identical(protected, task.protected)
  proved require mask.width == task.picture.width, mask.height == task.picture.height
  claim result == saves_region(task, run)

  Run { y, start, end } = run
  touches_frame = y == 0 or y == mask.height - 1 or start == 0 or end == mask.width
  (touches_frame and not kind.may_touch_frame)
    or (protected is some(area) and rows.has_any(area.row(y), start, end))
}
