// Finds small specks and holes. It works on runs of pixels, and joins each run to those that it
// touches in the row above, so its time goes by the length of the outline and not by the area.

import ./mask { Mask, Rect }
import ./rows

// Product that meets at a corner is joined, so background mustn't be. Otherwise a hole could escape
// through a slanting wall that's in one piece.
table Kind | joins_at_corners: Bool | may_touch_frame: Bool {
  speck    | true                   | true
  hole     | false                  | false
}

// Removes each piece that has fewer than `under` pixels, unless one of them is in `keep`.
pub fn remove_specks(take mask: Mask, under: Size, keep: Mask?) -> Mask {
  specks = small_regions(mask, :speck, under, keep)
  mask.without(specks)
}

// Fills each enclosed hole that has fewer than `under` pixels, unless one of them is in `exclude`.
pub fn fill_holes(take mask: Mask, under: Size, exclude: Mask?) -> Mask {
  background = mask.inverted()
  holes = small_regions(background, :hole, under, exclude)
  background.without(holes).inverted()
}

// Returns the regions of set pixels that are smaller than `under` and aren't spared.
fn small_regions(mask: Mask, kind: Kind, under: Size, spare: Mask?) -> Mask {
  var regions = join_runs(mask, kind, spare)
  regions.flatten()

  // The runs come in the same order as before, so they didn't have to be stored.
  var small = Mask.new(mask.width, mask.height), id = 0
  for y in 0..mask.height {
    rows.each_run(mask.row(y), (start, end) => {
      if regions.weight_at(id) < under {
        small.fill(Rect { left: start, top: y, width: end - start, height: 1 })
      }

      id += 1
    })
  }

  small
}

type Run { start: Size, end: Size, id: Size }

fn join_runs(mask: Mask, kind: Kind, spare: Mask?) -> Regions {
  slack = Int(kind.joins_at_corners)
  var regions = Regions {}, above = List<Run>(), here = List<Run>()
  for y in 0..mask.height {
    var first = 0  // The runs above that come before this one are too far left to touch.
    rows.each_run(mask.row(y), (start, end) => {
      touches_frame = y == 0 or y == mask.height - 1 or start == 0 or end == mask.width
      is_spared = (touches_frame and not kind.may_touch_frame)
        or (spare is some(marks) and rows.has_any(marks.row(y), start, end))

      id = regions.add_run(if is_spared { spared } else { end - start })
      here.push(Run { start, end, id })

      while first < above.size and above[first].end + slack <= start { first += 1 }
      var root = id
      for run in above[first..] {
        if run.start >= end + slack { break }
        root = regions.join(root, regions.root_of(run.id))
      }
    })

    swap(edit above, edit here)
    here.clear()
  }

  regions
}

// A region's weight is its number of pixels, or this if it has to stay. No limit is above it.
const spared = 1 << 56

// A union-find forest, with one number for each run. That's the id of an earlier run in the same
// region, or for a region's first run, which is its root, minus the region's weight.
type Regions { links: List<Int> = [] }

// Adds a run as a region of its own, and returns its id.
fn Regions.add_run(edit self, weight: Size) -> Size {
  @links.push(-weight)
  @links.size - 1
}

fn Regions.weight_at(self, root: Size) -> Int { -@links[root] }

// This also halves the path that it follows, so that later searches are short.
fn Regions.root_of(edit self, id: Size) -> Size {
  var at = id
  while @links[at] >= 0 {
    parent = @links[at]
    grandparent = @links[parent]
    if grandparent < 0 { return parent }
    @links[at] = grandparent
    at = grandparent
  }

  at
}

// Makes one region of those with these two roots, and returns its root.
fn Regions.join(edit self, a: Size, b: Size) -> Size {
  if a == b { return a }
  (root, other) = (min(a, b), max(a, b))
  @links[root] = -min(@weight_at(a) + @weight_at(b), spared)
  @links[other] = root
  root
}

// Gives each run its region's weight. Links lead to earlier runs, so one pass is enough.
fn Regions.flatten(edit self) {
  for id in 0..@links.size {
    if @links[id] >= 0 { @links[id] = @links[@links[id]] }
  }
}
