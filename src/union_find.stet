// Measures every region of a mask at once. It works on runs of pixels, and joins each run to those
// that it touches in the row above, so its time goes by the length of the outline whatever the
// limit.

part of regions

fn flip_by_union_find(take mask: Mask, search: Search, spare: Mask?) -> Mask {
  small = if search.kind.is_product {
    small_regions(mask, search.kind, search.under, spare)
  } else {
    small_regions(mask.inverted(), search.kind, search.under, spare)
  }

  mask.changes_from(small)
}

// Returns the regions of set pixels that are smaller than `under` and aren't spared.
fn small_regions(mask: Mask, kind: Kind, under: Size, spare: Mask?) -> Mask {
  var regions = join_runs(mask, kind, spare)
  regions.flatten()

  // The runs come in the same order as before, so they didn't have to be stored.
  var small = Mask.new(mask.width, mask.height), id = 0
  for y in 0..mask.height {
    rows.each_run(mask.row(y), (start, end) => {
      if regions.weight_at(id) < under {
        small.fill(Rect { left: start, top: y, width: end - start, height: 1 })
      }

      id += 1
    })
  }

  small
}

type NumberedRun { start: Size, end: Size, id: Size }

fn join_runs(mask: Mask, kind: Kind, spare: Mask?) -> Regions {
  slack = Int(kind.joins_at_corners)
  var regions = Regions {}, above = List<NumberedRun>(), here = List<NumberedRun>()
  for y in 0..mask.height {
    var first = 0  // The runs above that come before this one are too far left to touch.
    rows.each_run(mask.row(y), (start, end) => {
      weight = if is_spared(mask, kind, spare, y, start, end) { spared } else { end - start }
      id = regions.add_run(weight)
      here.push(NumberedRun { start, end, id })

      while first < above.size and above[first].end + slack <= start { first += 1 }
      var root = id
      for run in above[first..] {
        if run.start >= end + slack { break }
        root = regions.join(root, regions.root_of(run.id))
      }
    })

    swap(edit above, edit here)
    here.clear()
  }

  regions
}

// A region's weight is its number of pixels, or this if it has to stay. No limit is above it.
const spared = 1 << 56

// A union-find forest, with one number for each run. That's the id of an earlier run in the same
// region, or for a region's first run, which is its root, minus the region's weight.
type Regions { links: List<Int> = [] }

// Adds a run as a region of its own, and returns its id.
fn Regions.add_run(edit self, weight: Size) -> Size {
  @links.push(-weight)
  @links.size - 1
}

fn Regions.weight_at(self, root: Size) -> Int { -@links[root] }

// This also halves the path that it follows, so that later searches are short.
fn Regions.root_of(edit self, id: Size) -> Size {
  var at = id
  while @links[at] >= 0 {
    parent = @links[at]
    grandparent = @links[parent]
    if grandparent < 0 { return parent }
    @links[at] = grandparent
    at = grandparent
  }

  at
}

// Makes one region of those with these two roots, and returns its root.
fn Regions.join(edit self, a: Size, b: Size) -> Size {
  if a == b { return a }
  (root, other) = (min(a, b), max(a, b))
  @links[root] = -min(@weight_at(a) + @weight_at(b), spared)
  @links[other] = root
  root
}

// Gives each run its region's weight. Links lead to earlier runs, so one pass is enough.
fn Regions.flatten(edit self) {
  for id in 0..@links.size {
    if @links[id] >= 0 { @links[id] = @links[@links[id]] }
  }
}
