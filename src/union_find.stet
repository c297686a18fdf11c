// Measures every region of a mask at once. It works on runs of pixels, and joins each run to those
// that it touches in the row above, so its time goes by the length of the outline whatever the
// limit.

part of regions

fn flip_by_union_find(take mask: Mask, search: Search, spare: Mask?) -> Mask {
  small = if search.kind.is_product {
    small_regions(mask, search.kind, search.under, spare)
  } else {
    small_regions(mask.inverted(), search.kind, search.under, spare)
  }

  mask.changes_from(small)
}

// Returns the regions of set pixels that are smaller than `under` and aren't spared.
fn small_regions(mask: Mask, kind: Kind, under: Size, spare: Mask?) -> Mask {
  claim terminates

  var regions = join_runs(mask, kind, spare)
  regions.flatten()

  // The runs come in the same order as before, so they didn't have to be stored.
  var small = Mask.new(mask.width, mask.height), runs = List<Run>(), first_id = 0
  for y in 0..mask.height {
    rows.list_runs(mask.row(y), y, edit runs)
    for at, run in runs {
      if regions.weight_at(first_id + at) < under {
        small.fill(Rect { left: run.start, top: y, width: run.end - run.start, height: 1 })
      }
    }

    first_id += runs.size
  }

  small
}

fn join_runs(mask: Mask, kind: Kind, spare: Mask?) -> Regions {
  slack = Int(kind.joins_at_corners)
  var regions = Regions {}, above = List<Run>(), here = List<Run>()
  for y in 0..mask.height {
    rows.list_runs(mask.row(y), y, edit here)
    first_id_above = regions.links.size - above.size
    var first = 0  // The runs above that come before this one are too far left to touch.
    for run in here {
      Run { start, end, .. } = run
      weight = if is_spared(mask, kind, spare, y, start, end) { spared } else { end - start }
      var root = regions.add_run(weight)
      while first < above.size and above[first].end + slack <= start { first += 1 }
      for at in first..above.size {
        if above[at].start >= end + slack { break }
        root = regions.join(root, regions.root_of(first_id_above + at))
      }
    }

    swap(edit above, edit here)
  }

  regions
}

// A region's weight is its number of pixels, or this if it has to stay. No limit is above it.
const spared = 1 << 56

// A union-find forest, with one number for each run. That's the id of an earlier run in the same
// region, or for a region's first run, which is its root, minus the region's weight.
type Regions { links: List<Int> = [] }
  claim every id, link in @links { link < id }

// Adds a run as a region of its own, and returns its id.
fn Regions.add_run(edit self, weight: Side) -> Size {
  @links.push(-weight)
  @links.size - 1
}

fn Regions.weight_at(self, root: Size) -> Int { -@links[root] }

// This also halves the path that it follows, so that later searches are short.
fn Regions.root_of(edit self, id: Size) -> Size {
  var at = id
  while @links[at] >= 0 {
    decreases at

    parent = @links[at]
    grandparent = @links[parent]
    if grandparent < 0 { return parent }
    @links[at] = grandparent
    at = grandparent
  }

  at
}

// Makes one region of those with these two roots, and returns its root.
fn Regions.join(edit self, a: Size, b: Size) -> Size {
  require @links[a] < 0, @links[b] < 0

  if a == b { return a }
  (root, other) = (min(a, b), max(a, b))
  @links[root] = -min(@weight_at(a) + @weight_at(b), spared)
  @links[other] = root
  root
}

// Gives each run its region's weight. Links lead to earlier runs, so one pass is enough.
fn Regions.flatten(edit self) {
  for id in 0..@links.size {
    if @links[id] >= 0 { @links[id] = @links[@links[id]] }
  }
}
