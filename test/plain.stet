// The package's rules, done pixel by pixel, for tests to compare with. It's slow on purpose, and
// must never call the package's code.

pub data Grid { width: Int, height: Int, pixels: List<Bool> }

pub fn Grid.new(width: Int, height: Int, is_product: fn(Int, Int) -> Bool) -> Grid {
  Grid {
    width,
    height,
    pixels: List.filled_by(width * height, i => is_product(i % width, i / width)),
  }
}

pub fn Grid.is_in_frame(self, x: Int, y: Int) -> Bool { 0 <= x < @width and 0 <= y < @height }

pub fn Grid.get(self, x: Int, y: Int) -> Bool { @is_in_frame(x, y) and @pixels[y * @width + x] }

// The smallest area that holds the product.
pub fn Grid.bounds(self) -> Area? {
  var left = @width, top = @height, right = -1, bottom = -1
  for y in 0..@height {
    for x in 0..@width {
      if @get(x, y) {
        (left, right) = (min(left, x), max(right, x))
        (top, bottom) = (min(top, y), max(bottom, y))
      }
    }
  }

  if right < 0 { return none }
  Area { left, top, width: right - left + 1, height: bottom - top + 1 }
}

// A brush is a list of these.
pub data Offset { x: Int, y: Int }

// The offsets in a box that pass a test. The box's center is at (width / 2, height / 2).
pub fn offsets(width: Int, height: Int, is_in_brush: fn(Int, Int) -> Bool) -> List<Offset> {
  var found = List<Offset>()
  for y in -(height / 2)..height - height / 2 {
    for x in -(width / 2)..width - width / 2 {
      if is_in_brush(x, y) { found.push(Offset { x, y }) }
    }
  }

  found
}

pub fn disk(radius: Int) -> List<Offset> {
  offsets(2 * radius + 1, 2 * radius + 1, (x, y) => x * x + y * y <= radius * radius)
}

pub fn grow(grid: Grid, brush: [Offset]) -> Grid {
  Grid(grid.width, grid.height, (x, y) => is_grown(grid, brush, x, y))
}

pub fn shrink(grid: Grid, brush: [Offset]) -> Grid {
  Grid(grid.width, grid.height, (x, y) => {
    if not brush.any(offset => grid.is_in_frame(x + offset.x, y + offset.y)) {
      return grid.get(x, y)
    }

    brush.all(
      offset => grid.get(x + offset.x, y + offset.y)
        or not grid.is_in_frame(x + offset.x, y + offset.y)
    )
  })
}

// Grows and then shrinks, as if there were no frame.
pub fn close_cracks(grid: Grid, brush: [Offset]) -> Grid {
  Grid(grid.width, grid.height, (x, y) => {
    brush.all(offset => is_grown(grid, brush, x + offset.x, y + offset.y))
  })
}

// Whether growing would reach a pixel, which may be beyond the frame.
fn is_grown(grid: Grid, brush: [Offset], x: Int, y: Int) -> Bool {
  brush.any(offset => grid.get(x - offset.x, y - offset.y))
}

pub fn remove_specks(grid: Grid, under: Int, keep: Grid) -> Grid {
  var cleaned = grid
  each_region(grid, true, offsets(3, 3, (_, _) => true), piece => {
    if piece.size < under and not piece.any(at => keep.pixels[at]) {
      for at in piece { cleaned.pixels[at] = false }
    }
  })

  cleaned
}

pub fn fill_holes(grid: Grid, under: Int, exclude: Grid) -> Grid {
  sides = offsets(3, 3, (x, y) => x.abs() + y.abs() == 1)
  var cleaned = grid
  each_region(grid, false, sides, hole => {
    is_enclosed = hole.all(at => {
      sides.all(side => grid.is_in_frame(at % grid.width + side.x, at / grid.width + side.y))
    })

    if is_enclosed and hole.size < under and not hole.any(at => exclude.pixels[at]) {
      for at in hole { cleaned.pixels[at] = true }
    }
  })

  cleaned
}

// Lays the brush everywhere that it reaches the frame, and returns the product that it never
// covers.
pub fn thin_pixels(grid: Grid, brush: [Offset]) -> Grid {
  reach_x = brush.map(offset => offset.x.abs()).max() else 0
  reach_y = brush.map(offset => offset.y.abs()).max() else 0
  var thin = grid
  for y in -reach_y..grid.height + reach_y {
    for x in -reach_x..grid.width + reach_x {
      if not fits(grid, brush, x, y) { continue }
      for offset in brush {
        (u, v) = (x + offset.x, y + offset.y)
        if grid.is_in_frame(u, v) { thin.pixels[v * grid.width + u] = false }
      }
    }
  }

  thin
}

// Whether the brush covers no background inside the frame when its center is on a pixel.
fn fits(grid: Grid, brush: [Offset], x: Int, y: Int) -> Bool {
  brush.all(
    offset => grid.get(x + offset.x, y + offset.y)
      or not grid.is_in_frame(x + offset.x, y + offset.y)
  )
}

pub fn trim_whiskers(grid: Grid, brush: [Offset], under: Int, keep: Grid, exclude: Grid) -> Grid {
  (thin, around) = (thin_pixels(grid, brush), offsets(3, 3, (_, _) => true))
  filled = fill_holes(grid, under, Grid(grid.width, grid.height, (_, _) => false))
  var cleaned = grid
  each_region(thin, true, around, thin_part => {
    is_spared = thin_part.any(at => {
      (x, y) = (at % grid.width, at / grid.width)
      keep.pixels[at]
        or exclude.pixels[at]
        or x == 0
        or y == 0
        or x == grid.width - 1
        or y == grid.height - 1
    })

    is_exposed = thin_part.any(at => {
      (x, y) = (at % grid.width, at / grid.width)
      [(x - 1, y), (x + 1, y), (x, y - 1), (x, y + 1)].any(((u, v)) => not filled.get(u, v))
    })

    if is_spared or not is_exposed { return }
    if thin_part.size < under and root_count(grid, thin, thin_part, around) == 1 {
      for at in thin_part { cleaned.pixels[at] = false }
    }
  })

  cleaned
}

fn root_count(grid: Grid, thin: Grid, thin_part: [Int], around: [Offset]) -> Int {
  var meeting = Set<(Int, Int)>()
  for at in thin_part {
    for offset in around {
      (x, y) = (at % grid.width + offset.x, at / grid.width + offset.y)
      if grid.get(x, y) and not thin.get(x, y) { meeting.add((x, y)) }
    }
  }

  var count = 0
  for first in meeting.keys() {
    if not meeting.has(first) { continue }
    count += 1
    var waiting: List<(Int, Int)> = [first]
    while waiting.pop() is some((x, y)) {
      if not meeting.has((x, y)) { continue }
      _ = meeting.swap_remove((x, y))
      for offset in around { waiting.push((x + offset.x, y + offset.y)) }
    }
  }

  count
}

pub data Area { left: Int, top: Int, width: Int, height: Int }

pub fn Area.has(self, x: Int, y: Int) -> Bool {
  x - @width < @left <= x and y - @height < @top <= y
}

// If the areas share no pixel, its width or its height is 0 or less.
fn Area.overlap(self, other: Area) -> Area {
  (left, right) = (max(@left, other.left), min(@left + @width, other.left + other.width))
  (top, bottom) = (max(@top, other.top), min(@top + @height, other.top + other.height))
  Area { left, top, width: right - left, height: bottom - top }
}

// `after` is what a step makes of `before` when it has no rectangle.
pub fn confine(before: Grid, after: Grid, area: Area) -> Grid {
  Grid(before.width, before.height, (x, y) => {
    if area.has(x, y) { after.get(x, y) } else { before.get(x, y) }
  })
}

// The same for trimming, and then it puts back each whisker that was cut into a piece of its own.
pub fn confine_trimming(before: Grid, after: Grid, area: Area) -> Grid {
  around = offsets(3, 3, (_, _) => true)
  confined = confine(before, after, area)
  var is_cut_off = List.filled(before.pixels.size, false)
  each_region(confined, true, around, piece => {
    if not piece.any(at => after.pixels[at]) {
      for at in piece { is_cut_off[at] = true }
    }
  })

  whiskers = Grid(before.width, before.height, (x, y) => before.get(x, y) != after.get(x, y))
  var mended = confined
  each_region(whiskers, true, around, whisker => {
    if whisker.any(at => is_cut_off[at]) {
      for at in whisker { mended.pixels[at] = true }
    }
  })

  mended
}

pub fn piece_count(grid: Grid) -> Int {
  var count = 0
  each_region(grid, true, offsets(3, 3, (_, _) => true), _ => { count += 1 })
  count
}

// Floods each region of one color, and calls visit with the positions of its pixels.
fn each_region(grid: Grid, color: Bool, neighbors: [Offset], visit: fn([Int])) {
  var is_waiting = grid.pixels.map(pixel => pixel == color)
  for first in 0..grid.pixels.size {
    if not is_waiting[first] { continue }
    is_waiting[first] = false
    var region: List<Int> = [first], done = 0
    while done < region.size {
      for offset in neighbors {
        (x, y) = (region[done] % grid.width + offset.x, region[done] / grid.width + offset.y)
        if grid.is_in_frame(x, y) and is_waiting[y * grid.width + x] {
          is_waiting[y * grid.width + x] = false
          region.push(y * grid.width + x)
        }
      }

      done += 1
    }

    visit(region)
  }
}

pub type Step =
  | grow(List<Offset>)
  | shrink(List<Offset>)
  | close_cracks(List<Offset>)
  | remove_specks(Int)
  | fill_holes(Int)
  | trim_whiskers(List<Offset>, Int)
  | within(Area, Step)

// What a step makes of a grid, before the marked pixels are put back. `area` is the overlap of the
// rectangles that are around it.
fn propose(grid: Grid, step: Step, keep: Grid, exclude: Grid, area: Area? = none) -> Grid {
  after = match step {
    :grow(brush) => grow(grid, brush)
    :shrink(brush) => shrink(grid, brush)
    :close_cracks(brush) => close_cracks(grid, brush)
    :remove_specks(under) => remove_specks(grid, under, keep)
    :fill_holes(under) => fill_holes(grid, under, exclude)
    :trim_whiskers(brush, under) => trim_whiskers(grid, brush, under, keep, exclude)
    :within(next, inner) => {
      overlap = if area is some(outer) { outer.overlap(next) } else { next }
      return propose(grid, inner, keep, exclude, overlap)
    }
  }

  inside = area else return after
  if step is :trim_whiskers(..) {
    confine_trimming(grid, after, inside)
  } else {
    confine(grid, after, inside)
  }
}

pub fn clean(rough: Grid, recipe: [Step], keep: Grid, exclude: Grid) -> Grid {
  var grid = rough
  for step in recipe {
    proposed = propose(grid, step, keep, exclude)
    for at, pixel in proposed.pixels {
      if not keep.pixels[at] and not exclude.pixels[at] { grid.pixels[at] = pixel }
    }
  }

  grid
}
