// The package's rules, done pixel by pixel, for tests to compare with. It's slow on purpose, and
// must never call the package's code.

pub data Grid { width: Int, height: Int, pixels: List<Bool> }

pub fn Grid.new(width: Int, height: Int, is_product: fn(Int, Int) -> Bool) -> Grid {
  Grid {
    width,
    height,
    pixels: List.filled_by(width * height, i => is_product(i % width, i / width)),
  }
}

pub fn Grid.is_in_frame(self, x: Int, y: Int) -> Bool { 0 <= x < @width and 0 <= y < @height }

pub fn Grid.get(self, x: Int, y: Int) -> Bool { @is_in_frame(x, y) and @pixels[y * @width + x] }

// Returns the left, top, width and height of the product.
pub fn Grid.bounds(self) -> (Int, Int, Int, Int)? {
  var left = @width, top = @height, right = -1, bottom = -1
  for y in 0..@height {
    for x in 0..@width {
      if @get(x, y) {
        (left, right) = (min(left, x), max(right, x))
        (top, bottom) = (min(top, y), max(bottom, y))
      }
    }
  }

  if right < 0 { none } else { (left, top, right - left + 1, bottom - top + 1) }
}

// A brush is a list of these.
pub data Offset { x: Int, y: Int }

// The offsets in a box that pass a test. The box's center is at (width / 2, height / 2).
pub fn offsets(width: Int, height: Int, is_in_brush: fn(Int, Int) -> Bool) -> List<Offset> {
  var found = List<Offset>()
  for y in -(height / 2)..height - height / 2 {
    for x in -(width / 2)..width - width / 2 {
      if is_in_brush(x, y) { found.push(Offset { x, y }) }
    }
  }

  found
}

pub fn disk(radius: Int) -> List<Offset> {
  offsets(2 * radius + 1, 2 * radius + 1, (x, y) => x * x + y * y <= radius * radius)
}

pub fn grow(grid: Grid, brush: [Offset]) -> Grid {
  Grid(grid.width, grid.height, (x, y) => is_grown(grid, brush, x, y))
}

pub fn shrink(grid: Grid, brush: [Offset]) -> Grid {
  Grid(grid.width, grid.height, (x, y) => {
    brush.all(
      offset => grid.get(x + offset.x, y + offset.y)
        or not grid.is_in_frame(x + offset.x, y + offset.y)
    )
  })
}

// Grows and then shrinks, as if there were no frame.
pub fn close_cracks(grid: Grid, brush: [Offset]) -> Grid {
  Grid(grid.width, grid.height, (x, y) => {
    brush.all(offset => is_grown(grid, brush, x + offset.x, y + offset.y))
  })
}

// Whether growing would reach a pixel, which may be beyond the frame.
fn is_grown(grid: Grid, brush: [Offset], x: Int, y: Int) -> Bool {
  brush.any(offset => grid.get(x - offset.x, y - offset.y))
}
