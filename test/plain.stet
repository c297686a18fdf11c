// The package's rules, done pixel by pixel, for tests to compare with. It's slow on purpose, and
// must never call the package's code.

pub data Grid { width: Int, height: Int, pixels: List<Bool> }

pub fn Grid.new(width: Int, height: Int, is_product: fn(Int, Int) -> Bool) -> Grid {
  Grid {
    width,
    height,
    pixels: List.filled_by(width * height, i => is_product(i % width, i / width)),
  }
}

pub fn Grid.is_in_frame(self, x: Int, y: Int) -> Bool { 0 <= x < @width and 0 <= y < @height }

pub fn Grid.get(self, x: Int, y: Int) -> Bool { @is_in_frame(x, y) and @pixels[y * @width + x] }

// Returns the left, top, width and height of the product.
pub fn Grid.bounds(self) -> (Int, Int, Int, Int)? {
  var left = @width, top = @height, right = -1, bottom = -1
  for y in 0..@height {
    for x in 0..@width {
      if @get(x, y) {
        (left, right) = (min(left, x), max(right, x))
        (top, bottom) = (min(top, y), max(bottom, y))
      }
    }
  }

  if right < 0 { none } else { (left, top, right - left + 1, bottom - top + 1) }
}
