// A mask as plain pixels, for claims to speak of. Nothing here is compiled.

import ./mask { Mask }

// A pixel of an endless plane, so it may be beyond the frame.
pub spec data Spot { x: Int, y: Int }

pub spec type Picture { pub readonly width: Int, pub readonly height: Int, rows: List<List<Bool>> }
  claim @rows.size == max(@height, 0) and every row in @rows { row.size == max(@width, 0) }

pub spec fn Picture.is_in_frame(self, x: Int, y: Int) -> Bool {
  0 <= x < @width and 0 <= y < @height
}

// Whether a pixel is product. Those beyond the frame aren't.
pub spec fn Picture.has(self, x: Int, y: Int) -> Bool {
  @is_in_frame(x, y) and @rows.get(y) is some(row) and row.get(x) == true
}

pub spec fn drawn(width: Int, height: Int, is_product: fn(Int, Int) -> Bool) -> Picture {
  opaque

  claim result.width == width, result.height == height
  claim every x in 0..width {
    every y in 0..height { result.has(x, y) == is_product(x, y) }
  }

  Picture {
    width,
    height,
    rows: range_list(0, height).map(y => range_list(0, width).map(x => is_product(x, y))),
  }
}

// Whether a mask has just the picture's pixels.
pub spec fn shows(mask: Mask, picture: Picture) -> Bool {
  mask.width == picture.width
    and mask.height == picture.height
    and every x: Int, y: Int { mask.has(x, y) == picture.has(x, y) }
}

pub spec fn picture_of(mask: Mask) -> Picture {
  opaque

  claim shows(mask, result)

  drawn(mask.width, mask.height, (x, y) => mask.has(x, y))
}

pub proof fn same_pixels(a: Picture, b: Picture) {
  require a.width == b.width, a.height == b.height
  require every x in 0..a.width {
    every y in 0..a.height { a.has(x, y) == b.has(x, y) }
  }

  claim a == b
}

// A mask shows only one picture.
pub proof fn is_picture_of(mask: Mask, picture: Picture) {
  require shows(mask, picture)
  claim picture_of(mask) == picture
}
