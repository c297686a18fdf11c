// Why whiskers.stet follows the rules.

part of whiskers

// A pixel is body just if closing the background's cracks leaves it out.
proof fn body_is_left_open(picture: Picture, brush: Brush, background: Picture, turned: Brush) {
  require background.width == picture.width, background.height == picture.height
  require every x in 0..picture.width {
    every y in 0..picture.height { background.has(x, y) != picture.has(x, y) }
  }

  require every at: Spot { turned.has(at.x, at.y) == brush.has(-at.x, -at.y) }
  claim every x: Int, y: Int {
    thin_of(picture, brush).has(x, y)
      == (picture.has(x, y) and closed(background, turned).has(x, y))
  }

  prove every center: Spot {
    is_stamped(background, turned, center.x, center.y)
      == brush_rules.touches(picture, brush, false, center.x, center.y)
  }

  prove every x in 0..picture.width {
    every y in 0..picture.height {
      body_of(picture, brush).has(x, y)
        == (picture.has(x, y) and not closed(background, turned).has(x, y))
    }
  }
}
