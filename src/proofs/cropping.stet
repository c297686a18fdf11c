// Why a rectangular brush can be cropped to the offsets that fit in the frame.

part of morphology

spec fn is_cropped(picture: Picture, box: Rect, whole: Brush, cropped: Brush) -> Bool {
  box.has(0, 0)
    and (every at: Spot { whole.has(at.x, at.y) == box.has(at.x, at.y) })
    and every at: Spot {
      cropped.has(at.x, at.y)
        == (box.has(at.x, at.y) and at.x.abs() < picture.width and at.y.abs() < picture.height)
    }
}

proof fn cropping_changes_nothing(
  operation: Operation,
  picture: Picture,
  box: Rect,
  whole: Brush,
  cropped: Brush,
) {
  require is_cropped(picture, box, whole, cropped)
  claim operation.outcome(picture, cropped) == operation.outcome(picture, whole)

  // Growing and shrinking only ever use an offset between two pixels of the frame.
  prove grown(picture, cropped) == grown(picture, whole)
  prove shrunk(picture, cropped) == shrunk(picture, whole)

  prove every x in 0..picture.width {
    every y in 0..picture.height {
      closed(picture, cropped).has(x, y) == closed(picture, whole).has(x, y)
    }
  } by {
    cropped_closes_no_more(picture, box, whole, cropped, x, y)
    cropped_closes_no_less(picture, box, whole, cropped, x, y)
  }

  same_pixels(closed(picture, cropped), closed(picture, whole))
}

// Wherever the whole brush is laid over a pixel, the cropped one can be laid within it.
proof fn cropped_closes_no_more(
  picture: Picture,
  box: Rect,
  whole: Brush,
  cropped: Brush,
  x: Int,
  y: Int,
) {
  require is_cropped(picture, box, whole, cropped), picture.is_in_frame(x, y)
  claim every spot: Spot {
    if closed(picture, cropped).has(x, y) and whole.has(spot.x - x, spot.y - y) {
      is_stamped(picture, whole, spot.x, spot.y)
    }
  } by {
    spec nearer = Spot {
      x: x + max(min(spot.x - x, picture.width - 1), 1 - picture.width),
      y: y + max(min(spot.y - y, picture.height - 1), 1 - picture.height),
    }

    prove cropped.has(nearer.x - x, nearer.y - y)
    prove is_stamped(picture, cropped, nearer.x, nearer.y)
    prove every source: Spot {
      if picture.has(source.x, source.y) and cropped.has(nearer.x - source.x, nearer.y - source.y) {
        whole.has(spot.x - source.x, spot.y - source.y)
      }
    }
  }
}

// Wherever the cropped brush is laid over a pixel, the whole one can be laid so that the rest of it
// is beyond the frame.
proof fn cropped_closes_no_less(
  picture: Picture,
  box: Rect,
  whole: Brush,
  cropped: Brush,
  x: Int,
  y: Int,
) {
  require is_cropped(picture, box, whole, cropped), picture.is_in_frame(x, y)
  claim every spot: Spot {
    if closed(picture, whole).has(x, y) and cropped.has(spot.x - x, spot.y - y) {
      is_stamped(picture, cropped, spot.x, spot.y)
    }
  } by {
    spec farther = Spot {
      x: moved_outward(spot.x, box.left, box.left + box.width - 1, picture.width),
      y: moved_outward(spot.y, box.top, box.top + box.height - 1, picture.height),
    }

    prove whole.has(farther.x - x, farther.y - y)
    prove is_stamped(picture, whole, farther.x, farther.y)
    prove every source: Spot {
      if picture.has(source.x, source.y) and whole.has(farther.x - source.x, farther.y - source.y) {
        cropped.has(spot.x - source.x, spot.y - source.y)
      }
    }
  }
}

// Along one axis, where a brush with the offsets first..=last covers just what the cropped one does
// from `at`.
spec fn moved_outward(at: Int, first: Int, last: Int, side: Int) -> Int {
  if at <= min(last, side - 1) {
    at + min(first + side - 1, 0)
  } else {
    at + max(last - side + 1, 0)
  }
}
