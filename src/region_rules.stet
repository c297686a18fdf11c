// Says which specks are removed and which holes are filled, pixel by pixel. The proofs show that
// regions.stet does just that. Nothing here is compiled.

part proofs/region_rules

import ./mask { Mask }
import ./picture { Picture, Spot }

// To remove specks from a picture, or to fill its holes. A region that has a pixel of `protected`
// stays as it is.
pub spec data Task { picture: Picture, removes_specks: Bool, under: Int, protected: Mask? }

// Whether a pixel has the color of the regions that are sought.
pub spec fn Task.is_open(self, spot: Spot) -> Bool {
  @picture.has(spot.x, spot.y) == @removes_specks
}

// Product that meets at a corner is joined, and background isn't.
pub spec fn Task.touches(self, a: Spot, b: Spot) -> Bool {
  -1 <= a.x - b.x <= 1 and -1 <= a.y - b.y <= 1 and (@removes_specks or a.x == b.x or a.y == b.y)
}

pub spec data Walk { spots: List<Spot> }

pub spec fn Task.leads(self, walk: [Spot], from: Spot, to: Spot) -> Bool {
  walk.size > 0
    and walk[0] == from
    and walk[walk.size - 1] == to
    and (every spot in walk { @is_open(spot) })
    and every i in 1..walk.size { @touches(walk[i - 1], walk[i]) }
}

// Whether two pixels are in one region. Background goes on beyond the frame.
pub spec fn Task.joins(self, a: Spot, b: Spot) -> Bool {
  opaque

  claim if result { @is_open(a) and @is_open(b) }

  any walk: Walk { @leads(walk.spots, a, b) }
}

// Whether a list of fewer than `under` pixels has all of a pixel's region.
pub spec fn Task.is_small(self, spot: Spot) -> Bool {
  opaque
  any list: Walk {
    list.spots.size < @under and every other: Spot {
      if @joins(spot, other) { list.spots.has(other) }
    }
  }
}

pub spec fn Task.is_protected(self, spot: Spot) -> Bool {
  @protected is some(area) and area.has(spot.x, spot.y)
}

// A pixel is flipped if its region is under the limit, is enclosed, and has no protected pixel.
pub spec fn Task.flips(self, spot: Spot) -> Bool {
  opaque

  claim if result { @is_open(spot) }

  @is_open(spot) and @is_small(spot) and every other: Spot {
    if @joins(spot, other) {
      @picture.is_in_frame(other.x, other.y) and not @is_protected(other)
    }
  }
}

pub spec fn Task.outcome(self) -> Picture {
  picture.drawn(
    @picture.width,
    @picture.height,
    (x, y) => @picture.has(x, y) != @flips(Spot { x, y }),
  )
}

// Whether two pixels meet at a side or a corner, or are the same.
pub spec fn meet(a: Spot, b: Spot) -> Bool { -1 <= a.x - b.x <= 1 and -1 <= a.y - b.y <= 1 }

// A task that's only for asking which product is joined.
pub spec fn pieces_of(picture: Picture) -> Task {
  Task { picture, removes_specks: true, under: 0, protected: none }
}

pub spec fn is_one_piece(picture: Picture) -> Bool {
  opaque

  any first: Spot {
    picture.has(first.x, first.y) and every spot: Spot {
      if picture.has(spot.x, spot.y) { pieces_of(picture).joins(first, spot) }
    }
  }
}

// Whether `after` adds no pixel, cuts no piece in two and leaves some of every piece.
pub spec fn keeps_pieces(before: Picture, after: Picture) -> Bool {
  (every spot: Spot {
    if after.has(spot.x, spot.y) { before.has(spot.x, spot.y) }
  })
    and (every a: Spot, b: Spot {
      if pieces_of(before).joins(a, b) and after.has(a.x, a.y) and after.has(b.x, b.y) {
        pieces_of(after).joins(a, b)
      }
    })
    and every spot: Spot {
      if before.has(spot.x, spot.y) {
        any left: Spot {
          pieces_of(before).joins(spot, left) and after.has(left.x, left.y)
        }
      }
    }
}

pub spec fn without_specks(picture: Picture, under: Int, keep: Mask?) -> Picture {
  Task { picture, removes_specks: true, under, protected: keep }.outcome()
}

pub spec fn with_holes_filled(picture: Picture, under: Int, exclude: Mask?) -> Picture {
  Task { picture, removes_specks: false, under, protected: exclude }.outcome()
}
