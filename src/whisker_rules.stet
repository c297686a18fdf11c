// Says which pixels are thin and which of those are trimmed, pixel by pixel. The proofs show that
// whiskers.stet does just that. Nothing here is compiled.

part proofs/whisker_rules

import ./brush { Brush }
import ./brush_rules
import ./mask { Mask }
import ./picture { Picture, Spot, drawn }
import ./region_rules { Task, is_one_piece, meet, pieces_of, with_holes_filled }

// The product pixels that the brush can be laid over without covering background inside the frame.
// Its center may be anywhere, even beyond the frame.
pub spec fn body_of(picture: Picture, brush: Brush) -> Picture {
  drawn(
    picture.width,
    picture.height,
    (x, y) => picture.has(x, y) and any center: Spot {
      brush.has(x - center.x, y - center.y)
        and not brush_rules.touches(picture, brush, false, center.x, center.y)
    },
  )
}

// Every other product pixel.
pub spec fn thin_of(picture: Picture, brush: Brush) -> Picture {
  body = body_of(picture, brush)
  drawn(picture.width, picture.height, (x, y) => picture.has(x, y) and not body.has(x, y))
}

// The body pixels that meet a pixel's thin part. Each piece of this picture is one of its roots.
pub spec fn roots_of(thin: Picture, body: Picture, spot: Spot) -> Picture {
  drawn(
    body.width,
    body.height,
    (x, y) => body.has(x, y) and any near: Spot {
      pieces_of(thin).joins(spot, near) and meet(near, Spot { x, y })
    },
  )
}

// To trim a picture's whiskers.
pub spec data Trim { picture: Picture, brush: Brush, under: Int, keep: Mask?, exclude: Mask? }

pub spec fn Trim.thin(self) -> Picture { thin_of(@picture, @brush) }

pub spec fn Trim.body(self) -> Picture { body_of(@picture, @brush) }

// Its regions are the thin parts.
pub spec fn Trim.parts(self) -> Task {
  Task { picture: @thin(), removes_specks: true, under: @under, protected: none }
}

pub spec fn Trim.is_marked(self, spot: Spot) -> Bool {
  (@keep is some(kept) and kept.has(spot.x, spot.y))
    or (@exclude is some(excluded) and excluded.has(spot.x, spot.y))
}

// Whether a pixel is in the frame's outermost rows or columns.
pub spec fn Trim.is_at_edge(self, spot: Spot) -> Bool {
  spot.x == 0 or spot.y == 0 or spot.x == @picture.width - 1 or spot.y == @picture.height - 1
}

// Whether a pixel's thin part is under the limit, has exactly one root, and has no pixel that's
// marked or at the frame's edge.
pub spec fn Trim.is_hanging(self, spot: Spot) -> Bool {
  opaque

  claim if result {
    @thin().has(spot.x, spot.y) and is_one_piece(roots_of(@thin(), @body(), spot))
  }

  @thin().has(spot.x, spot.y)
    and @parts().is_small(spot)
    and is_one_piece(roots_of(@thin(), @body(), spot))
    and every other: Spot {
      if @parts().joins(spot, other) { not @is_marked(other) and not @is_at_edge(other) }
    }
}

pub spec fn share_a_side(a: Spot, b: Spot) -> Bool { (a.x - b.x).abs() + (a.y - b.y).abs() == 1 }

// Whether a pixel shares a side with background that's inside the frame, and isn't a small hole.
pub spec fn is_on_outline(picture: Picture, under: Int, spot: Spot) -> Bool {
  opaque

  any near: Spot {
    share_a_side(spot, near)
      and picture.is_in_frame(near.x, near.y)
      and not with_holes_filled(picture, under, none).has(near.x, near.y)
  }
}

// Whether some of a pixel's thin part is on the outline.
pub spec fn Trim.is_exposed(self, spot: Spot) -> Bool {
  opaque

  any other: Spot {
    pieces_of(@thin()).joins(spot, other) and is_on_outline(@picture, @under, other)
  }
}

pub spec fn Trim.removes(self, spot: Spot) -> Bool {
  opaque

  claim if result {
    @thin().has(spot.x, spot.y) and is_one_piece(roots_of(@thin(), @body(), spot))
  }

  @is_hanging(spot) and @is_exposed(spot)
}

pub spec fn Trim.outcome(self) -> Picture {
  drawn(
    @picture.width,
    @picture.height,
    (x, y) => @picture.has(x, y) and not @removes(Spot { x, y }),
  )
}

pub spec fn trimmed(
  picture: Picture,
  brush: Brush,
  under: Int,
  keep: Mask?,
  exclude: Mask?,
) -> Picture {
  Trim { picture, brush, under, keep, exclude }.outcome()
}
