// Says what a step does when it's given a rectangle, pixel by pixel. The proofs show that
// rectangles.stet does just that. Nothing here is compiled.

part proofs/rectangle_rules

import ./picture { Picture, Spot, drawn }
import ./region_rules { keeps_pieces, meet, pieces_of }

// `after` is what the step makes of `before` when it has no rectangle, and `area` has the pixels
// that are in all of its rectangles.
pub spec fn confined(before: Picture, after: Picture, area: Picture) -> Picture {
  drawn(before.width, before.height, (x, y) => if area.has(x, y) {
    after.has(x, y)
  } else {
    before.has(x, y)
  })
}

// To confine trimming to an area. `after` is what trimming makes of `before` without it.
pub spec data ConfinedTrim { before: Picture, after: Picture, area: Picture }

// Each piece of this picture is one whisker.
pub spec fn ConfinedTrim.whiskers(self) -> Picture {
  drawn(@before.width, @before.height, (x, y) => @before.has(x, y) and not @after.has(x, y))
}

// The whiskers' pixels that are outside the area. Each piece of this picture is one stub.
pub spec fn ConfinedTrim.stubs(self) -> Picture {
  drawn(@before.width, @before.height, (x, y) => @whiskers().has(x, y) and not @area.has(x, y))
}

// Whether a pixel is in a stub that meets none of the trimmed picture.
pub spec fn is_loose(stubs: Picture, trimmed: Picture, spot: Spot) -> Bool {
  stubs.has(spot.x, spot.y) and not any near: Spot, foot: Spot {
    pieces_of(stubs).joins(near, spot) and meet(near, foot) and trimmed.has(foot.x, foot.y)
  }
}

// Whether a pixel is in a whisker that has a loose stub.
pub spec fn ConfinedTrim.spares(self, spot: Spot) -> Bool {
  any loose: Spot {
    is_loose(@stubs(), @after, loose) and pieces_of(@whiskers()).joins(loose, spot)
  }
}

// A whisker loses its pixels in the area, unless that would leave a stub loose.
pub spec fn ConfinedTrim.outcome(self) -> Picture {
  drawn(@before.width, @before.height, (x, y) => {
    @before.has(x, y) and (@after.has(x, y) or not @area.has(x, y) or @spares(Spot { x, y }))
  })
}
