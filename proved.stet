// Harm that must never happen, in a retoucher's terms. `clean` is proved to follow the rules in
// src/recipe_rules.stet and the files that it imports, so these are a check on the rules
// themselves.

import ./cutout { Marks, Step }
import ./src/brush { Brush, touches_something }
import ./src/brush_rules { closed, grown, is_stamped, shrunk }
import ./src/mask { Mask, Rect }
import ./src/picture { Picture, Spot, drawn, same_pixels }
import ./src/recipe_rules { area_of, outcome_of, pixel_by_pixel, trims, unconfined }
import ./src/rectangle_rules { ConfinedTrim, confined }
import ./src/region_rules {
  Task, has_no_repeats, keeps_pieces, pieces_of, with_holes_filled, without_specks,
}
import ./src/whisker_rules { Trim }

pub proof fn repairs_go_one_way(
  picture: Picture,
  under: Int,
  protected: Mask?,
  brush: Brush,
  x: Int,
  y: Int,
) {
  // Filling holes and closing cracks never take product away.
  claim if picture.has(x, y) { with_holes_filled(picture, under, protected).has(x, y) }
  claim if picture.has(x, y) { closed(picture, brush).has(x, y) }

  // Removing specks never adds any.
  claim if without_specks(picture, under, protected).has(x, y) { picture.has(x, y) }
}

// No step makes product out of nothing.
pub proof fn blank_stays_blank(
  picture: Picture,
  under: Int,
  protected: Mask?,
  brush: Brush,
  x: Int,
  y: Int,
) {
  require every spot: Spot { not picture.has(spot.x, spot.y) }
  claim not grown(picture, brush).has(x, y)
  claim not shrunk(picture, brush).has(x, y)
  claim not closed(picture, brush).has(x, y)
  claim not without_specks(picture, under, protected).has(x, y)
  claim not with_holes_filled(picture, under, protected).has(x, y)

  touches_something(brush, x, y)

  spec task = Task { picture, removes_specks: false, under, protected }
  spec here = Spot { x, y }
  region_rules.joins_itself(task, here)
  region_rules.joins_along(task, here, here, -1)
}

// Shrinking doesn't pull product off the frame, and with its center, a brush never adds any.
pub proof fn shrinking_is_gentle(picture: Picture, brush: Brush, x: Int, y: Int) {
  claim if every spot: Spot {
    picture.has(spot.x, spot.y) == picture.is_in_frame(spot.x, spot.y)
  } {
    shrunk(picture, brush).has(x, y) == picture.has(x, y)
  }

  claim if brush.has(0, 0) and shrunk(picture, brush).has(x, y) { picture.has(x, y) }
}

// Whether each of some pixels has one color, and is a step along a row or a column from an earlier
// one.
spec fn is_patch(picture: Picture, is_product: Bool, spots: [Spot]) -> Bool {
  spots.size > 0
    and (every spot in spots { picture.has(spot.x, spot.y) == is_product })
    and every j in 1..spots.size {
      any i in 0..j {
        (spots[i].x - spots[j].x).abs() + (spots[i].y - spots[j].y).abs() == 1
      }
    }
}

// Background is never filled if it leads out of the frame, has as many pixels as the limit, or has
// one that's marked exclude.
pub proof fn gaps_stay_open(picture: Picture, under: Int, exclude: Mask?, gap: [Spot]) {
  require is_patch(picture, false, gap)
  require (any spot in gap { not picture.is_in_frame(spot.x, spot.y) })
    or is_large_or_protected(gap, under, exclude)
  claim every spot in gap {
    not with_holes_filled(picture, under, exclude).has(spot.x, spot.y)
  }

  patch_stays(Task { picture, removes_specks: false, under, protected: exclude }, gap)
}

// Product is never removed if it has as many pixels as the limit, or has one that's marked keep.
pub proof fn pieces_stay(picture: Picture, under: Int, keep: Mask?, piece: [Spot]) {
  require is_patch(picture, true, piece), is_large_or_protected(piece, under, keep)
  claim every spot in piece { without_specks(picture, under, keep).has(spot.x, spot.y) }

  patch_stays(Task { picture, removes_specks: true, under, protected: keep }, piece)
}

spec fn is_large_or_protected(spots: [Spot], under: Int, protected: Mask?) -> Bool {
  (has_no_repeats(spots) and spots.size >= under)
    or (protected is some(area) and any spot in spots { area.has(spot.x, spot.y) })
}

proof fn patch_stays(task: Task, spots: [Spot]) {
  require is_patch(task.picture, task.removes_specks, spots)
  require (any spot in spots { not task.picture.is_in_frame(spot.x, spot.y) })
    or is_large_or_protected(spots, task.under, task.protected)
  claim every spot in spots { not task.flips(spot) }

  patch_is_joined(task, spots, spots.size)
  region_rules.counted(task, spots[0], spots)
  prove every spot in spots { task.flips(spot) == task.flips(spots[0]) } by {
    region_rules.joined_pixels_agree(task, spots[0], spot)
  }
}

proof fn patch_is_joined(task: Task, spots: [Spot], count: Int) {
  require is_patch(task.picture, task.removes_specks, spots), 1 <= count <= spots.size
  claim every j in 0..count { task.joins(spots[0], spots[j]) }

  region_rules.joins_itself(task, spots[0])
  if count > 1 {
    patch_is_joined(task, spots, count - 1)
    prove every i in 0..count - 1 {
      if task.touches(spots[i], spots[count - 1]) { task.joins(spots[0], spots[count - 1]) }
    } by {
      region_rules.joins_neighbor(task, spots[0], spots[i], spots[count - 1])
    }
  }
}

// A pixel of background that has product on all four sides is filled, so the rules do fill
// something.
pub proof fn pinholes_are_filled(picture: Picture, x: Int, y: Int) {
  require picture.has(x - 1, y), picture.has(x + 1, y), picture.has(x, y - 1), picture.has(x, y + 1)
  claim with_holes_filled(picture, 2, none).has(x, y)

  spec task = Task { picture, removes_specks: false, under: 2, protected: none }
  spec pinhole = Spot { x, y }
  if not picture.has(x, y) {
    region_rules.holds_regions(task, pinhole, spot => spot == pinhole)
    region_rules.counted(task, pinhole, [pinhole])
  }
}

// With a brush that's one row high, what a row becomes depends on no other row.
pub proof fn rows_dont_leak(a: Picture, b: Picture, brush: Brush, x: Int, y: Int) {
  require a.width == b.width,
    a.height == b.height,
    every u in 0..a.width { a.has(u, y) == b.has(u, y) }
  require every at: Spot {
    if brush.has(at.x, at.y) { at.y == 0 }
  }

  claim grown(a, brush).has(x, y) == grown(b, brush).has(x, y)
  claim shrunk(a, brush).has(x, y) == shrunk(b, brush).has(x, y)
  claim closed(a, brush).has(x, y) == closed(b, brush).has(x, y)

  prove every spot: Spot {
    if spot.y == y {
      is_stamped(a, brush, spot.x, spot.y) == is_stamped(b, brush, spot.x, spot.y)
    }
  }
}

// Trimming never adds a pixel, and never takes one that the brush fits over.
pub proof fn trimming_takes_only_thin_pixels(trim: Trim, center: Spot, x: Int, y: Int) {
  claim if trim.outcome().has(x, y) { trim.picture.has(x, y) }
  claim if trim.brush.has(x - center.x, y - center.y) and every spot: Spot {
    if trim.brush.has(spot.x - center.x, spot.y - center.y) { trim.picture.has(spot.x, spot.y) }
  } {
    trim.outcome().has(x, y)
  }
}

// Trimming never cuts a piece in two.
pub proof fn trimming_cuts_nothing(trim: Trim, a: Spot, b: Spot) {
  require pieces_of(trim.picture).joins(a, b)
  require trim.outcome().has(a.x, a.y), trim.outcome().has(b.x, b.y)
  claim pieces_of(trim.outcome()).joins(a, b)

  whisker_rules.stays_joined(trim, a, b)
}

// Trimming never removes a whole piece.
pub proof fn trimming_leaves_every_piece(trim: Trim, spot: Spot) {
  require trim.picture.has(spot.x, spot.y)
  claim any left: Spot {
    pieces_of(trim.picture).joins(spot, left) and trim.outcome().has(left.x, left.y)
  }

  region_rules.joins_itself(pieces_of(trim.picture), spot)
  if trim.removes(spot) { whisker_rules.leaves_its_root(trim, spot) }
}

// All of a thin part stays if some of its pixels are as many as the limit, or one of them is
// marked.
pub proof fn tassels_stay_whole(trim: Trim, spot: Spot, others: [Spot]) {
  require others.size > 0, every other in others { trim.parts().joins(spot, other) }
  require is_large_or_protected(others, trim.under, trim.keep)
    or is_large_or_protected(others, trim.under, trim.exclude)
  claim trim.outcome().has(spot.x, spot.y)

  region_rules.counted(trim.parts(), spot, others)
}

// All of a thin part stays if it has only product and small holes beside it. That's to say that
// filling holes under the same limit would leave it with product on every side.
pub proof fn meshes_stay_whole(trim: Trim, spot: Spot) {
  spec filled = with_holes_filled(trim.picture, trim.under, none)

  require trim.thin().has(spot.x, spot.y)
  require every other: Spot {
    if trim.parts().joins(spot, other) {
      filled.has(other.x - 1, other.y)
        and filled.has(other.x + 1, other.y)
        and filled.has(other.x, other.y - 1)
        and filled.has(other.x, other.y + 1)
    }
  }

  claim trim.outcome().has(spot.x, spot.y)

  region_rules.tasks_share_regions(trim.parts(), pieces_of(trim.thin()), spot)
  prove not trim.is_exposed(spot)  // This is the condition that such a part fails.
}

// Wherever a step with a rectangle comes in a recipe, it changes nothing outside that.
pub proof fn nothing_changes_outside(rough: Picture, recipe: [Step], marks: Marks, x: Int, y: Int) {
  require recipe.last() is some(:within(area, _)) and not area.has(x, y)
  claim pixel_by_pixel(rough, recipe, marks).has(x, y)
    == pixel_by_pixel(rough, recipe[..recipe.size - 1], marks).has(x, y)
}

// Trimming judges its whiskers by the overlap of its rectangles, and not by one after another. So
// `only_the_overlap_counts` is what says how a further rectangle bears on such a step.
spec fn is_confined_trimming(step: Step) -> Bool { trims(step) and step is :within(..) }

// Inside its rectangle, a step does what it would with none, unless that's trimming and would cut a
// piece in two.
pub proof fn inside_is_as_usual(
  picture: Picture,
  area: Rect,
  step: Step,
  marks: Marks,
  x: Int,
  y: Int,
) {
  spec usual = outcome_of(step, picture, marks)
  spec inside = drawn(picture.width, picture.height, (u, v) => area.has(u, v))

  require area.has(x, y), not is_confined_trimming(step)
  require not trims(step) or keeps_pieces(picture, confined(picture, usual, inside))

  claim outcome_of(:within(area, step), picture, marks).has(x, y) == usual.has(x, y)

  if trims(step) {
    spec trim = ConfinedTrim { before: picture, after: usual, area: inside }
    same_pixels(inside, area_of(:within(area, step), picture.width, picture.height))
    trimming_keeps_pieces(picture, step, marks)
    prove every spot: Spot { not rectangle_rules.is_loose(trim.stubs(), usual, spot) } by {
      rectangle_rules.nothing_is_loose(trim, spot)
    }
  }
}

// A rectangle never makes a step change a pixel that it wouldn't have. So a blank mask still stays
// blank, and a hole, a piece or a thin part that would stay whole still does.
pub proof fn rectangles_add_no_change(
  picture: Picture,
  area: Rect,
  step: Step,
  marks: Marks,
  x: Int,
  y: Int,
) {
  claim if unconfined(step, picture, marks).has(x, y) == picture.has(x, y) {
    outcome_of(:within(area, step), picture, marks).has(x, y) == picture.has(x, y)
  }

  claim if outcome_of(step, picture, marks).has(x, y) == picture.has(x, y)
      and not is_confined_trimming(step) {
    outcome_of(:within(area, step), picture, marks).has(x, y) == picture.has(x, y)
  }
}

// A step with two rectangles does just what it does with their overlap. That step may have more of
// its own, so this holds for any number of them.
pub proof fn only_the_overlap_counts(
  picture: Picture,
  outer: Rect,
  inner: Rect,
  overlap: Rect,
  step: Step,
  marks: Marks,
) {
  require every at: Spot {
    overlap.has(at.x, at.y) == (outer.has(at.x, at.y) and inner.has(at.x, at.y))
  }

  claim outcome_of(:within(outer, :within(inner, step)), picture, marks)
    == outcome_of(:within(overlap, step), picture, marks)

  spec both = area_of(:within(outer, :within(inner, step)), picture.width, picture.height)
  spec one = area_of(:within(overlap, step), picture.width, picture.height)
  prove every x in 0..picture.width {
    every y in 0..picture.height { both.has(x, y) == one.has(x, y) }
  } by {
    spec at = Spot { x, y }
    prove overlap.has(at.x, at.y) == (outer.has(at.x, at.y) and inner.has(at.x, at.y))
  }

  same_pixels(both, one)
}

// If they share no pixel, it changes nothing.
pub proof fn no_overlap_changes_nothing(
  picture: Picture,
  outer: Rect,
  inner: Rect,
  step: Step,
  marks: Marks,
) {
  require every at: Spot { not (outer.has(at.x, at.y) and inner.has(at.x, at.y)) }
  claim outcome_of(:within(outer, :within(inner, step)), picture, marks) == picture

  spec both = Step.within(outer, :within(inner, step))
  prove every at: Spot {
    not area_of(both, picture.width, picture.height).has(at.x, at.y)
  }
}

// With any rectangles, trimming never adds a pixel, cuts a piece in two or removes a whole piece.
pub proof fn trimming_keeps_pieces(picture: Picture, step: Step, marks: Marks) {
  require trims(step)
  claim keeps_pieces(picture, outcome_of(step, picture, marks))
  claim keeps_pieces(picture, unconfined(step, picture, marks))

  if step is :within(_, inner) {
    trimming_keeps_pieces(picture, inner, marks)
    rectangle_rules.still_keeps_pieces(ConfinedTrim {
      before: picture,
      after: unconfined(inner, picture, marks),
      area: area_of(step, picture.width, picture.height),
    })
  } else if step is :trim_whiskers(brush, under) {
    spec trim = Trim { picture, brush, under, keep: marks.keep, exclude: marks.exclude }
    prove every a: Spot, b: Spot {
      if pieces_of(picture).joins(a, b)
          and trim.outcome().has(a.x, a.y)
          and trim.outcome().has(b.x, b.y) {
        pieces_of(trim.outcome()).joins(a, b)
      }
    } by {
      trimming_cuts_nothing(trim, a, b)
    }

    prove every spot: Spot {
      if picture.has(spot.x, spot.y) {
        any left: Spot {
          pieces_of(picture).joins(spot, left) and trim.outcome().has(left.x, left.y)
        }
      }
    } by {
      trimming_leaves_every_piece(trim, spot)
    }
  }
}
