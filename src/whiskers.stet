// Finds a mask's thin pixels, and trims its whiskers. The thin parts that are small enough to go
// are found as specks are, on every core. Then each that meets the body is flooded, and so are its
// roots if it's on the outline.
//
// whisker_rules.stet says what the result has to be.

part proofs/whiskers

import ./brush { Brush }
import ./brush_rules { closed, is_stamped }
import ./mask { Mask, Rect, duplicate, room_in }
import ./morphology
import ./picture { Picture, Spot, picture_of, shows }
import ./region_rules { Task, is_one_piece, meet, pieces_of }
import ./regions
import ./seeding { PieceFinder, are_seeds_in, is_seeded, meets_product, pixels_meeting }
import ./selection { Selection }
import ./whisker_rules { Trim, body_of, is_on_outline, roots_of, share_a_side, thin_of }

// The product that the brush doesn't fit into is a crack in the background. Closing cracks lays the
// brush turned half way around, so it's given one that's turned already.
pub fn thin_pixels(mask: Mask, brush: Brush) -> Mask {
  claim shows(result, thin_of(picture_of(mask), brush))

  (background, turned) = (duplicate(mask).inverted(), brush.reflected())
  proof body_is_left_open(picture_of(mask), brush, picture_of(background), turned)
  morphology.apply(background, :close_cracks, turned).intersection(mask)
}

// Removes each thin part that has fewer than `under` pixels, exactly one root and a pixel on the
// outline, unless one of its pixels is marked or is at the frame's edge.
pub fn trim(take mask: Mask, brush: Brush, under: Size, keep: Mask?, exclude: Mask?) -> Mask {
  claim shows(result, whisker_rules.trimmed(picture_of(old mask), brush, under, keep, exclude))

  spec trimming = Trim { picture: picture_of(mask), brush, under, keep, exclude }
  thin = thin_pixels(mask, brush)
  body = duplicate(mask).without(thin)
  proof {
    picture.is_picture_of(thin, trimming.thin())
    picture.is_picture_of(body, trimming.body())
  }

  protected = protected_pixels(mask, keep, exclude)
  spec specks = Task { picture: trimming.thin(), removes_specks: true, under, protected }

  // This settles the limit, the marks and the frame's edge, which leaves the roots and the outline.
  prove finds_candidates(specks, trimming)
  candidates = specks_in(thin, under, protected)

  // A part that has no root is never flooded. In sparse noise, that's nearly all of them.
  seeds = pixels_meeting(candidates, body)
  outline = outline_of(mask, under)
  whiskers = whiskers_from(seeds, thin, body, outline)
  prove every spot: Spot { whiskers.has(spot.x, spot.y) == trimming.removes(spot) } by {
    seeds_are_enough(specks, trimming, seeds, spot)
    outline_exposes(trimming, outline, spot)
  }

  mask.without(whiskers)
}

// The product pixels that share a side with background, other than a hole that's under the limit.
fn outline_of(mask: Mask, under: Size) -> Mask {
  claim result.has_size_of(mask)
  claim every spot: Spot {
    result.has(spot.x, spot.y)
      == (mask.has(spot.x, spot.y) and is_on_outline(picture_of(mask), under, spot))
  }

  (open, cross) = (regions.fill_holes(duplicate(mask), under, none).inverted(), Brush.diamond(1))
  proof cross_reaches_outline(picture_of(mask), under, picture_of(open), cross)
  morphology.apply(open, :grow, cross).intersection(mask)
}

// The pieces that are under the limit, and have none of the protected pixels.
fn specks_in(mask: Mask, under: Size, protected: Mask?) -> Mask {
  spec specks = Task { picture: picture_of(mask), removes_specks: true, under, protected }

  claim result.has_size_of(mask)
  claim every spot: Spot { result.has(spot.x, spot.y) == specks.flips(spot) }

  regions.remove_specks(duplicate(mask), under, protected).changes_from(mask)
}

// The pixels that protect their thin part: the marked ones, and the frame's outermost rows and
// columns.
fn protected_pixels(mask: Mask, keep: Mask?, exclude: Mask?) -> Mask {
  claim result.has_size_of(mask)
  claim every x in 0..mask.width {
    every y in 0..mask.height {
      result.has(x, y)
        == (x == 0
          or y == 0
          or x == mask.width - 1
          or y == mask.height - 1
          or (keep is some(kept) and kept.has(x, y))
          or (exclude is some(excluded) and excluded.has(x, y)))
    }
  }

  (width, height) = (mask.width, mask.height)
  var protected = Mask.new(width, height)
  protected.fill(Rect { left: 0, top: 0, width, height: 1 })
  protected.fill(Rect { left: 0, top: height - 1, width, height: 1 })
  protected.fill(Rect { left: 0, top: 0, width: 1, height })
  protected.fill(Rect { left: width - 1, top: 0, width: 1, height })
  if keep is some(area) { protected = protected.union(area) }
  if exclude is some(area) { protected = protected.union(area) }
  protected
}

// Returns the thin parts that have a seed, some of the outline, and exactly one root.
fn whiskers_from(seeds: Mask, thin: Mask, body: Mask, outline: Mask) -> Mask {
  proved require are_seeds_in(seeds, thin), body.has_size_of(thin), outline.has_size_of(thin)
  claim result.has_size_of(thin)
  claim every spot: Spot {
    result.has(spot.x, spot.y)
      == (is_seeded(seeds, picture_of(thin), spot)
        and is_exposed_with_one_root(thin, body, outline, spot))
  }

  claim terminates

  var finder = PieceFinder(seeds, thin), whiskers = Mask.new(thin.width, thin.height)
  var roots = Selection(thin.width, thin.height), scratch = Selection(thin.width, thin.height)
  while finder.select_next() is some(seed) {
    invariant every spot: Spot {
      whiskers.has(spot.x, spot.y)
        == (finder.found.has(spot.x, spot.y)
          and is_exposed_with_one_root(thin, body, outline, spot))
    }

    decreases room_in(finder.found)

    piece = finder.piece
    if hangs_off_outline(piece, body, outline, edit roots, edit scratch, proof_only(thin), seed) {
      piece.paint(edit whiskers)
    }
  }

  whiskers
}

// Whether a thin part has some of the outline, and exactly one root. Its roots are selected afresh,
// since a body pixel may meet several parts, and one part's roots mustn't be joined through
// another's.
fn hangs_off_outline(
  thin_part: Selection,
  body: Mask,
  outline: Mask,
  edit roots: Selection,
  edit scratch: Selection,
  thin: ProofOnly<Mask>,
  seed: ProofOnly<Spot>,
) -> Bool {
  spec pieces = pieces_of(picture_of(thin))

  proved require thin_part.mask.has_size_of(body), outline.has_size_of(body)
  proved require roots.mask.has_size_of(body), scratch.mask.has_size_of(body)
  proved require every spot: Spot { thin_part.has(spot) == pieces.joins(seed, spot) }
  claim roots.mask.has_size_of(body), scratch.mask.has_size_of(body)
  claim every spot: Spot {
    if thin_part.has(spot) {
      result == is_exposed_with_one_root(thin, body, outline, spot)
    }
  }

  proof any_pixel_is_seeded(thin_part, picture_of(thin), outline, seed)
  if not thin_part.has_any_of(outline) { return false }

  roots.select_touching(body, thin_part)
  proof selects_roots(roots, thin_part, picture_of(thin), body, seed)
  prove every spot: Spot {
    if pieces.joins(seed, spot) {
      has_one_root(picture_of(thin), picture_of(body), spot) == is_one_piece(picture_of(roots.mask))
    }
  } by {
    whisker_rules.same_roots(picture_of(thin), picture_of(body), seed, spot)
  }

  roots.is_one_piece(edit scratch)
}
