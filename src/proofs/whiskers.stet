// Why whiskers.stet follows the rules.

part of whiskers

// A pixel is body just if closing the background's cracks leaves it out.
proof fn body_is_left_open(picture: Picture, brush: Brush, background: Picture, turned: Brush) {
  require background.width == picture.width, background.height == picture.height
  require every x in 0..picture.width {
    every y in 0..picture.height { background.has(x, y) != picture.has(x, y) }
  }

  require every at: Spot { turned.has(at.x, at.y) == brush.has(-at.x, -at.y) }
  claim every x: Int, y: Int {
    thin_of(picture, brush).has(x, y)
      == (picture.has(x, y) and closed(background, turned).has(x, y))
  }

  prove every center: Spot {
    is_stamped(background, turned, center.x, center.y)
      == brush_rules.touches(picture, brush, false, center.x, center.y)
  }
}

spec fn has_one_root(thin: Picture, body: Picture, spot: Spot) -> Bool {
  is_one_piece(roots_of(thin, body, spot))
}

spec fn is_exposed_with_one_root(thin: Mask, body: Mask, outline: Mask, spot: Spot) -> Bool {
  is_seeded(outline, picture_of(thin), spot)
    and has_one_root(picture_of(thin), picture_of(body), spot)
}

proof fn cross_reaches_outline(picture: Picture, under: Int, open: Picture, cross: Brush) {
  spec filled = region_rules.with_holes_filled(picture, under, none)

  require open.width == picture.width, open.height == picture.height
  require every x in 0..picture.width {
    every y in 0..picture.height { open.has(x, y) != filled.has(x, y) }
  }

  require every at: Spot { cross.has(at.x, at.y) == (at.x.abs() + at.y.abs() <= 1) }

  claim every spot: Spot {
    if picture.has(spot.x, spot.y) {
      is_stamped(open, cross, spot.x, spot.y) == is_on_outline(picture, under, spot)
    }
  } by {
    // This step saves a long search.
    prove every near: Spot {
      open.has(near.x, near.y)
          == (picture.is_in_frame(near.x, near.y) and not filled.has(near.x, near.y))
        and cross.has(spot.x - near.x, spot.y - near.y)
          == (near == spot or share_a_side(spot, near))
    }
  }
}

// What's selected around a thin part is its roots.
proof fn selects_roots(
  roots: Selection,
  thin_part: Selection,
  thin: Picture,
  body: Mask,
  seed: Spot,
) {
  require roots.mask.has_size_of(body)
  require every spot: Spot { thin_part.has(spot) == pieces_of(thin).joins(seed, spot) }
  require every spot: Spot {
    roots.has(spot)
      == (body.has(spot.x, spot.y) and any near: Spot { thin_part.has(near) and meet(near, spot) })
  }

  claim picture_of(roots.mask) == roots_of(thin, picture_of(body), seed)

  prove every x in 0..body.width {
    every y in 0..body.height {
      roots.has(Spot { x, y }) == roots_of(thin, picture_of(body), seed).has(x, y)
    }
  }
}

// Whether a task takes as specks the thin parts that are small, unmarked and off the frame's edge.
spec fn finds_candidates(specks: Task, trimming: Trim) -> Bool {
  specks.picture == trimming.thin()
    and specks.removes_specks
    and specks.under == trimming.under
    and every spot: Spot {
      if specks.picture.is_in_frame(spot.x, spot.y) {
        specks.is_protected(spot) == (trimming.is_marked(spot) or trimming.is_at_edge(spot))
      }
    }
}

proof fn candidate_with_one_root(specks: Task, trimming: Trim, spot: Spot) {
  require finds_candidates(specks, trimming)
  claim trimming.is_hanging(spot)
    == (specks.flips(spot) and has_one_root(trimming.thin(), trimming.body(), spot))

  region_rules.tasks_share_regions(specks, trimming.parts(), spot)
}

// A part that has a root has a pixel next to the body, so it's enough to flood from those.
proof fn seeds_are_enough(specks: Task, trimming: Trim, seeds: Mask, spot: Spot) {
  spec thin = trimming.thin()
  spec body = trimming.body()

  require finds_candidates(specks, trimming)
  require every seed: Spot {
    seeds.has(seed.x, seed.y) == (specks.flips(seed) and meets_product(body, seed))
  }

  claim trimming.is_hanging(spot)
    == (is_seeded(seeds, thin, spot) and has_one_root(thin, body, spot))

  candidate_with_one_root(specks, trimming, spot)
  prove every other: Spot {
    if pieces_of(thin).joins(spot, other) or pieces_of(thin).joins(other, spot) {
      pieces_of(thin).joins(spot, other)
        and pieces_of(thin).joins(other, spot)
        and specks.flips(other) == specks.flips(spot)
    }
  } by {
    region_rules.joined_pixels_agree(pieces_of(thin), spot, other)
    region_rules.joined_pixels_agree(pieces_of(thin), other, spot)
    region_rules.tasks_share_regions(specks, pieces_of(thin), spot)
    region_rules.joined_pixels_agree(specks, spot, other)
  }

  prove every root: Spot {
    if specks.flips(spot) and roots_of(thin, body, spot).has(root.x, root.y) {
      is_seeded(seeds, thin, spot)
    }
  }

  prove if has_one_root(thin, body, spot) {
    any root: Spot { roots_of(thin, body, spot).has(root.x, root.y) }
  } by {
    unfold is_one_piece(roots_of(thin, body, spot))
  }
}

proof fn outline_exposes(trimming: Trim, outline: Mask, spot: Spot) {
  spec parts = pieces_of(trimming.thin())

  require every seed: Spot {
    outline.has(seed.x, seed.y)
      == (trimming.picture.has(seed.x, seed.y)
        and is_on_outline(trimming.picture, trimming.under, seed))
  }

  claim trimming.is_exposed(spot) == is_seeded(outline, trimming.thin(), spot)

  prove every other: Spot { parts.joins(spot, other) == parts.joins(other, spot) } by {
    region_rules.joined_pixels_agree(parts, spot, other)
  }
}

// Whether a part has some of the outline doesn't depend on which of its pixels stands for it.
proof fn any_pixel_is_seeded(thin_part: Selection, thin: Picture, outline: Mask, seed: Spot) {
  spec parts = pieces_of(thin)

  require every spot: Spot { thin_part.has(spot) == parts.joins(seed, spot) }

  claim every spot: Spot {
    if parts.joins(seed, spot) {
      is_seeded(outline, thin, spot)
        == any other: Spot { thin_part.has(other) and outline.has(other.x, other.y) }
    }
  } by {
    prove every other: Spot { thin_part.has(other) == parts.joins(other, spot) } by {
      region_rules.joined_pixels_agree(parts, seed, spot)
      region_rules.joined_pixels_agree(parts, other, spot)
    }
  }
}
