// Finds a mask's thin pixels, and trims its whiskers. The thin parts that are small enough to go
// are found as specks are, on every core. Then each that meets the body is flooded, and so are its
// roots if it's on the outline.
//
// whisker_rules.stet says what the result has to be.

part proofs/whiskers

import ./brush { Brush }
import ./brush_rules { closed, is_stamped }
import ./mask { Mask, Place, Rect, duplicate, less_room, room_in }
import ./morphology
import ./picture { Picture, Spot, picture_of, shows }
import ./region_rules { Task, is_one_piece, meet, pieces_of }
import ./regions
import ./rows
import ./selection { Selection, is_seeded }
import ./whisker_rules { Trim, body_of, is_on_outline, roots_of, share_a_side, thin_of }

// The product that the brush doesn't fit into is a crack in the background. Closing cracks lays the
// brush turned half way around, so it's given one that's turned already.
pub fn thin_pixels(mask: Mask, brush: Brush) -> Mask {
  claim shows(result, thin_of(picture_of(mask), brush))

  (background, turned) = (duplicate(mask).inverted(), brush.reflected())
  proof body_is_left_open(picture_of(mask), brush, picture_of(background), turned)
  morphology.apply(background, :close_cracks, turned).intersection(mask)
}

// Removes each thin part that has fewer than `under` pixels, exactly one root and a pixel on the
// outline, unless one of its pixels is marked or is at the frame's edge.
pub fn trim(take mask: Mask, brush: Brush, under: Size, keep: Mask?, exclude: Mask?) -> Mask {
  claim shows(result, whisker_rules.trimmed(picture_of(old mask), brush, under, keep, exclude))

  spec trimming = Trim { picture: picture_of(mask), brush, under, keep, exclude }
  thin = thin_pixels(mask, brush)
  body = duplicate(mask).without(thin)
  proof {
    picture.is_picture_of(thin, trimming.thin())
    picture.is_picture_of(body, trimming.body())
  }

  saving = saving_pixels(mask, keep, exclude)
  spec specks = Task { picture: trimming.thin(), removes_specks: true, under, marks: saving }

  // This settles the limit, the marks and the frame's edge, which leaves the roots and the outline.
  prove finds_candidates(specks, trimming)
  candidates = specks_in(thin, under, saving)

  // A part that has no root is never flooded. In sparse noise, that's nearly all of them.
  seeds = pixels_meeting(candidates, body)
  outline = outline_of(mask, under)
  whiskers = whiskers_from(seeds, thin, body, outline)
  prove every spot: Spot { whiskers.has(spot.x, spot.y) == trimming.removes(spot) } by {
    seeds_are_enough(specks, trimming, seeds, spot)
    outline_exposes(trimming, outline, spot)
  }

  mask.without(whiskers)
}

// The product pixels that share a side with background, other than a hole that's under the limit.
fn outline_of(mask: Mask, under: Size) -> Mask {
  claim result.has_size_of(mask)
  claim every spot: Spot {
    result.has(spot.x, spot.y)
      == (mask.has(spot.x, spot.y) and is_on_outline(picture_of(mask), under, spot))
  }

  (open, cross) = (regions.fill_holes(duplicate(mask), under, none).inverted(), Brush.diamond(1))
  proof cross_reaches_outline(picture_of(mask), under, picture_of(open), cross)
  morphology.apply(open, :grow, cross).intersection(mask)
}

// The pieces that are under the limit, and have none of the saving pixels.
fn specks_in(mask: Mask, under: Size, saving: Mask?) -> Mask {
  spec specks = Task { picture: picture_of(mask), removes_specks: true, under, marks: saving }

  claim result.has_size_of(mask)
  claim every spot: Spot { result.has(spot.x, spot.y) == specks.flips(spot) }

  regions.remove_specks(duplicate(mask), under, saving).changes_from(mask)
}

// The mask's pixels that meet some of another's at a side or a corner.
pub fn pixels_meeting(mask: Mask, other: Mask) -> Mask {
  claim result.has_size_of(mask)
  claim every spot: Spot {
    result.has(spot.x, spot.y)
      == (mask.has(spot.x, spot.y) and meets_product(picture_of(other), spot))
  }

  square = Brush.square(1)
  proof square_reaches_neighbors(picture_of(other), square)
  morphology.apply(duplicate(other), :grow, square).intersection(mask)
}

// The pixels that save their thin part: the marked ones, and the frame's outermost rows and
// columns.
fn saving_pixels(mask: Mask, keep: Mask?, exclude: Mask?) -> Mask {
  claim result.has_size_of(mask)
  claim every x in 0..mask.width {
    every y in 0..mask.height {
      result.has(x, y)
        == (x == 0
          or y == 0
          or x == mask.width - 1
          or y == mask.height - 1
          or (keep is some(kept) and kept.has(x, y))
          or (exclude is some(excluded) and excluded.has(x, y)))
    }
  }

  (width, height) = (mask.width, mask.height)
  var saving = Mask.new(width, height)
  saving.fill(Rect { left: 0, top: 0, width, height: 1 })
  saving.fill(Rect { left: 0, top: height - 1, width, height: 1 })
  saving.fill(Rect { left: 0, top: 0, width: 1, height })
  saving.fill(Rect { left: width - 1, top: 0, width: 1, height })
  if keep is some(area) { saving = saving.union(area) }
  if exclude is some(area) { saving = saving.union(area) }
  saving
}

// Returns the thin parts that have a seed, some of the outline, and exactly one root.
fn whiskers_from(seeds: Mask, thin: Mask, body: Mask, outline: Mask) -> Mask {
  proved require seeds.has_size_of(thin), body.has_size_of(thin), outline.has_size_of(thin)
  proved require every spot: Spot {
    if seeds.has(spot.x, spot.y) { thin.has(spot.x, spot.y) }
  }

  claim result.has_size_of(thin)
  claim every spot: Spot {
    result.has(spot.x, spot.y)
      == (is_seeded(seeds, picture_of(thin), spot) and is_whisker(thin, body, outline, spot))
  }

  claim terminates

  var judge = Judge(thin)
  for y in 0..seeds.height {
    invariant judge.is_right(thin, body, outline) and judge.has_reached(seeds, thin, 0, y)

    for column, word in seeds.row(y) {
      invariant judge.is_right(thin, body, outline)
        and judge.has_reached(seeds, thin, 64 * column, y)

      loop {
        invariant judge.is_right(thin, body, outline)
          and judge.has_reached(seeds, thin, 64 * column, y)
        decreases room_in(judge.judged)

        waiting = word & ~judge.judged.word(Place { column, y })
        prove every x in 64 * column..64 * column + 64 {
          rows.is_set(waiting, x % 64) == (seeds.has(x, y) and not judge.judged.has(x, y))
        }

        if waiting == 0 { break }
        x = 64 * column + waiting.trailing_zeros()
        spec seed = Spot { x, y }
        prove seeds.has(seed.x, seed.y)
        spec before = judge.judged
        judge.judge_part(thin, body, outline, x, y)
        proof {
          region_rules.joins_itself(pieces_of(picture_of(thin)), seed)
          less_room(before, judge.judged, seed.x, seed.y)
        }
      }
    }
  }

  take judge.whiskers
}

// The parts that have been judged so far, and the selections that each one reuses.
type Judge {
  judged: Mask,
  whiskers: Mask,
  thin_part: Selection,
  roots: Selection,
  first_root: Selection,
}

fn Judge.new(thin: Mask) -> Judge {
  (blank, empty) = (Mask.new(thin.width, thin.height), Selection(thin.width, thin.height))
  Judge { judged: blank, whiskers: blank, thin_part: empty, roots: empty, first_root: empty }
}

// Judges the thin part that has pixel (x, y). Its roots are selected afresh, since a body pixel may
// meet several parts, and one part's roots mustn't be joined through another's.
fn Judge.judge_part(edit self, thin: Mask, body: Mask, outline: Mask, x: Size, y: Size) {
  spec pieces = pieces_of(picture_of(thin))
  spec seed = Spot { x, y }

  proved require @is_right(thin, body, outline), thin.has(x, y)
  claim @is_right(thin, body, outline)
  claim every spot: Spot {
    @judged.has(spot.x, spot.y) == ((old @judged).has(spot.x, spot.y) or pieces.joins(seed, spot))
  }

  @thin_part.select_piece(thin, x, y)
  @thin_part.paint(edit @judged)
  prove every a: Spot, b: Spot {
    if pieces.joins(seed, a) and pieces.joins(a, b) { pieces.joins(seed, b) }
  } by {
    region_rules.same_region(pieces, seed, a)
  }

  proof any_pixel_is_seeded(@thin_part, picture_of(thin), outline, seed)
  if not @thin_part.has_any_of(outline) { return }

  @roots.select_touching(body, @thin_part)
  proof selects_roots(@roots, @thin_part, picture_of(thin), body, seed)
  prove every spot: Spot {
    if pieces.joins(seed, spot) {
      has_one_root(picture_of(thin), picture_of(body), spot)
        == is_one_piece(picture_of(@roots.mask))
    }
  } by {
    whisker_rules.same_roots(picture_of(thin), picture_of(body), seed, spot)
  }

  if @roots.is_one_piece(edit @first_root) { @thin_part.paint(edit @whiskers) }
}
