// Finds a mask's thin pixels, and trims its whiskers. The thin parts that are small enough to go
// are found as specks are, on every core. Then each that meets the body is flooded, and so are its
// roots.
//
// whisker_rules.stet says what the result has to be.

part proofs/whiskers

import ./brush { Brush }
import ./brush_rules { closed, is_stamped }
import ./mask { Mask, Place, Rect, duplicate }
import ./morphology
import ./picture { Picture, Spot, picture_of, shows }
import ./regions
import ./selection { Selection }
import ./whisker_rules { Trim, body_of, thin_of }

// The product that the brush doesn't fit into is a crack in the background. Closing cracks lays the
// brush turned half way around, so it's given one that's turned already.
pub fn thin_pixels(mask: Mask, brush: Brush) -> Mask {
  claim shows(result, thin_of(picture_of(mask), brush))

  (background, turned) = (duplicate(mask).inverted(), brush.reflected())
  proof body_is_left_open(picture_of(mask), brush, picture_of(background), turned)
  morphology.apply(background, :close_cracks, turned).intersection(mask)
}

// Removes each thin part that has fewer than `under` pixels and exactly one root, unless one of its
// pixels is marked or is at the frame's edge.
pub fn trim(take mask: Mask, brush: Brush, under: Size, keep: Mask?, exclude: Mask?) -> Mask {
  claim shows(result, whisker_rules.trimmed(picture_of(old mask), brush, under, keep, exclude))

  thin = thin_pixels(mask, brush)
  body = duplicate(mask).without(thin)
  spared = regions.remove_specks(duplicate(thin), under, saving_pixels(mask, keep, exclude))

  // A part that has no root is never flooded. In sparse noise, that's nearly all of them.
  near_body = morphology.apply(duplicate(body), :grow, Brush.square(1))
  seeds = near_body.intersection(thin).without(spared)
  mask.without(parts_with_one_root(seeds, thin, body))
}

// The pixels that save their thin part: the marked ones, and the frame's outermost rows and
// columns.
fn saving_pixels(mask: Mask, keep: Mask?, exclude: Mask?) -> Mask {
  (width, height) = (mask.width, mask.height)
  var saving = Mask.new(width, height)
  saving.fill(Rect { left: 0, top: 0, width, height: 1 })
  saving.fill(Rect { left: 0, top: height - 1, width, height: 1 })
  saving.fill(Rect { left: 0, top: 0, width: 1, height })
  saving.fill(Rect { left: width - 1, top: 0, width: 1, height })
  if keep is some(area) { saving = saving.union(area) }
  if exclude is some(area) { saving = saving.union(area) }
  saving
}

// Returns the thin parts that have a seed, and exactly one root.
fn parts_with_one_root(seeds: Mask, thin: Mask, body: Mask) -> Mask {
  var judge = Judge(thin)
  for y in 0..seeds.height {
    for column, word in seeds.row(y) {
      loop {
        waiting = word & ~judge.judged.word(Place { column, y })
        if waiting == 0 { break }
        judge.judge_part(thin, body, 64 * column + waiting.trailing_zeros(), y)
      }
    }
  }

  take judge.with_one_root
}

// The parts that have been judged so far, and the selections that each one reuses.
type Judge {
  judged: Mask,
  with_one_root: Mask,
  thin_part: Selection,
  roots: Selection,
  first_root: Selection,
}

fn Judge.new(thin: Mask) -> Judge {
  (blank, empty) = (Mask.new(thin.width, thin.height), Selection(thin.width, thin.height))
  Judge { judged: blank, with_one_root: blank, thin_part: empty, roots: empty, first_root: empty }
}

// Judges the thin part that has pixel (x, y). Its roots are selected afresh, since a body pixel may
// meet several parts, and one part's roots mustn't be joined through another's.
fn Judge.judge_part(edit self, thin: Mask, body: Mask, x: Size, y: Size) {
  @thin_part.select_piece(thin, x, y)
  @thin_part.paint(edit @judged)
  @roots.select_touching(body, @thin_part)
  if @roots.is_one_piece(edit @first_root) { @thin_part.paint(edit @with_one_root) }
}
