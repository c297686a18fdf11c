// Grows, shrinks and repairs one-bit product silhouettes, sixty-four pixels at a time.
//
// Callers can use what's `pub` here, and the `pub` methods of Mask (src/mask.stet and its parts)
// and of Brush (src/brush.stet).

pub module

import ./src/brush
import ./src/mask
import ./src/picture { picture_of }
import ./src/recipe { run_recipe }
import ./src/recipe_rules { fits, leaves_marked_pixels, pixel_by_pixel }
import ./src/whisker_rules
import ./src/whiskers

pub type Mask = mask.Mask
pub type Side = mask.Side
pub type Rect = mask.Rect
pub type BadPixels = mask.BadPixels
pub type Brush = brush.Brush
pub type EmptyBrush = brush.EmptyBrush

// One step of a recipe. Sizes are numbers of pixels.
pub type Step =
  | grow(Brush)                        // Stamps the brush on every product pixel.
  | shrink(Brush)                      // Leaves the pixels where the brush touches no background.
  | close_cracks(Brush)                // Fills the gaps that the brush doesn't fit into.
  | remove_specks(under: Size)         // Removes the pieces that are smaller than this.
  | fill_holes(under: Size)            // Fills the enclosed holes that are smaller than this.
  | trim_whiskers(Brush, under: Size)  // Removes small thin parts that hang off the outline.
  | within(Rect, Step)                 // Does another step, but changes only this rectangle.

// The areas that a retoucher has protected. No step changes a pixel that's in either one, and a
// thin part that has such a pixel isn't trimmed.
pub data Marks {
  keep: Mask? = none,     // A piece that has one of these pixels isn't removed as a speck.
  exclude: Mask? = none,  // A hole that has one of these pixels isn't filled.
}

pub data Cleaned {
  mask: Mask,
  bounds: Rect?,  // This is none if no product is left.
  changed: Mask,  // The pixels that differ from the rough mask's.
}

// Says which marks aren't the size of the rough mask.
pub type MisfitMarks = keep | exclude

MisfitMarks is Shown {
  fn text(self) -> Text { "the {@name} marks aren't the same size as the mask" }
}

// Does the steps of a recipe in order.
pub fn clean(take rough: Mask, recipe: [Step], marks: Marks = Marks {}) -> Cleaned
    fails MisfitMarks {
  claim succeeds == (fits(marks.keep, old rough) and fits(marks.exclude, old rough))
  claim if succeeds {
    picture_of(result.mask) == pixel_by_pixel(picture_of(old rough), recipe, marks)
  }

  claim if succeeds { leaves_marked_pixels(result.mask, old rough, marks) }
  claim if succeeds {
    result.mask.has_size_of(old rough) and result.changed.has_size_of(old rough)
  }

  claim if succeeds {
    every x: Int, y: Int {
      result.changed.get(x, y) == (result.mask.get(x, y) != (old rough).get(x, y))
    }
  }

  claim if succeeds { result.mask.has_bounds(result.bounds) }

  if marks.keep is some(area) and not area.has_size_of(rough) { fail :keep }
  if marks.exclude is some(area) and not area.has_size_of(rough) { fail :exclude }

  cleaned = run_recipe(rough, recipe, marks)

  // The changes take over the rough mask's memory.
  Cleaned { bounds: cleaned.bounds(), changed: rough.changes_from(cleaned), mask: cleaned }
}

// The product pixels that the brush can't be laid over without covering background inside the
// frame. `:trim_whiskers` removes no others.
pub fn thin_pixels(mask: Mask, brush: Brush) -> Mask {
  claim picture.shows(result, whisker_rules.thin_of(picture_of(mask), brush))

  whiskers.thin_pixels(mask, brush)
}
