# cutout

This Stet package cleans up the rough masks that are used to cut a product out of a photo. It removes specks, fills holes, closes cracks, trims lint, and grows or shrinks the shape. It works on sixty-four pixels at a time, so most steps take a few milliseconds on a photo of fifty megapixels.

A **mask** is a picture with one bit for each pixel, which says whether that pixel is **product** or **background**. Its edge is the **frame**. A **recipe** is a list of steps to do to a mask, in order. **Marks** are optional masks that show which pixels a recipe mustn't change.

## Cleaning a mask

Add the package to your program with `stet add PATH/TO/THIS/FOLDER shop/cutout`. Then load a mask, and give it to `cutout.clean` with a recipe.

This program draws its mask as text, with `#` for product and `.` for background. It removes the speck at the top left, fills the hole and closes the crack. The speck at the top right stays, since it's marked keep.

```stet
import shop/cutout { Brush, Marks, Mask }

fn main() {
  rough = Mask.from_text("""
    #.........#
    ..###.###..
    ..###.#.#..
    ..###.###..
    """)

  var keep = Mask.new(rough.width, rough.height)
  keep.set(10, 0, true)

  cleaned = cutout.clean(
    rough,
    [:remove_specks(under: 4), :fill_holes(under: 4), :close_cracks(Brush.rectangle(2, 1))],
    Marks { keep },
  )

  Console.print("{cleaned.mask}\n{cleaned.changed.count()} pixels changed")
}
```
```text
..........#
..#######..
..#######..
..#######..
5 pixels changed
```

The result of `clean(rough, recipe, marks)` has three fields. `mask` is the cleaned mask, and `changed` is a mask of the pixels that differ from the rough one. `bounds` is the smallest rectangle that holds the product, or none if no product is left.

demo/main.stet is a longer example. Build it with `stet build demo/main.stet -o tmp/demo`, and run tmp/demo.

## Loading and saving masks

A real mask usually comes from `Mask.from_gray` or `Mask.from_bits`, and goes back out by `to_gray` or `to_bits`. The package doesn't read or write image files. x counts from 0 at the left, and y from 0 at the top.

| To | Call |
|-|-|
| Make a blank one | `Mask.new(width, height)` |
| Convert a byte for each pixel, such as an alpha channel | `Mask.from_gray(width, height, bytes, threshold: 128)`, `to_gray()` |
| Convert a bit for each pixel, packed as in PBM or a one-bit PNG | `Mask.from_bits(width, height, bytes)`, `to_bits()` |
| Convert a drawing of `#` and `.` | `Mask.from_text(drawing)`, `text()` |
| Read and paint | `get(x, y)`, `set(x, y, is_product)`, `fill(Rect { left, top, width, height })` |
| Measure | `width`, `height`, `count()`, `bounds()` |
| Combine | `inverted()`, `union(b)`, `intersection(b)`, `without(b)`, `changes_from(b)`, `patched(source, area)` |

The readers fail on pixels that don't make a picture. Painting outside the frame, or combining masks of different sizes, is a caller's mistake and panics.

## Steps

A **brush** is the shape that some steps work with. It's `Brush.disk(radius)`, `Brush.square(radius)`, `Brush.diamond(radius)`, `Brush.rectangle(width, height)`, or any shape that you draw, by `Brush.from_mask(shape)`.

| Step | What it does |
|-|-|
| `:grow(brush)` | Stamps the brush on every product pixel. |
| `:shrink(brush)` | Leaves the pixels where the brush touches no background inside the frame. Where all of the brush is beyond the frame, the pixel stays as it was. |
| `:close_cracks(brush)` | Grows and then shrinks, as if there were no frame. That fills the gaps that are too narrow for the brush. |
| `:remove_specks(under: n)` | Removes each piece of fewer than n pixels. Pixels that meet at a corner are one piece. |
| `:fill_holes(under: n)` | Fills each hole of fewer than n pixels. A hole is background that's joined along rows and columns, and doesn't reach the frame. |
| `:trim_whiskers(brush, under: n)` | Removes each part of fewer than n pixels that's too thin for the brush and hangs off the outline by one root. See Whiskers, below. |
| `:within(rect, step)` | Does any step, but changes only the pixels in a rectangle. See Rectangles, below. |

A step's size limit binds only that step. Growing or closing cracks may cover a hole of any size that's narrow enough, and shrinking may wear away any piece.

## Marks

`Marks { keep, exclude }` has two optional masks, and `clean` fails if one isn't the rough mask's size. No step changes a pixel that's in either.

A **dab**, which is as little as one marked pixel, can save a whole detail. A piece with a kept pixel isn't a speck, a hole with an excluded pixel isn't filled, and a thin part with either isn't trimmed. A dab of the other kind saves only its own pixels from the speck or the hole step.

**Growing, shrinking and closing cracks spare only the marked pixels themselves.** To save a detail from those, mark all of it.

**Marks protect pixels and don't paint them.** Product that's marked exclude stays product, so it counts in the bounds, and `:grow` spreads from it. To force marked pixels on and off, start from `rough.union(keep).without(exclude)`.

## Whiskers

Trimming takes lint and loose threads off the outline, and leaves straps, links, handles and fine mesh inside the product.

A product pixel is **body** if the brush can be laid over it without covering background inside the frame. The brush is laid as it's drawn, may hang beyond the frame, and its center makes no difference. Every other product pixel is **thin**, and those that meet at a side or a corner are one **thin part**. The body pixels that meet a part are its **roots**, one for each group of them that's joined among themselves. So a thread has one root, a link has two, and a loose hair has none.

A thin part is **exposed** if one of its pixels shares a side with background that isn't a small hole. A hole is as `:fill_holes` has it, and it's small if it has fewer pixels than the trimming step's limit. It's measured whole, whatever the marks or rectangles. So the product among pinholes, or in a fine mesh, isn't exposed.

With no rectangle, a thin part is removed, whole, exactly when it's under the limit, has one root, is exposed, has no marked pixel, and has none in the frame's outermost rows or columns. Each is judged once, on the mask as it is when the step begins. With `:trim_whiskers(Brush.square(1), under: 100)`, only the thread on the right goes:

```text
..............      ..............
.###...###....      .###...###....
.###########..      .#########....
.###...###....      .###...###....
..............      ..............
..####........      ..####........
..............      ..............
```

**A round brush takes a box's sharp corners for whiskers,** since it doesn't fit into them. Dab each corner to save it, or use a square brush if the box is upright.

The rule has three other limits:

- **Lint in a handle's opening stays if your limit is larger than the opening,** since that's then a small hole. To trim it, use a limit that's no larger than the opening.
- **A mesh that reaches the outline may still go,** since it's exposed there. Dab it to save it.
- **Lint on a thin strap stays with the strap,** since they're one thin part.

`thin_pixels(mask, brush)` returns the thin pixels as a mask of the same size, whatever their parts' sizes, roots or marks. Use it on the rough mask to see where to dab, and on the cleaned one to see what trimming left behind.

## Rectangles

To do a step in just one place, wrap it in `:within`. This closes the crack in a bag's side, and leaves its mesh panel open:

```stet
import shop/cutout { Brush, Mask, Rect }

fn main() {
  bag = Mask.from_text("""
    ###.##########
    ###.###.#.#.##
    ###.##########
    ###.###.#.#.##
    ##############
    """)

  side = Rect { left: 0, top: 0, width: 6, height: 1000 }
  cleaned = cutout.clean(bag, [:within(side, :close_cracks(Brush.square(1)))])
  Console.print("{cleaned.mask}")
}
```
```text
##############
#######.#.#.##
##############
#######.#.#.##
##############
```

Each step of a recipe may have its own rectangle, or none. Inside it, each pixel comes out as the step would make it with no rectangle. Outside it, each stays as it was when the step began. The bounds and the changed pixels are still those of the whole mask.

The step still sees the whole mask. A brush reaches across the rectangle's edge, pieces, holes and thin parts are measured whole, and marks count wherever they lie. So a speck that the edge crosses loses just its pixels inside.

A rectangle has at least one pixel, and may hang beyond the frame on any side. The part beyond is ignored. A step that's wrapped in several rectangles does just what it would in their overlap, whatever their order. If they share no pixel, it changes nothing.

**Trimming never cuts a whisker's tip loose.** A whisker that the edge crosses loses its pixels inside only if the rest of it still hangs on. Otherwise it stays whole. So a rectangle over a thread's tip shortens it, and one over just its base or its middle leaves it alone. To remove all of a whisker, cover all of it.

## Speed and memory

These times are for a mask of fifty megapixels, on four cores at 2.1 GHz with AVX-512. bench/main.stet measures these and more.

| Work | Time |
|-|-:|
| Grow, shrink or close cracks with a disk of radius 10 | 2 ms |
| Remove specks, or fill holes | 2 ms |
| Remove specks, close cracks and fill holes, with marks | 3 ms |
| Trim 5,000 whiskers off a ragged outline | 40 ms |
| Remove specks from pure noise, or fill a checkerboard's holes | 30 to 100 ms |
| Trim pure noise | 0.1 to 1.3 s |

A studio's batch of 100 such masks takes about 0.6 s, or 0.9 s with AVX2, from reading gray through five steps to writing bits. bench/batch.stet measures it.

A mask of that size takes 6 MB. `clean` holds two, or about ten while it trims. It takes over the rough mask's memory, so that's copied for you if you use it afterward. Sparse marks are small, since a band of 256 rows that was never painted takes nothing.

Some inputs cost much more:

- **A huge disk, diamond or drawn brush can use up your memory,** so check a radius that someone typed. Even on a tiny mask, closing cracks, trimming or finding thin pixels takes 100 MB at a radius of 10,000. That goes by the radius squared, so 100,000 needs about 10 GB.
- **A huge square or rectangle costs about as much as one that just reaches across the mask** from any pixel. Closing cracks with one takes under a millisecond on a tiny mask, and 0.3 s and 150 MB at fifty megapixels.
- **A speckled brush's time goes by its number of runs,** which are the unbroken stretches of pixels in its rows. Closing cracks at fifty megapixels took 0.8 s with one of 200 by 200, and 20 s with one of 1000 by 1000.
- **Large or lopsided brushes are slower.** The fastest are convex and symmetric both ways, such as disks, diamonds and squares, and reach at most 128 pixels from their center, or 64 to close cracks, trim or find thin pixels. Any other works on a few new masks, of up to the mask's size plus the brush's, and its time goes by that size. Growing by a disk of radius 200 takes 70 ms.
- **A very large limit or a very fine pattern makes specks and holes slower to measure.** At worst, that takes a second or two, a few more masks and another 200 MB. Trimming has the same worst case.
- **Trimming counts roots on one core,** in a time that goes by the total size of the thin parts that could go. The slowest patterns that were found fill the frame with those, and take up to 4 s and 240 MB.
- **A rectangle doesn't make a step faster, however small it is.** The step is done on a copy of the whole mask, so it holds up to two more masks. Trimming then floods the whiskers outside the rectangle, which adds about half a second for millions of them.

## What's proved

The Stet compiler proves these for all inputs, and not just for those that a test tries. They hold for every call that returns, on masks and brushes of any size.

- **The cleaned mask is what the recipe gives when it's done pixel by pixel.** That's `pixel_by_pixel` in src/recipe_rules.stet, and the rules for each step are in src/brush_rules.stet, src/region_rules.stet, src/whisker_rules.stet and src/rectangle_rules.stet. They know nothing of words, bands, tiles or cores, so nothing leaks between row ends or goes wrong at a seam.
- With no rectangle, `:fill_holes` fills a hole exactly when it's enclosed, is under the limit and has no pixel marked exclude, and `:remove_specks` removes a piece exactly when it's under the limit and has no pixel marked keep. Either way, only the unmarked pixels change.
- With no rectangle, `:trim_whiskers` removes a thin part, whole, exactly when it's under the limit, has one root, is exposed, and has no pixel that's marked or at the frame's edge. `thin_pixels` has exactly the thin pixels.
- A step that has a rectangle changes nothing outside it. Inside, it does what it would with none, unless it's trimming and that would cut part of a whisker loose. Such a whisker stays whole.
- A step with several rectangles gives the same result as with just their overlap, and changes nothing if there's none.
- A pixel that's marked keep or exclude is the same in the cleaned mask as in the rough one, whatever the recipe.
- `changed` has exactly the pixels that differ between those two masks, and `bounds` is the smallest rectangle that holds the cleaned product.
- `clean` fails exactly when a mark is the wrong size.
- Each kind of brush has just the pixels that its name says.
- `get` reads back just what `new`, `set` and `fill` painted, and what `from_gray` and `from_bits` were given. Those two fail exactly when the bytes don't match the size.
- `==`, `bounds`, `inverted`, `union`, `intersection`, `without`, `changes_from` and `patched` are right at every pixel.
- No mask ever has a bit set past the end of a row.

In case the pixel-by-pixel rules have a mistake of their own, proved.stet also proves these of them, with or without rectangles:

- No step makes product in a blank mask.
- Filling holes and closing cracks never take product away.
- `:fill_holes` never fills background that leads out of the frame. Growing and closing cracks may.
- Trimming never adds a pixel, cuts a piece in two or removes a whole piece.
- Trimming leaves a thin part whole if it has a marked pixel, is as large as the limit, or has only product and small holes beside it.

`clean` as a whole isn't proved to finish. The loops that stamp the brush, and those that find and measure pieces, holes and thin parts, are proved to end.

## What's only tested

- `count`, `from_text`, `text`, `to_gray` and `to_bits` are only tested. So the proofs end at the cleaned mask, and don't cover writing it out.
- The speed is tested by scripts. test/large.stet has to clean fifty megapixels within 2 s. test/large_whiskers.stet has to trim as many within 2 s, or 15 s if they're noise. test/large_rectangles.stet has 2 s for a recipe with rectangles, and test/huge_brush.stet has 1 s for each use of a huge square. Memory is measured by hand.
- slow/release.sh tests that a program which adds the package can be released. It releases the two programs above, and one that uses every call, each in a new project. Your own first release proves the package's claims again, which takes about a minute on four cores.
- It's only tested that a valid call doesn't panic, except for `get`, where that's proved. Indexes and sums that aren't proved safe are checked at run time.

The tests also compare each step, and whole recipes, with a second pixel-by-pixel version (test/plain.stet), which shares nothing with the proved rules. They use generated masks, brushes, marks and rectangles, with rows that end at and around a word's end, marks at the seams between bands, and masks that take several bands, tiles and cores. They also use every mask of 4 by 4 for specks, holes and whiskers, and five masks of fifty megapixels.
