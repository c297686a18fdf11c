# cutout

A Stet package that grows, shrinks and repairs one-bit product silhouettes, sixty-four pixels at a time. Give it a rough mask and a recipe, and it returns the cleaned mask, its bounds and the pixels that changed. Pixels that are marked keep or exclude stay as they are.

Add it to your program with `stet add PATH/TO/THIS/FOLDER shop/cutout`, and then:

```stet
import shop/cutout { Brush, Marks, Mask }

fn main() {
  rough = Mask.from_text("""
    #.........#
    ..###.###..
    ..###.#.#..
    ..###.###..
    """)

  var keep = Mask.new(rough.width, rough.height)
  keep.set(10, 0, true)

  cleaned = cutout.clean(
    rough,
    [:remove_specks(under: 4), :fill_holes(under: 4), :close_cracks(Brush.rectangle(2, 1))],
    Marks { keep },
  )

  Console.print("{cleaned.mask}\n{cleaned.changed.count()} pixels changed")
}
```
```text
..........#
..#######..
..#######..
..#######..
5 pixels changed
```

demo/main.stet is a longer example. Build it with `stet build demo/main.stet -o tmp/demo`, and run tmp/demo.

## Recipes

`clean(rough, recipe, marks)` does the steps in order. Its result has `mask`, `changed`, and `bounds`, which is none if no product is left.

| Step | What it does |
|-|-|
| `:grow(brush)` | Stamps the brush on every product pixel. |
| `:shrink(brush)` | Leaves the pixels where the brush touches no background inside the frame. Where all of the brush is beyond the frame, the pixel stays as it was. |
| `:close_cracks(brush)` | Grows and then shrinks, as if there were no frame. That fills the gaps that are too narrow for the brush. |
| `:remove_specks(under: n)` | Removes each piece of fewer than n pixels. Pixels that meet at a corner are one piece. |
| `:fill_holes(under: n)` | Fills each hole of fewer than n pixels. A hole is background that's joined along rows and columns, and doesn't reach the frame. |
| `:trim_whiskers(brush, under: n)` | Removes each part of fewer than n pixels that's too thin for the brush and hangs off the outline by one root. See Whiskers, below. |
| `:within(rect, step)` | Does any step, but changes only the pixels in a rectangle. See Rectangles, below. |

A brush is `Brush.disk(radius)`, `Brush.square(radius)`, `Brush.diamond(radius)`, `Brush.rectangle(width, height)`, or any shape by `Brush.from_mask(shape)`.

`Marks { keep, exclude }` has two optional masks, and `clean` fails if one isn't the rough mask's size. No step changes a pixel that's in either. Also, a piece with a kept pixel isn't a speck, a hole with an excluded pixel isn't filled, and a thin part with either isn't trimmed. But growing, shrinking and closing cracks only spare the marked pixels themselves, so to save a detail from those, mark all of it.

Marks protect pixels and don't paint them. Product that's marked exclude stays product, so it counts in the bounds, and `:grow` spreads from it. To force marked pixels on and off, start from `rough.union(keep).without(exclude)`.

## Whiskers

Trimming takes lint and loose threads off the outline, and leaves straps, links, handles and fine mesh inside the product.

A product pixel is **body** if the brush can be laid over it without covering background inside the frame. The brush is laid as it's drawn, may hang beyond the frame, and its center makes no difference. Every other product pixel is **thin**, and those that meet at a side or a corner are one **thin part**. The body pixels that meet a part are its **roots**, one for each group of them that's joined among themselves. So a thread has one root, a link has two, and a loose hair has none.

A thin part is **exposed** if one of its pixels shares a side with background that isn't a small hole. A hole is as `:fill_holes` has it, and it's small if it has fewer pixels than the trimming step's limit. It's measured whole, whatever the marks or rectangles. So the product among pinholes, or in a fine mesh, isn't exposed.

With no rectangle, a thin part is removed, whole, exactly when it's under the limit, has one root, is exposed, has no marked pixel, and has none in the frame's outermost rows or columns. Each is judged once, on the mask as it is when the step begins. With `:trim_whiskers(Brush.square(1), under: 100)`, only the thread on the right goes:

```text
..............      ..............
.###...###....      .###...###....
.###########..      .#########....
.###...###....      .###...###....
..............      ..............
..####........      ..####........
..............      ..............
```

**A round brush takes a box's sharp corners for whiskers,** since it doesn't fit into them. Dab each corner to save it, or use a square brush if the box is upright.

The rule has three other limits:

- **Lint in a handle's opening stays if your limit is larger than the opening,** since that's then a small hole. To trim it, use a limit that's no larger than the opening.
- **A mesh that reaches the outline may still go,** since it's exposed there. Dab it to save it.
- **Lint on a thin strap stays with the strap,** since they're one thin part.

`thin_pixels(mask, brush)` returns the thin pixels as a mask of the same size, whatever their parts' sizes, roots or marks. Use it on the rough mask to see where to dab, and on the cleaned one to see what trimming left behind.

## Rectangles

To do a step in just one place, wrap it in `:within`. This closes the crack in a bag's side, and leaves its mesh panel open:

```stet
import shop/cutout { Brush, Mask, Rect }

fn main() {
  bag = Mask.from_text("""
    ###.##########
    ###.###.#.#.##
    ###.##########
    ###.###.#.#.##
    ##############
    """)

  side = Rect { left: 0, top: 0, width: 6, height: 1000 }
  cleaned = cutout.clean(bag, [:within(side, :close_cracks(Brush.square(1)))])
  Console.print("{cleaned.mask}")
}
```
```text
##############
#######.#.#.##
##############
#######.#.#.##
##############
```

Each step of a recipe may have its own rectangle, or none. Inside it, each pixel comes out as the step would make it with no rectangle. Outside it, each stays as it was when the step began. The bounds and the changed pixels are still those of the whole mask.

The step still sees the whole mask. A brush reaches across the rectangle's edge, pieces, holes and thin parts are measured whole, and marks count wherever they lie. So a speck that the edge crosses loses just its pixels inside.

A rectangle has at least one pixel, and may hang beyond the frame on any side. The part beyond is ignored. A step that's wrapped in several rectangles does just what it would in their overlap, whatever their order. If they share no pixel, it changes nothing.

**Trimming never cuts a whisker's tip loose.** A whisker that the edge crosses loses its pixels inside only if the rest of it still hangs on. Otherwise it stays whole. So a rectangle over a thread's tip shortens it, and one over just its base or its middle leaves it alone. To remove all of a whisker, cover all of it.

## Masks

x counts from the left, and y from the top.

| To | Call |
|-|-|
| Make a blank one | `Mask.new(width, height)` |
| Convert a byte for each pixel, such as an alpha channel | `Mask.from_gray(width, height, bytes, threshold: 128)`, `to_gray()` |
| Convert a bit for each pixel, packed as in PBM or a one-bit PNG | `Mask.from_bits(width, height, bytes)`, `to_bits()` |
| Convert a drawing of `#` and `.` | `Mask.from_text(drawing)`, `text()` |
| Read and paint | `get(x, y)`, `set(x, y, is_product)`, `fill(Rect { left, top, width, height })` |
| Measure | `width`, `height`, `count()`, `bounds()` |
| Combine | `inverted()`, `union(b)`, `intersection(b)`, `without(b)`, `changes_from(b)`, `patched(source, area)` |

The readers fail on pixels that don't make a picture. Painting outside the frame, or combining masks of different sizes, is a caller's mistake and panics.

## Speed

A studio's batch of 100 rough masks of 8688 by 5792 pixels takes about 0.6 s, on four cores at 2.1 GHz with AVX-512, or 0.9 s with AVX2. That's for reading each from gray, five steps, marks on half of them, the bounds, the count of changes and writing bits. It needs about 37 MB on top of the gray. bench/batch.stet measures it.

`clean` takes over the rough mask's memory for `changed`. If you use the rough mask afterward, it's copied for you, which takes about 0.6 ms. These times include that copy, for a mask of 8660 by 5774. bench/main.stet measures them.

| Recipe | Time |
|-|-:|
| Grow by a disk or a square of radius 10, or of 100 | 1.7 ms, 8 ms |
| Grow by a rectangle of 10 by 10, or a disk of radius 200 | 4 ms, 70 ms |
| Close cracks with a disk of radius 10 | 2 ms |
| Remove specks, or fill holes | 2 ms |
| The same with a limit of a million pixels | 17 ms |
| Remove specks, close cracks and fill holes, with marks | 3 ms |
| Remove specks from pure noise, or fill a checkerboard's holes | 30 ms, 100 ms |
| Trim 5,000 whiskers off a ragged outline, with a disk of radius 2 or 10 | 40 ms |
| Find that mask's thin pixels, with a disk of radius 2 | 1 ms |
| Trim pure noise, by its density, the brush and the limit | 0.1 to 1.3 s |
| Close cracks with a disk of radius 10, in a small rectangle or in half of the frame | 2 ms, 3 ms |
| Trim those whiskers with a disk of radius 2, in half of the frame | 55 ms |

The fastest brushes are convex and symmetric both ways, such as disks, diamonds and squares, and reach at most 128 pixels from their center, or 64 to close cracks, trim or find thin pixels. Any other works on a few new masks, of up to the mask's size plus the brush's. Its time goes by that size too.

A `Brush.square` or a `Brush.rectangle` that's far larger than the mask costs about as much as one that just reaches across it from any pixel. However large it is, closing cracks takes under a millisecond on a tiny mask, and 0.3 s and 150 MB on one of 8660 by 5774.

**A huge disk, diamond or drawn brush can use up your memory,** so check a radius that someone typed. Even on a tiny mask, closing cracks, trimming or finding thin pixels takes 100 MB at a radius of 10,000, and 900 MB at 30,000. That goes by the radius squared, so 100,000 needs about 10 GB.

A mask of that size takes 6 MB, and `clean` holds two. A band of 256 rows that was never painted takes nothing, so sparse marks are small. If a limit is so large, or a pattern so fine, that specks or holes can't be flooded quickly, measuring them takes a few more masks, and 8 bytes for each run of pixels in a row. At worst, those runs take 200 MB, and the step takes a second or two.

Trimming holds about ten masks, and measures the thin parts and the holes as the speck and hole steps do, with the same worst case. Then it counts the roots of those that could go, on one core, in a time that goes by their total size. The slowest patterns that were found fill the frame with thin parts: twelve million bristles take 1.5 s, and upright stripes with no limit take 2 to 4 s and 240 MB.

A rectangle doesn't make a step faster, however small it is. The step is done on a copy of the whole mask, so it holds up to two more masks, or three if it has several rectangles. Trimming then floods the whiskers outside the rectangle, on one core, which adds about half a second for millions of bristles.

## What's proved

These hold for every call that returns, on masks and brushes of any size.

- **The cleaned mask is what the recipe gives when it's done pixel by pixel.** That's `pixel_by_pixel` in src/recipe_rules.stet, and the rules for each step are in src/brush_rules.stet, src/region_rules.stet, src/whisker_rules.stet and src/rectangle_rules.stet. They know nothing of words, bands, tiles or cores, so nothing leaks between row ends or goes wrong at a seam.
- With no rectangle, `:fill_holes` fills a hole exactly when it's enclosed, is under the limit and has no pixel marked exclude, and `:remove_specks` removes a piece exactly when it's under the limit and has no pixel marked keep. Either way, only the unmarked pixels change.
- Those rules don't bind the other steps. Growing or closing cracks may cover a hole of any size that's narrow enough, and shrinking may wear away any piece, apart from their marked pixels.
- With no rectangle, `:trim_whiskers` removes a thin part, whole, exactly when it's under the limit, has one root, is exposed, and has no pixel that's marked or at the frame's edge. `thin_pixels` has exactly the thin pixels.
- A step that has a rectangle changes nothing outside it. Inside, it does what it would with none, unless it's trimming and that would cut part of a whisker loose. Such a whisker stays whole.
- A step with several rectangles gives the same result as with just their overlap, and changes nothing if there's none.
- A pixel that's marked keep or exclude is the same in the cleaned mask as in the rough one, whatever the recipe.
- `changed` has exactly the pixels that differ between those two masks, and `bounds` is the smallest rectangle that holds the cleaned product.
- `clean` fails exactly when a mark is the wrong size.
- Each kind of brush has just the pixels that its name says.
- `get` reads back just what `new`, `set` and `fill` painted, and what `from_gray` and `from_bits` were given. Those two fail exactly when the bytes don't match the size.
- `==`, `bounds`, `inverted`, `union`, `intersection`, `without`, `changes_from` and `patched` are right at every pixel.
- No mask ever has a bit set past the end of a row.

In case the pixel-by-pixel rules have a mistake of their own, proved.stet also proves these of them, with or without rectangles:

- No step makes product in a blank mask.
- Filling holes and closing cracks never take product away.
- `:fill_holes` never fills background that leads out of the frame. Growing and closing cracks may.
- Trimming never adds a pixel, cuts a piece in two or removes a whole piece.
- Trimming leaves a thin part whole if it has a marked pixel, is as large as the limit, or has only product and small holes beside it.

`clean` isn't proved to finish. Its main loops are: those that stamp the brush, and those that find and measure pieces, holes and thin parts.

## What's only tested

- `count`, `from_text`, `text`, `to_gray` and `to_bits`. So the proofs end at the cleaned mask, and don't cover writing it out.
- The speed and the memory. test/large.stet has to clean fifty megapixels within 2 s. test/large_whiskers.stet has to trim as many within 2 s, or 15 s if they're noise. test/large_rectangles.stet has 2 s for a recipe with rectangles, and test/huge_brush.stet has 1 s for each use of a huge square. Memory is measured by hand.
- That a program which adds the package can be released. Your first release proves the package's claims again, which takes about a minute on four cores. slow/release.sh releases the two programs above, and one that uses every call, each in a new project.
- That a valid call doesn't panic, except for `get`, where that's proved. Indexes and sums that aren't proved safe are checked at run time.

The tests also compare each step, and whole recipes, with a second pixel-by-pixel version (test/plain.stet), which shares nothing with the proved rules. They use generated masks, brushes, marks and rectangles, with rows that end at and around a word's end, marks at the seams between bands, and masks that take several bands, tiles and cores. They also use every mask of 4 by 4 for specks, holes and whiskers, and five masks of fifty megapixels.
