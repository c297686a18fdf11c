# Reviews

## 2027-01-07, after rectangles were added (7559eae)

One small bug was found. There was no panic, and no other wrong answer.

### Bug: with two rectangles, a whisker that should stay whole loses a branch

Clean the mask on the left, with no marks, by this recipe:

```stet
outer = Rect { left: 0, top: 0, width: 10, height: 5 }
inner = Rect { left: 6, top: 0, width: 10, height: 5 }
recipe = [Step.within(outer, :within(inner, :trim_whiskers(Brush.square(1), under: 100)))]
```
```text
Rough, and the right answer     What the program gave
..............                  ..............
.###..######..                  .###..######..
.#####........                  .#####........
.###..###.....                  .###..........
..............                  ..............
```

**The right answer** is that nothing changes. The fork is one whisker, and if it lost its pixels in both rectangles, (10, 1) and (11, 1) would be loose. README.md and NOTES.md both say that such a whisker stays whole.

**The program** removed (6, 3), (7, 3) and (8, 3). It changes nothing if the two rectangles trade places, or if the step is given just their overlap, at left 6, top 0, 4 by 5.

The harm is slight. It takes a step that's wrapped twice, nothing comes loose, and the pixels that go are a whisker's and are in both rectangles.

### For the owner to decide

1. **Should trimming leave a whisker whole when its tip is outside the rectangle?** This is the open question in NOTES.md. In the ticket's case 5, make the rectangle 2 by 1 and not 3 by 1. The ticket's rule takes (7, 2) and (8, 2), which leaves (9, 2) floating. The program changes nothing, and doesn't say why. So a retoucher whose rectangle falls one pixel short keeps the whole thread. If the ticket's rule wins, the rule that the bug above breaks goes away.
2. **Will a recipe have hundreds of rectangles?** Each costs a whole step, as README.md says. At fifty megapixels, 500 rectangles of 100 by 100 took 11 s to trim, 0.9 s to remove specks in, and 0.3 s to close cracks in.

The other gaps that the documents name behave as they say, and the owner settled them in the ticket on whiskers. A speck that's marked exclude stays and grows, closing cracks fills around a dab, a round brush trims a box's corners, and a small loop whose feet share a root is trimmed.

### What was tried

It was all done from a separate program that added the package with `stet add`.

- **109,000 random recipes, against a new pixel-by-pixel model.** The masks, bounds, changes, `count`, `to_bits`, `to_gray` and `text` all agreed. They had sizes around the ends of words, bands and tiles, brushes of radius 0 to 129, lopsided and drawn brushes, limits of 0 to 2^56, overlapping marks, and rectangles that were nested, beyond the frame or at the ends of Int. The model takes nested rectangles one at a time, so it shares the bug above, which was found by hand.
- **1.6 million more calls, looking only for a panic.**
- **Ten patterns at fifty megapixels,** such as noise, a checkerboard, combs and snakes, each with ten recipes for specks, holes and whiskers. The slowest was trimming a comb in a rectangle, at 3.8 s.
- **Odd sizes.** Brushes up to 20,001 pixels across took at most 1.2 s at fifty megapixels. Among masks from 50,000,000 by 1 to 1 by 50,000,000, the slowest step took 6 s.
- **Odd input.** Drawings that were empty or uneven, or had CR LF, a blank line or other characters; spare bits that were set; sizes whose product overflows; marks of the wrong size; and an empty brush.
- **README.md's two programs,** which print what it shows. The demo runs too.

Memory wasn't measured.
