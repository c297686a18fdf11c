# Reviews

Each review describes the commit that it names. The bugs in the two below have since been fixed, and the owner has settled their questions.

## 2027-01-07, after rectangles were added (7559eae)

One small bug was found. There was no panic, and no other wrong answer.

### Bug: with two rectangles, a whisker that should stay whole loses a branch

Clean the mask on the left, with no marks, by this recipe:

```stet
outer = Rect { left: 0, top: 0, width: 10, height: 5 }
inner = Rect { left: 6, top: 0, width: 10, height: 5 }
recipe = [Step.within(outer, :within(inner, :trim_whiskers(Brush.square(1), under: 100)))]
```
```text
Rough, and the right answer     What the program gave
..............                  ..............
.###..######..                  .###..######..
.#####........                  .#####........
.###..###.....                  .###..........
..............                  ..............
```

**The right answer** is that nothing changes. The fork is one whisker, and if it lost its pixels in both rectangles, (10, 1) and (11, 1) would be loose. README.md and NOTES.md both say that such a whisker stays whole.

**The program** removed (6, 3), (7, 3) and (8, 3). It changes nothing if the two rectangles trade places, or if the step is given just their overlap, at left 6, top 0, 4 by 5.

The harm is slight. It takes a step that's wrapped twice, nothing comes loose, and the pixels that go are a whisker's and are in both rectangles.

### For the owner to decide

1. **Should trimming leave a whisker whole when its tip is outside the rectangle?** This is the open question in NOTES.md. In the ticket's case 5, make the rectangle 2 by 1 and not 3 by 1. The ticket's rule takes (7, 2) and (8, 2), which leaves (9, 2) floating. The program changes nothing, and doesn't say why. So a retoucher whose rectangle falls one pixel short keeps the whole thread. If the ticket's rule wins, the rule that the bug above breaks goes away.
2. **Will a recipe have hundreds of rectangles?** Each costs a whole step, as README.md says. At fifty megapixels, 500 rectangles of 100 by 100 took 11 s to trim, 0.9 s to remove specks in, and 0.3 s to close cracks in.

The other gaps that the documents name behave as they say, and the owner settled them in the ticket on whiskers. A speck that's marked exclude stays and grows, closing cracks fills around a dab, a round brush trims a box's corners, and a small loop whose feet share a root is trimmed.

### What was tried

It was all done from a separate program that added the package with `stet add`.

- **109,000 random recipes, against a new pixel-by-pixel model.** The masks, bounds, changes, `count`, `to_bits`, `to_gray` and `text` all agreed. They had sizes around the ends of words, bands and tiles, brushes of radius 0 to 129, lopsided and drawn brushes, limits of 0 to 2^56, overlapping marks, and rectangles that were nested, beyond the frame or at the ends of Int. The model takes nested rectangles one at a time, so it shares the bug above, which was found by hand.
- **1.6 million more calls, looking only for a panic.**
- **Ten patterns at fifty megapixels,** such as noise, a checkerboard, combs and snakes, each with ten recipes for specks, holes and whiskers. The slowest was trimming a comb in a rectangle, at 3.8 s.
- **Odd sizes.** Brushes up to 20,001 pixels across took at most 1.2 s at fifty megapixels. Among masks from 50,000,000 by 1 to 1 by 50,000,000, the slowest step took 6 s.
- **Odd input.** Drawings that were empty or uneven, or had CR LF, a blank line or other characters; spare bits that were set; sizes whose product overflows; marks of the wrong size; and an empty brush.
- **README.md's two programs,** which print what it shows. The demo runs too.

Memory wasn't measured.

## 2027-01-07, a second look (1f49317)

One new bug was found, and it stops users from shipping. There was no wrong mask, and no panic. The bug and the questions above still stand.

### Bug: a program that adds the package and calls `clean` can't be released

With stet 20270105-b000e3838, follow README.md in a new project:

```sh
stet new app tool
cd app
stet add PATH/TO/THIS/FOLDER shop/cutout
rm -f src/main.tests src/rules.stet test/*
# Put README.md's first program in src/main.stet.
stet release
```

**The right answer** is a release in out/main. SPEC.md asks for a package that other programs import, and `stet release` is how they ship.

**It failed** after a minute, with exit code 1, and built nothing:

```text
deps/shop.cutout/src/union_find.stet:15: not proved: no proof was found. The search reached its limit where the function ends at line 29.
  It couldn't prove `task.flips(spot)` when `is_flipped(task, result, spot)`.
...
release: FAILED: the claim at deps/shop.cutout/src/union_find.stet:15 isn't proved.
```

- It failed every time, for three different programs, one of which only cleans a blank mask by an empty recipe. The caller's `stet prove --thorough` stops at the same claim.
- No way around it was found. It still fails with `--thorough`, `--fresh`, an empty cache or another name for the package, after `stet prove deps`, and with this project's proofs/ copied in.
- In the caller, `stet run`, `stet build` and `stet prove deps` pass. So does a release that only makes a mask or calls `thin_pixels`.
- It doesn't show inside this project, where `stet release demo/main.stet` and `stet release --no-tests` pass.

### For the owner to decide

These follow the tickets' rules, so they aren't bugs. But a retoucher who reads that trimming takes lint "off the outline" wouldn't expect them.

1. **Should trimming cut out a mesh panel?** The body all around a panel is one root, so a fine mesh that's under the limit is a whisker. So is the product among a few close pinholes. `:trim_whiskers(Brush.square(1), under: 100)` does the following, and the same to the bag in README.md. A later `:fill_holes(under: 4)` then leaves the hole, since it has 15 pixels.

   ```text
   ###########      ###########
   ###########      ###########
   ###########      ###########
   ###.#.#.###      ###.....###
   ###########      ###.....###
   ###.#.#.###      ###.....###
   ###########      ###########
   ###########      ###########
   ###########      ###########
   ```

2. **Should lint on a thin strap be trimmed?** It's one thin part with the strap, which has two roots, so it stays.

### What was tried

It was all done from separate programs that added the package, in places where the first review didn't look.

- **Other builds and numbers of cores.** 6,000 random recipes agreed with a new model in Python, on the mask, changes, bounds, count, bits and gray. A tenth of them had 20 to 100 brush steps in a row. All ran in a plain build, with `--dev`, `--min` and `--no-avx512`, as JavaScript, and with `STET_CORES` at 1, 2, 3 and 16. They couldn't be run in a release, because of the bug.
- **Several callers at once.** The same recipes gave the same answers from `cores.map` and `tasks.map`.
- **Memory at fifty megapixels,** which is about what README.md says. The whole process peaked at 16 MB to grow, 28 MB to grow in a rectangle and 41 MB to trim. Over fourteen hard patterns, each with five recipes, the worst was 250 MB and 2.1 s. A thousand calls in a row peaked at 95 MB, against 80 MB for four. A step that's wrapped in several rectangles holds one more mask for each.
- **Speckled brushes,** whose time goes by their number of runs. Closing cracks at fifty megapixels took 0.8 s with one of 200 by 200, and 20 s with one of 1000 by 1000.
- **Smaller things, natively and as Wasm.** Every gray threshold on masks of several bands, one mask passed as the rough one and both marks, `==` on blank masks that are stored differently, the failures' messages, and a recipe of 20,000 steps.
