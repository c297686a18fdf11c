# Notes

## Open questions about the spec

None.

## Rules that must always hold

1. I get the same result as if my recipe had been done pixel by pixel, with or without rectangles.
2. Nothing at the end of one row shows up in another row, or outside my mask.
3. The step that fills holes fills one only if it's enclosed and under my size limit.
4. A pixel that I marked keep or exclude never changes.
5. A piece is removed as a speck only if it's under my size limit and I marked none of it keep.
6. The bounds and the changed pixels that I'm given are exactly those of the cleaned mask.
7. No step makes product out of nothing, so a blank mask stays blank.
8. A fifty-megapixel mask is done in moments, even with thousands of whiskers to trim, and noise doesn't make it crawl.
9. Trimming never cuts a piece in two, never removes a whole piece, and never adds a pixel, with or without a rectangle.
10. A thin part stays whole when I trim if I dabbed it, if it's as large as my limit, or if it has only product and small holes beside it.
11. A step that I gave a rectangle changes nothing outside it. With several, in any order, it gives the same result as with just their overlap, so it changes nothing if they share no pixel.
12. My program can be released once I've added the package, whichever steps it uses.

## Other rules

- A mask or a brush has at least one pixel, and only memory limits its size.
- Beyond the frame is background, which shrinking and trimming ignore.
- A gray pixel that's equal to the threshold is product.
- Marked pixels are put back after each step, so a later step never builds on a change to one. Closing cracks is one step.
- A piece or a hole is measured as it is when its step begins, marked pixels included. An island inside a hole doesn't count toward the hole's size.
- A small piece that touches the frame is still a speck.
- A brush's center is at (width / 2, height / 2), rounded down. A drawn brush needn't include it, and then it moves the product as well.
- With a lopsided brush, closing cracks fills the gaps that the brush doesn't fit into when it's turned half way around.
