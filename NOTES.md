# Notes

## Open questions about the spec

None.

## Rules that must always hold

1. I get the same result as if my recipe had been done pixel by pixel, with or without rectangles.
2. Nothing at the end of one row shows up in another row, or outside my mask.
3. The step that fills holes fills one only if it's enclosed and under my size limit.
4. A pixel that I marked keep or exclude never changes.
5. A piece is removed as a speck only if it's under my size limit and I marked none of it keep.
6. The bounds and the changed pixels that I'm given are exactly those of the cleaned mask.
7. No step makes product out of nothing, so a blank mask stays blank.
8. A fifty-megapixel mask is done in moments, even with thousands of whiskers to trim, and noise doesn't make it crawl.
9. Trimming never cuts a piece in two, never removes a whole piece, and never adds a pixel, with or without a rectangle.
10. A thin part that I dabbed, or that's as large as my limit, stays whole when I trim.
11. A step that I gave a rectangle changes nothing outside it.
12. My program can be released once I've added the package, whichever steps it uses.
13. Trimming never removes a thin part that has only product and small holes beside it.
14. A step with several rectangles gives the same result as with just their overlap.

## Other rules

- Marks freeze pixels and don't paint them. So a speck that's all marked exclude stays, counts in the bounds, and grows with the rest.
- A dab of keep spares a whole piece from the speck step, and a dab of exclude spares a whole hole from the hole step. From growing, shrinking and closing cracks, a dab spares only its own pixels.
- The size limit on holes binds only the step that fills holes. Growing, or closing cracks, covers any unmarked gap that's too narrow for the brush.
- Beyond the frame is background, which shrinking and trimming ignore. Where all of a drawn brush is beyond the frame, shrinking leaves the pixel as it was.
- A mask or a brush has at least one pixel, and only memory limits its size.
- A square or a rectangle that's far larger than the mask costs about as much as one that just spans it.
- Marked pixels are put back after each step, so a later step never builds on a change to one. Closing cracks is one step.
- A speck with an excluded pixel loses only its unmarked pixels, and a hole with a kept pixel is filled only at its unmarked ones.
- A piece or a hole is measured as it is when its step begins, marked pixels included.
- A small piece that touches the frame is still a speck.
- An island inside a hole doesn't count toward the hole's size.
- A brush's center is at (width / 2, height / 2), rounded down. A drawn brush needn't include it, and then it moves the product as well.
- With a lopsided brush, closing cracks fills the gaps that the brush doesn't fit into when it's turned half way around.
- A gray pixel that's equal to the threshold is product.
- A product pixel is body if the brush, as drawn, can be laid over it without covering background inside the frame. Any other is thin, whatever the marks.
- Thin pixels that meet at a side or a corner are one thin part. The body pixels that meet a part are its roots, one for each group of them that's joined among themselves.
- With no rectangle, trimming removes a thin part, whole, exactly when it's under the limit, has one root, is exposed, has no pixel marked keep or exclude, and has none in the frame's outermost rows or columns.
- A thin part is exposed if one of its pixels shares a side with background that isn't a small hole. A corner isn't enough. A hole is small if it's under the trimming step's limit, measured whole, whatever the marks or rectangles.
- Trimming judges every part once, on the mask as it is when the step begins.
- Inside its rectangle, a step gives each pixel what it would with none, since it still sees the whole mask and all the marks. So a speck, a hole or a whisker that the rectangle's edge crosses is measured whole, and changed only inside.
- The exception is a whisker that would leave some pixels loose if it lost just those in the rectangle. It stays whole.
- A rectangle has at least one pixel, and may be anywhere. What's beyond the frame is ignored.
- A step that has a rectangle can be given more, in any order. If they share no pixel, it changes nothing.
