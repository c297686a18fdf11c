# Notes

## Open questions about the spec

1. **What if a mark disagrees with the rough mask?** "Keep" and "exclude" could force pixels on and off, but the spec also says that protected pixels never change. That sentence wins: a marked pixel stays as it came, so product pixels under an exclude mark stay product. A speck that's all marked exclude is never removed, counts in the bounds, and grows with the rest. A caller who wants to force them passes `rough.union(keep).without(exclude)` as the rough mask.
2. **Does a mark protect more than its own pixels?** Here it does, in one way each. A piece with a pixel marked keep isn't a speck, and a hole with a pixel marked exclude isn't filled. So a dab saves an earring, or the gap in a mug's handle, from those two steps. It doesn't from the brush steps: closing cracks fills a narrow gap all around the dab, and shrinking can leave only the dab of an earring.
3. **Does the size limit on holes bind the brush steps too?** Here it only binds `fill_holes`. Growing, or closing cracks, covers any gap that's too narrow for the brush, unless it's marked.
4. **What lies beyond the frame?** Background, except that shrinking ignores it. So a product that the photo crops isn't pulled off the edge, and closing cracks doesn't join a product to an edge that it's near. Where all of a drawn brush is beyond the frame, shrinking leaves the pixel as it was.

## Rules that must always hold

1. I get the same result as if my recipe had been done pixel by pixel.
2. Nothing at the end of one row shows up in another row, or outside my mask.
3. A hole is filled only if it's enclosed and under my size limit.
4. A pixel that I marked keep or exclude never changes.
5. A piece is removed as a speck only if it's under my size limit and I marked none of it keep.
6. The bounds and the changed pixels that I'm given are exactly those of the cleaned mask.
7. No step makes product out of nothing, so a blank mask stays blank.
8. A fifty-megapixel mask is done in moments.

## Other rules

- A mask or a brush has at least one pixel, and only memory limits its size.
- Marked pixels are put back after each step, so a later step never builds on a change to one. Closing cracks is one step.
- A speck with an excluded pixel loses only its unmarked pixels, and a hole with a kept pixel is filled only at its unmarked ones.
- A piece or a hole is measured as it is when its step begins, marked pixels included.
- A small piece that touches the frame is still a speck.
- An island inside a hole doesn't count toward the hole's size.
- A brush's center is at (width / 2, height / 2), rounded down. A drawn brush needn't include it, and then it moves the product as well.
- With a lopsided brush, closing cracks fills the gaps that the brush doesn't fit into when it's turned half way around.
- A gray pixel that's equal to the threshold is product.
