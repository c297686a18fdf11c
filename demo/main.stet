// Cleans a small rough mask of a mug, and draws it before and after.

import cutout { Brush, Marks, Mask, Step }

const rough_mug = """
  ..............................
  .#.......#....................
  .........#................##..
  ..............................
  ....#######.######............
  ....#######.###########.......
  ....#######.###########.......
  ....##############...##.......
  ....###...########...##....#..
  ....###...########...##.......
  ....###...#############.......
  ....###################.......
  ....##############............
  ..............................
  """

fn main() {
  rough = Mask.from_text(rough_mug)

  // The wisp of steam is as small as a speck, and the handle's gap is as small as the hole.
  var keep = Mask.new(rough.width, rough.height), exclude = Mask.new(rough.width, rough.height)
  keep.set(9, 1, true)
  exclude.set(19, 8, true)

  recipe: List<Step> = [
    :remove_specks(under: 4),
    :close_cracks(Brush.rectangle(2, 1)),
    :fill_holes(under: 12),
  ]

  cleaned = cutout.clean(rough, recipe, Marks { keep, exclude })
  Console.print("Rough:\n{rough}\n\nCleaned:\n{cleaned.mask}\n")

  added = cleaned.changed.without(rough).count()
  removed = cleaned.changed.intersection(rough).count()
  Console.print("{added} pixels were added, and {removed} were removed.")
  if cleaned.bounds is some(box) {
    Console.print("The product is {box.width} by {box.height}, at {box.left}, {box.top}.")
  }
}
