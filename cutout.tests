// Tests of what callers use, by subject. The modules in src/ have their own.

import random
import ./test/drawings { dots, drawn, threaded_block }
import ./test/plain { Grid }
import ./test/recipes { any_step }
import ./test/samples { any_grid, banded_grid, grid_of_size, packed, tall_grid }

// --- Helpers ---

const two_threads = "........... ....###.... .#########. ....###.... ..........."

const forked_whisker = ".............. .###..######.. .#####........ .###..###..... .............."

const grow_by_one = Step.grow(Brush.square(1))

fn trim_under(under: Size) -> Step { :trim_whiskers(Brush.square(1), under) }

fn within(left: Int, top: Int, width: Side, height: Side, take step: Step) -> Step {
  :within(Rect { left, top, width, height }, step)
}

// A test that calls this runs with each rectangle as the outer one.
fn in_either_order(a: Rect, b: Rect, take step: Step) -> Step {
  (outer, inner) = each((a, b), (b, a))
  :within(outer, :within(inner, step))
}

fn expect_plain_result(edit rng: random.Rng, rough: Grid, is_marked: Bool) {
  steps = List.filled_by(rng.between(if is_marked { 1 } else { 2 }, 4), _ => any_step(edit rng))
  expect recipes.first_mistake(edit rng, rough, steps, is_marked) is none
}

// Returns a brush's side, and one for the plain version. Half are so long that no machine could do
// work that goes by their length, and then the plain version's just reaches past the mask.
fn any_brush_side(edit rng: random.Rng, mask_side: Int) -> (Side, Int) {
  if rng.chance(0.5) { return (rng.between(1 << 50, 1 << 56), 2 * mask_side + 1) }
  side = rng.between(1, 2 * mask_side + 2)
  (side, side)
}

// --- Results and failures ---

test "a recipe returns the cleaned mask, its bounds and the changed pixels" {
  rough = drawn("#..... ..###. ..#.#. ..###.")
  cleaned = clean(rough, [:remove_specks(under: 2), :fill_holes(under: 2)])
  expect cleaned.mask == drawn("...... ..###. ..###. ..###.")
  expect cleaned.bounds == Rect { left: 2, top: 1, width: 3, height: 3 }
  expect cleaned.changed == drawn("#..... ...... ...#.. ......")
}

test "an empty recipe changes nothing, and an empty result has no bounds" {
  expect clean(drawn("#."), []).changed == drawn("..")
  expect clean(drawn("#."), [:remove_specks(under: 2)]).bounds is none
}

test "marks of another size are refused" {
  other = each(Mask.new(3, 2), Mask.new(2, 3))
  expect clean(Mask.new(2, 2), [], Marks { keep: other }) fails :keep
  expect clean(Mask.new(2, 2), [], Marks { exclude: other }) fails :exclude
}

test "if both marks are of another size, the failure names the keep marks" {
  other = Mask.new(3, 2)
  expect clean(Mask.new(2, 2), [], Marks { keep: other, exclude: other }) fails :keep
}

test "each failure says what's wrong" {
  expect "{MisfitMarks.keep}" == "the keep marks aren't the same size as the mask"
  expect "{EmptyBrush {}}" == "a brush needs at least one pixel"
  expect "{BadPixels.wrong_size(3, 2, 4)}" == "3 bytes aren't a picture of 2 by 4"
  expect "{BadPixels.bad_character(2, 4)}" == "pixel 2 of row 4 isn't '#' or '.'"
}

// --- Marks ---

test "a marked pixel stays as it came, even where the marks disagree with it or each other" {
  rough = drawn("#.#.#.#.")
  marks = Marks { keep: drawn("####...."), exclude: drawn("..####..") }
  expect clean(rough, [:grow(Brush.square(9))], marks).mask == drawn("#.#.#.##")
  expect clean(rough, [:shrink(Brush.square(9))], marks).mask == drawn("#.#.#...")
}

test "a later step doesn't build on a change to a marked pixel" {
  step = Step.grow(Brush.square(1))
  cleaned = clean(drawn("#...."), [step, step, step], Marks { exclude: drawn("..#..") })
  expect cleaned.mask == drawn("##...")
}

// --- Specks and holes ---

test "a speck with an excluded pixel loses only the others" {
  rough = drawn("..... .###. .....")
  cleaned = clean(rough, [:remove_specks(under: 4)], Marks { exclude: dots(rough, [(2, 1)]) })
  expect cleaned.changed == dots(rough, [(1, 1), (3, 1)])
  expect cleaned.bounds == Rect { left: 2, top: 1, width: 1, height: 1 }
}

test "a hole with a kept pixel is filled only at the others" {
  rough = drawn("##### #...# #####")
  expect clean(rough, [:fill_holes(under: 4)], Marks { keep: dots(rough, [(2, 1)]) }).changed
    == dots(rough, [(1, 1), (3, 1)])
}

test "an island doesn't count toward its hole's size" {
  rough = drawn("##### #...# #.#.# #...# #####")
  expect clean(rough, [:fill_holes(under: 9)]).mask.count() == 25
  expect clean(rough, [:fill_holes(under: 8)]).mask == rough
}

// --- Brushes ---

test "shrinking with a brush that's drawn off center adds no stripe along the frame" {
  step = Step.shrink(Brush.from_mask(drawn("##... ##... ..... ..... .....")))
  expect clean(Mask.new(6, 5), [step]).bounds is none

  cleaned = clean(drawn("...... ..##.. ..##.. ...... ......"), [step])
  expect cleaned.mask == drawn("...... ...... ...... ....#. ......")
}

test "a rectangular brush of any size takes work that goes by the mask's" (seed: u64) {
  var rng = random.new(seed)
  (width, height) = (rng.between(1, 7), rng.between(1, 6))
  rough = grid_of_size(edit rng, width, height)
  (brush_width, plain_width) = any_brush_side(edit rng, width)
  (brush_height, plain_height) = any_brush_side(edit rng, height)
  shape = Brush.rectangle(brush_width, brush_height)
  offsets = plain.offsets(plain_width, plain_height, (_, _) => true)

  expect thin_pixels(packed(rough), shape) == packed(plain.thin_pixels(rough, offsets))
  steps: List<(Step, plain.Step)> = [
    (:grow(shape), :grow(offsets)),
    (:shrink(shape), :shrink(offsets)),
    (:close_cracks(shape), :close_cracks(offsets)),
    (:trim_whiskers(shape, under: 9), :trim_whiskers(offsets, 9)),
  ]

  for step in steps.chunks(1) {
    expect recipes.first_mistake(edit rng, rough, step, is_marked: false) is none
  }
}

// --- Trimming: which thin parts go ---

test "a thread that's under the limit is trimmed" {
  rough = drawn(threaded_block)
  thread = dots(rough, [(5, 2), (6, 2), (7, 2)])
  expect thin_pixels(rough, Brush.square(1)) == thread

  cleaned = clean(rough, [trim_under(4)])
  expect cleaned.mask == rough.without(thread)
  expect cleaned.changed == thread
  expect cleaned.bounds == Rect { left: 1, top: 1, width: 4, height: 3 }
  expect clean(rough, [trim_under(3)]).mask == rough
}

test "trimming leaves a link and a loose hair" {
  rough = Mask.from_text("""
    ..............
    .###...###....
    .###########..
    .###...###....
    ..............
    ..####........
    ..............
    """)

  cleaned = clean(rough, [trim_under(100)])
  expect cleaned.changed == dots(rough, [(10, 2), (11, 2)])
  expect thin_pixels(rough, Brush.square(1)).count() == 9
  expect thin_pixels(cleaned.mask, Brush.square(1)).count() == 7
}

test "lint on a thin strap stays with it" {
  rough = drawn("........... .###.#.###. .#########. .###...###. ...........")
  expect thin_pixels(rough, Brush.square(1)) == dots(rough, [(5, 1), (4, 2), (5, 2), (6, 2)])
  expect clean(rough, [trim_under(100)]).mask == rough
}

test "a loop is trimmed only if its feet share a root, and it hasn't been filled" {
  rough = Mask.from_text("""
    .............
    .#####..###..
    .#...#..#.#..
    .###########.
    .###########.
    .###########.
    .............
    """)

  expect clean(rough, [trim_under(100)]).changed
    == dots(rough, [(8, 1), (9, 1), (10, 1), (8, 2), (10, 2)])
  expect clean(rough, [:fill_holes(under: 4), trim_under(100)]).changed
    == dots(rough, [(2, 2), (3, 2), (4, 2), (9, 2)])
}

test "a cropped body has roots, and a thread that reaches the frame stays" {
  rough = drawn("..#...... ..#...#.. ..#...#.. #########")
  expect clean(rough, [trim_under(100)]).changed == dots(rough, [(6, 1), (6, 2)])
}

test "a slanting thread across two words and two bands is trimmed, unless it's a link" {
  var rough = Mask.new(300, 600)
  rough.fill(Rect { left: 10, top: 200, width: 50, height: 50 })
  thread = dots(rough, List.filled_by(20, n => (Size(60 + n), Size(250 + n))))
  rough = rough.union(thread)
  square = Brush.square(2)
  expect clean(rough, [:trim_whiskers(square, under: 21)]).changed == thread
  expect clean(rough, [:trim_whiskers(square, under: 20)]).mask == rough
  expect clean(rough, [:trim_whiskers(square, under: 21)], Marks {
    keep: dots(rough, [(79, 269)]),
  }).mask == rough

  rough.fill(Rect { left: 80, top: 270, width: 50, height: 50 })
  expect clean(rough, [:trim_whiskers(square, under: each(0, 20, 21, 1 << 56))]).mask == rough
}

test "a dab of either kind saves a whole thread, and one beside it doesn't" {
  rough = drawn(threaded_block)
  expect clean(rough, [trim_under(4)], Marks { keep: dots(rough, [(7, 2)]) }).mask == rough
  expect clean(rough, [trim_under(4)], Marks { exclude: dots(rough, [(6, 2)]) }).mask == rough
  expect clean(rough, [trim_under(4)], Marks { keep: dots(rough, [(4, 2), (8, 2)]) }).changed
    == dots(rough, [(5, 2), (6, 2), (7, 2)])
}

// --- Trimming: the brush's shape ---

test "trimming lays a brush as it's drawn, anywhere on its canvas" {
  rough = drawn("..... .##.. .##.. .....")
  (side, left, top) = each((2, 0, 0), (9, 0, 0), (9, 7, 0), (9, 0, 7), (9, 7, 7))
  canvas = dots(Mask.new(side, side), [(left, top), (left, top + 1), (left + 1, top + 1)])
  expect clean(rough, [:trim_whiskers(Brush.from_mask(canvas), under: 2)]).changed
    == dots(rough, [(2, 1)])
}

test "a round brush takes a box's corners for whiskers, unless they're dabbed" {
  rough = drawn("....... .#####. .#####. .#####. .......")
  step = Step.trim_whiskers(Brush.disk(1), under: 9)
  expect clean(rough, [step], Marks { keep: dots(rough, [(1, 1)]) }).changed
    == dots(rough, [(5, 1), (1, 3), (5, 3)])
}

// --- Trimming: small holes and the outline ---

test "trimming leaves the product among pinholes, whatever the marks, so they can be filled" {
  pinholes = dots(Mask.new(11, 9), [(3, 3), (5, 3), (7, 3), (3, 5), (5, 5), (7, 5)])
  rough = pinholes.inverted()
  expect clean(rough, [trim_under(100)]).mask == rough
  expect clean(rough, [trim_under(100)], Marks { exclude: dots(rough, [(3, 3)]) }).mask == rough
  expect clean(rough, [trim_under(100), :fill_holes(under: 4)]).mask.count() == 99
}

test "lint in an opening is trimmed, unless the opening is under the limit too" {
  rough = Mask.from_text("""
    ###########
    ###########
    ###########
    ###.....###
    #####...###
    ###.....###
    ###########
    ###########
    ###########
    """)

  lint = dots(rough, [(3, 4), (4, 4)])
  expect clean(rough, [trim_under(each(3, 13))]).changed == lint
  expect clean(rough, [trim_under(each(2, 14))]).mask == rough

  // The opening is measured whole, though none of it is in the rectangle.
  expect clean(rough, [within(3, 4, 2, 1, trim_under(13))]).changed == lint
}

test "a loop around a small hole is trimmed, since it has open background outside it" {
  rough = drawn("......... .###..... .######.. .###..#.. .######.. .###..... .........")
  expect clean(rough, [trim_under(100)]).mask
    == drawn("......... .###..... .###..... .###..... .###..... .###..... .........")
}

test "a mesh that reaches the outline goes, unless it's dabbed" {
  rough = Mask.from_text("""
    .............
    .###########.
    .###########.
    .###########.
    .####.#.####.
    .###########.
    .............
    """)

  expect clean(rough, [trim_under(100)]).changed == dots(rough, [(6, 4), (5, 5), (6, 5), (7, 5)])
  expect clean(rough, [trim_under(100)], Marks { keep: dots(rough, [(6, 4)]) }).mask == rough
}

test "open background that meets a thin part at just a corner doesn't expose it" {
  rough = drawn("######## ######## ##..#### ###.#### #.######")
  thin = dots(rough, [(2, 3)])
  expect thin_pixels(rough, Brush.square(1)) == thin
  expect clean(rough, [trim_under(100)]).mask == rough

  // With this limit, the hole beside it isn't small.
  expect clean(rough, [trim_under(3)]).changed == thin
}

// --- A step in a rectangle ---

test "the README's bag loses its crack and keeps its mesh" {
  bag = drawn("###.########## ###.###.#.#.## ###.########## ###.###.#.#.## ##############")
  closing = Step.close_cracks(Brush.square(1))
  expect clean(bag, [closing]).mask.inverted().count() == 0
  expect clean(bag, [within(0, 0, 6, 1000, closing)]).mask
    == drawn("############## #######.#.#.## ############## #######.#.#.## ##############")
}

test "a brush reaches into a rectangle, which may hang beyond the frame" {
  rough = dots(Mask.new(6, 5), [(2, 2)])
  step = each(within(3, 0, 3, 5, grow_by_one), within(3, -10, 1000, 1000, grow_by_one))
  cleaned = clean(rough, [step])
  expect cleaned.changed == dots(rough, [(3, 1), (3, 2), (3, 3)])
  expect cleaned.bounds == Rect { left: 2, top: 1, width: 2, height: 3 }
  expect clean(rough, [step], Marks { exclude: dots(rough, [(3, 2)]) }).changed
    == dots(rough, [(3, 1), (3, 3)])
  expect clean(rough, [within(6, 0, 3, 5, grow_by_one)]).mask == rough
}

test "a rectangle's edge isn't background to shrinking" {
  rough = drawn("........ .######. .######. .######. ........")
  expect clean(rough, [within(0, 0, 4, 5, :shrink(Brush.square(1)))]).mask
    == drawn("........ ....###. ..#####. ....###. ........")
}

test "a piece is measured whole, and a dab outside the rectangle saves it" {
  rough = drawn("#..#...... .......... ....#####. .......... ....##...#")
  step = within(2, 0, 3, 5, :remove_specks(under: 3))
  expect clean(rough, [step]).changed == dots(rough, [(3, 0), (4, 4)])
  expect clean(rough, [step], Marks { keep: dots(rough, [(5, 4)]) }).changed
    == dots(rough, [(3, 0)])
}

test "a hole is measured whole, and a rectangle's edge doesn't open it" {
  rough = drawn("########## #.#.###### ####....## ########## ####..#### ##########")
  expect clean(rough, [within(2, 0, 3, 6, :fill_holes(under: 3))]).changed
    == dots(rough, [(3, 1), (4, 4)])
}

test "a whisker in a rectangle is trimmed, though its root is outside" {
  rough = drawn(two_threads)
  cleaned = clean(rough, [within(7, 2, 3, 1, trim_under(100))])
  expect cleaned.changed == dots(rough, [(7, 2), (8, 2), (9, 2)])
  expect cleaned.bounds == Rect { left: 1, top: 1, width: 6, height: 3 }
}

test "trimming in a rectangle may shorten a whisker, but never cuts its tip loose" {
  rough = drawn(two_threads)
  expect clean(rough, [within(8, 0, 3, 5, trim_under(100))]).changed
    == dots(rough, [(8, 2), (9, 2)])
  expect clean(rough, [within(0, 0, 9, 5, trim_under(100))]).changed
    == dots(rough, [(1, 2), (2, 2), (3, 2)])
}

test "each step may have its own rectangle, or none" {
  rough = dots(Mask.new(7, 7), [(3, 3)])
  cleaned = clean(rough, [
    grow_by_one,
    within(0, 0, 3, 7, :shrink(Brush.square(1))),
    within(5, 3, 1, 1, grow_by_one),
  ])

  expect cleaned.mask == drawn("....... ....... ...##.. ...###. ...##.. ....... .......")
  expect cleaned.changed.count() == 6
}

test "a rectangle may lie across two words and two bands" {
  var crack = Mask.new(300, 600), filled = Mask.new(300, 600)
  crack.fill(Rect { left: 63, top: 0, width: 2, height: 600 })
  (left, first_column, columns) = each((60, 63, 2), (64, 64, 1))
  filled.fill(Rect { left: first_column, top: 250, width: columns, height: 20 })
  step = within(left, 250, 10, 20, :close_cracks(Brush.square(1)))
  expect clean(crack.inverted(), [step]).changed == filled
}

// --- A step in several rectangles ---

test "a step with two rectangles changes only what's in both, and still cuts nothing" {
  rough = drawn(two_threads)
  expect clean(rough, [within(0, 0, 2, 5, within(1, 0, 9, 2, grow_by_one))]).changed
    == dots(rough, [(1, 1)])
  expect clean(rough, [within(0, 0, 9, 5, within(7, 0, 9, 5, trim_under(100)))]).mask == rough
}

test "rectangles that are side by side change nothing, and those that overlap change just that" {
  rough = dots(Mask.new(5, 5), [(2, 2)])
  first = Rect { left: 0, top: 0, width: 2, height: 5 }
  beside = Rect { left: 2, top: 0, width: 3, height: 5 }
  overlapping = Rect { left: 1, top: 0, width: 4, height: 5 }
  expect clean(rough, [in_either_order(first, beside, grow_by_one)]).mask == rough
  expect clean(rough, [in_either_order(first, overlapping, grow_by_one)]).changed
    == dots(rough, [(1, 1), (1, 2), (1, 3)])
}

test "rectangles at the ends of Int change nothing, and don't panic" {
  rough = dots(Mask.new(5, 5), [(2, 2)])
  farthest = Rect { left: Int.max_value(), top: Int.max_value(), width: 5, height: 5 }
  corner = each(0, Int.min_value(), Int.max_value())
  other = Rect { left: corner, top: corner, width: 5, height: 5 }
  expect clean(rough, [in_either_order(farthest, other, grow_by_one)]).mask == rough
}

test "two rectangles that would cut a fork's tip loose leave it whole, in either order" {
  rough = drawn(forked_whisker)
  step = each(
    within(0, 0, 10, 5, within(6, 0, 10, 5, trim_under(100))),
    within(6, 0, 10, 5, within(0, 0, 10, 5, trim_under(100))),
  )

  expect clean(rough, [step]).mask == rough
}

test "a branch in two rectangles is trimmed, though one of them alone would spare it" {
  rough = drawn(forked_whisker)
  step = each(
    within(6, 3, 3, 1, within(6, 0, 4, 5, trim_under(100))),
    within(6, 0, 4, 5, within(6, 3, 3, 1, trim_under(100))),
  )

  expect clean(rough, [step]).changed == dots(rough, [(6, 3), (7, 3), (8, 3)])
}

test "trimming in several rectangles is the same as in their overlap" (seed: u64) {
  var rng = random.new(seed)
  grid = samples.bushy_whisker(edit rng)
  for _ in 0..20 {
    (overlap, _) = samples.any_area(edit rng, grid)

    // Each of these reaches past the overlap on a different side.
    Rect { left, top, width, height } = overlap
    extra = rng.between(1, 9)
    var areas = [
      Rect { ..overlap, left: left - extra, width: width + extra },
      Rect { ..overlap, top: top - extra, height: height + extra },
      Rect { ..overlap, width: width + extra },
      Rect { ..overlap, height: height + extra },
    ]

    rng.shuffle(edit areas)
    var step = trim_under(100)
    for area in areas[..rng.between(2, 4)] { step = :within(area, step) }
    expect clean(packed(grid), [step]).mask
      == clean(packed(grid), [:within(overlap, trim_under(100))]).mask
  }
}

// --- Generated recipes ---

test "no recipe makes product out of nothing" (seed: u64) {
  var rng = random.new(seed)
  blank = Mask.new(rng.between(1, 130), rng.between(1, 9))
  recipe = List.filled_by(rng.between(1, 4), _ => any_step(edit rng).0)
  expect clean(blank, recipe).bounds is none
}

test "any recipe matches the same one done pixel by pixel" (seed: u64) {
  var rng = random.new(seed)
  rough = any_grid(edit rng)
  expect_plain_result(edit rng, rough, is_marked: true)
}

test "any recipe without marks matches the same one done pixel by pixel" (seed: u64) {
  var rng = random.new(seed)
  rough = any_grid(edit rng)
  expect_plain_result(edit rng, rough, is_marked: false)
}

// These masks are thin, to keep the plain version quick. test/drawn_recipes.stet has some that are
// tall and wide at once.
test "any recipe matches on a mask of several bands" (seed: u64, is_marked: Bool) {
  var rng = random.new(seed)
  width = [1, 5, 12, 66][rng.below(4)]
  rough = tall_grid(edit rng, width)
  expect_plain_result(edit rng, rough, is_marked)
}

test "any recipe matches on a mask of several tiles" (seed: u64, is_marked: Bool) {
  var rng = random.new(seed)
  (width, height) = ([1537, 1793, 1857, 3600][rng.below(4)], rng.between(1, 6))
  rough = grid_of_size(edit rng, width, height)
  expect_plain_result(edit rng, rough, is_marked)
}

test "any recipe matches on a mask that's shared among cores" (seed: u64, is_marked: Bool) {
  set_time_limit(120s)
  var rng = random.new(seed)
  height = rng.between(16_384, 16_700)
  rough = banded_grid(edit rng, 3, height)
  expect_plain_result(edit rng, rough, is_marked)
}

test "trimming sees the brush steps before it, and may come twice" (seed: u64, is_marked: Bool) {
  var rng = random.new(seed)
  (rough, shape, offsets) = samples.ragged_scene(edit rng)
  under = samples.any_limit(edit rng)
  trim = (Step.trim_whiskers(shape, under), plain.Step.trim_whiskers(offsets, under))
  grow = (Step.grow(Brush.rectangle(1, 3)), plain.Step.grow(plain.offsets(1, 3, (_, _) => true)))
  expect recipes.first_mistake(edit rng, rough, [trim, grow, trim], is_marked) is none
}

test "any recipe with rectangles matches the plain version" (seed: u64, is_marked: Bool) {
  var rng = random.new(seed)
  rough = if rng.chance(0.2) { tall_grid(edit rng, 12) } else { any_grid(edit rng) }
  steps = List.filled_by(rng.between(1, 4), _ => {
    step = any_step(edit rng)
    recipes.confined(edit rng, step, rough)
  })

  expect recipes.first_mistake(edit rng, rough, steps, is_marked) is none
}

test "trimming in rectangles matches on a ragged mask" (seed: u64, is_marked: Bool) {
  var rng = random.new(seed)
  (rough, shape, offsets) = samples.ragged_scene(edit rng)
  trim = (Step.trim_whiskers(shape, under: 300), plain.Step.trim_whiskers(offsets, 300))
  steps = List.filled_by(3, _ => recipes.confined(edit rng, trim, rough))
  expect recipes.first_mistake(edit rng, rough, steps, is_marked) is none
}
