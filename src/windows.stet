// Finds the small regions that fit in a window, which is one word wide.
//
// Every region has a top, which is a run that touches nothing of it in the row above. Vector code
// finds those, and then each is flooded a whole row of its window at a time. A flood stops as soon
// as it has too many pixels, so the large regions cost next to nothing. A region is flipped by the
// band that has its highest row.

part of regions

const window_height = 48

// How far a window may reach into the next band.
const rows_past_band = 16

// Some of the pixels left..left + 64 of row y.
data Strip { y: Size, left: Size, pixels: u64 }

// What a band leaves to be done once the others are finished.
data Leftovers { flips_below: List<Strip> = [], unsettled: List<Pixel> = [] }

// Flips the small regions that fit in a window. Returns a pixel of every other one that may be
// small.
fn flip_in_windows(
  edit mask: Mask,
  search: Search,
  spare: Mask?,
  task: ProofOnly<Task>,
) -> List<Pixel> {
  proved require is_for(task, search, spare), picture.shows(mask, task.picture)
  claim is_partway(task, mask)
  claim every spot: Spot {
    if is_pending(task, mask, spot) {
      any head: Spot { task.joins(spot, head) and is_among(result, head) }
    }
  }

  halos = mask.halos(1, rows_past_band)
  blank_row = List.filled(mask.stride(), u64(0))
  var leftovers = List.filled(halos.size, Leftovers {})
  width = mask.width
  prove every n in 0..halos.size {
    surroundings_of(n, halos, blank_row, width, spare, task)
      .suit(mask.band(n), words_for(width) * share_of(task, n).height(), search.kind, search.under)
  } by {
    spec around = surroundings_of(n, halos, blank_row, width, spare, task)
    band_is_in_frame(mask, n)
    quotient(
      words_for(width) * share_of(task, n).height(),
      words_for(width),
      share_of(task, n).height(),
    )
    if spare is some(marks) {
      band_is_in_frame(marks, n)
      if n + 1 < halos.size { band_is_in_frame(marks, n + 1) }
    }

    prove around.has_marks(around.spared, around.first_y)
    prove around.has_marks(around.spared_below, around.first_y + band_height)
    prove around.share().is_fresh(mask.band(n))
    prove around.is_true(words_for(width) * share_of(task, n).height(), search.kind, search.under)
  }

  spec before = mask
  mask.edit_bands_with(edit leftovers, (number, edit band, edit left_over) => {
    around = surroundings_of(number, halos, blank_row, width, spare, task)
    left_over = match search.kind {
      :speck => flip_specks(edit band, around, search.under)
      :hole => flip_holes(edit band, around, search.under)
    }
  })

  spec in_bands = mask
  prove every n, left_over in leftovers { share_of(task, n).is_done(mask.band(n), left_over) } by {
    spec around = surroundings_of(n, halos, blank_row, width, spare, task)
    prove identical(around.share(), share_of(task, n))
    prove around.suit(
      before.band(n),
      words_for(width) * share_of(task, n).height(),
      search.kind,
      search.under,
    )
  }

  var runs = List<Run>()
  for number, left_over in leftovers {
    invariant mask.has_size_of(in_bands)
    invariant every spot: Spot {
      (mask.has(spot.x, spot.y) != in_bands.has(spot.x, spot.y))
        == (spot.y / band_height <= number and strips_from_above(leftovers, spot))
    }

    prove share_of(task, number).are_below(left_over.flips_below) by {
      unfold share_of(task, number).is_done(in_bands.band(number), left_over)
      unfold share_of(task, number).is_partway(in_bands.band(number), left_over.flips_below)
    }

    flip_strips(edit mask, left_over.flips_below, edit runs)
  }

  proof shares_add_up(task, in_bands, leftovers, mask)
  unsettled = leftovers.flat_map(left_over => left_over.unsettled)
  prove every left_over in leftovers {
    every pixel in left_over.unsettled { unsettled.has(pixel) }
  }

  unsettled
}

// `runs` is scratch space.
fn flip_strips(edit mask: Mask, strips: [Strip], edit runs: List<Run>) {
  proved require are_apart(strips)
  claim mask.has_size_of(old mask)
  claim every spot: Spot {
    (mask.has(spot.x, spot.y) != (old mask).has(spot.x, spot.y)) == is_in_strips(strips, spot)
  }

  for done, strip in strips {
    invariant every spot: Spot {
      (mask.has(spot.x, spot.y) != (old mask).has(spot.x, spot.y))
        == is_in_strips(strips[..done], spot)
    }

    spec before = mask
    rows.list_runs([strip.pixels], strip.y, edit runs)
    for at, run in runs {
      invariant every spot: Spot {
        (mask.has(spot.x, spot.y) != before.has(spot.x, spot.y))
          == any earlier in runs[..at] { earlier.has(spot.x - strip.left, spot.y) }
      }

      mask.flip_run(run.y, strip.left + run.start, strip.left + run.end)
    }

    prove every spot: Spot {
      (mask.has(spot.x, spot.y) != before.has(spot.x, spot.y)) == strip.has(spot)
    } by {
      prove strip.has(spot) == (spot.y == strip.y and rows.has([strip.pixels], spot.x - strip.left))
    }
  }
}

// The rows next to a band, and the marks for it and the next one, which are empty if it has none.
data Surroundings {
  task: ProofOnly<Task>,
  width: Side,
  first_y: Size,
  above: [u64],
  below: [u64],
  spared: [u64],
  spared_below: [u64],
}

fn surroundings_of(
  number: Size,
  halos: [Halo],
  blank_row: [u64],
  width: Side,
  spare: Mask?,
  task: ProofOnly<Task>,
) -> Surroundings {
  Surroundings {
    task,
    width,
    first_y: number * band_height,
    // With background above the frame, no hole has its top in the first row.
    above: if number == 0 { blank_row } else { halos[number].above },
    below: halos[number].below,
    spared: if spare is some(marks) { marks.band(number) } else { [] },
    spared_below: if spare is some(marks) and number + 1 < halos.size {
      marks.band(number + 1)
    } else {
      []
    },
  }
}

// Each kind gets its own copy of the code.
simd fn flip_specks(edit band: [u64], around: Surroundings, under: Size) -> Leftovers {
  claim if around.suit(old band, band.size, :speck, under) {
    around.share().is_done(band, result) and around.is_clear_past_frame(band)
  }

  claim terminates

  flip_in_band(edit band, around, :speck, under)
}

simd fn flip_holes(edit band: [u64], around: Surroundings, under: Size) -> Leftovers {
  claim if around.suit(old band, band.size, :hole, under) {
    around.share().is_done(band, result) and around.is_clear_past_frame(band)
  }

  claim terminates

  flip_in_band(edit band, around, :hole, under)
}

// A region's pixels in each row of its window. The first item stands for the row above the window,
// and the last two for rows below it.
type Found = [u64; window_height + 3]

// What a flood learned. A small region has `depth` rows.
type Verdict = stays | small(depth: Size) | unknown

inline fn flip_in_band(
  edit band: [u64],
  around: Surroundings,
  kind: Kind,
  under: Size,
) -> Leftovers {
  // A parallel loop's closure can't have a `proved require`, so the claims have this as a
  // condition.
  spec is_set_up = around.suit(old band, (old band).size, kind, under)
  spec share = around.share()

  require band.size % words_for(around.width) == 0, around.below.size % words_for(around.width) == 0
  claim if is_set_up {
    share.is_done(band, result) and around.is_clear_past_frame(band)
  }

  stride = words_for(around.width)
  var with_tops = List<Size>()
  find_tops(band[..stride], around.above, kind, 0, edit with_tops)
  spec in_first_row = with_tops
  find_tops(band[stride..], band[..band.size - stride], kind, stride, edit with_tops)

  var left_over = Leftovers {}, found: Found = [0; window_height + 3]
  proof if is_set_up {
    prove share.is_partway(band, []) by { unfold share.is_partway(band, []) }
    prove every spot: Spot {
      if share.owes(band, left_over, spot) { is_listed(with_tops, share.word_of(spot)) }
    } by {
      head_is_found(band, [], around, kind, under, spot)
      spec word = share.word_of(spot)
      prove if word < stride {
        is_listed(in_first_row, word)
      } else {
        band[stride..][word - stride] == band[word]
      }
    }
  }

  var y: Size = 0, row_start: Size = 0
  for done, at in with_tops {
    invariant row_start == y * stride and every later in with_tops[done..] { row_start <= later }
    invariant if is_set_up {
      share.is_partway(band, left_over.flips_below) and every spot: Spot {
        if share.owes(band, left_over, spot) { is_listed(with_tops[done..], share.word_of(spot)) }
      }
    }

    while at >= row_start + stride {
      invariant row_start == y * stride and row_start <= at

      (y, row_start) = (y + 1, row_start + stride)
    }

    above = if y == 0 { around.above[at] } else { band[at - stride] }
    var tops = top_ends(band[at], above, kind)
    proof if is_set_up {
      prove every spot: Spot {
        if share.owes(band, left_over, spot) and share.word_of(spot) == at {
          spot.y == around.first_y + y
            and spot.x / 64 == at - row_start
            and is_set(tops, spot.x % 64)
        }
      } by {
        head_is_found(band, left_over.flips_below, around, kind, under, spot)
        fewer_rows(y, spot.y - around.first_y, stride)
        fewer_rows(spot.y - around.first_y, y, stride)
      }
    }

    while tops != 0 {
      invariant if is_set_up {
        share.is_partway(band, left_over.flips_below) and every spot: Spot {
          if share.owes(band, left_over, spot) {
            is_listed(with_tops[done + 1..], share.word_of(spot))
              or (spot.y == around.first_y + y
                and spot.x / 64 == at - row_start
                and is_set(tops, spot.x % 64))
          }
        }
      }

      x = 64 * (at - row_start) + tops.trailing_zeros()
      proof lowest_bit(tops)
      tops &= tops - 1
      if x >= around.width { continue }  // Background that runs into the padding is at the frame.

      settle(
        edit band,
        around,
        kind,
        under,
        Window.around(x, y, stride),
        x,
        edit found,
        edit left_over,
      )
    }
  }

  proof if is_set_up {
    nothing_is_past_frame(around, band, left_over.flips_below, kind, under)
    unfold share.is_done(band, left_over)
  }

  left_over
}

// Floods from pixel x of a window's first row, and acts on the verdict.
inline fn settle(
  edit band: [u64],
  around: Surroundings,
  kind: Kind,
  under: Size,
  window: Window,
  x: Size,
  edit found: Found,
  edit left_over: Leftovers,
) {
  spec share = around.share()
  spec is_set_up = around.is_true((old band).size, kind, under)
    and share.is_partway(old band, old left_over.flips_below)

  proved require window.fits(band, around), window.has_seed_at(x)
  claim if is_set_up { share.is_partway(band, left_over.flips_below) }
  claim if is_set_up {
    every spot: Spot {
      if share.owes(band, left_over, spot) {
        share.owes(old band, old left_over, spot)
          and spot != Spot { x, y: around.first_y + window.y }
      }
    }
  }

  scope: ProofOnly<Scope> = proof_only(around.scope(band, kind, under, window.left, x, window.y))
  proof {
    scope_is_of(band, around, window, kind, under, x)
    if is_set_up {
      scope_is_true(band, left_over.flips_below, around, kind, under, window.left, x, window.y)
    }
  }

  verdict = flood_down(band, around, window, kind, under, edit found, scope)
    else flood_any_way(band, around, window, kind, under, edit found, scope)

  match verdict {
    :stays => {}
    :unknown => left_over.unsettled.push(Pixel { x, y: around.first_y + window.y })
    :small(depth) => {
      proof if is_set_up { only_marks_save(scope, found[1..depth + 1]) }

      flip_found(edit band, around, window, found[1..depth + 1], edit left_over.flips_below, scope)
    }
  }
}

// Lists the words that may have a top, numbering them from `first`.
inline fn find_tops(
  words: [u64],
  above: [u64],
  kind: Kind,
  first: Size,
  edit with_tops: List<Size>,
) {
  require above.size == words.size
  proved require is_rising(with_tops, first)
  claim is_rising(with_tops, first + words.size) and (old with_tops).is_prefix_of(with_tops)
  claim every at in 0..words.size {
    if top_ends(words[at], above[at], kind) != 0 { is_listed(with_tops, first + at) }
  }

  whole = words.size - words.size % 64
  for number in 0..words.size / 64 {
    invariant is_rising(with_tops, first + 64 * number) and (old with_tops).is_prefix_of(with_tops)
    invariant every at in 0..64 * number {
      if top_ends(words[at], above[at], kind) != 0 { is_listed(with_tops, first + at) }
    }

    start = 64 * number
    (block, block_above) = (words[start..start + 64], above[start..start + 64])
    var hits = masks.bitmask_x64(k => top_ends(block[k], block_above[k], kind) != 0)
    while hits != 0 {
      invariant is_rising(with_tops, first + start + hits.trailing_zeros())
        and (old with_tops).is_prefix_of(with_tops)
      invariant every at in 0..start + 64 {
        if top_ends(words[at], above[at], kind) != 0 {
          is_listed(with_tops, first + at) or (at >= start and is_set(hits, at - start))
        }
      }

      with_tops.push(first + start + hits.trailing_zeros())
      proof lowest_bit(hits)
      hits &= hits - 1
    }
  }

  for at in whole..words.size {
    invariant is_rising(with_tops, first + at) and (old with_tops).is_prefix_of(with_tops)
    invariant every done in 0..at {
      if top_ends(words[done], above[done], kind) != 0 { is_listed(with_tops, first + done) }
    }

    if top_ends(words[at], above[at], kind) != 0 { with_tops.push(first + at) }
  }
}

spec fn is_listed(numbers: [Size], number: Int) -> Bool {
  any listed in numbers { listed == number }
}

// Whether numbers are in order, and are all below `end`.
spec fn is_rising(numbers: [Size], end: Int) -> Bool {
  every j, number in numbers {
    number < end and every i in 0..j { numbers[i] < number }
  }
}

// The last pixel of each run in a word that touches nothing in the word above. It doesn't look at
// the words to either side, so it finds every top, and a few runs that aren't.
inline fn top_ends(word: u64, above: u64, kind: Kind) -> u64 {
  open = word ^ flip_for(not kind.is_product)
  untouched = open & ~reach_of(above ^ flip_for(not kind.is_product), kind)

  // Adding 1 at the start of a run carries through it, up to its first pixel that's touched.
  starts = open & ~(open <<% 1)
  untouched & ~(untouched +% starts) & ~(open >> 1)
}

// The pixels of the next row that these are joined to.
inline fn reach_of(pixels: u64, kind: Kind) -> u64 {
  claim every bit in 0..64 { is_set(result, bit) == reaches(pixels, kind, bit) }

  if kind.joins_at_corners { pixels | (pixels <<% 1) | (pixels >> 1) } else { pixels }
}

// Floods a region that can be followed straight down from its top, within the band, as most can.
// Returns none for any other. A region that goes on above the window is left to its real top.
inline fn flood_down(
  band: [u64],
  around: Surroundings,
  window: Window,
  kind: Kind,
  under: Size,
  edit found: Found,
  scope: ProofOnly<Scope>,
) -> Verdict? {
  proved require scope.is_of(band, around, window, kind, under)
  claim if not scope.sees_seed() {
    result is some(:stays)
  } else if result is some(verdict) {
    scope.is_right(verdict, found)
  }

  flip = flip_for(not kind.is_product)
  var open = window.load(band, window.top) ^ flip
  proof loaded_from_band(band, around, window, 0, window.top)
  if open & window.seed == 0 { return :stays }  // It has been flipped, from another of its tops.
  var pixels = runs_of(open, window.seed)
  proof {
    region_is_closed(scope, 1, 1)
    prove is_within(window.seed, scope.region(1))
      and is_within(window.seed, open)
      and window.seed != 0
    goes_above(scope, pixels)
  }

  if reach_of(pixels, kind) & (window.load_near(band, around, -1) ^ flip) != 0 { return :stays }

  var size = 0, columns = u64(0), passed_by = u64(0), row_start = window.top
  var depth: Size = 0
  while depth < window_height {
    invariant open == scope.opens[depth + 1]
    invariant scope.is_part(found, depth) and size == pixel_count(found[1..depth + 1])
    invariant if is_off_sides(columns) {
      every n in 1..depth + 1 { is_off_sides(found[n]) }
    }

    invariant every n in 1..depth { scope.is_settled(n + 1, found[n + 1], found[n]) }
    invariant depth == 0 or scope.is_settled(depth + 1, pixels, found[depth])
    invariant if passed_by == 0 {
      scope.is_settled(depth, row_of(found, depth, depth), pixels) and every n in 1..depth + 1 {
        scope.is_settled(n - 1, row_of(found, depth, n - 1), found[n])
      }
    }

    depth += 1
    found[depth] = pixels
    size += pixels.count_ones()
    columns |= pixels
    prove size == pixel_count(found[1..depth + 1])
    proof too_large(scope, found, depth)
    if size >= under { return :stays }

    row_start += window.stride
    if row_start >= band.size { return none }
    others = open & ~pixels
    open = window.load(band, row_start) ^ flip
    proof {
      loaded_from_band(band, around, window, depth, row_start)
      fewer_rows(depth, scope.opens.size - 1, window.stride)
      prove open == scope.opens[depth + 1]
    }

    touched = reach_of(pixels, kind) & open
    if touched == 0 {
      if passed_by != 0 { return none }
      prove scope.is_settled(depth + 1, 0, found[depth])
      proof has_found_all(scope, found, depth)
      return verdict_of(columns, depth)
    }

    proof {
      region_is_closed(scope, depth + 1, depth)
      reach_is_within(pixels, scope.region(depth), open, scope.region(depth + 1), kind)
    }

    pixels = runs_of(open, touched)
    passed_by |= reach_of(pixels, kind) & others
    proof nothing_left(pixels, scope.opens[depth], found[depth], kind)
  }

  :unknown
}

// Floods a region of any shape, going back up a row whenever it finds more of it there.
fn flood_any_way(
  band: [u64],
  around: Surroundings,
  window: Window,
  kind: Kind,
  under: Size,
  edit found: Found,
  scope: ProofOnly<Scope>,
) -> Verdict {
  proved require scope.is_of(band, around, window, kind, under)
  proved require scope.sees_seed()
  claim scope.is_right(result, found)

  flip = flip_for(not kind.is_product)
  last = min(window_height, (band.size + around.below.size - window.top) / window.stride)
  (found[0], found[1], found[2]) = (0, 0, 0)
  var size = 0, columns = u64(0), depth: Size = 0, n: Size = 1
  while n <= depth + 1 {
    invariant scope.is_part(found, depth) and size == pixel_count(found[1..depth + 1])
    invariant found[0] == 0 and found[depth + 1] == 0 and found[depth + 2] == 0
    invariant 1 <= n <= depth + 2 and (n <= depth + 1 or size < under)
    invariant if depth == 0 { n == 1 } else { is_within(window.seed, found[1]) }
    invariant if is_off_sides(columns) {
      every m in 1..depth + 1 { is_off_sides(found[m]) }
    }

    invariant every m in 0..n { scope.is_settled(m, found[m], found[m + 1]) }
    invariant every m in 1..n { scope.is_settled(m, found[m], found[m - 1]) }

    // It only goes back up a row after finding more pixels.
    decreases (max(under - size, 0), window_height + 2 - n)

    proof too_large(scope, found, depth)
    if size >= under { return :stays }
    if n > last { return :unknown }

    open = window.load_near(band, around, n - 1) ^ flip
    near = if depth == 0 { window.seed } else { reach_of(found[n - 1] | found[n + 1], kind) }
    touched = near & open & ~found[n]
    proof {
      prove open == scope.opens[n]
      touched_is_new(scope, found, depth, n, near, touched)
    }

    if touched != 0 {
      fresh = runs_of(open, touched)
      spec before = found
      spec depth_before = depth
      found[n] |= fresh
      (size, columns, depth) = (size + fresh.count_ones(), columns | fresh, max(depth, n))
      found[depth + 2] = 0
      proof found_more(scope, before, found, depth_before, n, touched, fresh)

      open_above = window.load_near(band, around, n - 2) ^ flip
      proof {
        nothing_left(fresh, open_above, found[n - 1], kind)
        if n == 1 { goes_above(scope, fresh) }
      }

      if reach_of(fresh, kind) & open_above & ~found[n - 1] != 0 {
        if n == 1 { return :stays }
        n -= 1
        continue
      }

      proof takes_in_both(found[n - 1], open_above, before[n], fresh, kind)
    }

    prove scope.is_settled(n, found[n], found[n - 1])
      and scope.is_settled(n, found[n], found[n + 1])
    n += 1
  }

  proof has_found_all(scope, found, depth)
  verdict_of(columns, depth)
}

// The first and last pixels of a window's row.
const sides: u64 = 0x8000_0000_0000_0001

// A region that has reached a side of its window may go on beyond it.
inline fn verdict_of(columns: u64, depth: Size) -> Verdict {
  claim result == if is_off_sides(columns) { Verdict.small(depth) } else { Verdict.unknown }

  if columns & sides == 0 { :small(depth) } else { :unknown }
}

// The runs of `open` that have any of `touched`.
inline fn runs_of(open: u64, touched: u64) -> u64 {
  proved require touched != 0 and is_within(touched, open)
  claim is_within(touched, result) and is_whole(result, open)
  claim every others: u64 {
    if is_within(touched, others) and is_whole(others, open) { is_within(result, others) }
  }

  proof as_words(touched, open)

  // Go down to the start of the first run. Then a carry takes each to its end.
  gaps_below = ~open & (touched -% 1)
  seeds = touched | (u64(1) << gaps_below.bit_width())
  var runs = (open & ~(open +% seeds)) | seeds
  proof {
    prove runs == carried(open, touched)
    as_words((runs <<% 1) & open, runs)
    prove every others: u64 {
      if is_within(touched, others) and is_whole(others, open) { is_within(runs, others) }
    } by {
      as_words(touched, others)
      as_words(others, open)
      carry_stays_in_runs(open, touched, others)
    }
  }

  // A later run may still lack its start.
  while (runs >> 1) & open & ~runs != 0 {
    invariant is_within(touched, runs) and is_within(runs, open)
    invariant every bit in 1..64 {
      if is_set(open, bit) and is_set(runs, bit - 1) { is_set(runs, bit) }
    }

    invariant every others: u64 {
      if is_within(touched, others) and is_whole(others, open) { is_within(runs, others) }
    }

    decreases rows.all_ones - runs

    runs |= (runs >> 1) & open
  }

  runs
}

// Flips a small region whose top is in its window's first row, unless it has a marked pixel. Its
// rows in the next band are added to `flips_below`.
inline fn flip_found(
  edit band: [u64],
  around: Surroundings,
  window: Window,
  found: [u64],
  edit flips_below: List<Strip>,
  scope: ProofOnly<Scope>,
) {
  spec share = around.share()
  spec is_set_up = scope.is_ready_to_flip(old band, old flips_below, around, window, found)

  claim if is_set_up { share.is_partway(band, flips_below) }
  claim if is_set_up {
    every spot: Spot {
      share.did(band, flips_below, spot)
        == (share.did(old band, old flips_below, spot)
          or (share.task.flips(scope.seed) and scope.finds(found, spot)))
    }
  }

  in_band: Size = min(found.size, band_height - window.y)
  if window.has_any(around.spared, window.y, found[..in_band])
      or window.has_any(around.spared_below, 0, found[in_band..]) {
    return
  }

  proof if is_set_up {
    marks_are_seen(scope, around, window, found, in_band)
    prove every spot: Spot {
      if scope.finds(found, spot) { not share.did(band, flips_below, spot) }
    }
  }

  for n in in_band..found.size {
    invariant if is_set_up {
      share.are_below(flips_below) and every spot: Spot {
        is_in_strips(flips_below, spot)
          == (is_in_strips(old flips_below, spot)
            or (scope.finds(found, spot) and in_band <= spot.y - scope.seed.y < n))
      }
    }

    strip = Strip { y: around.first_y + window.y + n, left: window.left, pixels: found[n] }

    flips_below.push(strip)
  }

  window.flip_rows(edit band, found[..in_band])
  proof if is_set_up {
    flipped_region(share, old band, old flips_below, band, flips_below, scope.seed)
  }
}

// The pixels left..left + 64 of some rows. The first is the band's row y, which starts at its word
// `top`. `seed` is the pixel of that row to flood from.
type Window { left: Size, y: Size, top: Size, stride: Side, seed: u64 }
  claim @left + 64 <= 64 * @stride and @top == @y * @stride

inline fn Window.around(x: Size, y: Size, stride: Side) -> Window {
  proved require x < 64 * stride
  claim result.y == y, result.stride == stride, result.has_seed_at(x)

  left = (x - 32).clamp(0, 64 * stride - 64)
  Window { left, y, top: y * stride, stride, seed: u64(1) << (x - left) }
}

spec fn Window.has_seed_at(self, x: Int) -> Bool {
  0 <= x - @left < 64 and every bit in 0..64 { is_set(@seed, bit) == (bit == x - @left) }
}

// If the window starts a word, these two are the same word.
inline fn Window.first_word(self) -> Size { @left / 64 }

inline fn Window.second_word(self) -> Size { (@left + 63) / 64 }

inline fn Window.load(self, words: [u64], row_start: Size) -> u64 {
  claim result == @word_in(words, row_start)

  rows.straddling(words[row_start + @first_word()], words[row_start + @second_word()], @left % 64)
}

// Loads the row that's n below the top, which may be in the band above or below.
inline fn Window.load_near(self, band: [u64], around: Surroundings, n: Int) -> u64 {
  proved require @fits(band, around), @y + n >= -1
  claim result == around.view_word(band, @left, @y + n)

  proof loaded_near(band, around, self, n)
  row_start = @top + n * @stride
  if row_start < 0 { return @load(around.above, 0) }
  if row_start < band.size {
    @load(band, row_start)
  } else {
    @load(around.below, row_start - band.size)
  }
}

// Whether a band of marks has any of the pixels, from its row y down to its last.
inline fn Window.has_any(self, marks: [u64], y: Size, found: [u64]) -> Bool {
  claim result == @is_any_marked(marks, y, found)

  var row_start = y * @stride
  for n, pixels in found {
    invariant row_start == (y + n) * @stride
    invariant every done in 0..n { not @is_marked(marks, y + done, found[done]) }

    if row_start >= marks.size { break }

    if @load(marks, row_start) & pixels != 0 { return true }
    row_start += @stride
  }

  false
}

spec fn Window.is_any_marked(self, marks: [u64], y: Int, found: [u64]) -> Bool {
  any n in 0..found.size { @is_marked(marks, y + n, found[n]) }
}

spec fn Window.is_marked(self, marks: [u64], y: Int, pixels: u64) -> Bool {
  any bit in 0..64 {
    is_set(pixels, bit) and band_has(marks, @stride, @left + bit, y)
  }
}

// Flips some pixels in each of the window's first rows.
inline fn Window.flip_rows(self, edit band: [u64], found: [u64]) {
  claim @has_flipped(old band, band, found, found.size)

  for n, pixels in found {
    spec before = band
    row_start = @top + n * @stride
    band[row_start + @first_word()] ^= pixels <<% (@left % 64)
    spec halfway = band
    band[row_start + @second_word()] ^= (pixels >> 1) >> (63 - @left % 64)
    proof flipped_row(self, before, halfway, band, @y + n, pixels)
  }
}

spec fn Window.has_flipped(self, before: [u64], after: [u64], found: [u64], count: Int) -> Bool {
  every x: Int, y: Int {
    (band_has(after, @stride, x, y) != band_has(before, @stride, x, y))
      == (0 <= y - @y < min(count, found.size)
        and 0 <= x - @left < 64
        and is_set(found[y - @y], x - @left))
  }
}
