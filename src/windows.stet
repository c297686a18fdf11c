// Finds the small regions that fit in a window, which is one word wide.
//
// Every region has a top, which is a run that touches nothing of it in the row above. Vector code
// finds those, and then each is flooded a whole row of its window at a time. A flood stops as soon
// as it has too many pixels, so the large regions cost next to nothing. A region is flipped by the
// band that has its highest row.

part of regions

// How far a window may reach into the next band.
const rows_past_band = 16

// Some of the pixels left..left + 64 of row y.
data Strip { y: Size, left: Size, pixels: u64 }

// What a band leaves to be done once the others are finished. It's crowded if it has more unsettled
// tops than words, as a fine pattern can. Then it lists no more, and the union-find takes over.
data Leftovers {
  flips_below: List<Strip> = [],
  unsettled: List<Pixel> = [],
  is_crowded: Bool = false,
}

// Flips the small regions that fit in a window. Returns a pixel of every other one that may be
// small, or none if there are too many to flood.
fn flip_in_windows(
  edit mask: Mask,
  search: Search,
  protected: Mask?,
  task: ProofOnly<Task>,
) -> List<Pixel>? {
  proved require is_for(task, search, protected), picture.shows(mask, task.picture)
  claim is_partway(task, mask)
  claim every spot: Spot {
    if result is some(seeds) and is_pending(task, mask, spot) {
      any head: Spot { task.joins(spot, head) and is_among(seeds, head) }
    }
  }

  halos = mask.halos(1, rows_past_band)
  blank_row = List.filled(mask.stride(), u64(0))
  var leftovers = List.filled(halos.size, Leftovers {})
  width = mask.width
  spec before = mask
  mask.edit_bands_with(edit leftovers, (number, edit band, edit left_over) => {
    around = surroundings_of(number, halos, blank_row, width, protected, task)
    left_over = match search.kind {
      :speck => flip_specks(edit band, around, search.under)
      :hole => flip_holes(edit band, around, search.under)
    }
  })

  spec in_bands = mask
  prove every n, left_over in leftovers { share_of(task, n).is_done(mask.band(n), left_over) } by {
    surroundings_suit(
      surroundings_of(n, halos, blank_row, width, protected, task),
      before,
      halos,
      n,
      search,
      protected,
      task,
    )
  }

  var runs = List<Run>()
  for number, left_over in leftovers {
    invariant mask.has_size_of(in_bands)
    invariant every spot: Spot {
      (mask.has(spot.x, spot.y) != in_bands.has(spot.x, spot.y))
        == (spot.y / band_height <= number and strips_from_above(leftovers, spot))
    }

    prove share_of(task, number).are_below(left_over.flips_below) by {
      unfold share_of(task, number).is_done(in_bands.band(number), left_over)
      unfold share_of(task, number).is_partway(in_bands.band(number), left_over.flips_below)
    }

    flip_strips(edit mask, left_over.flips_below, edit runs)
  }

  proof shares_add_up(task, in_bands, leftovers, mask)
  if leftovers.any(left_over => left_over.is_crowded) { return none }

  unsettled = leftovers.flat_map(left_over => left_over.unsettled)
  prove every left_over in leftovers {
    every pixel in left_over.unsettled { unsettled.has(pixel) }
  }

  unsettled
}

// `runs` is scratch space.
fn flip_strips(edit mask: Mask, strips: [Strip], edit runs: List<Run>) {
  proved require are_apart(strips)
  claim mask.has_size_of(old mask)
  claim every spot: Spot {
    (mask.has(spot.x, spot.y) != (old mask).has(spot.x, spot.y)) == is_in_strips(strips, spot)
  }

  for strip in strips {
    spec before = mask
    rows.list_runs([strip.pixels], strip.y, edit runs)
    for at, run in runs {
      invariant every spot: Spot {
        (mask.has(spot.x, spot.y) != before.has(spot.x, spot.y))
          == any earlier in runs[..at] { earlier.has(spot.x - strip.left, spot.y) }
      }

      mask.flip_run(run.y, strip.left + run.start, strip.left + run.end)
    }

    prove every spot: Spot {
      (mask.has(spot.x, spot.y) != before.has(spot.x, spot.y)) == strip.has(spot)
    } by {
      prove strip.has(spot) == (spot.y == strip.y and rows.has([strip.pixels], spot.x - strip.left))
    }
  }
}

// The rows next to a band, and the protected pixels of it and the next, which are empty if it has
// none.
data Surroundings {
  task: ProofOnly<Task>,
  width: Side,
  first_y: Size,
  above: [u64],
  below: [u64],
  protected: [u64],
  protected_below: [u64],
}

fn surroundings_of(
  number: Size,
  halos: [Halo],
  blank_row: [u64],
  width: Side,
  protected: Mask?,
  task: ProofOnly<Task>,
) -> Surroundings {
  Surroundings {
    task,
    width,
    first_y: number * band_height,
    // With background above the frame, no hole has its top in the first row.
    above: if number == 0 { blank_row } else { halos[number].above },
    below: halos[number].below,
    protected: if protected is some(area) { area.band(number) } else { [] },
    protected_below: if protected is some(area) and number + 1 < halos.size {
      area.band(number + 1)
    } else {
      []
    },
  }
}

// Each kind gets its own copy of the code.
simd fn flip_specks(edit band: [u64], around: Surroundings, under: Size) -> Leftovers {
  claim if around.suit(old band, band.size, :speck, under) {
    around.share().is_done(band, result) and around.is_clear_past_frame(band)
  }

  claim terminates

  flip_in_band(edit band, around, :speck, under)
}

simd fn flip_holes(edit band: [u64], around: Surroundings, under: Size) -> Leftovers {
  claim if around.suit(old band, band.size, :hole, under) {
    around.share().is_done(band, result) and around.is_clear_past_frame(band)
  }

  claim terminates

  flip_in_band(edit band, around, :hole, under)
}

inline fn flip_in_band(
  edit band: [u64],
  around: Surroundings,
  kind: Kind,
  under: Size,
) -> Leftovers {
  // A parallel loop's closure can't have a `proved require`, so the claims have this as a
  // condition.
  spec is_set_up = around.suit(old band, (old band).size, kind, under)
  spec share = around.share()

  require band.size % words_for(around.width) == 0, around.below.size % words_for(around.width) == 0
  claim if is_set_up {
    share.is_done(band, result) and around.is_clear_past_frame(band)
  }

  // What's left for the floods takes memory by the band's size, whatever is drawn in it.
  claim result.unsettled.size <= band.size

  stride = words_for(around.width)
  var with_tops = List<Size>()
  find_tops(band[..stride], around.above, kind, 0, edit with_tops)
  spec in_first_row = with_tops
  find_tops(band[stride..], band[..band.size - stride], kind, stride, edit with_tops)

  var left_over = Leftovers {}, found: Found = [0; window_height + 3]
  proof if is_set_up {
    prove share.is_partway(band, []) by { unfold share.is_partway(band, []) }
    prove every spot: Spot {
      if share.owes(band, left_over, spot) { is_listed(with_tops, share.word_of(spot)) }
    } by {
      head_is_found(band, [], around, kind, under, spot)
      spec word = share.word_of(spot)
      prove if word < stride {
        is_listed(in_first_row, word)
      } else {
        band[stride..][word - stride] == band[word]
      }
    }
  }

  var y: Size = 0, row_start: Size = 0
  for done, at in with_tops {
    invariant left_over.unsettled.size <= band.size
    invariant row_start == y * stride and every later in with_tops[done..] { row_start <= later }
    invariant if is_set_up {
      share.is_partway(band, left_over.flips_below) and every spot: Spot {
        if share.owes(band, left_over, spot) { is_listed(with_tops[done..], share.word_of(spot)) }
      }
    }

    while at >= row_start + stride {
      invariant row_start == y * stride and row_start <= at

      (y, row_start) = (y + 1, row_start + stride)
    }

    above = if y == 0 { around.above[at] } else { band[at - stride] }
    var tops = top_ends(band[at], above, kind)
    proof if is_set_up {
      prove every spot: Spot {
        if share.owes(band, left_over, spot) and share.word_of(spot) == at {
          spot.y == around.first_y + y
            and spot.x / 64 == at - row_start
            and is_set(tops, spot.x % 64)
        }
      } by {
        head_is_found(band, left_over.flips_below, around, kind, under, spot)
        fewer_rows(y, spot.y - around.first_y, stride)
        fewer_rows(spot.y - around.first_y, y, stride)
      }
    }

    while tops != 0 {
      invariant left_over.unsettled.size <= band.size
      invariant if is_set_up {
        share.is_partway(band, left_over.flips_below) and every spot: Spot {
          if share.owes(band, left_over, spot) {
            is_listed(with_tops[done + 1..], share.word_of(spot))
              or (spot.y == around.first_y + y
                and spot.x / 64 == at - row_start
                and is_set(tops, spot.x % 64))
          }
        }
      }

      x = 64 * (at - row_start) + tops.trailing_zeros()
      proof lowest_bit(tops)
      tops &= tops - 1
      if x >= around.width { continue }  // Background that runs into the padding is at the frame.

      settle(
        edit band,
        around,
        kind,
        under,
        Window.around(x, y, stride),
        x,
        edit found,
        edit left_over,
      )
    }
  }

  proof if is_set_up {
    nothing_is_past_frame(around, band, left_over.flips_below, kind, under)
    unfold share.is_done(band, left_over)
  }

  left_over
}

// Floods from pixel x of a window's first row, and acts on the verdict.
inline fn settle(
  edit band: [u64],
  around: Surroundings,
  kind: Kind,
  under: Size,
  window: Window,
  x: Size,
  edit found: Found,
  edit left_over: Leftovers,
) {
  spec share = around.share()
  spec is_set_up = around.is_true((old band).size, kind, under)
    and share.is_partway(old band, old left_over.flips_below)

  proved require window.fits(band, around), window.has_seed_at(x)
  claim left_over.unsettled.size <= max(old left_over.unsettled.size, band.size)
  claim if is_set_up { share.is_partway(band, left_over.flips_below) }
  claim if is_set_up {
    every spot: Spot {
      if share.owes(band, left_over, spot) {
        share.owes(old band, old left_over, spot)
          and spot != Spot { x, y: around.first_y + window.y }
      }
    }
  }

  scope: ProofOnly<Scope> = proof_only(around.scope(band, kind, under, window.left, x, window.y))
  proof {
    scope_is_of(band, around, window, kind, under, x)
    if is_set_up {
      scope_is_true(band, left_over.flips_below, around, kind, under, window.left, x, window.y)
    }
  }

  verdict = flood_down(band, around, window, kind, under, edit found, scope)
    else flood_any_way(band, around, window, kind, under, edit found, scope)

  match verdict {
    :stays => {}
    :unknown if left_over.unsettled.size >= band.size => left_over.is_crowded = true
    :unknown => left_over.unsettled.push(Pixel { x, y: around.first_y + window.y })
    :small(depth) => {
      proof if is_set_up { only_protection_saves(scope, found[1..depth + 1]) }

      flip_found(edit band, around, window, found[1..depth + 1], edit left_over.flips_below, scope)
    }
  }
}

// Lists the words that may have a top, numbering them from `first`.
inline fn find_tops(
  words: [u64],
  above: [u64],
  kind: Kind,
  first: Size,
  edit with_tops: List<Size>,
) {
  require above.size == words.size
  proved require is_rising(with_tops, first)
  claim is_rising(with_tops, first + words.size) and (old with_tops).is_prefix_of(with_tops)
  claim every at in 0..words.size {
    if top_ends(words[at], above[at], kind) != 0 { is_listed(with_tops, first + at) }
  }

  whole = words.size - words.size % 64
  for number in 0..words.size / 64 {
    invariant every at in 0..64 * number {
      if top_ends(words[at], above[at], kind) != 0 { is_listed(with_tops, first + at) }
    }

    start = 64 * number
    (block, block_above) = (words[start..start + 64], above[start..start + 64])
    var hits = masks.bitmask_x64(k => top_ends(block[k], block_above[k], kind) != 0)
    while hits != 0 {
      invariant is_rising(with_tops, first + start + hits.trailing_zeros())
        and (old with_tops).is_prefix_of(with_tops)
      invariant every at in 0..start + 64 {
        if top_ends(words[at], above[at], kind) != 0 {
          is_listed(with_tops, first + at) or (at >= start and is_set(hits, at - start))
        }
      }

      with_tops.push(first + start + hits.trailing_zeros())
      proof lowest_bit(hits)
      hits &= hits - 1
    }
  }

  for at in whole..words.size {
    invariant is_rising(with_tops, first + at) and (old with_tops).is_prefix_of(with_tops)
    invariant every done in 0..at {
      if top_ends(words[done], above[done], kind) != 0 { is_listed(with_tops, first + done) }
    }

    if top_ends(words[at], above[at], kind) != 0 { with_tops.push(first + at) }
  }
}

// The last pixel of each run in a word that touches nothing in the word above. It doesn't look at
// the words to either side, so it finds every top, and a few runs that aren't.
inline fn top_ends(word: u64, above: u64, kind: Kind) -> u64 {
  open = word ^ flip_for(not kind.is_product)
  untouched = open & ~reach_of(above ^ flip_for(not kind.is_product), kind)

  // Adding 1 at the start of a run carries through it, up to its first pixel that's touched.
  starts = open & ~(open <<% 1)
  untouched & ~(untouched +% starts) & ~(open >> 1)
}

// Flips a small region whose top is in its window's first row, unless it has a protected pixel. Its
// rows in the next band are added to `flips_below`.
inline fn flip_found(
  edit band: [u64],
  around: Surroundings,
  window: Window,
  found: [u64],
  edit flips_below: List<Strip>,
  scope: ProofOnly<Scope>,
) {
  spec share = around.share()
  spec is_set_up = scope.is_ready_to_flip(old band, old flips_below, around, window, found)

  claim if is_set_up { share.is_partway(band, flips_below) }
  claim if is_set_up {
    every spot: Spot {
      share.did(band, flips_below, spot)
        == (share.did(old band, old flips_below, spot)
          or (share.task.flips(scope.seed) and scope.finds(found, spot)))
    }
  }

  in_band: Size = min(found.size, band_height - window.y)
  if window.has_any(around.protected, window.y, found[..in_band])
      or window.has_any(around.protected_below, 0, found[in_band..]) {
    return
  }

  proof if is_set_up {
    protected_are_seen(scope, around, window, found, in_band)
    prove every spot: Spot {
      if scope.finds(found, spot) { not share.did(band, flips_below, spot) }
    }
  }

  for n in in_band..found.size {
    invariant if is_set_up {
      share.are_below(flips_below) and every spot: Spot {
        is_in_strips(flips_below, spot)
          == (is_in_strips(old flips_below, spot)
            or (scope.finds(found, spot) and in_band <= spot.y - scope.seed.y < n))
      }
    }

    strip = Strip { y: around.first_y + window.y + n, left: window.left, pixels: found[n] }

    flips_below.push(strip)
  }

  window.flip_rows(edit band, found[..in_band])
  proof if is_set_up {
    flipped_region(share, old band, old flips_below, band, flips_below, scope.seed)
  }
}
