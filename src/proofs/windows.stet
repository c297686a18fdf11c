// Why the floods in windows flip whole regions, each just once, and miss none. A region belongs to
// the band that has its highest row, and is found there from one of its heads.

part of regions

// Whether a pixel ends a run in the highest row of a region that's to be flipped, or a word does.
spec fn is_head(task: Task, spot: Spot) -> Bool {
  opaque

  claim if result {
    task.flips(spot) and task.picture.is_in_frame(spot.x, spot.y)
  } by {
    region_rules.is_flippable(task, spot)
  }

  is_top(task, spot) and (spot.x % 64 == 63 or not task.is_open(Spot { x: spot.x + 1, y: spot.y }))
}

proof fn has_head(task: Task, spot: Spot) {
  require task.flips(spot), task.picture.is_in_frame(spot.x, spot.y)
  decreases (spot.y, task.picture.width - spot.x)
  claim any head: Spot { task.joins(spot, head) and is_head(task, head) }

  prove every other: Spot {
    if task.joins(spot, other) and (other.y < spot.y or (other.y == spot.y and other.x > spot.x)) {
      any head: Spot { task.joins(spot, head) and is_head(task, head) }
    }
  } by {
    region_rules.joined_pixels_agree(task, spot, other)
    has_head(task, other)
  }

  region_rules.joins_neighbor(task, spot, spot, Spot { x: spot.x + 1, y: spot.y })
}

spec fn Strip.has(self, spot: Spot) -> Bool {
  spot.y == @y and 0 <= spot.x - @left < 64 and is_set(@pixels, spot.x - @left)
}

spec fn is_in_strips(strips: [Strip], spot: Spot) -> Bool {
  any strip in strips { strip.has(spot) }
}

// One band's part in a task.
spec data Share { task: Task, first_y: Int }

spec fn Share.stride(self) -> Int { (@task.picture.width + 63) / 64 }

spec fn Share.height(self) -> Int { min(band_height, @task.picture.height - @first_y) }

spec fn Share.owns(self, spot: Spot) -> Bool {
  opaque
  (every other: Spot {
    if @task.joins(spot, other) { other.y >= @first_y }
  })
    and any other: Spot {
      @task.joins(spot, other) and other.y < @first_y + band_height
    }
}

spec fn Share.has_changed(self, band: [u64], spot: Spot) -> Bool {
  0 <= spot.y - @first_y < @height()
    and band_has(band, @stride(), spot.x, spot.y - @first_y) != @task.picture.has(spot.x, spot.y)
}

spec fn Share.is_fresh(self, band: [u64]) -> Bool {
  every spot: Spot { not @has_changed(band, spot) }
}

// Whether the band has flipped a pixel, or has left it to be flipped.
spec fn Share.did(self, band: [u64], strips: [Strip], spot: Spot) -> Bool {
  @has_changed(band, spot) or is_in_strips(strips, spot)
}

spec fn are_apart(strips: [Strip]) -> Bool {
  every j in 0..strips.size {
    every i in 0..j {
      every spot: Spot { not (strips[i].has(spot) and strips[j].has(spot)) }
    }
  }
}

spec fn Share.are_below(self, strips: [Strip]) -> Bool {
  are_apart(strips)
    and every strip in strips { 0 <= strip.y - @first_y - band_height < band_height }
}

// So far, it has flipped whole regions of its own that are to be flipped.
spec fn Share.is_partway(self, band: [u64], strips: [Strip]) -> Bool {
  opaque
  @are_below(strips)
    and (every spot: Spot {
      if @did(band, strips, spot) { @task.flips(spot) and @owns(spot) }
    })
    and every a: Spot, b: Spot {
      if @task.joins(a, b) { @did(band, strips, a) == @did(band, strips, b) }
    }
}

spec fn is_among(pixels: [Pixel], spot: Spot) -> Bool {
  any pixel in pixels { pixel.x == spot.x and pixel.y == spot.y }
}

spec fn Leftovers.passes_on(self, spot: Spot) -> Bool { @is_crowded or is_among(@unsettled, spot) }

// Whether a pixel is one of the band's heads that it has neither flipped nor passed on.
spec fn Share.owes(self, band: [u64], left_over: Leftovers, spot: Spot) -> Bool {
  is_head(@task, spot)
    and 0 <= spot.y - @first_y < band_height
    and not @did(band, left_over.flips_below, spot)
    and not left_over.passes_on(spot)
}

spec fn Share.is_done(self, band: [u64], left_over: Leftovers) -> Bool {
  opaque
  @is_partway(band, left_over.flips_below) and every spot: Spot { not @owes(band, left_over, spot) }
}

spec fn Share.word_of(self, spot: Spot) -> Int { (spot.y - @first_y) * @stride() + spot.x / 64 }

spec fn Surroundings.share(self) -> Share { Share { task: @task, first_y: @first_y } }

// Whether the surroundings are those of a band of `size` words in the task's picture.
spec fn Surroundings.is_true(self, size: Int, kind: Kind, under: Size) -> Bool {
  (picture, stride) = (@task.picture, words_for(@width))
  rows_below = max(min(picture.height - @first_y - band_height, rows_past_band), 0)
  @width == picture.width
    and @first_y < picture.height <= 1 << 56
    and kind.is_product == @task.removes_specks
    and under == @task.under
    and size == stride * @share().height()
    and size / stride == @share().height()
    and @above.size == stride
    and @below.size == stride * rows_below
    and (every x: Int {
      band_has(@above, stride, x, 0) == picture.has(x, @first_y - 1)
    })
    and (every x: Int, y: Int {
      band_has(@below, stride, x, y)
        == (0 <= y < rows_below and picture.has(x, @first_y + band_height + y))
    })
    and @has_protected(@protected, @first_y)
    and @has_protected(@protected_below, @first_y + band_height)
}

spec fn Surroundings.has_protected(self, protected: [u64], first_y: Int) -> Bool {
  every x: Int, y: Int {
    band_has(protected, words_for(@width), x, y)
      == (0 <= y < band_height and @task.is_protected(Spot { x, y: first_y + y }))
  }
}

// What a flood from pixel x of the band's row y is about, in a window that starts at `left`.
spec fn Surroundings.scope(
  self,
  band: [u64],
  kind: Kind,
  under: Int,
  left: Int,
  x: Int,
  y: Int,
) -> Scope {
  rows_left = (band.size + @below.size) / words_for(@width) - y
  Scope {
    task: @task,
    kind,
    under,
    seed: Spot { x, y: @first_y + y },
    left,
    opens: range_list(0, rows_left + 1)
      .map(n => @view_word(band, left, y + n - 1) ^ flip_for(not kind.is_product)),
  }
}

proof fn scope_is_true(
  band: [u64],
  strips: [Strip],
  around: Surroundings,
  kind: Kind,
  under: Size,
  left: Size,
  x: Size,
  y: Size,
) {
  spec scope = around.scope(band, kind, under, left, x, y)
  spec share = around.share()

  require around.is_true(band.size, kind, under), share.is_partway(band, strips)
  require y < share.height(), 0 <= x - left < 64

  claim scope.opens.size
    == share.height()
      + max(min(around.task.picture.height - around.first_y - band_height, rows_past_band), 0)
      - y
      + 1
  claim scope.sees_seed()
    == (share.task.is_open(scope.seed) and not share.did(band, strips, scope.seed))
  claim if scope.sees_seed() { scope.is_true() }

  spec rows_below =
    max(min(around.task.picture.height - around.first_y - band_height, rows_past_band), 0)
  quotient(band.size + around.below.size, words_for(around.width), share.height() + rows_below)
  unfold share.is_partway(band, strips)
  prove every n, open in scope.opens {
    every bit in 0..64 {
      is_set(open, bit)
        == (share.task.is_open(scope.spot(n, bit))
          and not share.has_changed(band, scope.spot(n, bit)))
    }
  } by {
    spec spot = scope.spot(n, bit)
    prove around.view(band, left + bit, y + n - 1)
      == (share.task.picture.has(spot.x, spot.y) != share.has_changed(band, spot))
  }

  prove scope.spot(1, x - left) == scope.seed and not is_in_strips(strips, scope.seed)
}

proof fn quotient(size: Int, stride: Int, count: Int) {
  require stride >= 1, size == stride * count, count >= 0
  claim size / stride == count
}

// top_ends finds each head that hasn't been flipped.
proof fn head_is_found(
  band: [u64],
  strips: [Strip],
  around: Surroundings,
  kind: Kind,
  under: Size,
  head: Spot,
) {
  spec share = around.share()
  spec at = share.word_of(head)

  require around.is_true(band.size, kind, under), share.is_partway(band, strips)
  require is_head(around.task, head),
    0 <= head.y - around.first_y < band_height,
    not share.did(band, strips, head)

  claim 0 <= at < band.size and (at < share.stride()) == (head.y == around.first_y)
  claim is_set(
    top_ends(
      band[at],
      if at < share.stride() { around.above[at] } else { band[at - share.stride()] },
      kind,
    ),
    head.x % 64,
  )

  spec (y, left, stride) = (head.y - around.first_y, head.x / 64 * 64, share.stride())
  fewer_rows(y, share.height(), stride)
  prove 0 <= at < band.size and (at < stride) == (y == 0)
  spec above = if at < stride { around.above[at] } else { band[at - stride] }
  spec scope = around.scope(band, kind, under, left, head.x, y)
  scope_is_true(band, strips, around, kind, under, left, head.x, y)
  prove scope.seed == head and scope.is_true()
  rows.same_bits(around.view_word(band, left, y), band[at])
  prove at - stride == (y - 1) * stride + head.x / 64
  rows.same_bits(around.view_word(band, left, y - 1), above)
  region_is_closed(scope, 1, 1)
  unfold is_head(around.task, head)
  goes_above(scope, scope.region(1))
  unfold scope.is_true()
  prove head.x % 64 == 63 or not is_set(scope.opens[1], head.x % 64 + 1) by {
    prove scope.spot(1, head.x % 64 + 1) == Spot { x: head.x + 1, y: head.y }
  }

  top_is_found(band[at], above, kind, scope.region(1), head.x % 64)
}

proof fn top_is_found(word: u64, above: u64, kind: Kind, pixels: u64, bit: rows.Bit) {
  spec open = word ^ flip_for(not kind.is_product)
  spec open_above = above ^ flip_for(not kind.is_product)

  require is_whole(pixels, open), takes_in(0, open_above, pixels, kind)
  require is_set(pixels, bit), bit == 63 or not is_set(open, bit + 1)

  claim is_set(top_ends(word, above, kind), bit)

  spec touched = reach_of(open_above, kind)
  as_words(pixels, open)
  is_blank(pixels & touched)
  carry_reaches_ends(pixels, open, touched)
  as_words(pixels & ~(open >> 1), top_ends(word, above, kind))
}

proof fn carry_reaches_ends(pixels: u64, open: u64, touched: u64) {
  spec untouched = open & ~touched

  require has_whole_runs(pixels, open), pixels & touched == 0

  claim is_subset(
    pixels & ~(open >> 1),
    untouched & ~(untouched +% (open & ~(open <<% 1))) & ~(open >> 1),
  ) by bits
}

// A small region that keeps off its window's sides is inside the frame, so only protection can save
// it.
proof fn only_protection_saves(scope: Scope, words: [u64]) {
  spec task = scope.task

  require scope.is_true(), scope.is_all(words), scope.left >= 0, scope.seed.y >= 0
  require scope.seed.y + scope.opens.size - 1 <= task.picture.height

  claim task.flips(scope.seed)
    == not any spot: Spot { scope.finds(words, spot) and task.is_protected(spot) }
  claim every spot: Spot { task.joins(scope.seed, spot) == scope.finds(words, spot) }
  claim words.size + 1 < scope.opens.size and scope.finds(words, scope.seed)

  region_rules.joins_itself(task, scope.seed)
  prove every spot: Spot {
    if task.joins(scope.seed, spot) { spot.x < task.picture.width }
  } by {
    region_rules.joins_along(task, scope.seed, spot, scope.left + 63)
  }
}

spec fn Scope.is_placed_in(self, around: Surroundings, window: Window) -> Bool {
  identical(@task, around.task)
    and @left == window.left
    and @seed.y == around.first_y + window.y
    and window.stride == words_for(around.width)
    and around.width == @task.picture.width
    and around.has_protected(around.protected, around.first_y)
    and around.has_protected(around.protected_below, around.first_y + band_height)
}

// Whether `found` is all of a region that hasn't been flipped, and that only protection can save.
spec fn Scope.is_ready_to_flip(
  self,
  band: [u64],
  strips: [Strip],
  around: Surroundings,
  window: Window,
  found: [u64],
) -> Bool {
  share = around.share()
  @is_placed_in(around, window)
    and window.y < share.height()
    and window.y + found.size < share.height() + rows_past_band
    and @seed.y + found.size < @task.picture.height
    and (every spot: Spot { @task.joins(@seed, spot) == @finds(found, spot) })
    and @task.flips(@seed) != @finds_protected(found)
    and share.is_partway(band, strips)
    and not share.did(band, strips, @seed)
}

spec fn Scope.finds_protected(self, found: [u64]) -> Bool {
  any spot: Spot { @finds(found, spot) and @task.is_protected(spot) }
}

// The first `in_band` rows are checked against the band's protected pixels, and the rest against
// the next band's.
proof fn protected_are_seen(
  scope: Scope,
  around: Surroundings,
  window: Window,
  found: [u64],
  in_band: Size,
) {
  require scope.is_placed_in(around, window),
    in_band == min(found.size, band_height - window.y),
    found.size - in_band < band_height
  claim scope.finds_protected(found)
    == (window.is_any_protected(around.protected, window.y, found[..in_band])
      or window.is_any_protected(around.protected_below, 0, found[in_band..]))
}

proof fn scope_is_of(
  band: [u64],
  around: Surroundings,
  window: Window,
  kind: Kind,
  under: Size,
  x: Size,
) {
  require window.fits(band, around), window.has_seed_at(x)
  claim around.scope(band, kind, under, window.left, x, window.y)
    .is_of(band, around, window, kind, under)

  spec count = band.size / window.stride + around.below.size / window.stride
  quotient(band.size + around.below.size, window.stride, count)
  fewer_rows(window.y, band.size / window.stride, window.stride)
}

// Flipping all of one more region keeps a band partway.
proof fn flipped_region(
  share: Share,
  before: [u64],
  strips_before: [Strip],
  band: [u64],
  strips: [Strip],
  seed: Spot,
) {
  require share.is_partway(before, strips_before), share.are_below(strips), is_top(share.task, seed)
  require 0 <= seed.y - share.first_y < band_height
  require every spot: Spot {
    share.did(band, strips, spot)
      == (share.did(before, strips_before, spot) or share.task.joins(seed, spot))
  }

  claim share.is_partway(band, strips)

  prove every spot: Spot {
    if share.task.joins(seed, spot) { share.task.flips(spot) and share.owns(spot) }
  } by {
    region_rules.joined_pixels_agree(share.task, seed, spot)
  }

  prove every a: Spot, b: Spot {
    if share.task.joins(a, b) { share.task.joins(seed, a) == share.task.joins(seed, b) }
  }
}

spec fn strips_from_above(leftovers: [Leftovers], spot: Spot) -> Bool {
  spot.y >= 0
    and leftovers.get(spot.y / band_height - 1) is some(left_over)
    and is_in_strips(left_over.flips_below, spot)
}

spec fn share_of(task: Task, number: Int) -> Share { Share { task, first_y: number * band_height } }

// What the bands have done adds up to whole regions, and each other one has a head that's
// passed on.
proof fn shares_add_up(task: Task, in_bands: Mask, leftovers: [Leftovers], mask: Mask) {
  require in_bands.width == task.picture.width,
    in_bands.height == task.picture.height,
    mask.has_size_of(in_bands)
  require leftovers.size == (mask.height + band_height - 1) / band_height
  require every n, left_over in leftovers { share_of(task, n).is_done(in_bands.band(n), left_over) }
  require every spot: Spot {
    (mask.has(spot.x, spot.y) != in_bands.has(spot.x, spot.y)) == strips_from_above(leftovers, spot)
  }

  claim is_partway(task, mask)
  claim every spot: Spot {
    if is_pending(task, mask, spot) {
      any head: Spot {
        task.joins(spot, head) and any left_over in leftovers { left_over.passes_on(head) }
      }
    }
  }

  prove every n in 0..leftovers.size {
    every spot: Spot {
      if did(task, in_bands, leftovers, n, spot) { is_flipped(task, mask, spot) }
    }
  } by {
    who_did(task, in_bands, leftovers, n, spot)
  }

  prove every spot: Spot {
    if is_flipped(task, mask, spot) {
      task.flips(spot) and every other: Spot {
        if task.joins(spot, other) { is_flipped(task, mask, other) }
      }
    }
  } by {
    spec n = spot.y / band_height - Int(strips_from_above(leftovers, spot))

    prove did(task, in_bands, leftovers, n, spot)
  }

  prove every a: Spot, b: Spot {
    if task.joins(a, b) { task.joins(b, a) }
  } by {
    region_rules.joined_pixels_agree(task, a, b)
  }

  prove every spot: Spot {
    if is_pending(task, mask, spot) {
      any head: Spot {
        task.joins(spot, head) and any left_over in leftovers { left_over.passes_on(head) }
      }
    }
  } by {
    has_head(task, spot)
  }
}

spec fn did(task: Task, in_bands: Mask, leftovers: [Leftovers], n: Int, spot: Spot) -> Bool {
  0 <= n < leftovers.size
    and n * band_height < in_bands.height
    and share_of(task, n).did(in_bands.band(n), leftovers[n].flips_below, spot)
}

// No pixel is flipped both by its own band and by the one above.
proof fn who_did(task: Task, in_bands: Mask, leftovers: [Leftovers], n: Int, spot: Spot) {
  require in_bands.width == task.picture.width, in_bands.height == task.picture.height
  require leftovers.size == (in_bands.height + band_height - 1) / band_height
  require every m, left_over in leftovers {
    share_of(task, m).is_partway(in_bands.band(m), left_over.flips_below)
  }

  require did(task, in_bands, leftovers, n, spot)
  claim (in_bands.has(spot.x, spot.y) != task.picture.has(spot.x, spot.y))
    != strips_from_above(leftovers, spot)

  spec own = spot.y / band_height
  region_rules.is_flippable(task, spot)
  unfold share_of(task, own).is_partway(in_bands.band(own), leftovers[own].flips_below)
}

// What the floods need of a band, which has `size` words unless it's blank.
spec fn Surroundings.suit(self, band: [u64], size: Int, kind: Kind, under: Size) -> Bool {
  @is_true(size, kind, under) and @share().is_fresh(band)
}

spec fn Surroundings.is_clear_past_frame(self, band: [u64]) -> Bool {
  every x: Int, y: Int { x < @width or not band_has(band, words_for(@width), x, y) }
}

proof fn nothing_is_past_frame(
  around: Surroundings,
  band: [u64],
  strips: [Strip],
  kind: Kind,
  under: Size,
) {
  require around.is_true(band.size, kind, under), around.share().is_partway(band, strips)
  claim every x: Int, y: Int {
    x < around.width or not band_has(band, words_for(around.width), x, y)
  } by {
    spec spot = Spot { x, y: around.first_y + y }
    unfold around.share().is_partway(band, strips)
    region_rules.is_flippable(around.task, spot)
  }
}

spec fn is_listed(numbers: [Size], number: Int) -> Bool {
  any listed in numbers { listed == number }
}

// Whether numbers are in order, and are all below `end`.
spec fn is_rising(numbers: [Size], end: Int) -> Bool {
  every j, number in numbers {
    number < end and every i in 0..j { numbers[i] < number }
  }
}

proof fn surroundings_suit(
  around: Surroundings,
  mask: Mask,
  halos: [Halo],
  n: Size,
  search: Search,
  protected: Mask?,
  task: Task,
) {
  spec stride = words_for(mask.width)
  spec size = stride * share_of(task, n).height()

  require is_for(task, search, protected), picture.shows(mask, task.picture)
  require n < halos.size, halos.size == (mask.height + band_height - 1) / band_height
  require mask.has_halo(halos[n], n * band_height, 1, rows_past_band)
  require identical(around.task, task),
    around.width == mask.width,
    around.first_y == n * band_height,
    around.below == halos[n].below
  require if n == 0 {
    around.above.size == stride and every word in around.above { word == 0 }
  } else {
    around.above == halos[n].above
  }

  require around.protected == band_of(protected, n),
    around.protected_below == band_of(protected, n + 1)

  claim identical(around.share(), share_of(task, n))
  claim around.suit(mask.band(n), size, search.kind, search.under)

  band_is_in_frame(mask, n)
  quotient(size, stride, share_of(task, n).height())
  if protected is some(area) {
    band_is_in_frame(area, n)
    if n + 1 < halos.size { band_is_in_frame(area, n + 1) }
  }

  prove around.has_protected(around.protected, around.first_y)
  prove around.has_protected(around.protected_below, around.first_y + band_height)
  prove around.share().is_fresh(mask.band(n))
}

spec fn band_of(protected: Mask?, n: Int) -> [u64] {
  if protected is some(area) and 0 <= n * band_height < area.height { area.band(n) } else { [] }
}
