// Why a flood in a window gives the right verdict. All that it finds is in its seed's region, so
// too many pixels show that the region is large. If it finds nothing more to add, it has the whole
// region.

part of regions

// What a flood is about. `opens` has the open pixels that it can see, in the rows of its window
// from the one above the seed's.
spec data Scope { task: Task, kind: Kind, under: Int, seed: Spot, left: Int, opens: List<u64> }

spec fn Scope.spot(self, n: Int, bit: Int) -> Spot { Spot { x: @left + bit, y: @seed.y + n - 1 } }

// It sees all of the seed's region, and nothing as open that isn't.
spec fn Scope.is_true(self) -> Bool {
  opaque
  @kind.is_product == @task.removes_specks
    and @under == @task.under
    and @task.is_open(@seed)
    and 0 <= @seed.x - @left < 64
    and @opens.size >= 2
    and every n, open in @opens {
      every bit in 0..64 {
        if is_set(open, bit) {
          @task.is_open(@spot(n, bit))
        } else {
          not @task.joins(@seed, @spot(n, bit))
        }
      }
    }
}

// The pixels of the seed's region in row n. If the scope isn't true, it's all that are open, so
// that a flood's invariants hold either way.
spec fn Scope.region(self, n: Int) -> u64 {
  opaque

  claim if @is_true() {
    every bit in 0..64 { is_set(result, bit) == @task.joins(@seed, @spot(n, bit)) }
  } else {
    result == (@opens.get(n) else 0)
  }

  if @is_true() {
    word_where(64, bit => @task.joins(@seed, @spot(n, bit)))
  } else {
    @opens.get(n) else 0
  }
}

spec fn word_where(count: Int, has: fn(Int) -> Bool) -> u64 {
  require count <= 64
  claim every bit in 0..64 { is_set(result, bit) == (bit < count and has(bit)) }

  if count <= 0 { return 0 }
  word_where(count - 1, has) | if has(count - 1) { u64(1) <<% (count - 1) } else { u64(0) }
}

spec fn is_within(part: u64, whole: u64) -> Bool {
  every bit in 0..64 {
    if is_set(part, bit) { is_set(whole, bit) }
  }
}

spec fn is_beside(pixels: u64, bit: rows.Bit) -> Bool {
  (bit > 0 and is_set(pixels, bit - 1)) or (bit < 63 and is_set(pixels, bit + 1))
}

// Whether a pixel of the next row is joined to one of these.
spec fn reaches(pixels: u64, kind: Kind, bit: rows.Bit) -> Bool {
  is_set(pixels, bit) or (kind.joins_at_corners and is_beside(pixels, bit))
}

// Whether some of a row's open pixels are whole runs of them.
spec fn is_whole(pixels: u64, open: u64) -> Bool {
  is_within(pixels, open) and every bit in 0..64 {
    if is_set(open, bit) and is_beside(pixels, bit) { is_set(pixels, bit) }
  }
}

// Whether `pixels` has each pixel of `open` that's joined to `near`, which is in the next row.
spec fn takes_in(pixels: u64, open: u64, near: u64, kind: Kind) -> Bool {
  every bit in 0..64 {
    if is_set(open, bit) and reaches(near, kind, bit) { is_set(pixels, bit) }
  }
}

spec fn is_off_sides(pixels: u64) -> Bool { not is_set(pixels, 0) and not is_set(pixels, 63) }

// The region is whole runs, and has whatever it touches in the next row.
proof fn region_is_closed(scope: Scope, n: Int, m: Int) {
  require scope.sees_seed(),
    0 <= n < scope.opens.size,
    0 <= m < scope.opens.size,
    n - 1 <= m <= n + 1
  claim is_whole(scope.region(n), scope.opens[n])
  claim takes_in(scope.region(n), scope.opens[n], scope.region(m), scope.kind)
  claim is_set(scope.region(1), scope.seed.x - scope.left)

  if not scope.is_true() { return }
  region_rules.joins_itself(scope.task, scope.seed)
  spec pixels = scope.region(n)
  spec open = scope.opens[n]
  prove every bit in 0..64 {
    if is_set(open, bit) and is_beside(pixels, bit) { is_set(pixels, bit) }
  } by {
    region_rules.joins_neighbor(scope.task, scope.seed, scope.spot(n, bit - 1), scope.spot(n, bit))
    region_rules.joins_neighbor(scope.task, scope.seed, scope.spot(n, bit + 1), scope.spot(n, bit))
  }

  prove every bit in 0..64 {
    if is_set(open, bit) and reaches(scope.region(m), scope.kind, bit) { is_set(pixels, bit) }
  } by {
    region_rules.joins_neighbor(scope.task, scope.seed, scope.spot(m, bit - 1), scope.spot(n, bit))
    region_rules.joins_neighbor(scope.task, scope.seed, scope.spot(m, bit), scope.spot(n, bit))
    region_rules.joins_neighbor(scope.task, scope.seed, scope.spot(m, bit + 1), scope.spot(n, bit))
  }
}

// The same tests, a word at a time.
spec fn is_subset(part: u64, whole: u64) -> Bool { part & ~whole == 0 }

spec fn has_whole_runs(pixels: u64, open: u64) -> Bool {
  is_subset(pixels, open) and is_subset(((pixels <<% 1) | (pixels >> 1)) & open, pixels)
}

proof fn as_words(pixels: u64, open: u64) {
  claim is_within(pixels, open) == is_subset(pixels, open)
  claim is_whole(pixels, open) == has_whole_runs(pixels, open)
}

// What the carry in runs_of finds.
spec fn carried(open: u64, touched: u64) -> u64 {
  seeds = touched | (u64(1) <<% min((~open & (touched -% 1)).bit_width(), 63))
  (open & ~(open +% seeds)) | seeds
}

proof fn carry_stays_in_runs(open: u64, touched: u64, others: u64) {
  require touched != 0, is_subset(touched, open)
  claim is_subset(touched, carried(open, touched))
    and is_subset(carried(open, touched), open) by bits
  claim is_subset((carried(open, touched) <<% 1) & open, carried(open, touched)) by bits
  claim if is_subset(touched, others) and has_whole_runs(others, open) {
    is_subset(carried(open, touched), others)
  } by bits
}

// Whether some words, from the seed's row down, have a pixel.
spec fn Scope.finds(self, words: [u64], spot: Spot) -> Bool {
  0 <= spot.y - @seed.y < words.size
    and 0 <= spot.x - @left < 64
    and is_set(words[spot.y - @seed.y], spot.x - @left)
}

// Whether rows 1 to `depth` of `found` are whole runs of the region.
spec fn Scope.is_part(self, found: Found, depth: Int) -> Bool {
  0 <= depth <= window_height and depth < @opens.size and every n in 1..depth + 1 {
    is_within(found[n], @region(n)) and is_whole(found[n], @opens[n])
  }
}

spec fn Scope.sees_seed(self) -> Bool {
  @opens.size >= 2 and 0 <= @seed.x - @left < 64 and is_set(@opens[1], @seed.x - @left)
}

spec fn pixel_count(words: [u64]) -> Int { words.sum(word => word.count_ones()) }

// Whether the seed is in the highest row of a region that's to be flipped.
spec fn is_top(task: Task, seed: Spot) -> Bool {
  task.flips(seed) and every spot: Spot {
    if task.joins(seed, spot) { spot.y >= seed.y }
  }
}

spec fn Scope.is_right(self, verdict: Verdict, found: Found) -> Bool {
  not @is_true() or match verdict {
    :stays => not is_top(@task, @seed)
    :unknown => true
    :small(depth) => 1 <= depth <= window_height and @is_all(found[1..depth + 1])
  }
}

// Whether some words are all of a small region, and keep off the window's sides and last row.
spec fn Scope.is_all(self, words: [u64]) -> Bool {
  opaque
  words.size + 1 < @opens.size
    and @task.is_small(@seed)
    and (every word in words { is_off_sides(word) })
    and every spot: Spot { @task.joins(@seed, spot) == @finds(words, spot) }
}

spec fn spots_in_word(word: u64, left: Int, y: Int) -> List<Spot> {
  decreases word
  claim result.size == word.count_ones() and has_no_repeats(result)
  claim every spot: Spot {
    result.has(spot) == (spot.y == y and 0 <= spot.x - left < 64 and is_set(word, spot.x - left))
  }

  if word == 0 { return [] }
  proof lowest_bit(word)
  spots_in_word(word & (word - 1), left, y) + [Spot { x: left + word.trailing_zeros(), y }]
}

proof fn lowest_bit(word: u64) {
  require word != 0
  claim (word & (word - 1)).count_ones() == word.count_ones() - 1, word & (word - 1) < word
  claim is_set(word, word.trailing_zeros()),
    (word & (word - 1)).trailing_zeros() > word.trailing_zeros()
  claim every bit in 0..64 {
    is_set(word & (word - 1), bit) == (is_set(word, bit) and bit != word.trailing_zeros())
  }
}

spec fn Scope.spots(self, words: [u64]) -> List<Spot> {
  claim result.size == pixel_count(words) and has_no_repeats(result)
  claim every spot: Spot { result.has(spot) == @finds(words, spot) }

  last = words.last() else return []
  @spots(words[..words.size - 1]) + spots_in_word(last, @left, @seed.y + words.size - 1)
}

proof fn part_is_joined(scope: Scope, found: Found, depth: Int) {
  require scope.is_true(), scope.is_part(found, depth)
  claim every spot: Spot {
    if scope.finds(found[1..depth + 1], spot) { scope.task.joins(scope.seed, spot) }
  }
}

proof fn too_large(scope: Scope, found: Found, depth: Int) {
  require scope.is_part(found, depth)
  claim if scope.is_true() and pixel_count(found[1..depth + 1]) >= scope.under {
    not scope.task.flips(scope.seed)
  }

  if not scope.is_true() { return }
  part_is_joined(scope, found, depth)
  region_rules.counted(scope.task, scope.seed, scope.spots(found[1..depth + 1]))
}

// If some of the region touches the row above the seed's, the seed isn't its top.
proof fn goes_above(scope: Scope, pixels: u64) {
  require scope.sees_seed(), is_within(pixels, scope.region(1))
  claim if scope.is_true() and is_top(scope.task, scope.seed) {
    takes_in(0, scope.opens[0], pixels, scope.kind)
  }

  region_is_closed(scope, 0, 1)
}

// Whether nothing in row n, which has `pixels`, is left to add from `near`.
spec fn Scope.is_settled(self, n: Int, pixels: u64, near: u64) -> Bool {
  0 <= n < @opens.size and takes_in(pixels, @opens[n], near, @kind)
}

spec fn row_of(found: Found, depth: Int, n: Int) -> u64 {
  if 1 <= n <= min(depth, window_height) { found[n] } else { 0 }
}

proof fn has_found_all(scope: Scope, found: Found, depth: Int) {
  spec words = found[1..depth + 1]

  require scope.is_part(found, depth), depth >= 1
  require 0 <= scope.seed.x - scope.left < 64, is_set(found[1], scope.seed.x - scope.left)
  require pixel_count(words) < scope.under
  require every n in 1..depth + 1 {
    scope.is_settled(n - 1, row_of(found, depth, n - 1), found[n])
  }

  require every n in 1..depth + 1 {
    scope.is_settled(n + 1, row_of(found, depth, n + 1), found[n])
  }

  claim if scope.is_true() and every n in 1..depth + 1 { is_off_sides(found[n]) } {
    scope.is_all(words)
  } by {
    part_is_joined(scope, found, depth)
    unfold scope.is_true()
    prove every a: Spot, b: Spot {
      if scope.finds(words, a) and scope.task.touches(a, b) and scope.task.is_open(b) {
        scope.finds(words, b)
      }
    } by {
      spec n = a.y - scope.seed.y + 1
      spec m = b.y - scope.seed.y + 1
      spec bit = b.x - scope.left
      prove scope.is_settled(n - 1, row_of(found, depth, n - 1), found[n])
      region_rules.joins_neighbor(scope.task, scope.seed, a, b)
      prove b == scope.spot(m, bit)
      prove is_set(row_of(found, depth, m), bit)
    }

    region_rules.holds_regions(scope.task, scope.seed, spot => scope.finds(words, spot))
    region_rules.counted(scope.task, scope.seed, scope.spots(words))
  }
}

// Whether a pixel is product in what a band's floods can see. Its first row is row 0.
spec fn Surroundings.view(self, band: [u64], x: Int, y: Int) -> Bool {
  stride = words_for(@width)
  if y < 0 { return band_has(@above, stride, x, 0) }
  if y < band.size / stride {
    band_has(band, stride, x, y)
  } else {
    band_has(@below, stride, x, y - band.size / stride)
  }
}

spec fn Surroundings.view_word(self, band: [u64], left: Int, y: Int) -> u64 {
  opaque

  claim every bit in 0..64 { is_set(result, bit) == @view(band, left + bit, y) }

  word_where(64, bit => @view(band, left + bit, y))
}

spec fn Window.fits(self, band: [u64], around: Surroundings) -> Bool {
  @stride == words_for(around.width)
    and band.size == band.size / @stride * @stride
    and @top < band.size
    and around.below.size == around.below.size / @stride * @stride
}

// Whether a flood with these arguments sees what the scope says.
spec fn Scope.is_of(
  self,
  band: [u64],
  around: Surroundings,
  window: Window,
  kind: Kind,
  under: Size,
) -> Bool {
  window.fits(band, around)
    and @kind == kind
    and @under == under
    and 0 <= @seed.x - @left < 64
    and (every bit in 0..64 { is_set(window.seed, bit) == (bit == @seed.x - @left) })
    and @opens.size >= 2
    and (@opens.size - 1) * window.stride == band.size + around.below.size - window.top
    and every n, open in @opens {
      open == around.view_word(band, window.left, window.y + n - 1) ^ flip_for(not kind.is_product)
    }
}

// What Window.load returns.
spec fn Window.word_in(self, words: [u64], row_start: Int) -> u64 {
  rows.straddling(
    words.get(row_start + @left / 64) else 0,
    words.get(row_start + (@left + 63) / 64) else 0,
    @left % 64,
  )
}

proof fn loaded_pixels(window: Window, words: [u64], y: Int) {
  require y >= 0
  claim every bit in 0..64 {
    is_set(window.word_in(words, y * window.stride), bit)
      == band_has(words, window.stride, window.left + bit, y)
  }
}

proof fn loaded_from_band(
  band: [u64],
  around: Surroundings,
  window: Window,
  n: Int,
  row_start: Int,
) {
  require window.fits(band, around),
    row_start == window.top + n * window.stride,
    0 <= row_start < band.size
  claim window.word_in(band, row_start) == around.view_word(band, window.left, window.y + n)

  prove row_start == (window.y + n) * window.stride
    and 0 <= window.y + n < band.size / window.stride

  loaded_pixels(window, band, window.y + n)
  rows.same_bits(window.word_in(band, row_start), around.view_word(band, window.left, window.y + n))
}

proof fn loaded_near(band: [u64], around: Surroundings, window: Window, n: Int) {
  spec row_start = window.top + n * window.stride

  require window.fits(band, around)

  claim around.view_word(band, window.left, window.y + n)
    == if row_start < 0 {
      window.word_in(around.above, 0)
    } else if row_start < band.size {
      window.word_in(band, row_start)
    } else {
      window.word_in(around.below, row_start - band.size)
    }

  spec y = window.y + n
  spec seen = around.view_word(band, window.left, y)
  if row_start < 0 {
    loaded_pixels(window, around.above, 0)
    rows.same_bits(window.word_in(around.above, 0), seen)
  } else if row_start < band.size {
    loaded_from_band(band, around, window, n, row_start)
  } else {
    spec y_below = y - band.size / window.stride
    loaded_pixels(window, around.below, y_below)
    rows.same_bits(window.word_in(around.below, row_start - band.size), seen)
  }
}

proof fn counts_add(a: u64, b: u64) {
  require every bit in 0..64 { not (is_set(a, bit) and is_set(b, bit)) }
  claim (a | b).count_ones() == a.count_ones() + b.count_ones()

  rows.same_bits(a & b, 0)
}

proof fn is_blank(word: u64) {
  claim (word == 0) == every bit in 0..64 { not is_set(word, bit) }
}

proof fn fewer_rows(a: Int, b: Int, stride: Int) {
  require stride >= 1
  claim (a < b) == (a * stride < b * stride)
}

proof fn nothing_left(near: u64, open: u64, pixels: u64, kind: Kind) {
  claim (reach_of(near, kind) & open & ~pixels == 0) == takes_in(pixels, open, near, kind)
  claim reach_of(near, kind) & (open & ~pixels) == reach_of(near, kind) & open & ~pixels
}

proof fn takes_in_both(pixels: u64, open: u64, a: u64, b: u64, kind: Kind) {
  claim takes_in(pixels, open, a | b, kind)
    == (takes_in(pixels, open, a, kind) and takes_in(pixels, open, b, kind))
}

proof fn reach_is_within(part: u64, near: u64, open: u64, pixels: u64, kind: Kind) {
  require is_within(part, near), takes_in(pixels, open, near, kind)
  claim is_within(reach_of(part, kind) & open, pixels)
}

// Whether `touched` is the open pixels that row n still lacks next to those above and below it.
spec fn Scope.lacks(self, found: Found, n: Int, touched: u64) -> Bool {
  1 <= n <= window_height
    and n < @opens.size
    and is_within(touched, @region(n))
    and is_within(touched, @opens[n] & ~found[n])
    and takes_in(found[n] | touched, @opens[n], found[n - 1], @kind)
    and takes_in(found[n] | touched, @opens[n], found[n + 1], @kind)
}

proof fn touched_is_new(scope: Scope, found: Found, depth: Int, n: Int, near: u64, touched: u64) {
  require scope.is_part(found, depth), scope.sees_seed()
  require 1 <= n <= min(depth + 1, window_height), n < scope.opens.size
  require found[0] == 0, found[depth + 1] == 0, found[depth + 2] == 0
  require touched == near & scope.opens[n] & ~found[n]
  require if depth == 0 {
    every bit in 0..64 { is_set(near, bit) == (bit == scope.seed.x - scope.left) }
  } else {
    near == reach_of(found[n - 1] | found[n + 1], scope.kind)
  }

  claim scope.lacks(found, n, touched)
  claim depth > 0 or (touched != 0 and is_within(near, touched))

  region_is_closed(scope, n, n - 1)
  if n < depth { region_is_closed(scope, n, n + 1) }
  prove is_within(found[n - 1], scope.region(n - 1))
    and is_within(found[n + 1], scope.region(n + 1))
}

proof fn found_more(
  scope: Scope,
  before: Found,
  after: Found,
  depth: Int,
  n: Int,
  touched: u64,
  fresh: u64,
) {
  spec deeper = max(depth, n)

  require scope.sees_seed(),
    scope.is_part(before, depth),
    scope.lacks(before, n, touched),
    n <= depth + 1
  require before[depth + 1] == 0, after[n] == before[n] | fresh
  require every m in 0..deeper + 2 { m == n or after[m] == before[m] }
  require is_within(touched, fresh), is_whole(fresh, scope.opens[n])
  require every others: u64 {
    if is_within(touched, others) and is_whole(others, scope.opens[n]) { is_within(fresh, others) }
  }

  claim scope.is_part(after, deeper) and is_within(fresh, scope.region(n))
  claim pixel_count(after[1..deeper + 1]) == pixel_count(before[1..depth + 1]) + fresh.count_ones()
  claim scope.is_settled(n, after[n], after[n - 1]) and scope.is_settled(n, after[n], after[n + 1])

  spec open = scope.opens[n]
  region_is_closed(scope, n, n)
  prove is_within(before[n], scope.region(n)) and is_whole(before[n], open)
  prove is_whole(open & ~before[n], open)
  prove is_within(fresh, open & ~before[n]) and is_within(fresh, scope.region(n))
  prove is_whole(after[n], open) and is_within(after[n], scope.region(n))
  counts_add(before[n], fresh)
  if n <= depth {
    prove after[1..depth + 1] == before[1..depth + 1].with_item_at(n - 1, after[n])
  } else {
    prove after[1..n + 1] == before[1..n] + [fresh]
  }
}

proof fn flipped_row(
  window: Window,
  before: [u64],
  halfway: [u64],
  after: [u64],
  row: Int,
  pixels: u64,
) {
  spec first = row * window.stride + window.left / 64
  spec second = row * window.stride + (window.left + 63) / 64
  spec low = pixels <<% (window.left % 64)
  spec high = (pixels >> 1) >> (63 - window.left % 64)

  require row >= 0, second < before.size, after.size == before.size
  require halfway == before.with_item_at(first, before[first] ^ low)
  require after == halfway.with_item_at(second, halfway[second] ^ high)

  claim every x: Int, y: Int {
    (band_has(after, window.stride, x, y) != band_has(before, window.stride, x, y))
      == (y == row and 0 <= x - window.left < 64 and is_set(pixels, x - window.left))
  } by {
    fewer_rows(row, y, window.stride)
    shifted_bit(pixels, window.left % 64, x % 64)
  }
}

proof fn shifted_bit(pixels: u64, shift: Int, bit: Int) {
  claim if 0 <= shift < 64 and 0 <= bit < 64 {
    is_set(pixels <<% shift, bit) == (bit >= shift and is_set(pixels, bit - shift))
      and is_set((pixels >> 1) >> (63 - shift), bit)
        == (bit < shift and is_set(pixels, bit + 64 - shift))
  }
}
