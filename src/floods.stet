// Floods one region in a window, a whole row at a time.

part of regions

const window_height = 48

// A region's pixels in each row of its window. The first item stands for the row above the window,
// and the last two for rows below it.
type Found = [u64; window_height + 3]

// What a flood learned. A small region has `depth` rows.
type Verdict = stays | small(depth: Size) | unknown

// The pixels of the next row that these are joined to.
inline fn reach_of(pixels: u64, kind: Kind) -> u64 {
  claim every bit in 0..64 { is_set(result, bit) == reaches(pixels, kind, bit) }

  if kind.joins_at_corners { pixels | (pixels <<% 1) | (pixels >> 1) } else { pixels }
}

// Floods a region that can be followed straight down from its top, within the band, as most can.
// Returns none for any other. A region that goes on above the window is left to its real top.
inline fn flood_down(
  band: [u64],
  around: Surroundings,
  window: Window,
  kind: Kind,
  under: Size,
  edit found: Found,
  scope: ProofOnly<Scope>,
) -> Verdict? {
  proved require scope.is_of(band, around, window, kind, under)
  claim if not scope.sees_seed() {
    result is some(:stays)
  } else if result is some(verdict) {
    scope.is_right(verdict, found)
  }

  flip = flip_for(not kind.is_product)
  var open = window.load(band, window.top) ^ flip
  proof loaded_from_band(band, around, window, 0, window.top)
  if open & window.seed == 0 { return :stays }  // It has been flipped, from another of its tops.
  var pixels = runs_of(open, window.seed)
  proof {
    region_is_closed(scope, 1, 1)
    prove is_within(window.seed, scope.region(1))
      and is_within(window.seed, open)
      and window.seed != 0
    goes_above(scope, pixels)
  }

  if reach_of(pixels, kind) & (window.load_near(band, around, -1) ^ flip) != 0 { return :stays }

  var size = 0, columns = u64(0), passed_by = u64(0), row_start = window.top
  var depth: Size = 0
  while depth < window_height {
    invariant open == scope.opens[depth + 1]
    invariant scope.is_part(found, depth) and size == pixel_count(found[1..depth + 1])
    invariant if is_off_sides(columns) {
      every n in 1..depth + 1 { is_off_sides(found[n]) }
    }

    invariant every n in 1..depth { scope.is_settled(n + 1, found[n + 1], found[n]) }
    invariant depth == 0 or scope.is_settled(depth + 1, pixels, found[depth])
    invariant if passed_by == 0 {
      scope.is_settled(depth, row_of(found, depth, depth), pixels) and every n in 1..depth + 1 {
        scope.is_settled(n - 1, row_of(found, depth, n - 1), found[n])
      }
    }

    depth += 1
    found[depth] = pixels
    size += pixels.count_ones()
    columns |= pixels
    prove size == pixel_count(found[1..depth + 1])
    proof too_large(scope, found, depth)
    if size >= under { return :stays }

    row_start += window.stride
    if row_start >= band.size { return none }
    others = open & ~pixels
    open = window.load(band, row_start) ^ flip
    proof {
      loaded_from_band(band, around, window, depth, row_start)
      fewer_rows(depth, scope.opens.size - 1, window.stride)
      prove open == scope.opens[depth + 1]
    }

    touched = reach_of(pixels, kind) & open
    if touched == 0 {
      if passed_by != 0 { return none }
      prove scope.is_settled(depth + 1, 0, found[depth])
      proof has_found_all(scope, found, depth)
      return verdict_of(columns, depth)
    }

    proof {
      region_is_closed(scope, depth + 1, depth)
      reach_is_within(pixels, scope.region(depth), open, scope.region(depth + 1), kind)
    }

    pixels = runs_of(open, touched)
    passed_by |= reach_of(pixels, kind) & others
    proof nothing_left(pixels, scope.opens[depth], found[depth], kind)
  }

  :unknown
}

// Floods a region of any shape, going back up a row whenever it finds more of it there.
fn flood_any_way(
  band: [u64],
  around: Surroundings,
  window: Window,
  kind: Kind,
  under: Size,
  edit found: Found,
  scope: ProofOnly<Scope>,
) -> Verdict {
  proved require scope.is_of(band, around, window, kind, under)
  proved require scope.sees_seed()
  claim scope.is_right(result, found)

  flip = flip_for(not kind.is_product)
  last = min(window_height, (band.size + around.below.size - window.top) / window.stride)
  (found[0], found[1], found[2]) = (0, 0, 0)
  var size = 0, columns = u64(0), depth: Size = 0, n: Size = 1
  while n <= depth + 1 {
    invariant scope.is_part(found, depth) and size == pixel_count(found[1..depth + 1])
    invariant found[0] == 0 and found[depth + 1] == 0 and found[depth + 2] == 0
    invariant 1 <= n <= depth + 2 and (n <= depth + 1 or size < under)
    invariant if depth == 0 { n == 1 } else { is_within(window.seed, found[1]) }
    invariant if is_off_sides(columns) {
      every m in 1..depth + 1 { is_off_sides(found[m]) }
    }

    invariant every m in 0..n { scope.is_settled(m, found[m], found[m + 1]) }
    invariant every m in 1..n { scope.is_settled(m, found[m], found[m - 1]) }

    // It only goes back up a row after finding more pixels.
    decreases (max(under - size, 0), window_height + 2 - n)

    proof too_large(scope, found, depth)
    if size >= under { return :stays }
    if n > last { return :unknown }

    open = window.load_near(band, around, n - 1) ^ flip
    near = if depth == 0 { window.seed } else { reach_of(found[n - 1] | found[n + 1], kind) }
    touched = near & open & ~found[n]
    proof {
      prove open == scope.opens[n]
      touched_is_new(scope, found, depth, n, near, touched)
    }

    if touched != 0 {
      fresh = runs_of(open, touched)
      spec before = found
      spec depth_before = depth
      found[n] |= fresh
      (size, columns, depth) = (size + fresh.count_ones(), columns | fresh, max(depth, n))
      found[depth + 2] = 0
      proof found_more(scope, before, found, depth_before, n, touched, fresh)

      open_above = window.load_near(band, around, n - 2) ^ flip
      proof {
        nothing_left(fresh, open_above, found[n - 1], kind)
        if n == 1 { goes_above(scope, fresh) }
      }

      if reach_of(fresh, kind) & open_above & ~found[n - 1] != 0 {
        if n == 1 { return :stays }
        n -= 1
        continue
      }

      proof takes_in_both(found[n - 1], open_above, before[n], fresh, kind)
    }

    prove scope.is_settled(n, found[n], found[n - 1])
      and scope.is_settled(n, found[n], found[n + 1])
    n += 1
  }

  proof has_found_all(scope, found, depth)
  verdict_of(columns, depth)
}

// The first and last pixels of a window's row.
const sides: u64 = 0x8000_0000_0000_0001

// A region that has reached a side of its window may go on beyond it.
inline fn verdict_of(columns: u64, depth: Size) -> Verdict {
  claim result == if is_off_sides(columns) { Verdict.small(depth) } else { Verdict.unknown }

  if columns & sides == 0 { :small(depth) } else { :unknown }
}

// The runs of `open` that have any of `touched`.
inline fn runs_of(open: u64, touched: u64) -> u64 {
  proved require touched != 0 and is_within(touched, open)
  claim is_within(touched, result) and is_whole(result, open)
  claim every others: u64 {
    if is_within(touched, others) and is_whole(others, open) { is_within(result, others) }
  }

  proof as_words(touched, open)

  // Go down to the start of the first run. Then a carry takes each to its end.
  gaps_below = ~open & (touched -% 1)
  seeds = touched | (u64(1) << gaps_below.bit_width())
  var runs = (open & ~(open +% seeds)) | seeds
  proof {
    prove runs == carried(open, touched)
    prove every others: u64 {
      if is_within(touched, others) and is_whole(others, open) { is_within(runs, others) }
    } by {
      as_words(touched, others)
      as_words(others, open)
      carry_stays_in_runs(open, touched, others)
    }
  }

  // A later run may still lack its start.
  while (runs >> 1) & open & ~runs != 0 {
    invariant every bit in 1..64 {
      if is_set(open, bit) and is_set(runs, bit - 1) { is_set(runs, bit) }
    }

    invariant every others: u64 {
      if is_within(touched, others) and is_whole(others, open) { is_within(runs, others) }
    }

    decreases rows.all_ones - runs

    runs |= (runs >> 1) & open
  }

  runs
}

// The pixels left..left + 64 of some rows. The first is the band's row y, which starts at its word
// `top`. `seed` is the pixel of that row to flood from.
type Window { left: Size, y: Size, top: Size, stride: Side, seed: u64 }
  claim @left + 64 <= 64 * @stride and @top == @y * @stride

inline fn Window.around(x: Size, y: Size, stride: Side) -> Window {
  proved require x < 64 * stride
  claim result.y == y, result.stride == stride, result.has_seed_at(x)

  left = (x - 32).clamp(0, 64 * stride - 64)
  Window { left, y, top: y * stride, stride, seed: u64(1) << (x - left) }
}

spec fn Window.has_seed_at(self, x: Int) -> Bool {
  0 <= x - @left < 64 and every bit in 0..64 { is_set(@seed, bit) == (bit == x - @left) }
}

// If the window starts a word, these two are the same word.
inline fn Window.first_word(self) -> Size { @left / 64 }

inline fn Window.second_word(self) -> Size { (@left + 63) / 64 }

inline fn Window.load(self, words: [u64], row_start: Size) -> u64 {
  claim result == @word_in(words, row_start)

  rows.straddling(words[row_start + @first_word()], words[row_start + @second_word()], @left % 64)
}

// Loads the row that's n below the top, which may be in the band above or below.
inline fn Window.load_near(self, band: [u64], around: Surroundings, n: Int) -> u64 {
  proved require @fits(band, around), @y + n >= -1
  claim result == around.view_word(band, @left, @y + n)

  proof loaded_near(band, around, self, n)
  row_start = @top + n * @stride
  if row_start < 0 { return @load(around.above, 0) }
  if row_start < band.size {
    @load(band, row_start)
  } else {
    @load(around.below, row_start - band.size)
  }
}

// Whether a band of the protected mask has any of the pixels, from its row y down to its last.
inline fn Window.has_any(self, protected: [u64], y: Size, found: [u64]) -> Bool {
  claim result == @is_any_protected(protected, y, found)

  var row_start = y * @stride
  for n, pixels in found {
    invariant row_start == (y + n) * @stride
    invariant every done in 0..n { not @is_protected(protected, y + done, found[done]) }

    if row_start >= protected.size { break }

    if @load(protected, row_start) & pixels != 0 { return true }
    row_start += @stride
  }

  false
}

spec fn Window.is_any_protected(self, protected: [u64], y: Int, found: [u64]) -> Bool {
  any n in 0..found.size { @is_protected(protected, y + n, found[n]) }
}

spec fn Window.is_protected(self, protected: [u64], y: Int, pixels: u64) -> Bool {
  any bit in 0..64 {
    is_set(pixels, bit) and band_has(protected, @stride, @left + bit, y)
  }
}

// Flips some pixels in each of the window's first rows.
inline fn Window.flip_rows(self, edit band: [u64], found: [u64]) {
  claim @has_flipped(old band, band, found, found.size)

  for n, pixels in found {
    spec before = band
    row_start = @top + n * @stride
    band[row_start + @first_word()] ^= pixels <<% (@left % 64)
    spec halfway = band
    band[row_start + @second_word()] ^= (pixels >> 1) >> (63 - @left % 64)
    proof flipped_row(self, before, halfway, band, @y + n, pixels)
  }
}

spec fn Window.has_flipped(self, before: [u64], after: [u64], found: [u64], count: Int) -> Bool {
  every x: Int, y: Int {
    (band_has(after, @stride, x, y) != band_has(before, @stride, x, y))
      == (0 <= y - @y < min(count, found.size)
        and 0 <= x - @left < 64
        and is_set(found[y - @y], x - @left))
  }
}
