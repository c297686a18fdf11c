// Patches one area of a mask again and again, without going over the rest each time.

part of mask

// Some of a band's words.
data Span { start: Size, end: Size }

// An area, and for each of its bands, the spans outside of which it has no pixels.
pub type Stencil { pub readonly area: read Mask, spans: List<List<Span>> }
  claim @spans.size == @area.bands.size
  claim every number, band in @area.bands { covers(@spans[number], band, band.size) }

spec fn is_in(spans: [Span], at: Int) -> Bool {
  any span in spans { span.start <= at < span.end }
}

// Whether the spans have each word before `end` that has any pixels.
spec fn covers(spans: [Span], band: [u64], end: Int) -> Bool {
  every at in 0..min(end, band.size) { band[at] == 0 or is_in(spans, at) }
}

pub fn Stencil.new(area: Mask) -> Stencil {
  claim identical(result.area, area)

  Stencil { area, spans: area.map_bands(number => spans_of(area.bands[number])) }
}

// A span is whole blocks of this many words, apart from one that ends its band.
const block_words = 8

simd fn spans_of(band: [u64]) -> List<Span> {
  claim covers(result, band, band.size)

  var spans = List<Span>()
  whole = band.size - band.size % block_words
  for number in 0..band.size / block_words {
    invariant covers(spans, band, number * block_words)
    invariant every span in spans { span.start <= span.end }

    start = number * block_words
    block = band[start..start + block_words]
    var pixels = u64(0)
    for k in 0..block_words { pixels |= block[k] }

    if pixels == 0 { continue }

    if edit spans.last() is some(last) and last.end == start {
      last.end += block_words
    } else {
      spans.push(Span { start, end: start + block_words })
    }
  }

  if whole < band.size { spans.push(Span { start: whole, end: band.size }) }

  spans
}

// Gives the target the source's pixels in the area, and leaves the rest.
pub fn Stencil.patch(self, edit target: Mask, source: Mask) {
  require target.has_size_of(@area), source.has_size_of(@area)
  claim target.has_size_of(source)
  claim every x: Int, y: Int {
    target.get(x, y) == if @area.get(x, y) { source.get(x, y) } else { (old target).get(x, y) }
  }

  (width, height) = (target.width, target.height)
  spec before = target.bands
  target.bands.parallel_chunks(target.bands_per_task(), (first, edit bands) => {
    invariant every n in first..before.size { target.bands[n] == before[n] }
    invariant every n in 0..first {
      is_patched(
        target.bands[n],
        before[n],
        source.bands[n],
        @area.bands[n],
        size_of_band(n, width, height),
      )
    }

    for at in 0..bands.size {
      invariant every n in at..bands.size { bands[n] == before[first + n] }
      invariant every n in 0..at {
        is_patched(
          bands[n],
          before[first + n],
          source.bands[first + n],
          @area.bands[first + n],
          size_of_band(first + n, width, height),
        )
      }

      number = first + at
      if @spans[number].is_empty() { continue }
      give_words(edit bands[at], band_size(number, width, height))
      patch_spans(edit bands[at], source.bands[number], @area.bands[number], @spans[number])
    }
  })

  prove every n, band in target.bands {
    every at in 0..band.size { band[at] & padding_at(at, width) == 0 }
  } by {
    patched_stays_clear(
      word_or_blank(before[n], at),
      word_or_blank(source.bands[n], at),
      word_or_blank(@area.bands[n], at),
      padding_at(at, width),
    )
  }

  proof pixels_are_in_bands(width, height)
  prove every x in 0..width {
    every y in 0..height {
      target.get(x, y) == if @area.get(x, y) { source.get(x, y) } else { (old target).get(x, y) }
    }
  } by {
    spec n = y / band_height
    spec at = y % band_height * words_for(width) + x / 64
    patched_bit(
      word_or_blank(before[n], at),
      word_or_blank(source.bands[n], at),
      word_or_blank(@area.bands[n], at),
      x % 64,
    )
    prove @area.get(x, y) == is_set(word_or_blank(@area.bands[n], at), x % 64)
  }
}

simd fn patch_spans(edit band: [u64], source: [u64], area: [u64], spans: [Span]) {
  require area.size == band.size, source.is_empty() or source.size == band.size
  claim every at in 0..band.size {
    band[at]
      == if is_in(spans, at) {
        patched_word((old band)[at], word_at(source, at), area[at])
      } else {
        (old band)[at]
      }
  }

  for span in spans {
    for next in span.start..span.end {
      band[next] = (band[next] & ~area[next]) | (word_at(source, next) & area[next])
    }
  }
}

spec fn patched_word(before: u64, source: u64, area: u64) -> u64 {
  (before & ~area) | (source & area)
}

// `size` is the number of words in each of these bands that isn't blank.
spec fn is_patched(band: [u64], before: [u64], source: [u64], area: [u64], size: Int) -> Bool {
  (band.size == 0 or band.size == size) and every at in 0..size {
    word_or_blank(band, at)
      == patched_word(word_or_blank(before, at), word_or_blank(source, at), word_or_blank(area, at))
  }
}

proof fn patched_stays_clear(before: u64, source: u64, area: u64, padding: u64) {
  require before & padding == 0, source & padding == 0
  claim patched_word(before, source, area) & padding == 0
}

proof fn patched_bit(before: u64, source: u64, area: u64, bit: rows.Bit) {
  claim is_set(patched_word(before, source, area), bit)
    == if is_set(area, bit) { is_set(source, bit) } else { is_set(before, bit) }
}
