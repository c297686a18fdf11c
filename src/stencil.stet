// Patches one area of a mask again and again, without going over the rest each time.

part of mask

// Some of a band's words.
data Span { start: Size, end: Size }

// An area, and for each of its bands, the spans outside of which it has no pixels.
pub type Stencil { area: read Mask, spans: List<List<Span>> }

pub fn Stencil.new(area: Mask) -> Stencil {
  Stencil { area, spans: area.map_bands(number => spans_of(area.bands[number])) }
}

// A span is whole blocks of this many words, apart from one that ends its band.
const block_words = 8

simd fn spans_of(band: [u64]) -> List<Span> {
  var spans = List<Span>()
  whole = band.size - band.size % block_words
  for start in 0..whole by block_words {
    block = band[start..start + block_words]
    var pixels = u64(0)
    for k in 0..block_words { pixels |= block[k] }
    if pixels == 0 { continue }

    if edit spans.last() is some(last) and last.end == start {
      last.end += block_words
    } else {
      spans.push(Span { start, end: start + block_words })
    }
  }

  if whole < band.size { spans.push(Span { start: whole, end: band.size }) }
  spans
}

// Gives the target the source's pixels in the area, as Mask.patched does.
pub fn Stencil.patch(self, edit target: Mask, source: Mask) {
  require target.has_size_of(@area), source.has_size_of(@area)

  (width, height) = (target.width, target.height)
  target.bands.parallel_chunks(target.bands_per_task(), (first, edit bands) => {
    invariant every number, band in target.bands { is_sound(band, number, width, height) }

    for at in 0..bands.size {
      invariant every n, band in bands { is_sound(band, first + n, width, height) }

      number = first + at
      if @spans[number].is_empty() { continue }
      give_words(edit bands[at], band_size(number, width, height))
      spec before = bands[at]
      patch_spans(edit bands[at], source.bands[number], @area.bands[number], @spans[number])
      prove every k in 0..before.size { bands[at][k] & padding_at(k, width) == 0 } by {
        stays_clear_outside(before[k], bands[at][k], @area.bands[number][k], padding_at(k, width))
      }
    }
  })
}

simd fn patch_spans(edit band: [u64], source: [u64], area: [u64], spans: [Span]) {
  require area.size == band.size
  claim every at in 0..band.size { (band[at] ^ (old band)[at]) & ~area[at] == 0 }

  for span in spans {
    for at in span.start..span.end {
      band[at] = (band[at] & ~area[at]) | (word_at(source, at) & area[at])
    }
  }
}

proof fn stays_clear_outside(before: u64, after: u64, area: u64, padding: u64) {
  require (after ^ before) & ~area == 0, before & padding == 0, area & padding == 0
  claim after & padding == 0
}
