// Copies the rows around each band, for work that looks past its own band.

part of mask

// The rows just above and below a band, as far as the frame goes. With these, a band can be worked
// on while its neighbors change.
internal data Halo { above: List<u64>, below: List<u64> }

internal fn Mask.halos(self, rows_above: Size, rows_below: Size) -> List<Halo> {
  claim result.size == bands_for(@height)
  claim every n, halo in result { @has_halo(halo, n * band_height, rows_above, rows_below) }

  var halos = List.filled(@bands.size, Halo { above: [], below: [] })
  for edit halo in halos[1..] { make_room(edit halo.above, rows_above * @stride()) }
  for edit halo in halos[..halos.size - 1] { make_room(edit halo.below, rows_below * @stride()) }
  halos.parallel_chunks(@bands_per_task(), (first, edit some_halos) => {
    invariant every n in first..halos.size {
      halos[n].above.is_empty() and halos[n].below.is_empty()
    }

    invariant every n in 0..first { @has_halo(halos[n], n * band_height, rows_above, rows_below) }

    for at in 0..some_halos.size {
      invariant every n in at..some_halos.size {
        some_halos[n].above.is_empty() and some_halos[n].below.is_empty()
      }

      invariant every n in 0..at {
        @has_halo(some_halos[n], (first + n) * band_height, rows_above, rows_below)
      }

      top = (first + at) * band_height
      @copy_rows(top - rows_above, top, edit some_halos[at].above)
      @copy_rows(top + band_height, top + band_height + rows_below, edit some_halos[at].below)
    }
  })

  halos
}

internal spec fn Mask.has_halo(
  self,
  halo: Halo,
  top: Int,
  rows_above: Int,
  rows_below: Int,
) -> Bool {
  @has_rows(halo.above, max(top - rows_above, 0), min(top, @height))
    and @has_rows(halo.below, top + band_height, min(top + band_height + rows_below, @height))
}

// Whether some words are the rows start..end.
internal spec fn Mask.has_rows(self, words: [u64], start: Int, end: Int) -> Bool {
  words.size == words_for(@width) * max(end - start, 0) and every x: Int, y: Int {
    band_has(words, words_for(@width), x, y) == (0 <= y < end - start and @has(x, start + y))
  }
}

// Gives an empty list the words of the rows start..end, leaving out those that are beyond the
// frame.
fn Mask.copy_rows(self, start: Int, end: Int, edit words: List<u64>) {
  claim if (old words).is_empty() { @has_rows(words, max(start, 0), min(end, @height)) }

  for y in max(start, 0)..min(end, @height) {
    invariant if (old words).is_empty() { @has_rows(words, max(start, 0), y) }

    row = @row(y)
    if row.is_empty() { words.grow_by(@stride(), 0) } else { words.extend(row) }
  }
}
