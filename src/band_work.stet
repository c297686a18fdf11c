// Shares work on a mask's bands among cores.

part of mask

// A mask with fewer words than this isn't worth waking other cores for.
const min_parallel_words = 16_384

fn Mask.is_large(self) -> Bool { @height >= min_parallel_words / @stride() }

fn Mask.bands_per_task(self) -> Side {
  if @is_large() { 1 } else { @bands.size }
}

// Returns what `work` gives for each band's number. It runs on several cores.
internal inline fn Mask.map_bands<T>(self, work: pure fn(Size) -> T) -> List<T> {
  if @is_large() {
    parallel.filled_by(@bands.size, number => work(number))
  } else {
    List.filled_by(@bands.size, number => work(number))
  }
}

// Has `work` edit each band, given its number, on several cores. A blank band is given its words
// first, and whatever `work` leaves in the padding is cleared.
internal inline fn Mask.edit_bands(edit self, work: pure fn(Size, edit [u64])) {
  var no_notes = List.filled(@bands.size, false)
  @edit_bands_with(edit no_notes, (number, edit band, edit _) => work(number, edit band))
}

// The same, and each call also edits its band's item of `notes`.
internal inline fn Mask.edit_bands_with<T: Copy>(
  edit self,
  edit notes: [T],
  work: pure fn(Size, edit [u64], edit T),
) {
  require notes.size == @bands.size
  claim @has_size_of(old self)
  claim every n in 0..@bands.size {
    is_worked(old self, n, (old notes)[n], work, @bands[n], notes[n])
  }

  (width, height, per_task) = (@width, @height, @bands_per_task())
  spec before = self
  edit all_bands = @bands[..]
  for number in 0..all_bands.size {
    invariant every n, band in before.bands { all_bands[n] == band }

    make_room(edit all_bands[number], band_size(number, width, height))
  }

  parallel.each_index(notes.size.ceil_div(per_task), task => {
    spec first = task * per_task

    invariant every number, band in all_bands { is_sound(band, number, width, height) }
    invariant every n in first..notes.size {
      all_bands[n] == before.bands[n] and identical(notes[n], (old notes)[n])
    }

    invariant every n in 0..min(first, notes.size) {
      is_worked(before, n, (old notes)[n], work, all_bands[n], notes[n])
    }

    edit bands = all_bands.chunk_up_to(task, per_task)
    edit own_notes = notes.chunk_up_to(task, per_task)
    for at in 0..bands.size {
      invariant every n in 0..at {
        is_worked(before, first + n, (old notes)[first + n], work, bands[n], own_notes[n])
      }

      number = task * per_task + at
      give_words(edit bands[at], band_size(number, width, height))
      work(number, edit bands[at], edit own_notes[at])
      clear_padding(edit bands[at], width)
    }
  })
}

// Whether `band` and `note` are what `work` makes of one of the mask's bands and of `first_note`.
spec fn is_worked<T: Copy>(
  mask: Mask,
  number: Size,
  first_note: T,
  work: pure fn(Size, edit [u64], edit T),
  band: [u64],
  note: T,
) -> Bool {
  worked(mask, number, first_note, work) returns _
    and worked(mask, number, first_note, work).0 == band
    and identical(worked(mask, number, first_note, work).1, note)
}

// Only claims call this, since they can't call `work`, which edits its arguments.
fn worked<T: Copy>(
  mask: Mask,
  number: Size,
  take note: T,
  work: pure fn(Size, edit [u64], edit T),
) -> (List<u64>, T) {
  var band = copy mask.bands[number]
  give_words(edit band, band_size(number, mask.width, mask.height))
  work(number, edit band, edit note)
  clear_padding(edit band, mask.width)
  (band, note)
}

// Bands and halos are allocated by the caller's thread, though others fill them. When each thread
// allocates its own, less of the freed memory is used again, and a batch needs a fifth more.
fn make_room(edit band: List<u64>, size: Size) {
  claim band == old band

  if band.is_empty() { band.reserve_exact(size) }
}

// A copy that's made on several cores.
pub fn duplicate(mask: Mask) -> Mask {
  claim identical(result, mask)

  var bands = List.filled(mask.bands.size, List<u64>())
  for number in 0..bands.size { make_room(edit bands[number], mask.bands[number].size) }
  bands.parallel_chunks(mask.bands_per_task(), (first, edit copies) => {
    for at in 0..copies.size { copies[at].extend(mask.bands[first + at]) }
  })

  Mask { width: mask.width, height: mask.height, bands }
}

// `combine` has to give 0 for two bits of 0, so that the padding stays clear.
inline fn Mask.combined(take self, other: Mask, combine: pure fn(u64, u64) -> u64) -> Mask {
  require @has_size_of(other)

  (width, height) = (@width, @height)
  spec before = @bands
  @bands.parallel_chunks(@bands_per_task(), (first, edit bands) => {
    invariant every n in first..before.size { @bands[n] == before[n] }
    invariant every n in 0..first {
      @bands[n].size == size_of_band(n, width, height) and every at in 0..@bands[n].size {
        @bands[n][at] == combine(word_at(before[n], at), word_at(other.bands[n], at))
      }
    }

    for done in 0..bands.size {
      invariant every n in 0..done {
        bands[n].size == size_of_band(first + n, width, height) and every at in 0..bands[n].size {
          bands[n][at]
            == combine(word_at(before[first + n], at), word_at(other.bands[first + n], at))
        }
      }

      give_words(edit bands[done], band_size(first + done, width, height))
      combine_words(edit bands[done], other.bands[first + done], combine)
    }
  })

  prove every n, band in @bands {
    every at in 0..band.size { band[at] & padding_at(at, width) == 0 }
  } by {
    spec first = word_at(before[n], at)
    spec second = word_at(other.bands[n], at)
    spec padding = padding_at(at, width)
    stays_clear(first, second, padding)
  }

  proof pixels_are_in_bands(width, height)

  self
}

simd fn combine_words(edit band: [u64], other: [u64], combine: pure fn(u64, u64) -> u64) {
  require other.is_empty() or other.size == band.size
  claim every at in 0..band.size { band[at] == combine((old band)[at], word_at(other, at)) }

  if other.is_empty() {
    for edit word in band { word = combine(word, 0) }
  } else {
    for at in 0..band.size { band[at] = combine(band[at], other[at]) }
  }
}
