// Lemmas about words, and how a row's runs are found pixel by pixel.

part of rows

// Where a word's lowest and highest bits are.
pub proof fn ends_of(word: u64) {
  claim if word != 0 {
    is_set(word, word.trailing_zeros()) and is_set(word, word.bit_width() - 1)
  }

  claim every bit in 0..64 {
    if is_set(word, bit) { word.trailing_zeros() <= bit < word.bit_width() }
  }
}

pub proof fn same_bits(a: u64, b: u64) {
  require every bit in 0..64 { is_set(a, bit) == is_set(b, bit) }
  claim a == b
}

spec fn is_edge(row: [u64], x: Int) -> Bool { has(row, x) != has(row, x - 1) }

// Where the last run that starts before `end` does.
spec fn last_start(row: [u64], end: Int) -> Int {
  claim 0 <= result <= max(end - 1, 0)
  claim if has(row, end - 1) {
    not has(row, result - 1) and every x in result..end { has(row, x) }
  }

  if end <= 0 { return 0 }
  if has(row, end - 1) and not has(row, end - 2) { end - 1 } else { last_start(row, end - 1) }
}

// The runs whose ends are before `end`.
spec fn runs_before(row: [u64], y: Size, end: Int) -> List<Run> {
  require end <= 1 << 56
  claim are_runs(result, row, y)
  claim every run in result { run.end < end }
  claim every x in 0..if has(row, end - 1) { last_start(row, end) } else { end } {
    if has(row, x) {
      any run in result { run.has(x, y) }
    }
  }

  if end <= 0 { return [] }
  earlier = runs_before(row, y, end - 1)
  if has(row, end - 1) or not has(row, end - 2) { return earlier }
  earlier + [Run { y, start: last_start(row, end - 1), end: end - 1 }]
}

proof fn no_edge_between(row: [u64], y: Size, start: Int, end: Int) {
  require 0 <= start <= end <= 1 << 56, every x in start..end { not is_edge(row, x) }
  claim runs_before(row, y, end) == runs_before(row, y, start)
  claim last_start(row, end) == last_start(row, start)

  if start < end { no_edge_between(row, y, start, end - 1) }
}
