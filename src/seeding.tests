import random
import ../test/drawings { drawn }
import ../test/plain
import ../test/samples { any_grid, packed, tall_grid }

test "a seed brings its whole piece, and no other" {
  source = drawn("#..#.# .#.#.. ...##.")
  expect pieces_with(drawn("#..... ...... ...##."), source) == drawn("#..#.. .#.#.. ...##.")
  expect pieces_with(Mask.new(6, 3), source).count() == 0
}

test "the pieces that have a seed match the plain version" (seed: u64) {
  var rng = random.new(seed)
  grid = if rng.chance(0.2) { tall_grid(edit rng, 9) } else { any_grid(edit rng) }
  dabs = samples.dabs_for(edit rng, grid)
  expect pieces_with(packed(dabs).intersection(packed(grid)), packed(grid))
    == packed(plain.remove_specks(grid, 1 << 56, dabs))
}
