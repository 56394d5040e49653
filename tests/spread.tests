// Tiles whose usable cells are spread thinly, so that dots are much farther apart than their number
// alone would say.

import random
import voidcluster { Tile }
import ./ruler { Hundredths, cells_in_order, distance, in_cells, rooms }
import ./samples { Pitch, seeded, usable_where }

fn every_eighth() -> Tile { usable_where(96, 96, (x, y) => x % 8 == 0 and y % 8 == 0) }

test "8 dots on every eighth cell of every eighth row are far apart" {
  // In a square grid they'd be 34 apart.
  tile = every_eighth()
  dots = seeded(tile, 1.5, each(1, 2, 3)).pattern_with_count(8).cells()
  expect dots.all(a => dots.all(b => a == b or distance(tile, a, b) > 17.0))
}

test "8 dots on a tile's one usable row are evenly spaced" {
  mask = seeded(usable_where(400, 32, (_, y) => y == 0), 1.5, each(1, 2, 3))
  dots = mask.pattern_with_count(8).cells().map(cell => cell.x)
  gaps = List.filled_by(8, i => (dots[(i + 1) % 8] - dots[i]).floor_mod(400))
  expect gaps.all(gap => 17 < gap < 100)
}

type Rarity = Int where 2 <= it <= 24

// Each leaves about 144 cells usable. A grid's rows may each be shifted from the one above.
type Spread = grid(Pitch, Pitch, u8) | by_chance(Rarity, u32) | row | column | diagonal

fn Spread.tile(self) -> Tile {
  match self {
    :grid(across, down, shift) => usable_where(12 * across, 12 * down, (x, y) => {
      y % down == 0 and (x + shift * (y / down)) % across == 0
    })
    :by_chance(one_in, seed) => {
      side = (144 * one_in).isqrt()
      var rng = random.new(seed), picks = List.filled_by(side * side, i => i < 144)
      rng.shuffle(edit picks)
      usable_where(side, side, (x, y) => picks[y * side + x])
    }
    :row => usable_where(144, 33, (_, y) => y == 5)
    :column => usable_where(20, 144, (x, _) => x == 5)
    :diagonal => usable_where(144, 72, (x, y) => x / 2 == y)
  }
}

test "on a sparse grid, scatter or line, each sparse dot or hole has room around it" (
  spread: Spread,
  radius: Hundredths,
  seed: u32,
) {
  tile = spread.tile()
  cells = cells_in_order(seeded(tile, in_cells(radius), seed))
  for count in [3, 5, 8] {
    for dots in [cells.first_items(count), cells.last_items(count)] {
      expect rooms(tile, cells, dots).all(room => room > 0.5)
    }
  }
}

test "on a sparse grid, scatter or line, a mask scores far better than chance" (
  spread: Spread,
  radius: Hundredths,
  seed: u32,
) {
  expect seeded(spread.tile(), in_cells(radius), seed).clumping() < 0.4
}
