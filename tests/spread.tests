// Tiles whose usable cells are spread thinly, so that dots are much farther apart than their number
// alone would say.

import voidcluster { Cell, Tile }
import ./ruler { distance, seeded }

fn usable_where(width: Int, height: Int, is_usable: fn(Int, Int) -> Bool) -> Tile {
  everywhere = List.filled_by(width * height, i => Cell { x: i % width, y: i / width })
  Tile(width, height, everywhere.filter(cell => not is_usable(cell.x, cell.y)))
}

fn every_eighth() -> Tile { usable_where(96, 96, (x, y) => x % 8 == 0 and y % 8 == 0) }

test "8 dots on every eighth cell of every eighth row are far apart" {
  // In a square grid they'd be 34 apart.
  tile = every_eighth()
  dots = seeded(tile, 150, each(1, 2, 3)).pattern_with_count(8).cells()
  expect dots.all(a => dots.all(b => a == b or distance(tile, a, b) > 17.0))
}

test "8 dots on a tile's one usable row are evenly spaced" {
  mask = seeded(usable_where(400, 32, (_, y) => y == 0), 150, each(1, 2, 3))
  dots = mask.pattern_with_count(8).cells().map(cell => cell.x)
  gaps = List.filled_by(8, i => (dots[(i + 1) % 8] - dots[i]).floor_mod(400))
  expect gaps.all(gap => 17 < gap < 100)
}
