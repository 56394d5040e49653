// Tiles that have both a solid usable part and a thin one.

import voidcluster { Cell, Tile }
import ./ruler { Hundredths, cells_in_order, seeded, usable_where }

// The first 21 columns are solid, and the thin part is in the rest.
fn beside_solid(is_thin: fn(Int, Int) -> Bool) -> Tile {
  usable_where(64, 64, (x, y) => x < 21 or is_thin(x, y))
}

fn beside_grid(pitch: Int) -> Tile { beside_solid((x, y) => x % pitch == 0 and y % pitch == 0) }

// The mean number of dots from column `from` on, or of holes above half coverage.
fn mean_from(from: Int, tile: Tile, radius: Hundredths, coverage: F64, seeds: Int) -> F64 {
  var total = 0
  for seed in 0..seeds {
    mask = seeded(tile, radius, seed)
    total += cells_in_order(mask).count(cell => {
      cell.x >= from and mask.is_on(cell.x, cell.y, coverage) == (coverage <= 0.5)
    })
  }

  F64(total) / F64(seeds)
}

test "every second cell of every second row gets its share of dots and of holes" {
  expect 22.5 <= mean_from(21, beside_grid(2), 150, each(0.05, 0.95), 20) <= 50.5
}

test "every sixteenth row gets its share of dots" {
  tile = beside_solid((_, y) => y % 16 == 0)
  expect 5.8 <= mean_from(21, tile, each(100, 150, 200), 0.05, 20) <= 12.9
}

test "every fourth cell of every fourth row gets its share of dots and of holes" {
  (coverage, least, most) = each((0.1, 10.7, 23.9), (0.75, 26.7, 60.0))
  expect least <= mean_from(21, beside_grid(4), 150, coverage, 20) <= most
}

test "every sixteenth row of a large tile gets its share of dots" {
  set_time_limit(120s)
  tile = usable_where(320, 320, (x, y) => x < 105 or y % 16 == 0)
  expect 57.4 <= mean_from(105, tile, 150, 0.02, 3) <= 129.0
}
