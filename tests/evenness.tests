// Measures generated masks with a ruler, which shares nothing with the blur that made them.

import voidcluster { Cell, Mask, Tile }
import ./ruler { Hundredths, MediumSide, cells_in_order, distance, in_cells }
import ./samples { seeded, usable_where }

// One light level, or one dark level's holes. Both distances are shares of the spacing, which is
// how far apart that many dots would be in a square grid.
data Level { coverage: F64, closest_pair: F64, widest_gap: F64 }

// Measures each level as `dots` are switched on in order, until an eighth of them are.
fn sparse_levels(tile: Tile, dots: [Cell]) -> List<Level> {
  // The distance from each cell to its nearest dot.
  var nearest = List.filled(dots.size, F64.infinity()), closest_pair = F64.infinity()
  var levels = List<Level>()
  for rank, dot in dots[..dots.size / 8] {
    closest_pair = min(closest_pair, nearest[rank])
    var widest_gap = 0.0
    for i, cell in dots {
      nearest[i] = min(nearest[i], distance(tile, cell, dot))
      widest_gap = max(widest_gap, nearest[i])
    }

    coverage = F64(rank + 1) / F64(dots.size)
    spacing = 1.0 / coverage.sqrt()
    levels.push(Level {
      coverage,
      closest_pair: closest_pair / spacing,
      widest_gap: widest_gap / spacing,
    })
  }

  levels
}

fn light_and_dark_levels(mask: Mask) -> List<Level> {
  cells = cells_in_order(mask)
  sparse_levels(mask.tile, cells) + sparse_levels(mask.tile, cells.reversed())
}

test "in six masks, no two dots are close and no gap is wide, at any light or dark level" {
  (width, height) = each((48, 48), (61, 29))
  for level in light_and_dark_levels(seeded(Tile(width, height), 1.5, each(1, 2, 3))) {
    expect level.closest_pair > 0.4 and level.widest_gap < 1.2
  }
}

test "at any radius from 1 to 2, no gap is wide and the sparsest dots are far apart" (
  width: MediumSide,
  height: MediumSide,
  radius: Hundredths,
  seed: u32,
) {
  for level in light_and_dark_levels(seeded(Tile(width, height), in_cells(radius), seed)) {
    expect level.widest_gap < 1.25
    if level.coverage <= 0.04 { expect level.closest_pair > 0.5 }
  }
}

// Once the radius is over 0.4 of the spacing, the blur is nearly flat around a dot, and so a gap
// may be filled right beside one. A tile with a fine blur seldom has such pairs. Among random dots,
// about 0.4 would have a close neighbor.
table most_in_pairs(radius: Hundredths) -> F64 {
  100..=125 => 0.0
  126..=150 => 0.04
  151..=175 => 0.12
  else      => 0.25
}

// A neighbor is close if it's within 0.4 of the spacing.
fn expect_few_pairs_and_no_clumps(mask: Mask, radius: Hundredths) {
  cells = cells_in_order(mask)
  for one_in in [16, 12, 10, 8] {
    count = cells.size / one_in
    close = 0.4 * (F64(cells.size) / F64(count)).sqrt()
    for dots in [cells.first_items(count), cells.last_items(count)] {
      neighbors = dots.map(a => dots.count(b => a != b and distance(mask.tile, a, b) <= close))
      expect neighbors.all(found => found <= 1)
      expect F64(neighbors.sum()) / F64(count) <= most_in_pairs(radius)
    }
  }
}

test "at any radius from 1 to 2, few dots are in close pairs, and none is in a clump of three" (
  width: MediumSide,
  height: MediumSide,
  radius: Hundredths,
  seed: u32,
) {
  expect_few_pairs_and_no_clumps(seeded(Tile(width, height), in_cells(radius), seed), radius)
}

test "the masks that had the closest dots in 500 seeds have few pairs and no clumps" {
  (radius, seed) = each((150, 149), (175, 248), (200, 452))
  expect_few_pairs_and_no_clumps(seeded(Tile(48, 48), in_cells(radius), seed), radius)
}

test "in nine masks, rows, columns and diagonals form no stripes, at any level" {
  side = 48
  cells = cells_in_order(seeded(Tile(side, side), each(1.0, 1.5, 2.0), each(1, 2, 3)))
  (across, down) = each((1, 0), (0, 1), (1, 1), (1, -1))
  var lines = List.filled(side, 0)
  for rank, cell in cells {
    lines[(cell.x * across + cell.y * down).floor_mod(side)] += 1

    if rank + 1 == cells.size { break }

    // The variance of the lines' counts, over that of a random scatter. Solid stripes would
    // give 48.
    coverage = F64(rank + 1) / F64(cells.size)
    var squares = 0.0
    for dots in lines { squares += (F64(dots) - coverage * F64(side)).powi(2) }
    expect squares / (F64(cells.size) * coverage * (1.0 - coverage)) < 2.0
  }
}

test "dots in a tile that's one cell wide are evenly spaced" {
  (width, height) = each((400, 1), (1, 400))
  mask = seeded(Tile(width, height), each(1.0, 1.5, 2.0), each(1, 2, 3))
  for count in 2..=80 {
    dots = mask.pattern_with_count(count).cells().map(cell => cell.x + cell.y)
    gaps = List.filled_by(count, i => (dots[(i + 1) % count] - dots[i]).floor_mod(400))
    expect gaps.all(gap => 0.35 < F64(gap * count) / 400.0 < 2.0)
  }
}

// A grid of reserved bars, which leaves squares that are 12 cells wide.
fn barred_tile() -> Tile { usable_where(64, 64, (x, y) => x % 16 >= 4 and y % 16 >= 4) }

// How much darker than the coverage the rims of the barred tile's squares are.
fn excess_on_rim(mask: Mask, coverage: F64) -> F64 {
  rim = cells_in_order(mask).filter(cell => cell.x % 16 is 4 | 15 or cell.y % 16 is 4 | 15)
  F64(rim.count(cell => mask.is_on(cell.x, cell.y, coverage))) / F64(rim.size) - coverage
}

test "the cells beside a reserved area get about their share of the dots" {
  mask = seeded(barred_tile(), 1.5, each(1, 2, 3))
  for tenths in 1..10 {
    excess = excess_on_rim(mask, F64(tenths) / 10.0)

    // Sparse dots or holes keep about half their spacing from an edge, so the rim has fewer.
    expect match tenths {
      1 => -0.07 < excess < 0.0
      9 => 0.0 < excess < 0.07
      else => excess.abs() < 0.05
    }
  }

  expect mask.clumping() < 0.2
}

test "at any radius from 1 to 2, neither dots nor holes line a reserved area" (
  radius: Hundredths,
  seed: u32,
) {
  mask = seeded(barred_tile(), in_cells(radius), seed)
  for tenths in 1..10 {
    excess = excess_on_rim(mask, F64(tenths) / 10.0)

    // At radius 1 the sparsest holes keep off the rim almost wholly.
    expect match tenths {
      1 => -0.075 < excess < 0.02
      9 => -0.01 < excess < 0.1
      else => excess.abs() < 0.075
    }
  }
}

type BlockSide = Int where 1 <= it <= 12

// A reserved rectangle, which wraps around the tile's edges if it reaches them.
data Block { x: u8, y: u8, width: BlockSide, height: BlockSide }

test "at any radius from 1 to 2, a reserved area leaves no wide gap or close dots beside it" (
  block: Block,
  radius: Hundredths,
  seed: u32,
) {
  reserved = List.filled_by(block.width * block.height, i => {
    Cell { x: (i % block.width + block.x) % 36, y: (i / block.width + block.y) % 32 }
  })

  for level in light_and_dark_levels(seeded(Tile(36, 32, reserved), in_cells(radius), seed)) {
    // A cell on the rim only has dots on one side, so its nearest may be farther than usual.
    expect level.widest_gap < 1.5
    if level.coverage <= 0.04 { expect level.closest_pair > 0.5 }
  }
}

test "a 64 by 64 mask scores under 0.135" {
  expect seeded(Tile(64, 64), 1.5, each(1, 2, 3)).clumping() < 0.135
}

test "a smaller radius keeps more dots from touching" {
  (radius, about): (Hundredths, F64) = each((100, 0.06), (150, 0.3), (200, 0.5))
  pattern = seeded(Tile(64, 64), in_cells(radius), each(1, 2, 3)).pattern(0.25)
  touching = pattern.cells().count(cell => {
    [(1, 0), (-1, 0), (0, 1), (0, -1)].any(((x, y)) => pattern.is_on(cell.x + x, cell.y + y))
  })

  expect (F64(touching) / F64(pattern.count()) - about).abs() < 0.05
}
