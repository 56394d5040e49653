// Measures generated masks with a ruler, which shares nothing with the blur that made them.

import random
import voidcluster { Cell, Mask, Tile }

fn seeded(tile: Tile, seed: Int) -> Mask {
  var rng = random.new(seed)
  voidcluster.generate(tile, 1.5, edit rng)
}

fn distance(tile: Tile, a: Cell, b: Cell) -> F64 {
  across = min((a.x - b.x).abs(), tile.width - (a.x - b.x).abs())
  down = min((a.y - b.y).abs(), tile.height - (a.y - b.y).abs())
  F64(across * across + down * down).sqrt()
}

fn cells_in_order(mask: Mask) -> List<Cell> {
  List.filled_by(mask.size(), rank => mask.cell_with_rank(rank) else panic("a rank is missing"))
}

test "no two dots are close and no gap is wide, at any light or dark level" {
  (width, height) = each((48, 48), (61, 29))
  tile = Tile(width, height)
  cells = cells_in_order(seeded(tile, each(1, 2, 3)))
  dots = each(cells, cells.reversed())

  // The distance from each cell to its nearest dot.
  var nearest = List.filled(cells.size, F64.infinity()), closest_pair = F64.infinity()
  for rank, dot in dots[..cells.size / 8] {
    closest_pair = min(closest_pair, nearest[rank])
    var widest_gap = 0.0
    for i, cell in dots {
      nearest[i] = min(nearest[i], distance(tile, cell, dot))
      widest_gap = max(widest_gap, nearest[i])
    }

    spacing = (F64(cells.size) / F64(rank + 1)).sqrt()
    expect closest_pair > 0.4 * spacing and widest_gap < 1.2 * spacing
  }
}

test "rows, columns and diagonals form no stripes, at any level" {
  side = 48
  cells = cells_in_order(seeded(Tile(side, side), each(1, 2, 3)))
  (across, down) = each((1, 0), (0, 1), (1, 1), (1, -1))
  var lines = List.filled(side, 0)
  for rank, cell in cells {
    lines[(cell.x * across + cell.y * down).floor_mod(side)] += 1

    if rank + 1 == cells.size { break }

    // The variance of the lines' counts, over that of a random scatter. Solid stripes would
    // give 48.
    coverage = F64(rank + 1) / F64(cells.size)
    var squares = 0.0
    for dots in lines { squares += (F64(dots) - coverage * F64(side)).powi(2) }
    expect squares / (F64(cells.size) * coverage * (1.0 - coverage)) < 2.0
  }
}

test "dots in a tile that's one cell wide are evenly spaced" {
  (width, height) = each((400, 1), (1, 400))
  mask = seeded(Tile(width, height), each(1, 2, 3))
  for count in 2..=80 {
    dots = mask.pattern_with_count(count).cells().map(cell => cell.x + cell.y)
    gaps = List.filled_by(count, i => (dots[(i + 1) % count] - dots[i]).floor_mod(400))
    expect gaps.all(gap => 0.35 < F64(gap * count) / 400.0 < 2.0)
  }
}

test "the cells beside a reserved area get about their share of the dots" {
  // A grid of reserved bars leaves squares that are 12 cells wide.
  everywhere = List.filled_by(64 * 64, i => Cell { x: i % 64, y: i / 64 })
  tile = Tile(64, 64, everywhere.filter(cell => cell.x % 16 < 4 or cell.y % 16 < 4))
  rim = everywhere.filter(cell => {
    not tile.is_reserved(cell.x, cell.y) and (cell.x % 16 is 4 | 15 or cell.y % 16 is 4 | 15)
  })

  mask = seeded(tile, each(1, 2, 3))
  for tenths in 1..10 {
    coverage = F64(tenths) / 10.0
    dots = rim.count(cell => mask.is_on(cell.x, cell.y, coverage))
    excess = F64(dots) / F64(rim.size) - coverage

    // Sparse dots or holes keep about half their spacing from an edge, so the rim has fewer.
    expect match tenths {
      1 => -0.07 < excess < 0.0
      9 => 0.0 < excess < 0.07
      else => excess.abs() < 0.05
    }
  }

  expect mask.clumping() < 0.2
}

test "a 64 by 64 mask scores under 0.135" {
  expect seeded(Tile(64, 64), each(1, 2, 3)).clumping() < 0.135
}
